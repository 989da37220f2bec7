// Rewraps one file: finds its comments, plans what to do with each stretch, makes the new text and
// audits it.
part proofs/rewrap

import ./audit
import ./blocks { Block }
import ./choice { Range }
import ./coverage { covers }
import ./encoding
import ./findings {
  Finding, apply, growth, held_back, only_chosen, part_of, propose, refills_only_overlong,
  replacement_is_in_place, rewritten, runs_of,
}
import ./languages { Language }
import ./later_runs
import ./page { Page }
import ./places { are_in_order, end_of }
import ./scanner
import ./source_files { SourceFile, blocks_in }

// `text` is the new file, and `findings` are about the old one.
pub data Rewrapped { text: Text, findings: List<Finding> }

// The new file didn't read back as the old one did, which only a bug in this program can cause.
pub data FailedAudit {}

// If there are `ranges`, only the stretches that have a line in one of them are chosen.
pub fn run(source: Str, language: Language, page: Page, ranges: List<Range>? = none) -> Rewrapped
    fails scanner.Unclosed | FailedAudit {
  // Each line that has words, in the comments that were found, is in one stretch. The stretches
  // hold the file's own bytes.
  claim if succeeds and blocks_in(source, language) returns found {
    covers(runs_of(result.findings), found.flat_map(block => block.lines))
  }

  claim if succeeds { are_in_order(runs_of(result.findings), source, source.size) }

  // The new file is the old one, but for the paragraphs that are refilled.
  claim if succeeds {
    result.text.bytes == rewritten(source, result.findings, source.size)
  }

  // So every other stretch is still in its place, with the same spaces and line breaks.
  claim if succeeds {
    every at, finding in result.findings {
      finding.outcome is :refilled(_)
        or appears_at(
          result.text,
          part_of(source, finding.start(), finding.end()),
          finding.start() + growth(source, result.findings[..at]),
        )
    }
  }

  // A paragraph that fits is one of those.
  claim if succeeds { refills_only_overlong(result.findings, page) }

  // So is a paragraph with no chosen line.
  claim if succeeds and ranges is some(chosen) {
    refills_only_chosen(result.findings, source, chosen)
  }

  claim if succeeds {
    audit.is_faithful(source, result.text, language, refilled_places(result.findings))
  }

  file = SourceFile(source, language)
  var findings = plan(file, page, ranges.map(chosen => choice.chosen_bytes(source, chosen)))
  if ranges is not none {
    findings = held_back(findings, later_runs.objection_across_blocks(file, findings, page))
  }

  text = apply(source, findings)
  prove every at, finding in findings {
    appears_at(text, finding.replacement(source), finding.start() + growth(source, findings[..at]))
  } by {
    replacement_is_in_place(source, findings, source.size, at)
  }

  if not audit.is_faithful(source, text, language, refilled_places(findings)) {
    fail FailedAudit {}
  }

  Rewrapped { text, findings }
}

spec fn refills_only_chosen(findings: [Finding], source: [u8], ranges: [Range]) -> Bool {
  every finding in findings {
    finding.outcome is not :refilled(_)
      or any line in finding.stretch.lines { choice.is_chosen(source, ranges, line.start) }
  }
}

fn refilled_places(findings: [Finding]) -> List<audit.Place> {
  findings.filter_map(finding => {
    if not finding.is_refilled() { return none }
    lines = finding.stretch.lines
    audit.Place { start: lines[0].start, end: lines[lines.size - 1].end() }
  })
}

// Returns what to do with each stretch of the file. `chosen_bytes` says which of its bytes are on
// chosen lines, unless all of it is chosen.
pub fn plan(file: SourceFile, page: Page, chosen_bytes: List<Bool>?) -> List<Finding> {
  claim if succeeds { has_planned(file.source, result, file.blocks) }
  claim if succeeds { refills_only_overlong(result, page) }
  claim if succeeds and chosen_bytes is some(bytes) { refills_only_within(result, bytes) }

  var findings = List<Finding>()
  for at in 0..file.blocks.size {
    // Each block's stretches cover it, and come after those of the blocks above.
    invariant has_planned(file.source, findings, file.blocks[..at])

    more = plan_block(file, at, page, chosen_bytes)
    proof plans_one_more(file.source, findings, more, file.blocks, at)
    findings.append(more)
  }

  findings
}

// Of the refills that are proposed, these are the chosen ones that nothing objects to. An objection
// holds back all of a block's.
fn plan_block(file: SourceFile, at: Size, page: Page, chosen_bytes: List<Bool>?) -> List<Finding> {
  proved require at < file.blocks.size
  claim if succeeds and file.blocks[at].lines.size > 0 {
    covers(runs_of(result), file.blocks[at].lines)
  }

  claim if succeeds { refills_only_overlong(result, page) }
  claim if succeeds and chosen_bytes is some(bytes) { refills_only_within(result, bytes) }

  block = file.blocks[at]
  proposed = propose(block, page)
  objection = encoding.objection(file, at, proposed, page)
    else later_runs.objection(file, block, proposed, page)
  whole = held_back(proposed, objection)

  chosen = only_chosen(whole, chosen_bytes else return whole)
  objection_to_choice = encoding.objection(file, at, chosen, page)
    else later_runs.objection_to_choice(file, block, chosen, whole, page)
  held_back(chosen, objection_to_choice)
}
