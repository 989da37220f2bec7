// Decides what to do with each stretch of a file's comments, and makes the new file.
part proofs/rewrap

import ./audit
import ./blocks { Block }
import ./choice { Range }
import ./coverage { covers }
import ./fences
import ./findings {
  Finding, apply, growth, held_back, only_chosen, part_of, propose, refills_only_overlong,
  replacement_is_in_place, rewritten, runs_of,
}
import ./languages { Language, Syntax }
import ./page { Page }
import ./places { are_in_order, end_of }
import ./scanner
import ./tool_inputs

const line_breaks = ascii_set("\r\n")

// `text` is the new file, and `findings` are about the old one.
pub data Rewrapped { text: Text, findings: List<Finding> }

// The new file didn't read back as the old one did, which only a bug in this program can cause.
pub data FailedAudit {}

// If there are `ranges`, only the stretches that have a line in one of them are chosen.
pub fn run(source: Str, language: Language, page: Page, ranges: List<Range>? = none) -> Rewrapped
    fails scanner.Unclosed | FailedAudit {
  // Each line that has words, in the comments that were found, is in one stretch. The stretches
  // hold the file's own bytes.
  claim if succeeds and blocks_in(source, language) returns found {
    covers(runs_of(result.findings), found.flat_map(block => block.lines))
  }

  claim if succeeds { are_in_order(runs_of(result.findings), source, source.size) }

  // The new file is the old one, but for the paragraphs that are refilled.
  claim if succeeds {
    result.text.bytes == rewritten(source, result.findings, source.size)
  }

  // So every other stretch is still in its place, with the same spaces and line breaks.
  claim if succeeds {
    every at, finding in result.findings {
      finding.outcome is :refilled(_)
        or appears_at(
          result.text,
          part_of(source, finding.start(), finding.end()),
          finding.start() + growth(source, result.findings[..at]),
        )
    }
  }

  // A paragraph that fits is one of those.
  claim if succeeds { refills_only_overlong(result.findings, page) }

  // So is a paragraph with no chosen line.
  claim if succeeds and ranges is some(chosen) {
    refills_only_chosen(result.findings, source, chosen)
  }

  claim if succeeds {
    audit.is_faithful(source, result.text, language, refilled_places(result.findings))
  }

  marks = ranges.map(chosen => choice.mark(source, chosen))
  found = blocks_in(source, language)
  var findings = review(source, found, language.syntax(), page, marks)
  if ranges is not none and unsettles_other_blocks(source, found, findings, language, page) {
    findings = held_back(findings, :unsettling)
  }

  text = apply(source, findings)
  prove every at, finding in findings {
    appears_at(text, finding.replacement(source), finding.start() + growth(source, findings[..at]))
  } by {
    replacement_is_in_place(source, findings, source.size, at)
  }

  if not audit.is_faithful(source, text, language, refilled_places(findings)) {
    fail FailedAudit {}
  }

  Rewrapped { text, findings }
}

spec fn refills_only_chosen(findings: [Finding], source: [u8], ranges: [Range]) -> Bool {
  every finding in findings {
    finding.outcome is not :refilled(_)
      or any line in finding.stretch.lines { choice.is_chosen(source, ranges, line.start) }
  }
}

fn refilled_places(findings: [Finding]) -> List<audit.Place> {
  findings.filter_map(finding => {
    if not finding.is_refilled() { return none }
    lines = finding.stretch.lines
    audit.Place { start: lines[0].start, end: lines[lines.size - 1].end() }
  })
}

fn blocks_in(source: Str, language: Language) -> List<Block> {
  claim if succeeds { are_in_order(blocks.runs_of(result), source, source.size) }

  syntax = language.syntax()
  comments = scanner.find_comments(source, syntax)
  var found = blocks.group(source, comments, syntax)
  fences.mark_continued(source, comments, edit found)
  tool_inputs.mark(source, language, edit found)
  found
}

// `marks` says which of the file's bytes are on chosen lines, unless the whole file is chosen.
fn review(
  source: Str,
  found: [Block],
  syntax: Syntax,
  page: Page,
  marks: List<Bool>?,
) -> List<Finding> {
  proved require are_in_order(blocks.runs_of(found), source, source.size)
  claim if succeeds { has_reviewed(source, result, found) }
  claim if succeeds { refills_only_overlong(result, page) }
  claim if succeeds and marks is some(chosen) { refills_only_marked(result, chosen) }

  var findings = List<Finding>()
  for at, block in found {
    // Each block's stretches cover it, and come after those of the blocks above.
    invariant has_reviewed(source, findings, found[..at])

    var whole = review_block(source, block, syntax, page)
    if at == 0 and frees_second_block(source, found, whole, syntax, page) {
      whole = held_back(whole, :unsettling)
    }

    more = if marks is some(chosen) {
      narrow(source, block, syntax, page, whole, chosen)
    } else {
      whole
    }

    proof reviews_one_more(source, findings, more, found, at)
    findings.append(more)
  }

  findings
}

// A line is judged partly by its neighbors. In the rare comment where new breaks would expose a
// sample or a table to the next run, nothing is refilled.
fn review_block(source: Str, block: Block, syntax: Syntax, page: Page) -> List<Finding> {
  claim if succeeds and block.lines.size > 0 { covers(runs_of(result), block.lines) }
  claim if succeeds { refills_only_overlong(result, page) }

  findings = propose(block, page)
  if not findings.any(finding => finding.is_refilled()) { return findings }

  text = apply(source[..block.end()], findings, start: block.lines[0].start)
  if syntax.declares_encoding and changes_encoding(source, block, text) {
    return held_back(findings, :changes_encoding)
  }

  if not propose_again(text, block, syntax, page).any(finding => finding.is_refilled()) {
    return findings
  }

  held_back(findings, :unsettling)
}

// Whether the `first` block's refills would push the second out of Python's first two lines, when
// only the encoding keeps that one from being refilled.
fn frees_second_block(
  source: Str,
  found: [Block],
  first: [Finding],
  syntax: Syntax,
  page: Page,
) -> Bool {
  second = found.get(1) else return false
  syntax.declares_encoding
    and is_at_top(source, second)
    and first.any(finding => finding.is_refilled())
    and review_block(source, second, syntax, page)
      .any(finding => finding.outcome is :changes_encoding)
    and review_block(source, second, Syntax { ..syntax, declares_encoding: false }, page)
      .any(finding => finding.is_refilled())
}

// Returns what the next run would make of the block, if this were its new text.
fn propose_again(text: Str, block: Block, syntax: Syntax, page: Page) -> List<Finding> {
  comments = scanner.find_comments(text, syntax) catch _ { fail FailedAudit {} }
  blocks.group(text, comments, syntax)
    .flat_map(each => propose(Block { ..each, tildes_below: block.tildes_below }, page))
}

// Of the refills that a `whole` run makes in the block, this keeps the chosen ones, provided that a
// later run would make just the rest.
fn narrow(
  source: Str,
  block: Block,
  syntax: Syntax,
  page: Page,
  whole: [Finding],
  marks: [Bool],
) -> List<Finding> {
  claim if succeeds {
    runs_of(result) == runs_of(whole) and refills_only_marked(result, marks)
  }

  claim if succeeds and refills_only_overlong(whole, page) { refills_only_overlong(result, page) }

  findings = only_chosen(whole, marks)
  refills = findings.count(finding => finding.is_refilled())
  if refills == 0 or refills == whole.count(finding => finding.is_refilled()) { return findings }

  // A refill copies its paragraph's line ending, so the block's last one is needed too.
  through_block = source[..source.skip(block.end(), line_breaks)]
  start = block.lines[0].start
  text = apply(through_block, findings, start)
  if syntax.declares_encoding and changes_encoding(source, block, text.trim_end()) {
    return held_back(findings, :changes_encoding)
  }

  if apply(text, propose_again(text, block, syntax, page)) == apply(through_block, whole, start) {
    return findings
  }

  held_back(findings, :unsettling)
}

// Very rarely, a refill changes how a later run reads another block, as when it makes a fence of a
// paragraph's first word. Only then is the whole file rewrapped both ways, which is slow.
fn unsettles_other_blocks(
  source: Str,
  found: [Block],
  findings: [Finding],
  language: Language,
  page: Page,
) -> Bool {
  proved require are_in_order(blocks.runs_of(found), source, source.size)

  if not findings.any(finding => finding.is_refilled()) { return false }
  text = apply(source, findings)
  found_later = blocks_in(text, language) catch _ { fail FailedAudit {} }
  if contexts_of(text, found_later) == contexts_of(source, found) { return false }

  apply(text, review(text, found_later, language.syntax(), page, none))
    != apply(source, review(source, found, language.syntax(), page, none))
}

// What a block's review depends on, besides its own lines. The gaps part it from its neighbors.
data Context {
  gap_above: Int,
  gap_below: Int,
  setting: blocks.Setting,
  tildes_below: Size,
  is_at_top: Bool,
}

fn contexts_of(source: Str, found: [Block]) -> List<Context> {
  top_end = tool_inputs.encoding_lines(source).size
  List.filled_by(found.size, at => {
    block = found[at]
    start = block.lines[0].start
    Context {
      gap_above: start - (found.get(at - 1)?.end() else 0),
      gap_below: (found.get(at + 1).map(next => next.lines[0].start) else source.size)
        - block.end(),
      setting: block.setting,
      tildes_below: block.tildes_below,
      is_at_top: start <= top_end,
    }
  })
}

fn is_at_top(source: Str, block: Block) -> Bool {
  block.lines[0].start <= tool_inputs.encoding_lines(source).size
}

fn changes_encoding(source: Str, block: Block, new_text: Str) -> Bool {
  if not is_at_top(source, block) { return false }
  changed = source[..block.lines[0].start] + new_text + source[block.end()..]
  tool_inputs.declared_encoding(changed) != tool_inputs.declared_encoding(source)
}
