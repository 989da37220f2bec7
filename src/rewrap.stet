// Decides what to do with each stretch of a file's comments, and makes the new file.
part specs/rewrap, proofs/rewrap

import ./audit
import ./blocks { Block, Line }
import ./choice { Range }
import ./classify { Stretch }
import ./coverage { covers }
import ./fences
import ./languages { Language, Syntax }
import ./page { Page }
import ./paragraph { Margins, Paragraph, is_filled }
import ./places { are_in_order, end_of }
import ./scanner
import ./tool_inputs
import ./word_lists { words_in, words_join }
import ./wording

// With less room than this, a paragraph would become a column of single words.
const min_room = 10

const line_breaks = ascii_set("\r\n")

pub type Outcome =
  | not_chosen
  | keeps_shape
  | fits
  | no_room           // its margins leave almost nothing of the width
  | unbreakable       // no breaks would bring it any closer to the width
  | unsettling        // new breaks would change how the lines around it are judged
  | changes_encoding  // they would move "coding:" into or out of the lines that Python reads it in
  | refilled(List<Text>)

pub type Finding { pub readonly stretch: Stretch, pub readonly outcome: Outcome }
  // A table, a drawing or code is never refilled.
  claim if @stretch.reason.kind is :table | :drawing | :code {
    @outcome is :keeps_shape | :not_chosen
  }

  // Nor is any stretch that holds a link definition, or a line with a remark of its own.
  claim if @stretch.has_link_definition() or @stretch.has_remark() {
    @outcome is :keeps_shape | :not_chosen
  }

  // The new lines have the old lines' words, and no break puts a list marker at the start of one.
  claim if @outcome is :refilled(new_lines) { is_refill_of(@stretch, new_lines) }

pub fn Finding.is_refilled(self) -> Bool { @outcome is :refilled(_) }

// `text` is the new file, and `findings` are about the old one.
pub data Rewrapped { text: Text, findings: List<Finding> }

// The new file didn't read back as the old one did, which only a bug in this program can cause.
pub data FailedAudit {}

// If there are `ranges`, only the stretches that have a line in one of them are chosen.
pub fn run(source: Str, language: Language, page: Page, ranges: List<Range>? = none) -> Rewrapped
    fails scanner.Unclosed | FailedAudit {
  // Each line that has words, in the comments that were found, is in one stretch. The stretches
  // hold the file's own bytes.
  claim if succeeds and blocks_in(source, language) returns found {
    covers(runs_of(result.findings), found.flat_map(block => block.lines))
  }

  claim if succeeds { are_in_order(runs_of(result.findings), source, source.size) }

  // The new file is the old one, but for the paragraphs that are refilled.
  claim if succeeds {
    result.text.bytes == rewritten(source, result.findings, source.size)
  }

  // So every other stretch is still in its place, with the same spaces and line breaks.
  claim if succeeds {
    every at, finding in result.findings {
      finding.outcome is :refilled(_)
        or appears_at(
          result.text,
          part_of(source, finding.start(), finding.end()),
          finding.start() + growth(source, result.findings[..at]),
        )
    }
  }

  // A paragraph that fits is one of those.
  claim if succeeds { refills_only_overlong(result.findings, page) }

  // So is a paragraph with no chosen line.
  claim if succeeds and ranges is some(chosen) {
    refills_only_chosen(result.findings, source, chosen)
  }

  claim if succeeds {
    audit.is_faithful(source, result.text, language, refilled_places(result.findings))
  }

  marks = ranges.map(chosen => choice.mark(source, chosen))
  found = blocks_in(source, language)
  var findings = review(source, found, language.syntax(), page, marks)
  if ranges is not none and unsettles_other_blocks(source, found, findings, language, page) {
    findings = held_back(findings, :unsettling)
  }

  text = apply(source, findings)
  prove every at, finding in findings {
    appears_at(text, finding.replacement(source), finding.start() + growth(source, findings[..at]))
  } by {
    replacement_is_in_place(source, findings, source.size, at)
  }

  if not audit.is_faithful(source, text, language, refilled_places(findings)) {
    fail FailedAudit {}
  }

  Rewrapped { text, findings }
}

fn refilled_places(findings: [Finding]) -> List<audit.Place> {
  findings.filter_map(finding => {
    if not finding.is_refilled() { return none }
    lines = finding.stretch.lines
    audit.Place { start: lines[0].start, end: lines[lines.size - 1].end() }
  })
}

fn blocks_in(source: Str, language: Language) -> List<Block> {
  claim if succeeds { are_in_order(blocks.runs_of(result), source, source.size) }

  syntax = language.syntax()
  comments = scanner.find_comments(source, syntax)
  var found = blocks.group(source, comments, syntax)
  fences.mark_continued(source, comments, edit found)
  tool_inputs.mark(source, language, edit found)
  found
}

// `marks` says which of the file's bytes are on chosen lines, unless the whole file is chosen.
fn review(
  source: Str,
  found: [Block],
  syntax: Syntax,
  page: Page,
  marks: List<Bool>?,
) -> List<Finding> {
  proved require are_in_order(blocks.runs_of(found), source, source.size)
  claim if succeeds { has_reviewed(source, result, found) }
  claim if succeeds { refills_only_overlong(result, page) }
  claim if succeeds and marks is some(chosen) { refills_only_marked(result, chosen) }

  var findings = List<Finding>()
  for at, block in found {
    // Each block's stretches cover it, and come after those of the blocks above.
    invariant has_reviewed(source, findings, found[..at])

    var whole = review_block(source, block, syntax, page)
    if at == 0 and frees_second_block(source, found, whole, syntax, page) {
      whole = held_back(whole, :unsettling)
    }

    more = if marks is some(chosen) {
      narrow(source, block, syntax, page, whole, chosen)
    } else {
      whole
    }

    proof reviews_one_more(source, findings, more, found, at)
    findings.append(more)
  }

  findings
}

// A line is judged partly by its neighbors. In the rare comment where new breaks would expose a
// sample or a table to the next run, nothing is refilled.
fn review_block(source: Str, block: Block, syntax: Syntax, page: Page) -> List<Finding> {
  claim if succeeds and block.lines.size > 0 { covers(runs_of(result), block.lines) }
  claim if succeeds { refills_only_overlong(result, page) }

  findings = judge(block, page)
  if not findings.any(finding => finding.is_refilled()) { return findings }

  text = apply(source[..block.end()], findings, start: block.lines[0].start)
  if syntax.declares_encoding and changes_encoding(source, block, text) {
    return held_back(findings, :changes_encoding)
  }

  if not judge_again(text, block, syntax, page).any(finding => finding.is_refilled()) {
    return findings
  }

  held_back(findings, :unsettling)
}

// Whether the `first` block's refills would push the second out of Python's first two lines, when
// only the encoding keeps that one from being refilled.
fn frees_second_block(
  source: Str,
  found: [Block],
  first: [Finding],
  syntax: Syntax,
  page: Page,
) -> Bool {
  second = found.get(1) else return false
  syntax.declares_encoding
    and is_at_top(source, second)
    and first.any(finding => finding.is_refilled())
    and review_block(source, second, syntax, page)
      .any(finding => finding.outcome is :changes_encoding)
    and review_block(source, second, Syntax { ..syntax, declares_encoding: false }, page)
      .any(finding => finding.is_refilled())
}

// Returns what the next run would make of the block, if this were its new text.
fn judge_again(text: Str, block: Block, syntax: Syntax, page: Page) -> List<Finding> {
  comments = scanner.find_comments(text, syntax) catch _ { fail FailedAudit {} }
  blocks.group(text, comments, syntax)
    .flat_map(each => judge(Block { ..each, tildes_below: block.tildes_below }, page))
}

// Of the refills that a `whole` run makes in the block, this keeps the chosen ones, provided that a
// later run would make just the rest.
fn narrow(
  source: Str,
  block: Block,
  syntax: Syntax,
  page: Page,
  whole: [Finding],
  marks: [Bool],
) -> List<Finding> {
  claim if succeeds {
    runs_of(result) == runs_of(whole) and refills_only_marked(result, marks)
  }

  claim if succeeds and refills_only_overlong(whole, page) { refills_only_overlong(result, page) }

  findings = only_chosen(whole, marks)
  refills = findings.count(finding => finding.is_refilled())
  if refills == 0 or refills == whole.count(finding => finding.is_refilled()) { return findings }

  // A refill copies its paragraph's line ending, so the block's last one is needed too.
  through_block = source[..source.skip(block.end(), line_breaks)]
  start = block.lines[0].start
  text = apply(through_block, findings, start)
  if syntax.declares_encoding and changes_encoding(source, block, text.trim_end()) {
    return held_back(findings, :changes_encoding)
  }

  if apply(text, judge_again(text, block, syntax, page)) == apply(through_block, whole, start) {
    return findings
  }

  held_back(findings, :unsettling)
}

// Very rarely, a refill changes how a later run reads another block, as when it makes a fence of a
// paragraph's first word. Only then is the whole file rewrapped both ways, which is slow.
fn unsettles_other_blocks(
  source: Str,
  found: [Block],
  findings: [Finding],
  language: Language,
  page: Page,
) -> Bool {
  proved require are_in_order(blocks.runs_of(found), source, source.size)

  if not findings.any(finding => finding.is_refilled()) { return false }
  text = apply(source, findings)
  found_later = blocks_in(text, language) catch _ { fail FailedAudit {} }
  if contexts_of(text, found_later) == contexts_of(source, found) { return false }

  apply(text, review(text, found_later, language.syntax(), page, none))
    != apply(source, review(source, found, language.syntax(), page, none))
}

// What a block's review depends on, besides its own lines. The gaps part it from its neighbors.
data Context {
  gap_above: Int,
  gap_below: Int,
  setting: blocks.Setting,
  tildes_below: Size,
  is_at_top: Bool,
}

fn contexts_of(source: Str, found: [Block]) -> List<Context> {
  top_end = tool_inputs.encoding_lines(source).size
  List.filled_by(found.size, at => {
    block = found[at]
    start = block.lines[0].start
    Context {
      gap_above: start - (found.get(at - 1)?.end() else 0),
      gap_below: (found.get(at + 1).map(next => next.lines[0].start) else source.size)
        - block.end(),
      setting: block.setting,
      tildes_below: block.tildes_below,
      is_at_top: start <= top_end,
    }
  })
}

fn only_chosen(findings: [Finding], marks: [Bool]) -> List<Finding> {
  findings.map(finding => if finding.stretch.lines.any(line => marks[line.start]) {
    finding
  } else {
    Finding { ..finding, outcome: :not_chosen }
  })
}

fn is_at_top(source: Str, block: Block) -> Bool {
  block.lines[0].start <= tool_inputs.encoding_lines(source).size
}

fn changes_encoding(source: Str, block: Block, new_text: Str) -> Bool {
  if not is_at_top(source, block) { return false }
  changed = source[..block.lines[0].start] + new_text + source[block.end()..]
  tool_inputs.declared_encoding(changed) != tool_inputs.declared_encoding(source)
}

fn held_back(findings: [Finding], outcome: Outcome) -> List<Finding> {
  proved require outcome is not :refilled(_)
  claim runs_of(result) == runs_of(findings)
  claim every finding in result { finding.outcome is not :refilled(_) }

  findings.map(finding => if finding.is_refilled() {
    Finding { ..finding, outcome }
  } else {
    finding
  })
}

fn judge(block: Block, page: Page) -> List<Finding> {
  claim if block.lines.size > 0 { covers(runs_of(result), block.lines) }
  claim refills_only_overlong(result, page)

  stretches = classify.stretches(block)
  findings = stretches.map(stretch => Finding { stretch, outcome: decide(stretch, page) })
  prove runs_of(findings) == classify.runs_of(stretches)
  findings
}

fn decide(stretch: Stretch, page: Page) -> Outcome {
  proved require stretch.is_safe()
  claim if result is :refilled(new_lines) { is_refill_of(stretch, new_lines) }

  // Only a paragraph that exceeds the width is refilled.
  claim if result is :refilled(_) { is_overlong(stretch, page) }

  if stretch.reason.keeps_lines or not stretch.reason.kind.may_refill { return :keeps_shape }
  excess = stretch.lines.sum(line => page.excess(line.whole()))
  if excess == 0 { return :fits }
  prove is_overlong(stretch, page)

  lead_size = margin_lead_size(stretch, page)
  paragraph = paragraph_of(stretch, lead_size)
  if page.width - page.column_after(paragraph.prefix) < min_room { return :no_room }

  // A refill leaves the least excess that there can be, so a second run finds nothing to improve.
  lines = paragraph.refill(page)
  proof lead_is_text(stretch, lead_size, paragraph, lines)
  if lines.sum(line => page.excess(line)) < excess { :refilled(lines) } else { :unbreakable }
}

// Returns how much of the first line's text is refilled as margin. That's its lead, unless a line
// has to end there, as it does after "<li>Yes." and never after an item's own number.
fn margin_lead_size(stretch: Stretch, page: Page) -> Size {
  claim result == 0 or result == stretch.lead.size

  (text, size) = (stretch.lines[0].text, stretch.lead.size)
  ends_line = page.breaks_sentences
    and stretch.lead.reason is :tag
    and wording.is_sentence_break(text[..size].trim_end(), text[size..])
  if ends_line { 0 } else { size }
}

fn paragraph_of(stretch: Stretch, lead_size: Size) -> Paragraph {
  claim is_paragraph_of(stretch, lead_size, result)

  lines = stretch.lines
  (first, lead) = (lines[0], stretch.lead)
  var texts = lines.map(line => line.text[..])
  texts[0] = first.text[lead_size..]
  Paragraph {
    first_prefix: first.prefix + first.text[..lead_size],
    prefix: if lines.size > 1 { lines[1].prefix } else { first.next_prefix + lead.hanging_indent },
    texts,
    suffix: lines[lines.size - 1].suffix,
  }
}

// Returns the file from `start` on, with its refilled paragraphs in place of the old ones.
fn apply(source: Str, findings: [Finding], start: Size = 0) -> Text {
  claim if start == 0 and are_in_order(runs_of(findings), source, source.size) {
    result.bytes == rewritten(source, findings, source.size)
  }

  spec is_whole = start == 0 and are_in_order(runs_of(findings), source, source.size)
  var output = "", copied = start
  for at, finding in findings {
    invariant if is_whole {
      copied <= reach(findings[..at]) <= source.size
        and output.bytes + source.bytes[copied..reach(findings[..at])]
          == rewritten(source, findings[..at], reach(findings[..at]))
    }

    prove if is_whole { is_next(source, findings, at) } by { each_is_next(source, findings, at) }
    prove if is_whole {
      source.bytes[copied..finding.start()]
        == source.bytes[copied..reach(findings[..at])]
          + source.bytes[reach(findings[..at])..finding.start()]
    }

    prove if is_whole {
      source.bytes[copied..finding.end()]
        == source.bytes[copied..finding.start()] + source.bytes[finding.start()..finding.end()]
    }

    :refilled(new_lines) = finding.outcome else continue
    old_lines = finding.stretch.lines
    output.add(source[copied..old_lines[0].start])
    copied = old_lines[old_lines.size - 1].end()
    output.add(new_lines.join(line_ending(source, copied)))
  }

  prove findings[..findings.size] == findings
  prove if is_whole {
    source.bytes[copied..]
      == source.bytes[copied..reach(findings)] + source.bytes[reach(findings)..]
  }

  output.add(source[copied..])
  output
}

// Returns the line ending at `at`, or the one before it if the file ends there.
fn line_ending(source: Str, at: Size) -> Str {
  claim result == if has_crlf(source, at) { "\r\n" } else { "\n" }

  is_crlf = if at < source.size {
    source[at] == '\r'
  } else {
    source.cut_last('\n').0.ends_with("\r") and source.has('\n')
  }

  if is_crlf { "\r\n" } else { "\n" }
}
