// Decides what to do with each stretch of a file's comments, and makes the new file.
part proofs/rewrap

import ./audit
import ./blocks { Block }
import ./classify { Stretch }
import ./go_tools
import ./languages { Language, Syntax }
import ./page { Page }
import ./paragraph { Margins, Paragraph, is_filled }
import ./scanner
import ./word_lists { words_in, words_join }

// With less room than this, a paragraph would become a column of single words.
const min_room = 10

pub type Outcome =
  | keeps_shape
  | fits
  | no_room      // its margins leave almost nothing of the width
  | unbreakable  // no breaks would bring it any closer to the width
  | unsettling   // new breaks would change how the lines around it are judged
  | refilled(List<Text>)

pub type Finding { pub readonly stretch: Stretch, pub readonly outcome: Outcome }
  // A table, a drawing or code is never chosen for refilling.
  claim if @stretch.reason.kind is :table | :drawing | :code { @outcome is :keeps_shape }

  // Nor is any stretch that holds a link definition.
  claim if @stretch.has_link_definition() { @outcome is :keeps_shape }

  // The new lines have the old lines' words, and no break puts a list marker at the start of one.
  claim if @outcome is :refilled(new_lines) { is_refill_of(@stretch, new_lines) }

// The new lines keep the first line's left margin and the last line's right one.
spec fn is_refill_of(stretch: Stretch, new_lines: [Text]) -> Bool {
  lines = stretch.lines
  last = lines.last() else return false
  margins = Margins { first: lines[0].prefix, rest: next_margin(stretch), last: last.suffix }
  new_lines.size > 0 and is_filled(new_lines, margins, words_in(lines.map(line => line.text.bytes)))
}

// A later line begins as the second one did, or else hangs under the first.
spec fn next_margin(stretch: Stretch) -> [u8] {
  match stretch.lines {
    [] => []
    [only] => only.next_prefix.bytes + stretch.lead.hanging_indent.bytes
    [_, second, ..] => second.prefix
  }
}

pub fn Finding.is_refilled(self) -> Bool { @outcome is :refilled(_) }

// `text` is the new file, and `findings` are about the old one.
pub data Rewrapped { text: Text, findings: List<Finding> }

// The new file didn't read back as the old one did, which only a bug in this program can cause.
pub data FailedAudit {}

pub fn run(source: Str, language: Language, page: Page) -> Rewrapped
    fails scanner.Unclosed | FailedAudit {
  claim if succeeds { audit.is_faithful(source, result.text, language) }

  findings = review(source, language, page)
  text = apply(source, findings)
  if not audit.is_faithful(source, text, language) { fail FailedAudit {} }
  Rewrapped { text, findings }
}

fn review(source: Str, language: Language, page: Page) -> List<Finding> {
  syntax = language.syntax()
  var found = blocks.group(source, scanner.find_comments(source, syntax))
  if language is :go { go_tools.mark_inputs(source, edit found) }
  var findings = List<Finding>()
  for block in found { findings.append(review_block(source, block, syntax, page)) }
  findings
}

// A line is judged partly by its neighbors. In the rare comment where new breaks would expose a
// sample or a table to the next run, nothing is refilled.
fn review_block(source: Str, block: Block, syntax: Syntax, page: Page) -> List<Finding> {
  findings = judge(block, page)
  if not findings.any(finding => finding.is_refilled()) { return findings }

  text = apply(source[..block.end()], findings, start: block.lines[0].start)
  new_blocks =
    blocks.group(text, scanner.find_comments(text, syntax) catch _ { fail FailedAudit {} })
  if new_blocks.all(each => not judge(each, page).any(finding => finding.is_refilled())) {
    return findings
  }

  findings.map(finding => if finding.is_refilled() {
    Finding { ..finding, outcome: :unsettling }
  } else {
    finding
  })
}

fn judge(block: Block, page: Page) -> List<Finding> {
  classify.stretches(block).map(stretch => Finding { stretch, outcome: decide(stretch, page) })
}

fn decide(stretch: Stretch, page: Page) -> Outcome {
  proved require stretch.is_safe()
  claim if result is :refilled(new_lines) { is_refill_of(stretch, new_lines) }

  // Only a paragraph that exceeds the width is refilled.
  claim if result is :refilled(_) {
    any line in stretch.lines { page.column_after(line.whole().trim_end()) > page.width }
  }

  if stretch.reason.keeps_lines or not stretch.reason.kind.may_refill { return :keeps_shape }
  excess = stretch.lines.sum(line => page.excess(line.whole()))
  if excess == 0 { return :fits }

  paragraph = paragraph_of(stretch)
  if page.width - page.column_after(paragraph.prefix) < min_room { return :no_room }

  // A refill leaves the least excess that there can be, so a second run finds nothing to improve.
  lines = paragraph.refill(page)
  proof lead_is_text(stretch, paragraph, lines)
  if lines.sum(line => page.excess(line)) < excess { :refilled(lines) } else { :unbreakable }
}

fn paragraph_of(stretch: Stretch) -> Paragraph {
  claim is_paragraph_of(stretch, result)

  lines = stretch.lines
  (first, lead) = (lines[0], stretch.lead)
  var texts = lines.map(line => line.text[..])
  texts[0] = first.text[lead.size..]
  Paragraph {
    first_prefix: first.prefix + first.text[..lead.size],
    prefix: if lines.size > 1 { lines[1].prefix } else { first.next_prefix + lead.hanging_indent },
    texts,
    suffix: lines[lines.size - 1].suffix,
  }
}

// Returns the file from `start` on, with its refilled paragraphs in place of the old ones.
fn apply(source: Str, findings: [Finding], start: Size = 0) -> Text {
  var output = "", copied = start
  for finding in findings {
    :refilled(new_lines) = finding.outcome else continue
    old_lines = finding.stretch.lines
    output.add(source[copied..old_lines[0].start])
    copied = old_lines[old_lines.size - 1].end()
    output.add(new_lines.join(line_ending(source, copied)))
  }

  output.add(source[copied..])
  output
}

// Returns the line ending at `at`, or the one before it if the file ends there.
fn line_ending(source: Str, at: Size) -> Str {
  is_crlf = if at < source.size {
    source[at] == '\r'
  } else {
    source.cut_last('\n').0.ends_with("\r") and source.has('\n')
  }

  if is_crlf { "\r\n" } else { "\n" }
}
