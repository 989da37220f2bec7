// What's to be done with each stretch of a comment, and the text that comes of it.
part specs/findings, proofs/findings

import ./blocks { Block, Line }
import ./classify { Stretch }
import ./coverage { covers }
import ./page { Page }
import ./paragraph { Margins, Paragraph, is_filled }
import ./places { are_in_order, end_of }
import ./word_lists { words_in, words_join }
import ./wording

// With less room than this, a paragraph would become a column of single words.
const min_room = 10

// Why refills that were proposed aren't made.
pub type Objection =
  | unsettling        // new breaks would change how the lines around them are judged
  | changes_encoding  // they would move "coding:" into or out of the lines that Python reads it in

pub type Outcome =
  | not_chosen
  | keeps_shape
  | fits
  | no_room      // its margins leave almost nothing of the width
  | unbreakable  // no breaks would bring it any closer to the width
  | held_back(Objection)
  | refilled(List<Text>)

pub type Finding { pub readonly stretch: Stretch, pub readonly outcome: Outcome }
  // A table, a drawing or code is never refilled.
  claim if @stretch.reason.kind is :table | :drawing | :code {
    @outcome is :keeps_shape | :not_chosen
  }

  // Nor is any stretch that holds a link definition, or a line with a remark of its own.
  claim if @stretch.has_link_definition() or @stretch.has_remark() {
    @outcome is :keeps_shape | :not_chosen
  }

  // The new lines have the old lines' words, and no break puts a list marker at the start of one.
  claim if @outcome is :refilled(new_lines) { is_refill_of(@stretch, new_lines) }

pub fn Finding.is_refilled(self) -> Bool { @outcome is :refilled(_) }

pub fn has_refills(findings: [Finding]) -> Bool { findings.any(finding => finding.is_refilled()) }

// Returns what would be done with each of the block's stretches, if nothing else were at stake.
pub fn propose(block: Block, page: Page) -> List<Finding> {
  claim if block.lines.size > 0 { covers(runs_of(result), block.lines) }
  claim refills_only_overlong(result, page)

  stretches = classify.stretches(block)
  findings = stretches.map(stretch => Finding { stretch, outcome: outcome_of(stretch, page) })
  prove runs_of(findings) == classify.runs_of(stretches)
  findings
}

fn outcome_of(stretch: Stretch, page: Page) -> Outcome {
  proved require stretch.is_safe()
  claim if result is :refilled(new_lines) { is_refill_of(stretch, new_lines) }

  // Only a paragraph that exceeds the width is refilled.
  claim if result is :refilled(_) { is_overlong(stretch, page) }

  if stretch.reason.keeps_lines or not stretch.reason.kind.may_refill { return :keeps_shape }
  excess = stretch.lines.sum(line => page.excess(line.whole()))
  if excess == 0 { return :fits }
  prove is_overlong(stretch, page)

  lead_size = margin_lead_size(stretch, page)
  paragraph = paragraph_of(stretch, lead_size)
  if page.width - page.column_after(paragraph.prefix) < min_room { return :no_room }

  // A refill leaves the least excess that there can be, so a second run finds nothing to improve.
  lines = paragraph.refill(page)
  proof lead_is_text(stretch, lead_size, paragraph, lines)
  if lines.sum(line => page.excess(line)) < excess { :refilled(lines) } else { :unbreakable }
}

// Returns how much of the first line's text is refilled as margin. That's its lead, unless a line
// has to end there, as it does after "<li>Yes." and never after an item's own number.
fn margin_lead_size(stretch: Stretch, page: Page) -> Size {
  claim result == 0 or result == stretch.lead.size

  (text, size) = (stretch.lines[0].text, stretch.lead.size)
  ends_line = page.breaks_sentences
    and stretch.lead.reason is :tag
    and wording.is_sentence_break(text[..size].trim_end(), text[size..])
  if ends_line { 0 } else { size }
}

fn paragraph_of(stretch: Stretch, lead_size: Size) -> Paragraph {
  claim is_paragraph_of(stretch, lead_size, result)

  lines = stretch.lines
  (first, lead) = (lines[0], stretch.lead)
  var texts = lines.map(line => line.text[..])
  texts[0] = first.text[lead_size..]
  Paragraph {
    first_prefix: first.prefix + first.text[..lead_size],
    prefix: if lines.size > 1 { lines[1].prefix } else { first.next_prefix + lead.hanging_indent },
    texts,
    suffix: lines[lines.size - 1].suffix,
  }
}

pub fn only_chosen(findings: [Finding], chosen_bytes: [Bool]) -> List<Finding> {
  findings.map(finding => if finding.stretch.lines.any(line => chosen_bytes[line.start]) {
    finding
  } else {
    Finding { ..finding, outcome: :not_chosen }
  })
}

// Returns the findings without their refills, if there's an objection to those.
pub fn held_back(take findings: List<Finding>, objection: Objection?) -> List<Finding> {
  claim runs_of(result) == runs_of(old findings)
  claim if objection is none { result == old findings } else { not has_refills(result) }

  reason = objection else return findings
  findings.map(finding => if finding.is_refilled() {
    Finding { ..finding, outcome: :held_back(reason) }
  } else {
    finding
  })
}

// Returns the file from `start` on, with its refilled paragraphs in place of the old ones.
pub fn apply(source: Str, findings: [Finding], start: Size = 0) -> Text {
  claim if start == 0 and are_in_order(runs_of(findings), source, source.size) {
    result.bytes == rewritten(source, findings, source.size)
  }

  spec is_whole = start == 0 and are_in_order(runs_of(findings), source, source.size)
  var output = "", copied = start
  for at, finding in findings {
    invariant if is_whole {
      copied <= reach(findings[..at]) <= source.size
        and output.bytes + source.bytes[copied..reach(findings[..at])]
          == rewritten(source, findings[..at], reach(findings[..at]))
    }

    prove if is_whole { is_next(source, findings, at) } by { each_is_next(source, findings, at) }
    prove if is_whole {
      source.bytes[copied..finding.start()]
        == source.bytes[copied..reach(findings[..at])]
          + source.bytes[reach(findings[..at])..finding.start()]
    }

    prove if is_whole {
      source.bytes[copied..finding.end()]
        == source.bytes[copied..finding.start()] + source.bytes[finding.start()..finding.end()]
    }

    :refilled(new_lines) = finding.outcome else continue
    old_lines = finding.stretch.lines
    output.add(source[copied..old_lines[0].start])
    copied = old_lines[old_lines.size - 1].end()
    output.add(new_lines.join(line_ending(source, copied)))
  }

  prove findings[..findings.size] == findings
  prove if is_whole {
    source.bytes[copied..]
      == source.bytes[copied..reach(findings)] + source.bytes[reach(findings)..]
  }

  output.add(source[copied..])
  output
}

// Returns the line ending at `at`, or the one before it if the file ends there.
fn line_ending(source: Str, at: Size) -> Str {
  claim result == if has_crlf(source, at) { "\r\n" } else { "\n" }

  is_crlf = if at < source.size {
    source[at] == '\r'
  } else {
    source.cut_last('\n').0.ends_with("\r") and source.has('\n')
  }

  if is_crlf { "\r\n" } else { "\n" }
}
