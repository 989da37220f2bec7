// Tells whether a paragraph goes on in the next line.
import ./blocks { Line }
import ./code_words
import ./directives
import ./items { Lead, Numbering }
import ./markers
import ./quotes { looks_quoted }
import ./wording

// Whether the first line of `rest` belongs to the paragraph that has these lines so far.
pub fn goes_on(lines: [Line], lead: Lead, rest: [Line], numbering: Numbering) -> Bool {
  (last, next) = (lines[lines.size - 1], rest[0])
  if next.is_blank() or is_deliberate_break(last, next) { return false }
  if looks_quoted(next.text) or items.starts_item(lead, last, rest, numbering) { return false }
  if items.is_lone_tag(next.text)
      or directives.is_directive(next)
      or code_words.is_statement(next.text) {
    return false
  }

  // A line may happen to be full of names and symbols, but then something shows that a sentence
  // runs through it. A missing period isn't enough, since many comments have none.
  is_mid_sentence = wording.is_mid_sentence(last.text)
  is_aligned = next.indent <= last.indent or lead.size > 0
  runs_through = wording.dangles(last.text)
    or wording.dangles(next.text)
    or wording.ends_sentence(next.text)
    or code_words.has_article(next.text)
  if code_words.resembles_code(next.text)
      and not (is_mid_sentence and is_aligned and runs_through) {
    return false
  }

  if lines.size > 1 { return next.indent == last.indent }

  // A marker that's alone on its line doesn't take words from the next.
  if not last.text.has(' ') and not markers.may_begin_line(last.text) { return false }

  // The second line sets a hanging indent, or ends a first line's indent.
  if next.indent > last.indent {
    return is_mid_sentence
      or lead.reason is :tag
      or (lead.size > 0 and next.indent <= last.indent + lead.width(last))
  }

  if next.indent == last.indent and lead.reason is not :item { return true }
  is_mid_sentence and (wording.dangles(last.text) or not wording.is_capitalized(next.text))
}

// Tells a break that the author chose from one that an edit left behind.
fn is_deliberate_break(last: Line, next: Line) -> Bool {
  // Two spaces are Markdown's line break.
  if last.suffix.starts_with("  ") or last.text.ends_with(":") { return true }
  if wording.through_break_tag(last.text) is not none { return true }
  if wording.is_link(last.text) or wording.is_link(next.text) { return true }
  if next.text.strip_prefix("-- ") is some(author) and wording.is_capitalized(author) {
    return true
  }

  if are_parallel(last.text, next.text) { return true }
  if last.text.starts_with("Copyright ") or next.text.starts_with("Copyright ") { return true }
  wording.is_short(last.text)
    and not wording.dangles(last.text)
    and (wording.ends_sentence(last.text) or wording.is_capitalized(next.text))
}

// Lines that start with the same few words and then differ are a list with no bullets.
fn are_parallel(above: Str, below: Str) -> Bool {
  shared = above.common_prefix(below).count(" ")
  2 <= shared <= 3
    and not wording.dangles(above)
    and not wording.is_connective(wording.first_word(below))
}
