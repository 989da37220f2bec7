// Recognizes headings.
import ./excerpts { Excerpt }
import ./wording

pub type Heading =
  | certain   // it starts with "#" signs, or has a rule of about its own length under it
  | possible  // it has any other underline, which may only end a paragraph or follow some code

// Returns how surely the first line is a heading, if it may be one.
pub fn find(excerpt: Excerpt) -> Heading? {
  (text, below) = (excerpt.lines[0].text, excerpt.text_at(1))
  if wording.first_word(text).bytes.all(byte => byte == '#') { return :certain }

  has_fitting_rule = excerpt.lines.size > 1
    and excerpt.figures[1] is :rule
    and (below.size - text.char_count()).abs() <= 2
  is_underlined = below.size >= 3 and below.bytes.all(byte => byte is '-' | '=')
  if not (has_fitting_rule or is_underlined) or wording.ends_sentence(text) { return none }
  if has_fitting_rule { :certain } else { :possible }
}
