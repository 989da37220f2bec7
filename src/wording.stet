// Tells from a line's words whether its sentence goes on in the next line.
import unicode

// Text that's narrower than this didn't end for lack of room.
const short_width = 44

const closers = ascii_set(`"')]*_`)
const sentence_closers = ascii_set(`"')]`)

// A sentence, a title or a table's row seldom ends with one of these.
const connectives: Set<Text> = Set.of(
  """
    a an the and or but nor of to in on at by for from with without into as than that which whose
    if when because unless is are was were be been has have can may must should will would not its
    their this these we
    """.words()
    .map(word => Text(word))
)

pub fn first_word(text: Str) -> Str { text.words().first() else "" }

pub fn is_connective(word: Str) -> Bool { connectives.has(word) }

pub fn ends_sentence(text: Str) -> Bool {
  if text.ends_with("e.g.") or text.ends_with("i.e.") { return false }
  text.trim_end_chars(closers).bytes.last() is '.' | '!' | '?' or text.ends_with("。")
}

// Whether `--sentences` finds the end of a sentence between these two words. This is the user's own
// rule, where `ends_sentence` is a guess for judging lines.
pub fn is_sentence_break(before: Str, after: Str) -> Bool {
  if before.trim_end_chars(sentence_closers).bytes.last() is not '.' | '!' | '?' { return false }
  if before.last_bytes(4) is "e.g." | "i.e." | "E.g." | "I.e." { return false }
  not is_initial(before) and not is_lowercase(after)
}

// Such as "B." or "(J.".
fn is_initial(word: Str) -> Bool {
  start = (word.bytes.find_last_where(byte => byte is '(' | '[' | '{') else -1) + 1
  word[start..].char_list() is [letter, '.'] and unicode.is_upper(letter)
}

// Whether the text ends a sentence or introduces what's below it.
pub fn comes_to_stop(text: Str) -> Bool { ends_sentence(text) or text.ends_with(":") }

// If the text ends with a tag such as "<br>" or "<BR />", returns it as far as that tag's name.
pub fn through_break_tag(text: Str) -> Str? {
  rest = (try text.strip_suffix(">")).trim_suffix("/").trim_end()
  if rest.last_bytes(3).equals_no_case_ascii("<br") { rest } else { none }
}

pub fn is_capitalized(text: Str) -> Bool {
  text.first_chars(1).char_list().any(c => unicode.is_upper(c))
}

pub fn is_lowercase(text: Str) -> Bool {
  text.first_chars(1).char_list().any(c => unicode.is_lower(c))
}

pub fn is_short(text: Str) -> Bool { unicode.display_width(text) < short_width }

// Whether the text's last word calls for another.
pub fn dangles(text: Str) -> Bool {
  text.ends_with(",") or is_connective(text.words().last() else "")
}

pub fn is_mid_sentence(text: Str) -> Bool {
  not comes_to_stop(text) and (dangles(text) or not is_short(text))
}

pub fn is_url(text: Str) -> Bool { text.contains("://") and not text.has(' ') }

// Whether the line is a URL, with at most a short label before it.
pub fn is_link(text: Str) -> Bool {
  (label, address) = text.cut_last_text(": ")
  is_url(address else label) and (address is none or label.words().count() <= 3)
}
