// Recognizes the lines that define links, as in `[the label]: target "A title"`.
import ./characters { blanks }

const quotation = ascii_set("> \t")
const brackets = ascii_set("[]")

// Whether the text, after any quotation marks, is a label, a target of one word and perhaps a
// title.
pub fn is_definition(text: Str) -> Bool {
  opened = text.trim_start_chars(quotation).strip_prefix("[") else return false
  label_size = opened.find_in(brackets) else return false
  rest = opened[label_size..].strip_prefix("]:") else return false
  if rest.get(0) is not ' ' | '\t' { return false }

  (target, after) = rest.trim().cut_in(blanks)
  if after is some(title) { is_title(title.trim_start()) } else { not target.is_empty() }
}

// Returns which of a paragraph's words would be the target, if those before it end as a label does.
pub fn find_target(words: [Str]) -> Size? {
  label_end = try words.find_where(word => word.has(']'))
  if words[label_end].ends_with("]:") { label_end + 1 } else { none }
}

// Whether a target and these words after it might be taken for the rest of a definition.
pub fn may_complete(after_target: [Str]) -> Bool {
  last = after_target.last() else return true
  after_target[0].get(0) is '"' | '\'' | '(' and last.bytes.last() is '"' | '\'' | ')'
}

// A title may hold escaped marks, pairs of marks and apostrophes. Any other mark that closes it
// early shows that a sentence goes on, as in `"this" or "that"`.
fn is_title(text: Str) -> Bool {
  if text.size < 2 { return false }
  (opener, closer) = (text[0], text[text.size - 1])
  if (opener, closer) is not ('"', '"') | ('\'', '\'') | ('(', ')') { return false }

  var depth = 1
  for at in 1..text.size - 1 {
    if text[at - 1] == '\\' { continue }
    if text[at] == opener and (opener == '(' or text[at - 1].is_space()) {
      depth += 1
    } else if text[at] == closer and not text[at + 1].is_letter() {
      depth -= 1
      if depth == 0 { return false }
    }
  }

  true
}
