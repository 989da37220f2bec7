// Recognizes the start of a list's item: a bullet, a number, a documentation tag or a term.
import unicode
import ./blocks { Line }
import ./characters { white_space }
import ./markers
import ./reasons { Reason }
import ./word_lists { is_trimmed }
import ./wording

// What comes before a paragraph's first ordinary word, which is `size` bytes of its first line.
// `hanging_indent` is for a paragraph that has no second line yet to show where it hangs.
pub data Lead { reason: Reason = :sentences, size: Size = 0, hanging_indent: Text = "" }

const markup_tags: List<Text> = [
  "<li>", "<summary>", "<remarks>", "<param", "<typeparam", "<returns>", "<exception", "<value>",
]

const usual_hanging_indent = "    "

// A marker that's wider than this leaves too little room for text to be aligned after it.
const max_aligned_width = 32

pub fn Lead.width(self, line: Line) -> Int { unicode.display_width(line.text[..@size]) }

// Whether the lead is whole words of the text, and leaves a word to follow it.
pub spec fn Lead.suits(self, text: [u8]) -> Bool {
  @size < text.size and not text[@size].is_space() and (@size == 0 or text[@size - 1].is_space())
}

pub fn lead_of(text: Str) -> Lead {
  claim if text.size > 0 and is_trimmed(text) { result.suits(text) }

  word = wording.first_word(text)
  size = after_words(text, 1)
  if size == text.size { return Lead {} }
  if markers.is_list_marker(word) {
    has_checkbox = ["[ ] ", "[x] ", "[X] "].any(box => text[size..].starts_with(box))
    return aligned(:item, text, if has_checkbox { text.skip(size + 3, white_space) } else { size })
  }

  if is_tag(word) { return tag_lead(text) }

  // "TODO:" and "Note:" open ordinary paragraphs.
  if markers.is_label(word) and wording.is_capitalized(word) { return Lead { size } }
  term_words = term_word_count(text) else return Lead {}
  Lead {
    reason: :definition,
    size: after_words(text, term_words),
    hanging_indent: usual_hanging_indent,
  }
}

// Returns where the text goes on after this many words.
fn after_words(text: Str, count: Int) -> Size {
  claim result <= text.size
  claim if is_trimmed(text) and result < text.size { Lead { size: result }.suits(text) }

  var at: Size = 0
  for _ in 0..count {
    at = text.skip(at + wording.first_word(text[at..]).size, white_space)
  }

  at
}

// A lead whose later lines hang under the text that follows it.
fn aligned(reason: Reason, text: Str, size: Size) -> Lead {
  parts = text[..size].split('\t').map(part => " ".repeat(unicode.display_width(part)))
  Lead { reason, size, hanging_indent: parts.join("\t") }
}

// Such as "@param", "\brief", ":returns:" or "<li>". Some tags only mark up a word of a sentence.
fn is_tag(word: Str) -> Bool {
  if markup_tags.any(tag => word.starts_with(tag)) { return true }
  if word.size < 2 or word[0] is not '@' | '\\' | ':' or not word[1].is_letter() { return false }
  if word[0] == ':' { return not word.has('`') }
  word[1..] is not "a" | "b" | "c" | "e" | "em" | "p" | "ref" | "link"
}

// Whether the line has nothing but an HTML or XML tag, such as "</summary>".
pub fn is_lone_tag(text: Str) -> Bool {
  text.starts_with("<") and text.find('>') == text.size - 1 and not wording.is_url(text)
}

// Whether the first line is a tag or a term, and the second hangs under it. What's under an
// example's tag or a colon is a sample instead.
pub fn has_hanging_text(lines: [Line]) -> Bool {
  [head, next, ..] = lines else return false
  if next.is_blank() or next.indent <= head.indent or head.text.ends_with(":") { return false }

  word = wording.first_word(head.text)
  if is_tag(word) {
    not word[1..].starts_with("example")
  } else {
    lead_of(head.reading()).reason is :definition
  }
}

// Whether the first line is only a tag's name, such as "@returns", and its text hangs under it.
pub fn is_hanging_tag(lines: [Line]) -> Bool {
  has_hanging_text(lines) and lines[0].text.bytes[1..].all(byte => byte.is_letter())
}

// If extra spaces line the description up, as in "@param size  how many", it hangs there.
fn tag_lead(text: Str) -> Lead {
  for count in reverse 1..=3 {
    size = after_words(text, count)
    head = text[..size]
    if size <= max_aligned_width
        and (head.ends_with("  ") or head.ends_with("\t"))
        and not wording.ends_sentence(head.trim_end()) {
      return aligned(:tag, text, size)
    }
  }

  Lead { reason: :tag, size: after_words(text, 1), hanging_indent: usual_hanging_indent }
}

// Counts the words that name a term, as in "size: how many" or "size - how many".
fn term_word_count(text: Str) -> Int? {
  rest = text[after_words(text, 1)..]
  if rest.is_empty() { return none }
  if markers.is_label(wording.first_word(text)) { return 1 }

  second = wording.first_word(rest)
  is_separator = second is "-" | "--" | "–" | "—" | ":" | "->" | "=>"
  is_type = second.starts_with("(") and second.ends_with("):")
  if (is_separator or is_type) and after_words(text, 2) < text.size { 2 } else { none }
}

// The markers that would start the next item of a list that's still open, each with its indent.
pub type Numbering { awaited: Set<(Size, Text)> }

pub fn Numbering.new() -> Numbering { Numbering { awaited: Set() } }

// Takes note of a stretch's first line, or of a blank line, which closes every list.
pub fn Numbering.follow(edit self, line: Line) {
  if line.is_blank() { self = Numbering() }
  word = wording.first_word(line.text)
  @awaited.swap_remove((line.indent, Text(word)))
  for next in markers.successors(word) { @awaited.put((line.indent, next)) }
}

fn Numbering.awaits(self, line: Line) -> Bool {
  not @awaited.is_empty() and @awaited.has((line.indent, Text(wording.first_word(line.text))))
}

// Whether the first line of `rest` starts an item, and doesn't just go on from `last` with a word
// that looks like a marker. `current` is the lead of the paragraph that `last` is in.
pub fn starts_item(current: Lead, last: Line, rest: [Line], numbering: Numbering) -> Bool {
  next = rest[0]
  reading = next.reading()
  word = wording.first_word(reading)

  // These do however the line above ends.
  if markers.is_bullet(word) or is_tag(word) or word.starts_with("<p>") { return true }
  if numbering.awaits(next) { return true }

  // Any other number or term may be a word of a sentence.
  goes_on = wording.is_mid_sentence(last.text) and next.indent == last.indent
  if markers.ordinal(word) is some(count) {
    return not goes_on
      or count is "0" | "1" | "a" | "A" | "i"
      or (current.reason is :item and last.indent == next.indent and not wording.dangles(last.text))
      or rest.get(1) is some(below) and markers.ordinal(wording.first_word(below.text)) is not none
  }

  if term_word_count(next.text) is none { return false }
  if term_word_count(last.text) is not none and next.indent == last.indent { return true }
  if wording.dangles(last.text) and next.indent >= last.indent { return false }
  not goes_on
    or (markers.is_label(word) and wording.is_capitalized(word))
    or (rest.get(1) is some(below) and term_word_count(below.text) is not none)
}
