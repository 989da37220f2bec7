// Finds the marks that a quoted line starts with.
import ./blocks { Line }
import ./characters { blanks }
import ./coverage { is_quote_marks }

// Returns the ">" marks of all the levels of quotation that the text begins with.
pub fn quote_marks(text: Str) -> Str? {
  claim if result is some(marks) { text.starts_with(marks) and is_quote_marks(marks) }

  var size = 0
  loop {
    start = text.skip(size, blanks)
    end = text.skip(start, ">")
    if end - start is not 1 | 2 or text.get(end) is not none | ' ' | '\t' { break }
    size = end
  }

  if size > 0 { text[..size] } else { none }
}

// Returns the text's marks, which may be empty, and what follows them.
pub fn part_marks(text: Str) -> (Str, Str) {
  marks = quote_marks(text) else ""
  (marks, text[marks.size..].trim_start())
}

// A ">" may also compare, as in ">=" or ">65K".
pub fn looks_quoted(text: Str) -> Bool {
  text.starts_with(">") and text.get(1) is not '=' | ',' | '-' | '0'..='9'
}

// Marks that touch their text, as in ">text", can't be made margin.
pub fn has_odd_quote(text: Str) -> Bool { looks_quoted(text) and quote_marks(text) is none }

// Counts the lines that have the first one's marks and indent.
pub fn quotation_size(lines: [Line]) -> Size {
  (marks, indent) = (quote_marks(lines[0].text), lines[0].indent)
  lines.find_where(line => quote_marks(line.text) != marks or line.indent != indent) else lines.size
}
