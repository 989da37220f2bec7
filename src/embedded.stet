// Finds text that starts on the line after the code that announces it: a shell's here-documents and
// YAML's block scalars. A line of it that starts with "#" isn't a comment.

pub type Style = here_document | block_scalar

pub type Body =
  | until_line(end_word: List<u8>, strips_tabs: Bool)
  | while_indented(parent_indent: Int, is_indent_given: Bool)

const blanks = ascii_set(" \t")
const word_ends = ascii_set(" \t\r\n;&|<>()")
const scalar_flags = ascii_set("+-123456789")

// Returns the body that the code at `at` announces, if it does.
pub fn announced(style: Style, source: [u8], at: Size) -> Body? {
  match style {
    :here_document => here_document(source, at)
    :block_scalar => block_scalar(source, at)
  }
}

fn line_before(source: [u8], at: Size) -> [u8] {
  source[(source[..at].find_last('\n') else -1) + 1..at]
}

fn here_document(source: [u8], at: Size) -> Body? {
  if source[at] != '<' or source[..at].ends_with("<") { return none }
  rest = try source[at..].strip_prefix("<<")
  end_word = try first_word((rest.strip_prefix("-") else rest).trim_start_chars(blanks))
  :until_line(end_word, rest.starts_with("-"))
}

// Returns the word that the code starts with, without its quotes and backslashes.
fn first_word(code: [u8]) -> List<u8>? {
  var word = List<u8>(), rest = code
  while rest.first() is some(byte) and not word_ends.has(byte) {
    if byte is '"' | '\'' {
      (quoted, after) = rest[1..].cut(byte)
      word.extend(quoted)
      rest = try after
    } else {
      if byte == '\\' { rest = rest[1..] }
      word.push(try rest.first())
      rest = rest[1..]
    }
  }

  if rest.size < code.size { word } else { none }
}

fn block_scalar(source: [u8], at: Size) -> Body? {
  if source[at] is not '|' | '>' or not starts_value(source, at) { return none }
  flags_end = source.skip(at + 1, scalar_flags)
  if source.get(source.skip(flags_end, blanks)) is not '\r' | '\n' | '#' { return none }

  // Under a lone "|" or "--- |", the text needn't be indented any further.
  before = line_before(source, at)
  parent_indent = if before.trim() is "" | "---" { -1 } else { before.skip(0, " ") }
  :while_indented(parent_indent, source[at..flags_end].any(byte => byte.is_digit()))
}

// Whether a YAML value may start here. Elsewhere a quote or a bar is part of plain text.
pub fn starts_value(source: [u8], at: Size) -> Bool {
  before = source[..at].trim_end_chars(blanks)
  if before.last() is none | '\n' | ':' | '-' | '?' | '[' | '{' | ',' { return true }

  // It may follow an anchor or a tag.
  word = before[(before.find_last_where(byte => byte.is_space()) else -1) + 1..]
  before.size < at and word.first() is '&' | '!'
}

// Returns where the body ends, if its first line is at `start`.
pub fn Body.end(self, source: [u8], start: Size) -> Size {
  var at = start, least_indent: Int? = none
  while at < source.size {
    line = source[at..].cut('\n').0
    next = min(at + line.size + 1, source.size)
    match self {
      :until_line(end_word, strips_tabs) => {
        text = if strips_tabs { line.trim_start_chars("\t") } else { line }
        if (text.strip_suffix("\r") else text) == end_word { return next }
      }
      :while_indented(parent_indent, is_indent_given) => if not line.trim().is_empty() {
        indent = line.skip(0, " ")
        if indent <= parent_indent or indent < (least_indent else 0) { return at }
        if least_indent is none and not is_indent_given { least_indent = indent }
      }
    }

    at = next
  }

  at
}
