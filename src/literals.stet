// Recognizes the literals that need more than a pair of quotes to describe them.
import ./characters { blanks, line_joiners }
import ./languages { Literal }

// The file ends inside a literal.
pub data Endless {}

const name_bytes = ascii_set_where(byte => byte is 'a'..='z' | 'A'..='Z' | '0'..='9' | '_')
const header_stops = ascii_set(">\n")
const character_stops = ascii_set("'\\\n")
const parameter_stops = ascii_set("}\"'`$\\\n")

// Returns where the literal ends, if one of this kind starts at `at`. Only white space and comments
// are between `code_end` and there.
pub fn end_of(literal: Literal, source: [u8], at: Size, code_end: Size) -> Size? fails Endless {
  match literal {
    :character => character_end(source, at)
    :cpp_raw => cpp_raw_end(source, at)
    :dollar_quoted => dollar_quoted_end(source, at)
    :escape => if source[at] == '\\' { min(at + 2, source.size) } else { none }
    :header_name => header_name_end(source, at, code_end)
    :multicharacter => multicharacter_end(source, at)
    :parameter => parameter_end(source, at)
    :rust_raw => rust_raw_end(source, at)
    :stet_long => stet_long_end(source, at)
    :stet_raw => stet_raw_end(source, at)
    :swift_regex => swift_regex_end(source, at)
    :url => url_end(source, at)
    :verbatim => verbatim_end(source, at)
  }
}

// Returns where the first `closer` at or after `from` ends.
fn end_after(source: [u8], from: Size, closer: [u8]) -> Size {
  from + (source[from..].find_bytes(closer) else fail Endless {}) + closer.size
}

// The same, where a backslash hides the next character.
fn end_after_unescaped(source: [u8], from: Size, closer: [u8]) -> Size {
  var at = from
  while source.get(at) is some(byte) {
    if source[at..].starts_with(closer) { return at + closer.size }
    at += if byte == '\\' { 2 } else { 1 }
  }

  fail Endless {}
}

// Returns where the name or the other byte at `at` ends. Nothing opens or closes inside a name.
pub fn token_end(source: [u8], at: Size) -> Size { max(source.skip(at, name_bytes), at + 1) }

// Returns the name or the keyword that the code ends with, which may be empty.
pub fn last_name(code: [u8]) -> [u8] {
  code[(code.find_last_where(byte => not name_bytes.has(byte)) else -1) + 1..]
}

// An apostrophe that doesn't enclose one character is a lifetime, or a separator in a number.
fn character_end(source: [u8], at: Size) -> Size? {
  if source[at] != '\'' { return none }
  size = if source.get(at + 1) == '\\' { 2 } else { (try source.decode_char(at + 1)).1 }
  var end = at + 1 + size
  if source[at + 1] == '\\' {
    while source.get(end) is some(byte)
        and (byte.is_digit() or byte.is_letter() or byte is '{' | '}') {
      end += 1
    }
  }

  if source.get(end) == '\'' { end + 1 } else { none }
}

fn cpp_raw_end(source: [u8], at: Size) -> Size? {
  if source[at] != '"' or last_name(source[..at]) is not "R" | "LR" | "uR" | "UR" | "u8R" {
    return none
  }

  size = try source[at + 1..].first_items(17).find('(')
  end_after(source, at + 1 + size, concat([")", source[at + 1..at + 1 + size], `"`]))
}

fn dollar_quoted_end(source: [u8], at: Size) -> Size? {
  if source[at] != '$' or not last_name(source[..at]).is_empty() { return none }
  tag_end = source.skip(at + 1, name_bytes)
  if source.get(tag_end) != '$' or source[at + 1].is_digit() { return none }
  end_after(source, tag_end + 1, source[at..tag_end + 1])
}

// It goes as far as its ">", or else to the end of its line.
fn header_name_end(source: [u8], at: Size, code_end: Size) -> Size? {
  if source[at] != '<' or not expects_header(source[..code_end].trim_end_chars(line_joiners)) {
    return none
  }

  at + (source[at..].find_in(header_stops) else source.size - at)
}

fn expects_header(code: [u8]) -> Bool {
  if code.strip_suffix("(") is some(call) {
    return last_name(call.trim_end()) is "__has_include" | "__has_include_next" | "__has_embed"
  }

  name = last_name(code)
  before = code[..code.size - name.size].trim_end_chars(blanks)
  if name == "import" and (before.last() is none | '\n' or last_name(before) == "export") {
    return true
  }

  // "%:" stands for "#", and a comment may follow either.
  name is "include" | "include_next" | "import" | "embed"
    and ["#", "%:", "*/"].any(sign => before.ends_with(sign))
}

// An int holds up to four characters. An apostrophe after a digit is a separator.
fn multicharacter_end(source: [u8], at: Size) -> Size? {
  if source[at] != '\'' or not last_name(source[..at]).is_empty() { return none }
  end = at + 1 + try source[at + 1..].first_items(5).find_in(character_stops)
  if source[end] == '\'' { end + 1 } else { none }
}

// Only its plain text is passed over. Any string or expansion in it is left to the scanner.
fn parameter_end(source: [u8], at: Size) -> Size? {
  at + 2 + try (try source[at..].strip_prefix(`${`)).find_in(parameter_stops)
}

fn rust_raw_end(source: [u8], at: Size) -> Size? {
  if source[at] is not '#' | '"' or last_name(source[..at]) is not "r" | "br" | "cr" { return none }
  hashes_end = source.skip(at, "#")
  if source.get(hashes_end) != '"' { return none }
  end_after(source, hashes_end + 1, concat([`"`, source[at..hashes_end]]))
}

fn stet_long_end(source: [u8], at: Size) -> Size? {
  delimiter = if source[at] == '`' { "`" } else { `"""` }
  if (try source[at..].strip_prefix(delimiter)).first() is not '\n' | '\r' { return none }

  var start = at
  loop {
    start = source.skip(end_after(source, start, "\n"), blanks)
    if source[start..].starts_with(delimiter) { return start + delimiter.size }
  }
}

// Only a run of just as many backticks closes it.
fn stet_raw_end(source: [u8], at: Size) -> Size? {
  if source[at] != '`' { return none }
  var end = source.skip(at, "`")
  size = end - at
  loop {
    start = end_after(source, end, "`") - 1
    end = source.skip(start, "`")
    if end - start == size { return end }
  }
}

fn swift_regex_end(source: [u8], at: Size) -> Size? {
  if source[at] != '#' or source[..at].ends_with("#") { return none }
  hashes_end = source.skip(at, "#")
  if source.get(hashes_end) != '/' { return none }
  end_after_unescaped(source, hashes_end + 1, concat(["/", source[at..hashes_end]]))
}

// An address that's in quotes is an ordinary string.
fn url_end(source: [u8], at: Size) -> Size? {
  if source[at] != '(' or not last_name(source[..at]).equals_no_case_ascii("url") { return none }
  if source[at + 1..].trim_start().first() is '"' | '\'' { return none }
  end_after_unescaped(source, at + 1, ")")
}

// Two quotes stand for one.
fn verbatim_end(source: [u8], at: Size) -> Size? {
  if source[at] != '"' or not source[..at].ends_with("@") { return none }
  var end = end_after(source, at + 1, `"`)
  while source.get(end) == '"' { end = end_after(source, end + 1, `"`) }
  end
}
