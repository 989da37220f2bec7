// Follows enough of a shell's grammar to tell what a "<<" or a ")" means.

const blanks = ascii_set(" \t")
const word_ends = ascii_set(" \t\r\n;&|<>()")

// What's open in a script, or in one "$(…)" of it.
pub data Nesting {
  arithmetic: Size = 0,  // the parentheses from the second of a "((" on. In them, "<<" is a shift.
  cases: Size = 0,       // case statements, whose patterns end with a ")" that closes nothing
}

// Takes note of the byte of code at `at`.
pub fn Nesting.follow(edit self, source: [u8], at: Size) {
  match source[at] {
    '(' if @arithmetic > 0 or source[..at].ends_with("(") => @arithmetic += 1
    ')' if @arithmetic > 0 => @arithmetic -= 1
    'c' if is_keyword(source, at, "case") => @cases += 1
    'e' if @cases > 0 and is_keyword(source, at, "esac") => @cases -= 1
    else => {}
  }
}

// A word is a keyword only where a command or a pattern could start.
fn is_keyword(source: [u8], at: Size, keyword: Str) -> Bool {
  after = source[at..].strip_prefix(keyword) else return false
  if after.first() is some(next) and not word_ends.has(next) { return false }

  before = source[..at].trim_end_chars(blanks)
  word = before[(before.find_last_where(byte => word_ends.has(byte)) else -1) + 1..]
  word is "" | "\{" | "!" | "if" | "then" | "elif" | "else" | "while" | "until" | "do"
    or (word == "in" and keyword == "esac")
}

// Text that starts on the line after the code that announces it.
pub type HereDocument { end_word: List<u8>, strips_tabs: Bool }

// Returns the here-document that the code at `at` announces, if it does.
pub fn Nesting.here_document(self, source: [u8], at: Size) -> HereDocument? {
  if @arithmetic > 0 or source[..at].ends_with("<") { return none }
  rest = try source[at..].strip_prefix("<<")
  end_word = try first_word((rest.strip_prefix("-") else rest).trim_start_chars(blanks))
  HereDocument { end_word, strips_tabs: rest.starts_with("-") }
}

// Returns the word that the code starts with, without its quotes and backslashes.
fn first_word(code: [u8]) -> List<u8>? {
  var word = List<u8>(), rest = code
  while rest.first() is some(byte) and not word_ends.has(byte) {
    if byte is '"' | '\'' {
      (quoted, after) = rest[1..].cut(byte)
      word.extend(quoted)
      rest = try after
    } else {
      if byte == '\\' { rest = rest[1..] }
      word.push(try rest.first())
      rest = rest[1..]
    }
  }

  if rest.size < code.size { word } else { none }
}

// Returns where it ends, if its first line is at `start`.
pub fn HereDocument.end(self, source: [u8], start: Size) -> Size {
  var at = start
  while at < source.size {
    line = source[at..].cut('\n').0
    at = min(at + line.size + 1, source.size)
    text = if @strips_tabs { line.trim_start_chars("\t") } else { line }
    if (text.strip_suffix("\r") else text) == @end_word { break }
  }

  at
}
