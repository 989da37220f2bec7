// Follows enough of a shell's grammar to tell what a "<<", a ")" or a "#" means.
import ./characters { blanks, line_joiners }

const word_ends = ascii_set(" \t\r\n;&|<>()")
const regex_ends = ascii_set(" \t\r\n;&<>)")

pub data Script {
  here_documents: List<HereDocument> = [],  // those that start when this line ends
}

// Takes note of the name or the other byte of code from `start` to `end`. Returns where code goes
// on.
pub inline fn Script.follow(
  edit self,
  source: [u8],
  start: Size,
  end: Size,
  edit nesting: Nesting,
) -> Size {
  nesting.follow(source, start)
  if nesting.here_document(source, start) is some(document) { @here_documents.push(document) }
  if source[start] != '\n' or @here_documents.is_empty() { return end }

  var at = end
  for document in replace(edit @here_documents, []) { at = document.end(source, at) }
  at
}

// What's open in a script, or in one "$(…)" of it.
pub data Nesting {
  arithmetic: Size = 0,  // the parentheses from the second of a "((" on. In them, "<<" is a shift.
  cases: Size = 0,  // case statements, whose patterns end with a ")" that closes nothing
  groups: Size = 0,  // the parentheses of a regular expression, or of a glob such as "@(a|b)"
  regex_start: Size? = none,  // where the word after a "=~" starts, until it has ended
}

// Whether a "#" at `at` is inside a pattern, where it starts no comment.
pub fn Nesting.is_in_pattern(self, at: Size) -> Bool {
  @groups > 0 or (@regex_start is some(start) and at > start)
}

// Takes note of the byte of code at `at`.
fn Nesting.follow(edit self, source: [u8], at: Size) {
  @follow_pattern(source, at)
  match source[at] {
    '(' if @arithmetic > 0 or source[..at].ends_with("(") => @arithmetic += 1
    ')' if @arithmetic > 0 => @arithmetic -= 1
    'c' if is_keyword(source, at, "case") => @cases += 1
    'e' if @cases > 0 and is_keyword(source, at, "esac") => @cases -= 1
    else => {}
  }
}

fn Nesting.follow_pattern(edit self, source: [u8], at: Size) {
  is_in_regex = @regex_start is some(start) and at >= start
  match source[at] {
    '(' if @groups > 0 or is_in_regex or opens_glob(source, at) => @groups += 1
    ')' if @groups > 0 => @groups -= 1
    '=' if not is_in_regex and is_match_operator(source, at) => {
      @regex_start = source.skip(at + 2, line_joiners)
    }
    else => if is_in_regex and @groups == 0 and regex_ends.has(source[at]) { @regex_start = none }
  }
}

// Where a command could start, "!(" negates a subshell. Straight after another group, it's a glob.
fn opens_glob(source: [u8], at: Size) -> Bool {
  before = source[..at]
  before.last() is '?' | '*' | '+' | '@' | '!'
    and (before.ends_with(")!") or not is_keyword(source, at - 1, "!"))
}

fn is_match_operator(source: [u8], at: Size) -> Bool {
  source[..at].last() is ' ' | '\t' | '\n' and source[at..].first_items(3) is "=~ " | "=~\t" | "=~("
}

// A word is a keyword only where a command or a pattern could start.
fn is_keyword(source: [u8], at: Size, keyword: Str) -> Bool {
  after = source[at..].strip_prefix(keyword) else return false
  if after.first() is some(next) and not word_ends.has(next) { return false }

  before = source[..at].trim_end_chars(blanks)
  word = before[(before.find_last_where(byte => word_ends.has(byte)) else -1) + 1..]
  word is "" | "\{" | "!" | "if" | "then" | "elif" | "else" | "while" | "until" | "do"
    or (word == "in" and keyword == "esac")
}

// Text that starts on the line after the code that announces it.
pub data HereDocument {
  end_word: List<u8>,
  strips_tabs: Bool,
  joins_lines: Bool,  // whether a closing backslash makes the next line a part of its own
}

// Returns the here-document that the code at `at` announces, if it does.
fn Nesting.here_document(self, source: [u8], at: Size) -> HereDocument? {
  if @arithmetic > 0 or source[..at].ends_with("<") { return none }
  rest = try source[at..].strip_prefix("<<")
  code = (rest.strip_prefix("-") else rest).trim_start_chars(blanks)
  end_word = try first_word(code)
  is_unquoted = code[..code.find_in(word_ends) else code.size] == end_word
  HereDocument { end_word, strips_tabs: rest.starts_with("-"), joins_lines: is_unquoted }
}

// Returns the word that the code starts with, without its quotes and backslashes.
fn first_word(code: [u8]) -> List<u8>? {
  var word = List<u8>(), rest = code
  while rest.first() is some(byte) and not word_ends.has(byte) {
    if byte is '"' | '\'' {
      (quoted, after) = rest[1..].cut(byte)
      word.extend(quoted)
      rest = try after
    } else {
      if byte == '\\' { rest = rest[1..] }
      word.push(try rest.first())
      rest = rest[1..]
    }
  }

  if rest.size < code.size { word } else { none }
}

// Returns where it ends, if its first line is at `start`.
fn HereDocument.end(self, source: [u8], start: Size) -> Size {
  var at = start, joined = List<u8>()
  while at < source.size {
    line = source[at..].cut('\n').0
    at = min(at + line.size + 1, source.size)
    text = line.strip_suffix("\r") else line
    joined.extend(
      if @strips_tabs and joined.is_empty() { text.trim_start_chars("\t") } else { text }
    )
    backslashes = text.size - text.trim_end_chars("\\").size
    if @joins_lines and backslashes % 2 == 1 {
      _ = joined.pop()
    } else {
      if joined == @end_word { break }
      joined.clear()
    }
  }

  at
}
