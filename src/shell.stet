// Follows enough of a shell's grammar to tell what a "<<" or a ")" means.

const blanks = ascii_set(" \t")
const word_ends = ascii_set(" \t\r\n;&|<>()")

// What's open in a script, or in one "$(…)" of it.
pub data Nesting {
  arithmetic: Size = 0,  // the parentheses from the second of a "((" on. In them, "<<" is a shift.
  cases: Size = 0,       // case statements, whose patterns end with a ")" that closes nothing
}

// Takes note of the byte of code at `at`.
pub fn Nesting.follow(edit self, source: [u8], at: Size) {
  match source[at] {
    '(' if @arithmetic > 0 or source[..at].ends_with("(") => @arithmetic += 1
    ')' if @arithmetic > 0 => @arithmetic -= 1
    'c' if is_keyword(source, at, "case") => @cases += 1
    'e' if @cases > 0 and is_keyword(source, at, "esac") => @cases -= 1
    else => {}
  }
}

// A word is a keyword only where a command or a pattern could start.
fn is_keyword(source: [u8], at: Size, keyword: Str) -> Bool {
  after = source[at..].strip_prefix(keyword) else return false
  if after.first() is some(next) and not word_ends.has(next) { return false }

  before = source[..at].trim_end_chars(blanks)
  word = before[(before.find_last_where(byte => word_ends.has(byte)) else -1) + 1..]
  word is "" | "\{" | "!" | "if" | "then" | "elif" | "else" | "while" | "until" | "do"
    or (word == "in" and keyword == "esac")
}
