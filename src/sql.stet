// Follows enough of SQL's grammar to find the statements that have rows of data under them, as
// Postgres's "COPY notes FROM stdin;" does.
import ./shell { HereDocument }

// How much of such a statement has been seen.
pub type Stage = nothing | target | source | complete | other

pub data Statement {
  stage: Stage = :nothing,
  parentheses: Size = 0,     // those that are open in it
  is_command: Bool = false,  // whether it's one of psql's, such as \copy, which end with their line
}

// Takes note of a name or another byte of code. Returns whether it ends such a statement.
pub inline fn Statement.follow(edit self, token: [u8]) -> Bool {
  byte = token[0]
  if byte == ';' or (byte == '\n' and @is_command) {
    return replace(edit self, Statement {}).stage is :complete
  }

  if byte == '\\' { @is_command = true } else if @stage is not :other { @advance(token) }

  false
}

fn Statement.advance(edit self, token: [u8]) {
  // A byte-order mark may come before the first statement.
  if token[0].is_space() or token[0] > 127 { return }
  match (@stage, token[0]) {
    (:nothing, _) => @stage = if token.equals_no_case_ascii("copy") { :target } else { :other }
    (:target, '(') => @parentheses += 1
    (:target, ')') if @parentheses > 0 => @parentheses -= 1
    (:target, _) if @parentheses == 0 and token.equals_no_case_ascii("from") => @stage = :source
    (:source, _) => @stage = if token.equals_no_case_ascii("stdin") { :complete } else { :other }
    else => {}
  }
}

pub fn rows() -> HereDocument { HereDocument { end_word: copy `\.`.bytes } }
