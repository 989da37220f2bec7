// Follows enough of SQL's grammar to pass over the rows of data under a statement such as
// Postgres's "COPY notes FROM stdin;", and over MySQL's "#" comments.

pub data Script {
  has_hash_comments: Bool,
  statement: Statement = Statement {},
  tables_due: Size = 0,  // those whose rows start when this line ends
}

// Takes note of the name or the other byte of code from `start` to `end`. Returns where code goes
// on.
pub inline fn Script.follow(edit self, source: [u8], start: Size, end: Size) -> Size {
  // A quote in such a comment opens no string. The other dialects may take it for code, so it
  // doesn't count as a comment that could be refilled.
  if source[start] == '#' and @has_hash_comments { return next_line(source, start) }

  if @statement.follow(source[start..end]) { @tables_due += 1 }
  if source[start] != '\n' { return end }

  var at = end
  for _ in 0..replace(edit @tables_due, 0) { at = rows_end(source, at) }
  at
}

// A table's rows go as far as the line "\.", or else to the end of the file.
fn rows_end(source: [u8], start: Size) -> Size {
  var at = start
  while at < source.size {
    row = source[at..].cut('\n').0
    at = min(at + row.size + 1, source.size)
    if row is `\.` | "\\.\r" { break }
  }

  at
}

fn next_line(source: [u8], at: Size) -> Size {
  min(at + source[at..].find_or_end('\n') + 1, source.size)
}

// How much of a statement that has rows under it has been seen.
pub type Stage = nothing | target | source | complete | other

pub data Statement {
  stage: Stage = :nothing,
  parentheses: Size = 0,     // those that are open in it
  is_command: Bool = false,  // whether it's one of psql's, such as \copy, which end with their line
}

// Takes note of a name or another byte of code. Returns whether it ends such a statement.
inline fn Statement.follow(edit self, token: [u8]) -> Bool {
  byte = token[0]
  if byte == ';' or (byte == '\n' and @is_command) {
    return replace(edit self, Statement {}).stage is :complete
  }

  if byte == '\\' { @is_command = true } else if @stage is not :other { @advance(token) }

  false
}

fn Statement.advance(edit self, token: [u8]) {
  // A byte-order mark may come before the first statement.
  if token[0].is_space() or token[0] > 127 { return }
  match (@stage, token[0]) {
    (:nothing, _) => @stage = if token.equals_no_case_ascii("copy") { :target } else { :other }
    (:target, '(') => @parentheses += 1
    (:target, ')') if @parentheses > 0 => @parentheses -= 1
    (:target, _) if @parentheses == 0 and token.equals_no_case_ascii("from") => @stage = :source
    (:source, _) => @stage = if token.equals_no_case_ascii("stdin") { :complete } else { :other }
    else => {}
  }
}
