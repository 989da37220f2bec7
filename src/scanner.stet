// Finds the comments in a source file.
import ./embedded
import ./languages { Quote, Syntax }
import ./literals

// A line comment stops before its line ending, and has no closer.
pub data Comment { start: Size, end: Size, opener_size: Size, closer_size: Size = 0 }

pub fn Comment.is_block(self) -> Bool { @closer_size > 0 }

// The file ended inside a string or a comment. It may have been misread, so it isn't safe to edit.
pub data Unclosed { line_number: Int }

// Code inside a string, as in "${name}". `depth` counts the brackets that are open in it.
type Hole { quote: read Quote, string_start: Size, depth: Size = 0 }

type Scanner {
  source: [u8],
  syntax: read Syntax,
  at: Size = 0,
  code_end: Size = 0,  // where the last thing ended that wasn't white space or a comment
  holes: List<Hole> = [],
  bodies: List<embedded.Body> = [],  // those that start when this line ends
}

pub fn find_comments(source: Str, syntax: Syntax) -> List<Comment> fails Unclosed {
  var scanner = Scanner { source: source.bytes, syntax }, comments = List<Comment>()
  while scanner.at < source.size {
    if scanner.comment_here() is some(comment) {
      if scanner.holes.is_empty() { comments.push(comment) }
      scanner.at = comment.end
    } else {
      is_space = source[scanner.at].is_space()
      scanner.skip_token()
      if not is_space { scanner.code_end = scanner.at }
    }
  }

  if scanner.holes.first() is some(hole) { fail scanner.unclosed(hole.string_start) }
  comments
}

fn Scanner.unclosed(self, start: Size) -> Unclosed {
  Unclosed { line_number: @source[..start].count(byte => byte == '\n') + 1 }
}

fn Scanner.has_at(self, at: Size, mark: Str) -> Bool {
  mark.size > 0 and @source[at] == mark[0] and @source[at..].starts_with(mark)
}

fn Scanner.comment_here(self) -> Comment? {
  if @has_at(@at, @syntax.block_open) { return @block_comment() }
  if not @has_at(@at, @syntax.line_marker) { return none }
  if @syntax.marker_starts_word and not @is_word_start() { return none }

  line = @source[@at..].cut('\n').0
  end = @at + (line.strip_suffix("\r") else line).size
  Comment { start: @at, end, opener_size: @syntax.line_marker.size }
}

fn Scanner.is_word_start(self) -> Bool {
  before = @source[..@at]
  before is "" | "\u{feff}" or before.last() is ' ' | '\t' | '\n' | ';' | '('
}

fn Scanner.block_comment(self) -> Comment {
  opener_size = @syntax.block_open.size
  closer_size = @syntax.block_close.size
  var at = @at + opener_size, depth = 1
  while depth > 0 {
    if at >= @source.size { fail @unclosed(@at) }
    if @has_at(at, @syntax.block_close) {
      depth -= 1
      at += closer_size
    } else if @syntax.blocks_nest and @has_at(at, @syntax.block_open) {
      depth += 1
      at += opener_size
    } else {
      at += 1
    }
  }

  Comment { start: @at, end: at, opener_size, closer_size }
}

// Moves past a literal, or else one byte of code.
fn Scanner.skip_token(edit self) {
  syntax = @syntax
  for literal in syntax.literals {
    found = literals.end_of(literal, @source, @at, @code_end) catch _ { fail @unclosed(@at) }
    if found is some(end) {
      @at = end
      return
    }
  }

  start = @at
  if syntax.quotes.first_where(quote => @has_at(start, quote.open)) is some(quote) {
    @at += quote.open.size
    @skip_string(quote, start)
    return
  }

  @at += 1
  if syntax.embeds is some(style) and embedded.announced(style, @source, start) is some(body) {
    @bodies.push(body)
  }

  if @source[start] == '\n' {
    for body in replace(edit @bodies, []) { @at = body.end(@source, @at) }
  }

  @count_bracket(@source[start])
}

// The bracket that closes a hole leads back into its string.
fn Scanner.count_bracket(edit self, byte: u8) {
  var hole = @holes.pop() else return
  if byte is '(' | '{' { hole.depth += 1 }
  if byte is ')' | '}' {
    if hole.depth == 0 { return @skip_string(hole.quote, hole.string_start) }
    hole.depth -= 1
  }

  @holes.push(hole)
}

// Moves to the end of the string, or into its next hole. A string that can't span lines ends with
// its line, since a lone quote may be plain text, as in `#error can't build`.
fn Scanner.skip_string(edit self, quote: read Quote, start: Size) {
  from quote

  while @at < @source.size {
    if @has_at(@at, quote.close) {
      @at += quote.close.size
      return
    }

    if @has_at(@at, quote.hole) {
      @at += quote.hole.size
      @holes.push(Hole { quote, string_start: start })
      return
    }

    if @source[@at] == '\n' and not quote.spans_lines { return }
    if quote.escapes and @source[@at] == '\\' and @at + 1 < @source.size {
      @at += if @source[@at + 1..].starts_with("\r\n") { 2 } else { 1 }
    }

    @at += 1
  }

  if quote.spans_lines { fail @unclosed(start) }
}
