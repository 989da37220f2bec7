// Finds the comments in a source file.
import ./counted_strings { CountedString }
import ./grammars { Follower }
import ./languages { Quote, Syntax }
import ./literals
import ./shell
import ./yaml_scanner

// Every literal and string starts with one of these, so most code needs no search for one.
const opening_bytes = ascii_set("\"'`$@#\\<([")

// A line comment stops before its line ending, and has no closer.
pub data Comment {
  start: Size,
  end: Size,
  opener_size: Size,
  closer_size: Size = 0,
  follows_fence: Bool = false,  // whether it goes on from an attribute that holds a fence
}

pub fn Comment.is_block(self) -> Bool { @closer_size > 0 }

pub fn line_comment(source: [u8], start: Size, opener_size: Size) -> Comment {
  line = source[start..].cut('\n').0
  Comment { start, end: start + (line.strip_suffix("\r") else line).size, opener_size }
}

// The file ended inside a string or a comment. It may have been misread, so it isn't safe to edit.
pub data Unclosed { line_number: Int }

pub fn unclosed(source: [u8], start: Size) -> Unclosed {
  Unclosed { line_number: source[..start].count(byte => byte == '\n') + 1 }
}

// How the code inside a string ends: with a ")" or a "}", or at a colon if a format may follow.
data Hole { is_in_parentheses: Bool, has_formats: Bool }

type Context =
  | file
  | string(read Quote)
  | counted(CountedString)
  | hole(Hole)  // code inside a string, as in "${name}"
  | tag         // the opening tag of a JSX element
  | element     // what's between its tags
  | braces      // code inside either of those

// Something that has been opened at `start`, and not yet closed.
type Level {
  context: Context,
  start: Size,
  is_in_string: Bool = false,
  brackets: Size = 0,  // those that are open inside it
  nesting: shell.Nesting = shell.Nesting {},
}

type Scanner {
  source: [u8],
  syntax: read Syntax,
  at: Size = 0,
  code_end: Size = 0,  // where the last thing ended that wasn't white space or a comment
  level: Level,
  outer: List<Level> = [],  // those around `level`, from the file inward
  follower: Follower,
}

pub fn find_comments(source: Str, syntax: Syntax) -> List<Comment> fails Unclosed {
  if syntax.grammar is :yaml { return yaml_scanner.find_comments(source) }
  if syntax.dialects.is_empty() { scan(source, syntax) } else { scan_each(source, syntax.dialects) }
}

// Returns what's a comment in every dialect that can read the file to its end.
fn scan_each(source: Str, dialects: [Syntax]) -> List<Comment> {
  var readings = List<Set<Comment>>(), furthest = 1
  for dialect in dialects {
    readings.push(Set.of(scan(source, dialect))) catch e { furthest = max(furthest, e.line_number) }
  }

  first = readings.first() else fail Unclosed { line_number: furthest }
  first.keys().filter(comment => readings.all(reading => reading.has(comment)))
}

fn scan(source: Str, syntax: Syntax) -> List<Comment> {
  var scanner = Scanner {
    source: source.bytes,
    syntax,
    level: Level { context: :file, start: 0 },
    follower: Follower(syntax.grammar),
  }

  var comments = List<Comment>()
  while scanner.at < source.size {
    if scanner.comment_here() is some(comment) {
      follows_fence = scanner.follower.follow_comment(source.bytes[comment.start..])
      if not scanner.level.is_in_string { comments.push(Comment { ..comment, follows_fence }) }
      scanner.at = comment.end
    } else {
      is_space = source[scanner.at].is_space()
      match scanner.level.context {
        :file | :hole(_) | :braces => scanner.skip_token()
        :string(quote) => scanner.skip_text(quote)
        :counted(string) => scanner.skip_counted_text(string)
        :tag => scanner.skip_in_tag()
        :element => scanner.skip_in_element()
      }

      if not is_space { scanner.code_end = scanner.at }
    }
  }

  if scanner.level.context is :string(quote) and not quote.spans_lines { scanner.leave() }
  if not scanner.outer.is_empty() {
    fail unclosed(source, scanner.outer.get(1)?.start else scanner.level.start)
  }

  comments
}

// Moves past an opener of this size.
fn Scanner.enter(edit self, take context: Context, opener_size: Size) {
  from context

  is_in_string = @level.is_in_string or context is :string(_) | :counted(_)
  @outer.push(replace(edit @level, Level { context, start: @at, is_in_string }))
  @at += opener_size
}

fn Scanner.leave(edit self) { @level = @outer.pop() else panic("the file is never left") }

fn Scanner.has_at(self, at: Size, text: Str) -> Bool {
  text.size > 0 and @source[at] == text[0] and @source[at..].starts_with(text)
}

fn Scanner.opens(self, quote: Quote) -> Bool {
  if not @has_at(@at, quote.open) { return false }
  name = literals.last_name(@source[..@at])
  quote.prefixes.is_empty() or quote.prefixes.any(prefix => name.equals_no_case_ascii(prefix))
}

fn Scanner.comment_here(self) -> Comment? {
  if @level.context is :string(_) | :counted(_) | :element { return none }
  if @has_at(@at, @syntax.block_open) { return @block_comment() }
  if not @has_at(@at, @syntax.line_marker) { return none }
  if @syntax.grammar is :shell and not @is_word_start() { return none }
  line_comment(@source, @at, @syntax.line_marker.size)
}

// A space that was escaped counts as code, and doesn't end its word.
fn Scanner.is_word_start(self) -> Bool {
  if @level.nesting.is_in_pattern(@at) { return false }
  before = @source[..@at]
  if before.last() is ' ' | '\t' { return @code_end < @at }
  before is "" | "\u{feff}" or before.last() is '\n' | ';' | '(' | '|' | '&'
}

fn Scanner.block_comment(self) -> Comment {
  opener_size = @syntax.block_open.size
  closer_size = @syntax.block_close.size
  var at = @at + opener_size, depth = 1
  while depth > 0 {
    if at >= @source.size { fail unclosed(@source, @at) }
    if @has_at(at, @syntax.block_close) {
      depth -= 1
      at += closer_size
    } else if @syntax.blocks_nest and @has_at(at, @syntax.block_open) {
      depth += 1
      at += opener_size
    } else {
      at += 1
    }
  }

  Comment { start: @at, end: at, opener_size, closer_size }
}

// Moves past a piece of code, or into the string or the element that it opens.
inline fn Scanner.skip_token(edit self) {
  start = @at
  if opening_bytes.has(@source[start]) and (@skip_literal() or @enter_string()) { return }

  @at = @follower.follow(@source, start, @code_end, edit @level.nesting) else return @enter(:tag, 1)
  @count_bracket(@source[start])
}

// Returns whether there was one to move past.
inline fn Scanner.skip_literal(edit self) -> Bool {
  syntax = @syntax
  for literal in syntax.literals {
    found = literals.end_of(literal, @source, @at, @code_end) catch _ {
      fail unclosed(@source, @at)
    }

    @at = found else continue
    return true
  }

  false
}

// Returns whether there was one to enter.
inline fn Scanner.enter_string(edit self) -> Bool {
  syntax = @syntax
  if syntax.counted is some(style) and style.opened_at(@source, @at) is some(string) {
    @enter(:counted(string), string.signs + string.quotes)
    return true
  }

  quote = syntax.quotes.first_where(each => @opens(each)) else return false
  @enter(:string(quote), quote.open.size)
  true
}

// Angle brackets in a tag hold type arguments, as in <List<Row> />.
fn Scanner.skip_in_tag(edit self) {
  (syntax, rest) = (@syntax, @source[@at..])
  if syntax.nested_quotes.first_where(quote => @opens(quote)) is some(quote) {
    return @enter(:string(quote), quote.open.size)
  }

  match rest {
    ['{', ..] => return @enter(:braces, 1)
    ['/', '>', ..] => @leave()
    ['<', ..] => @level.brackets += 1
    ['>', ..] if @level.brackets > 0 => @level.brackets -= 1
    ['>', ..] => @level.context = :element
    else => {}
  }

  @at += if rest.first_items(2) is "/>" | "=>" { 2 } else { 1 }
}

fn Scanner.skip_in_element(edit self) {
  match @source[@at..] {
    ['<', '/', ..] => {
      @at += (@source[@at..].find('>') else fail unclosed(@source, @at)) + 1
      @leave()
    }
    ['<', ..] => @enter(:tag, 1)
    ['{', ..] => @enter(:braces, 1)
    else => @at += 1
  }
}

// The bracket that closes a hole or braces leads back to what's around them.
fn Scanner.count_bracket(edit self, byte: u8) {
  if @level.context is :file { return }
  if @level.context is :hole(hole) {
    if hole.is_in_parentheses and byte is not '(' | ')' { return }
    if hole.has_formats and byte == ':' and @level.brackets == 0 { return @leave() }
  }

  match byte {
    '(' | '[' | '{' => @level.brackets += 1
    ')' | ']' | '}' if @level.brackets > 0 => @level.brackets -= 1
    ')' | '}' if @level.nesting.cases == 0 => @leave()
    else => {}
  }
}

// Moves past a piece of a string. One that can't span lines ends with its line, since a lone quote
// may be plain text, as in `#error can't build`.
fn Scanner.skip_text(edit self, quote: read Quote) {
  from quote

  (syntax, start) = (@syntax, @at)
  if quote.plain.first_where(text => @has_at(start, text)) is some(text) {
    @at += text.size
  } else if @has_at(start, quote.close) {
    while quote.closes_late and @source[@at + 1..].starts_with(quote.close) { @at += 1 }
    @at += quote.close.size
    @leave()
  } else if @has_at(start, quote.hole) {
    hole = Hole { is_in_parentheses: quote.hole.ends_with("("), has_formats: quote.has_formats }
    @enter(:hole(hole), quote.hole.size)
  } else if quote.nests and syntax.nested_quotes.first_where(each => @opens(each)) is some(inner) {
    @enter(:string(inner), inner.open.size)
  } else if @source[start] == '\n' and not quote.spans_lines {
    @leave()
  } else if quote.escapes and @source[start] == '\\' and start + 1 < @source.size {
    @at += if @source[start + 1..].starts_with("\r\n") { 3 } else { 2 }
  } else {
    @at = literals.token_end(@source, start)
  }
}

fn Scanner.skip_counted_text(edit self, string: CountedString) {
  match string.next_piece(@source[@at..]) {
    :text(size) => @at += size
    :hole_opener(size) => {
      style = string.style
      hole = Hole { is_in_parentheses: style is :swift, has_formats: style is :csharp }
      @enter(:hole(hole), size)
    }
    :closer(size) => {
      @at += size
      @leave()
    }
  }
}
