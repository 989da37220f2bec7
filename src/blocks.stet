// Groups a file's comments into blocks, and parts each line's text from its margins.
part proofs/blocks

import ./characters { blanks, byte_order_mark }
import ./coverage { is_quote_marks, is_same_line }
import ./languages { Syntax }
import ./links
import ./page { Page }
import ./places { are_in_order, end_of, has_blank_suffix, is_line_break, is_line_in, is_run_in }
import ./quotes { part_marks }
import ./scanner { Comment }
import ./word_lists { is_trimmed }

// One line of a comment. In the file, it's `prefix`, `text`, `suffix` and a line ending.
pub type Line {
  pub readonly start: Size,  // its offset in the file
  pub readonly prefix: Text,  // white space and the comment marker
  pub readonly text: Text,  // empty if the line is blank
  pub readonly suffix: Text,  // white space and the end of a block comment
  pub readonly indent: Size,  // where the text starts, for comparing with the block's other lines
  pub readonly next_prefix: Text,  // how a new line would begin, to have its text under this one's
  has_o_bullet: Bool = false,  // whether its first word is an "o" that starts a list's item
  pub readonly has_remark: Bool = false,  // whether it's code with a comment of its own
}
  claim is_trimmed(@text) and not @text.has('\n')

pub fn Line.end(self) -> Size { @start + @prefix.size + @text.size + @suffix.size }
pub fn Line.whole(self) -> Text { "{@prefix}{@text}{@suffix}" }
pub fn Line.is_blank(self) -> Bool { @text.is_empty() }

// Returns the text to judge the line by, which has "-" for a bullet that's written "o".
pub fn Line.reading(self) -> Text {
  claim result.size == @text.size
  claim every at, byte in @text.bytes { result[at].is_space() == byte.is_space() }

  if not @has_o_bullet { return @text }
  at = @text.bytes.find('o') else panic("the line has its bullet")
  @text[..at] + "-" + @text[at + 1..]
}

// Whether the line has to stay as it is, even in the middle of a paragraph.
pub fn Line.is_pinned(self) -> Bool { @has_remark or links.is_definition(@text) }

pub fn Line.touches_marker(self) -> Bool {
  @prefix.bytes.last() is some(last) and not last.is_space()
}

// Returns the same line, with the first `size` bytes of its text counted as margin.
pub fn Line.after(self, size: Size) -> Line {
  claim if size <= @text.size and is_quote_marks(@text.bytes[..size]) { is_same_line(result, self) }

  text = @text[size..].trim_start()
  margin = @text[..@text.size - text.size]
  Line {
    ..self,
    prefix: @prefix + margin,
    text,
    indent: wide_tabs.column_after(margin, @indent),
    next_prefix: @next_prefix + margin,
  }
}

pub fn without_last_blanks(lines: [Line]) -> [Line] {
  lines[..(lines.find_last_where(line => not line.is_blank()) else -1) + 1]
}

pub type Setting =
  | own_lines
  | beside_code
  | tool_input
  | fenced        // it starts inside a sample that an earlier block or an attribute may have opened
  | uneven_stars  // only some lines of a block comment have a star in the margin

// A block comment, or line comments that follow one another with the same margin.
pub data Block {
  lines: List<Line>,
  setting: Setting,
  tildes_below: Size = 0,  // the longest line of only tildes in the later blocks of its comment
}

pub fn Block.start(self) -> Size { @lines[0].start }
pub fn Block.end(self) -> Size { @lines[@lines.size - 1].end() }

// A whole line of the file, without its line ending.
type Row { start: Size, text: Str }
  claim not @text.has('\n')

// A comment's structure shouldn't depend on the user's tab width. With wide tabs, the tab that
// marks sample code in Go is clearly deeper than a space.
const wide_tabs = Page { tab_width: 8 }

const stars = ascii_set("*")

pub spec fn runs_of(blocks: [Block]) -> List<List<Line>> { blocks.map(block => block.lines) }

pub fn group(source: Str, comments: [Comment], syntax: Syntax) -> List<Block> {
  // Each line, with its margins, is just what the file has there, and no two blocks overlap.
  claim are_in_order(runs_of(result), source, source.size)

  plain = gather(source, comments)
  annotated =
    plain.map(block => Block { ..block, lines: with_remarks(with_o_bullets(block.lines), syntax) })
  proof same_places(runs_of(plain), runs_of(annotated), source, source.size)
  annotated
}

fn gather(source: Str, comments: [Comment]) -> List<Block> {
  claim are_in_order(runs_of(result), source, source.size)

  var blocks = List<Block>(), takes_more = false, last_row_end = -1
  for comment in comments {
    invariant last_row_end <= source.size and are_in_order(runs_of(blocks), source, last_row_end)
    invariant if takes_more {
      blocks.last() is some(block) and block.lines.last() is some(line) and has_blank_suffix(line)
    }

    // The line's first comment stands for all of those on it.
    if comment.end <= last_row_end { continue }

    rows = rows_of(source, comment)
    (first, last) = (rows[0], rows[rows.size - 1])
    shared_rows = rows.find_where(row => row.start > last_row_end)
      else panic("the comment goes past the last row")
    spec runs = runs_of(blocks)
    prove are_in_order(runs, source, rows[shared_rows].start)
    continues_code = ends_with_continuation(
      source[max(last_row_end, 0)..max(first.start, last_row_end)]
    ) or (comment.is_block() and ends_with_continuation(source[..first.start]))
    last_row_end = last.start + last.text.size
    if shared_rows > 0
        or continues_code
        or not is_spacing(source[first.start..comment.start])
        or not is_spacing(source[comment.end..last_row_end]) {
      lines = rows[shared_rows..].map(row => split(row, 0, row.text.size))
      proof rows_make_run(runs, rows[shared_rows..], lines, source)
      blocks.push(Block { lines, setting: :beside_code })
      takes_more = not comment.is_block()
      continue
    }

    if comment.is_block() {
      block = block_comment(rows, comment)
      proof rows_make_run(runs, rows, block.lines, source)
      blocks.push(block)
    } else {
      line = split(first, marker_end(first.text, comment.start - first.start), first.text.size)
      proof rows_make_run(runs, rows[..1], [line], source)
      prove end_of(line) <= last_row_end by { rows_go_forward(rows, source, rows.size - 1) }
      if takes_more and blocks[blocks.size - 1].goes_on_with(line, source) {
        proof places.one_more_line(runs, line, source, line.start)
        blocks[blocks.size - 1].lines.push(line)
      } else {
        blocks.push(Block { lines: [line], setting: :own_lines })
      }
    }

    takes_more = not comment.is_block()
  }

  blocks
}

// An "o" is a bullet if it starts two lines in the same column, with text after it. The line of a
// block comment's opener may be flush with the others and yet further right, so either will do.
fn with_o_bullets(take lines: List<Line>) -> List<Line> {
  claim are_alike(result, old lines)

  var by_indent = Map<Size, Int>()
  var by_column = Map<Size, Int>()
  var starts = List<(Size, Size, Size)>()
  for at, line in lines {
    (marks, text) = part_marks(line.text)
    if text.first_bytes(2) is not "o " | "o\t" { continue }

    inner = line.after(marks.size)
    column = wide_tabs.column_after(inner.prefix)
    by_indent.increment(inner.indent)
    by_column.increment(column)
    starts.push((at, inner.indent, column))
  }

  for (at, indent, column) in starts {
    lines[at].has_o_bullet = by_indent.get(indent) != 1 or by_column.get(column) != 1
  }

  lines
}

fn with_remarks(take lines: List<Line>, syntax: Syntax) -> List<Line> {
  claim are_alike(result, old lines)

  for edit line in lines {
    line.has_remark = has_remark(part_marks(line.text).1, syntax)
  }

  lines
}

// Whether the marker for line comments is a word with others on both sides. One that's also a dash
// has to follow a semicolon.
fn has_remark(text: Str, syntax: Syntax) -> Bool {
  if not text.contains(syntax.line_marker) { return false }
  words = text.words().list()
  for at in 1..words.size - 1 {
    is_dash = syntax.marker_is_dash and not words[at - 1].ends_with(";")
    if words[at] == syntax.line_marker and not is_dash { return true }
  }

  false
}

// Unlike `is_blank`, this takes a no-break space or a byte-order mark for text.
fn is_spacing(text: Str) -> Bool { text.trim().is_empty() }

// A backslash at the end of a line makes the next line a part of it.
fn ends_with_continuation(code: Str) -> Bool { code.ends_with("\\\n") or code.ends_with("\\\r\n") }

fn rows_of(source: Str, comment: Comment) -> List<Row> {
  claim are_rows_in(result, source)

  var start = (source[..comment.start].find_last('\n') else -1) + 1
  if start == 0 and source.starts_with(byte_order_mark) { start = byte_order_mark.size }
  var rows = List<Row>()
  while start < comment.end {
    invariant if rows.last() is some(last) and start <= source.size {
      is_line_break(source, last.start + last.text.size, start)
    }

    text = source[start..].cut('\n').0
    rows.push(Row { start, text: text.trim_suffix("\r") })
    start += text.size + 1
  }

  rows
}

// The row's margins end at `left` and begin again at `right`.
fn split(row: Row, left: Size, right: Size) -> Line {
  claim is_split(result, row)
  claim if right == row.text.size { has_blank_suffix(result) }

  inside = row.text[left..right]
  text_start = right - inside.trim_start().size
  text = inside.trim()
  prefix = row.text[..text_start]
  Line {
    start: row.start,
    prefix,
    text,
    suffix: row.text[text_start + text.size..],
    indent: wide_tabs.column_after(row.text[..left]) + wide_tabs.column_after(prefix[left..]),
    next_prefix: prefix,
  }
}

// A marker may be repeated, as in "///", and flagged, as in "//!" or "#:".
fn marker_end(row: Str, start: Size) -> Size {
  var end = start
  while row.get(end) == row[start] { end += 1 }
  if row.get(end) is '!' { end += 1 }
  if row.get(end) is '<' | ':' and row.get(end + 1) is none | ' ' { end += 1 }
  end
}

fn Block.goes_on_with(self, line: Line, source: Str) -> Bool {
  last = @lines[@lines.size - 1]
  if source[last.end()..line.start] is not "\n" | "\r\n" { return false }
  if @setting is :own_lines { return last.prefix.trim_end() == line.prefix.trim_end() }

  // A remark beside code goes on in the comments that are indented past that code.
  line.prefix.skip(0, blanks) > @lines[0].prefix.size + 8
}

fn block_comment(rows: [Row], comment: Comment) -> Block {
  claim are_split(result.lines, rows)

  (first, last) = (rows[0], rows[rows.size - 1])
  indentation = first.text[..comment.start - first.start]
  (opener_end, closer_start) = inner_bounds(first, last, comment)

  // A star is part of the margin if it's under the opener or above the closer. Others are bullets.
  last_star_column = wide_tabs.column_after(indentation) + 1
  before_closer = last.text[..closer_start]
  closer_column = if is_spacing(before_closer) { wide_tabs.column_after(before_closer) } else { 0 }

  var lines = List<Line>(), starred = 0, bare = 0
  for at, row in rows {
    invariant lines.size == at
    invariant every done, line in lines {
      is_split(line, rows[done]) and (done == rows.size - 1 or has_blank_suffix(line))
    }

    text = if at == rows.size - 1 { before_closer } else { row.text }
    start = text.skip(0, blanks)
    column = wide_tabs.column_after(text[..start])
    var left: Size = 0
    if at == 0 {
      left = opener_end
    } else if text.get(start) == '*' and (column <= last_star_column or column == closer_column) {
      left = text.skip(start, stars)
      starred += 1
    } else if not is_spacing(text) {
      bare += 1
    }

    lines.push(split(row, left, text.size))
  }

  margin = if bare == 0 { " * " } else { " ".repeat(lines[0].prefix.size - indentation.size) }

  lines[0].next_prefix = indentation + margin
  align_first_line(edit lines)
  Block { lines, setting: if starred > 0 and bare > 0 { :uneven_stars } else { :own_lines } }
}

// Returns where the opener ends in the first row, and where the closer starts in the last. Extra
// stars belong to them, as in "/**" and "**/".
fn inner_bounds(first: Row, last: Row, comment: Comment) -> (Size, Size) {
  closer_start = comment.end - comment.closer_size - last.start
  is_one_row = first.start == last.start
  opening = if is_one_row { first.text[..closer_start] } else { first.text }
  var opener_end = opening.skip(comment.start - first.start + comment.opener_size, stars)
  if opening.get(opener_end) is '!' | '-' { opener_end += 1 }
  from = if is_one_row { opener_end } else { 0 }
  (opener_end, from + last.text[from..closer_start].trim_end_chars(stars).size)
}

// An opener may be wider than the margin below it, and its text still counts as flush with that.
fn align_first_line(edit lines: List<Line>) {
  below = lines[1..].filter(line => not line.is_blank())
  flush = below.min_by(line => line.indent) else return
  if flush.indent <= lines[0].indent {
    lines[0].indent = flush.indent
    lines[0].next_prefix = flush.prefix
  }
}
