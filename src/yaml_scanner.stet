// Finds the comments in a YAML file. A quote or a bar means something only at the start of a value,
// and where a value ends depends on its indent, so this goes a whole token at a time.
import ./characters { blanks, byte_order_mark }
import ./scanner { Comment, Unclosed, line_comment, unclosed }

const separators = ascii_set(" \t\r\n")  // To YAML, a form feed is text.
const block_flags = ascii_set("+-123456789")
const flow_signs = ascii_set(",[]\{}")

type Scanner {
  source: [u8],
  at: Size,
  line_start: Size,
  parent: Int = -1,        // the column of the key or the dash that the next value belongs to
  node: Int? = none,       // the column of what will be a key if a colon follows it
  flows: List<Size> = [],  // where each "[" or "{" is that's still open
  comments: List<Comment> = [],
}

pub fn find_comments(source: [u8]) -> List<Comment> fails Unclosed {
  start = if source.starts_with(byte_order_mark) { byte_order_mark.size } else { 0 }
  var reader = Scanner { source, at: start, line_start: start }
  while reader.at < source.size {
    end = reader.read_token()
    if source[reader.at..end].find_last('\n') is some(feed) {
      reader.line_start = reader.at + feed + 1
      reader.node = none
    }

    reader.at = end
  }

  if reader.flows.first() is some(bracket) { fail unclosed(source, bracket) }
  reader.comments
}

// Takes note of the next token, and returns where it ends.
fn Scanner.read_token(edit self) -> Size {
  (byte, column) = (@source[@at], @at - @line_start)
  if separators.has(byte) { return @at + 1 }
  if byte == '#' { return @read_comment(@at) }
  if column == 0 and @is_document_boundary(@at) {
    @parent = -1
    return @at + 3
  }

  if byte is '-' | '?' | ':' and (@is_gap(@at + 1) or (byte == ':' and @is_in_flow())) {
    if not @is_in_flow() { @parent = @node.take() else column }
    return @at + 1
  }

  @node = @node else column
  match byte {
    '[' | '{' => @flows.push(@at)
    ']' | '}' => _ = @flows.pop()
    ',' => {}
    '"' | '\'' => return @quoted_end()
    '&' | '!' => return @property_end()
    '|' | '>' if not @is_in_flow() => return @read_block()
    else => return @plain_end()
  }

  @at + 1
}

fn Scanner.read_comment(edit self, start: Size) -> Size {
  comment = line_comment(@source, start, 1)
  @comments.push(comment)
  comment.end
}

fn Scanner.is_in_flow(self) -> Bool { not @flows.is_empty() }
fn Scanner.is_gap(self, at: Size) -> Bool { at >= @source.size or separators.has(@source[at]) }

fn Scanner.ends_word(self, at: Size) -> Bool {
  @is_gap(at) or (@is_in_flow() and flow_signs.has(@source[at]))
}

fn Scanner.is_document_boundary(self, at: Size) -> Bool {
  @source[at..].first_items(3) is "---" | "..." and @is_gap(at + 3)
}

// An anchor or a tag.
fn Scanner.property_end(self) -> Size {
  var end = @at + 1
  while not @ends_word(end) { end += 1 }
  end
}

fn Scanner.quoted_end(self) -> Size {
  quote = @source[@at]
  var at = @at + 1
  loop {
    byte = @source.get(at) else fail unclosed(@source, @at)
    is_escape = if quote == '"' { byte == '\\' } else { @source[at..].starts_with("''") }
    if byte == quote and not is_escape { return at + 1 }
    at += if is_escape { 2 } else { 1 }
  }
}

// Plain text goes on in the lines that are indented past its parent, until a comment or a colon.
fn Scanner.plain_end(self) -> Size {
  var end = @at + 1
  loop {
    next = @source.skip(end, separators)
    if @ends_word(next) or (@source[next] == ':' and @ends_word(next + 1)) { return end }
    if next > end and @source[next] == '#' { return end }
    if @source[end..next].cut_last('\n').1 is some(indent) and not @is_in_flow() {
      if indent.size <= @parent or (indent.is_empty() and @is_document_boundary(next)) {
        return end
      }
    }

    end = next + 1
  }
}

// A block scalar starts on the next line, which sets its indent unless a digit has.
fn Scanner.read_block(edit self) -> Size {
  flags_end = @source.skip(@at + 1, block_flags)
  digit = @source[@at..flags_end].filter_map(flag => flag.to_digit(10)).first()
  var least_indent = digit.map(depth => @parent + Int(depth)), end = @source.skip(flags_end, blanks)
  if @source.get(end) == '#' { end = @read_comment(end) }
  loop {
    next = @source.skip(end, separators)
    margin = @source[end..next].cut_last('\n').1 else return end
    indent = margin.skip(0, " ")
    if indent <= @parent or indent < (least_indent else 0) { return end }
    if margin.is_empty() and @is_document_boundary(next) { return end }

    least_indent = least_indent else indent
    end = next + @source[next..].find_or_end('\n')
  }
}
