// Measures a line's indent from the items and the hanging text that are still open above it.
import ./blocks { Line }
import ./directives
import ./items
import ./passages { Passage, sample_indent }
import ./wording

// Text that hangs directly under a tag or a term. Its lines go as far as `end`.
data Hanging { indent: Size, end: Size }

// Each list has the innermost last.
pub type Indents {
  margin: Size,                   // where ordinary text starts
  item_margins: List<Size> = [],  // where the text of each open item starts
  hangings: List<Hanging> = [],
}

pub fn Indents.new(margin: Size) -> Indents { Indents { margin } }

// A passage that starts at the line is indented by `depth`, and may go as far as `end`.
pub data Position { depth: Int, end: Size }

// Closes whatever the line at `at` is outside of, and measures it from what's left.
pub fn Indents.move_to(edit self, lines: [Line], at: Size) -> Position {
  indent = lines[at].indent
  while @item_margins.last() is some(inner) and inner > indent { _ = @item_margins.pop() }
  while @hangings.last() is some(inner) and inner.end <= at { _ = @hangings.pop() }

  depth = indent - (@item_margins.last() else @margin)
  hanging = @hangings.last() else return Position { depth, end: lines.size }

  // Hanging text is judged as if it were flush, and may have a sample of its own.
  inset = indent - hanging.indent
  Position {
    depth: if inset == 0 or inset >= sample_indent { min(depth, inset) } else { depth },
    end: if inset == 0 { hanging.end } else { lines.size },
  }
}

// Takes note of what the passage at `at` opens. Nothing in a quotation goes on outside it.
pub fn Indents.follow(edit self, passage: Passage, lines: [Line], at: Size) {
  if passage.form is :quotation(_) { return }

  rest = lines[at..]
  if inner_margin(passage, rest) is some(inner) and inner > rest[0].indent {
    @item_margins.push(inner)
  }

  if passage.size == 1 and items.has_hanging_text(rest) {
    @hangings.push(hanging_at(lines, at + 1))
  }
}

// It ends at a blank line, or at one that's less indented than its first.
fn hanging_at(lines: [Line], start: Size) -> Hanging {
  indent = lines[start].indent
  size = lines[start..].find_where(line => line.is_blank() or line.indent < indent)
  Hanging { indent, end: start + (size else lines.size - start) }
}

// Returns where later text would start if it belonged to this passage, which `lines` begins with.
fn inner_margin(passage: Passage, lines: [Line]) -> Size? {
  hangs = match passage.form {
    :paragraph(lead) if lead.reason is :item => return lines[0].indent + lead.width(lines[0])
    :paragraph(lead) if passage.size > 1 => lead.reason is :tag | :definition
    else => passage.size == 1 and is_section_title(lines[0].text)
  }

  if hangs { lines.get(1)?.indent } else { none }
}

// What's indented under one of these is text, and not a sample.
fn is_section_title(text: Str) -> Bool {
  text is "Args:" | "Arguments:" | "Parameters:" | "Returns:" | "Raises:" | "Note:" | "Notes:"
    or text is "<ul>" | "<ol>" | "<summary>" | "<remarks>"
}

// Returns the indent of the comment's ordinary text. A line with no space after its marker is
// usually a directive or a rule, so it doesn't make the others count as indented, unless it's words
// and they're all indented from it as a sample is.
pub fn margin_of(lines: [Line]) -> Size? {
  claim if result is none {
    every line in lines { line.text.size == 0 }
  }

  texts = lines.filter(line => not line.is_blank())
  spaced = texts.filter(line => not line.touches_marker()).map(line => line.indent).min()
    else return texts.map(line => line.indent).min()
  texts
      .filter(line => line.indent + sample_indent <= spaced and starts_with_word(line))
      .map(line => line.indent)
      .min()
    else spaced
}

fn starts_with_word(line: Line) -> Bool {
  (wording.is_capitalized(line.text) or wording.is_lowercase(line.reading()))
    and not directives.is_directive(line)
}
