// Lines of a comment that hold no marked sample, with what's known of them before they're divided.
import ./blocks { Line }
import ./reasons { Reason }

pub data Excerpt {
  lines: [Line],
  figures: [Reason?],    // for each line, why it's part of a table or a drawing, if it is
  is_quoted: Bool,       // whether the lines are a quotation's, with its marks as their margin
  text_below: Str = "",  // that of the line under the last, if they were cut from more
} where figures.size == lines.size

pub fn Excerpt.part(self, start: Size, end: Size) -> Excerpt {
  Excerpt {
    lines: @lines[start..end],
    figures: @figures[start..end],
    is_quoted: @is_quoted,
    text_below: @text_at(end),
  }
}

pub fn Excerpt.rest(self, start: Size) -> Excerpt { @part(start, @lines.size) }

// `at` may be just past the last line.
pub fn Excerpt.text_at(self, at: Size) -> Str {
  if at < @lines.size { @lines[at].text } else { @text_below }
}
