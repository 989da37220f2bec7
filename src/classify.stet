// Divides a block of comment into stretches, and judges what each one is.
import ./blocks { Block, Line }
import ./reasons { Reason }
import ./wording

// Lines that are judged together. One that may be refilled is a single paragraph.
pub data Stretch { lines: List<Line>, reason: Reason }

pub fn stretches(block: Block) -> List<Stretch> {
  match block.setting {
    :own_lines => divide(block.lines)
    :beside_code => [Stretch { lines: block.lines, reason: :beside_code }]
    :uneven_stars => [Stretch { lines: block.lines, reason: :uneven_stars }]
  }
}

fn divide(lines: [Line]) -> List<Stretch> {
  var found = List<Stretch>(), at = 0
  while at < lines.size {
    if lines[at].is_blank() {
      at += 1
      continue
    }

    var end = at + 1
    while end < lines.size and goes_on(lines[at..end], lines[end]) { end += 1 }
    found.push(Stretch { lines: lines[at..end], reason: :sentences })
    at = end
  }

  found
}

// Whether `next` belongs to the paragraph that has these lines so far.
fn goes_on(lines: [Line], next: Line) -> Bool {
  last = lines[lines.size - 1]
  if next.is_blank() or is_deliberate_break(last, next) { return false }
  if next.indent == last.indent { return true }

  // The second line sets a hanging indent, or ends a first line's indent.
  lines.size == 1
    and is_mid_sentence(last.text)
    and (next.indent > last.indent or not wording.is_capitalized(next.text))
}

fn is_mid_sentence(text: Str) -> Bool {
  not wording.comes_to_stop(text) and (wording.dangles(text) or not wording.is_short(text))
}

// Tells a break that the author chose from one that an edit left behind.
fn is_deliberate_break(last: Line, next: Line) -> Bool {
  // Two spaces are Markdown's line break.
  if last.suffix.starts_with("  ") or last.text.ends_with("<br>") or last.text.ends_with(":") {
    return true
  }

  if wording.is_url(last.text) or wording.is_url(next.text) { return true }
  if last.text.starts_with("Copyright ") or next.text.starts_with("Copyright ") { return true }
  wording.is_short(last.text)
    and not wording.dangles(last.text)
    and (wording.ends_sentence(last.text) or wording.is_capitalized(next.text))
}
