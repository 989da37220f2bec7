// Divides a block of comment into stretches, and judges what each one is.
import ./blocks { Block, Line }
import ./figures
import ./items
import ./markers
import ./reasons { Reason }
import ./wording

const blanks = ascii_set(" \t")

// Lines that are judged together. One that may be refilled is a single paragraph.
pub data Stretch { lines: List<Line>, reason: Reason, lead: items.Lead = items.Lead {} }

pub fn stretches(block: Block) -> List<Stretch> {
  match block.setting {
    :own_lines => divide(block.lines)
    :beside_code => [Stretch { lines: block.lines, reason: :beside_code }]
    :uneven_stars => [Stretch { lines: block.lines, reason: :uneven_stars }]
  }
}

fn divide(lines: [Line], is_quoted: Bool = false) -> List<Stretch> {
  marks = figures.mark(lines)
  var found = List<Stretch>(), at = 0
  while at < lines.size {
    rest = lines[at..]
    if rest[0].is_blank() {
      at += 1
    } else if not is_quoted and quote_marks(rest[0].text) is some(quote) {
      size = rest.find_where(
        line => quote_marks(line.text) != quote or line.indent != rest[0].indent
      ) else rest.size
      found.append(quotation(rest[..size], quote))
      at += size
    } else {
      stretch =
        figure(rest, marks[at..]) else heading(rest, marks[at..]) else paragraph(rest, marks[at..])
      at += stretch.lines.size
      found.push(stretch)
    }
  }

  found
}

// Returns the ">" marks of all the levels of quotation that the text begins with.
pub fn quote_marks(text: Str) -> Str? {
  var size = 0
  for word in text.words() {
    if word is not ">" | ">>" { break }
    size = text.skip(size, blanks) + word.size
  }

  if size > 0 { text[..size] } else { none }
}

// A quotation may hold a list, a table or code, so its marks become margin and the rest is judged.
fn quotation(lines: [Line], marks: Str) -> List<Stretch> {
  var found = divide(lines.map(line => line.after(marks.size)), is_quoted: true)
  for edit stretch in found {
    if stretch.reason is :sentences { stretch.reason = :quoted }
  }

  found
}

fn figure(lines: [Line], marks: [Reason?]) -> Stretch? {
  size = marks.find_where(mark => mark is none) else marks.size
  if size == 0 { return none }
  Stretch { lines: lines[..size], reason: figures.reason_for(marks[..size]) }
}

fn heading(lines: [Line], marks: [Reason?]) -> Stretch? {
  if is_heading(lines, marks) { Stretch { lines: lines[..1], reason: :heading } } else { none }
}

// Whether the first line starts with "#" marks, or has a rule of about its own length under it.
fn is_heading(lines: [Line], marks: [Reason?]) -> Bool {
  text = lines[0].text
  if wording.first_word(text).bytes.all(byte => byte == '#') { return true }
  lines.size > 1
    and marks[1] is :rule
    and not wording.ends_sentence(text)
    and (lines[1].text.size - text.char_count()).abs() <= 2
}

// Returns the paragraph or the list item that starts with the first line.
fn paragraph(lines: [Line], marks: [Reason?]) -> Stretch {
  lead = items.lead_of(lines[0].text)
  var size = 1
  while size < lines.size
      and marks[size] is none
      and not is_heading(lines[size..], marks[size..])
      and goes_on(lines[..size], lead, lines[size..]) {
    size += 1
  }

  Stretch { lines: lines[..size], reason: lead.reason, lead }
}

// Whether the first line of `rest` belongs to the paragraph that has these lines so far.
fn goes_on(lines: [Line], lead: items.Lead, rest: [Line]) -> Bool {
  (last, next) = (lines[lines.size - 1], rest[0])
  if next.is_blank() or is_deliberate_break(last, next) { return false }
  if quote_marks(next.text) is not none or items.interrupts(lead, last, rest) { return false }
  if lines.size > 1 { return next.indent == last.indent }

  // A marker that's alone on its line doesn't take words from the next.
  if not last.text.has(' ') and not markers.may_begin_line(last.text) { return false }

  // The second line sets a hanging indent, or ends a first line's indent.
  is_mid_sentence = wording.is_mid_sentence(last.text)
  if next.indent > last.indent {
    return is_mid_sentence
      or lead.reason is :tag
      or (lead.size > 0 and next.indent <= last.indent + lead.width(last))
  }

  if next.indent == last.indent and lead.reason is not :item { return true }
  is_mid_sentence and (wording.dangles(last.text) or not wording.is_capitalized(next.text))
}

// Tells a break that the author chose from one that an edit left behind.
fn is_deliberate_break(last: Line, next: Line) -> Bool {
  // Two spaces are Markdown's line break.
  if last.suffix.starts_with("  ") or last.text.ends_with("<br>") or last.text.ends_with(":") {
    return true
  }

  if wording.is_url(last.text) or wording.is_url(next.text) { return true }
  if last.text.starts_with("Copyright ") or next.text.starts_with("Copyright ") { return true }
  wording.is_short(last.text)
    and not wording.dangles(last.text)
    and (wording.ends_sentence(last.text) or wording.is_capitalized(next.text))
}
