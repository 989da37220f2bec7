// Divides a block of comment into stretches, and judges what each one is.
part proofs/classify

import ./blocks { Block, Line }
import ./continuation
import ./coverage { covers, is_quote_marks }
import ./excerpts { Excerpt }
import ./fences
import ./figures
import ./headings
import ./items { Numbering }
import ./links
import ./quotes { has_odd_quote, looks_quoted, quote_marks }
import ./reasons { Reason }
import ./samples
import ./wording

// Markdown takes text that's indented this far for code.
const sample_indent = 4

// Lines that are judged together. One that may be refilled is a single paragraph.
pub data Stretch { lines: List<Line>, reason: Reason, lead: items.Lead = items.Lead {} }

pub spec fn Stretch.has_link_definition(self) -> Bool {
  @lines.any(line => links.is_definition(line.text))
}

pub spec fn Stretch.has_remark(self) -> Bool { @lines.any(line => line.has_remark) }

// Whether it would be safe to refill the stretch, or else its reason rules that out.
pub spec fn Stretch.is_safe(self) -> Bool {
  @reason.keeps_lines
    or (not @has_link_definition()
      and not @has_remark()
      and @lines.size > 0
      and @lead.suits(@lines[0].text))
}

spec fn are_safe(found: [Stretch]) -> Bool { found.all(stretch => stretch.is_safe()) }

pub spec fn runs_of(found: [Stretch]) -> List<List<Line>> { found.map(stretch => stretch.lines) }

// Whether the stretch is the first of these lines, and perhaps some more.
spec fn begins(stretch: Stretch, lines: [Line]) -> Bool {
  0 < stretch.lines.size <= lines.size and stretch.lines == lines[..stretch.lines.size]
}

pub fn stretches(block: Block) -> List<Stretch> {
  claim if block.lines.size > 0 { covers(runs_of(result), block.lines) }
  claim are_safe(result)

  match block.setting {
    :own_lines if block.lines.any(line => has_stray_break(line)) => [
      Stretch { lines: block.lines, reason: :stray_break },
    ]
    :own_lines => divide(block.lines, block.tildes_below)
    :beside_code => [Stretch { lines: block.lines, reason: :beside_code }]
    :tool_input => [Stretch { lines: block.lines, reason: :directive }]
    :fenced => [Stretch { lines: block.lines, reason: :fenced }]
    :uneven_stars => [Stretch { lines: block.lines, reason: :uneven_stars }]
  }
}

// Some languages end a comment at one of these, so what follows it may be live code. Java does
// so even at the escape for one.
fn has_stray_break(line: Line) -> Bool {
  line.whole().char_list().any(c => c is '\r' | '\u{c}' | '\u{85}' | '\u{2028}' | '\u{2029}')
    or ["u000a", "u000A", "u000d", "u000D"].any(escape => line.text.contains(escape))
}

// Fences come first, since anything at all may be between them.
fn divide(lines: [Line], tildes_below: Size = 0, is_quoted: Bool = false) -> List<Stretch> {
  claim covers(runs_of(result), lines) and are_safe(result)

  margin = margin_of(lines) else {
    proof coverage.blanks_need_no_cover([], lines, 0)
    return []
  }

  around = fences.surroundings(lines, tildes_below)
  var found = List<Stretch>(), numbering = Numbering(), start = 0, at = 0
  while at < lines.size {
    invariant 0 <= start <= at <= lines.size and covers(runs_of(found), lines[..start])
    invariant are_safe(found)

    // A quotation finds its own fences, unless a ">" in the sample would cut it in two.
    quoted_size = fences.quoted_size(lines[at..], around[at])
    if quoted_size is some(size) and quotation_size(lines[at..at + size]) == size {
      at += size
      continue
    }

    (reason, size) = quoted_size.map(size => (Reason.fenced, size))
      else samples.delimited(lines[at..], around[at..]) else {
        at += 1
        continue
      }

    found.append(divide_unfenced(lines[start..at], margin, is_quoted, edit numbering))
    sample = Stretch { lines: without_last_blanks(lines[at..at + size]), reason }
    proof covers_one_more(found, sample, lines, at, at + size)
    found.push(sample)
    at += size
    start = at
  }

  below = divide_unfenced(lines[start..], margin, is_quoted, edit numbering)
  proof covers_more(found, below, lines, start, lines.size)
  found + below
}

// Returns the indent of the comment's ordinary text. A line with no space after its marker is
// usually a directive or a rule, so it doesn't make the others count as indented, unless it's words
// and they're all indented from it as a sample is.
fn margin_of(lines: [Line]) -> Size? {
  claim if result is none {
    every line in lines { line.text.size == 0 }
  }

  texts = lines.filter(line => not line.is_blank())
  spaced = texts.filter(line => not line.touches_marker()).map(line => line.indent).min()
    else return texts.map(line => line.indent).min()
  texts
      .filter(line => line.indent + sample_indent <= spaced and starts_with_word(line))
      .map(line => line.indent)
      .min()
    else spaced
}

fn starts_with_word(line: Line) -> Bool {
  (wording.is_capitalized(line.text) or wording.is_lowercase(line.reading()))
    and not samples.is_directive(line)
}

fn without_last_blanks(lines: [Line]) -> [Line] {
  lines[..(lines.find_last_where(line => not line.is_blank()) else -1) + 1]
}

fn divide_unfenced(
  lines: [Line],
  margin: Size,
  is_quoted: Bool,
  edit numbering: Numbering,
) -> List<Stretch> {
  claim covers(runs_of(result), lines) and are_safe(result)

  in_figures = figures.mark(lines)
  divide_excerpt(Excerpt { lines, figures: in_figures, is_quoted }, margin, edit numbering)
}

// Text that hangs directly under a tag or a term. Its lines go as far as `end`.
data Hanging { indent: Size, end: Size }

fn divide_excerpt(excerpt: Excerpt, margin: Size, edit numbering: Numbering) -> List<Stretch> {
  claim covers(runs_of(result), excerpt.lines) and are_safe(result)

  lines = excerpt.lines

  // Where the text of each list item that's still open starts. Indents are measured from the last.
  var item_margins = List<Size>(), found = List<Stretch>(), at = 0
  var hangings = List<Hanging>()
  while at < lines.size {
    // The stretches that have been found cover the lines above this one.
    invariant 0 <= at <= lines.size and covers(runs_of(found), lines[..at])

    rest = lines[at..]
    first = rest[0]
    numbering.follow(first)
    if first.is_blank() {
      at += 1
      continue
    }

    while item_margins.last() is some(inner) and inner > first.indent { _ = item_margins.pop() }
    var depth = first.indent - (item_margins.last() else margin), end = lines.size

    // Hanging text is judged as if it were flush, and may have a sample of its own.
    while hangings.last() is some(inner) and inner.end <= at { _ = hangings.pop() }
    if hangings.last() is some(hanging) {
      inset = first.indent - hanging.indent
      if inset == 0 { end = hanging.end }
      if inset == 0 or inset >= sample_indent { depth = min(depth, inset) }
    }

    if not excerpt.is_quoted and depth < sample_indent and quote_marks(first.text) is some(quote) {
      size = quotation_size(rest)
      quoted = quotation(lines[at..at + size], quote)
      proof covers_more(found, quoted, lines, at, at + size)
      found.append(quoted)
      at += size
      continue
    }

    stretch = next_stretch(excerpt.part(at, end), depth, numbering)
    if inner_margin(stretch, rest) is some(inner) and inner > first.indent {
      item_margins.push(inner)
    }

    size = stretch.lines.size
    if size == 1 and items.has_hanging_text(rest) { hangings.push(hanging_at(lines, at + 1)) }

    parts = if stretch.reason.keeps_lines {
      part_leading_links(stretch)
    } else {
      part_at_lone_lines(stretch, excerpt.part(at, at + size), edit numbering)
    }

    proof covers_more(found, parts, lines, at, at + size)
    found.append(parts)
    at += size
  }

  found
}

// It ends at a blank line, or at one that's less indented than its first.
fn hanging_at(lines: [Line], start: Size) -> Hanging {
  indent = lines[start].indent
  size = lines[start..].find_where(line => line.is_blank() or line.indent < indent)
  Hanging { indent, end: start + (size else lines.size - start) }
}

// A link definition may look like the start of a sample or a table. What's under it keeps that
// judgment, since it may really be one.
fn part_leading_links(stretch: Stretch) -> List<Stretch> {
  claim covers(runs_of(result), stretch.lines)
  claim if stretch.reason.keeps_lines { are_safe(result) }

  lines = stretch.lines
  var found = List<Stretch>()
  for at, line in lines {
    invariant covers(runs_of(found), lines[..at])

    if links.is_definition(line.text) {
      found.push(Stretch { lines: [line], reason: :directive })
    } else if not line.is_blank() {
      rest = Stretch { ..stretch, lines: lines[at..] }
      proof covers_one_more(found, rest, lines, at, lines.size)
      found.push(rest)
      break
    }
  }

  found
}

// A link definition or a line with a remark ends the paragraph above it, and the lines under it are
// judged afresh.
fn part_at_lone_lines(
  stretch: Stretch,
  excerpt: Excerpt,
  edit numbering: Numbering,
) -> List<Stretch> {
  proved require stretch.lines.size > 0 and stretch.lead.suits(stretch.lines[0].text)
  claim covers(runs_of(result), stretch.lines) and are_safe(result)

  lines = stretch.lines
  var found = List<Stretch>(), at = next_lone_line(lines, 0)
  if at > 0 {
    above = Stretch { ..stretch, lines: lines[..at] }
    proof covers_one_more(found, above, lines, 0, at)
    found.push(above)
  }

  while at < lines.size {
    // The stretches that have been found cover the lines above this one.
    invariant 0 <= at <= lines.size and covers(runs_of(found), lines[..at])

    (line, end) = (lines[at], next_lone_line(lines, at + 1))
    is_link = links.is_definition(line.text)
    found.push(Stretch { lines: [line], reason: if is_link { :directive } else { :syntax } })

    // A sentence may run through a line with a remark, so the paragraph's hanging indent holds.
    margin = if is_link { line.indent } else { lines[lines.size - 1].indent }
    below = divide_excerpt(excerpt.part(at + 1, end), margin, edit numbering)
    proof covers_more(found, below, lines, at + 1, end)
    found.append(below)
    at = end
  }

  found
}

// Returns where the first such line from `start` on is, or else the number of lines.
fn next_lone_line(lines: [Line], start: Size) -> Size {
  start + (lines[start..].find_where(line => is_pinned(line)) else lines.size - start)
}

// Whether the line has to stay as it is, even in the middle of a paragraph.
fn is_pinned(line: Line) -> Bool { line.has_remark or links.is_definition(line.text) }

// Returns where later text would start if it belonged to this stretch, which `lines` begins with.
fn inner_margin(stretch: Stretch, lines: [Line]) -> Size? {
  if stretch.reason is :item { return lines[0].indent + stretch.lead.width(lines[0]) }
  hangs = stretch.reason is :tag | :definition and stretch.lines.size > 1
  if hangs or is_section_title(stretch) { lines.get(1)?.indent } else { none }
}

// What's indented under one of these is text, and not a sample.
fn is_section_title(stretch: Stretch) -> Bool {
  [line] = stretch.lines else return false
  line.text is "Args:" | "Arguments:" | "Parameters:" | "Returns:" | "Raises:" | "Note:" | "Notes:"
    or line.text is "<ul>" | "<ol>" | "<summary>" | "<remarks>"
}

// Judges the stretch that starts with the first line, which is indented by `depth`.
fn next_stretch(excerpt: Excerpt, depth: Int, numbering: Numbering) -> Stretch {
  proved require excerpt.lines.size > 0 and excerpt.lines[0].text.size > 0
  claim begins(result, excerpt.lines)
  claim result.reason.keeps_lines or result.lead.suits(excerpt.lines[0].text)

  (lines, marks) = (excerpt.lines, excerpt.figures)
  first = lines[0]
  if samples.is_directive(first) { return Stretch { lines: lines[..1], reason: :directive } }
  if items.is_lone_tag(first.text) or items.is_hanging_tag(lines) {
    return Stretch { lines: lines[..1], reason: :lone_tag }
  }

  reading = first.reading()
  if samples.is_statement(reading) and marks[0] is not :strokes { return code(lines, depth) }
  if marks[0] is :short_rows and samples.resembles_code(reading) { return code(lines, depth) }
  if figure(lines, marks) is some(stretch) { return stretch }

  lead = items.lead_of(reading)
  text = first.text[lead.size..]
  is_item = lead.reason is :item
  is_indented = depth >= sample_indent
  if is_item
      and (not is_indented or samples.is_clearly_prose(text))
      and not samples.resembles_code(text) {
    return odd_quotation(lines, lead) else paragraph(excerpt, lead, numbering)
  }

  if is_indented or (depth > 1 and not samples.is_clearly_prose(text)) { return code(lines, depth) }

  heading = headings.find(excerpt)
  if heading is :certain { return Stretch { lines: lines[..1], reason: :heading } }
  if lead.reason is not :tag and samples.resembles_code(text) { return code(lines, depth) }
  if odd_quotation(lines, lead) is some(stretch) { return stretch }
  if heading is :possible and not is_pinned(first) {
    return Stretch { lines: lines[..1], reason: :heading }
  }

  paragraph(excerpt, lead, numbering)
}

// An indented sample ends where its indent does. Other code goes on until prose clearly resumes.
fn code(lines: [Line], depth: Int) -> Stretch {
  proved require lines.size > 0 and lines[0].text.size > 0
  claim begins(result, lines) and result.reason.keeps_lines

  first = lines[0]
  if depth >= sample_indent {
    least = first.indent - depth + sample_indent
    size = lines.find_where(line => not line.is_blank() and line.indent < least) else lines.size
    return Stretch { lines: without_last_blanks(lines[..size]), reason: :indented }
  }

  var size = 1, brackets = samples.open_brackets(first.text)
  while size < lines.size and not lines[size].is_blank() {
    line = lines[size]
    is_inside = line.indent > first.indent or (brackets > 0 and line.indent == first.indent)
    reading = line.reading()
    has_lead = items.lead_of(reading).reason is :item | :tag or items.is_hanging_tag(lines[size..])
    if not is_inside
        and (line.indent < first.indent and depth > 1
          or has_lead
          or samples.is_clearly_prose(reading)) {
      break
    }

    brackets += samples.open_brackets(line.text)
    size += 1
  }

  Stretch { lines: lines[..size], reason: :syntax }
}

// Counts the lines that have the first one's marks and indent.
fn quotation_size(lines: [Line]) -> Size {
  (marks, indent) = (quote_marks(lines[0].text), lines[0].indent)
  lines.find_where(line => quote_marks(line.text) != marks or line.indent != indent) else lines.size
}

// A quotation may hold a list, a table or code, so its marks become margin and the rest is judged.
fn quotation(lines: [Line], marks: Str) -> List<Stretch> {
  proved require is_quote_marks(marks) and every line in lines { line.text.starts_with(marks) }
  claim covers(runs_of(result), lines) and are_safe(result)

  unquoted = lines.map(line => line.after(marks.size))
  var found = divide(unquoted, is_quoted: true)
  spec runs = runs_of(found)
  proof coverage.covers_quoted(runs, unquoted, lines)
  for edit stretch in found {
    if stretch.reason is :sentences { stretch.reason = :quoted }
  }

  found
}

fn figure(lines: [Line], marks: [Reason?]) -> Stretch? {
  size = marks.find_where(mark => mark is none) else marks.size
  if size == 0 { return none }
  Stretch { lines: lines[..size], reason: figures.reason_for(marks[..size]) }
}

// Finds the lines whose ">" can't be made margin, since it touches its text or follows a bullet.
fn odd_quotation(lines: [Line], lead: items.Lead) -> Stretch? {
  text = lines[0].text
  if not has_odd_quote(text) and not (lead.reason is :item and looks_quoted(text[lead.size..])) {
    return none
  }

  var size = 1
  while size < lines.size and has_odd_quote(lines[size].text) { size += 1 }
  Stretch { lines: lines[..size], reason: :odd_quote }
}

// Returns the paragraph or the list item that starts with the first line.
fn paragraph(excerpt: Excerpt, lead: items.Lead, numbering: Numbering) -> Stretch {
  lines = excerpt.lines
  var size = 1
  while size < lines.size
      and excerpt.figures[size] is none
      and headings.find(excerpt.rest(size)) is not :certain
      and continuation.goes_on(lines[..size], lead, lines[size..], numbering) {
    size += 1
  }

  Stretch { lines: lines[..size], reason: lead.reason, lead }
}
