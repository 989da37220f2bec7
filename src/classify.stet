// Divides a block of comment into stretches, and judges what each one is. An earlier step here wins
// over a later one:
// 1. A block that isn't an ordinary comment is one stretch.
// 2. So is a marked sample, such as what's between fences.
// 3. The lines between those are divided into passages, by the rules of `passages.first_in`.
// 4. A passage is one stretch, unless it's a quotation or has pinned lines.
part proofs/classify

import ./blocks { Block, Line, without_last_blanks }
import ./coverage { covers, is_quote_marks }
import ./excerpts { Excerpt }
import ./fences
import ./figures
import ./indents { Indents }
import ./items { Lead, Numbering }
import ./links
import ./passages
import ./quotes { quotation_size }
import ./reasons { Reason }
import ./samples

// Lines that are judged together. One that may be refilled is a single paragraph.
pub data Stretch { lines: List<Line>, reason: Reason, lead: Lead = Lead {} }

pub spec fn Stretch.has_link_definition(self) -> Bool {
  @lines.any(line => links.is_definition(line.text))
}

pub spec fn Stretch.has_remark(self) -> Bool { @lines.any(line => line.has_remark) }

// Whether it would be safe to refill the stretch, or else its reason rules that out.
pub spec fn Stretch.is_safe(self) -> Bool {
  @reason.keeps_lines
    or (not @has_link_definition()
      and not @has_remark()
      and @lines.size > 0
      and @lead.suits(@lines[0].text))
}

spec fn are_safe(found: [Stretch]) -> Bool { found.all(stretch => stretch.is_safe()) }

pub spec fn runs_of(found: [Stretch]) -> List<List<Line>> { found.map(stretch => stretch.lines) }

// Whether the stretch is the first of these lines, and perhaps some more.
spec fn begins(stretch: Stretch, lines: [Line]) -> Bool {
  0 < stretch.lines.size <= lines.size and stretch.lines == lines[..stretch.lines.size]
}

pub fn stretches(block: Block) -> List<Stretch> {
  claim if block.lines.size > 0 { covers(runs_of(result), block.lines) }
  claim are_safe(result)

  match block.setting {
    :own_lines if block.lines.any(line => has_stray_break(line)) => [
      Stretch { lines: block.lines, reason: :stray_break },
    ]
    :own_lines => divide(block.lines, block.tildes_below)
    :beside_code => [Stretch { lines: block.lines, reason: :beside_code }]
    :tool_input => [Stretch { lines: block.lines, reason: :directive }]
    :fenced => [Stretch { lines: block.lines, reason: :fenced }]
    :uneven_stars => [Stretch { lines: block.lines, reason: :uneven_stars }]
  }
}

// Some languages end a comment at one of these, so what follows it may be live code. Java does
// so even at the escape for one.
fn has_stray_break(line: Line) -> Bool {
  line.whole().char_list().any(c => c is '\r' | '\u{c}' | '\u{85}' | '\u{2028}' | '\u{2029}')
    or ["u000a", "u000A", "u000d", "u000D"].any(escape => line.text.contains(escape))
}

// Fences come first, since anything at all may be between them.
fn divide(lines: [Line], tildes_below: Size = 0, is_quoted: Bool = false) -> List<Stretch> {
  claim covers(runs_of(result), lines) and are_safe(result)

  margin = indents.margin_of(lines) else {
    proof coverage.blanks_need_no_cover([], lines, 0)
    return []
  }

  around = fences.surroundings(lines, tildes_below)
  var found = List<Stretch>(), numbering = Numbering(), start = 0, at = 0
  while at < lines.size {
    invariant 0 <= start <= at <= lines.size and covers(runs_of(found), lines[..start])
    invariant are_safe(found)

    // A quotation finds its own fences, unless a ">" in the sample would cut it in two.
    quoted_size = fences.opened_in_quotation(lines[at], around[at])?.sample_size(lines[at..])
    if quoted_size is some(size) and quotation_size(lines[at..at + size]) == size {
      at += size
      continue
    }

    (reason, size) = quoted_size.map(size => (Reason.fenced, size))
      else samples.starting(lines[at..], around[at..]) else {
        at += 1
        continue
      }

    found.append(divide_unfenced(lines[start..at], margin, is_quoted, edit numbering))
    sample = Stretch { lines: without_last_blanks(lines[at..at + size]), reason }
    proof covers_one_more(found, sample, lines, at, at + size)
    found.push(sample)
    at += size
    start = at
  }

  below = divide_unfenced(lines[start..], margin, is_quoted, edit numbering)
  proof covers_more(found, below, lines, start, lines.size)
  found + below
}

fn divide_unfenced(
  lines: [Line],
  margin: Size,
  is_quoted: Bool,
  edit numbering: Numbering,
) -> List<Stretch> {
  claim covers(runs_of(result), lines) and are_safe(result)

  reasons = figures.reasons_by_line(lines)
  divide_excerpt(Excerpt { lines, figures: reasons, is_quoted }, margin, edit numbering)
}

// Indents are measured afresh in each excerpt, but a list's numbering goes on from one to the next.
fn divide_excerpt(excerpt: Excerpt, margin: Size, edit numbering: Numbering) -> List<Stretch> {
  claim covers(runs_of(result), excerpt.lines) and are_safe(result)

  lines = excerpt.lines
  var found = List<Stretch>(), open = Indents(margin), at = 0
  while at < lines.size {
    // The stretches that have been found cover the lines above this one.
    invariant 0 <= at <= lines.size and covers(runs_of(found), lines[..at])

    numbering.follow(lines[at])
    if lines[at].is_blank() {
      at += 1
      continue
    }

    position = open.move_to(lines, at)
    passage = passages.first_in(excerpt.part(at, position.end), position.depth, numbering)
    open.follow(passage, lines, at)

    taken = excerpt.part(at, at + passage.size)
    more = match passage.form {
      :quotation(marks_size) => divide_quotation(taken.lines, marks_size)
      :fixed(reason) => divide_fixed(taken.lines, reason)
      :paragraph(lead) => divide_paragraph(taken, lead, edit numbering)
    }

    proof covers_more(found, more, lines, at, at + passage.size)
    found.append(more)
    at += passage.size
  }

  found
}

// A quotation may hold a list, a table or code, so its marks become margin and the rest is judged.
fn divide_quotation(lines: [Line], marks_size: Size) -> List<Stretch> {
  proved require every line in lines {
    marks_size <= line.text.size and is_quote_marks(line.text.bytes[..marks_size])
  }

  claim covers(runs_of(result), lines) and are_safe(result)

  unquoted = lines.map(line => line.after(marks_size))
  found = divide(unquoted, is_quoted: true)
  proof coverage.covers_quoted(runs_of(found), unquoted, lines)
  found
}

// Link definitions at the top are stretches of their own. What's under them stays as it is, since
// it may really be a sample or a table.
fn divide_fixed(lines: [Line], reason: Reason) -> List<Stretch> {
  proved require reason.keeps_lines
  claim covers(runs_of(result), lines) and are_safe(result)

  var found = List<Stretch>()
  for at, line in lines {
    invariant covers(runs_of(found), lines[..at])

    if links.is_definition(line.text) {
      found.push(Stretch { lines: [line], reason: :directive })
    } else if not line.is_blank() {
      rest = Stretch { lines: lines[at..], reason }
      proof covers_one_more(found, rest, lines, at, lines.size)
      found.push(rest)
      break
    }
  }

  found
}

// A paragraph is one stretch as far as a pinned line. That's another, and the lines under it are
// judged afresh.
fn divide_paragraph(excerpt: Excerpt, lead: Lead, edit numbering: Numbering) -> List<Stretch> {
  proved require excerpt.lines.size > 0 and lead.suits(excerpt.lines[0].text)
  claim covers(runs_of(result), excerpt.lines) and are_safe(result)

  lines = excerpt.lines
  var found = List<Stretch>(), at = next_pinned_line(lines, 0)
  if at > 0 {
    reason = if excerpt.is_quoted and lead.reason is :sentences {
      Reason.quoted
    } else {
      lead.reason
    }

    above = Stretch { lines: lines[..at], reason, lead }
    proof covers_one_more(found, above, lines, 0, at)
    found.push(above)
  }

  while at < lines.size {
    // The stretches that have been found cover the lines above this one.
    invariant 0 <= at <= lines.size and covers(runs_of(found), lines[..at])

    (line, end) = (lines[at], next_pinned_line(lines, at + 1))
    is_link = links.is_definition(line.text)
    found.push(Stretch { lines: [line], reason: if is_link { :directive } else { :syntax } })

    // A sentence may run through a line with a remark, so the paragraph's hanging indent holds.
    margin = if is_link { line.indent } else { lines[lines.size - 1].indent }
    below = divide_excerpt(excerpt.part(at + 1, end), margin, edit numbering)
    proof covers_more(found, below, lines, at + 1, end)
    found.append(below)
    at = end
  }

  found
}

// Returns where the first one from `start` on is, or else the number of lines.
fn next_pinned_line(lines: [Line], start: Size) -> Size {
  start + (lines[start..].find_where(line => line.is_pinned()) else lines.size - start)
}
