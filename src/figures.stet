// Finds the lines of a comment that belong to tables and drawings.
import unicode
import ./blocks { Line }
import ./characters { blanks }
import ./items
import ./markers
import ./reasons { Reason }
import ./wording

// A place where a table's column may start. It follows `words` words and `gap` spaces.
data Stop { column: Int, words: Int, gap: Int, follows_sentence: Bool }

const rule_bytes = ascii_set("-=~_*#+")
const tab_gap = 8

const strokes: List<Text> = [
  "+--", "--+", "|--", "--|", "+==", "`--", "\\--", "----", "====", "____", "~~~~", "****", "^^^",
]

// Returns, for each line, why it's part of a figure, or none if it isn't.
pub fn reasons_by_line(lines: [Line]) -> List<Reason?> {
  stops = lines.map(line => stops_of(line))
  var reasons = List.filled_by(lines.size, at => own_reason(lines, stops, at))
  extend_down(lines, stops, edit reasons)
  extend_up(lines, stops, edit reasons)
  add_keyed_rows(lines, edit reasons)
  add_short_rows(lines, edit reasons)
  reasons
}

// Chooses one reason for the lines of one figure. Borders don't make a table into a drawing.
pub fn reason_for(reasons: [Reason?]) -> Reason {
  if reasons.has(:arrows) { return :arrows }
  if reasons.count(reason => reason is :bars) >= 2 { return :bars }
  in_order: [Reason; 7] = [:strokes, :frame, :columns, :bars, :keyed_rows, :short_rows, :rule]
  in_order.first_where(reason => reasons.has(reason)) else panic("a line of a figure has a reason")
}

// Judges a line by what's in it, and by what lines up with it in the lines beside it.
fn own_reason(lines: [Line], stops: [List<Stop>], at: Size) -> Reason? {
  text = lines[at].reading()
  if text.is_empty() { return none }
  if is_rule(text) {
    return if not text.has(' ') { :rule } else if text.has('+') { :strokes } else { :columns }
  }

  if has_arrows(text) { return :arrows }
  if has_strokes(text) { return :strokes }
  if is_framed(lines[at]) { return :frame }

  neighbors = [at - 1, at + 1].filter(other => 0 <= other < lines.size)
  if text.starts_with("| ")
      or text.ends_with(" |")
      or (text.starts_with("|") and text.ends_with("|")) {
    return :bars
  }

  if text.has('|') and neighbors.any(other => shares_bars(text, lines[other].text)) { return :bars }

  gaps = stops[at].filter(stop => stop.gap >= 2)
  if gaps.any(stop => is_wide(stop)) or gaps.count(stop => not stop.follows_sentence) >= 2 {
    return :columns
  }

  if neighbors.any(other => shares_gap(gaps, stops[other])) { :columns } else { none }
}

fn is_rule(text: Str) -> Bool {
  text.size >= 3 and text.bytes.all(byte => byte == ' ' or rule_bytes.has(byte))
}

// A sentence may have an arrow or two, but they're few beside its words.
fn has_arrows(text: Str) -> Bool {
  var weight = 0, words = 0
  for word in text.words() {
    words += 1
    if word is "->" | "<-" | "<->" | "=>" | "→" | "←" | "↔" { weight += 1 }
    if word.contains("-->") or word.contains("<--") or word.contains("==>") { weight += 2 }
  }

  weight >= 2 and weight * 5 >= words
}

fn has_strokes(text: Str) -> Bool {
  chars = text.char_list()
  strokes.any(stroke => text.contains(stroke))
    or chars.any(c => c is '\u{2500}'..='\u{25a0}')
    or text.trim_start_chars("#").contains("####")
    or is_pointer(text)
    or (chars.any(c => c is '/' | '\\' | '|') and not chars.any(c => markers.is_alphanumeric(c)))
}

// Such as "^~~ here", which points at the line above.
fn is_pointer(text: Str) -> Bool {
  text.starts_with("^")
    and not wording.first_word(text).char_list().any(c => markers.is_alphanumeric(c))
}

// Whether the line's right edge is drawn, as that of a box or a banner is.
fn is_framed(line: Line) -> Bool {
  closer = line.suffix.trim()
  if closer.size > 3 or (closer.size > 0 and line.suffix.starts_with("   ")) { return true }
  marker = line.prefix.trim_end().bytes.last() else return false
  edge = line.text.words().last() else return false
  edge.bytes.all(byte => byte == marker) and (marker is '#' | '*' or edge.size > 1)
}

// Some prose puts bars around a |name|, with spaces on their outer sides only.
fn shares_bars(text: Str, other: Str) -> Bool {
  is_around_name = (text.starts_with("|") or text.contains(" |")) and not text.contains(" | ")
  (text.contains(" | ")
      and (other.contains(" | ") or other.contains("-+-") or other.contains("-|-")))
    or (not is_around_name and text.find('|') == other.find('|'))
}

// The spaces after a bullet or a tag only set a hanging indent.
fn stops_of(line: Line) -> List<Stop> {
  text = line.reading()
  lead = items.lead_of(text)
  start = if lead.reason is :item | :tag and not is_rule(text) { lead.size } else { 0 }
  var stops = List<Stop>(), at: Size = 0, column = Int(line.indent)
  while text[at..].cut_in(blanks) is (word, some(_)) {
    end = at + word.size
    at = text.skip(end, blanks)
    column += unicode.display_width(word) + at - end
    gap = if at <= start { 1 } else if text[end..at].has('\t') { tab_gap } else { at - end }
    stops.push(Stop {
      column,
      words: stops.size + 1,
      gap,
      follows_sentence: wording.comes_to_stop(word),
    })
  }

  stops
}

// Three spaces far into a line are more likely a slip, and two after a sentence are a habit.
fn is_wide(stop: Stop) -> Bool { stop.gap > 3 or (stop.gap == 3 and stop.words <= 3) }

fn shares_gap(gaps: [Stop], others: [Stop]) -> Bool {
  gaps.any(
    gap => stop_at(others, gap.column) is some(other)
      and other.gap >= 2
      and (gap.words == 1 or not (gap.follows_sentence and other.follows_sentence))
  )
}

fn stop_at(stops: [Stop], column: Int) -> Stop? {
  stop = try stops.get(stops.partition_point(each => each.column < column))
  if stop.column == column { stop } else { none }
}

// A row whose cell fills its column has just one space after it, and still lines up with `row`.
fn lines_up(stops: [Stop], row: [Stop]) -> Bool {
  first = row.first_where(stop => stop.gap >= 2) else row.first() else return false
  stop_at(stops, first.column) is some(stop) and stop.words <= max(first.words, 2)
}

// Whether the text could be a cell or a drawing's label.
fn is_fragment(text: Str) -> Bool {
  wording.is_short(text)
    and not wording.comes_to_stop(text)
    and not wording.dangles(text)
    and not items.is_lone_tag(text)
    and items.lead_of(text).reason is not :item | :tag
}

// Adds the lines under a figure that belong to it, such as a cell's second line.
fn extend_down(lines: [Line], stops: [List<Stop>], edit reasons: List<Reason?>) {
  var left_edge = Int.max_value()
  for at in 1..lines.size {
    above = reasons[at - 1] else {
      left_edge = Int.max_value()
      continue
    }

    line = lines[at]
    left_edge = min(left_edge, lines[at - 1].indent)
    if reasons[at] is not none or line.is_blank() or above is :rule | :frame { continue }

    is_between_rows = at + 1 < lines.size and reasons[at + 1] is some(below) and below is not :rule
    if line.indent > left_edge
        or lines_up(stops[at], stops[at - 1])
        or is_fragment(line.reading())
        or (is_between_rows and not line.text.ends_with(":")) {
      reasons[at] = above
    }
  }
}

// Adds the lines over a figure that belong to it, such as a header or a line that's pointed at.
fn extend_up(lines: [Line], stops: [List<Stop>], edit reasons: List<Reason?>) {
  for at in reverse 1..lines.size {
    below = reasons[at] else continue
    line = lines[at - 1]
    if reasons[at - 1] is not none or line.is_blank() or below is :rule | :frame { continue }

    ends_prose = at >= 2 and reasons[at - 2] is none and wording.is_mid_sentence(lines[at - 2].text)
    is_row = not line.text.ends_with(":") and lines_up(stops[at - 1], stops[at])
    if is_pointer(lines[at].text) or is_row or (is_fragment(line.reading()) and not ends_prose) {
      reasons[at - 1] = below
    }
  }
}

type KeyShape = number | option | constant

fn key_shape(text: Str) -> KeyShape? {
  key = wording.first_word(text)
  if key.is_empty() or wording.dangles(text) or items.lead_of(text).size > 0 { return none }
  if key[0].is_digit() { return :number }
  if key.starts_with("-") { return :option }
  if key.has('_') and key == key.upper_ascii() { :constant } else { none }
}

// Adds the tables that have only a key to tell their rows by, as in "404 not found".
fn add_keyed_rows(lines: [Line], edit reasons: List<Reason?>) {
  var start = 0
  while start < lines.size {
    var end = start + 1
    if reasons[start] is none and key_shape(lines[start].text) is some(shape) {
      while end < lines.size and reasons[end] is none and key_shape(lines[end].text) == shape {
        end += 1
      }
    }

    if end - start >= 3 or (end - start == 2 and is_introduced(lines, start)) {
      for at in start..end { reasons[at] = :keyed_rows }
    }

    start = end
  }
}

// Whether the text above this line has come to a stop.
fn is_introduced(lines: [Line], at: Size) -> Bool {
  at == 0 or not wording.is_mid_sentence(lines[at - 1].text)
}

// Adds the small tables that nothing lines up in, such as "1 apple" over "12 pears". Unlike the
// ragged lines of a paragraph, they don't run on into the text around them.
fn add_short_rows(lines: [Line], edit reasons: List<Reason?>) {
  var start = 0
  while start < lines.size {
    var run_end = start, end = start
    while run_end < lines.size and reasons[run_end] is none and is_short_row(lines[run_end]) {
      run_end += 1
      if run_end == lines.size
          or lines[run_end].is_blank()
          or not wording.is_lowercase(lines[run_end].reading()) {
        end = run_end
      }
    }

    rows = lines[start..end]
    has_numbers = rows.any(row => row.text.bytes.any(byte => byte.is_digit()))
    if rows.size >= 3 or (rows.size == 2 and (is_introduced(lines, start) or has_numbers)) {
      for at in start..end { reasons[at] = :short_rows }
    }

    start = run_end + 1
  }
}

fn is_short_row(line: Line) -> Bool { not line.is_blank() and is_fragment(line.reading()) }
