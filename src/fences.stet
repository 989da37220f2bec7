// Recognizes the lines of backticks or tildes that a sample is put between, and finds its end.
import ./blocks { Line }
import ./items
import ./quotes { part_marks, quote_marks }
import ./wording

// What rules and closing fences are drawn with.
const line_drawing_bytes = ascii_set("`~-=_*#+ ")

// The `run` of backticks or tildes that opens a sample. If it's quoted, it comes after `marks`.
pub type Fence { run: Text, marks: Text = "" }

// Counts the lines under the fence that its sample takes: as far as a line that closes it, or else
// to the end of its quotation. Returns none if it's still open under the last.
fn Fence.end_in(self, below: [Line]) -> Size? {
  for at, line in below {
    inside = line.text.strip_prefix(@marks) else return at
    if closes(inside.trim_start(), @run) { return at + 1 }
  }

  none
}

fn closes(text: Str, run: Str) -> Bool {
  text.starts_with(run) and text.bytes.all(byte => byte == text[0])
}

// Counts the lines of the sample that the fence opens in the first. One that never ends takes all.
pub fn Fence.sample_size(self, lines: [Line]) -> Size {
  1 + (@end_in(lines[1..]) else lines.size - 1)
}

// Returns the fence that's open under these lines, given the one that's `open` above them.
pub fn left_open(lines: [Line], around: [Surroundings], take open: Fence? = none) -> Fence? {
  var at: Size = 0
  if open is some(fence) { at = fence.end_in(lines) else return open }
  while at < lines.size {
    fence = opened_by(lines[at], around[at])
    at += 1
    if fence is some(opened) { at += opened.end_in(lines[at..]) else return fence }
  }

  none
}

// What tells a fence of four or more tildes from a rule or a heading's underline.
pub data Surroundings {
  is_under_text: Bool,    // whether the line above has text, and doesn't end in a colon
  tildes_below: Size,     // the size of the comment's longest later line that has only tildes
  backticks_below: Size,  // the same for backticks, within the block
}

// Whether a later line could close a fence with this run.
fn Surroundings.has_closer(self, run: Str) -> Bool {
  run.size <= if run.starts_with("`") { @backticks_below } else { @tildes_below }
}

pub fn Fence.is_closed_later(self, around: Surroundings) -> Bool { around.has_closer(@run) }

// Returns each line's surroundings, given `tildes_below` for the last. Those of a quoted line are
// among the lines that have its marks.
pub fn surroundings(lines: [Line], tildes_below: Size) -> List<Surroundings> {
  var found = List<Surroundings>(), longest_by_marks = Map<Text, Size>(), backticks_below: Size = 0
  for at, line in reverse lines {
    (marks, text) = part_marks(line.text)
    above = if at > 0 { lines[at - 1].text.strip_prefix(marks) else "" } else { "" }
    is_under_text = above.skip(0, line_drawing_bytes) < above.size and not above.ends_with(":")
    edit longest = longest_by_marks.get_or_insert(marks, if marks == "" { tildes_below } else { 0 })
    found.push(Surroundings { is_under_text, tildes_below: longest, backticks_below })
    longest = max(longest, closing_tildes(text))
    if closes(line.text, "`") { backticks_below = max(backticks_below, line.text.size) }
  }

  found.reverse()
  found
}

// The size of the text if it has only tildes, or else 0.
pub fn closing_tildes(text: Str) -> Size {
  if closes(text, "~") { text.size } else { 0 }
}

// Returns the fence that the line opens, unless the line is quoted.
pub fn opened_by(line: Line, around: Surroundings) -> Fence? {
  claim if result is not none { line.text.size > 0 }

  reading = line.reading()
  Fence { run: try opening_run(reading, around) }
}

// The same for a line that is.
pub fn opened_in_quotation(line: Line, around: Surroundings) -> Fence? {
  claim if result is not none { line.text.size > 0 }

  marks = try quote_marks(line.text)
  reading = line.reading()
  Fence { run: try opening_run(reading[marks.size..].trim_start(), around), marks }
}

// Returns the run that the text opens a fence with, perhaps after a bullet or a tag.
fn opening_run(text: Str, around: Surroundings) -> Str? {
  claim if result is not none { text.size > 0 }

  lead = items.lead_of(text)
  rest = match lead.reason {
    :item => text[lead.size..]
    :tag => try after_tag(text)
    else => text
  }

  run = rest[..rest.skip(0, if rest.starts_with("`") { ascii_set("`") } else { ascii_set("~") })]
  if run.size < 3 { return none }

  label = rest[run.size..].trim_start()
  is_fence = if run.starts_with("`") {
    not label.has('`')
  } else {
    may_underline = around.is_under_text and lead.reason is not :item | :tag
    run.size == 3
      or (around.has_closer(run)
        and not may_underline
        and (label.is_empty() or may_name_language(label)))
  }

  if is_fence { run } else { none }
}

// Returns a tag's line from its fence on. A type and a name may come before that, and so may a
// description, unless its sentence only mentions the fence.
fn after_tag(text: Str) -> Str? {
  spaced = text.replace("\t", " ")
  start = try (spaced.find_bytes(" ```") else spaced.find_bytes(" ~~~"))
  (head, rest) = (text[..start].trim_end(), text[start + 1..])
  names = head.cut_last('}').1 else head[wording.first_word(head).size..]
  has_language = rest.trim_start_chars(ascii_set("`~")).get(0) is some(byte) and byte.is_letter()
  size = rest.words().count()
  opens = if names.words().filter(word => word != "-").size <= 1 {
    has_language or size <= 2
  } else {
    size == 1 and (wording.comes_to_stop(head) or (has_language and not wording.dangles(head)))
  }

  if opens { rest } else { none }
}

// Such as "sh", "c++" or Doxygen's "{.py}".
fn may_name_language(text: Str) -> Bool {
  text.words().count() == 1 and not text.has('~') and text.bytes.any(byte => byte.is_letter())
}
