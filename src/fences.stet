// Recognizes the lines of backticks or tildes that a sample is put between.
import ./blocks { Block, Line }
import ./items
import ./quotes { part_marks }
import ./scanner { Comment }
import ./wording

// What rules and closing fences are drawn with.
const line_marks = ascii_set("`~-=_*#+ ")

// What tells a fence of four or more tildes from a rule or a heading's underline.
pub data Surroundings {
  is_under_text: Bool,    // whether the line above has text, and doesn't end in a colon
  tildes_below: Size,     // the size of the comment's longest later line that has only tildes
  backticks_below: Size,  // the same for backticks, within the block
}

pub fn Surroundings.has_closer(self, fence: Str) -> Bool {
  fence.size <= if fence.starts_with("`") { @backticks_below } else { @tildes_below }
}

// Returns each line's surroundings, given `tildes_below` for the last. Those of a quoted line are
// among the lines that have its marks.
pub fn surroundings(lines: [Line], tildes_below: Size) -> List<Surroundings> {
  var found = List<Surroundings>(), longest_by_marks = Map<Text, Size>(), backticks_below: Size = 0
  for at, line in reverse lines {
    (marks, text) = part_marks(line.text)
    above = if at > 0 { lines[at - 1].text.strip_prefix(marks) else "" } else { "" }
    is_under_text = above.skip(0, line_marks) < above.size and not above.ends_with(":")
    edit longest = longest_by_marks.get_or_insert(marks, if marks == "" { tildes_below } else { 0 })
    found.push(Surroundings { is_under_text, tildes_below: longest, backticks_below })
    longest = max(longest, lone_tildes(text))
    if closes(line.text, "`") { backticks_below = max(backticks_below, line.text.size) }
  }

  found.reverse()
  found
}

fn lone_tildes(text: Str) -> Size {
  if closes(text, "~") { text.size } else { 0 }
}

// Returns the fence that the line opens, perhaps after a bullet or a tag.
pub fn opened_by(text: Str, around: Surroundings) -> Str? {
  claim if result is not none { text.size > 0 }

  lead = items.lead_of(text)
  rest = match lead.reason {
    :item => text[lead.size..]
    :tag => try after_tag(text)
    else => text
  }

  fence = rest[..rest.skip(0, if rest.starts_with("`") { ascii_set("`") } else { ascii_set("~") })]
  if fence.size < 3 { return none }

  label = rest[fence.size..].trim_start()
  is_fence = if fence.starts_with("`") {
    not label.has('`')
  } else {
    may_underline = around.is_under_text and lead.reason is not :item | :tag
    fence.size == 3
      or (around.has_closer(fence)
        and not may_underline
        and (label.is_empty() or may_name_language(label)))
  }

  if is_fence { fence } else { none }
}

// Returns a tag's line from its fence on. A type and a name may come before that, and so may a
// description, unless its sentence only mentions the fence.
fn after_tag(text: Str) -> Str? {
  spaced = text.replace("\t", " ")
  start = try (spaced.find_bytes(" ```") else spaced.find_bytes(" ~~~"))
  (head, rest) = (text[..start].trim_end(), text[start + 1..])
  names = head.cut_last('}').1 else head[wording.first_word(head).size..]
  has_language = rest.trim_start_chars(ascii_set("`~")).get(0) is some(byte) and byte.is_letter()
  size = rest.words().count()
  opens = if names.words().filter(word => word != "-").size <= 1 {
    has_language or size <= 2
  } else {
    size == 1 and (wording.comes_to_stop(head) or (has_language and not wording.dangles(head)))
  }

  if opens { rest } else { none }
}

// Such as "sh", "c++" or Doxygen's "{.py}".
fn may_name_language(text: Str) -> Bool {
  text.words().count() == 1 and not text.has('~') and text.bytes.any(byte => byte.is_letter())
}

pub fn closes(text: Str, fence: Str) -> Bool {
  text.starts_with(fence) and text.bytes.all(byte => byte == text[0])
}

// Returns the fence that's open under the line, given the one that's `open` above it.
pub fn open_after(take open: Text?, line: Line, around: Surroundings) -> Text? {
  if open is some(fence) {
    return if closes(line.text, fence) { none } else { open }
  }

  reading = line.reading()
  Text(try opened_by(reading, around))
}

// Counts the lines of a sample, if the first is quoted and opens a fence. It ends with its
// quotation.
pub fn quoted_size(lines: [Line], around: Surroundings) -> Size? {
  claim if result is some(size) { 0 < size <= lines.size and lines[0].text.size > 0 }

  reading = lines[0].reading()
  (marks, text) = part_marks(reading)
  if marks.is_empty() { return none }
  fence = try opened_by(text, around)
  for at in 1..lines.size {
    inside = lines[at].text.strip_prefix(marks) else return at
    if closes(inside.trim_start(), fence) { return at + 1 }
  }

  lines.size
}

// A sample goes on past an empty line, another marker or one of Rust's attributes, though those end
// a block. This marks the blocks that start inside one. There's no telling whether an attribute's
// fence opens or closes, so it marks all of the comment that goes on from one.
pub fn mark_continued(source: Str, comments: [Comment], edit found: List<Block>) {
  claim blocks.runs_of(found) == blocks.runs_of(old found)

  note_tildes_below(source, edit found)
  var open: Text? = none
  for at in 0..found.size {
    start = found[at].lines[0].start
    if comments[comments.partition_point(comment => comment.end <= start)].follows_fence {
      found[at].setting = :fenced
      open = none
      continue
    }

    if open is not none {
      if may_be_in_sample(gap_above(source, found, at)) {
        found[at].setting = :fenced
      } else {
        open = none
      }
    }

    around = surroundings(found[at].lines, found[at].tildes_below)
    for row, line in found[at].lines { open = open_after(open, line, around[row]) }
  }
}

// Line comments that touch are one comment, whatever their markers. One that's documentation also
// goes on past empty lines and attributes.
fn note_tildes_below(source: Str, edit found: List<Block>) {
  claim blocks.runs_of(found) == blocks.runs_of(old found)

  var touching: Size = 0, further: Size = 0
  for at in reverse 0..found.size {
    marker = found[at].lines[0].prefix.trim()
    if found[at].setting is not :own_lines or marker.starts_with("/*") {
      (touching, further) = (0, 0)
      continue
    }

    found[at].tildes_below = if marker is "///" | "//!" { further } else { touching }
    if at == 0 { break }

    longest = found[at].lines.map(line => lone_tildes(line.text)).max() else 0
    gap = gap_above(source, found, at)
    touching = if gap is "\n" | "\r\n" { max(touching, longest) } else { 0 }
    further = if may_be_in_sample(gap) { max(further, longest) } else { 0 }
  }
}

fn gap_above(source: Str, found: [Block], at: Size) -> Str {
  from source

  source[found[at - 1].end()..found[at].lines[0].start]
}

// Whether what's between two blocks is only white space or attributes.
fn may_be_in_sample(gap: Str) -> Bool {
  code = gap.trim()
  code.is_empty() or (code.starts_with("#") and code.ends_with("]"))
}
