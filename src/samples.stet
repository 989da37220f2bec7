// Finds the samples whose start and end are marked, by fences, by tags or by a prompt.
import ./blocks { Line }
import ./fences
import ./reasons { Reason }

const tag_pairs: List<(Text, Text)> = [
  ("<pre", "</pre>"),
  ("<code", "</code>"),
  ("<table", "</table>"),
  ("<example", "</example>"),
  ("@code", "@endcode"),
  (`\code`, `\endcode`),
  ("@verbatim", "@endverbatim"),
  (`\verbatim`, `\endverbatim`),
  ("@startuml", "@enduml"),
]

// Returns the reason and the number of lines of the one that starts with the first line, if any.
pub fn starting(lines: [Line], around: [fences.Surroundings]) -> (Reason, Size)? {
  claim if result is some((reason, size)) {
    reason.keeps_lines and size > 0 and lines[0].text.size > 0
  }

  text = lines[0].text
  if text == "@example" or text.starts_with("@example ") {
    return (:session, example_size(lines, around))
  }

  if fences.opened_by(lines[0], around[0]) is some(fence) {
    return (:fenced, fence.sample_size(lines))
  }

  // If this ends between two fences, there's no telling which of the later ones open a sample.
  (reason, size) = try tagged_or_prompted(lines)
  is_cut = fences.left_open(lines[..size], around) is some(fence)
    and fence.is_closed_later(around[size - 1])
  (reason, if is_cut { lines.size } else { size })
}

// An example goes on to the next tag that isn't between fences.
fn example_size(lines: [Line], around: [fences.Surroundings]) -> Size {
  var size: Size = 0
  loop {
    size += fences.opened_by(lines[size], around[size])?.sample_size(lines[size..]) else 1
    if size == lines.size or lines[size].text.starts_with("@") { return size }
  }
}

// Finds the other kinds of sample.
fn tagged_or_prompted(lines: [Line]) -> (Reason, Size)? {
  claim if result is some((reason, size)) {
    reason.keeps_lines and size > 0 and lines[0].text.size > 0
  }

  text = lines[0].text
  if tag_pairs.first_where(((open, close)) => opens_tag(text, open, close)) is some((_, close)) {
    return (:fenced, size_through(lines, line => line.contains(close)))
  }

  if text == "/// script" {
    return (:directive, size_through(lines, line => line == "///"))
  }

  if text.starts_with(">>> ") {
    return (:session, size_before(lines, line => line.is_empty()))
  }

  none
}

// A "<code>" in the middle of a line only marks up a few words.
fn opens_tag(text: Str, open: Str, close: Str) -> Bool {
  if open == "<pre" and text.ends_with("<pre>") { return true }
  rest = text.strip_prefix(open) else return false
  if open == "<code" { return rest == ">" }
  rest.get(0) is none | ' ' | '>' | '{' and not rest.contains(close)
}

// An end that never comes leaves the rest of the comment alone.
fn size_before(lines: [Line], is_end: fn(Str) -> Bool) -> Size {
  1 + (lines[1..].find_where(line => is_end(line.text)) else lines.size - 1)
}

fn size_through(lines: [Line], is_end: fn(Str) -> Bool) -> Size {
  min(size_before(lines, is_end) + 1, lines.size)
}
