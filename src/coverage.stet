// What it means for stretches to cover a comment's lines, and some facts about that. None of this
// is built.
import ./blocks { Line }

pub spec fn is_quote_marks(text: [u8]) -> Bool {
  every byte in text { byte == '>' or byte.is_space() }
}

// Whether `taken` is `line`, perhaps with its quotation marks counted as margin.
pub spec fn is_same_line(taken: Line, line: Line) -> Bool {
  marks = taken.prefix.size - line.prefix.size
  taken.start == line.start
    and 0 <= marks <= line.text.size
    and is_quote_marks(line.text.bytes[..marks])
    and taken.prefix.bytes == line.prefix.bytes + line.text.bytes[..marks]
    and taken.text.bytes == line.text.bytes[marks..]
    and taken.suffix == line.suffix
}

pub spec fn are_same_lines(taken: [Line], lines: [Line]) -> Bool {
  taken.size == lines.size and every at, line in lines { is_same_line(taken[at], line) }
}

// Whether the runs take each of the lines once and in order. They may leave out a line that has no
// words, but only between two runs.
pub spec fn covers(runs: [List<Line>], lines: [Line]) -> Bool {
  decreases lines.size

  last = lines.last() else return runs.size == 0
  if is_quote_marks(last.text) and covers(runs, lines[..lines.size - 1]) { return true }

  run = runs.last() else return false
  start = lines.size - run.size
  0 <= start < lines.size
    and are_same_lines(run, lines[start..])
    and covers(runs[..runs.size - 1], lines[..start])
}

pub proof fn blanks_need_no_cover(runs: [List<Line>], lines: [Line], at: Int) {
  require 0 <= at <= lines.size, covers(runs, lines[..at])
  require every blank in at..lines.size { is_quote_marks(lines[blank].text) }
  decreases lines.size
  claim covers(runs, lines)

  if at < lines.size { blanks_need_no_cover(runs, lines[..lines.size - 1], at) }
}

pub proof fn covers_join(first: [List<Line>], above: [Line], second: [List<Line>], below: [Line]) {
  require covers(first, above), covers(second, below)
  decreases below.size
  claim covers(first + second, above + below)

  last = below.last() else return
  if is_quote_marks(last.text) and covers(second, below[..below.size - 1]) {
    covers_join(first, above, second, below[..below.size - 1])
  } else {
    start = below.size - second[second.size - 1].size
    covers_join(first, above, second[..second.size - 1], below[..start])
  }
}

// What covers a quotation's lines without their marks also covers them with those.
pub proof fn covers_quoted(runs: [List<Line>], unquoted: [Line], lines: [Line]) {
  require covers(runs, unquoted), are_same_lines(unquoted, lines)
  decreases lines.size
  claim covers(runs, lines)

  last = unquoted.last() else return
  end = lines.size - 1
  if is_quote_marks(last.text) and covers(runs, unquoted[..end]) {
    covers_quoted(runs, unquoted[..end], lines[..end])
  } else {
    run = runs[runs.size - 1]
    start = lines.size - run.size
    covers_quoted(runs[..runs.size - 1], unquoted[..start], lines[..start])
  }
}
