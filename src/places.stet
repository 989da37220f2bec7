// What it means for lines to stand in a file where they say that they do. None of this is built.
import ./blocks { Line }
import ./coverage { are_same_lines, covers, is_quote_marks, is_same_line }

pub spec fn end_of(line: Line) -> Int {
  line.start + line.prefix.size + line.text.size + line.suffix.size
}

pub spec fn is_line_in(line: Line, source: [u8]) -> Bool {
  end_of(line) <= source.size
    and source[line.start..end_of(line)] == line.prefix.bytes + line.text.bytes + line.suffix.bytes
}

pub spec fn is_line_break(source: [u8], start: Int, end: Int) -> Bool {
  0 <= start < end <= source.size
    and source[end - 1] == '\n'
    and (end == start + 1 or (end == start + 2 and source[start] == '\r'))
}

pub spec fn has_blank_suffix(line: Line) -> Bool {
  every byte in line.suffix.bytes { byte.is_space() }
}

// Whether the file has these lines one under another, with only white space after any but the last.
pub spec fn is_run_in(lines: [Line], source: [u8]) -> Bool {
  lines.size > 0
    and (every line in lines { is_line_in(line, source) })
    and every at in 1..lines.size {
      has_blank_suffix(lines[at - 1])
        and is_line_break(source, end_of(lines[at - 1]), lines[at].start)
    }
}

// Whether the file has these runs in this order, with no overlap, and before the offset `end`.
pub spec fn are_in_order(runs: [List<Line>], source: [u8], end: Int) -> Bool {
  decreases runs.size

  last = runs.last() else return true
  is_run_in(last, source)
    and last[0].start <= end_of(last[last.size - 1]) <= end
    and are_in_order(runs[..runs.size - 1], source, last[0].start)
}

pub proof fn one_more_run(runs: [List<Line>], run: [Line], source: [u8]) {
  require is_run_in(run, source), are_in_order(runs, source, run[0].start)
  claim are_in_order(runs + [run], source, end_of(run[run.size - 1]))
}

pub proof fn one_more_line(runs: [List<Line>], line: Line, source: [u8], end: Int) {
  require runs.size > 0, are_in_order(runs, source, end), is_line_in(line, source)
  require runs[runs.size - 1].last() is some(last)
    and has_blank_suffix(last)
    and is_line_break(source, end_of(last), line.start)
  claim are_in_order(runs[..runs.size - 1] + [runs[runs.size - 1] + [line]], source, end_of(line))
}

pub proof fn each_is_in_order(runs: [List<Line>], source: [u8], end: Int, at: Int) {
  require are_in_order(runs, source, end), 0 <= at < runs.size
  decreases runs.size
  claim is_run_in(runs[at], source)
    and runs[at][0].start <= end_of(runs[at][runs[at].size - 1]) <= end
  claim at == 0 or (runs[at - 1].last() is some(above) and end_of(above) <= runs[at][0].start)

  if at < runs.size - 1 {
    each_is_in_order(runs[..runs.size - 1], source, runs[runs.size - 1][0].start, at)
  }
}

// Runs that cover some lines of the file stand in it as those do.
pub proof fn cover_is_in_order(
  above: [List<Line>],
  runs: [List<Line>],
  lines: [Line],
  source: [u8],
) {
  require is_run_in(lines, source), covers(runs, lines), are_in_order(above, source, lines[0].start)
  decreases lines.size
  claim are_in_order(above + runs, source, end_of(lines[lines.size - 1]))

  last = lines.size - 1
  if is_quote_marks(lines[last].text) and covers(runs, lines[..last]) {
    if last > 0 { cover_is_in_order(above, runs, lines[..last], source) }
  } else {
    (others, run) = (runs[..runs.size - 1], runs[runs.size - 1])
    start = lines.size - run.size
    if start > 0 { cover_is_in_order(above, others, lines[..start], source) }

    prove every at, line in run {
      end_of(line) == end_of(lines[start + at]) and is_line_in(line, source)
    }

    one_more_run(above + others, run, source)
  }
}
