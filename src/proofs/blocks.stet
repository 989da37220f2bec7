// Why lines that are split from a file's rows stand in the file as those do.
part of blocks

spec fn are_rows_in(rows: [Row], source: [u8]) -> Bool {
  (every row in rows {
    row.start + row.text.size <= source.size
      and source[row.start..row.start + row.text.size] == row.text.bytes
  })
    and every at in 1..rows.size {
      is_line_break(source, rows[at - 1].start + rows[at - 1].text.size, rows[at].start)
    }
}

spec fn is_split(line: Line, row: Row) -> Bool {
  line.start == row.start
    and line.prefix.bytes + line.text.bytes + line.suffix.bytes == row.text.bytes
}

spec fn are_split(lines: [Line], rows: [Row]) -> Bool {
  lines.size == rows.size and every at, line in lines {
    is_split(line, rows[at]) and (at == rows.size - 1 or has_blank_suffix(line))
  }
}

proof fn rows_go_forward(rows: [Row], source: [u8], at: Int) {
  require are_rows_in(rows, source), 0 <= at < rows.size
  decreases at
  claim rows[0].start + rows[0].text.size <= rows[at].start + rows[at].text.size

  if at > 0 { rows_go_forward(rows, source, at - 1) }
}

proof fn rows_make_run(runs: [List<Line>], rows: [Row], lines: [Line], source: [u8]) {
  require rows.size > 0, are_rows_in(rows, source), are_split(lines, rows)
  require are_in_order(runs, source, rows[0].start)
  claim is_run_in(lines, source)
  claim are_in_order(
    runs + [lines],
    source,
    rows[rows.size - 1].start + rows[rows.size - 1].text.size,
  )
}

// Whether the lines have the same places and bytes.
spec fn are_alike(lines: [Line], others: [Line]) -> Bool {
  lines.size == others.size and every at, line in lines {
    line.start == others[at].start
      and line.prefix == others[at].prefix
      and line.text == others[at].text
      and line.suffix == others[at].suffix
  }
}

proof fn same_places(runs: [List<Line>], others: [List<Line>], source: [u8], end: Int) {
  require are_in_order(runs, source, end), others.size == runs.size
  require every at, run in runs { are_alike(others[at], run) }
  decreases runs.size
  claim are_in_order(others, source, end)

  last = runs.last() else return
  same_places(runs[..runs.size - 1], others[..runs.size - 1], source, last[0].start)
}
