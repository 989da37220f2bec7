// How the stretches that have been found so far come to cover more of the lines.
part of classify

proof fn covers_more(found: [Stretch], more: [Stretch], lines: [Line], at: Int, end: Int) {
  require 0 <= at <= end <= lines.size
  require covers(runs_of(found), lines[..at]), covers(runs_of(more), lines[at..end])
  claim covers(runs_of(found + more), lines[..end])

  coverage.covers_join(runs_of(found), lines[..at], runs_of(more), lines[at..end])
  prove lines[..end] == lines[..at] + lines[at..end]
  prove runs_of(found + more) == runs_of(found) + runs_of(more)
}

// The stretch may stop short of some blank lines.
proof fn covers_one_more(found: [Stretch], stretch: Stretch, lines: [Line], at: Int, end: Int) {
  require 0 <= at <= end <= lines.size
  require covers(runs_of(found), lines[..at]), begins(stretch, lines[at..end])
  require every blank in at + stretch.lines.size..end { lines[blank].text.size == 0 }
  claim covers(runs_of(found + [stretch]), lines[..end])

  coverage.run_covers_itself(stretch.lines)
  prove runs_of([stretch]) == [stretch.lines]
  coverage.blanks_need_no_cover([stretch.lines], lines[at..end], stretch.lines.size)
  covers_more(found, [stretch], lines, at, end)
}

proof fn covers_blank(found: [Stretch], lines: [Line], at: Int) {
  require 0 <= at < lines.size, covers(runs_of(found), lines[..at]), lines[at].text.size == 0
  claim covers(runs_of(found), lines[..at + 1])

  prove lines[..at + 1][..at] == lines[..at]
}
