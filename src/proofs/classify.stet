// How the stretches that have been found so far come to cover more of the lines.
part of classify

proof fn covers_more(found: [Stretch], more: [Stretch], lines: [Line], at: Int, end: Int) {
  require 0 <= at <= end <= lines.size
  require covers(runs_of(found), lines[..at]), covers(runs_of(more), lines[at..end])
  claim covers(runs_of(found + more), lines[..end])

  coverage.covers_join(runs_of(found), lines[..at], runs_of(more), lines[at..end])
}

// The stretch may stop short of some blank lines.
proof fn covers_one_more(found: [Stretch], stretch: Stretch, lines: [Line], at: Int, end: Int) {
  require 0 <= at <= end <= lines.size
  require covers(runs_of(found), lines[..at]), begins(stretch, lines[at..end])
  require every blank in at + stretch.lines.size..end { lines[blank].text.size == 0 }
  claim covers(runs_of(found + [stretch]), lines[..end])

  coverage.blanks_need_no_cover([stretch.lines], lines[at..end], stretch.lines.size)
  covers_more(found, [stretch], lines, at, end)
}
