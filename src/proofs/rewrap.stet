// Why the findings of all the blocks cover the file's comments, in order.
part of rewrap

spec fn refills_only_within(findings: [Finding], chosen_bytes: [Bool]) -> Bool {
  every finding in findings {
    finding.outcome is not :refilled(_)
      or any line in finding.stretch.lines { chosen_bytes.get(line.start) == true }
  }
}

// Whether the findings cover these blocks, and reach no further into the file.
spec fn has_planned(source: [u8], findings: [Finding], found: [Block]) -> Bool {
  block = found.last() else return findings.size == 0
  covers(runs_of(findings), found.flat_map(each => each.lines))
    and block.lines.last() is some(last)
    and end_of(last) <= source.size
    and are_in_order(runs_of(findings), source, end_of(last))
}

proof fn plans_one_more(
  source: [u8],
  findings: [Finding],
  more: [Finding],
  found: [Block],
  at: Int,
) {
  require are_in_order(blocks.runs_of(found), source, source.size), 0 <= at < found.size
  require has_planned(source, findings, found[..at])
  require found[at].lines.size == 0 or covers(runs_of(more), found[at].lines)
  claim has_planned(source, findings + more, found[..at + 1])

  (above, lines) = (found[..at].flat_map(block => block.lines), found[at].lines)
  places.each_is_in_order(blocks.runs_of(found), source, source.size, at)
  coverage.covers_join(runs_of(findings), above, runs_of(more), lines)
  places.cover_is_in_order(runs_of(findings), runs_of(more), lines, source)
  prove runs_of(findings + more) == runs_of(findings) + runs_of(more)
}
