// The terms that the claims about a new file are stated in. None of this is built.
part of findings

// The new lines keep the first line's left margin and the last line's right one.
spec fn is_refill_of(stretch: Stretch, new_lines: [Text]) -> Bool {
  lines = stretch.lines
  last = lines.last() else return false
  margins = Margins { first: lines[0].prefix, rest: next_margin(stretch), last: last.suffix }
  new_lines.size > 0 and is_filled(new_lines, margins, words_in(lines.map(line => line.text.bytes)))
}

// A later line begins as the second one did, or else hangs under the first.
spec fn next_margin(stretch: Stretch) -> [u8] {
  match stretch.lines {
    [] => []
    [only] => only.next_prefix.bytes + stretch.lead.hanging_indent.bytes
    [_, second, ..] => second.prefix
  }
}

spec fn is_overlong(stretch: Stretch, page: Page) -> Bool {
  any line in stretch.lines { page.column_after(line.whole().trim_end()) > page.width }
}

pub spec fn refills_only_overlong(findings: [Finding], page: Page) -> Bool {
  every finding in findings {
    finding.outcome is not :refilled(_) or is_overlong(finding.stretch, page)
  }
}

pub spec fn runs_of(findings: [Finding]) -> List<List<Line>> {
  findings.map(finding => finding.stretch.lines)
}

pub spec fn Finding.start(self) -> Int {
  if @stretch.lines.first() is some(line) { line.start } else { 0 }
}

pub spec fn Finding.end(self) -> Int {
  if @stretch.lines.last() is some(line) { end_of(line) } else { 0 }
}

pub spec fn part_of(source: [u8], start: Int, end: Int) -> [u8] {
  if 0 <= start <= end <= source.size { source[start..end] } else { [] }
}

// What the new file has in place of the stretch.
pub spec fn Finding.replacement(self, source: [u8]) -> [u8] {
  :refilled(new_lines) = @outcome else return part_of(source, @start(), @end())
  new_lines.map(line => line.bytes).join(if has_crlf(source, @end()) { "\r\n" } else { "\n" })
}

// Whether CR LF ends the line that ends at `at`, or the line before it if the file ends there.
spec fn has_crlf(source: [u8], at: Int) -> Bool {
  if 0 <= at < source.size { return source[at] == '\r' }
  source.find_last('\n') is some(feed) and feed > 0 and source[feed - 1] == '\r'
}

// The file up to `end`, with each stretch's replacement, and all that's between them as it was.
pub spec fn rewritten(source: [u8], findings: [Finding], end: Int) -> [u8] {
  last = findings.last() else return part_of(source, 0, end)
  rewritten(source, findings[..findings.size - 1], last.start())
    + last.replacement(source)
    + part_of(source, last.end(), end)
}

// How far these stretches' replacements move what comes after them.
pub spec fn growth(source: [u8], findings: [Finding]) -> Int {
  findings.sum(finding => finding.replacement(source).size - (finding.end() - finding.start()))
}
