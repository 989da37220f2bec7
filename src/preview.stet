// Explains what each stretch was judged to be, and shows what would change.
import ./findings { Finding, Outcome }

pub fn explain(file_name: Str, source: Str, findings: [Finding]) -> Text {
  var report = ""
  for at, place in places_of(source, findings) {
    finding = findings[at]
    verdict = verdict_of(finding.outcome) else continue
    (lines, reason) = (finding.stretch.lines, finding.stretch.reason)
    report.add(
      printable("{file_name}:{place}: {reason.kind.name} ({reason.explanation}): {verdict}")
    )
    if finding.outcome is :refilled(new_lines) {
      for line in lines { report.add(printable("  - {line.whole()}")) }
      for line in new_lines { report.add(printable("  + {line}")) }
    } else {
      for line in lines { report.add(printable("    {line.whole()}")) }
    }
  }

  report
}

// Has a line for each paragraph that's refilled.
pub fn list_refills(file_name: Str, source: Str, findings: [Finding]) -> Text {
  places_of(source, findings.filter(finding => finding.is_refilled()))
    .map(place => printable("{file_name}:{place}: would be refilled"))
    .join("")
}

// Returns each stretch's line numbers, such as "7" or "12-14".
fn places_of(source: Str, findings: [Finding]) -> List<Text> {
  var places = List<Text>(), first = 1, counted: Size = 0
  for finding in findings {
    lines = finding.stretch.lines
    first += source.bytes[counted..lines[0].start].count(byte => byte == '\n')
    counted = lines[0].start
    places.push(if lines.size == 1 { "{first}" } else { "{first}-{first + lines.size - 1}" })
  }

  places
}

// A stretch that isn't chosen has none, and isn't shown.
table verdict_of(outcome: Outcome) -> Str? {
  :not_chosen                   => none
  :keeps_shape                  => "left as it is"
  :fits                         => "fits"
  :no_room                      => "too long, but indented too far to refill"
  :unbreakable                  => "too long, but no break would help"
  :held_back(:unsettling)       => "too long, but new breaks would change how the lines near it are judged"
  :held_back(:changes_encoding) => "too long, but new breaks would change the encoding that Python reads"
  :refilled(_)                  => "refilled"
}

// Ends the line, and keeps a file's control characters from reaching the terminal.
fn printable(line: Str) -> Text {
  var shown = ""
  for c in line.chars {
    shown.push_char(if c != '\t' and c.is_unsafe_to_print() { '\u{fffd}' } else { c })
  }

  shown + "\n"
}
