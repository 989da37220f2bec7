// Chooses where the lines of a paragraph end, so that their lengths are as even as they can be.

// A piece of text that can't be split. These are the columns that it would take if the whole
// paragraph were on one line.
pub data Span { start: Size, end: Size }

// The columns that are free for text. A hanging indent gives the first line a different number.
pub data Room { first: Int, rest: Int }

// The best way to set the spans from some span on, if that one begins a line.
type Plan { line_end: Size, raggedness: Int }

// Returns, for each line, the index of the span that comes after it.
pub fn choose(spans: [Span], room: Room) -> List<Size> {
  plans = plan(spans, room)
  var ends = List<Size>(), at: Size = 0
  while at < spans.size {
    at = plans[at].line_end
    ends.push(at)
  }

  ends
}

// Works back from the end, so that each line can be judged along with the best lines after it.
fn plan(spans: [Span], room: Room) -> List<Plan> {
  var plans = List.filled(spans.size + 1, Plan { line_end: spans.size, raggedness: 0 })
  for first in reverse 0..spans.size { plans[first] = plan_line(spans, room, first, plans) }

  plans
}

fn plan_line(spans: [Span], room: Room, first: Size, later: [Plan]) -> Plan {
  limit = spans[first].start + if first == 0 { room.first } else { room.rest }

  // A span that's too long for any line gets one to itself.
  unused = max(limit - spans[first].end, 0)
  var best = Plan { line_end: first + 1, raggedness: unused * unused + later[first + 1].raggedness }
  for last in first + 1..spans.size {
    spare = limit - spans[last].end
    if spare < 0 { break }

    // In a tie, the earlier line is the longer one.
    raggedness = spare * spare + later[last + 1].raggedness
    if raggedness <= best.raggedness { best = Plan { line_end: last + 1, raggedness } }
  }

  best
}
