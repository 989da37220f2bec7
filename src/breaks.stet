// Chooses where the lines of a paragraph end, so that their lengths are as even as they can be.

// A piece of text that can't be split. These are the columns that it would take if the whole
// paragraph were on one line. One that `begins_line` does so even if the line above has room.
pub data Span { start: Size, end: Size, begins_line: Bool = false }

// The columns that are free for text. A hanging indent gives the first line a different number.
pub data Room { first: Int, rest: Int }

// The best way to set the spans from some span on, if that one begins a line. `cost` is the total
// penalty of those lines.
type Plan { line_end: Size, cost: Int }

// The column that a line may reach if it starts with this span.
spec fn limit_of(spans: [Span], room: Room, first: Int) -> Int {
  require 0 <= first < spans.size

  spans[first].start + if first == 0 { room.first } else { room.rest }
}

// Whether the spans from `first` up to `end` can be one line. Only a lone span may overflow.
spec fn is_line(spans: [Span], room: Room, first: Int, end: Int) -> Bool {
  0 <= first < end <= spans.size and every last in first + 1..end {
    spans[last].end <= limit_of(spans, room, first) and not spans[last].begins_line
  }
}

// The square of what a line leaves unused. A sum of squares is least when its parts are alike.
spec fn penalty(spans: [Span], room: Room, first: Int, end: Int) -> Int {
  if not (0 <= first < end <= spans.size) { return 0 }
  unused = max(limit_of(spans, room, first) - spans[end - 1].end, 0)
  unused * unused
}

// Where line number `line` starts, which is where the one before it ends.
pub spec fn start_of(ends: [Size], line: Int) -> Int {
  if 0 < line <= ends.size { ends[line - 1] } else { 0 }
}

// Whether lines with these ends hold each of the spans once, in order.
pub spec fn is_layout(spans: [Span], room: Room, ends: [Size]) -> Bool {
  start_of(ends, ends.size) == spans.size
    and every line, end in ends { is_line(spans, room, start_of(ends, line), end) }
}

// The total penalty of the first `count` lines.
pub spec fn raggedness(spans: [Span], room: Room, ends: [Size], count: Int) -> Int {
  if count <= 0 or count > ends.size { return 0 }
  raggedness(spans, room, ends, count - 1)
    + penalty(spans, room, start_of(ends, count - 1), ends[count - 1])
}

// Whether `plan` is the best for a line that starts at `first`, given the plans for later spans.
spec fn is_best(spans: [Span], room: Room, plans: [Plan], first: Int, plan: Plan) -> Bool {
  plans.size == spans.size + 1
    and is_line(spans, room, first, plan.line_end)
    and plan.cost == penalty(spans, room, first, plan.line_end) + plans[plan.line_end].cost
    and every end in first + 1..plans.size {
      if is_line(spans, room, first, end) {
        plan.cost <= penalty(spans, room, first, end) + plans[end].cost
      }
    }
}

// Returns, for each line, the index of the span that comes after it.
pub fn choose(spans: [Span], room: Room) -> List<Size> {
  claim is_layout(spans, room, result)

  // No other layout has more even lines.
  claim every other: List<Size> {
    if is_layout(spans, room, other) {
      raggedness(spans, room, result, result.size) <= raggedness(spans, room, other, other.size)
    }
  }

  plans = plan(spans, room)
  var ends = List<Size>(), at: Size = 0
  while at < spans.size {
    invariant at == start_of(ends, ends.size) and at <= spans.size
    invariant raggedness(spans, room, ends, ends.size) + plans[at].cost == plans[0].cost

    at = plans[at].line_end
    ends.push(at)
  }

  prove every other: List<Size> {
    if is_layout(spans, room, other) { plans[0].cost <= raggedness(spans, room, other, other.size) }
  } by {
    none_beats_the_plans(spans, room, plans, other, other.size)
  }

  ends
}

// However the first `count` lines are set, finishing them in the best way costs at least as much as
// the plan for the whole paragraph.
proof fn none_beats_the_plans(spans: [Span], room: Room, plans: [Plan], ends: [Size], count: Int) {
  require plans.size == spans.size + 1, is_layout(spans, room, ends), 0 <= count <= ends.size
  require every first in 0..spans.size { is_best(spans, room, plans, first, plans[first]) }
  claim plans[0].cost <= raggedness(spans, room, ends, count) + plans[start_of(ends, count)].cost

  if count > 0 { none_beats_the_plans(spans, room, plans, ends, count - 1) }
}

// Works back from the end, so that each line can be judged along with the best lines after it.
fn plan(spans: [Span], room: Room) -> List<Plan> {
  claim result.size == spans.size + 1 and result[spans.size].cost == 0
  claim every first in 0..spans.size { is_best(spans, room, result, first, result[first]) }

  var plans = List.filled(spans.size + 1, Plan { line_end: spans.size, cost: 0 })
  for first in reverse 0..spans.size { plans[first] = plan_line(spans, room, first, plans) }

  plans
}

fn plan_line(spans: [Span], room: Room, first: Size, later: [Plan]) -> Plan {
  require first < spans.size, later.size == spans.size + 1
  claim is_best(spans, room, later, first, result)

  limit = spans[first].start + if first == 0 { room.first } else { room.rest }

  // A span that's too long for any line gets one to itself.
  unused = max(limit - spans[first].end, 0)
  var best = Plan { line_end: first + 1, cost: unused * unused + later[first + 1].cost }
  for last in first + 1..spans.size {
    spare = limit - spans[last].end
    if spare < 0 or spans[last].begins_line { break }

    // In a tie, the earlier line is the longer one.
    cost = spare * spare + later[last + 1].cost
    prove cost == penalty(spans, room, first, last + 1) + later[last + 1].cost
    if cost <= best.cost { best = Plan { line_end: last + 1, cost } }
  }

  best
}
