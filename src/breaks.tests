type Length = Int where 1 <= it <= 9
type Lengths = List<Length> where it.size <= 9
type Columns = Int where 1 <= it <= 24

// Words of these lengths, with a space between each two.
fn spans_of(lengths: [Int]) -> List<Span> {
  var spans = List<Span>(), column = 0
  for length in lengths {
    spans.push(Span { start: column, end: column + length })
    column += length + 1
  }

  spans
}

// The sum of the squares of what each line leaves unused, or none if several words overflow one.
fn score(lengths: [Int], room: Room, ends: [Size]) -> Int? {
  var total = 0, first = 0
  for end in ends {
    length = lengths[first..end].sum() + end - first - 1
    unused = (if first == 0 { room.first } else { room.rest }) - length
    if unused < 0 and end - first > 1 { return none }
    total += max(unused, 0).pow(2)
    first = end
  }

  total
}

expect choose([], Room { first: 9, rest: 9 }).is_empty()

test "the last line is as long as the others" {
  expect choose(spans_of([3, 3, 3, 3, 3, 3]), Room { first: 20, rest: 20 }) == [3, 6]
}

test "a word that's too long has a line to itself" {
  expect choose(spans_of([2, 2, 30, 2, 2]), Room { first: 10, rest: 10 }) == [2, 3, 5]
}

test "a hanging indent leaves less room after the first line" {
  expect choose(spans_of([3, 3, 3, 3, 3]), Room { first: 11, rest: 3 }) == [3, 4, 5]
}

test "no other breaks are more even" (words: Lengths, first: Columns, rest: Columns) {
  if words.is_empty() { return }
  lengths = words.map(length => Int(length))
  room = Room { first, rest }
  var scores = List<Int>()
  for choice in 0..(1 << (lengths.size - 1)) {
    var ends = List<Size>()
    for at in 1..lengths.size {
      if ((choice >> (at - 1)) & 1) == 1 { ends.push(at) }
    }

    ends.push(lengths.size)
    if score(lengths, room, ends) is some(total) { scores.push(total) }
  }

  chosen = choose(spans_of(lengths), room)
  expect chosen.last() == lengths.size
  expect score(lengths, room, chosen) == scores.min()
}

test "a span that has to begin a line does, though the line above has room" {
  var spans = spans_of([3, 3, 3, 3])
  spans[1].begins_line = true
  expect choose(spans, Room { first: 20, rest: 20 }) == [1, 4]
}

test "what's on each side of such a span is set as if it were alone" (
  above: Lengths,
  below: Lengths,
  first: Columns,
  rest: Columns,
) {
  if above.is_empty() or below.is_empty() { return }
  lengths = (above + below).map(length => Int(length))
  var spans = spans_of(lengths)
  spans[above.size].begins_line = true
  ends_above = choose(spans_of(lengths[..above.size]), Room { first, rest })
  ends_below = choose(spans_of(lengths[above.size..]), Room { first: rest, rest })
  expect choose(spans, Room { first, rest })
    == ends_above + ends_below.map(end => Size(above.size + end))
}
