test "a line is marked along with its ending, whatever the order of the ranges" {
  ranges = [Range { first: 4, last: 9 }, Range { first: 1, last: 2 }, Range { first: 1, last: 1 }]
  expect mark("a\n\nb\r\nc", ranges) == [true, true, true, false, false, false, true]
}
