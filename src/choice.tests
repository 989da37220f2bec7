test "a line is chosen along with its ending, whatever the order of the ranges" {
  ranges = [Range { first: 4, last: 9 }, Range { first: 1, last: 2 }, Range { first: 1, last: 1 }]
  expect chosen_bytes("a\n\nb\r\nc", ranges) == [true, true, true, false, false, false, true]
}

test "numbers and ranges are read in any order" {
  expect LineList.read("12-30,7,09-10,5-5")?.ranges.map(range => (range.first, range.last))
    == [(12, 30), (7, 7), (9, 10), (5, 5)]
}

test "a range may pass the end of any file" {
  huge = "9".repeat(30)
  expect chosen_bytes("a\nb", (try LineList.read("2-{huge}")).ranges) == [false, false, true]
  expect LineList.read("1{huge}-{huge}") is none
}

test "zero, a backward range or any other form is refused" {
  expect LineList.read(
    each(
      "",
      "0",
      "0-3",
      "00",
      "3-0",
      "10-9",
      "1,",
      ",1",
      "1,,2",
      "-3",
      "3-",
      "1-2-3",
      "+1",
      "1, 2",
      "1.5",
      "a",
      "1:3",
    )
  ) is none
}
