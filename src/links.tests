test "definitions" {
  expect is_definition(
    each(
      "[one]: target",
      "[]: target",
      "[a label: of (many) words]:\t  ../a.html#b",
      ">>> >[a b]: c",
      `[a b]: c ""`,
      `[a b]: c  "A \"quoted\" [title]"`,
      `[a b]: c "The "best" title"`,
      "[a b]: c 'Ann's title'",
      "[a b]: c (How f(x) works)",
    )
  )
}

test "lines that only look like definitions" {
  expect not is_definition(
    each(
      "",
      "[a b",
      "[a b]:",
      "[a b]: ",
      "[a b]:c",
      "[a b] : c",
      "[a [b]: c",
      "[a] b]: c",
      "See [a b]: c",
      "- [a b]: c",
      "[a b]: two words",
      `[a b]: c "`,
      `[a b]: c "mismatched'`,
      `[a b]: c "a title".`,
      `[a b]: either "this" or "that"`,
      "[a b]: either (this) or (that)",
    )
  )
}
