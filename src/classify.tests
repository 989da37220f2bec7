import ./helpers { blocks_of, judged, long }

test "ragged lines make one paragraph, which a blank line ends" {
  expect judged([long, "and an edit", "left the", "JSON ragged.", "", "Next."])
    == [(:sentences, 4), (:sentences, 1)]
  expect judged(["{long}.", "So is this."]) == [(:sentences, 2)]
}

test "a break that the author chose ends a paragraph" {
  first = each(
    "A summary.",
    "A title",
    "{long}:",
    "{long}  ",
    "https://example.com/a",
    "See also: https://a.example",
  )
  expect judged([first, "Next, {long}"]) == [(:sentences, 1), (:sentences, 1)]
  expect judged(["it cannot be {long}", "it cannot have {long}"])
    == [(:sentences, 1), (:sentences, 1)]
}

test "a paragraph may have a hanging indent, or an indented first line" {
  expect judged([long, "    and goes on", "    over here."]) == [(:sentences, 3)]
  expect judged(["  {long}", "and goes on."]) == [(:sentences, 2)]
}

test "a quotation is divided like any other text" {
  expect judged([long, "> {long}", "> goes on.", ">", "> - item", "> > deeper"])
    == [(:sentences, 1), (:quoted, 2), (:item, 1), (:quoted, 1)]
}

expect judged([long, each(">65K", ">= 2", ">-1") + " values are in it."]) == [(:sentences, 2)]

test "a heading stays on its line, and a rule doesn't take in prose" {
  expect judged([long, "=".repeat(long.size), long]) == [(:heading, 1), (:rule, 1), (:sentences, 1)]
  expect judged([long, "## {long}", long]) == [(:sentences, 1), (:heading, 1), (:sentences, 1)]
  expect judged(["-----", "{long}.", "-----"]) == [(:rule, 1), (:sentences, 1), (:rule, 1)]
  expect judged(["-----", long, "-----"]) == [(:rule, 1), (:heading, 1), (:rule, 1)]
}

test "a short underline makes no heading of an item or a longer paragraph, nor does another rule" {
  expect judged([long, long, "---"]) == [(:sentences, 2), (:rule, 1)]
  expect judged(["- {long}", "---"]) == [(:item, 1), (:rule, 1)]
  expect judged([long, each("--", "***", "~~~~", "- - -")])[0].0 != :heading
}

test "a directive keeps its own line" {
  directive = each(
    "eslint-disable-next-line {long}",
    "go:generate {long}",
    "@section {long}",
    "[1]: https://a.example",
  )
  expect judged([long, directive, long]) == [(:sentences, 1), (:directive, 1), (:sentences, 1)]
}

expect judged(["> {long}", "> -- Ann"]) == [(:quoted, 1), (:quoted, 1)]
