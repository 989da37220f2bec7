import ./helpers { blocks_of, judged, long }

test "ragged lines make one paragraph, which a blank line ends" {
  expect judged([long, "and an edit", "left the", "JSON ragged.", "", "Next."])
    == [(:sentences, 4), (:sentences, 1)]
  expect judged(["{long}.", "So is this."]) == [(:sentences, 2)]
}

test "a break that the author chose ends a paragraph" {
  first = each(
    "A summary.",
    "A title",
    "{long}:",
    "{long}  ",
    "https://example.com/a",
    "See also: https://a.example",
  )
  expect judged([first, "Next, {long}"]) == [(:sentences, 1), (:sentences, 1)]
  expect judged(["it cannot be {long}", "it cannot have {long}"])
    == [(:sentences, 1), (:sentences, 1)]
}

test "a paragraph may have a hanging indent, or an indented first line" {
  expect judged([long, "    and goes on", "    over here."]) == [(:sentences, 3)]
  expect judged(["  {long}", "and goes on."]) == [(:sentences, 2)]
}

test "a quotation is divided like any other text" {
  expect judged([long, "> {long}", "> goes on.", ">", "> - item", "> > deeper"])
    == [(:sentences, 1), (:quoted, 2), (:item, 1), (:quoted, 1)]
}

expect judged([long, each(">65K", ">= 2", ">-1") + " values are in it."]) == [(:sentences, 2)]

test "a table is told from the prose that touches it" {
  expect judged([long, "name     size", "a.txt    12", "long.txt 345", long])
    == [(:sentences, 1), (:columns, 3), (:sentences, 1)]
  expect judged(["{long}:", "-v  {long}", "-q  {long}", "    and more.", "    and more."])
    == [(:sentences, 1), (:columns, 4)]
  expect judged([long, "a\tb"]) == [(:sentences, 1), (:columns, 1)]
  expect judged(["key {long}", "--- -----", "one {long}"]) == [(:columns, 3)]
}

test "tables with bars" {
  expect judged([long, "| a | b |", "|---|---|", "| 1 | {long} |"]) == [(:sentences, 1), (:bars, 3)]
  expect judged(["+---+---+", "| a | b |", "| 1 | 2 |", "+---+---+"]) == [(:bars, 4)]
  expect judged(["state | {long}", "done | {long}"]) == [(:bars, 2)]
}

test "a table that nothing lines up in" {
  expect judged(["{long}:", "red warm", "blue cold"]) == [(:sentences, 1), (:short_rows, 2)]
  expect judged([long, "id name", "1 ann", "That is all."])
    == [(:sentences, 1), (:short_rows, 2), (:sentences, 1)]
}

test "stray spaces, a bar or an arrow don't make prose into a figure" {
  expect judged(["{long}.  So", "{long}.  And", "{long} here   too."]) == [(:sentences, 3)]
  expect judged(["{long} a | b", "{long} a -> b -> c."]) == [(:sentences, 2)]
  expect judged(["1.   {long}", "2.   {long}"]) == [(:item, 1), (:item, 1)]
}

test "a drawing takes in its labels" {
  expect judged(["{long}:", "  root", "  / \\", " a   b"]) == [(:sentences, 1), (:strokes, 3)]
  expect judged([long, "client --> proxy --> server"]) == [(:sentences, 1), (:arrows, 1)]
  expect judged(["src", "└── {long}"]) == [(:strokes, 2)]
  expect judged([long, "     ^ here"]) == [(:strokes, 2)]
  expect judged(["{long} //"]) == [(:frame, 1)]
}

test "a heading stays on its line, and a rule doesn't take in prose" {
  expect judged([long, "=".repeat(long.size), long]) == [(:heading, 1), (:rule, 1), (:sentences, 1)]
  expect judged([long, "## {long}", long]) == [(:sentences, 1), (:heading, 1), (:sentences, 1)]
  expect judged(["-----", "{long}.", "-----"]) == [(:rule, 1), (:sentences, 1), (:rule, 1)]
  expect judged(["-----", long, "-----"]) == [(:rule, 1), (:heading, 1), (:rule, 1)]
}

test "a short underline makes no heading of an item or a longer paragraph, nor does another rule" {
  expect judged([long, long, "---"]) == [(:sentences, 2), (:rule, 1)]
  expect judged(["- {long}", "---"]) == [(:item, 1), (:rule, 1)]
  expect judged([long, each("--", "***", "~~~~", "- - -")])[0].0 != :heading
}

test "marked examples" {
  expect judged([">>> f()", long, "", long]) == [(:session, 2), (:sentences, 1)]
  expect judged(["@example", long, "", "@return it"]) == [(:session, 2), (:tag, 1)]
}

test "an indented sample is code, whatever it says" {
  expect judged(["Use:", "", "    {long}", "", "    {long}", long])
    == [(:sentences, 1), (:indented, 3), (:sentences, 1)]
}

test "text that's indented under an item or a section isn't a sample" {
  expect judged(["10. Item", "", "    {long}", "", "        {long}"])
    == [(:item, 1), (:sentences, 1), (:indented, 1)]
  expect judged(["@param a {long}", "      More.", "      {long}"]) == [(:tag, 2), (:sentences, 1)]
  expect judged(["Args:", "    size: {long}"]) == [(:sentences, 1), (:definition, 1)]
}

test "disabled code goes on until prose resumes" {
  expect judged([long, "if (a) \{", "  {long}", "}", "return b", long])
    == [(:sentences, 1), (:syntax, 4), (:sentences, 1)]
}

test "a sentence goes on through a line that's full of names" {
  expect judged([long, "read_all(), a.txt, b.txt, (c + d) and", "more."]) == [(:sentences, 3)]
}

test "a directive keeps its own line" {
  directive = each(
    "eslint-disable-next-line {long}",
    "go:generate {long}",
    "@section {long}",
    "[1]: https://a.example",
  )
  expect judged([long, directive, long]) == [(:sentences, 1), (:directive, 1), (:sentences, 1)]
}

test "long rows that have only a key to tell them by" {
  (first, second) = each(("200", "404"), ("-v", "--quiet"), ("MAX_SIZE", "MIN_SIZE"))
  expect judged(["Keys:", "{first} {long}", "{second} {long}"])
    == [(:sentences, 1), (:keyed_rows, 2)]
}

test "prose that only looks a little like a figure" {
  expect judged(["If |a| {long}", "or |b| {long}", "^mask too."]) == [(:sentences, 3)]
  expect judged(["#### {long}", "  - {long}"]) == [(:heading, 1), (:item, 1)]
}

test "code right under a comment that has no period isn't part of its sentence" {
  code = each("print(total)", "import os", "return total", "grep -n word notes.txt | sort -u")
  expect judged([long, code]) == [(:sentences, 1), (:syntax, 1)]
}

expect judged(["> {long}", "> -- Ann"]) == [(:quoted, 1), (:quoted, 1)]
expect judged(["+---+   +---+", "| a |   | b |", "+---+   +---+"]) == [(:strokes, 3)]

test "hanging text doesn't take in the flush line under it" {
  expect judged(["size: The size.", "    {long}", "and is flush."])
    == [(:definition, 1), (:sentences, 1), (:sentences, 1)]
  expect judged(["@param a The size.", "    f(a);", "und das ist alles."])
    == [(:tag, 1), (:syntax, 1), (:sentences, 1)]
}
