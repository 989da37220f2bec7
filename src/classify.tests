import ./languages { Language }
import ./scanner

const long = "This line is long enough to have been ended by the margin"

// Returns the reason and the number of lines of each stretch in a comment with these lines.
fn judged(texts: [Str]) -> List<(Reason, Int)> {
  source = texts.map(text => "// {text}\n").join("")
  block = blocks.group(source, scanner.find_comments(source, Language.c.syntax()))[0]
  stretches(block).map(stretch => (stretch.reason, Int(stretch.lines.size)))
}

test "ragged lines make one paragraph, which a blank line ends" {
  expect judged([long, "and an edit", "left the", "JSON ragged.", "", "Next."])
    == [(:sentences, 4), (:sentences, 1)]
  expect judged(["{long}.", "So is this."]) == [(:sentences, 2)]
}

test "a break that the author chose ends a paragraph" {
  first = each("A summary.", "A title", "{long}:", "{long}  ", "https://example.com/a")
  expect judged([first, long]) == [(:sentences, 1), (:sentences, 1)]
}

test "a paragraph may have a hanging indent, or an indented first line" {
  expect judged([long, "    and goes on", "    over here."]) == [(:sentences, 3)]
  expect judged(["  {long}", "and goes on."]) == [(:sentences, 2)]
}
