// A line with a comment marker between its words is code with a remark, and keeps its line.
import server/scenarios { CommandResult, run_command, write_file }
import ../helpers { blocks_of, judged, long }
import ../languages { Language }
import ../main { with_tool }
import ../page { Page }
import ./drawn { Style, check_refills, checked_rewrap, frame_of }

test "a line with a remark of its own is code, and the prose around it isn't" with scenarios {
  retry_c = """
    // retries = count(queue); // This is the number of times that it has been tried so far.
    int retries;

    """
  pyproject_toml = """
    # It is kept in the folder of the package, so that it also works with the newer versions.
    # dependencies = ["packaging"]  # Uncomment this line if the vendored version is removed.

    """
  link_py = """
    # See the page at https://example.com/a/very/long/path/that/goes/on/and/on/and/on/for/ever  # noqa: E501
    x = 1

    """
  count_java = """
    // It returns the # of times that the request has been tried since the server was started.
    class Count \{}

    """
  drop_sql = """
    -- DROP TABLE notes; -- This is only needed if the table was made by the older version.
    SELECT 1;
    -- The table is kept -- for now at least -- since the older versions still read from it.
    SELECT 2;

    """
  with_tool(() => {
    write_file("retry.c", retry_c)
    write_file("pyproject.toml", pyproject_toml)
    write_file("link.py", link_py)
    write_file("Count.java", count_java)
    write_file("drop.sql", drop_sql)
    expect run_command("--check retry.c pyproject.toml link.py Count.java drop.sql")
      == CommandResult {
        exit_code: 3,
        stdout: """
          pyproject.toml:1: would be refilled
          Count.java:1: would be refilled
          drop.sql:3: would be refilled

          """,
      }
  })
}

const remarked = "f(x); // This is the number of times that it has been tried"

test "a line with a remark parts its paragraph, and what hangs under it is still prose" {
  expect judged([long, remarked, remarked, long, "and more."])
    == [(:sentences, 1), (:syntax, 1), (:syntax, 1), (:sentences, 2)]
  expect judged([each("10. ", "@param a ", "size: ") + remarked, "    {long}", "    {long}"])
    == [(:syntax, 1), (:sentences, 2)]
}

test "a line with a remark exposes none of the sample or the table that it's in" {
  expect judged(["Use:", "    {remarked}", "    {long}"]) == [(:sentences, 1), (:indented, 2)]
  expect judged(["| a | b // c |", "| 1 | {long} |"]) == [(:bars, 2)]
}

// A quotation's mark isn't a word, and nothing follows a marker that ends its line.
expect not blocks_of(each("// > // a b", "/* a b // */"))[0].lines[0].has_remark

// What may come before a line's own comment marker, and after it.
table Remarked | text: Str {
  statement    | "retries = count(queue);"
  setting      | `dependencies = ["packaging"] `
  words        | "Here is another run with a few more"
  item         | "1. It is the"
  tag          | "@param size The"
  term         | "size: the"
}

table Remark | text: Str {
  sentence   | "This is the number of times that it has been tried."
  unfinished | "some plain words of the usual sort that go on to the"
  directive  | "noqa: E501"
}

test "a line with a marker between its words is never split or joined, and its neighbors are refilled" (
  lines: List<(Remarked, Remark)>,
  is_quoted: Bool,
  style: Style,
  language: Language,
) {
  marker = language.syntax().line_marker
  if marker.is_empty() { return }

  semicolon = if language is :sql { ";" } else { "" }
  texts = lines.map(((code, remark)) => "{code.text}{semicolon} {marker} {remark.text}\nPROSE\n")
  outline = "Intro.\n\nPROSE\n{texts.join("")}\nEnd."
  check_refills(frame_of(style, language).around(outline, is_quoted), language)
}

test "any other marker, or one that isn't a word between words, leaves a line prose" (
  language: Language,
) {
  (marker, frame) = (language.syntax().line_marker, frame_of(:spaced, language))
  words = ["//", "#", "--"].filter(other => other != marker or language is :sql).map(w => Text(w))
  for word in words + ["{marker}a", "a{marker}", "a;{marker}", "({marker})"] {
    source = frame.around("Here is one; it has a {word} in it and goes on for too long.")
    expect checked_rewrap(source, frame, language, Page { width: 44 }) != source
  }
}
