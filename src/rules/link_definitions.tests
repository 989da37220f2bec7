// A link definition keeps its line, the prose around it is refilled, and no break makes a new one.
import server/scenarios { CommandResult, read_file, run_command, write_file }
import ../helpers { explained, judged, long, rewrapped }
import ../languages { Language }
import ../links
import ../main { with_tool }
import ../page { Page }
import ../rewrap
import ./drawn { Columns, Piece, Style, check_refills, frame_of, text_of }

test "link definitions stay as they are, whatever their labels" with scenarios {
  source = """
    // Package x follows [the Go memory model] and [the design notes].
    //
    // [the Go memory model]: https://go.dev/ref/mem
    // [the design notes]: https://example.com/project/docs/design/2024/condition-variables.html
    package x

    """
  with_tool(() => {
    write_file("x.go", source)
    expect run_command("x.go") == CommandResult {}
    expect read_file("x.go") == source
    expect run_command("--preview x.go").stdout == """
      x.go:1: prose (reads as running text): fits
          // Package x follows [the Go memory model] and [the design notes].
      x.go:3: code (is for another tool to read): left as it is
          // [the Go memory model]: https://go.dev/ref/mem
      x.go:4: code (is for another tool to read): left as it is
          // [the design notes]: https://example.com/project/docs/design/2024/condition-variables.html

      """
  })
}

test "a link's target needn't be a URL, and may have a title" {
  source = """
    /// [the `lock` method]: ../../std/sync/struct.Mutex.html#method.lock
    /// [memory model]: crate::sync::atomic
    /// [condition variable]: https://example.com/monitor "What a monitor is for"
    fn a() \{}
    """
  expect explained(source, "l.rs", :rust, 40) == """
    l.rs:1: code (is for another tool to read): left as it is
        /// [the `lock` method]: ../../std/sync/struct.Mutex.html#method.lock
    l.rs:2: code (is for another tool to read): left as it is
        /// [memory model]: crate::sync::atomic
    l.rs:3: code (is for another tool to read): left as it is
        /// [condition variable]: https://example.com/monitor "What a monitor is for"

    """
}

test "the prose around a link definition is refilled" {
  source = """
    # The delays follow the advice that is given in the guide to retries
    # [the guide to all of the retries]: https://example.com/guides/retries
    # The first delay is one second and each later one is twice as long.
    x = 1
    """
  expect explained(source, "r.py", :python, 50) == """
    r.py:1: prose (reads as running text): refilled
      - # The delays follow the advice that is given in the guide to retries
      + # The delays follow the advice that
      + # is given in the guide to retries
    r.py:2: code (is for another tool to read): left as it is
        # [the guide to all of the retries]: https://example.com/guides/retries
    r.py:3: prose (reads as running text): refilled
      - # The first delay is one second and each later one is twice as long.
      + # The first delay is one second and
      + # each later one is twice as long.

    """
}

test "a link definition may be quoted" {
  source = """
    /**
     * > [the style guide]: https://example.com/style (How we write the comments)
     */
    let a;
    """
  expect explained(source, "q.js", :javascript, 40) == """
    q.js:2: code (is for another tool to read): left as it is
         * > [the style guide]: https://example.com/style (How we write the comments)

    """
}

test "a bracketed phrase that goes on as a sentence is prose" {
  source = """
    // [for old servers]: the reply may come in two parts, so we wait for both.
    int a;
    """
  expect explained(source, "p.c", :c, 50) == """
    p.c:1: prose (reads as running text): refilled
      - // [for old servers]: the reply may come in two parts, so we wait for both.
      + // [for old servers]: the reply may come
      + // in two parts, so we wait for both.

    """
}

const notes_link = "[the notes on its design]: https://example.com/project/docs/design.html"

test "a link definition ends a paragraph, and what's under it is judged afresh" {
  expect judged([long, notes_link, notes_link, long, "and more."])
    == [(:sentences, 1), (:directive, 1), (:directive, 1), (:sentences, 2)]
  expect judged([notes_link, "    {long}", "    {long}"]) == [(:directive, 1), (:indented, 2)]
  expect judged([notes_link, "7. {long}"]) == [(:directive, 1), (:item, 1)]
}

test "the text that hangs under a link definition is still prose" {
  expect judged(["10. {long}", "    {notes_link}", "    {long}"])
    == [(:item, 1), (:directive, 1), (:sentences, 1)]
  expect judged(["@param a {long}", "    {notes_link}", "    {long}"])
    == [(:tag, 1), (:directive, 1), (:sentences, 1)]
}

test "a link definition that looks like code or a table has a stretch of its own" {
  odd = each("[a b]: c", "[a b]: find?c=d", "[a b]:     c", "[a = b]: c", "[a b]: c----d")
  expect judged([odd, odd]) == [(:directive, 1), (:directive, 1)]
  expect judged([long, "", "    {odd}", "", "    {odd}"])
    == [(:sentences, 1), (:directive, 1), (:directive, 1)]
}

test "a link definition exposes none of the sample or the table that it's in" {
  expect judged(["[a b]: find?c=d", "cargo build release all"]) == [(:directive, 1), (:syntax, 1)]
  expect judged(["Use:", "    {notes_link}", "    - {long}"])
    == [(:sentences, 1), (:directive, 1), (:indented, 1)]
  expect judged([notes_link, long, "    {long}"])
    == [(:directive, 1), (:sentences, 1), (:indented, 1)]
  expect judged(["Use:", "    {long}", "    {notes_link}", "    {long}"])
    == [(:sentences, 1), (:indented, 3)]
}

test "a bracketed word keeps its line, and a bracketed phrase may start a sentence" {
  expect judged(["[one]: {long}", long]) == [(:directive, 1), (:sentences, 1)]
  expect judged(["[two words]: {long}", long]) == [(:sentences, 2)]
}

table Marks | text: Str {
  unquoted  | ""
  quoted    | "> "
  nested    | "> > "
  doubled   | ">> "
  tight     | ">"
}

table LabelWord | text: Str {
  plain         | "design"
  article       | "the"
  capital       | "Go"
  code          | "`lock()`"
  number        | "1."
  dash          | "-"
  equals        | "="
  label         | "note:"
  wide          | "言葉"
  quote         | `"`
}

table Gap | text: Str {
  space   | " "
  spaces  | "    "
  tab     | "\t"
}

table Target   | text: Str {
  url          | "https://example.com/a/rather/long/address"
  query        | "../find?name=(a)"
  path         | "crate::sync::atomic"
  word         | "the"
  sentence_end | "index."
}

table Title   | text: Str {
  untitled    | ""
  double      | ` "What a monitor is for"`
  single      | " 'Ann's guide to it'"
  parentheses | " (How (and why) we write it)"
  escaped     | ` "The \" mark"`
}

// A link definition, built up from the parts that it may have.
data Link { marks: Marks, label: List<LabelWord>, gap: Gap, target: Target, title: Title }

fn Link.text(self) -> Text {
  label = @label.map(word => word.text).join(" ")
  "{@marks.text}[{label}]:{@gap.text}{@target.text}{@title.text}"
}

test "a link definition keeps its line, whatever is around it" (
  parts: List<(Link, List<Piece>)>,
  opening: List<Piece>,
  style: Style,
  width: Columns,
) {
  lines = [text_of(opening)] + parts.flat_map(((link, below)) => [link.text(), text_of(below)])
  source = frame_of(style, :c).around(lines.filter(line => not line.is_empty()).join("\n"))
  page = Page { width, breaks_sentences: each(false, true) }
  text = rewrap.run(source, :c, page).text
  expect text.lines().filter(line => line.contains("]:"))
    == source.lines().filter(line => line.contains("]:"))
  expect rewrap.run(text, :c, page).text == text
}

test "the prose around a link definition is refilled, in any language" (
  link: Link,
  language: Language,
) {
  syntax = language.syntax()
  (open, margin, close) = if syntax.line_marker.is_empty() {
    ("/*\n", " *", " */\n")
  } else {
    ("", syntax.line_marker[..], "")
  }

  // Wide gaps make a table, which may take in the lines beside it.
  definition = "{margin} {Link { ..link, gap: :space }.text()}\n"
  check_refills("{open}{margin} PROSE\n{definition}{margin} PROSE\n{close}", language, width: 40)
}

test "no break makes a link definition of a sentence" {
  expect rewrapped("/// [for old servers]: the acknowledgement may come.", 34, :rust)
    == "/// [for old servers]:\n/// the acknowledgement may come."
}

// In Markdown, a definition may be spread over several lines.
test "a sentence that starts like a link definition never has a line end where that would" (
  link: Link,
  width: Columns,
) {
  opening = Link { ..link, marks: :unquoted, gap: :space }.text()
  lines = rewrapped("// {opening} is what we wait for until it has come.", width).lines()
  for count in 1..lines.size {
    above = lines[..count].map(line => line.trim_prefix("//").trim()).join(" ")
    expect not links.is_definition(above)
  }
}
