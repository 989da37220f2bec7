// Text that hangs under an item, a tag or a term isn't a sample, however far in it is.
import server/scenarios { CommandResult, run_command, write_file }
import ../helpers { judged, long }
import ../languages { Language }
import ../main { with_tool }
import ../page { Page }
import ../rewrap
import ./drawn { Style, check_refills, frame_of, its_end, set_in, too_long }

test "text that's indented under an item or a section isn't a sample" {
  expect judged(["10. Item", "", "    {long}", "", "        {long}"])
    == [(:item, 1), (:sentences, 1), (:indented, 1)]
  expect judged(["@param a {long}", "      More.", "      {long}"]) == [(:tag, 2), (:sentences, 1)]
  expect judged(["Args:", "    size: {long}"]) == [(:sentences, 1), (:definition, 1)]
}

test "prose that hangs under a tag or a term is refilled at its indent" with scenarios {
  buffer_java = """
    /**
     * @param size The size.
     *     It is the number of bytes that the buffer can hold before it grows.
     */

    """
  buffer_py = """
    # size: The size.
    #     It is the number of bytes that the buffer can hold before it grows.
    x = 1

    """
  with_tool(() => {
    write_file("Buffer.java", buffer_java)
    write_file("buffer.py", buffer_py)
    expect run_command("--preview -w 50 Buffer.java buffer.py") == CommandResult {
      stdout: """
        Buffer.java:2: list (starts with a documentation tag): fits
             * @param size The size.
        Buffer.java:3: prose (reads as running text): refilled
          -  *     It is the number of bytes that the buffer can hold before it grows.
          +  *     It is the number of bytes that the
          +  *     buffer can hold before it grows.
        buffer.py:1: list (starts with a term that it defines): fits
            # size: The size.
        buffer.py:2: prose (reads as running text): refilled
          - #     It is the number of bytes that the buffer can hold before it grows.
          + #     It is the number of bytes that the
          + #     buffer can hold before it grows.

        """,
    }
  })
}

test "hanging text doesn't take in the flush line under it" {
  expect judged(["size: The size.", "    {long}", "and is flush."])
    == [(:definition, 1), (:sentences, 1), (:sentences, 1)]
  expect judged(["@param a The size.", "    f(a);", "und das ist alles."])
    == [(:tag, 1), (:syntax, 1), (:sentences, 1)]
}

// A line that text may hang under.
table Head | text: Str {
  tag      | "@param size The size."
  unended  | "@param size"
  lone     | "@returns"
  stacked  | "@private\n@returns"
  field    | ":param size: The size."
  element  | `<param name="size">`
  term     | "size: The size."
  dashed   | "size - the size."
  typed    | "size (int): The size."
}

table Hanging | text: Str {
  prose       | "PROSE"
  after_short | "It is short.\nPROSE"
  after_code  | "grow(buffer, step * 2, \{ keep: true, fill: 0 });\nPROSE"
  around_code | "Its message is:\n    Here is another run with some plain words.\nPROSE"
  nested      | "step: The step.\n    It is short.\nPROSE"
}

type Indent = Int where 2 <= it <= 6

test "prose that hangs under a tag or a term is refilled there, however far in that is" (
  entries: List<(Head, Hanging, Indent)>,
  is_quoted: Bool,
  style: Style,
  language: Language,
) {
  texts = entries.map(((head, hanging, indent)) => {
    "{head.text}\n{set_in(" ".repeat(indent), hanging.text)}\n"
  })

  outline = "Intro.\n\n{texts.join("")}\nEnd."
  check_refills(frame_of(style, language).around(outline, is_quoted), language, width: 48)
}

test "what --sentences hangs under a tag or a term is refilled once it's too long" (
  style: Style,
  language: Language,
) {
  frame = frame_of(style, language)
  head = each(Head.tag, :field, :term, :dashed, :typed).text
  source = frame.around("Intro.\n\n{head} {too_long} {its_end}")
  narrow = Page { width: 48, breaks_sentences: true }
  hung = rewrap.run(source, language, Page { ..narrow, width: 78 }).text
  expect rewrap.run(hung, language, narrow).text == rewrap.run(source, language, narrow).text
}

test "what hangs under @example or a colon, or reads as code, is still a sample" with scenarios {
  grow_js = """
    /**
     * @param size Its message is this:
     *     It is the number of bytes that the buffer can hold before it grows.
     * @param step The step.
     *     grow(buffer, step * 2, \{ keep: true, fill: 0 });
     * @param most The limit.
     *     It is the number of bytes that the buffer can hold before it grows.
     * @example
     *     It is the number of bytes that the buffer can hold before it grows.
     */

    """
  with_tool(() => {
    write_file("grow.js", grow_js)
    expect run_command("--check -w 50 grow.js") == CommandResult {
      exit_code: 3,
      stdout: """
        grow.js:7: would be refilled

        """,
    }
  })
}

test "any other text that's indented by four spaces is still a sample" (
  style: Style,
  language: Language,
) {
  if style is :tight { return }  // Its indents are measured from the lines that have some.

  above = each(
    "@example",
    "@example Two ways",
    "@examples",
    "@param size Its message is this:",
    "size: It is:",
    "size:",
    "Note: It is short.",
    "It is short.",
    "@param size The size.\n",
    "@param size The size.\n    It is short.\n",
    "@param size The size.\n  It prints:",
    "@param size The size.\n    It is short.\nIt is flush.",
  )
  outline = "Intro.\n\n{above}\n    {too_long} {its_end}\n\nEnd."
  check_refills(frame_of(style, language).around(outline), language)
}
