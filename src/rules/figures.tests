// Tables and drawings are told from prose, and are untouched.
import server/scenarios { CommandResult, run_command, write_file }
import ../helpers { is_untouched, judged, long, rewrapped }
import ../languages { Language }
import ../main { with_tool }
import ./drawn { Shape, Style, check_refills, frame_of, with_shapes }

test "each kind of table is left as it is, and the preview says why" with scenarios {
  source = """
    // These are the codes that it returns when the server is busy:
    //   429   too many requests were sent in the last minute
    //   503   down
    //
    // | state | what the worker does while it is in it |
    // |-------|----------------------------------------|
    // | idle  | waits                                  |
    //
    // MAX_SIZE is the most bytes that the buffer can hold
    // MIN_SIZE is the fewest bytes that it can be given
    //
    // red warm
    // blue cold
    int codes;

    """
  with_tool(() => {
    write_file("codes.c", source)
    expect run_command("--preview -w 44 codes.c") == CommandResult {
      stdout: """
        codes.c:1: prose (reads as running text): refilled
          - // These are the codes that it returns when the server is busy:
          + // These are the codes that it
          + // returns when the server is busy:
        codes.c:2-3: table (its text is lined up in columns): left as it is
            //   429   too many requests were sent in the last minute
            //   503   down
        codes.c:5-7: table (bars divide it into cells): left as it is
            // | state | what the worker does while it is in it |
            // |-------|----------------------------------------|
            // | idle  | waits                                  |
        codes.c:9-10: table (each row starts with the same sort of key): left as it is
            // MAX_SIZE is the most bytes that the buffer can hold
            // MIN_SIZE is the fewest bytes that it can be given
        codes.c:12-13: table (short rows that aren't sentences): left as it is
            // red warm
            // blue cold

        """,
    }
  })
}

test "a table is told from the prose that touches it" {
  expect judged([long, "name     size", "a.txt    12", "long.txt 345", long])
    == [(:sentences, 1), (:columns, 3), (:sentences, 1)]
  expect judged(["{long}:", "-v  {long}", "-q  {long}", "    and more.", "    and more."])
    == [(:sentences, 1), (:columns, 4)]
  expect judged([long, "a\tb"]) == [(:sentences, 1), (:columns, 1)]
  expect judged(["key {long}", "--- -----", "one {long}"]) == [(:columns, 3)]
}

test "tables with bars" {
  expect judged([long, "| a | b |", "|---|---|", "| 1 | {long} |"]) == [(:sentences, 1), (:bars, 3)]
  expect judged(["+---+---+", "| a | b |", "| 1 | 2 |", "+---+---+"]) == [(:bars, 4)]
  expect judged(["state | {long}", "done | {long}"]) == [(:bars, 2)]
}

test "a table that nothing lines up in" {
  expect judged(["{long}:", "red warm", "blue cold"]) == [(:sentences, 1), (:short_rows, 2)]
  expect judged([long, "id name", "1 ann", "That is all."])
    == [(:sentences, 1), (:short_rows, 2), (:sentences, 1)]
}

test "long rows that have only a key to tell them by" {
  (first, second) = each(("200", "404"), ("-v", "--quiet"), ("MAX_SIZE", "MIN_SIZE"))
  expect judged(["Keys:", "{first} {long}", "{second} {long}"])
    == [(:sentences, 1), (:keyed_rows, 2)]
}

test "the table under a refilled paragraph is untouched" {
  table_rows = "// code  meaning\n// 404   nothing was found at that address\n"
  expect rewrapped("// These are the codes that it can return:\n" + table_rows)
    == "// These are the codes\n// that it can return:\n" + table_rows
}

test "each kind of drawing is left as it is, and the preview says why" with scenarios {
  source = """
    # +--------+      +--------+      +--------+
    # | reader |      | filter |      | writer |
    # +--------+      +--------+      +--------+
    #
    # client --> proxy --> server --> store --> backup
    #
    # This banner has a border on the right of its text #
    #
    # Each request passes through all of them in that order.
    x = 1

    """
  with_tool(() => {
    write_file("flow.py", source)
    expect run_command("--preview -w 40 flow.py") == CommandResult {
      stdout: """
        flow.py:1-3: drawing (has lines drawn with symbols): left as it is
            # +--------+      +--------+      +--------+
            # | reader |      | filter |      | writer |
            # +--------+      +--------+      +--------+
        flow.py:5: drawing (is joined up by arrows): left as it is
            # client --> proxy --> server --> store --> backup
        flow.py:7: drawing (has a border on its right): left as it is
            # This banner has a border on the right of its text #
        flow.py:9: prose (reads as running text): refilled
          - # Each request passes through all of them in that order.
          + # Each request passes through
          + # all of them in that order.

        """,
    }
  })
}

test "a drawing takes in its labels" {
  expect judged(["{long}:", "  root", "  / \\", " a   b"]) == [(:sentences, 1), (:strokes, 3)]
  expect judged([long, "client --> proxy --> server"]) == [(:sentences, 1), (:arrows, 1)]
  expect judged(["src", "└── {long}"]) == [(:strokes, 2)]
  expect judged([long, "     ^ here"]) == [(:strokes, 2)]
  expect judged(["{long} //"]) == [(:frame, 1)]
}

expect judged(["+---+   +---+", "| a |   | b |", "+---+   +---+"]) == [(:strokes, 3)]

test "banners are untouched" {
  expect is_untouched("/***** aaaa bbbb cccc dddd eeee ffff *****/")
  expect is_untouched("/*\n * aaaa bbbb cccc dddd eeee ffff *\n */")
  expect is_untouched("## aaaa bbbb cccc dddd eeee ffff ##", language: :python)
}

test "stray spaces, a bar or an arrow don't make prose into a figure" {
  expect judged(["{long}.  So", "{long}.  And", "{long} here   too."]) == [(:sentences, 3)]
  expect judged(["{long} a | b", "{long} a -> b -> c."]) == [(:sentences, 2)]
  expect judged(["1.   {long}", "2.   {long}"]) == [(:item, 1), (:item, 1)]
}

test "prose that only looks a little like a figure" {
  expect judged(["If |a| {long}", "or |b| {long}", "^mask too."]) == [(:sentences, 3)]
  expect judged(["#### {long}", "  - {long}"]) == [(:heading, 1), (:item, 1)]
}

test "what keeps its shape stays byte for byte, while the prose around it is refilled" (
  shapes: List<Shape>,
  style: Style,
  language: Language,
  is_quoted: Bool,
  is_crlf: Bool,
) {
  outline = frame_of(style, language).around(with_shapes(shapes), is_quoted)
  check_refills(outline.replace("\n", if is_crlf { "\r\n" } else { "\n" }), language)
}
