// Only paragraphs with a chosen line are refilled, and a later run on the whole file does the rest.
import server/scenarios { CommandResult, read_file, run_command, write_file }
import ../choice { Range }
import ../helpers { rewrapped }
import ../languages { Language }
import ../main { long_file, queue, with_tool }
import ../page { Page, Width }
import ../rewrap { Rewrapped }
import ../scanner
import ./drawn { Columns, Piece, Scrap, Style, frame_of, text_of }

pub fn with_lines(
  source: Str,
  numbers: [Size],
  width: Width = 20,
  language: Language = :c,
  breaks_sentences: Bool = false,
) -> Rewrapped {
  rewrap.run(source, language, Page { width, breaks_sentences }, numbers.map(number => Range {
    first: number,
    last: number,
  }))
}

test "a paragraph is refilled in full if any of its lines is chosen, and no other is" {
  (above, below) = ("// aaaa bbbb cccc dddd\n//\n", "int a;\n// aaaa bbbb cccc dddd\n")
  source = "{above}// The aaaa and bbbb and\n// cccc.\n{below}"
  expect with_lines(source, [each(3, 4)]).text
    == "{above}// The aaaa and\n// bbbb and cccc.\n{below}"
  expect with_lines(source, [2, 5, 7]).text == source
  expect with_lines(source, []).text == source
}

test "lines are numbered as they were before the run, past a byte-order mark" {
  (long, filled) = ("// aaaa bbbb cccc dddd\r\n\r\n", "// aaaa bbbb\r\n// cccc dddd\r\n\r\n")
  expect with_lines("\u{feff}" + long.repeat(3), [1, 5]).text == "\u{feff}{filled}{long}{filled}"
}

test "a preview of some lines shows each stretch that has one of them" with scenarios {
  with_tool(() => {
    write_file("queue.c", queue)
    expect run_command("--preview -w 50 --lines 8,12-99,5-6,5 queue.c") == CommandResult {
      stdout: """
        queue.c:4-5: list (starts with a bullet or a number): refilled
          - // - A request that has waited for more than a minute is dropped and
          - //   its caller is told.
          + // - A request that has waited for more than a
          + //   minute is dropped and its caller is told.
        queue.c:7-9: code (is between fences or tags): left as it is
            // ```
            // this line is fenced and so it stays as it is, however long
            // ```

        """,
    }

    expect run_command("--check -w 50 --lines 2,6-10,12 queue.c") == CommandResult {}
  })
}

test "--lines takes one file and a list that's well formed" with scenarios {
  with_tool(() => {
    expect run_command(
      "-w 20 --lines " + each("1", "1 a.c a.c", "0 a.c", "2-1 a.c", "1, a.c", "'' a.c", "a.c")
    ).exit_code == 2
    expect read_file("a.c") == long_file
  })
}

// A piece of a file, as it is at first and as it is once it has been refilled at a width of 20.
pub table Part | before: Str                                    | after: Str {
  prose        | "// aaaa bbbb cccc dddd\n//\n"                 | "// aaaa bbbb\n// cccc dddd\n//\n"
  item         | "// - The aaaa and bbbb and\n//   cccc.\n//\n" | "// - The aaaa and\n//   bbbb and cccc.\n//\n"
  fitting      | "// It fits.\n//\n"                            | "// It fits.\n//\n"
  address      | "// https://example.com/long\n//\n"            | "// https://example.com/long\n//\n"
  code         | "int a;\n\n"                                   | "int a;\n\n"
}

// A part ends with a line that isn't in its paragraph.
pub data Pick { part: Part, has_first_line: Bool, has_last_line: Bool, has_line_below: Bool }

// A file, some of its lines, and what checking and rewrapping those should give.
pub data Drawn { source: Text = "", numbers: List<Int> = [], listing: Text = "", saved: Text = "" }

pub fn drawn_from(picks: [Pick]) -> Drawn {
  var drawn = Drawn {}
  for pick in picks {
    (part, first) = (pick.part, drawn.source.count("\n") + 1)
    last = first + part.before.count("\n") - 2
    if pick.has_first_line { drawn.numbers.push_unique(first) }
    if pick.has_last_line { drawn.numbers.push_unique(last) }
    if pick.has_line_below { drawn.numbers.push(last + 1) }

    is_refilled = (pick.has_first_line or pick.has_last_line) and part.after != part.before
    place = if first == last { "{first}" } else { "{first}-{last}" }
    if is_refilled { drawn.listing.add("a.c:{place}: would be refilled\n") }
    drawn.source.add(part.before)
    drawn.saved.add(if is_refilled { part.after } else { part.before })
  }

  drawn
}

pub fn check_then_save(drawn: Drawn, arguments: Str, input: [u8] = []) {
  write_file("a.c", drawn.source)
  expect run_command("--check -w 20 {arguments}", input) == CommandResult {
    exit_code: if drawn.listing.is_empty() { 0 } else { 3 },
    stdout: drawn.listing,
  }

  expect read_file("a.c") == drawn.source

  expect run_command("-w 20 {arguments}", input).exit_code == 0
  expect read_file("a.c") == drawn.saved
}

test "the chosen paragraphs, and no others, are listed and then refilled" (picks: List<Pick>)
    with scenarios {
  drawn = drawn_from(picks)
  numbers = drawn.numbers.reversed().map(number => ",{number}").join("")
  with_tool(() => check_then_save(drawn, "--lines 999999{numbers} a.c"))
}

// Checks that the chosen lines keep the rules, and returns the new file.
pub fn checked_choice(
  source: Str,
  numbers: [Size],
  width: Width,
  language: Language = :c,
  breaks_sentences: Bool = false,
) -> Text {
  page = Page { width, breaks_sentences }
  whole = rewrap.run(source, language, page)
  text = with_lines(source, numbers, width, language, breaks_sentences).text
  expect rewrap.run(text, language, page).text == whole.text

  var rest = text[..]
  for finding in whole.findings {
    lines = finding.stretch.lines
    first = source[..lines[0].start].count("\n") + 1
    if numbers.any(number => first <= number < first + lines.size) { continue }
    kept = source[lines[0].start..lines[lines.size - 1].end()]
    rest = rest.cut_text(kept).1 else panic("a stretch that wasn't chosen has changed: {kept}")
  }

  text
}

test "whichever lines are rewrapped first, the whole file comes out the same" (
  lines: List<(Bool, List<Piece>)>,
  style: Style,
  width: Columns,
) {
  source = frame_of(style, :c).around(lines.map(((_, pieces)) => text_of(pieces)).join("\n"))
  numbers = List.filled_by(lines.size, at => at).filter(at => lines[at].0).map(at => Size(at + 2))
  _ = checked_choice(source, numbers, width, breaks_sentences: each(false, true))
}

test "whichever lines are rewrapped first, any file comes out the same, in any language" (
  lines: List<(Bool, List<Scrap>)>,
  language: Language,
) {
  source = lines.map(((_, scraps)) => scraps.map(scrap => scrap.text).join("")).join("\n")
  numbers = List.filled_by(lines.size, at => at).filter(at => lines[at].0).map(at => Size(at + 1))
  _ = checked_choice(source, numbers, 24, language) catch scanner.Unclosed(_) { return }
}

test "a chosen paragraph is left too long if a run on the whole file would leave it so" {
  source = """
    // This first one could be refilled by itself, and no harm would come of it.
    //
    // The function then goes on and compares the whole of each of the two long
    // strings with one another by calling
    // traits::compare(substring.data(), str.data(), rlen, a[0], b[0],
    """
  expect with_lines(source, [1], 62).findings.map(finding => finding.outcome)
    == [:held_back(:unsettling), :not_chosen, :not_chosen]
}

test "a chosen paragraph is left too long if a later run would then pass over the next one" {
  // Once it's refilled, the first line opens a fence.
  unsettled = "// ``` aaaa bbbb cccc dddd `e`\n//\n// aaaa bbbb cccc dddd\n"
  source = unsettled + "int a;\n// aaaa bbbb cccc dddd\n"
  expect with_lines(source, [1]).findings[0].outcome is :held_back(:unsettling)
  expect checked_choice(source, [1, 5], 20) == unsettled + "int a;\n// aaaa bbbb\n// cccc dddd\n"
  expect checked_choice(source, [1, 3, 5], 20) == rewrapped(source, 20)
}

test "a chosen paragraph is left too long if a later run would then pass over another block" {
  source = "// ``` aaaa bbbb cccc dddd `e`\n{each("///", "\n//")} aaaa bbbb cccc dddd\n"
  expect checked_choice(source, [1], 20) == source
  expect with_lines(source, [1]).findings[0].outcome is :held_back(:unsettling)

  // It does no harm to hide a block that fits.
  harmless = "// ``` aaaa bbbb cccc dddd `e`\n/// It fits.\n"
  expect checked_choice(harmless, [1], 20) != harmless
}

test "a chosen paragraph is left too long if another SQL dialect could then read the file" {
  above = "select '\\'';\n-- This one goes on past the margin of the page.\nselect 1;\n"
  source = above + "-- It's one that goes on past the margin of Ann's page.\n"
  expect checked_choice(source, [4], 36, :sql) == source
}

test "the next run would copy the same line endings into the paragraphs that aren't chosen" {
  source = "// - aaaa bbbb cccc dddd\n// - aaaa bbbb cccc dddd\r\nint a;\n"
  expect checked_choice(source, [each(1, 2)], 20) != source
}
