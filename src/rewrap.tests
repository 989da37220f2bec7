import ./helpers { is_untouched, rewrapped }
import ./page { Width }
import ./rules/drawn {
  Columns, Piece, Scrap, Style, Token, check_refills, checked_rewrap, frame_of, text_of,
}

test "only the paragraph that's too long is refilled" {
  before = """
    // A ragged one
    // that
    // fits.
    //
    // This one goes on for rather too long,
    // so it is refilled.
    char *text = "// This string goes on for too long as well.";
    """
  expect rewrapped(before) == """
    // A ragged one
    // that
    // fits.
    //
    // This one goes on for
    // rather too long,
    // so it is refilled.
    char *text = "// This string goes on for too long as well.";
    """
}

test "a line of exactly the width fits" {
  expect is_untouched("// aaaa bbbb cccc\n", 17)
  expect not is_untouched("// aaaa bbbb cccc\n", 16)
}

test "no break makes a line go on into the next, or opens a sample" {
  word = each(`aaaa\`, "<pre>")
  expect rewrapped("// The aaaa {word} bbbb and cccc.", 20).contains("{word} bbbb")
}

test "only the refilled paragraphs are let off by the audit" {
  source = "// aaaa bbbb cccc dddd\n//\n// a    b\n//\n// It fits.\n"
  expect refilled_places(run(source, :c, Page { width: 20 }).findings)
    == [audit.Place { start: 0, end: 22 }]
}

test "what can't be improved is left as it is" {
  expect is_untouched("// https://example.com/a/very/long/address\n")
  expect is_untouched("                    // aaaa bbbb cccc dddd\n")
  expect is_untouched("int a;  // aaaa bbbb cccc dddd eeee ffff\n")
}

test "comments that Go compiles or compares are untouched" {
  text = "These words read just like any other prose"
  expect is_untouched("// {text}\n/* {text} */\nimport \"C\"\n", language: :go)
  expect is_untouched("\t// Output:\n\t// {text}\n}\n", language: :go)
  expect not is_untouched("// {text}\n\n/* int a; */\nimport \"C\"\n", language: :go)
}

expect run("f() // a\n// Output:\n}", :go, Page {}).findings.map(finding => finding.stretch.reason)
  == [:beside_code, :directive]

test "a line that's for a tool is untouched, and no new one is made" {
  expect is_untouched("#!/usr/bin/env python with some words after it\n", language: :python)
  expect is_untouched("//go:generate and some words that come after it\n", language: :go)
  expect rewrapped("// aaaa bbbb NOLINT cc", 16) == "// aaaa\n// bbbb NOLINT\n// cc"
  expect rewrapped("//The aaaa and bbbb tool:off and cccc.", 21).contains("bbbb tool:off")
}

test "a marker that a no-break space ties to the next word doesn't begin a line either" {
  (marker, space) = (each("–", "-", "3.", "(a)"), each("\u{a0}", "\u{202f}"))
  expect rewrapped("// Here is one that goes on {marker}{space}as it must for some time.", 34)
      .lines()
      .map(line => line.starts_with("// {marker}"))
    == [false, false]
}

test "a refill never exposes a sample to the next run" {
  // If the second line were longer, its sentence would seem to go on into the code.
  source = """
    // The function then goes on and compares the whole of each of the two long
    // strings with one another by calling
    // traits::compare(substring.data(), str.data(), rlen, a[0], b[0],
    """
  expect run(source, :c, Page { width: 62 }).findings.map(finding => finding.outcome)
    == [:unsettling, :keeps_shape]
}

test "a stretch that fits, or that's a table, a drawing or code, stays as it is in any comment" (
  pieces: List<Piece>,
  style: Style,
  width: Columns,
) {
  frame = frame_of(style, :c)
  source = frame.around(text_of(pieces))
  page = Page { width, breaks_sentences: each(false, true) }
  text = checked_rewrap(source, frame, :c, page)

  var rest = text[..]
  for finding in run(source, :c, page).findings {
    old_lines = finding.stretch.lines.map(line => line.whole())
    is_too_long = old_lines.any(line => page.excess(line) > 0)
    if not is_too_long or finding.stretch.reason.kind is :table | :drawing | :code {
      rest = try rest.cut_text("\n" + old_lines.join("\n")).1
    }
  }
}

test "no file is damaged, in any language" (scraps: List<Scrap>, language: Language) {
  source = scraps.map(scrap => scrap.text).join("")
  text = rewrapped(source, 24, language) catch scanner.Unclosed(_) { return }
  expect rewrapped(text, 24, language) == text
}

test "code after a lone carriage return doesn't become comment" {
  expect is_untouched("# Some words that go on past the margin.\rimport os\r", language: :python)
  stray = each("\u{c}", "\u{85}", "\u{2028}", "\u{2029}")
  expect is_untouched(
    "// Some words that go on past the margin.{stray}start",
    language: :javascript,
  )
}

test "a comment that code follows on its line is untouched" {
  expect is_untouched("/* Some words that go on past the margin. */ start();")
}

test "a comment on a continued line of code is untouched" {
  expect is_untouched(
    "cat <<END \\\n# Some words that go on past the margin.\nEND\n",
    language: :shell,
  )
}

expect is_untouched("\u{feff}\u{feff}/* Some words that go on past the margin. */")

test "a `#!` line may have a space after its marker" {
  source = "#! /usr/bin/env nix-shell\n#! nix-shell -i bash -p curl jq git gnused coreutils which\n"
  expect is_untouched(source, 50, :shell)
}

test "a comment that holds live code is untouched" {
  expect is_untouched("/*!50100 PARTITION BY KEY PARTITIONS FOUR */", language: :sql)
  expect is_untouched(`// Some words that go on past the margin. \u000a int a`, language: :java)
}

test "a block comment that a backslash makes part of a line comment is untouched" {
  expect is_untouched("// C:\\\n/* Some words that go on past the margin. */\n")
}

test "a type checker's directive isn't joined to the prose above it" {
  directive = "\n# pyre-fixme[7]: Expected a list of the names here\n"
  above = "# These are some plain words of the usual sort that go on to the"
  expect rewrapped(above + directive, 50, :python).ends_with(directive)
}

test "SQL is refilled though a dialect that couldn't read the old file can read the new one" {
  source = "select '\\'';\n-- It's one that goes on past the margin of Ann's page.\n"
  expect rewrapped(source, 36, :sql)
    == "select '\\'';\n-- It's one that goes on past\n-- the margin of Ann's page.\n"
}
