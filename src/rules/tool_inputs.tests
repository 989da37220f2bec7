// What a compiler or another tool reads is untouched, and so is a comment that code may be part of.
import server/scenarios { CommandResult, run_command, write_file }
import ../helpers { is_untouched, judged, long, rewrapped }
import ../languages { Language }
import ../main { with_tool }
import ../page { Page }
import ../rewrap
import ./drawn { Columns, MarkerIndex, Piece, Token, text_with_markers }

test "a directive keeps its own line" {
  directive = each(
    "eslint-disable-next-line {long}",
    "go:generate {long}",
    "@section {long}",
    "[1]: https://a.example",
  )
  expect judged([long, directive, long]) == [(:sentences, 1), (:directive, 1), (:sentences, 1)]
}

test "a line that's for a tool is untouched, and no new one is made" {
  expect is_untouched("#!/usr/bin/env python with some words after it\n", language: :python)
  expect is_untouched("//go:generate and some words that come after it\n", language: :go)
  expect rewrapped("// aaaa bbbb NOLINT cc", 16) == "// aaaa\n// bbbb NOLINT\n// cc"
  expect rewrapped("//The aaaa and bbbb tool:off and cccc.", 21).contains("bbbb tool:off")
}

test "a type checker's directive isn't joined to the prose above it" {
  directive = "\n# pyre-fixme[7]: Expected a list of the names here\n"
  above = "# These are some plain words of the usual sort that go on to the"
  expect rewrapped(above + directive, 50, :python).ends_with(directive)
}

test "a `#!` line may have a space after its marker" {
  source = "#! /usr/bin/env nix-shell\n#! nix-shell -i bash -p curl jq git gnused coreutils which\n"
  expect is_untouched(source, 50, :shell)
}

test "comments that Go compiles or compares are untouched" {
  text = "These words read just like any other prose"
  expect is_untouched("// {text}\n/* {text} */\nimport \"C\"\n", language: :go)
  expect is_untouched("\t// Output:\n\t// {text}\n}\n", language: :go)
  expect not is_untouched("// {text}\n\n/* int a; */\nimport \"C\"\n", language: :go)
}

expect rewrap.run("f() // a\n// Output:\n}", :go, Page {}).findings
    .map(finding => finding.stretch.reason)
  == [:beside_code, :directive]

test "a check passes over what tools read and what's in strings, and lists the rest"
    with scenarios {
  c_go = """
    package c

    // It is a sentence that goes on past the width of the page.
    import "C"

    // It is a sentence that goes on past the width of the page.
    var a int

    """
  p_test_go = """
    package p

    func Example() \{
    \t// It is a sentence that goes on past the width of the page.
    \tf()
    \t// Output:
    \t// It is a sentence that goes on past the width of the page.
    }

    """
  hint_sql = """
    /*+ It is a sentence that goes on past the width of the page. */
    SELECT 1;
    /* It is a sentence that goes on past the width of the page. */

    """
  ci_yaml = """
    run: |
      # It is a sentence that goes on past the width of the page.
    # It is a sentence that goes on past the width of the page.
    name: a

    """
  view_jsx = """
    a = <p>
    // It is a sentence that goes on past the width of the page.
    </p>;
    b = `
    // It is a sentence that goes on past the width of the page.
    `;
    // It is a sentence that goes on past the width of the page.

    """
  with_tool(() => {
    write_file("c.go", c_go)
    write_file("p_test.go", p_test_go)
    write_file("hint.sql", hint_sql)
    write_file("ci.yaml", ci_yaml)
    write_file("view.jsx", view_jsx)
    expect run_command("--check -w 40 c.go p_test.go hint.sql ci.yaml view.jsx") == CommandResult {
      exit_code: 3,
      stdout: """
        c.go:6: would be refilled
        p_test.go:4: would be refilled
        hint.sql:3: would be refilled
        ci.yaml:3: would be refilled
        view.jsx:7: would be refilled

        """,
    }
  })
}

// What a tool reads, in each way that the tool lets it be written. TEXT stands for any words.
table Input      | language: Language | outline: Str {
  interpreter    | :shell             | "#!TEXT\n#!TEXT\n"
  spaced         | :python            | "#! TEXT\n#!\tTEXT\n"
  generator      | :go                | "//go:generate TEXT\n"
  pyre           | :python            | "# pyre-ignore TEXT\n"
  coverage       | :python            | "# pragma: TEXT\n"
  bandit         | :python            | "# nosec TEXT\n"
  inspection     | :java              | "// noinspection TEXT\n"
  preamble       | :go                | "// TEXT\n/* TEXT */\nimport \"C\"\n"
  in_group       | :go                | "import (\n\t// TEXT\n\t\"C\"\n)\n"
  over_group     | :go                | "// TEXT\nimport (\n\t\"C\"\n)\n"
  output         | :go                | "\t// Output:\n\t// TEXT\n}\n"
  mixed_output   | :go                | "\t// Output: TEXT\n\t//! TEXT\n\t// TEXT\n}\n"
  versioned      | :sql               | "/*!50100 TEXT */\n"
  hint           | :sql               | "/*+ TEXT\n    TEXT */\n"
  line_hint      | :sql               | "--+ TEXT\n"
  escaped_feed   | :java              | "// TEXT \\u000A TEXT\n"
  escaped_return | :java              | "// TEXT \\uu000d TEXT\n"
  continued      | :c                 | "// a \\\n/* TEXT */\n"
}

test "what a tool reads is untouched, whatever it says" (
  input: Input,
  pieces: List<(MarkerIndex?, Piece)>,
  width: Columns,
) {
  words = "{Token.more.text} {text_with_markers(pieces).replace("\n", " ")}".trim_end()
  source = input.outline.replace("TEXT", words)
  expect rewrap.run(source, input.language, Page { width }).text == source
}

test "a comment that code follows on its line is untouched" {
  expect is_untouched("/* Some words that go on past the margin. */ start();")
}

expect is_untouched("\u{feff}\u{feff}/* Some words that go on past the margin. */")

test "a comment on a continued line of code is untouched" {
  expect is_untouched(
    "cat <<END \\\n# Some words that go on past the margin.\nEND\n",
    language: :shell,
  )
}

test "a block comment that a backslash makes part of a line comment is untouched" {
  expect is_untouched("// C:\\\n/* Some words that go on past the margin. */\n")
}

test "code after a lone carriage return doesn't become comment" {
  expect is_untouched("# Some words that go on past the margin.\rimport os\r", language: :python)
  stray = each("\u{c}", "\u{85}", "\u{2028}", "\u{2029}")
  expect is_untouched(
    "// Some words that go on past the margin.{stray}start",
    language: :javascript,
  )
}

test "a comment that holds live code is untouched" {
  expect is_untouched("/*!50100 PARTITION BY KEY PARTITIONS FOUR */", language: :sql)
  expect is_untouched(`// Some words that go on past the margin. \u000a int a`, language: :java)
}
