// Tries the rules of NOTES.md on drawn comments, in every language. These tests wrote the margins,
// so they can read a comment back without any of the program's code.
import ./languages { Language }
import ./page { Page }
import ./rewrap
import ./rules/drawn {
  Columns, Inset, MarkerIndex, Piece, Shape, Style, Token, check_refills, checked_rewrap, frame_of,
  its_end, list_markers, set_in, text_with_markers, too_long, with_prose, with_shapes,
}

// Lines that start alike.
data Run { inset: Inset, lines: List<List<(MarkerIndex?, Piece)>> }

test "each word keeps its place and its quotation marks, and none becomes a list marker" (
  runs: List<Run>,
  style: Style,
  language: Language,
  width: Columns,
  is_crlf: Bool,
) {
  frame = frame_of(style, language)
  texts =
    runs.flat_map(run => run.lines.map(line => set_in(run.inset.text, text_with_markers(line))))
  source = frame.around(texts.join("\n")).replace("\n", if is_crlf { "\r\n" } else { "\n" })
  page = Page { width, breaks_sentences: each(false, true) }
  text = checked_rewrap(source, frame, language, page)
  expect text.count("\r\n") == if is_crlf { text.count("\n") } else { 0 }
}

test "no marker begins a line, wherever it comes in a paragraph" (
  style: Style,
  language: Language,
) {
  frame = frame_of(style, language)
  for marker in list_markers {
    for position in 3..=9 {
      var words = "Here is one that goes on for too long and is filled.".words().list()
      words.insert(position, marker)
      source = frame.around(words.join(" "))
      expect checked_rewrap(source, frame, language, Page { width: 28 }) != source
    }
  }
}

test "no marker begins a line, though it begins a sentence" (style: Style, language: Language) {
  frame = frame_of(style, language)
  for marker in list_markers {
    source = frame.around("Here is one that ends. {marker} And this is the next one.")
    page = Page { width: 44, breaks_sentences: true }
    expect checked_rewrap(source, frame, language, page) != source
  }
}

// What a tool reads, in each way that the tool lets it be written. TEXT stands for any words.
table Input      | language: Language | outline: Str {
  interpreter    | :shell             | "#!TEXT\n#!TEXT\n"
  spaced         | :python            | "#! TEXT\n#!\tTEXT\n"
  generator      | :go                | "//go:generate TEXT\n"
  pyre           | :python            | "# pyre-ignore TEXT\n"
  coverage       | :python            | "# pragma: TEXT\n"
  bandit         | :python            | "# nosec TEXT\n"
  inspection     | :java              | "// noinspection TEXT\n"
  preamble       | :go                | "// TEXT\n/* TEXT */\nimport \"C\"\n"
  in_group       | :go                | "import (\n\t// TEXT\n\t\"C\"\n)\n"
  over_group     | :go                | "// TEXT\nimport (\n\t\"C\"\n)\n"
  output         | :go                | "\t// Output:\n\t// TEXT\n}\n"
  mixed_output   | :go                | "\t// Output: TEXT\n\t//! TEXT\n\t// TEXT\n}\n"
  versioned      | :sql               | "/*!50100 TEXT */\n"
  hint           | :sql               | "/*+ TEXT\n    TEXT */\n"
  line_hint      | :sql               | "--+ TEXT\n"
  escaped_feed   | :java              | "// TEXT \\u000A TEXT\n"
  escaped_return | :java              | "// TEXT \\uu000d TEXT\n"
  continued      | :c                 | "// a \\\n/* TEXT */\n"
}

test "what a tool reads is untouched, whatever it says" (
  input: Input,
  pieces: List<(MarkerIndex?, Piece)>,
  width: Columns,
) {
  words = "{Token.more.text} {text_with_markers(pieces).replace("\n", " ")}".trim_end()
  source = input.outline.replace("TEXT", words)
  expect rewrap.run(source, input.language, Page { width }).text == source
}
