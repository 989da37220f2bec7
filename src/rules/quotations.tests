// A quotation is judged without its marks, and each of its new lines gets them.
import ../helpers { is_untouched, judged, long, rewrapped }
import ../languages { Language }
import ../page { Page }
import ../rewrap
import ./drawn { Columns, Style, Token, frame_of }

test "a quotation is divided like any other text" {
  expect judged([long, "> {long}", "> goes on.", ">", "> - item", "> > deeper"])
    == [(:sentences, 1), (:quoted, 2), (:item, 1), (:quoted, 1)]
}

expect judged(["> {long}", "> -- Ann"]) == [(:quoted, 1), (:quoted, 1)]

expect judged([long, each(">65K", ">= 2", ">-1") + " values are in it."]) == [(:sentences, 2)]

test "each line of a quotation gets its marks" {
  expect rewrapped("// > > aaaa bbbb cccc dddd", 20) == "// > > aaaa bbbb\n// > > cccc dddd"
  expect rewrapped("// > - aaaa bbbb cccc dddd", 20) == "// > - aaaa bbbb\n// >   cccc dddd"
}

test "a quotation with no space after its marks is untouched" {
  expect is_untouched("// >These are some plain words of the usual sort that\n// >go on.\n")
}

table Mark | text: Str {
  tight    | ">"
  spaced   | "> "
}

test "each line of a quotation has all its marks, however they're spaced" (
  more_marks: List<Mark>,
  is_item: Bool,
  style: Style,
  language: Language,
  width: Columns,
) {
  marks = more_marks.map(mark => mark.text).join("") + each(Mark.all).text
  line = "{marks}{Token.more.text} and {Token.words.text}"
  source =
    frame_of(style, language).around(if is_item { "- {line}\n  {line}" } else { "{line}\n{line}" })
  for new_line in rewrap.run(source, language, Page { width }).text.lines() {
    margin = new_line[..new_line.bytes.find_where(byte => byte.is_letter()) else 0]
    expect source.lines().has(new_line) or margin.ends_with(marks)
  }
}
