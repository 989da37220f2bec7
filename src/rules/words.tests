// In any comment, the words stay the same and in order, no break makes a list marker of one, and a
// second run changes nothing.
import ../helpers { rewrapped }
import ../languages { Language }
import ../page { Page }
import ../rewrap
import ../scanner
import ./drawn {
  Columns, Inset, MarkerIndex, Piece, Scrap, Style, checked_rewrap, frame_of, list_markers, set_in,
  text_of, text_with_markers,
}

// Lines that start alike.
data Run { inset: Inset, lines: List<List<(MarkerIndex?, Piece)>> }

test "each word keeps its place and its quotation marks, and none becomes a list marker" (
  runs: List<Run>,
  style: Style,
  language: Language,
  width: Columns,
  is_crlf: Bool,
) {
  frame = frame_of(style, language)
  texts =
    runs.flat_map(run => run.lines.map(line => set_in(run.inset.text, text_with_markers(line))))
  source = frame.around(texts.join("\n")).replace("\n", if is_crlf { "\r\n" } else { "\n" })
  page = Page { width, breaks_sentences: each(false, true) }
  text = checked_rewrap(source, frame, language, page)
  expect text.count("\r\n") == if is_crlf { text.count("\n") } else { 0 }
}

test "a stretch that fits, or that's a table, a drawing or code, stays as it is in any comment" (
  pieces: List<Piece>,
  style: Style,
  width: Columns,
) {
  frame = frame_of(style, :c)
  source = frame.around(text_of(pieces))
  page = Page { width, breaks_sentences: each(false, true) }
  text = checked_rewrap(source, frame, :c, page)

  var rest = text[..]
  for finding in rewrap.run(source, :c, page).findings {
    old_lines = finding.stretch.lines.map(line => line.whole())
    is_too_long = old_lines.any(line => page.excess(line) > 0)
    if not is_too_long or finding.stretch.reason.kind is :table | :drawing | :code {
      rest = try rest.cut_text("\n" + old_lines.join("\n")).1
    }
  }
}

test "no file is damaged, in any language" (scraps: List<Scrap>, language: Language) {
  source = scraps.map(scrap => scrap.text).join("")
  text = rewrapped(source, 24, language) catch scanner.Unclosed(_) { return }
  expect rewrapped(text, 24, language) == text
}

test "no marker begins a line, wherever it comes in a paragraph" (
  style: Style,
  language: Language,
) {
  frame = frame_of(style, language)
  for marker in list_markers {
    for position in 3..=9 {
      var words = "Here is one that goes on for too long and is filled.".words().list()
      words.insert(position, marker)
      source = frame.around(words.join(" "))
      expect checked_rewrap(source, frame, language, Page { width: 28 }) != source
    }
  }
}

test "no marker begins a line, though it begins a sentence" (style: Style, language: Language) {
  frame = frame_of(style, language)
  for marker in list_markers {
    source = frame.around("Here is one that ends. {marker} And this is the next one.")
    page = Page { width: 44, breaks_sentences: true }
    expect checked_rewrap(source, frame, language, page) != source
  }
}

test "a marker that a no-break space ties to the next word doesn't begin a line either" {
  (marker, space) = (each("–", "-", "3.", "(a)"), each("\u{a0}", "\u{202f}"))
  expect rewrapped("// Here is one that goes on {marker}{space}as it must for some time.", 34)
      .lines()
      .map(line => line.starts_with("// {marker}"))
    == [false, false]
}

test "no break makes a line go on into the next, or opens a sample" {
  word = each(`aaaa\`, "<pre>")
  expect rewrapped("// The aaaa {word} bbbb and cccc.", 20).contains("{word} bbbb")
}
