// Draws comments in every language and style, for the tests in this folder. They wrote the margins,
// so they can read a comment back without any of the program's code.
import ../languages { Language }
import ../page { Page, Width }
import ../rewrap

pub const list_markers: List<Text> = """
  - * + • ◦ ‣ · – — -# 1. 1999. 42) 3.) (3) [3] 1.2. 1.2) 2a. b. B) (b) [x] iv. (iv) XII)
  ▪ ● ○ ◆ ► ⁃ − α) б. (É) (xl) LII. o
  """.words()
  .map(word => Text(word))

pub type MarkerIndex = Int where 0 <= it < list_markers.size

// What each part of the classifier reacts to, among enough plain words to need refilling.
pub table Token | text: Str {
  words         | "some plain words of the usual sort"
  more          | "Here is another run with a few more"
  short         | "it"
  stop          | "end."
  sentence      | "end. Then"
  colon         | "thus:"
  label         | "Note:"
  wide          | "言葉 été"
  url           | "https://example.com/a/rather/long/address"
  dash          | "-"
  star          | "*"
  number        | "1."
  next          | "2."
  small_o       | "o"
  greater       | ">"
  tag           | "@param"
  example       | "@example"
  term          | "size:"
  slashes       | "//"
  path          | "/usr"
  call          | "f(x);"
  backslash     | `a\`
  cells         | "a    b"
  bar           | "|"
  rule          | "-----"
  fence         | "```"
  tildes        | "~~~~"
  break_tag     | "<br />"
  gap           | " "
  tab           | "\t"
  new_line      | "\n"
  hanging       | "\n  "
  indented      | "\n    "
  blank         | "\n\n"
}

// A token, perhaps after some plain words.
pub data Piece { is_padded: Bool, token: Token }

fn Piece.text(self) -> Text {
  if @is_padded { "{Token.words.text} {@token.text}" } else { Text(@token.text) }
}

pub fn text_of(pieces: [Piece]) -> Text { joined(pieces.map(piece => piece.text())) }

// The same, where any list marker may come before each piece.
pub fn text_with_markers(pieces: [(MarkerIndex?, Piece)]) -> Text {
  joined(pieces.map(((marker, piece)) => if marker is some(index) {
    "{list_markers[index]} {piece.text()}"
  } else {
    piece.text()
  }))
}

fn joined(texts: [Text]) -> Text { texts.join(" ").replace(" \n", "\n").replace("\n ", "\n") }

pub table Inset | text: Str {
  flush         | ""
  hanging       | "  "
  indented      | "    "
  quoted        | "> "
  nested        | "> > "
  doubled       | ">> "
}

pub type Style = spaced | tight | repeated | starred | compact | bare

// How a comment is laid out. `mark` is the character that its margin is drawn with.
pub data Frame { opener: Text, margin: Text, closer: Text, mark: Text }

// A language that lacks the style gets one that it has.
pub fn frame_of(style: Style, language: Language) -> Frame {
  syntax = language.syntax()
  marker = syntax.line_marker
  if marker.is_empty() or (style is :starred | :compact | :bare and syntax.block_open == "/*") {
    return match style {
      :compact => Frame { opener: "/** ", margin: " * ", closer: " */", mark: "*" }
      :bare => Frame { opener: "/* ", margin: "   ", closer: " */", mark: "*" }
      else => Frame { opener: "/*\n * ", margin: " * ", closer: "\n */", mark: "*" }
    }
  }

  margin = match style {
    :tight => marker
    :repeated => "\t{marker}{marker[..1]} "
    else => "{marker} "
  }

  Frame { opener: margin, margin, closer: "", mark: marker[..1] }
}

const code_above = "above  the  comment\n"
const code_below = "\nbelow  the  comment\n"

// Returns a file that has this text as its comment.
pub fn Frame.around(self, text: Str, is_quoted: Bool = false) -> Text {
  body = set_in(if is_quoted { "> " } else { "" }, text)
  "{code_above}{@opener}{body.replace("\n", "\n{@margin}")}{@closer}{code_below}"
}

// Puts the inset, such as "> ", before each line of the text.
pub fn set_in(inset: Str, text: Str) -> Text { inset + text.replace("\n", "\n{inset}") }

// A word of a comment, and the number of ">" marks that its line starts with.
pub data Word { text: Text, depth: Int, begins_line: Bool }

// Returns none unless the code around the comment is intact, and each line has a margin.
pub fn Frame.words_in(self, source: Str) -> List<Word>? {
  whole = source.replace("\r\n", "\n")
  comment = try (try whole.strip_prefix(code_above)).strip_suffix(code_below)
  is_block = not @closer.is_empty()
  inside = if is_block { try (try comment.strip_prefix("/")).strip_suffix("*/") } else { comment }

  var words = List<Word>()
  for line in inside.lines() {
    var rest = line.trim_start(), depth = 0, begins_line = true
    if not is_block and not rest.starts_with(@margin.trim()) { return none }
    while rest.strip_prefix(@mark) is some(after) { rest = after }
    for text in rest.words() {
      if begins_line and text is ">" | ">>" {
        depth += text.size
      } else {
        words.push(Word { text, depth, begins_line })
        begins_line = false
      }
    }
  }

  words
}

// Rewraps the file, and checks it word by word. Returns the new one.
pub fn checked_rewrap(source: Str, frame: Frame, language: Language, page: Page) -> Text {
  text = rewrap.run(source, language, page).text
  old_words = frame.words_in(source) else panic("the test wrote this comment")
  new_words = frame.words_in(text) else panic("the code or a margin was changed: {text}")
  expect new_words.map(word => (word.text, word.depth))
    == old_words.map(word => (word.text, word.depth))

  for at, word in new_words {
    if word.begins_line and list_markers.has(word.text) { expect old_words[at].begins_line }
  }

  expect rewrap.run(text, language, page).text == text
  text
}

pub type Columns = Int where 10 <= it <= 90

pub const too_long = "This one goes on for too long,"
pub const its_end = "so it is filled once more."

// Puts the prose in place of each PROSE. What comes before that on its line is the prose's margin.
pub fn with_prose(outline: Str, prose: Str) -> Text {
  ending = if outline.has('\r') { "\r\n" } else { "\n" }
  outline.split('\n')
    .map(line => line.replace("PROSE", prose.replace("\n", ending + line.cut_text("PROSE").0)))
    .join("\n")
}

// Checks that just the paragraphs that PROSE stands for are refilled.
pub fn check_refills(outline: Str, language: Language, width: Width = 44) {
  source = with_prose(outline, "{too_long} {its_end}")
  expect rewrap.run(source, language, Page { width }).text
    == with_prose(outline, "{too_long}\n{its_end}")
}

// Scraps of any language, which needn't make a valid file.
pub table Scrap   | text: Str {
  quote           | `"`
  apostrophe      | "'"
  backtick        | "`"
  backslash       | `\`
  open            | "/*"
  close           | "*/"
  slashes         | "//"
  slash           | "/"
  star            | "*"
  hash            | "#"
  dashes          | "--"
  dollar          | "$"
  brace           | "\{"
  end_brace       | "}"
  bracket         | "("
  end_bracket     | ")"
  raw             | "R"
  small_raw       | "r"
  at              | "@"
  shift           | "<<"
  bar             | ": |"
  space           | " "
  line_feed       | "\n"
  carriage_return | "\r"
  form_feed       | "\u{c}"
  accent          | "é"
  order_mark      | "\u{feff}"
  words           | " some words that go on past the margin "
}

// What has to keep its shape.
pub table Shape | text: Str {
  columns       | "code  meaning\n404   nothing at all was found at the address\n503   down"
  tabbed        | "code\tmeaning\n404\tnothing at all was found at the address"
  bars          | "| code | what it means to the one who asked |\n| 404 | gone |"
  drawing       | "+--------+      +--------+      +--------+\n| reader | ---> | filter | ---> | writer |"
  indented      | "    these words are indented as a sample is,  \n    so they stay"
  fenced        | "```\nthese words are between fences, so they stay\n\nas they are\n```"
  statement     | "total = count(first, second) + count(third, fourth);"
  link          | "[the design notes]: https://example.com/a/rather/long/address"
}

// Returns a comment's text in which PROSE follows each shape.
pub fn with_shapes(shapes: [Shape]) -> Text {
  "Intro.\n\n{shapes.map(shape => "{shape.text}\n\nPROSE\n\n").join("")}End."
}
