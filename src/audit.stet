// Reads a rewrapped file afresh, to check that only the layout of its refilled paragraphs has
// changed. It finds margins and quotation marks with code of its own, so that a slip in the rest of
// the program doesn't blind it too. Only the scanner is shared.
import ./languages { Language, Syntax }
import ./scanner { Comment }

// The offsets of a paragraph in the old file.
pub data Place { start: Size, end: Size }

// What a word's line starts with. `marker` is a line comment's, with its indent, and `depth` counts
// the ">" marks.
data Margin { marker: Str = "", depth: Size = 0 }

// `is_joined` is whether just spaces, or one line break and a margin, part it from the word before.
data Word { start: Size, end: Size, margin: Margin, is_joined: Bool }

const blanks = ascii_set(" \t")
const white_space = ascii_set(" \t\n\r\u{c}")
const tab_width = 8

// `refilled` is in the file's order.
pub fn is_faithful(before: Str, after: Str, language: Language, refilled: [Place]) -> Bool {
  if before == after { return true }
  syntax = language.syntax()
  if syntax.dialects.is_empty() { return reads_alike(before, after, syntax, refilled) }

  // A dialect that can't read the old file has no say about the new one.
  dialects = syntax.dialects.filter(dialect => can_read(before, dialect))
  dialects.size > 0 and dialects.all(dialect => reads_alike(before, after, dialect, refilled))
}

fn can_read(source: Str, syntax: Syntax) -> Bool {
  _ = scanner.find_comments(source, syntax) catch _ { return false }
  true
}

fn reads_alike(before: Str, after: Str, syntax: Syntax, refilled: [Place]) -> Bool {
  old_words = words_in(before, syntax) catch _ { return false }
  new_words = words_in(after, syntax) catch _ { return false }
  if new_words.size != old_words.size { return false }

  var old_end: Size = 0, new_end: Size = 0, places = refilled
  for at, old_word in old_words {
    new_word = new_words[at]
    if before[old_word.start..old_word.end] != after[new_word.start..new_word.end] { return false }

    // Code and margins are among what's between the words.
    if before[old_end..old_word.start] != after[new_end..new_word.start] {
      while places.first() is some(past) and past.end < old_word.start { places = places[1..] }
      is_refilled = places.first() is some(place) and place.start < old_end
      is_joined = old_word.is_joined and new_word.is_joined
      if not (is_refilled and is_joined and old_word.margin == new_word.margin) { return false }
    }

    (old_end, new_end) = (old_word.end, new_word.end)
  }

  before[old_end..] == after[new_end..]
}

fn words_in(source: Str, syntax: Syntax) -> List<Word> {
  from source

  // `open_end` is the end of the last comment, if its text could go on in a line comment under it.
  var words = List<Word>(), open_end: Size? = none
  for comment in scanner.find_comments(source, syntax) {
    if comment.is_block() {
      read_block(source, comment, edit words)
      open_end = none
    } else {
      goes_on = open_end is some(end) and is_one_break(source[end..comment.start])
      start = comment.start + marker_size(source[comment.start..comment.end])
      marker = row_before(source, start)
      has_words = read_row(source[..comment.end], start, marker, goes_on, edit words)
      open_end = if has_words { comment.end } else { none }
    }
  }

  words
}

fn is_one_break(gap: Str) -> Bool { gap.count("\n") == 1 and gap.trim().is_empty() }

fn row_before(source: Str, at: Size) -> Str {
  source[..at].cut_last('\n').1 else source[..at].trim_prefix("\u{feff}")
}

// A marker may be repeated, as in "///", and flagged, as in "//!", "//!<" or "#:".
fn marker_size(comment: Str) -> Size {
  var rest = comment
  while rest.strip_prefix(comment[..1]) is some(after) { rest = after }
  rest = rest.trim_prefix("!")
  comment.size - rest.size + if rest.cut(' ').0 is "<" | ":" { 1 } else { 0 }
}

// Stars are a row's margin if they're no further right than the opener's, or are above the closer.
fn read_block(source: Str, comment: Comment, edit words: List<Word>) {
  inside = source[..comment.end - comment.closer_size]
  var start = inside.skip(comment.start + comment.opener_size, "*")
  if inside.get(start) is '!' | '-' { start += 1 }
  var end = start + inside[start..].cut('\n').0.size
  var has_words = read_row(inside[..end], start, "", false, edit words)
  if end == inside.size { return }

  opener_column = width_of(row_before(source, comment.start)) + 1
  before_closer = row_before(source, inside.size).trim_end_chars("*")
  closer_column = if before_closer.trim().is_empty() { width_of(before_closer) } else { -1 }
  while end < inside.size {
    start = inside.skip(end + 1, blanks)
    column = width_of(inside[end + 1..start])
    if column <= opener_column or column == closer_column { start = inside.skip(start, "*") }
    end = start + inside[start..].cut('\n').0.size
    has_words = read_row(inside[..end], start, "", has_words, edit words)
  }
}

fn width_of(indent: Str) -> Int {
  var column = 0
  for byte in indent.bytes {
    column += if byte == '\t' { tab_width - column % tab_width } else { 1 }
  }

  column
}

// Adds the words from `start` to the end of `text`, and returns whether there were any.
fn read_row(text: Str, start: Size, marker: Str, goes_on: Bool, edit words: List<Word>) -> Bool {
  from marker

  var margin = Margin { marker }, has_words = false, at = text.skip(start, white_space)
  while at < text.size {
    word = text[at..].cut_in(white_space).0
    if not has_words and word is ">" | ">>" {
      margin.depth += word.size
    } else {
      words.push(Word { start: at, end: at + word.size, margin, is_joined: has_words or goes_on })
      has_words = true
    }

    at = text.skip(at + word.size, white_space)
  }

  has_words
}
