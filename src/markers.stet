// The words that mean something special at the start of a comment's line.
import unicode

const roman_digits = ascii_set("ivxlIVXL")

// How a Roman numeral is tidied once an "i" has been added to it, in this order.
const roman_carries: List<(Text, Text)> = [
  ("iiii", "iv"),
  ("viv", "ix"),
  ("ivi", "v"),
  ("ixi", "x"),
  ("xxxx", "xl"),
  ("xlx", "l"),
]

const directive_starts: List<Text> = """
  +build go: eslint @ts- prettier-ignore biome-ignore NOLINT nolint noqa pylint: mypy: flake8: ruff:
  pyright: fmt: isort: shellcheck clang-format swiftlint: lint: SPDX- -*- vim: yamllint
  yaml-language-server: sourceMappingURL= istanbul c8 pyre- pragma: nosec noinspection
  """.words()
  .map(word => Text(word))

pub fn is_bullet(word: Str) -> Bool {
  word is "-" | "*" | "+" | "•" | "◦" | "‣" | "·" | "–" | "—" | "-#"
    or word is "▪" | "●" | "○" | "◆" | "►" | "⁃" | "−"
}

// Returns what a numbered marker counts with: "2" for "2.", "b" for "(b)" and "3" for "[3]".
pub fn ordinal(word: Str) -> Str? {
  count = if word.strip_prefix("(") is some(rest) {
    try rest.strip_suffix(")")
  } else if word.strip_prefix("[") is some(rest) {
    try rest.strip_suffix("]")
  } else {
    try (word.strip_suffix(".)") else word.strip_suffix(")") else word.strip_suffix("."))
  }

  if is_count(count) { count } else { none }
}

// Such as 12, 1.2, 2a, b, β or iv.
fn is_count(text: Str) -> Bool {
  claim result == looks_like_count(text)

  [first, ..] = text.bytes else return false
  if first.is_digit() {
    return text.bytes[..text.size - 1].all(byte => byte.is_digit() or byte == '.')
      and text.bytes.last() is some(last)
      and (last.is_digit() or last.is_letter())
  }

  is_letter = if text.size == 1 { first.is_letter() } else { text.size == 2 and first >= 0xc3 }
  is_letter or text.bytes.all(byte => roman_digits.has(byte))
}

// Returns the markers that could come next in a list, such as "(j)" and "(ii)" after "(i)".
pub fn successors(word: Str) -> List<Text> {
  count = ordinal(word) else return []
  next_counts(count).map(next => word.replace(count, next))
}

fn next_counts(count: Str) -> List<Text> {
  last = count.char_list().last() else panic("a count isn't empty")
  if last.is_digit() {
    (outer, inner) = count.cut_last('.')
    return if inner is none {
      [next_number(count)]
    } else {
      [next_number(count), "{next_number(outer)}.1"]
    }
  }

  // An alphabet may skip a character, as Greek does its final sigma.
  stem = count[..count.size - last.utf8_size()]
  steps: List<u32> = if last.utf8_size() == 1 { [1] } else { [1, 2] }
  var counts = steps.filter_map(step => Char.of(u32(last) + step)).map(next => "{stem}{next}")
  is_upper = unicode.is_upper(last)
  if count[0].is_digit() {
    counts.push(next_number(stem) + if is_upper { "A" } else { "a" })
  } else if count.bytes.all(byte => roman_digits.has(byte)) {
    var roman = count.lower_ascii() + "i"
    for (untidy, tidy) in roman_carries { roman = roman.replace(untidy, tidy) }
    counts.push(if is_upper { roman.upper_ascii() } else { roman })
  }

  counts
}

// Adds one to the digits that the text ends with, and keeps any zeros before them.
fn next_number(text: Str) -> Text {
  stem = text.trim_end_chars("9")
  zeros = "0".repeat(text.size - stem.size)
  digit = stem.bytes.last()?.to_digit(10) else return "{stem}1{zeros}"
  "{stem[..stem.size - 1]}{digit + 1}{zeros}"
}

// Whether it's one wherever it starts a line. For "o", that depends on the other lines.
pub fn is_list_marker(word: Str) -> Bool {
  claim result == (looks_like_marker(word) and word != "o")

  is_bullet(word) or ordinal(word) is not none
}

fn may_be_marker(word: Str) -> Bool { word == "o" or is_list_marker(word) }

// Such as "Note:" or "TODO(ann):".
pub fn is_label(word: Str) -> Bool { word.size > 1 and word.ends_with(":") }

// Whether the text starts as an instruction to a compiler, a linter or an editor does.
pub fn starts_directive(text: Str) -> Bool {
  directive_starts.any(start => text.starts_with(start))
}

pub fn is_alphanumeric(c: Char) -> Bool { c.is_digit() or unicode.is_letter(c) }

// What a reader takes for a list marker: a bullet, or a count that's written as in "1.", "1)",
// "1.)", "(1)" or "[1]". This is apart from the code above, so as to check it.
pub spec fn looks_like_marker(word: [u8]) -> Bool {
  word is "-" | "*" | "+" | "•" | "◦" | "‣" | "·" | "–" | "—" | "-#"
    or word is "▪" | "●" | "○" | "◆" | "►" | "⁃" | "−" | "o"
    or has_count_between(word, "", ".")
    or has_count_between(word, "", ")")
    or has_count_between(word, "", ".)")
    or has_count_between(word, "(", ")")
    or has_count_between(word, "[", "]")
}

spec fn has_count_between(word: [u8], open: [u8], close: [u8]) -> Bool {
  word.size > open.size + close.size
    and word.starts_with(open)
    and word.ends_with(close)
    and looks_like_count(word[open.size..word.size - close.size])
}

// A letter, a Roman numeral, or a number such as 12, 1.2 or 2a. The characters of two bytes from
// "À" on are the accented, Greek, Cyrillic, Armenian, Hebrew and Arabic ones.
spec fn looks_like_count(text: [u8]) -> Bool {
  last = text.last() else return false
  (text.size == 1 and last is 'a'..='z' | 'A'..='Z')
    or (text.size == 2 and text[0] >= 0xc3)
    or (every byte in text { byte is 'i' | 'v' | 'x' | 'l' | 'I' | 'V' | 'X' | 'L' })
    or (text[0] is '0'..='9'
      and last is '0'..='9' | 'a'..='z' | 'A'..='Z'
      and every at in 0..text.size - 1 { text[at] is '0'..='9' | '.' })
}

// Whether a reader, a documentation tool and this program would all still take the word for part of
// a sentence, if a new line began with it.
pub fn may_begin_line(word: Str) -> Bool {
  claim if looks_like_marker(word) { not result }

  if may_be_marker(word) or is_label(word) or starts_directive(word) { return false }

  // A no-break space looks like any other, so what comes before it reads as a word of its own.
  if not word.bytes.is_ascii()
      and unicode.words(word).first() is some(first)
      and may_be_marker(first) {
    return false
  }

  // These begin quotations, headings, table rows, tags and fences.
  if word.get(0) is '>' | '#' | '|' | '@' | '\\' | ':' | '<' | '*' | '~' { return false }
  not word.starts_with("```") and word.char_list().any(c => is_alphanumeric(c))
}

// In C, a backslash at the end of a comment would turn the next line into part of it. A
// "<pre>" there would turn it into a sample.
pub fn may_end_line(word: Str) -> Bool { not word.ends_with("\\") and not word.ends_with("<pre>") }
