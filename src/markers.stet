// The words that mean something special at the start of a comment's line.
import unicode

const roman_digits = ascii_set("ivxIVX")

const directive_starts: List<Text> = """
  +build go: eslint @ts- prettier-ignore biome-ignore NOLINT nolint noqa pylint: mypy: flake8: ruff:
  pyright: fmt: isort: shellcheck clang-format swiftlint: lint: SPDX- -*- vim: yamllint
  yaml-language-server: sourceMappingURL= istanbul c8
  """.words()
  .map(word => Text(word))

pub fn is_bullet(word: Str) -> Bool {
  word is "-" | "*" | "+" | "•" | "◦" | "‣" | "·" | "–" | "—" | "-#"
}

// Returns what a numbered marker counts with: "2" for "2.", "b" for "(b)" and "3" for "[3]".
pub fn ordinal(word: Str) -> Str? {
  count = if word.strip_prefix("(") is some(rest) {
    try rest.strip_suffix(")")
  } else if word.strip_prefix("[") is some(rest) {
    try rest.strip_suffix("]")
  } else {
    try (word.strip_suffix(".)") else word.strip_suffix(")") else word.strip_suffix("."))
  }

  if is_count(count) { count } else { none }
}

// Such as 12, 1.2, 2a, b or iv.
fn is_count(text: Str) -> Bool {
  [first, ..] = text.bytes else return false
  if first.is_digit() {
    return text.bytes[..text.size - 1].all(byte => byte.is_digit() or byte == '.')
      and text.bytes.last() is some(last)
      and (last.is_digit() or last.is_letter())
  }

  (text.size == 1 and first.is_letter()) or text.bytes.all(byte => roman_digits.has(byte))
}

pub fn is_list_marker(word: Str) -> Bool { is_bullet(word) or ordinal(word) is not none }

// Such as "Note:" or "TODO(ann):".
pub fn is_label(word: Str) -> Bool { word.size > 1 and word.ends_with(":") }

// Whether the text starts as an instruction to a compiler, a linter or an editor does.
pub fn starts_directive(text: Str) -> Bool {
  directive_starts.any(start => text.starts_with(start))
}

pub fn is_alphanumeric(c: Char) -> Bool { c.is_digit() or unicode.is_letter(c) }

// What any reader takes for a list marker: a common bullet, or a number or a letter followed by "."
// or ")". This is apart from the code above, which knows more of them, so as to check it.
pub spec fn looks_like_marker(word: Str) -> Bool {
  word is "-" | "*" | "+" | "•"
    or (word.size >= 2
      and word[word.size - 1] is '.' | ')'
      and ((every at in 0..word.size - 1 { word[at] is '0'..='9' })
        or (word.size == 2 and word[0] is 'a'..='z' | 'A'..='Z')))
}

// Whether a reader, a documentation tool and this program would all still take the word for part of
// a sentence, if a new line began with it.
pub fn may_begin_line(word: Str) -> Bool {
  claim if looks_like_marker(word) { not result }

  if is_list_marker(word) or is_label(word) or starts_directive(word) { return false }

  // These begin quotations, headings, table rows, tags and fences.
  if word.get(0) is '>' | '#' | '|' | '@' | '\\' | ':' | '<' | '*' | '~' { return false }
  not word.starts_with("```") and word.char_list().any(c => is_alphanumeric(c))
}

// In C, a backslash at the end of a comment would turn the next line into part of it. A
// "<pre>" there would turn it into a sample.
pub fn may_end_line(word: Str) -> Bool { not word.ends_with("\\") and not word.ends_with("<pre>") }
