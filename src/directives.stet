// Recognizes the lines that a compiler, a linter or another tool reads.
import ./blocks { Line }
import ./markers
import ./wording

pub fn is_directive(line: Line) -> Bool {
  text = line.text
  word = wording.first_word(text)
  is_compact_directive =
    word is "export" | "line" | "sys" | "sysnb" or (word.has(':') and not word.ends_with(":"))
  markers.starts_directive(text)
    or line.prefix.trim_end().ends_with("#!")
    or (line.touches_marker() and is_compact_directive)
    or is_one_line_command(word)
    or text.starts_with("type: ")
    or text.starts_with("<reference ")
    or text.ends_with("DO NOT EDIT.")
    or (word.starts_with("[") and word.ends_with("]:"))
}

// Doxygen reads these up to the end of their line.
fn is_one_line_command(word: Str) -> Bool {
  name = word.strip_prefix("@") else word.strip_prefix("\\") else return false
  name is "section" | "subsection" | "page" | "defgroup" | "addtogroup" | "name" | "fn" | "par"
}
