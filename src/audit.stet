// Reads a rewrapped file afresh, to check that only the layout of its comments has changed.
import ./blocks { Line }
import ./classify
import ./languages { Language }
import ./scanner

// `fixed` is exact text, such as code or the marker that opens a comment.
type Part = fixed(Text) | word(Text)

pub fn is_faithful(before: Str, after: Str, language: Language) -> Bool {
  if before == after { return true }
  (parts(before, language) == parts(after, language)) catch _ { false }
}

// Returns all of the file but the spaces, line breaks and margins between its comments' words.
fn parts(source: Str, language: Language) -> List<Part> {
  var found = List<Part>(), at: Size = 0
  for block in blocks.group(source, scanner.find_comments(source, language.syntax())) {
    if block.setting is not :own_lines { continue }

    (first, last) = (block.lines[0], block.lines[block.lines.size - 1])
    found.push(:fixed(source[at..first.start + first.prefix.size]))
    for line in block.lines {
      for word in unquoted(line).words() { found.push(:word(word)) }
    }

    at = last.end() - last.suffix.size
  }

  found.push(:fixed(source[at..]))
  found
}

fn unquoted(line: Line) -> Str { line.text[(classify.quote_marks(line.text) else "").size..] }
