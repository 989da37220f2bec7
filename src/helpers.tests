// Short ways for the tests to run the program's stages on a file.
import ./blocks { Block }
import ./classify
import ./languages { Language }
import ./page { Page, Width }
import ./preview
import ./reasons { Reason }
import ./rewrap
import ./scanner

pub fn rewrapped(source: Str, width: Width = 30, language: Language = :c) -> Text {
  rewrap.run(source, language, Page { width }).text
}

pub fn is_untouched(source: Str, width: Width = 30, language: Language = :c) -> Bool {
  rewrapped(source, width, language) == source
}

pub fn explained(
  source: Str,
  name: Str = "a.c",
  language: Language = :c,
  width: Width = 24,
) -> Text {
  preview.explain(name, source, rewrap.run(source, language, Page { width }).findings)
}

// Returns the text of each comment.
pub fn found(language: Language, source: Str) -> List<Text> {
  scanner.find_comments(source, language.syntax())
    .map(comment => Text(source[comment.start..comment.end]))
}

pub fn blocks_of(source: Str) -> List<Block> {
  syntax = Language.c.syntax()
  blocks.group(source, scanner.find_comments(source, syntax), syntax)
}

// A line for `judged`.
pub const long = "This line is long enough to have been ended by the margin"

// Returns the reason and the number of lines of each stretch in a comment with these lines.
pub fn judged(texts: [Str]) -> List<(Reason, Int)> {
  source = texts.map(text => "// {text}\n").join("")
  classify.stretches(blocks_of(source)[0]).map(stretch => (stretch.reason, Int(stretch.lines.size)))
}
