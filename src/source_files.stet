// A file to be rewrapped, with the blocks of comment that were found in it.
import ./blocks { Block }
import ./continued_fences
import ./languages { Language, Syntax }
import ./places { are_in_order }
import ./scanner
import ./tool_inputs

pub type SourceFile {
  pub readonly source: Str,
  pub readonly language: Language,
  pub readonly syntax: Syntax,
  pub readonly blocks: List<Block>,
  top_size: Size,
}
  claim are_in_order(blocks.runs_of(@blocks), @source, @source.size)

pub fn SourceFile.new(source: Str, language: Language) -> SourceFile {
  SourceFile {
    source,
    language,
    syntax: language.syntax(),
    blocks: blocks_in(source, language),
    top_size: top_of(source).size,
  }
}

pub fn blocks_in(source: Str, language: Language) -> List<Block> {
  claim if succeeds { are_in_order(blocks.runs_of(result), source, source.size) }

  syntax = language.syntax()
  comments = scanner.find_comments(source, syntax)
  var found = blocks.group(source, comments, syntax)
  continued_fences.set_apart(source, comments, edit found)
  tool_inputs.set_apart(source, language, edit found)
  found
}

// The first two lines, where a comment may say how the file is to be read.
pub fn top_of(source: Str) -> Str {
  rest = source.cut('\n').1 else return source
  source[..source.size - rest.size + rest.find_or_end('\n')]
}

pub fn SourceFile.is_at_top(self, block: Block) -> Bool { block.start() <= @top_size }
