// Keeps a refill from changing the encoding that Python finds at the top of a file.
import ./characters { blanks }
import ./findings { Finding, Objection, apply, has_refills, propose }
import ./later_runs
import ./page { Page }
import ./source_files { SourceFile, top_of }

const encoding_bytes =
  ascii_set_where(byte => byte is 'a'..='z' | 'A'..='Z' | '0'..='9' | '-' | '_' | '.')

// Returns why these refills of the block at `at` can't be made, if the encoding is at stake.
pub fn objection(file: SourceFile, at: Size, found: [Finding], page: Page) -> Objection? {
  if not is_read(file, at) or not has_refills(found) { return none }
  if is_changed(file, found) { return :changes_encoding }

  // Refilling the first block would push the second down, and so free it for the next run.
  if at == 0 and is_held_only_by_encoding(file, 1, page) { :unsettling } else { none }
}

// Whether there's such a block, and it starts where an encoding may be declared.
fn is_read(file: SourceFile, at: Size) -> Bool {
  file.syntax.declares_encoding and file.blocks.get(at) is some(block) and file.is_at_top(block)
}

fn is_changed(file: SourceFile, found: [Finding]) -> Bool {
  declared_in(apply(file.source, found)) != declared_in(file.source)
}

// Whether the block at `at` would be refilled but for the encoding.
fn is_held_only_by_encoding(file: SourceFile, at: Size, page: Page) -> Bool {
  if not is_read(file, at) { return false }
  block = file.blocks[at]
  proposed = propose(block, page)
  is_changed(file, proposed) and later_runs.objection(file, block, proposed, page) is none
}

// Any "coding:" or "coding=" there declares it, even in the middle of a sentence.
fn declared_in(source: Str) -> Str? {
  var rest = top_of(source)
  loop {
    rest = try rest.cut_text("coding").1
    if rest.get(0) is not ':' | '=' { continue }

    start = rest.skip(1, blanks)
    end = rest.skip(start, encoding_bytes)
    if end > start { return rest[start..end] }
  }
}
