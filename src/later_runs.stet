// Objects to the refills that would change what a later run does. A line is judged partly by its
// neighbors, so in a rare comment new breaks would expose a sample or a table, or hide some prose.
import ./blocks { Block }
import ./findings { Finding, Objection, apply, has_refills, propose }
import ./page { Page }
import ./rewrap { FailedAudit }
import ./scanner
import ./source_files { SourceFile }

const line_breaks = ascii_set("\r\n")

// Objects if the next run would refill more of the block.
pub fn objection(file: SourceFile, block: Block, proposed: [Finding], page: Page) -> Objection? {
  if not has_refills(proposed) { return none }
  text = apply(file.source[..block.end()], proposed, block.start())
  if has_refills(propose_again(file, block, text, page)) { :unsettling } else { none }
}

// Objects to making only the `chosen` of the refills that a `whole` run makes in the block, unless
// a later run would make just the rest.
pub fn objection_to_choice(
  file: SourceFile,
  block: Block,
  chosen: [Finding],
  whole: [Finding],
  page: Page,
) -> Objection? {
  refills = chosen.count(finding => finding.is_refilled())
  if refills == 0 or refills == whole.count(finding => finding.is_refilled()) { return none }

  // A refill copies its paragraph's line ending, so the block's last one is needed too.
  through_block = file.source[..file.source.skip(block.end(), line_breaks)]
  text = apply(through_block, chosen, block.start())
  later = apply(text, propose_again(file, block, text, page))
  if later != apply(through_block, whole, block.start()) { :unsettling } else { none }
}

// Returns what the next run would make of the block, if this were its new text.
fn propose_again(file: SourceFile, block: Block, text: Str, page: Page) -> List<Finding> {
  comments = scanner.find_comments(text, file.syntax) catch _ { fail FailedAudit {} }
  blocks.group(text, comments, file.syntax)
    .flat_map(each => propose(Block { ..each, tildes_below: block.tildes_below }, page))
}

// Objects to all of a file's `chosen` refills if they'd change what a later run makes of another
// block, as when a paragraph's first word becomes a fence.
pub fn objection_across_blocks(file: SourceFile, chosen: [Finding], page: Page) -> Objection? {
  if not has_refills(chosen) { return none }
  text = apply(file.source, chosen)
  later = SourceFile(text, file.language) catch _ { fail FailedAudit {} }

  // Rewrapping the whole file both ways is slow, and very seldom needed.
  if contexts_of(later) == contexts_of(file) { return none }
  if rewrapped_whole(later, page) != rewrapped_whole(file, page) { :unsettling } else { none }
}

fn rewrapped_whole(file: SourceFile, page: Page) -> Text {
  apply(file.source, rewrap.plan(file, page, none))
}

// What a block's plan depends on, besides its own lines. The gaps part it from its neighbors.
data Context {
  gap_above: Int,
  gap_below: Int,
  setting: blocks.Setting,
  tildes_below: Size,
  is_at_top: Bool,
}

fn contexts_of(file: SourceFile) -> List<Context> {
  List.filled_by(file.blocks.size, at => {
    block = file.blocks[at]
    Context {
      gap_above: block.start() - (file.blocks.get(at - 1)?.end() else 0),
      gap_below: (file.blocks.get(at + 1)?.start() else file.source.size) - block.end(),
      setting: block.setting,
      tildes_below: block.tildes_below,
      is_at_top: file.is_at_top(block),
    }
  })
}
