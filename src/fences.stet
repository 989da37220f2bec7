// Recognizes the lines of backticks or tildes that a sample is put between.
import ./blocks { Block }
import ./items

// Returns the fence that the line opens, perhaps after a bullet. More than three tildes are a rule.
pub fn opened_by(text: Str) -> Str? {
  claim if result is not none { text.size > 0 }

  lead = items.lead_of(text)
  rest = if lead.reason is :item { text[lead.size..] } else { text }
  fence = rest[..rest.skip(0, if rest.starts_with("`") { ascii_set("`") } else { ascii_set("~") })]
  is_fence = if fence.starts_with("`") { not rest[fence.size..].has('`') } else { fence.size == 3 }
  if fence.size >= 3 and is_fence { fence } else { none }
}

pub fn closes(text: Str, fence: Str) -> Bool {
  text.starts_with(fence) and text.bytes.all(byte => byte == text[0])
}

// A sample goes on past an empty line, another marker or one of Rust's attributes, though those end
// a block. This marks the blocks that start inside one.
pub fn mark_continued(source: Str, edit found: List<Block>) {
  claim blocks.runs_of(found) == blocks.runs_of(old found)

  var open: Text? = none
  for at in 0..found.size {
    if open is not none {
      gap = source[found[at - 1].end()..found[at].lines[0].start].trim()
      is_attribute = gap.starts_with("#") and gap.ends_with("]")
      if gap.is_empty() or is_attribute { found[at].setting = :fenced } else { open = none }
    }

    for line in found[at].lines {
      if open is some(fence) {
        if closes(line.text, fence) { open = none }
      } else {
        open = opened_by(line.text)
      }
    }
  }
}
