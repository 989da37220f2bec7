// Follows fenced samples from one block of a file to the next.
import ./blocks { Block }
import ./fences { Fence }
import ./scanner { Comment }

// A sample goes on past an empty line, another marker or one of Rust's attributes, though those end
// a block. This sets apart the blocks that start inside one. There's no telling whether an
// attribute's fence opens or closes, so it sets apart all of the comment that goes on from one.
pub fn set_apart(source: Str, comments: [Comment], edit found: List<Block>) {
  claim blocks.runs_of(found) == blocks.runs_of(old found)

  note_tildes_below(source, edit found)
  var open: Fence? = none
  for at in 0..found.size {
    start = found[at].start()
    if comments[comments.partition_point(comment => comment.end <= start)].follows_fence {
      found[at].setting = :fenced
      open = none
      continue
    }

    if open is not none {
      if may_be_in_sample(gap_above(source, found, at)) {
        found[at].setting = :fenced
      } else {
        open = none
      }
    }

    around = fences.surroundings(found[at].lines, found[at].tildes_below)
    open = fences.left_open(found[at].lines, around, open)
  }
}

// Line comments that touch are one comment, whatever their markers. One that's documentation also
// goes on past empty lines and attributes.
fn note_tildes_below(source: Str, edit found: List<Block>) {
  claim blocks.runs_of(found) == blocks.runs_of(old found)

  var touching: Size = 0, further: Size = 0
  for at in reverse 0..found.size {
    marker = found[at].lines[0].prefix.trim()
    if found[at].setting is not :own_lines or marker.starts_with("/*") {
      (touching, further) = (0, 0)
      continue
    }

    found[at].tildes_below = if marker is "///" | "//!" { further } else { touching }
    if at == 0 { break }

    longest = found[at].lines.map(line => fences.closing_tildes(line.text)).max() else 0
    gap = gap_above(source, found, at)
    touching = if gap is "\n" | "\r\n" { max(touching, longest) } else { 0 }
    further = if may_be_in_sample(gap) { max(further, longest) } else { 0 }
  }
}

fn gap_above(source: Str, found: [Block], at: Size) -> Str {
  from source

  source[found[at - 1].end()..found[at].start()]
}

// Whether what's between two blocks is only white space or attributes.
fn may_be_in_sample(gap: Str) -> Bool {
  code = gap.trim()
  code.is_empty() or (code.starts_with("#") and code.ends_with("]"))
}
