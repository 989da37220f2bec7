// Finds the comments that Go's tools compile or compare, however much they read like prose.
import ./blocks { Block }

pub fn mark_inputs(source: Str, edit found: List<Block>) {
  claim blocks.runs_of(found) == blocks.runs_of(old found)

  // Where the next block starts, if it's one of these. A preamble may be several blocks.
  var next_input: Size? = none
  for at in reverse 0..found.size {
    end = found[at].end()
    after = source[end..].trim_start()
    is_preamble = after.starts_with(`import "C"`) or after.starts_with(`"C"`)
    leads_into_input = next_input is some(start) and source[end..start] is "\n" | "\r\n"
    next_input = if is_preamble or leads_into_input { found[at].lines[0].start } else { none }
    if next_input is not none or (after.starts_with("}") and is_example_output(found[at])) {
      found[at].setting = :tool_input
    }
  }
}

fn is_example_output(block: Block) -> Bool {
  first = block.lines.first_where(line => not line.is_blank()) else return false
  text = first.text.lower_ascii()
  text.starts_with("output:") or text.starts_with("unordered output:")
}
