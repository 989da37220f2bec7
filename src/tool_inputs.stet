// Finds the comments that a language's tools compile or compare, however much they read like prose.
import ./blocks { Block }
import ./languages { Language }

pub fn set_apart(source: Str, language: Language, edit found: List<Block>) {
  claim blocks.runs_of(found) == blocks.runs_of(old found)

  are_inputs = match language {
    :go => go_inputs(source, found)
    :sql => found.map(block => is_sql_input(block))
    else => return
  }

  for at, is_input in are_inputs {
    if is_input { found[at].setting = :tool_input }
  }
}

// MySQL runs what's in "/*! … */", and a "+" begins a hint for the planner.
fn is_sql_input(block: Block) -> Bool {
  first = block.lines[0].whole()
  first.trim_start().first_bytes(3) is "/*!" | "/*+" | "--+"
}

// To Go, blocks that touch are one comment.
fn go_inputs(source: Str, found: [Block]) -> List<Bool> {
  var are_inputs = List<Bool>()
  for at, block in found {
    next_start = found.get(at + 1).map(next => next.lines[0].start)
    if next_start is some(start) and source[block.end()..start] is "\n" | "\r\n" { continue }

    after = source[block.end()..].trim_start()
    touching = found[are_inputs.size..at + 1]
    output = if after.starts_with("}") {
      touching.find_where(each => is_example_output(each))
    } else {
      none
    }

    first_input = if imports_c(after) { 0 } else { output else touching.size }
    are_inputs.grow_by(first_input, false)
    are_inputs.grow_to(at + 1, true)
  }

  are_inputs
}

fn imports_c(code: Str) -> Bool {
  code.trim_prefix("import").trim_start().trim_prefix("(").trim_start().starts_with(`"C"`)
}

fn is_example_output(block: Block) -> Bool {
  first = block.lines.first_where(line => not line.is_blank()) else return false
  text = first.text.lower_ascii()
  text.starts_with("output:") or text.starts_with("unordered output:")
}
