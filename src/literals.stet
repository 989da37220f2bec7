// Recognizes the literals that need more than a pair of quotes to describe them.
import ./languages { Literal }

// Returns where the literal ends, if one of this kind starts at `at`.
pub fn end_of(literal: Literal, source: [u8], at: Size) -> Size? {
  match literal {
    :character => character_end(source, at)
  }
}

// An apostrophe that doesn't enclose one character is a lifetime, or a separator in a number.
fn character_end(source: [u8], at: Size) -> Size? {
  if source[at] != '\'' { return none }
  size = if source.get(at + 1) == '\\' { 2 } else { (try source.decode_char(at + 1)).1 }
  var end = at + 1 + size
  if source[at + 1] == '\\' {
    while source.get(end) is some(byte)
        and (byte.is_digit() or byte.is_letter() or byte is '{' | '}') {
      end += 1
    }
  }

  if source.get(end) == '\'' { end + 1 } else { none }
}
