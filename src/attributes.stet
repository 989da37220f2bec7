// Follows enough of Rust's grammar to tell which comments go on from an attribute that holds a
// fence, as #[doc = "```"] does.

// A macro may repeat attributes, as in "$(#[$more])*", so these don't show that an item has begun.
const between_attributes = ascii_set(" \t\r\n#!$()*?")

// An inner attribute, as in "#![…]", is about its module, and an outer one about the next item.
pub type Target = inner | outer

pub data History {
  start: Size = 0,         // where the last attribute's first bracket is
  brackets: Size = 0,      // the square ones that are open, from that one on
  fenced: Target? = none,  // set from the end of an attribute that holds a fence until other code
}

// Takes note of the byte of code at `at`.
pub fn History.follow(edit self, source: [u8], at: Size) {
  match source[at] {
    '[' if @brackets > 0 => @brackets += 1
    '[' if target_after(source[..at]) is not none => {
      @start = at
      @brackets = 1
    }
    ']' if @brackets > 0 => {
      @brackets -= 1
      if @brackets == 0 and holds_fence(source[@start..at]) {
        @fenced = target_after(source[..@start])
      }
    }
    else => if @brackets == 0 and not between_attributes.has(source[at]) { @fenced = none }
  }
}

fn target_after(code: [u8]) -> Target? {
  before = code.trim_end()
  if before.ends_with("#!") { :inner } else if before.ends_with("#") { :outer } else { none }
}

fn holds_fence(attribute: [u8]) -> Bool {
  attribute.contains("doc") and (attribute.contains("```") or attribute.contains("~~~"))
}

// Takes note of a comment, and returns whether it goes on from such an attribute.
pub fn History.follow_comment(edit self, comment: [u8]) -> Bool {
  if @fenced is :inner and comment.first_items(3) is "///" | "/**" { @fenced = none }
  @fenced is not none
}
