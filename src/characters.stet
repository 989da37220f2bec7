// The characters that several modules pass over. audit.stet has its own, so as to check these.

pub const blanks = ascii_set(" \t")
pub const white_space = ascii_set(" \t\n\r\u{c}")

// What may part two words of code, where a backslash joins a line to the next.
pub const line_joiners = ascii_set(" \t\r\n\\")

pub const byte_order_mark = "\u{feff}"
