// A refill keeps the comment's margins and the file's line endings.
import ../helpers { rewrapped }

test "line endings, tabs and a byte-order mark are kept" {
  expect rewrapped("\u{feff}\t# aaaa bbbb cccc dddd\r\nx\n", 20, :python)
    == "\u{feff}\t# aaaa bbbb\r\n\t# cccc dddd\r\nx\n"
  expect rewrapped("x\r\n// aaaa bbbb cccc dddd", 20) == "x\r\n// aaaa bbbb\r\n// cccc dddd"
}

test "a block comment keeps its style" {
  expect rewrapped("/** aaaa bbbb cccc dddd */", 20) == "/** aaaa bbbb\n * cccc dddd */"
  expect rewrapped("/*\n * aaaa bbbb cccc dddd\n */", 20) == "/*\n * aaaa bbbb\n * cccc dddd\n */"
  expect rewrapped("/* aaaa bbbb cccc dddd\n   eeee.  */", 20)
    == "/* aaaa bbbb cccc\n   dddd eeee.  */"
}

test "a flagged marker or a far star is margin, for the refill and for the audit" {
  (opener, margin, closer) = each(
    ("//! ", "//! ", ""),
    ("//!< ", "//!< ", ""),
    ("///< ", "///< ", ""),
    ("//: ", "//: ", ""),
    ("/*! > ", " * > ", " */"),
    ("/*- > ", " * > ", " */"),
    ("/*\n   * ", "   * ", "\n   */"),
  )
  below = "\n{margin}eeee.{closer}"
  expect rewrapped("{opener}The aaaa and bbbb and cccc and dddd and{below}", 39)
    == "{opener}The aaaa and bbbb and\n{margin}cccc and dddd and eeee.{closer}"
}

test "a star is under the opener though one is indented by a tab and the other by spaces" {
  expect rewrapped("\t/* The aaaa and bbbb and cccc and dddd and\n         * eeee. */", 39)
    == "\t/* The aaaa and bbbb and cccc\n         * and dddd and eeee. */"
}
