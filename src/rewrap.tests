import ./page { Width }

fn rewrapped(source: Str, width: Width = 30, language: Language = :c) -> Text {
  run(source, language, Page { width }).text
}

fn is_untouched(source: Str, width: Width = 30, language: Language = :c) -> Bool {
  rewrapped(source, width, language) == source
}

test "only the paragraph that's too long is refilled" {
  before = """
    // A ragged one
    // that
    // fits.
    //
    // This one goes on for rather too long,
    // so it is refilled.
    char *text = "// This string goes on for too long as well.";
    """
  expect rewrapped(before) == """
    // A ragged one
    // that
    // fits.
    //
    // This one goes on for
    // rather too long,
    // so it is refilled.
    char *text = "// This string goes on for too long as well.";
    """
}

test "a line of exactly the width fits" {
  expect is_untouched("// aaaa bbbb cccc\n", 17)
  expect not is_untouched("// aaaa bbbb cccc\n", 16)
}

test "line endings, tabs and a byte-order mark are kept" {
  expect rewrapped("\u{feff}\t# aaaa bbbb cccc dddd\r\nx\n", 20, :python)
    == "\u{feff}\t# aaaa bbbb\r\n\t# cccc dddd\r\nx\n"
  expect rewrapped("x\r\n// aaaa bbbb cccc dddd", 20) == "x\r\n// aaaa bbbb\r\n// cccc dddd"
}

test "a block comment keeps its style" {
  expect rewrapped("/** aaaa bbbb cccc dddd */", 20) == "/** aaaa bbbb\n * cccc dddd */"
  expect rewrapped("/*\n * aaaa bbbb cccc dddd\n */", 20) == "/*\n * aaaa bbbb\n * cccc dddd\n */"
  expect rewrapped("/* aaaa bbbb cccc dddd\n   eeee.  */", 20)
    == "/* aaaa bbbb cccc\n   dddd eeee.  */"
}

test "what can't be improved is left as it is" {
  expect is_untouched("// https://example.com/a/very/long/address\n")
  expect is_untouched("                    // aaaa bbbb cccc dddd\n")
  expect is_untouched("int a;  // aaaa bbbb cccc dddd eeee ffff\n")
}

test "a new line hangs under its item's text" {
  expect rewrapped("// - aaaa bbbb cccc dddd", 20) == "// - aaaa bbbb\n//   cccc dddd"
  expect rewrapped("//  10.  aaaa bbbb cccc dddd", 20) == "//  10.  aaaa bbbb\n//       cccc dddd"
  expect rewrapped("// - [ ] aaaa bbbb cccc dddd", 20) == "// - [ ] aaaa bbbb\n//       cccc dddd"
  expect rewrapped("// @return aaaa bbbb cccc", 20) == "// @return aaaa\n//     bbbb cccc"
  expect rewrapped("// @param a  bbbb cccc dddd", 24) == "// @param a  bbbb cccc\n//           dddd"
}

test "an item keeps the hanging indent that it has" {
  expect rewrapped("// @return aaaa bbbb cccc\n//   dddd", 20)
    == "// @return aaaa\n//   bbbb cccc dddd"
}

test "each line of a quotation gets its marks" {
  expect rewrapped("// > > aaaa bbbb cccc dddd", 20) == "// > > aaaa bbbb\n// > > cccc dddd"
  expect rewrapped("// > - aaaa bbbb cccc dddd", 20) == "// > - aaaa bbbb\n// >   cccc dddd"
}

test "the table under a refilled paragraph is untouched" {
  table_rows = "// code  meaning\n// 404   nothing was found at that address\n"
  expect rewrapped("// These are the codes that it can return:\n" + table_rows)
    == "// These are the codes\n// that it can return:\n" + table_rows
}

test "banners are untouched" {
  expect is_untouched("/***** aaaa bbbb cccc dddd eeee ffff *****/")
  expect is_untouched("/*\n * aaaa bbbb cccc dddd eeee ffff *\n */")
  expect is_untouched("## aaaa bbbb cccc dddd eeee ffff ##", language: :python)
}

test "comments that Go compiles or compares are untouched" {
  text = "These words read just like any other prose"
  expect is_untouched("// {text}\n/* {text} */\nimport \"C\"\n", language: :go)
  expect is_untouched("\t// Output:\n\t// {text}\n}\n", language: :go)
  expect not is_untouched("// {text}\n\n/* int a; */\nimport \"C\"\n", language: :go)
}

test "a line that's for a tool is untouched, and no new one is made" {
  expect is_untouched("#!/usr/bin/env python with some words after it\n", language: :python)
  expect is_untouched("//go:generate and some words that come after it\n", language: :go)
  expect rewrapped("// aaaa bbbb NOLINT cc", 16) == "// aaaa\n// bbbb NOLINT\n// cc"
}
