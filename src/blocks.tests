import ./helpers { blocks_of }

// Shows each block, with brackets around the text of its lines.
fn shown(source: Str) -> List<Text> {
  blocks_of(source)
    .map(block => block.lines.map(line => "{line.prefix}[{line.text}]{line.suffix}").join("\n"))
}

test "line comments make one block while their margins match" {
  expect shown("// a\r\n//\n//  b \n/// c\n  /// d\n\n  /// e\n//! f")
    == ["// [a]\n//[]\n//  [b] ", "/// [c]", "  /// [d]", "  /// [e]", "//! [f]"]
}

test "stars in the margin aren't text, and bullets are" {
  expect shown("/**\n * a\n ** b\n **/") == ["/**[]\n * [a]\n ** [b]\n []**/"]
  expect shown("/* a\n   * b */") == ["/* [a]\n   [* b] */"]
  expect shown("/*- a */") == ["/*- [a] */"]
  expect shown("/**/\n/***/") == ["/*[]*/", "/**[]*/"]
  expect blocks_of("/*\n * a\n   b\n */")[0].setting == :uneven_stars
}

test "a line after the opener follows the comment's style" {
  expect blocks_of("\t/** a */")[0].lines[0].next_prefix == "\t * "
  expect blocks_of("/* a\n   b */")[0].lines[0].next_prefix == "   "
  expect blocks_of("/** a\n** b */")[0].lines[0].next_prefix == "** "
}

test "a comment that shares a line with code is set apart, along with its later lines" {
  source = "int a;      // one\n            // two\n// three\n/* four */ b; /* five\n six */"
  expect blocks_of(source).map(block => (block.setting, block.lines.size))
    == [(:beside_code, 2), (:own_lines, 1), (:beside_code, 1), (:beside_code, 1)]
}

expect shown("\u{feff}// a") == ["// [a]"]
