const original = "a = 1;\n// one two\n// three\nb = \"x  y\";  // four five\n/* > six seven */\n"

// Whether the change would pass if any comment in the file might have been refilled.
fn accepts(source: Str, part: Str, changed: Str) -> Bool {
  expect source.contains(part)
  is_faithful(source, source.replace(part, changed), :c, [Place { start: 0, end: source.size }])
}

test "new breaks are accepted" {
  (part, changed) =
    each(("one two\n// three", "one\n// two three"), ("six seven", "six\n * > seven"))
  expect accepts(original, part, changed)
}

test "any other change is refused" {
  (part, changed) = each(
    ("one two", "two one"),
    ("one two", "onetwo"),
    ("one two", "one"),
    ("// three", "three"),
    ("// three", "/// three"),
    ("// three", "// three \\"),
    ("x  y", "x y"),
    ("four five", "four\n// five"),
    ("six seven", "six\n */seven"),
    ("seven */", "seven"),
    ("a = 1;\n", "a = 1;\r\n"),
  )
  expect not accepts(original, part, changed)
}

test "a quotation mark can't be lost, added or made of a word" {
  source = "// > one two\n// > three\n// four > five\n/* > > six seven */\n"
  (part, changed) = each(
    ("// > three", "// three"),
    ("// > one", "// one"),
    ("one two", "one\n// two"),
    ("one two", "one\n// > > two"),
    ("three\n// four", "three four"),
    ("// four", "// > four"),
    ("four > five", "four\n// > five"),
    ("six seven", "six\n * > seven"),
  )
  expect not accepts(source, part, changed)
  expect accepts(source, "six seven", "six\n * > > seven")
}

test "a margin can't hide a word, or change what sort of comment a word is in" {
  (source, part, changed) = each(
    ("//! one two", "one two", "one\n// two"),
    ("// one two", "one two", "one\n//! two"),
    ("\t// one two", "one two", "one\n// two"),
    ("// one /two", "one /two", "one\n///two"),
    ("a; // one two", "one two", "one\na; // two"),
    ("/* one * two */", "one * two", "one\n * two"),
    ("/* one\n   * two */", "\n   * two", " two"),
    ("/* one two */", "one two", "one\n     * two"),
    ("/* one */\n/* two */", " */\n/* ", " "),
  )
  expect not accepts(source, part, changed)
}

test "paragraphs can't be joined or parted" {
  (source, part, changed) = each(
    ("// one\n//\n// two", "//\n", ""),
    ("// one\n\n// two", "\n\n", "\n"),
    ("// > one\n// >\n// > two", "// >\n", ""),
    ("/* one\n *\n * two */", " *\n", ""),
    ("// one two", "one two", "one\n//\n// two"),
    ("/* one two */", "one two", "one\n\n * two"),
  )
  expect not accepts(source, part, changed)
}

test "only a paragraph that was refilled may have new spaces or breaks" {
  source = "// one two\n// a   b\n// cc  d\n// three four\n"
  refilled = [Place { start: 0, end: 10 }, Place { start: 29, end: 42 }]
  wrapped = source.replace(" two", "\n// two").replace(" four", "\n// four")
  expect is_faithful(source, wrapped, :c, refilled)

  (part, changed) = each(
    ("a   b", "a b"),
    ("a   b", "a\n// b"),
    ("b\n// cc", "b cc"),
    ("// cc", "//  cc"),
    ("d\n", "d \n"),
    ("two\n// a", "two a"),
    ("d\n// three", "d three"),
  )
  expect not is_faithful(source, wrapped.replace(part, changed), :c, refilled)
}

expect not accepts("// one\nb = 2;\n", "2", "3")
