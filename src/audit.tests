const original = "a = 1;\n// one two\n// three\nb = \"x  y\";  // four five\n/* > six seven */\n"

test "new breaks are accepted" {
  (part, changed) =
    each(("one two\n// three", "one\n// two three"), ("six seven", "six\n * > seven"))
  expect is_faithful(original, original.replace(part, changed), :c)
}

test "any other change is refused" {
  (part, changed) = each(
    ("one two", "two one"),
    ("one two", "onetwo"),
    ("one two", "one"),
    ("// three", "three"),
    ("// three", "/// three"),
    ("// three", "// three \\"),
    ("x  y", "x y"),
    ("four five", "four\n// five"),
    ("six seven", "six\n */seven"),
    ("seven */", "seven"),
    ("a = 1;\n", "a = 1;\r\n"),
  )
  expect not is_faithful(original, original.replace(part, changed), :c)
}
