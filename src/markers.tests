test "bullets and numbers are list markers, and can't begin a new line" {
  word =
    each("-", "*", "+", "•", "1.", "42)", "1999.", "(3)", "[7]", "1.2.", "2a.", "b)", "A.", "iv.")
  expect is_list_marker(word)
  expect not may_begin_line(word)
}

test "so are the rarer ones" {
  word = each("◦", "‣", "·", "–", "—", "-#", "(iv)", "XII.", "(B)", "[a]", "1.)", "1.2.3)", "(2b)")
  expect is_list_marker(word)
  expect not may_begin_line(word)
}

test "ordinary words are free to begin a line" {
  word = each("a", "I", "42", "1.5", "-1", "end.", "e.g.", "(see", "it)", "`x`", "été", "言葉")
  expect not is_list_marker(word)
  expect may_begin_line(word)
}

test "other markup can't begin a new line" {
  expect not may_begin_line(
    each(">", ">=", "#", "|", "@param", "Note:", "```", "<li>", "---", "$", "noqa")
  )
}

expect not may_end_line(`C:\`) and may_end_line(`\n`)
