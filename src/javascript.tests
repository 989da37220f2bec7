table Mark  | text: Str {
  slash     | "/"
  open      | "["
  close     | "]"
  backslash | `\`
  letter    | "a"
  line_feed | "\n"
}

test "earlier searches don't change where a regular expression ends" (marks: List<Mark>) {
  source = marks.map(mark => mark.text).join("")
  var used = Lookahead {}
  for at, mark in marks {
    if mark is not :slash { continue }
    var fresh = Lookahead {}
    expect used.regex_end(source, at) == fresh.regex_end(source, at)
  }
}
