import ./page { Width }

fn refilled(texts: [Str], width: Width) -> List<Text> {
  Paragraph { first_prefix: "// ", prefix: "// ", texts }.refill(Page { width })
}

test "ragged lines are evened out" {
  expect refilled(["one two three four five six", "seven"], 24)
    == ["// one two three four", "// five six seven"]
}

test "the first line has its own prefix, and the last leaves room for the suffix" {
  item = Paragraph { first_prefix: "/* - ", prefix: " *   ", texts: ["aaa bbb ccc"], suffix: " */" }
  expect item.refill(Page { width: 16 }) == ["/* - aaa bbb", " *   ccc */"]
}

test "a word that looks like a list marker stays behind the word before it" {
  expect refilled(["aaaa bbbb - cccc dd"], 13) == ["// aaaa", "// bbbb -", "// cccc dd"]
  expect refilled(["aaaa bbbb 1. ccc"], 12) == ["// aaaa", "// bbbb 1.", "// ccc"]
}

test "two spaces after a sentence are kept, and used where lines are joined" {
  expect refilled(["One.  Two.", "Three and", "four."], 40) == ["// One.  Two.  Three and four."]
  expect refilled(["One. Two.", "Three."], 40) == ["// One. Two. Three."]
}

test "a symbol never joins the comment marker" {
  tight = Paragraph { first_prefix: " *", prefix: " *", texts: ["see the /usr dir"] }
  expect tight.refill(Page { width: 10 }) == [" *see", " *the /usr", " *dir"]
}

test "wide characters take two columns" {
  expect refilled(["言葉 言葉 言葉 言葉"], 12) == ["// 言葉 言葉", "// 言葉 言葉"]
}
