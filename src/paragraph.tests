import ./page { Width }

fn refilled(texts: [Str], width: Width) -> List<Text> {
  Paragraph { first_prefix: "// ", prefix: "// ", texts }.refill(Page { width })
}

test "ragged lines are evened out" {
  expect refilled(["one two three four five six", "seven"], 24)
    == ["// one two three four", "// five six seven"]
}

test "the first line has its own prefix, and the last leaves room for the suffix" {
  item = Paragraph { first_prefix: "/* - ", prefix: " *   ", texts: ["aaa bbb ccc"], suffix: " */" }
  expect item.refill(Page { width: 16 }) == ["/* - aaa bbb", " *   ccc */"]
}

test "a word that looks like a list marker stays behind the word before it" {
  expect refilled(["aaaa bbbb - cccc dd"], 13) == ["// aaaa", "// bbbb -", "// cccc dd"]
  expect refilled(["aaaa bbbb 1. ccc"], 12) == ["// aaaa", "// bbbb 1.", "// ccc"]
}

test "two spaces after a sentence are kept, and used where lines are joined" {
  expect refilled(["One.  Two.", "Three and", "four."], 40) == ["// One.  Two.  Three and four."]
  expect refilled(["One. Two.", "Three."], 40) == ["// One. Two. Three."]
}

test "a symbol never joins the comment marker" {
  tight = Paragraph { first_prefix: " *", prefix: " *", texts: ["see the /usr dir"] }
  expect tight.refill(Page { width: 10 }) == [" *see", " *the /usr", " *dir"]
}

test "wide characters take two columns" {
  expect refilled(["言葉 言葉 言葉 言葉"], 12) == ["// 言葉 言葉", "// 言葉 言葉"]
}

fn by_sentence(texts: [Str], width: Width = 80) -> List<Text> {
  Paragraph { first_prefix: "// ", prefix: "// ", texts }.refill(Page {
    width,
    breaks_sentences: true,
  })
}

test "a sentence ends with a full stop or another mark, perhaps before brackets and quotes" {
  last = each("it.", "it?", "it!", "it...", "it.)", "[it?]", "it.'", `("it!")`, "Dr.", "U.S.", "2.")
  next = each("Then", "Été", "30", "(then", "`then`", "言葉")
  expect by_sentence(["See {last} {next} go."]) == ["// See {last}", "// {next} go."]
  expect by_sentence(["See {last}", "{next} go."]) == ["// See {last}", "// {next} go."]
}

test "no sentence ends before a lowercase letter" {
  text = "See {each("approx.", "it?", `"it!"`)} {each("two", "été", "iOS")} go."
  expect by_sentence([text]) == ["// {text}"]
}

test "no sentence ends with an initial, an e.g., an i.e. or any other mark" {
  last =
    each("B.", "É.", "e.g.", "(e.g.", "i.e.", "so--i.e.", "it;", "it)", "it.,", "*it.*", "言。")
  expect by_sentence(["See {last} Lee go."]) == ["// See {last} Lee go."]
}

test "nor does one end with an E.g., an I.e. or an initial after an opening bracket" {
  last = each("E.g.", "(E.g.", "I.e.", "[I.e.", "(J.", "[É.", `{J.`, `"([J.`, "notes(J.")
  expect by_sentence(["See {last} Lee go."]) == ["// See {last} Lee go."]
}

test "what's only like an initial or an e.g. ends a sentence" {
  last = each("b.", "B?", "AB.", "B.)", "e.g.)", "E.g.)", "(J.)", "(j.", "(AB.", `"J.`)
  expect by_sentence(["See {last} Lee go."]) == ["// See {last}", "// Lee go."]
}

test "a sentence stays with the one before it if another rule forbids the break" {
  first = each("-", "2.", "A.", "(b)", "Note:", "@param", "#3", "NOLINT")
  expect by_sentence(["It ends. {first} then go. Stop."])
    == ["// It ends. {first} then go.", "// Stop."]
  expect by_sentence(["[the notes]: index. It has more."])
    == ["// [the notes]: index. It has more."]
}

table Filler | text: Str {
  short      | "it"
  long       | "something"
  name       | "Lee"
  initial    | "by B. Lee"
  example    | "(e.g. Linux)"
  shortened  | "approx. two"
  dash       | "a - b"
  wide       | "言葉"
}

table Ending | text: Str {
  stop       | "end."
  question   | "end?"
  quoted     | `"end!"`
  bracketed  | "(end.)"
}

type Columns = Int where 16 <= it <= 60

test "each sentence is filled as it would be alone, at the hanging indent" (
  sentences: List<(List<Filler>, Ending)>,
  width: Columns,
) {
  texts = sentences.map(
    ((fillers, ending)) => "The {fillers.map(filler => "{filler.text} ").join("")}{ending.text}"
  )
  (first_prefix, prefix, suffix) = ("/* @a ", " *  ", " */")
  var expected = List<Text>()
  for at, text in texts {
    alone = Paragraph {
      first_prefix: if at == 0 { first_prefix } else { prefix },
      prefix,
      texts: [text],
      suffix: if at == texts.size - 1 { suffix } else { "" },
    }

    expected.append(alone.refill(Page { width }))
  }

  joined = texts.join(" ")
  whole = Paragraph { first_prefix, prefix, texts: [joined], suffix }
  expect whole.refill(Page { width, breaks_sentences: true }) == expected
}
