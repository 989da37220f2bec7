import ./helpers { found }
import ./languages { Language }

test "every language's strings start with a byte that the scanner looks out for" {
  syntax = each(Language.all).syntax()
  for quote in syntax.quotes + syntax.dialects.flat_map(dialect => dialect.quotes) {
    expect opening_bytes.has(quote.open[0])
  }
}

test "line and block comments" {
  expect found(:c, "a; // one /*\r\n/* two // \n */ b; /**/")
    == ["// one /*", "/* two // \n */", "/**/"]
  expect found(:css, "a \{ b: url(//host) } /* one */") == ["/* one */"]
}

test "only some languages nest block comments" {
  expect found(:kotlin, "/* a /* b */ c */") == ["/* a /* b */ c */"]
  expect found(:java, "/* a /* b */ c */") == ["/* a /* b */"]
}

test "a marker in a string isn't a comment" {
  expect found(:c, `f("/* \" //", '"', '\'', 1'000); // yes`) == ["// yes"]
  expect found(:c, "\"a\\\r\n// no\" // yes") == ["// yes"]
  expect found(:go, "s := `\n// no\n\\` // yes") == ["// yes"]
  expect found(:java, "\"\"\"\n// no \"\n\"\"\" // yes") == ["// yes"]
  expect found(:python, "'''\n# no \\''' \n''' # yes") == ["# yes"]
  expect found(:toml, "a = 'C:\\' # yes\nb = '''\n# no\n'''") == ["# yes"]
}

test "a string goes on after the code inside it" {
  expect found(:kotlin, `"a ${f("}") { "//" } /* no */} // no" // yes`) == ["// yes"]
  expect found(:stet, `"\{ {f("//")} //" // yes`) == ["// yes"]
}

test "a lone quote ends with its line" {
  expect found(:c, "#error can't say \"no\n// yes") == ["// yes"]
}

test "a file that ends inside a string or a comment is refused" {
  expect found(:c, "a\n/* b") fails Unclosed { line_number: 2 }
  expect found(:python, "\n\n'''a\n") fails Unclosed { line_number: 3 }
  expect found(:kotlin, `"${a`) fails Unclosed { line_number: 1 }
}

test "raw strings" {
  expect found(:c, "R\"x(\n// no )\"\n)x\" // yes") == ["// yes"]
  expect found(:csharp, "@\"a \"\"\n// no\\\" // yes\n\"\"\"\"\n\"\"\" // no\n\"\"\"\"")
    == ["// yes"]
  expect found(:rust, "fn f<'a>() \{ r#\"\"\n// no\"#; r\"\\\"; \"\n// no\"; r#as } // yes")
    == ["// yes"]
  expect found(:swift, "#\"\"\"\n\"# // no\n\"\"\"# \"\\(f(\"//\"))\" // yes") == ["// yes"]
  expect found(:sql, "'it''s\n-- no' $a$\n-- no $$\n$a$ $1 -- yes") == ["-- yes"]
  expect found(:rust, "\nr#\"a\"") fails Unclosed { line_number: 2 }
}

test "JavaScript's templates and regular expressions" {
  expect found(:javascript, "`\n// no $\{ `\n// no` }\n// no` // yes") == ["// yes"]
  expect found(:javascript, "a = // one\n /[/*`]\\/`/; return /`/ // two") == ["// one", "// two"]
  expect found(:javascript, "a++ / b + `/\n// no` / c // yes") == ["// yes"]
}

test "a shell's quotes and here-documents" {
  expect found(:shell, `echo $# ${a#b} \' '\' $'\'' "$(f "#" ')')" # yes`) == ["# yes"]
  expect found(:shell, "cat <<A <<-'B C' # one\n# no '\nA\n# no\n\tB C\n# two")
    == ["# one", "# two"]
  expect found(:shell, "a=\"$(cat <<\\A\n# \" no\nA\n)\"\n# yes") == ["# yes"]
  expect found(:shell, "f $((a << b)) <<<c\n# yes") == ["# yes"]
}

test "YAML's quotes and block scalars" {
  expect found(:yaml, "a: it's#no\nb: 'it''s\n  # no'\nc: \"\\\"\n  # no\" # yes") == ["# yes"]
  expect found(:yaml, "- a: &x |- # one\n    # no\n\n    # no\n  # two\n") == ["# one", "# two"]
  expect found(:yaml, "a: >2\n     b\n  # no\n# yes") == ["# yes"]
  expect found(:yaml, "\u{c} '").is_empty()
  expect found(:yaml, "\u{feff}# yes") == ["# yes"]
  expect found(:yaml, "a: b |\n  # yes") == ["# yes"]
}

test "a shell's string may hold others, and a case statement" {
  command = each(
    "echo \"$\{a:-\"it's\"}\" '\n# no\n'",
    "echo \"$\{a:-\"\n# no\n\"}\"",
    "echo \"`echo \"it's\"`\" '\n# no\n'",
    "echo \"$(case a in a) echo \"\n# no\n\";; esac)\"",
    "echo $\{a%% #*} \"\n# no\n\"",
    "echo a\\ #\"\n# no\n\"",
  )
  expect found(:shell, "{command} # it's") == ["# it's"]
}

test "a here-document is found, whatever is before it and however its word is quoted" {
  command = each("grep \"((\" <<A\n# no\nA", "cat <<\"\"\n# no\n", "cat <<\"A\"B\nA\n# no\nAB")
  expect found(:shell, "{command}\n# yes") == ["# yes"]
}

expect found(:shell, "cat <<A\r\n# no\r\nA\r\n# yes") == ["# yes"]

test "a quote or a hash in YAML's plain text is only text" {
  entry = each("a: rock, 'n roll", "a: the\n  '90s", "a: echo -\"b", "a (#12): |\n  # no")
  expect found(:yaml, "{entry}\nb: |\n  it's \"\n  # no\n# yes") == ["# yes"]
}

test "C#'s and Python's strings go on after the code inside them" {
  expect found(:csharp, "$@\"\{f(\"a\")}\n// no\n\"; // yes") == ["// yes"]
  expect found(:python, "f'''\{f('''\n# no\n''')} \{a:#x}''' # yes") == ["# yes"]
}

test "a long string may end with a quote of its own" {
  expect found(:toml, "a = ['''a'''', '''\n# no\n'''] # yes") == ["# yes"]
  expect found(:kotlin, `f("""a"""") // yes`) == ["// yes"]
}

test "SQL's strings are found, whatever its dialect" {
  value = each(`E'it\'s'`, `'it\'s'`, `'C:\'`, "`it's`", "[it's]", "q'[it's]'")
  expect found(:sql, "-- one\nselect {value}, '\n-- no\n', {value};\n-- two")
    == ["-- one", "-- two"]
}

test "the text and the attributes of a JSX element aren't comments" {
  element = each("<pre>\n// no\n</pre>", "<a b=\"\n// no\n\" />", "<p>src/* or `</p>")
  expect found(:javascript, "a = {element}; // yes") == ["// yes"]
  expect found(:javascript, "a = <b // one\n>\{/* two */}</b>") == ["// one", "/* two */"]
}

test "a slash is judged by more than the byte before it" {
  code = each("if (a) /`/.test(b), `", "\{} /`/.test(b), `", "a.in / 2 + `/", "a! / 2 + `/")
  expect found(:javascript, "{code}\n// no\n` // `") == ["// `"]
}

test "a comment may come before an include's brackets, or after any other <" {
  expect found(:c, "#include /* a */ <b/*c> // d") == ["/* a */", "// d"]
  expect found(:c, "# /* a */ include <b/*c> // d") == ["/* a */", "// d"]
  expect found(:c, "if (include < /* a > */ b) #if A < /* c > */") == ["/* a > */", "/* c > */"]
}

test "a regular expression is found after a slash that began none" {
  expect found(:javascript, "a = \{} / b[/`/.test(c)] + `\n// no\n`\nd = /[`]/ // yes")
    == ["// yes"]
}

test "only a later closing tag makes an element of what could be type parameters" {
  expect found(:javascript, "a = <T>(\n// no\n)</T>; b = <T>(c) => <Table></Table> // yes")
    == ["// yes"]
}

test "Stet's long strings end only at the start of a line" {
  value = each("\"\"\"\n  a \"\"\"\n  // no\n  b \"\"\"\n  \"\"\"", "`\n  a `\n  // no\n  b `\n  `")
  expect found(:stet, "a = {value} // yes") == ["// yes"]
}
