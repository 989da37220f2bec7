// What's in a string, a here-document or a table's rows isn't a comment.
import random
import server/scenarios { CommandResult, run_command, write_file }
import ../helpers { explained, found, rewrapped }
import ../languages { Language }
import ../main { with_tool }
import ../page { Page }
import ../rewrap

test "a backtick in a Go character opens no string" {
  source = """
    package g
    const q = '`'
    const s = `
    // this line is in a string and is far too long for it
    `
    const r = '`'
    // The end.
    """
  expect explained(source, "g.go", :go, 40) == """
    g.go:7: prose (reads as running text): fits
        // The end.

    """
}

test "a quote in a Rust character opens no string" {
  source = """
    const Q: char = '"';
    const S: &str = "
    // this line is in a string and is far too long for it
    ";
    const R: char = '"';
    // The end.
    """
  expect explained(source, "q.rs", :rust, 40) == """
    q.rs:6: prose (reads as running text): fits
        // The end.

    """
}

test "a raw string may have a longer prefix" {
  c_source = """
    auto s = u8R"(
    // this line is in a string and is far too long for it
    )";
    // The end.
    """
  expect explained(c_source, "p.cpp", :c, 40) == """
    p.cpp:4: prose (reads as running text): fits
        // The end.

    """

  rust_source = """
    const B: &[u8] = br#"a"
    // this line is in a string and is far too long for it
    "b"#;
    // The end.
    """
  expect explained(rust_source, "p.rs", :rust, 40) == """
    p.rs:4: prose (reads as running text): fits
        // The end.

    """
}

test "a raw string in a hole of another is a string" {
  csharp_source = """
    var s = $"""
        \{f("""
        // this line is in a string and is far too long for it
        \""")}
        \""";
    // This is a comment that is much too long for the width.
    """
  expect explained(csharp_source, "a.cs", :csharp, 40) == """
    a.cs:6: prose (reads as running text): refilled
      - // This is a comment that is much too long for the width.
      + // This is a comment that is
      + // much too long for the width.

    """

  swift_source = """
    let s = #"""
        \\#(f(#"""
        // this line is in a string and is far too long for it
        \"""#))
        \"""#
    // This is a comment that is much too long for the width.
    """
  expect explained(swift_source, "a.swift", :swift, 40) == """
    a.swift:6: prose (reads as running text): refilled
      - // This is a comment that is much too long for the width.
      + // This is a comment that is
      + // much too long for the width.

    """
}

test "what's between an include's angle brackets isn't a comment" {
  source = """
    #include <sys/*b.h>
    // This is a comment that is much too long for the width.
    int b;
    """
  expect explained(source, "i.c", :c, 40) == """
    i.c:2: prose (reads as running text): refilled
      - // This is a comment that is much too long for the width.
      + // This is a comment that is
      + // much too long for the width.

    """
}

test "here-documents and a dump's rows aren't comments, and what follows them is" with scenarios {
  match_sh = """
    if [[ a =~ ^(#|a) ]]; then cat <<EOF
    # It is a sentence that goes on past the width of the page and then some more of it, too.
    EOF
    fi
    # It is a sentence that goes on past the width of the page and then some more of it, too.

    """
  joined_sh = """
    cat <<EOF
    foo \\
    EOF
    # It is a sentence that goes on past the width of the page and then some more of it, too.
    EOF
    # It is a sentence that goes on past the width of the page and then some more of it, too.

    """
  dump_sql = """
    COPY notes (body) FROM stdin;
    -- It is a sentence that goes on past the width of the page and then some more of it, too.
    \\.

    -- It is a sentence that goes on past the width of the page and then some more of it, too.
    SELECT 1;

    """
  with_tool(() => {
    write_file("match.sh", match_sh)
    write_file("joined.sh", joined_sh)
    write_file("dump.sql", dump_sql)
    expect run_command("--check match.sh joined.sh dump.sql") == CommandResult {
      exit_code: 3,
      stdout: """
        match.sh:5: would be refilled
        joined.sh:6: would be refilled
        dump.sql:5: would be refilled

        """,
    }
  })
}

test "SQL is refilled though a dialect that couldn't read the old file can read the new one" {
  source = "select '\\'';\n-- It's one that goes on past the margin of Ann's page.\n"
  expect rewrapped(source, 36, :sql)
    == "select '\\'';\n-- It's one that goes on past\n-- the margin of Ann's page.\n"
}

// The rest of these tests draw files from the ways that a language writes its strings, and fill
// those with what could mislead a scanner. The proofs and the audit take the scanner's word for
// where the comments are, but these tests know, since they put them there.

// An opener, any run of the pieces, and a closer. CODE stands for any value.
data Form { open: Text, pieces: List<Text>, close: Text }

data Grammar { statements: List<Form>, values: List<Form> }

// The pieces are parted by "¦".
fn form(open: Str, pieces: Str = "", close: Str = "") -> Form {
  Form { open, pieces: pieces.split_text("¦").map(piece => Text(piece)), close }
}

fn Grammar.draw(self, forms: [Form], depth: Int, edit rng: random.Rng) -> Text {
  if depth <= 0 { return "x" }
  chosen = forms[rng.below(forms.size)]
  var outline: Text = chosen.open
  for _ in 0..rng.below(4) { outline.add(chosen.pieces[rng.below(chosen.pieces.size)]) }
  outline.add(chosen.close)

  var text = ""
  for at, part in outline.split_text("CODE").list() {
    if at > 0 { text.add(@draw(@values, depth - 1, edit rng)) }
    text.add(part)
  }

  text
}

const remark = "it's a \" or a `"

// Each statement has the comment under it.
fn Grammar.files(self, comment: Str, seed: Int) -> List<Text> {
  var rng = random.new(seed), files = List<Text>()
  for _ in 0..10 {
    var source = ""
    for _ in 0..2 { source.add("{@draw(@statements, 4, edit rng)}\n{comment}\n") }
    files.push(source)
  }

  files
}

// One comment of each kind that the language has.
fn comments_in(language: Language) -> List<Text> {
  (flat, nested) = ("/* /* {remark} // */", "/* /* */\n{remark} // */")
  match language {
    :css => [flat]
    :kotlin | :rust | :swift => ["// {remark} /*", nested]
    :python | :shell | :toml | :yaml => ["# {remark}"]
    :stet => ["// {remark} /*"]
    else => ["// {remark} /*", flat]
  }
}

fn Grammar.check(self, language: Language, seed: Int) {
  for comment in comments_in(language) {
    for source in @files(comment, seed) {
      comments = found(language, source) catch _ { panic("refused: {source}") }
      expect (source, comments.join("\n")) == (source, "{comment}\n{comment}")
    }
  }
}

test "just the comments are found in a shell script" (seed: Int) {
  grammar = Grammar {
    statements: [
      form("echo", " CODE¦ a#b¦ a\\ #b¦ $#¦ \\'¦ case"),
      form("cat CODE <<A\n", "# no\n¦'\n¦\"\n¦ A\n", "A"),
      form("cat CODE <<-'A'\\B\"C D\"\n", "# no\n¦A\n¦`\n", "\tABC D"),
      form("cat <<''\n", "# no\n"),
      form("cat <<A\n", "# no\n¦a\\\nA\n¦a\\\\\\\nA\n¦A\\\nA\n¦\\\\\n¦a\\\n\\\nA\n", "A"),
      form("cat <<-A\n", "# no\n¦\ta \\\n\tA\n", "\\\n\tA"),
      form("cat <<'A' <<\\B <<\"\"C\n", "# no\n", "a\\\nA\nb\\\nB\nc\\\nC"),
      form(
        "[[ CODE =~ ^",
        "(#|a)¦(a|#)¦|#¦( #;#)¦((#)CODE)¦\\(¦(\n# no\n)",
        " ]] && cat <<A\n# no\nA",
      ),
      form("[[ a =~", " ¦\t¦ \\\n", "(#|a) && (a =~ CODE) ]] && f '\n# no\n'"),
      form("[[ a == ", "@(#|CODE)¦!(a|#)¦*(+(#) #)¦?(#)", "@(#) ]] && cat <<A\n# no\nA"),
      form("((a = (1 << 2) +", " ¦\n", "3 << 4))"),
    ],
    values: [
      form("'", "\n# no\n¦\"¦\\¦((¦)¦$\{¦<<A", "'"),
      form("$'", "\n# no\n¦\\'¦\"", "'"),
      form(`"`, "\n# no\n¦'¦\\\"¦((¦}¦$(f CODE)¦`f \"'\"`¦$\{a//'\"'/}", `"`),
      form(`"${a:-`, "\n# no\n¦\"it's\"¦\"}\"¦$\{b:-\"\n# no\n\"}¦$(f CODE)", `}"`),
      form(`"$(case CODE in `, "a) f CODE;; ¦(b) f esac;;\n¦c) (f CODE);; ", `esac)"`),
      form(`"$(f case `, "$\{a} ¦CODE ¦\{ ", `)"`),
      form("$\{a%%", " #¦*¦(", "}"),
      form("$((1 << 2))"),
    ],
  }

  grammar.check(:shell, seed)
}

test "just the comments are found in YAML" (seed: Int) {
  grammar = Grammar {
    statements: [
      form("a", ", 'b¦ (#1)¦:\"c¦ -¦ [", ": CODE"),
      form("'a: #': ", "&b ¦!c ", "CODE"),
      form("a:\n- b: CODE\n  c: CODE"),
      form("a:\n  - CODE\n  -\n    CODE"),
      form("? CODE\n: CODE"),
    ],
    values: [
      form("a", ", 'b¦ -\"¦ [¦;#¦:'¦ - |¦\n      'c¦\n\n      \"d"),
      form("'", "\n      # no\n      ¦''¦\"¦\\¦: |", "'"),
      form(`"`, "\n      # no\n      ¦\\\"¦'¦\\\\", `"`),
      form("|", "\n      # no¦\n      '¦\n\n      a: \""),
      form(">2-\n        a", "\n      # no¦\n      '"),
      form("[", "it's, ¦a 'b, ¦'\n      # no]', ¦\{\"a\":\"} # no\"}, ¦a\n      'b, ", "]"),
    ],
  }

  grammar.check(:yaml, seed)
}

// For a language whose strings may stand anywhere.
fn with_values(values: [Form]) -> Grammar {
  Grammar { statements: [form("f(CODE", ", CODE", ")")], values }
}

// Any run of these characters before a value. No space parts them, so if one is missed, the comma
// after it looks like a character too.
fn after_characters(more: Str) -> Form {
  form("g(", `'"',¦'\'',¦'\\',¦'\"',¦'é',¦'/',¦` + more, "CODE)")
}

test "just the comments are found in Go" (seed: Int) {
  values = [
    form(`"`, "// no¦/*¦\\\"¦\\\\¦'¦`", `"`),
    form("`", "\n// no\n¦/*¦\\¦\"¦'", "`"),
    after_characters("'`',¦'\\u0022',¦'\\042',"),
  ]
  with_values(values).check(:go, seed)
}

test "just the comments are found in Java" (seed: Int) {
  values = [
    form(`"`, `// no¦/*¦\"¦\\¦'¦{`, `"`),
    form("\"\"\"\n", "\n// no\n¦/*¦ \"\" ¦ \" ¦\\\"\"\" ¦\\\\¦'¦\\\n", `"""`),
    after_characters(`'\u00e9',¦'\42',`),
  ]
  with_values(values).check(:java, seed)
}

test "just the comments are found in Rust" (seed: Int) {
  var values: List<Form> = [
    after_characters(`b'"',¦'\u{22}',¦'\x22',`),
    form("h::<", "'a,¦&'static T,¦'_,", "T>(CODE)"),
    form("'a: loop \{ ", "r#type(CODE);¦continue 'a;", " break 'a CODE }"),
  ]

  for prefix in ["", "b", "c"] {
    values.push(form("{prefix}\"", "\n// no\n¦/*¦\\\"¦\\\\¦'¦ r#", `"`))
    values.push(form("{prefix}r\"", "\n// no\n¦\\¦'", `"`))
    values.push(form("{prefix}r#\"", "\n// no\n¦\\¦\"", `"#`))
    values.push(form("{prefix}r##\"", "\n// no\n¦\\¦\"#", `"##`))
  }

  with_values(values).check(:rust, seed)
}

test "just the comments are found in Stet" (seed: Int) {
  values = [
    form(`"`, "// no¦\\\"¦\\\\¦\\\{¦'¦`¦\{f(CODE)}", `"`),
    form("\"\"\"\n  a", "\n  // no¦\"\"\"¦\n  \\\"\"\"¦\n  \"\" ¦`¦\{f(`\"\"\"`)}", "\n  \"\"\""),
    form("`a", "// no¦\\¦\"¦\{¦ `` ", "`"),
    form("``a", "// no¦\"¦ ` ¦ ``` ", "``"),
    form("`\n  a", "\n  // no¦`¦\\¦\n  \"\"\"", "\n  `"),
    after_characters("'`',¦'\{',¦'\\u\{22}',"),
  ]
  with_values(values).check(:stet, seed)
}

test "just the comments are found in C and C++" (seed: Int) {
  name = `a/*b¦*/¦//¦'¦"¦\¦R"(`
  var statements: List<Form> = [form("f(CODE", ", CODE", ");"), form("#error it's \"")]
  for opener in [
    "#include <", "#include<", " #\tinclude_next <", "#import <", "#embed <", "#include \\\n <",
    "%:include <",
  ] {
    statements.push(form(opener, name, "b.h>"))
  }

  statements.push(form("#if __has_include(<", name, "b.h>)"))
  statements.push(form("import <", name, "b.h>;"))
  statements.push(form("export import <", name, "b.h>;"))
  values: List<Form> = [
    form(`"`, "// no¦/*¦\\\"¦\\\\¦'¦\\\n// no", `"`),
    after_characters(`L'"',¦'\x22',¦'/*',¦'"a',¦1'000,¦0xa'b,`),
    form("(", `include < ¦import < ¦aR < `, "CODE)"),
    form(`(FOR"(`, "", `")`),
  ]

  var raw_forms = List<Form>()
  for prefix in ["R", "LR", "uR", "UR", "u8R"] {
    raw_forms.push(form("{prefix}\"(", "\n// no\n¦ \"¦\\¦/*", `)"`))
    raw_forms.push(form("{prefix}\"sixteen_letters_(", "\n// no\n¦)\"¦\\", `)sixteen_letters_"`))
  }

  Grammar { statements, values: values + values + raw_forms }.check(:c, seed)
}

test "just the comments are found in CSS" (seed: Int) {
  values = [
    form(`"`, "/* no */¦\\\"¦\\\\¦'¦\\\n/* no */¦url(", `"`),
    form("'", "/* no */¦\\'¦\\\\¦\"¦\\\n/* no */¦url(", "'"),
    form("url(", `/*no*/¦a/*¦//¦\)¦\'`, ")"),
    form("URL( ", `/*no*/¦a/*`, "\n)"),
    form("url( \"", `)¦/* no */`, `")`),
    form("url('", `)¦/* no */`, "')"),
    form("a", `\'¦\"¦\/*¦\\¦//`),
  ]
  Grammar { statements: [form("a \{ b: CODE", " CODE", " }")], values }.check(:css, seed)
}

test "just the comments are found in C#" (seed: Int) {
  holes = `{{¦}}¦{f(CODE)}¦{a[(b ? CODE : c)]:0'//}¦'`
  values = [
    form(`"`, `// no¦\"¦\\¦{`, `"`),
    form(`$"`, "// no¦\\\"¦\\\\¦{holes}", `"`),
    form(`@"`, "\n// no\n¦\"\"¦\\¦\{", `"`),
    form(`$@"`, "\n// no\n¦\"\"¦\\¦{holes}", `"`),
    form(`@$"`, "\n// no\n¦\"\"¦\\¦{holes}", `"`),
    form("$\"\"\"\n", "// no\n¦\"a¦\\¦\{a}", "\n\"\"\""),
    after_characters(`'\u0022',¦'{',¦'}',`),
  ]
  with_values(values + csharp_raw_forms()).check(:csharp, seed)
}

// Fewer quotes or braces than the opener calls for are text.
fn csharp_raw_forms() -> List<Form> {
  var forms = List<Form>()
  for quotes in [`"""`, `""""`] {
    text = "\n// no\n¦\\¦ {quotes[1..]} "
    forms.push(form("{quotes}\n", "{text}¦\{", "\n{quotes}"))
    for count in 1..=3 {
      (open, close) = (`{`.repeat(count), "}".repeat(count))
      holes = "{open}f(CODE){close}¦{open[1..]}{open}(b ? CODE : c):0'//{close}¦ {open[1..]} "
      forms.push(form("{"$".repeat(count)}{quotes}\n", "{text}¦{holes}", "\n{quotes}"))
      forms.push(form("{"$".repeat(count)}{quotes}a", "// no¦{holes}", quotes))
    }
  }

  forms
}

test "just the comments are found in Swift" (seed: Int) {
  var values = List<Form>()
  for hashes in ["", "#", "##"] {
    escape = `\` + hashes
    var text = "'¦{escape}\"{hashes} ¦{escape}\\{hashes}(¦{escape}(f(CODE) + g \{ [CODE] })"
    if hashes != "" {
      text.add("¦\\{hashes[1..]}(¦ \"\"\"{hashes[1..]} ¦\\")
      values.push(form("{hashes}\"\"\"{hashes}"))
      values.push(form("{hashes}/a", "\"¦\"\"\"¦\\/{hashes}¦\\\\¦{escape}(", "/{hashes}"))
    }

    values.push(form("{hashes}\"a", "// no¦{text}", "\"{hashes}"))
    text.add("¦\n// no\n¦ \"{hashes} ¦{escape}\"\"\"{hashes} ")
    values.push(form("{hashes}\"\"\"\n", text, "\n\"\"\"{hashes}"))
  }

  with_values(values).check(:swift, seed)
}

test "just the comments are found in Python" (seed: Int) {
  holes = `{{¦}}¦\{{¦\\¦{f(CODE)}¦{a[1:CODE]!r:#x}¦{a:{f(CODE)}}`
  values = [
    form("'''", "\n# no\n¦\\'¦\"¦\{", "'''"),
    form(`(a if"`, `# no¦{¦'`, `"else b)`),
    form(`f"`, "\\\n# no¦\\\"¦'¦\{a:'>9}¦{holes}", `"`),
    form("Rf'''", "\n# no\n¦\\'¦\"¦{holes}", "'''"),
  ]
  with_values(values).check(:python, seed)
}

test "just the comments are found in Kotlin" (seed: Int) {
  values = [
    form(`"`, `// no¦\"¦'¦${f { CODE }}`, `"`),
    form(`"""`, "\n// no\n¦\\¦ \"¦ \"\"¦$\{CODE}", `"""`),
    after_characters("'`',¦'}',¦`it's \"`,"),
    form(`$$"`, `// no¦\"¦\\¦ ${¦ \$${¦$${f { CODE }}`, `"`),
    form(`$$"""`, "\n// no\n¦\\¦ \"\"¦ $\{¦$$\{CODE}¦$$$\{CODE}", `"""`),
    form(`$$$"""`, "\n// no\n¦ $$\{¦$$$\{CODE}", `"""`),
  ]
  with_values(values).check(:kotlin, seed)
}

test "just the comments are found in TOML" (seed: Int) {
  values = [
    form("'", `# no¦\¦"`, "'"),
    form("'''", "\n# no\n¦\\¦ '¦ ''", "'''"),
    form(`"""`, "\n# no\n¦\\\"¦ \"¦ \"\"", `"""`),
  ]
  Grammar { statements: [form("a = [", "CODE, ", "]")], values }.check(:toml, seed)
}

test "a comment may follow a bracket or a bar that isn't in a shell's pattern" {
  code = each("a=(", "a=~/b |", "if !(", "[[ a =~ 'b' ]] |", "[[ (a =~ (b))&&(", "f @(a)|")
  expect found(:shell, "{code}# yes") == ["# yes"]
}

test "just the comments are found around the rows that Postgres copies" (seed: Int) {
  rows =
    "-- no\n¦it's\t\"\n¦/* no\n¦$$\t[\t`\t#\n¦\\\\.\n¦\\.a\n¦ \\.\n¦a\\\\\n¦\n¦COPY a FROM stdin;\n"
  grammar = Grammar {
    statements: [
      form("COPY CODE FROM stdin;\n", rows, `\.`),
      form("SELECT 1; copy CODE\nfrom\n  STDIN WITH (FORMAT csv, DELIMITER ';')\n; \n", rows, `\.`),
      form("\\connect a\nCOPY CODE FROM stdin; COPY CODE FROM stdin;\n\\.\n", rows, `\.`),
      form("\\copy CODE from stdin\n", rows, `\.`),
      form("COPY CODE ", "", "TO stdout;"),
      form("COPY CODE FROM 'stdin' WHERE stdin;"),
      form("COPY (SELECT a FROM stdin) TO stdout;"),
      form("SELECT\n", "a,\n", "copy FROM stdin;"),
      form("SELECT 'a;\nCOPY CODE FROM stdin;';"),
    ],
    values: [form("a"), form("public.a (b", `, c¦, "from"¦, "d;"`, ")"), form(`"A b"`)],
  }

  (start, ending) = (each("", "\u{feff}"), each("\n", "\r\n"))
  for comment in ["-- {remark} /*", "/* {remark} -- */"] {
    for source in grammar.files(comment, seed) {
      comments = found(:sql, start + source.replace("\n", ending))
      expect (source, comments) == (source, [comment, comment])
    }
  }
}

test "a table's rows start on the line after its COPY, and may run to the end of the file" {
  expect found(:sql, "COPY a -- one\nFROM stdin; -- two\n-- no '") == ["-- one", "-- two"]
}

// Where a file could be in either of two dialects, a real comment may be passed over.
test "no string is taken for a comment in any dialect of SQL" (seed: Int) {
  standard = form("'", "\n-- no\n¦''¦\\¦\"¦[¦`¦#", "'")
  escaped = "\n-- no\n¦''¦\\'¦\\\\¦\\\""
  postgres: List<Form> = [
    standard,
    form("E'", escaped, "'"),
    form("$a$", "\n-- no\n¦'¦$$ ", "$a$"),
    form("array[CODE] # 1"),
    form("/* /* */", "'¦ a", " */ CODE"),
  ]
  mysql: List<Form> = [
    form("'", escaped, "'"),
    form(`"`, escaped, `"`),
    form("`a", "'¦\\", "`"),
    form("1 # it's\n"),
  ]
  sqlite: List<Form> = [standard, form("[a", "'¦\"", "]"), form("`a", "'", "`"), form("/* /* */ 1")]
  sql_server: List<Form> = [standard, form("[a", "'¦]]", "]"), form("/* /* */ ' */ 1")]
  oracle: List<Form> = [standard, form("q'[", "\n-- no\n¦'", "]'"), form("nq'!", "'", "!'")]
  for values in [postgres, mysql, sqlite, sql_server, oracle] {
    for source in with_values(values).files("-- Here {remark} or else one of Ann's.", seed) {
      comments = found(:sql, "-- first\n{source}")
      expect comments[0] == "-- first"
      expect (source, comments.has("-- no")) == (source, false)
      expect rewrap.run(source, :sql, Page { width: 30 }).text.count("-- no\n")
        == source.count("-- no\n")
    }
  }
}

fn script_grammar(more_values: [Form]) -> Grammar {
  values: List<Form> = [
    form("'", "// no¦\\'¦`¦<a>¦(", "'"),
    form("`", "\n// no\n¦\\`¦/¦'¦$\{CODE}", "`"),
    form("/a", "`¦'¦[/*]¦\\/¦\\(¦<b>", "/.test(c)"),
    form("", "a.in / ¦a! / ¦f(CODE) / ¦a++ / ¦a[0] / ¦a.if(b) / ¦a <b && ¦a << ", "CODE"),
    form(`() => { return `, "", "CODE }"),
  ]
  Grammar {
    statements: [form("", `if (f(CODE)) ¦while (a) ¦{} `, "CODE;")],
    values: values + more_values,
  }
}

test "just the comments are found in JavaScript and JSX" (seed: Int) {
  attributes = " a=\"\n// no >\\\"¦ b='\"'¦ c=\{CODE}¦ \{...d}¦\n e"
  children = "\n// no\n¦/*¦'¦`¦(¦\{CODE}¦<br/>¦<b>)</b>"
  grammar = script_grammar([
    form("<a.b", attributes, "/>"),
    form("<List<Map<a, () => b>>", attributes, ">// no</List>"),
    form("<p>", children, "</p>"),
    form("<>", children, "</>"),
    form("<T,>(a: <U>(b: U) => U) => CODE"),
    form("<T extends U>(a: T) => CODE"),
  ])
  grammar.check(:javascript, seed)
}

test "just the comments are found in TypeScript, whose casts look like tags" (seed: Int) {
  script_grammar([form("<a>(CODE + '</a>')")]).check(try languages.detect("a.ts", ""), seed)
}
