// How each language writes its comments, and the strings in which a comment marker means nothing.
import ./counted_strings

pub table Language | extensions: Str {
  c                | "c h cc cpp cxx hh hpp hxx"
  csharp           | "cs"
  css              | "css"
  go               | "go"
  java             | "java"
  javascript       | "js mjs cjs jsx tsx"
  kotlin           | "kt kts"
  python           | "py pyi pyw"
  rust             | "rs"
  shell            | "sh bash"
  sql              | "sql"
  stet             | "stet tests"
  swift            | "swift"
  toml             | "toml"
  typescript       | "ts mts cts"
  yaml             | "yaml yml"
}

pub data Quote {
  open: Text,
  close: Text,
  prefixes: List<Text> = [],  // if there are any, it has to follow one, in either case
  escapes: Bool = true,       // whether a backslash hides the next character
  plain: List<Text> = [],     // what's only text, though it has a quote or a bracket
  spans_lines: Bool = false,
  closes_late: Bool = false,  // whether a run of quotes ends it with its last ones
  hole: Text = "",            // what begins code inside it. This ends with an opening bracket.
  has_formats: Bool = false,  // whether a colon ends that code, as in "{size:#x}"
  nests: Bool = false,        // whether the language's nested quotes open strings inside it
}

// Literals that need more than a pair of quotes to describe them. The byte that each is recognized
// at has to be among the scanner's `opening_bytes`.
pub type Literal =
  | character       // 'a'
  | cpp_raw         // R"end(…)end"
  | dollar_quoted   // $end$…$end$
  | escape          // \' outside any string
  | header_name     // #include <a/*b>
  | multicharacter  // '/*'
  | parameter       // ${a%% #*} outside any string
  | rust_raw        // r#"…"#
  | stet_long       // """ or ` at the end of a line, as far as a line that starts with the same
  | stet_raw        // `…` and ``…``
  | swift_regex     // #/…/#
  | url             // url(a/*b)
  | verbatim        // @"…"

// The languages whose comments can't be found or judged without following some of their grammar.
pub type Grammar = javascript(has_jsx: Bool) | rust | shell | sql(has_hash_comments: Bool) | yaml

// A marker is empty if the language has no such comment. The first quote that matches is used.
pub data Syntax {
  line_marker: Text = "//",
  marker_is_dash: Bool = false,  // whether prose also puts the line marker between its words
  block_open: Text = "/*",
  block_close: Text = "*/",
  blocks_nest: Bool = false,
  declares_encoding: Bool = false,  // whether a comment at the top may name the file's encoding
  quotes: List<Quote>,
  nested_quotes: List<Quote> = [],  // those inside a string that nests, or a JSX tag
  literals: List<Literal> = [],
  counted: counted_strings.Style? = none,
  grammar: Grammar? = none,
  dialects: List<Syntax> = [],  // if there are any, a file is read in each of them
}

fn short(sign: Str) -> Quote { Quote { open: sign, close: sign } }
fn long(sign: Str) -> Quote { Quote { ..short(sign), spans_lines: true } }
fn raw(sign: Str) -> Quote { Quote { ..long(sign), escapes: false } }
fn Quote.with_hole(self, hole: Str) -> Quote { Quote { ..self, hole } }
fn Quote.closing_late(self) -> Quote { Quote { ..self, closes_late: true } }

// Code is between braces, and two braces stand for one.
fn Quote.formatted(self) -> Quote {
  Quote { ..self, hole: `{`, has_formats: true, plain: @plain + [`{{`, `\{{`] }
}

fn with_hashes(quotes: [Quote]) -> Syntax { Syntax { line_marker: "#", block_open: "", quotes } }

pub fn Language.syntax(self) -> Syntax {
  match self {
    :c => Syntax {
      quotes: [short(`"`)],
      literals: [:character, :multicharacter, :cpp_raw, :header_name],
    }
    :csharp => Syntax {
      quotes: [
        Quote { ..short(`"`), open: `$"` }.formatted(),
        Quote { ..raw(`"`), open: `$@"`, plain: [`""`] }.formatted(),
        Quote { ..raw(`"`), open: `@$"`, plain: [`""`] }.formatted(),
        short(`"`),
      ],
      literals: [:character, :verbatim],
      counted: :csharp,
    }
    :css => Syntax { line_marker: "", quotes: [short(`"`), short("'")], literals: [:escape, :url] }
    :go => Syntax { quotes: [short(`"`), raw("`")], literals: [:character] }
    :java => Syntax { quotes: [long(`"""`), short(`"`)], literals: [:character] }
    :javascript | :typescript => Syntax {
      quotes: [short(`"`), short("'"), long("`").with_hole(`${`)],
      nested_quotes: [raw(`"`), raw("'")],
      grammar: :javascript(has_jsx: self is :javascript),
    }
    :kotlin => Syntax {
      blocks_nest: true,
      quotes: [raw(`"""`).with_hole(`${`).closing_late(), short(`"`).with_hole(`${`), short("`")],
      literals: [:character],
      counted: :kotlin,
    }
    :python => python_syntax()
    :rust => Syntax {
      blocks_nest: true,
      quotes: [long(`"`)],
      literals: [:character, :rust_raw],
      grammar: :rust,
    }
    :shell => shell_syntax()
    :sql => sql_syntax()
    :stet => Syntax {
      block_open: "",
      quotes: [short(`"`).with_hole(`{`)],
      literals: [:character, :stet_long, :stet_raw],
    }
    :swift => Syntax {
      blocks_nest: true,
      quotes: [long(`"""`).with_hole(`\(`), short(`"`).with_hole(`\(`)],
      literals: [:swift_regex],
      counted: :swift,
    }
    :toml => with_hashes([
      long(`"""`).closing_late(),
      raw("'''").closing_late(),
      short(`"`),
      Quote { ..short("'"), escapes: false },
    ])
    :yaml => Syntax { ..with_hashes([]), grammar: :yaml }
  }
}

fn python_syntax() -> Syntax {
  quotes = [long(`"""`), long("'''"), short(`"`), short("'")]
  prefixes: List<Text> = ["f", "fr", "rf", "t", "tr", "rt"]
  formatted = quotes.map(quote => Quote { ..quote.formatted(), prefixes })
  Syntax { ..with_hashes(formatted + quotes), declares_encoding: true }
}

fn shell_syntax() -> Syntax {
  double = Quote { ..long(`"`), hole: "$(", nests: true }

  // Shells differ on whether apostrophes quote in here. Those around a double quote are meant to.
  parameter = Quote { ..double, open: `${`, close: "}", plain: [`'"'`] }
  Syntax {
    ..with_hashes([Quote { ..long("'"), open: "$'" }, raw("'"), double, long("`")]),
    nested_quotes: [double, parameter, long("`")],
    literals: [:escape, :parameter],
    grammar: :shell,
  }
}

// A file doesn't say which database it's for, and they differ on where a string ends.
fn sql_syntax() -> Syntax {
  standard = Syntax {
    line_marker: "--",
    quotes: [raw("'"), raw(`"`)],
    literals: [:dollar_quoted],
    grammar: :sql(has_hash_comments: false),
  }

  escaped = Quote { ..long("'"), prefixes: ["e"], plain: ["''"] }
  bracketed = Quote { ..raw("["), close: "]", plain: ["]]"] }
  delimited = ["[]", "()", `{}`, "<>", "!!", "##", "||", "~~"].map(pair => Quote {
    ..raw("'" + pair[..1]),
    close: pair[1..] + "'",
    prefixes: ["q", "nq"],
  })

  mysql = Syntax {
    ..standard,
    quotes: [long("'"), long(`"`), raw("`")],
    grammar: :sql(has_hash_comments: true),
  }

  oracle = Syntax { ..standard, quotes: delimited + standard.quotes }
  postgres = Syntax { ..standard, quotes: [escaped] + standard.quotes, blocks_nest: true }
  sqlite = Syntax { ..standard, quotes: [bracketed, raw("`")] + standard.quotes }
  sql_server = Syntax { ..sqlite, blocks_nest: true }
  Syntax {
    ..standard,
    marker_is_dash: true,
    dialects: [mysql, oracle, postgres, sqlite, sql_server],
  }
}

// Goes by the file's extension, or else by the program that its "#!" line names.
pub fn detect(file_name: Str, source: Str) -> Language? {
  by_extension(file_name) else by_interpreter(source)
}

fn by_extension(file_name: Str) -> Language? {
  extension = (try file_name.cut_last('.').1).lower_ascii()
  Language.all.first_where(language => language.extensions.words().has(extension))
}

fn by_interpreter(source: Str) -> Language? {
  for word in (try source.strip_prefix("#!")).cut('\n').0.words() {
    match (word.cut_last('/').1 else word).trim_end_chars(ascii_set("0123456789.")) {
      "sh" | "bash" | "dash" | "ksh" => return :shell
      "python" => return :python
      "node" => return :javascript
      else => {}
    }
  }

  none
}

expect detect("src/a.b/main.CPP", "") == :c
expect detect("build", "#!/usr/bin/env python3.11\n") == :python
expect detect("build", "#!/bin/sh -e\n") == :shell
expect detect("notes.txt", "") is none and detect("go", "#!/usr/bin/perl\n") is none
