// What's between fences is untouched, and what only looks like a fence hides no prose.
import server/scenarios { CommandResult, run_command, write_file }
import ../helpers { explained, is_untouched, judged, long, rewrapped }
import ../languages { Language }
import ../main { with_tool }
import ../page { Page }
import ../rewrap
import ./drawn { Columns, Style, Token, check_refills, frame_of }

test "anything may be between fences" {
  (open, close) = each(("```c", "```"), ("~~~", "~~~"), ("<pre>", "</pre>"), ("@code", "@endcode"))
  expect judged([long, open, long, "", "- a", close, long])
    == [(:sentences, 1), (:fenced, 5), (:sentences, 1)]
  expect judged([open, long]) == [(:fenced, 2)]
}

table Fenced | text: Str {
  prose      | "///   Here is another run with some plain words of the usual sort.\n"
  blank      | "///\n"
  gap        | "\n"
  attribute  | "#[doc = concat!(\n  \"a\")]\n"
  remark     | "// Here is another run with some plain words of the usual sort.\n"
  opener     | "///   ````rust\n"
  shorter    | "///   ```\n"
  tildes     | "///   ~~~\n"
}

test "whatever is between fences is untouched" (lines: List<Fenced>, width: Columns) {
  opener = each("  ````", "  ````text", "- ````")
  source = "/// {opener}\n{lines.map(line => line.text).join("")}///   ````\n"
  expect rewrap.run(source, :rust, Page { width }).text == source

  with_tildes = source.replace("`", "~")
  expect rewrap.run(with_tildes, :rust, Page { width }).text == with_tildes
}

test "a fence in a quotation goes on past a line that has marks or a tag of its own" {
  (fence, line) = (each("```", "~~~~"), each("> run", "<pre>"))
  words = "// > Some words that go on past the margin.\n"
  expect is_untouched("// > {fence}\n{words}// > {line}\n{words}// > {fence}\n")
}

test "four tildes may be a fence, but not as a heading's underline" {
  rust_source = """
    /// Run it like this:
    ///
    /// ~~~~
    /// echo this is the first of the lines that we print
    /// echo and this is the second
    /// ~~~~
    fn a() \{}
    """
  expect explained(rust_source, "f.rs", :rust, 40) == """
    f.rs:1: prose (reads as running text): fits
        /// Run it like this:
    f.rs:3-6: code (is between fences or tags): left as it is
        /// ~~~~
        /// echo this is the first of the lines that we print
        /// echo and this is the second
        /// ~~~~

    """

  python_source = """
    # Retries
    # ~~~~~~~
    # The first delay is one second and each later one is twice as long.
    #
    # Backoff
    # ~~~~~~~
    x = 1
    """
  expect explained(python_source, "h.py", :python, 40) == """
    h.py:1: prose (a heading, which has to stay on one line): left as it is
        # Retries
    h.py:2: drawing (a dividing line): left as it is
        # ~~~~~~~
    h.py:3: prose (reads as running text): refilled
      - # The first delay is one second and each later one is twice as long.
      + # The first delay is one second and
      + # each later one is twice as long.
    h.py:5: prose (a heading, which has to stay on one line): left as it is
        # Backoff
    h.py:6: drawing (a dividing line): left as it is
        # ~~~~~~~

    """
}

type Tildes = Int where 4 <= it <= 12

table TildeFenced | text: Str {
  prose           | "Here is another run with some plain words of the usual sort."
  title           | "A title"
  blank           | ""
  shorter         | "~~~"
  named           | "~~~~~~~~~~~~~~~~sh"
  backticks       | "```"
  tag             | "<pre>"
  prompt          | "> run"
  session         | ">>> run"
  inset           | "  run"
}

test "whatever is between tildes is untouched, and the prose after them is refilled" (
  lines: List<TildeFenced>,
  tildes: Tildes,
  more: Bool,
  is_quoted: Bool,
  style: Style,
  language: Language,
) {
  fence = "~".repeat(tildes)
  inside = lines.map(line => "{line.text}\n").join("") + TildeFenced.prose.text
  frame = frame_of(style, language)
  bullet = if frame.margin.ends_with("-") { "•" } else { "-" }  // A dash would join that marker.
  item = "{bullet} One.\n{bullet} "
  for above in ["", "PROSE\n\n", "Run it:\n", "```\na\n```\n", "Title\n---\n", item] {
    for name in ["", "sh", " c++", `{.rs}`] {
      sample = "{fence}{name}\n{inside}\n{fence}{if more { "~" } else { "" }}\n"
      outline = "Intro.\n\n{above}{sample}{sample}PROSE\n\nEnd."
      check_refills(frame.around(outline, is_quoted), language)
    }
  }
}

test "tildes that underline, or that nothing closes, hide no prose" (
  tildes: Tildes,
  style: Style,
  language: Language,
) {
  rule = "~".repeat(tildes)
  for outline in [
    "Title\n{rule}\nPROSE\n\nNext\n{rule}\nPROSE",
    "It ends.\n{rule}sh\nPROSE\n\nNext\n{rule}",
    "Run it:\n{rule}\nPROSE",
    "Intro.\n\n{rule}~\nPROSE\n\n{rule}\nPROSE\n\n{rule}sh",
    "Intro.\n\n{rule} Part one\n\nPROSE\n\n{rule}",
    "Intro.\n\n{rule} One {rule}\n\nPROSE\n\n{rule}",
  ] {
    check_refills(frame_of(style, language).around("{outline}\n\nEnd."), language)
  }
}

test "only tildes of the same comment close a fence" (style: Style, language: Language) {
  frame = frame_of(style, language)
  parting = each("code\n", "code {frame.opener}a{frame.closer}\n", "\n")
  if parting == "\n" and frame.margin.contains("///") { return }  // These make one doc comment.

  comment = "{frame.opener}~~~~\n{frame.margin}PROSE{frame.closer}\n"
  check_refills(comment + parting + comment, language)
}

test "a fence may be under @example, or open after a tag or in an attribute" with scenarios {
  users_ts = """
    /**
     * It is a sentence that goes on past the width of the page and then some more of it, too.
     *
     * @example
     * ```ts
     * @ApiOperation(\{ summary: "Returns the list of all of the users in the group" })
     * findAll() \{}
     * ```
     */

    """
  find_js = """
    /**
     * @returns ```js
     * found
     * ```
     *
     * ```
     * It is a sentence that goes on past the width of the page and then some more of it, too.
     * ```
     */

    """
  lib_rs = """
    #[cfg_attr(unix, doc = "```")]
    #[cfg_attr(not(unix), doc = "```ignore")]
    /// let a = 1;
    /// ```
    ///
    /// ```
    /// It is a sentence that goes on past the width of the page and then some more of it, too.
    /// ```
    pub fn f() \{}

    /// It is a sentence that goes on past the width of the page and then some more of it, too.
    pub fn g() \{}

    """
  with_tool(() => {
    write_file("users.ts", users_ts)
    write_file("find.js", find_js)
    write_file("lib.rs", lib_rs)
    expect run_command("--check users.ts find.js lib.rs") == CommandResult {
      exit_code: 3,
      stdout: """
        users.ts:2: would be refilled
        lib.rs:11: would be refilled

        """,
    }
  })
}

// What may come before a fence that opens, on its line or above it.
table BeforeFence | text: Str {
  nothing         | ""
  bullet          | "• "
  returns         | "@returns "
  typed           | `@returns {Map<a, b>} `
  parameter       | "@param a\t"
  dashed          | `@param {a | b} a - `
  described       | "@param a It has this form: "
  field           | ":param a: "
  example         | "@example "
  under_example   | "@example\n"
  titled_example  | "@example Two ways\nrun()\n\n"
}

// Each of these would end a sample of another kind, or start one.
table InFence | text: Str {
  decorator   | `@Operation({ summary: "Returns the list of all of the users" })`
  tag         | "@param a Here is another run with some plain words of the usual sort."
  prose       | "Here is another run with some plain words of the usual sort."
  blank       | ""
  closer      | "</pre> @endcode"
  opener      | "@returns ``js"
  example     | "@example"
}

fn fenced(lines: [InFence], fence: Str, name: Str) -> Text {
  "{fence}{name}\n{lines.map(line => "{line.text}\n").join("")}{InFence.prose.text}\n{fence}\n"
}

test "every fenced sample of a comment is untouched, wherever its fence opens" (
  samples: List<(BeforeFence, Bool, List<InFence>)>,
  is_quoted: Bool,
  style: Style,
  language: Language,
) {
  fence = each("```", "````", "~~~")
  texts = samples.map(((before, is_named, lines)) => {
    "{before.text}{fenced(lines, fence, if is_named { "js" } else { "" })}@see a\n\nPROSE\n\n"
  })

  outline = "Intro.\n\n{texts.join("")}End."
  check_refills(frame_of(style, language).around(outline, is_quoted), language)
}

test "a fenced sample is untouched, whatever other sample it starts in" (
  first: List<InFence>,
  second: List<InFence>,
  style: Style,
) {
  opener = each("@example", ">>> run", "<pre>", "@code")
  text = "{opener}\n{fenced(first, "```", "")}\n{fenced(second, "```", "js")}"
  source = frame_of(style, :c).around(text.trim_suffix("\n"))
  expect rewrap.run(source, :c, Page { width: 44 }).text == source
}

test "a fence that's only mentioned, or that nothing closes in another sample, hides no prose" {
  above = each(
    "@param a It is a mark such as ```",
    "@param a Use ```",
    "@param a ``` or any other mark",
    "@returns ```a```",
    "<pre>\n```\n</pre>",
    ">>> run\n~~~^~~",
  )
  check_refills(frame_of(:starred, :c).around("{above}\n\nPROSE"), :c)
}

test "a fence goes on past an attribute" {
  source = "/// ```\n#[doc = \"a\"]\n/// Some words that go on past the margin.\n/// ```\n"
  expect is_untouched(source, language: :rust)
  expect not is_untouched(source + "\n/// Some words that go on past the margin.", language: :rust)
}

test "the prose above a fence is refilled, though a later block closes it" {
  sample = "///\n/// ~~~~\n/// {Token.words.text}\n#[doc = \"a\"]\n/// ~~~~\n"
  expect rewrapped("/// aaaa bbbb cccc dddd\n{sample}", 20, :rust)
    == "/// aaaa bbbb\n/// cccc dddd\n{sample}"
}

// FENCE stands for a fence.
table Attribute | text: Str {
  plain         | `#[doc = "FENCE"]`
  conditional   | "#[cfg_attr(unix, doc = \"FENCE\")]\n#[cfg_attr(not(unix), doc = \"FENCEignore\")]"
  raw           | `# [doc = concat!(r#"FENCE]"#, '[')]`
  spread        | "#[cfg_attr(\n  unix,\n  // a\n  doc = \"A list [\n\nFENCE\",\n)]"
  remarked      | `#[doc = "FENCE"] // a`
  among_others  | "#[inline] #[doc = \"FENCE\"]\n#[cfg(a = \"]\")]"
}

test "no sample is changed after an attribute that holds a fence, and the next item's is refilled" (
  attribute: Attribute,
  lines: List<Fenced>,
  is_inner: Bool,
) {
  above = each("", "fn a() \{}\n", "/// Intro.\n", "/// ````\n/// a\n")
  inside = lines.map(line => line.text).join("")
  outer = "{above}{attribute.text}\n{inside}/// ````\n///\n/// ````\n{inside}/// ````\n"
  comment = outer.replace("FENCE", "````")
  item = if is_inner {
    comment.replace("///", "//!").replace("#[", "#![").replace("# [", "#! [")
  } else {
    comment + each("fn b() \{}\n", "#[inline]\nfn b() \{}\n#[inline]\n")
  }

  check_refills("{item}/// PROSE\nfn c() \{}\n", :rust)
}

test "a fence in any other string of Rust hides no prose" {
  code = each(`const A: &str = "#[doc = \"FENCE\"]";`, `#[error("FENCE")]`, `#[doc = "a"]`)
  check_refills("{code.replace("FENCE", "```")}\n/// PROSE", :rust)
}
