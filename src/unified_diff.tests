import diff

const header = "--- a/a.c\n+++ b/a.c\n"
const hunk = "@@ -0,0 +1 @@\n+one\n"

// Such as "a.c 2 3", for each file.
fn summary(input: [u8]) -> List<Text> {
  read(input).map(change => change.name + change.added().map(range => " {range.first}").join(""))
}

test "a name ends at a tab, is unquoted, and loses its b/ only beside an a/" {
  (before, after, name) = each(
    ("a/x y.c\t", "b/x y.c\t", "x y.c"),
    ("/dev/null", "b/b/x.c", "b/x.c"),
    ("b/x.c.orig\t2027-01-05", "b/x.c\t2027-01-06", "b/x.c"),
    ("a/x.c", "c/x.c", "c/x.c"),
    (`"a/caf\303\251"`, `"b/caf\303\2511"`, "café1"),
    ("/dev/null", `"b/\a\b\t\n\v\f\r\"\\ x"` + "\t", "\u{7}\u{8}\t\n\u{b}\u{c}\r\"\\ x"),
  )
  expect summary("--- {before}\n+++ {after}\n{hunk}") == ["{name} 1"]
}

test "a name that's badly quoted is refused" {
  name = each(`"`, `"b/x.c`, `"b/x.c\"`, `"b/\q.c"`, `"b/\400.c"`, `"b/\30"`)
  expect read("--- /dev/null\n+++ {name}\n{hunk}") fails Problem.bad_name(2)
}

test "a hunk's counts say where it ends, and the text around the files is ignored" {
  input = """
    commit 1
    --- A message may look
    +++ like a header.
    --- a/a.sql
    +++ b/a.sql
    @@ -1,2 +1,2 @@ a heading

    --- note
    +++ b/other.c
    @@ -9 +9,2 @@
    -last
    \\ No newline at end of file
    +last
    +more
    \\ No newline at end of file
    +This is past the hunk's end.
    {header}{hunk}
    """
  expect summary(input.replace("\n", each("\n", "\r\n"))) == ["a.sql 2 9 10", "a.c 1"]
}

test "a diff may have no lines to add" {
  deleted = "--- a/x.c\n+++ /dev/null\n@@ -1 +0,0 @@\n-one\n"
  input = each(
    "",
    "\n",
    "diff --git a/x.c b/y.c\nsimilarity index 100%\nrename from x.c\nrename to y.c\n",
    "diff --git a/x.c b/x.c\nold mode 100644\nnew mode 100755\n",
    "Binary files x.png and y.png differ\n",
    deleted + deleted.replace("x.c", "y.c"),
    "{header}@@ -1,2 +1 @@\n one\n-two\n",
  )
  expect summary(input) == []
}

test "what isn't a whole diff is refused" {
  expect read(each("Some text.\n", "--- a\n+++ b\ntext\n")) fails Problem.no_diff
  expect read(header + each("", "@@ -1 +1 @@\n", "@@ -1,2 +1,2 @@\n one\n")) fails Problem.cut_short
  expect read("{header}{hunk}text\n{hunk}") fails Problem.bad_hunk(6)
  expect read("{header}{hunk}@@ text\n") fails Problem.bad_hunk(5)
}

test "a malformed hunk is refused" {
  bad = each(
    "@@ -1 +1",
    "@@ -1 @@",
    "@@ -1, +1 @@",
    "@@ -1 +0 @@",
    "@@ -1 +{"9".repeat(30)} @@",
    "@@@ -1 -1 +1 @@@",
  )
  expect read("{header}{bad}\n one\n") fails Problem.bad_hunk(3)
  for line in ["text", "+two", " two"] {
    expect read("{header}@@ -1 +1 @@\n+one\n{line}\n") fails Problem.bad_hunk(5)
  }
}

test "a file that's named twice is refused, however it's spelled" {
  name = each("src/a.c", "./src//a.c")
  first = "--- a/src/a.c\n+++ b/src/a.c\n" + each(hunk, "@@ -1 +0,0 @@\n-one\n")
  expect read("{first}--- {name}\n+++ {name}\n{hunk}") fails Problem.named_twice(_)
}

test "a file matches if it has each added line and context line, line endings aside" {
  input = "{header}@@ -2,2 +2,2 @@\n two\r\n-gone\n+\n"
  change = read(input)[0]
  for source in ["1\ntwo\n\n", "\r\ntwo\r\n\r\n4"] { expect change.matches(source) }
  for source in ["", "two\n\n", "1\ntwo\n", "1\ntwo \n\n", "1\ntwo\n3\n"] {
    expect not change.matches(source)
  }
}

// Lines that a diff's own marks could be mistaken for.
table Row     | text: Str {
  plain       | "text"
  blank       | ""
  old_header  | "-- a/x.c"
  new_header  | "++ b/x.c"
  hunk_header | "@@ -1 +1 @@"
  remark      | `\ No newline at end of file`
}

type ContextSize = Int where 0 <= it <= 3

fn file_of(rows: [Row], ends_line: Bool) -> Text {
  rows.map(row => row.text).join("\n") + if ends_line { "\n" } else { "" }
}

test "it finds the lines that a diff was made to add" (
  old_rows: List<Row>,
  new_rows: List<Row>,
  endings: (Bool, Bool),
  context: ContextSize,
) {
  (before, after) = (file_of(old_rows, endings.0), file_of(new_rows, endings.1))
  if before == after { return }

  input = concat([header, diff.unified(before, after, context), "--- z.c\n+++ z.c\n{hunk}"])
  added =
    diff.lines(before, after, 0).filter(row => row.kind is :added).map(row => " {row.new_line}")
  expected: List<Text> = if added.is_empty() { ["z.c 1"] } else { ["a.c{added.join("")}", "z.c 1"] }
  expect summary(input) == expected
  expect added.is_empty() or read(input)[0].matches(after)
}
