# Notes

## Open questions
None.

## Rules that must always hold
1. The words of my comments stay the same, and in the same order, each as deeply quoted as it was.
2. Nothing outside my comments changes, even a string that looks like a comment.
3. What's judged to be a table, a drawing or code is untouched.
4. A new line break never makes an ordinary word look like a list marker.
5. A paragraph that fits is untouched, so a second run changes nothing.
6. A preview changes no file, and a save never leaves me with half a file.
7. A link definition is never split, joined to another line or otherwise changed, and the prose
   around it is still refilled.
8. What's between fences is untouched.
9. A paragraph with no chosen line stays the same, byte for byte.
10. Rewrapping chosen lines and then the whole file gives the same text as rewrapping the whole file
    at once.
11. `--check` changes no file, and lists exactly the paragraphs that saving would refill.
12. The program can edit only the FILEs that I name and what's below the current folder.
13. Two items that are numbered in order are never run together.

## Other rules
- Even line lengths include a paragraph's last line, so a line that's one word too long becomes two
  half lines.
- A Python docstring is left alone, like any other string. So is a comment that follows code on its
  line.
- A paragraph ends at a blank line, after a colon, two trailing spaces or `<br>`, and around a URL
  or a copyright notice that has its own line. `<br/>` and `<br />` count too, in either case.
- A short line ends a paragraph if it ends a sentence, or if the next line starts with a capital.
  Other short lines are ragged, and are joined.
- Each list item, documentation tag and defined term is a paragraph of its own.
- A line starts an item, however the line above ends, if it starts with the next number, letter or
  Roman numeral after an item's, in the same form and column, with no blank line between them. So
  does a term directly under a line that starts with a term, in the same column. In ordinary prose,
  a line that happens to start with `2.` is joined.
- Both `1.3` and `2.1` come next after `1.2`, and both `2c` and `3a` after `2b`. An alphabet other
  than a to z may skip one letter.
- Where two or more lines of a comment start with the word `o` in the same column, with text after
  it, it's a bullet just as `-` is. Elsewhere it's a word. Either way, no new line starts with it.
- A paragraph keeps the indent of its second line. If it had only one, an item hangs under its text,
  and a tag or a term hangs by four spaces, unless extra spaces line up the tag's description.
- Text that hangs directly under a tag's or a term's line is judged by its words, as far as a blank
  line or a smaller indent, and its prose is refilled at that indent. The tag may be alone on its
  line. `Note:` and other capitalized labels aren't terms here.
- If some lines of a comment have no space after their marker, indents are measured from the others.
  But if those are all four spaces past a line of words, they're a sample.
- A one-line block comment that has to be split gets ` * ` as its margin.
- A word is never split, so text with no spaces isn't wrapped. A word that can't start a line stays
  with the one before it, even if the two go past the width.
- A bullet or a number doesn't start a new line even if a no-break space ties it to the next word.
- Spaces between the words of a line are kept. Lines that are joined after a sentence get two spaces
  if the paragraph has two after another.
- For `--sentences`, capital and lowercase letters may be of any alphabet. A tag may end a sentence,
  as `<li>Yes.` does. Only the marker that an item starts with is its own number.
  An initial may follow `(`, `[` or `{`.
- Where another rule forbids a break before a sentence, as before `Note:` or `2.`, that sentence is
  filled together with the one before it.
- A paragraph is left too long if no breaks would help, or if its margin leaves under ten columns.
- A whole comment is left too long if new breaks would make the next run refill more of it.
- So is one whose refill would change what Python finds after `coding:` in a file's first two lines.
- If that comment starts on the second line, the one on the first line is left too long as well,
  where refilling it would let the next run refill the second.
- A quoted line is untouched if its `>` touches its text or follows a bullet. `>=` and `>65K` aren't
  quotations.
- A fence may follow a bullet, and only a line with nothing but a fence closes it. It goes on past
  empty lines, other markers and Rust's attributes, and then all of the comment that closes it is
  left alone.
- A fence may also follow a tag, with any type and name, as in ``@param {T} a - ```js``. After a
  longer description it has to end the line, and either follow a colon or a sentence's end, or name
  a language without following a comma or a word such as `as` or `in`.
- `@example` ends at the next tag that isn't between fences. If another kind of sample, such as
  `<pre>` or `>>>`, ends between two fences, the rest of its comment is left alone.
- After a Rust attribute that has `doc` and three backticks or tildes in it, every comment is left
  alone up to the next code. After an inner one, as in `#![…]`, a `///` comment is refilled again.
- A fence in a quotation goes on past deeper `>` marks, and ends with its quotation at the latest.
- Four or more tildes, alone or before one word that may name a language, open a fence if a later
  line of the comment has only tildes, at least as many. For this, line comments that touch are one
  comment, and a `///` or `//!` comment also goes on past empty lines and attributes.
- Those tildes open no fence directly under a line of text, unless it ends in a colon or they follow
  a bullet or a tag. A rule or a closing fence isn't a line of text.
- A paragraph's only line is a heading if it doesn't end a sentence and has three or more `-` or `=`
  alone under it, however much shorter that is. A line that starts with a bullet or a number isn't.
- Headings and what other tools read are untouched: `#!` lines, known linter and compiler
  directives, cgo preambles, the output of Go's examples, and SQL's `/*!` code and `+` hints.
- No line ends where it would make a link definition of its paragraph's first words.
- A link definition is a line whose text, after its margin and any `>` marks, is `[label]:`, white
  space, a target of one word and perhaps a title in `"…"`, `'…'` or `(…)`. The label has any number
  of words and no square bracket. A title may hold escaped marks, pairs of marks and apostrophes.
- A link definition ends the paragraph above it, and the line below is never joined to it. The
  preview shows it as being for another tool to read, unless it's inside a sample or a table. If it
  looks like the first line of one, the rest of that sample or table is left alone too.
- A line with a remark is shown as code, unless it's inside a table or a drawing. A bullet or a tag
  counts as a word before the marker, and a quotation's `>` doesn't.
- A line that starts with `[word]:` is untouched, whatever follows. One that starts with a bracketed
  phrase of several words and goes on as a sentence is prose.
- A comment is untouched if only some of its lines have a star in the margin, or if it has a lone
  carriage return, a form feed, a Unicode line separator or Java's `u000a` or `u000d`.
- What's in a hole of a string counts as part of the string. What's between an include's angle
  brackets, or in CSS's `url(…)`, isn't a comment.
- A file is refused if it ends inside a string, a comment, a JSX element or YAML's brackets, since
  it may have been misread. A here-document may run to the end of the file.
- In a shell script, a `#` starts no comment in the word after `=~`, or in a glob such as `@(#|a)`.
  If a here-document's word isn't quoted, its lines are joined at a closing backslash, as in Bash,
  before they're compared with that word.
- The lines under `COPY … FROM stdin;`, or psql's `\copy … from stdin`, are data as far as the line
  `\.`, or else to the end of the file.
- SQL is read as MySQL, Oracle, Postgres, SQLite and SQL Server would. A comment is passed over
  unless it's one in each of those that can read the whole file.
- Line endings, a byte-order mark, permissions and symbolic links are kept. A file that needs no
  change isn't rewritten, and each one that changes is named on standard error.
- Even a preview or a check refuses a FILE that leaves the current folder through a symbolic link.
- A comment's chosen paragraphs are left too long if a run on the whole file would leave them so, or
  if refilling just them would change Python's encoding or what a later run makes of that comment.
- All of a file's chosen paragraphs are left too long if refilling them would change what a later
  run makes of another comment, as when a paragraph's first word would become a fence.
- The ranges of `--lines` may overlap, come in any order or pass the file's end. Zero, a backward
  range or any other form is a wrong command line.
- A diff's files are taken in its order, and named by their `+++` lines, up to any tab and with
  Git's quoting undone. A leading `b/` is dropped if the `---` name starts with `a/` or is
  `/dev/null`.
- A name in a diff that's absolute or has a `..` part is an error for that file, whatever its
  language, unless it gains no lines.
- A file that gains no lines, or whose language can't be told, is passed over in silence, even if
  it's missing or its part of the diff isn't UTF-8.
- A hunk's counts say where it ends. `\ No newline at end of file` is understood, and other text
  between files is ignored.
- A file is left alone, with an error, unless it has each added line and context line at its place,
  line endings aside.
- An empty diff is fine, and so is one with only renames, modes or binary files. Other text with no
  diff in it, a malformed or cut-short hunk, or a file named twice exits with 2 before any file is
  touched.
- A diff that adds 100,000 lines takes about as long as rewrapping its files whole.
- Badly quoted names, a hunk with no file above it and the combined diff of a merge exit with 2 too.
  A blank line in a hunk is a blank context line, and input with only white space is empty.
- `a.c` and `./a.c` count as one file named twice.
- A symbolic link that a diff names is followed only within the current folder, and only if its name
  or `--language` tells the language.
- `--language` applies to every file of a diff.
