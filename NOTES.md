# Notes

## Open questions
None.

## Rules that must always hold
These cover the list markers, link definitions and fences that the program knows. README.md's limits
name some that it doesn't.

1. The words of my comments stay the same, and in the same order, each as deeply quoted as it was.
2. Nothing outside my comments changes, even a string that looks like a comment.
3. What's judged to be a table, a drawing or code is untouched.
4. A new line break never makes an ordinary word look like a list marker.
5. A paragraph that fits is untouched, so a second run changes nothing.
6. A preview changes no file, and a save never leaves me with half a file.
7. A link definition is never split, joined to another line or otherwise changed, and the prose
   around it is still refilled.
8. What's between fences is untouched.
9. A paragraph with no chosen line stays the same, byte for byte.
10. Rewrapping chosen lines and then the whole file gives the same text as rewrapping the whole file
    at once.
11. `--check` changes no file, and lists exactly the paragraphs that saving would refill.
12. The program can edit only the FILEs that I name and what's below the current folder.
13. Two items that are numbered in order are never run together.

## Other rules

### Finding comments
- **Strings.** A Python docstring is a string, and so is what's in a hole of a string. What's
  between an include's angle brackets, or in CSS's `url(…)`, isn't a comment either.
- **Unclosed files.** A file is refused if it ends inside a string, a comment, a JSX element or
  YAML's brackets, since it may have been misread.
- **Shell.** A `#` starts no comment in the word after `=~`, or in a glob such as `@(#|a)`. A
  here-document may run to the end of the file. If its word isn't quoted, its lines are joined at a
  closing backslash, as in Bash, before they're compared with that word.
- **SQL.** It's read as MySQL, Oracle, Postgres, SQLite and SQL Server would, and a comment is
  passed over unless it's one in each of those that can read the whole file. The lines under
  `COPY … FROM stdin;`, or psql's `\copy … from stdin`, are data as far as the line `\.`, or else to
  the end of the file.
- **Comments that are left whole.** A comment is untouched if it follows code on its line, if only
  some of its lines have a star in the margin, or if it has a stray carriage return, a form feed, a
  Unicode line separator or Java's `u000a` or `u000d`.

### Judging lines
- **Paragraphs.** One ends at a blank line, after a colon, two trailing spaces or `<br>`, `<br/>` or
  `<br />` in either case, and around a URL or a copyright notice that has its own line. A short
  line ends one if it ends a sentence, or if the next line starts with a capital. Other short lines
  are ragged, and are joined.
- **Items.** Each list item, defined term and known documentation tag is a paragraph of its own. A
  line starts an item, however the line above ends, if it has the next number, letter or Roman
  numeral after an item's, in the same form and column, with no blank line between them. So does a
  term directly under a line that starts with a term or a label, in the same column. In ordinary
  prose, a line that happens to start with `2.` is joined. Both `1.3` and `2.1` come next after
  `1.2`, and both `2c` and `3a` after `2b`. An alphabet other than a to z may skip one letter.
- **The bullet `o`.** Where two or more lines of a comment start with the word `o` in the same
  column, with text after it, it's a bullet just as `-` is. Elsewhere it's a word.
- **Hanging text.** What hangs directly under a tag's or a term's line goes as far as a blank line
  or a smaller indent, and its prose is refilled at that indent. The tag may be alone on its line.
  `Note:` and other capitalized labels aren't terms here.
- **Indents.** If some lines of a comment have no space after their marker, indents are measured
  from the others. But if those are all four spaces past a line of words, they're a sample.
- **Quotations.** A quoted line is untouched if its `>` touches its text or follows a bullet. `>=`
  and `>65K` aren't quotations.
- **Headings** are untouched. A paragraph's only line is one if it doesn't end a sentence and has
  three or more `-` or `=` alone under it, however much shorter that is. A line that starts with a
  bullet or a number isn't.
- **Fences.** Only a line with nothing but a fence closes one.
  - It may open after a bullet, or after a tag with any type and name, as in
    ``@param {T} a - ```js``. After a longer description it has to end the line, and either follow a
    colon or a sentence's end, or name a language without following a comma or a word such as `as`
    or `in`.
  - Four or more tildes open one only if they're alone or before one word that may name a language,
    and a later line of the comment has only tildes, at least as many. For this, line comments that
    touch are one comment, and a `///` or `//!` comment also goes on past empty lines and
    attributes. They're no underline after a bullet or a tag, or under a rule or a closing fence.
  - It goes on past empty lines, other markers and Rust's attributes, and then all of the comment
    that closes it is left alone. In a quotation it goes on past deeper `>` marks, and ends with its
    quotation at the latest.
  - After a Rust attribute that has `doc` and three backticks or tildes in it, every comment is left
    alone up to the next code. After an inner one, as in `#![…]`, a `///` comment is refilled again.
  - `@example` ends at the next tag that isn't between fences. If another kind of sample, such as
    `<pre>` or `>>>`, ends between two fences, the rest of its comment is left alone.
- **Link definitions.** One is a line whose text, after its margin and any `>` marks, is `[label]:`,
  white space, a target of one word and perhaps a title in `"…"`, `'…'` or `(…)`. The label has any
  number of words and no square bracket, and a title may hold escaped marks, pairs of marks and
  apostrophes. A line that starts with `[word]:` is untouched whatever follows. The preview shows a
  definition as being for another tool to read, unless it's inside a sample or a table. If it looks
  like the first line of one, the rest of that is left alone too. No new line ends where it would
  make a definition of its paragraph's first words.
- **Remarks.** A line with a remark is shown as code, unless it's inside a table or a drawing. A
  bullet or a tag counts as a word before the marker, and a quotation's `>` doesn't.
- **What other tools read** is untouched: `#!` lines, known linter and compiler directives, cgo
  preambles, SQL's `/*!` code and `+` hints, and a Go example's output if its function's closing
  brace comes next.

### Refilling
- **Even lines** include a paragraph's last, so a line that's one word too long becomes two half
  lines.
- **Margins.** A paragraph keeps the indent of its second line. If it had only one, an item hangs
  under its text, and a tag or a term hangs by four spaces, unless extra spaces line up the tag's
  description. A one-line block comment that has to be split gets ` * ` as its margin.
- **Words.** A word is never split, so text with no spaces isn't wrapped. One that can't start a
  line stays with the one before it, even if the two go past the width. A bullet or a number can't,
  even if a no-break space ties it to the next word.
- **Spaces** between the words of a line are kept. Lines that are joined after a sentence get two
  spaces if the paragraph has two after another.
- **Sentences.** For `--sentences`, capital and lowercase letters may be of any alphabet. A tag may
  end a sentence, as `<li>Yes.` does. Only the marker that an item starts with is its own number. An
  initial may follow `(`, `[` or `{`.
- **Left too long.** A paragraph is, if no breaks would help, or if its margin leaves under ten
  columns. A whole comment is, if new breaks would make the next run refill more of it.
- **Python's encoding.** A comment is left too long if its refill would change what Python finds
  after `coding:` in the file's first two lines. If that comment starts on the second line, the one
  on the first is left too long as well, where refilling it would let the next run refill the
  second.

### Files and chosen lines
- **Saving** keeps line endings, a byte-order mark, symbolic links, and the permissions to read,
  write and run, though not the set-user-ID and set-group-ID bits. A file that needs no change isn't
  rewritten, and each one that changes is named on standard error.
- **Chosen paragraphs** are left too long if a run on the whole file would leave them so, or if
  refilling just them would change Python's encoding. All of a file's are, if refilling them would
  change what a later run makes of another comment, as when a first word would become a fence.
- **`--lines`.** The ranges may overlap, come in any order or pass the file's end. Zero, a backward
  range or any other form is a wrong command line.
- **Reading a diff.** A hunk's counts say where it ends, a blank line in one is a blank context
  line, `\ No newline at end of file` is understood, and other text between files is ignored. The
  input may be empty, or have only white space, renames, modes or binary files. Other text with no
  diff in it exits with 2 before any file is touched. So does a hunk that's malformed, cut short or
  has no file above it, a badly quoted name, the combined diff of a merge, or a file that's named
  twice, even as `a.c` and `./a.c`.
- **A diff's files** are taken in its order, and `--language` applies to them all.
  - Each is named by its `+++` line, up to any tab and with Git's quoting undone. A leading `b/` is
    dropped if the `---` name starts with `a/` or is `/dev/null`.
  - A name that's absolute or has a `..` part is an error for that file, whatever its language,
    unless it gains no lines. A symbolic link is followed only within the current folder, and only
    if its name or `--language` tells the language.
  - One that's passed over gets no message, even if it's missing or its part of the diff isn't
    UTF-8. Any other has to have each added line and context line at its place, line endings aside.
