# rewrap

Editing a comment leaves ragged lines, and most tools that wrap them also wreck the table or the
sample code underneath. rewrap is a command that rewraps only the prose. It finds the comments in
your source files, and judges each stretch of them to be prose, a list, a quotation, a table, a
drawing or code. Then it refills the paragraphs that are too wide, in lines of even length, and
saves the files in place.

## Rewrapping a file
Build the program in this folder, and make a file to try it on:

```sh
stet release -o out/rewrap
cat > codes.c <<'END'
// These are the codes that it returns when the server is busy:
//   429   too many requests were sent in the last minute
//   503   down
END
```

Rewrap the file to 50 columns:

```sh
out/rewrap --width 50 codes.c
```

That prints `codes.c: refilled 1 paragraph`, and saves the file. The sentence now fits, and the
table is as it was, although it's too wide:

```c
// These are the codes that it
// returns when the server is busy:
//   429   too many requests were sent in the last minute
//   503   down
```

You can name several files at once, and the width is 80 if you don't give one. The judging is
guesswork that's tuned for English, so it's wise to look first. With `--preview`, the same command
saves nothing, and explains each stretch of the original file:

```
codes.c:1: prose (reads as running text): refilled
  - // These are the codes that it returns when the server is busy:
  + // These are the codes that it
  + // returns when the server is busy:
codes.c:2-3: table (its text is lined up in columns): left as it is
    //   429   too many requests were sent in the last minute
    //   503   down
```

## How far to trust it
It's proved that a refill keeps a paragraph's words and changes nothing else in the file. Telling a
comment from a string, and prose from a table or code, is only tested, and it has known
[limits](#limits).

### What's proved
The proofs take for granted that the comments, their paragraphs and their margins were found
correctly. A line's margin is what's around its text, such as its indent and its `//`.
- The new file is the old one byte for byte, except for the lines of the refilled paragraphs. Every
  other stretch is still in its place, with the same spaces and line breaks.
- Each line of those comments is in exactly one stretch, unless it's blank or has only `>` marks.
  The stretches are the file's own lines, in order, and don't overlap.
- A stretch that's judged to be a table, a drawing or code is never refilled. Nor is a paragraph
  whose lines all fit, as the program measures them, or a stretch with a line that's recognized as
  a link definition or as having a remark.
- Between their margins, a paragraph's new lines have the same words as its old ones, in the same
  order. That includes the bullet or tag that it starts with.
- No new line after a paragraph's first has one of the known [list markers](#list-markers) as its
  first word.
- The search for line breaks finds the most even ones, which leave the least sum of squares of
  unused columns. It makes each break that it's told to, and overfills a line only with a piece
  that can't be split. Only the search is proved. That it's given the right widths and sentence
  ends, and that the new lines are broken where it says, is only tested.
- Given the ranges of chosen lines, a paragraph with no line in them is never refilled, so it stays
  the same byte for byte.
- A preview or a check changes no file.

The proofs don't say that a paragraph that's too long does get refilled, or that a new line's margin
is the right one. They would all still hold if a string were taken for a comment, a table or fenced
code for prose, or two items of a list for one.

### What's checked on every run
Before a file is saved, its new text is read afresh, and it's left as it was unless all of this
holds:
- The comments have the same words in the same order. Each word is under as many `>` marks as
  before, and in a line comment it has the same marker.
- Only spaces, line breaks and margins have changed, and only between two words of one refilled
  paragraph. No blank line was lost or added, and code is the same byte for byte.

The check finds margins and quotation marks with code of its own. It finds comments with the same
code as the rest of the program, so it wouldn't notice a string that was taken for a comment.

### What's only tested
**Reading a file.** The tests generate files in every language, with comments in known places, and
check that the program finds them and takes no string for one. They also check how it judges each
stretch: that it recognizes lists, headings, link definitions and remarks, keeps a list's items
apart, and leaves alone what's between fences and what other tools read.

**Refilling.** The tests check that widths are measured correctly, that a paragraph that's too long
is refilled with its hanging indent and its comment's style, and that a second run changes nothing.
They check that no break puts other markup, such as `@param` or `Note:`, at the start of a line,
makes a link definition, or changes a Python file's declared encoding. With `--sentences`, they
check where sentences end, and that each is filled as it would be alone.

**Choosing lines.** The tests check that `--lines` and diffs are read correctly, and that a diff is
matched to its files. Rewrapping some lines and then the whole file has to give the same text as
rewrapping it at once, and a chosen paragraph has to be refilled unless that would prevent it.
`--check` has to list just the paragraphs that saving would refill, and exit with the right code.

**Saving.** The tests check that the new text is what gets saved, and that a crash or a full disk
leaves the old file or the new one. An edit that another program saves during a run is kept, unless
it comes just as the new file is being written. They also check that neither a diff's names nor a
symbolic link can lead out of the current folder. Stet's runtime enforces the limit on what may be
edited, which is in package.stet.

**Speed.** Very large comments, code that repeats a few signs such as `=/[`, and a diff that adds
100,000 lines each have to be done within a time limit. Timed by hand, such a diff takes about as
long as its files do whole, and up to twice that if every comment is only partly chosen.

## The command line

    out/rewrap [OPTIONS] FILE...
    out/rewrap [OPTIONS] --lines 7,12-30 FILE
    git diff | out/rewrap [OPTIONS] --diff

The options are `--preview` or `--check`, `--sentences`, `--width N`, `--tab-width N` and
`--language NAME`. A tab is 4 columns, unless you choose another width for it.

It knows C and C++, C#, CSS, Go, Java, JavaScript, Kotlin, Python, Rust, shell, SQL, Stet, Swift,
TOML, TypeScript and YAML, by a file's extension or its `#!` line. JSX and TSX count as JavaScript.
Files have to be UTF-8.

It exits with 0 if all went well, 1 if some file couldn't be rewrapped, and 2 for a wrong command
line or a diff that can't be read. One bad file doesn't stop the others.

It can edit only the FILEs that you name and what's below the current folder. A FILE that leaves the
current folder through a symbolic link is refused with exit code 1, even by a preview or a check, so
name the link's target.

## What keeps its shape
The judging leans toward leaving text alone. To protect something yourself, put it between ` ``` `
or `~~~` lines. Four or more tildes are a fence too, if a later line of the comment closes them. But
directly under a line of text that doesn't end in a colon, they're an underline.

You can also set it off with a line that has only the comment's margin, and indent it four spaces
past the text around it. An indent doesn't protect a list's item, or text that hangs under a tag, a
term or a title such as `Args:`. That's judged by its words, but what hangs under `@example` or any
other line that ends in a colon is a sample.

A link definition, such as `[the design notes]: docs/design.html "An optional title"`, is left
exactly as it is, however long, and the prose around it is still refilled.

So is a line in which the file's marker for line comments stands as a word between other words, as
in `// retries = count(queue); // Try again.` That's taken for code with a remark. In SQL, where
`--` is also a dash, it counts only straight after a semicolon.

## List markers
A list marker is a bullet (`-` `*` `+` `•` `◦` `‣` `·` `–` `—` `-#` `▪` `●` `○` `◆` `►` `⁃` `−`),
the word `o`, or a count that's written as in `1.`, `1)`, `1.)`, `(1)` or `[1]`. A count is a number
such as `12`, `1.2` or `2a`, a Roman numeral of i, v, x and l, or one letter, in either case. A
letter is one from a to z, or from U+00C0 to U+07FF, such as `é`, `α` or `б`.

## Sentences on new lines
With `--sentences`, a refill starts sentences on new lines, at the paragraph's hanging indent, and
evens out each sentence's lines separately. It works with all the other options. At a width of 50:

    // Flush sends the buffered data
    // to the client straight away.
    // It is safe to call twice.
    // It blocks until the write is done.

A sentence ends with a word that ends in `.`, `?` or `!`, perhaps before any of `)`, `]`, `"` and
`'`, unless the next word starts with a lowercase letter. An item's own number, an initial such as
`B.` or `(J.`, and a word that ends in `e.g.`, `i.e.`, `E.g.` or `I.e.` end no sentence. `B.)` and
`e.g.)` do end one.

The other rules for refilling still apply. A paragraph that fits stays untouched, and a sentence
stays with the one before it if its first word can't start a line, as `2.` and `Note:` can't.

## Only the lines that you changed
`--lines 7,12-30` chooses those lines of one file. They're numbered from 1, as the file was before
the run, and a range includes both ends. A refill moves lines, so the same `--lines` may choose
something else next time.

`--diff` chooses the lines that a unified diff on standard input adds, as `git diff`, `git show` or
`diff -u` prints it. Its names are relative to the current folder, so in a subfolder use
`git diff --relative`. A file that no longer has the diff's added lines and context is left alone,
with an error. One that gains no lines, or whose language can't be told, is passed over.

A paragraph with a chosen line is refilled in full, and a preview shows only the stretches that have
one. If refilling just those would make a later run treat the rest of their comment differently,
they're left too long, and the preview says so.

## Checking before a commit
`--check` saves nothing. It lists each paragraph that the same run without it would refill, so not
one that would be left too long:

    queue.c:4-5: would be refilled

It exits with 1 if some file had an error, else with 3 if it listed anything. To stop a commit that
adds such a paragraph, make this an executable `.git/hooks/pre-commit`:

    #!/bin/sh
    git diff --cached -U0 --no-color --no-ext-diff --src-prefix=a/ --dst-prefix=b/ |
      rewrap --diff --check

Then `git diff --cached | rewrap --diff` mends them, and `git add` stages the result. The hook reads
the working files, so one that's only partly staged may not match the diff.

## Limits

**Some text is refilled that should keep its shape.**
- Code or a table that reads like sentences can be taken for prose, even inside `<PRE>` or
  `<code language="cs">`.
- An indent doesn't protect a sample if the blank lines around it have no comment marker.
- A Go example's output is refilled if a statement follows it, and its test then fails.
- The list of directives is fixed, so others are refilled, such as `tslint:disable-next-line` and an
  init script's `Short-Description:`. So is a type in JSDoc.
- A link definition can be split if it follows a bullet, has a space in its target, or has none
  after its colon.
- A fence protects nothing after two list markers, as in `` 2. - ``` ``, and neither do four tildes
  before several words.

**Some lists aren't recognized.** Their items may be run together, and a break can put such a marker
at the start of a line. That's so for `aa)`, `(xc)`, `一、`, `Step 1.`, `#1`, a bare `[ ]`, a bullet
that touches its text, `<LI>`, `<li class="x">`, `<dt>` and `<dd>`.

**Some new breaks and margins do harm.**
- In a Go comment with no space after its `//`, a break before the word `export` makes a cgo
  directive, and the program may no longer build.
- A break may fall inside `{@link Some name}`.
- Directly under a line that starts with `Note:`, a sentence that goes on with `result: we want…` is
  taken for a term, and hangs.
- `go doc` shows the hanging lines of `// Close - closes the file…` as code, and prints the ` * `
  that a split `/* … */` gets.
- With `--sentences`, most abbreviations end a sentence, so `Dr. Lee` is split.

**Some prose is left too long.** That happens to short sentences that each end in `.<br>`, to text
under a term that reads as code, such as `ids: List[int]`, and to a sentence with the comment marker
in it, such as `use the # sign` in Python.

**A save replaces the file.** Its other hard links keep the old text, its set-user-ID and
set-group-ID bits are lost, and a read-only file may be replaced without a warning.

**Some diffs don't work.**
- With Git's `diff.mnemonicPrefix`, `git diff | rewrap --diff` doesn't find the files. Give Git
  `--src-prefix=a/ --dst-prefix=b/`, as the hook does.
- The hook refuses a commit that adds a submodule with a name like `three.js`. With Git's
  `diff.submodule=log`, it refuses one that only adds a submodule, whatever its name.
- A diff that adds a symbolic link with a name like `a.py` doesn't match that file.

**A paragraph of megabytes** may be slow at a width near 1,000,000.
