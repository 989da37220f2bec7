# Reviews

## 2027-01-07, at cd4f164

### What I tried
- About 33,000 real files, mostly Python, Go and C, at 80 columns and at 60 with `--sentences`. No
  panic, no valid file refused, and a second run changed nothing. I read about 90 of the refills,
  picked for looking risky, and searched those of `--sentences` for missed sentence ends: none.
- 160,000 random files of odd comments, with and without `--sentences`. A second run changed
  nothing, and a random diff followed by the whole file equaled the whole file at once.
- By hand: strings that resemble comments, lists, fences, directives, Git's forms of diff, links in
  and out of the current folder, pipes, odd names and permissions. Nothing was edited outside the
  FILEs and the current folder.
- 26 shapes of very large input. All took under 3 s but one that no user would have: a Python file
  with an 8 MB first line and 40,000 long comments took 13 s.

### Bugs, worst first
Each input was run as `rewrap FILE`, which exited with 0 and gave no warning.

**1. A numbered item is run into the one above it, if that ends in a comma, `or` or `and`.** list.c:

    // A request is dropped if:
    // 1. the queue is full,
    // 2. the client has gone away before any of the workers was free to take it up, or
    // 3. the server is stopping.

Item 2 should be refilled alone, with its hanging indent, since each item is a paragraph of its own
(NOTES.md). Instead the list loses its last item:

    // 2. the client has gone away before any of the workers
    // was free to take it up, or 3. the server is stopping.

With `--sentences` and `3. The server`, one line ends in `or 3.` and the next starts with `The`.
Real code has this, such as Go's go/ast/commentmap.go, with `1)` and `2)`. Defined terms are joined
too, as in terms.py:

    # red: the request has failed and it will not be tried again by any of the workers,
    # green: the request is done.

Its second line becomes `# again by any of the workers, green: the request is done.`

**2. Code between fences is refilled, if the fence is under `@example`.** users.ts:

    /**
     * @example
     * ```ts
     * @ApiOperation({ summary: "Returns the list of all of the users in the group" })
     * findAll() {}
     * ```
     */

Nothing should change (rule 8), and nothing does without the `@example` line. With it, the sample is
broken in the middle of its string, whether the fences are backticks or tildes:

     * @ApiOperation({ summary: "Returns the list
     *     of all of the users in the group" })

**3. A new break makes a cgo directive, and the program no longer builds.** main.go:

    package main

    import "C"

    //Add is the only one of the functions that we export to the callers that are written in C.
    func Add() {}

    func main() {}

It should still build, since only a comment's layout may change. The new second line is
`//export to the callers that are written in C.`, and `go build` then fails with "export comment has
wrong name".

**4. Text in a here-document, and a table's data, are taken for comments.** None of these three
files should change (rule 2), and in each the long line is split in two. In the scripts, bash then
prints other text than before. match.sh:

    if [[ a =~ ^(#|a) ]]; then cat <<EOF
    # It is a sentence in a string that goes on past the width of the page and then some more of it.
    EOF
    fi

joined.sh, where the backslash keeps the first `EOF` from ending the text:

    cat <<EOF
    foo \
    EOF
    # It is a sentence in a string that goes on past the width of the page and then some more of it.
    EOF

dump.sql, in pg_dump's format, where one row of data becomes two:

    COPY notes (body) FROM stdin;
    -- It is a sentence in a string that goes on past the width of the page and then some more of it.
    \.

**5. A known linter directive is split, if it follows a comment's text.** link.py:

    # See the page at https://example.com/a/very/long/path/that/goes/on/and/on/and/on/for/ever  # noqa: E501

Known directives are untouched (NOTES.md), so `# noqa: E501` should stay whole. The address's line
now ends in `# noqa:`, and `# E501` is on the next.

**6. A save drops the set-group-ID bit.** Permissions are kept (NOTES.md), but a C file with mode
2775 and one long comment has mode 775 afterward.

### Known gaps, for the owner to decide
README.md or NOTES.md names each of these. I tried them, and each could hurt.
- **Code and tables can be taken for prose.** Python's lib2to3/tests/data/py3_test_grammar.py has the
  disabled line `#self.assertEqual([ x() for x in lambda: True, lambda: False if x() ], [True])`,
  which is split. So are lines that read like sentences inside C#'s `<code language="cs">`. Should
  such tags count as fences?
- **Lists with other markers are run together.** That's so for `aa)`, and also for `Step 1.`, `#1`
  and a bare `[ ]`, which README.md doesn't name.
- **Other tools' directives are refilled.** An init script's long `# Short-Description: …` is split
  over two lines, and so is a long `// tslint:disable-next-line …`.
- **`--sentences` can make prose that later runs pass over.** After it splits
  `@param size The size. It is the number of…`, the second line is judged to be code. It's never
  refilled again, however long it gets, so `--check` won't list it.
- **`--sentences` splits names and examples,** at `Dr. Wu`, `e.g.) Linux` and `E.g. Linux`. The last
  leaves `E.g.` alone on a line. This is the open question in NOTES.md.
- **A file's other hard links keep the old text,** with no warning.
