# Reviews

## 2027-01-07, at cd4f164

### What I tried
- About 33,000 real files, mostly Python, Go and C, at 80 columns and at 60 with `--sentences`. No
  panic, no valid file refused, and a second run changed nothing. I read about 90 of the refills,
  picked for looking risky, and searched those of `--sentences` for missed sentence ends: none.
- 160,000 random files of odd comments, with and without `--sentences`. A second run changed
  nothing, and a random diff followed by the whole file equaled the whole file at once.
- By hand: strings that resemble comments, lists, fences, directives, Git's forms of diff, links in
  and out of the current folder, pipes, odd names and permissions. Nothing was edited outside the
  FILEs and the current folder.
- 26 shapes of very large input. All took under 3 s but one that no user would have: a Python file
  with an 8 MB first line and 40,000 long comments took 13 s.

### Bugs, worst first
Each input was run as `rewrap FILE`, which exited with 0 and gave no warning.

**1. A numbered item is run into the one above it, if that ends in a comma, `or` or `and`.** list.c:

    // A request is dropped if:
    // 1. the queue is full,
    // 2. the client has gone away before any of the workers was free to take it up, or
    // 3. the server is stopping.

Item 2 should be refilled alone, with its hanging indent, since each item is a paragraph of its own
(NOTES.md). Instead the list loses its last item:

    // 2. the client has gone away before any of the workers
    // was free to take it up, or 3. the server is stopping.

With `--sentences` and `3. The server`, one line ends in `or 3.` and the next starts with `The`.
Real code has this, such as Go's go/ast/commentmap.go, with `1)` and `2)`. Defined terms are joined
too, as in terms.py:

    # red: the request has failed and it will not be tried again by any of the workers,
    # green: the request is done.

Its second line becomes `# again by any of the workers, green: the request is done.`

**2. Code between fences is refilled, if the fence is under `@example`.** users.ts:

    /**
     * @example
     * ```ts
     * @ApiOperation({ summary: "Returns the list of all of the users in the group" })
     * findAll() {}
     * ```
     */

Nothing should change (rule 8), and nothing does without the `@example` line. With it, the sample is
broken in the middle of its string, whether the fences are backticks or tildes:

     * @ApiOperation({ summary: "Returns the list
     *     of all of the users in the group" })

**3. A new break makes a cgo directive, and the program no longer builds.** main.go:

    package main

    import "C"

    //Add is the only one of the functions that we export to the callers that are written in C.
    func Add() {}

    func main() {}

It should still build, since only a comment's layout may change. The new second line is
`//export to the callers that are written in C.`, and `go build` then fails with "export comment has
wrong name".

**4. Text in a here-document, and a table's data, are taken for comments.** None of these three
files should change (rule 2), and in each the long line is split in two. In the scripts, bash then
prints other text than before. match.sh:

    if [[ a =~ ^(#|a) ]]; then cat <<EOF
    # It is a sentence in a string that goes on past the width of the page and then some more of it.
    EOF
    fi

joined.sh, where the backslash keeps the first `EOF` from ending the text:

    cat <<EOF
    foo \
    EOF
    # It is a sentence in a string that goes on past the width of the page and then some more of it.
    EOF

dump.sql, in pg_dump's format, where one row of data becomes two:

    COPY notes (body) FROM stdin;
    -- It is a sentence in a string that goes on past the width of the page and then some more of it.
    \.

**5. A known linter directive is split, if it follows a comment's text.** link.py:

    # See the page at https://example.com/a/very/long/path/that/goes/on/and/on/and/on/for/ever  # noqa: E501

Known directives are untouched (NOTES.md), so `# noqa: E501` should stay whole. The address's line
now ends in `# noqa:`, and `# E501` is on the next.

**6. A save drops the set-group-ID bit.** Permissions are kept (NOTES.md), but a C file with mode
2775 and one long comment has mode 775 afterward.

### Known gaps, for the owner to decide
README.md or NOTES.md names each of these. I tried them, and each could hurt.
- **Code and tables can be taken for prose.** Python's lib2to3/tests/data/py3_test_grammar.py has the
  disabled line `#self.assertEqual([ x() for x in lambda: True, lambda: False if x() ], [True])`,
  which is split. So are lines that read like sentences inside C#'s `<code language="cs">`. Should
  such tags count as fences?
- **Lists with other markers are run together.** That's so for `aa)`, and also for `Step 1.`, `#1`
  and a bare `[ ]`, which README.md doesn't name.
- **Other tools' directives are refilled.** An init script's long `# Short-Description: …` is split
  over two lines, and so is a long `// tslint:disable-next-line …`.
- **`--sentences` can make prose that later runs pass over.** After it splits
  `@param size The size. It is the number of…`, the second line is judged to be code. It's never
  refilled again, however long it gets, so `--check` won't list it.
- **`--sentences` splits names and examples,** at `Dr. Wu`, `e.g.) Linux` and `E.g. Linux`. The last
  leaves `E.g.` alone on a line. This is the open question in NOTES.md.
- **A file's other hard links keep the old text,** with no warning.

## 2027-01-07, second review, at fd77d11

The bugs above aren't mended yet, and aren't repeated here.

### What I tried
- About 26,000 real files in the languages that the first review had little of: Java, JavaScript,
  YAML, Rust, shell, SQL, CSS and TOML. No panic, no valid file refused, and `--check` then listed
  nothing, with or without `--sentences`. Kotlin, Swift, C# and JSX got only a few cases by hand.
- Other tools as judges: javac's and Go's readings of doc comments before and after a refill, on
  all of their own sources, and `rustdoc --test` and `go test` on small cases.
- A long comment put between the lines of 3,500 real shell, YAML, TOML, Python and C++ files. Each
  language's own reader found the same program after the run.
- A Rust tree as one diff, with CRLF, byte-order marks and quoted names, which equaled a run on the
  whole files. README.md's hook in a real repository. Six runs on one file at once, another user's
  file and a name of 255 bytes. A 116 MB SQL dump took 17 s and 330 MB.

### Bugs, worst first
Except in bug 12, each input was run as `rewrap FILE`, which exited with 0 and gave no warning.

**7. Fenced code is refilled after a fence that an attribute opens, and a doc test breaks.** lib.rs,
whose first two lines are an idiom of Rust's standard library:

    #[cfg_attr(unix, doc = "```")]
    #[cfg_attr(not(unix), doc = "```ignore")]
    /// let a = 1;
    /// ```
    ///
    /// ```
    /// let total = 1 + 2; // This is folded to a constant by the compiler when it is built.
    /// ```
    pub fn f() {}

Nothing should change (rule 8). The long line is split, so that `constant by the compiler when it
is built.` is a line of code, and `rustdoc --test lib.rs`, which passed, fails. In JSDoc, a fenced
sample is refilled too if an earlier fence in its comment opens after a tag, as in
`` @returns ```js ``.

**8. A Go example's output is refilled if a statement follows it, and the test fails.** p_test.go:

    package p

    import "fmt"

    func Example() {
    	// Output:
    	// It is a sentence that goes on past the width of the page and then some more of it, too.
    	fmt.Println("It is a sentence that goes on past the width of the page and then some more of it, too.")
    }

The output of Go's examples is untouched (NOTES.md). It's split in two, and `go test`, which passed,
fails. Go's compress/zlib/example_test.go has this layout, with a shorter line.

**9. A statement is refilled as prose if it has a remark of its own.** Log2.java, with a line from
the JDK's java/lang/StableValue.java:

    /**
     * {@snippet lang = java:
     * int result = Log2Util.log2(16);   // May eventually constant fold to 4 at runtime
     * }
     */

Sample code keeps its shape (SPEC.md), and this isn't code that "reads just like sentences"
(README.md). Half of the remark becomes a line of the sample's code:

     * int result = Log2Util.log2(16);   // May
     * eventually constant fold to 4 at runtime

Disabled code fares the same, so it no longer works once it's uncommented. pyproject.toml, after
node-gyp's:

    # It is kept in the folder of the package, so that it also works with the newer versions.
    # dependencies = ["packaging"]  # Uncomment this line if the vendored version is removed.

Its second line becomes `# with the newer versions. dependencies = ["packaging"]  #`.

**10. Javadoc's `<LI>` items are run together, and text in `<PRE>` is refilled.** List.java:

    /**
     * <LI>The first item, which goes on past the width of the page and then some more.
     * <LI>The second item.
     */

Each item is a paragraph of its own (NOTES.md), as it is with `<li>`, and HTML's tags have no case.
The second line becomes ` * the page and then some more. <LI>The second item.` It happens to 17
paragraphs of the JDK, as in java/sql/DatabaseMetaData.java, and to `<li class="x">` too. Likewise
`<pre>` protects its lines and `<PRE>` doesn't, so a row is split in java/awt/event/KeyEvent.java.

**11. An indent doesn't protect a sample that empty lines set off.** usage.py:

    # Run it like this:

    #     Usage: it is run with the name of the file to read and the name of the other one

    # That is all.

README.md says to protect something with a blank line and an indent of four spaces, so nothing
should change. The sample is split after `the file`. It's kept only if the blank lines have a `#`.

**12. README.md's hook refuses a commit that adds a submodule such as three.js.** With that hook:

    git clone ../three.js && git add three.js && git commit -m "Add three.js"

The commit should go through, since it adds no comment, and README.md's limits name only symbolic
links. The hook prints `rewrap: three.js: it's a folder` and exits with 1. With Git's setting
`diff.submodule=log`, it also refuses a commit that only adds a submodule of any name, with
`standard input has no diff in it`.

### Known gaps, for the owner to decide
Each follows from a rule or a limit in README.md or NOTES.md. I tried them, and each could hurt.
- **New margins change what `go doc` shows.** A long `// Close - closes the file and…` is a term, so
  it hangs by four spaces. Go shows the rest of the sentence as a code block, and gofmt then
  rewrites it as one. Go's own sources have such comments. A split `/* Open opens… */` gets ` * `,
  which `go doc` prints in the middle of the sentence.
- **JSDoc's types are refilled.** A long `/** @type {"read only" | … | "append only" | …} */` was
  split in the middle of the string `"append only"`. I didn't try the result in TypeScript.
- **More lists are run together:** `<dt>` and `<dd>`, and bullets that touch their text, as in
  `•first` or `*first`.
- **Some of Markdown's link definitions are split:** one whose target has a space, as in
  `<docs/design notes.html>`, one with no space after its colon, and one that follows a bullet.
- **Some of Markdown's fences protect nothing:** one after two markers, as in `` 2. - ``` ``, and
  four tildes before several words, as in `~~~~ {.c caption="a b"}`.
