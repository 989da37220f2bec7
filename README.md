# rewrap

Rewraps overlong prose in source comments, and saves the files in place. It judges each stretch of
a comment to be prose, a list, a quotation, a table, a drawing or code. Only a paragraph that goes
past the width is refilled, in lines of even length and with its hanging indent.

Build it with `stet release -o out/rewrap`.

    out/rewrap [--preview] [--width N] [--tab-width N] [--language NAME] FILE...

The width is 80 columns and a tab is 4, unless you choose others. `--preview` saves nothing, and
explains what each stretch was judged to be. If codes.c is:

    // These are the codes that it returns when the server is busy:
    //   429   too many requests were sent in the last minute
    //   503   down

then `out/rewrap --preview --width 50 codes.c` prints:

    codes.c:1: prose (reads as running text): refilled
      - // These are the codes that it returns when the server is busy:
      + // These are the codes that it
      + // returns when the server is busy:
    codes.c:2-3: table (its text is lined up in columns): left as it is
        //   429   too many requests were sent in the last minute
        //   503   down

A link definition, such as `[the design notes]: docs/design.html "An optional title"`, is left
exactly as it is, however long, and the prose around it is still refilled.

It knows C and C++, C#, CSS, Go, Java, JavaScript and TypeScript, Kotlin, Python, Rust, shell, SQL,
Stet, Swift, TOML and YAML, by a file's extension or its `#!` line. Files have to be UTF-8.

It exits with 0 if all went well, 1 if some file couldn't be rewrapped, and 2 for a wrong command
line. One bad file doesn't stop the others.

The judging is guesswork, tuned for English, and it leans toward leaving text alone. Code or a table
that reads just like sentences can be taken for prose, so preview first. To protect something,
indent it four spaces past the text around it, or put it between ` ``` ` lines.

## How far to trust it

**Proved**
- Dividing a paragraph's words into lines keeps them all, in order.
- No line that it makes, after a paragraph's first, starts with `-`, `*`, `+` or `•`, or with a
  number or a letter followed by `.` or `)`, as a word of its own.
- Given the widths of the pieces that can't be split, each line fits or is a single piece, and no
  other breaks leave a smaller sum of squares of unused columns.
- A stretch that's judged to be a table, a drawing or code is never chosen for refilling. Nor is a
  paragraph whose lines all fit, or a stretch with a line that's recognized as a link definition.
- A preview changes no file.

**Checked on every run.** Before a file is saved, its new text is read afresh. Every comment has to
have the same words in the same order, and all else has to be the same byte for byte. The check
finds comments and their margins with the same code as the rest of the program.

**Only tested**
- Finding comments, judging stretches, measuring widths and splitting text into words.
- Recognizing link definitions, and refilling the prose around them.
- Putting the new lines in the file, with their margins, and leaving the other stretches as they are.
- Keeping other markup, such as `(iv)`, `>`, `@param` or `Note:`, from starting a new line.
- That a second run changes nothing.
- That a crash or a full disk leaves the old file or the new one. An edit that another program saves
  during a run is kept, unless it comes just as the new file is being written.
