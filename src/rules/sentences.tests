// With --sentences, a refill starts sentences on new lines. paragraph.tests has more on their ends.
import server/scenarios { CommandResult, run_command, write_file }
import ../helpers { rewrapped }
import ../languages { Language }
import ../main { with_tool }
import ../page { Page, Width }
import ../rewrap
import ./chosen_lines { Drawn, check_then_save }
import ./drawn { Shape, Style, frame_of, with_prose, with_shapes }

fn by_sentence(source: Str, width: Width = 36) -> Text {
  rewrap.run(source, :c, Page { width, breaks_sentences: true }).text
}

test "sentences start on new lines with --sentences, and not without it" with scenarios {
  source = """
    // Flush sends the buffered data to the client straight away.
    // It is safe to call twice. It blocks until the write is done.
    func Flush() \{}

    """
  with_tool(() => {
    write_file("flush.go", source)
    expect run_command("--preview --sentences -w 50 flush.go") == CommandResult {
      stdout: """
        flush.go:1-2: prose (reads as running text): refilled
          - // Flush sends the buffered data to the client straight away.
          - // It is safe to call twice. It blocks until the write is done.
          + // Flush sends the buffered data
          + // to the client straight away.
          + // It is safe to call twice.
          + // It blocks until the write is done.

        """,
    }

    expect run_command("--preview -w 50 flush.go") == CommandResult {
      stdout: """
        flush.go:1-2: prose (reads as running text): refilled
          - // Flush sends the buffered data to the client straight away.
          - // It is safe to call twice. It blocks until the write is done.
          + // Flush sends the buffered data to the
          + // client straight away. It is safe to call
          + // twice. It blocks until the write is done.

        """,
    }
  })
}

test "sentences stay together if their paragraph fits, or if no break would help" {
  expect by_sentence("// It fits. So does this.\n") == "// It fits. So does this.\n"

  unbreakable = "// It is in the file. Its name is\n// some_name_that_is_far_too_long_for_it.\n"
  expect rewrap.run(unbreakable, :c, Page { width: 36, breaks_sentences: true }).findings[0].outcome
    is :unbreakable
}

test "a sentence may end inside quotes or brackets" with scenarios {
  source = """
    -- The log says "try again." Never retry a write! (It may have been saved.) 30 seconds is enough.
    SELECT 1;

    """
  with_tool(() => {
    write_file("retry.sql", source)
    expect run_command("--preview --sentences -w 60 retry.sql") == CommandResult {
      stdout: """
        retry.sql:1: prose (reads as running text): refilled
          - -- The log says "try again." Never retry a write! (It may have been saved.) 30 seconds is enough.
          + -- The log says "try again."
          + -- Never retry a write!
          + -- (It may have been saved.)
          + -- 30 seconds is enough.

        """,
    }
  })
}

test "an e.g., an initial and a word before a lowercase letter end no sentence" with scenarios {
  source = """
    /// Some systems (e.g. Linux) need the fix that Ann B. Lee wrote. It takes approx. two seconds.
    fn fix() \{}

    """
  with_tool(() => {
    write_file("fix.rs", source)
    expect run_command("--preview --sentences -w 70 fix.rs") == CommandResult {
      stdout: """
        fix.rs:1: prose (reads as running text): refilled
          - /// Some systems (e.g. Linux) need the fix that Ann B. Lee wrote. It takes approx. two seconds.
          + /// Some systems (e.g. Linux) need the fix that Ann B. Lee wrote.
          + /// It takes approx. two seconds.

        """,
    }
  })
}

test "an E.g. and an initial after an opening bracket end no sentence" with scenarios {
  fix_c = """
    // Some systems need it. E.g. Linux does, as we know (J. Lee saw it). The rest use a lock (plan B.) Both work.

    """
  with_tool(() => {
    write_file("fix.c", fix_c)
    expect run_command("--preview --sentences -w 60 fix.c") == CommandResult {
      stdout: """
        fix.c:1: prose (reads as running text): refilled
          - // Some systems need it. E.g. Linux does, as we know (J. Lee saw it). The rest use a lock (plan B.) Both work.
          + // Some systems need it.
          + // E.g. Linux does, as we know (J. Lee saw it).
          + // The rest use a lock (plan B.)
          + // Both work.

        """,
    }
  })
}

test "a tag may end a sentence, and an item's own number doesn't" {
  expect by_sentence("// <li>Yes. It is one that we can keep.")
    == "// <li>Yes.\n//     It is one that we can keep."
  expect rewrapped("// <li>Yes. It is one that we can keep.", 36).starts_with("// <li>Yes. It is")

  number = each("12.", "iv.", "2a.", "1.)")
  expect by_sentence("// {number} See step 2. Then wait for the rest.")
    == "// {number} See step 2.\n//     Then wait for the rest."
}

test "sentences hang under an item's text and keep their quotation marks" with scenarios {
  source = """
    # 1. Take the lock before the queue is read. Another worker may be holding it.
    # 2. Read the queue. Then let go.
    #
    # > Is the queue empty? Then the worker waits for the next request to come in.
    x = 1

    """
  with_tool(() => {
    write_file("steps.py", source)
    expect run_command("--preview --sentences -w 44 steps.py") == CommandResult {
      stdout: """
        steps.py:1: list (starts with a bullet or a number): refilled
          - # 1. Take the lock before the queue is read. Another worker may be holding it.
          + # 1. Take the lock before the queue is read.
          + #    Another worker may be holding it.
        steps.py:2: list (starts with a bullet or a number): fits
            # 2. Read the queue. Then let go.
        steps.py:4: quotation (each line starts with >): refilled
          - # > Is the queue empty? Then the worker waits for the next request to come in.
          + # > Is the queue empty?
          + # > Then the worker waits for
          + # > the next request to come in.

        """,
    }
  })
}

test "a sentence starts at the hanging indent that the paragraph has" {
  expect by_sentence("// @return The size. It is never less than\n//   one byte. Use it.")
    == "// @return The size.\n//   It is never less than one byte.\n//   Use it."
}

test "sentences keep a block comment's style" with scenarios {
  source = """
    /* Frees the buffer. The caller must not use any pointer into it once this has returned. */
    void release(void);

    """
  with_tool(() => {
    write_file("free.c", source)
    expect run_command("--preview --sentences -w 50 free.c") == CommandResult {
      stdout: """
        free.c:1: prose (reads as running text): refilled
          - /* Frees the buffer. The caller must not use any pointer into it once this has returned. */
          + /* Frees the buffer.
          +  * The caller must not use any pointer
          +  * into it once this has returned. */

        """,
    }
  })
}

test "a sentence that starts with a symbol never joins the comment marker" {
  expect by_sentence("//Is this one any longer? (Yes.) So it is filled.")
    == "//Is this one any longer? (Yes.)\n//So it is filled."
}

test "each sentence gets its line with its margin, and the shapes between are untouched" (
  shapes: List<Shape>,
  style: Style,
  language: Language,
  is_quoted: Bool,
  is_crlf: Bool,
) {
  framed = frame_of(style, language).around(with_shapes(shapes), is_quoted)
  outline = framed.replace("\n", if is_crlf { "\r\n" } else { "\n" })
  sentences = ["It is short.", "Is this one any longer?", "Yes (it is.)", "So it is filled."]
  sources = [" ", "  ", "\n"].map(gap => with_prose(outline, sentences.join(gap)))
  page = Page { width: 44, breaks_sentences: true }
  for source in sources { expect rewrap.run(source, language, page).text == sources[2] }
}

test "--sentences refills only the lines that a diff adds" with scenarios {
  source = """
    // The queue holds the requests. They wait there for a worker.
    int queue;
    // The pool holds the workers. They have nothing to do just now.
    int pool;

    """
  input = """
    --- a/queue.c
    +++ b/queue.c
    @@ -2,2 +2,3 @@
     int queue;
    +// The pool holds the workers. They have nothing to do just now.
     int pool;

    """
  with_tool(() => {
    write_file("queue.c", source)
    expect run_command("--preview --sentences -w 50 --diff", input) == CommandResult {
      stdout: """
        queue.c:3: prose (reads as running text): refilled
          - // The pool holds the workers. They have nothing to do just now.
          + // The pool holds the workers.
          + // They have nothing to do just now.

        """,
    }
  })
}

test "--sentences works with --lines and --check, and is saved" with scenarios {
  long_line = "// It is. So is the next one.\n"
  drawn = Drawn {
    source: "{long_line}int a;\n{long_line}",
    listing: "a.c:3: would be refilled\n",
    saved: "{long_line}int a;\n// It is.\n// So is the\n// next one.\n",
  }

  with_tool(() => check_then_save(drawn, "--sentences --lines 3 a.c"))
}
