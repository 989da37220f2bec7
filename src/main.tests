// These tests run the real main on a simulated machine.
import sim
import server/scenarios {
  CommandResult, check_all_or_nothing, check_concurrent, read_file, run_command, write_file,
}

pub const long_file = "// aaaa bbbb cccc dddd\nint a;\n"
pub const wrapped_file = "// aaaa bbbb\n// cccc dddd\nint a;\n"

pub fn with_tool(scene: fn()) {
  scenarios.run(main, autostart: false, files: [("a.c", long_file)], scene)
}

test "a file is saved in place, and only if it has to change" with scenarios {
  with_tool(() => {
    expect run_command("a.c") == CommandResult {}
    expect read_file("a.c") == long_file
    expect run_command("-w 20 a.c") == CommandResult { stderr: "a.c: refilled 1 paragraph\n" }
    expect read_file("a.c") == wrapped_file
    expect run_command("-w 20 a.c") == CommandResult {}
  })
}

test "README.md's first example runs as shown" with scenarios {
  rows = "//   429   too many requests were sent in the last minute\n//   503   down\n"
  with_tool(() => {
    write_file("codes.c", "// These are the codes that it returns when the server is busy:\n{rows}")
    expect run_command("--width 50 codes.c")
      == CommandResult { stderr: "codes.c: refilled 1 paragraph\n" }
    expect read_file("codes.c")
      == "// These are the codes that it\n// returns when the server is busy:\n{rows}"
  })
}

test "a preview shows the change and doesn't make it" with scenarios {
  with_tool(() => {
    expect run_command("--preview -w 20 a.c") == CommandResult {
      stdout: """
        a.c:1: prose (reads as running text): refilled
          - // aaaa bbbb cccc dddd
          + // aaaa bbbb
          + // cccc dddd

        """,
    }

    expect read_file("a.c") == long_file
    expect run_command("-p gone.c")
      == CommandResult { exit_code: 1, stderr: "rewrap: gone.c: no such file or folder\n" }
  })
}

test "the language and the tab width can be chosen" with scenarios {
  with_tool(() => {
    write_file("build", "\t# aaaa bbbb cccc\n")
    expect run_command("-w 20 -l python build") == CommandResult {}
    expect run_command("-w 20 -l python --tab-width 8 build").exit_code == 0
    expect read_file("build") == "\t# aaaa bbbb\n\t# cccc\n"
  })
}

test "a file that can't be rewrapped is reported, and doesn't stop the others" with scenarios {
  with_tool(() => {
    write_file("notes.txt", long_file)
    write_file("open.c", long_file + "/*")
    write_file("latin.c", concat([long_file.bytes, [0xe9]]))
    expect run_command("-w 20 gone.c notes.txt open.c latin.c a.c") == CommandResult {
      exit_code: 1,
      stderr: """
        rewrap: gone.c: no such file or folder
        rewrap: notes.txt: can't tell its language, so name one with --language
        rewrap: open.c:3: a string or a comment starts here and never ends
        rewrap: latin.c: it isn't UTF-8 text
        a.c: refilled 1 paragraph

        """,
    }

    expect read_file("open.c") == long_file + "/*"
    expect read_file("a.c") == wrapped_file
  })
}

test "a wrong command line exits with 2" with scenarios {
  with_tool(() => {
    expect run_command(
      each("", "-w 0 a.c", "-w wide a.c", "-l cobol a.c", "--tab-width 0 a.c")
    ).exit_code == 2
  })
}

test "whatever fails, the file is the old one or the new one" with scenarios {
  with_tool(() => check_all_or_nothing("-w 20 a.c"))
}

test "two runs at once act as if one ran after the other" with scenarios {
  with_tool(() => check_concurrent("-w 20 a.c", "-w 14 a.c"))
}

// The first nine operations read the file and then check it again. The five after those write and
// rename the new one, and `io.update` can't notice an edit that comes among them.
test "an edit that's saved while the file is being rewrapped isn't overwritten" with scenarios {
  with_tool(() => {
    (result, edited) = sim.pause_at_file_operation(
      each(1..=9),
      1m,
      () => run_command("-w 20 a.c"),
      _ => write_file("a.c", long_file + "int b;\n"),
    )

    expect result.exit_code == 0 and edited is not none
    expect read_file("a.c") == wrapped_file + "int b;\n"
  })
}

pub const queue = """
  // The queue holds the requests that are waiting for a worker.
  //
  // - The oldest request is the first one to be given to a worker.
  // - A request that has waited for more than a minute is dropped and
  //   its caller is told.
  //
  // ```
  // this line is fenced and so it stays as it is, however long
  // ```
  int queue;
  // The pool holds the workers that have nothing to do just now.
  int pool;

  """

test "a check lists what would be refilled, and not what would be left too long" with scenarios {
  with_tool(() => {
    write_file("queue.c", queue)
    write_file(
      "link.py",
      "# https://example.com/a/very/long/address/that/cannot/be/split.html\n\n# This one fits.\nx = 1\n",
    )
    expect run_command("--check -w 50 link.py queue.c") == CommandResult {
      exit_code: 3,
      stdout: """
        queue.c:1: would be refilled
        queue.c:3: would be refilled
        queue.c:4-5: would be refilled
        queue.c:11: would be refilled

        """,
    }

    expect read_file("queue.c") == queue
  })
}

test "a check exits with 1 for an error, else with 3 if it listed anything" with scenarios {
  with_tool(() => {
    write_file("b.c", wrapped_file)
    expect run_command("--check -w 20 b.c") == CommandResult {}
    expect run_command("--check -w 20 a.c b.c").exit_code == 3
    expect run_command("--check -w 20 {each("gone.c a.c", "a.c gone.c")}") == CommandResult {
      exit_code: 1,
      stdout: "a.c:1: would be refilled\n",
      stderr: "rewrap: gone.c: no such file or folder\n",
    }

    expect run_command("--check --preview a.c").exit_code == 2
  })
}

test "a preview says why a paragraph is left too long" with scenarios {
  long_c = """
    // https://example.com/a/very/long/address/that/cannot/be/split/anywhere.html
    int a;
                                                        // There is no room for this one.
    int b;
    // The function then goes on and compares the whole of each of the two long
    // strings with one another by calling
    // traits::compare(substring.data(), str.data(), rlen, a[0], b[0],

    """
  old_py = """
    # This is a module that does the reading of all of the files that we have.
    # -*- coding: latin-1 -*-
    x = 1

    """
  with_tool(() => {
    write_file("long.c", long_c)
    write_file("old.py", old_py)
    expect run_command("--preview -w 62 long.c old.py") == CommandResult {
      stdout: """
        long.c:1: prose (reads as running text): too long, but no break would help
            // https://example.com/a/very/long/address/that/cannot/be/split/anywhere.html
        long.c:3: prose (reads as running text): too long, but indented too far to refill
                                                                // There is no room for this one.
        long.c:5-6: prose (reads as running text): too long, but new breaks would change how the lines near it are judged
            // The function then goes on and compares the whole of each of the two long
            // strings with one another by calling
        long.c:7: code (has the words and symbols of code): left as it is
            // traits::compare(substring.data(), str.data(), rlen, a[0], b[0],
        old.py:1: prose (reads as running text): too long, but new breaks would change the encoding that Python reads
            # This is a module that does the reading of all of the files that we have.
        old.py:2: code (is for another tool to read): left as it is
            # -*- coding: latin-1 -*-

        """,
    }
  })
}

test "a tab and a wide character are measured by their columns" with scenarios {
  source = "\t# The word 言葉 takes four columns of it.\r\nx = 1\r\n"
  with_tool(() => {
    write_file("build", source)
    expect run_command("--preview -w 48 --tab-width 8 -l python build") == CommandResult {
      stdout: """
        build:1: prose (reads as running text): refilled
          - \t# The word 言葉 takes four columns of it.
          + \t# The word 言葉 takes
          + \t# four columns of it.

        """,
    }
  })
}

test "a check reports each file that it can't read, and lists the others" with scenarios {
  open_c = """
    // It is a sentence that goes on past the width of the page.
    int a;
    /* never closed

    """
  notes_txt = "// It is a sentence that goes on past the width of the page.\n"
  good_c = "// It is a sentence that goes on past the width of the page.\n"
  with_tool(() => {
    write_file("open.c", open_c)
    write_file("notes.txt", notes_txt)
    write_file("good.c", good_c)
    expect run_command("--check -w 40 open.c notes.txt gone.c good.c") == CommandResult {
      exit_code: 1,
      stdout: "good.c:1: would be refilled\n",
      stderr: """
        rewrap: open.c:3: a string or a comment starts here and never ends
        rewrap: notes.txt: can't tell its language, so name one with --language
        rewrap: gone.c: no such file or folder

        """,
    }
  })
}
