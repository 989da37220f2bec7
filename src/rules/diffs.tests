// --diff chooses the lines that a diff adds, in the files that match it.
import server/scenarios { CommandResult, check_concurrent, read_file, run_command, write_file }
import ../main { long_file, with_tool }
import ./chosen_lines { Pick, check_then_save, drawn_from }

const cache = "// The cache keeps each value until the server asks for room."
const store = "// The store writes each value to the disk before it answers."

test "a diff's added lines are refilled, and its context lines aren't" with scenarios {
  input = """
    diff --git a/cache.go b/cache.go
    index 89afc1e..fdc0cf7 100644
    --- a/cache.go
    +++ b/cache.go
    @@ -1,6 +1,6 @@
     package cache
    \u{20}
    -// The cache keeps values.
    +{cache}
     var cache int
    \u{20}
     {store}

    """
  with_tool(() => {
    write_file("cache.go", "package cache\n\n{cache}\nvar cache int\n\n{store}\nvar store int\n")
    expect run_command("--diff -w 50", input)
      == CommandResult { stderr: "cache.go: refilled 1 paragraph\n" }
    expect run_command("--preview -w 50 cache.go").stdout == """
      cache.go:3-4: prose (reads as running text): fits
          // The cache keeps each value
          // until the server asks for room.
      cache.go:7: prose (reads as running text): refilled
        - // The store writes each value to the disk before it answers.
        + // The store writes each value to
        + // the disk before it answers.

      """
  })
}

test "a diff chooses just the lines that it adds" (picks: List<Pick>, has_context: Bool)
    with scenarios {
  drawn = drawn_from(picks)
  var input = "--- a/a.c\n+++ b/a.c\n@@ -1 +0,0 @@\n-gone\n"
  for at, line in drawn.source.lines() {
    header = "@@ -{at + 2} +{at + 1} @@\n"
    if drawn.numbers.has(at + 1) {
      input.add("{header}-gone\n+{line}\n")
    } else if has_context {
      input.add("{header} {line}\n")
    }
  }

  with_tool(() => check_then_save(drawn, "--diff", input))
}

test "a diff from Git may have quoted names, deleted files and unknown languages" with scenarios {
  input = """
    diff --git "a/caf\\303\\251.py" "b/caf\\303\\251.py"
    new file mode 100644
    index 0000000..a71fba9
    --- /dev/null
    +++ "b/caf\\303\\251.py"
    @@ -0,0 +1,2 @@
    +# The menu is read from the disk once, when the shop opens.
    +menu = []
    \\ No newline at end of file
    diff --git a/db/users.sql b/db/users.sql
    index a57fdc0..907b95e 100644
    --- a/db/users.sql
    +++ b/db/users.sql
    @@ -1,4 +1,4 @@
     -- The table of users is read by every service that we have.
     select 1;
    --- Old note.
    +-- The second query counts the users who signed in today.
     select 2;
    diff --git a/gone.c b/gone.c
    deleted file mode 100644
    index c21452d..0000000
    --- a/gone.c
    +++ /dev/null
    @@ -1 +0,0 @@
    -int gone;
    diff --git a/notes.txt b/notes.txt
    index 26819c7..1fb80d9 100644
    --- a/notes.txt
    +++ b/notes.txt
    @@ -1 +1,2 @@
     One.
    +# This is a long line in a file whose language nobody can tell.

    """
  with_tool(() => {
    write_file("café.py", "# The menu is read from the disk once, when the shop opens.\nmenu = []")
    write_file(
      "db/users.sql",
      """
        -- The table of users is read by every service that we have.
        select 1;
        -- The second query counts the users who signed in today.
        select 2;

        """,
    )
    write_file(
      "notes.txt",
      "One.\n# This is a long line in a file whose language nobody can tell.\n",
    )
    expect run_command("--diff --check -w 50", input) == CommandResult {
      exit_code: 3,
      stdout: "café.py:1: would be refilled\ndb/users.sql:3: would be refilled\n",
    }
  })
}

fn with_two_files(scene: fn()) {
  with_tool(() => {
    write_file("one.c", "{store}\nint one;\n{cache}\n")
    write_file("two.c", "int two;\r\n{store}\r\n")
    scene()
  })
}

test "a file that doesn't match the diff is left alone, and the others go on" with scenarios {
  input = """
    --- one.c.orig\t2027-01-05 10:00:00 +0000
    +++ one.c\t2027-01-06 10:00:00 +0000
    @@ -0,0 +1 @@
    +{cache}
    --- two.c.orig\t2027-01-05 10:00:00 +0000
    +++ two.c\t2027-01-06 10:00:00 +0000
    @@ -1 +1,2 @@
     int two;
    +{store}

    """
  with_two_files(() => {
    stderr = "rewrap: one.c: doesn't match the diff\n"
    expect run_command("--diff --check -w 50", input)
      == CommandResult { exit_code: 1, stdout: "two.c:2: would be refilled\n", stderr }
    expect run_command("--diff -w 50", input)
      == CommandResult { exit_code: 1, stderr: stderr + "two.c: refilled 1 paragraph\n" }
    expect read_file("one.c") == "{store}\nint one;\n{cache}\n"
  })
}

test "a diff that's cut short is refused before any file is touched" with scenarios {
  input = """
    --- a/one.c
    +++ b/one.c
    @@ -0,0 +1 @@
    +{store}
    --- a/two.c
    +++ b/two.c
    @@ -1 +1,3 @@
     int two;
    +{store}

    """
  with_two_files(() => {
    expect run_command("--diff -w 50 " + each("--check", ""), input)
      == CommandResult { exit_code: 2, stderr: "rewrap: the diff is cut short\n" }
    expect read_file("one.c") == "{store}\nint one;\n{cache}\n"
  })
}

// A diff that adds this line to the top of a file.
fn adding(name: Str, line: [u8] = "// aaaa bbbb cccc dddd") -> List<u8> {
  concat(["--- /dev/null\n+++ {name}\n@@ -0,0 +1 @@\n+", line, "\n"])
}

test "--diff takes no file and no lines, and its input may be empty" with scenarios {
  with_tool(() => {
    expect run_command("--diff") == CommandResult {}
    expect run_command("-w 20 --diff " + each("a.c", "--lines 1"), adding("a.c")).exit_code == 2
    expect run_command("-w 20 --diff", adding("a.c") + adding("./a.c"))
      == CommandResult { exit_code: 2, stderr: "rewrap: the diff names ./a.c twice\n" }
    expect read_file("a.c") == long_file
  })
}

test "a name that's absolute, has a .. part or is missing is an error for that file"
    with scenarios {
  outside = "a diff can only name a file below the current folder"
  (name, problem) = each(
    ("/a.c", outside),
    ("../b", outside),
    ("src/../a.c", outside),
    ("no/gone.c", "no such file or folder"),
  )
  with_tool(() => {
    expect run_command("-w 20 --diff", adding(name) + adding("./a.c")) == CommandResult {
      exit_code: 1,
      stderr: "rewrap: {name}: {problem}\n./a.c: refilled 1 paragraph\n",
    }
  })
}

test "a diff's file is passed over unless its name, its #! line or an option tells its language"
    with scenarios {
  with_tool(() => {
    write_file("docs/latin.txt", [0xe9, '\n'])
    others = adding("gone") + adding("docs") + adding("docs/latin.txt", [0xe9])
    expect run_command("--diff", others) == CommandResult {}

    line = "# aaaa bbbb cccc dddd"
    input = "--- build\n+++ build\n@@ -1,0 +2 @@\n+{line}\n"
    write_file("build", "\n{line}\n")
    expect run_command("--diff --check -w 20", input) == CommandResult {}
    expect run_command("--diff --check -w 20 -l shell", input).exit_code == 3
    write_file("build", "#!/bin/sh\n{line}\n")
    expect run_command("--diff --preview -w 20", input).stdout.starts_with("build:2: prose")
  })
}

test "a diff and another run at once act as if one ran after the other" with scenarios {
  with_tool(() => check_concurrent("-w 20 --diff", "-w 14 a.c", first_input: adding("a.c")))
}
