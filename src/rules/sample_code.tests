// Code in a comment is untouched, whether it's marked, indented or told by its words.
import server/scenarios { CommandResult, run_command, write_file }
import ../helpers { is_untouched, judged, long }
import ../main { with_tool }

test "each kind of code is left as it is, and the preview says why" with scenarios {
  source = """
    # It prints:
    #
    #     the name of each of the files that it has read
    #
    # >>> greet(names)
    # Hello to all of the people who are in the list
    #
    # total = count(first, second) + count(third, fourth)
    x = 1  # This remark is beside code and so it stays.

    """
  with_tool(() => {
    write_file("greet.py", source)
    expect run_command("--preview -w 40 greet.py") == CommandResult {
      stdout: """
        greet.py:1: prose (reads as running text): fits
            # It prints:
        greet.py:3: code (is indented as a sample): left as it is
            #     the name of each of the files that it has read
        greet.py:5-6: code (is marked as an example): left as it is
            # >>> greet(names)
            # Hello to all of the people who are in the list
        greet.py:8: code (has the words and symbols of code): left as it is
            # total = count(first, second) + count(third, fourth)
        greet.py:9: code (shares a line with code): left as it is
            x = 1  # This remark is beside code and so it stays.

        """,
    }
  })
}

test "marked examples" {
  expect judged([">>> f()", long, "", long]) == [(:session, 2), (:sentences, 1)]
  expect judged(["@example", long, "", "@return it"]) == [(:session, 2), (:tag, 1)]
}

test "an indented sample is code, whatever it says" {
  expect judged(["Use:", "", "    {long}", "", "    {long}", long])
    == [(:sentences, 1), (:indented, 3), (:sentences, 1)]
}

test "an indented sample is untouched though the text around it has no space after its marker" {
  indented = "#    these words are indented as a sample is,\n"
  expect is_untouched("#Intro.\n#\n" + indented, language: :python)

  // A rule or a directive isn't text, so it doesn't make a sample of what's under it.
  expect not is_untouched(each("#-----", "#noqa") + "\n#\n" + indented, language: :python)
}

test "disabled code goes on until prose resumes" {
  expect judged([long, "if (a) \{", "  {long}", "}", "return b", long])
    == [(:sentences, 1), (:syntax, 4), (:sentences, 1)]
}

test "code right under a comment that has no period isn't part of its sentence" {
  code = each("print(total)", "import os", "return total", "grep -n word notes.txt | sort -u")
  expect judged([long, code]) == [(:sentences, 1), (:syntax, 1)]
}

test "a sentence goes on through a line that's full of names" {
  expect judged([long, "read_all(), a.txt, b.txt, (c + d) and", "more."]) == [(:sentences, 3)]
}
