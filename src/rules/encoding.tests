// No refill changes the encoding that Python finds in a file's first two lines.
import server/scenarios { CommandResult, run_command, write_file }
import ../helpers { is_untouched, rewrapped }
import ../main { with_tool }
import ../page { Page }
import ../rewrap
import ./chosen_lines { checked_choice, with_lines }
import ./drawn { Columns, Token }

test "a refill neither makes nor loses Python's declaration of its encoding" {
  source = each(
    "# This is a module that does the reading of the files\n# and\n# picks encoding: the one.\n",
    "# This is a module that does the reading of the files\n# -*- coding: latin-1 -*-\n",
  )
  expect is_untouched(source, 50, :python)
  expect not is_untouched("# -*- coding: utf-8 -*-\n" + source, 50, :python)
}

table Opening | text: Str {
  words       | " some plain words of the"
  mention     | " encoding: latin-1"
  setting     | " coding=ascii"
  sentence    | " end. Then"
  new_line    | "\n#"
  new_block   | "\n##"
}

// The first declaration that Python would find. It has to be all on one line.
fn encoding_in(source: Str) -> Text? {
  source.lines()
    .first_items(2)
    .flat_map(line => line.replace("encoding: ", "encoding:").words().map(word => Text(word)))
    .first_where(word => word is "encoding:latin-1" | "coding=ascii")
}

test "Python reads a file in the same encoding as before" (pieces: List<Opening>, width: Columns) {
  source = "# Here is the{pieces.map(piece => piece.text).join("")}\n"
  page = Page { width, breaks_sentences: each(false, true) }
  expect encoding_in(rewrap.run(source, :python, page).text) == encoding_in(source)
}

const python_top = "# This is a module that does the reading of all of the files.\n## It is\n"

const python_top_filled =
  "# This is a module that does the\n# reading of all of the files.\n## It is\n"

test "both of Python's first two comments are left too long, and later ones are refilled" {
  above = python_top + "## for coding=ascii and for all of the others that there are.\nx = 1\n"
  source = above + python_top
  expect rewrap.run(source, :python, Page { width: 50 }).findings
      .map(finding => finding.outcome)[..2]
    == [:held_back(:unsettling), :held_back(:changes_encoding)]
  expect rewrapped(source, 50, :python) == above + python_top_filled
  expect checked_choice(source, [1, 5], 50, :python) == above + python_top_filled
  expect not rewrapped(source, 50, :shell).starts_with(python_top)
}

test "Python's first comment is refilled if that frees nothing for the next run" {
  // The second comment fits, or would be left too long anywhere for its sample's sake.
  rest = each(
    "## for coding=ascii and it fits.\n",
    """
      ## for coding=ascii and for all of the others that there are.
      ##
      ## The function then goes on and compares the whole of each of the two long
      ## strings with one another by calling
      ## traits::compare(substring.data(), str.data(), rlen, a[0], b[0],

      """,
  )
  expect rewrapped(python_top + rest, 60, :python) == python_top_filled + rest
  expect is_untouched(python_top_filled + rest, 60, :python)
}

test "a check lists neither of Python's first two comments if the encoding holds one back"
    with scenarios {
  source = """
    # This is a module that does the reading of all of the files.
    ## It is
    ## for coding=ascii and for all of the others that there are.
    x = 1

    """
  with_tool(() => {
    write_file("reader.py", source)
    expect run_command("--check -w 50 reader.py") == CommandResult {}
  })
}

test "a second run changes nothing, whichever comments start Python's first two lines" (
  first: List<Opening>,
  second: List<Opening>,
  width: Columns,
) {
  texts = [first, second].map(pieces => pieces.map(piece => piece.text).join(""))
  below = texts[1].replace("\n#", "\n##")
  source = "# {Token.more.text}{texts[0].replace("\n", " ")}\n## It is the\n## it{below}\n"
  page = Page { width, breaks_sentences: each(false, true) }
  text = rewrap.run(source, :python, page).text
  expect encoding_in(text) == encoding_in(source)
  expect rewrap.run(text, :python, page).text == text
}

test "a chosen paragraph is left too long if Python's first two lines would then hold back less" {
  // The second block can't be refilled where it is, since that would declare an encoding.
  source = """
    # This is a module that does the reading of all of the files.
    ## It is
    ## for coding=ascii and for all of the others that there are.

    """
  expect checked_choice(source, [1], 50, :python) == source
}

test "a chosen paragraph doesn't declare an encoding, though it wouldn't if the one above grew too" {
  source = """
    # - This is a module that does the reading of all of the files.
    # - It is
    #   for coding=ascii and for all of the others that there are.

    """
  expect with_lines(source, [2], 50, :python).findings[1].outcome is :held_back(:changes_encoding)
  expect checked_choice(source, [1, 2], 50, :python) != source
}
