import ./choice
import ./helpers { explained }
import ./page { Page }
import ./rewrap

test "each stretch has its lines, its kind, a reason and what's done with it" {
  source = """
    int a;  // one
    // These are the codes that it returns:
    //   0   fine
    //   1   failed

    /* - https://example.com/long */
    """
  expect explained(source) == """
    a.c:1: code (shares a line with code): left as it is
        int a;  // one
    a.c:2: prose (reads as running text): refilled
      - // These are the codes that it returns:
      + // These are the codes
      + // that it returns:
    a.c:3-4: table (its text is lined up in columns): left as it is
        //   0   fine
        //   1   failed
    a.c:6: list (starts with a bullet or a number): too long, but no break would help
        /* - https://example.com/long */

    """
}

expect explained("// Red \u{1b}[31m.").ends_with("// Red \u{fffd}[31m.\n")

test "only chosen stretches are shown, whatever is done with them" {
  source = "// It fits.\n//\n// a    b\n//\n// aaaa bbbb cccc dddd\n//\n// So does this.\n"
  findings =
    rewrap.run(source, :c, Page { width: 20 }, [choice.Range { first: 1, last: 4 }]).findings
  expect explain("a.c", source, findings) == """
    a.c:1: prose (reads as running text): fits
        // It fits.
    a.c:3: table (its text is lined up in columns): left as it is
        // a    b

    """
}
