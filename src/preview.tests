import ./page { Page }

fn explained(source: Str) -> Text {
  explain("a.c", source, rewrap.run(source, :c, Page { width: 24 }).findings)
}

test "each stretch has its lines, its kind, a reason and what's done with it" {
  source = """
    int a;  // one
    // These are the codes that it returns:
    //   0   fine
    //   1   failed

    /* - https://example.com/long */
    """
  expect explained(source) == """
    a.c:1: code (shares a line with code): left as it is
        int a;  // one
    a.c:2: prose (reads as running text): refilled
      - // These are the codes that it returns:
      + // These are the codes
      + // that it returns:
    a.c:3-4: table (its text is lined up in columns): left as it is
        //   0   fine
        //   1   failed
    a.c:6: list (starts with a bullet or a number): too long, but no break would help
        /* - https://example.com/long */

    """
}

expect explained("// Red \u{1b}[31m.").ends_with("// Red \u{fffd}[31m.\n")
