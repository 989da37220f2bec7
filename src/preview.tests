import ./choice
import ./helpers { explained }
import ./page { Page }

test "each stretch has its lines, its kind, a reason and what's done with it" {
  source = """
    int a;  // one
    // These are the codes that it returns:
    //   0   fine
    //   1   failed

    /* - https://example.com/long */
    """
  expect explained(source) == """
    a.c:1: code (shares a line with code): left as it is
        int a;  // one
    a.c:2: prose (reads as running text): refilled
      - // These are the codes that it returns:
      + // These are the codes
      + // that it returns:
    a.c:3-4: table (its text is lined up in columns): left as it is
        //   0   fine
        //   1   failed
    a.c:6: list (starts with a bullet or a number): too long, but no break would help
        /* - https://example.com/long */

    """
}

expect explained("// Red \u{1b}[31m.").ends_with("// Red \u{fffd}[31m.\n")

test "a raw string in a hole of another is a string" {
  csharp_source = """
    var s = $"""
        \{f("""
        // this line is in a string and is far too long for it
        \""")}
        \""";
    // This is a comment that is much too long for the width.
    """
  expect explained(csharp_source, "a.cs", :csharp, 40) == """
    a.cs:6: prose (reads as running text): refilled
      - // This is a comment that is much too long for the width.
      + // This is a comment that is
      + // much too long for the width.

    """

  swift_source = """
    let s = #"""
        \\#(f(#"""
        // this line is in a string and is far too long for it
        \"""#))
        \"""#
    // This is a comment that is much too long for the width.
    """
  expect explained(swift_source, "a.swift", :swift, 40) == """
    a.swift:6: prose (reads as running text): refilled
      - // This is a comment that is much too long for the width.
      + // This is a comment that is
      + // much too long for the width.

    """
}

test "what's between an include's angle brackets isn't a comment" {
  source = """
    #include <sys/*b.h>
    // This is a comment that is much too long for the width.
    int b;
    """
  expect explained(source, "i.c", :c, 40) == """
    i.c:2: prose (reads as running text): refilled
      - // This is a comment that is much too long for the width.
      + // This is a comment that is
      + // much too long for the width.

    """
}

test "a backtick in a Go character opens no string" {
  source = """
    package g
    const q = '`'
    const s = `
    // this line is in a string and is far too long for it
    `
    const r = '`'
    // The end.
    """
  expect explained(source, "g.go", :go, 40) == """
    g.go:7: prose (reads as running text): fits
        // The end.

    """
}

test "a quote in a Rust character opens no string" {
  source = """
    const Q: char = '"';
    const S: &str = "
    // this line is in a string and is far too long for it
    ";
    const R: char = '"';
    // The end.
    """
  expect explained(source, "q.rs", :rust, 40) == """
    q.rs:6: prose (reads as running text): fits
        // The end.

    """
}

test "a raw string may have a longer prefix" {
  c_source = """
    auto s = u8R"(
    // this line is in a string and is far too long for it
    )";
    // The end.
    """
  expect explained(c_source, "p.cpp", :c, 40) == """
    p.cpp:4: prose (reads as running text): fits
        // The end.

    """

  rust_source = """
    const B: &[u8] = br#"a"
    // this line is in a string and is far too long for it
    "b"#;
    // The end.
    """
  expect explained(rust_source, "p.rs", :rust, 40) == """
    p.rs:4: prose (reads as running text): fits
        // The end.

    """
}

test "only chosen stretches are shown, whatever is done with them" {
  source = "// It fits.\n//\n// a    b\n//\n// aaaa bbbb cccc dddd\n//\n// So does this.\n"
  findings =
    rewrap.run(source, :c, Page { width: 20 }, [choice.Range { first: 1, last: 4 }]).findings
  expect explain("a.c", source, findings) == """
    a.c:1: prose (reads as running text): fits
        // It fits.
    a.c:3: table (its text is lined up in columns): left as it is
        // a    b

    """
}
