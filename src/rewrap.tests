import ./helpers { is_untouched, rewrapped }
import ./page { Width }

test "only the paragraph that's too long is refilled" {
  before = """
    // A ragged one
    // that
    // fits.
    //
    // This one goes on for rather too long,
    // so it is refilled.
    char *text = "// This string goes on for too long as well.";
    """
  expect rewrapped(before) == """
    // A ragged one
    // that
    // fits.
    //
    // This one goes on for
    // rather too long,
    // so it is refilled.
    char *text = "// This string goes on for too long as well.";
    """
}

test "a line of exactly the width fits" {
  expect is_untouched("// aaaa bbbb cccc\n", 17)
  expect not is_untouched("// aaaa bbbb cccc\n", 16)
}

test "only the refilled paragraphs are let off by the audit" {
  source = "// aaaa bbbb cccc dddd\n//\n// a    b\n//\n// It fits.\n"
  expect refilled_places(run(source, :c, Page { width: 20 }).findings)
    == [audit.Place { start: 0, end: 22 }]
}

test "what can't be improved is left as it is" {
  expect is_untouched("// https://example.com/a/very/long/address\n")
  expect is_untouched("                    // aaaa bbbb cccc dddd\n")
  expect is_untouched("int a;  // aaaa bbbb cccc dddd eeee ffff\n")
}

test "a refill never exposes a sample to the next run" {
  // If the second line were longer, its sentence would seem to go on into the code.
  source = """
    // The function then goes on and compares the whole of each of the two long
    // strings with one another by calling
    // traits::compare(substring.data(), str.data(), rlen, a[0], b[0],
    """
  expect run(source, :c, Page { width: 62 }).findings.map(finding => finding.outcome)
    == [:held_back(:unsettling), :keeps_shape]
}
