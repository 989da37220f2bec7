// Where a paragraph ends, and when its only line is a heading.
import ../helpers { explained, judged, long }
import ../languages { Language }
import ../page { Page }
import ../rewrap
import ./drawn { Style, Token, check_refills, frame_of, its_end, too_long }

test "ragged lines make one paragraph, which a blank line ends" {
  expect judged([long, "and an edit", "left the", "JSON ragged.", "", "Next."])
    == [(:sentences, 4), (:sentences, 1)]
  expect judged(["{long}.", "So is this."]) == [(:sentences, 2)]
}

test "a break that the author chose ends a paragraph" {
  first = each(
    "A summary.",
    "A title",
    "{long}:",
    "{long}  ",
    "https://example.com/a",
    "See also: https://a.example",
  )
  expect judged([first, "Next, {long}"]) == [(:sentences, 1), (:sentences, 1)]
  expect judged(["it cannot be {long}", "it cannot have {long}"])
    == [(:sentences, 1), (:sentences, 1)]
}

test "a paragraph may have a hanging indent, or an indented first line" {
  expect judged([long, "    and goes on", "    over here."]) == [(:sentences, 3)]
  expect judged(["  {long}", "and goes on."]) == [(:sentences, 2)]
}

test "any spelling of <br> ends a paragraph, and a heading's underline may be short" {
  java_source = """
    /**
     * The first line of the address is kept in this field<br/>
     * and the second line is in the other one<br />
     * while the third is in the last of them<BR>
     * and that is all there is.
     */
    """
  expect explained(java_source, "b.java", :java, 50) == """
    b.java:2: prose (reads as running text): refilled
      -  * The first line of the address is kept in this field<br/>
      +  * The first line of the address
      +  * is kept in this field<br/>
    b.java:3: prose (reads as running text): fits
         * and the second line is in the other one<br />
    b.java:4: prose (reads as running text): fits
         * while the third is in the last of them<BR>
    b.java:5: prose (reads as running text): fits
         * and that is all there is.

    """

  rust_source = """
    /// How the cache decides which of its entries to throw away
    /// ---
    fn a() \{}
    """
  expect explained(rust_source, "t.rs", :rust, 50) == """
    t.rs:1: prose (a heading, which has to stay on one line): left as it is
        /// How the cache decides which of its entries to throw away
    t.rs:2: drawing (a dividing line): left as it is
        /// ---

    """
}

type Spaces = Int where 0 <= it <= 2

test "a line break's tag ends its paragraph, however it's spelled" (
  spaces: Spaces,
  is_closed: Bool,
  style: Style,
  language: Language,
) {
  tag = "<{each("br", "BR", "Br", "bR")}{" ".repeat(spaces)}{if is_closed { "/" } else { "" }}>"
  frame = frame_of(style, language)
  sentence = "{too_long} {its_end}"
  source = frame.around(
    "{sentence}{tag}\n{Token.words.text} that go on{tag}\nand the third one{tag}\n{sentence}"
  )
  rewrap.Rewrapped { text, findings } = rewrap.run(source, language, Page { width: 44 })
  expect findings.size == 4 and findings.all(finding => finding.stretch.reason is :sentences)
  expect text.count("{tag}\n") == 3
}

test "a heading stays on its line, and a rule doesn't take in prose" {
  expect judged([long, "=".repeat(long.size), long]) == [(:heading, 1), (:rule, 1), (:sentences, 1)]
  expect judged([long, "## {long}", long]) == [(:sentences, 1), (:heading, 1), (:sentences, 1)]
  expect judged(["-----", "{long}.", "-----"]) == [(:rule, 1), (:sentences, 1), (:rule, 1)]
  expect judged(["-----", long, "-----"]) == [(:rule, 1), (:heading, 1), (:rule, 1)]
}

test "a short underline makes no heading of an item or a longer paragraph, nor does another rule" {
  expect judged([long, long, "---"]) == [(:sentences, 2), (:rule, 1)]
  expect judged(["- {long}", "---"]) == [(:item, 1), (:rule, 1)]
  expect judged([long, each("--", "***", "~~~~", "- - -")])[0].0 != :heading
}

type Underline = Int where 3 <= it <= 80

test "a heading keeps its line, whatever the size of its underline" (
  size: Underline,
  is_quoted: Bool,
  style: Style,
  language: Language,
) {
  frame = frame_of(style, language)
  rule = each("-", "=").repeat(size)
  if frame.margin.ends_with(rule[..1]) { return }  // It would be a part of the marker.

  heading = "How the cache decides which of its entries to throw away"
  for above in [
    "",
    "PROSE\n\n",
    "Next:\n",
    "{rule}\n",
    "[the notes]: https://example.com/notes\n",
  ] {
    check_refills(
      frame.around("Intro.\n\n{above}{heading}\n{rule}\nPROSE\n\nEnd.", is_quoted),
      language,
    )
  }

  check_refills(frame.around("Intro.\n\nPROSE\n{rule}\n\nEnd.", is_quoted), language)
}
