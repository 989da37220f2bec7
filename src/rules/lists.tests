// Each item of a list is a paragraph of its own, whether it has a bullet, a number, a tag or a
// term.
import server/scenarios { CommandResult, run_command, write_file }
import ../classify
import ../helpers { blocks_of, explained, judged, long, rewrapped }
import ../items
import ../languages { Language }
import ../main { with_tool }
import ../page { Page }
import ../rewrap
import ./drawn { Columns, Inset, Style, checked_rewrap, frame_of, its_end, too_long }

test "each item of a list is a stretch, with the lines that hang from it" {
  expect judged([long, "- {long}.", "  More.", "  * inner", "2) {long}", "lazy.", "After."])
    == [(:sentences, 1), (:item, 2), (:item, 1), (:item, 2), (:sentences, 1)]
  expect judged(["- {long}", "The list is over."]) == [(:item, 1), (:sentences, 1)]
}

test "a new line hangs under its item's text" {
  expect rewrapped("// - aaaa bbbb cccc dddd", 20) == "// - aaaa bbbb\n//   cccc dddd"
  expect rewrapped("//  10.  aaaa bbbb cccc dddd", 20) == "//  10.  aaaa bbbb\n//       cccc dddd"
  expect rewrapped("// - [ ] aaaa bbbb cccc dddd", 20) == "// - [ ] aaaa bbbb\n//       cccc dddd"
  expect rewrapped("// @return aaaa bbbb cccc", 20) == "// @return aaaa\n//     bbbb cccc"
  expect rewrapped("// @param a  bbbb cccc dddd", 24) == "// @param a  bbbb cccc\n//           dddd"
}

test "an item keeps the hanging indent that it has" {
  expect rewrapped("// @return aaaa bbbb cccc\n//   dddd", 20)
    == "// @return aaaa\n//   bbbb cccc dddd"
}

test "a list may be counted in another alphabet, or have other bullets" {
  (first, second) = each(("а)", "б)"), ("(xxxix)", "(xl)"), ("▪", "▪"))
  item = "these are some plain words of the usual sort that go further"
  expect rewrapped("// {first} {item}\n// {second} {item}\n", 50).contains("\n// {second} these")
  expect not rewrapped("// Here is one that goes on {second} as it must for some time.", 34)
    .contains("// {second}")
}

test "a number that ends a sentence isn't an item, unless a list starts there" {
  expect judged([long, "1999. It goes on."]) == [(:sentences, 2)]
  expect judged([long, "1. first"]) == [(:sentences, 1), (:item, 1)]
  expect judged([long, "7. seventh", "8. eighth"]) == [(:sentences, 1), (:item, 1), (:item, 1)]
}

expect judged(["42.", "is alone"]) == [(:sentences, 1), (:sentences, 1)]

test "a number that isn't the next of an open list, in its form and column, may end a sentence" {
  expect judged(["2. {long} or", each("2.", "4.", "3)", "c.") + " It goes on."]) == [(:item, 2)]
  expect judged(["2. {long}", "   {long} or", "   3. It goes on."]) == [(:item, 3)]
  expect judged(["1. Item", "", "{long} or", "2. It goes on."]) == [(:item, 1), (:sentences, 2)]
  expect judged(["1. Item,", "2. {long} or", "2. It goes on."]) == [(:item, 1), (:item, 2)]
}

test "the next number or letter starts an item, however the line above ends" with scenarios {
  list_c = """
    // A request is dropped if:
    // 1. the queue is full,
    // 2. the client has gone away before any of the workers was free to take it up, or
    // 3. the server is stopping.

    """
  done_py = """
    # (a) the request has been read in full by one of the workers that were free just then, and
    # (b) its answer has been sent.

    """
  with_tool(() => {
    write_file("list.c", list_c)
    write_file("done.py", done_py)
    expect run_command("--preview list.c done.py") == CommandResult {
      stdout: """
        list.c:1: prose (reads as running text): fits
            // A request is dropped if:
        list.c:2: list (starts with a bullet or a number): fits
            // 1. the queue is full,
        list.c:3: list (starts with a bullet or a number): refilled
          - // 2. the client has gone away before any of the workers was free to take it up, or
          + // 2. the client has gone away before any of
          + //    the workers was free to take it up, or
        list.c:4: list (starts with a bullet or a number): fits
            // 3. the server is stopping.
        done.py:1: list (starts with a bullet or a number): refilled
          - # (a) the request has been read in full by one of the workers that were free just then, and
          + # (a) the request has been read in full by one of
          + #     the workers that were free just then, and
        done.py:2: list (starts with a bullet or a number): fits
            # (b) its answer has been sent.

        """,
    }
  })
}

// Each count is the next after the one before it.
table Counts  | text: Str {
  numbers     | "1 2 3 4 5 6 7 8 9 10 11 12"
  hundreds    | "98 99 100 101"
  padded      | "07 08 09 10"
  sections    | "1.8 1.9 1.10 2.1 2.2"
  parts       | "2a 2b 2c 3a 3b"
  letters     | "a b c d e f g h i j k l m n o p q r s t u v w x y z"
  roman       | "i ii iii iv v vi vii viii ix x xi xii xiii xiv xv xvi xvii xviii xix xx xxi"
  large_roman | "xxxviii xxxix xl xli xlii xliii xliv xlv xlvi xlvii xlviii xlix l li"
  greek       | "ο π ρ σ τ"
  cyrillic    | "ж з и к л"
}

// How an item goes on after its marker, up to the line above the next. END stands for its end.
table ItemBody | text: Str {
  short        | "it isEND"
  long         | "the client has gone away before any worker took it upEND"
  flush        | "the client has gone away before any of the\nworkers took it upEND"
  hanging      | "the client has gone away before any of the\n   workers took it upEND"
  second       | "It is gone.\nThe client has gone away before any worker took it upEND"
  inner        | "either:\n• the client has gone away before any worker took it upEND"
  sample       | "run:\n```\nf(x)\n```\nand then wait until one of the workers takes it upEND"
}

table ItemEnd | text: Str {
  comma       | ","
  either      | ", or"
  both        | " and"
  article     | " the"
  unmarked    | ""
  stop        | "."
}

// Checks that the comment is refilled, and that each of these words still begins a line.
fn check_items(text: Str, starts: [Text], style: Style, language: Language, is_quoted: Bool) {
  frame = frame_of(style, language)
  whole = "Intro.\n\n{too_long} {its_end}\n\n{text}\nEnd."
  source = frame.around(whole, is_quoted)
  page = Page { width: 44, breaks_sentences: each(false, true) }
  rewrapped = checked_rewrap(source, frame, language, page)
  expect rewrapped != source

  words = frame.words_in(rewrapped) else panic("it was read back above")
  expect words.filter(word => word.begins_line and starts.has(word.text)).map(word => word.text)
    == starts
}

table Form | text: Str {
  stop     | "_."
  bracket  | "_)"
  both     | "_.)"
  round    | "(_)"
  square   | "[_]"
}

fn Counts.markers(self, form: Form, is_upper: Bool) -> List<Text> {
  @text.words()
    .map(count => form.text.replace("_", if is_upper { count.upper_ascii() } else { count }))
}

test "two items that are numbered in order are never run together" (
  counts: Counts,
  form: Form,
  is_upper: Bool,
  bodies: List<(ItemBody, ItemEnd)>,
  is_quoted: Bool,
  style: Style,
  language: Language,
) {
  starts = counts.markers(form, is_upper)
  lines = List.filled_by(starts.size, at => {
    (body, end) = bodies.get(at) else (ItemBody.long, ItemEnd.either)
    "{starts[at]} {body.text.replace("END", end.text)}\n"
  })

  check_items(lines.join(""), starts, style, language, is_quoted)
}

test "each count is known to follow the one before it, in every form" {
  starts = each(Counts.all).markers(each(Form.all), each(false, true))
  lines = starts.map(start => "{start} {ItemBody.flush.text.replace("END", ",")}\n")
  check_items(lines.join(""), starts, :spaced, :c, is_quoted: false)
}

test "tags and terms are items" {
  expect judged([long, "@param a {long}", "@p a again", "@return b"])
    == [(:sentences, 1), (:tag, 2), (:tag, 1)]
  expect judged([long, "size: {long}", "name - {long}"])
    == [(:sentences, 1), (:definition, 1), (:definition, 1)]
  expect judged(["size - n"]) == [(:definition, 1)] and items.lead_of("size -").size == 0
  expect judged([long, "follows: nothing."]) == [(:sentences, 2)]
  expect judged([long, "TODO: more."]) == [(:sentences, 1), (:sentences, 1)]
}

test "HTML and XML tags divide the text between them" {
  expect judged(["<summary>", long, "</summary>", "<param name='a'>{long}</param>"])
    == [(:lone_tag, 1), (:sentences, 1), (:lone_tag, 1), (:tag, 1)]
  expect judged([long, "<p>{long}", "<ul>", "    <li>{long}", "    <li>{long}", "</ul>"])
    == [(:sentences, 1), (:sentences, 1), (:lone_tag, 1), (:tag, 1), (:tag, 1), (:lone_tag, 1)]
}

test "a tag's text hangs at its description, under its line or after its <li>" with scenarios {
  source = """
    /**
     * @param size  the number of bytes that the buffer can hold
     * @returns
     *     The buffer that has been made for the caller to fill.
     * <ul>
     * <li>It is never shared with any of the other callers.
     * </ul>
     */

    """
  with_tool(() => {
    write_file("make.js", source)
    expect run_command("--preview -w 44 make.js") == CommandResult {
      stdout: """
        make.js:2: list (starts with a documentation tag): refilled
          -  * @param size  the number of bytes that the buffer can hold
          +  * @param size  the number of bytes that
          +  *              the buffer can hold
        make.js:3: code (a tag on a line of its own): left as it is
             * @returns
        make.js:4: prose (reads as running text): refilled
          -  *     The buffer that has been made for the caller to fill.
          +  *     The buffer that has been
          +  *     made for the caller to fill.
        make.js:5: code (a tag on a line of its own): left as it is
             * <ul>
        make.js:6: list (starts with a documentation tag): refilled
          -  * <li>It is never shared with any of the other callers.
          +  * <li>It is never shared with
          +  *     any of the other callers.
        make.js:7: code (a tag on a line of its own): left as it is
             * </ul>

        """,
    }
  })
}

test "a term that isn't directly under another, in its column, may be a word of a sentence" {
  expect judged(["red: {long} as", "    follows: it goes on."]) == [(:definition, 2)]
  expect judged(["red: {long}", "{long} as", "follows: it goes on."]) == [(:definition, 3)]
}

test "a term under another starts an item, and a number in ordinary prose doesn't" with scenarios {
  terms_py = """
    # red: the request has failed and it will not be tried again by any of the workers,
    # green: the request is done.

    """
  count_c = """
    // The request is dropped if the client has gone away and the count of workers is 1, or
    // 2. That is all there is to it.

    """
  with_tool(() => {
    write_file("terms.py", terms_py)
    write_file("count.c", count_c)
    expect run_command("--preview terms.py count.c") == CommandResult {
      stdout: """
        terms.py:1: list (starts with a term that it defines): refilled
          - # red: the request has failed and it will not be tried again by any of the workers,
          + # red: the request has failed and it will not
          + #     be tried again by any of the workers,
        terms.py:2: list (starts with a term that it defines): fits
            # green: the request is done.
        count.c:1-2: prose (reads as running text): refilled
          - // The request is dropped if the client has gone away and the count of workers is 1, or
          - // 2. That is all there is to it.
          + // The request is dropped if the client has gone away and the
          + // count of workers is 1, or 2. That is all there is to it.

        """,
    }
  })
}

// For each term, whether it's long, and how it ends.
type Terms = List<(Bool, ItemEnd)> where it.size <= 12

test "a term that's directly under another keeps its own line" (
  ends: Terms,
  is_quoted: Bool,
  style: Style,
  language: Language,
) {
  starts = List.filled_by(ends.size, at => "term{at}")
  for form in ["_ - ", "_ (int): ", "_ : ", "_: "] {
    lines = List.filled_by(ends.size, at => {
      (is_long, end) = ends[at]
      body = if is_long { ItemBody.long } else { ItemBody.short }
      "{form.replace("_", starts[at])}{body.text.replace("END", end.text)}\n"
    })

    words = starts.map(start => if form == "_: " { "{start}:" } else { start })
    check_items(lines.join(""), words, style, language, is_quoted)
  }
}

test "`o` is a bullet if it starts two lines, and is otherwise a word" {
  source = """
    /*
     * The driver has to do these things
     * o reset the card before the first packet is sent to it
     * o load the firmware
     * o enable the interrupts
     */
    int a;
    // o must be open before the first packet is sent to it.
    int b;
    // The caller has to make quite sure o is open before it is ever used.
    int c;
    """
  expect explained(source, "o.c", :c, 50) == """
    o.c:2: prose (reads as running text): fits
         * The driver has to do these things
    o.c:3: list (starts with a bullet or a number): refilled
      -  * o reset the card before the first packet is sent to it
      +  * o reset the card before the
      +  *   first packet is sent to it
    o.c:4: list (starts with a bullet or a number): fits
         * o load the firmware
    o.c:5: list (starts with a bullet or a number): fits
         * o enable the interrupts
    o.c:8: prose (reads as running text): refilled
      - // o must be open before the first packet is sent to it.
      + // o must be open before the
      + // first packet is sent to it.
    o.c:10: prose (reads as running text): refilled
      - // The caller has to make quite sure o is open before it is ever used.
      + // The caller has to make quite sure o
      + // is open before it is ever used.

    """
}

test "an `o` that's a bullet doesn't count as a word of prose" {
  item = "{each("-", "o")} f(x) and then two more;"
  expect judged([item, ">> {item}", item, ">> {item}"]) == [(:syntax, 2), (:syntax, 2)]
}

test "`o`s are in one column if they look it, or if one is flush with its opener" {
  source = each("/*   o {long}\n *   o {long}\n * End. */", "/** o {long}\n * o {long} */")
  expect classify.stretches(blocks_of(source)[0])[..2].map(stretch => stretch.reason)
    == [:item, :item]
}

// BULLET stands for either bullet.
table ListLine | text: Str {
  item         | "BULLET Here is another run with some plain words of the usual sort"
  short_item   | "BULLET it"
  checked      | "BULLET [x] some plain words of the usual sort"
  tabbed       | "BULLET\tsome plain words of the usual sort"
  spaced       | "BULLET    some plain words of the usual sort"
  call         | "BULLET f(x) and then two more;"
  quoting      | "BULLET > some plain words of the usual sort"
  fence        | "BULLET ```"
  stroke       | "BULLET /"
  prose        | "some plain words of the usual sort that go on to the"
  hanging      | "  Here is another run with a few more."
  row          | "a row"
  cells        | "a    b"
  closer       | "  ```"
  blank        | ""
}

test "a list of `o`s is judged and refilled just as one of dashes is" (
  lines: List<(Inset, ListLine)>,
  style: Style,
  width: Columns,
) {
  // With every line there twice, each bullet has another in its column.
  texts = lines.map(((inset, line)) => inset.text + line.text)
  outline = frame_of(style, :c).around((["Intro."] + texts + texts).join("\n"))
  results = ["o", "-"].map(bullet => {
    rewrap.Rewrapped { text, findings } =
      rewrap.run(outline.replace("BULLET", bullet), :c, Page { width })
    (text.replace("o", "-"), findings.map(finding => finding.stretch.reason))
  })

  expect results[0] == results[1]
}

test "an `o` with no other in its column is a word" (style: Style, language: Language) {
  other = each("", "  o is here too.", "o", "only this.", "> o is quoted.", "O is not it.")
  frame = frame_of(style, language)
  source = frame.around("Intro.\n\no must be open before the first packet is sent.\n\n{other}")
  expect rewrap.run(source, language, Page { width: 44 }).text
    == source.replace("the first", "the\n{frame.margin}first")
}
