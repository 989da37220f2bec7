// Reads a unified diff, to find the lines that it adds to each file. It needn't be UTF-8.
import system
import ./choice { Range }

// An added line or a context line, with its number in the new file.
data NewLine { number: Int, text: [u8], is_added: Bool }

// What a diff says of one file.
pub type Change { pub readonly name: Text, lines: List<NewLine> }

// The numbers are those of the diff's own lines.
pub type Problem = no_diff | bad_name(Int) | bad_hunk(Int) | cut_short | named_twice(Text)

pub fn Problem.message(self) -> Text {
  match self {
    :no_diff => "standard input has no diff in it"
    :bad_name(number) => "line {number} of the diff: a name is badly quoted"
    :bad_hunk(number) => "line {number} of the diff: a hunk is malformed"
    :cut_short => "the diff is cut short"
    :named_twice(name) => "the diff names {name} twice"
  }
}

// One side of a hunk's header, such as "12,3".
data Extent { start: Size, count: Size }

const no_file = "/dev/null"

// Returns the files that gain lines, in the diff's order.
pub fn read(input: [u8]) -> List<Change> fails Problem {
  lines = lines_of(input)
  var changes = List<Change>(), names = Set<Text>(), has_diff = false, at = 0
  while at < lines.size {
    if not starts_file(lines[at..]) {
      // If a hunk with no file were taken for other text, its lines would go unchecked.
      if lines[at].starts_with("@@ -") { fail Problem.bad_hunk(at + 1) }
      has_diff = has_diff or needs_no_hunk(lines[at])
      at += 1
      continue
    }

    has_diff = true
    name = new_name(lines[at], lines[at + 1]) else fail Problem.bad_name(at + 2)
    if name != no_file and not names.add(simplified(name)) { fail Problem.named_twice(name) }

    at += 2
    var new_lines = read_hunk(lines, edit at)
    while lines.get(at) is some(next) and next.starts_with("@@") {
      new_lines.append(read_hunk(lines, edit at))
    }

    if new_lines.any(line => line.is_added) { changes.push(Change { name, lines: new_lines }) }
  }

  if not has_diff and not input.trim().is_empty() { fail Problem.no_diff }
  changes
}

pub fn Change.added(self) -> List<Range> {
  @lines.filter(line => line.is_added).map(line => Range { first: line.number, last: line.number })
}

// Whether the file has each added line and context line at its place.
pub fn Change.matches(self, source: [u8]) -> Bool {
  found = lines_of(source)
  @lines.all(line => found.get(line.number - 1) == line.text)
}

// Leaves out the "." parts and the repeated slashes, which don't change what a name leads to.
pub fn simplified(name: Str) -> Text {
  parts = name.split('/').filter(part => part is not "" | ".").join("/")
  if name.starts_with("/") { "/" + parts } else { parts }
}

fn lines_of(text: [u8]) -> List<[u8]> {
  var lines = text.split('\n').map(line => line.strip_suffix("\r") else line)
  if text.last() is none | '\n' { _ = lines.pop() }
  lines
}

// A commit's message may have such a pair of lines too, but with other text under them.
fn starts_file(lines: [[u8]]) -> Bool {
  [before, after, ..] = lines else return false
  before.starts_with("--- ")
    and after.starts_with("+++ ")
    and (lines.size == 2 or lines[2].starts_with("@"))
}

// A rename, a new mode or a binary file has only a line like this to show that it's a diff.
fn needs_no_hunk(line: [u8]) -> Bool {
  line.starts_with("diff --git ")
    or (line.starts_with("Binary files ") and line.ends_with(" differ"))
}

fn new_name(old_header: [u8], new_header: [u8]) -> Text? {
  (before, after) = (try name_in(old_header), try name_in(new_header))
  if before.starts_with("a/") or before == no_file { after.trim_prefix("b/") } else { after }
}

fn name_in(header: [u8]) -> Text? {
  name = header["+++ ".size..].cut('\t').0
  quoted = name.strip_prefix(`"`) else return system.decode_file_name(name)
  system.decode_file_name(try unescaped(try quoted.strip_suffix(`"`)))
}

// Git escapes a byte as C does, by a letter or by three octal digits.
fn unescaped(quoted: [u8]) -> List<u8>? {
  var name = List<u8>(), rest = quoted
  while rest.cut('\\') is (plain, some(escape)) {
    name.extend(plain)
    if escaped_byte(try escape.first()) is some(byte) {
      name.push(byte)
      rest = escape[1..]
    } else {
      name.push(try u8.of(try (try escape.slice(0, 3)).parse_digits(8)))
      rest = escape[3..]
    }
  }

  concat([name, rest])
}

table escaped_byte(letter: u8) -> u8? {
  'a'  => 7
  'b'  => 8
  't'  => 9
  'n'  => 10
  'v'  => 11
  'f'  => 12
  'r'  => 13
  '"'  => '"'
  '\\' => '\\'
  else => none
}

// Reads the hunk that starts at `at`, and moves past it. Only its counts say where it ends.
fn read_hunk(lines: [[u8]], edit at: Int) -> List<NewLine> fails Problem {
  header = lines.get(at) else fail Problem.cut_short
  (before, after) = extents_in(header) else fail Problem.bad_hunk(at + 1)
  at += 1
  var found = List<NewLine>(), old_count = 0
  while old_count < before.count or found.size < after.count {
    line = lines.get(at) else fail Problem.cut_short
    at += 1

    // A blank context line may be printed without its space.
    (sign, text) = if line.is_empty() { (u8(' '), line) } else { (line[0], line[1..]) }
    if sign is not ' ' | '-' | '+' { fail Problem.bad_hunk(at) }
    if sign != '+' { old_count += 1 }
    if sign != '-' {
      found.push(NewLine { number: after.start + found.size, text, is_added: sign == '+' })
    }

    if old_count > before.count or found.size > after.count { fail Problem.bad_hunk(at) }

    // This is "\ No newline at end of file", perhaps in another language.
    if lines.get(at) is some(next) and next.starts_with("\\") { at += 1 }
  }

  found
}

fn extents_in(header: [u8]) -> (Extent, Extent)? {
  (before, rest) = (try header.strip_prefix("@@ -")).cut_bytes(" +")
  (after, some(_)) = (try rest).cut_bytes(" @@") else return none
  (try extent_of(before), try extent_of(after))
}

fn extent_of(text: [u8]) -> Extent? {
  (start_digits, count_digits) = text.cut(',')
  start = try Size.of(try start_digits.parse_digits(10))
  count = if count_digits is some(digits) { try Size.of(try digits.parse_digits(10)) } else { 1 }
  if start == 0 and count > 0 { none } else { Extent { start, count } }
}
