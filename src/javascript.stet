// Follows enough of JavaScript's grammar to tell what a "/" or a "<" means.
import ./literals { last_name }

const before_operand = ascii_set("(,=:[&|?\{};+-*%<>~^")
const tag_name_ends = ascii_set(" \t\r\n/<>\{},=;()[]?&|+")

pub data Script {
  has_jsx: Bool,
  history: History = History {},
  lookahead: Lookahead = Lookahead {},
}

// Takes note of the name or the other byte of code from `start` to `end`. Returns where code goes
// on, which may be after a regular expression, or none if an element opens.
pub inline fn Script.follow(
  edit self,
  source: [u8],
  start: Size,
  end: Size,
  code_end: Size,
) -> Size? {
  if not @history.follow(source[..code_end], source[start]) { return end }
  if source[start] == '/' { return @lookahead.regex_end(source, start) else end }

  is_shift = source[..start].ends_with("<")
  if @has_jsx and not is_shift and @lookahead.is_element(source, start) { none } else { end }
}

// What the last byte of the code doesn't tell about it.
pub data History {
  are_conditions: List<Bool> = [],  // for each "(" that's open, whether it's an `if`'s or a loop's
  was_condition: Bool = false,      // the same for the last to be closed
  was_division: Bool = false,       // whether the last "/" was an operator
}

// What looking ahead in a file has shown, so that no text is searched again and again.
pub data Lookahead {
  dead_end: Size = 0,  // where the last search for the end of a regular expression gave up
  // where each name's last closing tag is, once that's needed
  closers: Map<List<u8>, Size>? = none,
}

// Takes note of a byte of code, which comes after `code` and perhaps white space or comments.
// Returns whether it's a "/" or a "<" that's where no operator could be.
fn History.follow(edit self, code: [u8], byte: u8) -> Bool {
  starts_operand = byte is '/' | '<' and @expects_operand(code)
  match byte {
    '(' => @are_conditions.push(last_keyword(code) is "if" | "for" | "while" | "with")
    ')' => @was_condition = @are_conditions.pop() == true
    '/' => @was_division = not starts_operand
    else => {}
  }

  starts_operand
}

fn History.expects_operand(self, code: [u8]) -> Bool {
  // A "!" may come before an operand or, in TypeScript, straight after one.
  rest = code.trim_end_chars("!")
  last = rest.last() else return true
  if last == ')' { return @was_condition }
  if last == '/' { return @was_division }
  if rest.ends_with("++") or rest.ends_with("--") { return false }
  last.is_space()
    or before_operand.has(last)
    or last_keyword(rest) is "return" | "typeof" | "case" | "else" | "in" | "of" | "yield" | "await"
      | "default" | "throw" | "void" | "do"
}

// A property may have a keyword's name.
fn last_keyword(code: [u8]) -> [u8] {
  name = last_name(code)
  if code.get(code.size - name.size - 1) is '.' | '#' | '$' { "" } else { name }
}

fn Lookahead.regex_end(edit self, source: [u8], start: Size) -> Size? {
  var at = start + 1, is_in_class = false
  while at < source.size and source[at] != '\n' {
    match source[at] {
      '\\' => at += 1
      // From a bracket on, this search would go just as the one that gave up did.
      '[' | ']' if at < @dead_end => return none
      '[' => is_in_class = true
      ']' => is_in_class = false
      '/' if not is_in_class => return at + 1
      else => {}
    }

    at += 1
  }

  @dead_end = at
  none
}

// Tells a JSX element from a function's type parameters, by what follows the "<" at `start`.
fn Lookahead.is_element(edit self, source: [u8], start: Size) -> Bool {
  name = tag_name(source[start + 1..])
  rest = source[start + 1 + name.size..].trim_start()
  if rest.strip_prefix(">") is some(inside) {
    if not inside.trim_start().starts_with("(") { return true }
    if @closers is none { @closers = last_closers(source) }
    return @closers is some(closers) and closers.get(name) is some(at) and at > start
  }

  if name is "" | "const" or name.ends_with(":") or rest.starts_with("extends ") { return false }
  rest.first() is some(next) and (next is '/' | '<' | '{' or not tag_name_ends.has(next))
}

fn tag_name(code: [u8]) -> [u8] { code[..code.find_in(tag_name_ends) else code.size] }

fn last_closers(source: [u8]) -> Map<List<u8>, Size> {
  var closers = Map<List<u8>, Size>(), at: Size = 0
  while source[at..].find_bytes("</") is some(distance) {
    at += distance + 2
    closers[tag_name(source[at..])] = at
  }

  closers
}
