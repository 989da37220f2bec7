// What a stretch of comment can be judged to be, and why.

pub table Kind | may_refill: Bool {
  prose        | true
  list         | true
  quotation    | true
  table        | false
  drawing      | false
  code         | false
}

// `keeps_lines` is for text whose line breaks matter, although its kind could be refilled.
pub table Reason | kind: Kind | keeps_lines: Bool | explanation: Str {
  sentences      | :prose     | false             | "reads as running text"
  item           | :list      | false             | "starts with a bullet or a number"
  tag            | :list      | false             | "starts with a documentation tag"
  definition     | :list      | false             | "starts with a term that it defines"
  quoted         | :quotation | false             | "each line starts with >"
  odd_quote      | :quotation | true              | "its > touches its text or follows a bullet"
  heading        | :prose     | true              | "a heading, which has to stay on one line"
  columns        | :table     | true              | "its text is lined up in columns"
  bars           | :table     | true              | "bars divide it into cells"
  keyed_rows     | :table     | true              | "each row starts with the same sort of key"
  short_rows     | :table     | true              | "short rows that aren't sentences"
  strokes        | :drawing   | true              | "has lines drawn with symbols"
  arrows         | :drawing   | true              | "is joined up by arrows"
  frame          | :drawing   | true              | "has a border on its right"
  rule           | :drawing   | true              | "a dividing line"
  lone_tag       | :code      | true              | "a tag on a line of its own"
  fenced         | :code      | true              | "is between fences or tags"
  session        | :code      | true              | "is marked as an example"
  indented       | :code      | true              | "is indented as a sample"
  syntax         | :code      | true              | "has the words and symbols of code"
  directive      | :code      | true              | "is for another tool to read"
  stray_break    | :code      | true              | "has a character that may end a line"
  beside_code    | :code      | true              | "shares a line with code"
  uneven_stars   | :drawing   | true              | "only some lines have a star in the margin"
}
