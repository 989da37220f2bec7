// Follows the strings whose opener counts out what ends them, or what begins code inside them.

pub table Style | sign: u8 | least_signs: Size {
  csharp        | '$'      | 0  // $$"""…{{code}}…"""
  kotlin        | '$'      | 2  // $$"…$${code}…"
  swift         | '#'      | 1  // ##"…\##(code)…"##
}

// Its opener is this many of its style's signs, and then this many quotes.
pub data CountedString { style: Style, signs: Size, quotes: Size }

// Each has its size.
pub type Piece = text(Size) | hole_opener(Size) | closer(Size)

// Returns the string that opens at `at`, if one does.
pub fn Style.opened_at(self, source: [u8], at: Size) -> CountedString? {
  if source[at] is not '"' | '$' | '#' or source[..at].last() == @sign { return none }
  signs = run_size(source[at..], @sign)
  rest = source[at + signs..]
  if signs < @least_signs or not rest.starts_with(`"`) { return none }

  run = run_size(rest, '"')
  quotes = match self {
    :csharp => if run >= 3 { run } else { return none }
    :kotlin => if run >= 3 { 3 } else { 1 }
    :swift => if run == 3 and rest.get(3) is '\n' | '\r' { 3 } else { 1 }
  }

  CountedString { style: self, signs, quotes }
}

// Returns the piece that the rest of the string starts with.
pub fn CountedString.next_piece(self, rest: [u8]) -> Piece {
  match @style {
    :csharp => @csharp_piece(rest)
    :kotlin => @kotlin_piece(rest)
    :swift => @swift_piece(rest)
  }
}

fn CountedString.csharp_piece(self, rest: [u8]) -> Piece {
  run = run_size(rest, rest[0])
  match rest[0] {
    '"' if run >= @quotes => :closer(run)
    '{' if 0 < @signs <= run => :hole_opener(run)
    else => :text(run)
  }
}

fn CountedString.kotlin_piece(self, rest: [u8]) -> Piece {
  if @quotes == 1 and rest[0] == '"' { return :closer(1) }
  if @quotes == 1 and rest[0] == '\\' { return :text(min(2, rest.size)) }

  run = run_size(rest, rest[0])
  match rest[0] {
    '"' if run >= @quotes => :closer(run)
    '$' if run >= @signs and rest.get(run) == '{' => :hole_opener(run + 1)
    else => :text(run)
  }
}

// A backslash or a closing quote is only text, unless all of the opener's signs follow it.
fn CountedString.swift_piece(self, rest: [u8]) -> Piece {
  if rest[0] == '\\' and run_size(rest[1..], '#') >= @signs {
    size = min(@signs + 2, rest.size)
    return if rest[size - 1] == '(' { :hole_opener(size) } else { :text(size) }
  }

  closes =
    run_size(rest.first_items(@quotes), '"') == @quotes and run_size(rest[@quotes..], '#') >= @signs
  if closes { :closer(@quotes + @signs) } else { :text(1) }
}

// How many of this byte the text starts with.
fn run_size(text: [u8], byte: u8) -> Size { text.find_where(each => each != byte) else text.size }
