// The lines of a file that the user chose to rewrap.

// Lines are numbered from 1, and a range includes both of its ends.
pub data Range { first: Size, last: Size }

// Ranges as the command line gives them, such as "7,12-30".
pub data LineList { ranges: List<Range> }

pub LineList is Shown {
  fn text(self) -> Text { @ranges.map(range => "{range.first}-{range.last}").join(",") }
}

pub LineList is FromText {
  misfit = "must be line numbers from 1 and forward ranges, such as 7,12-30"

  fn read(text: Str) -> LineList? {
    var ranges = List<Range>()
    for part in text.split(',') { ranges.push(try read_range(part)) }
    LineList { ranges }
  }
}

// A number may have any size, so the ends are compared as digits. Zero has none left to parse.
fn read_range(text: Str) -> Range? {
  (left, right) = text.cut('-')
  (first, last) = (left.trim_start_chars("0"), (right else left).trim_start_chars("0"))
  if (first.size, first) > (last.size, last) { return none }
  Range { first: try first.bytes.parse_size_clamped(), last: try last.bytes.parse_size_clamped() }
}

// Whether the byte at this offset is on a line that's in one of the ranges.
pub spec fn is_chosen(source: [u8], ranges: [Range], offset: Int) -> Bool {
  0 <= offset < source.size and is_among(ranges, 1 + source[..offset].count(byte => byte == '\n'))
}

spec fn is_among(ranges: [Range], number: Int) -> Bool {
  any range in ranges { range.first <= number <= range.last }
}

// Returns, for each byte of the file, whether its line is in one of the ranges.
pub fn chosen_bytes(source: [u8], ranges: [Range]) -> List<Bool> {
  claim result.size == source.size
  claim every offset, is_in in result { is_in == is_chosen(source, ranges, offset) }

  in_order = ranges.sorted_by(range => range.first)
  var chosen = List<Bool>(), number = 1, next = 0, reach: Size = 0
  for at, byte in source {
    invariant chosen.size == at and number == 1 + source[..at].count(each => each == '\n')

    while next < in_order.size and in_order[next].first <= number {
      invariant has_reached(in_order, next, number, reach)

      reach = max(reach, in_order[next].last)
      next += 1
    }

    chosen.push(number <= reach)
    if byte == '\n' { number += 1 }
  }

  chosen
}

// Whether the ranges before `next` start by this line, and `reach` is the furthest that they go.
spec fn has_reached(in_order: [Range], next: Int, number: Int, reach: Int) -> Bool {
  0 <= next <= in_order.size
    and (every at in 0..next { in_order[at].first <= number and in_order[at].last <= reach })
    and (reach == 0 or any at in 0..next { in_order[at].last == reach })
}
