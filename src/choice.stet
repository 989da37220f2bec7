// The lines of a file that the user chose to rewrap.

// Lines are numbered from 1, and a range includes both of its ends.
pub data Range { first: Size, last: Size }

// Ranges as the command line gives them, such as "7,12-30".
pub data LineList { ranges: List<Range> }

pub LineList is Shown {
  fn text(self) -> Text { @ranges.map(range => "{range.first}-{range.last}").join(",") }
}

pub LineList is FromText {
  misfit = "must be line numbers from 1 and forward ranges, such as 7,12-30"

  fn read(text: Str) -> LineList? {
    var ranges = List<Range>()
    for part in text.split(',') { ranges.push(try read_range(part)) }
    LineList { ranges }
  }
}

// A number may have any size, so the ends are compared as digits. Zero has none left to parse.
fn read_range(text: Str) -> Range? {
  (left, right) = text.cut('-')
  (first, last) = (left.trim_start_chars("0"), (right else left).trim_start_chars("0"))
  if (first.size, first) > (last.size, last) { return none }
  Range { first: try first.bytes.parse_size_clamped(), last: try last.bytes.parse_size_clamped() }
}

// Returns, for each byte of the file, whether its line is in one of the ranges.
pub fn mark(source: [u8], ranges: [Range]) -> List<Bool> {
  in_order = ranges.sorted_by(range => range.first)
  var marks = List<Bool>(), number = 1, next = 0, reach: Size = 0
  for byte in source {
    while next < in_order.size and in_order[next].first <= number {
      reach = max(reach, in_order[next].last)
      next += 1
    }

    marks.push(number <= reach)
    if byte == '\n' { number += 1 }
  }

  marks
}
