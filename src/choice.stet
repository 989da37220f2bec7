// The lines of a file that the user chose to rewrap.

// Lines are numbered from 1, and a range includes both of its ends.
pub data Range { first: Size, last: Size }

// Returns, for each byte of the file, whether its line is in one of the ranges.
pub fn mark(source: [u8], ranges: [Range]) -> List<Bool> {
  in_order = ranges.sorted_by(range => range.first)
  var marks = List<Bool>(), number = 1, next = 0, reach: Size = 0
  for byte in source {
    while next < in_order.size and in_order[next].first <= number {
      reach = max(reach, in_order[next].last)
      next += 1
    }

    marks.push(number <= reach)
    if byte == '\n' { number += 1 }
  }

  marks
}
