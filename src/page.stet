// How the user wants text laid out, and its measure as an editor shows it.
import unicode

pub type Width = Int where 1 <= it <= 1_000_000
pub type TabWidth = Int where 1 <= it <= 1000

pub data Page {
  width: Width = 80,
  tab_width: TabWidth = 4,
  breaks_sentences: Bool = false,  // whether a refill starts sentences on new lines
}

// Returns the column that `text` reaches if it starts at `start`. Columns count from 0.
pub fn Page.column_after(self, text: Str, start: Size = 0) -> Size {
  var column = start, rest = text
  while rest.cut('\t') is (before, some(after)) {
    column = (column + unicode.display_width(before) + 1).round_up(@tab_width)
    rest = after
  }

  column + unicode.display_width(rest)
}

// How many columns of the line are past the width. White space at its end doesn't count.
pub fn Page.excess(self, line: Str) -> Size { max(@column_after(line.trim_end()) - @width, 0) }

expect Page {}.column_after("\tab\tc") == 9
expect Page { tab_width: 8 }.column_after("\t", start: 8) == 16
expect Page {}.column_after("é言e\u{301}") == 4
expect Page { width: 4 }.excess("abcd  \r\n") == 0 and Page { width: 4 }.excess("abcde") == 1
