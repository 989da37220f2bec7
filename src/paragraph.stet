// Sets the words of one paragraph in new lines.
import unicode
import ./breaks { Room, Span }
import ./markers
import ./page { Page }
import ./wording { ends_sentence }

pub data Paragraph {
  first_prefix: Text,  // all that's before the first word: indent, comment marker and bullet
  prefix: Text,        // the same for the other lines
  texts: List<Str>,    // what's between the margins of each old line
  suffix: Str = "",    // what follows the last word, such as the end of a block comment
}

// `gap` is the number of spaces before the word, unless it begins a line.
data Word { text: Str, gap: Size }

const blanks = ascii_set(" \t")

// Returns the new lines, without line endings.
pub fn Paragraph.refill(self, page: Page) -> List<Text> {
  words = split_words(@texts)
  room = Room {
    first: page.width - page.column_after(@first_prefix),
    rest: page.width - page.column_after(@prefix),
  }

  touches_marker = @prefix.size > 0 and @prefix.trim_end().size == @prefix.size
  lines = arrange(words, room, page.column_after(@suffix.trim_end()), touches_marker)
  var texts = List<Text>()
  for at, line in lines {
    var text: Text = if at == 0 { @first_prefix } else { @prefix }
    for position, word in line {
      if position > 0 { text.add(" ".repeat(word.gap)) }
      text.add(word.text)
    }

    if at == lines.size - 1 { text.add(@suffix) }
    texts.push(text)
  }

  texts
}

// Spaces within a line are kept. Where two lines are joined after a sentence, they get two spaces
// if that's the paragraph's habit.
fn split_words(texts: [Str]) -> List<Word> {
  sentence_gap = if texts.any(text => text.contains(".  ")) { 2 } else { 1 }
  var words = List<Word>()
  for text in texts {
    var gap: Size = if words.last() is some(last) and ends_sentence(last.text) {
      sentence_gap
    } else {
      1
    }

    var at = text.skip(0, blanks)
    while at < text.size {
      (word, _) = text[at..].cut_in(blanks)
      words.push(Word { text: word, gap })
      end = at + word.size
      at = text.skip(end, blanks)
      gap = at - end
    }
  }

  words
}

// Divides the words into lines. The last line also has to hold `suffix_width` columns.
fn arrange(words: [Word], room: Room, suffix_width: Size, touches_marker: Bool) -> List<[Word]> {
  // The lines have the same words, in the same order.
  claim result.flat_map(line => line) == words

  // No line is empty, and no break puts a list marker at the start of one.
  claim every at, line in result {
    line.size > 0 and (at == 0 or not markers.looks_like_marker(line[0].text))
  }

  // Words that can't be parted make one span. `firsts` has the first word of each.
  var spans = List<Span>(), firsts = List<Size>(), column: Size = 0
  for at, word in words {
    invariant firsts.size == spans.size and (firsts.size == 0) == (at == 0)
    invariant every span, first in firsts {
      first < at
        and if span == 0 { first == 0 } else { not markers.looks_like_marker(words[first].text) }
    }

    invariant every a in 0..firsts.size {
      every b in a + 1..firsts.size { firsts[a] < firsts[b] }
    }

    start = column + word.gap
    column = start + unicode.display_width(word.text)
    if at == words.size - 1 { column += suffix_width }
    if at == 0 or may_break(words[at - 1].text, word.text, touches_marker) {
      spans.push(Span { start, end: column })
      firsts.push(at)
    } else {
      spans[spans.size - 1].end = column
    }
  }

  var lines = List<[Word]>(), done: Size = 0
  ends = breaks.choose(spans, room)
  for count, end in ends {
    invariant lines.size == count
      and done == (firsts.get(breaks.start_of(ends, count)) else words.size)
    invariant lines.flat_map(line => line) == words[..done]

    next = firsts.get(end) else words.size
    lines.push(words[done..next])
    done = next
  }

  lines
}

// With no space after the comment marker, a symbol would become part of it, as "/usr" would of "*",
// and "lint:off" would become a directive.
fn may_break(before: Str, after: Str, touches_marker: Bool) -> Bool {
  starts_with_symbol = not after.first_chars(1).char_list().all(c => markers.is_alphanumeric(c))
  if touches_marker and (starts_with_symbol or after.has(':')) { return false }

  markers.may_end_line(before) and markers.may_begin_line(after)
}
