// Sets the words of one paragraph in new lines.
import unicode
import ./breaks { Room, Span }
import ./characters { white_space }
import ./links
import ./markers
import ./page { Page }
import ./wording { ends_sentence, is_sentence_break }
import ./word_lists { is_word, words_in, words_join, words_of_spaces, words_of_word }

pub data Paragraph {
  first_prefix: Text,  // all that's before the first word: indent, comment marker and bullet
  prefix: Text,        // the same for the other lines
  texts: List<Str>,    // what's between the margins of each old line
  suffix: Str = "",    // what follows the last word, such as the end of a block comment
}

// `gap` is the number of spaces before the word, unless it begins a line.
data Word { text: Str, gap: Size }

// What a new line has before and after its text.
pub spec data Margins { first: [u8], rest: [u8], last: [u8] }

pub spec fn Paragraph.margins(self) -> Margins {
  Margins { first: @first_prefix, rest: @prefix, last: @suffix }
}

pub spec fn Margins.left(self, at: Int) -> [u8] {
  if at == 0 { @first } else { @rest }
}

pub spec fn Margins.right(self, at: Int, count: Int) -> [u8] {
  if at == count - 1 { @last } else { [] }
}

// What each line has between its margins.
pub spec fn Margins.texts(self, lines: [Text]) -> List<List<u8>> {
  range_list(0, lines.size).map(at => between(lines[at], @left(at), @right(at, lines.size)))
}

spec fn between(line: [u8], left: [u8], right: [u8]) -> [u8] {
  if left.size + right.size > line.size { [] } else { line[left.size..line.size - right.size] }
}

// Whether the lines hold just these words, in order, between these margins. Each line has a word,
// and only the first may begin with a list marker.
pub spec fn is_filled(lines: [Text], margins: Margins, words: [[u8]]) -> Bool {
  texts = margins.texts(lines)
  words_in(texts) == words and every at, line in lines {
    line.bytes == margins.left(at) + texts[at] + margins.right(at, lines.size)
      and not texts[at].has('\n')
      and texts[at].word_list().first() is some(first)
      and (at == 0 or not markers.looks_like_marker(first))
  }
}

spec fn spellings(words: [Word]) -> List<List<u8>> { words.map(word => word.text.bytes) }

// Returns the new lines, without line endings.
pub fn Paragraph.refill(self, page: Page) -> List<Text> {
  claim is_filled(result, @margins(), words_in(@texts.map(text => text.bytes)))

  words = split_words(@texts)
  room = Room {
    first: page.width - page.column_after(@first_prefix),
    rest: page.width - page.column_after(@prefix),
  }

  touches_marker = @prefix.size > 0 and @prefix.trim_end().size == @prefix.size
  suffix_width = page.column_after(@suffix.trim_end())
  lines = arrange(words, room, suffix_width, touches_marker, page.breaks_sentences)
  spec margins = @margins()
  spec var middles = List<List<u8>>()
  var texts = List<Text>()
  for at, line in lines {
    invariant texts.size == at and middles.size == at
    invariant words_in(middles) == spellings(lines[..at].flat_map(each => each))
    invariant every done, middle in middles {
      texts[done].bytes == margins.left(done) + middle + margins.right(done, lines.size)
        and not middle.has('\n')
        and middle.word_list() == spellings(lines[done])
    }

    middle = spell_out(line)
    spec middles = middles + [middle.bytes]
    var text: Text = if at == 0 { @first_prefix } else { @prefix }
    text.add(middle)
    if at == lines.size - 1 { text.add(@suffix) }
    texts.push(text)
  }

  prove margins.texts(texts) == middles
  texts
}

fn spell_out(words: [Word]) -> Text {
  proved require every word in words { is_word(word.text) and word.gap > 0 }
  claim result.word_list() == spellings(words)
  claim not result.has('\n')

  var text = ""
  for at, word in words {
    spec before = text
    if at > 0 { text.add(" ".repeat(word.gap)) }
    proof words_of_spaces(text.bytes[before.size..])
    text.add(word.text)
  }

  text
}

// Spaces within a line are kept. Where two lines are joined after a sentence, they get two spaces
// if that's the paragraph's habit.
fn split_words(texts: [Str]) -> List<Word> {
  claim spellings(result) == words_in(texts.map(text => text.bytes))
  claim every word in result { is_word(word.text) and word.gap > 0 }

  sentence_gap = if texts.any(text => text.contains(".  ")) { 2 } else { 1 }
  var words = List<Word>()
  for text in texts {
    invariant every word in words { is_word(word.text) and word.gap > 0 }

    var gap: Size = if words.last() is some(last) and ends_sentence(last.text) {
      sentence_gap
    } else {
      1
    }

    spec above = spellings(words)
    var at = text.skip(0, white_space)
    while at < text.size {
      invariant at == text.size
        or (gap > 0 and not text[at].is_space() and (at == 0 or text[at - 1].is_space()))
      invariant spellings(words) == above + text.bytes[..at].word_list()

      (word, _) = text[at..].cut_in(white_space)
      words.push(Word { text: word, gap })
      end = at + word.size
      spec start = at
      at = text.skip(end, white_space)
      gap = at - end
      proof words_of_word(word)
      proof words_join(text.bytes[..start], word)
      prove text.bytes[..end] == text.bytes[..start] + word
      proof words_of_spaces(text.bytes[end..at])
      proof words_join(text.bytes[..end], text.bytes[end..at])
      prove text.bytes[..at] == text.bytes[..end] + text.bytes[end..at]
    }
  }

  words
}

// Divides the words into lines. The last line also has to hold `suffix_width` columns.
fn arrange(
  words: [Word],
  room: Room,
  suffix_width: Size,
  touches_marker: Bool,
  breaks_sentences: Bool,
) -> List<[Word]> {
  // The lines have the same words, in the same order.
  claim result.flat_map(line => line) == words
  claim every line in result {
    every word in line { words.has(word) }
  }

  // No line is empty, and no break puts a list marker at the start of one.
  claim every at, line in result {
    line.size > 0 and (at == 0 or not markers.looks_like_marker(line[0].text))
  }

  texts = words.map(word => word.text)
  link_target = links.find_target(texts)

  // Words that can't be parted make one span. `firsts` has the first word of each.
  var spans = List<Span>(), firsts = List<Size>(), column: Size = 0
  for at, word in words {
    invariant firsts.size == spans.size and (firsts.size == 0) == (at == 0)
    invariant every span, first in firsts {
      first < at
        and if span == 0 { first == 0 } else { not markers.looks_like_marker(words[first].text) }
    }

    invariant every a in 0..firsts.size {
      every b in a + 1..firsts.size { firsts[a] < firsts[b] }
    }

    start = column + word.gap
    column = start + unicode.display_width(word.text)
    if at == words.size - 1 { column += suffix_width }
    ends_link =
      link_target is some(target) and target < at and links.may_complete(texts[target + 1..at])
    if at == 0 or (may_break(words[at - 1].text, word.text, touches_marker) and not ends_link) {
      begins_line = breaks_sentences and at > 0 and is_sentence_break(texts[at - 1], word.text)
      spans.push(Span { start, end: column, begins_line })
      firsts.push(at)
    } else {
      spans[spans.size - 1].end = column
    }
  }

  var lines = List<[Word]>(), done: Size = 0
  ends = breaks.choose(spans, room)
  for count, end in ends {
    invariant lines.size == count
      and done == (firsts.get(breaks.start_of(ends, count)) else words.size)
    invariant lines.flat_map(line => line) == words[..done]

    next = firsts.get(end) else words.size
    lines.push(words[done..next])
    done = next
  }

  lines
}

// With no space after the comment marker, a symbol would become part of it, as "/usr" would of "*",
// and "lint:off" would become a directive.
fn may_break(before: Str, after: Str, touches_marker: Bool) -> Bool {
  starts_with_symbol = not after.first_chars(1).char_list().all(c => markers.is_alphanumeric(c))
  if touches_marker and (starts_with_symbol or after.has(':')) { return false }

  markers.may_end_line(before) and markers.may_begin_line(after)
}
