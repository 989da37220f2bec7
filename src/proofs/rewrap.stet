// Why the new file has the old one's words.
part of rewrap

spec fn is_paragraph_of(stretch: Stretch, paragraph: Paragraph) -> Bool {
  (lines, size) = (stretch.lines, stretch.lead.size)
  lines.size > 0
    and size <= lines[0].text.size
    and paragraph.first_prefix.bytes == lines[0].prefix.bytes + lines[0].text.bytes[..size]
    and paragraph.prefix.bytes == next_margin(stretch)
    and paragraph.suffix == lines[lines.size - 1].suffix
    and paragraph.texts.map(text => text.bytes)
      == [lines[0].text.bytes[size..]] + lines[1..].map(line => line.text.bytes)
}

// A paragraph's lead is refilled as margin, and it still reads as the first words.
proof fn lead_is_text(stretch: Stretch, paragraph: Paragraph, new_lines: [Text]) {
  require is_paragraph_of(stretch, paragraph), stretch.lead.suits(stretch.lines[0].text)
  require is_filled(
    new_lines,
    paragraph.margins(),
    words_in(paragraph.texts.map(text => text.bytes)),
  )
  claim is_refill_of(stretch, new_lines)

  (first, size) = (stretch.lines[0], stretch.lead.size)
  (lead, after) = (first.text.bytes[..size], first.text.bytes[size..])
  below = stretch.lines[1..].map(line => line.text.bytes)
  words_join(lead, after)
  prove lead + after == first.text.bytes
  prove stretch.lines.map(line => line.text.bytes) == [lead + after] + below
  prove words_in([after] + below) == after.word_list() + words_in(below)
  prove words_in([lead + after] + below) == lead.word_list() + words_in([after] + below)
  prove after.word_list().size > 0
  prove new_lines.size > 0
  margins = Margins { ..paragraph.margins(), first: first.prefix }
  texts = paragraph.margins().texts(new_lines)
  words_join(lead, texts[0])
  prove margins.texts(new_lines)[0] == lead + texts[0]
  prove margins.texts(new_lines) == [lead + texts[0]] + texts[1..]
  prove texts == [texts[0]] + texts[1..]
  prove words_in([texts[0]] + texts[1..]) == texts[0].word_list() + words_in(texts[1..])
  prove words_in([lead + texts[0]] + texts[1..]) == lead.word_list() + words_in(texts)
  prove is_filled(new_lines, margins, lead.word_list() + words_in(texts))
}
