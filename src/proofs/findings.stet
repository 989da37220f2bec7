// Why the new file has the old one's words, and all else in its place.
part of findings

spec fn is_paragraph_of(stretch: Stretch, size: Size, paragraph: Paragraph) -> Bool {
  lines = stretch.lines
  lines.size > 0
    and size <= lines[0].text.size
    and paragraph.first_prefix.bytes == lines[0].prefix.bytes + lines[0].text.bytes[..size]
    and paragraph.prefix.bytes == next_margin(stretch)
    and paragraph.suffix == lines[lines.size - 1].suffix
    and paragraph.texts.map(text => text.bytes)
      == [lines[0].text.bytes[size..]] + lines[1..].map(line => line.text.bytes)
}

// A paragraph's lead is refilled as margin, and it still reads as the first words.
proof fn lead_is_text(stretch: Stretch, size: Size, paragraph: Paragraph, new_lines: [Text]) {
  require is_paragraph_of(stretch, size, paragraph), stretch.lead.suits(stretch.lines[0].text)
  require size == 0 or size == stretch.lead.size
  require is_filled(
    new_lines,
    paragraph.margins(),
    words_in(paragraph.texts.map(text => text.bytes)),
  )
  claim is_refill_of(stretch, new_lines)

  first = stretch.lines[0]
  (lead, after) = (first.text.bytes[..size], first.text.bytes[size..])
  below = stretch.lines[1..].map(line => line.text.bytes)
  words_join(lead, after)
  prove lead + after == first.text.bytes
  prove stretch.lines.map(line => line.text.bytes) == [lead + after] + below
  prove words_in([after] + below) == after.word_list() + words_in(below)
  prove words_in([lead + after] + below) == lead.word_list() + words_in([after] + below)
  prove after.word_list().size > 0
  prove new_lines.size > 0
  margins = Margins { ..paragraph.margins(), first: first.prefix }
  texts = paragraph.margins().texts(new_lines)
  words_join(lead, texts[0])
  prove margins.texts(new_lines)[0] == lead + texts[0]
  prove margins.texts(new_lines) == [lead + texts[0]] + texts[1..]
  prove texts == [texts[0]] + texts[1..]
  prove words_in([texts[0]] + texts[1..]) == texts[0].word_list() + words_in(texts[1..])
  prove words_in([lead + texts[0]] + texts[1..]) == lead.word_list() + words_in(texts)
  prove is_filled(new_lines, margins, lead.word_list() + words_in(texts))
}

// Where the last of these stretches ends.
spec fn reach(findings: [Finding]) -> Int {
  if findings.last() is some(last) { last.end() } else { 0 }
}

// Whether this stretch comes after the ones before it, and adds its replacement to what they make.
spec fn is_next(source: [u8], findings: [Finding], at: Int) -> Bool {
  0 <= at < findings.size
    and 0 <= reach(findings[..at]) <= findings[at].start() <= findings[at].end() <= source.size
    and rewritten(source, findings[..at + 1], findings[at].end())
      == rewritten(source, findings[..at], reach(findings[..at]))
        + source[reach(findings[..at])..findings[at].start()]
        + findings[at].replacement(source)
}

proof fn each_is_next(source: [u8], findings: [Finding], at: Int) {
  require are_in_order(runs_of(findings), source, source.size), 0 <= at < findings.size
  claim is_next(source, findings, at)
}

proof fn size_of_rewritten(source: [u8], findings: [Finding], end: Int) {
  require 0 <= end <= source.size, are_in_order(runs_of(findings), source, end)
  decreases findings.size
  claim rewritten(source, findings, end).size == end + growth(source, findings)

  last = findings.last() else return
  above = findings[..findings.size - 1]
  size_of_rewritten(source, above, last.start())
}

pub proof fn replacement_is_in_place(source: [u8], findings: [Finding], end: Int, at: Int) {
  require 0 <= end <= source.size, are_in_order(runs_of(findings), source, end)
  require 0 <= at < findings.size
  decreases findings.size
  claim appears_at(
    rewritten(source, findings, end),
    findings[at].replacement(source),
    findings[at].start() + growth(source, findings[..at]),
  )

  (above, last) = (findings[..findings.size - 1], findings[findings.size - 1])
  if at == above.size {
    size_of_rewritten(source, above, last.start())
  } else {
    replacement_is_in_place(source, above, last.start(), at)
  }
}
