// Judges what a line starts, and finds how many lines go with it.
import ./blocks { Line, without_last_blanks }
import ./code_words
import ./continuation
import ./coverage { is_quote_marks }
import ./directives
import ./excerpts { Excerpt }
import ./figures
import ./headings
import ./items { Lead, Numbering }
import ./quotes { has_odd_quote, looks_quoted, quotation_size, quote_marks }
import ./reasons { Reason }

// Markdown takes text that's indented this far for code.
pub const sample_indent = 4

pub type Form =
  | quotation(marks_size: Size)  // what follows its marks is still to be judged
  | fixed(Reason)                // its line breaks matter
  | paragraph(Lead)

// Lines that go together. Unlike a stretch, it may have pinned lines in the middle of a paragraph.
pub data Passage { form: Form, size: Size }

// Whether the first of these lines, and perhaps some more, could be the passage.
pub spec fn Passage.begins(self, lines: [Line]) -> Bool {
  0 < @size <= lines.size and match @form {
    :quotation(size) => every line in lines[..@size] {
      size <= line.text.size and is_quote_marks(line.text.bytes[..size])
    }
    :fixed(reason) => reason.keeps_lines
    :paragraph(lead) => lead.suits(lines[0].text)
  }
}

// Returns the passage that starts with the first line, which is indented by `depth`. The first of
// these rules that applies wins.
pub fn first_in(excerpt: Excerpt, depth: Int, numbering: Numbering) -> Passage {
  proved require excerpt.lines.size > 0 and excerpt.lines[0].text.size > 0
  claim result.begins(excerpt.lines)

  (lines, first) = (excerpt.lines, excerpt.lines[0])
  is_indented = depth >= sample_indent
  if not excerpt.is_quoted and not is_indented and quote_marks(first.text) is some(marks) {
    return Passage { form: :quotation(marks.size), size: quotation_size(lines) }
  }

  if directives.is_directive(first) { return fixed(:directive) }
  if items.is_lone_tag(first.text) or items.is_hanging_tag(lines) { return fixed(:lone_tag) }

  // Code often lines up as a table does.
  (reading, in_figure) = (first.reading(), excerpt.figures[0])
  if code_words.is_statement(reading) and in_figure is not :strokes { return code(lines, depth) }
  if in_figure is :short_rows and code_words.resembles_code(reading) { return code(lines, depth) }
  if in_figure is not none { return figure(excerpt) }

  // An indent makes a sample of anything but an item that's clearly prose.
  lead = items.lead_of(reading)
  text = first.text[lead.size..]
  if lead.reason is :item
      and (not is_indented or code_words.is_clearly_prose(text))
      and not code_words.resembles_code(text) {
    if looks_quoted(text) { return odd_quotation(lines) }
    return paragraph(excerpt, lead, numbering)
  }

  if is_indented or (depth > 1 and not code_words.is_clearly_prose(text)) {
    return code(lines, depth)
  }

  heading = headings.find(excerpt)
  if heading is :certain { return fixed(:heading) }
  if lead.reason is not :tag and code_words.resembles_code(text) { return code(lines, depth) }
  if has_odd_quote(first.text) { return odd_quotation(lines) }
  if heading is :possible and not first.is_pinned() { return fixed(:heading) }
  paragraph(excerpt, lead, numbering)
}

fn fixed(reason: Reason, size: Size = 1) -> Passage { Passage { form: :fixed(reason), size } }

// An indented sample ends where its indent does. Other code goes on until prose clearly resumes.
fn code(lines: [Line], depth: Int) -> Passage {
  proved require lines.size > 0 and lines[0].text.size > 0
  claim result.form is :fixed(_) and result.begins(lines)

  first = lines[0]
  if depth >= sample_indent {
    least = first.indent - depth + sample_indent
    size = lines.find_where(line => not line.is_blank() and line.indent < least) else lines.size
    return fixed(:indented, without_last_blanks(lines[..size]).size)
  }

  var size = 1, brackets = code_words.open_brackets(first.text)
  while size < lines.size and not lines[size].is_blank() {
    line = lines[size]
    is_inside = line.indent > first.indent or (brackets > 0 and line.indent == first.indent)
    reading = line.reading()
    has_lead = items.lead_of(reading).reason is :item | :tag or items.is_hanging_tag(lines[size..])
    if not is_inside
        and (line.indent < first.indent and depth > 1
          or has_lead
          or code_words.is_clearly_prose(reading)) {
      break
    }

    brackets += code_words.open_brackets(line.text)
    size += 1
  }

  fixed(:syntax, size)
}

fn figure(excerpt: Excerpt) -> Passage {
  size = excerpt.figures.find_where(reason => reason is none) else excerpt.figures.size
  fixed(figures.reason_for(excerpt.figures[..size]), size)
}

// The first line's ">" can't be made margin, since it touches its text or follows a bullet.
fn odd_quotation(lines: [Line]) -> Passage {
  var size = 1
  while size < lines.size and has_odd_quote(lines[size].text) { size += 1 }
  fixed(:odd_quote, size)
}

fn paragraph(excerpt: Excerpt, lead: Lead, numbering: Numbering) -> Passage {
  lines = excerpt.lines
  var size = 1
  while size < lines.size
      and excerpt.figures[size] is none
      and headings.find(excerpt.rest(size)) is not :certain
      and continuation.goes_on(lines[..size], lead, lines[size..], numbering) {
    size += 1
  }

  Passage { form: :paragraph(lead), size }
}
