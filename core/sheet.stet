// Reads a text as a lyric sheet, telling its labels and asides from what's sung.

import unicode
import ./asides { blanked, bracketed_in, closing_marks_in, marks_closing_line }
import ./outline { Label }
import ./ranges { Range, without_margins }
import ./spelling
import ./tokens { line_breaks }

// `sung` is the text with spaces in place of its asides. The lists are in the order of the text.
internal data Sheet { sung: Text, asides: List<Range>, labels: List<Label> }

internal fn Sheet.read(text: Str, section_words: Set<Text>) -> Sheet {
  claim result.sung.size == text.size

  bracketed = bracketed_in(text)
  unbracketed = blanked(text, bracketed)
  var asides = List<Range>(), labels = List<Label>(), next: Size = 0, start: Size = 0
  while start < text.size {
    end = start + text.bytes[start..].find_in_or_end(line_breaks)
    line = without_margins(text, Range { start, end })
    start = end + 1

    first = asides.size
    asides.append(marks_closing_line(unbracketed, line))
    while next < bracketed.size and bracketed[next].start < end {
      asides.push(bracketed[next])
      next += 1
    }

    asides[first..].sort_by(aside => aside.start)
    if label_in(text, line, asides[first..], section_words) is some(label) {
      inside = asides[first..].count(aside => aside.start < label.range.end)
      asides.remove_range(first, first + inside)
      labels.push(label)
    }
  }

  Sheet { sung: blanked(text, asides), asides, labels }
}

// `asides` are those that the line has if it isn't a label.
fn label_in(text: Str, line: Range, asides: [Range], section_words: Set<Text>) -> Label? {
  (style, range) = try heading_in(text, line, asides)
  heading = text[range.start..range.end]
  if style is not :square and not may_be_section(heading, section_words) { return none }

  name = name_of(heading)
  is_label = not name.is_empty() and (style is :square or is_section(name, section_words))
  if is_label { Label { range, name } } else { none }
}

// How a line is set off, if it has the shape of a label.
type Style = square | round | colon

fn heading_in(text: Str, line: Range, asides: [Range]) -> (Style, Range)? {
  end = end_of_rest(text, line, asides)
  if end > line.start {
    if text[end - 1] != ':' { return none }

    heading = Range { ..line, end: end - 1 }
    if not is_just_asides(text, heading, asides) { return (:colon, heading) }
  }

  first = try asides.first()
  inside = Range { start: first.start + 1, end: first.end - 1 }
  match text[first.start] {
    '[' => (:square, inside)
    '(' => (:round, inside)
    else => none
  }
}

// Says whether the start of a line has asides, and nothing else but spaces.
fn is_just_asides(text: Str, part: Range, asides: [Range]) -> Bool {
  own = asides[..asides.partition_point(aside => aside.start < part.end)]
  not own.is_empty() and end_of_rest(text, part, own) == part.start
}

const ascii_letters = ascii_set_where(c => c is 'a'..='z' | 'A'..='Z')

// Rules out most ad libs without making their names. A name begins with its label's opening
// letters, but for the last, which could take an accent or begin a repeat mark.
fn may_be_section(label: [u8], section_words: Set<Text>) -> Bool {
  opening = label[..max(0, label.skip(0, ascii_letters) - 1)]
  section_words.any(word => word.bytes.starts_with_no_case_ascii(opening))
}

// A section word may have a number after it.
fn is_section(name: Str, section_words: Set<Text>) -> Bool {
  section_words.any(
    word => name.strip_prefix(word) is some(rest) and rest.chars.all(unicode.is_digit)
  )
}

// Returns where a line ends, less the spaces and asides that close it.
fn end_of_rest(text: Str, line: Range, asides: [Range]) -> Size {
  var end = line.end, count = asides.size
  loop {
    end -= unicode.split_suffix_where(text[line.start..end], c => c.is_space()).1.size
    if count == 0 or asides[count - 1].end < end { return end }
    count -= 1
    end = asides[count].start
  }
}

// A label's name is its text before any colon, ignoring case, spaces and asides.
fn name_of(label: Str) -> Text {
  unbracketed = blanked(label, bracketed_in(label))
  head = unbracketed.cut(':').0
  unmarked = blanked(head, closing_marks_in(head, Range { start: 0, end: head.size }))
  spelling.key(unicode.words(unmarked).join(""))
}
