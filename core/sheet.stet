// Reads a text as a lyric sheet, telling its labels and asides from what's sung.

import unicode
import ./asides { blanked, bracketed_in, closing_marks_in }
import ./outline { Label }
import ./spelling
import ./tokens { line_breaks }
import ./words { Range }

// `sung` is the text with spaces in place of its asides. The lists are in the order of the text.
internal data Sheet { sung: Text, asides: List<Range>, labels: List<Label> }

internal fn Sheet.read(text: Str, section_words: Set<Text>) -> Sheet {
  claim result.sung.size == text.size

  bracketed = bracketed_in(text)
  unbracketed = blanked(text, bracketed)
  var asides = List<Range>(), labels = List<Label>(), next: Size = 0, start: Size = 0
  while start < text.size {
    end = start + text.bytes[start..].find_in_or_end(line_breaks)
    line = Range { start: end - text[start..end].trim_prefix("\u{feff}").size, end }
    start = end + 1

    var own = closing_marks_in(unbracketed, line)
    while next < bracketed.size and bracketed[next].start < end {
      own.push(bracketed[next])
      next += 1
    }

    own.sort_by(aside => aside.start)
    if label_in(text, line, own, section_words) is some(label) {
      own.retain(aside => aside.start >= label.range.end)
      labels.push(label)
    }

    asides.append(own)
  }

  Sheet { sung: blanked(text, asides), asides, labels }
}

// `asides` are those that the line has if it isn't a label.
fn label_in(text: Str, line: Range, asides: [Range], section_words: Set<Text>) -> Label? {
  (style, range) = try heading_in(text, line, asides)
  name = name_of(text[range.start..range.end])
  is_label = not name.is_empty() and (style is :square or is_section(name, section_words))
  if is_label { Label { range, name } } else { none }
}

// How a line is set off, if it has the shape of a label.
type Style = square | round | colon

fn heading_in(text: Str, line: Range, asides: [Range]) -> (Style, Range)? {
  end = end_of_rest(text, line, asides)
  if end > line.start {
    if text[end - 1] != ':' { return none }

    indent = unicode.split_prefix_where(text[line.start..end], c => c.is_space()).0
    return (:colon, Range { start: line.start + indent.size, end: end - 1 })
  }

  first = try asides.first()
  inside = Range { start: first.start + 1, end: first.end - 1 }
  match text[first.start] {
    '[' => (:square, inside)
    '(' => (:round, inside)
    else => none
  }
}

// A section word may have a number after it.
fn is_section(name: Str, section_words: Set<Text>) -> Bool {
  section_words.any(
    word => name.strip_prefix(word) is some(rest) and rest.chars.all(unicode.is_digit)
  )
}

// Returns where a line ends, less the spaces and asides that close it.
fn end_of_rest(text: Str, line: Range, asides: [Range]) -> Size {
  var end = line.end, count = asides.size
  loop {
    end -= unicode.split_suffix_where(text[line.start..end], c => c.is_space()).1.size
    if count == 0 or asides[count - 1].end < end { return end }
    count -= 1
    end = asides[count].start
  }
}

// A label's name is its text before any colon, ignoring case, spaces and asides.
fn name_of(label: Str) -> Text {
  unbracketed = blanked(label, bracketed_in(label))
  head = unbracketed.cut(':').0
  unmarked = blanked(head, closing_marks_in(head, Range { start: 0, end: head.size }))
  spelling.key(unicode.words(unmarked).join(""))
}
