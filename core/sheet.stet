// Reads a text as a lyric sheet, telling its labels and asides from what's sung.

import unicode
import ./asides { blanked, bracketed_in }
import ./spelling
import ./tokens { line_breaks }
import ./words { Range }

// `sung` is the text with spaces in place of its asides. The lists are in the order of the text.
internal data Sheet { sung: Text, asides: List<Range>, labels: List<Range> }

internal fn Sheet.read(text: Str) -> Sheet {
  claim result.sung.size == text.size

  bracketed = bracketed_in(text)
  sung = blanked(text, bracketed)
  var asides = List<Range>(), labels = List<Range>(), next: Size = 0, start: Size = 0
  while start < text.size {
    end = start + text.bytes[start..].find_in_or_end(line_breaks)
    line = Range { start: end - text[start..end].trim_prefix("\u{feff}").size, end }
    start = end + 1

    var own = List<Range>()
    while next < bracketed.size and bracketed[next].start < end {
      own.push(bracketed[next])
      next += 1
    }

    if label_in(text, sung, line, own) is some(label) {
      own.retain(aside => aside.start >= label.end)
      labels.push(label)
    }

    asides.append(own)
  }

  Sheet { sung, asides, labels }
}

// `asides` are those that the line has if it isn't a label.
fn label_in(text: Str, sung: Str, line: Range, asides: [Range]) -> Range? {
  if not unicode.trim(sung[line.start..line.end]).is_empty() { return none }

  first = try asides.first()
  inside = Range { start: first.start + 1, end: first.end - 1 }
  is_label = text[first.start] == '[' and not name_of(text[inside.start..inside.end]).is_empty()
  if is_label { inside } else { none }
}

// A label's name is its text before any colon, ignoring case, spaces and asides.
fn name_of(label: Str) -> Text {
  unbracketed = blanked(label, bracketed_in(label))
  spelling.key(unicode.words(unbracketed.cut(':').0).join(""))
}
