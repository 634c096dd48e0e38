// Reads a text as a lyric sheet, telling its labels and asides from what's sung.

import ./asides { blanked, bracketed_in, marks_closing_line }
import ./labels { Label, sheet_label_in }
import ./ranges { Range, without_margins }
import ./tokens { line_breaks }

// `sung` is the text with spaces in place of its asides. The lists are in the order of the text.
internal data Sheet { sung: Text, asides: List<Range>, annotated: List<AnnotatedLine> }

// A line that's a label or has asides, and where in the text it starts.
internal data AnnotatedLine { start: Size, annotation: Annotation }

internal type Annotation = label(Label) | asides

internal fn Sheet.read(text: Str, section_words: Set<Text>) -> Sheet {
  claim result.sung.size == text.size

  bracketed = bracketed_in(text)
  unbracketed = blanked(text, bracketed)
  var asides = List<Range>(), annotated = List<AnnotatedLine>(), next: Size = 0, start: Size = 0
  while start < text.size {
    end = start + text.bytes[start..].find_in_or_end(line_breaks)
    line = without_margins(text, Range { start, end })
    first = asides.size
    asides.append(marks_closing_line(unbracketed, line))
    while next < bracketed.size and bracketed[next].start < end {
      asides.push(bracketed[next])
      next += 1
    }

    asides[first..].sort_by(aside => aside.start)
    if sheet_label_in(text, line, asides[first..], section_words) is some(label) {
      inside = asides[first..].count(aside => aside.start < label.range.end)
      asides.remove_range(first, first + inside)
      annotated.push(AnnotatedLine { start, annotation: :label(label) })
    } else if asides.size > first {
      annotated.push(AnnotatedLine { start, annotation: :asides })
    }

    start = end + 1
  }

  Sheet { sung: blanked(text, asides), asides, annotated }
}
