// Tells what kind each line of a text is, which decides its role in the song.

import ./labels { Label, plain_label_in }
import ./ranges { Range }
import ./sheet { AnnotatedLine, Sheet }
import ./spelling { has_letter_or_digit }

// A blank line is one with no words, and ends a verse. One that's passed over doesn't.
internal type Role = sung | label(Label) | blank | passed_over

// If the text is a sheet, its asides are blanked, and `annotated` has those of its annotated lines
// that are still to come.
internal type Roles { text: Str, annotated: [AnnotatedLine]? }

internal fn Roles.new(text: Str, sheet: Sheet?) -> Roles {
  Roles { text, annotated: if sheet is some(it) { it.annotated[..] } else { none } }
}

// It has to be asked about every line, in order.
internal inline fn Roles.next(edit self, line: Range) -> Role {
  annotated = @annotated else {
    label = plain_label_in(@text, line) else return role_by_words(@text, line)
    return :label(label)
  }

  if annotated.is_empty() or annotated[0].start != line.start { return role_by_words(@text, line) }

  @annotated = annotated[1..]
  match annotated[0].annotation {
    :label(label) => :label(label)
    :asides => if has_words(@text, line) { :sung } else { :passed_over }
  }
}

// For a line with no label and no asides.
inline fn role_by_words(text: Str, line: Range) -> Role {
  if has_words(text, line) {
    :sung
  } else if is_inside_cr_lf(text, line) {
    :passed_over
  } else {
    :blank
  }
}

// Stand-ins alone, as in "* * *", make no words. Looking at the first byte only saves time.
inline fn has_words(text: Str, line: Range) -> Bool {
  (line.start < line.end and text[line.start].is_letter())
    or has_letter_or_digit(text[line.start..line.end])
}

// A line ends at LF, CR LF or CR, so there's no line between a CR and an LF.
fn is_inside_cr_lf(text: [u8], range: Range) -> Bool {
  range.start == range.end and text.get(range.start - 1) == '\r' and text.get(range.start) == '\n'
}
