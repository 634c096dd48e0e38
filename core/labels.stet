// Says whether a line is a label, such as "[Chorus]" or "Verse 2:".

import unicode
import ./asides { blanked, bracketed_in, closing_marks_in }
import ./ranges { Range, trim_end_where, trim_start_where, without_margins }
import ./spelling

// Only a sheet's labels have names, so no others recall a verse.
internal data Label { range: Range, name: Text? = none }

// In a text that isn't a sheet, a label is a whole line in one pair of square brackets.
internal inline fn plain_label_in(text: Str, range: Range) -> Label? {
  if range.start == range.end or text[range.start].is_letter() { return none }

  line = without_margins(text, range)
  inside = try (try text[line.start..line.end].strip_prefix("[")).strip_suffix("]")
  if inside.has(']') { none } else { Label { range: inside_brackets(line) } }
}

fn inside_brackets(pair: Range) -> Range { Range { start: pair.start + 1, end: pair.end - 1 } }

// `line` has no margins, and `asides` are those that it has if it isn't a label.
internal fn sheet_label_in(
  text: Str,
  line: Range,
  asides: [Range],
  section_words: Set<Text>,
) -> Label? {
  (style, range) = try heading_in(text, line, asides)
  heading = text[range.start..range.end]
  if style is not :square and not may_be_section(heading, section_words) { return none }

  name = name_of(heading)
  is_label = not name.is_empty() and (style is :square or is_section(name, section_words))
  if is_label { Label { range, name } } else { none }
}

// How a line is set off, if it has the shape of a label.
type Style = square | round | colon

// A heading is in the brackets that open a line, if all else there is spaces, asides and at most
// one colon. Otherwise it's all that comes before a closing colon.
fn heading_in(text: Str, line: Range, asides: [Range]) -> (Style, Range)? {
  rest = trim_asides(text, line, asides)
  match text[rest.start..rest.end] {
    "" | ":" => bracketed_heading(text, line, try asides.first())
    other if other.ends_with(":") => (:colon, Range { ..line, end: rest.end - 1 })
    _ => none
  }
}

fn bracketed_heading(text: Str, line: Range, first_aside: Range) -> (Style, Range)? {
  match text[line.start] {
    '[' => (:square, inside_brackets(first_aside))
    '(' => (:round, inside_brackets(first_aside))
    else => none
  }
}

// Returns a line less the spaces and asides at each end.
fn trim_asides(text: Str, line: Range, asides: [Range]) -> Range {
  var rest = line
  for aside in reverse asides {
    if aside.end < rest.end { break }
    rest = trim_end_where(text, Range { ..rest, end: aside.start }, c => c.is_space())
  }

  for aside in asides {
    if aside.start > rest.start or aside.end > rest.end { break }
    rest = trim_start_where(text, Range { ..rest, start: aside.end }, c => c.is_space())
  }

  rest
}

const ascii_letters = ascii_set_where(c => c is 'a'..='z' | 'A'..='Z')

// Rules out most ad libs without making their names. A name begins with its label's opening
// letters, but for the last, which could take an accent or begin a repeat mark.
fn may_be_section(label: [u8], section_words: Set<Text>) -> Bool {
  opening = label[..max(0, label.skip(0, ascii_letters) - 1)]
  section_words.any(word => word.bytes.starts_with_no_case_ascii(opening))
}

// A section word may have a number after it.
fn is_section(name: Str, section_words: Set<Text>) -> Bool {
  section_words.any(
    word => name.strip_prefix(word) is some(rest) and rest.chars.all(unicode.is_digit)
  )
}

// A label's name is its text before any colon, ignoring case, spaces and asides.
fn name_of(label: Str) -> Text {
  unbracketed = blanked(label, bracketed_in(label))
  head = unbracketed.cut(':').0
  unmarked = blanked(head, closing_marks_in(head, Range { start: 0, end: head.size }))
  spelling.key(unicode.words(unmarked).join(""))
}
