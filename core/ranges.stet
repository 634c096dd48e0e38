// Places in a text.

import unicode
import ./spelling { is_margin }

// Byte offsets into the lyric's text, so that `text[start..end]` is what's meant.
pub data Range { start: Size, end: Size }

// Returns a line less its margins, and any byte order mark before them.
internal fn without_margins(text: Str, line: Range) -> Range {
  start = line.end - text[line.start..line.end].trim_prefix("\u{feff}").size
  trim_end_where(text, trim_start_where(text, Range { ..line, start }, is_margin), is_margin)
}

internal inline fn trim_start_where(
  text: Str,
  range: Range,
  is_trimmed: fn(Char) -> Bool,
) -> Range {
  trimmed = unicode.split_prefix_where(text[range.start..range.end], is_trimmed).0
  Range { ..range, start: range.start + trimmed.size }
}

internal inline fn trim_end_where(text: Str, range: Range, is_trimmed: fn(Char) -> Bool) -> Range {
  trimmed = unicode.split_suffix_where(text[range.start..range.end], is_trimmed).1
  Range { ..range, end: range.end - trimmed.size }
}
