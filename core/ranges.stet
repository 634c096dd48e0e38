// Places in a text.

import unicode
import ./spelling { is_margin }

// Byte offsets into the lyric's text, so that `text[start..end]` is what's meant.
pub data Range { start: Size, end: Size }

// Returns a line less its margins, and any byte order mark before them.
internal fn without_margins(text: Str, line: Range) -> Range {
  rest = unicode.split_prefix_where(text[line.start..line.end].trim_prefix("\u{feff}"), is_margin).1
  Range {
    start: line.end - rest.size,
    end: line.end - unicode.split_suffix_where(rest, is_margin).1.size,
  }
}
