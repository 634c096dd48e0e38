// Reads one line of a sheet, a character at a time.

import rhymes { Range }
import unicode
import ./spelling

// Ranges are offsets into the line. `sung` is the line with spaces in place of its asides.
pub data SheetLine { sung: Text, asides: List<Range>, label: Range? }

pub fn SheetLine.read(line: Str) -> SheetLine {
  asides = asides_in(line)
  label = label_in(line, asides)
  SheetLine {
    sung: without(line, asides),
    asides: asides.filter(aside => aside.start >= (label?.end else 0)),
    label,
  }
}

fn asides_in(line: Str) -> List<Range> {
  var asides = List<Range>(), start: Size = 0
  while start < line.size {
    if balanced_end(line, start) is some(end) {
      asides.push(Range { start, end })
      start = end
    } else {
      start += 1
    }
  }

  asides
}

fn balanced_end(line: Str, start: Size) -> Size? {
  closing: u8 = match line[start] {
    '(' => ')'
    '[' => ']'
    else => return none
  }

  var depth = 0
  for at in start..line.size {
    depth += Int(line[at] == line[start]) - Int(line[at] == closing)
    if depth == 0 { return at + 1 }
  }

  none
}

fn without(line: Str, asides: [Range]) -> Text {
  var rest = ""
  for (at, c) in unicode.char_indices(line) {
    is_aside = asides.any(aside => aside.start <= at < aside.end)
    if is_aside { rest.add(" ".repeat(c.utf8_size())) } else { rest.push_char(c) }
  }

  rest
}

fn label_in(line: Str, asides: [Range]) -> Range? {
  if not unicode.trim(without(line, asides).trim_prefix("\u{feff}")).is_empty() { return none }

  first = try asides.first()
  inside = Range { start: first.start + 1, end: first.end - 1 }
  name = name_of(line[inside.start..inside.end])
  if line[first.start] == '[' and name != "" { inside } else { none }
}

fn name_of(label: Str) -> Text {
  before_colon = without(label, asides_in(label)).cut(':').0.char_list()
  spelling.key(Text.from_chars(before_colon.filter(c => not c.is_space())))
}
