// Reads one line of a sheet, a character at a time.

import rhymes { Range }
import unicode
import ./spelling
import ./words { is_letter_or_digit, is_word_char }

// Ranges are offsets into the line. `sung` is the line with spaces in place of its asides.
pub data SheetLine { sung: Text, asides: List<Range>, label: Range? }

pub fn SheetLine.read(line: Str, section_words: Set<Text>) -> SheetLine {
  var asides = asides_in(line)

  // A repeat mark that would close the line stays one when asides are put after it.
  loop {
    more = closing_marks_in(spelling.with_plain_end(without(line, asides)))
    if more.is_empty() { break }
    asides = (asides + more).sorted_by(aside => aside.start)
  }

  label = label_in(line, asides, section_words)
  SheetLine {
    sung: without(line, asides),
    asides: asides.filter(aside => aside.start >= (label?.end else 0)),
    label,
  }
}

fn asides_in(line: Str) -> List<Range> {
  bracketed = bracketed_in(line)
  (bracketed + closing_marks_in(without(line, bracketed))).sorted_by(aside => aside.start)
}

fn closing_marks_in(unbracketed: Str) -> List<Range> {
  marks = marks_in(unbracketed)
  rest = without(unbracketed, marks)
  has_words = rest.char_list().any(is_letter_or_digit)
  marks.filter(mark => not has_words or not rest[mark.end..].char_list().any(is_word_char))
}

fn marks_in(line: Str) -> List<Range> {
  var marks = List<Range>(), start = line.size - line.trim_prefix("\u{feff}").size
  for (end, c) in unicode.char_indices("{line} ") {
    if not c.is_space() { continue }
    if is_repeat_mark(line[start..end].char_list()) { marks.push(Range { start, end }) }
    start = end + c.utf8_size()
  }

  marks
}

fn is_repeat_mark(chars: [Char]) -> Bool {
  shape =
    chars.map(c => if unicode.is_digit(c) { "9" } else if c is 'x' | 'X' | '×' { "x" } else { "?" })
  digits = "9".repeat(max(1, chars.size - 1))
  shape.join("") == "x{digits}" or shape.join("") == "{digits}x"
}

fn bracketed_in(line: Str) -> List<Range> {
  var asides = List<Range>(), start: Size = 0
  while start < line.size {
    if balanced_end(line, start) is some(end) {
      asides.push(Range { start, end })
      start = end
    } else {
      start += 1
    }
  }

  asides
}

fn balanced_end(line: Str, start: Size) -> Size? {
  closing: u8 = match line[start] {
    '(' => ')'
    '[' => ']'
    else => return none
  }

  var depth = 0
  for at in start..line.size {
    depth += Int(line[at] == line[start]) - Int(line[at] == closing)
    if depth == 0 { return at + 1 }
  }

  none
}

fn without(line: Str, asides: [Range]) -> Text {
  var rest = ""
  for (at, c) in unicode.char_indices(line) {
    is_aside = asides.any(aside => aside.start <= at < aside.end)
    if is_aside { rest.add(" ".repeat(c.utf8_size())) } else { rest.push_char(c) }
  }

  rest
}

fn label_in(line: Str, asides: [Range], section_words: Set<Text>) -> Range? {
  sung = without(line, asides)
  rest = unicode.trim(sung.trim_prefix("\u{feff}"))
  follows_bracket =
    rest == ":" and asides.first() is some(aside) and sung.find_or_end(':') >= aside.end
  if rest.ends_with(":") and not follows_bracket {
    start = try line.bytes.find_bytes(unicode.trim(line.trim_prefix("\u{feff}")))
    end = try sung.find_last(':')
    is_label = is_section(name_of(line[start..end]), section_words)
    return if is_label { Range { start, end } } else { none }
  }

  first = try asides.first()
  if (rest != "" and not follows_bracket) or line[first.start] is not '[' | '(' { return none }

  inside = Range { start: first.start + 1, end: first.end - 1 }
  name = name_of(line[inside.start..inside.end])
  is_label = if line[first.start] == '[' { name != "" } else { is_section(name, section_words) }
  if is_label { inside } else { none }
}

fn is_section(name: Str, section_words: Set<Text>) -> Bool {
  if section_words.has(name) { return true }

  var shorter: Text = name
  shorter.pop() is some(last) and unicode.is_digit(last) and is_section(shorter, section_words)
}

pub fn name_of(label: Str) -> Text {
  before_colon = label[..without(label, bracketed_in(label)).find_or_end(':')]
  rest = without(before_colon, asides_in(before_colon)).char_list()
  spelling.key(Text.from_chars(rest.filter(c => not c.is_space())))
}
