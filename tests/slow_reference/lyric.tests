// Cuts a text into verses, lines and words, and finds the lines and verses that are repeats.

import rhymes { Indexes, Range }
import unicode
import ./dictionary { Dictionary }
import ./sheet { SheetLine, name_of }
import ./spelling { with_plain_end, with_plain_start }
import ./words { Word, add_words }

const line_breaks = ascii_set("\r\n")

// A line has at least one word. `repeat_of` is the first line with the same words, if that's an
// earlier one.
pub data Line { range: Range, words: Indexes, repeat_of: Size? }

// A verse has at least one line, unless it's a recall.
pub data Verse { label: Range?, lines: Indexes, repeat_of: Size? }

// What a line of the text is. Those that are passed over aren't kept.
type Row = label(Range) | blank | sung

pub data Lyric {
  words: List<Word> = [],
  lines: List<Line> = [],
  verses: List<Verse> = [],
  asides: List<Range> = [],
}

// A verse ends at a line with no words, or at a label such as "[Chorus]", which names the next one.
pub fn Lyric.parse(text: Str, dictionary: Dictionary, is_sheet: Bool = false) -> Lyric {
  from dictionary

  var words = List<Word>(), lines = List<Line>(), rows = List<Row>(), asides = List<Range>()
  var first_lines = Map<Text, Size>()
  for range in line_ranges(text) {
    typed = with_plain_end(with_plain_start(text[range.start..range.end]))
    line = if is_sheet {
      SheetLine.read(typed, dictionary.sounds.section_words)
    } else {
      SheetLine { sung: typed, asides: [], label: label_in(typed) }
    }

    asides.append(line.asides.map(aside => moved(aside, range.start)))
    if line.label is some(found) {
      rows.push(:label(moved(found, range.start)))
      continue
    }

    start = words.size
    add_words(edit words, line.sung, range.start, dictionary)
    if words.size == start {
      if line.asides.is_empty() { rows.push(:blank) }
      continue
    }

    first = first_lines.get_or_insert(wording(words[start..]), lines.size)
    repeat_of: Size? = if first < lines.size { first } else { none }
    lines.push(Line { range, words: Indexes { start, end: words.size }, repeat_of })
    rows.push(:sung)
  }

  var verses = verses_of(text, rows, is_sheet)
  mark_repeated_verses(edit verses, lines)
  Lyric { words, lines, verses, asides }
}

// A recall is marked as repeating the verse that it recalls.
fn verses_of(text: Str, rows: [Row], is_sheet: Bool) -> List<Verse> {
  var verses = List<Verse>(), label: Range? = none, line_count: Size = 0
  for at, row in rows {
    no_lines = Indexes { start: line_count, end: line_count }
    if row is :label(range) {
      label = range
      if is_sheet and recalled_by(range, text, rows, verses) is some(recalled) {
        verses.push(Verse { label: label.take(), lines: no_lines, repeat_of: recalled })
      }
    } else if row is :sung {
      if at == 0 or rows[at - 1] is not :sung {
        verses.push(Verse { label: label.take(), lines: no_lines, repeat_of: none })
      }

      line_count += 1
      verses[verses.size - 1].lines.end = line_count
    }
  }

  verses
}

fn recalled_by(label: Range, text: Str, rows: [Row], earlier: [Verse]) -> Size? {
  name = name_of(text[label.start..label.end])
  latest = try earlier.find_last_where(verse => {
    verse.lines.start < verse.lines.end
      and verse.label is some(own)
      and name_of(text[own.start..own.end]) == name
  })

  under = rows_under(label, rows)
  has_no_lines = not under.has(:sung)
  is_set_apart = under.first() == :blank and rows_under(try earlier[latest].label, rows)[0] is :sung
  if has_no_lines or is_set_apart { latest } else { none }
}

// Returns the rows up to the next label.
fn rows_under(label: Range, rows: [Row]) -> [Row] {
  rest = rows[(rows.find(:label(label)) else panic("it's one of the rows")) + 1..]
  rest[..rest.find_where(row => row is :label(_)) else rest.size]
}

fn moved(range: Range, offset: Size) -> Range {
  Range { start: range.start + offset, end: range.end + offset }
}

// Returns the first line that has the same words as this one, which may be the line itself.
pub fn Lyric.original(self, line: Size) -> Size { @lines[line].repeat_of else line }

pub fn Lyric.line_of(self, word: Size) -> Size {
  @lines.partition_point(line => line.words.end <= word)
}

// Returns the text from the first of these words to the last.
pub fn Lyric.range_of(self, words: Indexes) -> Range {
  Range { start: @words[words.start].range.start, end: @words[words.end - 1].range.end }
}

// A line ends at LF, CR LF or CR.
fn line_ranges(text: Str) -> List<Range> {
  var ranges = List<Range>(), start: Size = 0
  while start < text.size {
    end = start + (text.bytes[start..].find_in(line_breaks) else text.size - start)
    ranges.push(Range { start, end })
    start = end + if text.bytes[end..].starts_with("\r\n") { 2 } else { 1 }
  }

  ranges
}

// If the whole line is in one pair of square brackets, returns what's between them.
fn label_in(line: Str) -> Range? {
  inside = try (try unicode.trim(line.trim_prefix("\u{feff}")).strip_prefix("[")).strip_suffix("]")
  if inside.has(']') { return none }

  start = line.find_or_end('[') + 1
  Range { start, end: start + inside.size }
}

fn wording(words: [Word]) -> Text {
  var joined = ""
  for word in words { joined.add("{word.key} ") }
  joined
}

fn mark_repeated_verses(edit verses: [Verse], lines: [Line]) {
  var first_verses = Map<List<Size>, Size>()
  for index in 0..verses.size {
    verse = verses[verses[index].repeat_of else index]
    var originals = List<Size>()
    for line in verse.lines.start..verse.lines.end {
      originals.push(lines[line].repeat_of else line)
    }

    first = first_verses.get_or_insert(originals, index)
    if first < index { verses[index].repeat_of = first }
  }
}
