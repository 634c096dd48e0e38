// Cuts a text into verses, lines and words, and finds the lines and verses that are repeats.

import ./entries { Entries }
import ./labels { Label, plain_label_in }
import ./originals { Originals, hash_of }
import ./outline { Outline }
import ./ranges { Range }
import ./sheet { Sheet }
import ./tokens { Batch }
import ./words { Progress, Word, Words }

// The items of a list from `start` up to, but not including, `end`.
pub data Indexes { start: Size, end: Size }

pub data Verse {
  // What's between the brackets of a line such as "[Chorus]" above it. On a sheet, it may also be
  // what's before the closing colon of a line such as "Verse 1:".
  label: Range?,
  // Indexes into the song's lines. There are none if it's a recall, which is a label on a sheet
  // that stands for a whole verse.
  lines: Indexes,
  // Such as "ABAB". A line that repeats one of this verse is in lower case, and one whose last word
  // is unknown is "?". After Z come A1, B1 and so on.
  scheme: Text,
  // The first verse with the same lines, if that's an earlier one. A recall always has one.
  repeat_of: Size?,
}

// A line that has words. Blank lines, labels and a sheet's lines of asides aren't among a song's
// lines.
pub data Line {
  // All of it but its line break.
  range: Range,
  // Indexes into the song's words.
  words: Indexes,
  // Its letter in its verse's scheme, where 0 is A, or none if its last word is unknown.
  letter: Size?,
  // The first line with the same words, if that's an earlier one.
  repeat_of: Size?,
}

// Schemes, letters and the choice of pronunciation are filled in later.
internal data Lyric { words: Words = Words {}, lines: List<Line> = [], verses: List<Verse> = [] }

// Each of `count` words is in exactly one line, and the lines are in order and not empty.
internal spec fn share_out(lines: [Line], count: Int) -> Bool {
  words_before(lines, lines.size) == count and every at, line in lines {
    words_before(lines, at) == line.words.start < line.words.end <= count
  }
}

internal spec fn words_before(lines: [Line], at: Int) -> Int {
  if 0 < at <= lines.size { lines[at - 1].words.end } else { 0 }
}

internal proof fn lines_are_apart(lines: [Line], count: Int) {
  require share_out(lines, count)
  claim every later in 0..lines.size {
    every at in 0..later { lines[at].words.end <= lines[later].words.start }
  }
}

// A repeat points to an earlier line of as many words, which isn't a repeat itself.
spec fn is_well_marked(lines: [Line], at: Int) -> Bool {
  if not (0 <= at < lines.size) { return false }

  first = lines[at].repeat_of else return true
  first < at
    and lines[first].repeat_of is none
    and word_count(lines[first]) == word_count(lines[at])
}

spec fn word_count(line: Line) -> Int { line.words.end - line.words.start }

internal spec fn lines_are_sound(lines: [Line], count: Int) -> Bool {
  share_out(lines, count) and every at in 0..lines.size { is_well_marked(lines, at) }
}

// The word is in a line that isn't a repeat.
internal spec fn is_heard(word: Int, lines: [Line]) -> Bool {
  any line in lines {
    line.repeat_of is none and line.words.start <= word < line.words.end
  }
}

// Each word of a repeated line has the pronunciation of the word that it repeats.
internal spec fn Lyric.sings_repeats_alike(self) -> Bool {
  every at in 0..@lines.size { is_sung_as_first(at, @lines, @words.all) }
}

internal spec fn is_sung_as_first(at: Int, lines: [Line], words: [Word]) -> Bool {
  line = lines.get(at) else return false
  original = line.repeat_of else return true
  first = lines.get(original) else return false
  every word in line.words.start..line.words.end {
    same = first.words.start + word - line.words.start
    0 <= same < word < words.size and words[word].pronunciation == words[same].pronunciation
  }
}

// The later steps fill in a lyric, but leave its words and lines where they are.
internal spec fn Lyric.is_cut_like(self, other: Lyric) -> Bool {
  @words.all.size == other.words.all.size
    and (every at, word in @words.all { word.range == other.words.all[at].range })
    and are_cut_like(@lines, other.lines)
}

internal spec fn are_cut_like(lines: [Line], others: [Line]) -> Bool {
  lines.size == others.size and every at, line in lines {
    line.words == others[at].words and line.repeat_of == others[at].repeat_of
  }
}

// A verse ends at a line with no words, or at a label such as "[Chorus]", which names the next one.
// If the text is a sheet, `sheet` says which parts of it are sung.
internal fn Lyric.parse(typed: Str, entries: Entries, sheet: Sheet? = none) -> Lyric {
  proved require if sheet is some(it) { it.sung.size == typed.size }
  claim result.words.are_read_to(typed.size, entries)
  claim lines_are_sound(result.lines, result.words.all.size)

  text = if sheet is some(it) { it.sung[..] } else { typed }
  var words = Words {}, lines = List<Line>(), outline = Outline.new()
  var batch = Batch.new(), start: Size = 0, label_count: Size = 0
  while start < text.size {
    invariant words.are_read_to(min(start, text.size), entries) and share_out(lines, words.all.size)

    batch.read(text, start, entries)
    if start == 0 {
      words.all.reserve_exact(batch.expected_in(text, batch.found.size))
      words.ids.reserve_exact(batch.expected_in(text, batch.found.size))
      lines.reserve_exact(batch.expected_in(text, batch.breaks.size))
    }

    var first_token: Size = 0, progress = Progress.at(0, batch)
    for at, line_break in batch.breaks {
      invariant first_token == (if at == 0 { 0 } else { batch.breaks[at - 1].tokens })
      invariant at == 0 or start == batch.breaks[at - 1].at + 1
      invariant progress.next <= first_token <= progress.unfound
      invariant words.are_read_to(batch.start_of(progress.next), entries)
      invariant share_out(lines, words.all.size + first_token - progress.next)

      range = Range { start, end: line_break.at }
      first = replace(edit first_token, line_break.tokens)
      start = line_break.at + 1
      if label_of(text, range, sheet, label_count) is some(label) {
        words.add_found(batch, progress.next, first)
        progress = Progress.at(line_break.tokens, batch)
        outline.add_label(label)
        label_count += 1
        continue
      }

      first_word = words.all.size + first - progress.next
      end_word = words.add_line(text, range, line_break.tokens, batch, edit progress, entries)
      if end_word == first_word {
        has_aside = text[range.start..range.end] != typed[range.start..range.end]
        if not has_aside and not is_inside_cr_lf(text, range) { outline.add_blank_line() }
        continue
      }

      own_words = Indexes { start: first_word, end: end_word }
      lines.push(Line { range, words: own_words, letter: none, repeat_of: none })
      outline.add_sung_line()
    }

    words.add_found(batch, progress.next, batch.found.size)
  }

  var verses = outline.finish()
  mark_repeated_lines(edit lines, words.ids)
  mark_repeated_verses(edit verses, lines)
  Lyric { words, lines, verses }
}

// Returns the text from the first of these words to the last.
internal fn Lyric.range_of(self, words: Indexes) -> Range {
  Range { start: @words.all[words.start].range.start, end: @words.all[words.end - 1].range.end }
}

// A line ends at LF, CR LF or CR, so there's no line between a CR and an LF.
fn is_inside_cr_lf(text: [u8], range: Range) -> Bool {
  range.start == range.end and text.get(range.start - 1) == '\r' and text.get(range.start) == '\n'
}

// Returns the line's label, if it has one. `count` labels come before the line.
inline fn label_of(text: Str, line: Range, sheet: Sheet?, count: Size) -> Label? {
  labels = sheet?.labels else return plain_label_in(text, line)
  if labels.get(count) is some(next) and next.range.start < line.end { next } else { none }
}

fn mark_repeated_lines(edit lines: [Line], ids: [u32]) {
  claim every at, line in lines { line.words == (old lines)[at].words }
  claim every at in 0..lines.size { is_well_marked(lines, at) }

  var originals = Originals.new(lines.size)
  for index in 0..lines.size {
    invariant every other: Int {
      if originals.has(other) { 0 <= other < index and lines[other].repeat_of is none }
    }

    own = ids[lines[index].words.start..lines[index].words.end]
    lines[index].repeat_of = originals.find_or_add(
      index,
      hash_of(own),
      other => ids[lines[other].words.start..lines[other].words.end] == own,
    )
  }
}

fn mark_repeated_verses(edit verses: [Verse], lines: [Line]) {
  ids = List.filled_by(lines.size, line => u32(lines[line].repeat_of else line))
  var originals = Originals.new(verses.size)
  for index in 0..verses.size {
    if verses[index].repeat_of is some(recalled) {
      verses[index].repeat_of = verses[recalled].repeat_of else recalled
      continue
    }

    own = ids[verses[index].lines.start..verses[index].lines.end]
    verses[index].repeat_of = originals.find_or_add(
      index,
      hash_of(own),
      other => ids[verses[other].lines.start..verses[other].lines.end] == own,
    )
  }
}
