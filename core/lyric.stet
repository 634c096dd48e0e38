// Cuts a text into verses, lines and words, and finds the lines and verses that are repeats.

import ./entries { Entries }
import ./originals { Originals, hash_of }
import ./outline { Outline }
import ./ranges { Range }
import ./roles { Roles }
import ./sheet { Sheet }
import ./tokens { Batch }
import ./words { Progress, Word, Words }

// The items of a list from `start` up to, but not including, `end`.
pub data Indexes { start: Size, end: Size }

pub data Verse {
  // What's between the brackets of a line such as "[Chorus]" above it. On a sheet, it may also be
  // what's before the closing colon of a line such as "Verse 1:".
  label: Range?,
  // Indexes into the song's lines. There are none if it's a recall, which is a label on a sheet
  // that stands for a whole verse.
  lines: Indexes,
  // Such as "ABAB". A line that repeats one of this verse is in lower case, and one whose last word
  // is unknown is "?". After Z come A1, B1 and so on.
  scheme: Text,
  // The first verse with the same lines, if that's an earlier one. A recall always has one.
  repeat_of: Size?,
}

// A line that has words. Blank lines, labels and a sheet's lines of asides aren't among a song's
// lines.
pub data Line {
  // All of it but its line break.
  range: Range,
  // Indexes into the song's words.
  words: Indexes,
  // Its letter in its verse's scheme, where 0 is A, or none if its last word is unknown.
  letter: Size?,
  // The first line with the same words, if that's an earlier one.
  repeat_of: Size?,
}

// Schemes, letters and the choice of pronunciation are filled in later.
internal data Lyric { words: Words = Words {}, lines: List<Line> = [], verses: List<Verse> = [] }

// Each of `count` words is in exactly one line, and the lines are in order and not empty.
internal spec fn share_out(lines: [Line], count: Int) -> Bool {
  words_before(lines, lines.size) == count and every at, line in lines {
    words_before(lines, at) == line.words.start < line.words.end <= count
  }
}

internal spec fn words_before(lines: [Line], at: Int) -> Int {
  if 0 < at <= lines.size { lines[at - 1].words.end } else { 0 }
}

internal proof fn lines_are_apart(lines: [Line], count: Int) {
  require share_out(lines, count)
  claim every later in 0..lines.size {
    every at in 0..later { lines[at].words.end <= lines[later].words.start }
  }
}

// A repeat points to an earlier line of as many words, which isn't a repeat itself.
spec fn is_well_marked(lines: [Line], at: Int) -> Bool {
  if not (0 <= at < lines.size) { return false }

  first = lines[at].repeat_of else return true
  first < at
    and lines[first].repeat_of is none
    and word_count(lines[first]) == word_count(lines[at])
}

spec fn word_count(line: Line) -> Int { line.words.end - line.words.start }

internal spec fn lines_are_sound(lines: [Line], count: Int) -> Bool {
  share_out(lines, count) and every at in 0..lines.size { is_well_marked(lines, at) }
}

// The word is in a line that isn't a repeat.
internal spec fn is_heard(word: Int, lines: [Line]) -> Bool {
  any line in lines {
    line.repeat_of is none and line.words.start <= word < line.words.end
  }
}

// Each word of a repeated line has the pronunciation of the word that it repeats.
internal spec fn Lyric.sings_repeats_alike(self) -> Bool {
  every at in 0..@lines.size { is_sung_as_first(at, @lines, @words.all) }
}

internal spec fn is_sung_as_first(at: Int, lines: [Line], words: [Word]) -> Bool {
  line = lines.get(at) else return false
  original = line.repeat_of else return true
  first = lines.get(original) else return false
  every word in line.words.start..line.words.end {
    same = first.words.start + word - line.words.start
    0 <= same < word < words.size and words[word].pronunciation == words[same].pronunciation
  }
}

// The later steps fill in a lyric, but leave its words and lines where they are.
internal spec fn Lyric.is_cut_like(self, other: Lyric) -> Bool {
  @words.all.size == other.words.all.size
    and (every at, word in @words.all { word.range == other.words.all[at].range })
    and are_cut_like(@lines, other.lines)
}

internal spec fn are_cut_like(lines: [Line], others: [Line]) -> Bool {
  lines.size == others.size and every at, line in lines {
    line.words == others[at].words and line.repeat_of == others[at].repeat_of
  }
}

// A verse ends at a line with no words, or at a label such as "[Chorus]", which names the next one.
// If the text is a sheet, `sheet` says which parts of it are sung.
internal fn Lyric.parse(typed: Str, entries: Entries, sheet: Sheet? = none) -> Lyric {
  proved require if sheet is some(it) { it.sung.size == typed.size }
  claim result.words.are_read_to(typed.size, entries)
  claim lines_are_sound(result.lines, result.words.all.size)

  text = if sheet is some(it) { it.sung[..] } else { typed }
  var lyric = Lyric {}, roles = Roles.new(text, sheet), outline = Outline.new()
  var batch = Batch.new(), start: Size = 0
  while start < text.size {
    invariant lyric.words.are_read_to(min(start, text.size), entries)
      and share_out(lyric.lines, lyric.words.all.size)

    batch.read(text, start, entries)
    if start == 0 { lyric.reserve_for(text, batch) }
    lyric.add_batch(text, start, batch, edit roles, edit outline, entries)
    start = batch.last_break() + 1
  }

  lyric.verses = outline.finish()
  mark_repeated_lines(edit lyric.lines, lyric.words.ids)
  mark_repeated_verses(edit lyric.verses, lyric.lines)
  lyric
}

inline fn Lyric.reserve_for(edit self, text: Str, first_batch: Batch) {
  word_count = first_batch.expected_in(text, first_batch.found.size)
  @words.all.reserve_exact(word_count)
  @words.ids.reserve_exact(word_count)
  @lines.reserve_exact(first_batch.expected_in(text, first_batch.breaks.size))
}

// Adds the lines of a batch that begins at `batch_start`, and the words of those that are sung.
inline fn Lyric.add_batch(
  edit self,
  text: Str,
  batch_start: Size,
  batch: Batch,
  edit roles: Roles,
  edit outline: Outline,
  entries: Entries,
) {
  proved require batch.is_in_order() and @words.are_read_to(batch.start_of(0), entries)
  proved require share_out(@lines, @words.all.size)
  claim @words.are_read_to(batch.end(), entries) and share_out(@lines, @words.all.size)

  var start = batch_start, first_token: Size = 0, progress = Progress.at(0, batch)
  for at, line_break in batch.breaks {
    invariant first_token == (if at == 0 { 0 } else { batch.breaks[at - 1].tokens })
    invariant progress.next <= first_token <= progress.unfound
    invariant @words.are_read_to(batch.start_of(progress.next), entries)
    invariant share_out(@lines, @words.all.size + first_token - progress.next)

    range = Range { start, end: line_break.at }
    role = roles.next(range)
    if role is :sung {
      first_word = @words.all.size + first_token - progress.next
      end_word = @words.add_line(text, range, line_break.tokens, batch, edit progress, entries)
      if end_word == first_word { panic("a letter or a digit is always part of a word") }

      words = Indexes { start: first_word, end: end_word }
      @lines.push(Line { range, words, letter: none, repeat_of: none })
    } else if line_break.tokens > first_token {
      // Its tokens are skipped, so those before them can't wait any longer.
      @words.add_found(batch, progress.next, first_token)
      progress = Progress.at(line_break.tokens, batch)
    }

    outline.add_line(role)
    (start, first_token) = (line_break.at + 1, line_break.tokens)
  }

  @words.add_found(batch, progress.next, batch.found.size)
}

// Returns the text from the first of these words to the last.
internal fn Lyric.range_of(self, words: Indexes) -> Range {
  Range { start: @words.all[words.start].range.start, end: @words.all[words.end - 1].range.end }
}

fn mark_repeated_lines(edit lines: [Line], ids: [u32]) {
  claim every at, line in lines { line.words == (old lines)[at].words }
  claim every at in 0..lines.size { is_well_marked(lines, at) }

  var originals = Originals.new(lines.size)
  for index in 0..lines.size {
    invariant every other: Int {
      if originals.has(other) { 0 <= other < index and lines[other].repeat_of is none }
    }

    own = ids[lines[index].words.start..lines[index].words.end]
    lines[index].repeat_of = originals.find_or_add(
      index,
      hash_of(own),
      other => ids[lines[other].words.start..lines[other].words.end] == own,
    )
  }
}

fn mark_repeated_verses(edit verses: [Verse], lines: [Line]) {
  ids = List.filled_by(lines.size, line => u32(lines[line].repeat_of else line))
  var originals = Originals.new(verses.size)
  for index in 0..verses.size {
    if verses[index].repeat_of is some(recalled) {
      verses[index].repeat_of = verses[recalled].repeat_of else recalled
      continue
    }

    own = ids[verses[index].lines.start..verses[index].lines.end]
    verses[index].repeat_of = originals.find_or_add(
      index,
      hash_of(own),
      other => ids[verses[other].lines.start..verses[other].lines.end] == own,
    )
  }
}
