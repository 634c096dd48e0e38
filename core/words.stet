// Finds the words of a line, and looks them up.

import unicode
import ./entries { Entries, Entry }
import ./spelling { is_apostrophe, is_hyphen, is_invisible }
import ./tokens { Batch }

// Byte offsets into the lyric's text, so that `text[start..end]` is what's meant.
pub data Range { start: Size, end: Size }

// One occurrence of a word. `pronunciation` says which of the list's it has, counting from 0, and
// is none if the list doesn't have the word.
pub data Word { range: Range, pronunciation: Size? }

// Two words have the same id if they have the same key. It's the word's entry if the list has it,
// and otherwise a number above all the entries.
internal type WordId = u32

// `ids` has an item for each word of `all`. `unknown` has the places of each key that isn't listed.
internal data Words {
  all: List<Word> = [],
  ids: List<WordId> = [],
  unknown: Map<Text, List<Range>> = Map(),
}

// What some text turned out to be. `entry` is none if the list doesn't have the key.
data Reading { range: Range, key: Text, entry: Entry? }

// A stem is a run of letters and digits, with any single apostrophes and hyphens between them.
// `wide` also takes in an apostrophe just before it, and one just after.
data Stem { bare: Range, wide: Range }

// The line's first apostrophe that could open a quotation, and the last that could close one.
data Quotes { first_opening: Size? = none, last_closing: Size? = none }

const letters_and_digits = ascii_set_where(c => c is 'a'..='z' | 'A'..='Z' | '0'..='9')

// How far a batch has been added. The tokens from `next` up to `unfound` were all found.
internal data Progress { next: Size, unfound: Size }

internal inline fn Progress.at(token: Size, batch: Batch) -> Progress {
  Progress {
    next: token,
    unfound: token + (batch.found[token..].find(0) else batch.found.size - token),
  }
}

// Goes on to the end of a line, which is at token `end`, and returns how many words there are by
// then. Those that were found may be left for `add_found`, which is quicker with many at once.
internal inline fn Words.add_line(
  edit self,
  text: Str,
  line: Range,
  end: Size,
  batch: Batch,
  edit progress: Progress,
  entries: Entries,
) -> Size {
  var quotes: Quotes? = none
  while progress.unfound < end {
    token = progress.unfound
    @add_found(batch, progress.next, token)
    @add_token(
      text,
      Range { start: batch.edges[2 * token], end: batch.edges[2 * token + 1] },
      line,
      edit quotes,
      entries,
    )
    progress = Progress.at(token + 1, batch)
  }

  @all.size + end - progress.next
}

internal fn Words.add_found(edit self, batch: Batch, start: Size, end: Size) {
  @ids.extend(batch.found[start..end])
  edges = batch.edges[2 * start..2 * end]
  var all = @all.take()
  for at in 0..edges.size / 2 {
    all.push(Word {
      range: Range { start: edges[2 * at], end: edges[2 * at + 1] },
      pronunciation: 0,
    })
  }

  @all = all
}

// `quotes` are the line's, once they've been needed.
fn Words.add_token(
  edit self,
  text: Str,
  token: Range,
  line: Range,
  edit quotes: Quotes?,
  entries: Entries,
) {
  if text.bytes.skip(token.start, letters_and_digits) >= token.end {
    @add(reading_at(text, token, entries), entries)
    return
  }

  for stem in scan(text, token).0 {
    whole = look_up(text, stem, line, edit quotes, entries)
    if whole.entry is not none or not has_hyphen(text[stem.bare.start..stem.bare.end]) {
      @add(whole, entries)
      continue
    }

    for part in split_at_hyphens(text, stem) {
      @add(look_up(text, part, line, edit quotes, entries), entries)
    }
  }
}

fn Words.add(edit self, reading: Reading, entries: Entries) {
  @all.push(Word { range: reading.range, pronunciation: reading.entry.map(_ => Size(0)) })
  if reading.entry is some(entry) {
    @ids.push(entry)
    return
  }

  number = @unknown.position_or_insert(reading.key, [])
  @unknown.value_at(number).push(reading.range)
  @ids.push(entries.limit() + u32(number))
}

fn is_word_char(c: Char) -> Bool {
  if Int(c) < 128 { return c is 'a'..='z' | 'A'..='Z' | '0'..='9' }
  not is_apostrophe(c) and (unicode.is_letter(c) or unicode.category(c) is :decimal_number)
}

// A mark, such as an accent, belongs to what it follows. So the one in a red heart isn't a word.
fn is_mark(c: Char) -> Bool {
  Int(c) >= 128 and unicode.category(c) is :nonspacing_mark | :spacing_mark
}

fn scan(text: Str, range: Range) -> (List<Stem>, Quotes) {
  var stems = List<Stem>(), quotes = Quotes {}
  var previous = ' ', previous_start: Size = 0
  for (offset, c) in unicode.char_indices(text[range.start..range.end]) {
    start = range.start + offset
    end = start + c.utf8_size()
    if is_word_char(c) or (is_mark(c) and stems.last()?.bare.end == start) {
      is_joint = is_apostrophe(previous) or is_hyphen(previous) or is_invisible(previous)
      joins_at = if is_joint { previous_start } else { start }
      if edit stems.last() is some(stem) and stem.bare.end == joins_at {
        stem.bare.end = end
        stem.wide.end = end
      } else {
        wide_start = if is_apostrophe(previous) { previous_start } else { start }
        if wide_start < start and quotes.first_opening is none { quotes.first_opening = wide_start }
        stems.push(Stem { bare: Range { start, end }, wide: Range { start: wide_start, end } })
      }
    } else if is_apostrophe(c) {
      if edit stems.last() is some(stem) and stem.bare.end == start { stem.wide.end = end }
      is_before_word = text.bytes.decode_char(end) is some((next, _)) and is_word_char(next)
      if not is_before_word { quotes.last_closing = start }
    }

    (previous, previous_start) = (c, start)
  }

  (stems, quotes)
}

// An apostrophe at a word's edge stands for missing letters, so dropping it would be a guess:
// "thin'" isn't "thin". It's only left out if the list doesn't have the word with it, and it has a
// partner on the line that makes it a quotation mark.
fn look_up(text: Str, stem: Stem, line: Range, edit known: Quotes?, entries: Entries) -> Reading {
  if stem.wide == stem.bare { return reading_at(text, stem.bare, entries) }

  quotes = known else scan(text, line).1
  known = quotes
  may_open = quotes.last_closing is some(at) and at >= stem.bare.end
  may_close = quotes.first_opening is some(at) and at < stem.bare.start
  start = if may_open { stem.bare.start } else { stem.wide.start }
  end = if may_close { stem.bare.end } else { stem.wide.end }
  for range in [stem.wide, Range { ..stem.wide, end }, Range { ..stem.wide, start }] {
    word = reading_at(text, range, entries)
    if word.entry is not none { return word }
  }

  reading_at(text, Range { start, end }, entries)
}

fn reading_at(text: Str, range: Range, entries: Entries) -> Reading {
  key = spelling.key(text[range.start..range.end])
  entry = entries.find(key)
  Reading { range, key, entry }
}

fn has_hyphen(stem: Str) -> Bool {
  for c in stem.chars {
    if is_hyphen(c) { return true }
  }

  false
}

fn split_at_hyphens(text: Str, stem: Stem) -> List<Stem> {
  var parts = List<Stem>(), rest = stem
  for (offset, c) in unicode.char_indices(text[stem.bare.start..stem.bare.end]) {
    if not is_hyphen(c) { continue }

    end = stem.bare.start + offset
    parts.push(Stem { bare: Range { ..rest.bare, end }, wide: Range { ..rest.wide, end } })
    rest.bare.start = end + c.utf8_size()
    rest.wide.start = rest.bare.start
  }

  parts.push(rest)
  parts
}
