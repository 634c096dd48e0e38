// Finds the words of a line, and looks them up.

import ./entries { Entries, Entry }
import ./ranges { Range }
import ./spelling {
  has_letter_or_digit, is_apostrophe, is_hyphen, is_invisible, is_letter_or_digit, is_mark,
  is_stand_in, is_symbol,
}
import ./tokens { Batch }

// One occurrence of a word. `pronunciation` says which of the list's it has, counting from 0, and
// is none if the list doesn't have the word.
pub data Word { range: Range, pronunciation: Size? }

// Two words have the same id if they have the same key. It's the word's entry if the list has it,
// and otherwise a number above all the entries.
internal type WordId = u32

// `ids` has an item for each word of `all`. `unknown` has the places of each key that isn't listed.
internal data Words {
  all: List<Word> = [],
  ids: List<WordId> = [],
  unknown: Map<Text, List<Range>> = Map(),
}

// No word is empty, each ends before the next one starts, and none goes past `end`.
internal spec fn are_in_order(words: [Word], end: Int) -> Bool {
  every at, word in words {
    word.range.start < word.range.end <= end
      and (at == 0 or words[at - 1].range.end <= word.range.start)
  }
}

internal proof fn words_are_apart(words: [Word], end: Int) {
  require are_in_order(words, end)
  claim every later in 0..words.size {
    every at in 0..later { words[at].range.end <= words[later].range.start }
  }
}

// Only a word that's listed has an id that could be taken for an entry.
internal spec fn Words.have_ids(self, entries: Entries) -> Bool {
  @ids.size == @all.size
    and every at, id in @ids { id >= entries.id_limit() or @all[at].pronunciation == 0 }
}

internal spec fn Words.are_read_to(self, end: Int, entries: Entries) -> Bool {
  are_in_order(@all, end) and @have_ids(entries)
}

// What some text turned out to be. `entry` is none if the list doesn't have the key.
data Reading { range: Range, key: Text, entry: Entry? }

// A stem is a run of letters, digits and stand-ins, with any gaps between them that aren't `apart`.
// `wide` also takes in an apostrophe just before it, and one just after.
data Stem { bare: Range, wide: Range }

// What has come since a stem's last letter. A `link` is a hyphen, or an apostrophe that may have a
// full stop before it.
type Gap = empty | full_stop | link | symbols | apart

fn Gap.followed_by(self, c: Char) -> Gap {
  match self {
    :empty if c == '.' => :full_stop
    :empty if is_hyphen(c) => :link
    :empty | :full_stop if is_apostrophe(c) => :link
    :empty | :symbols if is_symbol(c) => :symbols
    else => :apart
  }
}

// The first place in a line where a quotation could open, and the last where one could close.
data Quotes { first_opening: Size? = none, last_closing: Size? = none }

const letters_and_digits = ascii_set_where(c => c is 'a'..='z' | 'A'..='Z' | '0'..='9')

// How far a batch has been added. The tokens from `next` up to `unfound` were all found.
internal data Progress { next: Size, unfound: Size }

internal inline fn Progress.at(token: Size, batch: Batch) -> Progress {
  claim result.next == token <= result.unfound

  Progress {
    next: token,
    unfound: token + (batch.found[token..].find(0) else batch.found.size - token),
  }
}

// Goes on to the end of a line, which is at token `end`, and returns how many words there are by
// then. Those that were found may be left for `add_found`, which is quicker with many at once.
internal inline fn Words.add_line(
  edit self,
  text: Str,
  line: Range,
  end: Size,
  batch: Batch,
  edit progress: Progress,
  entries: Entries,
) -> Size {
  proved require batch.is_in_order()
    and progress.next <= min(progress.unfound, end)
    and end <= batch.found.size
  proved require @are_read_to(batch.start_of(progress.next), entries)
  claim @are_read_to(batch.start_of(progress.next), entries)
  claim progress.next <= end <= progress.unfound and result == @all.size + end - progress.next
  claim result >= (old self).all.size + min(end, old progress.unfound) - old progress.next

  // Stand-ins alone, as in "* * *", make no words. A token that was found has a real letter.
  has_words = progress.unfound >= end or has_letter_or_digit(text[line.start..line.end])
  var quotes: Quotes? = none
  while progress.unfound < end {
    invariant @all.size + min(end, progress.unfound) - progress.next
      >= (old self).all.size + min(end, old progress.unfound) - old progress.next

    token = progress.unfound
    @add_found(batch, progress.next, token)
    range = Range { start: batch.edges[2 * token], end: batch.edges[2 * token + 1] }
    if has_words { @add_token(text, range, line, edit quotes, entries) }
    progress = Progress.at(token + 1, batch)
  }

  @all.size + end - progress.next
}

internal fn Words.add_found(edit self, batch: Batch, start: Size, end: Size) {
  proved require batch.is_in_order()
    and are_in_order(@all, batch.start_of(start))
    and @ids.size == @all.size
  claim are_in_order(@all, batch.start_of(end))
  claim @all.size == (old self).all.size + end - start
  claim every entries: Entries {
    if (old self).have_ids(entries) { @have_ids(entries) }
  }

  @ids.extend(batch.found[start..end])
  edges = batch.edges[2 * start..2 * end]
  var all = @all.take()
  for at in 0..edges.size / 2 {
    invariant all.size == (old self).all.size + at and are_in_order(all, batch.start_of(start + at))

    all.push(Word {
      range: Range { start: edges[2 * at], end: edges[2 * at + 1] },
      pronunciation: 0,
    })
  }

  @all = all
}

// `quotes` are the line's, once they've been needed.
fn Words.add_token(
  edit self,
  text: Str,
  token: Range,
  line: Range,
  edit quotes: Quotes?,
  entries: Entries,
) {
  proved require @are_read_to(token.start, entries) and token.start <= token.end
  claim @are_read_to(token.end, entries) and @all.size >= (old self).all.size

  // Most tokens that get here are unknown words, whose keys need only lower case.
  if text.bytes.skip(token.start, letters_and_digits) >= token.end {
    key = text[token.start..token.end].lower_ascii()
    entry = entries.find(key)
    @add(Reading { range: token, key, entry }, entries)
    return
  }

  stems = scan(text, token)
  for at, stem in stems {
    invariant @are_read_to(end_before(stems, at, token.start), entries)
      and @all.size >= (old self).all.size

    whole = look_up(text, stem, line, edit quotes, entries)
    if whole.entry is not none or not has_hyphen(text[stem.bare.start..stem.bare.end]) {
      @add(whole, entries)
      continue
    }

    parts = split_at_hyphens(text, stem)
    for number, part in parts {
      invariant @are_read_to(end_before(parts, number, stem.wide.start), entries)
        and @all.size >= (old self).all.size

      @add(look_up(text, part, line, edit quotes, entries), entries)
    }
  }
}

// The stems are in order between these positions, and no two share an apostrophe.
spec fn are_apart(stems: [Stem], start: Int, end: Int) -> Bool {
  start <= end and every at, stem in stems {
    end_before(stems, at, start)
      <= stem.wide.start
      <= stem.bare.start
      <= stem.bare.end
      <= stem.wide.end
      <= end
  }
}

spec fn end_before(stems: [Stem], at: Int, start: Int) -> Int {
  if 0 < at <= stems.size { stems[at - 1].wide.end } else { start }
}

fn Words.add(edit self, reading: Reading, entries: Entries) {
  require reading.range.start < reading.range.end
  proved require @are_read_to(reading.range.start, entries)
  claim @are_read_to(reading.range.end, entries) and @all.size == (old self).all.size + 1

  @all.push(Word { range: reading.range, pronunciation: reading.entry.map(_ => Size(0)) })
  if reading.entry is some(entry) {
    @ids.push(entry)
    return
  }

  number = @unknown.position_or_insert(reading.key, [])
  @unknown.value_at(number).push(reading.range)
  @ids.push(entries.limit() + u32(number))
}

fn scan(text: Str, range: Range) -> List<Stem> {
  claim are_apart(result, range.start, range.end)

  var stems = List<Stem>(), previous = ' ', previous_start: Size = 0
  var end = range.start, gap = Gap.apart
  for c in text[range.start..range.end].chars {
    invariant end + _rest.size == range.end and are_apart(stems, range.start, end)
    invariant if is_apostrophe(previous) {
      range.start <= previous_start <= end
        and (end_before(stems, stems.size, range.start) <= previous_start or gap is :link)
    }

    start = end
    end += c.utf8_size()
    if is_invisible(c) { continue }

    if is_letter_or_digit(c) or is_stand_in(c) or (is_mark(c) and gap is :empty) {
      if gap is not :apart and edit stems.last() is some(stem) {
        stem.bare.end = end
        stem.wide.end = end
      } else {
        wide_start = if is_apostrophe(previous) { previous_start } else { start }
        stems.push(Stem { bare: Range { start, end }, wide: Range { start: wide_start, end } })
      }

      gap = :empty
    } else {
      if gap is :empty and is_apostrophe(c) and edit stems.last() is some(stem) {
        stem.wide.end = end
      }

      gap = gap.followed_by(c)
    }

    (previous, previous_start) = (c, start)
  }

  stems
}

// An apostrophe that belongs to a listed word, such as "'cause", is no quotation mark.
fn quotes_in(text: Str, line: Range, entries: Entries) -> Quotes {
  var quotes = Quotes {}, end = line.start
  for stem in scan(text, line) {
    // One that touches no word could face either way.
    if text[end..stem.wide.start].chars.any(is_apostrophe) {
      quotes = Quotes { first_opening: quotes.first_opening else end, last_closing: end }
    }

    end = stem.wide.end
    if stem.wide == stem.bare or is_listed(text, stem.wide, entries) { continue }

    parts = split_at_hyphens(text, stem)
    for part in parts {
      if parts.size > 1 and is_listed(text, part.wide, entries) { continue }
      if part.wide.end > part.bare.end { quotes.last_closing = part.bare.end }
      if part.wide.start < part.bare.start and quotes.first_opening is none {
        quotes.first_opening = part.wide.start
      }
    }
  }

  if text[end..line.end].chars.any(is_apostrophe) { quotes.last_closing = end }
  quotes
}

fn is_listed(text: Str, range: Range, entries: Entries) -> Bool {
  reading_at(text, range, entries).entry is not none
}

// An apostrophe at a word's edge stands for missing letters, so dropping it would be a guess:
// "thin'" isn't "thin". It's only left out if the list doesn't have the word with it, and it has a
// partner on the line that makes it a quotation mark.
fn look_up(text: Str, stem: Stem, line: Range, edit known: Quotes?, entries: Entries) -> Reading {
  claim result.range.start == stem.wide.start or result.range.start == stem.bare.start
  claim result.range.end == stem.wide.end or result.range.end == stem.bare.end

  whole = reading_at(text, stem.wide, entries)
  if whole.entry is not none or stem.wide == stem.bare { return whole }

  quotes = known else quotes_in(text, line, entries)
  known = quotes
  may_open = quotes.last_closing is some(at) and at >= stem.bare.end
  may_close = quotes.first_opening is some(at) and at < stem.bare.start
  start = if may_open { stem.bare.start } else { stem.wide.start }
  end = if may_close { stem.bare.end } else { stem.wide.end }
  for range in [Range { ..stem.wide, end }, Range { ..stem.wide, start }] {
    word = reading_at(text, range, entries)
    if word.entry is not none { return word }
  }

  reading_at(text, Range { start, end }, entries)
}

fn reading_at(text: Str, range: Range, entries: Entries) -> Reading {
  claim result.range == range

  key = spelling.key(text[range.start..range.end])
  entry = entries.find(key)
  Reading { range, key, entry }
}

fn has_hyphen(stem: Str) -> Bool {
  for c in stem.chars {
    if is_hyphen(c) { return true }
  }

  false
}

fn split_at_hyphens(text: Str, stem: Stem) -> List<Stem> {
  proved require stem.wide.start <= stem.bare.start <= stem.bare.end <= stem.wide.end
  claim are_apart(result, stem.wide.start, stem.wide.end)

  var parts = List<Stem>(), rest = stem, next = stem.bare.start
  for c in text[stem.bare.start..stem.bare.end].chars {
    invariant next + _rest.size == stem.bare.end
      and are_apart(parts, stem.wide.start, rest.wide.start)
    invariant rest.wide.start <= rest.bare.start <= next
      and rest.bare.end == stem.bare.end
      and rest.wide.end == stem.wide.end

    end = next
    next += c.utf8_size()
    if not is_hyphen(c) { continue }

    parts.push(Stem { bare: Range { ..rest.bare, end }, wide: Range { ..rest.wide, end } })
    rest.bare.start = next
    rest.wide.start = next
  }

  parts.push(rest)
  parts
}
