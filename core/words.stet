// Finds the words of a line, and looks them up.

import ./entries { Entries }
import ./quotes { Quotes, read_unquoted }
import ./ranges { Range }
import ./stems { Reading, end_before, has_hyphen, split_at_hyphens, stems_in }
import ./tokens { Batch }

// One occurrence of a word. `pronunciation` says which of the list's it has, counting from 0, and
// is none if the list doesn't have the word.
pub data Word { range: Range, pronunciation: Size? }

// Two words have the same id if they have the same key. It's the word's entry if the list has it,
// and otherwise a number above all the entries.
internal type WordId = u32

// `ids` has an item for each word of `all`. `unknown` has the places of each key that isn't listed.
internal data Words {
  all: List<Word> = [],
  ids: List<WordId> = [],
  unknown: Map<Text, List<Range>> = Map(),
}

// No word is empty, each ends before the next one starts, and none goes past `end`.
internal spec fn are_in_order(words: [Word], end: Int) -> Bool {
  every at, word in words {
    word.range.start < word.range.end <= end
      and (at == 0 or words[at - 1].range.end <= word.range.start)
  }
}

internal proof fn words_are_apart(words: [Word], end: Int) {
  require are_in_order(words, end)
  claim every later in 0..words.size {
    every at in 0..later { words[at].range.end <= words[later].range.start }
  }
}

// Only a word that's listed has an id that could be taken for an entry.
internal spec fn Words.have_ids(self, entries: Entries) -> Bool {
  @ids.size == @all.size
    and every at, id in @ids { id >= entries.id_limit() or @all[at].pronunciation == 0 }
}

internal spec fn Words.are_read_to(self, end: Int, entries: Entries) -> Bool {
  are_in_order(@all, end) and @have_ids(entries)
}

const letters_and_digits = ascii_set_where(c => c is 'a'..='z' | 'A'..='Z' | '0'..='9')

// How far a batch has been added. The tokens from `next` up to `unfound` were all found.
internal data Progress { next: Size, unfound: Size }

internal inline fn Progress.at(token: Size, batch: Batch) -> Progress {
  claim result.next == token <= result.unfound

  Progress {
    next: token,
    unfound: token + (batch.found[token..].find(0) else batch.found.size - token),
  }
}

// Goes on to the end of a sung line, which is at token `end`, and returns how many words there are
// by then. Those that were found may be left for `add_found`, which is quicker with many at once.
internal inline fn Words.add_line(
  edit self,
  text: Str,
  line: Range,
  end: Size,
  batch: Batch,
  edit progress: Progress,
  entries: Entries,
) -> Size {
  proved require batch.is_in_order()
    and progress.next <= min(progress.unfound, end)
    and end <= batch.found.size
  proved require @are_read_to(batch.start_of(progress.next), entries)
  claim @are_read_to(batch.start_of(progress.next), entries)
  claim progress.next <= end <= progress.unfound and result == @all.size + end - progress.next
  claim result >= (old self).all.size + min(end, old progress.unfound) - old progress.next

  var quotes: Quotes? = none
  while progress.unfound < end {
    invariant @all.size + min(end, progress.unfound) - progress.next
      >= (old self).all.size + min(end, old progress.unfound) - old progress.next

    token = progress.unfound
    @add_found(batch, progress.next, token)
    range = Range { start: batch.edges[2 * token], end: batch.edges[2 * token + 1] }
    @add_token(text, range, line, edit quotes, entries)
    progress = Progress.at(token + 1, batch)
  }

  @all.size + end - progress.next
}

internal fn Words.add_found(edit self, batch: Batch, start: Size, end: Size) {
  proved require batch.is_in_order()
    and are_in_order(@all, batch.start_of(start))
    and @ids.size == @all.size
  claim are_in_order(@all, batch.start_of(end))
  claim @all.size == (old self).all.size + end - start
  claim every entries: Entries {
    if (old self).have_ids(entries) { @have_ids(entries) }
  }

  @ids.extend(batch.found[start..end])
  edges = batch.edges[2 * start..2 * end]
  var all = @all.take()
  for at in 0..edges.size / 2 {
    invariant all.size == (old self).all.size + at and are_in_order(all, batch.start_of(start + at))

    all.push(Word {
      range: Range { start: edges[2 * at], end: edges[2 * at + 1] },
      pronunciation: 0,
    })
  }

  @all = all
}

// `quotes` are the line's, once they've been needed.
fn Words.add_token(
  edit self,
  text: Str,
  token: Range,
  line: Range,
  edit quotes: Quotes?,
  entries: Entries,
) {
  proved require @are_read_to(token.start, entries) and token.start <= token.end
  claim @are_read_to(token.end, entries) and @all.size >= (old self).all.size

  // Most tokens that get here are unknown words, whose keys need only lower case.
  if text.bytes.skip(token.start, letters_and_digits) >= token.end {
    key = text[token.start..token.end].lower_ascii()
    entry = entries.find(key)
    @add(Reading { range: token, key, entry }, entries)
    return
  }

  stems = stems_in(text, token)
  for at, stem in stems {
    invariant @are_read_to(end_before(stems, at, token.start), entries)
      and @all.size >= (old self).all.size

    whole = read_unquoted(text, stem, line, edit quotes, entries)
    if whole.entry is not none or not has_hyphen(text[stem.bare.start..stem.bare.end]) {
      @add(whole, entries)
      continue
    }

    parts = split_at_hyphens(text, stem)
    for number, part in parts {
      invariant @are_read_to(end_before(parts, number, stem.wide.start), entries)
        and @all.size >= (old self).all.size

      @add(read_unquoted(text, part, line, edit quotes, entries), entries)
    }
  }
}

fn Words.add(edit self, reading: Reading, entries: Entries) {
  require reading.range.start < reading.range.end
  proved require @are_read_to(reading.range.start, entries)
  claim @are_read_to(reading.range.end, entries) and @all.size == (old self).all.size + 1

  @all.push(Word { range: reading.range, pronunciation: reading.entry.map(_ => Size(0)) })
  if reading.entry is some(entry) {
    @ids.push(entry)
    return
  }

  number = @unknown.position_or_insert(reading.key, [])
  @unknown.value_at(number).push(reading.range)
  @ids.push(entries.limit() + u32(number))
}
