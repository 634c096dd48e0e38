// Lists the words that are heard, which are those of the lines that aren't repeats. Distances are
// counted in these lists, so that a repeat doesn't move other lines apart.

import ./entries { Entries, Entry, Header, Pronunciation, syllable_count, weak_flag }
import ./lyric { Lyric }
import ./syllables { silence }
import ./tails { Classes, Tails }

// Some words, each pronounced one way. Every list has an item for each.
internal data Ways {
  pronunciations: List<Pronunciation>,
  // The last word of a line isn't weak here.
  headers: List<Header>,
  tails: Tails,
}

// Each heard word has a slot, which is an index into these lists.
internal data Slots {
  // Indexes into the lyric's words.
  words: List<u32>,
  // An unknown word's entry is 0, which has no syllables.
  entries: List<Entry>,
  ends_line: List<Bool>,
  ways: Ways,
  // The slot of each line's last word.
  line_ends: List<u32>,
}

// Gives each word its first pronunciation.
internal simd fn Slots.new(lyric: Lyric, listed: Entries) -> Slots {
  var words = List<u32>(), entries = List<Entry>(), line_ends = List<u32>()
  words.reserve(lyric.words.ids.size)
  entries.reserve(lyric.words.ids.size)
  line_ends.reserve(lyric.lines.size)

  // Words are copied from `start` on, when a repeat or the end of the lyric is reached.
  var start: Size = 0
  for line in lyric.lines {
    if line.repeat_of is none {
      line_ends.push(u32(words.size + line.words.end - start - 1))
      continue
    }

    add_words(edit words, edit entries, lyric.words.ids[..line.words.start], start)
    start = line.words.end
  }

  add_words(edit words, edit entries, lyric.words.ids, start)
  limit = listed.limit()
  for edit entry in entries {
    entry = if entry < limit { entry } else { 0 }
  }

  var ends_line = List.filled(words.size, false)
  for slot in line_ends { ends_line[slot] = true }
  ways = Ways.new(copy entries, ends_line, listed)
  Slots { words, entries, ends_line, ways, line_ends }
}

inline fn add_words(edit words: List<u32>, edit entries: List<Entry>, ids: [u32], start: Size) {
  require ids.size < 1 << 32

  for word in start..ids.size { words.push(u32(word)) }
  entries.extend(ids[start..])
}

internal simd fn Ways.new(
  take pronunciations: List<Pronunciation>,
  ends_line: [Bool],
  entries: Entries,
) -> Ways {
  require ends_line.size == pronunciations.size

  size = pronunciations.size
  var headers = List.filled(size, Header(0))
  var last = List.filled(size, u32(0)), before = List.filled(size, u32(0))
  for at, pronunciation in pronunciations {
    header = entries.header(pronunciation)
    headers[at] = header
    (before[at], last[at]) = entries.last_syllables(pronunciation, header)
  }

  for at in 0..size {
    header = if ends_line[at] { headers[at] & ~weak_flag } else { headers[at] }
    headers[at] = header
    last[at] = if (syllable_count(header) > 0) & ((header & weak_flag) == 0) {
      last[at]
    } else {
      silence
    }

    before[at] = if syllable_count(header) > 1 { before[at] } else { silence }
  }

  Ways {
    pronunciations,
    headers,
    tails: Tails { last: Classes.new(last), before: Classes.new(before) },
  }
}

// Gives a word the way that another has.
internal inline fn Ways.set(edit self, at: Size, others: Ways, other: Size) {
  @pronunciations[at] = others.pronunciations[other]
  @headers[at] = others.headers[other]
  @tails.set(at, others.tails.tail(other))
}
