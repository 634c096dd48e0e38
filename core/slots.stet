// Lists the words that are heard, which are those of the lines that aren't repeats. Distances are
// counted in these lists, so that a repeat doesn't move other lines apart.

import ./entries { Entries, Entry }
import ./lyric { Lyric }

// Each heard word has a slot, which is an index into these lists.
internal data Slots {
  // Indexes into the lyric's words.
  words: List<u32>,
  // An unknown word's entry is 0, which has no syllables.
  entries: List<Entry>,
  ends_line: List<Bool>,
  // The slot of each line's last word.
  line_ends: List<u32>,
}

internal simd fn Slots.new(lyric: Lyric, listed: Entries) -> Slots {
  var words = List<u32>(), entries = List<Entry>(), line_ends = List<u32>()
  words.reserve_exact(lyric.words.ids.size)
  entries.reserve_exact(lyric.words.ids.size)
  line_ends.reserve(lyric.lines.size)

  // Words are copied from `start` on, when a repeat or the end of the lyric is reached.
  var start: Size = 0
  for line in lyric.lines {
    if line.repeat_of is none {
      line_ends.push(u32(words.size + line.words.end - start - 1))
      continue
    }

    add_words(edit words, edit entries, lyric.words.ids[..line.words.start], start)
    start = line.words.end
  }

  add_words(edit words, edit entries, lyric.words.ids, start)
  limit = listed.limit()
  for edit entry in entries {
    entry = if entry < limit { entry } else { 0 }
  }

  var ends_line = List.filled(words.size, false)
  for slot in line_ends { ends_line[slot] = true }
  Slots { words, entries, ends_line, line_ends }
}

inline fn add_words(edit words: List<u32>, edit entries: List<Entry>, ids: [u32], start: Size) {
  require ids.size < 1 << 32

  for word in start..ids.size { words.push(u32(word)) }
  entries.extend(ids[start..])
}
