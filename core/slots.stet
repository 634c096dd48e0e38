// Lists the words that are heard, which are those of the lines that aren't repeats.

import ./entries { Entries, Entry, Pronunciation }
import ./lyric { Lyric }

// `word` is an index into the lyric's words. An unknown word's entry and pronunciation are 0, which
// has no syllables.
internal data Slot { word: u32, entry: Entry, way: Pronunciation, ends_line: Bool }

// `line_ends` has the slot of each line's last word. Distances are counted in these lists, so that
// a repeat doesn't move other lines apart.
internal data Slots { all: List<Slot> = [], line_ends: List<u32> = [] }

// Gives each word its first pronunciation.
internal fn Slots.new(lyric: Lyric, entries: Entries) -> Slots {
  var slots = Slots {}
  slots.all.reserve(lyric.words.ids.size)
  slots.line_ends.reserve(lyric.lines.size)
  limit = entries.limit()
  for line in lyric.lines {
    if line.repeat_of is not none { continue }

    for word in line.words.start..line.words.end {
      id = lyric.words.ids[word]
      entry = id * u32(id < limit)
      slots.all.push(Slot {
        word: u32(word),
        entry,
        way: entry,
        ends_line: word == line.words.end - 1,
      })
    }

    slots.line_ends.push(u32(slots.all.size - 1))
  }

  slots
}
