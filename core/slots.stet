// Lists the words that are heard, which are those of the lines that aren't repeats. Distances are
// counted in these lists, so that a repeat doesn't move other lines apart.

import ./entries { Entries, Entry }
import ./lyric { Line, Lyric, is_heard, share_out, words_before }

// Each heard word has a slot, which is an index into these lists.
internal data Slots {
  // Indexes into the lyric's words.
  words: List<u32>,
  // An unknown word's entry is 0, which has no syllables.
  entries: List<Entry>,
  ends_line: List<Bool>,
  // The slot of each line's last word.
  line_ends: List<u32>,
}

// The words are those before `end` that are heard, in order and once each.
internal spec fn are_the_heard(words: [u32], end: Int, lines: [Line]) -> Bool {
  (every slot, word in words {
    word < end and is_heard(word, lines) and every before in 0..slot { words[before] < word }
  })
    and every word in 0..end {
      if is_heard(word, lines) {
        any found in words { found == word }
      }
    }
}

// Each heard word has a slot, and only a listed one has an entry there.
internal spec fn Slots.are_for(self, lyric: Lyric) -> Bool {
  are_the_heard(@words, lyric.words.all.size, lyric.lines)
    and @entries.size == @words.size
    and @ends_line.size == @words.size
    and every slot, word in @words {
      @entries[slot] == 0 or lyric.words.all[word].pronunciation is not none
    }
}

internal simd fn Slots.new(lyric: Lyric, listed: Entries) -> Slots {
  proved require share_out(lyric.lines, lyric.words.ids.size)
  claim are_the_heard(result.words, lyric.words.ids.size, lyric.lines)
  claim result.entries.size == result.words.size and result.ends_line.size == result.words.size
  claim every slot, word in result.words {
    id = lyric.words.ids[word]
    result.entries[slot] == if id < listed.id_limit() { id } else { 0 }
  }

  var words = List<u32>(), entries = List<Entry>(), line_ends = List<u32>()
  words.reserve_exact(lyric.words.ids.size)
  entries.reserve_exact(lyric.words.ids.size)
  line_ends.reserve(lyric.lines.size)

  // Words are copied from `start` on, when a repeat or the end of the lyric is reached.
  var start: Size = 0
  for at, line in lyric.lines {
    // The heard words before `start` have been copied, and all those from there on are heard.
    invariant start <= words_before(lyric.lines, at) and are_the_heard(words, start, lyric.lines)
    invariant every word in start..words_before(lyric.lines, at) { is_heard(word, lyric.lines) }
    invariant entries.size == words.size
      and every slot, word in words { entries[slot] == lyric.words.ids[word] }

    if line.repeat_of is none {
      line_ends.push(u32(words.size + line.words.end - start - 1))
      continue
    }

    add_words(edit words, edit entries, lyric.words.ids[..line.words.start], start)
    start = line.words.end

    // The words that were skipped are in no other line.
    prove every word in line.words.start..start { not is_heard(word, lyric.lines) }
  }

  add_words(edit words, edit entries, lyric.words.ids, start)
  limit = listed.limit()
  for edit entry in entries {
    entry = if entry < limit { entry } else { 0 }
  }

  var ends_line = List.filled(words.size, false)
  for slot in line_ends { ends_line[slot] = true }
  Slots { words, entries, ends_line, line_ends }
}

inline fn add_words(edit words: List<u32>, edit entries: List<Entry>, ids: [u32], start: Size) {
  require ids.size < 1 << 32
  claim entries == old entries + ids[start..] and words.size == (old words).size + ids.size - start
  claim every slot, word in words {
    word
      == if slot < (old words).size {
        Int((old words)[slot])
      } else {
        start + slot - (old words).size
      }
  }

  for word in start..ids.size { words.push(u32(word)) }
  entries.extend(ids[start..])
}
