// Finds the words that a caller's picks fall on, and says which picks weren't followed.

import ./entries { Entries, Pronunciation }
import ./lyric { Line, Lyric }
import ./slots { Slots }
import ./words { Word, are_in_order, words_are_apart }

// Says how a word is sung. `position` is any of its bytes in the text, and `pronunciation` counts
// from 0, as a Word's does.
pub data Pick { position: Int, pronunciation: Int }

// A pronunciation that was picked, and its number among its word's.
internal data Picked { number: Size, way: Pronunciation }

// The pick's position is in a word, and that word has the pick's pronunciation.
pub spec fn is_followed(pick: Pick, words: [Word]) -> Bool {
  any word in words {
    is_in(pick.position, word) and word.pronunciation == pick.pronunciation
  }
}

spec fn is_in(position: Int, word: Word) -> Bool { word.range.start <= position < word.range.end }

// Each is a listed word's, and is the pronunciation that its number says.
internal spec fn are_listed(picked: Map<Size, Picked>, slots: Slots, entries: Entries) -> Bool {
  every slot, pick in picked {
    slot < slots.entries.size
      and slots.entries[slot] != 0
      and pick.way == entries.nth_way(slots.entries[slot], pick.number)
  }
}

// Returns what's picked for each slot that has a pick. The first that can be followed wins.
internal fn picked_ways(
  picks: [Pick],
  lyric: Lyric,
  slots: Slots,
  entries: Entries,
) -> Map<Size, Picked> {
  claim are_listed(result, slots, entries)

  var picked = Map<Size, Picked>()
  for pick in picks {
    invariant are_listed(picked, slots, entries)

    word = first_sung(word_at(pick.position, lyric.words.all) else continue, lyric.lines)
    slot = slots.words.partition_point(heard => heard < word)
    if slots.entries[slot] == 0 or picked.has(slot) { continue }

    number = Size.of(pick.pronunciation) else continue
    picked[slot] = Picked { number, way: entries.nth(slots.entries[slot], number) else continue }
  }

  picked
}

// Goes by the finished words, so that the list can't disagree with them.
internal fn unfollowed(picks: [Pick], words: [Word], text_size: ProofOnly<Int>) -> List<Pick> {
  proved require are_in_order(words, text_size)
  claim result == picks.filter(pick => not is_followed(pick, words))

  proof words_are_apart(words, text_size)
  picks.filter(pick => {
    word = word_at(pick.position, words) else return true
    words[word].pronunciation != pick.pronunciation
  })
}

fn word_at(position: Int, words: [Word]) -> Size? {
  at = words.partition_point(word => word.range.end <= position)
  if at < words.size and words[at].range.start <= position { at } else { none }
}

// A line and its repeats are sung alike, so a word of a repeat stands for its original's.
fn first_sung(word: Size, lines: [Line]) -> Size {
  line = lines[lines.partition_point(other => other.words.end <= word)]
  lines[line.repeat_of else return word].words.start + word - line.words.start
}
