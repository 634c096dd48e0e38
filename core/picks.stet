// Finds the words that a caller's picks fall on, and says which picks weren't followed.

import ./entries { Entries, Pronunciation }
import ./lyric { Line, Lyric, is_heard, lines_are_apart, lines_are_sound }
import ./slots { Slots }
import ./words { Word, are_in_order }

// Says how a word is sung. `position` is any of its bytes in the text, and `pronunciation` counts
// from 0, as a Word's does.
pub data Pick { position: Int, pronunciation: Int }

// A pronunciation that was picked, and its number among its word's.
internal data Picked { number: Size, way: Pronunciation }

// The pick's position is in a word, and that word has the pick's pronunciation.
pub spec fn is_followed(pick: Pick, words: [Word]) -> Bool {
  any word in words {
    is_in(pick.position, word) and word.pronunciation == pick.pronunciation
  }
}

spec fn is_in(position: Int, word: Word) -> Bool { word.range.start <= position < word.range.end }

// `first` is the word itself or, if that's in a repeat, the one that it repeats.
spec fn stands_for(word: Int, first: Int, lines: [Line]) -> Bool {
  any line in lines {
    line.words.start <= word < line.words.end
      and first
        == if line.repeat_of is some(original) {
          (lines.get(original)?.words.start else -1) + word - line.words.start
        } else {
          word
        }
  }
}

// The pick is in some appearance of the slot's word, and the list has that pronunciation for it.
spec fn can_set(pick: Pick, slot: Int, lyric: Lyric, slots: Slots, entries: Entries) -> Bool {
  0 <= slot < min(slots.words.size, slots.entries.size)
    and slots.entries[slot] != 0
    and entries.has_way(slots.entries[slot], pick.pronunciation)
    and any at, word in lyric.words.all {
      is_in(pick.position, word) and stands_for(at, slots.words[slot], lyric.lines)
    }
}

internal spec fn is_first_to_set(
  at: Int,
  picks: [Pick],
  slot: Int,
  lyric: Lyric,
  slots: Slots,
  entries: Entries,
) -> Bool {
  0 <= at < picks.size
    and can_set(picks[at], slot, lyric, slots, entries)
    and every before in 0..at { not can_set(picks[before], slot, lyric, slots, entries) }
}

// Each is a listed word's, and is the pronunciation that its number says.
internal spec fn are_listed(picked: Map<Size, Picked>, slots: Slots, entries: Entries) -> Bool {
  every slot, pick in picked {
    slot < slots.entries.size
      and slots.entries[slot] != 0
      and pick.way == entries.nth_way(slots.entries[slot], pick.number)
  }
}

// Returns what's picked for each slot that has a pick. The first that can be followed wins.
internal fn picked_ways(
  picks: [Pick],
  lyric: Lyric,
  slots: Slots,
  entries: Entries,
  text_size: ProofOnly<Int>,
) -> Map<Size, Picked> {
  proved require are_in_order(lyric.words.all, text_size)
    and lines_are_sound(lyric.lines, lyric.words.all.size)
    and slots.are_for(lyric)
  claim are_listed(result, slots, entries)
  claim every at, pick in picks {
    every slot in 0..slots.words.size {
      if is_first_to_set(at, picks, slot, lyric, slots, entries) {
        result.get(slot)?.number == pick.pronunciation
      }
    }
  }

  var picked = Map<Size, Picked>()
  for at, pick in picks {
    invariant every slot, _ in picked {
      any done in 0..at { can_set(picks[done], slot, lyric, slots, entries) }
    }

    invariant every done in 0..at {
      every slot in 0..slots.words.size {
        if is_first_to_set(done, picks, slot, lyric, slots, entries) {
          picked.get(slot)?.number == picks[done].pronunciation
        }
      }
    }

    word = word_at(pick.position, lyric.words.all, text_size) else continue
    slot = slot_of(word, lyric, slots)
    if slots.entries[slot] == 0 or picked.has(slot) { continue }

    way = entries.nth(slots.entries[slot], pick.pronunciation) else continue
    picked[slot] = Picked { number: pick.pronunciation, way }
  }

  picked
}

// Goes by the finished words, so that the list can't disagree with them.
internal fn unfollowed(picks: [Pick], words: [Word], text_size: ProofOnly<Int>) -> List<Pick> {
  proved require are_in_order(words, text_size)
  claim result == picks.filter(pick => not is_followed(pick, words))

  picks.filter(pick => {
    word = word_at(pick.position, words, text_size) else return true
    words[word].pronunciation != pick.pronunciation
  })
}

fn word_at(position: Int, words: [Word], text_size: ProofOnly<Int>) -> Size? {
  proved require are_in_order(words, text_size)
  claim every at, word in words { is_in(position, word) == (result == at) }
  claim if result is some(at) { at < words.size }

  at = words.partition_point(word => word.range.end <= position)
  if at < words.size and words[at].range.start <= position { at } else { none }
}

// A line and its repeats are sung alike, so a word of a repeat has the slot of its original's.
fn slot_of(word: Size, lyric: Lyric, slots: Slots) -> Size {
  proved require lines_are_sound(lyric.lines, lyric.words.all.size)
    and slots.are_for(lyric)
    and word < lyric.words.all.size
  claim result < slots.words.size
  claim every slot, first in slots.words {
    stands_for(word, first, lyric.lines) == (slot == result)
  }

  proof lines_are_apart(lyric.lines, lyric.words.all.size)
  at = lyric.lines.partition_point(line => line.words.end <= word)
  original = lyric.lines[lyric.lines[at].repeat_of else at]
  first = original.words.start + word - lyric.lines[at].words.start
  prove is_heard(first, lyric.lines)
  slots.words.partition_point(heard => heard < first)
}
