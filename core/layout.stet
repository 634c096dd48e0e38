// Takes a lyric to the track that every search compares, and claims what's on it.

import ./choices { choose_pronunciations }
import ./dictionary { Dictionary }
import ./lyric { Lyric, is_heard, lines_are_sound }
import ./picks { Pick, is_first_to_set, picked_ways }
import ./rules { Options }
import ./slots { Slots }
import ./syllables { silence }
import ./track { Track, no_owner }

// Also fills in the lyric's pronunciations, and uses up its ids.
internal fn lay_out(
  edit lyric: Lyric,
  dictionary: Dictionary,
  options: Options,
  picks: [Pick],
  text_size: ProofOnly<Int>,
) -> (Slots, Track) {
  proved require lyric.words.are_read_to(text_size, dictionary.entries)
    and lines_are_sound(lyric.lines, lyric.words.all.size)
  claim lyric.is_cut_like(old lyric) and result.0.are_for(lyric)

  // Only listed words, in lines that aren't repeats, have syllables on the track.
  claim every at, beat in result.1.beats {
    beat == silence or any slot, word in result.0.words {
      result.1.is_in_slot(at, slot)
        and may_rhyme(old lyric, word)
        and (result.1.owners[at] == slot or result.1.owners[at] == no_owner)
    }
  }

  // Each such word is there in the one pronunciation that it reports.
  claim every slot, word in result.0.words {
    id = (old lyric).words.ids[word]
    if 0 < id < dictionary.entries.id_limit() {
      lyric.words.all[word].pronunciation is some(n)
        and result.1.sings(
          slot,
          dictionary.entries.nth_way(id, n),
          result.0.ends_line[slot],
          dictionary.entries,
        )
    }
  }

  // The first pick that can set a word does so, in its line and in every repeat of it.
  claim lyric.sings_repeats_alike()
  claim every at, pick in picks {
    every slot, word in result.0.words {
      if is_first_to_set(at, picks, slot, old lyric, result.0, dictionary.entries) {
        lyric.words.all[word].pronunciation == pick.pronunciation
      }
    }
  }

  slots = Slots.new(lyric, dictionary.entries)
  drop(lyric.words.ids.take())
  picked = picked_ways(picks, lyric, slots, dictionary.entries, text_size)
  ways = choose_pronunciations(slots, picked, edit lyric, dictionary, options)
  track = Track.new(slots, ways, dictionary.entries)
  (slots, track)
}

// The word is in the pronunciation list, and in a line that isn't a repeat.
spec fn may_rhyme(lyric: Lyric, word: Int) -> Bool {
  0 <= word < lyric.words.all.size
    and lyric.words.all[word].pronunciation is not none
    and is_heard(word, lyric.lines)
}
