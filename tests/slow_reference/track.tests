// Lays out the syllables that are to be compared, in the order that they're sung.

import rhymes { Indexes }
import ./dictionary { Entry, Syllable }
import ./lyric { Lyric }

// A syllable as it's sung, so a weak word's has lost its stress.
pub data Beat {
  syllable: Syllable,
  entry_id: Size,
  // It's the last syllable of a word that isn't sung weakly, so a rhyme may end here.
  can_close: Bool,
  // It's the last syllable of its line's last word.
  ends_line: Bool,
}

// Where a beat is. `word` is an index into the lyric's words. The two counts leave out repeated
// lines, so that a repeat doesn't move other lines apart.
pub data Place {
  word: Size,
  words_before: Size,
  lines_before: Size,
  // The first beat of its stretch, which a line break or a word with no syllables brings to an end.
  stretch_start: Size,
}

// `places` has an item for each beat.
pub data Track { beats: List<Beat> = [], places: List<Place> = [] }

// Repeated lines are left out, and so can't rhyme with anything. `choices` says which pronunciation
// each of the lyric's words has.
pub fn Track.new(lyric: Lyric, choices: [Size]) -> Track {
  var track = Track {}, words_before: Size = 0, lines_before: Size = 0
  for line in lyric.lines {
    if line.repeat_of is not none { continue }

    var stretch_start: Size = track.beats.size
    for word in line.words.start..line.words.end {
      if lyric.words[word].entry is some(entry) {
        add_beats(edit track.beats, entry, choices[word], word == line.words.end - 1)
      }

      if track.places.size == track.beats.size { stretch_start = track.beats.size }
      track.places.grow_to(track.beats.size, Place {
        word,
        words_before,
        lines_before,
        stretch_start,
      })

      words_before += 1
    }

    lines_before += 1
  }

  track
}

// Returns the words that hold the `count` beats which end with `last`.
pub fn Track.words_up_to(self, last: Size, count: Size) -> Indexes {
  Indexes { start: @places[last + 1 - count].word, end: @places[last].word + 1 }
}

pub fn Track.beats_of(self, word: Size) -> Indexes {
  Indexes {
    start: @places.partition_point(place => place.word < word),
    end: @places.partition_point(place => place.word <= word),
  }
}

// Adds the beats of one pronunciation of a word.
pub fn add_beats(edit beats: List<Beat>, entry: Entry, choice: Size, is_last_word: Bool) {
  is_weak = entry.is_weak and not is_last_word
  syllables = entry.pronunciations[choice]
  for at, syllable in syllables {
    ends_word = at == syllables.size - 1
    beats.push(Beat {
      syllable: if is_weak { Syllable { ..syllable, stress: :unstressed } } else { syllable },
      entry_id: entry.id,
      can_close: ends_word and not is_weak,
      ends_line: ends_word and is_last_word,
    })
  }
}
