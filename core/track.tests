import ./dictionary { Dictionary }
import ./sounds { Sounds }
import ./syllables

fn track_of(text: Str) -> Track {
  list = "me M IY1\nwater W AO1 T ER0\nsea S IY1\nhmm HH M"
  dictionary = Dictionary.parse(list, Sounds.english())
  lyric = Lyric.parse(text, dictionary.entries)
  Track.new(lyric, List.filled(lyric.words.all.size, Size(0)), dictionary.entries)
}

test "a weak word has no stress and ends no rhyme, unless it ends its line" {
  beats = track_of("me water me").beats
  expect beats.map(beat => syllables.stress_of(beat.syllable)) == [0, 1, 0, 1]
  expect beats.map(beat => beat.can_close) == [false, false, true, true]
  expect beats.map(beat => beat.ends_line) == [false, false, false, true]
}

test "a stretch ends at a line break, an unknown word or a word with no vowel" {
  track = track_of("sea water\nsea zzz sea me hmm sea zzz")
  expect track.places.map(place => Int(place.stretch_start)) == [0, 0, 0, 3, 4, 4, 6]
  expect track.beats.count(beat => beat.ends_line) == 1
}

test "a repeated line has no beats, and takes up no room" {
  places = track_of("sea me\nSea, me!\nzzz sea").places
  expect places.map(place => Int(place.word)) == [0, 1, 5]
  expect places.map(place => Int(place.words_before)) == [0, 1, 3]
  expect places.map(place => Int(place.lines_before)) == [0, 0, 1]
}
