import sim
import ./dictionary { Dictionary }
import ./helpers { laid_out }
import ./lyric { Lyric }
import ./sounds { Sounds }
import ./syllables { nucleus_of, stress_of }

const list =
  "me M IY1\nwater W AO1 T ER0\nsea S IY1\nhmm HH M\nlong AA1 AA0 AA2 AA0 AA2 AA0 AA2 AA0 AA2"

fn sample() -> Entries { Dictionary.parse(list, Sounds.english()).entries }

fn can_close(track: Track, slot: Size) -> Bool {
  track.tails.tail(slot).last.nucleus != nucleus_of(silence)
}

// Shows each beat's stress, or a dot for silence.
fn beats_in(text: Str) -> Text {
  beats = laid_out(text, sample()).1.beats
  beats[lead_in..beats.size - lead_out]
    .map(beat => if beat == silence { "." } else { "{stress_of(beat)}" })
    .join("")
}

test "a weak word has no stress and ends no rhyme, unless it ends its line" {
  (slots, track) = laid_out("me water me", sample())
  expect beats_in("me water me") == "0101."
  expect track.last_beats.map(beat => Int(beat) - lead_in) == [0, 2, 3]
  expect List.filled_by(3, slot => can_close(track, slot)) == [false, true, true]
  expect slots.ends_line == [false, false, true]
}

test "there's silence at a line break, an unknown word or a word with no vowel" {
  text = "sea water\nsea zzz sea me hmm sea zzz"
  expect beats_in(text) == "110.1.10.1."
  (slots, track) = laid_out(text, sample())
  expect slots.line_ends.map(slot => can_close(track, slot)) == [true, false]
}

expect beats_in("long sea\nlong") == "1020202021.102020202."

test "a repeated line has no beats, and takes up no room" {
  text = "sea me\nSea, me!\nzzz sea"
  slots = laid_out(text, sample()).0
  expect beats_in(text) == "11..1."
  expect slots.words == [0, 1, 4, 5]
  expect slots.line_ends == [1, 3]
}

test "every syllable belongs to a word that's listed, in a line that isn't a repeat" (size: u8) {
  pieces: List<Str> = ["me ", "sea ", "long ", "hmm ", "zzz ", "\n", "\n", "\n[sea]\n"]
  text = List.filled_by(size, _ => "{pieces[Sim.below(pieces.size)]}").join("")
  entries = sample()
  lyric = Lyric.parse(text, entries)
  (slots, track) = laid_out(text, entries)
  var expected = List<u32>()
  for line in lyric.lines {
    if line.repeat_of is not none { continue }
    for word in line.words.start..line.words.end {
      if lyric.words.all[word].pronunciation is none { continue }

      // "Me" is weak, and is filed under no word unless it ends its line.
      id = lyric.words.ids[word]
      is_weak = entries.find("me") == id and word < line.words.end - 1
      expected.grow_by(entries.syllables(id).size, if is_weak { no_owner } else { u32(word) })
    }
  }

  var found = List<u32>()
  for at, owner in track.owners {
    if track.beats[at] != silence {
      found.push(if owner == no_owner { owner } else { slots.words[owner] })
    }
  }

  expect found == expected
}
