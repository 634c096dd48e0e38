import random
import ./dictionary { Dictionary }
import ./helpers { laid_out }
import ./sounds { Sounds }
import ./syllables { ending_of, rare_ending }
import ./tails { Minimums }

// Makes a line of different words, each of one random syllable with up to `most` consonants.
fn random_track(size: Size, most: Int) -> (Track, Scorer) {
  track_in(Sounds.english(), "AA AO AH IH IY EH UW AY".words().list(), size, most)
}

fn track_in(sounds: Sounds, vowels: [Str], size: Size, most: Int) -> (Track, Scorer) {
  var rng = random.new(u64(size)), list = "", text = ""
  consonants = "M N T D S Z K".words().list()
  for word in 0..size {
    list.add("\nw{word} {vowels[rng.below(vowels.size)]}{rng.below(3)}")
    for _ in 0..rng.below(most + 1) { list.add(" {consonants[rng.below(consonants.size)]}") }
    text.add("w{word} ")
  }

  dictionary = Dictionary.parse(list, sounds)
  (laid_out(text, dictionary.entries).1, dictionary.scorer)
}

// Returns the pairs of beats that the grid says end a run of this size.
fn found_runs(track: Track, scorer: Scorer, minimum: Int, size: Int) -> List<(Int, Int)> {
  var found = List<(Int, Int)>()
  grid = Grid.new(track, Options { min_pair_score: minimum, word_reach: 0, long_chain: size })
  grid.find_runs(0, track.beats.size, scorer, runs => {
    for run in runs { found.push((run.later, run.earlier)) }
  })

  found.sorted()
}

fn plain_runs(track: Track, scorer: Scorer, minimum: Int, size: Int) -> List<(Int, Int)> {
  var found = List<(Int, Int)>()
  for later in track.last_beats {
    for earlier in lead_in..Int(later) {
      var back = 0
      while back <= size
          and scorer.score(track.beats[earlier - back], track.beats[later - back]) >= minimum {
        back += 1
      }

      opens = is_stressed(track.beats[earlier - 3]) and is_stressed(track.beats[later - 3])
      if back > size or (back == size and (size < 4 or opens)) { found.push((later, earlier)) }
    }
  }

  found
}

// A pair's bit is set at its own score and clear at one more, so trying every minimum shows that
// the vector code has each score exactly.
test "every pair gets its plain score, at the edges of blocks too" {
  set_time_limit(120s)
  (track, scorer) = random_track(each(0, 1, 61, 62, 63, 64, 65, 130), 2)
  for minimum in 1..=100 {
    expect found_runs(track, scorer, minimum, 1) == plain_runs(track, scorer, minimum, 1)
  }
}

test "runs are found across the edges of blocks and tiles" {
  (track, scorer) = random_track(600, 2)
  size = each(2, 3, 4)
  expect found_runs(track, scorer, 50, size) == plain_runs(track, scorer, 50, size)
}

test "no pair with a rare ending is missed" {
  (track, scorer) = random_track(200, 4)
  minimum = each(30, 65, 80, 100)
  expect track.beats.any(beat => ending_of(beat) >= rare_ending)
  expect Set.of(found_runs(track, scorer, minimum, 1))
    .has_all(Set.of(plain_runs(track, scorer, minimum, 1)))
}

// Each pair that the vectors let through is followed by itself, so that's where a search's time
// goes.
test "with up to 63 vowels in any order, the vectors pass just the pairs that match" (seed: u64) {
  set_time_limit(120s)
  var rng = random.new(seed), table = "consonants M N T D S Z K\nsimilar 80 M N\n"
  var vowels = List.filled_by(if seed % 4 == 0 { 63 } else { 1 + rng.below(63) }, n => "V{n}_")
  table.add("vowels {vowels.join(" ")}\n")
  for vowel in vowels {
    table.add("similar {rng.below(101)} {vowel} {vowels[rng.below(vowels.size)]}\n")
  }

  rng.shuffle(edit vowels)
  sung = vowels[..1 + rng.below(vowels.size)].map(vowel => vowel[..])
  (track, scorer) = track_in(Sounds.parse(table), sung, 64, 1)
  minimum = 1 + rng.below(100)
  expect found_runs(track, scorer, minimum, 1) == plain_runs(track, scorer, minimum, 1)

  minimums = Minimums.new(Options { min_total_score: 0 }, minimum)
  for word, last in track.last_beats {
    hopes = track.tails.hopes(track.tails.tail(word), 0, true, minimums, scorer)
    for other, beat in track.last_beats {
      (a, b) = (track.beats[last], track.beats[beat])
      is_match = scorer.score(a, b) >= minimum and (is_stressed(a) or is_stressed(b))
      expect ((hopes.alone >> other) & 1) == u64(is_match)
    }
  }
}
