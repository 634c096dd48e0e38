import random
import ./sounds { Sounds }

// Makes one word of random syllables, and returns a dictionary that has it as "word".
fn random_word(size: Size, seed: u64) -> Dictionary {
  var rng = random.new(seed), list = "word HH"
  vowels = "AA AO AH IH IY EH UW AY".words().list()
  consonants = "M N T D S Z K R".words().list()
  for _ in 0..size {
    list.add(" {vowels[rng.below(vowels.size)]}{rng.below(3)}")
    for _ in 0..rng.below(3) { list.add(" {consonants[rng.below(consonants.size)]}") }
  }

  Dictionary.parse(list, Sounds.english())
}

// A pair's bit is set at its own score and clear at one more, so trying every minimum shows that
// the vector code has each score exactly.
test "every pair gets its plain score, at the edges of blocks too" {
  size = each(0, 1, 63, 64, 65, 130)
  dictionary = random_word(size, u64(size))
  syllables = dictionary.entries.syllables(dictionary.entries.find("word") else panic("listed"))
  grid = Grid.new(syllables, dictionary)
  var blocks = List.filled(size.ceil_div(block_size), u64(0))
  for later, b in syllables {
    plain = syllables.map(a => Points(dictionary.scorer.score(a, b, 0)))
    expect List.filled_by(size, earlier => grid.score(earlier, later)) == plain
    for minimum in 1..=100 {
      var expected = List.filled(blocks.size, u64(0))
      for earlier, score in plain {
        if score >= minimum { expected[earlier / 64] |= u64(1) << (earlier % 64) }
      }

      grid.mark_matches(later, Points(minimum), edit blocks)
      expect blocks == expected
    }
  }
}
