import random
import ./dictionary { Dictionary }
import ./helpers { laid_out }
import ./rules { Options }
import ./sounds { Sounds }

const list: Str = embed "../tests/words.dict"

test "a lyric has the same rhymes however many parts it's searched in" (seed: u64) {
  var rng = random.new(seed), text = ""
  words = list.lines().map(line => line.cut(' ').0)
  for _ in 0..rng.below(1 << rng.below(11)) {
    text.add("{words[rng.below(words.size)]}{if rng.below(5) == 0 { "\n" } else { " " }}")
  }

  dictionary = Dictionary.parse(list, Sounds.english())
  (slots, track) = laid_out(text, dictionary.entries)
  options = Options { long_chain: 1 + rng.below(4) }
  stage = Stage { slots, track, scorer: dictionary.scorer, options }
  expect find_in_parts(2 + rng.below(3), stage) == find_in_parts(1, stage)
}
