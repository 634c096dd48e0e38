import random
import ./dictionary { Dictionary }
import ./lyric { Lyric }
import ./rules { Options }
import ./slots { Slots }
import ./sounds { Sounds }
import ./track { Track }
import ./ways { Ways }

const list: Str = embed "../tests/words.dict"

test "a lyric has the same rhymes however many parts it's searched in" (seed: u64) {
  var rng = random.new(seed), text = ""
  words = list.lines().map(line => line.cut(' ').0)
  for _ in 0..rng.below(1 << rng.below(11)) {
    text.add("{words[rng.below(words.size)]}{if rng.below(5) == 0 { "\n" } else { " " }}")
  }

  dictionary = Dictionary.parse(list, Sounds.english())
  slots = Slots.new(Lyric.parse(text, dictionary.entries), dictionary.entries)
  track = Track.new(
    slots,
    Ways.new(slots.entries, slots.ends_line, dictionary.entries),
    dictionary.entries,
  )
  options = Options { long_chain: 1 + rng.below(4) }
  stage = Stage { slots, track, scorer: dictionary.scorer, options }
  expect find_in_parts(2 + rng.below(3), stage) == find_in_parts(1, stage)
}
