import ./layout { lay_out }
import ./lyric { Lyric }
import ./runs { Follower, Stage }
import ./syllables { ending_of, is_stressed, rare_ending }
import ./track { no_owner }
import /tests/worlds { World }

// Compares every word with every earlier one, in blocks that start anywhere.
test "the vectors miss no rhyme, and let through no common pair that scores too little" (
  seed: u64,
) {
  set_time_limit(120s)
  world = World.new(seed)
  (dictionary, options) = (world.dictionary(), world.options)
  text = world.write(seed).text
  var lyric = Lyric.parse(text, dictionary.entries), follower = Follower.new()
  (slots, track) = lay_out(edit lyric, dictionary, options, [], proof_only(text.size))
  stage = Stage { slots, track, scorer: dictionary.scorer, options }
  least = if seed % 2 == 0 { options.min_pair_score } else { 100 }
  minimums = Minimums.new(options, least)
  for later, last in track.last_beats {
    for start in -Int(seed % 64)..later by block_size {
      tail = track.tails.tail(later)
      hopes = track.tails.hopes(tail, start, slots.ends_line[later], minimums, stage.scorer)
      expect ((hopes.alone | hopes.longer) & bits_below(-start)) == 0
      for earlier in max(0, start)..min(start + block_size, later) {
        other = track.last_beats[earlier]
        (is_alone, is_longer) =
          (has(hopes.alone, earlier - start), has(hopes.longer, earlier - start))
        if track.owners[last] == no_owner or track.owners[other] == no_owner {
          expect not is_alone and not is_longer
          continue
        }

        (a, b) = (track.beats[last - 1..last + 1], track.beats[other - 1..other + 1])
        (before, score) = (stage.scorer.score(a[0], b[0]), stage.scorer.score(a[1], b[1]))
        syllables = follower.follow(earlier, later, stage).syllables
        if syllables > 0 and score >= least {
          expect if syllables == 1 { is_alone } else { is_longer }
        }

        if (a + b).any(beat => ending_of(beat) >= rare_ending) { continue }

        stresses = Int(is_stressed(a[1])) + Int(is_stressed(b[1])) + Int(slots.ends_line[later])
        expect is_alone == (score >= max(least, options.min_total_score) and stresses >= 2)
        expect is_longer == (score >= least and before >= options.min_pair_score)
      }
    }
  }
}

fn has(bits: u64, k: Int) -> Bool { ((bits >> k) & 1) == 1 }

test bits_below {
  Int.min_value() => 0
  0               => 0
  1               => 1
  63              => 0x7fff_ffff_ffff_ffff
  64              => 0xffff_ffff_ffff_ffff
  Int.max_value() => 0xffff_ffff_ffff_ffff
}
