// Finds the rhymes that are further apart than `word_reach`. Those are the ones between line ends
// within `line_reach`, and each word's best distant one.

import masks
import parallel
import ./grid { Grid }
import ./rules { Threshold }
import ./runs { Chain, Follower, Stage, rhymes_have_hope }
import ./scores { perfect }
import ./tails { Hopes, Minimums, Tails, bits_below, block_size }

// A shorter lyric is done before another core could help.
const slots_per_part = 4096
const max_parts = 4

// Returns the chains in order.
internal fn find_far_chains(stage: Stage) -> List<Chain> {
  find_in_parts(min(max_parts, stage.slots.words.size / slots_per_part), stage)
}

fn find_in_parts(parts: Size, stage: Stage) -> List<Chain> {
  grid = Grid.new(stage.track, stage.options)
  end_tails = stage.track.tails.select(stage.slots.line_ends)
  line_count = stage.slots.line_ends.size
  if parts < 2 { return far_chains_in(0, line_count, grid, end_tails, stage) }

  // A line is compared with all those before it, so later parts get fewer.
  bounds = List.filled_by(parts + 1, part => (line_count * ((part << 40) / parts).isqrt()) >> 20)
  parallel
    .filled_by(parts, part => far_chains_in(bounds[part], bounds[part + 1], grid, end_tails, stage))
    .flatten()
}

// Returns the chains whose later sides are in these lines.
simd fn far_chains_in(
  first_line: Size,
  end_line: Size,
  grid: Grid,
  end_tails: Tails,
  stage: Stage,
) -> List<Chain> {
  proved require are_end_tails(end_tails, stage)

  line_ends = stage.slots.line_ends[..]
  if first_line == end_line { return [] }

  first_slot = if first_line == 0 { 0 } else { Int(line_ends[first_line - 1]) + 1 }
  long_chains = best_long_chains(first_slot, line_ends[end_line - 1], grid, stage)
  var chains = List<Chain>(), follower = Follower.new(), next: Size = 0
  chains.reserve(end_line - first_line + long_chains.size)
  for line in first_line..end_line {
    var best = Chain {}
    while long_chains.get(next) is some(chain) and chain.later <= line_ends[line] {
      if chain.later == line_ends[line] { best = chain } else { chains.push(chain) }
      next += 1
    }

    add_end_rhymes(edit chains, line, best, end_tails, edit follower, stage)
  }

  chains
}

// Returns the best long chain that isn't nearby, for each of these slots that has one, in order.
fn best_long_chains(first_slot: Size, last_slot: Size, grid: Grid, stage: Stage) -> List<Chain> {
  last_beats = stage.track.last_beats[..]
  var best = List<Chain>(), follower = Follower.new()

  // One more than the position of each slot's best, once it has one.
  var positions = List.filled(last_slot + 1 - first_slot, u32(0))
  grid.find_runs(last_beats[first_slot], Int(last_beats[last_slot]) + 1, stage.scorer, runs => {
    for run in runs {
      chain = follower.follow_beats(run.earlier, run.later, stage)
      if chain.syllables < stage.options.long_chain or is_nearby_end_rhyme(chain, stage) {
        continue
      }

      edit position = positions[chain.later - first_slot]
      if position == 0 {
        best.push(chain)
        position = u32(best.size)
      } else if chain.is_better_than(best[position - 1]) {
        best[position - 1] = chain
      }
    }
  })

  best.sort_by_int(chain => chain.later)
  best
}

fn is_nearby_end_rhyme(chain: Chain, stage: Stage) -> Bool {
  if not stage.ends_both_lines(chain) { return false }

  line_ends = stage.slots.line_ends[..]
  line = line_ends.partition_point(end => end < chain.later)
  chain.earlier >= line_ends[max(0, line - stage.options.line_reach)]
}

// Adds the rhymes of a line's last word. `long_chain` is its best so far, which may have no
// syllables.
inline fn add_end_rhymes(
  edit chains: List<Chain>,
  line: Size,
  long_chain: Chain,
  tails: Tails,
  edit follower: Follower,
  stage: Stage,
) {
  proved require are_end_tails(tails, stage) and follower.is_for(stage)
  claim follower.is_for(stage)

  line_ends = stage.slots.line_ends[..]
  later = Int(line_ends[line])
  var end = line
  while end > 0 and later - line_ends[end - 1] <= stage.options.word_reach { end -= 1 }

  far_end = min(end, max(0, line - stage.options.line_reach))
  first = chains.size
  for start in far_end..end by block_size {
    hopes = end_hopes(line, start, stage.options.min_pair_score, tails, stage)
    var others = (hopes.alone | hopes.longer) & bits_below(end - start)
    while others != 0 {
      chain = follower.follow(line_ends[start + masks.first_set_bit(others)], later, stage)
      if chain.syllables > 0 { chains.push(chain) }
      others = masks.clear_first_set_bit(others)
    }
  }

  // A distant one has to end on a perfect pair. These go from near to far, so once there's a rhyme,
  // no single syllable can beat it.
  last = stage.track.last_beats[later]
  var best = long_chain, alone_bits = u64.max_value(), start = far_end
  while start > 0 {
    start -= block_size
    hopes = end_hopes(line, start, perfect, tails, stage)
    var others = (hopes.alone & alone_bits) | hopes.longer
    while others != 0 {
      bit = 63 - others.leading_zeros()
      other = stage.track.last_beats[line_ends[start + bit]]
      if stage.scorer.score(stage.track.beats[last], stage.track.beats[other]) == perfect {
        chain = follower.follow_beats(other, last, stage)
        if chain.is_better_than(best) { best = chain }
        if chain.syllables > 0 { alone_bits = 0 }
      }

      others &= (alone_bits | hopes.longer) & ~(u64(1) << bit)
    }
  }

  if best.syllables == 0 { return }

  var at = chains.size
  chains.push(best)
  while at > first and chains[at - 1].earlier > best.earlier {
    chains.swap(at - 1, at)
    at -= 1
  }
}

spec fn are_end_tails(tails: Tails, stage: Stage) -> Bool {
  every line, slot in stage.slots.line_ends {
    tails.tail_at(line) == stage.track.tails.tail_at(slot)
  }
}

// Compares a line's end with those of the 64 lines from `start` on.
inline fn end_hopes(line: Size, start: Int, least: Threshold, tails: Tails, stage: Stage) -> Hopes {
  proved require are_end_tails(tails, stage) and line < stage.slots.line_ends.size

  // No rhyme whose last pair scores `least` is missed.
  claim every other in max(0, start)..min(start + block_size, line) {
    (earlier, later) = (stage.slots.line_ends[other], stage.slots.line_ends[line])
    every size: Int {
      if stage.is_rhyme(earlier, later, size) and stage.last_points(earlier, later) >= least {
        has_bit(if size == 1 { result.alone } else { result.longer }, other - start)
      }
    }
  }

  minimums = Minimums.new(stage.options, least)
  proof if stage.slots.line_ends[line] < stage.slots.ends_line.size {
    rhymes_have_hope(stage, stage.slots.line_ends[line], true, minimums)
  }

  tails.hopes(tails.tail(line), start, true, minimums, stage.scorer)
}
