// Finds the chains that are heard as rhymes. Those within `word_reach` are found here, and the
// others in far.stet. Each search scores in vectors before it follows a chain.

import masks
import ./far { find_far_chains }
import ./runs { Chain, Follower, Stage, rhymes_have_hope }
import ./tails { Minimums, bits_below, block_size }

// This many slots are scored before their chains are followed, so that the scoring has no branches.
const batch_size = 128

// `others` has a bit for each slot of a block that `later` may rhyme with.
data Hope { later: Size = 0, others: u64 = 0 }

// Returns the rhymes in the order that their later sides end, and then their earlier sides.
internal fn find_chains(stage: Stage) -> List<Chain> {
  far = find_far_chains(stage)
  var chains = List<Chain>(), follower = Follower.new(), hopes = [Hope {}; batch_size]
  chains.reserve_exact(stage.slots.words.size / 4 + far.size)

  // A band is the 64 slots that start this far before each word.
  reach = min(stage.options.word_reach, stage.slots.words.size)
  for band in block_size..reach + block_size by block_size {
    for first in band - block_size..stage.slots.words.size by batch_size {
      for hope in hopes[..find_hopes(first, band, reach, stage, edit hopes)] {
        var others = hope.others
        while others != 0 {
          chain =
            follower.follow(hope.later - band + masks.first_set_bit(others), hope.later, stage)
          if chain.syllables > 0 { chains.push(chain) }
          others = masks.clear_first_set_bit(others)
        }
      }
    }
  }

  if reach > block_size { chains.sort_by(chain => chain.order()) }
  merge(edit chains, far)
  remove_prefixes(edit chains, stage)
  chains
}

// Looks at a batch of slots from `first` on, and returns how many had any hope.
simd fn find_hopes(
  first: Size,
  band: Size,
  reach: Size,
  stage: Stage,
  edit hopes: [Hope; batch_size],
) -> Size {
  // No rhyme that's in the band and within reach is missed.
  claim result <= batch_size and every later in first..first + batch_size {
    is_hoped_for(later, hopes[..result], band, reach, stage)
  }

  tails = stage.track.tails
  ends_line = stage.slots.ends_line[..]
  minimums = Minimums.new(stage.options, stage.options.min_pair_score)
  in_reach = ~bits_below(band - reach)
  var count: Size = 0
  for later in first..min(first + batch_size, ends_line.size) {
    invariant count <= later - first
      and every done in first..later { is_hoped_for(done, hopes[..count], band, reach, stage) }

    found = tails.hopes(tails.tail(later), later - band, ends_line[later], minimums, stage.scorer)
    others = (found.alone | found.longer) & in_reach
    proof rhymes_have_hope(stage, later, ends_line[later], minimums)
    prove every k in max(0, band - reach)..block_size {
      every size: Int {
        if stage.is_rhyme(later - band + k, later, size) { has_bit(others, k) }
      }
    }

    hopes[count] = Hope { later, others }
    count += Int(others != 0)
  }

  count
}

spec fn is_hoped_for(later: Int, hopes: [Hope], band: Int, reach: Int, stage: Stage) -> Bool {
  every k in max(0, band - reach)..block_size {
    every size: Int {
      if stage.is_rhyme(later - band + k, later, size) {
        any hope in hopes { hope.later == later and has_bit(hope.others, k) }
      }
    }
  }
}

// Both lists are in order.
fn merge(edit chains: List<Chain>, more: [Chain]) {
  var unmoved = chains.size
  chains.grow_by(more.size, Chain {})
  for at, chain in reverse more {
    while unmoved > 0 and chains[unmoved - 1].order() > chain.order() {
      chains[unmoved + at] = chains[unmoved - 1]
      unmoved -= 1
    }

    chains[unmoved + at] = chain
  }
}

// "Cold" and "gold" aren't reported beside "cold night" and "gold light". Chains with the same
// start come one after another on their diagonal, shortest first.
fn remove_prefixes(edit chains: List<Chain>, stage: Stage) {
  last_beats = stage.track.last_beats[..]

  // Going backward, this is where the last chain on each diagonal started.
  var starts = List.filled(stage.track.beats.size, u32(0)), kept = chains.size
  for at in reverse 0..chains.size {
    chain = chains[at]
    start = last_beats[chain.later] + 1 - chain.syllables
    is_longest =
      replace(edit starts[last_beats[chain.later] - last_beats[chain.earlier]], start) != start
    chains[kept - 1] = chain
    kept -= Int(is_longest)
  }

  chains.remove_range(0, kept)
}
