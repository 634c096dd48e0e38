// Finds the chains that are heard as rhymes.
//
// Every nearby rhyme is reported, but of a word's distant rhymes only the best one is. Each way of
// being heard has its own search, and each search scores in vectors before it follows a chain.

import masks
import ./grid { Grid }
import ./runs { Chain, Follower, Stage }
import ./scores { perfect }
import ./tails { Minimums, Tails, block_size }

// `distant` is the best so far for the word that's being looked at.
type Search {
  follower: Follower = Follower.new(),
  chains: List<Chain> = [],
  distant: Chain = Chain {},
}

// Returns the rhymes in the order that their later sides end, and then their earlier sides.
internal simd fn find_chains(stage: Stage, line_ends: [u32]) -> List<Chain> {
  long_chains = find_long_chains(stage, line_ends)
  line_tails = stage.track.tails.select(line_ends)
  var search = Search {}, line: Size = 0, next_long: Size = 0
  search.chains.reserve(stage.slots.words.size / 2)
  for later in hopeful_slots(stage, long_chains) {
    first = search.chains.size
    search.distant = Chain {}
    if long_chains.get(next_long) is some(chain) and chain.later == later {
      search.distant = chain
      next_long += 1
    }

    if stage.slots.ends_line[later] {
      search.add_end_rhymes(line, line_ends, line_tails, stage)
      line += 1
    }

    search.add_nearby_rhymes(later, stage)
    if search.distant.syllables > 0 {
      before = search.chains[first..].count(chain => chain.earlier < search.distant.earlier)
      search.chains.insert(first + before, search.distant)
    }
  }

  remove_prefixes(edit search.chains, stage)
  take search.chains
}

// Returns the best long chain that isn't nearby, for each word that has one, in order.
fn find_long_chains(stage: Stage, line_ends: [u32]) -> List<Chain> {
  options = stage.options
  var best = List<Chain>()
  var positions = List.filled(stage.slots.words.size, u32(0))
  var follower = Follower.new()
  Grid.new(stage.track, options).find_runs(0, stage.track.beats.size, stage.scorer, runs => {
    for run in runs {
      chain = follower.follow(stage.track.owners[run.earlier], stage.track.owners[run.later], stage)
      if chain.syllables < options.long_chain { continue }
      if stage.ends_both_lines(chain) and lines_apart(chain, line_ends) <= options.line_reach {
        continue
      }

      edit position = positions[chain.later]
      if position == 0 {
        best.push(chain)
        position = u32(best.size)
      } else if chain.is_better_than(best[position - 1]) {
        best[position - 1] = chain
      }
    }
  })

  best.sort_by_int(chain => chain.later)
  best
}

fn lines_apart(chain: Chain, line_ends: [u32]) -> Int {
  line_ends.partition_point(end => end < chain.later)
    - line_ends.partition_point(end => end < chain.earlier)
}

// Lists the slots that end a line or a long chain, or that may have a nearby rhyme.
inline fn hopeful_slots(stage: Stage, long_chains: [Chain]) -> List<u32> {
  reach = stage.options.word_reach
  minimums = Minimums.new(stage.options, stage.options.min_pair_score)
  tails = stage.track.tails
  var is_hopeful = List.filled(stage.slots.words.size, true)
  if reach <= block_size {
    for later in reach..is_hopeful.size {
      hopes = tails.hopes(tails.tail(later), later - reach, later, false, minimums, stage.scorer)
      is_hopeful[later] = (hopes.alone | hopes.longer) != 0
    }
  }

  for slot in stage.slots.line_ends { is_hopeful[slot] = true }
  for chain in long_chains { is_hopeful[chain.later] = true }

  var slots = List.filled(stage.slots.words.size, u32(0)), count: Size = 0
  for slot, is_wanted in is_hopeful {
    slots[count] = u32(slot)
    count += Int(is_wanted)
  }

  slots.truncate(count)
  slots
}

// Adds the rhymes that are within `word_reach`.
inline fn Search.add_nearby_rhymes(edit self, later: Size, stage: Stage) {
  minimums = Minimums.new(stage.options, stage.options.min_pair_score)
  ends_line = stage.slots.ends_line[later]
  for start in max(0, later - stage.options.word_reach)..later by block_size {
    hopes = stage.track.tails.hopes(
      stage.track.tails.tail(later),
      start,
      later,
      ends_line,
      minimums,
      stage.scorer,
    )
    var others = hopes.alone | hopes.longer
    while others != 0 {
      chain = @follower.follow(start + masks.first_set_bit(others), later, stage)
      if chain.syllables > 0 { @chains.push(chain) }
      others = masks.clear_first_set_bit(others)
    }
  }
}

// Adds the rhymes with other lines' ends that are within `line_reach` but not `word_reach`, and
// looks for a distant one that ends on a perfect pair.
inline fn Search.add_end_rhymes(
  edit self,
  line: Size,
  line_ends: [u32],
  tails: Tails,
  stage: Stage,
) {
  later = Int(line_ends[line])
  var end = line
  while end > 0 and later - line_ends[end - 1] <= stage.options.word_reach { end -= 1 }

  far_end = min(end, max(0, line - stage.options.line_reach))
  nearby = Minimums.new(stage.options, stage.options.min_pair_score)
  for start in far_end..end by block_size {
    hopes = tails.hopes(tails.tail(line), start, end, true, nearby, stage.scorer)
    var others = hopes.alone | hopes.longer
    while others != 0 {
      chain = @follower.follow(line_ends[start + masks.first_set_bit(others)], later, stage)
      if chain.syllables > 0 { @chains.push(chain) }
      others = masks.clear_first_set_bit(others)
    }
  }

  // These go from near to far. So once there's a rhyme, no single syllable can beat it.
  distant = Minimums.new(stage.options, perfect)
  last = stage.track.beats[stage.track.last_beats[later]]
  var alone_bits = u64.max_value()
  for block in reverse 0..far_end.ceil_div(block_size) {
    hopes = tails.hopes(tails.tail(line), block * block_size, far_end, true, distant, stage.scorer)
    var others = (hopes.alone & alone_bits) | hopes.longer
    while others != 0 {
      bit = 63 - others.leading_zeros()
      earlier = line_ends[block * block_size + bit]
      if stage.scorer.score(stage.track.beats[stage.track.last_beats[earlier]], last) == perfect {
        chain = @follower.follow(earlier, later, stage)
        if chain.is_better_than(@distant) { @distant = chain }
        if chain.syllables > 0 { alone_bits = 0 }
      }

      others &= (alone_bits | hopes.longer) & ~(u64(1) << bit)
    }
  }
}

// "Cold" and "gold" aren't reported beside "cold night" and "gold light". Chains with the same
// start come one after another on their diagonal, shortest first.
fn remove_prefixes(edit chains: List<Chain>, stage: Stage) {
  last_beats = stage.track.last_beats[..]

  // Going backward, this is where the last chain on each diagonal started.
  var starts = List.filled(stage.track.beats.size, u32(0)), kept = chains.size
  for at in reverse 0..chains.size {
    chain = chains[at]
    start = last_beats[chain.later] + 1 - chain.syllables
    is_longest =
      replace(edit starts[last_beats[chain.later] - last_beats[chain.earlier]], start) != start
    chains[kept - 1] = chain
    kept -= Int(is_longest)
  }

  chains.remove_range(0, kept)
}
