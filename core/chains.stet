// Follows diagonal runs through the grid of scores, to find the chains that are heard as rhymes.

import ./candidates { Sieve }
import ./grid { Grid }
import ./rules { Facts, Hearing, Options, can_open }
import ./scores { perfect }
import ./track { Track }

// `earlier` and `later` are the last beats of the two sides.
internal data Chain { earlier: Size, later: Size, syllables: Size, total: Size }

// The last chain that was followed on one diagonal. It covers the later side's beats `start..end`.
data Run { start: Size = 0, end: Size = 0, total: Size = 0 }

// Returns the rhymes in the order that their later sides end, and then their earlier sides.
internal fn find_chains(track: Track, grid: Grid, options: Options) -> List<Chain> {
  var sieve = Sieve.new(track, options), runs = List.filled(track.beats.size, Run {})
  var chains = List<Chain>(), candidates = List<Size>()
  for later in 0..track.beats.size {
    sieve.sift(later, track, grid, options, edit candidates)

    var best_distant: Chain? = none
    for earlier in candidates {
      chain = runs[later - earlier].follow(earlier, later, track, grid, options)
      match chain.hearing(track, grid, options) {
        :unheard => {}
        :nearby => chains.push(chain)
        :distant => if chain.total >= (best_distant?.total else 0) { best_distant = chain }
      }
    }

    if best_distant is some(chain) { chains.push(chain) }
  }

  var longest = without_prefixes(chains)
  longest.sort_by(chain => (chain.later, chain.earlier))
  longest
}

// Returns the chain that ends at these beats, which may have no syllables.
internal fn chain_between(
  earlier: Size,
  later: Size,
  track: Track,
  grid: Grid,
  options: Options,
) -> Chain {
  var run = Run {}
  run.follow(earlier, later, track, grid, options)
}

// Does the same, but picks up from the last call's chain, which has to be earlier on the same
// diagonal. Otherwise a long line of matches would take cubic time.
fn Run.follow(
  edit self,
  earlier: Size,
  later: Size,
  track: Track,
  grid: Grid,
  options: Options,
) -> Chain {
  gap = later - earlier
  in_stretches = max(track.places[later].stretch_start, track.places[earlier].stretch_start + gap)
  earliest = max(in_stretches, later + 1 - gap)

  var start = later + 1, total = 0
  while start > max(earliest, @end) {
    score = grid.score(start - 1 - gap, start - 1)
    if score < options.min_pair_score { break }
    total += score
    start -= 1
  }

  if start == @end { (start, total) = (@start, total + @total) }
  while start <= later {
    if start >= earliest and can_open(track.beats[start - gap], track.beats[start]) { break }
    total -= grid.score(start - gap, start)
    start += 1
  }

  self = Run { start, end: later + 1, total }
  Chain { earlier, later, syllables: later + 1 - start, total }
}

fn Chain.hearing(self, track: Track, grid: Grid, options: Options) -> Hearing {
  (a, b) = (track.places[@earlier], track.places[@later])
  facts = Facts {
    syllables: @syllables,
    total: @total,
    words_apart: b.words_before - a.words_before,
    lines_apart: b.lines_before - a.lines_before,
    ends_both_lines: @ends_both_lines(track),
    is_last_pair_perfect: grid.score(@earlier, @later) == perfect,
  }

  rules.hearing(facts, options)
}

internal fn Chain.ends_both_lines(self, track: Track) -> Bool {
  track.beats[@earlier].ends_line and track.beats[@later].ends_line
}

// "Cold" and "gold" aren't reported beside "cold night" and "gold light".
fn without_prefixes(chains: [Chain]) -> List<Chain> {
  var longest = Map<(Int, Int), Chain>()
  for chain in chains {
    longest[(chain.earlier - chain.syllables, chain.later - chain.syllables)] = chain
  }

  longest.values()
}
