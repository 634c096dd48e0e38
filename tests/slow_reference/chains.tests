// Follows diagonal runs through the grid of scores, to find the chains that are heard as rhymes.

import rhymes { Options }
import ./grid { Grid }
import ./rules { Facts, Hearing, can_open }
import ./scores { perfect }
import ./track { Track }

// `earlier` and `later` are the last beats of the two sides.
pub data Chain { earlier: Size, later: Size, syllables: Size, total: Size }

// Returns the rhymes in the order that their later sides end, and then their earlier sides.
pub fn find_chains(track: Track, grid: Grid, options: Options) -> List<Chain> {
  var chains = List<Chain>()
  for later, beat in track.beats {
    if not beat.can_close { continue }

    var best_distant: Chain? = none
    for earlier in 0..later {
      if not track.beats[earlier].can_close { continue }
      if grid.score(earlier, later) < options.min_pair_score { continue }

      chain = chain_between(earlier, later, track, grid, options)
      match chain.hearing(track, grid, options) {
        :unheard => {}
        :nearby => chains.push(chain)
        :distant => if chain.total >= (best_distant?.total else 0) { best_distant = chain }
      }
    }

    if best_distant is some(chain) { chains.push(chain) }
  }

  var longest = without_prefixes(chains)
  longest.sort_by(chain => (chain.later, chain.earlier))
  longest
}

// Returns the chain that ends at these beats, which may have no syllables.
pub fn chain_between(
  earlier: Size,
  later: Size,
  track: Track,
  grid: Grid,
  options: Options,
) -> Chain {
  gap = later - earlier
  in_stretches = max(track.places[later].stretch_start, track.places[earlier].stretch_start + gap)
  earliest = max(in_stretches, later + 1 - gap)

  var start = later + 1, total = 0
  while start > earliest {
    score = grid.score(start - 1 - gap, start - 1)
    if score < options.min_pair_score { break }
    total += score
    start -= 1
  }

  while start <= later {
    if can_open(track.beats[start - gap], track.beats[start]) { break }
    total -= grid.score(start - gap, start)
    start += 1
  }

  Chain { earlier, later, syllables: later + 1 - start, total }
}

fn Chain.hearing(self, track: Track, grid: Grid, options: Options) -> Hearing {
  (a, b) = (track.places[@earlier], track.places[@later])
  facts = Facts {
    syllables: @syllables,
    total: @total,
    words_apart: b.words_before - a.words_before,
    lines_apart: b.lines_before - a.lines_before,
    ends_both_lines: @ends_both_lines(track),
    is_last_pair_perfect: grid.score(@earlier, @later) == perfect,
  }

  rules.hearing(facts, options)
}

pub fn Chain.ends_both_lines(self, track: Track) -> Bool {
  track.beats[@earlier].ends_line and track.beats[@later].ends_line
}

// "Cold" and "gold" aren't reported beside "cold night" and "gold light".
fn without_prefixes(chains: [Chain]) -> List<Chain> {
  var longest = Map<(Int, Int), Chain>()
  for chain in chains {
    longest[(chain.earlier - chain.syllables, chain.later - chain.syllables)] = chain
  }

  longest.values()
}
