// Follows one diagonal back from the ends of two words, to find their chain.

import hint
import ./rules { Options, has_opening_stress }
import ./scores { Scorer }
import ./slots { Slot }
import ./track { Track }

// Almost every run is shorter than this, and is simply walked.
const short_run = 8

// `earlier` and `later` are the slots that end the two sides.
internal data Chain { earlier: u32 = 0, later: u32 = 0, syllables: u32 = 0, total: Size = 0 }

// Of two distant rhymes with the same score, the nearer is better.
internal fn Chain.is_better_than(self, other: Chain) -> Bool {
  @syllables > 0 and (@total, @earlier) > (other.total, other.earlier)
}

// Everything that chains are made from.
internal data Stage { slots: [Slot], track: read Track, scorer: read Scorer, options: Options }

// The last long run that was followed on one diagonal. Its chain has the later side's beats
// `start..end`.
data Run { start: Size = 0, end: Size = 0, total: Size = 0 }

// Picks up each long run from the last on its diagonal. Otherwise a long line of matches would take
// cubic time.
internal type Follower { runs: List<Run> }

internal fn Follower.new() -> Follower { Follower { runs: [] } }

// Returns the chain that ends with these slots, which has no syllables if it isn't a rhyme. Neither
// word may be sung weakly.
internal inline fn Follower.follow(edit self, earlier: Size, later: Size, stage: Stage) -> Chain {
  track = stage.track
  last = Int(track.last_beats[later])
  gap = last - track.last_beats[earlier]
  var ends_both_lines = stage.slots[earlier].ends_line & stage.slots[later].ends_line
  var syllables = 0, total = 0, sum = 0
  for back in 0..gap {
    score = stage.score(last - back, gap)
    if score < stage.options.min_pair_score { break }
    if back == short_run {
      (syllables, total) = @follow_long_run(last, gap, stage)
      break
    }

    sum += score
    opens = Int(stage.can_open(last - back, gap, ends_both_lines))
    syllables = max(syllables, opens * (back + 1))
    total = max(total, opens * sum)
    ends_both_lines = false
  }

  is_rhyme = Int(total >= stage.options.min_total_score)
  Chain {
    earlier: u32(earlier),
    later: u32(later),
    syllables: u32(syllables * is_rhyme),
    total: total * is_rhyme,
  }
}

// Scores a beat against the one that's `gap` before it.
inline fn Stage.score(self, beat: Int, gap: Int) -> Int {
  @scorer.score(@track.beats[beat - gap], @track.beats[beat])
}

// A word doesn't rhyme with itself, but may carry a chain on: "hold me", "told me".
inline fn Stage.can_open(self, beat: Int, gap: Int, ends_both_lines: Bool) -> Bool {
  is_same_word = @slots[@track.owners[beat - gap]].entry == @slots[@track.owners[beat]].entry
  has_opening_stress(@track.beats[beat - gap], @track.beats[beat], ends_both_lines)
    & (not is_same_word)
}

// Returns the chain's syllables and total.
fn Follower.follow_long_run(edit self, last: Size, gap: Size, stage: Stage) -> (Int, Int) {
  hint.no_inline()
  @runs.grow_to(gap + 1, Run {})
  known = if @runs[gap].end <= last { @runs[gap] } else { Run {} }
  earliest = last + 1 - gap
  var start = last + 1, total = 0
  while start > max(earliest, known.end) {
    score = stage.score(start - 1, gap)
    if score < stage.options.min_pair_score { break }
    total += score
    start -= 1
  }

  if start == known.end { (start, total) = (known.start, total + known.total) }
  (owners, slots) = (stage.track.owners[..], stage.slots)
  ends_both_lines = slots[owners[last - gap]].ends_line and slots[owners[last]].ends_line
  while start <= last {
    if start >= earliest and stage.can_open(start, gap, ends_both_lines and start == last) { break }
    total -= stage.score(start, gap)
    start += 1
  }

  @runs[gap] = Run { start, end: last + 1, total }
  (last + 1 - start, total)
}

// Returns the slot that a side of a chain starts in, given the one that it ends with.
internal fn Stage.first_slot(self, chain: Chain, last_slot: u32) -> u32 {
  @track.owners[@track.last_beats[last_slot] + 1 - chain.syllables]
}

internal fn Stage.ends_both_lines(self, chain: Chain) -> Bool {
  @slots[chain.earlier].ends_line & @slots[chain.later].ends_line
}
