// Follows one diagonal back from the ends of two words, to find their chain.

import ./rules { Options, has_opening_stress }
import ./scores { Scorer }
import ./slots { Slots }
import ./track { Track }

// Almost every run is shorter than this, and is simply walked.
const short_run = 12

// `earlier` and `later` are the slots that end the two sides.
internal data Chain { earlier: u32 = 0, later: u32 = 0, syllables: u32 = 0, total: Size = 0 }

// Chains are in the order of these numbers.
internal fn Chain.order(self) -> u64 { (u64(@later) << 32) | u64(@earlier) }

// Of two distant rhymes with the same score, the nearer is better.
internal fn Chain.is_better_than(self, other: Chain) -> Bool {
  @syllables > 0 and (@total, @earlier) > (other.total, other.earlier)
}

// Everything that chains are made from.
internal data Stage { slots: read Slots, track: read Track, scorer: read Scorer, options: Options }

// The last long run that was followed on one diagonal. Its chain has the later side's beats
// `start..end`.
data Run { start: u32 = 0, end: u32 = 0, total: Size = 0 }

// Picks up each long run from the last on its diagonal. Otherwise a long line of matches would take
// cubic time. After one long run, the next is expected to be long too.
internal type Follower { runs: List<Run>, was_long: Bool }

internal fn Follower.new() -> Follower { Follower { runs: [], was_long: false } }

// Returns the chain that ends with these slots, which has no syllables if it isn't a rhyme. Neither
// word may be sung weakly.
internal inline fn Follower.follow(edit self, earlier: Size, later: Size, stage: Stage) -> Chain {
  (other, last) = (stage.track.last_beats[earlier], stage.track.last_beats[later])
  @follow_from(u32(earlier), u32(later), other, last, stage)
}

// Does the same, given the two words' last beats.
internal inline fn Follower.follow_beats(edit self, other: u32, last: u32, stage: Stage) -> Chain {
  @follow_from(stage.track.owners[other], stage.track.owners[last], other, last, stage)
}

inline fn Follower.follow_from(
  edit self,
  earlier: u32,
  later: u32,
  other: Size,
  last: Size,
  stage: Stage,
) -> Chain {
  gap = last - other
  longest = if @was_long { 0 } else { min(gap, short_run) }
  var start = last + 1, total = 0
  while last + 1 - start < longest {
    score = stage.score(start - 1, gap)
    if score < stage.options.min_pair_score { break }
    total += score
    start -= 1
  }

  if @was_long or last + 1 - start == short_run {
    (start, total) = @follow_long_run(last, gap, stage)
  }

  ends_both_lines = stage.slots.ends_line[earlier] & stage.slots.ends_line[later]
  while start <= last and not stage.can_open(start, gap, ends_both_lines & (start == last)) {
    total -= stage.score(start, gap)
    start += 1
  }

  is_rhyme = Int(total >= stage.options.min_total_score)
  Chain { earlier, later, syllables: u32((last + 1 - start) * is_rhyme), total: total * is_rhyme }
}

// Scores a beat against the one that's `gap` before it, in the order that the vectors do.
inline fn Stage.score(self, beat: Int, gap: Int) -> Int {
  @scorer.score(@track.beats[beat], @track.beats[beat - gap])
}

// A word doesn't rhyme with itself, but may carry a chain on: "hold me", "told me".
inline fn Stage.can_open(self, beat: Int, gap: Int, ends_both_lines: Bool) -> Bool {
  has_opening_stress(@track.beats[beat - gap], @track.beats[beat], ends_both_lines)
    and @slots.entries[@track.owners[beat - gap]] != @slots.entries[@track.owners[beat]]
}

// Returns the first beat that can open the run's chain, or else its last, and the total from there.
fn Follower.follow_long_run(edit self, last: Size, gap: Size, stage: Stage) -> (Int, Int) {
  @runs.grow_to(gap + 1, Run {})
  known = if @runs[gap].end <= last { @runs[gap] } else { Run {} }
  earliest = last + 1 - gap
  var start = last + 1, total = 0
  while start > max(earliest, known.end) {
    score = stage.score(start - 1, gap)
    if score < stage.options.min_pair_score { break }
    total += score
    start -= 1
  }

  @was_long = start == known.end or last - start >= short_run
  if start == known.end { (start, total) = (known.start, total + known.total) }
  while start < last and (start < earliest or not stage.can_open(start, gap, false)) {
    total -= stage.score(start, gap)
    start += 1
  }

  @runs[gap] = Run { start: u32(start), end: u32(last + 1), total }
  (start, total)
}

// Returns the slot that a side of a chain starts in, given the one that it ends with.
internal fn Stage.first_slot(self, chain: Chain, last_slot: u32) -> u32 {
  @track.owners[@track.last_beats[last_slot] + 1 - chain.syllables]
}

internal fn Stage.ends_both_lines(self, chain: Chain) -> Bool {
  @slots.ends_line[chain.earlier] & @slots.ends_line[chain.later]
}
