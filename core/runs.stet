// Follows one diagonal back from the ends of two words, to find their chain.

import ./rules { Options, has_opening_stress }
import ./scores { Scorer }
import ./slots { Slots }
import ./tails { Minimums, may_rhyme_alone, may_rhyme_longer }
import ./track { Track, no_owner }

// Almost every run is shorter than this, and is simply walked.
const short_run = 12

// `earlier` and `later` are the slots that end the two sides.
internal data Chain { earlier: u32 = 0, later: u32 = 0, syllables: u32 = 0, total: Size = 0 }

// Chains are in the order of these numbers.
internal fn Chain.order(self) -> u64 { (u64(@later) << 32) | u64(@earlier) }

// Of two distant rhymes with the same score, the nearer is better.
internal fn Chain.is_better_than(self, other: Chain) -> Bool {
  @syllables > 0 and (@total, @earlier) > (other.total, other.earlier)
}

// Everything that chains are made from.
internal data Stage { slots: read Slots, track: read Track, scorer: read Scorer, options: Options }

// The exact score of a beat against the one that's `gap` before it.
internal spec fn Stage.points(self, beat: Int, gap: Int) -> Int {
  if not (0 <= beat < @track.beats.size and 0 <= beat - gap < @track.beats.size) { return -100 }
  @scorer.stated_score(@track.beats[beat], @track.beats[beat - gap])
}

// Every pair of this part of a diagonal reaches the minimum.
spec fn Stage.is_run(self, start: Int, end: Int, gap: Int) -> Bool {
  every beat in start..end { @points(beat, gap) >= @options.min_pair_score }
}

spec fn Stage.total(self, start: Int, end: Int, gap: Int) -> Int {
  range_list(start, end).sum(beat => @points(beat, gap))
}

// README.md's rule for a rhyme of `size` syllables that ends on these beats, but for what it says
// of distance, of weak words and of a word against itself.
spec fn Stage.is_rhyme_at(self, other: Int, last: Int, size: Int, ends_both_lines: Bool) -> Bool {
  (start, gap) = (last + 1 - size, last - other)
  1 <= size <= gap
    and 0 <= start - gap
    and last < @track.beats.size
    and @is_run(start, last + 1, gap)
    and @total(start, last + 1, gap) >= @options.min_total_score
    and has_opening_stress(
      @track.beats[start - gap],
      @track.beats[start],
      ends_both_lines and size == 1,
    )
}

// The same for two slots, neither of which is sung weakly.
internal spec fn Stage.is_rhyme(self, earlier: Int, later: Int, size: Int) -> Bool {
  earlier < later
    and @can_close(earlier)
    and @can_close(later)
    and @is_rhyme_at(
      @track.last_beats[earlier],
      @track.last_beats[later],
      size,
      @slots.ends_line[earlier] and @slots.ends_line[later],
    )
}

spec fn Stage.can_close(self, slot: Int) -> Bool {
  0 <= slot < min(@track.last_beats.size, @slots.ends_line.size)
    and @track.owners[@track.last_beats[slot]] != no_owner
}

// The exact score of two slots' last syllables.
internal spec fn Stage.last_points(self, earlier: Int, later: Int) -> Int {
  last = @track.last_beats.get(later) else 0
  @points(last, last - (@track.last_beats.get(earlier) else 0))
}

// The two slots' tails pass the vectors' test for a rhyme of this size.
internal spec fn Stage.has_hope(
  self,
  earlier: Int,
  later: Int,
  size: Int,
  ends_line: Bool,
  minimums: Minimums,
) -> Bool {
  (own, other) = (@track.tails.tail_at(later), @track.tails.tail_at(earlier))
  if size == 1 {
    may_rhyme_alone(own, other, ends_line, minimums, @scorer)
  } else {
    may_rhyme_longer(own, other, minimums, @scorer)
  }
}

internal proof fn rhymes_have_hope(stage: Stage, later: Int, ends_line: Bool, minimums: Minimums) {
  require 0 <= later < stage.slots.ends_line.size
    and (ends_line or not stage.slots.ends_line[later])
  require minimums.pair == stage.options.min_pair_score
  require minimums.alone <= max(minimums.last, stage.options.min_total_score)
  claim every earlier in 0..later {
    every size: Int {
      if stage.is_rhyme(earlier, later, size)
          and stage.last_points(earlier, later) >= minimums.last {
        stage.has_hope(earlier, later, size, ends_line, minimums)
      }
    }
  }
}

// The last long run that was followed on one diagonal. Its chain has the later side's beats
// `start..end`.
data Run { start: u32 = 0, end: u32 = 0, total: Size = 0 }

// Picks up each long run from the last on its diagonal. Otherwise a long line of matches would take
// cubic time. After one long run, the next is expected to be long too.
internal type Follower { runs: List<Run>, was_long: Bool }

// Every run that it remembers is a run of this stage, with the right total.
internal spec fn Follower.is_for(self, stage: Stage) -> Bool {
  every gap, run in @runs { stage.is_run_of(run.start, run.end, gap, run.total) }
}

spec fn Stage.is_run_of(self, start: Int, end: Int, gap: Int, total: Int) -> Bool {
  start <= end and @is_run(start, end, gap) and total == @total(start, end, gap)
}

internal fn Follower.new() -> Follower { Follower { runs: [], was_long: false } }

// Returns the chain that ends with these slots, which has no syllables if it isn't a rhyme. Neither
// word may be sung weakly.
internal inline fn Follower.follow(edit self, earlier: Size, later: Size, stage: Stage) -> Chain {
  proved require @is_for(stage)
  claim @is_for(stage)

  (other, last) = (stage.track.last_beats[earlier], stage.track.last_beats[later])
  @follow_from(u32(earlier), u32(later), other, last, stage)
}

// Does the same, given the two words' last beats.
internal inline fn Follower.follow_beats(edit self, other: u32, last: u32, stage: Stage) -> Chain {
  proved require @is_for(stage)
  claim @is_for(stage)

  @follow_from(stage.track.owners[other], stage.track.owners[last], other, last, stage)
}

inline fn Follower.follow_from(
  edit self,
  earlier: u32,
  later: u32,
  other: Size,
  last: Size,
  stage: Stage,
) -> Chain {
  proved require @is_for(stage)
  claim @is_for(stage)

  // A chain is a rhyme, and its total is the sum of its pairs' exact scores.
  claim if result.syllables > 0 {
    stage.is_rhyme_at(
      other,
      last,
      result.syllables,
      stage.slots.ends_line[earlier] and stage.slots.ends_line[later],
    ) and result.total == stage.total(last + 1 - result.syllables, last + 1, last - other)
  }

  gap = last - other
  longest = if @was_long { 0 } else { min(gap, short_run) }
  var start = last + 1, total = 0
  while last + 1 - start < longest {
    invariant stage.is_run_of(start, last + 1, gap, total) and last + 1 - start <= max(0, longest)

    score = stage.score(start - 1, gap)
    if score < stage.options.min_pair_score { break }
    total += score
    start -= 1
  }

  if @was_long or last + 1 - start == short_run {
    (start, total) = @follow_long_run(last, gap, stage)
  }

  ends_both_lines = stage.slots.ends_line[earlier] & stage.slots.ends_line[later]
  while start <= last and not stage.can_open(start, gap, ends_both_lines & (start == last)) {
    invariant stage.is_run_of(start, last + 1, gap, total) and last + 1 - start <= max(0, gap)

    total -= stage.score(start, gap)
    start += 1
  }

  is_rhyme = Int(total >= stage.options.min_total_score)
  Chain { earlier, later, syllables: u32((last + 1 - start) * is_rhyme), total: total * is_rhyme }
}

// Scores a beat against the one that's `gap` before it, in the order that the vectors do.
inline fn Stage.score(self, beat: Int, gap: Int) -> Int {
  claim result == @points(beat, gap)

  @scorer.score(@track.beats[beat], @track.beats[beat - gap])
}

// A word doesn't rhyme with itself, but may carry a chain on: "hold me", "told me".
inline fn Stage.can_open(self, beat: Int, gap: Int, ends_both_lines: Bool) -> Bool {
  has_opening_stress(@track.beats[beat - gap], @track.beats[beat], ends_both_lines)
    and @slots.entries[@track.owners[beat - gap]] != @slots.entries[@track.owners[beat]]
}

// Returns the first beat that can open the run's chain, or else its last, and the total from there.
fn Follower.follow_long_run(edit self, last: Size, gap: Size, stage: Stage) -> (Int, Int) {
  proved require @is_for(stage)
  claim @is_for(stage)
    and stage.is_run_of(result.0, last + 1, gap, result.1)
    and last + 1 - result.0 <= gap

  @runs.grow_to(gap + 1, Run {})
  known = if @runs[gap].end <= last { @runs[gap] } else { Run {} }
  earliest = last + 1 - gap
  var start = last + 1, total = 0
  while start > max(earliest, known.end) {
    invariant stage.is_run_of(start, last + 1, gap, total) and start >= earliest

    score = stage.score(start - 1, gap)
    if score < stage.options.min_pair_score { break }
    total += score
    start -= 1
  }

  @was_long = start == known.end or last - start >= short_run
  if start == known.end { (start, total) = (known.start, total + known.total) }
  while start < last and (start < earliest or not stage.can_open(start, gap, false)) {
    invariant stage.is_run_of(start, last + 1, gap, total)

    total -= stage.score(start, gap)
    start += 1
  }

  @runs[gap] = Run { start: u32(start), end: u32(last + 1), total }
  (start, total)
}

// Returns the slot that a side of a chain starts in, given the one that it ends with.
internal fn Stage.first_slot(self, chain: Chain, last_slot: u32) -> u32 {
  @track.owners[@track.last_beats[last_slot] + 1 - chain.syllables]
}

internal fn Stage.ends_both_lines(self, chain: Chain) -> Bool {
  @slots.ends_line[chain.earlier] & @slots.ends_line[chain.later]
}
