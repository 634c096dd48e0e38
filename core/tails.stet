// Scores the last two syllables of a word against those of 64 others at once, to find the few that
// it may rhyme with. A rare sound is scored generously, so each of those still has to be followed.

import masks
import ./kinds {
  EndingClass, Kind, PackedKind, ending_class, ending_class_count, kind_of, packed, unpacked,
}
import ./rules { Options }
import ./scores { EndingRow, NucleusRow, Points, Scorer }
import ./syllables {
  Nucleus, Syllable, is_stressed_nucleus, nucleus_count, nucleus_of, silence, stated_stress,
}

// Syllables are scored in blocks of this many, and each block's result is the bits of one u64.
internal const block_size = 64

// The kinds of some syllables, with a block of silence before them and another after. No nucleus
// is above `highest`, so a language with few vowels doesn't pay for the room that others need.
internal type Kinds {
  nuclei: List<Nucleus>,
  endings: List<EndingClass>,
  internal readonly highest: Nucleus,
} where nuclei.size == endings.size
  claim every nucleus in @nuclei { nucleus <= @highest }

// Returns the kind at any position, which is silence's outside the lists.
internal spec fn Kinds.kind_at(self, at: Int) -> Kind {
  if not (0 <= block_size + at < @nuclei.size) { return kind_of(silence) }
  Kind { nucleus: @nuclei[block_size + at], ending: @endings[block_size + at] }
}

internal spec fn Kinds.size(self) -> Int { @nuclei.size - 2 * block_size }

internal spec fn Kinds.are_of(self, syllables: [Syllable]) -> Bool {
  @size() == syllables.size
    and every at, syllable in syllables { @kind_at(at) == kind_of(syllable) }
}

internal simd fn Kinds.new(syllables: [Syllable]) -> Kinds {
  claim result.are_of(syllables)

  var nuclei = List.filled(syllables.size + 2 * block_size, nucleus_of(silence))
  var endings = List.filled(syllables.size + 2 * block_size, ending_class(silence))
  var highest = nucleus_of(silence)
  for at, syllable in syllables {
    nuclei[block_size + at] = nucleus_of(syllable)
    endings[block_size + at] = ending_class(syllable)
    highest = max(highest, nucleus_of(syllable))
  }

  Kinds { nuclei, endings, highest }
}

fn Kinds.select(self, indexes: [u32]) -> Kinds {
  claim every at, index in indexes { result.kind_at(at) == @kind_at(index) }

  var nuclei = List.filled(indexes.size + 2 * block_size, nucleus_of(silence))
  var endings = List.filled(indexes.size + 2 * block_size, ending_class(silence))
  for at, index in indexes {
    nuclei[block_size + at] = @kind(index).nucleus
    endings[block_size + at] = @kind(index).ending
  }

  Kinds { nuclei, endings, highest: max(@highest, nucleus_of(silence)) }
}

internal fn Kinds.kind(self, at: Size) -> Kind {
  Kind { nucleus: @nuclei[block_size + at], ending: @endings[block_size + at] }
}

inline fn Kinds.set(edit self, at: Size, kind: Kind) {
  claim @size() == (old self).size()
  claim every other: Int {
    @kind_at(other) == if other == at { kind } else { (old self).kind_at(other) }
  }

  @nuclei[block_size + at] = kind.nucleus
  @endings[block_size + at] = kind.ending
  @highest = max(@highest, kind.nucleus)
}

internal inline fn Kinds.packed(self) -> List<PackedKind> {
  claim result.size == @size()
  claim every at, kind in result {
    unpacked(kind) == @kind_at(at) and unpacked(kind).nucleus <= @highest
  }

  (nuclei, endings) = (@nuclei[block_size..], @endings[block_size..])
  List.filled_by(nuclei.size - block_size, at => packed(nuclei[at], endings[at]))
}

// Returns the nuclei and the endings of the block that begins at `start`.
internal inline fn Kinds.block(self, start: Int) -> (NucleusBlock, EndingBlock) {
  claim every k in 0..block_size {
    result.0[k] == @kind_at(start + k).nucleus and result.1[k] == @kind_at(start + k).ending
  }

  claim every k in 0..block_size { result.0[k] <= @highest }

  at = block_size + start
  (nuclei, endings) = (@nuclei[at..at + block_size], @endings[at..at + block_size])
  var a: NucleusBlock = [0; block_size], b: EndingBlock = [0; block_size]
  for k in 0..block_size { a[k] = nuclei[k] }
  for k in 0..block_size { b[k] = endings[k] }
  (a, b)
}

internal type NucleusBlock = [Nucleus; block_size]
internal type EndingBlock = [EndingClass; block_size]

// One syllable's points against each of a block of others.
internal type BlockPoints = [Points; block_size]

// A vector looks up a whole block at once, in a row as long as an ending's.
internal inline fn spread(row: EndingRow, endings: EndingBlock) -> BlockPoints {
  claim every k in 0..block_size { result[k] == row[endings[k]] }

  var points: BlockPoints = [0; block_size]
  for k in 0..block_size { points[k] = row[endings[k]] }
  points
}

// A nucleus's row is four times that long, so it's looked up a quarter at a time.
const quarter_size = ending_class_count

// Only the quarters up to `highest` are read, and English needs just the first.
internal inline fn spread_nuclei(
  row: NucleusRow,
  nuclei: NucleusBlock,
  highest: Nucleus,
) -> BlockPoints {
  proved require every k in 0..block_size { nuclei[k] <= highest }
  claim every k in 0..block_size { result[k] == row[nuclei[k]] }

  var points = spread_quarter(row, 0, nuclei)
  for quarter in 1..highest / quarter_size + 1 {
    invariant every k in 0..block_size {
      if nuclei[k] / quarter_size < quarter { points[k] == row[nuclei[k]] }
    }

    more = spread_quarter(row, quarter, nuclei)
    for k in 0..block_size {
      points[k] = if nuclei[k] >= u8(quarter_size * quarter) { more[k] } else { points[k] }
    }
  }

  points
}

// Takes each nucleus to be in this quarter of the row.
inline fn spread_quarter(row: NucleusRow, quarter: Int, nuclei: NucleusBlock) -> BlockPoints {
  require 0 <= quarter < nucleus_count / quarter_size
  claim every k in 0..block_size {
    result[k] == row[quarter_size * quarter + nuclei[k] % quarter_size]
  }

  var part: EndingRow = [0; quarter_size], places: EndingBlock = [0; block_size]
  for k in 0..quarter_size { part[k] = row[quarter_size * quarter + k] }
  for k in 0..block_size { places[k] = nuclei[k] % quarter_size }
  spread(part, places)
}

// Scores a syllable against a block of these.
inline fn Kinds.scores(self, own: Kind, start: Int, scorer: Scorer) -> [i8; block_size] {
  claim every k in 0..block_size { result[k] == scorer.kind_score(own, @kind_at(start + k)) }

  (nuclei, endings) = @block(start)
  a = spread_nuclei(scorer.nuclei[own.nucleus], nuclei, @highest)
  b = spread(scorer.endings[own.ending], endings)
  var sums = [i8(0); block_size]
  for k in 0..block_size { sums[k] = a[k] +% b[k] }
  sums
}

// `last` is silence for a word that can't end a rhyme, and `before` if nothing leads into its last.
internal data Tail { last: Kind, before: Kind }

internal data Tails { last: Kinds, before: Kinds } where last.nuclei.size == before.nuclei.size

internal spec fn Tails.tail_at(self, word: Int) -> Tail {
  Tail { last: @last.kind_at(word), before: @before.kind_at(word) }
}

internal inline fn Tails.tail(self, word: Size) -> Tail {
  Tail { last: @last.kind(word), before: @before.kind(word) }
}

internal inline fn Tails.set(edit self, word: Size, tail: Tail) {
  @last.set(word, tail.last)
  @before.set(word, tail.before)
}

// Returns the tails of just these words.
internal fn Tails.select(self, words: [u32]) -> Tails {
  claim every at, word in words { result.tail_at(at) == @tail_at(word) }

  Tails { last: @last.select(words), before: @before.select(words) }
}

// What the last pair of syllables has to score, if a rhyme has more than that pair and if it
// hasn't.
internal data Minimums { pair: i8, last: i8, alone: i8 }

internal fn Minimums.new(options: Options, last: Int) -> Minimums {
  // No pair scores 101.
  alone = max(last, min(options.min_total_score, 101))
  Minimums { pair: i8(options.min_pair_score), last: i8(last), alone: i8(alone) }
}

// A bit for each word that may rhyme by its last syllable alone, or by more than that.
internal data Hopes { alone: u64, longer: u64 }

// Two words may rhyme by their last syllables alone, going by the vectors' scores.
internal spec fn may_rhyme_alone(
  own: Tail,
  other: Tail,
  ends_line: Bool,
  minimums: Minimums,
  scorer: Scorer,
) -> Bool {
  stresses = Int(stated_stress(own.last.nucleus) != 0) + Int(stated_stress(other.last.nucleus) != 0)
  scorer.kind_score(own.last, other.last) >= minimums.alone
    and stresses >= if ends_line { 1 } else { 2 }
}

// They may rhyme by two syllables or more.
internal spec fn may_rhyme_longer(
  own: Tail,
  other: Tail,
  minimums: Minimums,
  scorer: Scorer,
) -> Bool {
  scorer.kind_score(own.last, other.last) >= minimums.last
    and scorer.kind_score(own.before, other.before) >= minimums.pair
}

// Compares a word with the 64 from `start` on.
internal inline fn Tails.hopes(
  self,
  own: Tail,
  start: Int,
  ends_line: Bool,
  minimums: Minimums,
  scorer: Scorer,
) -> Hopes {
  claim every k in 0..block_size {
    has_bit(result.alone, k)
      == may_rhyme_alone(own, @tail_at(start + k), ends_line, minimums, scorer)
  }

  claim every k in 0..block_size {
    has_bit(result.longer, k) == may_rhyme_longer(own, @tail_at(start + k), minimums, scorer)
  }

  last = @last.scores(own.last, start, scorer)
  before = @before.scores(own.before, start, scorer)
  others = @last.block(start).0

  // A rhyme starts on two stresses, or perhaps on one if it ends a line.
  own_stress = u64(0) -% u64(is_stressed_nucleus(own.last.nucleus))
  stresses = masks.bitmask_x64(k => is_stressed_nucleus(others[k]))
  may_open = (own_stress & stresses) | ((u64(0) -% u64(ends_line)) & (own_stress | stresses))
  Hopes {
    alone: masks.bitmask_x64(k => last[k] >= minimums.alone) & may_open,
    longer: masks.bitmask_x64(k => (last[k] >= minimums.last) & (before[k] >= minimums.pair)),
  }
}

// Returns the bits whose positions are below `count`, which may be any number.
internal inline fn bits_below(count: Int) -> u64 {
  claim every k in 0..64 { has_bit(result, k) == (k < count) }

  ((u64(1) << count.clamp(0, 63)) - 1) | (u64(0) -% u64(count > 63))
}
