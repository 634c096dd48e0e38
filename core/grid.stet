// Scores every pair of a lyric's syllables, 64 pairs at a time.
//
// A score is the sum of two parts, and each part depends on little of a syllable: one on its vowel
// and stress, and the other on its ending. A lyric has few different values of either. So for each
// value, a row is made once with its points against every syllable, and one syllable's scores
// against all the others are just the sum of two rows. That needs no table lookups in the vector
// loop, so it works for any number of sounds.

import masks
import ./dictionary { Dictionary }
import ./syllables { Syllable, ending_of, stress_of }

// Syllables are scored in blocks of this many, and each block's result is the bits of one u64.
internal const block_size = 64

internal type Points = u8 where it <= 100

internal type Grid { nuclei: Rows, endings: Rows }

// `row_of` has an item for each syllable. Rows are padded with zeros to a whole number of blocks.
type Rows { row_of: List<Size>, rows: List<List<Points>> }

internal fn Grid.new(syllables: [Syllable], dictionary: Dictionary) -> Grid {
  Grid {
    nuclei: Rows.new(
      syllables,
      syllable => Int(dictionary.scorer.inventory.vowel_of(syllable)) * 3 + stress_of(syllable),
      (a, b) => Points(dictionary.scorer.nucleus_points(a, b)),
    ),
    endings: Rows.new(
      syllables,
      ending_of,
      (a, b) => Points(dictionary.scorer.ending_points(ending_of(a), ending_of(b))),
    ),
  }
}

internal fn Grid.score(self, earlier: Size, later: Size) -> Points {
  @nuclei.row(later)[earlier] + @endings.row(later)[earlier]
}

// Scores one syllable against the first `blocks.size` blocks of syllables, and sets a bit for each
// that reaches `minimum`.
internal fn Grid.mark_matches(self, syllable: Size, minimum: Points, edit blocks: [u64]) {
  claim every block in 0..blocks.size {
    every k in 0..block_size {
      has_bit(blocks[block], k) == (@score(block * block_size + k, syllable) >= minimum)
    }
  }

  size = blocks.size * block_size
  mark_sums(@nuclei.row(syllable)[..size], @endings.row(syllable)[..size], minimum, edit blocks)
}

simd fn mark_sums(a: [Points], b: [Points], minimum: Points, edit blocks: [u64]) {
  require a.size == blocks.size * block_size, b.size == a.size
  claim every block in 0..blocks.size { is_marked(blocks[block], block, a, b, minimum) }

  for block in 0..blocks.size {
    at = block * block_size
    blocks[block] = masks.bitmask_x64(k => a[at + k] + b[at + k] >= minimum)
  }
}

spec fn has_bit(bits: u64, k: Int) -> Bool { 0 <= k < 64 and ((bits >> k) & 1) == 1 }

spec fn is_marked(bits: u64, block: Int, a: [Points], b: [Points], minimum: Points) -> Bool {
  every k in 0..block_size {
    at = block * block_size + k
    0 <= at < min(a.size, b.size) and has_bit(bits, k) == (Int(a[at]) + Int(b[at]) >= minimum)
  }
}

// Syllables that have the same `kind` share a row. `points` has to be symmetric.
fn Rows.new(
  syllables: [Syllable],
  kind: fn(Syllable) -> Int,
  points: fn(Syllable, Syllable) -> Points,
) -> Rows {
  var numbers = Map<Int, Size>(), examples = List<Syllable>(), row_of = List<Size>()
  for syllable in syllables {
    row = numbers.get_or_insert(kind(syllable), examples.size)
    if row == examples.size { examples.push(syllable) }
    row_of.push(row)
  }

  var table = List.filled(examples.size, List<Points>.filled(examples.size, 0))
  for i, a in examples {
    for j, b in examples[..i + 1] {
      pair = points(a, b)
      table[i][j] = pair
      table[j][i] = pair
    }
  }

  rows = table.map(against => spread(against, row_of))
  Rows { row_of, rows }
}

fn spread(against: [Points], row_of: [Size]) -> List<Points> {
  var row = List<Points>.filled(row_of.size.round_up(block_size), 0)
  for at, other in row_of { row[at] = against[other] }
  row
}

fn Rows.row(self, syllable: Size) -> [Points] { @rows[@row_of[syllable]] }
