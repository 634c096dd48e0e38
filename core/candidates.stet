// Narrows down which earlier beats a beat could rhyme with, 64 beats at a time.
//
// A chain is a diagonal run in the grid of scores. With each row of the grid kept as bits, the
// beats that end a run of four are where four rows, each shifted by one more, all have a bit set.
// This only has to be generous, since `rules.hearing` decides on whatever it lets through.

import masks
import ./grid { Grid, Points, block_size }
import ./rules { Options }
import ./scores { perfect }
import ./track { Beat, Track }

// Runs of four are rare enough that looking further back would cost more than it saves.
const max_rows = 4

// Each list has a bit for every beat.
internal type Sieve {
  closers: List<u64>,
  line_ends: List<u64>,
  // The matches of the last few beats. A beat's row is its index modulo their number.
  rows: List<List<u64>>,
  perfect_matches: List<u64>,
  found: List<u64>,
}

internal fn Sieve.new(track: Track, options: Options) -> Sieve {
  empty = List.filled(track.beats.size.ceil_div(block_size), u64(0))
  Sieve {
    closers: bits_where(track.beats, beat => beat.can_close),
    line_ends: bits_where(track.beats, beat => beat.ends_line),
    rows: List.filled(min(options.long_chain, max_rows), empty),
    perfect_matches: empty,
    found: empty,
  }
}

// Scores the beat `later` against all those before it, and replaces `candidates` with the ones that
// could end a rhyme with it, in order. It has to be called for each beat in turn.
internal fn Sieve.sift(
  edit self,
  later: Size,
  track: Track,
  grid: Grid,
  options: Options,
  edit candidates: List<Size>,
) {
  candidates.clear()
  size = later.ceil_div(block_size)
  row = later % @rows.size
  grid.mark_matches(later, Points(options.min_pair_score), edit @rows[row][..size])
  if not track.beats[later].can_close { return }

  place = track.places[later]
  matches = @rows[row][..size]
  edit found = @found[..size]
  found.fill(0)
  if later - place.stretch_start + 1 >= options.long_chain {
    add_common(edit found, matches, @closers, 0)
    for back in 1..@rows.size {
      keep_runs(edit found, @rows[(later - back) % @rows.size], back)
    }
  }

  before = track.places[..later]
  near_words = before.partition_point(p => place.words_before - p.words_before > options.word_reach)
  add_common(edit found, matches, @closers, near_words)
  if track.beats[later].ends_line {
    near_lines =
      before.partition_point(p => place.lines_before - p.lines_before > options.line_reach)
    add_common(edit found, matches, @line_ends, near_lines)
    grid.mark_matches(later, perfect, edit @perfect_matches[..size])
    add_common(edit found, @perfect_matches, @line_ends, 0)
  }

  list_bits(found, later, edit candidates)
}

fn bits_where(beats: [Beat], is_set: fn(Beat) -> Bool) -> List<u64> {
  var blocks = List.filled(beats.size.ceil_div(block_size), u64(0))
  for at, beat in beats {
    if is_set(beat) { blocks[at / block_size] |= u64(1) << (at % block_size) }
  }

  blocks
}

// Sets the bits that both `a` and `b` have, starting with the block that holds bit `from_bit`.
simd fn add_common(edit found: [u64], a: [u64], b: [u64], from_bit: Size) {
  require a.size >= found.size, b.size >= found.size

  for block in from_bit / block_size..found.size { found[block] |= a[block] & b[block] }
}

// Clears each bit whose diagonal didn't match `back` beats ago, when the matches were `row`.
simd fn keep_runs(edit found: [u64], row: [u64], back: Int) {
  require row.size >= found.size, 1 <= back < block_size

  if found.is_empty() { return }
  found[0] &= row[0] <<% back
  for block in 1..found.size {
    found[block] &= (row[block] <<% back) | (row[block - 1] >> (block_size - back))
  }
}

fn list_bits(blocks: [u64], below: Size, edit positions: List<Size>) {
  for index, block in blocks {
    var bits = block
    while bits != 0 {
      position = index * block_size + masks.first_set_bit(bits)
      if position >= below { return }
      positions.push(position)
      bits = masks.clear_first_set_bit(bits)
    }
  }
}
