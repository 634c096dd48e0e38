// Scores every pair of a lyric's syllables, 64 pairs at a time, to find the long diagonal runs.
//
// Each beat is a column, and each different syllable is a row, which has a bit for every column
// that it matches. A chain is a diagonal run, so the beats that end a run of four are where four
// rows, each shifted by one more, all have a bit set. The grid is made a tile of columns at a time,
// so that it stays in the cache.
//
// A rare ending is scored as the best that it could be. So this never misses a run, but the caller
// has to follow each one that it's given.

import masks
import ./rules { Options }
import ./scores { Row, Scorer }
import ./syllables { silence }
import ./tails { Classes, Kind, block_size, mark_sums, spread }
import ./track { Track, lead_in }

// Runs of four are rare enough that looking further back would cost more than it saves.
const run_size = lead_in + 1

// A tile has 8 blocks of columns. Each block starts with the last three columns of the one before,
// so that no run has to be carried between them.
const tile_blocks = 8
const block_step = block_size - lead_in

// How many words are tried against a tile before their runs are handed over.
const batch_size = 512

type TileRow = [u64; tile_blocks]

// A word that could end a long chain. `rows` are those of its last beats, latest first, and the
// words that aren't nearby are in the columns below `far_end`.
data End { rows: [u16; run_size], far_end: u32, slot: u32 }

// Row 0 matches everything, and stands in for the beats that a shorter run doesn't need. The others
// are numbered from the end of the track, so a block only needs as many as `rows_needed` says.
internal type Grid {
  columns: Classes,
  closers: List<u64>,
  kinds: List<Kind>,
  rows_needed: List<u16>,
  ends: List<End>,
}

internal simd fn Grid.new(track: Track, options: Options) -> Grid {
  columns = Classes.new(track.beats)
  block_count = track.beats.size.ceil_div(block_step)
  var kinds = List.filled(min(track.beats.size, 64 * 64) + 2, Kind { nucleus: 0, ending: 0 })
  var row_of = List.filled(track.beats.size, u16(0)), rows_needed = List.filled(block_count, u16(0))
  var numbers = [u16(0); 64 * 64], count: u16 = 1
  for block in reverse 0..block_count {
    for beat in block * block_step..min((block + 1) * block_step, track.beats.size) {
      kind = columns.kind(beat)
      edit number = numbers[Int(kind.ending) * 64 + kind.nucleus]
      is_new = u16(number == 0)
      number += count * is_new
      row_of[beat] = number
      kinds[count] = kind
      count += is_new
    }

    rows_needed[block] = count
  }

  kinds.truncate(count)
  Grid {
    columns,
    closers: closers_of(track, block_count),
    kinds,
    rows_needed,
    ends: ends_of(track, row_of, options),
  }
}

// Has a bit for each column where a rhyme may end.
inline fn closers_of(track: Track, block_count: Size) -> List<u64> {
  var is_closer = List.filled(track.beats.size + block_size, false)
  for slot, beat in track.last_beats { is_closer[beat] = track.tails.can_close(slot) }
  List.filled_by(block_count, block => {
    flags = is_closer[block * block_step..block * block_step + block_size]
    masks.bitmask_x64(k => flags[k])
  })
}

inline fn ends_of(track: Track, row_of: [u16], options: Options) -> List<End> {
  first = min(options.word_reach + 1, track.last_beats.size)
  var ends =
    List.filled(track.last_beats.size - first, End { rows: [0; run_size], far_end: 0, slot: 0 })
  var count: Size = 0
  is_needed: [u16; run_size] = [
    1,
    u16(options.long_chain > 1),
    u16(options.long_chain > 2),
    u16(options.long_chain > 3),
  ]
  for slot in first..track.last_beats.size {
    beat = Int(track.last_beats[slot])
    (beats, own_rows) = (track.beats[beat - lead_in..beat + 1], row_of[beat - lead_in..beat + 1])
    var rows = [u16(0); run_size], silences: u16 = 0
    for back in 0..run_size {
      rows[back] = own_rows[lead_in - back] * is_needed[back]
      silences |= u16(beats[lead_in - back] == silence) & is_needed[back]
    }

    ends[count] = End { rows, far_end: track.last_beats[slot - first] + 1, slot: u32(slot) }
    count += Int(track.tails.can_close(slot) & (silences == 0))
  }

  ends.truncate(count)
  ends
}

// A beat, and a later slot that isn't nearby, which may end a long chain together.
internal data RunEnd { beat: u32, slot: u32 }

// Calls `visit` with the runs that end in each tile, some at a time.
internal fn Grid.find_runs(self, scorer: Scorer, minimum: i8, visit: fn([RunEnd])) {
  var rows = List.filled(@kinds.size, [u64.max_value(); tile_blocks])
  var found = List<RunEnd>(), first: Size = 0
  for tile in 0..@closers.size by tile_blocks {
    while first < @ends.size and @ends[first].far_end <= tile * block_step { first += 1 }
    if first == @ends.size { return }

    @score_tile(tile, scorer, minimum, edit rows)
    for ends in @ends[first..].chunks(batch_size) {
      found.clear()
      @follow_diagonals(tile, rows, ends, edit found)
      visit(found)
    }
  }
}

// `tile` is the number of its first block.
simd fn Grid.score_tile(self, tile: Size, scorer: Scorer, minimum: i8, edit rows: [TileRow]) {
  var nuclei: [Row; 64] = [[0; 64]; 64], endings: [Row; 64] = [[0; 64]; 64]
  for lane in 0..min(tile_blocks, @closers.size - tile) {
    start = (tile + lane) * block_step
    for class in 0..64 {
      nuclei[class] = spread(scorer.nuclei[class], @columns.nuclei, start)
      endings[class] = spread(scorer.endings[class], @columns.endings, start)
    }

    count = Int(@rows_needed[tile + lane])
    edit needed = rows[1..count]
    for at, kind in @kinds[1..count] {
      needed[at][lane] = mark_sums(nuclei[kind.nucleus], endings[kind.ending], minimum)
    }
  }
}

simd fn Grid.follow_diagonals(
  self,
  tile: Size,
  rows: [TileRow],
  ends: [End],
  edit found: List<RunEnd>,
) {
  require ends.size <= batch_size

  var closers = [u64(0); tile_blocks], starts = [0; tile_blocks]
  for lane in 0..min(tile_blocks, @closers.size - tile) { closers[lane] = @closers[tile + lane] }
  for lane in 0..tile_blocks { starts[lane] = (tile + lane) * block_step }

  // The first pass only lists the words that have a run, which takes no branches.
  var hits = [u16(0); batch_size], count = 0
  for at, end in ends {
    runs = runs_of(end, rows, closers, starts)
    hits[count] = u16(at)
    count += Int(lanes_with_bits(runs) != 0)
  }

  for hit in hits[..count] {
    runs = runs_of(ends[hit], rows, closers, starts)
    var lanes = u64(lanes_with_bits(runs))
    while lanes != 0 {
      lane = masks.first_set_bit(lanes)
      var bits = runs[lane]
      while bits != 0 {
        found.push(RunEnd {
          beat: u32(starts[lane] + masks.first_set_bit(bits)),
          slot: ends[hit].slot,
        })

        bits = masks.clear_first_set_bit(bits)
      }

      lanes = masks.clear_first_set_bit(lanes)
    }
  }
}

inline fn runs_of(
  end: End,
  rows: [TileRow],
  closers: TileRow,
  starts: [Int; tile_blocks],
) -> TileRow {
  (a, b, c, d) = (rows[end.rows[0]], rows[end.rows[1]], rows[end.rows[2]], rows[end.rows[3]])
  var runs = [u64(0); tile_blocks]
  for k in 0..tile_blocks {
    far = Int(end.far_end) -% starts[k]
    allowed = if far > 63 { closers[k] } else { closers[k] & ~(u64.max_value() <<% max(far, 0)) }
    runs[k] = a[k] & (b[k] <<% 1) & (c[k] <<% 2) & (d[k] <<% 3) & allowed
  }

  runs
}

inline fn lanes_with_bits(row: TileRow) -> u8 {
  var lanes: u8 = 0
  for k in 0..tile_blocks {
    lanes |= if row[k] != 0 { u8(1) << k } else { 0 }
  }

  lanes
}
