// Scores every pair of a lyric's syllables, 64 pairs at a time, to find the long diagonal runs.
//
// Each beat is a column, and each different syllable is a row, which has a bit for every column
// that it matches. A chain is a diagonal run, so the beats that end a run of four are where four
// rows, each shifted by one more, all have a bit set. The grid is made a tile of columns at a time,
// so that it stays in the cache.
//
// A rare ending is scored as the best that it could be. So this never misses a run, but the caller
// has to follow each one that it's given.

import masks
import ./kinds {
  EndingClass, PackedKind, ending_class_count, ending_in, is_common, kind_of, nucleus_in,
  packed_limit, unpacked,
}
import ./rules { Options }
import ./scores { EndingRow, NucleusRow, Points, Scorer }
import ./syllables { Nucleus, Syllable, is_stressed, is_stressed_nucleus, nucleus_count, silence }
import ./tails { BlockPoints, EndingBlock, Kinds, NucleusBlock, block_size, spread, spread_nuclei }
import ./track { Track, lead_in, lead_out, no_owner }

// Runs of four are rare enough that looking further back would cost more than it saves.
const run_size = 4

// A tile has 8 blocks of columns. Each block starts with the last four columns of the one before,
// so that no run has to be carried between them.
const tile_blocks = 8
const block_step = block_size - lead_in

// How many words are tried against a tile before their runs are handed over.
const batch_size = 512

type Minimum = u8 where 1 <= it <= 100
type TileRow = [u64; tile_blocks]

// A beat that could end a long chain. `rows` are those of the run's beats, and the words that
// aren't nearby are in the columns below `far_end`.
data End { rows: [u16; run_size], beat: u32, far_end: u32 }

// `closers` has a bit for each column where a rhyme may end. The block is only compared with the
// beats after its start, whose rows are all below `rows_needed`.
data Block { closers: u64, stresses: u64, rows_needed: u16 }

// The syllables of one kind share a row. Row 0 matches everything, and stands in for the beats that
// a shorter run doesn't need. The others are numbered from the end of the track.
internal type Grid {
  columns: Kinds,
  blocks: List<Block>,
  kinds: List<PackedKind>,
  nuclei_used: List<Nucleus>,
  endings_used: List<EndingClass>,
  row_of: List<u16>,
  ends: List<End>,
  minimum: Minimum,
  wants_short_runs: Bool,
  // The track's, for claims.
  beats: ProofOnly<List<Syllable>>,
}
  claim @columns.are_of(@beats) and @row_of.size == @beats.size
  claim @blocks.size * block_step <= max(0, @beats.size - block_size)
  // Every row's nucleus and ending are scored against each block.
  claim every row in 1..@kinds.size {
    @nuclei_used.has(unpacked(@kinds[row]).nucleus)
      and @endings_used.has(unpacked(@kinds[row]).ending)
  }
  // A block fills in the rows of all the beats from its start on.
  claim every block in 0..@blocks.size {
    every beat in block * block_step..@blocks.size * block_step {
      1 <= @row_of[beat] < @blocks[block].rows_needed
    }
  }
  // A beat's row is for its own kind.
  claim every beat in 0..@blocks.size * block_step {
    @row_of[beat] < @kinds.size and unpacked(@kinds[@row_of[beat]]) == kind_of(@beats[beat])
  }

internal simd fn Grid.new(track: Track, options: Options) -> Grid {
  claim result.beats == track.beats and result.minimum == options.min_pair_score

  // The blocks reach every beat but the silence at the end.
  claim result.blocks.size * block_step >= track.beats.size - lead_out

  columns = Kinds.new(track.beats)
  beat_kinds = columns.packed()
  (blocks, kinds) = blocks_and_kinds(track, beat_kinds, packed_limit(columns.highest))
  row_of = rows_of(beat_kinds, kinds, packed_limit(columns.highest))
  (nuclei_used, endings_used) = sounds_in(kinds, columns.highest)
  ends = ends_in(blocks, track, row_of, options)
  Grid {
    columns,
    blocks,
    kinds,
    nuclei_used,
    endings_used,
    row_of,
    ends,
    minimum: Minimum(options.min_pair_score),
    wants_short_runs: options.long_chain < run_size,
    beats: proof_only(track.beats),
  }
}

// The kind is that of a row from 1 up to `end`.
spec fn has_row_below(end: Int, kind: PackedKind, kinds: [PackedKind]) -> Bool {
  any row in 1..min(end, kinds.size) { kinds[row] == kind }
}

// Returns the blocks, and each row's kind. A kind takes the next row when it's first seen, going
// from the last block to the first, so a block only needs the rows that there are by its turn.
inline fn blocks_and_kinds(
  track: Track,
  beat_kinds: [PackedKind],
  kind_limit: Size,
) -> (List<Block>, List<PackedKind>) {
  claim result.0.size == max(0, (track.beats.size - lead_out).ceil_div(block_step))
  claim every row in 1..result.1.size { result.1[row] < kind_limit }
  claim every at, block in result.0 {
    every beat in at * block_step..result.0.size * block_step {
      beat < beat_kinds.size and has_row_below(block.rows_needed, beat_kinds[beat], result.1)
    }
  }

  var blocks = List<Block>(), is_seen = List.filled(kind_limit, false), count: Size = 1
  blocks.reserve(track.beats.size / block_step)

  // Besides row 0, there has to be room for `add_kinds` to write one too many.
  var kinds = List.filled(min(beat_kinds.size, kind_limit) + 2, PackedKind(0))
  block_count = (track.beats.size - lead_out).ceil_div(block_step)
  for block in reverse 0..block_count {
    invariant blocks.size == max(0, block_count - block) and are_seen(is_seen, kinds, count)
    invariant every done in block..block_count {
      needed = blocks[block_count - 1 - done].rows_needed
      needed <= count and every beat in done * block_step..block_count * block_step {
        beat < beat_kinds.size and has_row_below(needed, beat_kinds[beat], kinds)
      }
    }

    add_kinds(
      edit kinds,
      edit count,
      edit is_seen,
      beat_kinds[block * block_step..(block + 1) * block_step],
    )
    blocks.push(Block.new(track, block * block_step, u16(count)))
  }

  blocks.reverse()
  kinds.truncate(count)
  (blocks, kinds)
}

// Each kind that has been seen has a row below `count`.
spec fn are_seen(is_seen: [Bool], kinds: [PackedKind], count: Int) -> Bool {
  1 <= count
    and (every row in 1..count { row < kinds.size and kinds[row] < is_seen.size })
    and every kind in 0..is_seen.size {
      not is_seen[kind] or any row in 1..count { row < kinds.size and kinds[row] == kind }
    }
}

// New kinds come too irregularly for a branch, so each is written as if it were new.
inline fn add_kinds(
  edit kinds: [PackedKind],
  edit count: Size,
  edit is_seen: [Bool],
  more: [PackedKind],
) {
  proved require are_seen(is_seen, kinds, count)
  claim are_seen(is_seen, kinds, count) and count >= old count
  claim every row in 1..old count { kinds[row] == (old kinds)[row] }
  claim every kind, was_seen in old is_seen { not was_seen or is_seen[kind] }
  claim every kind in more { is_seen.get(kind) == true }

  for kind in more {
    kinds[count] = kind
    count += Int(not replace(edit is_seen[kind], true))
  }
}

// Returns each beat's row, given each row's kind.
inline fn rows_of(beat_kinds: [PackedKind], kinds: [PackedKind], kind_limit: Size) -> List<u16> {
  claim result.size == beat_kinds.size
  claim every beat, kind in beat_kinds {
    every row in 1..kinds.size {
      if kinds[row] == kind { 1 <= result[beat] <= row and kinds[result[beat]] == kind }
    }
  }

  var rows = List.filled(kind_limit, u16(0))
  for row in reverse 1..kinds.size {
    invariant every done in row..kinds.size {
      kinds[done] < rows.size
        and row <= rows[kinds[done]] <= done
        and kinds[rows[kinds[done]]] == kinds[done]
    }

    rows[kinds[row]] = u16(row)
  }

  beat_kinds.map(kind => rows[kind])
}

// Returns the nuclei and the classes of ending that the rows have, but for row 0.
inline fn sounds_in(kinds: [PackedKind], highest: Nucleus) -> (List<Nucleus>, List<EndingClass>) {
  proved require every row in 1..kinds.size { unpacked(kinds[row]).nucleus <= highest }
  claim every row in 1..kinds.size {
    result.0.has(unpacked(kinds[row]).nucleus) and result.1.has(unpacked(kinds[row]).ending)
  }

  var is_used = [false; nucleus_count], endings: u64 = 0
  for row in 1..kinds.size {
    invariant every done in 1..row {
      is_used[unpacked(kinds[done]).nucleus] and has_bit(endings, unpacked(kinds[done]).ending)
    }

    is_used[nucleus_in(kinds[row])] = true
    endings |= u64(1) << ending_in(kinds[row])
  }

  (nuclei_in(is_used[..Int(highest) + 1]), classes_in(endings))
}

inline fn classes_in(set: u64) -> List<EndingClass> {
  claim every class in 0..ending_class_count {
    if has_bit(set, class) { result.has(EndingClass(class)) }
  }

  var classes = List<EndingClass>(), bits = set
  classes.reserve_exact(set.count_ones())
  while bits != 0 {
    invariant every class in 0..ending_class_count {
      if has_bit(set, class) { has_bit(bits, class) or classes.has(EndingClass(class)) }
    }

    classes.push(EndingClass(masks.first_set_bit(bits)))
    bits = masks.clear_first_set_bit(bits)
  }

  classes
}

inline fn nuclei_in(is_used: [Bool]) -> List<Nucleus> {
  claim every nucleus in 0..min(is_used.size, nucleus_count) {
    if is_used[nucleus] { result.has(Nucleus(nucleus)) }
  }

  var nuclei = List<Nucleus>()
  nuclei.reserve_exact(is_used.size)
  for nucleus, is_in in is_used {
    if is_in { nuclei.push(Nucleus(nucleus)) }
  }

  nuclei
}

inline fn Block.new(track: Track, start: Size, rows_needed: u16) -> Block {
  (beats, owners) =
    (track.beats[start..start + block_size + 1], track.owners[start..start + block_size + 1])
  sung = masks.bitmask_x64(k => (beats[k] != silence) & (owners[k] != no_owner))
  word_ends = masks.bitmask_x64(k => (beats[k + 1] == silence) | (owners[k + 1] != owners[k]))
  closers = sung & word_ends & (u64.max_value() <<% lead_in)
  Block { closers, stresses: masks.bitmask_x64(k => is_stressed(beats[k])), rows_needed }
}

inline fn ends_in(blocks: [Block], track: Track, row_of: [u16], options: Options) -> List<End> {
  var ends = List<End>()
  ends.reserve_exact(blocks.sum(block => block.closers.count_ones()))
  for at, block in blocks {
    add_ends(edit ends, track, at * block_step, block.closers, row_of, options)
  }

  ends
}

// Adds those of a block's closers that have enough beats before them, and words that aren't nearby.
inline fn add_ends(
  edit ends: List<End>,
  track: Track,
  start: Size,
  closers: u64,
  row_of: [u16],
  options: Options,
) {
  beats = track.beats[start..start + block_size]
  silences = masks.bitmask_x64(k => beats[k] == silence)
  var bits = closers, needed = [u16(0); run_size]
  for back in 0..min(run_size, options.long_chain) {
    bits &= ~(silences <<% back)
    needed[run_size - 1 - back] = u16.max_value()
  }

  while bits != 0 {
    beat = start + masks.first_set_bit(bits)
    bits = masks.clear_first_set_bit(bits)
    far_slot = Int(track.owners[beat]) - options.word_reach - 1
    if far_slot < 0 { continue }

    own = row_of[beat + 1 - run_size..beat + 1]
    var rows = [u16(0); run_size]
    for k in 0..run_size { rows[k] = own[k] & needed[k] }
    ends.push(End { rows, beat: u32(beat), far_end: track.last_beats[far_slot] + 1 })
  }
}

// Two beats that aren't nearby, and may end a long chain together.
internal data RunEnd { earlier: u32, later: u32 }

// Calls `visit` with the runs whose later beats are from `start` up to `end`, some at a time.
internal fn Grid.find_runs(self, start: Size, end: Size, scorer: Scorer, visit: fn([RunEnd])) {
  var first = @ends.partition_point(other => other.beat < start)
  last = @ends.partition_point(other => other.beat < end)
  if first == last { return }

  var rows = List.filled(@kinds.size, [u64.max_value(); tile_blocks]), found = List<RunEnd>()
  var needs: NeedsByNucleus = [[[0; block_size]; 2]; nucleus_count]
  for tile in 0..@blocks.size by tile_blocks {
    first += @ends[first..last].partition_point(other => other.far_end <= tile * block_step)
    if first == last { return }

    @score_tile(tile, scorer, edit rows, edit needs)
    for ends in @ends[first..last].chunks(batch_size) {
      found.clear()
      @follow_diagonals(tile, rows, ends, edit found)
      visit(found)
    }
  }
}

// The points that an ending needs to reach the minimum against each of a block of others, given
// those that the nuclei have. They can be up to 200, so these are unsigned.
type Needs = [u8; block_size]

// These are for each class of ending and each nucleus, against two blocks.
type PointsByEnding = [[BlockPoints; 2]; ending_class_count]
type NeedsByNucleus = [[Needs; 2]; nucleus_count]

// `tile` is the number of its first block. A score is the sum of a nucleus's part and an
// ending's, so each of those is first scored against the block. That's done for two blocks at once.
// `needs` is only room to work in, which is too large to clear for every tile.
simd fn Grid.score_tile(
  self,
  tile: Size,
  scorer: Scorer,
  edit rows: [TileRow],
  edit needs: NeedsByNucleus,
) {
  // A pair that reaches the minimum is always marked. Any other is only if it has a rare sound.
  claim every block in tile..min(tile + tile_blocks, @blocks.size) {
    every later in block * block_step..@blocks.size * block_step {
      every k in 0..block_size {
        (own, other) = (@beats[later], @beats[block * block_step + k])
        is_marked = has_bit(rows[@row_of[later]][block - tile], k)
        if scorer.score(own, other) returns score {
          if score >= @minimum {
            is_marked
          } else {
            not is_marked or not is_common(own) or not is_common(other)
          }
        }
      }
    }
  }

  var endings: PointsByEnding = [[[0; block_size]; 2]; ending_class_count]
  for pair in 0..(min(tile_blocks, @blocks.size - tile) + 1) / 2 {
    invariant every lane in 0..2 * pair { @is_lane_scored(rows, tile, lane, scorer) }

    start = (tile + 2 * pair) * block_step
    (first, second) = (@columns.block(start), @columns.block(start + block_step))
    fill_needs(edit needs, @nuclei_used, first.0, second.0, @columns.highest, @minimum, scorer)
    fill_endings(edit endings, @endings_used, first.1, second.1, scorer)
    count = @blocks[tile + 2 * pair].rows_needed
    mark_rows(edit rows, @kinds[..count], pair, endings, needs)
    prove every row in 1..count {
      @are_marks(rows[row][2 * pair], @kinds[row], tile + 2 * pair, scorer)
        and @are_marks(rows[row][2 * pair + 1], @kinds[row], tile + 2 * pair + 1, scorer)
    } by {
      kind = unpacked(@kinds[row])
      prove are_needs(needs[kind.nucleus], scorer.nuclei[kind.nucleus], first.0, second.0, @minimum)
      prove are_points(endings[kind.ending], scorer.endings[kind.ending], first.1, second.1)
      prove are_matches(rows[row][2 * pair], endings[kind.ending][0], needs[kind.nucleus][0])
      prove are_matches(rows[row][2 * pair + 1], endings[kind.ending][1], needs[kind.nucleus][1])
    }
  }

  prove every block in tile..min(tile + tile_blocks, @blocks.size) {
    every later in block * block_step..@blocks.size * block_step {
      @row_of[later] < rows.size
        and @are_marks(rows[@row_of[later]][block - tile], @kinds[@row_of[later]], block, scorer)
    }
  } by {
    prove @is_lane_scored(rows, tile, block - tile, scorer)
  }
}

inline fn fill_needs(
  edit needs: NeedsByNucleus,
  nuclei: [Nucleus],
  first: NucleusBlock,
  second: NucleusBlock,
  highest: Nucleus,
  minimum: Minimum,
  scorer: Scorer,
) {
  proved require every k in 0..block_size { max(first[k], second[k]) <= highest }
  claim every nucleus in nuclei {
    are_needs(needs[nucleus], scorer.nuclei[nucleus], first, second, minimum)
  }

  for nucleus in nuclei {
    row = scorer.nuclei[nucleus]
    needs[nucleus] = [
      needs_of(spread_nuclei(row, first, highest), minimum),
      needs_of(spread_nuclei(row, second, highest), minimum),
    ]
  }
}

inline fn needs_of(points: BlockPoints, minimum: Minimum) -> Needs {
  claim every k in 0..block_size { result[k] == max(0, Int(minimum) - points[k]) }

  var needs = [u8(0); block_size]
  for k in 0..block_size { needs[k] = need_for(points[k], minimum) }
  needs
}

spec fn are_needs(
  needs: [Needs; 2],
  row: NucleusRow,
  first: NucleusBlock,
  second: NucleusBlock,
  minimum: Int,
) -> Bool {
  every k in 0..block_size {
    needs[0][k] == max(0, minimum - row[first[k]])
      and needs[1][k] == max(0, minimum - row[second[k]])
  }
}

inline fn fill_endings(
  edit endings: PointsByEnding,
  classes: [EndingClass],
  first: EndingBlock,
  second: EndingBlock,
  scorer: Scorer,
) {
  claim every class in classes {
    are_points(endings[class], scorer.endings[class], first, second)
  }

  for class in classes {
    row = scorer.endings[class]
    endings[class] = [spread(row, first), spread(row, second)]
  }
}

spec fn are_points(
  points: [BlockPoints; 2],
  row: EndingRow,
  first: EndingBlock,
  second: EndingBlock,
) -> Bool {
  every k in 0..block_size {
    points[0][k] == row[first[k]] and points[1][k] == row[second[k]]
  }
}

// Fills in one pair of blocks, in each of these kinds' rows but row 0.
inline fn mark_rows(
  edit rows: [TileRow],
  kinds: [PackedKind],
  pair: Size,
  endings: PointsByEnding,
  needs: NeedsByNucleus,
) {
  require pair < tile_blocks / 2
  claim kinds.size <= rows.size
  claim every row in 1..kinds.size {
    every half in 0..2 {
      are_matches(
        rows[row][2 * pair + half],
        endings[unpacked(kinds[row]).ending][half],
        needs[unpacked(kinds[row]).nucleus][half],
      )
    }
  }

  claim every row in 0..rows.size {
    every lane in 0..2 * pair { rows[row][lane] == (old rows)[row][lane] }
  }

  edit needed = rows[1..kinds.size]
  for at, kind in kinds[1..] {
    needed[at][2 * pair] = mark_matches(endings[ending_in(kind)][0], needs[nucleus_in(kind)][0])
    needed[at][2 * pair + 1] = mark_matches(endings[ending_in(kind)][1], needs[nucleus_in(kind)][1])
  }
}

spec fn are_matches(bits: u64, points: BlockPoints, needs: Needs) -> Bool {
  every k in 0..block_size { has_bit(bits, k) == (u8.wrap(points[k]) >= needs[k]) }
}

spec fn Grid.is_lane_scored(self, rows: [TileRow], tile: Int, lane: Int, scorer: Scorer) -> Bool {
  0 <= lane < tile_blocks
    and 0 <= tile + lane - lane % 2 < @blocks.size
    and every row in 1..@blocks[tile + lane - lane % 2].rows_needed {
      row < min(rows.size, @kinds.size)
        and @are_marks(rows[row][lane], @kinds[row], tile + lane, scorer)
    }
}

spec fn Grid.are_marks(self, bits: u64, kind: PackedKind, block: Int, scorer: Scorer) -> Bool {
  every k in 0..block_size {
    has_bit(bits, k)
      == (scorer.kind_score(unpacked(kind), @columns.kind_at(block * block_step + k)) >= @minimum)
  }
}

// Returns the points that an ending needs, if the nucleus has these.
inline fn need_for(points: Points, minimum: Minimum) -> u8 {
  claim result == max(0, Int(minimum) - points)
  claim every ending in 0..=35 {
    (ending >= Int(result)) == (Int(points) + ending >= Int(minimum))
  }

  u8.wrap(i8(minimum) -% min(points, i8(minimum)))
}

// An ending's points are never negative, so they can be compared as unsigned bytes too.
inline fn mark_matches(points: BlockPoints, needs: Needs) -> u64 {
  claim are_matches(result, points, needs)

  masks.bitmask_x64(k => u8.wrap(points[k]) >= needs[k])
}

simd fn Grid.follow_diagonals(
  self,
  tile: Size,
  rows: [TileRow],
  ends: [End],
  edit found: List<RunEnd>,
) {
  require 0 < ends.size <= batch_size

  var closers = [u64(0); tile_blocks], stresses = [u64(0); tile_blocks], starts = [0; tile_blocks]
  for lane, block in @blocks[tile..].first_items(tile_blocks) {
    (closers[lane], stresses[lane]) = (block.closers, block.stresses)
  }

  for lane in 0..tile_blocks { starts[lane] = (tile + lane) * block_step }

  // The first passes only narrow down the words that have a run, which takes no branches.
  var hits = [u16(0); batch_size], count = 0

  // Most words are far from the whole tile.
  if ends[0].far_end >= (tile + tile_blocks) * block_step + lead_in {
    for at, end in ends {
      hits[count] = u16(at)
      count += Int(lanes_with_bits(runs_of(end, rows, closers)) != 0)
    }
  } else {
    for at, end in ends {
      hits[count] = u16(at)
      count += Int(lanes_with_bits(runs_of(end, rows, far_closers(end, closers, starts))) != 0)
    }
  }

  var kept = 0
  for at in 0..count {
    end = ends[hits[at]]
    hits[kept] = hits[at]
    runs = @chain_runs(end, rows, far_closers(end, closers, starts), stresses)
    kept += Int(lanes_with_bits(runs) != 0)
  }

  for hit in hits[..kept] {
    end = ends[hit]
    runs = @chain_runs(end, rows, far_closers(end, closers, starts), stresses)
    var lanes = u64(lanes_with_bits(runs))
    while lanes != 0 {
      lane = masks.first_set_bit(lanes)
      var bits = runs[lane]
      while bits != 0 {
        found.push(RunEnd {
          earlier: u32((tile + lane) * block_step + masks.first_set_bit(bits)),
          later: end.beat,
        })

        bits = masks.clear_first_set_bit(bits)
      }

      lanes = masks.clear_first_set_bit(lanes)
    }
  }
}

// Leaves out the columns that are nearby, or that come later.
inline fn far_closers(end: End, closers: TileRow, starts: [Int; tile_blocks]) -> TileRow {
  var far = [u64(0); tile_blocks]
  for k in 0..tile_blocks {
    count = Int(end.far_end) -% starts[k]
    far[k] = if count >= block_size {
      closers[k]
    } else {
      closers[k] & ~(u64.max_value() <<% max(count, 0))
    }
  }

  far
}

inline fn runs_of(end: End, rows: [TileRow], closers: TileRow) -> TileRow {
  (a, b, c, d) = (rows[end.rows[0]], rows[end.rows[1]], rows[end.rows[2]], rows[end.rows[3]])
  var runs = [u64(0); tile_blocks]
  for k in 0..tile_blocks {
    runs[k] = (a[k] <<% 3) & (b[k] <<% 2) & (c[k] <<% 1) & d[k] & closers[k]
  }

  runs
}

// A run of four is only a long chain if it starts on two stresses, or goes further back.
inline fn Grid.chain_runs(
  self,
  end: End,
  rows: [TileRow],
  closers: TileRow,
  stresses: TileRow,
) -> TileRow {
  before = rows[@row_of[Int(end.beat) - run_size]]
  own_stress =
    u64(0) -% u64(is_stressed_nucleus(@columns.kind(Int(end.beat) + 1 - run_size).nucleus))
  any_start = u64(0) -% u64(@wants_short_runs)
  var runs = runs_of(end, rows, closers)
  for k in 0..tile_blocks {
    runs[k] &= ((stresses[k] <<% 3) & own_stress) | (before[k] <<% 4) | any_start
  }

  runs
}

inline fn lanes_with_bits(row: TileRow) -> u8 {
  var lanes: u8 = 0
  for k in 0..tile_blocks {
    lanes |= if row[k] != 0 { u8(1) << k } else { 0 }
  }

  lanes
}
