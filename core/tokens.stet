// Cuts a text into lines and tokens, 64 bytes at a time, and looks up the tokens that are plain
// words.
//
// A token is a run of ASCII letters, digits, stand-ins, apostrophes and hyphens, and of anything
// that isn't ASCII, with any symbols and full stops that could join them. No word crosses a token's
// edge, and most tokens are exactly one word.

import masks
import ./bits { a_part_has_fewer, bits_come_in_order, nth_bit, what_is_left, without_first }
import ./entries { Entries, Entry }
import ./spelling { is_stand_in, is_symbol }

// Tokens are looked up in batches of about this many bytes, so that their cache misses overlap.
const batch_size = 4096

// Where a line's break is, and how many of the batch's tokens come before it.
internal data Break { at: Size, tokens: Size }

// `edges` has each token's start and end. `found` has its entry, or 0 if it needs a closer look.
internal type Batch {
  internal readonly edges: List<Size> = [],
  internal readonly found: List<Entry> = [],
  internal readonly breaks: List<Break> = [],
}

internal fn Batch.new() -> Batch { Batch {} }

// The batch's tokens and breaks are in order, and the last break is after them all.
internal spec fn Batch.is_in_order(self) -> Bool {
  @breaks.size > 0
    and @breaks[@breaks.size - 1].tokens == @found.size
    and are_rising(@edges, 2 * @found.size, 0, @end() + 1)
    and are_counted(@breaks, @found.size)
}

internal spec fn Batch.end(self) -> Int { @breaks.last()?.at else 0 }

// Returns where a token starts, or where the batch ends if there are no more.
internal spec fn Batch.start_of(self, token: Int) -> Int {
  if 0 <= token < @found.size and 2 * token < @edges.size { @edges[2 * token] } else { @end() }
}

// The first `count` edges go up, from `low` to below `high`.
spec fn are_rising(edges: [Size], count: Int, low: Int, high: Int) -> Bool {
  0 <= count <= edges.size and every i in 0..count {
    low <= edges[i] < high and (i == 0 or edges[i - 1] < edges[i])
  }
}

spec fn are_counted(breaks: [Break], most: Int) -> Bool {
  every i in 0..breaks.size {
    breaks[i].tokens <= most and (i == 0 or breaks[i - 1].tokens <= breaks[i].tokens)
  }
}

// Reads whole lines from `start` on. The end of the text counts as a break, and so do both bytes of
// a CR LF.
internal fn Batch.read(edit self, text: [u8], start: Size, entries: Entries) {
  proved require start <= text.size
  claim @is_in_order() and start <= @start_of(0) and @end() <= text.size

  from_here = min(text.size, start + batch_size)
  end = from_here + text[from_here..].find_in_or_end(line_breaks)
  count = @cut(text, start, end)
  @breaks.push(Break { at: end, tokens: count })
  @found.clear()
  @found.grow_to(count, 0)
  entries.find_plain_words(text, @edges[..2 * count], edit @found)
}

internal inline fn Batch.last_break(self) -> Size { @breaks[@breaks.size - 1].at }

// Guesses generously how many of something the text has, if its first batch has `count`.
internal fn Batch.expected_in(self, text: [u8], count: Size) -> Size {
  size = @last_break()
  if size == text.size { count + 16 } else { (count + count / 8) * text.size.ceil_div(size) }
}

internal const line_breaks = ascii_set("\r\n")

// An English word and the space after it come to about this many bytes. It's only used to guess how
// much work there is, so other text is just a little slower.
const usual_word_size = 5

// Returns the number of tokens.
simd fn Batch.cut(edit self, text: [u8], start: Size, end: Size) -> Size {
  proved require start <= end
  claim are_rising(@edges, 2 * result, start, end + 1) and are_counted(@breaks, result)

  @breaks.clear()
  @breaks.reserve((end - start) / 32)

  // This is room for two edges a word, and for the whole block's worth that `add_edges` may write
  // after them. It makes more if it has to, so one very long line gets no more than two batches
  // would.
  @edges.grow_to(2 * min(end - start, 2 * batch_size) / usual_word_size + 64, 0)
  var count: Size = 0, carry: u64 = 0, last_block = [u8(0); 64]
  whole_end = end - (end - start) % 64
  last_block[..end - whole_end].copy_from(text[whole_end..end])
  for at in start..=end by 64 {
    invariant are_rising(@edges, count, start, min(at, end + 1))
      and are_counted(@breaks, count / 2)
      and carry <= 1

    prove (at - start) % 64 == 0 and (whole_end - start) % 64 == 0
    text.prefetch(at + 1024)
    block = if at < whole_end { text[at..at + 64] } else { last_block[..] }
    inside = token_bytes(block, carry)
    edges = inside ^ ((inside <<% 1) | carry)
    carry = inside >> 63

    prove every k in 0..64 {
      if at + k > end { not has_bit(edges, k) }
    }

    breaks = masks.bitmask_x64(k => (block[k] == '\n') | (block[k] == '\r'))
    add_breaks(edit @breaks, breaks, edges, count, at)
    add_edges(edit @edges, count, edges, at, proof_only(start), proof_only(min(at + 64, end + 1)))
    count += edges.count_ones()
  }

  count / 2
}

// Adds a block's breaks. There were `count` edges before the block.
inline fn add_breaks(edit breaks: List<Break>, mask: u64, edges: u64, count: Size, at: Size) {
  proved require are_counted(breaks, count / 2)
  claim are_counted(breaks, (count + edges.count_ones()) / 2)

  var left = mask
  spec var passed: u64 = 0
  while left != 0 {
    invariant are_counted(breaks, (count + passed.count_ones()) / 2)

    before = edges & (left ^ (left -% 1))
    proof a_part_has_fewer(passed, before)
    breaks.push(Break {
      at: at + masks.first_set_bit(left),
      tokens: (count + before.count_ones()) / 2,
    })

    spec passed = before
    left = masks.clear_first_set_bit(left)
  }

  proof a_part_has_fewer(passed, edges)
}

// Writes a block's edges after the first `count`.
inline fn add_edges(
  edit edges: List<Size>,
  count: Size,
  mask: u64,
  at: Size,
  low: ProofOnly<Int>,
  high: ProofOnly<Int>,
) {
  proved require low <= at <= high and are_rising(edges, count, low, at)
  proved require every k in 0..64 {
    if has_bit(mask, k) { at + k < high }
  }

  claim are_rising(edges, count + mask.count_ones(), low, high)

  // Writing some edges too many costs less than a mispredicted branch.
  if edges.size < count + 64 { edges.grow_to(count + 256, 0) }
  write_bits(edit edges[count..count + 64], mask, at)
  prove every n in 0..mask.count_ones() {
    has_bit(mask, nth_bit(mask, n)) and nth_bit(mask, n) < nth_bit(mask, n + 1)
  } by {
    bits_come_in_order(mask, n)
  }
}

// A block of usual words has about 26 edges, and even one of three-letter words has only 32.
const usual_edges = 28
const many_edges = 40

// Writes the positions of a mask's bits, in as few of three stages as will do. Each stage writes a
// fixed number, which takes no branches, and most blocks only need the first.
inline fn write_bits(edit out: [Size], mask: u64, at: Size) {
  require out.size == 64
  claim every n in 0..mask.count_ones() { out[n] == at + nth_bit(mask, n) }

  var left = mask
  write_positions(edit out, 0, usual_edges, edit left, at, proof_only(mask))
  if left == 0 { return }
  write_positions(edit out, usual_edges, many_edges, edit left, at, proof_only(mask))
  if left != 0 {
    write_positions(edit out, many_edges, 64, edit left, at, proof_only(mask))
  }
}

// Fills `out[start..end]` with the next bits that are `left` of a mask. Any that it hasn't got come
// out as `offset + 64`.
inline fn write_positions(
  edit out: [Size],
  start: Size,
  end: Size,
  edit left: u64,
  offset: Size,
  mask: ProofOnly<u64>,
) {
  require start <= end <= out.size
  proved require left == without_first(mask, start)
  proved require every n in 0..start { out[n] == offset + nth_bit(mask, n) }
  claim left == without_first(mask, end) and (left == 0) == (end >= mask.count_ones())
  claim every n in 0..end { out[n] == offset + nth_bit(mask, n) }

  for k in start..end {
    invariant left == without_first(mask, k)
      and every n in 0..k { out[n] == offset + nth_bit(mask, n) }

    out[k] = offset + masks.first_set_bit(left)
    left = masks.clear_first_set_bit(left)
  }

  proof what_is_left(mask, end)
}

// Marks a block's bytes that are in tokens. `carry` is 1 if the byte before the block is in one.
//
// Closing punctuation is left out, so that the word before it gets the quick lookup. But the byte
// after the block is taken to be in a token, since a token that's too long is only slower.
inline fn token_bytes(block: [u8], carry: u64) -> u64 {
  require block.size == 64

  // The zeros that pad the last block are in no token.
  claim every k in 0..64 {
    if block[k] == 0 { not has_bit(result, k) }
  }

  sure = masks.bitmask_x64(k => is_always_in_token(block[k]))
  symbols = masks.bitmask_x64(k => is_symbol(Char(block[k])))
  stops = masks.bitmask_x64(k => block[k] == '.')
  before_token = (sure >> 1) | (u64(1) << 63)
  var inside = sure | (stops & before_token & ((sure <<% 1) | carry))

  // Runs of symbols are taken in from their ends.
  var joined = symbols & before_token
  while joined != 0 {
    invariant ((inside | joined) & ~(sure | stops | symbols)) == 0

    inside |= joined
    joined = symbols & (joined >> 1)
  }

  inside
}

inline fn is_always_in_token(byte: u8) -> Bool {
  counts_as_letter = ((byte | 0x20) -% 'a' < 26) | (byte -% '0' < 10) | is_stand_in(Char(byte))
  counts_as_letter | (byte == '\'') | (byte == '`') | (byte == '-') | (byte >= 128)
}
