// Cuts a text into lines and tokens, 64 bytes at a time, and looks up the tokens that are plain
// words.
//
// A token is a run of ASCII letters, digits, apostrophes and hyphens, and of anything that isn't
// ASCII. No word crosses a token's edge, and most tokens are exactly one word.

import masks
import ./entries { Entries, Entry }

// Tokens are looked up in batches of about this many bytes, so that their cache misses overlap.
const batch_size = 4096

// Where a line's break is, and how many of the batch's tokens come before it.
internal data Break { at: Size, tokens: Size }

// `edges` has each token's start and end. `found` has its entry, or 0 if it needs a closer look.
internal type Batch {
  internal readonly edges: List<Size> = [],
  internal readonly found: List<Entry> = [],
  internal readonly breaks: List<Break> = [],
}

internal fn Batch.new() -> Batch { Batch {} }

// Reads whole lines from `start` on. The end of the text counts as a break, and so do both bytes of
// a CR LF.
internal fn Batch.read(edit self, text: [u8], start: Size, entries: Entries) {
  from_here = min(text.size, start + batch_size)
  end = from_here + text[from_here..].find_in_or_end(line_breaks)
  count = @cut(text, start, end)
  @breaks.push(Break { at: end, tokens: count })
  @found.clear()
  @found.grow_to(count, 0)
  entries.find_plain_words(text, @edges[..2 * count], edit @found)
}

// Guesses generously how many of something the text has, if its first batch has `count`.
internal fn Batch.expected_in(self, text: [u8], count: Size) -> Size {
  size = @breaks[@breaks.size - 1].at
  if size == text.size { count + 16 } else { (count + count / 8) * text.size.ceil_div(size) }
}

const line_breaks = ascii_set("\r\n")

// Returns the number of tokens.
simd fn Batch.cut(edit self, text: [u8], start: Size, end: Size) -> Size {
  @breaks.clear()
  @breaks.reserve((end - start) / 32)
  @edges.grow_to(min(end - start, 2 * batch_size) * 2 / 5 + 64, 0)
  var count: Size = 0, carry: u64 = 0, last_block = [u8(0); 64]
  whole_end = end - (end - start) % 64
  last_block[..end - whole_end].copy_from(text[whole_end..end])
  for at in start..=end by 64 {
    text.prefetch(at + 1024)
    block = if at < whole_end { text[at..at + 64] } else { last_block[..] }
    inside = masks.bitmask_x64(k => is_in_token(block[k]))
    var edges = inside ^ ((inside <<% 1) | carry)
    carry = inside >> 63

    var breaks = masks.bitmask_x64(k => (block[k] == '\n') | (block[k] == '\r'))
    while breaks != 0 {
      before = (edges & (breaks ^ (breaks -% 1))).count_ones()
      @breaks.push(Break { at: at + masks.first_set_bit(breaks), tokens: (count + before) / 2 })
      breaks = masks.clear_first_set_bit(breaks)
    }

    // Writing some edges too many costs less than a mispredicted branch.
    if @edges.size < count + 64 { @edges.grow_to(count + 256, 0) }
    edit out = @edges[count..count + 64]
    count += edges.count_ones()
    write_positions(edit out[..28], edit edges, at)
    if edges == 0 { continue }
    write_positions(edit out[28..40], edit edges, at)
    if edges != 0 { write_positions(edit out[40..], edit edges, at) }
  }

  count / 2
}

// Takes the first bits of a mask. Any that it hasn't got come out as `offset + 64`.
inline fn write_positions(edit out: [Size], edit bits: u64, offset: Size) {
  for k in 0..out.size {
    out[k] = offset + masks.first_set_bit(bits)
    bits = masks.clear_first_set_bit(bits)
  }
}

inline fn is_in_token(byte: u8) -> Bool {
  ((byte | 0x20) -% 'a' < 26) | (byte -% '0' < 10) | (byte == '\'') | (byte == '-') | (byte >= 128)
}
