// Cuts a text into lines and tokens, 64 bytes at a time, and looks up the tokens that are plain
// words.
//
// A token is a run of ASCII letters, digits, apostrophes and hyphens, and of anything that isn't
// ASCII. No word crosses a token's edge, and most tokens are exactly one word.

import masks
import ./entries { Entries, Entry }

// Tokens are looked up in batches of about this many bytes, so that their cache misses overlap.
const batch_size = 4096

// Where a line's break is, and how many of the batch's tokens come before it.
internal data Break { at: Size, tokens: Size }

// `edges` has each token's start and end. `found` has its entry, or 0 if it needs a closer look.
internal type Batch {
  internal readonly edges: List<Size> = [],
  internal readonly found: List<Entry> = [],
  internal readonly breaks: List<Break> = [],
}

internal fn Batch.new() -> Batch { Batch {} }

// Reads whole lines from `start` on. The end of the text counts as a break, and so do both bytes of
// a CR LF.
internal fn Batch.read(edit self, text: [u8], start: Size, entries: Entries) {
  from_here = min(text.size, start + batch_size)
  end = from_here + text[from_here..].find_in_or_end(line_breaks)
  count = @cut(text, start, end)
  @breaks.push(Break { at: end, tokens: count })
  @found.clear()
  @found.grow_to(count, 0)
  entries.find_plain_words(text, @edges[..2 * count], edit @found)
}

const line_breaks = ascii_set("\r\n")

// Returns the number of tokens.
simd fn Batch.cut(edit self, text: [u8], start: Size, end: Size) -> Size {
  @breaks.clear()
  @breaks.reserve((end - start) / 32)
  @edges.reserve((end - start) / 2 + 64 - @edges.size)
  var count: Size = 0, carry: u64 = 0, last_block = [u8(0); 64]
  whole_end = end - (end - start) % 64
  last_block[..end - whole_end].copy_from(text[whole_end..end])
  for at in start..=end by 64 {
    block = if at < whole_end { text[at..at + 64] } else { last_block[..] }
    inside = masks.bitmask_x64(k => is_in_token(block[k]))
    var edges = inside ^ ((inside <<% 1) | carry)
    carry = inside >> 63

    var breaks = masks.bitmask_x64(k => (block[k] == '\n') | (block[k] == '\r'))
    while breaks != 0 {
      before = (edges & (breaks ^ (breaks -% 1))).count_ones()
      @breaks.push(Break { at: at + masks.first_set_bit(breaks), tokens: (count + before) / 2 })
      breaks = masks.clear_first_set_bit(breaks)
    }

    // Writing some edges too many costs less than a mispredicted branch.
    if @edges.size < count + 64 { @edges.grow_to(count + 256, 0) }
    edit out = @edges[count..count + 64]
    count += edges.count_ones()
    for k in 0..32 {
      out[k] = at + masks.first_set_bit(edges)
      edges = masks.clear_first_set_bit(edges)
    }

    if edges == 0 { continue }
    for k in 32..64 {
      out[k] = at + masks.first_set_bit(edges)
      edges = masks.clear_first_set_bit(edges)
    }
  }

  count / 2
}

inline fn is_in_token(byte: u8) -> Bool {
  ((byte | 0x20) -% 'a' < 26) | (byte -% '0' < 10) | (byte == '\'') | (byte == '-') | (byte >= 128)
}
