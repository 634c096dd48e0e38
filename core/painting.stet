// Gives each family of rhymes a color, and turns the colored words into spans.

import masks
import ./lyric { Line, Lyric }
import ./tails { block_size }
import ./words { Range }

// Whole words of one line, and what lies between them. Colors are numbered from 0, in the order
// that they first appear. `is_repeat` says that the line is a repeat, and has its original's
// colors.
pub data Span { range: Range, color: Size, is_repeat: Bool }

// The first and last words of one side of a rhyme.
internal data Side { first: u32, last: u32 }

// A firm rhyme's sides have to end in one color.
internal data Link {
  earlier: Side,
  later: Side,
  score: Size,
  syllables: u32,
  is_end_rhyme: Bool,
  is_firm: Bool,
}

// A word's paint is 0 if it has none. Otherwise it's the color, above these flags.
internal type Paint = u32

const is_painted: Paint = 1

// The word is inside a chain and ends no rhyme, so its span may go on.
const goes_on: Paint = 2
const in_repeat: Paint = 4
const flag_count = 3

internal fn color_of(paint: Paint) -> Size { Int(paint >> flag_count) }

// Each rhyme bids for its words, to give them the family of `anchor`, and the first of the highest
// bids wins. A bid's rank is its rhyme's score, and more for the word that a side ends with.
data Bid { rank: Int = 0, anchor: u32 = 0 }

const loose_rank = 1 << 60
const firm_rank = 1 << 61

inline fn Bid.raise(edit self, rank: Int, anchor: u32) {
  @anchor ^= (@anchor ^ anchor) & (u32(0) -% u32(rank > @rank))
  @rank = max(@rank, rank)
}

// Returns each word's paint, and then a block of none. A word that ends a rhyme has its family's
// color. Any other word of a chain has the color of the word that ends the highest-scoring chain
// that it's in.
internal simd fn paint_words(word_count: Size, links: [Link], lines: [Line]) -> List<Paint> {
  var bids = List.filled(word_count, Bid {}), families = Families.new(word_count)
  for link in links {
    rank = link.score + loose_rank + (firm_rank - loose_rank) * Int(link.is_firm)
    bids[link.earlier.last].raise(rank, link.later.last)
    bids[link.later.last].raise(rank, link.earlier.last)
    for side in [link.earlier, link.later] {
      for edit bid in bids[side.first..side.last] { bid.raise(link.score, side.last) }
    }
  }

  // Firm rhymes make the families. A looser one can bring in a word that has no firm one, but
  // doesn't join two families, or "tide" would give "night, light" and "wind, behind" the same
  // color.
  for link in links {
    (a, b) = (link.earlier.last, link.later.last)
    is_best = (bids[a].anchor == b) | (bids[b].anchor == a)
    if link.is_firm | is_best { families.join(a, b) }
  }

  var painted = List.filled(word_count, u32(0)), count: Size = 0
  for word, bid in bids {
    painted[count] = u32(word)
    count += Int(bid.rank != 0)
  }

  for word in painted[..count] { families.flatten(word) }

  // `numbers` has one more than each family's color, once it has one.
  var paints = List.filled(word_count + block_size + 1, Paint(0))
  var numbers = List.filled(word_count, u32(0))
  var color_count: u32 = 0
  for word in painted[..count] {
    edit number = numbers[families.parents[bids[word].anchor]]
    is_new = u32(number == 0)
    color_count += is_new
    number += color_count * is_new
    paints[word] =
      ((number - 1) << flag_count) | (goes_on * u32(bids[word].rank < loose_rank)) | is_painted
  }

  for line in lines {
    original = lines[line.repeat_of else continue].words
    for offset in 0..original.end - original.start {
      paints[line.words.start + offset] = paints[original.start + offset] | in_repeat
    }
  }

  paints
}

// Each word points to an earlier one of its family, or to itself if it's the first.
type Families { parents: List<u32> }

inline fn Families.new(word_count: Size) -> Families {
  require word_count <= 1 << 32

  Families { parents: List.filled_by(word_count, word => u32(word)) }
}

inline fn Families.first_of(edit self, member: u32) -> u32 {
  var word = @parents[@parents[member]]
  while @parents[word] != word {
    @parents[word] = @parents[@parents[word]]
    word = @parents[word]
  }

  @parents[member] = word
  word
}

inline fn Families.join(edit self, a: u32, b: u32) {
  (x, y) = (@first_of(a), @first_of(b))
  @parents[max(x, y)] = min(x, y)
}

// Points a word at its family's first. That has to have been done for the earlier ones.
inline fn Families.flatten(edit self, word: u32) { @parents[word] = @parents[@parents[word]] }

// The words of a chain make one span, as far as they have one color. No chain goes on over a line
// break, so the lines needn't be looked at.
internal simd fn spans_of(lyric: Lyric, paints: [Paint]) -> List<Span> {
  words = lyric.words.all[..]
  var starts = List<u32>(), ends = List<u32>(), carry: u64 = 0
  starts.reserve(words.size / 2)
  ends.reserve(words.size / 2)
  for at in 0..words.size by block_size {
    block = paints[at..at + block_size + 1]
    painted = masks.bitmask_x64(k => (block[k] & is_painted) != 0)
    joins_next = masks.bitmask_x64(k => block[k] == (block[k + 1] | goes_on))
    add_positions(edit starts, painted & ~((joins_next <<% 1) | carry), at)
    add_positions(edit ends, painted & ~joins_next, at)
    carry = joins_next >> 63
  }

  List.filled_by(starts.size, at => {
    paint = paints[starts[at]]
    range = Range { start: words[starts[at]].range.start, end: words[ends[at]].range.end }
    Span { range, color: color_of(paint), is_repeat: (paint & in_repeat) != 0 }
  })
}

inline fn add_positions(edit positions: List<u32>, mask: u64, offset: Size) {
  var bits = mask
  while bits != 0 {
    positions.push(u32(offset + masks.first_set_bit(bits)))
    bits = masks.clear_first_set_bit(bits)
  }
}
