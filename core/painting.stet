// Gives each family of rhymes a color, and turns the colored words into spans.

part proofs/painting

import masks
import ./coverage {
  covers, is_covered, is_last_before, is_parted_after, is_whole_words, never_overlap,
}
import ./lyric { Line, lines_are_apart, lines_are_sound, words_before }
import ./ranges { Range }
import ./tails { block_size }
import ./words { Word, are_in_order, words_are_apart }

// Whole words of one line, and what lies between them, which is never an aside. Colors are numbered
// from 0, in the order that they first appear. `is_repeat` says that the line is a repeat, and has
// its original's colors.
pub data Span { range: Range, color: Size, is_repeat: Bool }

// The first and last words of one side of a rhyme.
internal data Side { first: u32, last: u32 }

// A firm rhyme's sides have to end in one color.
internal data Link {
  earlier: Side,
  later: Side,
  score: Size,
  syllables: u32,
  is_end_rhyme: Bool,
  is_firm: Bool,
}

// A word's paint is 0 if it has none. Otherwise it's the color, above these flags.
internal type Paint = u32

const is_painted: Paint = 1

// The word is inside a chain and ends no rhyme, so its span may go on.
const goes_on: Paint = 2
const in_repeat: Paint = 4
const flag_count = 3

internal fn color_of(paint: Paint) -> Size { Int(paint >> flag_count) }

spec fn has_paint(paint: Paint) -> Bool { (paint & is_painted) != 0 }

spec fn is_in_link(word: Int, link: Link) -> Bool {
  link.earlier.first <= word <= link.earlier.last or link.later.first <= word <= link.later.last
}

internal spec fn is_linked(word: Int, links: [Link]) -> Bool {
  any link in links { is_in_link(word, link) }
}

// A repeat's words are painted like its original's. Any other word is painted if it's in a rhyme.
spec fn is_line_painted(paints: [Paint], at: Int, lines: [Line], links: [Link]) -> Bool {
  0 <= at < lines.size and every word in lines[at].words.start..lines[at].words.end {
    word < paints.size
      and if lines[at].repeat_of is some(first) {
        same = (lines.get(first)?.words.start else -1) + word - lines[at].words.start
        0 <= same < word
          and has_paint(paints[word]) == has_paint(paints[same])
          and color_of(paints[word]) == color_of(paints[same])
      } else {
        has_paint(paints[word]) == is_linked(word, links)
      }
  }
}

spec fn is_blank_from(paints: [Paint], start: Int) -> Bool {
  every word in max(0, start)..paints.size { paints[word] == 0 }
}

// Each rhyme bids for its words, to give them the family of `anchor`, and the first of the highest
// bids wins. A bid's rank is above its rhyme's score, and more for the word that a side ends with.
data Bid { rank: Int = 0, anchor: u32 = 0 }

const loose_rank = 1 << 60
const firm_rank = 1 << 61

inline fn Bid.raise(edit self, rank: Int, anchor: u32) {
  @anchor ^= (@anchor ^ anchor) & (u32(0) -% u32(rank > @rank))
  @rank = max(@rank, rank)
}

// Returns each word's paint, and then a block of none. A word that ends a rhyme has its family's
// color. Any other word of a chain has the color of the word that ends the highest-scoring chain
// that it's in.
internal simd fn paint_words(word_count: Size, links: [Link], lines: [Line]) -> List<Paint> {
  proved require lines_are_sound(lines, word_count)
  claim result.size == word_count + block_size + 1 and is_blank_from(result, word_count)
  claim every at in 0..lines.size { is_line_painted(result, at, lines, links) }

  bids = bids_of(word_count, links)
  var families = Families.new(word_count)

  // Firm rhymes make the families. A looser one can bring in a word that has no firm one, but
  // doesn't join two families, or "tide" would give "night, light" and "wind, behind" the same
  // color.
  for link in links {
    (a, b) = (link.earlier.last, link.later.last)
    is_best = (bids[a].anchor == b) | (bids[b].anchor == a)
    if link.is_firm | is_best { families.join(a, b) }
  }

  painted = words_with(bids)
  for word in painted { families.flatten(word) }

  // `numbers` has one more than each family's color, once it has one.
  var paints = List.filled(word_count + block_size + 1, Paint(0))
  var numbers = List.filled(word_count, u32(0))
  var color_count: u32 = 0
  for at, word in painted {
    invariant every other in 0..word_count { has_paint(paints[other]) == painted[..at].has(other) }

    edit number = numbers[families.parents[bids[word].anchor]]
    is_new = u32(number == 0)
    color_count += is_new
    number += color_count * is_new
    paints[word] =
      ((number - 1) << flag_count) | (goes_on * u32(bids[word].rank < loose_rank)) | is_painted
  }

  paint_repeats(edit paints, lines, proof_only(links), proof_only(word_count))
  paints
}

inline fn bids_of(word_count: Size, links: [Link]) -> List<Bid> {
  claim result.size == word_count
  claim every word, bid in result { (bid.rank > 0) == is_linked(word, links) }

  var bids = List.filled(word_count, Bid {})
  for link in links {
    rank = link.score + loose_rank + (firm_rank - loose_rank) * Int(link.is_firm)
    bid_for(edit bids, link.earlier, link.score + 1, rank, link.later.last)
    bid_for(edit bids, link.later, link.score + 1, rank, link.earlier.last)
  }

  bids
}

// Bids for one side's words. Its last takes the family of `partner`, and the others take its
// last's.
inline fn bid_for(edit bids: [Bid], side: Side, inner_rank: Int, last_rank: Int, partner: u32) {
  proved require inner_rank > 0 and last_rank > 0
  claim every word, bid in bids {
    (bid.rank > 0) == ((old bids)[word].rank > 0 or side.first <= word <= side.last)
  }

  bids[side.last].raise(last_rank, partner)
  for edit bid in bids[side.first..side.last] { bid.raise(inner_rank, side.last) }
}

// Returns the words that have a bid, in order.
inline fn words_with(bids: [Bid]) -> List<u32> {
  claim every word in result { word < bids.size }
  claim every word, bid in bids { result.has(word) == (bid.rank > 0) }

  var words = List.filled(bids.size, u32(0)), count: Size = 0
  for word, bid in bids {
    words[count] = u32(word)
    count += Int(bid.rank > 0)
  }

  words.truncate(count)
  words
}

inline fn paint_repeats(
  edit paints: [Paint],
  lines: [Line],
  links: ProofOnly<List<Link>>,
  count: ProofOnly<Int>,
) {
  proved require lines_are_sound(lines, count)
    and count <= paints.size
    and is_blank_from(paints, count)
  proved require every word in 0..count { has_paint(paints[word]) == is_linked(word, links) }
  claim is_blank_from(paints, count)
  claim every at in 0..lines.size { is_line_painted(paints, at, lines, links) }

  proof lines_are_apart(lines, count)
  for at, line in lines {
    invariant every done in 0..at { is_line_painted(paints, done, lines, links) }
    invariant every word in words_before(lines, at)..paints.size {
      paints[word] == (old paints)[word]
    }

    original = lines[line.repeat_of else continue].words
    spec before = paints
    for offset in 0..original.end - original.start {
      // The line's first `offset` words have been copied, and nothing else has changed.
      invariant every word in 0..paints.size {
        paints[word]
          == if line.words.start <= word < line.words.start + offset {
            before[original.start + word - line.words.start] | in_repeat
          } else {
            before[word]
          }
      }

      paints[line.words.start + offset] = paints[original.start + offset] | in_repeat
    }

    prove every paint in before {
      has_paint(paint | in_repeat) == has_paint(paint)
        and color_of(paint | in_repeat) == color_of(paint)
    }
  }
}

// Each word points to an earlier one of its family, or to itself if it's the first.
type Families { parents: List<u32> }

inline fn Families.new(word_count: Size) -> Families {
  require word_count <= 1 << 32

  Families { parents: List.filled_by(word_count, word => u32(word)) }
}

inline fn Families.first_of(edit self, member: u32) -> u32 {
  var word = @parents[@parents[member]]
  while @parents[word] != word {
    @parents[word] = @parents[@parents[word]]
    word = @parents[word]
  }

  @parents[member] = word
  word
}

inline fn Families.join(edit self, a: u32, b: u32) {
  (x, y) = (@first_of(a), @first_of(b))
  @parents[max(x, y)] = min(x, y)
}

// Points a word at its family's first. That has to have been done for the earlier ones.
inline fn Families.flatten(edit self, word: u32) { @parents[word] = @parents[@parents[word]] }

// A word's paint is as it was, except that its span may no longer go on.
spec fn is_kept(paint: Paint, before: Paint) -> Bool {
  has_paint(paint) == has_paint(before) and color_of(paint) == color_of(before) and paint <= before
}

spec fn may_go_on(paints: [Paint], word: Int) -> Bool {
  0 <= word < paints.size and (paints[word] & goes_on) != 0
}

spec fn stop_before(paints: [Paint], asides: [Range], words: [Word]) -> Bool {
  every aside in asides {
    every at in 0..words.size {
      if is_last_before(at, aside, words) { not may_go_on(paints, at) }
    }
  }
}

// Ends a span at the last word before each aside, though its chain runs on.
internal fn part_at_asides(
  edit paints: [Paint],
  words: [Word],
  asides: [Range],
  text_size: ProofOnly<Int>,
) {
  proved require are_in_order(words, text_size) and words.size <= paints.size
  claim every at, paint in paints { is_kept(paint, (old paints)[at]) }
  claim stop_before(paints, asides, words)

  proof words_are_apart(words, text_size)
  for aside in asides {
    invariant every at, paint in paints { is_kept(paint, (old paints)[at]) }

    next = words.partition_point(word => word.range.start < aside.start)
    if next > 0 { paints[next - 1] &= ~goes_on }
  }
}

// The words of a chain make one span, as far as they have one color. No chain goes on over a line
// break, so the lines needn't be looked at.
internal simd fn spans_of(words: [Word], paints: [Paint], text_size: ProofOnly<Int>) -> List<Span> {
  proved require are_in_order(words, text_size)
    and words.size < paints.size
    and is_blank_from(paints, words.size)
  claim never_overlap(result, text_size)
  claim every span in result { is_whole_words(span, words) }
  claim every at, word in words { is_covered(word, result) == has_paint(paints[at]) }
  claim every at, word in words {
    every span in result {
      if covers(span, word) { span.color == color_of(paints[at]) }
    }
  }

  claim every at in 0..words.size - 1 {
    may_go_on(paints, at) or is_parted_after(at, result, words)
  }

  (starts, ends) = edges_of(words.size, paints)
  proof words_are_apart(words, text_size)
  spans = List.filled_by(starts.size, at => {
    paint = paints[starts[at]]
    range = Range { start: words[starts[at]].range.start, end: words[ends[at]].range.end }
    Span { range, color: color_of(paint), is_repeat: (paint & in_repeat) != 0 }
  })

  // The words are in order, so a span covers just those from its first to its last.
  prove every at, span in spans {
    every number, word in words { covers(span, word) == (starts[at] <= number <= ends[at]) }
  }

  // Each word of a span but its last is joined to the next, and that takes the flag.
  prove every at in 0..paints.size {
    if joins_next(paints, at) { may_go_on(paints, at) }
  }

  spans
}

// Returns the first word of each span, and the last.
inline fn edges_of(word_count: Size, paints: [Paint]) -> (List<u32>, List<u32>) {
  proved require word_count < paints.size and is_blank_from(paints, word_count)
  claim are_stretches(result.0, result.1, word_count, paints)

  var starts = List<u32>(), ends = List<u32>(), carry: u64 = 0
  starts.reserve(word_count / 2)
  ends.reserve(word_count / 2)
  var at: Size = 0
  while at < word_count {
    invariant starts == edges_before(at, paints, true) and ends == edges_before(at, paints, false)
    invariant carry == u64(joins_next(paints, at - 1))

    block = paints[at..at + block_size + 1]
    painted = masks.bitmask_x64(k => (block[k] & is_painted) != 0)
    joins = masks.bitmask_x64(k => block[k] == (block[k + 1] | goes_on))
    (opens, closes) = (painted & ~((joins <<% 1) | carry), painted & ~joins)

    prove every k in 0..65 {
      edges_before(at + k, paints, true) == starts + bits_before(k, opens, at)
    }

    prove every k in 0..65 {
      edges_before(at + k, paints, false) == ends + bits_before(k, closes, at)
    }

    add_positions(edit starts, opens, at)
    add_positions(edit ends, closes, at)
    carry = joins >> 63
    at += block_size
  }

  prove every end in word_count..at + 1 {
    edges_before(end, paints, true) == edges_before(word_count, paints, true)
      and edges_before(end, paints, false) == edges_before(word_count, paints, false)
  }

  proof edges_pair_off(word_count, paints)
  (starts, ends)
}

inline fn add_positions(edit positions: List<u32>, mask: u64, offset: Size) {
  claim positions == old positions + bits_before(64, mask, offset)

  var bits = mask
  spec var from = 0
  while bits != 0 {
    invariant 0 <= from <= 64 and positions == old positions + bits_before(from, mask, offset)
    invariant every k in 0..64 { has_bit(bits, k) == (k >= from and has_bit(mask, k)) }

    bit = masks.first_set_bit(bits)
    prove every k in from..bit + 1 {
      bits_before(k, mask, offset) == bits_before(from, mask, offset)
    }

    positions.push(u32(offset + bit))
    bits = masks.clear_first_set_bit(bits)
    spec from = bit + 1
  }

  prove every k in from..65 {
    bits_before(k, mask, offset) == bits_before(from, mask, offset)
  }
}
