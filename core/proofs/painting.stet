// Why the starts and the ends that `spans_of` finds by masks pair off into spans.

part of painting

// A painted word's span takes in the next word too.
spec fn joins_next(paints: [Paint], word: Int) -> Bool {
  0 <= word < paints.size - 1 and paints[word] == (paints[word + 1] | goes_on)
}

spec fn has_paint_at(paints: [Paint], word: Int) -> Bool {
  0 <= word < paints.size and has_paint(paints[word])
}

// Returns the words before `end` that start a span, or those that end one.
spec fn edges_before(end: Int, paints: [Paint], are_starts: Bool) -> [Int] {
  decreases end

  if end <= 0 { return [] }
  word = end - 1
  is_edge =
    has_paint_at(paints, word) and not joins_next(paints, if are_starts { word - 1 } else { word })
  edges_before(word, paints, are_starts) + if is_edge { [word] } else { [] }
}

// Returns the positions of a mask's bits below `end`.
spec fn bits_before(end: Int, mask: u64, offset: Int) -> [Int] {
  decreases end

  if end <= 0 { return [] }
  bits_before(end - 1, mask, offset) + if has_bit(mask, end - 1) { [offset + end - 1] } else { [] }
}

// Each start has its end, but for the last if that span is still open at `end`.
spec fn pair_off(starts: [Int], ends: [Int], end: Int, paints: [Paint]) -> Bool {
  is_open = has_paint_at(paints, end - 1) and joins_next(paints, end - 1)
  starts.size == ends.size + Int(is_open)
    and (every at, first in starts {
      last = ends.get(at) else end
      0 <= first <= last
        and first < end
        and (at >= ends.size or last < end)
        and (every before in 0..at { ends[before] < first })
        and (every word in first..min(last, end - 1) { joins_next(paints, word) })
        and every word in first..last + 1 { is_like(paints, word, first) }
    })
    and every word in 0..end {
      if has_paint_at(paints, word) {
        any at, first in starts { first <= word <= (ends.get(at) else end) }
      }
    }
}

// The same once every span is closed: these stretches are in order, each is of joined words of one
// color, and together they have all the painted words.
spec fn are_stretches(starts: [u32], ends: [u32], count: Int, paints: [Paint]) -> Bool {
  starts.size == ends.size
    and (every at, first in starts {
      first <= ends[at] < count
        and (every before in 0..at { ends[before] < first })
        and (every word in first..ends[at] { joins_next(paints, word) })
        and every word in first..ends[at] + 1 { is_like(paints, word, first) }
    })
    and every word in 0..count {
      if has_paint_at(paints, word) {
        any at, first in starts { first <= word <= ends[at] }
      }
    }
}

spec fn is_like(paints: [Paint], word: Int, first: Int) -> Bool {
  has_paint_at(paints, word)
    and has_paint_at(paints, first)
    and color_of(paints[word]) == color_of(paints[first])
}

proof fn joined_words_are_alike(paints: [Paint], word: Int) {
  require joins_next(paints, word)
  claim has_paint(paints[word]) == has_paint(paints[word + 1])
  claim color_of(paints[word]) == color_of(paints[word + 1])
}

proof fn edges_pair_off(end: Int, paints: [Paint]) {
  require end >= 0
  claim pair_off(edges_before(end, paints, true), edges_before(end, paints, false), end, paints)
  decreases end

  if end > 0 {
    edges_pair_off(end - 1, paints)
    if joins_next(paints, end - 2) { joined_words_are_alike(paints, end - 2) }
    if joins_next(paints, end - 1) { joined_words_are_alike(paints, end - 1) }
  }
}
