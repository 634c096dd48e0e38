// The words that claims use for where spans lie.

import ./painting { Span }
import ./ranges { Range }
import ./words { Word }

// No span is empty, each ends before any later one starts, and none goes past `end`.
pub spec fn never_overlap(spans: [Span], end: Int) -> Bool {
  every at, span in spans {
    span.range.start < span.range.end <= end
      and every before in 0..at { spans[before].range.end <= span.range.start }
  }
}

// A span starts where a word does, ends where a word does, and cuts none in two.
pub spec fn is_whole_words(span: Span, words: [Word]) -> Bool {
  (any word in words { word.range.start == span.range.start })
    and (any word in words { word.range.end == span.range.end })
    and every word in words {
      covers(span, word) or word.range.end <= span.range.start or span.range.end <= word.range.start
    }
}

// If an aside starts between two words, no span has them both.
pub spec fn part_around(spans: [Span], asides: [Range], words: [Word]) -> Bool {
  every aside in asides {
    every at in 0..words.size {
      if is_last_before(at, aside, words) { is_parted_after(at, spans, words) }
    }
  }
}

pub spec fn is_last_before(at: Int, aside: Range, words: [Word]) -> Bool {
  0 <= at < words.size - 1 and words[at].range.start < aside.start <= words[at + 1].range.start
}

pub spec fn is_parted_after(at: Int, spans: [Span], words: [Word]) -> Bool {
  0 <= at < words.size - 1 and every span in spans {
    not (covers(span, words[at]) and covers(span, words[at + 1]))
  }
}

pub spec fn covers(span: Span, word: Word) -> Bool {
  span.range.start <= word.range.start and word.range.end <= span.range.end
}

pub spec fn is_covered(word: Word, spans: [Span]) -> Bool {
  any span in spans { covers(span, word) }
}
