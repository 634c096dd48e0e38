// The words that claims use for where spans lie.

import ./painting { Span }
import ./words { Word }

// No span is empty, each ends before any later one starts, and none goes past `end`.
pub spec fn never_overlap(spans: [Span], end: Int) -> Bool {
  every at, span in spans {
    span.range.start < span.range.end <= end
      and every before in 0..at { spans[before].range.end <= span.range.start }
  }
}

// A span starts where a word does, ends where a word does, and cuts none in two.
pub spec fn is_whole_words(span: Span, words: [Word]) -> Bool {
  (any word in words { word.range.start == span.range.start })
    and (any word in words { word.range.end == span.range.end })
    and every word in words {
      covers(span, word) or word.range.end <= span.range.start or span.range.end <= word.range.start
    }
}

pub spec fn covers(span: Span, word: Word) -> Bool {
  span.range.start <= word.range.start and word.range.end <= span.range.end
}

pub spec fn is_covered(word: Word, spans: [Span]) -> Bool {
  any span in spans { covers(span, word) }
}
