// Says what counts as a rhyme.
//
// A chain is a run of syllables that matches an earlier run, pair by pair. Each side stays in one
// line and stops at the end of a word, and the two don't overlap. It's as long as it can be.

import ./syllables { Syllable, is_stressed }
import ./track { Beat }

pub type Threshold = Int where 1 <= it <= 100
pub type ChainLength = Int where it >= 1

pub data Options {
  // What each pair of syllables in a chain has to score. 65 is the same vowel and stress.
  min_pair_score: Threshold = 65,
  // What a chain's pairs have to add up to. By default only a chain of one syllable can fall short.
  min_total_score: Size = 85,
  // Any rhyme is heard if its two sides end this many words apart, or fewer.
  word_reach: Size = 16,
  // A rhyme between the ends of lines is heard this many lines apart, or fewer.
  line_reach: Size = 4,
  // A chain of this many syllables, or more, is heard at any distance.
  long_chain: ChainLength = 4,
}

// A chain starts on a stress, though between line ends one side's is enough, as in "be" and
// "eternity". A word doesn't rhyme with itself, but may carry a chain on: "hold me", "told me".
internal fn can_open(a: Beat, b: Beat) -> Bool {
  a.entry_id != b.entry_id
    and has_opening_stress(a.syllable, b.syllable, a.ends_line and b.ends_line)
}

internal fn has_opening_stress(a: Syllable, b: Syllable, ends_both_lines: Bool) -> Bool {
  Int(is_stressed(a)) + Int(is_stressed(b)) + Int(ends_both_lines) >= 2
}

// What decides whether a chain is heard.
internal data Facts {
  syllables: Size,
  total: Size,
  words_apart: Size,
  lines_apart: Size,
  ends_both_lines: Bool,
  is_last_pair_perfect: Bool,
}

// Every nearby rhyme is reported, but of a word's distant rhymes only the best one is.
internal type Hearing = unheard | nearby | distant

internal fn hearing(chain: Facts, options: Options) -> Hearing {
  if chain.syllables == 0 or chain.total < options.min_total_score { return :unheard }
  if chain.words_apart <= options.word_reach { return :nearby }
  if chain.ends_both_lines and chain.lines_apart <= options.line_reach { return :nearby }
  if chain.ends_both_lines and chain.is_last_pair_perfect { return :distant }
  if chain.syllables >= options.long_chain { :distant } else { :unheard }
}
