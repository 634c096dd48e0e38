// Says what counts as a rhyme.
//
// A chain is a run of syllables that matches an earlier run, pair by pair. Each side stays in one
// line and stops at the end of a word, and the two don't overlap. It's as long as it can be.

import ./syllables { Syllable, is_stressed, stated_stress }

pub type Threshold = Int where 1 <= it <= 100
pub type ChainLength = Int where it >= 1

pub data Options {
  // What each pair of syllables in a chain has to score. 65 is the same vowel and stress.
  min_pair_score: Threshold = 65,
  // What a chain's pairs have to add up to. By default only a chain of one syllable can fall short.
  min_total_score: Size = 85,
  // Any rhyme is heard if its two sides end this many words apart, or fewer.
  word_reach: Size = 16,
  // A rhyme between the ends of lines is heard this many lines apart, or fewer.
  line_reach: Size = 4,
  // A chain of this many syllables, or more, is heard at any distance.
  long_chain: ChainLength = 4,
  // The text is a lyric sheet, with ad libs, repeat marks and section headings that aren't sung.
  is_sheet: Bool = false,
}

// A chain starts on a stress, though between the last syllables of two lines one side's is enough,
// as in "be" and "eternity". It also takes two different words, which is for the caller to check.
internal fn has_opening_stress(a: Syllable, b: Syllable, ends_both_lines: Bool) -> Bool {
  spec is_a_stressed = stated_stress(a) != 0
  spec is_b_stressed = stated_stress(b) != 0

  claim result
    == if ends_both_lines {
      is_a_stressed or is_b_stressed
    } else {
      is_a_stressed and is_b_stressed
    }

  Int(is_stressed(a)) + Int(is_stressed(b)) + Int(ends_both_lines) >= 2
}
