// Says what counts as a rhyme.
//
// A chain is a run of syllables that matches an earlier run, pair by pair. Each side stays in one
// line and stops at the end of a word, and the two don't overlap. It's as long as it can be.

import rhymes { Options }
import ./track { Beat }

// A chain starts on a stress, though between line ends one side's is enough, as in "be" and
// "eternity". A word doesn't rhyme with itself, but may carry a chain on: "hold me", "told me".
pub fn can_open(a: Beat, b: Beat) -> Bool {
  stresses = Int(a.syllable.stress != :unstressed) + Int(b.syllable.stress != :unstressed)
  a.entry_id != b.entry_id and (stresses == 2 or (stresses == 1 and a.ends_line and b.ends_line))
}

// What decides whether a chain is heard.
pub data Facts {
  syllables: Size,
  total: Size,
  words_apart: Size,
  lines_apart: Size,
  ends_both_lines: Bool,
  is_last_pair_perfect: Bool,
}

// Every nearby rhyme is reported, but of a word's distant rhymes only the best one is.
pub type Hearing = unheard | nearby | distant

pub fn hearing(chain: Facts, options: Options) -> Hearing {
  if chain.syllables == 0 or chain.total < options.min_total_score { return :unheard }
  if chain.words_apart <= options.word_reach { return :nearby }
  if chain.ends_both_lines and chain.lines_apart <= options.line_reach { return :nearby }
  if chain.ends_both_lines and chain.is_last_pair_perfect { return :distant }
  if chain.syllables >= options.long_chain { :distant } else { :unheard }
}
