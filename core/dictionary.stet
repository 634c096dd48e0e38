// A pronunciation list, with each pronunciation cut into syllables.

import ./entries { Builder, Entries }
import ./listing { Reader }
import ./problems { ParseError }
import ./scores { Scorer }
import ./sounds { Sounds }
import ./spelling

pub type Dictionary { internal readonly entries: Entries, internal readonly scorer: Scorer }

// Reads a list in the format of the CMU Pronouncing Dictionary, whose symbols `sounds` declares.
//
//     ;;; a comment
//     read R EH1 D
//     read(2) R IY1 D  # another comment
//
// A word's pronunciations keep the order of their lines, whatever numbers they have in brackets.
pub fn Dictionary.parse(text: Str, take sounds: Sounds) -> Dictionary fails ParseError {
  list = text.trim_prefix("\u{feff}")
  var reader = Reader.new(list, sounds), builder = Builder.new(list.count("\n") + 1, list.size)
  var line_number = 0, start: Size = 0, key = List<u8>()
  while start < list.size {
    line_number += 1
    line = reader.read(list, start, sounds) catch problem {
      fail ParseError { line: line_number, problem }
    }

    if line.word is some(word) {
      spelling.write_key(word, edit key)
      builder.add(key, reader.syllables)
    }

    start = line.next
  }

  entries = builder.finish(sounds.weak_words)
  Dictionary { entries, scorer: Scorer.new(sounds, take reader.inventory) }
}

// Says how many pronunciations the list gives for a word, which is 0 if it isn't there.
pub fn Dictionary.pronunciation_count(self, word: Str) -> Int {
  entry = @entries.find(spelling.key(word)) else return 0
  @entries.pronunciations(entry).size
}
