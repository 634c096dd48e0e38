// Makes up small languages and lyrics in them. With so few sounds, rhymes, chains and ties are
// common. Everything is kept as plain data too, so that a test needn't ask the package what it
// read.

import random { Rng }
import rhymes { Dictionary, Options, Range, Song, Sounds }

// Vowels and consonants are each numbered from 0. `stress` is CMU's digit.
pub data Syllable { vowel: Int, stress: Int, ending: List<Int> }

// A word with no pronunciations is left out of the list.
pub data Word { is_weak: Bool, pronunciations: List<List<Syllable>> }

pub data World {
  vowel_likeness: List<List<Int>>,
  consonant_likeness: List<List<Int>>,
  droppable: List<Int>,
  vocabulary: List<Word>,
  // Indexes into the vocabulary. An empty line ends a verse.
  lines: List<List<Int>>,
  options: Options,
}

// `ranges` says where each word was written.
pub data Written { text: Text, ranges: List<Range> }

pub fn World.new(seed: u64) -> World {
  var rng = random.new(seed)
  vowels = 1 + rng.below(4)
  consonants = 1 + rng.below(3)
  vocabulary = List.filled_by(2 + rng.below(24), _ => any_word(edit rng, vowels, consonants))
  longest = pick(edit rng, [2, 6, 12, 70])
  var lines = List<List<Int>>()
  for _ in 0..rng.below(240 / longest) {
    line: List<Int> = match rng.below(8) {
      0 => []
      1 | 2 if not lines.is_empty() => lines[rng.below(lines.size)]
      else => List.filled_by(1 + rng.below(longest), _ => rng.below(vocabulary.size))
    }

    lines.push(line)
  }

  World {
    vowel_likeness: any_likeness(edit rng, vowels),
    consonant_likeness: any_likeness(edit rng, consonants),
    droppable: List.filled_by(consonants, _ => rng.below(101)),
    vocabulary,
    lines,
    options: if rng.below(3) == 0 { Options {} } else { any_options(edit rng) },
  }
}

fn pick(edit rng: Rng, choices: [Int]) -> Int { choices[rng.below(choices.size)] }

pub fn any_options(edit rng: Rng) -> Options {
  Options {
    min_pair_score: pick(edit rng, [1, 50, 65, 85, 100]),
    min_total_score: pick(edit rng, [0, 85, 100, 180]),
    word_reach: pick(edit rng, [0, 1, 5, 60, 1 << 56]),
    line_reach: pick(edit rng, [0, 1, 4, 30, 1 << 56]),
    long_chain: pick(edit rng, [1, 2, 3, 4, 6, Int.max_value()]),
  }
}

fn any_word(edit rng: Rng, vowels: Int, consonants: Int) -> Word {
  pronunciations = List.filled_by(pick(edit rng, [0, 1, 1, 1, 1, 1, 1, 1, 1, 2, 2, 3]), _ => {
    List.filled_by(pick(edit rng, [0, 1, 1, 1, 1, 1, 1, 1, 2, 2, 2, 2, 3, 4]), _ => Syllable {
      vowel: rng.below(vowels),
      stress: pick(edit rng, [0, 0, 1, 1, 1, 2]),
      ending: List.filled_by(pick(edit rng, [0, 1, 1, 2, 3]), _ => rng.below(consonants)),
    })
  })

  Word { is_weak: rng.below(6) == 0, pronunciations }
}

fn any_likeness(edit rng: Rng, size: Int) -> List<List<Int>> {
  var likeness = List.filled(size, List.filled(size, 100))
  for a in 0..size {
    for b in 0..a {
      percent = pick(edit rng, [0, 33, 70, 99, 100])
      likeness[a][b] = percent
      likeness[b][a] = percent
    }
  }

  likeness
}

pub fn name_of(word: Int) -> Text { "é{word}" }

// Writes the lyric with varied case, punctuation and line breaks.
pub fn World.write(self, seed: u64) -> Written {
  gaps: List<Str> = [" ", " ", ", ", " — ", "-", " 🎸 ", "\t(", "” "]
  breaks: List<Str> = ["\n", "\r\n", "!\n", " \r "]
  var rng = random.new(seed), text = "", ranges = List<Range>()
  for line in @lines {
    for at, word in line {
      if at > 0 { text.add(gaps[rng.below(gaps.size)]) }
      start = text.size
      text.add(if rng.below(4) == 0 { "E\u{301}{word}" } else { name_of(word) })
      ranges.push(Range { start, end: text.size })
    }

    text.add(breaks[rng.below(breaks.size)])
  }

  Written { text, ranges }
}

pub fn World.highlight(self, text: Str) -> Song {
  rhymes.highlight(text, Dictionary.parse(@list_text(), Sounds.parse(@table_text())), @options)
}

pub fn World.table_text(self) -> Text {
  var text = "consonants onset\n"
  for a, row in @vowel_likeness {
    text.add("vowels v{a}_\n")
    for b in 0..a { text.add("similar {row[b]} v{a}_ v{b}_\n") }
  }

  for a, row in @consonant_likeness {
    text.add("consonants c{a}\ndroppable {@droppable[a]} c{a}\n")
    for b in 0..a { text.add("similar {row[b]} c{a} c{b}\n") }
  }

  for index, word in @vocabulary {
    if word.is_weak { text.add("weak {name_of(index)}\n") }
  }

  text
}

pub fn World.list_text(self) -> Text {
  var text = ""
  for index, word in @vocabulary {
    for syllables in word.pronunciations {
      text.add("{name_of(index)} onset")
      for syllable in syllables {
        text.add(" v{syllable.vowel}_{syllable.stress}")
        for consonant in syllable.ending { text.add(" c{consonant}") }
      }

      text.add("\n")
    }
  }

  text
}
