// Makes up small languages and lyrics in them. Few sounds are in common use, so rhymes, chains and
// ties are frequent. Everything is kept as plain data too, so that a test needn't ask the package
// what it read.

import random { Rng }
import rhymes { Dictionary, Options, Pick, Range, Song, Sounds }
import ./made_up { one_of }

// Vowels and consonants are each numbered from 0. `stress` is CMU's digit.
pub data Syllable { vowel: Int, stress: Int, ending: List<Int> }

// A word with no pronunciations is left out of the list.
pub data Word { spelling: Text, is_weak: Bool, pronunciations: List<List<Syllable>> }

pub data World {
  vowel_likeness: List<List<Int>>,
  consonant_likeness: List<List<Int>>,
  droppable: List<Int>,
  vocabulary: List<Word>,
  // The list begins with this many words that are never sung. Each has an ending of its own, which
  // makes the vocabulary's endings rare.
  unsung_words: Int,
  // Indexes into the vocabulary. An empty line ends a verse.
  lines: List<List<Int>>,
  options: Options,
}

// Says where each word was written, and each verse's label.
pub data Written { text: Text = "", ranges: List<Range> = [], labels: List<Range?> = [] }

pub fn World.new(seed: u64) -> World {
  var rng = random.new(seed)

  // The vectors tell 63 vowels apart, 16 at a time, and 63 endings. The table for single pairs has
  // 512 endings.
  vowels = one_of(edit rng, [1, 2, 3, 4, 4, 4, 15, 16, 17, 19, 34, 50, 64, 65, 67])
  unsung_words = if rng.below(30) == 0 { 520 } else { one_of(edit rng, [0, 0, 58, 70]) }
  consonants = 1 + rng.below(3)
  vocabulary = List.filled_by(2 + rng.below(24), n => any_word(edit rng, n, vowels, consonants))
  longest = one_of(edit rng, [2, 6, 12, 70])
  var lines = List<List<Int>>()
  for _ in 0..rng.below(240 / longest) {
    line: List<Int> = match rng.below(8) {
      0 => []
      1 | 2 if not lines.is_empty() => lines[rng.below(lines.size)]
      else => List.filled_by(1 + rng.below(longest), _ => rng.below(vocabulary.size))
    }

    lines.push(line)
  }

  World {
    vowel_likeness: any_likeness(edit rng, vowels),
    consonant_likeness: any_likeness(edit rng, consonants),
    droppable: List.filled_by(consonants, _ => rng.below(101)),
    vocabulary,
    unsung_words,
    lines,
    options: if rng.below(3) == 0 { Options {} } else { any_options(edit rng) },
  }
}

pub fn any_options(edit rng: Rng) -> Options {
  Options {
    min_pair_score: one_of(edit rng, [1, 50, 65, 85, 100]),
    min_total_score: one_of(edit rng, [0, 85, 100, 180]),
    word_reach: one_of(edit rng, [0, 1, 5, 60, 1 << 56]),
    line_reach: one_of(edit rng, [0, 1, 4, 30, 1 << 56]),
    long_chain: one_of(edit rng, [1, 2, 3, 4, 6, Int.max_value()]),
  }
}

fn any_word(edit rng: Rng, number: Int, vowels: Int, consonants: Int) -> Word {
  pronunciations = List.filled_by(one_of(edit rng, [0, 1, 1, 1, 1, 1, 1, 1, 1, 2, 2, 3]), _ => {
    List.filled_by(one_of(edit rng, [0, 1, 1, 1, 1, 1, 1, 1, 2, 2, 2, 2, 3, 4]), _ => Syllable {
      vowel: vowels - 1 - rng.below(if rng.below(8) == 0 { vowels } else { min(vowels, 4) }),
      stress: one_of(edit rng, [0, 0, 1, 1, 1, 2]),
      ending: List.filled_by(one_of(edit rng, [0, 1, 1, 2, 3]), _ => rng.below(consonants)),
    })
  })

  spelling = any_spelling(edit rng, number, not pronunciations.is_empty())
  Word { spelling, is_weak: rng.below(6) == 0, pronunciations }
}

// Most are plain English, and some of those are just under or over the 16 bytes of the quick
// lookup. Only a listed word is sure to keep its hyphen, or an apostrophe at its edge.
fn any_spelling(edit rng: Rng, number: Int, is_listed: Bool) -> Text {
  match rng.below(12) {
    0 => "é{number}"
    1 => "d{number}'t"
    2 if is_listed => "w{number}in'"
    3 if is_listed => "'t{number}"
    4 if is_listed => "x-r{number}"
    5 | 6 => "w{number}".pad_end(one_of(edit rng, [7, 8, 9, 15, 16, 17, 30]), 'o')
    7 => "w{number}{["**", "$", "!", "&_"][number % 4]}w0"
    8 => "w{number}.{["w0", "'s"][number % 2]}"
    else => "w{number}"
  }
}

fn any_likeness(edit rng: Rng, size: Int) -> List<List<Int>> {
  var likeness = List.filled(size, List.filled(size, 100))
  for a in 0..size {
    for b in 0..a {
      percent = one_of(edit rng, [0, 33, 70, 99, 100])
      likeness[a][b] = percent
      likeness[b][a] = percent
    }
  }

  likeness
}

// Returns the lines of each verse.
pub fn World.verses(self) -> List<List<List<Int>>> {
  var verses: List<List<List<Int>>> = [[]]
  for line in @lines {
    if line.is_empty() { verses.push([]) } else { verses[verses.size - 1].push(line) }
  }

  verses.filter(verse => not verse.is_empty())
}

// Writes the lyric with varied case, punctuation, line breaks and labels.
pub fn World.write(self, seed: u64) -> Written {
  breaks: List<Str> = ["\n", "\r\n", "!\n", " \r "]
  var rng = random.new(seed), written = Written {}, label: Range? = none
  for index, line in @lines {
    if line.is_empty() and rng.below(2) == 0 {
      // A label has a word of the language in it, which mustn't be heard.
      start = written.text.size + 1
      written.text.add("[Verse {@vocabulary[rng.below(@vocabulary.size)].spelling}]\n")
      label = Range { start, end: written.text.size - 2 }
      continue
    }

    if not line.is_empty() and (index == 0 or @lines[index - 1].is_empty()) {
      written.labels.push(label.take())
    }

    written.add_words(edit rng, line.map(word => @vocabulary[word].spelling))
    if index < @lines.size - 1 or rng.below(2) == 0 {
      written.text.add(breaks[rng.below(breaks.size)])
    }
  }

  written
}

fn Written.add_words(edit self, edit rng: Rng, spellings: [Text]) {
  gaps: List<Str> = [" ", " ", " ", " ", ", ", " — ", " 🎸 ", "\t(", "” "]
  var can_hyphenate = false
  for at, spelling in spellings {
    is_bare = spelling.trim_chars("'") == spelling and not spelling.has('-')
    is_quoted = is_bare and rng.below(12) == 0
    if can_hyphenate and is_bare and not is_quoted and rng.below(8) == 0 {
      @text.add("-")
    } else if at > 0 {
      @text.add(gaps[rng.below(gaps.size)])
    }

    if is_quoted { @text.add("'") }
    start = @text.size
    @text.add(match rng.below(6) {
      0 => spelling.upper_ascii()
      1 => spelling.replace("é", "E\u{301}").replace("'", "’")
      else => spelling
    })

    @ranges.push(Range { start, end: @text.size })
    if is_quoted { @text.add("'") }
    can_hyphenate = is_bare and not is_quoted
  }
}

pub fn World.dictionary(self) -> Dictionary {
  Dictionary.parse(@list_text(), Sounds.parse(@table_text()))
}

pub fn World.highlight(self, text: Str, picks: [Pick] = []) -> Song {
  rhymes.highlight(text, @dictionary(), @options, picks)
}

// Most are in a word that has a choice. Some fall just outside a word, or just outside its choices.
pub fn World.any_picks(self, written: Written, seed: u64) -> List<Pick> {
  var rng = random.new(seed), picks = List<Pick>()
  rarity = one_of(edit rng, [2, 4, 20])
  for at, spelling in @lines.flatten() {
    (range, count) = (written.ranges[at], @vocabulary[spelling].pronunciations.size)
    while rng.below(if count > 1 { rarity } else { 20 }) == 0 {
      picks.push(Pick {
        position: range.start - 1 + rng.below(range.end - range.start + 2),
        pronunciation: if rng.below(8) == 0 {
          one_of(edit rng, [-1, count])
        } else {
          rng.below(max(1, count))
        },
      })
    }
  }

  rng.shuffle(edit picks)
  picks
}

pub fn World.table_text(self) -> Text {
  var text = "consonants onset\n"
  for digit in 0..10 { text.add("consonants u{digit}\n") }
  for a, row in @vowel_likeness {
    text.add("vowels v{a}_\n")
    for b in 0..a { text.add("similar {row[b]} v{a}_ v{b}_\n") }
  }

  for a, row in @consonant_likeness {
    text.add("consonants c{a}\ndroppable {@droppable[a]} c{a}\n")
    for b in 0..a { text.add("similar {row[b]} c{a} c{b}\n") }
  }

  for word in @vocabulary {
    if word.is_weak { text.add("weak {word.spelling}\n") }
  }

  text
}

// An abbreviation such as "w7.w0" is listed with a closing full stop.
pub fn World.list_text(self) -> Text {
  var text = ""
  for n in 0..@unsung_words {
    text.add("unsung{n} v0_1 u{n / 100} u{n / 10 % 10} u{n % 10}\n")
  }

  for word in @vocabulary {
    closing = if word.spelling.ends_with(".w0") { "." } else { "" }
    for syllables in word.pronunciations {
      text.add("{word.spelling}{closing} onset")
      for syllable in syllables {
        text.add(" v{syllable.vowel}_{syllable.stress}")
        for consonant in syllable.ending { text.add(" c{consonant}") }
      }

      text.add("\n")
    }
  }

  text
}
