// Compares how lists and lyrics are read with the way that the slow reference reads them.

import random { Rng }
import rhymes { Dictionary, Sounds }
import ./made_up { one_of }
import ./slow_reference/dictionary as reference_dictionary
import ./slow_reference/lyric { Lyric }
import ./slow_reference/sounds as reference_sounds

const english: Str = embed "../core/english.txt"

// Words are made of these. Some come to just under and just over 8 and 16 bytes.
const stems: List<Str> = [
  "a",
  "I",
  "the",
  "Rock",
  "n",
  "7",
  "x",
  "abcdefg",
  "ABCDEFGH",
  "abcdefghijklmno",
  "abcdefghijklmnop",
  "é",
  "E\u{301}",
  "\u{212a}",
  "k",
  "歌",
  "*",
  "$",
]

const joints: List<Str> = [
  "",
  "",
  "",
  "'",
  "'",
  "-",
  "-",
  "’",
  "\u{2011}",
  "\u{ad}",
  "--",
  "''",
  ".",
  ".",
  ".’",
  "'.",
  "..",
  "´",
  "`",
  "′",
  "＇",
  "‛",
  "\u{200e}",
  "\u{200f}",
  "!",
  "#%&@_",
  "!\u{ad}!",
]

const gaps: List<Str> = [
  " ",
  " ",
  " ",
  " ",
  " ",
  " ",
  ", ",
  "\n",
  "\n",
  "\n",
  "\r\n",
  "\r",
  "\n\n",
  "\t",
  "\u{0}",
  " - ",
  " ' ",
  "—",
  "“",
  "\u{a0}",
  "\u{200b}",
  "\u{301}",
  "🎸",
  "[",
  "]",
  "\n[",
  "]\n",
  "\n\u{feff} [",
  "] \u{a0}\n",
  "\n\u{200f}[",
  "]\u{200b}\n",
  "@",
  "`",
  "\{",
  "/",
  ":",
]

fn any_word(edit rng: Rng) -> Text {
  var word = ""
  if rng.below(8) == 0 { word.add(one_of(edit rng, joints)) }
  word.add(one_of(edit rng, stems))
  while rng.below(3) == 0 {
    word.add("{one_of(edit rng, joints)}{one_of(edit rng, stems)}")
  }

  if rng.below(8) == 0 { word.add(one_of(edit rng, joints)) }
  word
}

// One line in `mistake_rate` has something that may be wrong with it.
pub fn any_list(edit rng: Rng, mistake_rate: Int) -> Text {
  numbers: List<Str> = ["", "", "", "", "(2)", "(13)", "(x)", "()", ")", "(1)(2)"]
  spaces: List<Str> = [" ", " ", " ", " ", "  ", "\t", "\u{c}", "\r", " "]
  phones: List<Str> = ["AE1", "AE0", "IY1", "IH2", "T", "T", "N", "NG", "S", "D"]
  mistakes: List<Str> = ["AE", "T1", "AE3", "É1", "1", "#", "T\u{b}", "T\u{0}", "ABCDEFGHIJ1", "\n"]
  ends: List<Str> = [
    "\n", "\n", "\n", "\r\n", " \n", " #É T\n", "\n\n", "\n;;; x\n", "\n# y\n", "\n ",
  ]
  var list = "", word = "#a"
  for _ in 0..rng.below(120) {
    if rng.below(6) > 0 { word = any_word(edit rng) }
    list.add("{word}{one_of(edit rng, numbers)}")
    if rng.below(mistake_rate) == 0 { list.add(" {one_of(edit rng, mistakes)}") }
    for _ in 0..=rng.below(if rng.below(20) == 0 { 40 } else { 5 }) {
      list.add("{one_of(edit rng, spaces)}{one_of(edit rng, phones)}")
    }

    list.add(one_of(edit rng, ends))
  }

  if rng.below(2) == 0 { list.trim_end() } else { list }
}

// A stretch is sometimes sung again, so that there are repeats.
pub fn any_lyric(edit rng: Rng, words: Int) -> Text {
  var pieces = List<Text>()
  for _ in 0..words {
    pieces.push("{any_word(edit rng)}{one_of(edit rng, gaps)}")
    if rng.below(30) == 0 { pieces.append(copy pieces.last_items(rng.below(20))) }
  }

  if rng.below(2) == 0 { pieces.push(any_word(edit rng)) }
  pieces.join("")
}

test "a list is refused for the same reason, or has the same words" (seed: u64) {
  var rng = random.new(seed)
  list = any_list(edit rng, 100)
  reference = reference_dictionary.Dictionary.parse(
    list,
    reference_sounds.Sounds.parse(english),
  ) catch e {
    _ = Dictionary.parse(list, Sounds.english()) catch found {
      expect found == e
      return
    }

    panic("the list was accepted")
  }

  dictionary = Dictionary.parse(list, Sounds.english())
  for field in list.words() {
    for word in [field, field.cut('(').0, field.cut_last('(').0] {
      expect dictionary.pronunciation_count(word) == reference.pronunciation_count(word)
    }
  }
}

test "a lyric has the same words, lines and verses" (seed: u64) {
  var rng = random.new(seed)
  list = any_list(edit rng, 1 << 56)
  text = any_lyric(edit rng, rng.below(if rng.below(4) == 0 { 2000 } else { 200 }))
  reference = reference_dictionary.Dictionary.parse(list, reference_sounds.Sounds.parse(english))
  lyric = Lyric.parse(text, reference)
  song = rhymes.highlight(text, Dictionary.parse(list, Sounds.english()))
  expect song.words.map(word => (word.range, word.pronunciation is none))
    == lyric.words.map(word => (word.range, word.entry is none))

  expect song.lines.map(line => (line.range, line.words, line.repeat_of))
    == lyric.lines.map(line => (line.range, line.words, line.repeat_of))

  expect song.verses.map(verse => (verse.label, verse.lines, verse.repeat_of))
    == lyric.verses.map(verse => (verse.label, verse.lines, verse.repeat_of))
}
