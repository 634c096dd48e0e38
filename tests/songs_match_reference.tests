// Compares everything in a song with what the slow reference answers.

import random { Rng }
import rhymes { Dictionary, Options, Pick, Sounds }
import ./reading_matches_reference { any_list, any_lyric }
import ./slow_reference/dictionary as reference_dictionary
import ./slow_reference/song as reference_song
import ./slow_reference/sounds as reference_sounds
import ./worlds { World, any_options }

const english: Str = embed "../core/english.txt"
const real_list: Str = embed "../demo/words.dict"
const real_lyric: Str = embed "../demo/lyric.txt"

fn expect_same(text: Str, list: Str, table: Str, options: Options, picks: [Pick] = []) {
  reference = reference_dictionary.Dictionary.parse(list, reference_sounds.Sounds.parse(table))
  expected = reference_song.analyze(text, reference, options, picks)
  found = rhymes.highlight(text, Dictionary.parse(list, Sounds.parse(table)), options, picks)
  expect found.words == expected.words
  expect found.rhymes == expected.rhymes
  expect found == expected
}

test "a real song" { expect_same(real_lyric, real_list, english, Options {}) }

test "small languages" (seed: u64) {
  set_time_limit(120s)
  world = World.new(seed)
  expect_same(world.write(seed).text, world.list_text(), world.table_text(), world.options)
}

test "small languages, with picks" (seed: u64) {
  set_time_limit(120s)
  world = World.new(seed)
  written = world.write(seed)
  picks = world.any_picks(written, seed)
  expect_same(written.text, world.list_text(), world.table_text(), world.options, picks)
}

test "odd spellings" (seed: u64) {
  set_time_limit(120s)
  var rng = random.new(seed)
  list = any_list(edit rng, 1 << 56)
  expect_same(any_lyric(edit rng, rng.below(200)), list, english, Options {})
}

// A sheet is made of these, run together.
const sheet_pieces = "(|(|)|)|[|[|]|]| | | | |\n|\n|\n\n|\r\n|\r|\u{a0}|\u{feff}|:|,|*|'|é"
  + "|cold|gold|night|light| cold night| gold light|(oh)|[oh]|\n[Solo]|\n[ SOLO: Ann]"
  + "|x|2|×|٣| x2| x2| 10X| ×3|\nHook|\nHook:|\n(hook|\n(HOOK)|\n Verse 2|:\n|)\n"
  + "|\u{200b}|\u{200b}\n|\n\u{200e}|\u{ad}\n| x2\u{200d}| :"

test "odd sheets" (seed: u64) {
  set_time_limit(120s)
  var rng = random.new(seed)
  pieces = sheet_pieces.split('|').list()
  text = List.filled_by(rng.below(300), _ => pieces[rng.below(pieces.size)]).join("")
  expect_same(text, real_list, english, Options { is_sheet: true })
}

test "odd sheets, with picks at any byte" (seed: u64) {
  set_time_limit(120s)
  var rng = random.new(seed)
  pieces = sheet_pieces.split('|').list()
  text = List.filled_by(rng.below(300), _ => pieces[rng.below(pieces.size)]).join("")
  list = "{real_list}\ncold K AY1 T\ngold G EY1\nnight N OW1 L D\nhook HH UH1 K\nhook HH EY1"
  picks = List.filled_by(text.size / 4, _ => Pick {
    position: rng.below(text.size + 1),
    pronunciation: rng.below(3),
  })

  expect_same(text, list, english, Options { is_sheet: true }, picks)
}

test "sheets of a few labels and lines, in any order" (seed: u64) {
  var rng = random.new(seed)
  lines: List<Str> = [
    "", "", "* *", "(oh)", "[Hook]", "hook x2:", "(Verse)", "[Solo]", "cold", "gold",
    "[Hook]:", "(Verse): x2",
  ]
  chosen = List.filled_by(rng.below(40), _ => lines[rng.below(lines.size)])
  expect_same(chosen.join(each("\n", "\r\n")), real_list, english, Options { is_sheet: true })
}

// Each sound is like the next few, and some consonants can be dropped.
fn any_table(edit rng: Rng, vowels: Int, consonants: Int) -> Text {
  var table = "weak w0 w1 w2\n"
  for (keyword, letter, count) in [("vowels", "V", vowels), ("consonants", "C", consonants)] {
    for at in 0..count {
      table.add("{keyword} {letter}{at}_\n")
      for other in max(0, at - 3)..at {
        table.add("similar {min(100, rng.below(130))} {letter}{at}_ {letter}{other}_\n")
      }
    }
  }

  for at in 0..min(3, consonants) { table.add("droppable {min(100, rng.below(130))} C{at}_\n") }
  table
}

// Returns one of the last four, most of the time, so that the late sounds of a large table rhyme.
fn any_sound(edit rng: Rng, count: Int) -> Int {
  count - 1 - rng.below(if rng.below(3) == 0 { count } else { min(4, count) })
}

test "languages with many vowels and endings, in long lyrics" (seed: u64) {
  set_time_limit(120s)
  var rng = random.new(seed), list = "", text = ""
  vowels = [2, 15, 16, 17, 40, 63, 64, 65, 90][rng.below(9)]
  consonants = [4, 24, 300][rng.below(3)]
  for line in 0..200 {
    list.add("w{if line < 150 { line } else { rng.below(150) }} C0_")
    for _ in 0..[0, 1, 1, 1, 1, 1, 1, 2, 2, 2, 3, 3, 5, 9][rng.below(14)] {
      list.add(" V{any_sound(edit rng, vowels)}_{[0, 1, 1, 2][rng.below(4)]}")
      for _ in 0..[0, 0, 0, 1, 1, 1, 1, 2, 2, 2, 3, 9][rng.below(12)] {
        list.add(" C{any_sound(edit rng, consonants)}_")
      }
    }

    list.add("\n")
  }

  for _ in 0..rng.below(400) {
    text.add("w{rng.below(1 + rng.below(160))}{if rng.below(5) == 0 { "\n" } else { " " }}")
    if rng.below(100) == 0 { text.add("\n\n") }
  }

  options = if rng.below(2) == 0 { Options {} } else { any_options(edit rng) }
  expect_same(text, list, any_table(edit rng, vowels, consonants), options)
}

test "as many words as a block can hold, and a symbol too long for the quick reader" {
  table = "vowels A LONGVOWEL\nconsonants T LONGCONSONANT\ndroppable 50 T LONGCONSONANT"
  list = "a A1 T\nb A1 LONGCONSONANT\nc LONGVOWEL1\nd T LONGVOWEL2 T\n{";;; padding\n".repeat(8)}"
  expect_same("{each("", " ")}{"a b c d e ".repeat(20)}\nb a", list, table, Options {})
}
