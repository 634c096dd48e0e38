// Single quotation marks, which are typed just as apostrophes are, as a caller sees them.

import random
import rhymes { Options, Range, Song }
import ./helpers { schemes, sheet_of, shown, song_of, spans }
import ./made_up { one_of }

const list = """
  cold K OW1 L D
  gold G OW1 L D
  light L AY1 T
  night N AY1 T
  thin TH IH1 N
  """

fn unknown(song: Song) -> List<Text> { song.unknown_words.map(unknown => unknown.word) }

test "a quotation that opens with an aside keeps its last word" {
  song = sheet_of(list, "'(oh) cold night'\ngold light")
  expect schemes(song) == "AA" and song.unknown_words.is_empty()
  expect song.rhymes.map(rhyme => (rhyme.syllables, rhyme.score)) == [(2, 200)]
  expect spans(song) == ["6..16 in 0", "18..28 in 0"] and song.asides.map(shown) == ["1..5"]

  repeated = sheet_of(list, "'cold night'\n‘(oh) cold night’")
  expect schemes(repeated) == "Aa" and repeated.rhymes.is_empty()
}

test "a quotation that opens with punctuation keeps its last word" {
  options = Options { is_sheet: each(false, true) }
  song = song_of(list, "'...cold night'\ngold light", options)
  expect schemes(song) == "AA" and song.unknown_words.is_empty()
  expect spans(song) == ["4..14 in 0", "16..26 in 0"]
  expect schemes(song_of(list, "‘“Cold” night’\ngold light", options)) == "AA"
}

test "an apostrophe in an aside, after the word or on another line opens no quotation" {
  expect unknown(sheet_of(list, each("('oh) thin'", "(') thin'", "thin' '", "'\nthin'")))
    == ["thin'"]
}

test "quotation marks around two lines are no partners" {
  expect unknown(sheet_of(list, "'cold\nnight'\nlight")) == ["'cold", "night'"]
}

test "a quotation has just its own words, whatever stands inside its marks" (seed: u64) {
  words: List<Str> = ["cold", "gold", "light", "night", "thin", "zzz"]
  marks: List<Str> = ["'", "‘", "’", "`", "′", "＇", "‛"]
  fillers: List<Str> = ["", "", "", " ", "...", "…", "“", "”", "—", "-", "?", "🎸", "(oh)", "[o']"]
  var rng = random.new(seed), text = "", written = List<Range>()
  for _ in 0..rng.below(12) {
    text.add("{one_of(edit rng, marks)}{one_of(edit rng, fillers)}{one_of(edit rng, fillers)}")
    for at in 0..=rng.below(3) {
      if at > 0 { text.add(" ") }
      start = text.size
      text.add(one_of(edit rng, words))
      written.push(Range { start, end: text.size })
    }

    text.add("{one_of(edit rng, fillers)}{one_of(edit rng, marks)}{one_of(edit rng, [" ", "\n"])}")
  }

  expect sheet_of(list, text).words.map(word => word.range) == written
}
