// Single quotation marks, which are typed just as apostrophes are, as a caller sees them.

import random { Rng }
import rhymes { Dictionary, Options, Range, Song, Sounds }

const list = """
  cold K OW1 L D
  gold G OW1 L D
  light L AY1 T
  night N AY1 T
  thin TH IH1 N
  """

fn song_of(text: Str, is_sheet: Bool = true) -> Song {
  rhymes.highlight(text, Dictionary.parse(list, Sounds.english()), Options { is_sheet })
}

fn shown(range: Range) -> Text { "{range.start}..{range.end}" }

fn schemes(song: Song) -> Text { song.verses.map(verse => verse.scheme).join(" ") }

fn spans(song: Song) -> List<Text> {
  song.spans.map(span => "{shown(span.range)} in {span.color}")
}

fn unknown(song: Song) -> List<Text> { song.unknown_words.map(unknown => unknown.word) }

test "a quotation that opens with an aside keeps its last word" {
  song = song_of("'(oh) cold night'\ngold light")
  expect schemes(song) == "AA" and song.unknown_words.is_empty()
  expect song.rhymes.map(rhyme => (rhyme.syllables, rhyme.score)) == [(2, 200)]
  expect spans(song) == ["6..16 in 0", "18..28 in 0"] and song.asides.map(shown) == ["1..5"]

  repeated = song_of("'cold night'\n‘(oh) cold night’")
  expect schemes(repeated) == "Aa" and repeated.rhymes.is_empty()
}

test "a quotation that opens with punctuation keeps its last word" {
  is_sheet = each(false, true)
  song = song_of("'...cold night'\ngold light", is_sheet)
  expect schemes(song) == "AA" and song.unknown_words.is_empty()
  expect spans(song) == ["4..14 in 0", "16..26 in 0"]
  expect schemes(song_of("‘“Cold” night’\ngold light", is_sheet)) == "AA"
}

test "an apostrophe in an aside, after the word or on another line opens no quotation" {
  expect unknown(song_of(each("('oh) thin'", "(') thin'", "thin' '", "'\nthin'"))) == ["thin'"]
}

test "quotation marks around two lines are no partners" {
  expect unknown(song_of("'cold\nnight'\nlight")) == ["'cold", "night'"]
}

fn pick(edit rng: Rng, choices: [Str]) -> Str { choices[rng.below(choices.size)] }

test "a quotation has just its own words, whatever stands inside its marks" (seed: u64) {
  words: List<Str> = ["cold", "gold", "light", "night", "thin", "zzz"]
  marks: List<Str> = ["'", "‘", "’", "`", "′", "＇", "‛"]
  fillers: List<Str> = ["", "", "", " ", "...", "…", "“", "”", "—", "-", "?", "🎸", "(oh)", "[o']"]
  var rng = random.new(seed), text = "", written = List<Range>()
  for _ in 0..rng.below(12) {
    text.add("{pick(edit rng, marks)}{pick(edit rng, fillers)}{pick(edit rng, fillers)}")
    for at in 0..=rng.below(3) {
      if at > 0 { text.add(" ") }
      start = text.size
      text.add(pick(edit rng, words))
      written.push(Range { start, end: text.size })
    }

    text.add("{pick(edit rng, fillers)}{pick(edit rng, marks)}{pick(edit rng, [" ", "\n"])}")
  }

  expect song_of(text).words.map(word => word.range) == written
}
