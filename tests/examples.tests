// Small examples that each reach across several rules.

import rhymes { Dictionary, Options, Rgb, Sounds }
import ./helpers { asides, choices, listed, outline, phrases, schemes, sheet_of, song_of, spans }

const list = """
  behind B IH0 HH AY1 N D
  day D EY1
  may M EY1
  mine M AY1 N
  see S IY1
  the DH AH0
  time T AY1 M
  wind W IH1 N D
  the(2) DH IY1
  wind(2) W AY1 N D
  """

test "a recall follows a pick in its verse, and a pick in its label is listed" {
  text = "[Hook]\nthe wind (oh)\nbehind\n\n[Hook]"
  song = sheet_of(list, text)
  expect outline(song) == ["1..5, AA, lines 0..2", "30..34, AA, lines 2..2, repeats 0"]
  expect spans(song) == ["11..15 in 0", "21..27 in 0"]

  picked = sheet_of(list, text, picks: [(11, 0), (30, 0)])
  expect schemes(picked) == "AB AB" and picked.spans.is_empty() and listed(picked) == [(30, 0)]
}

test "a weak word rhymes at a line's end, and is still weak elsewhere if it's picked" {
  text = "the\nsee"
  song = song_of(list, text)
  expect schemes(song) == "AA" and choices(song) == "10" and phrases(text, song) == "the/see 100"

  picked = song_of(list, "the see", picks: [(0, 1)])
  expect choices(picked) == "10" and listed(picked).is_empty() and picked.rhymes.is_empty()
}

test "a label is recalled in another style, in lines that end with CR" {
  song = sheet_of(list, "(Hook) :\rday\rmay\r\r[HOOK] x2")
  expect outline(song) == ["1..5, AA, lines 0..2", "19..23, AA, lines 2..2, repeats 0"]
  expect asides(song) == "25..27"
}

test "with no reach, only a perfect end rhyme is heard" {
  text = "day\nmay\ntime\nmine"
  song = song_of(list, text, Options { word_reach: 0, line_reach: 0 })
  expect schemes(song) == "AABC" and phrases(text, song) == "day/may 100"
  expect spans(song) == ["0..3 in 0", "4..7 in 0"]
}

test "a repeat mark may have a zero-width space between it and an aside" {
  song = sheet_of(list, "day x2\u{200b}(oh)\nmay")
  expect schemes(song) == "AA" and song.words.size == 2 and song.unknown_words.is_empty()
  expect asides(song) == "4..6 9..13"
}

test "a label with a zero-width space before an aside is a line of asides" {
  song = sheet_of(list, "day\nmay\n[Hook]\u{200b} (x2)\ntime\nmine")
  expect outline(song) == ["no label, AABB, lines 0..4"] and asides(song) == "8..14 18..22"
}

test "vowels after a table's 63rd are told apart, and can be alike" {
  table = "vowels {List.filled_by(65, n => "V{n + 1}_").join(" ")}"
  (words, text) = ("a V64_1\nb V65_1\nc V64_1", "a\nb\nc")
  apart = rhymes.highlight(text, Dictionary.parse(words, Sounds.parse(table)))
  expect schemes(apart) == "ABA" and phrases(text, apart) == "a/c 100"

  sounds = Sounds.parse("{table}\nsimilar 80 V64_ V65_")
  alike = rhymes.highlight(text, Dictionary.parse(words, sounds))
  expect schemes(alike) == "AAA" and phrases(text, alike) == "a/b 90, a/c 100, b/c 90"
}

test "colors get lighter after 60, and come round again after 360" {
  expect rhymes.rgb_of(59) == Rgb { red: 145, green: 255, blue: 215 }
  expect rhymes.rgb_of(60) == Rgb { red: 255, green: 217, blue: 112 }
  expect rhymes.rgb_of(359) == Rgb { red: 155, green: 255, blue: 225 }
  expect rhymes.rgb_of(each(0, 360)) == Rgb { red: 255, green: 215, blue: 110 }
}
