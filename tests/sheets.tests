// Lyric sheets, with their asides and labels, as a caller sees them.

import random
import rhymes { Dictionary, Options, Range, Sounds }
import ./helpers { asides, outline, schemes, sheet_of, shown, song_of, spans, text_at }

const list = """
  baby B EY1 B IY0
  cold K OW1 L D
  day D EY1
  gold G OW1 L D
  light L AY1 T
  may M EY1
  maybe M EY1 B IY0
  night N AY1 T
  oh OW1
  yeah Y AE1
  """

test "ad libs don't end their lines" {
  text = "baby (yeah)\nmaybe (oh)\nnight (oh)\nlight (yeah)"
  song = sheet_of(list, text)
  expect song.words.size == 4 and schemes(song) == "AABB"
  expect song.rhymes.map(r => r.is_perfect() and r.is_end_rhyme) == [true, true]
  expect spans(song) == ["0..4 in 0", "12..17 in 0", "23..28 in 1", "34..39 in 1"]
  expect asides(song) == "5..11 18..22 29..33 40..46"

  plain = song_of(list, text, Options {})
  expect schemes(plain) == "ABBA" and plain.asides.is_empty()
}

test "a chain runs on across an aside, and its spans part around it" {
  song = sheet_of(list, "cold (skrrt) night\ngold light")
  expect schemes(song) == "AA" and song.unknown_words.is_empty()
  [rhyme] = song.rhymes else panic("there's one rhyme")
  expect rhyme.is_end_rhyme and rhyme.syllables == 2 and rhyme.score == 200
  expect shown(rhyme.earlier.range) == "0..18" and shown(rhyme.later.range) == "19..29"
  expect spans(song) == ["0..4 in 0", "13..18 in 0", "19..29 in 0"] and asides(song) == "5..12"
}

test "a repeated line's spans part at its own asides, and not at its original's" {
  song = sheet_of(list, "cold()night\ngold light\ncold night\ngold()light")
  expect song.spans.map(span => shown(span.range)).join(" ")
    == "0..4 6..11 12..22 23..33 34..38 40..45"
}

test "a line with a repeat mark or an ad lib is still the same line" {
  song = sheet_of(list, "day [x2]\n(oh (oh) yeah)\n[x2]\nmay x2\nDay (yeah)")
  expect schemes(song) == "AAa" and song.verses[0].label is none
  expect song.lines.size == 3 and song.lines[2].repeat_of == 0
  expect song.rhymes.size == 1 and song.unknown_words.is_empty()
  expect spans(song) == ["0..3 in 0", "29..32 in 0", "36..39 in 0"]
  expect asides(song) == "4..8 9..23 24..28 33..35 40..46"
}

test "a bracket with no partner on its line is punctuation" {
  text = "x2 day (oh\nmay"
  song = sheet_of(list, text)
  expect song == song_of(list, text, Options {})
    and song.asides.is_empty()
    and schemes(song) == "AB"
  expect song.rhymes.map(r => (shown(r.earlier.range), shown(r.later.range), r.is_end_rhyme))
    == [("3..6", "11..14", false)]
  expect song.unknown_words.map(word => (word.word, word.ranges.map(shown))) == [("x2", ["0..2"])]
}

// Shows the text of each word, and of each aside in < and >.
fn parts_of(text: Str) -> Text {
  song = sheet_of(list, text)
  words = song.words.map(word => (word.range.start, "{text_at(text, word.range)}"))
  others = song.asides.map(aside => (aside.start, "<{text_at(text, aside)}>"))
  (words + others).sorted().map(part => part.1).join(" ")
}

test parts_of {
  "day (oh (oh) yeah) may"   => "day <(oh (oh) yeah)> may"
  "[oh] day [oh]"            => "<[oh]> day <[oh]>"
  "day(oh)light()[]"         => "day <(oh)> light <()> <[]>"
  "((oh) day"                => "<(oh)> day"
  "day) (oh))"               => "day <(oh)>"
  "(oh [oh) day]"            => "<(oh [oh)> day"
  "[day ([) may]"            => "day <([)> may"
  "[day [oh]"                => "day <[oh]>"
  "(day]"                    => "day"
  "day (oh\ryeah) may"       => "day oh yeah may"
  "day (ça 🎸) may"          => "day <(ça 🎸)> may"
  "'day (oh')"               => "'day <(oh')>"
  "'day (oh) may'"           => "day <(oh)> may"
  "** (oh)"                  => "<(oh)>"

  "day x2 X10 ×3 2x 2X 4×"   => "day <x2> <X10> <×3> <2x> <2X> <4×>"
  "day(oh)x2[oh]x3 ..."      => "day <(oh)> <x2> <[oh]> <x3>"
  "day\u{a0}x２\t"           => "day <x２>"
  "\u{feff}x2"               => "<x2>"
  "x2 day x2 may x2"         => "x2 day x2 may <x2>"
  "day x2 zzz"               => "day x2 zzz"
  "day x2 **** x2"           => "day x2 **** <x2>"
  "x2 **** x2"               => "<x2> <x2>"
  "day x2!"                  => "day x2"
  "day x2(oh)!"              => "day <x2> <(oh)>"
  "day,x2\nday x2x\nday xx2" => "day x2 day x2x day xx2"
  "day x 2\nday x\nday 2x2"  => "day x 2 day x day 2x2"
}

// Shows each verse as its label in < and >, its scheme, and =N if it repeats verse N.
fn verses_of(text: Str) -> Text {
  verses = sheet_of(list, text).verses.map(verse => {
    label = verse.label.map(range => "<{text_at(text, range)}>") else ""
    "{label}{verse.scheme}{verse.repeat_of.map(n => "={n}") else ""}"
  })

  verses.join(" ")
}

test "a line of asides doesn't end a verse" {
  line = each(
    "(oh)",
    "(oh) [yeah]",
    "* (oh)!",
    "[]",
    "[ (oh) ]",
    "[: Ann]",
    ": [Hook]",
    "[Hook]\u{200b}(oh)",
    "[Hook]::",
    "[Hook] - x2",
    "(oh):",
    "[x2]:",
    "x2",
    "×2",
    "[ 2× (oh)]",
  )
  expect verses_of("day{each("\n", "\r\n")}{line}\r\nmay") == "AA"
  expect verses_of("day\n{line}\n\nmay") == "A A"
}

test "a line in square brackets is a label, and asides may follow it" {
  text = "day\n\u{feff} [Solo [Ann] (live)] (oh) [yeah]x2\u{a0}\nmay"
  expect verses_of(text) == "A <Solo [Ann] (live)>A"
  expect parts_of(text) == "day <(oh)> <[yeah]> <x2> may"
}

test "a section word in round brackets or before a colon is a label" {
  song = sheet_of(list, "Verse 1:\nday\nmay\n(Chorus) x2\nnight\nlight\nBaby:")
  expect schemes(song) == "AA AAB" and song.unknown_words.is_empty()
  expect song.verses.filter_map(verse => verse.label).map(shown) == ["0..7", "18..24"]
  expect shown(song.lines[4].range) == "41..46" and asides(song) == "26..28"
}

// Shows the label that a line makes, or else what's sung in it, and then its asides.
fn reading_of(line: Str) -> Text {
  text = "{line}\nday"
  label =
    sheet_of(list, text).verses[0].label.map(range => "label '{text_at(text, range)}' ") else ""
  "{label}{parts_of(line)}".trim()
}

test reading_of {
  "\u{feff} \tpre-chorus 12 : "     => "label 'pre-chorus 12 '"
  "Pre Chorus:"                     => "label 'Pre Chorus'"
  "( VERSE2: Ann )"                 => "label ' VERSE2: Ann '"
  "Chorus: Ann:"                    => "label 'Chorus: Ann'"
  "(oh) Hook (as: Ann) x2: (oh) x2" => "label '(oh) Hook (as: Ann) x2' <(oh)> <x2>"
  "(Hook 2x)[Verse]"                => "label 'Hook 2x' <[Verse]>"
  "Chorus"                          => "Chorus"
  "Chorus (oh:)"                    => "Chorus <(oh:)>"
  "Chorus:x2"                       => "Chorus x2"
  "Verse two:"                      => "Verse two"
  "1 Verse:"                        => "1 Verse"
  "2:"                              => "2"
  "(Solo)"                          => "<(Solo)>"
  "(Chorus) may"                    => "<(Chorus)> may"
  "(oh) [Chorus]"                   => "<(oh)> <[Chorus]>"

  "[Chorus]:"                       => "label 'Chorus'"
  "\u{feff} (Chorus 2): "           => "label 'Chorus 2'"
  "[Solo: Ann]:(oh) x2"             => "label 'Solo: Ann' <(oh)> <x2>"
  "Hook (oh):"                      => "label 'Hook (oh)'"
  "(Solo):"                         => "<(Solo)>"
  "[Chorus]: may"                   => "<[Chorus]> may"
  "may [Chorus]:"                   => "may <[Chorus]>"
  "[Chorus](oh):"                   => "label 'Chorus' <(oh)>"
  "[Chorus]: (oh):"                 => "<[Chorus]> <(oh)>"
  "[Chorus];"                       => "<[Chorus]>"
}

test "a table gives its own section words" {
  sounds = Sounds.parse("vowels EY\nconsonants D\nsection refrão")
  dictionary = Dictionary.parse("day D EY1", sounds)
  song = rhymes.highlight("Refrão:\nday\nChorus:", dictionary, Options { is_sheet: true })
  expect schemes(song) == "A?" and song.verses[0].label == Range { start: 0, end: 7 }
  expect song.unknown_words.map(word => (word.word, word.ranges.map(shown)))
    == [("chorus", ["13..19"])]
}

test "a label that stands for a whole verse recalls it, and doesn't name the next" {
  song = sheet_of(list, "[Chorus: Ann]\nnight\nlight\n\n[CHORUS x2]\n\nday\nmay\nChorus:")
  expect song.lines.size == 4 and song.rhymes.size == 2 and song.asides.is_empty()
  expect song.words.size == 4 and song.spans.size == 4
  expect outline(song) == [
    "1..12, AA, lines 0..2",
    "28..37, AA, lines 2..2, repeats 0",
    "no label, AA, lines 2..4",
    "48..54, AA, lines 4..4, repeats 0",
  ]
}

test "a blank line makes no recall if the earlier verse had one under its label too" {
  song = sheet_of(list, "[Hook]\n\nnight\n\n[Hook]\n\nday\n\n[Hook]\n[Solo]")
  expect outline(song)
    == ["1..5, A, lines 0..1", "16..20, A, lines 1..2", "29..33, A, lines 2..2, repeats 1"]
}

test verses_of {
  "[Hook]\nday\n[Hook]\nnight"               => "<Hook>A <Hook>A"
  "[Hook]\r\nday\r\n[Hook]\r\n(oh)\r\nnight" => "<Hook>A <Hook>A"
  "[Hook]\n(oh)\nday\n[Hook]\n* * *\nnight"  => "<Hook>A <Hook>A=0 A"
  "[Hook]\nday\n[Hook]\n(oh)\n[Hook]\n\n"    => "<Hook>A <Hook>A=0 <Hook>A=0"
  "day\nmay\n[Hook]\nDay\nMay\n[Hook]"       => "AA <Hook>AA=0 <Hook>AA=0"
  "[Hook]\nday\nmay\n\nnight\n[Hook]"        => "<Hook>AA A <Hook>AA=0"
  "[Verse 1]\nday\n[Verse 2]\n[verse1]"      => "<Verse 1>A <verse1>A=0"
  "[Hook]\n[Solo]\nday\n[Hook]\n\nnight"     => "<Solo>A <Hook>A"
}

test "a label with a colon after its bracket names a verse, or recalls one" {
  words = "behind B IH0 HH AY1 N D\nwind W IH1 N D\nwind(2) W AY1 N D"
  dictionary = Dictionary.parse(words, Sounds.english())
  text = "[Hook]:\nwind\nbehind\n(Hook): x2"
  song = rhymes.highlight(text, dictionary, Options { is_sheet: true })
  expect outline(song) == ["1..5, AA, lines 0..2", "21..25, AA, lines 2..2, repeats 0"]
  expect asides(song) == "28..30"
}

test "a label reads the same with a colon after its bracket" {
  (label, rest) = (each("[Hook]", "( hook 2 )", "[Solo: Ann]", "(Solo)"), each("", " x2", "(oh)"))
  expect sheet_of(list, "{label}:{rest}\nday\nmay\n{label}:{rest}")
    == sheet_of(list, "{label} {rest}\nday\nmay\n{label} {rest}")
}

test "a label's colon may come after spaces and asides" {
  song = sheet_of(list, "day\nmay\n[Hook] (x2):\nnight\nlight")
  expect outline(song) == ["no label, AA, lines 0..2", "9..13, AA, lines 2..4"]
  expect asides(song) == "15..19"

  spaced = sheet_of(list, "day\nmay\n[Hook] :\nnight\nlight")
  expect outline(spaced) == outline(song) and spaced.asides.is_empty()
  expect schemes(sheet_of(list, "day\nmay\n[Hook] x2:\nnight\nlight")) == "AA?BB"
}

test "a label may be pasted with a character that doesn't show, sheet or not" {
  (heading, label) = each(("[Hook]\u{200b}", "9..13"), ("\u{200e}[Hook]", "12..16"))
  song = song_of(list, "day\nmay\n{heading}\nnight\nlight", Options { is_sheet: each(false, true) })
  expect outline(song) == ["no label, AA, lines 0..2", "{label}, AA, lines 2..4"]
  expect song.asides.is_empty() and song.unknown_words.is_empty()
}

test "a colon reads as a space, anywhere among the spaces and asides after a label" (seed: u64) {
  labels: List<Str> = ["[Hook]", "( hook 2 )", "[Solo: Ann]", "(Solo)", "[x2]"]
  pieces: List<Str> = [" ", "\t", "\u{a0}", "(oh)", "[a: b]", "(x2)", " x2 ", " 3× "]
  var rng = random.new(seed)
  label = labels[rng.below(labels.size)]
  [before, after] = List.filled_by(2, _ => {
    List.filled_by(rng.below(4), _ => pieces[rng.below(pieces.size)]).join("")
  }) else panic("there are two")

  (heading, plain) = ("{label}{before}:{after}", "{label}{before} {after}")
  expect sheet_of(list, "day\n{heading}\nmay\n{heading}")
    == sheet_of(list, "day\n{plain}\nmay\n{plain}")
}

test "a character that doesn't show reads as a space at either end of any line" (seed: u64) {
  lines: List<Str> = ["", "day", "may x2", "x2", "(oh)", "[Hook]", "[Hook] x2", "(Hook):", "Hook:"]
  blanks: List<Str> =
    [" ", "\u{ad}", "\u{200b}", "\u{200c}", "\u{200d}", "\u{200e}", "\u{200f}"] + ["\u{2060}"]
  var rng = random.new(seed), text: Text = if rng.below(2) == 0 { "" } else { "\u{feff}" }
  for _ in 0..rng.below(20) {
    for part in [lines[rng.below(lines.size)], "\n"] {
      while rng.below(2) == 0 { text.add(blanks[rng.below(blanks.size)]) }
      text.add(part)
    }
  }

  var plain = copy text
  for blank in blanks { plain = plain.replace(blank, " ".repeat(blank.size)) }
  options = Options { is_sheet: each(false, true) }
  expect song_of(list, text, options) == song_of(list, plain, options)
}

test "only a sheet's label may have a colon after it" {
  song = song_of(list, "[Hook]:\nday", Options {})
  expect schemes(song) == "?A" and song.verses[0].label is none
}

test "only a sheet has recalls" {
  song = song_of(list, "[Hook]\nday\n[Hook]\n\nnight\n[Hook]", Options {})
  expect outline(song) == ["1..5, A, lines 0..1", "12..16, A, lines 1..2"]
}

test "a section word is found however it's typed, even if it ends in a digit" {
  dictionary = Dictionary.parse("", Sounds.parse("section refrão припев part2"))
  line = each("REFRA\u{303}O:", "(re\u{ad}frão)", "Припев ٢:", "(Part 2)", "part2 1:")
  song = rhymes.highlight("{line}\nday", dictionary, Options { is_sheet: true })
  expect song.lines.size == 1 and song.verses[0].label is not none
}

test "the limits that the README gives" {
  expect parts_of("(Hold me) all night") == "<(Hold me)> all night"
  expect parts_of("day (oh\nyeah)") == "day oh yeah"
  expect reading_of("Chorus: hold me") == "Chorus hold me"
  expect reading_of("[Chorus] - x2") == "<[Chorus]> <x2>"
  expect reading_of("[Hook]\u{200b}(oh)") == "<[Hook]> <(oh)>"
  expect reading_of("[Hook]\u{200b}:") == "<[Hook]>"
  expect reading_of("[Chorus]:x2") == "<[Chorus]> x2"
  expect reading_of("[Chorus] x2:") == "<[Chorus]> x2"
  expect reading_of("Hook: I told:") == "label 'Hook: I told'"
  expect verses_of("day\n[?]\nmay") == "A <?>A"
  expect verses_of("[Solo]\n\nnight\nlight\n\n[Solo]") == "<Solo>AA <Solo>AA=0"
  expect verses_of("[Chorus]\nday\nmay\n\nnight\n[Chorus]") == "<Chorus>AA A <Chorus>AA=0"
}
