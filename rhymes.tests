import ./tests/helpers { choices, phrases, schemes, song_of, text_at }

const list: Str = embed "tests/words.dict"

fn rhymes_with(text: Str, options: Options) -> Text { phrases(text, song_of(list, text, options)) }

fn rhymes_in(text: Str) -> Text { rhymes_with(text, Options {}) }

test rhymes_in {
  ""                                 => ""
  "cat dog"                          => ""
  "Night, blue — “LIGHT”"            => "Night/LIGHT 100"
  "tonight\nlight"                   => "tonight/light 100"
  "time blue mine"                   => "time/mine 93"
  "time blue night"                  => ""
  "cat hat bat"                      => "cat/hat 100, cat/bat 100, hat/bat 100"
  "palms are sweaty\narms are heavy" => "palms are sweaty/arms are heavy 363"
  "cold night\ngold light"           => "cold night/gold light 200"
  "cold\nnight\n\ngold light"        => "cold/gold 100, night/light 100"
  "cold zzz night\ngold zzz light"   => "cold/gold 100, night/light 100"
  "poet\nknow it"                    => "poet/know it 185"
  "night blue night"                 => ""
  "hold me\ntold me"                 => "hold me/told me 200"
  "sea me dog"                       => ""
  "running\nsinging"                 => "running/singing 173"
  "running\nholding"                 => ""
  "be\neternity"                     => "be/eternity 85"
  "city\neternity"                   => ""
  "sea eternity dog"                 => ""
  "low fellow mellow"                => "low/fellow 100, low/mellow 100, fellow/mellow 200"
}

// Returns lines of one unknown word each, all different.
fn filler(lines: Int) -> Text { List.filled_by(lines, n => "x{n}\n").join("") }

test "an internal rhyme is heard within its reach" {
  expect rhymes_in("cat {"zzz ".repeat(15)}hat dog") == "cat/hat 100"
  expect rhymes_in("cat {"zzz ".repeat(16)}hat dog") == ""
  expect rhymes_with("cat {"zzz ".repeat(16)}hat dog", Options { word_reach: 17 }) == "cat/hat 100"
}

test "far apart, line ends have to rhyme perfectly, and only the nearest of the best is given" {
  options = Options { word_reach: 0 }
  expect rhymes_with("time\n{filler(3)}mine", options) == "time/mine 93"
  expect rhymes_with("time\n{filler(4)}mine", options) == ""
  expect rhymes_with("cat\nhat\n{filler(99)}bat", options) == "cat/hat 100, hat/bat 100"
}

test "a long chain is heard at any distance" {
  text = "palms are sweaty dog\n{filler(99)}arms are heavy blue"
  expect rhymes_in(text) == "palms are sweaty/arms are heavy 363"
  expect rhymes_with(text, Options { long_chain: 5 }) == ""
}

test "a rhyme says what kind it is" {
  rhymes = song_of(list, "time cold night\nmine dog gold light").rhymes
  expect rhymes.map(r => (Int(r.syllables), r.is_perfect(), r.is_end_rhyme))
    == [(1, false, false), (2, true, true)]
}

test "a repeated line adds no rhyme" {
  expect rhymes_in("cold night\nCold, night!") == ""
  expect rhymes_in("cat hat\nday\n\ncat hat\nday") == "cat/hat 100"
}

test "unknown words are listed with all their places, and never guessed" {
  song = song_of(list, "Bright night\nnights bright\nnights bright")
  expect song.rhymes.is_empty()
  expect song.unknown_words.map(unknown => unknown.word) == ["bright", "nights"]
  expect song.unknown_words[0].ranges.map(r => (Int(r.start), Int(r.end)))
    == [(0, 6), (20, 26), (34, 40)]
}

test "ß isn't ss, and an unknown word is reported in its own letters" {
  dictionary = Dictionary.parse("masse M AA1 S AH0\nkasse K AA1 S AH0", Sounds.english())
  song = highlight("Maße\nKasse\nΛόγος", dictionary)
  expect song.rhymes.is_empty()
  expect song.unknown_words.map(unknown => unknown.word) == ["maße", "λόγος"]
}

// Shows which pronunciation each word has. The first of "read" is "reed", and of "lead", "led".
fn choices_in(text: Str) -> Text { choices(song_of(list, text)) }

test choices_in {
  "read zzz hmm"                   => "0?0"
  "read\nbed"                      => "10"
  "bed\nread"                      => "01"
  "read\nlead"                     => "01"
  "lead\nread"                     => "01"
  "need read\nbed"                 => "010"
  "bed dog read need dog"          => "00000"
  "bed read dog need dog"          => "01000"
  "bed read dog dog read need dog" => "0100000"
  "the sea a day"                  => "0000"
  "read\nbed\n\nread\nneed"        => "1010"
}

test "a line's last word is heard as far as line ends reach" {
  options = Options { word_reach: 0 }
  expect song_of(list, "read\n{filler(3)}bed", options).words[0].pronunciation == 1
  expect song_of(list, "read\n{filler(4)}bed", options).words[0].pronunciation == 0
}

test "one occurrence doesn't rhyme in two ways" {
  expect rhymes_in("bed\nread\nneed") == "read/need 100"
}

// Puts each span in brackets after its color, or in parentheses if it's in a repeated line.
fn painted(text: Str) -> Text {
  var out = "", at = 0
  for span in song_of(list, text).spans {
    inside = text_at(text, span.range)
    out.add("{text[at..span.range.start]}{span.color}")
    out.add(if span.is_repeat { "({inside})" } else { "[{inside}]" })
    at = span.range.end
  }

  out + text[at..]
}

test painted {
  "cat dog"                          => "cat dog"
  "🎸 “Night” é cat,\r\nhat LIGHT!"  => "🎸 “0[Night]” é 1[cat],\r\n1[hat] 0[LIGHT]!"
  "cat hat bat"                      => "0[cat] 0[hat] 0[bat]"
  "cold, night\ngold  light"         => "0[cold, night]\n0[gold  light]"
  "cold night\ngold light\ntold dog" => "0[cold] 1[night]\n0[gold] 1[light]\n0[told] dog"
  "cat dog\nhat\n\n  Cat... dog!"    => "0[cat] dog\n0[hat]\n\n  0(Cat)... dog!"
  "cat dog\ncat dog"                 => "cat dog\ncat dog"
  "cold zzz night\ngold zzz light"   => "0[cold] zzz 1[night]\n0[gold] zzz 1[light]"
}

test "a near rhyme brings a word into a family, but only joins two if the scheme shows it" {
  expect painted("time rhyme mine dog") == "0[time] 0[rhyme] 0[mine] dog"
  expect painted("time\nline\nrhyme\nmine") == "0[time]\n1[line]\n0[rhyme]\n1[mine]"
  expect painted("rhyme dog time\nline day mine") == "0[rhyme] dog 0[time]\n0[line] day 0[mine]"
  expect painted("rhyme dog time\n\nline day mine") == "0[rhyme] dog 0[time]\n\n1[line] day 1[mine]"
}

test "a scheme joins two families even if one of its lines is a refrain" {
  text = "rhyme\ntime\n\nline dog mine\ntime"
  expect schemes_in(text) == "AA AA"
  expect painted(text) == "0[rhyme]\n0[time]\n\n0[line] dog 0[mine]\n0(time)"
}

test "a rhyme has the color of its spans" {
  expect song_of(list, "night cat\nhat light").rhymes.map(rhyme => Int(rhyme.later.color)) == [1, 0]
}

fn schemes_in(text: Str) -> Text { schemes(song_of(list, text)) }

test schemes_in {
  ""                                => ""
  "cat\nnight\nhat\ntonight"        => "ABAB"
  "cat\nhat\n\nnight\nbat\nlight"   => "AA ABA"
  "time\nday\nmine\ndog"            => "ABAC"
  "time\nline\nrhyme\nmine"         => "ABAB"
  "time\nrhyme\nmine"               => "AAA"
  "poet\nday\nknow it"              => "ABA"
  "cat\nhat zzz\nzzz bat"           => "A?A"
  "cat\nhmm\nhat hmm\nbat"          => "ABBA"
  "cold night\nblue night"          => "AA"
  "cat\nday\nCat!\nhat"             => "ABaA"
  "bed\nread\nneed"                 => "ABB"
  "time\ncat\n\nday\nmine\ntime"    => "AB ABB"
  "time\ncat\nday\ndog\nsea\nmine"  => "ABCDEF"
  "time\ncat\nday\ndog\nsea\nrhyme" => "ABCDEA"
}

test "a repeated chorus is a verse of its own, with the same scheme and no new rhymes" {
  once = "[Chorus]\ncold night\ngold light\n\n[Verse]\ncat\nday\nhat\n"
  text = "{once}[Chorus 2]\nCold night,\ngold light!"
  song = song_of(list, text)
  expect song.verses.map(verse => verse.scheme) == ["AA", "ABA", "AA"]
  expect song.verses[0].repeat_of is none and song.verses[2].repeat_of == 0
  expect song.verses[2].label is some(label) and text_at(text, label) == "Chorus 2"
  expect song.lines[6].repeat_of == 1 and song.lines[6].letter == 0
  expect text_at(text, song.lines[6].range) == "gold light!"
  expect song.rhymes == song_of(list, once).rhymes
}

test "the rhymes that README.md says can be missed" {
  expect song_of(list, "read\nbed").verses[0].scheme == "AA"
  expect song_of(list, "bed\n{filler(20)}\nread\nbed").verses[1].scheme == "AB"
  far = song_of(list, "time\n{filler(20)}\nline\ntime")
  expect far.verses[1].scheme == "AA" and far.spans.is_empty()

  words = "lead L EH1 D\nlead L IY1 D\nneed N IY1 D\nread R EH1 D\nread R IY1 D"
  song = highlight("read lead\nneed", Dictionary.parse(words, Sounds.english()))
  expect song.words.map(word => word.pronunciation else -1) == [0, 1, 0] and song.rhymes.size == 1
}

test "letters go on past Z" {
  hums = Dictionary.parse(List.filled_by(28, n => "x{n} M\n").join(""), Sounds.english())
  song = highlight("{filler(28)}x26", hums)
  expect song.verses[0].scheme == "ABCDEFGHIJKLMNOPQRSTUVWXYZA1B1a1"
}

expect rgb_of(1) == Rgb { red: 145, green: 215, blue: 255 }
