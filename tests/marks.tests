// Words with marks inside them, such as "f**k", "R&B" and "a.m.", as a caller sees them.

import rhymes { Dictionary, Song, Sounds }
import ./helpers { schemes, shown, song_of, spans }

// Like CMU's list, it has letters of the alphabet as words.
const list = """
  a EY1
  a.m. EY2 EH1 M
  all AO1 L
  b B IY1
  day D EY1
  don D AA1 N
  don't D OW1 N T
  f EH1 F
  go G OW1
  k K EY1
  l EH1 L
  luck L AH1 K
  m EH1 M
  may M EY1
  no N OW1
  r AA1 R
  rock R AA1 K
  see S IY1
  solid S AA1 L AH0 D
  t T IY1
  them DH EH1 M
  won't W OW1 N T
  """

fn unknown(song: Song) -> List<Text> {
  song.unknown_words.map(word => "{word.word} at {word.ranges.map(shown).join(" ")}")
}

// Shows the text of each word, with a ? after those that the list doesn't have.
fn words_in(text: Str) -> Text {
  words = song_of(list, text).words.map(word => {
    "{text[word.range.start..word.range.end]}{if word.pronunciation is none { "?" } else { "" }}"
  })

  words.join(" ")
}

test "a masked word is reported whole, unless it's listed" {
  song = song_of(list, "f**k\nall day")
  expect schemes(song) == "?A" and song.rhymes.is_empty() and unknown(song) == ["f**k at 0..4"]

  listed = song_of("{list}\nf**k F AH1 K", "f**k\nluck")
  expect schemes(listed) == "AA" and spans(listed) == ["0..4 in 0", "5..9 in 0"]
}

test "a word with a symbol in it doesn't rhyme by its last letter" {
  song = song_of(list, "sh!t R&B Ke$ha\nsee")
  expect schemes(song) == "?A" and song.rhymes.is_empty()
  expect unknown(song) == ["sh!t at 0..4", "r&b at 5..8", "ke$ha at 9..14"]
}

test "a word that's masked to its end still ends its line" {
  song = song_of(list, "day f***\nmay ****")
  expect schemes(song) == "??" and unknown(song) == ["f*** at 4..8", "**** at 13..17"]
  expect song.rhymes.map(r => (shown(r.earlier.range), shown(r.later.range), r.is_end_rhyme))
    == [("0..3", "9..12", false)]
}

test "a line with no real letter or digit ends a verse" {
  song = song_of(list, "day\n{each("* * *", "$$$", "*!* '*' *-*", "*\u{2bc}*")}\nmay")
  expect schemes(song) == "A A" and song.words.size == 2 and song.unknown_words.is_empty()
}

test "an acute accent and a backtick are apostrophes" {
  song = song_of(list, "don´t\nwon`t")
  expect schemes(song) == "AA" and spans(song) == ["0..6 in 0", "7..12 in 0"]
  expect song.rhymes.map(rhyme => (rhyme.is_perfect(), rhyme.is_end_rhyme)) == [(true, true)]
  expect schemes(song_of("{list}\ncan`t K AE1 N T\nshan´t SH AE1 N T", "can't\nshan’t")) == "AA"
}

test "a prime, a full-width apostrophe and a reversed quote are apostrophes" {
  mark = each("′", "＇", "‛")
  song = song_of(list, "don{mark}t\nsee")
  expect schemes(song) == "AB" and song.rhymes.is_empty() and song.unknown_words.is_empty()
  expect shown(song.words[0].range) == "0..7"
  expect schemes(song_of("{list}\ncan{mark}t K AE1 N T\nshan{mark}t SH AE1 N T", "can't\nshan’t"))
    == "AA"
}

const with_tonight = list + "\nlight L AY1 T\nnight N AY1 T\nto T UW1\ntonight T AH0 N AY1 T"

test "a direction mark is passed over inside a word" {
  song = song_of(with_tonight, "to{each("\u{200e}", "\u{200f}")}night\nlight")
  expect schemes(song) == "AA" and song.words.size == 2
  expect spans(song) == ["0..10 in 0", "11..16 in 0"]
}

test "a zero-width space separates words" {
  song = song_of(with_tonight, "to\u{200b}night\nlight")
  expect song.words.size == 3 and spans(song) == ["5..10 in 0", "11..16 in 0"]
}

test "a word with a full stop inside it finds the entry with a closing one" {
  song = song_of(list, "a.m.\nthem")
  expect schemes(song) == "AA" and spans(song) == ["0..3 in 0", "5..9 in 0"]
  expect song.unknown_words.is_empty()
  expect schemes(song_of(list, "a.m\nthem")) == "AA"
}

test "the entry that's spelled the same comes first" {
  expect schemes(song_of("{list}\na.m EY1", "{each("a.m", "a.m.")}\nthem\nday")) == "ABA"
}

test "a word with no full stop inside it never finds an entry with one" {
  expect schemes(song_of("{list}\na. EH1 M", "a.\nthem\nday")) == "ABA"
  expect unknown(song_of("{list}\nmr. M IH1 S T ER0\nx&y. EY1", "Mr. x&y."))
    == ["mr at 0..2", "x&y at 4..7"]
}

test "initials that aren't listed are reported whole" {
  song = song_of(list, "L.A.\nday")
  expect schemes(song) == "?A" and unknown(song) == ["l.a at 0..3"]
  expect unknown(song_of(list, "L.A.'s")) == ["l.a.'s at 0..6"]
}

test "a hyphenated word is read by its parts, each with its marks" {
  expect unknown(song_of(list, "rock-f**k *day*")) == ["f**k at 5..9", "*day* at 10..15"]
}

test words_in {
  "go...no,go! rock-solid day." => "go no go rock solid day"
  "rock-f**k *day*"             => "rock f**k? *day*?"
  "L.A.'s"                      => "L.A.'s?"
  "f!#%&@_k f*#$ *.* $5 5% $"   => "f!#%&@_k? f*#$? *.*? $5? 5? $?"
  "* 5"                         => "*? 5?"
  "* 歌"                        => "*? 歌?"
  "#go _no_ @day & go! !no"     => "go no day go no"
  "go!.no go.!no go..no go/no"  => "go no go no go no go no"
  "go.-no go-.no go!-no go—no"  => "go no go no go no go no"
  "go'.no"                      => "go'? no"
  "go!'no"                      => "go 'no?"
  "go.''no"                     => "go 'no?"
  "'a.m.' `go` ´no´"            => "a.m go no"
  "all-a.m. a.m.-day"           => "all a.m a.m day"
}

test "the limits that README.md gives" {
  expect words_in("*day*") == "*day*?"
  expect words_in("f#@!") == "f"
  expect words_in("no-o-o f--k") == "no o? o? f k"
  expect words_in("'go' rock'") == "go rock"
}

fn count_of(word: Str) -> Int {
  dictionary = Dictionary.parse("{list}\nmr. M IH1 S T ER0\nx.. EY1", Sounds.english())
  dictionary.pronunciation_count(word)
}

test count_of {
  "A.M"   => 1
  "a.m."  => 1
  "mr."   => 1
  "mr"    => 0
  "x."    => 0
  "don`t" => 1
  ""      => 0
}

// The text is read in blocks of 64 bytes, and the last few words are looked up another way.
test "marks are read alike wherever they fall in a block" {
  line = "go.no go!&no a.m. go.'no go..no go!! no. go{"_".repeat(130)}no go{"_".repeat(130)} no!"
  expect words_in("{" ".repeat(each(0..64))}{line}{" ".repeat(each(0, 16))}")
    == "go.no? go!&no? a.m go.'no? go no go no go{"_".repeat(130)}no? go no"
}
