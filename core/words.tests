import random
import unicode
import ./dictionary { Dictionary }
import ./lyric { Lyric }
import ./sounds { Sounds }
import ./spelling

const list = """
  'cause K AH0 Z
  'n' AH0 N
  café K AE0 F EY1
  cause K AA1 Z
  don't D OW1 N T
  ray R EY1
  rock R AA1 K
  runnin' R AH1 N IH0 N
  thin TH IH1 N
  x-ray EH1 K S R EY2
  """

// The spaces after the line let its last words be looked up in a batch too.
fn words_of(line: Str, dictionary: Dictionary) -> Words {
  words = Lyric.parse(line, dictionary.entries).words
  expect Lyric.parse("{line}{" ".repeat(16)}", dictionary.entries).words == words
  words
}

// Shows the text of each word, with a ? after those that the list doesn't have.
fn shown(line: Str) -> Text {
  dictionary = Dictionary.parse(list, Sounds.english())
  words = words_of(line, dictionary).all.map(word => {
    "{line[word.range.start..word.range.end]}{if word.pronunciation is none { "?" } else { "" }}"
  })

  words.join(" ")
}

test shown {
  ""                            => ""
  " -- ' … "                    => ""
  "Rock, (rock)—ROCK!"          => "Rock rock ROCK"
  "❤\u{fe0f}rock ray❤\u{fe0f}"  => "rock ray"
  "rocks 24 b4"                 => "rocks? 24? b4?"
  "🎸 CAFE\u{301} cafe 歌"      => "CAFE\u{301} cafe? 歌?"
  "Don’t donʼt ro\u{ad}ck"      => "Don’t donʼt ro\u{ad}ck"
  "X-ray rock-ray rock-solid"   => "X-ray rock ray rock solid?"
  "rock-'n'-rock--ray-"         => "rock 'n' rock ray"
  "‘cause runnin’"              => "‘cause runnin’"
  "thin' rock"                  => "thin'? rock"
  "'thin rock"                  => "'thin? rock"
  "thin' 'rock"                 => "thin'? 'rock?"
  "'thin rock' ‘ray,’"          => "thin rock ray"
  "'cause thin'"                => "'cause thin'?"
  "'thin runnin'"               => "'thin? runnin'"
  "'thin don't"                 => "'thin? don't"
  "'runnin' 'rock-thin' 'blue'" => "runnin' rock thin blue?"
}

// The first is how Bengali writes "RAB", with a joiner before a mark.
test "an invisible character doesn't cut a word in two" {
  word = each("র\u{200d}\u{9cd}য\u{9be}ব", "ro\u{ad}\u{ad}ck", "don\u{2060}'t", "x-\u{2060}ray")
  dictionary = Dictionary.parse("{list}\nর\u{200d}\u{9cd}য\u{9be}ব R AE1 B", Sounds.english())
  expect dictionary.pronunciation_count(word) == 1
  expect words_of(word, dictionary).all
    == [Word { range: Range { start: 0, end: word.size }, pronunciation: 0 }]
}

type Piece = letter | accent | apostrophe | curly | hyphen | soft_hyphen | space | emoji | word

test "words are in order, apart, and cover every letter" (pieces: List<Piece>) {
  texts: List<Str> = ["é", "\u{301}", "'", "’", "-", "\u{ad}", " ", "🎸", "rock"]
  line = pieces.map(piece => "{texts[Int(piece)]}").join("")
  dictionary = Dictionary.parse(list, Sounds.english())
  var at = 0
  words = words_of(line, dictionary)
  for index, word in words.all {
    expect at <= word.range.start < word.range.end
    expect not line[at..word.range.start].char_list().any(unicode.is_letter)
    key = spelling.key(line[word.range.start..word.range.end])
    if word.pronunciation is none {
      expect words.unknown[key].has(word.range)
    } else {
      expect dictionary.entries.find(key) == words.ids[index]
    }

    at = word.range.end
  }

  expect not line[at..].char_list().any(unicode.is_letter)
}

// A line is taken to be sung before its words are read, so the two have to agree on what's a
// letter.
test "a character by itself is a line and a word just if it's a letter or a digit" {
  entries = Dictionary.parse(list, Sounds.english()).entries
  for number in List.filled_by(0x3100, n => n) + List.filled_by(0x1100, n => 0xff * n) {
    c = Char.of(u32(number)) else continue
    lyric = Lyric.parse("{c}", entries)
    count = Int(spelling.is_letter_or_digit(c))
    expect lyric.lines.size == count and lyric.words.all.size == count
  }
}

// Returns what a reader sees of each word, and whether it's listed.
fn seen_in(line: Str) -> List<(Text, Bool)> {
  words_of(line, Dictionary.parse(list, Sounds.english())).all.map(word => {
    (spelling.key(line[word.range.start..word.range.end]), word.pronunciation is not none)
  })
}

test "invisible characters change no word, wherever they are" (seed: u64) {
  texts: List<Str> = ["rock", "thin", "cause", "x-ray", "cafe", "\u{301}", "'", "’", "-", " ", ","]
    + ["*", "!", ".", "`"]
  invisibles: List<Str> = ["\u{ad}", "\u{200c}", "\u{200d}", "\u{200e}", "\u{200f}", "\u{2060}"]
  var rng = random.new(seed), line = "", padded = ""
  for _ in 0..rng.below(30) { line.add(texts[rng.below(texts.size)]) }
  for c in "{line} ".chars {
    while rng.below(4) == 0 { padded.add(invisibles[rng.below(invisibles.size)]) }
    padded.push_char(c)
  }

  expect seen_in(padded) == seen_in(line)
}

// A word that the list has just as it's written, and one that it doesn't have that way.
type Listed = cause | running | both_ends | inner | curly | first_part | last_part
type Unlisted = clipped_start | clipped_end | quoted | after_comma | hyphenated | bare

// Returns the words of a line, and whether each is listed, but for those from `start` up to `end`.
fn words_outside(line: Str, start: Int, end: Int) -> List<(Text, Bool)> {
  words = words_of(line, Dictionary.parse(list, Sounds.english())).all
  words
    .filter(word => word.range.end <= start or word.range.start >= end)
    .map(word => ("{line[word.range.start..word.range.end]}", word.pronunciation is not none))
}

test "a listed word never changes how the rest of its line is read" (
  before: List<Unlisted>,
  word: Listed,
  after: List<Unlisted>,
) {
  listed: List<Str> = ["'cause", "runnin'", "'n'", "don't", "‘CAUSE", "'cause-rock", "rock-runnin’"]
  unlisted: List<Str> = ["'thin ", "thin' ", "'thin' ", "ray,’ ", "‘x-ray-thin’ ", "blue "]
  (left, right) =
    (before.map(w => "{unlisted[Int(w)]}").join(""), after.map(w => "{unlisted[Int(w)]}").join(""))
  added = listed[Int(word)]
  expect words_outside("{left}{added} {right}", left.size, left.size + added.size)
    == words_outside("{left}{right}", 0, 0)
}
