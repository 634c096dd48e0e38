// Times the package on a list the size of CMU's, on lyrics from one song to a whole catalog, and on
// lyrics where everything rhymes. It fails if a rhyme that was planted at both ends isn't found.

import random { Rng }
import rhymes { Dictionary, Options, Pick, Sounds }
import /tests/made_up { numbered_lyric }

const list_size = 135_000
const vowels = "AH AH IH IH IY IY EH AE AY EY OW AA AO UW ER AW UH OY"
const consonants = "N N T T D D S Z L L R R M K P B V F G NG TH DH SH CH JH"

// The first line's rhyme with the last is longer than any that turns up by chance.
const planted = """
  first OY1 ZH OY1 CH AW1 JH UH1 TH OY1 ZH AW1 DH UH1 ZH OY1 CH
  last B OY1 ZH OY1 CH AW1 JH UH1 TH OY1 ZH AW1 DH UH1 ZH OY1 CH
  cat K AE1 T
  hat HH AE1 T

  """

type Missed {}

Missed is Shown {
  fn text(self) -> Text { "the planted rhyme wasn't found" }
}

// The commonest words come first and are short. One word in ten has two pronunciations.
fn any_list(edit rng: Rng) -> Text {
  (some_vowels, some_consonants) = (vowels.words().list(), consonants.words().list())
  var list: Text = planted
  for word in 0..list_size {
    for _ in 0..(if word % 10 == 0 { 2 } else { 1 }) {
      list.add("w{word} B")
      size = 1 + rng.below(if word < 200 { 1 } else if word < 5000 { 2 } else { 4 })
      stressed = rng.below(size)
      for at in 0..size {
        list.add(" {some_vowels[rng.below(some_vowels.size)]}{Int(at == stressed)}")
        for _ in 0..[0, 0, 1, 1, 1, 1, 1, 2][rng.below(8)] {
          list.add(" {some_consonants[rng.below(some_consonants.size)]}")
        }
      }

      list.add("\n")
    }
  }

  list
}

// The lower a word's number is, the more often it's sung.
fn any_lyric(edit rng: Rng, lines: Int) -> Text {
  numbered_lyric(lines, 7, () => rng.below(2 << rng.below(16)))
}

fn time(
  name: Str,
  middle: Str,
  dictionary: Dictionary,
  rounds: Int = 1,
  options: Options = Options {},
  picks: [Pick] = [],
) {
  text = "first\n{middle}\nlast"
  start = Clock.monotonic()
  for _ in 0..rounds {
    song = rhymes.highlight(text, dictionary, options, picks)

    // With other options, the last word may also rhyme with nearer ones.
    rhyme = song.rhymes.last_where(r => options == Options {} or r.earlier.range.start == 0)
      else fail Missed {}
    if rhyme.earlier.range.start != 0 or rhyme.later.range.end != text.size { fail Missed {} }
  }

  Console.print(
    "{name}: {(F64((Clock.monotonic() - start).micros()) / F64(rounds)).to_fixed(1)} us"
  )
}

// Adds a heading to each verse, and an aside to most lines.
fn as_sheet(lyric: Str) -> Text {
  endings: List<Str> = ["(yeah)", "", "(oh, oh)", "x2", "", "[yeah]", "\n(come on, come on)", ""]
  var sheet = ""
  for number, verse in lyric.trim_end().split_text("\n\n") {
    sheet.add(if number % 2 == 0 { "[Verse {number}]\n" } else { "Chorus:\n" })
    for at, line in verse.lines() { sheet.add("{line}{endings[at]}\n") }
    sheet.add("\n")
  }

  sheet
}

fn time_sheets(edit rng: Rng, dictionary: Dictionary) {
  options = Options { is_sheet: true }
  for (lines, rounds) in [(64, 2000), (1000, 20), (10_000, 1)] {
    lyric = any_lyric(edit rng, lines)
    time("{lines} lines, stripped", lyric, dictionary, rounds)
    time("{lines} lines, stripped and read as a sheet", lyric, dictionary, rounds, options)
    time("{lines} lines of a sheet", as_sheet(lyric), dictionary, rounds, options)
  }

  // Each of these would take hours if it were read again from every bracket, mark or label.
  million = 1_000_000
  odd_sheets: List<(Str, Text)> = [
    ("a million brackets with no partners", "([".repeat(million / 2)),
    (
      "a million brackets inside each other",
      "{"[(".repeat(million / 2)}{")]".repeat(million / 2)}",
    ),
    ("a line of a million asides", "w1{"(oh)".repeat(million)}"),
    ("a line of a million repeat marks and asides", "w1{" x2()".repeat(million / 2)}"),
    ("a label with a million digits", "Verse {"1".repeat(million)}:"),
    ("a label with a colon after a million asides", "[Hook]{" ()".repeat(million)}:"),
    ("a label and a million zero-width spaces", "[Hook]{"\u{200b}".repeat(million)}"),
    ("a million repeat marks and zero-width spaces", "w1{" x2\u{200b}".repeat(million / 2)}"),
    ("a line of a million quotation marks", "'(oh) zz' ".repeat(million / 2)),
    ("a million recalls", "[Hook]\nw1\n{"[Hook]\n".repeat(million)}"),
    ("100,000 names", List.filled_by(100_000, n => "[Verse {n}]\nw1\n").join("")),
  ]

  for (name, text) in odd_sheets { time(name, text, dictionary, 1, options) }
}

// The picks fall anywhere, so many are in no word or ask for a pronunciation that it hasn't.
fn time_picks(edit rng: Rng, dictionary: Dictionary) {
  (song, catalog) = (any_lyric(edit rng, 64), any_lyric(edit rng, 10_000))
  loads: List<(Str, Text, Int, Int)> = [
    ("a song", song, 0, 2000),
    ("a song", song, 10, 2000),
    ("a catalog", catalog, 1_000_000, 1),
    ("a line that's sung a million times", "w10 w20\n".repeat(1_000_000), 1_000_000, 1),
  ]

  for (name, text, count, rounds) in loads {
    picks = List.filled_by(count, _ => Pick {
      position: rng.below(text.size),
      pronunciation: rng.below(3),
    })

    time("{name}, with {count.with_commas()} picks", text, dictionary, rounds, picks: picks)
  }
}

fn main() {
  var rng = random.new(1)
  list = any_list(edit rng)
  start = Clock.monotonic()
  dictionary = Dictionary.parse(list, Sounds.english())
  Console.print("reading {list_size} words: {Clock.monotonic() - start}")

  time("two words", "", dictionary, rounds: 10_000)
  time("a song of 64 lines", any_lyric(edit rng, 64), dictionary, rounds: 200)
  time("an album of 1,000 lines", any_lyric(edit rng, 1000), dictionary, rounds: 10)
  time("a catalog of 10,000 lines", any_lyric(edit rng, 10_000), dictionary)
  time("one line of 4,000 words that all rhyme", "cat hat ".repeat(2000), dictionary)
  time("one word 4,000 times", "cat ".repeat(4000), dictionary)
  same_ends = List.filled_by(4000, n => "w{n} {if n % 2 == 0 { "cat" } else { "hat" }}\n")
  time("a verse of 4,000 lines that all rhyme", same_ends.join(""), dictionary)

  // These miss the usual fast paths.
  song = any_lyric(edit rng, 64)
  time(
    "a song with every word in curly quotes",
    song.replace("w", "‘w").replace(" ", "’ "),
    dictionary,
    rounds: 200,
  )
  time("a song with no word in the list", song.replace("w", "я"), dictionary, rounds: 200)
  time("a song with every word masked", song.replace("w", "w*!"), dictionary, rounds: 200)
  time(
    "one word with 4 million marks",
    "w{"!".repeat(2_000_000)}{"w.".repeat(2_000_000)}",
    dictionary,
  )
  time("a line of a million asterisks and no word", "* ".repeat(1_000_000), dictionary)
  time("a line of a million asterisks and a word", "{"* ".repeat(1_000_000)}w1", dictionary)
  time("a song where every word is in reach", song, dictionary, 200, Options { word_reach: 1000 })
  time("a song where any syllable is a long chain", song, dictionary, 200, Options {
    long_chain: 1,
  })

  time(
    "1,000 lines of 12 words that all rhyme",
    List.filled_by(1000, n => "w{n} {"cat hat ".repeat(6)}\n").join(""),
    dictionary,
  )

  time_sheets(edit rng, dictionary)
  time_picks(edit rng, dictionary)

  small_start = Clock.monotonic()
  for _ in 0..1000 { _ = Dictionary.parse(planted, Sounds.english()) }
  Console.print("reading a list of 4 words: {(Clock.monotonic() - small_start) / 1000}")
}
