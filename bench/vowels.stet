// Times the package on tables of many vowels. It fails if one takes more than three times as long
// as a table of 15, or if an answer is wrong.

import random { Rng }
import rhymes { Dictionary, Song, Sounds }
import /tests/made_up { numbered_lyric, one_of }

const english: Str = embed "../core/english.txt"
const english_vowels = "AA AE AH AO AW AY EH ER EY IH IY OW OY UH UW"
const consonants = "consonants N T D S Z L R M K P NG\nsimilar 80 M N NG\ndroppable 60 S Z"
const unused_vowels = "vowels a b c d e f g h i j k l m n o"

// The most that a table may take, as a multiple of the time for 15 vowels.
const slowest = 3

// A digest of the answer for 36 vowels. This changes only if a rule or the load does.
const expected_digest: u64 = 16988400055294360629

type Fault = slow(Text) | wrong(Text)

Fault is Shown {
  fn text(self) -> Text {
    match self {
      :slow(name) => "{name} took more than {slowest} times as long as 15 vowels"
      :wrong(name) => "{name} got the wrong answer"
    }
  }
}

data Load { name: Text, dictionary: Dictionary, text: Text }

fn Load.new(name: Str, table: Str, list: Str, text: Str) -> Load {
  Load { name, dictionary: Dictionary.parse(list, Sounds.parse(table)), text }
}

fn Load.song(self) -> Song { rhymes.highlight(@text, @dictionary) }

fn Load.time(self) -> Duration {
  start = Clock.monotonic()
  _ = @song()
  Clock.monotonic() - start
}

// The two take turns, and each one's best time counts, since other scripts share the machine.
fn compare(usual: Load, load: Load) {
  var usual_time = usual.time(), time = load.time()
  for _ in 0..9 {
    (usual_time, time) = (min(usual_time, usual.time()), min(time, load.time()))
  }

  Console.print("{load.name}: {time}, against {usual_time}")
  if time > usual_time * slowest { fail Fault.slow(load.name) }
}

// Each word has up to three syllables, of which one is stressed.
fn any_list(edit rng: Rng, words: Int, vowels: [Str]) -> Text {
  endings = ",,,N,N,T,T,D,S,Z,L,R,M,K,P,NG,N D,S T".split(',').list()
  var list = ""
  for word in 0..words {
    list.add("\nw{word}")
    size = 1 + rng.below(3)
    stressed = rng.below(size)
    for at in 0..size {
      stress = if at == stressed { 1 } else if rng.below(5) == 0 { 2 } else { 0 }
      list.add(" {one_of(edit rng, vowels)}{stress} {one_of(edit rng, endings)}")
    }
  }

  list
}

fn time_unused_vowels() {
  var rng = random.new(1)
  list = any_list(edit rng, 5000, english_vowels.words().list())
  text = numbered_lyric(10_000, 8, () => rng.below(5000))
  usual = Load("English", english, list, text)
  for load in [
    Load("English after 15 unused vowels", "{unused_vowels}\n{english}", list, text),
    Load("English before 15 unused vowels", "{english}\n{unused_vowels}", list, text),
  ] {
    if load.song() != usual.song() { fail Fault.wrong(load.name) }
    compare(usual, load)
  }
}

// No vowel is like another, and each of 3,000 words is one of them alone.
fn bare_vowels(count: Int, text: Str) -> Load {
  table = List.filled_by(count, n => "vowels v{n}_\n").join("")
  list = List.filled_by(3000, n => "w{n} v{n % count}_1\n").join("")
  Load("{count} vowels with no endings", table, list, text)
}

fn digest_of(song: Song) -> u64 {
  parts = song.rhymes.map(r => "{r}") + song.spans.map(s => "{s}") + song.verses.map(v => v.scheme)
  var digest: u64 = 0
  for byte in parts.join("").bytes {
    digest = (digest.rotate_left(23) ^ u64(byte)) *% 0x9e37_79b9_7f4a_7c15
  }

  digest
}

fn time_bare_vowels() {
  var rng = random.new(1)
  text = numbered_lyric(30_000, 8, () => rng.below(3000))
  load = bare_vowels(36, text)
  if digest_of(load.song()) != expected_digest { fail Fault.wrong(load.name) }
  compare(bare_vowels(15, text), load)
}

// Each vowel is like four others.
fn full_language(count: Int, text: Str) -> Load {
  var rng = random.new(1)
  vowels = List.filled_by(count, n => "v{n}_")
  var table = "vowels {vowels.join(" ")}\n"
  for at, vowel in vowels {
    table.add("similar 70 {vowel} {vowels[(at + 1) % count]}\n")
    table.add("similar 50 {vowel} {vowels[(at + 7) % count]}\n")
  }

  list = any_list(edit rng, 5000, vowels.map(vowel => vowel[..]))
  Load("{count} vowels with endings", table + consonants, list, text)
}

fn time_full_languages() {
  var rng = random.new(1)
  text = numbered_lyric(10_000, 8, () => rng.below(5000))
  for count in [16, 40, 63] { compare(full_language(15, text), full_language(count, text)) }
}

fn main() {
  time_unused_vowels()
  time_bare_vowels()
  time_full_languages()
}
