// Writes lyrics whose words are full of marks, and each again with a plain name for every word. The
// two have to be sung alike. Every letter is listed as a word, so a word that's cut up is heard.

import random { Rng }
import rhymes { Dictionary, Range, Song, Sounds, UnknownWord }
import ./made_up { one_of }

// A word is made up in lower case, with straight apostrophes. None is a weak word, as "a" is.
const real_letters: List<Str> = ["b", "k", "7", "é"]
const letters: List<Str> = real_letters + ["*", "$"]
const symbols: List<Str> = ["!", "#", "%", "&", "@", "_"]
const apostrophes: List<Str> = ["'", "‘", "’", "‛", "ʼ", "´", "`", "′", "＇"]
const invisibles: List<Str> = ["\u{ad}", "\u{200c}", "\u{200d}", "\u{200e}", "\u{200f}", "\u{2060}"]
const sounds: List<Str> = ["EY1", "EY1 T", "AH1 K", "EH1 M", "IY1 AH0"]

// No word of the list has a hyphen, so one separates words like the rest of these.
const gaps: List<Str> = [
  " ",
  " ",
  " ",
  "-",
  ",",
  "/",
  "—",
  "--",
  "..",
  "...",
  "…",
  "?",
  ". ",
  "! ",
  " #",
  " .",
  "_ _",
  " & ",
  "!.",
  ".!",
  ".-",
  "-.",
  "!-",
  ".”",
  "!🎸",
  "\u{200b}",
]

const line_ends: List<Str> = ["\n", "\n", ".\n", "!\r\n", "\n@", "\n\n"]

// Some runs of symbols are longer than the 64 bytes that are read at once.
fn any_joint(edit rng: Rng) -> Text {
  if rng.below(3) > 0 { return one_of(edit rng, ["", "", "'", ".", ".", ".'"]) }

  size = 1 + rng.below(if rng.below(10) == 0 { 140 } else { 2 })
  List.filled_by(size, _ => one_of(edit rng, symbols)).join("")
}

fn any_word(edit rng: Rng) -> Text {
  var word: Text = one_of(edit rng, letters)
  for _ in 0..=rng.below(3) { word.add("{any_joint(edit rng)}{one_of(edit rng, letters)}") }
  word
}

fn as_typed(word: Str, edit rng: Rng) -> Text {
  var typed = ""
  for c in word.chars {
    if not typed.is_empty() and rng.below(8) == 0 { typed.add(one_of(edit rng, invisibles)) }
    typed.add(match c {
      '\'' => one_of(edit rng, apostrophes)
      'é' => one_of(edit rng, ["é", "É", "e\u{301}"])
      'k' => one_of(edit rng, ["k", "K"])
      else => "{c}"
    })
  }

  typed
}

// The plain list has the nth word as "wn". `is_listed` has an item for each word.
data Lists { marked: Text = "", plain: Text = "", is_listed: List<Bool> = [] }

fn any_lists(edit rng: Rng, vocabulary: [Text]) -> Lists {
  var lists = Lists {}
  for number, word in vocabulary {
    (exact, closed) = (one_of(edit rng, sounds), one_of(edit rng, sounds))
    has_exact = number < real_letters.size or rng.below(2) == 0
    has_closed = rng.below(2) == 0
    if has_closed { lists.marked.add("{as_typed(word, edit rng)}. {closed}\n") }
    if has_exact { lists.marked.add("{as_typed(word, edit rng)} {exact}\n") }

    is_listed = has_exact or (has_closed and word.has('.'))
    if is_listed {
      lists.plain.add("w{number} {if has_exact { exact } else { closed }}\n")
    }

    lists.is_listed.push(is_listed)
  }

  lists
}

// `words` has the place of each word in the marked text, and its number.
data Lyrics { marked: Text = "", plain: Text = "", words: List<(Range, Int)> = [] }

fn any_lyrics(edit rng: Rng, vocabulary: [Text]) -> Lyrics {
  lines = List.filled_by(20, _ => List.filled_by(1 + rng.below(5), _ => rng.below(vocabulary.size)))
  var lyrics = Lyrics {}
  for _ in 0..rng.below(40) {
    line = lines[rng.below(lines.size)]
    is_sung = line.any(number => real_letters.any(letter => vocabulary[number].contains(letter)))
    for at, number in line {
      if at > 0 { lyrics.marked.add(one_of(edit rng, gaps)) }
      start = lyrics.marked.size
      lyrics.marked.add(as_typed(vocabulary[number], edit rng))
      if is_sung {
        lyrics.words.push((Range { start, end: lyrics.marked.size }, number))
        lyrics.plain.add("w{number} ")
      }
    }

    line_end = one_of(edit rng, line_ends)
    lyrics.marked.add(line_end)
    lyrics.plain.add(line_end)
  }

  lyrics
}

// Returns all that doesn't depend on how long the words are.
fn as_heard(song: Song) -> List<Text> {
  song.words.map(word => "word {word.pronunciation else -1}")
    + song.spans.map(span => "span {span.color} {span.is_repeat}")
    + song.lines.map(line => "line {line.words} {line.repeat_of else -1}")
    + song.verses.map(verse => "verse {verse.scheme} {verse.repeat_of else -1}")
    + song.rhymes.map(r => "rhyme {r.earlier.words} {r.later.words} {r.score} {r.is_end_rhyme}")
}

test "a word is pronounced whole or reported whole, whatever marks it has" (seed: u64) {
  var rng = random.new(seed)
  made_up = List.filled_by(16, _ => any_word(edit rng))
  vocabulary = Set.of(letters.map(letter => "{letter}") + made_up).keys()
  lists = any_lists(edit rng, vocabulary)
  lyrics = any_lyrics(edit rng, vocabulary)
  song = rhymes.highlight(lyrics.marked, Dictionary.parse(lists.marked, Sounds.english()))
  expect song.words.map(word => word.range) == lyrics.words.map(word => word.0)

  var unknown = Map<Text, List<Range>>()
  for (range, number) in lyrics.words {
    if not lists.is_listed[number] { unknown.get_or_insert(vocabulary[number], []).push(range) }
  }

  expect song.unknown_words == unknown.map((word, ranges) => UnknownWord { word, ranges })

  plain = rhymes.highlight(lyrics.plain, Dictionary.parse(lists.plain, Sounds.english()))
  expect as_heard(song) == as_heard(plain)
}
