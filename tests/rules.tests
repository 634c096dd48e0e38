// Tries the rules in NOTES.md on generated lyrics. plain.tests has the one about scores.

import random
import rhymes { Dictionary, Song, Sounds }
import ./worlds { World }

fn color_of(song: Song, word: Int) -> Int? {
  range = song.words[word].range
  span = try song.spans.first_where(s => s.range.start <= range.start and range.end <= s.range.end)
  Int(span.color)
}

test "spans are in order, apart, and cover just the words that rhyme" (seed: u64) {
  world = World.new(seed)
  written = world.write(seed)
  song = world.highlight(written.text)
  expect song.words.map(word => word.range) == written.ranges

  var at = 0
  for span in song.spans {
    expect at <= span.range.start < span.range.end
    expect written.ranges.any(range => range.start == span.range.start)
    expect written.ranges.any(range => range.end == span.range.end)
    expect not written.text[span.range.start..span.range.end].has('\n')
    at = span.range.end
  }

  var is_in_rhyme = List.filled(song.words.size, false)
  for rhyme in song.rhymes {
    for phrase in [rhyme.earlier, rhyme.later] {
      expect phrase.range.start == written.ranges[phrase.words.start].start
      expect phrase.range.end == written.ranges[phrase.words.end - 1].end
      is_in_rhyme[phrase.words.start..phrase.words.end].fill(true)
    }
  }

  for line in song.lines {
    if line.repeat_of is not none { continue }
    for word in line.words.start..line.words.end {
      expect (color_of(song, word) is not none) == is_in_rhyme[word]
    }
  }
}

test "a span or a phrase stays in one line, and no phrase is in a repeat" (seed: u64) {
  world = World.new(seed)
  song = world.highlight(world.write(seed).text)
  for span in song.spans { expect is_in_repeat(song, span.range) == span.is_repeat }
  for rhyme in song.rhymes {
    expect is_in_repeat(song, rhyme.earlier.range) == false
    expect is_in_repeat(song, rhyme.later.range) == false
  }
}

// Returns none unless the range is inside one line.
fn is_in_repeat(song: Song, range: rhymes.Range) -> Bool? {
  line = try song.lines.first_where(l => l.range.start <= range.start and range.end <= l.range.end)
  line.repeat_of is not none
}

test "clear rhymes end in one color, and no word is alone in its color" (seed: u64) {
  world = World.new(seed)
  song = world.highlight(world.write(seed).text)
  colors = List.filled_by(song.words.size, word => color_of(song, word))
  var matched = Set<Int>(), last_words = Set<Int>()
  for rhyme in song.rhymes {
    (a, b) = (rhyme.earlier.words.end - 1, rhyme.later.words.end - 1)
    expect colors[a] == Int(rhyme.earlier.color) and colors[b] == Int(rhyme.later.color)
    if rhyme.is_perfect() or rhyme.syllables >= world.options.long_chain {
      expect colors[a] == colors[b]
    }

    last_words.extend([a, b])
    if colors[a] == colors[b] { matched.extend([a, b]) }
  }

  expect matched == last_words
}

// Goes by what a reader sees, so a repeated line counts like any other.
fn expect_schemes_in_color(song: Song) {
  rhyming = Set.of(song.rhymes.map(rhyme => (rhyme.earlier.words.end, rhyme.later.words.end)))
  for verse in song.verses {
    lines = song.lines[verse.lines.start..verse.lines.end]
    first_sung =
      lines.map(line => line.repeat_of.map(at => song.lines[at].words.end) else line.words.end)
    for i, a in lines {
      for j, b in lines {
        if a.letter == b.letter and rhyming.has((first_sung[i], first_sung[j])) {
          expect color_of(song, a.words.end - 1) == color_of(song, b.words.end - 1)
        }
      }
    }
  }
}

test "lines that rhyme and share a letter end in one color, wherever they're sung" (seed: u64) {
  world = World.new(seed)
  expect_schemes_in_color(world.highlight(world.write(seed).text))

  // Short verses of a few short lines, which come back as refrains.
  var rng = random.new(seed)
  pairs = world.lines.flatten().first_items(40).chunks(2).map(pair => copy pair)
  lines = List.filled_by(2 * pairs.size, _ => if rng.below(4) == 0 {
    List<Int>()
  } else {
    pairs[rng.below(pairs.size)]
  })

  refrains = World { ..world, lines }
  expect_schemes_in_color(refrains.highlight(refrains.write(seed).text))
}

test "unknown words are all listed, and have no color or letter" (seed: u64) {
  world = World.new(seed)
  written = world.write(seed)
  song = world.highlight(written.text)
  var expected = Map<Text, List<rhymes.Range>>()
  for at, spelling in world.lines.flatten() {
    count = world.vocabulary[spelling].pronunciations.size
    if song.words[at].pronunciation is some(choice) {
      expect choice < count
    } else {
      expect count == 0 and color_of(song, at) is none
      expected.get_or_insert(world.vocabulary[spelling].spelling, []).push(written.ranges[at])
    }
  }

  expect song.unknown_words == expected.map((word, ranges) => rhymes.UnknownWord { word, ranges })
  for line in song.lines {
    expect (line.letter is none) == (song.words[line.words.end - 1].pronunciation is none)
  }
}

test "verses, labels and repeats are found where they were written" (seed: u64) {
  world = World.new(seed)
  written = world.write(seed)
  song = world.highlight(written.text)
  (verses, lines) = (world.verses(), world.verses().flatten())
  expect song.verses.map(verse => verse.label) == written.labels
  expect song.verses.map(verse => verse.lines.end - verse.lines.start)
    == verses.map(v => Int(v.size))
  expect song.lines.map(line => line.words.end - line.words.start)
    == lines.map(line => Int(line.size))
  for at, verse in song.verses { expect verse.repeat_of == verses[..at].find(verses[at]) }
  for at, line in song.lines { expect line.repeat_of == lines[..at].find(lines[at]) }
}

// Names each phrase by its line's words and its place among them, which a repeat doesn't move.
fn described(world: World, song: Song) -> List<Text> {
  lines = world.lines.filter(line => not line.is_empty())
  var names = List<Text>()
  for line in lines { names.append(List.filled_by(line.size, at => "{line}@{at}")) }
  song.rhymes.map(r => {
    "{names[r.earlier.words.start]} {names[r.later.words.start]} {r.syllables} {r.score}"
  })
}

test "repeating lines anywhere after they're first sung changes no rhyme" (seed: u64) {
  world = World.new(seed)
  var rng = random.new(seed), lines = List<List<Int>>()
  for line in world.lines {
    lines.push(line)
    for _ in 0..rng.below(3) { lines.push(lines[rng.below(lines.size)]) }
  }

  longer = World { ..world, lines }
  before = described(world, world.highlight(world.write(seed).text))
  expect described(longer, longer.highlight(longer.write(seed).text)) == before
}

test "repeated lines and verses are sung, colored and lettered as they first were" (seed: u64) {
  once = World.new(seed)
  world = World { ..once, lines: once.lines + [[]] + once.lines }
  song = world.highlight(world.write(seed).text)
  half = song.verses.size / 2
  for at, verse in song.verses[half..] {
    expect verse.repeat_of == (song.verses[at].repeat_of else at)
    expect verse.scheme == song.verses[at].scheme
  }

  for line in song.lines {
    original = song.lines[line.repeat_of else continue].words.start
    for word in line.words.start..line.words.end {
      same = original + word - line.words.start
      expect song.words[word].pronunciation == song.words[same].pronunciation
      expect color_of(song, word) == color_of(song, same)
    }
  }
}

// Returns a file as some editor would have saved it.
fn as_saved(text: Str, edit rng: random.Rng) -> Text {
  var saved: Text = if rng.below(2) == 0 { text } else { "# A heading.\n\n{text}" }
  if rng.below(2) == 0 { saved = saved.trim_end() }
  if rng.below(2) == 0 { saved = saved.replace(" ", "\t") }
  if rng.below(2) == 0 { saved = saved.replace("\n", "\r\n") }
  if rng.below(2) == 0 { "\u{feff}{saved}" } else { saved }
}

test "a list and a table mean the same however an editor saved them" (seed: u64) {
  world = World.new(seed)
  var rng = random.new(seed)
  sounds = Sounds.parse(as_saved(world.table_text(), edit rng))
  dictionary = Dictionary.parse(as_saved(world.list_text(), edit rng), sounds)
  text = world.write(seed).text
  expect rhymes.highlight(text, dictionary, world.options) == world.highlight(text)
}

test "the order in which a table declares its vowels changes no answer" (seed: u64) {
  set_time_limit(120s)
  world = World.new(seed)
  var rng = random.new(seed)
  table = world.table_text()
  var vowels = table.lines().filter(line => line.starts_with("vowels")).map(line => "{line}")
  vowels.append(List.filled_by(rng.below(70), n => "vowels unused{n}_"))
  rng.shuffle(edit vowels)
  rest = table.lines().filter(line => not line.starts_with("vowels"))
  sounds = Sounds.parse("{vowels.join("\n")}\n{rest.join("\n")}")
  text = world.write(seed).text
  expect rhymes.highlight(text, Dictionary.parse(world.list_text(), sounds), world.options)
    == world.highlight(text)
}

// Letters that a reader of German, Greek, Turkish or French tells apart, and ways to type each. A
// sigma has a form of its own at the end of a word.
const letters: List<List<Str>> = [
  ["s", "S"],
  ["ss", "SS"],
  ["ß", "ẞ"],
  ["i", "I"],
  ["ı"],
  ["e", "E"],
  ["é", "É", "e\u{301}"],
  ["fi", "ﬁ"],
  ["α", "Α"],
  ["αι", "ΑΙ"],
  ["ᾳ", "α\u{345}"],
  ["ασα", "ΑΣΑ"],
]

test "a word is found however it's typed, and otherwise reported as it's spelled" (seed: u64) {
  var rng = random.new(seed), spellings = List<Text>(), text = ""
  for _ in 0..40 {
    var chosen = List.filled_by(1 + rng.below(2), _ => letters[rng.below(letters.size)])
    if rng.below(4) == 0 { chosen.push(["ος", "ΟΣ", "οσ"]) }
    spellings.push(chosen.map(ways => ways[0]).join(""))
    text.add("{chosen.map(ways => ways[rng.below(ways.size)]).join("")} ")
  }

  listed = spellings[..20]
  list = listed.map(word => "{word} AA1\n").join("")
  song = rhymes.highlight(text, Dictionary.parse(list, Sounds.english()))
  expect song.words.map(word => word.pronunciation is not none)
    == spellings.map(word => listed.has(word))
  expect song.unknown_words.map(unknown => unknown.word)
    == Set.of(spellings.filter(word => not listed.has(word))).keys()
}
