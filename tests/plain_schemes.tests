// The plain version of a verse's scheme, from the words of README.md and NOTES.md.

import rhymes { Options, Song }
import ./plain { plain_rhymes }
import ./plain_choices { plain_choices }
import ./worlds { World }

// A word with no vowel only sounds like itself.
type Sound = unknown | hum(Int) | tail(List<(Int, List<Int>)>)

// A line's last word. `word` is its place in the text, where the line was first sung.
data End { word: Int, spelling: Int, sound: Sound }

// Returns each verse's scheme, and each line's letter. A repeated verse is worked out afresh.
pub fn plain_schemes(world: World, choices: [Int?]) -> (List<Text>, List<Int?>) {
  unlimited = World { ..world, options: Options { ..world.options, line_reach: world.lines.size } }
  end_rhymes = plain_rhymes(unlimited, choices).filter(rhyme => rhyme.is_end_rhyme)
  scores = Map.of(end_rhymes, rhyme => ((rhyme.earlier.1, rhyme.later.1), rhyme.score))
  var schemes = List<Text>(), all_letters = List<Int?>()
  for verse in world.verses() {
    ends = verse.map(line => end_of(world, line, choices))
    var letters = List<Int?>(), scheme = ""
    for at, line in verse {
      letter = next_letter(ends, letters, scores, world.options.line_reach)
      letters.push(letter)
      scheme.add(
        if verse[..at].has(line) { name_of(letter).lower_ascii() } else { name_of(letter) }
      )
    }

    schemes.push(scheme)
    all_letters.append(letters)
  }

  (schemes, all_letters)
}

fn end_of(world: World, line: [Int], choices: [Int?]) -> End {
  first = world.lines.find_where(other => other == line) else panic("it's one of the lines")
  word = world.lines[..first + 1].sum(other => other.size) - 1
  spelling = line[line.size - 1]
  choice = choices[word] else return End { word, spelling, sound: :unknown }
  syllables = world.vocabulary[spelling].pronunciations[choice]
  if syllables.is_empty() { return End { word, spelling, sound: :hum(spelling) } }

  tail = syllables[(syllables.find_last_where(syllable => syllable.stress > 0) else 0)..]
  End { word, spelling, sound: :tail(tail.map(syllable => (syllable.vowel, syllable.ending))) }
}

// Returns the letter of the first line that hasn't one yet.
fn next_letter(ends: [End], letters: [Int?], scores: Map<(Int, Int), Int>, reach: Int) -> Int? {
  at = letters.size
  own = ends[at]
  if own.sound == :unknown { return none }
  if ends[..at].find_where(end => end.sound == own.sound) is some(same) { return letters[same] }

  var rhymes = List<(Int, Int)>()
  for other_at, other in ends[..at] {
    score = scores.get((min(own.word, other.word), max(own.word, other.word))) else continue
    if at - other_at <= reach and not (has_own_rhyme(own, ends) and has_own_rhyme(other, ends)) {
      rhymes.push((score, other_at))
    }
  }

  if rhymes.max() is some((_, best)) { return letters[best] }
  Set.of(letters.filter_map(letter => letter)).size
}

fn has_own_rhyme(own: End, ends: [End]) -> Bool {
  ends.any(end => end.sound == own.sound and end.spelling != own.spelling)
}

fn name_of(letter: Int?) -> Text {
  number = letter else return "?"
  initial = "ABCDEFGHIJKLMNOPQRSTUVWXYZ"[number % 26..number % 26 + 1]
  if number < 26 { initial } else { "{initial}{number / 26}" }
}

pub fn schemes_of(song: Song) -> (List<Text>, List<Int?>) {
  (song.verses.map(verse => verse.scheme), song.lines.map(line => line.letter.map(n => Int(n))))
}

test "each verse has the plain version's scheme" (seed: u64) {
  set_time_limit(120s)
  world = World.new(seed)
  expect schemes_of(world.highlight(world.write(seed).text))
    == plain_schemes(world, plain_choices(world))
}

// Returns a world with one verse of short lines, none of which is a repeat.
fn one_long_verse(seed: u64) -> World {
  world = World.new(seed)
  pairs = world.lines.flatten().first_items(100).chunks(2).map(pair => copy pair)
  World { ..world, lines: Set.of(pairs).keys() }
}

test "so has one long verse" (seed: u64) {
  set_time_limit(120s)
  world = one_long_verse(seed)
  expect schemes_of(world.highlight(world.write(seed).text))
    == plain_schemes(world, plain_choices(world))
}

// This goes by the song's own rhymes, and not by how a letter is chosen.
test "a scheme shows no rhyme that isn't heard, and a line that rhymes isn't alone" (seed: u64) {
  world = one_long_verse(seed)
  song = world.highlight(world.write(seed).text)
  line_ending_at = Map.of_pairs(List.filled_by(song.lines.size, n => (song.lines[n].words.end, n)))
  pairs = song.rhymes
    .filter(rhyme => rhyme.is_end_rhyme)
    .map(rhyme => (line_ending_at[rhyme.earlier.words.end], line_ending_at[rhyme.later.words.end]))

  last_sounds = List.filled_by(song.lines.size, at => {
    choice = try song.words[song.lines[at].words.end - 1].pronunciation
    word = world.vocabulary[world.lines[at][world.lines[at].size - 1]]
    word.pronunciations[choice].last().map(syllable => (syllable.vowel, syllable.ending))
  })

  for at, line in song.lines {
    if line.letter is none { continue }

    sharers = List.filled_by(at, n => n).filter(n => song.lines[n].letter == line.letter)
    expect sharers.is_empty()
      or sharers.any(n => pairs.has((n, at)) or last_sounds[n] == last_sounds[at])
    if pairs.any(((a, b)) => b == at and b - a <= world.options.line_reach) {
      expect song.lines.count(other => other.letter == line.letter) > 1
    }
  }
}
