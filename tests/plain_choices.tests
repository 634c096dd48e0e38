// The plain version of the choice of pronunciation, from the words of README.md and NOTES.md.

import ./plain { plain_rhymes, plain_score }
import ./worlds { Syllable, World }

// A word of a line that isn't a repeat. `line` counts only those lines.
data Heard { spelling: Int, line: Int, ends_line: Bool, pick: Int? }

// A word of a line, in every appearance of that line.
pub data Place { line: List<Int>, at: Int }

// Whether it's an end rhyme, its mean score, and how near it is. A higher one is a better reason.
type Reason = (Bool, Int, Int)

// Returns the pronunciation of each word of the text, or none if it isn't listed.
pub fn plain_choices(world: World, picked: Map<Place, Int> = Map()) -> List<Int?> {
  lines = Set.of(world.lines.filter(line => not line.is_empty())).keys()
  var heard = List<Heard>()
  for line, spellings in lines {
    for at, spelling in spellings {
      pick = picked.get(Place { line: spellings, at })
      heard.push(Heard { spelling, line, ends_line: at == spellings.size - 1, pick })
    }
  }

  var settled = List<Int?>(), choices_of = Map<List<Int>, List<Int?>>()
  for word in heard {
    choice = word.pick else best_choice(world, heard, settled)
    settled.push(choice)
    choices_of.get_or_insert(lines[word.line], []).push(choice)
  }

  world.lines.filter(line => not line.is_empty()).flat_map(line => choices_of[line])
}

// Chooses for the first word that isn't settled.
fn best_choice(world: World, heard: [Heard], settled: [Int?]) -> Int? {
  (at, options) = (settled.size, world.options)
  own = heard[at]
  ways = world.vocabulary[own.spelling].pronunciations
  if ways.size < 2 {
    return if ways.is_empty() { none } else { 0 }
  }

  var reasons = List<(Reason, Int)>()
  for other_at, other in heard {
    at_ends = own.ends_line and other.ends_line
    distance = (other_at - at).abs()
    is_nearby = distance <= options.word_reach
      or (at_ends and (other.line - own.line).abs() <= options.line_reach)
    if not is_nearby or other.spelling == own.spelling { continue }
    if is_weak(world, own) or is_weak(world, other) { continue }

    for other_way, other_syllables in world.vocabulary[other.spelling].pronunciations {
      if other_at < at and settled[other_at] != other_way { continue }
      if other.pick is some(number) and number != other_way { continue }
      for way, syllables in ways {
        mean = mean_score(world, syllables, other_syllables, at_ends) else continue
        reasons.push(((at_ends, mean, -distance), way))
      }
    }
  }

  best = reasons.map(((reason, _)) => reason).max() else return 0
  reasons.filter(((reason, _)) => reason == best).map(((_, way)) => way).min()
}

fn is_weak(world: World, word: Heard) -> Bool {
  world.vocabulary[word.spelling].is_weak and not word.ends_line
}

// Returns the mean score of the fewest last syllables that make two words rhyme.
fn mean_score(world: World, a: [Syllable], b: [Syllable], at_ends: Bool) -> Int? {
  for size in 1..=min(a.size, b.size) {
    (x, y) = (a.last_items(size), b.last_items(size))
    scores = List.filled_by(size, k => plain_score(world, x[k], y[k]))
    stresses = Int(x[0].stress > 0) + Int(y[0].stress > 0)
    is_rhyme = scores.all(score => score >= world.options.min_pair_score)
      and scores.sum() >= world.options.min_total_score
      and stresses >= (if at_ends and size == 1 { 1 } else { 2 })
    if is_rhyme { return scores.sum() / size }
  }

  none
}

fn choices_in(world: World, seed: u64) -> List<Int?> {
  world.highlight(world.write(seed).text).words.map(word => word.pronunciation.map(n => Int(n)))
}

test "each word has the plain version's pronunciation" (seed: u64) {
  set_time_limit(120s)
  world = World.new(seed)
  expect choices_in(world, seed) == plain_choices(world)
}

// The next two say what a choice must never cost, without going by how it's made.
test "the last word never misses an end rhyme that another pronunciation has" (seed: u64) {
  set_time_limit(120s)
  var world = World.new(seed)
  last = world.vocabulary.find_max_by(word => word.pronunciations.size) else panic("it has words")
  world.lines = world.lines.first_items(5).filter(line => line != [last]) + [[last]]
  world.options.line_reach = 5
  song = world.highlight(world.write(seed).text)
  var choices = choices_in(world, seed), could_rhyme = false
  word = choices.size - 1
  for way in 0..world.vocabulary[last].pronunciations.size {
    choices[word] = way
    could_rhyme |= plain_rhymes(world, choices).any(rhyme => {
      rhyme.is_end_rhyme and rhyme.later.1 == word and rhyme.earlier.0 == rhyme.earlier.1
    })
  }

  expect not could_rhyme
    or song.rhymes.any(rhyme => rhyme.is_end_rhyme and rhyme.later.words.start == word)
}

test "listing a pronunciation again, or one that can't rhyme, changes nothing" (seed: u64) {
  world = World.new(seed)
  var padded = copy world
  for edit word in padded.vocabulary {
    if word.pronunciations.is_empty() { continue }
    word.pronunciations = word.pronunciations + [[]] + word.pronunciations
  }

  text = world.write(seed).text
  expect padded.highlight(text) == world.highlight(text)
}
