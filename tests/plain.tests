// The plain version: README.md's rules, tried on every pair of syllables, one at a time. It calls
// nothing of the package's, and has to stay that way. So do the other plain_ files.

import rhymes { Rhyme }
import ./plain_choices { plain_choices }
import ./worlds { Syllable, World }

// A rhyme, with each phrase as the indexes of its first and last words.
pub data PlainRhyme {
  earlier: (Int, Int),
  later: (Int, Int),
  syllables: Int,
  score: Int,
  is_end_rhyme: Bool,
}

// `word` counts all of the text's words, and `heard_word` and `line` only those that aren't
// repeats.
data Sung {
  syllable: Syllable,
  spelling: Int,
  word: Int,
  heard_word: Int,
  line: Int,
  can_end: Bool,
  ends_line: Bool,
}

// `pronunciations` has one choice for each word of the text, which is used for all its rhymes.
pub fn plain_rhymes(world: World, pronunciations: [Int?]) -> List<PlainRhyme> {
  sung = sing(world, pronunciations)
  scores = List.filled_by(sung.size, j => {
    List.filled_by(j, i => plain_score(world, sung[i].syllable, sung[j].syllable))
  })

  options = world.options
  var found = List<(Int, Int, Int, Int)>()
  for j, b in sung {
    var best_distant: (Int, Int, Int, Int)? = none
    for i, a in sung[..j] {
      if not a.can_end or not b.can_end { continue }
      (size, total) = longest_chain(sung, scores, i, j, options.min_pair_score) else continue
      if total < options.min_total_score { continue }

      at_ends = a.ends_line and b.ends_line
      is_near = b.heard_word - a.heard_word <= options.word_reach
      if is_near or (at_ends and b.line - a.line <= options.line_reach) {
        found.push((j, i, size, total))
      } else if size >= options.long_chain or (at_ends and scores[j][i] == 100) {
        if best_distant is some(best) and best.3 > total { continue }
        best_distant = (j, i, size, total)
      }
    }

    if best_distant is some(best) { found.push(best) }
  }

  // A rhyme that's just the beginning of another isn't given.
  all = Set.of(found.map(((j, i, size, _)) => (j, i, size)))
  found.retain(((j, i, size, _)) => {
    for more in 1..sung.size - j {
      if sung[j + more].line != sung[j].line { break }
      if all.has((j + more, i + more, size + more)) { return false }
    }

    true
  })

  found.sorted().map(((j, i, size, total)) => PlainRhyme {
    earlier: (sung[i - size + 1].word, sung[i].word),
    later: (sung[j - size + 1].word, sung[j].word),
    syllables: size,
    score: total,
    is_end_rhyme: sung[i].ends_line and sung[j].ends_line,
  })
}

fn sing(world: World, pronunciations: [Int?]) -> List<Sung> {
  var sung = List<Sung>(), word = 0, heard_word = 0, line = 0
  for index, spellings in world.lines {
    if spellings.is_empty() or world.lines[..index].has(spellings) {
      word += spellings.size
      continue
    }

    for at, spelling in spellings {
      is_last = at == spellings.size - 1
      is_weak = world.vocabulary[spelling].is_weak and not is_last
      if pronunciations[word] is some(choice) {
        syllables = world.vocabulary[spelling].pronunciations[choice]
        for k, listed in syllables {
          syllable = Syllable { ..listed, stress: if is_weak { 0 } else { listed.stress } }
          can_end = k == syllables.size - 1 and not is_weak
          ends_line = can_end and is_last
          sung.push(Sung { syllable, spelling, word, heard_word, line, can_end, ends_line })
        }
      }

      word += 1
      heard_word += 1
    }

    line += 1
  }

  sung
}

// Returns the size and total score of the longest chain that ends with syllables i and j.
fn longest_chain(sung: [Sung], scores: [List<Int>], i: Int, j: Int, least: Int) -> (Int, Int)? {
  var longest: (Int, Int)? = none, total = 0
  for back in 0..min(i + 1, j - i) {
    (a, b) = (sung[i - back], sung[j - back])
    if back > 0 and not (leads_to(a, sung[i - back + 1]) and leads_to(b, sung[j - back + 1])) {
      break
    }

    if scores[j - back][i - back] < least { break }
    total += scores[j - back][i - back]

    (x, y) = (a.syllable.stress > 0, b.syllable.stress > 0)
    is_stressed = if a.ends_line and b.ends_line { x or y } else { x and y }
    if is_stressed and a.spelling != b.spelling { longest = (back + 1, total) }
  }

  longest
}

fn leads_to(a: Sung, next: Sung) -> Bool { a.line == next.line and next.word - a.word <= 1 }

pub fn plain_score(world: World, a: Syllable, b: Syllable) -> Int {
  consonants = a.ending.size + b.ending.size
  ending = if consonants == 0 { 100 } else { best_pairing(world, a.ending, b.ending) / consonants }
  stress = [[15, 0, 5], [0, 15, 10], [5, 10, 15]][a.stress][b.stress]
  world.vowel_likeness[a.vowel][b.vowel] / 2 + ending * 35 / 100 + stress
}

// Tries every way to pair off the consonants in order.
fn best_pairing(world: World, a: [Int], b: [Int]) -> Int {
  if a.is_empty() or b.is_empty() {
    return a.sum(c => world.droppable[c]) + b.sum(c => world.droppable[c])
  }

  paired = 2 * world.consonant_likeness[a[0]][b[0]] + best_pairing(world, a[1..], b[1..])
  without_a = world.droppable[a[0]] + best_pairing(world, a[1..], b)
  without_b = world.droppable[b[0]] + best_pairing(world, a, b[1..])
  max(paired, max(without_a, without_b))
}

pub fn as_plain(rhyme: Rhyme) -> PlainRhyme {
  PlainRhyme {
    earlier: (rhyme.earlier.words.start, rhyme.earlier.words.end - 1),
    later: (rhyme.later.words.start, rhyme.later.words.end - 1),
    syllables: rhyme.syllables,
    score: rhyme.score,
    is_end_rhyme: rhyme.is_end_rhyme,
  }
}

test "the rhymes and their scores are the plain version's" (seed: u64) {
  set_time_limit(120s)
  world = World.new(seed)
  song = world.highlight(world.write(seed).text)
  expect song.rhymes.map(as_plain) == plain_rhymes(world, plain_choices(world))
}
