// The sounds of a language, and how alike they are. english.txt shows the format.

import ./problems { ParseError, Problem }
import ./spelling

pub type Percent = Int where 0 <= it <= 100

// A vowel or a consonant, numbered in the order that they were declared.
pub type Phone = u32

const english_table: Str = embed "english.txt"

pub type Sounds {
  phones: Map<Text, Phone> = Map(),
  traits: List<Traits> = [],
  internal readonly weak_words: Set<Text> = Set(),
  internal readonly section_words: Set<Text> = Set(),
}

// `likeness` has an item for every phone.
type Traits { is_vowel: Bool, likeness: List<Percent>, if_dropped: Percent = 0 }

// Returns the built-in table for American English, in the CMU Pronouncing Dictionary's symbols.
pub fn Sounds.english() -> Sounds {
  Sounds.parse(english_table) catch e { panic("english.txt is invalid: {e}") }
}

// Reads a table of sounds. A `#` starts a comment, and each line is one of these:
//
//     vowels AA IY         declares vowels
//     consonants M N S     declares consonants
//     similar 80 M N       any two of these are 80% alike
//     droppable 60 S       S is 60% like having no consonant there
//     weak a the           these words have no stress, unless they end a line
//     section verse hook   on a sheet, these words make labels such as "Verse 2:" and "(Hook)"
//
// If a pair is given twice, the higher figure counts, so groups may overlap.
pub fn Sounds.parse(text: Str) -> Sounds fails ParseError {
  var sounds = Sounds {}
  for index, line in text.lines() {
    fields = line.cut('#').0.words().list()
    if fields.is_empty() { continue }
    sounds.add_line(fields[0], fields[1..]) catch problem {
      fail ParseError { line: index + 1, problem }
    }
  }

  sounds
}

fn Sounds.add_line(edit self, keyword: Str, fields: [Str]) fails Problem {
  match keyword {
    "vowels" | "consonants" => for name in fields { @declare(name, keyword == "vowels") }
    "weak" => for word in fields { @weak_words.add(spelling.key(word)) }
    "section" => for word in fields { @section_words.add(spelling.key(word)) }
    "similar" => {
      if fields.size < 3 { fail :too_few_sounds }
      percent = parse_percent(fields[0])
      are_vowels = @is_vowel(@find(fields[1]) else fail :unknown_sound(fields[1]))
      group = fields[1..].map(name => @find_of_kind(name, are_vowels))
      for a in group {
        for b in group { @traits[a].likeness[b] = max(@likeness(a, b), percent) }
      }
    }
    "droppable" => {
      if fields.size < 2 { fail :too_few_sounds }
      percent = parse_percent(fields[0])
      for name in fields[1..] {
        phone = @find_of_kind(name, false)
        @traits[phone].if_dropped = max(@traits[phone].if_dropped, percent)
      }
    }
    else => fail :unknown_keyword(keyword)
  }
}

fn parse_percent(field: Str) -> Percent fails Problem {
  number = field.to_int() else fail :bad_percent(field)
  Percent.of(number) else fail :bad_percent(field)
}

fn Sounds.declare(edit self, name: Str, is_vowel: Bool) fails Problem {
  if @phones.has(name) { fail :declared_twice(name) }

  @phones[name] = Phone(@traits.size)
  for edit other in @traits { other.likeness.push(0) }

  var likeness = List<Percent>.filled(@traits.size, 0)
  likeness.push(100)
  @traits.push(Traits { is_vowel, likeness })
}

fn Sounds.find_of_kind(self, name: Str, is_vowel: Bool) -> Phone fails Problem {
  phone = @find(name) else fail :unknown_sound(name)
  if @is_vowel(phone) == is_vowel { return phone }
  if is_vowel { fail :not_a_vowel(name) }
  fail :not_a_consonant(name)
}

internal fn Sounds.find(self, name: Str) -> Phone? { @phones.get(name) }

internal fn Sounds.is_vowel(self, phone: Phone) -> Bool { @traits[phone].is_vowel }

internal fn Sounds.names(self) -> List<Text> { @phones.keys() }

// Returns the vowels in the order that they were declared.
internal fn Sounds.vowels(self) -> List<Phone> {
  @phones.values().filter(phone => @is_vowel(phone))
}

internal fn Sounds.likeness(self, a: Phone, b: Phone) -> Percent { @traits[a].likeness[b] }

// The same for claims, which need an answer for any two numbers.
internal spec fn Sounds.stated_likeness(self, a: Phone, b: Phone) -> Int {
  if a < @traits.size and b < @traits[a].likeness.size { @traits[a].likeness[b] } else { 0 }
}

// Says how alike two runs of consonants are. They're paired off in order, in the best way. Each
// consonant earns its likeness to its partner, or its droppable figure if it has none, and the
// result is the mean, rounded down.
internal fn Sounds.ending_likeness(self, a: [Phone], b: [Phone]) -> Percent {
  if a == b { return 100 }

  var short = [0; 8], long = List<Int>()
  if b.size >= short.size { long.grow_to(b.size + 1, 0) }

  // best[k] is the most that b[..k] and the part of a that's been read can earn.
  edit best = if b.size < short.size { short[..b.size + 1] } else { long[..] }
  for k, y in b { best[k + 1] = best[k] + @traits[y].if_dropped }
  for x in a {
    traits = @traits[x]
    var diagonal = best[0]
    best[0] += traits.if_dropped
    for k, y in b {
      paired = diagonal + 2 * traits.likeness[y]
      diagonal = best[k + 1]
      best[k + 1] = max(paired, max(diagonal + traits.if_dropped, best[k] + @traits[y].if_dropped))
    }
  }

  best[b.size] / (a.size + b.size)
}
