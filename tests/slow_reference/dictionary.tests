// A pronunciation list, with each pronunciation cut into syllables.

import rhymes { ParseError, Problem }
import ./sounds { Phone, Sounds }
import ./spelling

pub type Stress = unstressed | primary | secondary

// Stands for a run of consonants, which may be empty.
pub type Ending = u32

// The ending is all the consonants up to the word's next vowel, so "water" is AO T, then ER. The
// consonants before a word's first vowel play no part in a rhyme, and aren't kept.
pub data Syllable { vowel: Phone, ending: Ending, stress: Stress }

// Each word has its own `id`. A pronunciation has no syllables if it has no vowel, as in "hmm".
pub data Entry { id: Size, is_weak: Bool = false, pronunciations: List<List<Syllable>> = [] }

pub type Dictionary {
  pub readonly sounds: Sounds,
  entries: Map<Text, Entry> = Map(),
  endings: List<List<Phone>> = [],
  ending_ids: Map<List<Phone>, Ending> = Map(),
}

pub fn Dictionary.parse(text: Str, take sounds: Sounds) -> Dictionary fails ParseError {
  var dictionary = Dictionary { sounds }
  for index, line in text.lines() {
    dictionary.add_line(line) catch problem { fail ParseError { line: index + 1, problem } }
  }

  for key in dictionary.sounds.weak_words.keys() {
    if edit dictionary.entries.get(dictionary.listed_as(key)) is some(entry) {
      entry.is_weak = true
    }
  }

  dictionary
}

// Says how many pronunciations the list gives for a word, which is 0 if it isn't there.
pub fn Dictionary.pronunciation_count(self, word: Str) -> Int {
  entry = @find(spelling.key(word)) else return 0
  entry.pronunciations.size
}

pub fn Dictionary.find(self, key: Str) -> read Entry? { @entries.get(@listed_as(key)) }

// "a.m" is listed as "a.m." unless it has an entry of its own, but "a" never is as "a.".
fn Dictionary.listed_as(self, key: Str) -> Text {
  has_inner_stop = key.size > 2 and key.bytes[1..key.size - 1].has('.')
  if has_inner_stop and not @entries.has(key) { "{key}." } else { key }
}

pub fn Dictionary.consonants(self, ending: Ending) -> [Phone] { @endings[ending] }

fn Dictionary.add_line(edit self, line: Str) fails Problem {
  var fields = line.words()
  word = fields.next() else return

  // CMU's list has words that begin with ; or #, such as #HASH-MARK.
  if word.starts_with(";;;") or word == "#" { return }

  var sounds = List<Sound>()
  while fields.next() is some(field) {
    if field.starts_with("#") { break }
    sounds.push(parse_sound(@sounds, field))
  }

  if sounds.is_empty() { fail :too_few_sounds }

  syllables = @cut_into_syllables(sounds)
  key = spelling.key(without_number(word))
  new_entry = Entry { id: @entries.size }
  @entries.get_or_insert(key, new_entry).pronunciations.push(syllables)
}

// Turns "read(2)" into "read".
fn without_number(word: Str) -> Str {
  (stem, number) = (word.strip_suffix(")") else return word).cut_last('(')
  if number is some(digits) and digits.to_u64() is not none { stem } else { word }
}

// A consonant has no stress.
data Sound { phone: Phone, stress: Stress? }

fn parse_sound(sounds: Sounds, field: Str) -> Sound fails Problem {
  if sounds.find(field) is some(phone) {
    if sounds.is_vowel(phone) { fail :missing_stress(field) }
    return Sound { phone, stress: none }
  }

  stress: Stress = match field.bytes.last() {
    some('0') => :unstressed
    some('1') => :primary
    some('2') => :secondary
    else => fail :unknown_sound(field)
  }

  name = field[..field.size - 1]
  phone = sounds.find(name) else fail :unknown_sound(name)
  if not sounds.is_vowel(phone) { fail :not_a_vowel(name) }
  Sound { phone, stress }
}

fn Dictionary.cut_into_syllables(edit self, sounds: [Sound]) -> List<Syllable> {
  var syllables = List<Syllable>(), consonants = List<Phone>()
  for at, sound in sounds {
    stress = sound.stress else continue
    consonants.clear()
    for next in sounds[at + 1..] {
      if next.stress is not none { break }
      consonants.push(next.phone)
    }

    syllables.push(Syllable { vowel: sound.phone, ending: @add_ending(consonants), stress })
  }

  syllables
}

fn Dictionary.add_ending(edit self, consonants: List<Phone>) -> Ending {
  if @ending_ids.get(consonants) is some(ending) { return ending }

  ending = Ending(@endings.size)
  @endings.push(consonants)
  @ending_ids[consonants] = ending
  ending
}
