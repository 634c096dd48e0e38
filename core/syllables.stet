// Packs a syllable into one number.
//
// A syllable is a vowel, a stress and an ending. The ending is all the consonants up to the word's
// next vowel, so "water" is AO T, then ER. The consonants before a word's first vowel play no part
// in a rhyme, and aren't kept.

import ./sounds { Phone, Sounds }

// The low 2 bits are the stress as CMU's digit, the next 6 are the vowel, and the rest are the
// ending's number. Two syllables sound the same exactly when they're equal.
internal type Syllable = u32

// A syllable's vowel and stress, which are its low byte. It can stand for a syllable with ending 0.
internal type Nucleus = u8

const vowel_shift = 2
const ending_shift = 8

internal const stress_bits: Syllable = (1 << vowel_shift) - 1
internal const nucleus_bits: Syllable = (1 << ending_shift) - 1
internal const nucleus_count = 1 << ending_shift

// CMU's digits stop at 2, so no syllable has this stress.
internal const silent_stress = 3

// Stands where there's no syllable.
internal const silence: Syllable = silent_stress

// A table's first 63 vowels have numbers of their own. The others share this one.
internal const rare_vowel = 63

// The endings that are numbered below this are the commonest ones, after vowels that aren't rare.
internal const rare_ending = 63

internal fn nucleus_with(vowel: Int, stress: Int) -> Nucleus { u8((vowel << vowel_shift) | stress) }

// Returns the lowest syllable that has this ending.
internal fn first_with_ending(ending: Size) -> Syllable { u32(ending << ending_shift) }

internal fn nucleus_of(syllable: Syllable) -> Nucleus { u8(syllable & nucleus_bits) }

internal fn vowel_number(syllable: Syllable) -> Size { nucleus_of(syllable) >> vowel_shift }

internal fn stress_of(syllable: Syllable) -> Int { Int(syllable & stress_bits) }

internal fn is_silent(syllable: Syllable) -> Bool { stress_of(syllable) == silent_stress }

internal fn is_stressed(syllable: Syllable) -> Bool { (syllable & stress_bits) != 0 }

// The same for vector code, which would be slower if each byte were widened to a syllable.
internal inline fn is_stressed_nucleus(nucleus: Nucleus) -> Bool {
  (nucleus & u8(stress_bits)) != 0
}

internal fn unstressed(syllable: Syllable) -> Syllable { syllable & ~stress_bits }

internal fn ending_of(syllable: Syllable) -> Size { Int(syllable >> ending_shift) }

// Claims take a syllable apart with these two, so that they share no slip with the code above.
internal spec fn stated_stress(syllable: Int) -> Int { syllable % 4 }

internal spec fn stated_vowel(nucleus: Int) -> Int { nucleus / 4 }

// `after` is the vowel before it, if that's a rare one, which the syllable has no room for.
internal data Ending { consonants: List<Phone>, after: Phone? }

// Gives each ending a number. `endings` has empty ones at any of the common numbers that are
// unused.
internal type Inventory {
  internal readonly vowels: List<Phone>,
  internal readonly common_count: Size,
  endings: List<Ending>,
  numbers: Map<Ending, u32>,
}
  claim @endings.size >= rare_ending and @vowels.size <= rare_vowel

// `commonest` has the endings that deserve a low number, best first.
internal fn Inventory.new(sounds: Sounds, commonest: [Ending]) -> Inventory {
  var endings = commonest.filter(ending => ending.after is none), numbers = Map<Ending, u32>()
  endings.truncate(rare_ending)
  for number, ending in endings { numbers[ending] = u32(number) }
  common_count = endings.size
  endings.grow_to(rare_ending, Ending { consonants: [], after: none })
  Inventory { vowels: copy sounds.vowels().first_items(rare_vowel), common_count, endings, numbers }
}

internal fn Inventory.pack(edit self, vowel: Phone, stress: Int, consonants: [Phone]) -> Syllable {
  position = @vowels.find(vowel) else rare_vowel
  after: Phone? = if position == rare_vowel { vowel } else { none }
  ending = Ending { consonants, after }
  number = @numbers.get_or_insert(ending, u32(@endings.size))
  if number == @endings.size { @endings.push(ending) }
  first_with_ending(number) | nucleus_with(position, stress)
}

internal fn Inventory.ending_count(self) -> Size { @endings.size }

internal fn Inventory.ending(self, number: Size) -> read Ending { @endings[number] }

internal fn Inventory.vowel_of(self, syllable: Syllable) -> Phone {
  number = vowel_number(syllable)
  if number != rare_vowel { return @vowels[number] }
  @endings[ending_of(syllable)].after else panic("a rare vowel is kept with its ending")
}
