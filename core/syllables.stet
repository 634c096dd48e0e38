// Packs a syllable into one number.
//
// A syllable is a vowel, a stress and an ending. The ending is all the consonants up to the word's
// next vowel, so "water" is AO T, then ER. The consonants before a word's first vowel play no part
// in a rhyme, and aren't kept.

import ./sounds { Phone, Sounds }

// The low 2 bits are the stress as CMU's digit, the next 6 are the vowel, and the rest are the
// ending's number. Two syllables sound the same exactly when they're equal.
internal type Syllable = u32

internal const stress_bits: Syllable = 3
internal const ending_shift = 8

// Stands where there's no syllable. It has a stress that no syllable has.
internal const silence: Syllable = 3

// A table's first 63 vowels have numbers of their own. The others share this one.
internal const rare_vowel = 63

// The endings that are numbered below this are the commonest ones, after vowels that aren't rare.
internal const rare_ending = 63

internal fn stress_of(syllable: Syllable) -> Int { Int(syllable & stress_bits) }

internal fn is_stressed(syllable: Syllable) -> Bool { (syllable & stress_bits) != 0 }

internal fn unstressed(syllable: Syllable) -> Syllable { syllable & ~stress_bits }

internal fn ending_of(syllable: Syllable) -> Size { Int(syllable >> ending_shift) }

// `after` is the vowel before it, if that's a rare one, which the syllable has no room for.
internal data Ending { consonants: List<Phone>, after: Phone? }

// Gives each ending a number. `endings` has empty ones at any of the common numbers that are
// unused.
internal type Inventory {
  internal readonly vowels: List<Phone>,
  internal readonly common_count: Size,
  endings: List<Ending>,
  numbers: Map<Ending, u32>,
}
  claim @endings.size >= rare_ending and @vowels.size <= rare_vowel

// `commonest` has the endings that deserve a low number, best first.
internal fn Inventory.new(sounds: Sounds, commonest: [Ending]) -> Inventory {
  var endings = commonest.filter(ending => ending.after is none), numbers = Map<Ending, u32>()
  endings.truncate(rare_ending)
  for number, ending in endings { numbers[ending] = u32(number) }
  common_count = endings.size
  endings.grow_to(rare_ending, Ending { consonants: [], after: none })
  Inventory { vowels: copy sounds.vowels().first_items(rare_vowel), common_count, endings, numbers }
}

internal fn Inventory.pack(edit self, vowel: Phone, stress: Int, consonants: [Phone]) -> Syllable {
  vowel_number = @vowels.find(vowel) else rare_vowel
  after: Phone? = if vowel_number == rare_vowel { vowel } else { none }
  ending = Ending { consonants, after }
  number = @numbers.get_or_insert(ending, u32(@endings.size))
  if number == @endings.size { @endings.push(ending) }
  (number << ending_shift) | u32(vowel_number << 2) | u32(stress)
}

internal fn Inventory.ending_count(self) -> Size { @endings.size }

internal fn Inventory.ending(self, number: Size) -> read Ending { @endings[number] }

internal fn Inventory.vowel_of(self, syllable: Syllable) -> Phone {
  number = (syllable >> 2) & 63
  if number != rare_vowel { return @vowels[number] }
  @endings[ending_of(syllable)].after else panic("a rare vowel is kept with its ending")
}
