// Says how well two syllables rhyme, from 0 to 100: up to 50 points for their vowels, 35 for their
// endings and 15 for their stress.

import ./kinds { Kind, ending_class_count, is_common, kind_of }
import ./sounds { Percent, Phone, Sounds }
import ./syllables {
  Inventory, Nucleus, Syllable, ending_of, first_with_ending, is_silent, nucleus_count, nucleus_of,
  rare_ending, rare_vowel, silence, silent_stress, stated_stress, stated_vowel, stress_of,
  vowel_number,
}

// One byte, so that a vector has room for many.
internal type Points = i8 where -100 <= it <= 65

internal const perfect = 100

// A score is the sum of two parts. One depends on the syllables' nuclei, and the other on their
// endings. Each has a square table, with these rows. Rare vowels share a row, and so do rare
// endings, and it has the most that any of them could score.
internal type NucleusRow = [Points; nucleus_count]
internal type EndingRow = [Points; ending_class_count]

// One pair of syllables at a time is scored from a larger table, of this many endings. That's
// nearly all that are ever sung, in a quarter of a megabyte.
const tabled_endings = 512

// `ending_pairs` is a square table, `side` wide, and has the endings of all syllables below
// `tabled`.
internal type Scorer {
  internal readonly sounds: Sounds,
  internal readonly inventory: Inventory,
  internal readonly nuclei: List<NucleusRow>,
  internal readonly endings: [EndingRow; ending_class_count],
  ending_pairs: List<Points>,
  side: u16,
  tabled: Syllable,
} where nuclei.size == nucleus_count
  claim @side >= rare_ending and @tabled == Int(@side) * nucleus_count
  claim @ending_pairs.size == Int(@side) * Int(@side)
  claim every points in @ending_pairs { 0 <= points <= 35 }
  claim every a in 0..nucleus_count {
    every b in 0..nucleus_count {
      @nuclei[a][b] == nucleus_points(a, b, @sounds, @inventory.vowels)
    }
  }
  claim every a in 0..ending_class_count {
    every b in 0..ending_class_count {
      0 <= @endings[a][b] <= 35 and @endings[a][b] == class_points(a, b, @ending_pairs, @side)
    }
  }

// The score that the vectors give two syllables.
internal spec fn Scorer.kind_score(self, a: Kind, b: Kind) -> Int {
  Int(@nuclei[a.nucleus][b.nucleus]) + Int(@endings[a.ending][b.ending])
}

// The points for two nuclei, in README.md's figures. A rare vowel matches every vowel.
spec fn nucleus_points(a: Int, b: Int, sounds: Sounds, vowels: [Phone]) -> Int {
  if not is_nucleus(a, vowels) or not is_nucleus(b, vowels) { return -100 }

  (x, y) = (stated_stress(a), stated_stress(b))
  stress = if x == y { 15 } else { [0, 0, 5, 10, 0][x + y] }
  if stated_vowel(max(a, b)) == rare_vowel { return 50 + stress }
  sounds.stated_likeness(vowels[stated_vowel(a)], vowels[stated_vowel(b)]) / 2 + stress
}

spec fn is_nucleus(number: Int, vowels: [Phone]) -> Bool {
  0 <= number < nucleus_count
    and stated_stress(number) != silent_stress
    and (stated_vowel(number) < vowels.size or stated_vowel(number) == rare_vowel)
}

// The points for two classes of ending. A rare ending has them all.
spec fn class_points(a: Int, b: Int, pairs: [Points], side: Int) -> Int {
  if max(a, b) == rare_ending { 35 } else { pairs.get(a * side + b) else -1 }
}

internal fn Scorer.new(take sounds: Sounds, take inventory: Inventory) -> Scorer {
  // Past the common endings, a syllable may have a rare vowel, which `nuclei` can't score exactly.
  has_rare_vowels = sounds.vowels().size > rare_vowel
  side = min(inventory.ending_count(), if has_rare_vowels { rare_ending } else { tabled_endings })
  var ending_pairs = List<Points>.filled(side * side, 35)
  for a in 0..side {
    // This is what lets the vectors take 35 as the most that a rare ending could score.
    invariant every points in ending_pairs { 0 <= points <= 35 }

    if inventory.common_count <= a < rare_ending { continue }
    for b in 0..a {
      points = ending_points(a, b, sounds, inventory)
      ending_pairs[a * side + b] = points
      ending_pairs[b * side + a] = points
    }
  }

  var endings: [EndingRow; ending_class_count] = [[35; ending_class_count]; ending_class_count]
  for a in 0..rare_ending {
    endings[a][..rare_ending].copy_from(ending_pairs[a * side..a * side + rare_ending])
  }

  nuclei = nucleus_table(sounds, inventory.vowels)
  Scorer {
    sounds,
    inventory,
    nuclei,
    endings,
    ending_pairs,
    side: u16(side),
    tabled: first_with_ending(side),
  }
}

fn nucleus_table(sounds: Sounds, vowels: [Phone]) -> List<NucleusRow> {
  claim result.size == nucleus_count
  claim every a in 0..nucleus_count {
    every b in 0..nucleus_count { result[a][b] == nucleus_points(a, b, sounds, vowels) }
  }

  var table = List<NucleusRow>.filled(nucleus_count, [-100; nucleus_count])
  for a in 0..nucleus_count {
    if not is_in_use(u8(a), vowels) { continue }
    for b in 0..nucleus_count {
      invariant every x in 0..nucleus_count {
        every y in 0..nucleus_count {
          table[x][y]
            == if x < a or (x == a and y < b) { nucleus_points(x, y, sounds, vowels) } else { -100 }
        }
      }

      if not is_in_use(u8(b), vowels) { continue }

      table[a][b] = best_points(u8(a), u8(b), sounds, vowels)
    }
  }

  table
}

inline fn is_in_use(nucleus: Nucleus, vowels: [Phone]) -> Bool {
  not is_silent(nucleus) and not (vowels.size <= vowel_number(nucleus) < rare_vowel)
}

// Returns the most that two nuclei could score, which is exact unless one has a rare vowel.
inline fn best_points(a: Nucleus, b: Nucleus, sounds: Sounds, vowels: [Phone]) -> Points {
  (x, y) = (vowel_number(a), vowel_number(b))
  likeness: Percent = if max(x, y) == rare_vowel {
    100
  } else {
    sounds.likeness(vowels[x], vowels[y])
  }

  share(50, likeness) + stress_points(stress_of(a), stress_of(b))
}

// Anything scores below 0 against silence.
internal inline fn Scorer.score(self, a: Syllable, b: Syllable) -> Int {
  // The vectors never score a pair too low, and score it exactly unless it has a rare sound.
  claim result <= @kind_score(kind_of(a), kind_of(b))
  claim if is_common(a) and is_common(b) { result == @kind_score(kind_of(a), kind_of(b)) }
  claim if a == silence or b == silence { result < 0 }

  if max(a, b) >= @tabled { return @untabled_score(a, b) }

  Int(@nuclei[nucleus_of(a)][nucleus_of(b)]) + @ending_pairs[ending_of(a) * @side + ending_of(b)]
}

// The same for claims, which need an answer for any two numbers.
internal spec fn Scorer.stated_score(self, a: Syllable, b: Syllable) -> Int {
  claim result <= @kind_score(kind_of(a), kind_of(b))
  claim if a == silence or b == silence { result < 0 }

  @returned_score(a, b) else -100
}

// To a proof, this is none if the call panics.
fn Scorer.returned_score(self, a: Syllable, b: Syllable) -> Int? { @score(a, b) }

fn Scorer.untabled_score(self, a: Syllable, b: Syllable) -> Int {
  claim result <= Int(@nuclei[nucleus_of(a)][nucleus_of(b)]) + 35

  if is_silent(a) or is_silent(b) { return -100 }

  likeness = @sounds.likeness(@inventory.vowel_of(a), @inventory.vowel_of(b))
  nucleus = share(50, likeness) + stress_points(stress_of(a), stress_of(b))
  Int(nucleus) + ending_points(ending_of(a), ending_of(b), @sounds, @inventory)
}

fn ending_points(a: Size, b: Size, sounds: Sounds, inventory: Inventory) -> Points {
  claim 0 <= result <= 35

  share(35, sounds.ending_likeness(inventory.ending(a).consonants, inventory.ending(b).consonants))
}

fn share(most: Points, likeness: Percent) -> Points { Points(Int(most) * likeness / 100) }

// A stress is 1 if it's primary, 2 if it's secondary, and otherwise 0.
table stress_points(a: Int, b: Int) -> Points {
  1 | 0 => 0
  0 | 1 => 0
  2 | 0 => 5
  0 | 2 => 5
  1 | 2 => 10
  2 | 1 => 10
  _ | _ => 15
}
