// Says how well two syllables rhyme, from 0 to 100: up to 50 points for their vowels, 35 for their
// endings and 15 for their stress.

import hint
import ./sounds { Percent, Sounds }
import ./syllables {
  Inventory, Syllable, ending_of, ending_shift, rare_ending, rare_vowel, silence, stress_of,
}

// One byte, so that a vector has room for many.
internal type Points = i8 where -100 <= it <= 65

internal const perfect = 100

// A score is the sum of two parts. One depends on the syllables' nuclei, which are their vowels and
// stress, and the other on their endings. Each has 64 classes, so that a row of its table is one
// vector. Rare vowels and rare endings share a class, which has the most that any could score.
internal type Class = u8 where it < 64
internal type Row = [Points; 64]

internal fn nucleus_class(syllable: Syllable) -> Class { Class(syllable & 63) }

internal fn ending_class(syllable: Syllable) -> Class {
  Class(min(syllable >> ending_shift, rare_ending))
}

internal type Scorer {
  internal readonly sounds: Sounds,
  internal readonly inventory: Inventory,
  internal readonly nuclei: [Row; 64] = [[-100; 64]; 64],
  internal readonly endings: [Row; 64] = [[35; 64]; 64],
}

internal fn Scorer.new(take sounds: Sounds, take inventory: Inventory) -> Scorer {
  var scorer = Scorer { sounds, inventory }
  vowels = scorer.inventory.vowels.size
  classes = 4 * (vowels + Int(vowels == rare_vowel))
  for a in 0..classes {
    for b in 0..classes {
      if a % 4 == silence or b % 4 == silence { continue }

      likeness: Percent = if max(a, b) / 4 == rare_vowel {
        100
      } else {
        scorer.sounds.likeness(scorer.inventory.vowels[a / 4], scorer.inventory.vowels[b / 4])
      }

      scorer.nuclei[a][b] = share(50, likeness) + stress_points(a % 4, b % 4)
    }
  }

  for a in 0..scorer.inventory.common_count {
    for b in 0..a {
      points = scorer.ending_points(a, b)
      scorer.endings[a][b] = points
      scorer.endings[b][a] = points
    }
  }

  scorer
}

// Returns the score if it's at least `minimum`, and otherwise some number below that. Silence is
// below any minimum.
internal inline fn Scorer.score(self, a: Syllable, b: Syllable, minimum: Int) -> Int {
  most =
    Int(@nuclei[nucleus_class(a)][nucleus_class(b)]) + @endings[ending_class(a)][ending_class(b)]
  if (most >= minimum) & (ending_of(max(a, b)) >= rare_ending) { @rare_score(a, b) } else { most }
}

fn Scorer.rare_score(self, a: Syllable, b: Syllable) -> Int {
  hint.no_inline()
  likeness = @sounds.likeness(@inventory.vowel_of(a), @inventory.vowel_of(b))
  nucleus_points = share(50, likeness) + stress_points(stress_of(a), stress_of(b))
  Int(nucleus_points) + @ending_points(ending_of(a), ending_of(b))
}

fn Scorer.ending_points(self, a: Size, b: Size) -> Points {
  share(
    35,
    @sounds.ending_likeness(@inventory.ending(a).consonants, @inventory.ending(b).consonants),
  )
}

fn share(most: Points, likeness: Percent) -> Points { Points(Int(most) * likeness / 100) }

// A stress is 1 if it's primary, 2 if it's secondary, and otherwise 0.
table stress_points(a: Int, b: Int) -> Points {
  1 | 0 => 0
  0 | 1 => 0
  2 | 0 => 5
  0 | 2 => 5
  1 | 2 => 10
  2 | 1 => 10
  _ | _ => 15
}
