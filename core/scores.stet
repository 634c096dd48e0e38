// Says how well two syllables rhyme, from 0 to 100: up to 50 points for their vowels, 35 for their
// endings and 15 for their stress.

import ./dictionary { Dictionary }
import ./sounds { Percent }
import ./syllables { Syllable, stress_of }

// One byte, so that a vector has room for many.
internal type Points = u8 where it <= 100

internal const perfect: Points = 100

internal fn score(a: Syllable, b: Syllable, dictionary: Dictionary) -> Points {
  nucleus_points(a, b, dictionary) + ending_points(a, b, dictionary)
}

// The part of the score that depends only on vowels and stress.
internal fn nucleus_points(a: Syllable, b: Syllable, dictionary: Dictionary) -> Points {
  claim result <= 65

  (x, y) = (dictionary.inventory.vowel_of(a), dictionary.inventory.vowel_of(b))
  share(50, dictionary.sounds.likeness(x, y)) + stress_points(stress_of(a), stress_of(b))
}

// The part of the score that depends only on endings.
internal fn ending_points(a: Syllable, b: Syllable, dictionary: Dictionary) -> Points {
  claim result <= 35

  likeness = dictionary.sounds.ending_likeness(
    dictionary.inventory.consonants_of(a),
    dictionary.inventory.consonants_of(b),
  )

  share(35, likeness)
}

fn share(most: Points, likeness: Percent) -> Points { Points(Int(most) * likeness / 100) }

// A stress is 1 if it's primary, 2 if it's secondary, and otherwise 0.
table stress_points(a: Int, b: Int) -> Points {
  1 | 0 => 0
  0 | 1 => 0
  2 | 0 => 5
  0 | 2 => 5
  1 | 2 => 10
  2 | 1 => 10
  _ | _ => 15
}
