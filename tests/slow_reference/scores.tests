// Says how well two syllables rhyme, from 0 to 100: up to 50 points for their vowels, 35 for their
// endings and 15 for their stress.

import ./dictionary { Dictionary, Stress, Syllable }
import ./sounds { Percent }

pub type Points = u8 where it <= 100

pub const perfect: Points = 100

pub fn score(a: Syllable, b: Syllable, dictionary: Dictionary) -> Points {
  nucleus_points(a, b, dictionary) + ending_points(a, b, dictionary)
}

// The part of the score that depends only on vowels and stress.
pub fn nucleus_points(a: Syllable, b: Syllable, dictionary: Dictionary) -> Points {
  share(50, dictionary.sounds.likeness(a.vowel, b.vowel)) + stress_points(a.stress, b.stress)
}

// The part of the score that depends only on endings.
pub fn ending_points(a: Syllable, b: Syllable, dictionary: Dictionary) -> Points {
  likeness = dictionary.sounds.ending_likeness(
    dictionary.consonants(a.ending),
    dictionary.consonants(b.ending),
  )

  share(35, likeness)
}

fn share(most: Points, likeness: Percent) -> Points { Points(Int(most) * likeness / 100) }

table stress_points(a: Stress, b: Stress) -> Points {
  :primary    | :unstressed => 0
  :unstressed | :primary    => 0
  :secondary  | :unstressed => 5
  :unstressed | :secondary  => 5
  :primary    | :secondary  => 10
  :secondary  | :primary    => 10
  _           | _           => 15
}
