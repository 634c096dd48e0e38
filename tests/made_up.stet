// Makes up input for the tests and for the programs in test/ and bench/, which can't import a
// .tests file. Their digests depend on the order in which these draw random numbers.

import random { Rng }

pub fn one_of<T: Copy>(edit rng: Rng, choices: [T]) -> T { choices[rng.below(choices.size)] }

// Returns verses of eight lines, whose words are "w0", "w1" and so on, as `next_number` says.
pub fn numbered_lyric(lines: Int, words_per_line: Int, next_number: fn() -> Int) -> Text {
  var text = ""
  for line in 1..=lines {
    for _ in 0..words_per_line { text.add("w{next_number()} ") }
    text.add(if line % 8 == 0 { "\n\n" } else { "\n" })
  }

  text
}
