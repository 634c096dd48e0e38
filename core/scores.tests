import ./dictionary { Dictionary }
import ./sounds { Sounds }

fn english_score(a: Str, b: Str) -> Int {
  dictionary = Dictionary.parse("a {a}\nb {b}", Sounds.english())
  [x, y] = ["a", "b"].map(
    key => dictionary.entries.syllable(dictionary.entries.find(key) else panic("listed"), 0)
  ) else panic("two words")

  expect dictionary.scorer.score(x, y, 0) == dictionary.scorer.score(y, x, 0)
  dictionary.scorer.score(x, y, 0)
}

test english_score {
  "N AY1 T", "L AY1 T"  => 100
  "D EY1", "S EY1"      => 100
  "N AY1 T", "L AY2 T"  => 95
  "T AY1 M", "M AY1 N"  => 93
  "HH AE1 N D", "AE1 N" => 91
  "AH2 N", "AH0 N"      => 90
  "B IY1", "T IY0"      => 85
  "F IY1 L", "T IH1 L"  => 85
  "N AY1 T", "S K AY1"  => 75
  "N AY1 T", "F AY1 V"  => 70
  "L AY1 K", "F AY1 V"  => 65
  "K AE1 T", "B UW1 T"  => 50
  "K AE1 T", "M UW0 N"  => 5
  "B AE1 K", "M UW0 N"  => 0
}
