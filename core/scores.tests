import ./dictionary { Dictionary }
import ./helpers { consonants_of }
import ./sounds { Sounds }

fn english_score(a: Str, b: Str) -> Int {
  dictionary = Dictionary.parse("a {a}\nb {b}", Sounds.english())
  [x, y] = ["a", "b"].map(
    key => dictionary.entries.syllables(dictionary.entries.find(key) else panic("listed"))[0]
  ) else panic("two words")

  expect dictionary.scorer.score(x, y) == dictionary.scorer.score(y, x)
  dictionary.scorer.score(x, y)
}

test english_score {
  "N AY1 T", "L AY1 T"  => 100
  "D EY1", "S EY1"      => 100
  "N AY1 T", "L AY2 T"  => 95
  "T AY1 M", "M AY1 N"  => 93
  "HH AE1 N D", "AE1 N" => 91
  "AH2 N", "AH0 N"      => 90
  "B IY1", "T IY0"      => 85
  "F IY1 L", "T IH1 L"  => 85
  "N AY1 T", "S K AY1"  => 75
  "N AY1 T", "F AY1 V"  => 70
  "L AY1 K", "F AY1 V"  => 65
  "K AE1 T", "B UW1 T"  => 50
  "K AE1 T", "M UW0 N"  => 5
  "B AE1 K", "M UW0 N"  => 0
}

test "an ending that the table has no room for is scored all the same" {
  consonants = "B D F G K L M N P R S T Z".words().list()
  var list = ""
  for n in 0..1000 {
    list.add("w{n} AE1 {consonants[n % 13]} {consonants[n / 13 % 13]} {consonants[n / 169]}\n")
  }

  dictionary = Dictionary.parse(list, Sounds.english())
  (entries, scorer) = (dictionary.entries, dictionary.scorer)
  all = List.filled_by(1000, n => entries.syllable(entries.find("w{n}") else panic("listed"), 0))
  a = all[each(0, 100, 999)]
  expect all.any(b => b >= scorer.tabled) and scorer.score(a, silence) < 0
  for b in all {
    (x, y) = (consonants_of(a, scorer.inventory), consonants_of(b, scorer.inventory))
    expect scorer.score(a, b) == 65 + 35 * scorer.sounds.ending_likeness(x, y) / 100
  }
}
