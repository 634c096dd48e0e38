import ./entries { weak_flag }
import ./helpers { consonants_of }
import ./sounds { Phone }
import ./syllables { Syllable, stress_of }

const list = """
  ;;; In the styles of both editions of CMU's list.
  #HASH-MARK  HH AE1 M AA2 R K
  (PAREN  P ER0 EH1 N
  READ  R EH1 D
  water W AO1 T ER0 # a comment

  # A comment on its own line.
  read(2) R IY1 D
  red R EH1 D
  hmm HH M
  the DH AH0
  """

fn sample() -> Dictionary { Dictionary.parse(list, Sounds.english()) }

fn pronunciations_of(key: Str) -> List<List<Syllable>> {
  entries = sample().entries
  entry = entries.find(key) else panic("no entry for {key}")
  entries.pronunciations(entry).map(way => entries.syllables(way))
}

fn count_of(word: Str) -> Int { sample().pronunciation_count(word) }

test count_of {
  "Read"       => 2
  "water"      => 1
  "#hash-mark" => 1
  "(paren"     => 1
  "waters"     => 0
  "#"          => 0
}

test "a syllable ends with the consonants before the next vowel" {
  dictionary = sample()
  inventory = dictionary.scorer.inventory
  [first, second] = pronunciations_of("water")[0] else panic("two syllables")
  expect inventory.vowel_of(first) == dictionary.scorer.sounds.find("AO") and stress_of(first) == 1
  expect consonants_of(first, inventory).map(some_phone) == [dictionary.scorer.sounds.find("T")]
  expect inventory.vowel_of(second) == dictionary.scorer.sounds.find("ER")
    and stress_of(second) == 0
  expect consonants_of(second, inventory).is_empty()
}

fn some_phone(phone: Phone) -> Phone? { phone }

test "alternatives keep the list's order" {
  expect pronunciations_of("read")[0] == pronunciations_of("red")[0]
  expect pronunciations_of("read")[1] != pronunciations_of("red")[0]
}

test "a word without a vowel has no syllables" {
  expect pronunciations_of("hmm").map(syllables => syllables.size) == [0]
}

test "the table of sounds says which words are weak" {
  entries = sample().entries
  expect entries.find("the").map(entry => (entries.header(entry) & weak_flag) != 0) == true
  expect entries.find("red").map(entry => (entries.header(entry) & weak_flag) != 0) == false
}

fn refusal(line: Str) -> Text {
  _ = Dictionary.parse("red R EH1 D\n{line}", Sounds.english()) catch e { return "{e}" }
  "accepted"
}

test refusal {
  "cat K AE1 T"  => "accepted"
  "cat"          => "line 2: there are too few sounds"
  "cat # K AE1"  => "line 2: there are too few sounds"
  "cat K AE T"   => "line 2: AE needs a stress of 0, 1 or 2 after it"
  "cat K AE3 T"  => "line 2: AE3 hasn't been declared as a vowel or a consonant"
  "cat K Æ1 T"   => "line 2: Æ hasn't been declared as a vowel or a consonant"
  "cat K1 AE1 T" => "line 2: K isn't a vowel"
}

test "a list may begin with a byte order mark" {
  first_line = each("", ";;; A comment.\n")
  dictionary = Dictionary.parse("\u{feff}{first_line}cat K AE1 T", Sounds.english())
  expect dictionary.pronunciation_count("cat") == 1
}
