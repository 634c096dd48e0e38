fn phones_of(sounds: Sounds, names: Str) -> List<Phone> {
  names.words().map(name => sounds.find(name) else panic("no sound {name}"))
}

fn english_ending_likeness(a: Str, b: Str) -> Int {
  sounds = Sounds.english()
  sounds.ending_likeness(phones_of(sounds, a), phones_of(sounds, b))
}

test english_ending_likeness {
  "", ""         => 100
  "N D", "N D"   => 100
  "M", "N"       => 80
  "M", "K"       => 0
  "Z", ""        => 60
  "", "K"        => 0
  "N D", "N"     => 76
  "M Z", "R M Z" => 80
  "S K", "K S"   => 80
}

test "a pair is alike both ways round, and the higher figure counts" {
  sounds = Sounds.parse("consonants P T\r\nconsonants K # late\nsimilar 60 P T\nsimilar 40 P T K")
  [p, t, k] = phones_of(sounds, "P T K") else panic("three sounds")
  expect sounds.likeness(p, t) == 60 and sounds.likeness(t, p) == 60
  expect sounds.likeness(k, p) == 40 and sounds.likeness(k, k) == 100
}

test "weak words are kept by their keys" {
  sounds = Sounds.parse("weak The I’m")
  expect sounds.weak_words.keys() == ["the", "i'm"]
}

test "so are section words" {
  sounds = Sounds.parse("section Refra\u{303}o PRE\u{2011}chorus\nsection verse # not this")
  expect sounds.section_words.keys() == ["refrão", "pre-chorus", "verse"]
  expect Sounds.english().section_words.keys().join(" ")
    == "intro verse pre-chorus prechorus chorus post-chorus hook refrain bridge outro"
}

fn refusal(line: Str) -> Text {
  _ = Sounds.parse("vowels A E\nconsonants M N\n\n{line}") catch e { return "{e}" }
  "accepted"
}

test refusal {
  "similar 0 A E"    => "accepted"
  "alike 50 A E"     => "line 4: alike isn't vowels, consonants, similar, droppable, weak or section"
  "similar 101 A E"  => "line 4: 101 isn't a whole number from 0 to 100"
  "similar -1 A E"   => "line 4: -1 isn't a whole number from 0 to 100"
  "droppable half M" => "line 4: half isn't a whole number from 0 to 100"
  "consonants A"     => "line 4: A has already been declared"
  "similar 50 O A"   => "line 4: O hasn't been declared as a vowel or a consonant"
  "similar 50 A M"   => "line 4: M isn't a vowel"
  "droppable 50 A"   => "line 4: A isn't a consonant"
  "similar 50 A"     => "line 4: there are too few sounds"
  "droppable 50"     => "line 4: there are too few sounds"
}
