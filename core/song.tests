import ./syllables { ending_of, rare_ending }
import ./tokens { Batch }
import /tests/worlds { World }

// The tests in tests/ only see the package from outside, so they can't tell which paths they took.
test "generated lyrics take the quick lookup and the slow one, and rhyme on rare sounds" {
  set_time_limit(120s)
  var quick = 0, slow = 0, rare_vowels = 0, rare_endings = 0, untabled = 0
  for seed in 0..60 {
    world = World.new(u64(seed))
    (text, dictionary) = (world.write(u64(seed)).text, world.dictionary())
    (entries, inventory) = (dictionary.entries, dictionary.scorer.inventory)
    var batch = Batch.new()
    batch.read(text, 0, entries)
    quick += batch.found.count(entry => entry != 0)
    slow += batch.found.count(entry => entry == 0)

    ids = Lyric.parse(text, entries).words.ids
    song = analyze(text, dictionary, world.options, [])
    for word in Set.of(song.rhymes.map(rhyme => rhyme.later.words.end - 1)) {
      choice = song.words[word].pronunciation else panic("a word that rhymes is listed")
      syllables = entries.syllables(entries.pronunciations(ids[word])[choice])
      ending = ending_of(syllables[syllables.size - 1])
      has_rare_vowel = inventory.ending(ending).after is not none
      rare_vowels += Int(has_rare_vowel)
      rare_endings += Int(ending >= rare_ending and not has_rare_vowel)
      untabled += Int(ending >= 512)
    }
  }

  expect min(quick, slow) > 1000
  expect min(rare_vowels, rare_endings) > 50 and untabled > 0
}
