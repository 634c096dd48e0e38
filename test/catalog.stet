// Times the package on a lyrics team's catalog: a list of 135,000 words, 10,000 songs, and five
// songbooks of 140 songs each. Everything is made up from a fixed seed.
//
//     catalog         checks a digest of every answer
//     catalog time    prints the times instead, which only mean something after `stet build`

import random { Rng }
import rhymes { Dictionary, Range, Song, Sounds }
import /tests/made_up { one_of }

const list_size = 135_000
const song_count = 10_000
const songs_per_book = 140
const book_count = 5

// A digest of every answer. This changes only if a rule or the load does.
const expected_digest: u64 = 6981694775589845108

// A sound is given more than once to make it more common.
const vowels = "AH,AH,IH,IH,IY,IY,EH,EH,AE,AE,AY,AY,EY,EY,OW,AA,AO,UW,ER,AW,UH,OY"
const weak_vowels = "AH,AH,AH,AH,IH,IH,IY,ER,ER,OW"
const onsets = ",B,B,D,D,F,G,HH,JH,K,K,L,L,M,M,N,N,P,R,R,S,S,SH,T,T,TH,V,W,Y,Z,CH,B R,S T,T R,K L"
const inner_codas = ",,,,,,,,,,,,N,N,N,L,L,R,R,S,M,K,T,D,P,NG,Z,F,B,G,K S,N T,N D,R T"

const last_codas = ",,,,,,,N,N,N,T,T,T,D,D,Z,Z,S,S,L,L,R,M,M,K,K,NG,NG,P,V,F,G,B,TH,SH,CH,JH,"
  + "N D,N T,S T,N Z,T S,L D,R T,R D,K S,M Z,L Z,D Z,K T,NG K,N S,R Z,P T,V D,N T S,S T S,N D Z"

const commonest = "the DH AH0,i AY1,you Y UW1,and AH0 N D,to T UW1,a AH0,my M AY1,me M IY1,"
  + "in IH0 N,it IH1 T,love L AH1 V,on AA1 N,we W IY1,don't D OW1 N T,all AO1 L,i'm AY1 M,"
  + "of AH1 V,that DH AE1 T,know N OW1,your Y AO1 R,night N AY1 T,be B IY1,go G OW1,for F AO1 R"

// `words` has the commonest first. A family is the words that end in the same sounds.
type Language { words: List<Text>, family_of: List<u32>, families: List<List<u32>> }

type WrongAnswers { digest: u64 }

WrongAnswers is Shown {
  fn text(self) -> Text {
    "the answers have changed, and their digest is now {@digest}"
  }
}

// Returns a position with a chance that's roughly inverse to it, as words are used.
fn any_rank(edit rng: Rng, count: Int) -> Int {
  rng.below(count >> rng.below(u64(count).bit_width()))
}

fn any_sounds(edit rng: Rng, syllables: Int, parts: [List<Str>]) -> Text {
  var sounds = ""
  stressed = rng.below(syllables)
  for at in 0..syllables {
    stress = if at == stressed { 1 } else if rng.below(5) == 0 { 2 } else { 0 }
    sounds.add(
      " {one_of(edit rng, parts[0])} {one_of(edit rng, parts[1 + Int(stress == 0)])}{stress}"
    )
    sounds.add(" {one_of(edit rng, parts[3 + Int(at == syllables - 1)])}")
  }

  sounds.words().list().join(" ")
}

// Returns the language and its pronunciation list, which is in alphabetical order.
fn any_language(edit rng: Rng) -> (Language, Text) {
  parts = [onsets, vowels, weak_vowels, inner_codas, last_codas].map(all => all.split(',').list())
  given = commonest.split(',').list()
  var language = Language { words: [], family_of: [], families: [] }
  var entries = List<Text>(), taken = Set<Text>(), family_numbers = Map<Text, Size>()
  while language.words.size < list_size {
    rank = language.words.size
    most = if rank < 300 { 1 } else if rank < 3000 { 2 } else if rank < 20_000 { 3 } else { 4 }
    syllables = 1 + rng.below(most)
    var sounds = any_sounds(edit rng, syllables, parts), word = ""
    for sound in sounds.words() { word.add(sound[..1 + Int(sound.size == 2)].lower_ascii()) }
    if given.get(rank) is some(entry) {
      (word, sounds) = (entry.cut(' ').0, entry.cut(' ').1 else "")
    }

    if not taken.add(word) { continue }

    var entry = "{word} {sounds}\n"
    if rank % 8 == 5 {
      entry.add("{word}(2) {any_sounds(edit rng, syllables, parts)}\n")
    }

    entries.push(entry)

    tail = sounds[max(0, (sounds.find_last('1') else 0) - 2)..]
    family = family_numbers.get_or_insert(tail, family_numbers.size)
    language.families.grow_to(family + 1, [])
    language.families[family].push(u32(rank))
    language.family_of.push(u32(family))
    language.words.push(word)
  }

  entries.sort()
  (language, entries.join(""))
}

fn Language.rhyme_for(self, edit rng: Rng, word: Int) -> Int {
  family = @families[@family_of[word]]
  family[any_rank(edit rng, family.size)]
}

// Most lines rhyme with the last but one, and one in four has a rhyme inside it.
fn Language.any_verse(self, edit rng: Rng, lines: Int) -> Text {
  var text = "", last_words = List<Int>()
  for line in 0..lines {
    var words = List.filled_by(6 + rng.below(6), _ => any_rank(edit rng, list_size))
    last = words.size - 1
    words[last] = 20 + any_rank(edit rng, 20_000)
    if line % 4 >= 2 and rng.below(8) > 0 {
      words[last] = @rhyme_for(edit rng, last_words[line - 2])
    }

    if rng.below(4) == 0 { words[rng.below(last)] = @rhyme_for(edit rng, words[last]) }
    last_words.push(words[last])
    for at, word in words {
      spelling = @words[word]
      if at == 0 {
        text.add("{spelling[..1].upper_ascii()}{spelling[1..]}")
      } else {
        text.add(" {spelling}")
      }

      if rng.below(50) == 0 { text.add("qx") }
      if at < last and rng.below(12) == 0 { text.add(",") }
    }

    text.add(one_of(edit rng, ["\n", "\n", ",\n", ".\n", "!\n", "?\n"]))
  }

  text
}

fn Language.any_song(self, edit rng: Rng) -> Text {
  chorus = @any_verse(edit rng, 8)
  var text = ""
  for verse in 1..=3 {
    text.add("[Verse {verse}]\n{@any_verse(edit rng, 16)}\n[Chorus]\n{chorus}\n")
  }

  text
}

type Digest { value: u64 = 0 }

fn Digest.add(edit self, numbers: [Int]) {
  for number in numbers {
    @value = (@value.rotate_left(23) ^ u64.wrap(number)) *% 0x9e37_79b9_7f4a_7c15
  }
}

fn Digest.add_range(edit self, range: Range) { @add([range.start, range.end]) }

fn Digest.add_song(edit self, song: Song) {
  for span in song.spans {
    @add([span.range.start, span.range.end, span.color, Int(span.is_repeat)])
  }

  for word in song.words {
    @add([word.range.start, word.range.end, word.pronunciation else -1])
  }

  for verse in song.verses {
    if verse.label is some(label) { @add_range(label) }
    @add([verse.lines.start, verse.lines.end, verse.repeat_of else -1])
    @add(verse.scheme.bytes.map(byte => Int(byte)))
  }

  for line in song.lines {
    @add_range(line.range)
    @add([line.words.start, line.words.end, line.letter else -1, line.repeat_of else -1])
  }

  for rhyme in song.rhymes {
    @add([rhyme.syllables, rhyme.score, Int(rhyme.is_end_rhyme)])
    for phrase in [rhyme.earlier, rhyme.later] {
      @add_range(phrase.range)
      @add([phrase.words.start, phrase.words.end, phrase.color])
    }
  }

  for unknown in song.unknown_words {
    @add(unknown.word.bytes.map(byte => Int(byte)))
    for range in unknown.ranges { @add_range(range) }
  }
}

type Tally { time: Duration = 0s, rhymes: Int = 0 }

fn Tally.highlight(edit self, texts: [Text], dictionary: Dictionary) {
  start = Clock.monotonic()
  for text in texts { @rhymes += rhymes.highlight(text, dictionary).rhymes.size }
  @time += Clock.monotonic() - start
}

fn main() {
  is_checking = Env.args().is_empty()
  var rng = random.new(1), digest = Digest {}
  (language, list) = any_language(edit rng)
  start = Clock.monotonic()
  dictionary = Dictionary.parse(list, Sounds.english())
  reading_time = Clock.monotonic() - start

  // Songs are written a book's worth at a time, so that they don't hide the package's memory.
  var songs = Tally {}, books = List<Text>()
  for first in 0..song_count by songs_per_book {
    count = min(songs_per_book, song_count - first)
    texts = List.filled_by(count, _ => language.any_song(edit rng))
    if books.size < book_count { books.push(texts.join("")) }
    if is_checking {
      for text in texts { digest.add_song(rhymes.highlight(text, dictionary)) }
    } else {
      songs.highlight(texts, dictionary)
    }
  }

  if is_checking {
    for book in books { digest.add_song(rhymes.highlight(book, dictionary)) }
    if digest.value != expected_digest { fail WrongAnswers { digest: digest.value } }
    return
  }

  var whole = Tally {}
  whole.highlight(books, dictionary)
  Console.print("reading the list: {reading_time}")
  Console.print("{song_count} songs: {songs.time}, with {songs.rhymes} rhymes")
  Console.print("{book_count} songbooks: {whole.time}, with {whole.rhymes} rhymes")
}
