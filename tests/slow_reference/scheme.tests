// Gives each line of a verse its letter. Every verse starts again from A.

import rhymes { Indexes, Options }
import ./chains { chain_between }
import ./grid { Grid }
import ./lyric { Lyric }
import ./track { Track }

// How a line ends. Lines with the same `sound` always share a letter.
data LineEnd { entry_id: Size, sound: Sound, beat: Size? }

// The vowels and endings of the last word from its last stress on, or the word if it has no vowel.
type Sound = tail(List<(u32, u32)>) | hum(Size)

// Returns a number for each line's letter, where 0 is A, or none if its last word is unknown.
//
// A line takes the letter of the first that ends in the same sound. Failing that, it takes the
// letter of its best rhyme within reach. But two sounds that each make a rhyme of their own are
// kept apart, so that "time, line, rhyme, mine" is ABAB.
pub fn letters_of(
  verse: Indexes,
  lyric: Lyric,
  track: Track,
  grid: Grid,
  options: Options,
) -> List<Size?> {
  ends = List.filled_by(verse.end - verse.start, at => line_end(verse.start + at, lyric, track))
  var words_with = Map<Sound, Set<Size>>()
  for slot in ends {
    if slot is some(end) { words_with.get_or_insert(end.sound, Set()).add(end.entry_id) }
  }

  has_own_rhyme = ends.map(slot => slot is some(end) and words_with[end.sound].size > 1)
  var letters = List<Size?>(), letter_of = Map<Sound, Size>(), letter_count: Size = 0
  for at, slot in ends {
    end = slot else {
      letters.push(none)
      continue
    }

    var letter = letter_of.get(end.sound).map(known => known), best = 0
    if letter is none {
      for other in max(0, at - options.line_reach)..at {
        if has_own_rhyme[at] and has_own_rhyme[other] { continue }
        total = rhyme_total(ends[other]?.beat, end.beat, track, grid, options) else continue
        if total >= best { (letter, best) = (letters[other], total) }
      }
    }

    chosen = letter else letter_count
    letter_count = max(letter_count, chosen + 1)
    letter_of[end.sound] = chosen
    letters.push(chosen)
  }

  letters
}

// Spells out a verse's letters, as in "ABAB". After Z come A1, B1 and so on. A line that has
// already been sung in this verse is in lower case, and one whose last word is unknown is a
// question mark.
pub fn spell(letters: [Size?], verse: Indexes, lyric: Lyric) -> Text {
  var scheme = "", seen = Set<Size>()
  for at, slot in letters {
    is_new = seen.add(lyric.original(verse.start + at))
    letter = slot else {
      scheme.add("?")
      continue
    }

    scheme.add("{Char(u8(Int(if is_new { 'A' } else { 'a' }) + letter % 26))}")
    if letter >= 26 { scheme.add_int(letter / 26) }
  }

  scheme
}

fn line_end(line: Size, lyric: Lyric, track: Track) -> LineEnd? {
  word = lyric.lines[lyric.original(line)].words.end - 1
  entry_id = try lyric.words[word].entry?.id
  own = track.beats_of(word)
  if own.start == own.end {
    return LineEnd { entry_id, sound: :hum(entry_id), beat: none }
  }

  syllables = track.beats[own.start..own.end].map(beat => beat.syllable)
  stressed = syllables.find_last_where(syllable => syllable.stress != :unstressed) else 0
  tail = syllables[stressed..].map(syllable => (syllable.vowel, syllable.ending))
  LineEnd { entry_id, sound: :tail(tail), beat: own.end - 1 }
}

// A repeated line's beats are its original's, so either beat may be the earlier one.
fn rhyme_total(a: Size?, b: Size?, track: Track, grid: Grid, options: Options) -> Size? {
  (x, y) = (try a, try b)
  chain = chain_between(min(x, y), max(x, y), track, grid, options)
  if chain.syllables > 0 and chain.total >= options.min_total_score { chain.total } else { none }
}
