// What a caller gets back, and the steps that make it.

import ./chains { Chain, find_chains }
import ./choices { choose_pronunciations }
import ./dictionary { Dictionary }
import ./grid { Grid }
import ./lyric { Indexes, Lyric }
import ./painting { Link, Paint, Span, paint_words, spans_of }
import ./rules { Options }
import ./scheme
import ./track { Track }
import ./words { Range }

// Each list is in the order of the text. Rhymes go by where their later phrases end.
pub data Song {
  spans: List<Span>,
  verses: List<Verse>,
  lines: List<Line>,
  words: List<Word>,
  rhymes: List<Rhyme>,
  unknown_words: List<UnknownWord>,
}

pub data Verse {
  // What's between the brackets of a line such as "[Chorus]" above it.
  label: Range?,
  // Indexes into the song's lines.
  lines: Indexes,
  // Such as "ABAB". A line that repeats one of this verse is in lower case, and one whose last word
  // is unknown is "?". After Z come A1, B1 and so on.
  scheme: Text,
  // The first verse with the same lines, if that's an earlier one.
  repeat_of: Size?,
}

// A line that has words. Blank lines and labels aren't among a song's lines.
pub data Line {
  // All of it but its line break.
  range: Range,
  // Indexes into the song's words.
  words: Indexes,
  // Its letter in its verse's scheme, where 0 is A, or none if its last word is unknown.
  letter: Size?,
  // The first line with the same words, if that's an earlier one.
  repeat_of: Size?,
}

// One occurrence of a word. `pronunciation` says which of the list's it has, counting from 0, and
// is none if the list doesn't have the word.
pub data Word { range: Range, pronunciation: Size? }

// Two phrases whose last `syllables` syllables match, pair by pair. Both are in lines that aren't
// repeats.
pub data Rhyme {
  earlier: Phrase,
  later: Phrase,
  syllables: Size,
  // The sum of the pairs' scores, each of which is at most 100.
  score: Size,
  // Both phrases end their lines. Otherwise it's an internal rhyme.
  is_end_rhyme: Bool,
}

// One or more whole words of one line. `words` are indexes into the song's words, and `color`
// is the last word's. A rhyme's two phrases have the same color, unless it's a short near rhyme
// between two words that each have a family of their own.
pub data Phrase { range: Range, words: Indexes, color: Size }

// A word that the pronunciation list doesn't have, in lower case, and everywhere that it occurs.
pub data UnknownWord { word: Text, ranges: List<Range> }

// Says whether every pair of syllables has the full score. Otherwise it's a near rhyme.
pub fn Rhyme.is_perfect(self) -> Bool { @score == 100 * @syllables }

pub fn analyze(text: Str, dictionary: Dictionary, options: Options) -> Song {
  lyric = Lyric.parse(text, dictionary)
  choices = choose_pronunciations(lyric, dictionary, options)
  track = Track.new(lyric, choices, dictionary.entries)
  grid = Grid.new(track.beats.map(beat => beat.syllable), dictionary)
  found = find_chains(track, grid, options)
  letters =
    lyric.verses.flat_map(verse => scheme.letters_of(verse.lines, lyric, track, grid, options))
  links = found.map(chain => link_of(chain, track, lyric, letters, options))
  paints = paint_words(lyric.words.size, links)
  Song {
    spans: spans_of(lyric, paints),
    verses: verses_of(lyric, letters),
    lines: lines_of(lyric, letters),
    words: words_of(lyric, choices),
    rhymes: found.map(chain => rhyme_of(chain, track, lyric, paints)),
    unknown_words: unknown_words(lyric),
  }
}

fn verses_of(lyric: Lyric, letters: [Size?]) -> List<Verse> {
  lyric.verses.map(verse => Verse {
    label: verse.label,
    lines: verse.lines,
    scheme: scheme.spell(letters[verse.lines.start..verse.lines.end], verse.lines, lyric),
    repeat_of: verse.repeat_of,
  })
}

fn lines_of(lyric: Lyric, letters: [Size?]) -> List<Line> {
  List.filled_by(lyric.lines.size, at => {
    line = lyric.lines[at]
    Line { range: line.range, words: line.words, letter: letters[at], repeat_of: line.repeat_of }
  })
}

fn words_of(lyric: Lyric, choices: [Size]) -> List<Word> {
  List.filled_by(lyric.words.size, at => {
    word = lyric.words[at]
    Word { range: word.range, pronunciation: word.entry.map(_ => choices[at]) }
  })
}

// A rhyme is firm if it's perfect or long, or its verse's scheme shows it.
fn link_of(chain: Chain, track: Track, lyric: Lyric, letters: [Size?], options: Options) -> Link {
  earlier = track.words_up_to(chain.earlier, chain.syllables)
  later = track.words_up_to(chain.later, chain.syllables)
  is_firm = chain.total == 100 * chain.syllables
    or chain.syllables >= options.long_chain
    or (chain.ends_both_lines(track) and share_a_letter(earlier.start, later.start, lyric, letters))

  Link { earlier, later, score: chain.total, is_firm }
}

fn share_a_letter(word: Size, other_word: Size, lyric: Lyric, letters: [Size?]) -> Bool {
  (a, b) = (lyric.line_of(word), lyric.line_of(other_word))
  letters[a] == letters[b] and lyric.verse_of(a) == lyric.verse_of(b)
}

fn rhyme_of(chain: Chain, track: Track, lyric: Lyric, paints: [Paint?]) -> Rhyme {
  Rhyme {
    earlier: phrase_of(track.words_up_to(chain.earlier, chain.syllables), lyric, paints),
    later: phrase_of(track.words_up_to(chain.later, chain.syllables), lyric, paints),
    syllables: chain.syllables,
    score: chain.total,
    is_end_rhyme: chain.ends_both_lines(track),
  }
}

fn phrase_of(words: Indexes, lyric: Lyric, paints: [Paint?]) -> Phrase {
  color = paints[words.end - 1]?.color else panic("a rhyme's last word is always painted")
  Phrase { range: lyric.range_of(words), words, color }
}

fn unknown_words(lyric: Lyric) -> List<UnknownWord> {
  var places = Map<Text, List<Range>>()
  for word in lyric.words {
    if word.entry is none { places.get_or_insert(word.key, []).push(word.range) }
  }

  places.map((word, ranges) => UnknownWord { word, ranges })
}
