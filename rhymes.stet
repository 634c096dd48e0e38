// Finds the rhymes in a lyric: at the ends of lines and inside them, perfect and near, and from one
// syllable to long chains.

pub module

import ./core/coverage { is_whole_words, never_overlap, part_around }
import ./core/dictionary
import ./core/lyric
import ./core/painting
import ./core/palette
import ./core/picks as picking { is_followed }
import ./core/problems
import ./core/ranges
import ./core/rules
import ./core/song
import ./core/sounds
import ./core/words

// What goes in.
pub type Sounds = sounds.Sounds
pub type Dictionary = dictionary.Dictionary
pub type ParseError = problems.ParseError
pub type Problem = problems.Problem
pub type Options = rules.Options
pub type Threshold = rules.Threshold
pub type ChainLength = rules.ChainLength
pub type Pick = picking.Pick

// What comes out.
pub type Song = song.Song
pub type Span = painting.Span
pub type Verse = lyric.Verse
pub type Line = lyric.Line
pub type Word = words.Word
pub type Rhyme = song.Rhyme
pub type Phrase = song.Phrase
pub type UnknownWord = song.UnknownWord
pub type Range = ranges.Range
pub type Indexes = lyric.Indexes
pub type Rgb = palette.Rgb

// Finds the rhymes in a lyric. Any text is accepted. For a given `word_reach`, the time grows with
// the square of its length. Each pick says how one word is sung, and the song lists any that it
// couldn't follow.
pub fn highlight(
  text: Str,
  pronunciations: Dictionary,
  options: Options = Options {},
  picks: [Pick] = [],
) -> Song {
  claim never_overlap(result.spans, text.size)
  claim every span in result.spans { is_whole_words(span, result.words) }
  claim part_around(result.spans, result.asides, result.words)
  claim result.colors_just_its_rhymes() and result.has_exact_phrases()
  claim result.unfollowed_picks == picks.filter(pick => not is_followed(pick, result.words))

  song.analyze(text, pronunciations, options, picks)
}

// Returns a light background for a span's color number, if you have no palette of your own. The
// first 60 can be told apart, and each later one looks like the one 60 before it.
pub fn rgb_of(color: Size) -> Rgb { palette.rgb_of(color) }
