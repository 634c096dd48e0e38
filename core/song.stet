// What a caller gets back, and the steps that make it.

import ./chains { find_chains }
import ./choices { choose_pronunciations }
import ./dictionary { Dictionary }
import ./lyric { Indexes, Line, Lyric, Verse }
import ./painting { Link, Paint, Span, paint_words, spans_of }
import ./rules { Options }
import ./runs { Chain, Stage }
import ./scheme { add_schemes }
import ./slots { Slots }
import ./track { Track }
import ./words { Range, Word }

// Each list is in the order of the text. Rhymes go by where their later phrases end.
pub data Song {
  spans: List<Span>,
  verses: List<Verse>,
  lines: List<Line>,
  words: List<Word>,
  rhymes: List<Rhyme>,
  unknown_words: List<UnknownWord>,
}

// Two phrases whose last `syllables` syllables match, pair by pair. Both are in lines that aren't
// repeats.
pub data Rhyme {
  earlier: Phrase,
  later: Phrase,
  syllables: Size,
  // The sum of the pairs' scores, each of which is at most 100.
  score: Size,
  // Both phrases end their lines. Otherwise it's an internal rhyme.
  is_end_rhyme: Bool,
}

// One or more whole words of one line. `words` are indexes into the song's words, and `color`
// is the last word's. A rhyme's two phrases have the same color, unless it's a short near rhyme
// between two words that each have a family of their own.
pub data Phrase { range: Range, words: Indexes, color: Size }

// A word that the pronunciation list doesn't have, in lower case, and everywhere that it occurs.
pub data UnknownWord { word: Text, ranges: List<Range> }

// Says whether every pair of syllables has the full score. Otherwise it's a near rhyme.
pub fn Rhyme.is_perfect(self) -> Bool { @score == 100 * @syllables }

pub fn analyze(text: Str, dictionary: Dictionary, options: Options) -> Song {
  var lyric = Lyric.parse(text, dictionary.entries)
  var slots = Slots.new(lyric, dictionary.entries)
  choose_pronunciations(edit slots, edit lyric, dictionary, options)
  track = Track.new(slots.all, dictionary.entries)
  stage = Stage { slots: slots.all, track, scorer: dictionary.scorer, options }
  found = find_chains(stage, slots.line_ends)
  groups = add_schemes(edit lyric, slots.line_ends, stage)
  links = found.map(chain => link_of(chain, stage, groups))
  paints = paint_words(lyric.words.all.size, links)
  spans = spans_of(lyric, paints)
  rhymes = found.map(chain => rhyme_of(chain, stage, lyric, paints))
  Lyric { words, lines, verses } = take lyric
  var unknown_words = List<UnknownWord>()
  for (word, ranges) in take words.unknown.into_list() {
    unknown_words.push(UnknownWord { word, ranges })
  }

  Song { spans, verses, lines, words: words.all, rhymes, unknown_words }
}

// A rhyme is firm if it's perfect or long, or its verse's scheme shows it.
fn link_of(chain: Chain, stage: Stage, groups: [u32]) -> Link {
  earlier = side_of(chain, chain.earlier, stage)
  later = side_of(chain, chain.later, stage)
  is_firm = chain.total == 100 * Int(chain.syllables)
    or chain.syllables >= stage.options.long_chain
    or (groups[chain.earlier] != 0 and groups[chain.earlier] == groups[chain.later])

  Link { earlier, later, score: chain.total, is_firm }
}

fn side_of(chain: Chain, last_slot: u32, stage: Stage) -> Indexes {
  Indexes {
    start: stage.slots[stage.first_slot(chain, last_slot)].word,
    end: stage.slots[last_slot].word + 1,
  }
}

fn rhyme_of(chain: Chain, stage: Stage, lyric: Lyric, paints: [Paint?]) -> Rhyme {
  Rhyme {
    earlier: phrase_of(side_of(chain, chain.earlier, stage), lyric, paints),
    later: phrase_of(side_of(chain, chain.later, stage), lyric, paints),
    syllables: chain.syllables,
    score: chain.total,
    is_end_rhyme: stage.ends_both_lines(chain),
  }
}

fn phrase_of(words: Indexes, lyric: Lyric, paints: [Paint?]) -> Phrase {
  color = paints[words.end - 1]?.color else panic("a rhyme's last word is always painted")
  Phrase { range: lyric.range_of(words), words, color }
}
