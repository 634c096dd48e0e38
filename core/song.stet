// What a caller gets back, and the steps that make it.

import ./chains { find_chains }
import ./choices { choose_pronunciations }
import ./dictionary { Dictionary }
import ./lyric { Indexes, Line, Lyric, Verse }
import ./painting { Link, Paint, Side, Span, color_of, paint_words, spans_of }
import ./rules { Options }
import ./runs { Chain, Stage }
import ./scheme { add_schemes }
import ./scores { perfect }
import ./slots { Slots }
import ./track { Track }
import ./words { Range, Word }

// Each list is in the order of the text. Rhymes go by where their later phrases end.
pub data Song {
  spans: List<Span>,
  verses: List<Verse>,
  lines: List<Line>,
  words: List<Word>,
  rhymes: List<Rhyme>,
  unknown_words: List<UnknownWord>,
}

// Two phrases whose last `syllables` syllables match, pair by pair. Both are in lines that aren't
// repeats.
pub data Rhyme {
  earlier: Phrase,
  later: Phrase,
  syllables: Size,
  // The sum of the pairs' scores, each of which is at most 100.
  score: Size,
  // Both phrases end their lines. Otherwise it's an internal rhyme.
  is_end_rhyme: Bool,
}

// One or more whole words of one line. `words` are indexes into the song's words, and `color`
// is the last word's. A rhyme's two phrases have the same color, unless it's a short near rhyme
// between two words that each have a family of their own.
pub data Phrase { range: Range, words: Indexes, color: Size }

// A word that the pronunciation list doesn't have, in lower case, and everywhere that it occurs.
pub data UnknownWord { word: Text, ranges: List<Range> }

// Says whether every pair of syllables has the full score. Otherwise it's a near rhyme.
pub fn Rhyme.is_perfect(self) -> Bool { @score == 100 * @syllables }

pub fn analyze(text: Str, dictionary: Dictionary, options: Options) -> Song {
  var lyric = Lyric.parse(text, dictionary.entries)
  links = find_links(edit lyric, dictionary, options)
  paints = paint_words(lyric.words.all.size, links, lyric.lines)
  rhymes = links.map(link => Rhyme {
    earlier: phrase_of(link.earlier, lyric, paints),
    later: phrase_of(link.later, lyric, paints),
    syllables: link.syllables,
    score: link.score,
    is_end_rhyme: link.is_end_rhyme,
  })

  drop(links)
  spans = spans_of(lyric, paints)
  Lyric { words, lines, verses } = take lyric
  var unknown_words = List<UnknownWord>()
  unknown_words.reserve(words.unknown.size)
  for (word, ranges) in take words.unknown.into_list() {
    unknown_words.push(UnknownWord { word, ranges })
  }

  Song { spans, verses, lines, words: words.all, rhymes, unknown_words }
}

// Also fills in the lyric's pronunciations, letters and schemes.
fn find_links(edit lyric: Lyric, dictionary: Dictionary, options: Options) -> List<Link> {
  slots = Slots.new(lyric, dictionary.entries)
  drop(lyric.words.ids.take())
  ways = choose_pronunciations(slots, edit lyric, dictionary, options)
  track = Track.new(slots, ways, dictionary.entries)
  stage = Stage { slots, track, scorer: dictionary.scorer, options }
  chains = find_chains(stage)
  groups = add_schemes(edit lyric, stage)
  chains.map(chain => link_of(chain, stage, groups))
}

// A rhyme is firm if it's perfect or long, or its verse's scheme shows it.
inline fn link_of(chain: Chain, stage: Stage, groups: [u32]) -> Link {
  is_in_scheme = (groups[chain.earlier] != 0) & (groups[chain.earlier] == groups[chain.later])
  is_perfect = chain.total == perfect * Int(chain.syllables)
  Link {
    earlier: side_of(chain, chain.earlier, stage),
    later: side_of(chain, chain.later, stage),
    syllables: chain.syllables,
    score: chain.total,
    is_end_rhyme: stage.ends_both_lines(chain),
    is_firm: is_perfect | (chain.syllables >= stage.options.long_chain) | is_in_scheme,
  }
}

inline fn side_of(chain: Chain, last_slot: u32, stage: Stage) -> Side {
  Side {
    first: stage.slots.words[stage.first_slot(chain, last_slot)],
    last: stage.slots.words[last_slot],
  }
}

inline fn phrase_of(side: Side, lyric: Lyric, paints: [Paint]) -> Phrase {
  words = Indexes { start: side.first, end: Int(side.last) + 1 }
  Phrase { range: lyric.range_of(words), words, color: color_of(paints[side.last]) }
}
