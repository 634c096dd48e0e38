// What a caller gets back, and the steps that make it.

import ./chains { find_chains }
import ./coverage { covers, is_covered, is_whole_words, never_overlap, part_around }
import ./dictionary { Dictionary }
import ./layout { lay_out }
import ./lyric { Indexes, Line, Lyric, Verse, lines_are_sound }
import ./painting {
  Link, Paint, Side, Span, color_of, is_linked, paint_words, part_at_asides, spans_of,
}
import ./picks { Pick, is_followed, unfollowed }
import ./ranges { Range }
import ./rules { Options }
import ./runs { Chain, Stage }
import ./scheme { Groups, add_schemes }
import ./scores { perfect }
import ./sheet { Sheet }
import ./words { Word, are_in_order }

// Each list is in the order of the text. Rhymes go by where their later phrases end.
pub data Song {
  spans: List<Span>,
  verses: List<Verse>,
  lines: List<Line>,
  words: List<Word>,
  rhymes: List<Rhyme>,
  unknown_words: List<UnknownWord>,
  // A sheet's ad libs and repeat marks, with their brackets. Any other text has none.
  asides: List<Range> = [],
  // The picks that couldn't be followed. These alone are in the order that they were given.
  unfollowed_picks: List<Pick> = [],
}

// Two phrases whose last `syllables` syllables match, pair by pair. Both are in lines that aren't
// repeats.
pub data Rhyme {
  earlier: Phrase,
  later: Phrase,
  syllables: Size,
  // The sum of the pairs' scores, each of which is at most 100.
  score: Size,
  // Both phrases end their lines. Otherwise it's an internal rhyme.
  is_end_rhyme: Bool,
}

// One or more whole words of one line. `words` are indexes into the song's words, and `color`
// is the last word's. A rhyme's two phrases have the same color, unless it's a short near rhyme
// between two words that each have a family of their own.
pub data Phrase { range: Range, words: Indexes, color: Size }

// A word that the pronunciation list doesn't have, in lower case, and everywhere that it occurs.
pub data UnknownWord { word: Text, ranges: List<Range> }

// Says whether every pair of syllables has the full score. Otherwise it's a near rhyme.
pub fn Rhyme.is_perfect(self) -> Bool { @score == 100 * @syllables }

// Every word is in one line. If that isn't a repeat, the word is in a span exactly when it's in a
// rhyme. Otherwise it has the color of the word that it repeats, or like that one has none.
pub spec fn Song.colors_just_its_rhymes(self) -> Bool {
  lines_are_sound(@lines, @words.size) and every line in @lines {
    every word in line.words.start..line.words.end {
      if line.repeat_of is some(first) {
        @are_colored_alike(word, (@lines.get(first)?.words.start else -1) + word - line.words.start)
      } else {
        word < @words.size and is_covered(@words[word], @spans) == is_in_rhyme(word, @rhymes)
      }
    }
  }
}

spec fn Song.are_colored_alike(self, a: Int, b: Int) -> Bool {
  0 <= a < @words.size
    and 0 <= b < @words.size
    and is_covered(@words[a], @spans) == is_covered(@words[b], @spans)
    and every x in @spans {
      every y in @spans {
        if covers(x, @words[a]) and covers(y, @words[b]) { x.color == y.color }
      }
    }
}

spec fn is_in_rhyme(word: Int, rhymes: [Rhyme]) -> Bool {
  any rhyme in rhymes {
    rhyme.earlier.words.start <= word < rhyme.earlier.words.end
      or rhyme.later.words.start <= word < rhyme.later.words.end
  }
}

// A phrase runs from its first word to its last, and has the color of the span that it ends in.
pub spec fn Song.has_exact_phrases(self) -> Bool {
  every rhyme in @rhymes { @is_exact(rhyme.earlier) and @is_exact(rhyme.later) }
}

spec fn Song.is_exact(self, phrase: Phrase) -> Bool {
  (first, last) = (phrase.words.start, phrase.words.end - 1)
  first < @words.size
    and 0 <= last < @words.size
    and phrase.range.start == @words[first].range.start
    and phrase.range.end == @words[last].range.end
    and every span in @spans {
      if covers(span, @words[last]) { span.color == phrase.color }
    }
}

pub fn analyze(text: Str, dictionary: Dictionary, options: Options, picks: [Pick]) -> Song {
  claim never_overlap(result.spans, text.size)
  claim every span in result.spans { is_whole_words(span, result.words) }
  claim part_around(result.spans, result.asides, result.words)
  claim result.colors_just_its_rhymes() and result.has_exact_phrases()
  claim result.unfollowed_picks == picks.filter(pick => not is_followed(pick, result.words))

  section_words = dictionary.scorer.sounds.section_words
  sheet: Sheet? = if options.is_sheet { Sheet.read(text, section_words) } else { none }
  var lyric = Lyric.parse(text, dictionary.entries, sheet)
  asides = sheet?.asides else []
  links = find_links(edit lyric, dictionary, options, picks, proof_only(text.size))
  prove are_in_order(lyric.words.all, text.size)
    and lines_are_sound(lyric.lines, lyric.words.all.size)
  var paints = paint_words(lyric.words.all.size, links, lyric.lines)
  part_at_asides(edit paints, lyric.words.all, asides, proof_only(text.size))
  rhymes = links.map(link => Rhyme {
    earlier: phrase_of(link.earlier, lyric, paints),
    later: phrase_of(link.later, lyric, paints),
    syllables: link.syllables,
    score: link.score,
    is_end_rhyme: link.is_end_rhyme,
  })

  prove every word in 0..lyric.words.all.size {
    is_in_rhyme(word, rhymes) == is_linked(word, links)
  }

  drop(links)
  spans = spans_of(lyric.words.all, paints, proof_only(text.size))
  Lyric { words, lines, verses } = take lyric
  var unknown_words = List<UnknownWord>()
  unknown_words.reserve(words.unknown.size)
  for (word, ranges) in take words.unknown.into_list() {
    unknown_words.push(UnknownWord { word, ranges })
  }

  unfollowed_picks = unfollowed(picks, words.all, proof_only(text.size))
  Song { spans, verses, lines, words: words.all, rhymes, unknown_words, asides, unfollowed_picks }
}

// Also fills in the lyric's pronunciations, letters and schemes.
fn find_links(
  edit lyric: Lyric,
  dictionary: Dictionary,
  options: Options,
  picks: [Pick],
  text_size: ProofOnly<Int>,
) -> List<Link> {
  proved require lyric.words.are_read_to(text_size, dictionary.entries)
    and lines_are_sound(lyric.lines, lyric.words.all.size)
  claim lyric.is_cut_like(old lyric)

  (slots, track) = lay_out(edit lyric, dictionary, options, picks, text_size)
  stage = Stage { slots, track, scorer: dictionary.scorer, options }
  chains = find_chains(stage)
  groups = add_schemes(edit lyric, stage)
  chains.map(chain => link_of(chain, stage, groups))
}

// A rhyme is firm if it's perfect or long, or any verse's scheme shows it.
inline fn link_of(chain: Chain, stage: Stage, groups: Groups) -> Link {
  is_in_scheme = groups.share_a_letter(chain.earlier, chain.later)
  is_perfect = chain.total == perfect * Int(chain.syllables)
  Link {
    earlier: side_of(chain, chain.earlier, stage),
    later: side_of(chain, chain.later, stage),
    syllables: chain.syllables,
    score: chain.total,
    is_end_rhyme: stage.ends_both_lines(chain),
    is_firm: is_perfect | (chain.syllables >= stage.options.long_chain) | is_in_scheme,
  }
}

inline fn side_of(chain: Chain, last_slot: u32, stage: Stage) -> Side {
  Side {
    first: stage.slots.words[stage.first_slot(chain, last_slot)],
    last: stage.slots.words[last_slot],
  }
}

inline fn phrase_of(side: Side, lyric: Lyric, paints: [Paint]) -> Phrase {
  words = Indexes { start: side.first, end: Int(side.last) + 1 }
  Phrase { range: lyric.range_of(words), words, color: color_of(paints[side.last]) }
}
