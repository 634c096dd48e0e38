// The slow reference: the whole package, with all of today's rules, written to be easy to read.
// This folder uses the package's public types and none of its code, and has to stay that way.

import rhymes { Indexes, Line, Options, Phrase, Pick, Range, Rhyme, Song, UnknownWord, Verse, Word }
import ./chains { Chain, find_chains }
import ./choices { choose_pronunciations, follow_picks }
import ./dictionary { Dictionary }
import ./grid { Grid }
import ./lyric { Lyric }
import ./painting { Link, Paint, paint_words, spans_of }
import ./scheme
import ./track { Track }

pub fn analyze(text: Str, dictionary: Dictionary, options: Options, picks: [Pick]) -> Song {
  lyric = Lyric.parse(text, dictionary, options.is_sheet)
  (picked, unfollowed_picks) = follow_picks(picks, lyric)
  choices = choose_pronunciations(lyric, picked, dictionary, options)
  track = Track.new(lyric, choices)
  grid = Grid.new(track.beats.map(beat => beat.syllable), dictionary)
  found = find_chains(track, grid, options)
  letters =
    lyric.verses.flat_map(verse => scheme.letters_of(verse.lines, lyric, track, grid, options))
  links = found.map(chain => link_of(chain, track, lyric, letters, options))
  paints = paint_words(lyric.words.size, links)
  Song {
    spans: spans_of(lyric, paints),
    verses: verses_of(lyric, letters),
    lines: lines_of(lyric, letters),
    words: words_of(lyric, choices),
    rhymes: found.map(chain => rhyme_of(chain, track, lyric, paints)),
    unknown_words: unknown_words(lyric),
    asides: lyric.asides,
    unfollowed_picks,
  }
}

fn verses_of(lyric: Lyric, letters: [Size?]) -> List<Verse> {
  lyric.verses.map(verse => {
    is_recall = verse.lines.start == verse.lines.end
    sung = if is_recall and verse.repeat_of is some(first) {
      lyric.verses[first].lines
    } else {
      verse.lines
    }

    Verse {
      label: verse.label,
      lines: verse.lines,
      scheme: scheme.spell(letters[sung.start..sung.end], sung, lyric),
      repeat_of: verse.repeat_of,
    }
  })
}

fn lines_of(lyric: Lyric, letters: [Size?]) -> List<Line> {
  List.filled_by(lyric.lines.size, at => {
    line = lyric.lines[at]
    Line { range: line.range, words: line.words, letter: letters[at], repeat_of: line.repeat_of }
  })
}

fn words_of(lyric: Lyric, choices: [Size]) -> List<Word> {
  List.filled_by(lyric.words.size, at => {
    word = lyric.words[at]
    Word { range: word.range, pronunciation: word.entry.map(_ => choices[at]) }
  })
}

// A rhyme is firm if it's perfect or long, or any verse's scheme shows it.
fn link_of(chain: Chain, track: Track, lyric: Lyric, letters: [Size?], options: Options) -> Link {
  earlier = track.words_up_to(chain.earlier, chain.syllables)
  later = track.words_up_to(chain.later, chain.syllables)
  is_firm = chain.total == 100 * chain.syllables
    or chain.syllables >= options.long_chain
    or (chain.ends_both_lines(track) and share_a_letter(earlier.start, later.start, lyric, letters))

  Link { earlier, later, score: chain.total, is_firm }
}

fn share_a_letter(word: Size, other_word: Size, lyric: Lyric, letters: [Size?]) -> Bool {
  (a, b) = (lyric.line_of(word), lyric.line_of(other_word))
  lyric.verses.any(verse => {
    lines = List.filled_by(verse.lines.end - verse.lines.start, at => verse.lines.start + at)
    x = lines.find_where(line => lyric.original(line) == a) else return false
    lines.any(line => lyric.original(line) == b and letters[line] == letters[lines[x]])
  })
}

fn rhyme_of(chain: Chain, track: Track, lyric: Lyric, paints: [Paint?]) -> Rhyme {
  Rhyme {
    earlier: phrase_of(track.words_up_to(chain.earlier, chain.syllables), lyric, paints),
    later: phrase_of(track.words_up_to(chain.later, chain.syllables), lyric, paints),
    syllables: chain.syllables,
    score: chain.total,
    is_end_rhyme: chain.ends_both_lines(track),
  }
}

fn phrase_of(words: Indexes, lyric: Lyric, paints: [Paint?]) -> Phrase {
  color = paints[words.end - 1]?.color else panic("a rhyme's last word is always painted")
  Phrase { range: lyric.range_of(words), words, color }
}

fn unknown_words(lyric: Lyric) -> List<UnknownWord> {
  var places = Map<Text, List<Range>>()
  for word in lyric.words {
    if word.entry is none { places.get_or_insert(word.key, []).push(word.range) }
  }

  places.map((word, ranges) => UnknownWord { word, ranges })
}
