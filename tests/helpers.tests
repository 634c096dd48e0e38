// Highlights an example, and shows parts of the answer in a form that's short to write down.

import rhymes { Dictionary, Options, Pick, Range, Song, Sounds }

// `list` is in the English table's symbols. Each pick is a position and a pronunciation.
pub fn song_of(
  list: Str,
  text: Str,
  options: Options = Options {},
  picks: [(Int, Int)] = [],
) -> Song {
  given = picks.map(((position, pronunciation)) => Pick { position, pronunciation })
  rhymes.highlight(text, Dictionary.parse(list, Sounds.english()), options, given)
}

pub fn sheet_of(list: Str, text: Str, picks: [(Int, Int)] = []) -> Song {
  song_of(list, text, Options { is_sheet: true }, picks)
}

pub fn text_at(text: Str, range: Range) -> Str { text[range.start..range.end] }

pub fn shown(range: Range) -> Text { "{range.start}..{range.end}" }

pub fn schemes(song: Song) -> Text { song.verses.map(verse => verse.scheme).join(" ") }

pub fn spans(song: Song) -> List<Text> {
  song.spans.map(span => "{shown(span.range)} in {span.color}")
}

pub fn asides(song: Song) -> Text { song.asides.map(shown).join(" ") }

// Shows which pronunciation each word has, or a ? if it's unknown.
pub fn choices(song: Song) -> Text {
  song.words.map(word => word.pronunciation.map(n => "{n}") else "?").join("")
}

// Returns the picks that weren't followed, as `song_of` takes them.
pub fn listed(song: Song) -> List<(Int, Int)> {
  song.unfollowed_picks.map(pick => (pick.position, pick.pronunciation))
}

// Shows each rhyme's two phrases and its score.
pub fn phrases(text: Str, song: Song) -> Text {
  all = song.rhymes.map(rhyme => {
    "{text_at(text, rhyme.earlier.range)}/{text_at(text, rhyme.later.range)} {rhyme.score}"
  })

  all.join(", ")
}

pub fn outline(song: Song) -> List<Text> {
  song.verses.map(verse => {
    label = verse.label.map(shown) else "no label"
    repeat = verse.repeat_of.map(n => ", repeats {n}") else ""
    "{label}, {verse.scheme}, lines {verse.lines.start}..{verse.lines.end}{repeat}"
  })
}
