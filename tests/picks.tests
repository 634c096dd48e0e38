// Picks of a pronunciation, as a caller sees them.

import random
import rhymes { Pick, Song }
import ./helpers { choices, listed, schemes, sheet_of, shown, song_of, spans }
import ./worlds { World }

const list = """
  behind B IH0 HH AY1 N D
  lead L EH1 D
  lead(2) L IY1 D
  read R EH1 D
  read(2) R IY1 D
  the DH AH0
  will W IH1 L
  wind W IH1 N D
  wind(2) W AY1 N D
  """

fn has_one_perfect_end_rhyme(song: Song) -> Bool {
  song.rhymes.map(rhyme => rhyme.is_perfect() and rhyme.is_end_rhyme) == [true]
}

test "a picked word takes that pronunciation, even if another would rhyme" {
  song = song_of(list, "wind\nbehind", picks: [(each(0..4), 0)])
  expect choices(song) == "00" and schemes(song) == "AB"
  expect song.rhymes.is_empty() and song.spans.is_empty() and listed(song).is_empty()

  unpicked = song_of(list, "wind\nbehind")
  expect choices(unpicked) == "10" and schemes(unpicked) == "AA"
}

test "a pick leaves the same word in another line alone" {
  song = song_of(list, "the wind\nbehind\nwill wind", picks: [(7, 0)])
  expect choices(song) == "00001" and schemes(song) == "ABB" and has_one_perfect_end_rhyme(song)
  expect spans(song) == ["9..15 in 0", "21..25 in 0"]
  expect listed(song).is_empty()
}

test "a word is heard only as it was picked, by a word before it or after it" {
  song = song_of(list, "read\nlead", picks: [(each(0, 5), 1)])
  expect choices(song) == "11" and schemes(song) == "AA" and has_one_perfect_end_rhyme(song)
  expect listed(song).is_empty()
  expect choices(song_of(list, "read\nlead")) == "00"
}

test "a pick that can't be followed is listed, and changes nothing" {
  (text, picks) = ("wind, zzz\nbehind", [(99, 0), (4, 0), (6, 0), (0, 2)])
  song = song_of(list, text, picks: picks)
  expect listed(song) == picks and Song { ..song, unfollowed_picks: [] } == song_of(list, text)
  expect choices(song) == "1?0" and schemes(song) == "?A"
  expect song.rhymes.map(r => (shown(r.earlier.range), shown(r.later.range), r.is_end_rhyme))
    == [("0..4", "10..16", false)]
  expect song.unknown_words.map(word => (word.word, word.ranges.map(shown))) == [("zzz", ["6..9"])]
}

test "the first pick on a word wins, and those that agree with it are followed too" {
  song = song_of(list, "wind\nbehind", picks: [(2, 0), (0, 1), (1, 0)])
  expect listed(song) == [(0, 1)] and choices(song) == "00" and schemes(song) == "AB"
}

test "a pick that can't be followed doesn't stand in the way of the next" {
  song = song_of(list, "wind\nbehind", picks: [(0, 2), (0, 2), (0, 0)])
  expect listed(song) == [(0, 2), (0, 2)] and choices(song) == "00"
}

test "a pick in an aside or a label is in no sung word" {
  song = sheet_of(list, "wind (wind)\nbehind", picks: [(6, 0)])
  expect listed(song) == [(6, 0)] and choices(song) == "10" and schemes(song) == "AA"
  expect song.asides.map(shown) == ["5..11"]
  expect listed(song_of(list, "[wind]\nwind", picks: [(1, 0)])) == [(1, 0)]
}

test "no position or number is an error" {
  odd = each(-1, Int.min_value(), 1 << 32, Int.max_value())
  picks = [(odd, 0), (0, odd)]
  text = each("wind\nbehind", "")
  expect listed(song_of(list, text, picks: picks)) == picks
  expect song_of(list, text, picks: picks).words == song_of(list, text).words
}

test "a word with one pronunciation can be picked" {
  expect listed(song_of(list, "wind\nbehind", picks: [(5, 0), (10, 1), (11, 0)]))
    == [(10, 1), (11, 0)]
}

test "a word that's read by its parts has a pick for each, and none at its hyphen" {
  song = song_of(list, "read-wind", picks: [(4, 1), (5, 1)])
  expect choices(song) == "01" and listed(song) == [(4, 1)]
}

test "a pick in any appearance of a line sets that word in all of them" {
  text = "the wind\nbehind\n\nThe wind!\nbehind\n\nthe wind"
  song = song_of(list, text, picks: [(each(4, 21, 39), 0)])
  expect choices(song) == "00000000" and schemes(song) == "AB AB A" and listed(song).is_empty()
  expect song.rhymes.is_empty() and song.spans.is_empty() and song.verses[1].repeat_of == 0
}

test "picks that disagree in a line and its repeat go by the order given" {
  text = "wind\nbehind\nwind"
  later_first = song_of(list, text, picks: [(12, 0), (0, 1)])
  expect choices(later_first) == "000" and listed(later_first) == [(0, 1)]
  earlier_first = song_of(list, text, picks: [(0, 1), (12, 0)])
  expect choices(earlier_first) == "101" and listed(earlier_first) == [(12, 0)]
}

// The rest say what picks must never cost, without going by how they're followed.
test "leaving out the picks that were listed, and shuffling the others, changes nothing" (
  seed: u64,
) {
  world = World.new(seed)
  written = world.write(seed)
  picks = world.any_picks(written, seed)
  song = world.highlight(written.text, picks)
  var followed = picks.filter(pick => not song.unfollowed_picks.has(pick)), rng = random.new(seed)
  rng.shuffle(edit followed)
  expect world.highlight(written.text, followed) == Song { ..song, unfollowed_picks: [] }
}

test "picking every word as it's already sung changes nothing" (seed: u64) {
  world = World.new(seed)
  text = world.write(seed).text
  song = world.highlight(text)
  picks = song.words.filter_map(word => Pick {
    position: word.range.end - 1,
    pronunciation: try word.pronunciation,
  })

  expect world.highlight(text, picks) == song
}

test "a pick in a repeat does just what it would in the line's first appearance" (seed: u64) {
  once = World.new(seed)
  world = World { ..once, lines: once.lines + [[]] + once.lines }
  written = world.write(seed)
  (spellings, half) = (once.lines.flatten(), written.ranges.size / 2)
  var rng = random.new(seed), in_first = List<Pick>(), in_repeat = List<Pick>()
  for _ in 0..half / 4 {
    word = rng.below(half)
    pronunciation = rng.below(1 + world.vocabulary[spellings[word]].pronunciations.size)
    in_first.push(Pick { position: written.ranges[word].start, pronunciation })
    in_repeat.push(Pick { position: written.ranges[half + word].start, pronunciation })
  }

  (first, repeat) =
    (world.highlight(written.text, in_first), world.highlight(written.text, in_repeat))
  expect first.unfollowed_picks.size == repeat.unfollowed_picks.size
  expect Song { ..first, unfollowed_picks: [] } == Song { ..repeat, unfollowed_picks: [] }
}
