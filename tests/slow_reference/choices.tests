// Chooses one pronunciation for each occurrence of a word, before any rhyme is looked for.
//
// Words are settled from first to last. Each takes the pronunciation that rhymes best with a word
// within reach, which is heard as it was settled if it's earlier, and in any of its ways if it's
// later. With no rhyme to go by, it takes the first in the list. A picked word is settled from the
// start.

import rhymes { Options, Pick }
import ./dictionary { Dictionary }
import ./lyric { Lyric }
import ./rules { can_open }
import ./scores
import ./track { Beat, add_beats }

// A word in a line that isn't a repeat, with the beats of each pronunciation that it may still
// have.
data Slot { word: Size, ways: List<List<Beat>> }

// How good a reason a rhyme is. The fields are compared in order, so an end rhyme always wins.
data Support { is_end_rhyme: Bool, mean_score: Int, nearness: Int }

Support is Ordered

// Returns each word's picked pronunciation, and the picks that can't be followed. A pick in a
// repeat goes to the line's first appearance.
pub fn follow_picks(picks: [Pick], lyric: Lyric) -> (List<Size?>, List<Pick>) {
  var picked = List<Size?>.filled(lyric.words.size, none), unfollowed = List<Pick>()
  for pick in picks {
    if word_for(pick, lyric) is some(word)
        and (picked[word] is none or picked[word] == pick.pronunciation) {
      picked[word] = pick.pronunciation
    } else {
      unfollowed.push(pick)
    }
  }

  (picked, unfollowed)
}

fn word_for(pick: Pick, lyric: Lyric) -> Size? {
  at = try lyric.words.find_where(word => word.range.start <= pick.position < word.range.end)
  entry = try lyric.words[at].entry
  if not (0 <= pick.pronunciation < entry.pronunciations.size) { return none }

  line = lyric.line_of(at)
  lyric.lines[lyric.original(line)].words.start + at - lyric.lines[line].words.start
}

// Returns an index into each word's pronunciations, or 0 if it has none.
pub fn choose_pronunciations(
  lyric: Lyric,
  picked: [Size?],
  dictionary: Dictionary,
  options: Options,
) -> List<Size> {
  var slots = List<Slot>(), line_ends = List<Size>()
  for line in lyric.lines {
    if line.repeat_of is not none { continue }
    for word in line.words.start..line.words.end {
      slots.push(slot_for(word, word == line.words.end - 1, lyric))
    }

    line_ends.push(slots.size - 1)
  }

  var choices = List.filled(lyric.words.size, Size(0))
  for edit slot in slots {
    choice = picked[slot.word] else continue
    choices[slot.word] = choice
    slot.settle(choice)
  }

  for at in 0..slots.size {
    if slots[at].ways.size < 2 { continue }

    partners = partners_of(at, line_ends, slots.size, options)
    choice = best_way(at, partners, slots, dictionary, options)
    choices[slots[at].word] = choice
    slots[at].settle(choice)
  }

  copy_to_repeats(edit choices, lyric)
  choices
}

fn Slot.settle(edit self, choice: Size) {
  @ways.swap(0, choice)
  @ways.truncate(1)
}

fn slot_for(word: Size, is_last_word: Bool, lyric: Lyric) -> Slot {
  entry = lyric.words[word].entry else return Slot { word, ways: [] }
  ways = List.filled_by(entry.pronunciations.size, choice => {
    var beats = List<Beat>()
    add_beats(edit beats, entry, choice, is_last_word)
    beats
  })

  Slot { word, ways }
}

// Returns the slots that are near enough to rhyme with this one. Some may be given twice.
fn partners_of(at: Size, line_ends: [Size], slot_count: Size, options: Options) -> List<Size> {
  var partners = List<Size>()
  for other in max(0, at - options.word_reach)..min(slot_count, at + options.word_reach + 1) {
    partners.push(other)
  }

  line = line_ends.partition_point(end => end < at)
  if line_ends[line] == at {
    first = max(0, line - options.line_reach)
    partners.extend(line_ends[first..min(line_ends.size, line + options.line_reach + 1)])
  }

  partners
}

fn best_way(
  at: Size,
  partners: [Size],
  slots: [Slot],
  dictionary: Dictionary,
  options: Options,
) -> Size {
  var choice: Size = 0, best: Support? = none
  for way, beats in slots[at].ways {
    for other in partners {
      for other_beats in slots[other].ways {
        mean_score = mean_rhyme_score(beats, other_beats, dictionary, options) else continue
        is_end_rhyme =
          beats[beats.size - 1].ends_line and other_beats[other_beats.size - 1].ends_line
        support = Support { is_end_rhyme, mean_score, nearness: -(other - at).abs() }
        if best is some(known) and support <= known { continue }
        (choice, best) = (way, support)
      }
    }
  }

  choice
}

// Scores the shortest rhyme between the ends of two words, or returns none if there isn't one. The
// mean is used so that a pronunciation gains nothing by having more syllables.
fn mean_rhyme_score(a: [Beat], b: [Beat], dictionary: Dictionary, options: Options) -> Int? {
  (last_a, last_b) = (try a.last(), try b.last())
  if not last_a.can_close or not last_b.can_close { return none }

  var total = 0
  for count in 1..=min(a.size, b.size) {
    (x, y) = (a[a.size - count], b[b.size - count])
    score = scores.score(x.syllable, y.syllable, dictionary)
    if score < options.min_pair_score { return none }
    total += score
    if can_open(x, y) and total >= options.min_total_score { return total / count }
  }

  none
}

// A repeated line is sung as it was the first time.
fn copy_to_repeats(edit choices: [Size], lyric: Lyric) {
  for line in lyric.lines {
    original = lyric.lines[line.repeat_of else continue].words
    choices.copy_items(original.start, line.words.start, original.end - original.start)
  }
}
