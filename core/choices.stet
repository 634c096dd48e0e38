// Chooses one pronunciation for each occurrence of a word, before any rhyme is looked for.
//
// Words are settled from first to last. Each takes the pronunciation that rhymes best with a word
// within reach, which is heard as it was settled if it's earlier, and in any of its ways if it's
// later. With no rhyme to go by, it takes the first in the list.

import masks
import ./dictionary { Dictionary }
import ./entries { Pronunciation }
import ./lyric { Lyric }
import ./rules { Options, has_opening_stress }
import ./scores { nucleus_class }
import ./slots { Slot, Slots }
import ./syllables { Syllable, or_silence, silence }
import ./tails { Minimums, Tails, bits_below, block_size }

// One pronunciation of one slot's word.
data Way { slot: u32, pronunciation: Pronunciation }

// Every slot's ways, in order. `firsts` says where each slot's begin, and where the last one's end.
// A way that has been ruled out has silence for its tail.
type Ways { all: List<Way>, firsts: List<u32>, tails: Tails, undecided: List<u32> }

// Settles each slot's pronunciation, and notes it on the lyric's word.
internal simd fn choose_pronunciations(
  edit slots: Slots,
  edit lyric: Lyric,
  dictionary: Dictionary,
  options: Options,
) {
  var ways = Ways.new(slots.all, dictionary), line: Size = 0
  for at in ways.undecided {
    while slots.line_ends[line] < at { line += 1 }

    (first, end) = (Int(ways.firsts[at]), Int(ways.firsts[at + 1]))
    var chosen = first, best = 0
    for way in first..end {
      support = ways.best_support(way, line, slots, dictionary, options)
      chosen += (way - chosen) * Int(support > best)
      best = max(best, support)
    }

    kept = ways.tails.last.nuclei[chosen]
    for way in first..end { ways.tails.last.nuclei[way] = nucleus_class(silence) }
    ways.tails.last.nuclei[chosen] = kept
    slots.all[at].way = ways.all[chosen].pronunciation
    lyric.words.all[slots.all[at].word].pronunciation = chosen - first
  }

  copy_to_repeats(edit lyric)
}

fn Ways.new(slots: [Slot], dictionary: Dictionary) -> Ways {
  entries = dictionary.entries
  var all = List<Way>(), last = List<Syllable>(), before = List<Syllable>()
  var firsts = List.filled(slots.size + 1, u32(0)), undecided = List<u32>()
  usual_size = slots.size + slots.size / 4
  all.reserve(usual_size)
  last.reserve(usual_size)
  before.reserve(usual_size)
  undecided.reserve(slots.size / 4)
  for at, slot in slots {
    var way = slot.entry
    loop {
      count = entries.syllable_count(way)
      can_close = (count > 0) & (slot.ends_line | (not entries.is_weak(way)))
      all.push(Way { slot: u32(at), pronunciation: way })
      last.push(or_silence(can_close, entries.syllable(way, count - 1)))
      before.push(or_silence(count > 1, entries.syllable(way, max(count, 1) - 2)))
      next = entries.next(way) else break
      if way == slot.entry { undecided.push(u32(at)) }
      way = next
    }

    firsts[at + 1] = u32(all.size)
  }

  Ways { all, firsts, tails: Tails.new(last, before), undecided }
}

// Returns the best reason to choose a way, or 0 if there's none. `line` is the one that it's in.
inline fn Ways.best_support(
  self,
  own: Size,
  line: Size,
  slots: Slots,
  dictionary: Dictionary,
  options: Options,
) -> Int {
  at = Int(@all[own].slot)
  ends_line = slots.all[at].ends_line
  minimums = Minimums.new(options, options.min_pair_score)
  end = Int(@firsts[min(slots.all.size, at + options.word_reach + 1)])
  var best = 0
  for start in Int(@firsts[max(0, at - options.word_reach)])..end by block_size {
    hopes = @tails.hopes(own, start, end, ends_line, minimums, dictionary.scorer)
    itself = bits_below(Int(@firsts[at + 1]) - start) & ~bits_below(Int(@firsts[at]) - start)
    var others = (hopes.alone | hopes.longer) & ~itself
    while others != 0 {
      other = @all[start + masks.first_set_bit(others)]
      best = max(best, support_of(@all[own], other, slots.all, dictionary, options))
      others = masks.clear_first_set_bit(others)
    }
  }

  if not (ends_line and @tails.can_close(own)) { return best }

  end_line = min(slots.line_ends.size, line + options.line_reach + 1)
  for slot in slots.line_ends[max(0, line - options.line_reach)..end_line] {
    for other in Int(@firsts[slot])..Int(@firsts[slot + 1]) {
      if not @tails.can_close(other) { continue }
      best = max(best, support_of(@all[own], @all[other], slots.all, dictionary, options))
    }
  }

  best
}

// Says how good a reason the shortest rhyme between the ends of two words is, or returns 0 if there
// isn't one. An end rhyme always wins, then the higher mean score, and then the nearer word. The
// mean is used so that a pronunciation gains nothing by having more syllables.
inline fn support_of(
  a: Way,
  b: Way,
  slots: [Slot],
  dictionary: Dictionary,
  options: Options,
) -> Int {
  if slots[a.slot].entry == slots[b.slot].entry { return 0 }

  entries = dictionary.entries
  is_end_rhyme = slots[a.slot].ends_line & slots[b.slot].ends_line
  (size_a, size_b) =
    (entries.syllable_count(a.pronunciation), entries.syllable_count(b.pronunciation))
  var total = 0
  for count in 1..=min(size_a, size_b) {
    x = entries.syllable(a.pronunciation, size_a - count)
    y = entries.syllable(b.pronunciation, size_b - count)
    score = dictionary.scorer.score(x, y)
    if score < options.min_pair_score { return 0 }

    total += score
    if has_opening_stress(x, y, is_end_rhyme & (count == 1)) & (total >= options.min_total_score) {
      return (Int(is_end_rhyme) << 48) + ((total / count) << 32) - (Int(a.slot) - b.slot).abs()
    }
  }

  0
}

// A repeated line is sung as it was the first time.
fn copy_to_repeats(edit lyric: Lyric) {
  for line in lyric.lines {
    original = lyric.lines[line.repeat_of else continue].words
    for offset in 0..original.end - original.start {
      choice = lyric.words.all[original.start + offset].pronunciation
      lyric.words.all[line.words.start + offset].pronunciation = choice
    }
  }
}
