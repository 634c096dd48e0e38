// Chooses one pronunciation for each occurrence of a word, before any rhyme is looked for.
//
// Words are settled from first to last. Each takes the pronunciation that rhymes best with a word
// within reach, which is heard as it was settled if it's earlier, and in any of its ways if it's
// later. With no rhyme to go by, it takes the first in the list.

import masks
import ./dictionary { Dictionary }
import ./entries { Entries, Header, Pronunciation, more_flag, syllable_count }
import ./lyric { Lyric }
import ./rules { Options, has_opening_stress }
import ./slots { Slots }
import ./tails { Minimums, Tail, bits_below, block_size }
import ./ways { Ways }

// The pronunciations that aren't their word's first, in order. `slots` says whose each one is.
type Others { slots: List<u32>, ways: Ways }

// One pronunciation of one slot's word.
data Way { slot: Size, pronunciation: Pronunciation, size: Size }

// `ways` has each slot's choice if it's settled, and otherwise its first way.
type Chooser {
  slots: read Slots,
  dictionary: read Dictionary,
  options: Options,
  minimums: Minimums,
  ways: Ways,
  others: Others,
}

// Returns each slot's pronunciation, and notes it on the lyric's word.
internal simd fn choose_pronunciations(
  slots: Slots,
  edit lyric: Lyric,
  dictionary: Dictionary,
  options: Options,
) -> Ways {
  claim lyric.is_cut_like(old lyric)

  ways = Ways.new(copy slots.entries, slots.ends_line, dictionary.entries)
  others = Others.new(slots, ways.headers, dictionary.entries)
  minimums = Minimums.new(options, options.min_pair_score)
  var chooser = Chooser { slots, dictionary, options, minimums, ways, others }, first: Size = 0
  while first < chooser.others.slots.size {
    slot = chooser.others.slots[first]
    var next = first + 1
    while chooser.others.slots.get(next) == slot { next += 1 }

    choice = chooser.best_way(slot, first, next)
    if choice > 0 {
      chooser.ways.set(slot, chooser.others.ways, first + choice - 1)
      lyric.words.all[slots.words[slot]].pronunciation = choice
    }

    first = next
  }

  copy_to_repeats(edit lyric)
  take chooser.ways
}

// Chooses between a slot's first way, which is 0, and the others from `first` up to `next`.
inline fn Chooser.best_way(self, slot: Size, first: Size, next: Size) -> Size {
  // The first way only has to be weighed if another has any reason to be chosen, so it goes last.
  var choice: Size = 0, best = 1, number = next - first
  while number > 0 or (number == 0 and choice > 0) {
    ways = if number == 0 { @ways } else { @others.ways }
    index = if number == 0 { slot } else { first + number - 1 }
    support = @best_support(way_in(ways, index, slot), ways.tails.tail(index), next)
    if support >= best { (choice, best) = (number, support) }
    number -= 1
  }

  choice
}

inline fn Others.new(slots: Slots, headers: [Header], entries: Entries) -> Others {
  var undecided = List.filled(headers.size, u32(0)), count: Size = 0
  for slot, header in headers {
    undecided[count] = u32(slot)
    count += header & more_flag
  }

  var owners = List<u32>(), pronunciations = List<Pronunciation>()
  owners.reserve(count + 8)
  pronunciations.reserve(count + 8)
  for slot in undecided[..count] {
    var way = slots.entries[slot]
    while entries.next(way) is some(next) {
      owners.push(slot)
      pronunciations.push(next)
      way = next
    }
  }

  Others {
    ways: Ways.new(pronunciations, owners.map(slot => slots.ends_line[slot]), entries),
    slots: owners,
  }
}

inline fn way_in(ways: Ways, index: Size, slot: Size) -> Way {
  Way { slot, pronunciation: ways.pronunciations[index], size: syllable_count(ways.headers[index]) }
}

// Returns the first and last slots that may be near enough to rhyme with this one.
inline fn partners_of(at: Size, slots: Slots, options: Options) -> (Size, Size) {
  (first, last) =
    (max(0, at - options.word_reach), min(slots.words.size - 1, at + options.word_reach))
  if not slots.ends_line[at] { return (first, last) }

  ends = slots.line_ends[..]
  line = ends.partition_point(end => end < at)
  (
    min(first, ends[max(0, line - options.line_reach)]),
    max(last, ends[min(ends.size - 1, line + options.line_reach)]),
  )
}

// Returns the best reason to choose a way, or 0 if there's none. The others from `next_other` on
// are those of later words.
inline fn Chooser.best_support(self, own: Way, tail: Tail, next_other: Size) -> Int {
  (first, last) = partners_of(own.slot, @slots, @options)
  ends_line = @slots.ends_line[own.slot]
  var best = 0, start = first
  while start <= last {
    hopes = @ways.tails.hopes(tail, start, ends_line, @minimums, @dictionary.scorer)
    itself = u64(u64.wrap(own.slot - start) < 64) << ((own.slot - start) & 63)
    var found = (hopes.alone | hopes.longer) & bits_below(last + 1 - start) & ~itself
    while found != 0 {
      slot = start + masks.first_set_bit(found)
      best = max(best, @support_of(own, way_in(@ways, slot, slot)))
      found = masks.clear_first_set_bit(found)
    }

    start += block_size
  }

  start = next_other
  while @others.slots.get(start) is some(nearest) and nearest <= last {
    hopes = @others.ways.tails.hopes(tail, start, ends_line, @minimums, @dictionary.scorer)
    var found = hopes.alone | hopes.longer
    while found != 0 {
      other = start + masks.first_set_bit(found)
      if @others.slots[other] > last { break }
      best = max(best, @support_of(own, way_in(@others.ways, other, @others.slots[other])))
      found = masks.clear_first_set_bit(found)
    }

    start += block_size
  }

  best
}

// Says how good a reason the shortest rhyme between the ends of two words is, or returns 0 if there
// isn't one. An end rhyme always wins, then the higher mean score, and then the nearer word. The
// mean is used so that a pronunciation gains nothing by having more syllables.
fn Chooser.support_of(self, a: Way, b: Way) -> Int {
  distance = (a.slot - b.slot).abs()
  is_end_rhyme = @slots.ends_line[a.slot] & @slots.ends_line[b.slot]
  if @slots.entries[a.slot] == @slots.entries[b.slot] { return 0 }

  // Any line end among the partners is within one reach or the other.
  if distance > @options.word_reach and not is_end_rhyme { return 0 }

  var total = 0
  for count in 1..=min(a.size, b.size) {
    x = @dictionary.entries.syllable(a.pronunciation, a.size - count)
    y = @dictionary.entries.syllable(b.pronunciation, b.size - count)
    score = @dictionary.scorer.score(x, y)
    if score < @options.min_pair_score { return 0 }

    total += score
    if has_opening_stress(x, y, is_end_rhyme & (count == 1)) & (total >= @options.min_total_score) {
      return (Int(is_end_rhyme) << 48) + ((total / count) << 32) - distance
    }
  }

  0
}

// A repeated line is sung as it was the first time.
fn copy_to_repeats(edit lyric: Lyric) {
  claim lyric.is_cut_like(old lyric)

  for line in lyric.lines {
    original = lyric.lines[line.repeat_of else continue].words
    for offset in 0..original.end - original.start {
      choice = lyric.words.all[original.start + offset].pronunciation
      lyric.words.all[line.words.start + offset].pronunciation = choice
    }
  }
}
