// Chooses one pronunciation for each occurrence of a word, before any rhyme is looked for.
//
// Words are settled from first to last. Each takes the pronunciation that rhymes best with a word
// within reach, which is heard as it was settled if it's earlier, and in any of its ways if it's
// later. With no rhyme to go by, it takes the first in the list. A picked word is settled from the
// start.

import masks
import ./dictionary { Dictionary }
import ./entries { Entries, Header, Pronunciation, more_flag, syllable_count, weak_flag }
import ./kinds { kind_of }
import ./lyric { Lyric, is_heard, lines_are_apart, lines_are_sound }
import ./picks { Picked, are_listed }
import ./rules { Options, has_opening_stress }
import ./scores { perfect }
import ./slots { Slots }
import ./tails { Minimums, Tail, bits_below, block_size, may_rhyme_alone, may_rhyme_longer }
import ./ways { Ways, tail_of }

// The pronunciations that aren't their word's first, in order. `slots` says whose each one is. A
// picked word has none here.
type Others { slots: List<u32>, ways: Ways }

// One pronunciation of one slot's word.
data Way { slot: Size, pronunciation: Pronunciation, header: Header }

// `ways` has each slot's choice if it's settled, and otherwise its first way.
type Chooser {
  slots: read Slots,
  dictionary: read Dictionary,
  options: Options,
  minimums: Minimums,
  ways: Ways,
  others: Others,
}

spec fn Chooser.is_ready(self) -> Bool {
  @ways.have_tails(@dictionary.entries)
    and @others.ways.have_tails(@dictionary.entries)
    and @minimums == Minimums.new(@options, @options.min_pair_score)
}

// The slot has the pronunciation that its word reports, or no syllables if the word is unknown.
spec fn is_reported(slot: Int, ways: Ways, slots: Slots, lyric: Lyric, entries: Entries) -> Bool {
  0 <= slot < min(slots.words.size, min(slots.entries.size, ways.pronunciations.size))
    and slots.words[slot] < lyric.words.all.size
    and if slots.entries[slot] == 0 {
      ways.pronunciations[slot] == 0
    } else {
      lyric.words.all[slots.words[slot]].pronunciation is some(n)
        and ways.pronunciations[slot] == entries.nth_way(slots.entries[slot], n)
    }
}

// Returns each slot's pronunciation, and notes it on the lyric's word.
internal simd fn choose_pronunciations(
  slots: Slots,
  picked: Map<Size, Picked>,
  edit lyric: Lyric,
  dictionary: Dictionary,
  options: Options,
) -> Ways {
  proved require slots.are_for(lyric) and lines_are_sound(lyric.lines, lyric.words.all.size)
  proved require every slot, word in slots.words {
    slots.entries[slot] == 0 or lyric.words.all[word].pronunciation == 0
  }

  proved require are_listed(picked, slots, dictionary.entries)
  claim lyric.is_cut_like(old lyric) and result.are_looked_up(slots.ends_line, dictionary.entries)
  claim every slot in 0..slots.words.size {
    is_reported(slot, result, slots, lyric, dictionary.entries)
  }

  claim every slot, pick in picked {
    lyric.words.all[slots.words[slot]].pronunciation == pick.number
  }

  claim lyric.sings_repeats_alike()

  var pronunciations = copy slots.entries
  for slot, pick in picked {
    pronunciations[slot] = pick.way
    lyric.words.all[slots.words[slot]].pronunciation = pick.number
  }

  ways = Ways.new(pronunciations, slots.ends_line, dictionary.entries)
  others = Others.new(slots, ways.headers, picked, dictionary.entries)
  minimums = Minimums.new(options, options.min_pair_score)
  var chooser = Chooser { slots, dictionary, options, minimums, ways, others }, first: Size = 0
  while first < chooser.others.slots.size {
    invariant lyric.is_cut_like(old lyric)
      and chooser.ways.are_looked_up(slots.ends_line, dictionary.entries)
    invariant every slot in 0..slots.words.size {
      is_reported(slot, chooser.ways, slots, lyric, dictionary.entries)
    }

    invariant every slot, pick in picked {
      lyric.words.all[slots.words[slot]].pronunciation == pick.number
    }

    invariant first == 0 or chooser.others.slots.get(first) != chooser.others.slots[first - 1]

    slot = chooser.others.slots[first]
    var next = first + 1
    while chooser.others.slots.get(next) == slot {
      invariant next <= chooser.others.slots.size and every other in first..next {
        chooser.others.slots[other] == slot
          and chooser.others.ways.pronunciations[other]
            == dictionary.entries.nth_way(slots.entries[slot], other - first + 1)
      }

      next += 1
    }

    choice = chooser.best_way(slot, first, next)
    if choice > 0 {
      chooser.ways.set(slot, chooser.others.ways, first + choice - 1)
      lyric.words.all[slots.words[slot]].pronunciation = choice
    }

    first = next
  }

  copy_to_repeats(edit lyric)
  take chooser.ways
}

// Chooses between a slot's first way, which is 0, and the others from `first` up to `next`.
inline fn Chooser.best_way(self, slot: Size, first: Size, next: Size) -> Size {
  proved require @is_ready()
  claim result <= max(0, next - first)

  // The first way only has to be weighed if another has any reason to be chosen, so it goes last.
  var choice: Size = 0, best = 1, number = next - first
  while number > 0 or (number == 0 and choice > 0) {
    ways = if number == 0 { @ways } else { @others.ways }
    index = if number == 0 { slot } else { first + number - 1 }
    support = @best_support(way_in(ways, index, slot), ways.tails.tail(index), next)
    if support >= best { (choice, best) = (number, support) }
    number -= 1
  }

  choice
}

// Each is the pronunciation after the one before it, or after its word's first.
spec fn follow_on(owners: [u32], ways: [Pronunciation], slots: Slots, entries: Entries) -> Bool {
  owners.size == ways.size and every at, slot in owners {
    slot < slots.entries.size
      and slots.entries[slot] != 0
      and ways[at] == entries.way_after(
        if at > 0 and owners[at - 1] == slot { ways[at - 1] } else { slots.entries[slot] }
      )
  }
}

inline fn Others.new(
  slots: Slots,
  headers: [Header],
  picked: Map<Size, Picked>,
  entries: Entries,
) -> Others {
  claim follow_on(result.slots, result.ways.pronunciations, slots, entries)
  claim every slot in result.slots { not picked.has(slot) }
  claim result.ways.are_looked_up(
    result.slots.map(slot => slots.ends_line.get(slot) else false),
    entries,
  )

  var undecided = List.filled(headers.size, u32(0)), count: Size = 0
  for slot, header in headers {
    invariant count <= slot and every at in 0..count {
      undecided[at] < slot and (at == 0 or undecided[at - 1] < undecided[at])
    }

    undecided[count] = u32(slot)
    count += header & more_flag
  }

  var owners = List<u32>(), pronunciations = List<Pronunciation>()
  owners.reserve(count + 8)
  pronunciations.reserve(count + 8)
  for at, slot in undecided[..count] {
    invariant owners.last() is none or (at > 0 and owners[owners.size - 1] <= undecided[at - 1])

    if picked.has(slot) { continue }

    var way = slots.entries[slot]
    while entries.next(way) is some(next) {
      invariant follow_on(owners, pronunciations, slots, entries) and (owners.last() else 0) <= slot
      invariant way
        == if owners.last() == slot { pronunciations[owners.size - 1] } else { slots.entries[slot] }

      owners.push(slot)
      pronunciations.push(next)
      way = next
    }
  }

  Others {
    ways: Ways.new(pronunciations, owners.map(slot => slots.ends_line[slot]), entries),
    slots: owners,
  }
}

inline fn way_in(ways: Ways, index: Size, slot: Size) -> Way {
  Way { slot, pronunciation: ways.pronunciations[index], header: ways.headers[index] }
}

// Returns the first and last slots that may be near enough to rhyme with this one.
inline fn partners_of(at: Size, slots: Slots, options: Options) -> (Size, Size) {
  (first, last) =
    (max(0, at - options.word_reach), min(slots.words.size - 1, at + options.word_reach))
  if not slots.ends_line[at] { return (first, last) }

  ends = slots.line_ends[..]
  line = ends.partition_point(end => end < at)
  (
    min(first, ends[max(0, line - options.line_reach)]),
    max(last, ends[min(ends.size - 1, line + options.line_reach)]),
  )
}

// Returns the best reason to choose a way, or 0 if there's none. The others from `next_other` on
// are those of later words.
inline fn Chooser.best_support(self, own: Way, tail: Tail, next_other: Size) -> Int {
  proved require @is_ready() and tail == tail_of(own.pronunciation, own.header, @dictionary.entries)

  (first, last) = partners_of(own.slot, @slots, @options)
  var best = 0, start = first
  while start <= last {
    itself = u64(u64.wrap(own.slot - start) < block_size) << ((own.slot - start) & (block_size - 1))
    var found = @hopes_in(@ways, start, own, tail) & bits_below(last + 1 - start) & ~itself
    while found != 0 {
      slot = start + masks.first_set_bit(found)
      best = max(best, @support_of(own, way_in(@ways, slot, slot)))
      found = masks.clear_first_set_bit(found)
    }

    start += block_size
  }

  start = next_other
  while @others.slots.get(start) is some(nearest) and nearest <= last {
    var found = @hopes_in(@others.ways, start, own, tail)
    while found != 0 {
      other = start + masks.first_set_bit(found)
      if @others.slots[other] > last { break }
      best = max(best, @support_of(own, way_in(@others.ways, other, @others.slots[other])))
      found = masks.clear_first_set_bit(found)
    }

    start += block_size
  }

  best
}

// Compares a way with 64 of these from `start` on.
inline fn Chooser.hopes_in(self, ways: Ways, start: Size, own: Way, tail: Tail) -> u64 {
  proved require @is_ready() and ways.have_tails(@dictionary.entries)
  proved require tail == tail_of(own.pronunciation, own.header, @dictionary.entries)

  // None that could be a reason to choose it is missed, unless one of the two is sung weakly.
  claim every index in start..min(start + block_size, ways.headers.size) {
    every slot: Size {
      if @support_of(own, way_in(ways, index, slot)) returns support {
        support == 0
          or has_bit(result, index - start)
          or is_weak(own)
          or is_weak(way_in(ways, index, slot))
      }
    }
  }

  hopes = ways.tails.hopes(tail, start, @slots.ends_line[own.slot], @minimums, @dictionary.scorer)
  hopes.alone | hopes.longer
}

spec fn is_weak(way: Way) -> Bool { (way.header & weak_flag) != 0 }

// The vectors' test passes for these two, or one of them is sung weakly.
spec fn Chooser.has_hope(self, a: Way, b: Way) -> Bool {
  (entries, scorer) = (@dictionary.entries, @dictionary.scorer)
  (own, other) =
    (tail_of(a.pronunciation, a.header, entries), tail_of(b.pronunciation, b.header, entries))
  is_weak(a)
    or is_weak(b)
    or may_rhyme_alone(own, other, @slots.ends_line.get(a.slot) == true, @minimums, scorer)
    or may_rhyme_longer(own, other, @minimums, scorer)
}

// Says how good a reason the shortest rhyme between the ends of two words is, or returns 0 if there
// isn't one. It goes by the mean score, so that a pronunciation gains nothing by having more
// syllables.
fn Chooser.support_of(self, a: Way, b: Way) -> Int {
  claim if result != 0 and @is_ready() { @has_hope(a, b) }

  distance = (a.slot - b.slot).abs()
  is_end_rhyme = @slots.ends_line[a.slot] & @slots.ends_line[b.slot]
  if @slots.entries[a.slot] == @slots.entries[b.slot] { return 0 }

  // Any line end among the partners is within one reach or the other.
  if distance > @options.word_reach and not is_end_rhyme { return 0 }

  (a_size, b_size) = (Int(syllable_count(a.header)), Int(syllable_count(b.header)))
  var total = 0
  for count in 1..=min(a_size, b_size) {
    invariant count > 1 or total == 0
    invariant if count > 1 {
      @dictionary.scorer.kind_score(
        kind_of(@dictionary.entries.unit(a.pronunciation + a_size)),
        kind_of(@dictionary.entries.unit(b.pronunciation + b_size)),
      ) >= @options.min_pair_score
    }

    invariant if count > 2 and @is_ready() { @has_hope(a, b) }

    x = @dictionary.entries.syllable(a.pronunciation, a_size - count)
    y = @dictionary.entries.syllable(b.pronunciation, b_size - count)
    score = @dictionary.scorer.score(x, y)
    if score < @options.min_pair_score { return 0 }

    total += score
    if has_opening_stress(x, y, is_end_rhyme & (count == 1)) & (total >= @options.min_total_score) {
      return support_for(is_end_rhyme, total / count, distance)
    }
  }

  0
}

// Slots are numbered in 32 bits, so one point of a score is worth more than any distance. An end
// rhyme is worth more than any score.
const point_weight = 1 << 32
const end_rhyme_weight = (perfect + 1) * point_weight

// An end rhyme always wins, then the higher mean score, and then the nearer word. The three ranks
// are one number so that `max` finds the best without a branch. A rhyme's mean is at least 1, so
// this is above 0.
inline fn support_for(is_end_rhyme: Bool, mean_score: Int, distance: Int) -> Int {
  Int(is_end_rhyme) * end_rhyme_weight + mean_score * point_weight - distance
}

// A repeated line is sung as it was the first time.
fn copy_to_repeats(edit lyric: Lyric) {
  proved require lines_are_sound(lyric.lines, lyric.words.all.size)
  claim lyric.is_cut_like(old lyric) and lyric.sings_repeats_alike()
  claim every at, word in lyric.words.all {
    if is_heard(at, lyric.lines) { word == (old lyric).words.all[at] }
  }

  proof lines_are_apart(lyric.lines, lyric.words.all.size)
  for line in lyric.lines {
    original = lyric.lines[line.repeat_of else continue].words
    for offset in 0..original.end - original.start {
      choice = lyric.words.all[original.start + offset].pronunciation
      lyric.words.all[line.words.start + offset].pronunciation = choice
    }
  }
}
