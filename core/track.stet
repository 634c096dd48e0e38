// Lays out the syllables that are to be compared, in the order that they're sung.

import ./entries { Entries, Header, Pronunciation, syllable_count, weak_flag }
import ./kinds { kind_of }
import ./slots { Slots }
import ./syllables { Syllable, silence, stress_bits }
import ./tails { Kinds, Tails }
import ./ways { Ways, sung_header }

// The track starts with this much silence, so that the four beats before any word can be read.
internal const lead_in = 4

// It ends with enough for two blocks to be read from any beat.
internal const lead_out = 128

// The owner of a weak word's beats, which can neither start a chain nor end one.
internal const no_owner = u32.max_value()

// A beat is a syllable as it's sung, so a weak word's has lost its stress. A line break or a word
// with no syllables is a beat of silence, which matches nothing, and so brings any chain to an end.
internal type Track {
  internal readonly beats: List<Syllable>,
  // Each beat's slot. It means nothing for a beat of silence.
  internal readonly owners: List<u32>,
  // Each slot's last syllable, or its silence if it has none.
  internal readonly last_beats: List<u32>,
  // Each slot's last two beats.
  internal readonly tails: Tails,
} where owners.size == beats.size
  claim @tails.last.size() == @last_beats.size
  claim every slot, last in @last_beats {
    lead_in <= last < @beats.size
      and @tails.before.kind_at(slot) == kind_of(@beats[last - 1])
      and @tails.last.kind_at(slot)
        == kind_of(if @owners[last] == no_owner { silence } else { @beats[last] })
  }

// A word's beats are the syllables of its pronunciation, and end at `last`. One that has none is a
// beat of silence.
spec fn is_sung(
  beats: [Syllable],
  owners: [u32],
  last: Int,
  slot: Int,
  way: Int,
  header: Header,
  entries: Entries,
) -> Bool {
  (count, is_weak) = (syllable_count(header), (header & weak_flag) != 0)
  lead_in <= last + 1 - max(count, 1)
    and last < min(beats.size, owners.size)
    and (count > 0 or beats[last] == silence)
    and every beat in last + 1 - count..last + 1 {
      listed = entries.unit(way + count + beat - last)
      beats[beat] == (if is_weak { listed & ~stress_bits } else { listed })
        and owners[beat] == (if is_weak { Int(no_owner) } else { slot })
    }
}

// The slot is sung in its way, after the one before it.
spec fn is_placed(
  slot: Int,
  beats: [Syllable],
  owners: [u32],
  last_beats: [u32],
  ways: Ways,
  entries: Entries,
) -> Bool {
  if not (0 <= slot < min(last_beats.size, min(ways.headers.size, ways.pronunciations.size))) {
    return false
  }

  (last, header) = (last_beats[slot], ways.headers[slot])
  is_sung(beats, owners, last, slot, ways.pronunciations[slot], header, entries)
    and (slot == 0 or last_beats[slot - 1] <= last - max(1, syllable_count(header)))
}

// The beat is one of this slot's syllables.
spec fn is_beat_of(beat: Int, slot: Int, last_beats: [u32], headers: [Header]) -> Bool {
  0 <= slot < min(last_beats.size, headers.size)
    and last_beats[slot] - syllable_count(headers[slot]) < beat <= last_beats[slot]
}

// The track has each slot's syllables, and nothing else but silence.
internal spec fn Track.lays_out(self, ways: Ways, entries: Entries) -> Bool {
  @last_beats.size == ways.headers.size
    and (every slot in 0..@last_beats.size {
      is_placed(slot, @beats, @owners, @last_beats, ways, entries)
    })
    and every at, beat in @beats {
      beat == silence
        or any slot in 0..@last_beats.size { is_beat_of(at, slot, @last_beats, ways.headers) }
    }
}

// The beat is after the slot before this one, and no later than this one's last.
internal spec fn Track.is_in_slot(self, beat: Int, slot: Int) -> Bool {
  0 <= slot < @last_beats.size
    and (slot == 0 or @last_beats[slot - 1] < beat)
    and beat <= @last_beats[slot]
}

// A slot's beats are the syllables of this pronunciation.
internal spec fn Track.sings(self, slot: Int, way: Int, ends_line: Bool, entries: Entries) -> Bool {
  0 <= slot < @last_beats.size
    and is_sung(
      @beats,
      @owners,
      @last_beats[slot],
      slot,
      way,
      sung_header(entries.unit(way), ends_line),
      entries,
    )
}

internal simd fn Track.new(slots: Slots, take ways: Ways, entries: Entries) -> Track {
  require slots.words.size < no_owner
  proved require ways.are_looked_up(slots.ends_line, entries)
    and slots.ends_line.size == slots.words.size
  claim result.lays_out(old ways, entries)

  count = slots.words.size
  (headers, ends_line) = (ways.headers[..count], slots.ends_line[..count])
  steps = List.filled_by(
    count,
    slot => syllable_count(headers[slot])
      + u32((syllable_count(headers[slot]) == 0) | ends_line[slot]),
  )
  size = lead_in + steps.sum(step => Int(step))

  // Four beats are written for each word, and the next word overwrites the silence that it doesn't
  // need.
  var beats = List.filled(size + lead_out, silence), owners = List.filled(size + lead_out, u32(0))
  var last_beats = List.filled(count, u32(0)), at = u32(lead_in)
  for slot, way in ways.pronunciations[..count] {
    invariant every done in 0..slot {
      last_beats[done] < at and is_placed(done, beats, owners, last_beats, ways, entries)
    }

    invariant every beat in 0..at {
      beat >= beats.size
        or beats[beat] == silence
        or any done in 0..slot { is_beat_of(beat, done, last_beats, headers) }
    }

    own = syllable_count(headers[slot])
    add_word(edit beats, edit owners, at, u32(slot), way, headers[slot], entries)
    last_beats[slot] = at + max(own, 1) - 1
    at += steps[slot]
  }

  before = Kinds.new(last_beats.map(beat => beats[Int(beat) - 1]))
  Track { beats, owners, last_beats, tails: Tails { last: ways.tails.last, before } }
}

// Writes a word's beats from `at` on, where there's only silence so far.
inline fn add_word(
  edit beats: [Syllable],
  edit owners: [u32],
  at: u32,
  slot: u32,
  way: Pronunciation,
  header: Header,
  entries: Entries,
) {
  proved require at >= lead_in and every beat in at..beats.size { beats[beat] == silence }
  claim is_sung(beats, owners, at + max(syllable_count(header), 1) - 1, slot, way, header, entries)
  claim every beat in 0..at {
    beats[beat] == (old beats)[beat] and owners[beat] == (old owners)[beat]
  }

  claim every beat in at + syllable_count(header)..beats.size { beats[beat] == silence }

  own = syllable_count(header)
  weak_bits = u32(0) -% ((header & weak_flag) / weak_flag)
  prove weak_bits == if (header & weak_flag) != 0 { no_owner } else { 0 }
  kept_bits = ~(stress_bits & weak_bits)
  first = entries.first_syllables(way)
  var sung = [silence; 4]
  for k in 0..4 {
    sung[k] = if i32(k) < i32(own) { first[k] & kept_bits } else { silence }
  }

  beats[at..Int(at) + 4].copy_from(sung)
  owners[at..Int(at) + 4].copy_from([slot | weak_bits; 4])
  if own > 4 {
    add_long_word(edit beats[at..at + own], edit owners[at..at + own], way, kept_bits, entries)
  }
}

fn add_long_word(
  edit beats: [Syllable],
  edit owners: [u32],
  way: Pronunciation,
  kept_bits: u32,
  entries: Entries,
) {
  claim every at, beat in beats { beat == (entries.unit(way + 1 + at) & kept_bits) }
  claim every owner in owners { owner == (old owners)[0] }

  for at, edit beat in beats { beat = entries.syllable(way, at) & kept_bits }
  owners.fill(owners[0])
}
