// Lays out the syllables that are to be compared, in the order that they're sung.

import ./entries { Entries, Pronunciation, syllable_count, weak_flag }
import ./slots { Slots }
import ./syllables { Syllable, silence, stress_bits }
import ./tails { Classes, Tails }
import ./ways { Ways }

// The track starts with this much silence, so that the four beats before any word can be read.
internal const lead_in = 4

// It ends with enough for two blocks to be read from any beat.
internal const lead_out = 128

// The owner of a weak word's beats, which can neither start a chain nor end one.
internal const no_owner = u32.max_value()

// A beat is a syllable as it's sung, so a weak word's has lost its stress. A line break or a word
// with no syllables is a beat of silence, which matches nothing, and so brings any chain to an end.
internal data Track {
  beats: List<Syllable>,
  // Each beat's slot. It means nothing for a beat of silence.
  owners: List<u32>,
  // Each slot's last syllable, or its silence if it has none.
  last_beats: List<u32>,
  // Each slot's last two beats.
  tails: Tails,
} where owners.size == beats.size

internal simd fn Track.new(slots: Slots, take ways: Ways, entries: Entries) -> Track {
  require slots.words.size < no_owner

  count = slots.words.size
  (headers, ends_line) = (ways.headers[..count], slots.ends_line[..count])
  steps = List.filled_by(
    count,
    slot => syllable_count(headers[slot])
      + u32((syllable_count(headers[slot]) == 0) | ends_line[slot]),
  )
  size = lead_in + steps.sum(step => Int(step))

  // Four beats are written for each word, and the next word overwrites the silence that it doesn't
  // need.
  var beats = List.filled(size + lead_out, silence), owners = List.filled(size + lead_out, u32(0))
  var last_beats = List.filled(count, u32(0)), at = u32(lead_in)
  for slot, way in ways.pronunciations[..count] {
    own = syllable_count(headers[slot])
    weak_bits = u32(0) -% ((headers[slot] & weak_flag) / weak_flag)
    kept_bits = ~(stress_bits & weak_bits)
    owner = u32(slot) | weak_bits
    first = entries.first_syllables(way)
    var sung = [silence; 4]
    for k in 0..4 {
      sung[k] = if i32(k) < i32(own) { first[k] & kept_bits } else { silence }
    }

    beats[at..Int(at) + 4].copy_from(sung)
    owners[at..Int(at) + 4].copy_from([owner; 4])
    if own > 4 {
      add_long_word(edit beats[at..at + own], edit owners[at..at + own], way, kept_bits, entries)
    }

    last_beats[slot] = at + max(own, 1) - 1
    at += steps[slot]
  }

  before = Classes.new(last_beats.map(beat => beats[Int(beat) - 1]))
  Track { beats, owners, last_beats, tails: Tails { last: ways.tails.last, before } }
}

fn add_long_word(
  edit beats: [Syllable],
  edit owners: [u32],
  way: Pronunciation,
  kept_bits: u32,
  entries: Entries,
) {
  for at, edit beat in beats { beat = entries.syllable(way, at) & kept_bits }
  owners.fill(owners[0])
}
