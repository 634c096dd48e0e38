// Lays out the syllables that are to be compared, in the order that they're sung.

import ./entries { Entries }
import ./slots { Slot }
import ./syllables { Syllable, or_silence, silence, stress_bits }
import ./tails { Tails }

// The track starts with this much silence, so that the three beats before any word can be read.
internal const lead_in = 3

// A beat is a syllable as it's sung, so a weak word's has lost its stress. A line break or a word
// with no syllables is a beat of silence, which matches nothing, and so brings any chain to an end.
internal data Track {
  beats: List<Syllable>,
  // Each beat's slot.
  owners: List<u32>,
  // Each slot's last syllable, or its silence if it has none.
  last_beats: List<u32>,
  // Each slot's last two beats. A word that's sung weakly can't end a rhyme.
  tails: Tails,
}

internal simd fn Track.new(slots: [Slot], entries: Entries) -> Track {
  var size = lead_in
  for slot in slots {
    count = entries.syllable_count(slot.way)
    size += count + Int((count == 0) | slot.ends_line)
  }

  // Four beats are written for each word, and the next word overwrites those that it didn't have.
  var beats = List.filled(size + 4, silence), owners = List.filled(size + 4, u32(0))
  var last_beats = List.filled(slots.size, u32(0)), last = List.filled(slots.size, silence)
  var at: Size = lead_in
  for index, slot in slots {
    count = entries.syllable_count(slot.way)
    is_weak = entries.is_weak(slot.way) & (not slot.ends_line)
    kept_bits = ~(stress_bits * u32(is_weak))
    first_four = entries.first_syllables(slot.way)
    edit four_beats = beats[at..at + 4]
    edit four_owners = owners[at..at + 4]
    for k in 0..4 { four_beats[k] = first_four[k] & kept_bits }
    for k in 0..4 { four_owners[k] = u32(index) }
    for k in 4..count {
      beats[at + k] = entries.syllable(slot.way, k) & kept_bits
      owners[at + k] = u32(index)
    }

    beats[at + count] = silence
    last_beats[index] = u32(at + max(count, 1) - 1)
    last[index] = or_silence((count > 0) & (not is_weak), entries.syllable(slot.way, count - 1))
    at += count + Int((count == 0) | slot.ends_line)
  }

  beats.truncate(size)
  owners.truncate(size)
  tails = Tails.new(last, last_beats.map(beat => beats[beat - 1]))
  Track { beats, owners, last_beats, tails }
}
