// What the tests in this folder share.

import ./entries { Entries }
import ./lyric { Lyric }
import ./slots { Slots }
import ./sounds { Phone }
import ./syllables { Inventory, Syllable, ending_of }
import ./track { Track }
import ./ways { Ways }

// Lays out a text with every word in its first pronunciation.
pub fn laid_out(text: Str, entries: Entries) -> (Slots, Track) {
  slots = Slots.new(Lyric.parse(text, entries), entries)
  (slots, Track.new(slots, Ways.new(slots.entries, slots.ends_line, entries), entries))
}

pub fn consonants_of(syllable: Syllable, inventory: Inventory) -> List<Phone> {
  inventory.ending(ending_of(syllable)).consonants
}
