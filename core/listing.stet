// Reads the lines of a pronunciation list.

import ./problems { Problem }
import ./sounds { Phone, Sounds }
import ./syllables { Ending, Inventory, Syllable, ending_of }

// Enough lines to tell which endings are common.
const sample_size = 2048

// `syllables` are those of the last line that was read.
internal type Reader {
  internal inventory: Inventory,
  internal readonly syllables: List<Syllable> = [],
}

// Numbers the endings by how common they are in a sample of the list. That only affects speed.
internal fn Reader.new(list: Str, sounds: Sounds) -> Reader {
  var sampler = Reader { inventory: Inventory.new(sounds, []) }, weights = Map<Size, Int>()
  var start: Size = 0
  while start < list.size {
    end = start + list.bytes[start..].find_or_end('\n')

    // A mistake is reported when its line's turn comes.
    _ = sampler.read(list[start..end], sounds) catch _ { none }

    // Short words are sung far more often than long ones.
    for syllable in sampler.syllables {
      weights.get_or_insert(ending_of(syllable), 0) += 1
        + (64 >> min(6, 2 * sampler.syllables.size - 2))
    }

    skip_to = min(list.size, max(end, start + list.size / sample_size))
    start = skip_to + list.bytes[skip_to..].find_or_end('\n') + 1
  }

  best_first = weights.entry_list().sorted_by(entry => -entry.value)
  Reader {
    inventory: Inventory.new(
      sounds,
      best_first.map(entry => copy sampler.inventory.ending(entry.key)),
    ),
  }
}

// Returns the line's word, or none if it's blank or a comment.
internal fn Reader.read(edit self, line: Str, sounds: Sounds) -> Str? fails Problem {
  from line

  @syllables.clear()
  var fields = line.words()
  word = try fields.next()

  // CMU's list has words that begin with ; or #, such as #HASH-MARK.
  if word.starts_with(";;;") or word == "#" { return none }

  var heard = List<Sound>()
  while fields.next() is some(field) {
    if field.starts_with("#") { break }
    heard.push(parse_sound(sounds, field))
  }

  if heard.is_empty() { fail :too_few_sounds }

  for at, sound in heard {
    stress = sound.stress else continue
    after = heard[at + 1..]
    count = after.find_where(next => next.stress is not none) else after.size
    @syllables.push(@inventory.pack(sound.phone, stress, after[..count].map(next => next.phone)))
  }

  without_number(word)
}

// Turns "read(2)" into "read".
fn without_number(word: Str) -> Str {
  (stem, number) = (word.strip_suffix(")") else return word).cut_last('(')
  if number is some(digits) and digits.to_u64() is not none { stem } else { word }
}

// A consonant has no stress.
data Sound { phone: Phone, stress: Int? }

fn parse_sound(sounds: Sounds, field: Str) -> Sound fails Problem {
  if sounds.find(field) is some(phone) {
    if sounds.is_vowel(phone) { fail :missing_stress(field) }
    return Sound { phone, stress: none }
  }

  stress = field.bytes.last()?.to_digit(3) else fail :unknown_sound(field)
  name = field[..field.size - 1]
  phone = sounds.find(name) else fail :unknown_sound(name)
  if not sounds.is_vowel(phone) { fail :not_a_vowel(name) }
  Sound { phone, stress }
}
