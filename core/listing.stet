// Reads the lines of a pronunciation list.

import masks
import ./number_map { NumberMap }
import ./problems { Problem }
import ./sounds { Phone, Sounds }
import ./syllables { Inventory, Syllable, ending_of, nucleus_bits, nucleus_with }

// Enough lines to tell which endings are common.
const sample_size = 2048

// A usual line is shorter than this, so one mask shows where all its fields are.
const window = 64

// A usual syllable's code has this flag, then a byte for its vowel and stress, and below that a
// byte for each of up to 5 consonants.
const vowel_flag: u32 = 0x100

// `symbols` maps a field such as "AE1" or "T" to its part of a code, and `endings` maps a code
// without its vowel and stress to a syllable without them.
internal type Reader {
  internal inventory: Inventory,
  symbols: NumberMap,
  endings: NumberMap = NumberMap.new(),
  codes: [u64; window] = [0; window],
  // Those of the last line that was read.
  internal readonly syllables: List<Syllable> = [],
}

// A line has no word if it's blank or a comment. `next` is where the line after it starts.
internal data ListLine { word: Str?, next: Size }

// Numbers the endings by how common they are in a sample of the list. That only affects speed.
internal fn Reader.new(list: Str, sounds: Sounds) -> Reader {
  inventory = Inventory.new(sounds, [])
  symbols = symbols_of(sounds, inventory)
  var sampler = Reader { inventory, symbols }, weights = List<Int>(), start: Size = 0
  while start < list.size {
    // A mistake is reported when its line's turn comes.
    _ = sampler.read(list, start, sounds) catch _ { break }

    // Short words are sung far more often than long ones.
    weight = 1 + (256 >> min(8, 2 * sampler.syllables.size))
    for syllable in sampler.syllables {
      weights.grow_to(ending_of(syllable) + 1, 0)
      weights[ending_of(syllable)] += weight
    }

    skip_to = min(list.size, start + list.size / sample_size)
    start = skip_to + list.bytes[skip_to..].find_or_end('\n') + 1
  }

  var best_first = List.filled_by(weights.size, number => number)
  best_first.retain(number => weights[number] > 0)
  best_first.sort_by_int(number => -weights[number])
  commonest = best_first.map(number => copy sampler.inventory.ending(number))
  Reader { inventory: Inventory.new(sounds, commonest), symbols }
}

fn symbols_of(sounds: Sounds, inventory: Inventory) -> NumberMap {
  var symbols = NumberMap.new()
  for name in sounds.names() {
    for field in [name, "{name}0", "{name}1", "{name}2"] {
      sound = parse_phone(sounds, field) catch _ { continue }
      if field.size > 7 or field.has(0) { continue }

      code = field.bytes.load_le64_padded()
      if sound.stress is some(stress) {
        vowel = inventory.vowels.find(sound.phone) else continue
        symbols.add(code, vowel_flag | nucleus_with(vowel, stress))
      } else if sound.phone + 1 < vowel_flag {
        symbols.add(code, sound.phone + 1)
      }
    }
  }

  symbols
}

// Reads the line that begins at `start`.
internal simd fn Reader.read(edit self, list: Str, start: Size, sounds: Sounds) -> ListLine
    fails Problem {
  from list

  @syllables.clear()
  if @read_usual(list, start) is some(line) { return line }

  end = start + list.bytes[start..].find_or_end('\n')
  ListLine { word: @read_any(list[start..end], sounds), next: end + 1 }
}

// Returns none unless the line is short, and is just a word and some of `symbols`.
inline fn Reader.read_usual(edit self, list: Str, start: Size) -> ListLine? {
  from list

  if start + window + 8 > list.size { return none }

  bytes = list.bytes[start..start + window + 8]
  breaks = masks.bitmask_x64(k => bytes[k] == '\n')
  spaces = masks.bitmask_x64(k => (bytes[k] == ' ') | (bytes[k] == '\t') | (bytes[k] == '\r'))
  controls = masks.bitmask_x64(k => bytes[k] < ' ')
  in_fields = (breaks -% 1) & ~breaks & ~spaces
  if breaks == 0 or (in_fields & controls) != 0 or (in_fields & 1) == 0 { return none }
  if bytes[0] is ';' | '#' { return none }

  var starts = in_fields & ~(in_fields <<% 1), ends = ~in_fields & (in_fields <<% 1)
  word = list[start..start + masks.first_set_bit(ends)]
  starts = masks.clear_first_set_bit(starts)
  if starts == 0 { return none }

  // Vowels come too irregularly for a branch. `codes[0]` gets the consonants before the first.
  var code: u64 = 0, count = 0, all_bits: u64 = 0
  while starts != 0 {
    ends = masks.clear_first_set_bit(ends)
    at = masks.first_set_bit(starts)
    size = masks.first_set_bit(ends) - at
    if size > 7 { return none }

    symbol = try @symbols.get(bytes.load_le64(at) & ((u64(1) << (8 * size)) - 1))
    is_vowel = symbol / vowel_flag
    count += is_vowel
    code = ((code <<% 8) & (u64(is_vowel) -% 1)) | u64(symbol)
    all_bits |= code
    @codes[count] = code
    starts = masks.clear_first_set_bit(starts)
  }

  if (all_bits >> 56) != 0 { return none }

  for at in 1..=count { @syllables.push(@syllable_of(@codes[at])) }
  ListLine { word: without_number(word), next: start + masks.first_set_bit(breaks) + 1 }
}

inline fn Reader.syllable_of(edit self, code: u64) -> Syllable {
  shift = consonant_width(code)
  key = code & ~(u64(nucleus_bits) << shift)
  ending = @endings.get(key) else @add_ending(key, shift / 8)
  ending | (u32.wrap(code >> shift) & nucleus_bits)
}

// Returns how many of a code's bits are its consonants'. Each consonant has moved `vowel_flag`,
// which is the highest bit, up by a byte.
inline fn consonant_width(code: u64) -> Int {
  // The `|` and the `&` change nothing for a real code. They show the compiler that the answer is
  // from 0 to 7 whole bytes, so that shifting by it needs no guard.
  moved = u64(vowel_flag).leading_zeros() - (code | vowel_flag).leading_zeros()
  moved & (7 * 8)
}

fn Reader.add_ending(edit self, key: u64, size: Int) -> Syllable {
  consonants = key.be_bytes()[8 - size..].map(byte => Phone(byte - 1))
  ending = @inventory.pack(@inventory.vowels[0], 0, consonants)
  @endings.add(key, ending)
  ending
}

fn Reader.read_any(edit self, line: Str, sounds: Sounds) -> Str? fails Problem {
  from line

  var fields = line.words()
  word = try fields.next()

  // CMU's list has words that begin with ; or #, such as #HASH-MARK.
  if word.starts_with(";;;") or word == "#" { return none }

  var heard = List<ListedPhone>()
  while fields.next() is some(field) {
    if field.starts_with("#") { break }
    heard.push(parse_phone(sounds, field))
  }

  if heard.is_empty() { fail :too_few_sounds }

  for at, sound in heard {
    stress = sound.stress else continue
    after = heard[at + 1..]
    count = after.find_where(next => next.stress is not none) else after.size
    @syllables.push(@inventory.pack(sound.phone, stress, after[..count].map(next => next.phone)))
  }

  without_number(word)
}

// Turns "read(2)" into "read".
fn without_number(word: Str) -> Str {
  (stem, number) = (word.strip_suffix(")") else return word).cut_last('(')
  if number is some(digits) and digits.to_u64() is not none { stem } else { word }
}

// A vowel or a consonant, as a list gives it. A consonant has no stress.
data ListedPhone { phone: Phone, stress: Int? }

fn parse_phone(sounds: Sounds, field: Str) -> ListedPhone fails Problem {
  if sounds.find(field) is some(phone) {
    if sounds.is_vowel(phone) { fail :missing_stress(field) }
    return ListedPhone { phone, stress: none }
  }

  stress = field.bytes.last()?.to_digit(3) else fail :unknown_sound(field)
  name = field[..field.size - 1]
  phone = sounds.find(name) else fail :unknown_sound(name)
  if not sounds.is_vowel(phone) { fail :not_a_vowel(name) }
  ListedPhone { phone, stress }
}
