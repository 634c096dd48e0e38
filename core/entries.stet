// Keeps a list's words and their syllables in one block of bytes, with a hash table to find them.
//
// A word's record is its key, and then each pronunciation as a header and its syllables, which are
// all 4 bytes each. The key has from 1 to 4 bytes of padding before it, which text never contains.

import masks
import ./spelling { is_plain }
import ./syllables { Syllable }

// Where a pronunciation's header is, in units of 4 bytes.
internal type Pronunciation = u32

// A word is known by its first pronunciation.
internal type Entry = Pronunciation

// The padding also says whether the key is a plain word.
const plain_padding: u8 = 0xff
const other_padding: u8 = 0xfe

// There are this many zeros at each end of the records, and free cells at the end of the table, so
// that a search can read a fixed amount.
const record_margin = 20
const cell_margin = 8

// How many tokens are looked at while one waits for memory.
const lag = 32

// A header is the number of syllables, above these two flags.
internal type Header = u32
internal const more_flag: Header = 1
internal const weak_flag: Header = 2

// It's 0 if there's no vowel, as in "hmm".
internal fn syllable_count(header: Header) -> u32 { header >> 2 }

// `cells` is searched from a key's home onward. A cell is 0 if it's free, and otherwise has an
// entry in `entry_bits`, with some of its key's hash in the others.
internal type Entries { records: List<u8>, cells: List<u32>, home_count: u32, entry_bits: u32 }
  // Entry 0 stands for an unknown word, so it has no syllables and no other pronunciation.
  claim @records.size >= 4 and every at in 0..4 { @records[at] == 0 }

// Returns the header or syllable at any position, for claims.
internal spec fn Entries.unit(self, at: Int) -> u32 {
  if 0 <= 4 * at <= @records.size - 4 { @records.load_le32(4 * at) } else { 0 }
}

// Returns where a word's nth pronunciation is, counting from 0.
internal spec fn Entries.nth_way(self, entry: Entry, n: Int) -> Int {
  decreases n

  if n <= 0 { entry } else { @way_after(@nth_way(entry, n - 1)) }
}

internal spec fn Entries.way_after(self, at: Int) -> Int { at + 1 + syllable_count(@unit(at)) }

internal spec fn Entries.has_way(self, entry: Entry, n: Int) -> Bool {
  n >= 0 and every before in 0..n { (@unit(@nth_way(entry, before)) & more_flag) != 0 }
}

// These bits are left out of a hash, so that a word in capitals needn't be changed first.
const case_bits: u64 = 0x2020_2020_2020_2020

inline fn hash_of(key: [u8]) -> u64 {
  var hash = hash_of_short(chunk_at(key, 0), chunk_at(key, min(8, key.size)))
  for at in 16..key.size by 8 {
    hash = hash_of_short(hash.rotate_left(29), chunk_at(key, at))
  }

  hash
}

inline fn chunk_at(key: [u8], at: Size) -> u64 { key[at..].load_le64_padded() & ~case_bits }

// Hashes a key of up to 16 bytes, which is padded with zeros. The high bits are the best.
fn hash_of_short(low: u64, high: u64) -> u64 {
  sum = low +% high *% 0xd6e8_feb8_6659_fd93
  (sum ^ (sum >> 32)) *% 0x9e37_79b9_7f4a_7c15
}

// A closing full stop is never part of a word, so "a.m" also finds "a.m.". That takes a full stop
// inside the word, or else "a" would find "a.".
internal fn Entries.find(self, key: [u8]) -> Entry? {
  if @find_exactly(key) is some(entry) { return entry }

  has_inner_stop = key.size > 2 and key[1..key.size - 1].has('.')
  if has_inner_stop { @find_exactly(concat([key, "."])) } else { none }
}

inline fn Entries.find_exactly(self, key: [u8]) -> Entry? {
  cell = @cells[@position_of(key, hash_of(key))]
  if cell == 0 { none } else { cell & @entry_bits }
}

// Every entry is below this.
internal fn Entries.limit(self) -> Entry { u32(@records.size / 4) }

// The same for claims, which need an answer for any size.
internal spec fn Entries.id_limit(self) -> Int { @records.size / 4 }

// Looks up many tokens at once, in stages that each fetch what the next will need. It only finds
// plain words of up to 16 bytes, and not quite all of those. The rest get 0.
internal simd fn Entries.find_plain_words(self, text: [u8], edges: [Size], edit found: [Entry]) {
  require edges.size == 2 * found.size

  // The last few tokens haven't 16 bytes to load.
  var count = found.size
  while count > 0 and edges[2 * count - 2] + 16 > text.size { count -= 1 }

  // A token is hashed, gets its likely entry `lag` turns later, and is compared after as many
  // again.
  var hashes = [u64(0); 2 * lag]
  for turn in 0..count + 2 * lag {
    if turn < count {
      hashes[turn % (2 * lag)] = @start_search(text, edges[2 * turn], edges[2 * turn + 1])
    }

    if lag <= turn < count + lag {
      found[turn - lag] = @likely_entry(hashes[(turn - lag) % (2 * lag)])
    }

    if turn >= 2 * lag {
      token = turn - 2 * lag
      is_found = @has_plain_key(found[token], text, edges[2 * token], edges[2 * token + 1])
      found[token] *= u32(is_found)
    }
  }
}

inline fn Entries.start_search(self, text: [u8], start: Size, end: Size) -> u64 {
  (low, high) = hashed_bits[min(u64.wrap(end - start), 16)]
  bytes = text[start..start + 16]
  hash = hash_of_short(bytes.load_le64(0) & low, bytes.load_le64(8) & high)
  @cells.prefetch(@home_of(hash))
  @cells.prefetch(@home_of(hash) + cell_margin - 1)
  hash
}

// Returns the first entry near the hash's home that has its mark. If none has, it could be any.
inline fn Entries.likely_entry(self, hash: u64) -> Entry {
  cells = @cells[@home_of(hash)..@home_of(hash) + cell_margin]
  mark = @mark_of(hash)
  var marked: u8 = 0
  for k in 0..cell_margin {
    marked |= if (cells[k] ^ mark) <= @entry_bits { u8(1) << k } else { 0 }
  }

  entry = cells[(marked | 0x80).trailing_zeros()] & @entry_bits
  @records.prefetch(4 * Int(entry) - 12)
  @records.prefetch(4 * Int(entry) + 19)
  entry
}

// Setting one bit puts a token in lower case, since a plain word's other characters have it
// already.
inline fn Entries.has_plain_key(self, entry: Entry, text: [u8], start: Size, end: Size) -> Bool {
  at = max(0, 4 * Int(entry) - (end - start) - 1)
  (record, bytes) = (@records[at..at + 17], text[start..start + 16])
  same = masks.bitmask_x16(k => record[k + 1] == (bytes[k] | 0x20))
  ((~same).trailing_zeros() >= end - start) & (record[0] == plain_padding)
}

// Masks for the first n of 16 bytes.
const hashed_bits = List.filled_by(
  17,
  n => (low_bytes(min(n, 8)) & ~case_bits, low_bytes(max(n - 8, 0)) & ~case_bits),
)

fn low_bytes(count: Int) -> u64 {
  if count == 8 { u64.max_value() } else { (u64(1) << (8 * count)) - 1 }
}

// Returns the key's cell, or the free one where it would go.
inline fn Entries.position_of(self, key: [u8], hash: u64) -> Size {
  var at = @home_of(hash)
  while @cells[at] != 0 {
    marked = @cells[at] ^ @mark_of(hash)
    if marked <= @entry_bits and @has_key(marked, key) { break }
    at += 1
  }

  at
}

fn Entries.home_of(self, hash: u64) -> Size { Int(((hash >> 32) * u64(@home_count)) >> 32) }

fn Entries.mark_of(self, hash: u64) -> u32 { u32.wrap(hash >> 8) & ~@entry_bits }

fn Entries.has_key(self, entry: Entry, key: [u8]) -> Bool {
  start = 4 * Int(entry) - key.size
  start > 0 and @records[start - 1] >= other_padding and @records[start..start + key.size] == key
}

internal fn Entries.header(self, at: Pronunciation) -> Header {
  claim result == @unit(at) and (at != 0 or result == 0)

  @records.load_le32(4 * Int(at))
}

internal fn Entries.syllable(self, at: Pronunciation, index: Int) -> Syllable {
  claim result == @unit(at + 1 + index)

  @records.load_le32(4 * (Int(at) + 1 + index))
}

// Returns four syllables, of which those past the pronunciation's last mean nothing.
internal inline fn Entries.first_syllables(self, at: Pronunciation) -> [Syllable; 4] {
  claim every k in 0..4 { result[k] == @unit(at + 1 + k) }

  bytes = @records[4 * Int(at) + 4..4 * Int(at) + 20]
  var four = [u32(0); 4]
  for k in 0..4 { four[k] = bytes.load_le32(4 * k) }
  four
}

// Returns the last two syllables, in order. Any that the pronunciation doesn't have mean nothing.
internal inline fn Entries.last_syllables(
  self,
  at: Pronunciation,
  header: Header,
) -> (Syllable, Syllable) {
  claim if syllable_count(header) > 0 { result.1 == @unit(at + syllable_count(header)) }
  claim if syllable_count(header) > 1 { result.0 == @unit(at + syllable_count(header) - 1) }

  both = @records.load_le64(4 * max(0, Int(at) + syllable_count(header) - 1))
  (u32.wrap(both), u32(both >> 32))
}

// Returns the same word's next pronunciation.
internal fn Entries.next(self, at: Pronunciation) -> Pronunciation? {
  header = @header(at)
  if (header & more_flag) == 0 { none } else { at + 1 + syllable_count(header) }
}

// Returns a word's nth pronunciation, counting from 0, if it has that many.
internal fn Entries.nth(self, entry: Entry, n: Int) -> Pronunciation? {
  claim (result is not none) == @has_way(entry, n)
  claim if result is some(found) { found == @nth_way(entry, n) }

  if n < 0 { return none }

  var way = entry
  for done in 0..n {
    invariant way == @nth_way(entry, done) and @has_way(entry, done)

    way = try @next(way)
  }

  way
}

internal fn Entries.pronunciations(self, entry: Entry) -> List<Pronunciation> {
  var all: List<Pronunciation> = [entry]
  while @next(all[all.size - 1]) is some(next) { all.push(next) }
  all
}

internal fn Entries.syllables(self, at: Pronunciation) -> List<Syllable> {
  List.filled_by(syllable_count(@header(at)), index => @syllable(at, index))
}

// Only the last record can grow. So a pronunciation that isn't listed right after its word's others
// waits in `late`, and the whole word is written again at the end.
internal type Builder {
  entries: Entries,
  last_entry: Entry = 0,
  last_pronunciation: Pronunciation = 0,
  late: Map<List<u8>, List<List<Syllable>>> = Map(),
}

// Makes room for what a list with this many lines and bytes could hold.
internal fn Builder.new(lines: Size, bytes: Size) -> Builder {
  home_count = min(lines + lines / 2 + 1, u32.max_value())
  var records = List<u8>()
  records.reserve(bytes + 64)
  records.grow_by(record_margin, 0)

  // A byte of the list makes less than a unit of a record, and a record is written at most twice.
  entry_width = min(32, u64(2 * bytes + 64).bit_width())
  Builder {
    entries: Entries {
      records,
      cells: List.filled(home_count + cell_margin, u32(0)),
      home_count: u32(home_count),
      entry_bits: u32((1 << entry_width) - 1),
    },
  }
}

internal fn Builder.add(edit self, key: [u8], syllables: [Syllable]) {
  hash = hash_of(key)
  at = @entries.position_of(key, hash)
  entry = @entries.cells[at] & @entries.entry_bits
  if entry == 0 {
    @start_record(at, hash, key, syllables)
  } else if entry == @last_entry {
    @add_to_last_record(syllables)
  } else {
    @late.get_or_insert(key, []).push(syllables)
  }
}

internal fn Builder.finish(take self, weak_words: Set<Text>) -> Entries {
  var builder = take self
  for key, later in replace(edit builder.late, Map()) {
    hash = hash_of(key)
    at = builder.entries.position_of(key, hash)
    entry = builder.entries.cells[at] & builder.entries.entry_bits
    all = builder.entries.pronunciations(entry).map(way => builder.entries.syllables(way)) + later
    builder.start_record(at, hash, key, all[0])
    for syllables in all[1..] { builder.add_to_last_record(syllables) }
  }

  for key in weak_words {
    entry = builder.entries.find(key) else continue
    for way in builder.entries.pronunciations(entry) { builder.set_flag(way, weak_flag) }
  }

  builder.entries.records.grow_by(record_margin, 0)
  take builder.entries
}

inline fn Builder.start_record(edit self, at: Size, hash: u64, key: [u8], syllables: [Syllable]) {
  edit records = @entries.records
  size = records.size
  records.put_le32(0x0101_0101 * u32(if is_plain(key) { plain_padding } else { other_padding }))
  records.truncate(size + 4 - key.size % 4)
  records.extend(key)
  @add_pronunciation(syllables)
  @last_entry = @last_pronunciation
  @entries.cells[at] = @entries.mark_of(hash) | @last_entry

  // Every search has to end at a free cell.
  @entries.cells.grow_to(at + cell_margin, 0)
}

fn Builder.add_to_last_record(edit self, syllables: [Syllable]) {
  @set_flag(@last_pronunciation, more_flag)
  @add_pronunciation(syllables)
}

inline fn Builder.add_pronunciation(edit self, syllables: [Syllable]) {
  @last_pronunciation = u32(@entries.records.size / 4)
  @entries.records.put_le32(u32(syllables.size << 2))
  @entries.records.put_le32s(syllables, syllable => syllable)
}

fn Builder.set_flag(edit self, at: Pronunciation, flag: u32) {
  require at != 0

  @entries.records.store_le32(4 * Int(at), @entries.header(at) | flag)
}
