// Finds the first of several items that are the same, such as a line and its repeats.

// A cell is free if it's 0. Otherwise it has an item's number plus one, below half of its hash.
internal type Originals { cells: List<u64> }

// Says whether an item could be returned as another's original.
internal spec fn Originals.has(self, item: Int) -> Bool {
  any cell in @cells { cell != 0 and u32.wrap(cell) == item + 1 }
}

internal fn Originals.new(items: Size) -> Originals {
  claim every item: Int { not result.has(item) }

  Originals { cells: List.filled(2 << u64(items).bit_width(), u64(0)) }
}

// Returns the earlier item that `is_same` accepts. If there's none, it remembers this one.
internal inline fn Originals.find_or_add(
  edit self,
  item: Size,
  hash: u64,
  is_same: fn(Size) -> Bool,
) -> Size? {
  claim if result is some(found) { (old self).has(found) and is_same(found) }
  claim every other: Int {
    if @has(other) { (old self).has(other) or (other == item and result is none) }
  }

  mark = hash >> 32
  var at = Int(mark) & (@cells.size - 1)
  while @cells[at] != 0 {
    other = Int(u32.wrap(@cells[at])) - 1
    if @cells[at] >> 32 == mark and is_same(other) { return other }
    at = (at + 1) & (@cells.size - 1)
  }

  @cells[at] = (mark << 32) | u64(u32(item + 1))
  none
}

internal inline fn mixed(hash: u64, number: u32) -> u64 {
  (hash.rotate_left(26) ^ u64(number)) *% 0x9e37_79b9_7f4a_7c15
}

internal inline fn hash_of(numbers: [u32]) -> u64 {
  var hash: u64 = 1
  for number in numbers { hash = mixed(hash, number) }
  hash
}
