// A map from numbers that aren't 0, for the inner loop of reading a list.

// It's kept so empty that a search seldom needs a second look.
internal type NumberMap { cells: List<Cell>, shift: Int where 0 <= it < 64, count: Size = 0 }

data Cell { key: u64 = 0, value: u32 = 0 }

internal fn NumberMap.new() -> NumberMap {
  NumberMap { cells: List.filled(256, Cell {}), shift: 56 }
}

internal inline fn NumberMap.get(self, key: u64) -> u32? {
  var at = @home_of(key)
  loop {
    cell = @cells[at]
    if cell.key == 0 { return none }
    if cell.key == key { return cell.value }
    at = (at + 1) & (@cells.size - 1)
  }
}

internal fn NumberMap.add(edit self, key: u64, value: u32) {
  if 8 * @count >= @cells.size {
    cells = replace(edit @cells, List.filled(2 * @cells.size, Cell {}))
    @shift -= 1
    for cell in cells {
      if cell.key != 0 { @place(cell) }
    }
  }

  @place(Cell { key, value })
  @count += 1
}

fn NumberMap.place(edit self, cell: Cell) {
  var at = @home_of(cell.key)
  while @cells[at].key != 0 { at = (at + 1) & (@cells.size - 1) }
  @cells[at] = cell
}

fn NumberMap.home_of(self, key: u64) -> Int { Int((key *% 0x9e37_79b9_7f4a_7c15) >> @shift) }
