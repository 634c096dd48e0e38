test "items with the same hash are told apart" {
  items = [7, 8, 7, 9, 8]
  var originals = Originals.new(items.size)
  found = List.filled_by(
    items.size,
    at => originals.find_or_add(at, 0, other => items[other] == items[at]),
  )
  expect found.map(item => item else -1) == [-1, -1, 0, -1, 1]
}
