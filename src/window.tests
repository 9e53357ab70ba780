type Small = Int where 0 <= it <= 6

expect least_positions([3, 1, 4, 5, 9, 2], 2) == [0, 1, 1, 1, 2, 5]

test "each window's least value is found" (values: List<Small>, reach: Small) {
  found = least_positions(values.map(value => i128(value)), reach)
  expect found.size == values.size
  for last, least in found {
    first = max(last - reach, 0)
    expect first <= least <= last and values[least] == values[first..last + 1].min()
  }
}
