test "finds the point where a condition stops holding" (a: Quantity, b: Quantity, c: Quantity) {
  [first, point, limit] = [a, b, c].sorted() else panic("three were sorted")
  expect furthest(first, limit, quantity => quantity <= point) == point
  expect furthest(first, point, _ => true) == point
}
