// The least value in a window that slides along a list.

// For each position, returns where the least value is, among it and the `reach` before it. The time
// doesn't depend on `reach`.
pub fn least_positions(values: [i128], reach: Size) -> List<Size> {
  var found = List<Size>()

  // From `head` on, these are the positions in the window that no later one has matched. So their
  // values rise, and the first is the least.
  var contenders = List<Size>(), head: Size = 0
  for at, value in values {
    while contenders.size > head and values[contenders[contenders.size - 1]] >= value {
      _ = contenders.pop()
    }

    contenders.push(at)
    if contenders[head] < at - reach { head += 1 }
    found.push(contenders[head])
  }

  found
}
