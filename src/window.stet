// The least value in a window that slides along a list.

// For each position, returns where the least value is, among it and the `reach` before it. The time
// doesn't depend on `reach`.
pub fn least_positions(values: [i128], reach: Int) -> List<Size> {
  require reach >= 0
  claim result.size == values.size
  claim every last, least in result { is_least(values, last - reach, last, least) }

  var found = List<Size>()

  // From `head` on, these are the positions in the window that no later one has matched. So their
  // values rise, and the first is the least.
  var contenders = List<Size>(), head: Size = 0
  for at, value in values {
    invariant if at == 0 {
      contenders.size == 0 and head == 0
    } else {
      head < contenders.size and contenders[contenders.size - 1] == at - 1
    }

    invariant are_contenders(values, contenders, head, at - 1 - reach, at - 1)

    while contenders.size > head and values[contenders[contenders.size - 1]] >= value {
      invariant are_contenders(values, contenders, head, at - 1 - reach, at - 1)
      invariant every passed in after(contenders, head, contenders.size, at - 1 - reach)..at {
        value <= values[passed]
      }

      _ = contenders.pop()
    }

    contenders.push(at)
    if contenders[head] < at - reach { head += 1 }
    found.push(contenders[head])
  }

  found
}

pub spec fn is_least(values: [i128], first: Int, last: Int, least: Int) -> Bool {
  max(first, 0) <= least <= last < values.size
    and every other in max(first, 0)..last + 1 { values[least] <= values[other] }
}

// The first position of the window that's after the contenders before number `i`.
spec fn after(contenders: [Size], head: Int, i: Int, first: Int) -> Int {
  if 0 <= head < i <= contenders.size { contenders[i - 1] + 1 } else { max(first, 0) }
}

// Each contender is the least from the one before it to the end of the window.
spec fn are_contenders(
  values: [i128],
  contenders: [Size],
  head: Size,
  first: Int,
  last: Int,
) -> Bool {
  every i in head..contenders.size {
    max(first, 0) <= contenders[i]
      and is_least(values, after(contenders, head, i, first), last, contenders[i])
  }
}
