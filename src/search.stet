// Finds how far something holds, without trying every quantity on the way.
import ./quotes { Quantity }

// Takes `first` as given, and returns a later quantity that `holds` accepts, or else `first`. If
// `holds` is true up to some point and false after it, this is that point. It takes time in the
// logarithm of the distance covered.
pub fn furthest(first: Quantity, limit: Quantity, holds: pure fn(Quantity) -> Bool) -> Quantity {
  require first <= limit
  claim first <= result <= limit
  claim result == first or holds(result)

  var reached = first, step = 1
  while step <= limit - reached and holds(reached + step) {
    reached += step
    step *= 2
  }

  while step > 1 {
    step /= 2
    if step <= limit - reached and holds(reached + step) { reached += step }
  }

  reached
}
