// Traces the cheapest supplier across a range of needs.
import ./cycles
import ./orders { best_order, is_cheapest }
import ./quotes { Quantity, Quote }
import ./rivalry { surely_no_dearer }
import ./search

// The needs from `first` to `last`, including both.
pub data Needs { first: Quantity, last: Quantity } where first <= last

// One supplier is cheapest throughout. Each stretch but the first begins with a crossover.
pub data Stretch { needs: Needs, supplier: Size }

// Returns the stretches in order. They stop early if every supplier's stock runs out.
pub fn stretches(quotes: [Quote], range: Needs) -> List<Stretch> {
  // The stretches cover the range with no gaps, as far as anyone can supply it.
  claim is_traced(quotes, range, result)
  claim every quote in quotes, need: Quantity {
    if end_of(range, result) <= need <= range.last { best_order(quote, need) is none }
  }

  var found = List<Stretch>(), first: Int = range.first
  while first <= range.last {
    invariant is_traced(quotes, range, found) and first == end_of(range, found)
    invariant if found.last() is some(previous) and first <= range.last {
      not is_cheapest(quotes, previous.supplier, first)
    }

    supplier = orders.cheapest_supplier(quotes, first) else break
    last = last_win(quotes, supplier, Needs { first, last: range.last })
    found.push(Stretch { needs: Needs { first, last }, supplier })
    first = last + 1
  }

  found
}

// The first need after the stretches.
pub spec fn end_of(range: Needs, found: [Stretch]) -> Int {
  if found.last() is some(stretch) { stretch.needs.last + 1 } else { range.first }
}

pub spec fn is_traced(quotes: [Quote], range: Needs, found: [Stretch]) -> Bool {
  (found.size == 0 or found[0].needs.first == range.first)
    and (every stretch in found {
      stretch.needs.last <= range.last
        and orders.is_first_cheapest(quotes, stretch.supplier, stretch.needs.first)
        and wins(quotes, stretch.supplier, stretch.needs.first, stretch.needs.last)
    })
    and every i in 1..found.size {
      found[i].needs.first == found[i - 1].needs.last + 1
        and not is_cheapest(quotes, found[i - 1].supplier, found[i].needs.first)
    }
}

pub spec fn wins(quotes: [Quote], supplier: Int, first: Int, last: Int) -> Bool {
  every need: Quantity {
    if first <= need <= last { is_cheapest(quotes, supplier, need) }
  }
}

// Returns the last need up to which the supplier stays cheapest.
fn last_win(quotes: [Quote], supplier: Size, range: Needs) -> Quantity {
  proved require is_cheapest(quotes, supplier, range.first)
  claim range.first <= result <= range.last and wins(quotes, supplier, range.first, result)
  claim result == range.last or not is_cheapest(quotes, supplier, result + 1)

  var last = range.first
  while last < range.last and surely_wins(quotes, supplier, range.first, last + 1, last + 1) {
    next: Quantity = last + 1
    last = search.furthest(next, range.last, end => {
      surely_wins(quotes, supplier, range.first, next, end)
    })
  }

  last
}

// A quick test that a supplier that has been cheapest from `since` stays so from `first` to `last`.
// It's exact for a single need, and otherwise may answer false when it can't tell.
fn surely_wins(
  quotes: [Quote],
  supplier: Size,
  since: Quantity,
  first: Quantity,
  last: Quantity,
) -> Bool {
  require supplier < quotes.size
  spec has_won = wins(quotes, supplier, since, first - 1)
  claim if has_won and result { wins(quotes, supplier, first, last) }
  claim if has_won and first == last { result == is_cheapest(quotes, supplier, first) }

  if best_order(quotes[supplier], last) is none { return false }
  for position, rival in quotes {
    if position != supplier
        and not surely_no_dearer(quotes[supplier], rival, first, last)
        and not cycles.only_repeats(quotes[supplier], rival, since, first, last) {
      return false
    }
  }

  true
}
