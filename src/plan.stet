// The buying plan for a range of needs, which both the table and the chart show.
import ./curve { Needs, Stretch }
import ./orders { Order }
import ./overbuying { overbuying_pays }
import ./quotes { Money, Quantity, Quote }
import ./search

// Needs that are all best met by one supplier at one unit price and one fee. Overbuying pays for
// all of them or for none. `most_saved` is the most that it saves on any of them.
pub data Row { needs: Needs, supplier: Size, most_saved: Money }

pub fn Row.is_overbuying(self) -> Bool { @most_saved > 0 }

// `unfilled` is the end of the range, if no supplier has the stock for it.
pub data Plan { range: Needs, stretches: List<Stretch>, rows: List<Row>, unfilled: Needs? }

pub fn Plan.new(quotes: [Quote], range: Needs) -> Plan {
  claim never panics
  claim terminates
  claim result.range == range and curve.is_traced(quotes, range, result.stretches)

  // The rows cover the range once, up to any needs that are unfilled. So do the stretches.
  claim divides(result.rows, range.first, result.filled_end())
  claim curve.end_of(range, result.stretches) == result.filled_end()
  claim if result.unfilled is some(unfilled) {
    range.first <= unfilled.first and unfilled.last == range.last
  }

  // A need is unfilled exactly when no supplier has an order that covers it.
  claim every need: Quantity {
    if range.first <= need <= range.last {
      (need < result.filled_end()) == can_be_filled(quotes, need)
    }
  }

  claim every row in result.rows { is_right(quotes, row) }

  // A buyer who does what a row says is never short of parts, refused or overcharged.
  claim every row in result.rows, need: Quantity {
    if row.needs.first <= need <= row.needs.last { is_best_to_follow(quotes, row, need) }
  } by {
    right_row_is_best_to_follow(quotes, row, need)
  }

  // A row never mixes orders that pay a fee with orders that don't.
  claim every row in result.rows, need: Quantity {
    if row.needs.first <= need <= row.needs.last {
      orders.best_order(quotes[row.supplier], need)?.shipping
        == orders.best_order(quotes[row.supplier], row.needs.first)?.shipping
    }
  }

  // The chart names one order for a whole shaded range, and draws its cost as level.
  claim every row in result.rows, need: Quantity {
    if row.is_overbuying() and row.needs.first <= need <= row.needs.last {
      orders.best_order(quotes[row.supplier], need)
        == orders.best_order(quotes[row.supplier], row.needs.first)
    }
  } by {
    shaded_row_has_one_order(quotes, row, need)
  }

  // The table agrees with the line: a row is inside a stretch of its own supplier's.
  claim every row in result.rows {
    any stretch in result.stretches { is_inside(row, stretch) }
  }

  stretches = curve.stretches(quotes, range)
  var rows = List<Row>()
  for i, stretch in stretches {
    invariant divides(rows, range.first, curve.end_of(range, stretches[..i]))

    // `rows_of` proves these for each stretch, and joining the lists keeps them true.
    invariant every row in rows { is_right(quotes, row) }
    invariant every row in rows {
      any other in stretches { is_inside(row, other) }
    }

    rows.append(rows_of(quotes, stretch))
  }

  first = if stretches.last() is some(stretch) { stretch.needs.last + 1 } else { range.first }
  unfilled: Needs? = if first <= range.last { Needs { first, last: range.last } } else { none }
  Plan { range, stretches, rows, unfilled }
}

// Returns the order to place, for a need that the plan gives to this supplier.
pub fn suggested_order(quote: Quote, need: Quantity) -> Order {
  claim orders.is_sound(result, quote, need) and orders.best_order(quote, need) == result

  orders.best_order(quote, need) else panic("the plan only names a supplier that has the stock")
}

fn rows_of(quotes: [Quote], stretch: Stretch) -> List<Row> {
  proved require curve.wins(quotes, stretch.supplier, stretch.needs.first, stretch.needs.last)
  claim divides(result, stretch.needs.first, stretch.needs.last + 1)
  claim every row in result { is_inside(row, stretch) and is_right(quotes, row) }

  quote = quotes[stretch.supplier]
  var rows = List<Row>(), first: Int = stretch.needs.first
  while first <= stretch.needs.last {
    invariant divides(rows, stretch.needs.first, first) and first <= stretch.needs.last + 1
    invariant every row in rows { is_inside(row, stretch) and is_right(quotes, row) }

    // A larger need never goes back to an earlier rate, so this finds where the rate ends.
    rate = suggested_order(quote, first).rate()
    rate_end = search.furthest(
      first,
      stretch.needs.last,
      need => orders.best_order(quote, need)?.rate() == rate,
    )
    last = overbuying.last_alike(quotes, Needs { first, last: rate_end })
    prove every need: Quantity {
      if first <= need <= last { orders.best_order(quote, need)?.rate() == rate }
    } by {
      orders.rate_never_goes_back(quote, first, need)
      orders.rate_never_goes_back(quote, need, rate_end)
    }

    // The saving only grows up to `last`, since no supplier's rate changes before then.
    most_saved = overbuying.saving(quotes, last)
    var row = Row { needs: Needs { first, last }, supplier: stretch.supplier, most_saved }

    // A rival's change of rate can end the search without changing anything for the buyer.
    if rows.last() is some(previous)
        and previous.is_overbuying() == row.is_overbuying()
        and suggested_order(quote, previous.needs.last).rate() == rate {
      row.needs = Needs { first: previous.needs.first, last }
      row.most_saved = max(most_saved, previous.most_saved)
      _ = rows.pop()
    }

    rows.push(row)
    first = last + 1
  }

  rows
}

// The rows cover the needs from `first` up to `end`, each of them once.
spec fn divides(rows: [Row], first: Int, end: Int) -> Bool {
  if rows.size == 0 { return first == end }
  rows[0].needs.first == first
    and rows[rows.size - 1].needs.last + 1 == end
    and every i in 1..rows.size { rows[i].needs.first == rows[i - 1].needs.last + 1 }
}

// The first need that's unfilled, or else the one after the range.
spec fn Plan.filled_end(self) -> Int {
  if @unfilled is some(unfilled) { unfilled.first } else { @range.last + 1 }
}

spec fn can_be_filled(quotes: [Quote], need: Quantity) -> Bool {
  any quote in quotes { orders.best_order(quote, need) is not none }
}

spec fn is_inside(row: Row, stretch: Stretch) -> Bool {
  row.supplier == stretch.supplier
    and stretch.needs.first <= row.needs.first
    and row.needs.last <= stretch.needs.last
}

// All that a row says is true for each of its needs.
spec fn is_right(quotes: [Quote], row: Row) -> Bool {
  curve.wins(quotes, row.supplier, row.needs.first, row.needs.last)
    and has_one_rate(quotes[row.supplier], row.needs)
    and is_marked_right(quotes, row)
    and has_largest_saving(quotes, row)
}

spec fn has_one_rate(quote: Quote, needs: Needs) -> Bool {
  every need: Quantity {
    if needs.first <= need <= needs.last {
      orders.best_order(quote, need)?.rate() == orders.best_order(quote, needs.first)?.rate()
    }
  }
}

spec fn is_marked_right(quotes: [Quote], row: Row) -> Bool {
  every need: Quantity {
    if row.needs.first <= need <= row.needs.last {
      row.is_overbuying() == overbuying_pays(quotes, need)
    }
  }
}

spec fn has_largest_saving(quotes: [Quote], row: Row) -> Bool {
  (every need: Quantity {
    if row.needs.first <= need <= row.needs.last {
      overbuying.saving(quotes, need) <= row.most_saved
    }
  })
    and any need: Quantity {
      row.needs.first <= need <= row.needs.last
        and overbuying.saving(quotes, need) == row.most_saved
    }
}

// README.md tells a buyer to round the need up to a whole pack, and to order that or the row's
// smallest order, whichever is more. The table gives the price of that smallest order.
spec fn is_best_to_follow(quotes: [Quote], row: Row, need: Quantity) -> Bool {
  quote = quotes.get(row.supplier) else return false
  smallest = orders.best_order(quote, row.needs.first) else return false
  quantity = max(need.round_up(quote.pack), smallest.quantity)
  is_best_buy(quotes, need, quote, smallest.tier, quantity)
    and orders.best_order(quote, need) is some(suggested)
    and suggested.quantity == quantity
}

// The supplier accepts this order at this price, it covers the need, and no order that covers the
// need costs less from anyone. It's stated from the quotes alone, without the program's own search.
spec fn is_best_buy(quotes: [Quote], need: Int, quote: Quote, tier: Int, quantity: Int) -> Bool {
  quantity >= need
    and orders.sells(quote, tier, quantity)
    and every rival in quotes, rival_tier: Int, rival_quantity: Int {
      if rival_quantity >= need and orders.sells(rival, rival_tier, rival_quantity) {
        orders.invoice(quote, tier, quantity) <= orders.invoice(rival, rival_tier, rival_quantity)
      }
    }
}

proof fn right_row_is_best_to_follow(quotes: [Quote], row: Row, need: Quantity) {
  require is_right(quotes, row), row.needs.first <= need <= row.needs.last
  claim is_best_to_follow(quotes, row, need)

  orders.grows_by_packs(quotes[row.supplier], row.needs.first, need)
}

proof fn shaded_row_has_one_order(quotes: [Quote], row: Row, need: Quantity) {
  require is_right(quotes, row), row.is_overbuying(), row.needs.first <= need <= row.needs.last
  claim orders.best_order(quotes[row.supplier], need)
    == orders.best_order(quotes[row.supplier], row.needs.first)

  overbuying.reaches_for_a_discount(quotes, row.supplier, need)
}
