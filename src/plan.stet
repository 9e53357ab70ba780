// The buying plan for a range of needs, which both the table and the chart show.
import ./curve { Needs, Stretch }
import ./orders { Order }
import ./overbuying { overbuying_pays }
import ./quotes { Money, Quantity, Quote }
import ./search

// Needs that are all best met by one supplier at one unit price. Overbuying pays for all of them or
// for none. `most_saved` is the most that it saves on any of them.
pub data Row { needs: Needs, supplier: Size, most_saved: Money }

pub fn Row.is_overbuying(self) -> Bool { @most_saved > 0 }

// `unfilled` is the end of the range, if no supplier has the stock for it.
pub data Plan { range: Needs, stretches: List<Stretch>, rows: List<Row>, unfilled: Needs? }

pub fn Plan.new(quotes: [Quote], range: Needs) -> Plan {
  stretches = curve.stretches(quotes, range)
  rows = stretches.flat_map(stretch => rows_of(quotes, stretch))
  first = if stretches.last() is some(stretch) { stretch.needs.last + 1 } else { range.first }
  unfilled: Needs? = if first <= range.last { Needs { first, last: range.last } } else { none }
  Plan { range, stretches, rows, unfilled }
}

// Returns the order to place, for a need that the plan gives to this supplier.
pub fn suggested_order(quote: Quote, need: Quantity) -> Order {
  claim orders.is_sound(result, quote, need) and orders.best_order(quote, need) == result

  orders.best_order(quote, need) else panic("the plan only names a supplier that has the stock")
}

fn rows_of(quotes: [Quote], stretch: Stretch) -> List<Row> {
  // The rows divide up the stretch, and each is right about overbuying for all of its needs.
  claim divides(result, stretch.needs.first, stretch.needs.last + 1)
  claim every row in result {
    row.supplier == stretch.supplier and is_marked_right(quotes, row)
  }

  quote = quotes[stretch.supplier]
  var rows = List<Row>(), first: Int = stretch.needs.first
  while first <= stretch.needs.last {
    invariant divides(rows, stretch.needs.first, first) and first <= stretch.needs.last + 1
    invariant every row in rows {
      row.supplier == stretch.supplier and is_marked_right(quotes, row)
    }

    // A larger need never gets an earlier tier, so this finds where the tier ends.
    tier = suggested_order(quote, first).tier
    tier_end = search.furthest(
      first,
      stretch.needs.last,
      need => orders.best_order(quote, need)?.tier == tier,
    )
    last = overbuying.last_alike(quotes, Needs { first, last: tier_end })

    // The saving only grows up to `last`, since no supplier reaches a price break before then.
    most_saved = overbuying.saving(quotes, last)
    var row = Row { needs: Needs { first, last }, supplier: stretch.supplier, most_saved }

    // A rival's price break can end the search without changing anything for the buyer.
    if rows.last() is some(previous)
        and previous.is_overbuying() == row.is_overbuying()
        and suggested_order(quote, previous.needs.last).tier == tier {
      row.needs = Needs { first: previous.needs.first, last }
      row.most_saved = max(most_saved, previous.most_saved)
      _ = rows.pop()
    }

    rows.push(row)
    first = last + 1
  }

  rows
}

// The rows cover the needs from `first` up to `end`, each of them once.
spec fn divides(rows: [Row], first: Int, end: Int) -> Bool {
  if rows.size == 0 { return first == end }
  rows[0].needs.first == first
    and rows[rows.size - 1].needs.last + 1 == end
    and every i in 1..rows.size { rows[i].needs.first == rows[i - 1].needs.last + 1 }
}

spec fn is_marked_right(quotes: [Quote], row: Row) -> Bool {
  every need: Quantity {
    if row.needs.first <= need <= row.needs.last {
      row.is_overbuying() == overbuying_pays(quotes, need)
    }
  }
}
