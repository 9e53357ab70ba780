// Finds where buying extra to reach a discount costs less than buying just enough from anyone.
import ./curve { Needs }
import ./orders { best_order, just_enough }
import ./quotes { Money, Quantity, Quote }
import ./search

// Some supplier's best order costs less than every supplier's smallest one.
pub spec fn overbuying_pays(quotes: [Quote], need: Quantity) -> Bool {
  any quote in quotes {
    best_order(quote, need) is some(order) and beats_just_enough(quotes, need, order.cost)
  }
}

spec fn beats_just_enough(quotes: [Quote], need: Quantity, cost: Money) -> Bool {
  every quote in quotes {
    if just_enough(quote, need) is some(order) { cost < order.cost }
  }
}

// Returns the lowest cost for a buyer who never orders more than a supplier insists on.
pub fn cost_without_extra(quotes: [Quote], need: Quantity) -> Money? {
  claim every quote in quotes {
    if just_enough(quote, need) is some(order) { result is some(cost) and cost <= order.cost }
  }

  claim if result is some(cost) {
    any quote in quotes { just_enough(quote, need)?.cost == cost }
  }

  quotes.filter_map(quote => just_enough(quote, need)?.cost).min()
}

// Returns how much buying extra saves, which is 0 where it doesn't pay.
pub fn saving(quotes: [Quote], need: Quantity) -> Money {
  claim result >= 0 and (result > 0) == overbuying_pays(quotes, need)
  claim if orders.best_cost(quotes, need) is some(best) {
    cost_without_extra(quotes, need) is some(plain) and result.units == plain.units - best.units
  }

  best = orders.best_cost(quotes, need) else return 0
  plain = cost_without_extra(quotes, need) else panic("whoever has a best order has a smallest one")
  plain - best
}

// Where overbuying pays, the suggested order really does buy extra, to reach a later price break or
// to ship free.
pub proof fn reaches_for_a_discount(quotes: [Quote], supplier: Size, need: Quantity) {
  require orders.is_cheapest(quotes, supplier, need), overbuying_pays(quotes, need)
  claim best_order(quotes[supplier], need) is some(order)
    and (need < quotes[supplier].breaks[order.tier].quantity
      or order.shipping.units < orders.shipping_cents(quotes[supplier], order.tier, need))
}

// Returns a need up to which overbuying keeps paying, or keeps not paying.
pub fn last_alike(quotes: [Quote], range: Needs) -> Quantity {
  claim range.first <= result <= range.last
  claim every need: Quantity {
    if range.first <= need <= result {
      overbuying_pays(quotes, need) == overbuying_pays(quotes, range.first)
    }
  }

  // The saving is largest at that need.
  claim every need: Quantity {
    if range.first <= need <= result { saving(quotes, need) <= saving(quotes, result) }
  }

  pays = saving(quotes, range.first) > 0
  last = search.furthest(range.first, range.last, end => {
    same_rates(quotes, range.first, end) and (saving(quotes, end) > 0) == pays
  })

  prove every need: Quantity {
    if range.first <= need <= last {
      overbuying_pays(quotes, need) == overbuying_pays(quotes, range.first)
        and saving(quotes, need) <= saving(quotes, last)
    }
  } by {
    if range.first < last {
      same_rates_between(quotes, range.first, need, last)
      keeps_paying(quotes, range.first, need)

      // If it paid in the middle, it would still pay at the end.
      keeps_paying(quotes, need, last)
    }
  }

  last
}

// Whether buying just enough gets the same price and fee from each supplier at both needs.
fn same_rates(quotes: [Quote], first: Quantity, last: Quantity) -> Bool {
  quotes.all(quote => just_enough(quote, first)?.rate() == just_enough(quote, last)?.rate())
}

proof fn same_rates_between(quotes: [Quote], first: Quantity, need: Quantity, last: Quantity) {
  require first <= need <= last, same_rates(quotes, first, last)
  claim same_rates(quotes, first, need) and same_rates(quotes, need, last)
}

// Between discounts, the discounted order's cost stands still while just enough costs more and
// more. So once overbuying pays, it pays up to the next discount, and the saving never shrinks.
proof fn keeps_paying(quotes: [Quote], first: Quantity, last: Quantity) {
  require first <= last, same_rates(quotes, first, last)
  claim if overbuying_pays(quotes, first) { overbuying_pays(quotes, last) }
  claim saving(quotes, first) <= saving(quotes, last)

  prove every quote in quotes {
    if just_enough(quote, last) is some(larger) {
      just_enough(quote, first) is some(smaller) and smaller.cost <= larger.cost
    }
  }

  // The discounted order is past the next change of rate, so it covers the later need too.
  prove every quote in quotes {
    if best_order(quote, first) is some(order) and beats_just_enough(quotes, first, order.cost) {
      best_order(quote, last) is some(later) and later.cost <= order.cost
    }
  }
}
