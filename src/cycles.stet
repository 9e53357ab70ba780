// Two suppliers with one price compare the same way over and over, as their packs and the rounding
// come back into step. Rounding can make them tie for ever, which straight lines can't show.
import ./orders { best_order, price_units_per_cent }
import ./quotes { Quantity, Quote, UnitPrice }
import ./rivalry { is_no_dearer }

// Whether the needs from `first` to `last` only repeat a whole cycle that's between `since` and
// `first`. If so, a leader that was no dearer there stays no dearer.
pub fn only_repeats(
  leader: Quote,
  rival: Quote,
  since: Quantity,
  first: Quantity,
  last: Quantity,
) -> Bool {
  claim every need: Quantity {
    if result and first <= need <= last and leads(leader, rival, since, first) {
      is_no_dearer(leader, rival, need)
    }
  }

  order = best_order(leader, last) else return false
  price = leader.breaks[order.tier].price
  cycle = cycle_length(leader.pack, rival.pack, price) else return false
  if first - cycle < since { return false }

  start: Quantity = first - cycle
  if not is_steady(leader, price, start, last) or not is_steady(rival, price, start, last) {
    return false
  }

  prove every need: Quantity {
    if first <= need <= last and leads(leader, rival, since, first) {
      is_no_dearer(leader, rival, need)
    }
  } by {
    repeats_first_cycle(leader, rival, price, cycle, start, need, last)
  }

  true
}

// The leader is no dearer for any need from `first` up to, but not including, `end`.
spec fn leads(leader: Quote, rival: Quote, first: Int, end: Int) -> Bool {
  every need: Quantity {
    if first <= need < end { is_no_dearer(leader, rival, need) }
  }
}

// Returns the fewest parts that make whole packs of both sizes and cost whole cents. It's none if
// that's more than any need.
fn cycle_length(pack: Quantity, other_pack: Quantity, price: UnitPrice) -> Quantity? {
  claim if result is some(cycle) {
    is_whole(cycle, pack, price) and is_whole(cycle, other_pack, price)
  }

  for_whole_cents = price_units_per_cent / price.units.gcd(price_units_per_cent)
  common_multiple(try common_multiple(pack, other_pack), for_whole_cents)
}

spec fn is_whole(parts: Int, pack: Quantity, price: UnitPrice) -> Bool {
  parts % pack == 0 and parts * price.units % 10_000 == 0
}

fn common_multiple(a: Quantity, b: Quantity) -> Quantity? {
  claim if result is some(multiple) { multiple % a == 0 and multiple % b == 0 }

  Quantity.of(a / a.gcd(b) * b)
}

// Whether the best order for each of these needs is the next whole pack, at this price and one fee.
fn is_steady(quote: Quote, price: UnitPrice, first: Quantity, last: Quantity) -> Bool {
  rate = best_order(quote, last)?.rate() else return false
  quote.breaks[rate.tier].price == price
    and first >= max(quote.breaks[rate.tier].quantity, quote.minimum)
    and orders.shipping_on(quote, rate.tier, first) == rate.shipping
    and best_order(quote, first)?.rate() == rate
}

// What the parts come to, before shipping.
spec fn steady_cost(quote: Quote, price: UnitPrice, need: Int) -> Int {
  (need.round_up(quote.pack) * price.units + 5_000) / 10_000
}

proof fn has_steady_cost(
  quote: Quote,
  price: UnitPrice,
  first: Quantity,
  need: Quantity,
  last: Quantity,
) {
  require first <= need <= last, is_steady(quote, price, first, last)
  claim best_order(quote, need) is some(order)
    and best_order(quote, last) is some(largest)
    and order.cost.units == steady_cost(quote, price, need) + largest.shipping.units

  orders.rate_never_goes_back(quote, first, need)
  orders.rate_never_goes_back(quote, need, last)
}

// Whole packs that cost whole cents add the same amount to any need's cost.
proof fn adds_whole_cents(quote: Quote, price: UnitPrice, need: Quantity, parts: Int) {
  require 0 <= parts <= 1_000_000_000, is_whole(parts, quote.pack, price)
  claim steady_cost(quote, price, need + parts)
    == steady_cost(quote, price, need) + parts * price.units / 10_000

  prove (need + parts).round_up(quote.pack) == need.round_up(quote.pack) + parts
}

proof fn repeats_first_cycle(
  leader: Quote,
  rival: Quote,
  price: UnitPrice,
  cycle: Quantity,
  start: Quantity,
  need: Quantity,
  last: Quantity,
) {
  require start <= need <= last
  require is_steady(leader, price, start, last), is_steady(rival, price, start, last)
  require is_whole(cycle, leader.pack, price), is_whole(cycle, rival.pack, price)
  require leads(leader, rival, start, start + cycle)
  claim is_no_dearer(leader, rival, need)
  decreases need

  if need >= start + cycle {
    // It held a cycle ago, and both costs have risen by the same whole number of cents since.
    earlier: Quantity = need - cycle
    repeats_first_cycle(leader, rival, price, cycle, start, earlier, last)
    has_steady_cost(leader, price, start, earlier, last)
    has_steady_cost(rival, price, start, earlier, last)
    adds_whole_cents(leader, price, earlier, cycle)
    adds_whole_cents(rival, price, earlier, cycle)
  }
}
