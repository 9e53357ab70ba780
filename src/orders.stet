// What one supplier charges, and the cheapest way to cover a need from it.
import ./quotes { Fee, Money, Quantity, Quote, UnitPrice, max_quantity }

// At a millionth each, it takes this many parts to come to the largest `free_shipping_from`.
const max_to_ship_free = 10_000_000_000_000

// Buying extra to ship free, or rounding up to a whole pack, can take an order past the largest
// need.
pub type OrderSize = Int where 1 <= it <= max_to_ship_free + max_quantity

// `tier` is the position of the price break that applies. `shipping` is the fee that's really
// charged, and `cost` includes it.
pub data Order { quantity: OrderSize, tier: Size, shipping: Fee, cost: Money }

pub fn Order.parts_cost(self) -> Money { @cost - @shipping }

// Among one supplier's orders at the same rate, more parts never cost less.
pub data Rate { tier: Size, shipping: Fee }

pub fn Order.rate(self) -> Rate { Rate { tier: @tier, shipping: @shipping } }

// A unit price counts in millionths.
pub const price_units_per_cent = 10_000

// The supplier accepts an order of `quantity` parts, and charges the price of break `tier` for it.
pub spec fn sells(quote: Quote, tier: Int, quantity: Int) -> Bool {
  0 <= tier < quote.breaks.size
    and quantity >= quote.breaks[tier].quantity
    and (tier + 1 == quote.breaks.size or quantity < quote.breaks[tier + 1].quantity)
    and quantity >= quote.minimum
    and quantity % quote.pack == 0
    and (quote.stock is not some(stock) or quantity <= stock)
}

// What the parts come to in cents, rounded once with half a cent going up.
pub spec fn line_cents(quote: Quote, tier: Int, quantity: Int) -> Int {
  price_break = quote.breaks.get(tier) else return 0
  (quantity * price_break.price.units + 5_000) / 10_000
}

pub spec fn ships_free(quote: Quote, tier: Int, quantity: Int) -> Bool {
  quote.free_shipping_from is some(amount) and line_cents(quote, tier, quantity) >= amount.units
}

pub spec fn shipping_cents(quote: Quote, tier: Int, quantity: Int) -> Int {
  if ships_free(quote, tier, quantity) { 0 } else { quote.shipping.units }
}

// The invoice in cents: the parts, and then any shipping.
pub spec fn invoice(quote: Quote, tier: Int, quantity: Int) -> Int {
  line_cents(quote, tier, quantity) + shipping_cents(quote, tier, quantity)
}

pub spec fn is_sound(order: Order, quote: Quote, need: Int) -> Bool {
  order.quantity >= need
    and sells(quote, order.tier, order.quantity)
    and order.shipping.units == shipping_cents(quote, order.tier, order.quantity)
    and order.cost.units == invoice(quote, order.tier, order.quantity)
}

// Two billion parts at the highest price, in millionths. An order only has more at a lower price.
const max_exact_cost: i128 = 2 * 10_000_000_000_000 * max_quantity

pub fn cost_of_parts(quantity: OrderSize, price: UnitPrice) -> Money {
  require i128(quantity) * price.units <= max_exact_cost
  claim result.units == (quantity * price.units + 5_000) / 10_000
  claim 0 <= result.units <= 2_000_000_000_000_000_000

  exact: i128 = quantity * price.units
  Money.units(Int((exact + price_units_per_cent / 2) / price_units_per_cent))
}

// Returns the fee that's charged on this many parts, at one break's price.
pub fn shipping_on(quote: Quote, tier: Size, quantity: Quantity) -> Fee {
  require tier < quote.breaks.size
  claim result.units == shipping_cents(quote, tier, quantity)

  if quote.free_shipping_from is none { return quote.shipping }
  parts = cost_of_parts(quantity, quote.breaks[tier].price)
  if is_enough_to_ship_free(quote, parts) { 0 } else { quote.shipping }
}

// Whether parts that come to this much ship free.
pub fn is_enough_to_ship_free(quote: Quote, parts: Money) -> Bool {
  quote.free_shipping_from is some(amount) and parts >= amount
}

// Returns the fewest parts that ship free at one break's price, or none if no number of them does.
pub fn fewest_to_ship_free(quote: Quote, tier: Size) -> OrderSize? {
  require tier < quote.breaks.size
  claim every quantity: Int {
    if quantity >= 1 {
      ships_free(quote, tier, quantity) == (result is some(fewest) and quantity >= fewest)
    }
  }

  amount = try quote.free_shipping_from
  if amount == 0 { return 1 }
  price = quote.breaks[tier].price
  if price == 0 { return none }

  // Half a cent less is rounded up to the amount.
  (amount.units * price_units_per_cent - price_units_per_cent / 2).ceil_div(price.units)
}

// Returns the smallest order that covers the need at one break's price. With `only_free`, it's the
// smallest of those that ship free. It's inline because tracing a range spends most of its time
// here.
pub inline fn order_in_tier(
  quote: Quote,
  tier: Size,
  need: Quantity,
  only_free: Bool = false,
) -> Order? {
  require tier < quote.breaks.size
  claim if result is some(order) { is_sound(order, quote, need) and order.tier == tier }
  claim if only_free and result is some(order) { ships_free(quote, tier, order.quantity) }
  claim every quantity: Int {
    if quantity >= need
        and sells(quote, tier, quantity)
        and (not only_free or ships_free(quote, tier, quantity)) {
      result is some(order)
        and order.quantity <= quantity
        and line_cents(quote, tier, order.quantity) <= line_cents(quote, tier, quantity)
    }
  }

  price_break = quote.breaks[tier]
  var least: Int = max(need, max(quote.minimum, price_break.quantity))
  if only_free { least = max(least, try fewest_to_ship_free(quote, tier)) }
  quantity = least.round_up(quote.pack)
  if quote.breaks.get(tier + 1) is some(next) and quantity >= next.quantity { return none }
  if quote.stock is some(stock) and quantity > stock { return none }
  parts = cost_of_parts(quantity, price_break.price)
  shipping: Fee = if is_enough_to_ship_free(quote, parts) { 0 } else { quote.shipping }
  Order { quantity, tier, shipping, cost: parts + shipping }
}

// Returns the cheapest order that covers the need at one break's price. That's the smallest, unless
// the extra parts that it takes to ship free cost less than the fee.
fn best_in_tier(quote: Quote, tier: Size, need: Quantity) -> Order? {
  require tier < quote.breaks.size
  claim if result is some(order) { is_sound(order, quote, need) and order.tier == tier }
  claim every quantity: Int {
    if quantity >= need and sells(quote, tier, quantity) {
      result is some(order)
        and order.cost.units <= invoice(quote, tier, quantity)
        and (order.quantity <= quantity or order.cost.units < invoice(quote, tier, quantity))
    }
  }

  smallest = try order_in_tier(quote, tier, need)
  if quote.free_shipping_from is none or smallest.shipping == 0 { return smallest }
  free = order_in_tier(quote, tier, need, only_free: true) else return smallest
  if free.cost < smallest.cost { free } else { smallest }
}

// Returns the cheapest order that covers the need, and the smallest of those that tie. It's none if
// there isn't enough stock.
pub fn best_order(quote: Quote, need: Quantity) -> Order? {
  claim if result is some(order) { is_sound(order, quote, need) }
  claim every tier: Int, quantity: Int {
    if quantity >= need and sells(quote, tier, quantity) {
      result is some(order) and order.cost.units <= invoice(quote, tier, quantity)
    }
  }

  // Shipping is dropped exactly when the parts that I'm charged for come to the amount or more.
  claim if result is some(order) {
    if quote.free_shipping_from is some(amount)
        and order.cost.units - order.shipping.units >= amount.units {
      order.shipping == 0
    } else {
      order.shipping == quote.shipping
    }
  }

  claim if result is some(order) { best_in_tier(quote, order.tier, need) == order }
  claim every tier: Int, quantity: Int {
    if result is some(order)
        and need <= quantity < order.quantity
        and sells(quote, tier, quantity) {
      order.cost.units < invoice(quote, tier, quantity)
    }
  }

  var best: Order? = none
  for tier in 0..quote.breaks.size {
    order = best_in_tier(quote, tier, need) else continue
    if best is not some(leader) or order.cost < leader.cost { best = order }
  }

  best
}

// Returns the smallest order that covers the need, whatever it costs.
pub fn just_enough(quote: Quote, need: Quantity) -> Order? {
  claim if result is some(order) { is_sound(order, quote, need) }
  claim every tier: Int, quantity: Int {
    if quantity >= need and sells(quote, tier, quantity) {
      result is some(order) and order.quantity <= quantity and order.tier <= tier
    }
  }

  for tier in 0..quote.breaks.size {
    if order_in_tier(quote, tier, need) is some(order) { return order }
  }

  none
}

// Whatever covers a larger need covers a smaller one, for no more money.
pub proof fn supplier_cost_never_falls(quote: Quote, less: Quantity, more: Quantity) {
  require less <= more
  claim if best_order(quote, more) is some(larger) {
    best_order(quote, less) is some(smaller) and smaller.cost <= larger.cost
  }
}

// An offer of free shipping never costs me more, or changes which needs can be filled. I only order
// something else for it if that saves me money, or if it's a smaller order for the same money.
pub proof fn free_shipping_never_hurts(quote: Quote, need: Quantity) {
  spec without = best_order(Quote { ..quote, free_shipping_from: none }, need)
  claim (best_order(quote, need) is none) == (without is none)
  claim if best_order(quote, need) is some(order) and without is some(plain) {
    order.cost < plain.cost or (order.cost == plain.cost and order.quantity <= plain.quantity)
  }

  // Each one's best order is an order that the other accepts.
  charged = Quote { ..quote, free_shipping_from: none }
  if best_order(charged, need) is some(plain) { prove sells(quote, plain.tier, plain.quantity) }

  if best_order(quote, need) is some(order) { prove sells(charged, order.tier, order.quantity) }
}

// A larger need never goes back to an earlier price break, or to a fee at the same one.
pub proof fn rate_never_goes_back(quote: Quote, less: Quantity, more: Quantity) {
  require less <= more
  claim if best_order(quote, more) is some(larger) {
    best_order(quote, less) is some(smaller)
      and smaller.tier <= larger.tier
      and (smaller.tier < larger.tier or smaller.shipping >= larger.shipping)
  }
}

// While the rate stays the same, the best order only grows to the next whole pack that covers the
// need.
pub proof fn grows_by_packs(quote: Quote, less: Quantity, more: Quantity) {
  require less <= more
  claim if best_order(quote, less) is some(smaller)
      and best_order(quote, more) is some(larger)
      and smaller.rate() == larger.rate() {
    larger.quantity == max(more.round_up(quote.pack), smaller.quantity)
  }
}

// Returns the position of the first quote with the lowest cost, or none if nobody has the stock.
pub fn cheapest_supplier(quotes: [Quote], need: Quantity) -> Size? {
  claim if result is some(winner) { is_first_cheapest(quotes, winner, need) }
  claim if result is none {
    every quote in quotes { best_order(quote, need) is none }
  }

  var winner: (Size, Money)? = none
  for supplier, quote in quotes {
    invariant if winner is none {
      every seen in quotes[..supplier] { best_order(seen, need) is none }
    }

    invariant if winner is some((leader, lowest)) {
      leader < supplier
        and best_order(quotes[leader], need) is some(order)
        and order.cost == lowest
        and every seen in quotes[..supplier] {
          if best_order(seen, need) is some(other) { lowest <= other.cost }
        }
    }

    order = best_order(quote, need) else continue
    if winner is not some((_, lowest)) or order.cost < lowest { winner = (supplier, order.cost) }
  }

  winner?.0
}

pub fn best_cost(quotes: [Quote], need: Quantity) -> Money? {
  claim every quote in quotes {
    if best_order(quote, need) is some(order) { result is some(cost) and cost <= order.cost }
  }

  claim if result is some(cost) {
    any quote in quotes { best_order(quote, need)?.cost == cost }
  }

  best_order(quotes[try cheapest_supplier(quotes, need)], need)?.cost
}

pub spec fn is_cheapest(quotes: [Quote], supplier: Int, need: Quantity) -> Bool {
  0 <= supplier < quotes.size
    and best_order(quotes[supplier], need) is some(order)
    and every rival in quotes {
      if best_order(rival, need) is some(other) { order.cost <= other.cost }
    }
}

pub spec fn is_first_cheapest(quotes: [Quote], supplier: Int, need: Quantity) -> Bool {
  is_cheapest(quotes, supplier, need)
    and every earlier in 0..supplier { not is_cheapest(quotes, earlier, need) }
}

// The best cost never falls as the need rises, even where the supplier changes.
pub proof fn best_cost_never_falls(quotes: [Quote], less: Quantity, more: Quantity) {
  require less <= more
  claim if best_cost(quotes, more) is some(larger) {
    best_cost(quotes, less) is some(smaller) and smaller <= larger
  }
}
