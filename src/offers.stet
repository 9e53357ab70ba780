// Adds one quote to a table of costs. At each price, the quote's lines make an offer or two, and
// one pass over the table finds each need's best line from an offer.
import ./costs { Cents, Costs, is_within }
import ./orders { OrderSize, cost_of_parts, line_cents, price_units_per_cent }
import ./quotes { Quote, UnitPrice }
import ./window

// Returns the costs if one line may be added from this quote. The line's parts are added to the
// costs in `before`, or to those in `waived` if it ships free.
pub fn with_quote(before: Costs, waived: Costs, quote: Quote) -> Costs {
  require waived.size == before.size
  claim adds_quote(before, waived, result, quote, quote.breaks.size)

  var after: Costs = copy before
  for tier in 0..quote.breaks.size {
    invariant adds_quote(before, waived, after, quote, tier)

    if offer_in_tier(quote, tier, false) is some(offer) { add_offer(edit after, before, offer) }
    if offer_in_tier(quote, tier, true) is some(offer) { add_offer(edit after, waived, offer) }
  }

  after
}

// The cost of what a line leaves of the need.
pub spec fn cost_of_rest(
  before: [Cents?],
  waived: [Cents?],
  quote: Quote,
  tier: Int,
  quantity: Int,
  need: Int,
) -> Cents? {
  rest = max(need - quantity, 0)
  if rest >= before.size or rest >= waived.size { return none }
  if orders.ships_free(quote, tier, quantity) { waived[rest] } else { before[rest] }
}

// Each cost in `after` is the lowest of doing without the quote, and of any line in its first
// tiers.
pub spec fn adds_quote(
  before: [Cents?],
  waived: [Cents?],
  after: [Cents?],
  quote: Quote,
  tiers: Int,
) -> Bool {
  after.size == before.size
    and waived.size == before.size
    and (every need in 0..before.size {
      if before[need] is some(cents) { is_within(after, need, cents) }
    })
    and (every need in 0..before.size, tier in 0..tiers, quantity: Int {
      if orders.sells(quote, tier, quantity)
          and cost_of_rest(before, waived, quote, tier, quantity, need) is some(rest) {
        is_within(after, need, rest + line_cents(quote, tier, quantity))
      }
    })
    and every need in 0..before.size {
      after[need] == before[need] or any tier in 0..tiers, quantity: Int {
        orders.sells(quote, tier, quantity)
          and cost_of_rest(before, waived, quote, tier, quantity, need) is some(rest)
          and after[need] is some(cents)
          and cents == rest + line_cents(quote, tier, quantity)
      }
    }
}

// The lines that a quote sells at one price: `least` parts, and up to `extra_packs` more packs.
data Offer { least: OrderSize, pack: OrderSize, extra_packs: Int, price: UnitPrice }
  where extra_packs >= 0, least >= pack

spec fn Offer.has(self, quantity: Int) -> Bool {
  quantity >= @least
    and (quantity - @least) % @pack == 0
    and (quantity - @least) / @pack <= @extra_packs
}

spec fn Offer.cents(self, quantity: Int) -> Int { (quantity * @price.units + 5_000) / 10_000 }

// Returns the tier's lines that ship free, or those that don't.
fn offer_in_tier(quote: Quote, tier: Size, is_free: Bool) -> Offer? {
  require tier < quote.breaks.size
  claim every quantity: Int {
    (orders.sells(quote, tier, quantity) and orders.ships_free(quote, tier, quantity) == is_free)
      == (result is some(offer) and offer.has(quantity))
  }

  claim if result is some(offer) { offer.price == quote.breaks[tier].price }

  least = try orders.order_in_tier(quote, tier, 1, only_free: is_free)?.quantity
  var most: Int = quote.stock else Int.max_value()
  if quote.breaks.get(tier + 1) is some(next) { most = min(most, next.quantity - 1) }
  if not is_free and orders.fewest_to_ship_free(quote, tier) is some(fewest) {
    if least >= fewest { return none }
    most = min(most, fewest - 1)
  }

  extra_packs = (most - least) / quote.pack
  Offer { least, pack: quote.pack, extra_packs, price: quote.breaks[tier].price }
}

// Each cost that has changed has fallen, to that of one of the offer's lines.
spec fn only_falls(was: [Cents?], now: [Cents?], before: [Cents?], offer: Offer) -> Bool {
  was.size == before.size and now.size == before.size and every need in 0..before.size {
    now[need] == was[need]
      or (now[need] is some(cents) and not is_within(was, need, cents) and any quantity: Int {
        offer.has(quantity)
          and before[max(need - quantity, 0)] is some(rest)
          and cents == rest + offer.cents(quantity)
      })
  }
}

// None of the offer's lines would lower this need's cost.
spec fn is_settled(after: [Cents?], before: [Cents?], offer: Offer, need: Int) -> Bool {
  0 <= need < before.size and every quantity: Int {
    if offer.has(quantity) and before[max(need - quantity, 0)] is some(rest) {
      is_within(after, need, rest + offer.cents(quantity))
    }
  }
}

// None of the offer's lines covers the need for less than this one.
spec fn is_best_line(before: [Cents?], offer: Offer, need: Int, quantity: Int) -> Bool {
  0 <= need < before.size and offer.has(quantity) and every other: Int {
    if offer.has(other) and before[max(need - other, 0)] is some(rest) {
      is_within(before, max(need - quantity, 0), rest + offer.cents(other) - offer.cents(quantity))
    }
  }
}

fn add_offer(edit after: Costs, before: Costs, offer: Offer) {
  require after.size == before.size
  claim only_falls(old after, after, before, offer)
  claim every need in 0..before.size { is_settled(after, before, offer, need) }

  // The smallest line covers these needs by itself.
  for need in 0..min(offer.least + 1, before.size) {
    add_line(edit after, before, offer, need, offer.least)
  }

  // What a line leaves of a need differs from it by whole packs, so each remainder is a chain.
  for start in 1 - offer.pack..min(1, before.size - offer.least - offer.pack) {
    invariant every need in 0..before.size {
      if need <= offer.least or offer.start_of(need) < start {
        is_settled(after, before, offer, need)
      }
    }

    add_chain(edit after, before, offer, start)
  }
}

// The start of the chain that a need is in.
spec fn Offer.start_of(self, need: Int) -> Int { need - @least - @link_of(need) * @pack }
spec fn Offer.link_of(self, need: Int) -> Int { (need - @least + @pack - 1) / @pack }

// Link i of the chain leaves `start + i * pack` parts to the other quotes, which is none for
// link 0. The need that's `least` above that can be left at the same link, or up to `extra_packs`
// earlier.
fn add_chain(edit after: Costs, before: Costs, offer: Offer, start: Int) {
  require after.size == before.size, -offer.pack < start <= 0, start + offer.least < before.size
  claim only_falls(old after, after, before, offer)
  claim every need in offer.least + 1..before.size {
    if offer.start_of(need) == start { is_settled(after, before, offer, need) }
  }

  links = (before.size - offer.least - start).ceil_div(offer.pack)
  ranks = List.filled_by(links, link => rank(before, start + link * offer.pack, offer.price))
  for link, best in window.least_positions(ranks, offer.extra_packs) {
    invariant only_falls(old after, after, before, offer)
    invariant every done in offer.least + 1..before.size {
      if offer.start_of(done) == start and offer.link_of(done) < link {
        is_settled(after, before, offer, done)
      }
    }

    need = start + link * offer.pack + offer.least
    proof lowest_rank_is_best(before, offer, start, ranks, link, best)
    add_line(edit after, before, offer, need, offer.least + (link - best) * offer.pack)
  }
}

proof fn lowest_rank_is_best(
  before: Costs,
  offer: Offer,
  start: Int,
  ranks: [i128],
  link: Size,
  best: Size,
) {
  spec need = start + link * offer.pack + offer.least

  require -offer.pack < start <= 0, need < before.size
  require window.is_least(ranks, link - offer.extra_packs, link, best)
  require every i in 0..link + 1 {
    is_rank(before, start + i * offer.pack, offer.price, ranks[i])
  }

  claim is_best_line(before, offer, need, offer.least + (link - best) * offer.pack)

  quantity = offer.least + (link - best) * offer.pack
  prove every other: Int {
    if offer.has(other) and before[max(need - other, 0)] is some(rest) {
      is_within(before, max(need - quantity, 0), rest + offer.cents(other) - offer.cents(quantity))
    }
  } by {
    // A line with a whole pack to spare costs no less than the one at link 0.
    packs = (other - offer.least) / offer.pack
    rival = max(link - packs, 0)
    enough = offer.least + (link - rival) * offer.pack
    prove offer.cents(enough) <= offer.cents(other)

    // That rival is in the window, and rounding keeps the order of the ranks.
    prove ranks[best] <= ranks[rival]
  }
}

spec fn is_rank(before: [Cents?], rest: Int, price: UnitPrice, value: Int) -> Bool {
  max(rest, 0) < before.size
    and value
      == if before[max(rest, 0)] is some(cents) {
        cents * 10_000 - rest * price.units
      } else {
        unfillable_rank
      }
}

// This is above the rank of anything that can be bought.
const unfillable_rank: i128 = 1 << 100

// What it costs to leave `rest` parts to the other quotes, less what they'd cost at this price.
// It's in millionths. Rounding never reverses an order, so the lowest rank gives the lowest total.
fn rank(before: Costs, rest: Int, price: UnitPrice) -> i128 {
  claim is_rank(before, rest, price, result)

  cents = before[max(rest, 0)] else return unfillable_rank
  cents * price_units_per_cent - rest * price.units
}

fn add_line(edit after: Costs, before: Costs, offer: Offer, need: Size, quantity: OrderSize) {
  proved require after.size == before.size, is_best_line(before, offer, need, quantity)
  claim only_falls(old after, after, before, offer) and is_settled(after, before, offer, need)

  rest = before[max(need - quantity, 0)] else return
  total = rest + cost_of_parts(quantity, offer.price).units
  if after[need] is not some(lowest) or total < lowest { after[need] = total }
}
