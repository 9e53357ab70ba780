// Tables of the lowest cost of every need, which are built up a quote at a time.
import ./orders { OrderSize, cost_of_parts, price_units_per_cent }
import ./quotes { Quote, Seller, UnitPrice, max_quantity }
import ./window

// A table has an item for each need, which is why splits have a lower limit than single orders.
pub const max_need = 1_000_000
pub type Need = Int where 1 <= it <= max_need

pub type Cents = Int where 0 <= it

// Item n is the lowest cost of n parts or more, or none if there isn't the stock.
pub type Costs = List<Cents?> where 1 <= it.size <= max_need + 1

pub fn with_no_quotes(last: Need) -> Costs {
  List.filled_by(last + 1, need => if need == 0 { some(Cents(0)) } else { none })
}

// Returns the costs if one line may be added from this quote. Its shipping is left out.
pub fn with_quote(before: Costs, quote: Quote) -> Costs {
  var after: Costs = copy before
  for tier in 0..quote.breaks.size {
    if offer_in_tier(quote, tier) is some(offer) { add_offer(edit after, before, offer) }
  }

  after
}

// The lines that a quote sells at one price: `least` parts, and up to `extra_packs` more packs.
data Offer { least: OrderSize, pack: OrderSize, extra_packs: Size, price: UnitPrice }

fn offer_in_tier(quote: Quote, tier: Size) -> Offer? {
  require tier < quote.breaks.size

  least = try orders.order_in_tier(quote, tier, 1)?.quantity
  var most: Int = quote.stock else (2 * max_quantity)
  if quote.breaks.get(tier + 1) is some(next) { most = min(most, next.quantity - 1) }
  extra_packs = (most - least) / quote.pack
  Offer { least, pack: quote.pack, extra_packs, price: quote.breaks[tier].price }
}

fn add_offer(edit after: Costs, before: Costs, offer: Offer) {
  // The smallest line covers these needs by itself.
  for need in 0..min(offer.least + 1, before.size) {
    try_line(edit after, before, need, offer.least, offer.price)
  }

  // What a line leaves of a need differs from it by whole packs, so each remainder is a chain.
  for start in 1 - offer.pack..min(1, before.size - offer.least - offer.pack) {
    add_chain(edit after, before, offer, start)
  }
}

// Link i of the chain leaves `start + i * pack` parts to the other quotes, which is none for
// link 0. The need that's `least` above that can be left at the same link, or up to `extra_packs`
// earlier.
fn add_chain(edit after: Costs, before: Costs, offer: Offer, start: Int) {
  links = (before.size - offer.least - start).ceil_div(offer.pack)
  ranks = List.filled_by(links, link => rank(before, start + link * offer.pack, offer.price))
  for link, best in window.least_positions(ranks, offer.extra_packs) {
    need = start + link * offer.pack + offer.least
    try_line(edit after, before, need, offer.least + (link - best) * offer.pack, offer.price)
  }
}

// This is above the rank of anything that can be bought.
const out_of_stock: i128 = 1 << 100

// What it costs to leave `rest` parts to the other quotes, less what they'd cost at this price.
// It's in millionths. Rounding never reverses an order, so the lowest rank gives the lowest total.
fn rank(before: Costs, rest: Int, price: UnitPrice) -> i128 {
  cents = before[max(rest, 0)] else return out_of_stock
  cents * price_units_per_cent - rest * price.units
}

fn try_line(edit after: Costs, before: Costs, need: Size, quantity: OrderSize, price: UnitPrice) {
  rest = before[max(need - quantity, 0)] else return
  total = rest + cost_of_parts(quantity, price).units
  if after[need] is not some(lowest) or total < lowest { after[need] = total }
}

// Returns the costs if this seller may be used too. `unused` has the costs of doing without it, and
// `beside` those of the other sellers that a buyer may use along with it.
pub fn with_seller(unused: Costs, beside: Costs, seller: Seller) -> Costs {
  require unused.size == beside.size

  var used: Costs = beside
  for quote in seller.quotes { used = with_quote(used, quote) }
  List.filled_by(unused.size, need => {
    parts = used[need] else return unused[need]
    total = parts + seller.shipping.units
    if unused[need] is some(without) and without <= total { without } else { total }
  })
}
