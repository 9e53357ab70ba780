// Compares two suppliers over many needs at once, so that a wide range is traced in a few steps.
import ./orders { Order, OrderSize, Rate, best_order, shipping_on }
import ./quotes { Quantity, Quote }

pub spec fn is_no_dearer(leader: Quote, rival: Quote, need: Quantity) -> Bool {
  best_order(leader, need) is some(order)
    and (best_order(rival, need) is not some(other) or order.cost <= other.cost)
}

// It's exact for a single need, and otherwise may answer false when it can't tell.
pub fn surely_no_dearer(leader: Quote, rival: Quote, first: Quantity, last: Quantity) -> Bool {
  claim every need: Quantity {
    if result and first <= need <= last { is_no_dearer(leader, rival, need) }
  }

  claim if first == last { result == is_no_dearer(leader, rival, first) }

  dearest = best_order(leader, last) else return false
  lowest = best_order(rival, first) else return true
  if dearest.cost <= lowest.cost { return true }

  // That test only covers a few needs at a time where two suppliers' prices run side by side.
  if best_order(rival, last) is some(order) and order.cost < dearest.cost { return false }
  matches_every_order(leader, dearest, rival, first, last)
}

// Whether the leader, at the price of its order for `last`, can match each order from `first` to
// `last` that the rival accepts. Before rounding both costs are straight lines, so it's enough to
// compare their ends.
fn matches_every_order(
  leader: Quote,
  order: Order,
  rival: Quote,
  first: Quantity,
  last: Quantity,
) -> Bool {
  proved require orders.is_sound(order, leader, last)
  claim every tier: Int, quantity: Quantity {
    if result and first <= quantity <= last and orders.sells(rival, tier, quantity) {
      best_order(leader, quantity) is some(own)
        and own.cost.units <= orders.invoice(rival, tier, quantity)
    }
  }

  if first < max(leader.breaks[order.tier].quantity, leader.minimum) { return false }

  // A fee only drops as an order grows. So this is the leader's highest, and the rival's lowest.
  own_rate = Rate { tier: order.tier, shipping: shipping_on(leader, order.tier, first) }
  for tier, offered in rival.breaks {
    if offered.quantity > last { continue }
    if rival.breaks.get(tier + 1) is some(next) and next.quantity <= first { continue }
    rate = Rate { tier, shipping: shipping_on(rival, tier, last) }
    if not undercuts(leader, own_rate, rival, rate, first) { return false }
    if not undercuts(leader, own_rate, rival, rate, last) { return false }
  }

  prove every tier: Int, quantity: Quantity {
    if first <= quantity <= last and orders.sells(rival, tier, quantity) {
      best_order(leader, quantity) is some(own)
        and own.cost.units <= orders.invoice(rival, tier, quantity)
    }
  } by {
    rate = Rate { tier, shipping: shipping_on(rival, tier, last) }
    undercuts_between(leader, own_rate, rival, rate, first, quantity, last)
    undercut_is_an_order(leader, order, own_rate, rival, rate, quantity)
  }

  true
}

// Compares costs before rounding, allowing for the most that the leader's packs can add.
fn undercuts(leader: Quote, own_rate: Rate, rival: Quote, rate: Rate, quantity: Quantity) -> Bool {
  spare = leader.pack - leader.pack.gcd(rival.pack)
  unrounded(leader, own_rate, quantity + spare) <= unrounded(rival, rate, quantity)
}

fn unrounded(quote: Quote, rate: Rate, quantity: OrderSize) -> i128 {
  quantity * quote.breaks[rate.tier].price.units + rate.shipping.units * orders.price_units_per_cent
}

proof fn undercuts_between(
  leader: Quote,
  own_rate: Rate,
  rival: Quote,
  rate: Rate,
  first: Quantity,
  quantity: Quantity,
  last: Quantity,
) {
  require own_rate.tier < leader.breaks.size, rate.tier < rival.breaks.size
  require first <= quantity <= last
  require undercuts(leader, own_rate, rival, rate, first),
    undercuts(leader, own_rate, rival, rate, last)
  claim undercuts(leader, own_rate, rival, rate, quantity)
}

proof fn undercut_is_an_order(
  leader: Quote,
  order: Order,
  own_rate: Rate,
  rival: Quote,
  rate: Rate,
  quantity: Quantity,
) {
  require orders.is_sound(order, leader, quantity), orders.sells(rival, rate.tier, quantity)
  require quantity >= leader.breaks[order.tier].quantity, quantity >= leader.minimum
  require own_rate.tier == order.tier, undercuts(leader, own_rate, rival, rate, quantity)
  require own_rate.shipping.units >= orders.shipping_cents(leader, order.tier, quantity)
  require rate.shipping.units <= orders.shipping_cents(rival, rate.tier, quantity)
  claim best_order(leader, quantity) is some(own)
    and own.cost.units <= orders.invoice(rival, rate.tier, quantity)

  matching = quantity.round_up(leader.pack)
  step = leader.pack.gcd(rival.pack)
  multiples_are_apart(matching, quantity + leader.pack, step)
  prove orders.sells(leader, order.tier, matching)
}

proof fn multiples_are_apart(low: Int, high: Int, step: Int) {
  require 0 <= low < high, step > 0, low % step == 0, high % step == 0
  claim low + step <= high
}
