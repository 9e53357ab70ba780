// The cheapest way to split a need among sellers.
//
// The search works on tables of the lowest cost of every need, whose type is in costs.stet. It
// first goes forward, to find the lowest total. Each of these modules calls the next:
// - totals.stet adds one seller at a time, with a table for each limit on how many are used.
// - tally.stet adds one seller's quotes to `others`, the table of the sellers that may be used
//   along with it. It keeps track of whether the seller's fee is still owed.
// - offers.stet adds one quote's lines to `before`, the table as it stood without that quote.
// - window.stet finds the best of those lines for each need, without trying them all.
//
// The tables hold only costs, which is all that a chart needs. To find the lines that make up a
// total, the search then goes back. `cheapest`, below, picks the sellers from the last to the
// first, and shipment.stet picks each one's lines.
//
// budgets.stet is never run. It defines what a table should hold, and the proofs tie each step to
// it.
import ./budgets { Budget }
import ./costs { Need }
import ./orders { Order }
import ./quotes { Fee, Money, Quote, Seller }
import ./shipment { Line }
import ./totals { SellerLimit, Stage, allowance }

// `seller` is a position in `quotes.sellers`, and `shipping` is the fee that it really charges.
pub data Shipment { seller: Size, lines: List<Line>, shipping: Fee }

pub data Split { shipments: List<Shipment>, total: Money }

// At most `limit` sellers each send some lines that they accept. They're in order, so none is used
// twice.
pub spec fn is_allowed(sellers: [Seller], limit: Int, shipments: [Shipment]) -> Bool {
  shipments.size <= limit
    and (every sent in shipments {
      sent.seller < sellers.size
        and sent.lines.size > 0
        and shipment.are_accepted(sellers[sent.seller].quotes, sent.lines)
    })
    and every later in 0..shipments.size, earlier in 0..later {
      shipments[earlier].seller < shipments[later].seller
    }
}

pub spec fn parts_in(shipments: [Shipment]) -> Int {
  shipments.sum(sent => shipment.parts_in(sent.lines))
}

spec fn invoice(sellers: [Seller], sent: Shipment) -> Int {
  seller = sellers.get(sent.seller) else return 0
  shipment.invoice(seller, sent.lines)
}

pub spec fn invoices(sellers: [Seller], shipments: [Shipment]) -> Int {
  shipments.sum(sent => invoice(sellers, sent))
}

// The lines' costs and the shipping are what the invoice will say.
spec fn is_priced(seller: Seller, sent: Shipment) -> Bool {
  shipment.are_priced(seller.quotes, sent.lines)
    and sent.shipping.units == shipment.fee_for(seller.quotes, sent.lines, seller.shipping.units)
}

// The split is allowed and covers the need, and each of its amounts is what the invoices will say.
pub spec fn is_sound(split: Split, sellers: [Seller], limit: Int, need: Int) -> Bool {
  is_allowed(sellers, limit, split.shipments)
    and parts_in(split.shipments) >= need
    and split.total.units == invoices(sellers, split.shipments)
    and every sent in split.shipments { is_priced(sellers[sent.seller], sent) }
}

// Returns the cheapest split, or none if there isn't the stock. A single order wins a tie.
pub fn suggest(listed: [Quote], limit: SellerLimit?, need: Need) -> Split? {
  claim if result is some(split) {
    is_sound(split, quotes.sellers(listed), allowance(limit), need)
  }

  claim every rival: List<Shipment> {
    if is_allowed(quotes.sellers(listed), allowance(limit), rival) and parts_in(rival) >= need {
      result is some(split) and split.total.units <= invoices(quotes.sellers(listed), rival)
    }
  }

  // A seller's shipping is dropped exactly when one of its lines comes to the amount or more.
  claim if result is some(split) {
    every sent in split.shipments {
      seller = quotes.sellers(listed)[sent.seller]
      if seller.free_shipping_from is some(amount)
          and sent.lines.any(line => line.parts_cost >= amount) {
        sent.shipping == 0
      } else {
        sent.shipping == seller.shipping
      }
    }
  }

  // The chart's tables meet this too, which is how the two are known to agree.
  claim every budget: Budget {
    (result is some(split) and split.total.units <= budget.cents) == budgets.buys(
      quotes.sellers(listed),
      quotes.sellers(listed).size,
      allowance(limit),
      need,
      budget.cents,
    )
  }

  // It never costs more than a single order, however few sellers are allowed.
  claim every quote in listed {
    if orders.best_order(quote, need) is some(order) {
      result is some(split) and split.total <= order.cost
    }
  } by {
    if orders.best_order(quote, need) is some(order) {
      single_order_is_a_split(quotes.sellers(listed), allowance(limit), quote, order, need)
    }
  }

  sellers = quotes.sellers(listed)
  best = try cheapest(sellers, allowance(limit), need)
  if orders.cheapest_supplier(listed, need) is some(supplier)
      and alone(sellers, listed[supplier], need) is some(single)
      and single.total == best.total {
    return single
  }

  best
}

// The total never falls as the need rises.
pub proof fn total_never_falls(listed: [Quote], limit: SellerLimit?, less: Need, more: Need) {
  require less <= more
  claim if suggest(listed, limit, more) returns some(larger)
      and suggest(listed, limit, less) returns answer {
    answer is some(smaller) and smaller.total <= larger.total
  }
}

// The total never rises when more sellers are allowed.
pub proof fn more_sellers_never_cost_more(
  listed: [Quote],
  few: SellerLimit?,
  many: SellerLimit?,
  need: Need,
) {
  require allowance(few) <= allowance(many)
  claim if suggest(listed, few, need) returns some(narrow)
      and suggest(listed, many, need) returns answer {
    answer is some(wide) and wide.total <= narrow.total
  }
}

// The totals that a chart is drawn from are those of the suggested splits.
pub proof fn chart_has_the_same_totals(
  listed: [Quote],
  limit: SellerLimit?,
  need: Need,
  last: Need,
) {
  require need <= last
  claim if suggest(listed, limit, need) returns answer
      and totals.lowest(quotes.sellers(listed), limit, last) returns lowest {
    lowest[need] == answer?.total.units
  }

  if suggest(listed, limit, need) returns answer
      and totals.lowest(quotes.sellers(listed), limit, last) returns lowest {
    sellers = quotes.sellers(listed)
    if lowest[need] is some(cents) {
      prove budgets.buys(sellers, sellers.size, allowance(limit), need, Budget { cents }.cents)
    }

    if answer is some(split) {
      prove budgets.buys(
        sellers,
        sellers.size,
        allowance(limit),
        need,
        Budget { cents: split.total.units }.cents,
      )
    }
  }
}

// Returns one quote's best order, as a split of one line.
fn alone(sellers: [Seller], quote: Quote, need: Need) -> Split? {
  claim if result is some(split) { is_sound(split, sellers, 1, need) }
  claim result?.total == orders.best_order(quote, need)?.cost

  order = try orders.best_order(quote, need)
  for position, seller in sellers {
    line = shipment.line_of(seller.quotes.find(quote) else continue, order)
    sent = Shipment { seller: position, lines: [line], shipping: order.shipping }
    return Split { shipments: [sent], total: order.cost }
  }

  panic("every quote has a seller")
}

// Works back from the last seller, and uses one only if the earlier ones can't match the total.
fn cheapest(sellers: [Seller], limit: SellerLimit, need: Need) -> Split? {
  claim if result is some(split) { is_sound(split, sellers, limit, need) }
  claim every rival: List<Shipment> {
    if is_allowed(sellers, limit, rival) and parts_in(rival) >= need {
      result is some(split) and split.total.units <= invoices(sellers, rival)
    }
  } by {
    split_is_tried(sellers, sellers.size, limit, rival, need, Budget {
      cents: invoices(sellers, rival),
    })
  }

  claim every budget: Budget {
    (result is some(split) and split.total.units <= budget.cents)
      == budgets.buys(sellers, sellers.size, limit, need, budget.cents)
  }

  var kept = List<Stage>()
  total = try totals.recall(edit kept, sellers, limit, need, sellers.size).within(limit)[need]

  var shipments = List<Shipment>(), allowed: Int = limit, rest: Size = need, owed = total
  for seller in reverse 0..sellers.size {
    invariant is_allowed(sellers, limit, shipments) and allowed == limit - shipments.size
    invariant every sent in shipments {
      sent.seller >= seller and is_priced(sellers[sent.seller], sent)
    }

    invariant rest == max(need - parts_in(shipments), 0) and rest <= need
    invariant owed >= 0 and invoices(sellers, shipments) + owed <= total
    invariant budgets.buys(sellers, seller, allowed, rest, owed)

    if rest == 0 { break }
    earlier = totals.recall(edit kept, sellers, limit, need, seller)
    if earlier.within(allowed)[rest] is some(without) and without <= owed { continue }

    // The earlier sellers can't meet the budget, so this one's lines and shipping must.
    prove not budgets.buys(sellers, seller, allowed, rest, Budget { cents: owed }.cents)
    allowed -= 1
    spec fee = sellers[seller].shipping.units
    proof budgets.stands_in(
      earlier.table(allowed),
      sellers,
      seller,
      allowed,
      sellers[seller].quotes.size,
      rest,
      Budget { cents: owed },
      fee,
    )
    proof budgets.more_buys_as_much(
      sellers,
      seller,
      allowed,
      0,
      rest,
      owed - fee,
      0,
      allowed + 1,
      owed,
    )
    lines = shipment.cheapest_lines(earlier.within(allowed), sellers[seller], rest)

    // With no lines, the earlier sellers would have met it after all. So no fee is paid for
    // nothing.
    prove lines.size > 0
    rest = max(rest - lines.sum(line => line.quantity), 0)
    owed = earlier.within(allowed)[rest] else panic("the lines leave a need that can be filled")
    shipments.insert(0, Shipment {
      seller,
      lines,
      shipping: shipment.shipping(sellers[seller], lines),
    })
  }

  // The split costs no more than the lowest total, and it can't cost less.
  proof split_is_tried(sellers, sellers.size, limit, shipments, need, Budget {
    cents: invoices(sellers, shipments),
  })

  Split { shipments, total: Money.units(total) }
}

// Any allowed split is among those that `budgets.buys` tries.
proof fn split_is_tried(
  sellers: [Seller],
  count: Size,
  limit: Int,
  shipments: [Shipment],
  need: Int,
  budget: Budget,
) {
  require count <= sellers.size, every sent in shipments { sent.seller < count }
  require is_allowed(sellers, limit, shipments), need == 0 or 0 <= need <= parts_in(shipments)
  require invoices(sellers, shipments) <= budget.cents
  decreases count
  claim budgets.buys(sellers, count, limit, need, budget.cents)

  if count > 0 {
    if shipments.last() is some(sent) and sent.seller == count - 1 {
      seller = sellers[count - 1]
      rest = max(need - shipment.parts_in(sent.lines), 0)
      left = Budget { cents: budget.cents - invoice(sellers, sent) }
      split_is_tried(sellers, count - 1, limit - 1, shipments[..shipments.size - 1], rest, left)
      shipment.lines_are_tried(
        sellers,
        count - 1,
        limit - 1,
        seller.quotes.size,
        sent.lines,
        need,
        budget.cents,
        seller.shipping.units,
      )
    } else {
      split_is_tried(sellers, count - 1, limit, shipments, need, budget)
    }
  }
}

// A single order is a split of one line, which any limit allows.
proof fn single_order_is_a_split(
  sellers: [Seller],
  limit: SellerLimit,
  quote: Quote,
  order: Order,
  need: Need,
) {
  require orders.is_sound(order, quote, need), any seller in sellers { seller.quotes.has(quote) }
  claim budgets.buys(sellers, sellers.size, limit, need, order.cost.units)

  if sellers.find_where(seller => seller.quotes.has(quote)) is some(position)
      and sellers[position].quotes.find(quote) is some(at) {
    line = Line { quote: at, tier: order.tier, quantity: order.quantity, parts_cost: 0 }
    sent = Shipment { seller: position, lines: [line], shipping: order.shipping }
    single: List<Shipment> = [sent]
    split_is_tried(sellers, sellers.size, limit, single, need, Budget { cents: order.cost.units })
  }
}
