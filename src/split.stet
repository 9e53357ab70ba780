// The cheapest way to split a need among sellers.
import ./costs { Cents, Need }
import ./orders
import ./quotes { Money, Quote, Seller }
import ./shipment { Line }
import ./totals { SellerLimit, Stage }

// `seller` is a position in `quotes.sellers`.
pub data Shipment { seller: Size, lines: List<Line> }

pub data Split { shipments: List<Shipment>, total: Money }

// Returns the cheapest split, or none if there isn't the stock. A single order wins a tie.
pub fn suggest(listed: [Quote], limit: SellerLimit, need: Need) -> Split? {
  sellers = quotes.sellers(listed)
  best = try cheapest(sellers, limit, need)
  if orders.cheapest_supplier(listed, need) is some(supplier)
      and alone(sellers, listed[supplier], need) is some(single)
      and single.total == best.total {
    return single
  }

  best
}

// Returns one quote's best order, as a split of one line.
fn alone(sellers: [Seller], quote: Quote, need: Need) -> Split? {
  order = try orders.best_order(quote, need)
  for position, seller in sellers {
    line = shipment.line_of(seller.quotes, seller.quotes.find(quote) else continue, order)
    return Split { shipments: [Shipment { seller: position, lines: [line] }], total: order.cost }
  }

  panic("every quote has a seller")
}

// Works back from the last seller, and uses one only if the earlier ones can't match the total.
fn cheapest(sellers: [Seller], limit: SellerLimit, need: Need) -> Split? {
  var kept = List<Stage>()
  total = try totals.recall(edit kept, sellers, limit, need, sellers.size).within(limit)[need]

  var shipments = List<Shipment>(), allowed: Int = limit, rest: Size = need, owed = total
  for seller in reverse 0..sellers.size {
    if rest == 0 { break }
    earlier = totals.recall(edit kept, sellers, limit, need, seller)
    if earlier.within(allowed)[rest] == owed { continue }
    allowed -= 1
    lines = shipment.cheapest_lines(earlier.within(allowed), sellers[seller].quotes, rest)
    rest = max(rest - lines.sum(line => Int(line.quantity)), 0)
    owed = earlier.within(allowed)[rest] else panic("the lines leave a need that can be filled")
    shipments.insert(0, Shipment { seller, lines })
  }

  Split { shipments, total: Money.units(total) }
}
