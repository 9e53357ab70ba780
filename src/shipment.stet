// Chooses the lines to order from one seller.
import ./costs { Cents, Costs, Need }
import ./orders { Order, OrderSize }
import ./quotes { Money, Quote }

// `quote` is a position among the seller's quotes, and `cost` leaves out the shipping.
pub data Line { quote: Size, tier: Size, quantity: OrderSize, cost: Money }

pub fn line_of(quotes: [Quote], quote: Size, order: Order) -> Line {
  Line {
    quote,
    tier: order.tier,
    quantity: order.quantity,
    cost: order.cost - quotes[quote].shipping,
  }
}

// Returns the lines that make the need cheapest, where `others` has the cost of what they leave.
// Of those that tie, they take the fewest parts from the last quote, then the one before, and so
// on.
pub fn cheapest_lines(others: Costs, quotes: [Quote], need: Need) -> List<Line> {
  var tables: List<Costs> = [others]
  for i, quote in quotes { tables.push(costs.with_quote(tables[i], quote)) }

  var lines = List<Line>(), rest: Size = need
  for quote in reverse 0..quotes.size {
    total = tables[quote + 1][rest] else panic("these quotes were chosen for covering the need")
    if tables[quote][rest] == total { continue }
    line = line_of(quotes, quote, smallest_order(tables[quote], quotes[quote], rest, total))
    lines.insert(0, line)
    rest = max(rest - line.quantity, 0)
  }

  lines
}

// Returns the smallest order that brings the need's cost down to `total`, before shipping.
fn smallest_order(others: Costs, quote: Quote, need: Need, total: Cents) -> Order {
  for wanted in 1..need {
    order = orders.just_enough(quote, wanted) else break
    rest = others[max(need - order.quantity, 0)] else continue
    if order.cost.units - quote.shipping.units <= total - rest { return order }
  }

  orders.best_order(quote, need) else panic("some line has that total")
}
