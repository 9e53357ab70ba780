// Chooses the lines to order from one seller.
import ./budgets { Budget }
import ./costs { Cents, Costs, Need, is_within }
import ./orders { Order, line_cents }
import ./quotes { Money, Quote, Seller }

// `quote` is a position among the seller's quotes, and `cost` leaves out the shipping.
pub data Line { quote: Size, tier: Size, quantity: Int, cost: Money }

// Each line keeps its quote's terms. They're in the quotes' order, so no quote gives two.
pub spec fn are_accepted(quotes: [Quote], lines: [Line]) -> Bool {
  (every line in lines {
    line.quote < quotes.size and orders.sells(quotes[line.quote], line.tier, line.quantity)
  })
    and every later in 0..lines.size, earlier in 0..later {
      lines[earlier].quote < lines[later].quote
    }
}

pub spec fn parts_in(lines: [Line]) -> Int { lines.sum(line => line.quantity) }

// What the quotes charge for a line, whatever its own `cost` says.
pub spec fn charge_for(quotes: [Quote], line: Line) -> Int {
  quote = quotes.get(line.quote) else return 0
  line_cents(quote, line.tier, line.quantity)
}

pub spec fn charges(quotes: [Quote], lines: [Line]) -> Int {
  lines.sum(line => charge_for(quotes, line))
}

pub spec fn are_priced(quotes: [Quote], lines: [Line]) -> Bool {
  every line in lines { line.cost.units == charge_for(quotes, line) }
}

pub fn line_of(quote: Size, order: Order) -> Line {
  Line { quote, tier: order.tier, quantity: order.quantity, cost: order.cost - order.shipping }
}

// Returns the lines that make the need cheapest, where `others` has the cost of what they leave.
// Of those that tie, they take the fewest parts from the last quote, then the one before, and so
// on.
pub fn cheapest_lines(others: Costs, quotes: [Quote], need: Need) -> List<Line> {
  require need < others.size
  claim are_accepted(quotes, result) and are_priced(quotes, result) and parts_in(result) >= 0
  claim every budget: Budget {
    if budgets.buys_lines(others, quotes, quotes.size, need, budget.cents) {
      is_within(others, max(need - parts_in(result), 0), budget.cents - charges(quotes, result))
    }
  }

  var tables: List<Costs> = [others]
  for i, quote in quotes {
    invariant tables.size == i + 1 and tables[0] == others
    invariant every open in 0..i + 1 { budgets.prices_lines(tables[open], others, quotes, open) }
    invariant every open in 0..i {
      costs.adds_quote(tables[open], tables[open + 1], quotes[open], quotes[open].breaks.size)
    }

    tables.push(costs.with_quote(tables[i], quote))
    proof budgets.one_more_quote(tables[i], tables[i + 1], others, quotes, i)
  }

  var lines = List<Line>(), rest: Size = need
  for quote in reverse 0..quotes.size {
    invariant are_accepted(quotes, lines) and are_priced(quotes, lines) and parts_in(lines) >= 0
    invariant every line in lines { line.quote >= quote }
    invariant rest == max(need - parts_in(lines), 0)
    invariant if tables[quotes.size][need] is some(whole) {
      is_within(tables[quote], rest, whole - charges(quotes, lines))
    }

    total = tables[quote + 1][rest] else panic("these quotes were chosen for covering the need")
    if tables[quote][rest] == total { continue }
    line = line_of(quote, smallest_order(tables[quote], quotes[quote], rest, total))
    lines.insert(0, line)
    rest = max(rest - line.quantity, 0)
  }

  lines
}

// Returns the smallest order that brings the need's cost down to `total`, before shipping.
fn smallest_order(others: Costs, quote: Quote, need: Need, total: Cents) -> Order {
  require need < others.size
  proved require any tier: Int, quantity: Int {
    orders.sells(quote, tier, quantity)
      and is_within(others, max(need - quantity, 0), total - line_cents(quote, tier, quantity))
  }

  claim orders.is_sound(result, quote, 1)
  claim is_within(
    others,
    max(need - result.quantity, 0),
    total - line_cents(quote, result.tier, result.quantity),
  )

  for wanted in 1..need {
    invariant every tier: Int, quantity: Int {
      if quantity < wanted and orders.sells(quote, tier, quantity) {
        not is_within(others, need - quantity, total - line_cents(quote, tier, quantity))
      }
    }

    order = orders.just_enough(quote, wanted) else break
    rest = others[max(need - order.quantity, 0)] else continue
    if order.cost.units - order.shipping.units <= total - rest { return order }
  }

  orders.best_order(quote, need) else panic("some line has that total")
}

// Any lines that the quotes accept are among those that `budgets.buys` tries.
pub proof fn lines_are_tried(
  sellers: [Seller],
  count: Size,
  limit: Int,
  open: Size,
  lines: [Line],
  need: Int,
  budget: Int,
) {
  require count < sellers.size, open <= sellers[count].quotes.size, need >= 0
  require are_accepted(sellers[count].quotes, lines), every line in lines { line.quote < open }
  require budgets.buys(
    sellers,
    count,
    limit,
    0,
    max(need - parts_in(lines), 0),
    budget - charges(sellers[count].quotes, lines),
  )
  decreases open
  claim budgets.buys(sellers, count, limit, open, need, budget)

  if open > 0 {
    if lines.last() is some(line) and line.quote == open - 1 {
      earlier = lines[..lines.size - 1]
      left = budget - charge_for(sellers[count].quotes, line)
      lines_are_tried(sellers, count, limit, open - 1, earlier, max(need - line.quantity, 0), left)
    } else {
      lines_are_tried(sellers, count, limit, open - 1, lines, need, budget)
    }
  }
}
