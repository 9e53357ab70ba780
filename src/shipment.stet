// Chooses the lines to order from one seller.
import ./budgets { Budget }
import ./costs { Cents, Costs, Need, is_within }
import ./offers
import ./orders { Order, line_cents }
import ./quotes { Fee, Money, Quote, Seller }
import ./tally { Tally }

// `quote` is a position among the seller's quotes. Shipping is charged by the seller, not the line.
pub data Line { quote: Size, tier: Size, quantity: Int, parts_cost: Money }

// Each line keeps its quote's terms. They're in the quotes' order, so no quote gives two.
pub spec fn are_accepted(quotes: [Quote], lines: [Line]) -> Bool {
  (every line in lines {
    line.quote < quotes.size and orders.sells(quotes[line.quote], line.tier, line.quantity)
  })
    and every later in 0..lines.size, earlier in 0..later {
      lines[earlier].quote < lines[later].quote
    }
}

pub spec fn parts_in(lines: [Line]) -> Int { lines.sum(line => line.quantity) }

// What the quotes charge for a line, whatever its own `parts_cost` says.
pub spec fn charge_for(quotes: [Quote], line: Line) -> Int {
  quote = quotes.get(line.quote) else return 0
  line_cents(quote, line.tier, line.quantity)
}

pub spec fn charges(quotes: [Quote], lines: [Line]) -> Int {
  lines.sum(line => charge_for(quotes, line))
}

pub spec fn are_priced(quotes: [Quote], lines: [Line]) -> Bool {
  every line in lines { line.parts_cost.units == charge_for(quotes, line) }
}

// The fee is dropped if any one line reaches the amount by itself.
pub spec fn fee_for(quotes: [Quote], lines: [Line], fee: Int) -> Int {
  if lines.any(line => ships_free(quotes, line)) { 0 } else { fee }
}

spec fn ships_free(quotes: [Quote], line: Line) -> Bool {
  quotes.get(line.quote) is some(quote) and orders.ships_free(quote, line.tier, line.quantity)
}

// What the seller charges in all: each line, rounded by itself, and any shipping once.
pub spec fn invoice(seller: Seller, lines: [Line]) -> Int {
  charges(seller.quotes, lines) + fee_for(seller.quotes, lines, seller.shipping.units)
}

pub fn shipping(seller: Seller, lines: [Line]) -> Fee {
  proved require are_accepted(seller.quotes, lines) and are_priced(seller.quotes, lines)
  claim result.units == fee_for(seller.quotes, lines, seller.shipping.units)

  is_free =
    lines.any(line => orders.is_enough_to_ship_free(seller.quotes[line.quote], line.parts_cost))
  if is_free { 0 } else { seller.shipping }
}

pub fn line_of(quote: Size, order: Order) -> Line {
  Line { quote, tier: order.tier, quantity: order.quantity, parts_cost: order.parts_cost() }
}

// Returns the lines that make the need cheapest, where `others` has the cost of what they leave.
// Of those that tie, they take the fewest parts from the last quote, then the one before, and so
// on.
pub fn cheapest_lines(others: Costs, seller: Seller, need: Need) -> List<Line> {
  require need < others.size
  claim are_accepted(seller.quotes, result)
    and are_priced(seller.quotes, result)
    and parts_in(result) >= 0
  claim every budget: Budget {
    if budgets.buys_lines(
      others, seller.quotes, seller.quotes.size, need, budget.cents, seller.shipping.units,
    ) {
      is_within(others, max(need - parts_in(result), 0), budget.cents - invoice(seller, result))
    }
  }

  quotes = seller.quotes
  var tallies: List<Tally> = [Tally.first(others, seller)]
  for i in 0..quotes.size {
    invariant tallies.size == i + 1
    invariant every open in 0..i + 1 { tallies[open].is_right(others, seller, open) }
    invariant every open in 0..i { tallies[open + 1].follows(tallies[open], quotes[open]) }

    tallies.push(tallies[i].next(seller, i))
  }

  var lines = List<Line>(), rest: Size = need, is_waived = false
  for quote in reverse 0..quotes.size {
    invariant are_accepted(quotes, lines) and are_priced(quotes, lines) and parts_in(lines) >= 0
    invariant every line in lines { line.quote >= quote }
    invariant rest == max(need - parts_in(lines), 0)
    invariant is_waived == lines.any(line => ships_free(quotes, line))
    invariant if is_waived {
      quote < quotes.size and seller.free_shipping_from is not none
    }

    invariant if tallies[quotes.size].owing[need] is some(whole) {
      is_within(tallies[quote].table(is_waived), rest, whole - charges(quotes, lines))
    }

    total = tallies[quote + 1].table(is_waived)[rest]
      else panic("these quotes were chosen for covering the need")
    before = tallies[quote].table(is_waived)
    if before[rest] == total { continue }
    order = smallest_order(before, tallies[quote].table(true), quotes[quote], rest, total)
    line = line_of(quote, order)
    if orders.is_enough_to_ship_free(quotes[quote], line.parts_cost) { is_waived = true }
    lines.insert(0, line)
    rest = max(rest - line.quantity, 0)
  }

  lines
}

// Returns the smallest line that brings the need's cost down to `total`. What it leaves has the
// cost in `before`, or in `waived` if it ships free. Dropping the fee can make a line worth
// ordering for a need of 0.
fn smallest_order(before: Costs, waived: Costs, quote: Quote, need: Size, total: Cents) -> Order {
  require need < before.size, waived.size == before.size
  proved require any tier: Int, quantity: Int {
    is_line_for(before, waived, quote, need, total, tier, quantity)
  }

  claim orders.is_sound(result, quote, 1)
  claim is_line_for(before, waived, quote, need, total, result.tier, result.quantity)

  for wanted in 1..need {
    invariant every tier: Int, quantity: Int {
      if quantity < wanted {
        not is_line_for(before, waived, quote, need, total, tier, quantity)
      }
    }

    order = orders.just_enough(quote, wanted) else break
    if meets_total(before, waived, quote, need, total, order) { return order }
  }

  // Any larger line covers the need by itself. At each price, only the smallest can be cheapest, or
  // else the smallest that ships free.
  for tier in 0..quote.breaks.size {
    invariant every tried in 0..tier, quantity: Int {
      not is_line_for(before, waived, quote, need, total, tried, quantity)
    }

    smallest = orders.order_in_tier(quote, tier, max(need, 1)) else continue
    if meets_total(before, waived, quote, need, total, smallest) { return smallest }
    free = orders.order_in_tier(quote, tier, max(need, 1), only_free: true) else continue
    if meets_total(before, waived, quote, need, total, free) { return free }
  }

  // No line was missed, so this is never reached.
  prove false
  panic("some line has that total")
}

// The quote sells this line, and with it the need costs no more than `total`.
spec fn is_line_for(
  before: [Cents?],
  waived: [Cents?],
  quote: Quote,
  need: Int,
  total: Int,
  tier: Int,
  quantity: Int,
) -> Bool {
  orders.sells(quote, tier, quantity)
    and offers.cost_of_rest(before, waived, quote, tier, quantity, need) is some(rest)
    and rest + line_cents(quote, tier, quantity) <= total
}

fn meets_total(
  before: Costs,
  waived: Costs,
  quote: Quote,
  need: Size,
  total: Cents,
  order: Order,
) -> Bool {
  proved require need < before.size, waived.size == before.size, orders.is_sound(order, quote, 1)
  claim result == is_line_for(before, waived, quote, need, total, order.tier, order.quantity)

  parts = order.parts_cost()
  left = max(need - order.quantity, 0)
  rest = if orders.is_enough_to_ship_free(quote, parts) { waived[left] } else { before[left] }
  rest is some(cents) and parts.units <= total - cents
}

// Any lines that the quotes accept are among those that `budgets.buys` tries.
pub proof fn lines_are_tried(
  sellers: [Seller],
  count: Size,
  limit: Int,
  open: Size,
  lines: [Line],
  need: Int,
  budget: Int,
  fee: Int,
) {
  require count < sellers.size, open <= sellers[count].quotes.size, need >= 0
  require are_accepted(sellers[count].quotes, lines), every line in lines { line.quote < open }
  require budgets.buys(
    sellers,
    count,
    limit,
    max(need - parts_in(lines), 0),
    budget - charges(sellers[count].quotes, lines) - fee_for(sellers[count].quotes, lines, fee),
  )
  decreases open
  claim budgets.buys_with(sellers, count, limit, open, need, budget, fee)

  if open > 0 {
    if lines.last() is some(line) and line.quote == open - 1 {
      earlier = lines[..lines.size - 1]
      left = budget - charge_for(sellers[count].quotes, line)
      owed = budgets.fee_after(sellers[count].quotes[line.quote], line.tier, line.quantity, fee)
      lines_are_tried(
        sellers,
        count,
        limit,
        open - 1,
        earlier,
        max(need - line.quantity, 0),
        left,
        owed,
      )
    } else {
      lines_are_tried(sellers, count, limit, open - 1, lines, need, budget, fee)
    }
  }
}
