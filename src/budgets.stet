// The terms that the proofs about splits share. They say which needs a budget can cover, by
// choosing one line at a time, and none of them is ever run.
import ./costs { Cents, is_within }
import ./orders { line_cents }
import ./quotes { Quote, Seller }

// It's a record so that a claim about every budget isn't limited to 64 bits.
pub spec data Budget { cents: Int }

// The budget covers the need with lines from the first `open` quotes, before their shipping, and
// whatever `others` charges for the rest.
pub spec fn buys_lines(
  others: [Cents?],
  quotes: [Quote],
  open: Int,
  need: Int,
  budget: Int,
) -> Bool {
  decreases max(open, 0)

  if not (0 < open <= quotes.size) { return is_within(others, need, budget) }
  buys_lines(others, quotes, open - 1, need, budget) or any tier: Int, quantity: Int {
    orders.sells(quotes[open - 1], tier, quantity)
      and buys_lines(
        others,
        quotes,
        open - 1,
        max(need - quantity, 0),
        budget - line_cents(quotes[open - 1], tier, quantity),
      )
  }
}

// The table has the lowest budget that `buys_lines`, for each need.
pub spec fn prices_lines(table: [Cents?], others: [Cents?], quotes: [Quote], open: Int) -> Bool {
  table.size == others.size and every need in 0..table.size, budget: Budget {
    is_within(table, need, budget.cents) == buys_lines(others, quotes, open, need, budget.cents)
  }
}

pub proof fn one_more_quote(
  before: [Cents?],
  after: [Cents?],
  others: [Cents?],
  quotes: [Quote],
  open: Size,
) {
  require open < quotes.size, prices_lines(before, others, quotes, open)
  require costs.adds_quote(before, after, quotes[open], quotes[open].breaks.size)
  claim prices_lines(after, others, quotes, open + 1)

  prove every need in 0..after.size, budget: Budget {
    is_within(after, need, budget.cents) == buys_lines(others, quotes, open + 1, need, budget.cents)
  }
}

// The budget covers the need with at most `limit` of the first `count` sellers, and with lines from
// the first `open` quotes of the next, whose shipping is already paid.
pub spec fn buys(
  sellers: [Seller],
  count: Int,
  limit: Int,
  open: Int,
  need: Int,
  budget: Int,
) -> Bool {
  decreases (max(count, 0), max(open, 0))

  if 0 <= count < sellers.size and 0 < open <= sellers[count].quotes.size {
    quote = sellers[count].quotes[open - 1]
    return buys(sellers, count, limit, open - 1, need, budget) or any tier: Int, quantity: Int {
      orders.sells(quote, tier, quantity)
        and buys(
          sellers,
          count,
          limit,
          open - 1,
          max(need - quantity, 0),
          budget - line_cents(quote, tier, quantity),
        )
    }
  }

  if not (0 < count <= sellers.size) { return need == 0 and budget >= 0 }
  seller = sellers[count - 1]
  buys(sellers, count - 1, limit, 0, need, budget)
    or (limit > 0
      and buys(
        sellers,
        count - 1,
        limit - 1,
        seller.quotes.size,
        need,
        budget - seller.shipping.units,
      ))
}

// The table has the lowest budget that `buys`, for each need.
pub spec fn prices(table: [Cents?], sellers: [Seller], count: Int, limit: Int) -> Bool {
  every need in 0..table.size, budget: Budget {
    is_within(table, need, budget.cents) == buys(sellers, count, limit, 0, need, budget.cents)
  }
}

// A table can stand in for the sellers that it prices.
pub proof fn stands_in(
  table: [Cents?],
  sellers: [Seller],
  count: Int,
  limit: Int,
  open: Int,
  need: Int,
  budget: Budget,
) {
  require prices(table, sellers, count, limit), 0 <= need < table.size
  require 0 <= count < sellers.size, 0 <= open <= sellers[count].quotes.size
  decreases open
  claim buys_lines(table, sellers[count].quotes, open, need, budget.cents)
    == buys(sellers, count, limit, open, need, budget.cents)

  if open > 0 {
    quotes = sellers[count].quotes
    stands_in(table, sellers, count, limit, open - 1, need, budget)
    prove every tier: Int, quantity: Int {
      if orders.sells(quotes[open - 1], tier, quantity) {
        left = budget.cents - line_cents(quotes[open - 1], tier, quantity)
        buys_lines(table, quotes, open - 1, max(need - quantity, 0), left)
          == buys(sellers, count, limit, open - 1, max(need - quantity, 0), left)
      }
    } by {
      stands_in(table, sellers, count, limit, open - 1, max(need - quantity, 0), Budget {
        cents: budget.cents - line_cents(quotes[open - 1], tier, quantity),
      })
    }
  }
}

// Each cost in `after` is the lower of doing without the seller, and paying its shipping.
pub spec fn adds_seller(
  unused: [Cents?],
  beside: [Cents?],
  after: [Cents?],
  seller: Seller,
) -> Bool {
  after.size == unused.size
    and beside.size == unused.size
    and every need in 0..after.size, budget: Budget {
      is_within(after, need, budget.cents)
        == (is_within(unused, need, budget.cents)
          or buys_lines(
            beside,
            seller.quotes,
            seller.quotes.size,
            need,
            budget.cents - seller.shipping.units,
          ))
    }
}

pub proof fn one_more_seller(
  unused: [Cents?],
  beside: [Cents?],
  after: [Cents?],
  sellers: [Seller],
  count: Size,
  limit: Int,
) {
  require count < sellers.size, limit > 0, adds_seller(unused, beside, after, sellers[count])
  require prices(unused, sellers, count, limit), prices(beside, sellers, count, limit - 1)
  claim prices(after, sellers, count + 1, limit)

  prove every need in 0..after.size, budget: Budget {
    is_within(after, need, budget.cents) == buys(sellers, count + 1, limit, 0, need, budget.cents)
  } by {
    stands_in(beside, sellers, count, limit - 1, sellers[count].quotes.size, need, Budget {
      cents: budget.cents - sellers[count].shipping.units,
    })
  }
}

// A larger budget and more sellers buy whatever less does.
pub proof fn more_buys_as_much(
  sellers: [Seller],
  count: Int,
  limit: Int,
  open: Int,
  need: Int,
  budget: Int,
  more_sellers: Int,
  more_cents: Int,
) {
  require more_sellers >= limit, more_cents >= budget
  decreases (max(count, 0), max(open, 0))
  claim if buys(sellers, count, limit, open, need, budget) {
    buys(sellers, count, more_sellers, open, need, more_cents)
  }

  if 0 <= count < sellers.size and 0 < open <= sellers[count].quotes.size {
    quote = sellers[count].quotes[open - 1]
    more_buys_as_much(sellers, count, limit, open - 1, need, budget, more_sellers, more_cents)
    prove every tier: Int, quantity: Int {
      if buys(
        sellers,
        count,
        limit,
        open - 1,
        max(need - quantity, 0),
        budget - line_cents(quote, tier, quantity),
      ) {
        buys(
          sellers,
          count,
          more_sellers,
          open - 1,
          max(need - quantity, 0),
          more_cents - line_cents(quote, tier, quantity),
        )
      }
    } by {
      cents = line_cents(quote, tier, quantity)
      more_buys_as_much(
        sellers,
        count,
        limit,
        open - 1,
        max(need - quantity, 0),
        budget - cents,
        more_sellers,
        more_cents - cents,
      )
    }
  } else if 0 < count <= sellers.size {
    seller = sellers[count - 1]
    fee = seller.shipping.units
    more_buys_as_much(sellers, count - 1, limit, 0, need, budget, more_sellers, more_cents)
    more_buys_as_much(
      sellers,
      count - 1,
      limit - 1,
      seller.quotes.size,
      need,
      budget - fee,
      more_sellers - 1,
      more_cents - fee,
    )
  }
}
