// The terms that the proofs about splits share. They say which needs a budget can cover, by
// choosing one line at a time, and none of them is ever run.
import ./costs { Cents, is_within }
import ./orders { line_cents }
import ./quotes { Quote, Seller }

// It's a record so that a claim about every budget isn't limited to 64 bits.
pub spec data Budget { cents: Int }

// What's still owed of a seller's fee, once this line is ordered.
pub spec fn fee_after(quote: Quote, tier: Int, quantity: Int, fee: Int) -> Int {
  if orders.ships_free(quote, tier, quantity) { 0 } else { fee }
}

// The budget covers the need with lines from the first `open` quotes, and whatever `others` charges
// for the rest. It covers the fee too, unless one of those lines ships free.
pub spec fn buys_lines(
  others: [Cents?],
  quotes: [Quote],
  open: Int,
  need: Int,
  budget: Int,
  fee: Int,
) -> Bool {
  decreases max(open, 0)

  if not (0 < open <= quotes.size) { return is_within(others, need, budget - fee) }
  buys_lines(others, quotes, open - 1, need, budget, fee) or any tier: Int, quantity: Int {
    orders.sells(quotes[open - 1], tier, quantity)
      and buys_lines(
        others,
        quotes,
        open - 1,
        max(need - quantity, 0),
        budget - line_cents(quotes[open - 1], tier, quantity),
        fee_after(quotes[open - 1], tier, quantity, fee),
      )
  }
}

// The table has the lowest budget that `buys_lines`, for each need.
pub spec fn prices_lines(
  table: [Cents?],
  others: [Cents?],
  quotes: [Quote],
  open: Int,
  fee: Int,
) -> Bool {
  table.size == others.size and every need in 0..table.size, budget: Budget {
    is_within(table, need, budget.cents)
      == buys_lines(others, quotes, open, need, budget.cents, fee)
  }
}

// The budget covers the need with at most `limit` of the first `count` sellers.
pub spec fn buys(sellers: [Seller], count: Int, limit: Int, need: Int, budget: Int) -> Bool {
  buys_with(sellers, count, limit, 0, need, budget, 0)
}

// The same, with lines from the first `open` quotes of the next seller too. That one is owed `fee`,
// unless one of those lines ships free.
pub spec fn buys_with(
  sellers: [Seller],
  count: Int,
  limit: Int,
  open: Int,
  need: Int,
  budget: Int,
  fee: Int,
) -> Bool {
  decreases (max(count, 0), max(open, 0))

  if 0 <= count < sellers.size and 0 < open <= sellers[count].quotes.size {
    quote = sellers[count].quotes[open - 1]
    return buys_with(sellers, count, limit, open - 1, need, budget, fee)
      or any tier: Int, quantity: Int {
        orders.sells(quote, tier, quantity)
          and buys_with(
            sellers,
            count,
            limit,
            open - 1,
            max(need - quantity, 0),
            budget - line_cents(quote, tier, quantity),
            fee_after(quote, tier, quantity, fee),
          )
      }
  }

  left = budget - fee
  if not (0 < count <= sellers.size) { return need == 0 and left >= 0 }
  seller = sellers[count - 1]
  buys_with(sellers, count - 1, limit, 0, need, left, 0)
    or (limit > 0
      and buys_with(
        sellers,
        count - 1,
        limit - 1,
        seller.quotes.size,
        need,
        left,
        seller.shipping.units,
      ))
}

// The table has the lowest budget that `buys`, for each need.
pub spec fn prices(table: [Cents?], sellers: [Seller], count: Int, limit: Int) -> Bool {
  every need in 0..table.size, budget: Budget {
    is_within(table, need, budget.cents) == buys(sellers, count, limit, need, budget.cents)
  }
}

// A table can stand in for the sellers that it prices.
pub proof fn stands_in(
  table: [Cents?],
  sellers: [Seller],
  count: Int,
  limit: Int,
  open: Int,
  need: Int,
  budget: Budget,
  fee: Int,
) {
  require prices(table, sellers, count, limit), 0 <= need < table.size
  require 0 <= count < sellers.size, 0 <= open <= sellers[count].quotes.size
  decreases open
  claim buys_lines(table, sellers[count].quotes, open, need, budget.cents, fee)
    == buys_with(sellers, count, limit, open, need, budget.cents, fee)

  if open > 0 {
    quotes = sellers[count].quotes
    stands_in(table, sellers, count, limit, open - 1, need, budget, fee)
    prove every tier: Int, quantity: Int {
      if orders.sells(quotes[open - 1], tier, quantity) {
        left = budget.cents - line_cents(quotes[open - 1], tier, quantity)
        owed = fee_after(quotes[open - 1], tier, quantity, fee)
        buys_lines(table, quotes, open - 1, max(need - quantity, 0), left, owed)
          == buys_with(sellers, count, limit, open - 1, max(need - quantity, 0), left, owed)
      }
    } by {
      left = Budget { cents: budget.cents - line_cents(quotes[open - 1], tier, quantity) }
      owed = fee_after(quotes[open - 1], tier, quantity, fee)
      stands_in(table, sellers, count, limit, open - 1, max(need - quantity, 0), left, owed)
    }
  }
}

// Each cost in `after` is the lower of doing without the seller, and ordering lines from it.
pub spec fn adds_seller(
  unused: [Cents?],
  others: [Cents?],
  after: [Cents?],
  seller: Seller,
) -> Bool {
  after.size == unused.size
    and others.size == unused.size
    and every need in 0..after.size, budget: Budget {
      is_within(after, need, budget.cents)
        == (is_within(unused, need, budget.cents)
          or buys_lines(
            others, seller.quotes, seller.quotes.size, need, budget.cents, seller.shipping.units,
          ))
    }
}

pub proof fn one_more_seller(
  unused: [Cents?],
  others: [Cents?],
  after: [Cents?],
  sellers: [Seller],
  count: Size,
  limit: Int,
) {
  require count < sellers.size, limit > 0, adds_seller(unused, others, after, sellers[count])
  require prices(unused, sellers, count, limit), prices(others, sellers, count, limit - 1)
  claim prices(after, sellers, count + 1, limit)

  prove every need in 0..after.size, budget: Budget {
    is_within(after, need, budget.cents) == buys(sellers, count + 1, limit, need, budget.cents)
  } by {
    stands_in(
      others,
      sellers,
      count,
      limit - 1,
      sellers[count].quotes.size,
      need,
      budget,
      sellers[count].shipping.units,
    )
  }
}

// A larger budget and more sellers buy whatever less does.
pub proof fn more_buys_as_much(
  sellers: [Seller],
  count: Int,
  limit: Int,
  open: Int,
  need: Int,
  budget: Int,
  fee: Int,
  more_sellers: Int,
  more_cents: Int,
) {
  require more_sellers >= limit, more_cents >= budget
  decreases (max(count, 0), max(open, 0))
  claim if buys_with(sellers, count, limit, open, need, budget, fee) {
    buys_with(sellers, count, more_sellers, open, need, more_cents, fee)
  }

  if 0 <= count < sellers.size and 0 < open <= sellers[count].quotes.size {
    quote = sellers[count].quotes[open - 1]
    more_buys_as_much(sellers, count, limit, open - 1, need, budget, fee, more_sellers, more_cents)
    prove every tier: Int, quantity: Int {
      if buys_with(
        sellers,
        count,
        limit,
        open - 1,
        max(need - quantity, 0),
        budget - line_cents(quote, tier, quantity),
        fee_after(quote, tier, quantity, fee),
      ) {
        buys_with(
          sellers,
          count,
          more_sellers,
          open - 1,
          max(need - quantity, 0),
          more_cents - line_cents(quote, tier, quantity),
          fee_after(quote, tier, quantity, fee),
        )
      }
    } by {
      cents = line_cents(quote, tier, quantity)
      more_buys_as_much(
        sellers,
        count,
        limit,
        open - 1,
        max(need - quantity, 0),
        budget - cents,
        fee_after(quote, tier, quantity, fee),
        more_sellers,
        more_cents - cents,
      )
    }
  } else if 0 < count <= sellers.size {
    seller = sellers[count - 1]
    more_buys_as_much(
      sellers,
      count - 1,
      limit,
      0,
      need,
      budget - fee,
      0,
      more_sellers,
      more_cents - fee,
    )
    more_buys_as_much(
      sellers,
      count - 1,
      limit - 1,
      seller.quotes.size,
      need,
      budget - fee,
      seller.shipping.units,
      more_sellers - 1,
      more_cents - fee,
    )
  }
}
