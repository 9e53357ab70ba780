import ./model { Market, Terms, plain_quote }

fn tiered() -> Quote { plain_quote("Acme", [(1, 0.5), (10, 0.4), (100, 0.25)]) }

test "extra parts are bought only when they cost less" {
  expect best_order(tiered(), 7) == Order { quantity: 7, tier: 0, shipping: 0, cost: 3.50 }
  expect best_order(tiered(), 8) == Order { quantity: 8, tier: 0, shipping: 0, cost: 4.00 }
  expect best_order(tiered(), 9) == Order { quantity: 10, tier: 1, shipping: 0, cost: 4.00 }
  expect best_order(tiered(), 63) == Order { quantity: 100, tier: 2, shipping: 0, cost: 25.00 }
}

test "an order meets the minimum in whole packs, and pays shipping once" {
  quote = Quote { ..tiered(), minimum: 20, pack: 15, shipping: 4.99 }
  expect best_order(quote, 1) == Order { quantity: 30, tier: 1, shipping: 4.99, cost: 16.99 }
  expect best_order(quote, 61) == Order { quantity: 105, tier: 2, shipping: 4.99, cost: 31.24 }
}

test "a discount or a pack that's beyond the stock is out of reach" {
  expect best_order(Quote { ..tiered(), stock: 99 }, 63)?.quantity == 63
  expect best_order(Quote { ..tiered(), stock: 99, pack: 10 }, 91) is none
  expect best_order(Quote { ..tiered(), stock: 0 }, 1) is none
}

test "the parts are rounded once, with half a cent going up" {
  quote = plain_quote("Acme", [(1, 0.001)])
  expect [4, 5, 1_004, 1_005].map(need => best_order(quote, need)?.cost.units) == [0, 1, 100, 101]
}

test "the dearest order is still exact" {
  quote = Quote {
    ..plain_quote("Acme", [(1, 9_999_999.999999)]),
    pack: 999_999_999,
    shipping: 0.01,
  }

  expect best_order(quote, max_quantity)?.cost.units == 1_999_999_997_999_800_001
}

test "extra parts are bought to ship free only when they cost less than the fee" {
  quote = Quote { ..plain_quote("Acme", [(1, 1)]), shipping: 5, free_shipping_from: 50 }
  expect best_order(quote, 45) == Order { quantity: 45, tier: 0, shipping: 5, cost: 50 }
  expect best_order(quote, 46) == Order { quantity: 50, tier: 0, shipping: 0, cost: 50 }
  expect best_order(Quote { ..quote, pack: 3 }, 46)?.quantity == 51
  expect best_order(Quote { ..quote, stock: 49 }, 46)?.cost == 51
}

test "a discount that takes the parts under the amount brings the fee back" {
  quote = Quote { ..tiered(), shipping: 20, free_shipping_from: 30 }
  expect best_order(quote, 75) == Order { quantity: 75, tier: 1, shipping: 0, cost: 30 }
  expect just_enough(quote, 100) == Order { quantity: 100, tier: 2, shipping: 20, cost: 45 }
  expect best_order(quote, 76) == Order { quantity: 120, tier: 2, shipping: 0, cost: 30 }
}

test "parts that cost nothing ship free only from 0" {
  gift = Quote { ..plain_quote("Acme", [(1, 0)]), shipping: 5 }
  expect best_order(Quote { ..gift, free_shipping_from: 0 }, 1)?.cost == 0
  expect best_order(Quote { ..gift, free_shipping_from: 0.01 }, max_quantity)?.cost == 5
}

test "an order goes past the largest need, if that's the cheapest way to ship free" {
  quote = Quote {
    ..plain_quote("Acme", [(1, 0.000001)]),
    shipping: 10_000_000,
    free_shipping_from: 10_000_000,
  }

  expect best_order(quote, 5_000)
    == Order { quantity: 9_999_999_995_000, tier: 0, shipping: 0, cost: 10_000_000 }
  expect best_order(Quote { ..quote, pack: 999_999_999 }, 1_000_000_000)?.quantity
    == 10_000_999_989_999
}

test "a supplier's best order matches trying every order" (terms: Terms) {
  quote = terms.quote("A")
  for need in 1..=model.max_need {
    expect best_order(quote, need).map(order => (Int(order.quantity), order.cost.units))
      == model.cheapest(quote, need).map(purchase => (purchase.quantity, purchase.cents))
  }
}

test "the first supplier with the lowest cost is the cheapest" (market: Market) {
  quotes = market.quotes()
  for need in 1..=model.max_need by 7 {
    lowest = model.lowest_cents(quotes, need)
    expect cheapest_supplier(quotes, need) == quotes.find_where(
      quote => lowest is not none and model.cheapest(quote, need)?.cents == lowest
    )
  }
}
