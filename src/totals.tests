import ./model { plain_quote }
import ./quotes { Quote }
import ./split_model { Bazaar }

test "a seller ships once, and counts once against the limit" {
  tape = Quote { ..plain_quote("Tape", [(1, 0.02)]), seller: "Ash", stock: 1, shipping: 0.10 }
  bags = Quote { ..tape, supplier: "Bags" }
  other = Quote { ..plain_quote("Birch", [(1, 0.05)]), stock: 1 }
  sellers = quotes.sellers([tape, other, bags])
  expect lowest(sellers, 1, 4) == [0, 5, 14, none, none]
  expect lowest(sellers, each(2, 3), 4) == [0, 5, 14, 19, none]
}

test "the lowest totals match trying every split" (bazaar: Bazaar) {
  sellers = quotes.sellers(bazaar.quotes())
  baskets = split_model.baskets(bazaar.quotes())
  for limit in 1..=5 {
    for need, total in lowest(sellers, limit, split_model.max_need) {
      expect total == split_model.cheapest(baskets, limit, need)?.cents
    }
  }
}
