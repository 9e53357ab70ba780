import ./model { plain_quote }
import ./quotes { Money, Quote }
import ./split_model { Bazaar }

test "a seller ships once, and counts once against the limit" {
  tape = Quote { ..plain_quote("Tape", [(1, 0.02)]), seller: "Ash", stock: 1, shipping: 0.10 }
  bags = Quote { ..tape, supplier: "Bags" }
  other = Quote { ..plain_quote("Birch", [(1, 0.05)]), stock: 1 }
  sellers = quotes.sellers([tape, other, bags])
  expect lowest(sellers, 1, 4) == [0, 5, 14, none, none]
  expect lowest(sellers, each(2, 3), 4) == [0, 5, 14, 19, none]
}

test "the lowest totals match trying every split" (bazaar: Bazaar) {
  sellers = quotes.sellers(bazaar.quotes())
  baskets = split_model.baskets(bazaar.quotes())
  for limit in 1..=5 {
    for need, total in lowest(sellers, limit, split_model.max_need) {
      expect total == split_model.cheapest(baskets, limit, need)?.cents
    }
  }
}

test "stages are the same whether they were kept or worked out again" {
  sellers = quotes.sellers(List.filled_by(each(1, 2, 10, 36), n => {
    Quote {
      ..plain_quote("Supplier {n}", [(1, 1)]),
      stock: n % 7 + 1,
      shipping: Money.units(n % 5),
    }
  }))

  (limit, room) = (each(1, 4, allowance(none)), each(0, 2_000, ample_room))
  var stages: List<Stage> = [Stage.first(40)], kept = List<Stage>()
  for count in 0..sellers.size { stages.push(stages[count].next(sellers, limit)) }
  for count in reverse 0..=sellers.size {
    expect recall(edit kept, sellers, limit, 40, count, room) == stages[count]
    expect room > 0 or kept.size <= 2 * sellers.size.isqrt()
    expect room < ample_room or kept.size == count
  }
}
