import ./model { Market, plain_quote }

test "a rival's price break doesn't split a row, and the largest saving is kept" {
  acme = plain_quote("Acme", [(1, 0.5), (100, 0.25)])
  rival = plain_quote("Rival", [(1, 0.9), (90, 0.3)])
  plan = Plan([acme, rival], Needs { first: 1, last: 200 })
  expect plan.rows == [
    Row { needs: Needs { first: 1, last: 50 }, supplier: 0, most_saved: 0 },
    Row { needs: Needs { first: 51, last: 99 }, supplier: 0, most_saved: 19.50 },
    Row { needs: Needs { first: 100, last: 200 }, supplier: 0, most_saved: 0 },
  ]
  expect plan.unfilled is none
}

test "buying extra to ship free has a row of its own, and no fee means no new row" {
  acme = Quote { ..plain_quote("Acme", [(1, 1)]), shipping: 5, free_shipping_from: 50 }
  range = Needs { first: 1, last: 200 }
  expect Plan([acme], range).rows == [
    Row { needs: Needs { first: 1, last: 45 }, supplier: 0, most_saved: 0 },
    Row { needs: Needs { first: 46, last: 49 }, supplier: 0, most_saved: 4 },
    Row { needs: Needs { first: 50, last: 200 }, supplier: 0, most_saved: 0 },
  ]
  expect Plan([Quote { ..acme, shipping: 0 }], range).rows.size == 1
}

test "each row's advice is the best for every need in it" (market: Market) {
  quotes = market.quotes()
  plan = Plan(quotes, Needs { first: 1, last: model.max_need })
  var next = 1, previous_kind: (Int, Int, Int, Bool)? = none
  for row in plan.rows {
    expect row.needs.first == next
    next = row.needs.last + 1

    quote = quotes[row.supplier]
    smallest = suggested_order(quote, row.needs.first)
    fee = model.fee_cents(quote, smallest.quantity)
    var savings = List<Int>()
    for need in row.needs.first..=row.needs.last {
      // This is how README.md tells a buyer to read a row.
      quantity = max(need.round_up(quote.pack), smallest.quantity)
      cents = model.lowest_cents(quotes, need) else panic("a row's needs can be filled")
      expect model.cheapest(quote, need) == model.Purchase { quantity, cents }
      expect suggested_order(quote, need).tier == smallest.tier
      expect model.fee_cents(quote, quantity) == fee
      savings.push(model.saved_cents(quotes, need) else panic("a row's needs can be filled"))
    }

    expect savings.all(saved => (saved > 0) == row.is_overbuying())
    expect savings.max() == row.most_saved.units

    kind: (Int, Int, Int, Bool) = (row.supplier, smallest.tier, fee, row.is_overbuying())
    expect previous_kind != kind
    previous_kind = kind
  }

  if next <= model.max_need {
    expect model.lowest_cents(quotes, next) is none
    expect plan.unfilled == Needs { first: next, last: model.max_need }
  } else {
    expect plan.unfilled is none
  }
}
