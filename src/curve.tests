import ./model { Market, plain_quote }
import ./quotes { Money, UnitPrice, max_quantity }

type SmallNeed = Int where 1 <= it <= model.max_need

fn traced(quotes: [Quote], first: Quantity, last: Quantity) -> List<(Int, Int, Int)> {
  stretches(quotes, Needs { first, last })
    .map(stretch => (Int(stretch.needs.first), Int(stretch.needs.last), Int(stretch.supplier)))
}

test "a tie stays with the supplier that was cheapest, whichever is listed first" {
  near = plain_quote("Near", [(1, 1)])
  far = Quote { ..plain_quote("Far", [(1, 0.5)]), shipping: 10 }
  expect traced([near, far], 1, 100) == [(1, 20, 0), (21, 100, 1)]
  expect traced([far, near], 1, 100) == [(1, 20, 1), (21, 100, 0)]
}

test "cut tape wins back the quantities just past a whole reel" {
  tape = plain_quote("Tape", [(1, 0.10)])
  reel = Quote { ..plain_quote("Reel", [(1, 0.06)]), pack: 1_000 }
  expect traced([tape, reel], 1, max_quantity)
    == [(1, 600, 0), (601, 1_000, 1), (1_001, 1_200, 0), (1_201, max_quantity, 1)]
}

test "the line passes on when stock runs out, and ends with the last of it" {
  cheap = Quote { ..plain_quote("Cheap", [(1, 1)]), stock: 10 }
  dear = Quote { ..plain_quote("Dear", [(1, 2)]), stock: 55, pack: 10 }
  expect traced([cheap, dear], 1, 100) == [(1, 10, 0), (11, 50, 1)]
  expect traced([cheap, dear], 11, 11) == [(11, 11, 1)]
  expect traced([cheap, dear], 51, 100).is_empty()
}

test "the stretches match trying every need" (market: Market, a: SmallNeed, b: SmallNeed) {
  quotes = market.quotes()
  var expected = List<(Int, Int, Int)>()
  for need in min(a, b)..=max(a, b) {
    lowest = model.lowest_cents(quotes, need) else break
    costs = quotes.map(quote => model.cheapest(quote, need)?.cents)
    if expected.size > 0 and costs[expected[expected.size - 1].2] == lowest {
      expected[expected.size - 1].1 = need
    } else {
      expected.push((need, need, costs.find(lowest) else panic("somebody has the lowest cost")))
    }
  }

  expect traced(quotes, min(a, b), max(a, b)) == expected
}

test "suppliers whose prices run side by side are traced at once" {
  one = Quote { ..plain_quote("One", [(1, 1), (100, 0.9)]), pack: each(1, 5) }
  expect traced([one, Quote { ..one, supplier: "Twin" }], 1, max_quantity) == [(1, max_quantity, 0)]
  expect traced(
    [Quote { ..one, supplier: "Posted", pack: 1, shipping: 4.01 }, one],
    1,
    max_quantity,
  ) == [(1, max_quantity, 1)]
}

test "a millionth off the price repays the shipping at an exact quantity" {
  near = plain_quote("Near", [(1, 1)])
  far = Quote { ..plain_quote("Far", [(1, 0.999999)]), shipping: 500 }
  expect traced([near, far], 1, max_quantity)
    == [(1, 500_005_000, 0), (500_005_001, max_quantity, 1)]
}

test "a larger pack whose waste only ever equals a rival's shipping is traced at once" {
  tens = Quote { ..plain_quote("Tens", [(1, 1)]), pack: 10 }
  fives = Quote { ..plain_quote("Fives", [(1, 1)]), pack: 5, shipping: 5 }
  expect traced([tens, fives], 1, max_quantity) == [(1, max_quantity, 0)]
}

test "a larger pack whose waste is always rounded away is traced at once" {
  pairs = Quote { ..plain_quote("Pairs", [(1, 0.005)]), pack: 2 }
  singles = plain_quote("Singles", [(1, 0.005)])
  expect traced([pairs, singles], 1, max_quantity) == [(1, max_quantity, 0)]
}

test "suppliers that run side by side up to free shipping, and after it, are traced at once" {
  one = Quote {
    ..plain_quote("One", [(1, 0.005)]),
    pack: each(1, 2),
    shipping: each(0, 5, 100_000),
    free_shipping_from: 2_000_000,
  }

  twin = Quote { ..one, supplier: "Twin", pack: 1 }
  expect traced([one, twin], 1, max_quantity) == [(1, max_quantity, 0)]
  expect traced([one, Quote { ..twin, free_shipping_from: none }], 1, max_quantity)
    == [(1, max_quantity, 0)]
}

test "a rival that only ships free far up the range takes over at an exact quantity" {
  pairs = Quote { ..plain_quote("Pairs", [(1, 0.005)]), pack: 2, shipping: 5 }
  singles = Quote { ..pairs, supplier: "Singles", pack: 1, free_shipping_from: 2_000_000 }
  expect traced([pairs, singles], 1, max_quantity)
    == [(1, 399_999_000, 0), (399_999_001, max_quantity, 1)]
}

type SmallPack = Int where 1 <= it <= 12
type QuarterCents = Int where 1 <= it <= 16

// Two suppliers are hardest to tell apart where their prices are equal or nearly so, and one's
// shipping is within a cent of what the other's packs can waste. The test's time limit is the check
// on speed: a search that takes the needs a pack at a time gets nowhere near a billion.
test "however close two suppliers are, the next crossover is found at once" (
  packs: (SmallPack, SmallPack),
  quarters: QuarterCents,
  discount_from: SmallNeed,
) {
  price = quarters * 2_500
  waste = (packs.0 - packs.0.gcd(packs.1)) * price / 10_000
  for millionths in -1..=1 {
    for shipping in max(waste - 1, 0)..=waste + 1 {
      quotes = [(packs.0, price, 0), (packs.1, price + millionths, shipping)].map(terms => Quote {
        ..plain_quote("Close", [(1, 1), (discount_from + 1, UnitPrice.units(terms.1))]),
        pack: terms.0,
        shipping: Money.units(terms.2),
      })

      leader = orders.cheapest_supplier(quotes, discount_from) else panic("there's no stock limit")
      last = last_win(quotes, leader, Needs { first: discount_from, last: max_quantity })
      expect is_lowest(quotes, leader, last)
      expect last == max_quantity or not is_lowest(quotes, leader, last + 1)
    }
  }
}

type Dollars = Int where 0 <= it <= 10_000_000

// As above, but each supplier may drop its fee anywhere in the range.
test "wherever two close suppliers begin to ship free, the next crossover is found at once" (
  packs: (SmallPack, SmallPack),
  quarters: QuarterCents,
  amounts: (Dollars?, Dollars?),
  first: Quantity,
) {
  price = quarters * 2_500
  waste = (packs.0 - packs.0.gcd(packs.1)) * price / 10_000
  for millionths in -1..=1 {
    for extra in max(waste - 1, 0)..=waste + 1 {
      both = [
        (packs.0, price, 500, amounts.0),
        (packs.1, price + millionths, 500 + extra, amounts.1),
      ]
      quotes = both.map(terms => Quote {
        ..plain_quote("Close", [(1, UnitPrice.units(terms.1))]),
        pack: terms.0,
        shipping: Money.units(terms.2),
        free_shipping_from: terms.3.map(dollars => Money.units(dollars * 100)),
      })

      leader = orders.cheapest_supplier(quotes, first) else panic("there's no stock limit")
      last = last_win(quotes, leader, Needs { first, last: max_quantity })
      expect is_lowest(quotes, leader, last)
      expect last == max_quantity or not is_lowest(quotes, leader, last + 1)
    }
  }
}

fn is_lowest(quotes: [Quote], supplier: Size, need: Quantity) -> Bool {
  best_order(quotes[supplier], need)?.cost == orders.best_cost(quotes, need)
}
