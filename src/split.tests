import ./model { plain_quote }
import ./split_model { Bazaar }

// Returns each line's supplier and quantity, in the order that they print.
fn ordered(listed: [Quote], limit: SellerLimit, need: Need) -> List<(Text, Int)>? {
  sellers = quotes.sellers(listed)
  (try suggest(listed, limit, need)).shipments.flat_map(sent => {
    sent.lines.map(
      line => (Text(sellers[sent.seller].quotes[line.quote].supplier), Int(line.quantity))
    )
  })
}

fn limited(supplier: Str, stock: Need) -> Quote {
  Quote { ..plain_quote(supplier, [(1, 1)]), stock }
}

test "a single order wins a tie, and it's the first in the file" {
  listed = [
    Quote { ..limited("Ash", 6), seller: "Grove" },
    limited("Birch", 10),
    Quote { ..limited("Cedar", 10), seller: "Grove" },
  ]
  expect ordered(listed, 3, 10) == [("Birch", 10)]

  // Birch prints last, though Cedar is last in the file.
  expect ordered(listed, 3, 11) == [("Ash", 6), ("Cedar", 5)]
  expect ordered(listed, 3, 17) == [("Ash", 6), ("Cedar", 10), ("Birch", 1)]
  expect ordered(listed, 1, 17) is none and ordered(listed, 3, 27) is none
}

test "a free line is left out unless it's needed" {
  free = ["A", "B", "C"].map(name => Quote { ..plain_quote(name, [(1, 0)]), stock: 4 })
  expect ordered(free, 3, 5) == [("A", 4), ("B", 1)]
}

test "a line buys extra to reach a discount, by its own quantity" {
  tiered = Quote { ..plain_quote("Tiered", [(1, 2), (8, 1)]), stock: 8, seller: "Ash" }
  expect ordered([limited("Ash", 3), tiered], 1, 10) == [("Ash", 2), ("Tiered", 8)]
  expect ordered([Quote { ..limited("Ash", 5), pack: 5 }, tiered], 1, 10)
    == [("Ash", 5), ("Tiered", 8)]
}

test "a line buys extra to ship the seller's other lines free" {
  bags = Quote { ..limited("Bags", 4), seller: "Ash", shipping: 5, free_shipping_from: 10 }
  loose = Quote { ..bags, supplier: "Loose", stock: 10 }
  expect ordered([bags, loose], 1, 11) == [("Bags", 1), ("Loose", 10)]

  reel = Quote {
    ..bags,
    supplier: "Reel",
    breaks: plain_quote("Reel", [(50, 0.1)]).breaks,
    stock: 50,
  }

  expect ordered([reel, loose], 1, 55) == [("Reel", 50), ("Loose", 5)]
  expect ordered([reel, loose], 1, 56) == [("Reel", 50), ("Loose", 10)]
}

test "a line that isn't needed is ordered if it costs less than the fee that it drops" {
  terms = Quote { ..limited("Loose", 3), seller: "Ash", shipping: 5, free_shipping_from: 3 }
  reel = Quote {
    ..terms,
    supplier: "Reel",
    breaks: plain_quote("Reel", [(50, 0.01)]).breaks,
    stock: 50,
  }

  expect ordered([terms, reel], 1, 50) == [("Loose", 3), ("Reel", 50)]
  expect ordered([reel, terms], 1, 50) == [("Reel", 50), ("Loose", 3)]
}

test "a line goes past the largest need, if that's the cheapest way to ship free" {
  loose = Quote {
    ..plain_quote("Loose", [(1, 0.000001)]),
    shipping: 9_000,
    free_shipping_from: 5_000,
  }

  expect ordered([loose, limited("Ash", 3)], 2, 10) == [("Loose", 4_999_995_000)]
}

test "the suggested split matches trying every split, ties and all" (bazaar: Bazaar) {
  listed = bazaar.quotes()
  baskets = split_model.baskets(listed)
  for limit in 1..=4 {
    for need in 1..=split_model.max_need {
      expected = split_model.suggestion(listed, baskets, limit, need)
      expect suggest(listed, limit, need)?.total.units == expected?.sum(line => line.1.cents)
      expect ordered(listed, limit, need)
        == expected.map(lines => lines.map(line => (line.0, line.1.quantity)))
    }
  }
}
