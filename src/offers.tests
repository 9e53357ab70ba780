import ./costs { with_no_quotes }
import ./model { Market, plain_quote }
import ./quotes { max_quantity }

fn with_line(before: Costs, quote: Quote) -> Costs { with_quote(before, before, quote) }

test "a line is rounded by itself, and pays no shipping" {
  quote = Quote { ..plain_quote("A", [(1, 0.004)]), stock: 2, shipping: 5 }
  once = with_line(with_no_quotes(5), quote)
  expect once == [0, 0, 1, none, none, none]
  expect with_line(once, quote) == [0, 0, 0, 1, 2, none]
}

test "a line that ships free is added to the costs that have no fee" {
  quote = Quote { ..plain_quote("A", [(1, 0.01)]), stock: 3, free_shipping_from: 0.03 }
  expect with_quote([1, 9, none, none, none], [0, 8, none, none, none], quote) == [1, 2, 3, 3, 11]
}

test "adding a quote matches trying each of its lines" (market: Market) {
  var before = with_no_quotes(model.max_need)
  for quote in market.quotes() {
    after = with_line(before, quote)
    lines = model.purchases(Quote { ..quote, shipping: 0 }, 1)
    for need in 0..=model.max_need {
      var totals = lines.filter_map(line => (try before[max(need - line.quantity, 0)]) + line.cents)
      if before[need] is some(without) { totals.push(without) }
      expect after[need] == totals.min()
    }

    before = after
  }
}

test "the dearest lines are still exact" {
  dearest = plain_quote("Dearest", [(1, 9_999_999.999999)])
  reels =
    with_line(with_no_quotes(9), Quote { ..dearest, pack: 999_999_999, minimum: max_quantity })
  expect reels[9] == 1_999_999_997_999_800_000
  expect with_line(reels, Quote { ..dearest, stock: 8 })[8..] == [8_000_000_000, reels[9]]
}
