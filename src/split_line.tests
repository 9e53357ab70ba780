import ./model { plain_quote }
import ./orders
import ./picture { Picture, Request }
import ./samples
import ./split_model { Bazaar }
import ./totals { SellerLimit }

fn drawn(listed: [Quote], first: Quantity, last: Quantity, limit: SellerLimit) -> Picture {
  Request { quotes: listed, range: Needs { first, last }, split: true, sellers: limit }.picture()
}

// Whether a need's total is below the traced line, or past its end.
fn is_wanted(shown: Picture, lowest: [Int?], need: Quantity) -> Bool {
  total = lowest[need] else return false
  orders.best_cost(shown.quotes, need) is not some(single) or total < single.units
}

fn expect_true_line(shown: Picture, lowest: [Int?], limit: SellerLimit) {
  among = if limit == 1 { "at most 1 seller" } else { "at most {limit} sellers" }
  pieces = shown.all("split")
  spans = pieces.map(piece => (piece.left(), piece.right()))
  expect shown.legend.get("Split order, {among}")?.class == pieces.first().map(_ => "split")

  // Each need that should be drawn is, and whatever is drawn is within a pixel of such a need.
  for need in shown.range.first..=shown.range.last {
    if not is_wanted(shown, lowest, need) { continue }
    (left, right) = (shown.x(need) + picture.rounding, shown.x(need + 1) - picture.rounding)
    expect spans.any(span => span.0 <= left and right <= span.1)
  }

  for piece in pieces {
    expect piece.right() - piece.left() > 0.35
    expect shown.area.top() < piece.top() and piece.bottom() < shown.area.bottom()
    var x = piece.left()
    while x < piece.right() + 0.5 {
      at = min(x, piece.right())
      near = (shown.need_at(at - 0.8, shown.range), shown.need_at(at + 0.8, shown.range))
      expect any need in near.0..=near.1 { is_wanted(shown, lowest, need) }
      x += 0.5
    }
  }

  first_unfilled = lowest.find(none)
  filled = Needs { first: shown.range.first, last: (first_unfilled else lowest.size) - 1 }
  for piece in pieces {
    shown.expect_steps(piece.points, filled, need => lowest[need].map(cents => Money.units(cents)))
  }

  if first_unfilled is some(first) {
    [band] = shown.all("unfilled") else panic("there's one gray range")
    expect shown.spans(band, Needs { first, last: shown.range.last })
    expect shown.legend.has("No split among {among} fills {first.with_commas()} or more")
  } else {
    expect shown.all("unfilled").is_empty()
    expect not shown.legend.any((_, sample) => sample.class == "unfilled")
  }
}

type FirstNeed = Int where 1 <= it <= split_model.max_need
type FewSellers = Int where 1 <= it <= 4

test "the dashed line and the gray range match trying every split" (
  bazaar: Bazaar,
  first: FirstNeed,
  limit: FewSellers,
) {
  baskets = split_model.baskets(bazaar.quotes())
  lowest = List.filled_by(
    split_model.max_need + 1,
    need => split_model.cheapest(baskets, limit, need)?.cents,
  )
  if lowest[first] is none { return }
  expect_true_line(drawn(bazaar.quotes(), first, split_model.max_need, limit), lowest, limit)
}

fn microcontroller() -> List<Quote> { samples.quotes_in(samples.microcontroller) }

fn expect_true_chart(listed: [Quote], first: Quantity, last: Quantity, limit: SellerLimit) {
  lowest =
    totals.lowest(quotes.sellers(listed), limit, last).map(total => total.map(cents => Int(cents)))
  expect_true_line(drawn(listed, first, last, limit), lowest, limit)
}

test "the dashed line is true where many needs share a pixel" {
  (first, last) = each((1, 20_000), (1, 600), (3_100, 3_100), (3_100, 7_200), (8_000, 9_500))
  expect_true_chart(microcontroller(), first, last, each(1, 2, 3))
}

test "the cost axis makes room for a split that's far below or above the traced line" {
  cheap = ["A", "B"].map(name => Quote { ..plain_quote(name, [(1, 0.01)]), stock: 10 })
  dear = plain_quote("Dear", [(1, 500)])
  expect_true_chart(cheap + [dear], 15, 30, 3)
  expect_true_chart(cheap + [Quote { ..dear, stock: 10 }], 1, 40, 3)
}

test "a split that pays for every other need is one dashed line where those crowd together" {
  pairs = Quote { ..plain_quote("Pairs", [(1, 1)]), pack: 2 }
  listed = [pairs, Quote { ..plain_quote("Single", [(1, 1.5)]), stock: 1 }]
  expect_true_chart(listed, 1, 20_000, 2)
  expect drawn(listed, 1, 20_000, 2).all("split").size < 150
}

test "a split that pays for one need in thousands still shows" {
  listed = [50_000, 1].map(stock => Quote { ..plain_quote("Stock of {stock}", [(1, 1)]), stock })
  expect_true_chart(listed, 1, 60_000, 2)
  expect drawn(listed, 1, 60_000, 2).all("split").size == 1
}

test "the crossovers, the shading and the table still describe single orders" {
  plain = picture.of(microcontroller(), 1, 20_000)
  shown = drawn(microcontroller(), 1, 20_000, 3)
  for class in ["cell", "crossover middle", "overbuy", "saving", "best", "supplier"] {
    expect shown.all(class).size > 0
    expect shown.texts(class) == plain.texts(class)
  }

  lines = shown.all("best")
  for i, stretch in curve.stretches(shown.quotes, shown.range) {
    expect shown.spans(lines[i], stretch.needs)
    shown.expect_steps(lines[i].points, stretch.needs, need => orders.best_cost(shown.quotes, need))
  }
}

test "a split that never pays leaves the chart as it was" {
  listed = [plain_quote("Only", [(1, 1), (100, 0.5)])]
  expect drawn(listed, 1, 500, 1) == picture.of(listed, 1, 500)
}

test "the split's line and its sample in the legend are dashed, and nothing else is" {
  shown = drawn(samples.near_and_far(), 1, 1_000, 2)
  dashed = (shown.shapes + shown.legend.values()).filter(shape => shape.class == "split")
  expect dashed.size == 2 and dashed.all(line => line.stroke == "#000" and line.dashes == "6 4")
  expect shown.source.count("dash") == 2
  expect not picture.of(samples.near_and_far(), 1, 1_000).source.contains("dash")
}
