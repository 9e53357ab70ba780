import ./model { Market, plain_quote }
import ./picture { Picture, RandomRequest, is_near }
import ./quotes { Quote, max_quantity }
import ./samples { near_and_far }

fn expect_true_axes(shown: Picture) {
  labels = shown.all("quiet middle")
  uprights = shown.all("grid").filter(line => line.left() == line.right())
  expect labels.size >= min(shown.range.last - shown.range.first + 1, 3)
  expect uprights.map(line => line.left()) == labels.map(label => label.left())
  for label in labels {
    need = picture.whole(label.text)
    expect shown.range.first <= need <= shown.range.last and is_near(label.left(), shown.x(need))
  }

  // The labels agree with each other, and with the cost at which the line begins.
  expect shown.cost_ticks.size >= 2 and shown.cost_ticks.map(tick => -tick.place).is_sorted()
  for tick in shown.cost_ticks {
    expect shown.area.top() - picture.rounding <= tick.place <= shown.area.bottom()
    expect is_near(tick.place, shown.y(tick.value))
  }

  lowest = orders.best_cost(shown.quotes, shown.range.first) else panic("it can be filled")
  expect is_near(shown.all("best")[0].points[0].y, shown.y(lowest.units))
}

test "the axes are labeled with true quantities and costs" {
  expect_true_axes(each(picture.examples()).picture())
}

test "the axes are true for any quotes" (request: RandomRequest) {
  if request.picture() is some(shown) { expect_true_axes(shown) }
}

test "free parts, the dearest parts and the narrowest ranges all have a place on the axes" {
  quote = Quote {
    ..plain_quote("A", [(1, each(0, 0.000001, 10_000_000))]),
    pack: each(1, 999_999_999),
  }

  (first, last) = each((1, 1), (1, max_quantity), (max_quantity, max_quantity))
  shown = picture.of([quote], first, last)
  expect not shown.source.contains("NaN") and not shown.source.contains("inf")
  expect shown.all("best")[0].points.all(point => 100.0 < point.y < 700.0)
}

fn expect_true_thin_lines(shown: Picture) {
  expect Set.of(shown.quotes.map(quote => shown.color(quote.supplier))).size == shown.quotes.size

  stocked = shown.quotes.filter(quote => orders.best_order(quote, shown.range.first) is not none)
  lines = shown.all("supplier")
  expect lines.map(line => line.stroke) == stocked.map(quote => shown.color(quote.supplier))
  for i, quote in stocked {
    largest_order = quote.stock.map(stock => stock - stock % quote.pack) else shown.range.last
    needs = Needs { first: shown.range.first, last: min(shown.range.last, largest_order) }
    expect shown.spans(lines[i], needs) and lines[i].is_clipped
    shown.expect_steps(lines[i].points, needs, need => orders.best_order(quote, need)?.cost)
  }
}

test "each supplier's thin line shows its best orders, in the legend's color" {
  expect_true_thin_lines(each(picture.examples()).picture())
}

test "the thin lines are true for any quotes" (request: RandomRequest) {
  if request.picture() is some(shown) { expect_true_thin_lines(shown) }
}

fn expect_true_thick_line(shown: Picture) {
  stretches = curve.stretches(shown.quotes, shown.range)
  lines = shown.all("best")
  expect lines.size == stretches.size
  for i, stretch in stretches {
    line = lines[i]
    expect line.stroke == shown.color(shown.quotes[stretch.supplier].supplier)
    expect shown.spans(line, stretch.needs)
    expect shown.area.top() < line.top() and line.bottom() < shown.area.bottom()
    shown.expect_steps(line.points, stretch.needs, need => orders.best_cost(shown.quotes, need))
    if i > 0 { expect lines[i - 1].points.last() == line.points[0] }
  }

  // The legend's sample is thick for just those suppliers that are ever cheapest.
  for quote in shown.quotes {
    is_used = lines.any(line => line.stroke == shown.color(quote.supplier))
    expect shown.legend.get(quote.supplier)?.class == if is_used { "best" } else { "supplier" }
  }
}

test "the thick line shows the best cost without a gap, in the cheapest supplier's color" {
  expect_true_thick_line(each(picture.examples()).picture())
}

test "the thick line is true for any quotes" (request: RandomRequest) {
  if request.picture() is some(shown) { expect_true_thick_line(shown) }
}

// The tests above take colors from the legend, and this one ties them to the palette.
test "the line takes each supplier's color in turn" {
  lines = picture.of(near_and_far(), 1, 1_000).all("best")
  expect lines.map(line => line.stroke) == [0, 1, 0].map(n => supplier_color(n))
}

// The tests above allow for rounding, and this one doesn't.
test "the drawn line never falls" (market: Market) {
  quotes = market.quotes()
  if model.lowest_cents(quotes, 1) is none { return }
  corners = picture.of(quotes, 1, model.max_need).all("best").flat_map(line => line.points)
  expect corners.size > 0 and corners.map(corner => -corner.y).is_sorted()
}
