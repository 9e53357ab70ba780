import ./curve { Needs }
import ./model { plain_quote }
import ./orders
import ./picture { Picture, RandomRequest, is_near }
import ./quotes { Quote }
import ./samples { near_and_far }
import ./shapes { Shape }

// A band fills the plot's height over its needs, and is widened to a pixel if they take less.
fn expect_band(shown: Picture, band: Shape, needs: Needs) {
  (left, right) = (shown.x(needs.first), shown.x(needs.last + 1))
  expect band.top() == shown.area.top() and band.bottom() == shown.area.bottom()
  expect band.left() <= left + picture.rounding and right - picture.rounding <= band.right()
  expect is_near(band.right() - band.left(), max(right - left, 1.0))

  // Whatever is past the plot's edge is cut off.
  expect shown.area.left() <= band.left() and band.right() <= shown.area.right() + picture.rounding
}

// The wedge's top is the cost of just enough, and its bottom is the best cost.
fn expect_wedge(shown: Picture, wedge: Shape, needs: Needs) {
  expect shown.spans(wedge, needs) and wedge.top() > shown.area.top()

  edge = wedge.points[..wedge.points.size - 3]
  [right, left, _] = wedge.points.last_items(3) else panic("three corners close the wedge")
  expect right.x == wedge.right() and left.x == wedge.left() and left.y == right.y
  for need in [needs.first, needs.last] {
    best = orders.best_cost(shown.quotes, need) else panic("a shaded need can be filled")
    expect is_near(left.y, shown.y(best.units))
  }

  // The cost of just enough can fall at a rival's price break, so each rise is read by itself.
  var first: Int = needs.first
  while first <= needs.last {
    rise = Needs {
      first,
      last: overbuying.last_alike(shown.quotes, Needs { first, last: needs.last }),
    }

    shown.expect_steps(edge, rise, need => overbuying.cost_without_extra(shown.quotes, need))
    first = rise.last + 1
  }
}

fn expect_true_shading(shown: Picture) {
  plan = Plan(shown.quotes, shown.range)
  rows = plan.rows.filter(row => row.is_overbuying())
  (bands, wedges) = (shown.all("overbuy"), shown.all("saving"))
  expect bands.size == rows.size and wedges.size == rows.size
  expect shown.legend.get("Overbuying pays")?.class == rows.first().map(_ => "overbuy")
  expect shown.legend.get("What it saves")?.class == rows.first().map(_ => "saving")

  var advice = shown.shapes.filter(shape => shape.class.starts_with("advice"))
  for i, row in rows {
    band = bands[i]
    expect_band(shown, band, row.needs)
    expect_wedge(shown, wedges[i], row.needs)

    // A band that has room for words names the order to place.
    at = advice.find_where(words => band.left() < words.left() < band.right()) else {
      expect band.right() - band.left() < 12.0
      continue
    }

    words = advice.remove(at)
    order = suggested_order(shown.quotes[row.supplier], row.needs.last)
    expect words.text == "Buy {order.quantity.with_commas()}"
    expect band.top() < words.top() < band.bottom()
  }

  expect advice.is_empty()
  expect_true_shortage(shown, plan.unfilled)
}

fn expect_true_shortage(shown: Picture, unfilled: Needs?) {
  bands = shown.all("unfilled")
  labels = shown.legend_for(["unfilled"])
  if unfilled is some(needs) {
    expect bands.size == 1
      and labels == ["No single quote fills {needs.first.with_commas()} or more"]
    expect_band(shown, bands[0], needs)
  } else {
    expect bands.is_empty() and labels.is_empty()
  }
}

test "every range where overbuying pays is shaded, and every unfilled need is grayed out" {
  expect_true_shading(each(picture.examples()).picture())
}

test "the shading is true for any quotes" (request: RandomRequest) {
  if request.picture() is some(shown) { expect_true_shading(shown) }
}

// The tests above compare the picture with the plan. The next ones have answers worked by hand.
test "the band runs from the first need where overbuying pays to the price break" {
  shown = picture.of(near_and_far(), 1, 999)
  [band] = shown.all("overbuy") else panic("there's one band")
  expect (band.left() - shown.x(81)).abs() < 0.2 and (band.right() - shown.x(100)).abs() < 0.2
  expect shown.shapes.any(shape => shape.text == "Buy 100") and shown.all("saving").size == 1
}

test "nothing is shaded where there's no discount" {
  shown = picture.of(near_and_far(), 1, 80)
  expect shown.all("overbuy").is_empty() and not shown.legend.has("Overbuying pays")
}

test "needs that nobody can fill are marked" {
  shown = picture.of(near_and_far()[1..], 1, 1_000)
  expect shown.all("unfilled").size == 1 and shown.legend.has("No single quote fills 901 or more")
  expect picture.of(near_and_far(), 1, 1_000).all("unfilled").is_empty()
}

test "a large saving fits in the plot" {
  shown = picture.of([plain_quote("A", [(1, 1), (100, 0.05)])], 1, 100)
  expect shown.all("saving")[0].top() > shown.area.top()
}

test "the example's four bands are at the needs that its table gives" {
  shown = picture.examples()[0].picture()
  bands = shown.all("overbuy")
  expect bands.size == 4
  for i, (first, last) in [(7, 9), (57, 99), (560, 950), (12_501, 22_500)] {
    expect shown.spans(bands[i], Needs { first, last })
  }
}

test "a single need at the very end of a wide range is still shaded" {
  quote = each(plain_quote("Discount", [(1, 1), (2_000_000, 0.499999)]), Quote {
    ..plain_quote("Short", [(1, 1)]),
    stock: 999_998,
  })

  shown = picture.of([quote], 1, 999_999)
  expect shown.all("overbuy").size + shown.all("unfilled").size == 1
  expect_true_shading(shown)
}
