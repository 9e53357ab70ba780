import ./picture { Picture, RandomRequest, is_beside }

// reports.tests checks what the cells say. This checks that each is where a reader looks for it.
fn expect_true_table(shown: Picture) {
  sheet = QuoteSheet { part: "Bolt", quotes: shown.quotes }
  rows = Plan(shown.quotes, shown.range).rows
  (headings, dots, cells) = (shown.all("heading"), shown.all("key"), shown.all("cell"))
  expect headings.map(heading => heading.text) == wording.headings
  expect dots.size == rows.size

  stripes = shown.all("overbuy row")
  var above = headings[0].top()
  for i, row in rows {
    y = dots[i].top()
    expect y > above + 10.0
    above = y

    line = cells.filter(cell => is_beside(cell, y))
    in_columns = headings.map(heading => {
      line.filter(cell => cell.left() == heading.left()).map(cell => cell.text).join("")
    })

    expect in_columns == wording.cells(sheet, row)
    expect dots[i].fill == shown.color(in_columns[1])
    expect stripes.any(stripe => stripe.top() < y < stripe.bottom()) == row.is_overbuying()
  }

  // It's clear of the axis above it, and all on the page.
  expect shown.all("middle")[0].top() + 12.0 < headings[0].top()
  expect above + 10.0 < shown.all("paper")[0].bottom()
}

test "the table has each row under its headings, in its supplier's color, and shaded if it overbuys" {
  expect_true_table(each(picture.examples()).picture())
}

test "the table is true for any quotes" (request: RandomRequest) {
  if request.picture() is some(shown) { expect_true_table(shown) }
}
