import ./picture { Picture, RandomRequest, is_beside }
import ./samples { near_and_far, tens_and_twenty_fives }

// reports.tests checks what the cells say. This checks that each is where a reader looks for it.
fn expect_true_table(shown: Picture) {
  sheet = QuoteSheet { part: "Bolt", quotes: shown.quotes }
  rows = Plan(shown.quotes, shown.range).rows
  (headings, dots, cells) = (shown.all("heading"), shown.all("key"), shown.all("cell"))
  expect headings.map(heading => heading.text) == wording.headings
  expect dots.size == rows.size

  stripes = shown.all("overbuy row")
  var above = headings[0].top()
  for i, row in rows {
    y = dots[i].top()
    expect y > above + 10.0
    above = y

    line = cells.filter(cell => is_beside(cell, y))
    in_columns = headings.map(heading => {
      line.filter(cell => cell.left() == heading.left()).map(cell => cell.text).join("")
    })

    expect in_columns == wording.cells(sheet, row, :text)
    expect dots[i].fill == shown.color(in_columns[1])
    expect stripes.any(stripe => stripe.top() < y < stripe.bottom()) == row.is_overbuying()
  }

  // It's clear of the axis above it, and all on the page.
  expect shown.all("middle")[0].top() + 12.0 < headings[0].top()
  expect above + 10.0 < shown.all("paper")[0].bottom()
}

test "the table has each row under its headings, in its supplier's color, and shaded if it overbuys" {
  expect_true_table(each(picture.examples()).picture())
}

test "the table is true for any quotes" (request: RandomRequest) {
  if request.picture() is some(shown) { expect_true_table(shown) }
}

// The tests above compare the table with the plan. The rest have answers worked by hand.
test "the table under the plot gives the order for each range" {
  shown = picture.of(near_and_far(), 1, 900)
  expect shown.texts("cell").join("|")
    == [
      "1–20|Near|1–20|$1.00|$1.00–$20.00",
      "21–80|Far|21–80|$0.50|$20.50–$50.00",
      "81–99|Far|100|$0.40|$50.00|up to $9.50",
      "100–900|Far|100–900|$0.40|$50.00–$370.00",
    ].join("|")
  expect not shown.shapes.any(shape => shape.text.contains("no room"))
}

test "crossovers that don't fit above the plot are all in the table" {
  shown = picture.of(tens_and_twenty_fives(), 1, 10_000)
  expect shown.texts("quiet").any(note => note.contains("all 400 crossovers"))
  firsts = Set.of(shown.texts("cell").map(cell => Text(cell.cut_text("–").0)))
  for start in 0..10_000 by 50 {
    expect firsts.has((start + 21).with_commas()) and firsts.has((start + 26).with_commas())
  }
}
