import ./picture { Picture, RandomRequest, is_near }

fn expect_true_axes(shown: Picture) {
  labels = shown.all("quiet middle")
  uprights = shown.all("grid").filter(line => line.left() == line.right())
  expect labels.size >= min(shown.range.last - shown.range.first + 1, 3)
  expect uprights.map(line => line.left()) == labels.map(label => label.left())
  for label in labels {
    need = picture.whole(label.text)
    expect shown.range.first <= need <= shown.range.last and is_near(label.left(), shown.x(need))
  }

  // The labels agree with each other, and with the cost at which the line begins.
  expect shown.cost_ticks.size >= 2 and shown.cost_ticks.map(tick => -tick.place).is_sorted()
  for tick in shown.cost_ticks {
    expect shown.area.top() - picture.rounding <= tick.place <= shown.area.bottom()
    expect is_near(tick.place, shown.y(tick.value))
  }

  lowest = orders.best_cost(shown.quotes, shown.range.first) else panic("it can be filled")
  expect is_near(shown.all("best")[0].points[0].y, shown.y(lowest.units))
}

test "the axes are labeled with true quantities and costs" {
  expect_true_axes(each(picture.examples()).picture())
}

test "the axes are true for any quotes" (request: RandomRequest) {
  if request.picture() is some(shown) { expect_true_axes(shown) }
}
