import ./model { plain_quote }
import ./orders
import ./picture { Picture, RandomRequest, is_near }
import ./quotes { Quote }
import ./samples { near_and_far, tens_and_twenty_fives }
import ./shapes { Point, Shape }

fn is_at(a: Point, b: Point) -> Bool { is_near(a.x, b.x) and is_near(a.y, b.y) }

// Every crossover has a label, unless the chart says that there's no room.
fn expect_none_is_missed(shown: Picture, crossovers: [Stretch], labeled: [Int]) {
  expect shown.legend.has("Crossover") == (crossovers.size > 0)
  notes = shown.all("quiet").filter(note => note.text.contains("no room"))
  if labeled == crossovers.map(stretch => Int(stretch.needs.first)) {
    expect notes.is_empty()
  } else {
    expect crossovers.size > 40 and labeled.size > 0 and labeled.is_sorted()
    expect notes.size == 1
      and notes[0].text.contains("all {crossovers.size.with_commas()} crossovers")
  }
}

// Returns a label's quantity, and its count of the crossovers that are left out after it.
fn read_label(caption: Shape) -> (Int, Int) {
  (need, count) = caption.text.cut_text(" +")
  for number in [need, count else "1"] {
    expect picture.whole(number) > 0 and number == picture.whole(number).with_commas()
  }

  (picture.whole(need), picture.whole(count else "0"))
}

// A reader who counts along the labels is at the right crossover at each, and ends with them all.
fn expect_counts_add_up(crossovers: [Stretch], labels: [(Int, Int)]) {
  var counted = 0
  for (need, left_out) in labels {
    expect crossovers.get(counted)?.needs.first == need
    counted += 1 + left_out
  }

  expect counted == crossovers.size
}

// A stretch with room for two upright labels is never crowded, so both its crossovers have one.
fn expect_long_stretches_labeled(shown: Picture, stretches: [Stretch], labeled: [Int]) {
  for i, stretch in stretches {
    if shown.x(stretch.needs.last + 1) - shown.x(stretch.needs.first) < 41.0 { continue }
    expect i == 0 or labeled.has(stretch.needs.first)
    expect i == stretches.size - 1 or labeled.has(stretch.needs.last + 1)
  }
}

// A label can't be read if it's under another, in the legend, in the plot or off the page.
fn expect_clear(shown: Picture, tags: [Shape]) {
  for i, tag in tags {
    expect shown.legend.all((_, sample) => sample.bottom() < tag.top())
    expect tag.bottom() < shown.area.top() and tag.right() < shown.all("paper")[0].right()
    expect tag.left() > if i == 0 { 0.0 } else { tags[i - 1].right() }
  }
}

fn expect_true_labels(shown: Picture) {
  stretches = curve.stretches(shown.quotes, shown.range)
  crossovers = stretches[1..]
  captions = shown.all("crossover middle")
  (tags, leaders, dots) = (shown.all("tag"), shown.all("leader"), shown.all("crossing"))
  expect tags.size == captions.size and dots.size == captions.size and leaders.size == 2 * dots.size
  labels = captions.map(caption => read_label(caption))
  labeled = labels.map(label => label.0)
  expect_counts_add_up(crossovers, labels)
  expect_none_is_missed(shown, crossovers, labeled)
  expect_long_stretches_labeled(shown, stretches, labeled)
  expect_clear(shown, tags)

  for i, caption in captions {
    need = labeled[i]
    stretch =
      crossovers.first_where(found => found.needs.first == need) else panic("it's a crossover")
    (tag, slant, drop, dot) = (tags[i], leaders[2 * i], leaders[2 * i + 1], dots[i])
    expect tag.left() < caption.left() < tag.right() and tag.top() < caption.top() < tag.bottom()

    // In bold Helvetica of 11 pixels, no character of a label is wider than 6.5.
    expect max(tag.right() - tag.left(), tag.bottom() - tag.top()) > F64(caption.text.size) * 6.5

    // It has the color of the supplier that takes over.
    color = shown.color(shown.quotes[stretch.supplier].supplier)
    expect tag.fill == color
      and slant.stroke == color
      and drop.stroke == color
      and dot.stroke == color

    // Its leader runs from the tag to the line, at that need's cost.
    cost = orders.best_cost(shown.quotes, need) else panic("a crossover can be filled")
    expect is_at(slant.points[0], Point { x: tag.middle().x, y: tag.bottom() })
    expect slant.points[1] == drop.points[0] and drop.points[1] == dot.points[0]
    expect is_at(dot.points[0], Point { x: shown.x(need), y: shown.y(cost.units) })
  }
}

test "each label has the new supplier's color, and leads to where that supplier takes over" {
  expect_true_labels(each(picture.examples()).picture())
}

test "the labels are true for any quotes" (request: RandomRequest) {
  if request.picture() is some(shown) { expect_true_labels(shown) }
}

type Thousands = Int where 2 <= it <= 9

// Generated markets seldom have a crowd. Here two packs trade places until their stock ends, and
// then dearer suppliers take over in turn, for stretches both short and long.
test "the labels are true where a crowd of crossovers meets long stretches" (
  crowd_end: Thousands,
  later_stocks: [Thousands; 3],
  from: Thousands?,
) {
  var stock = crowd_end * 1_000
  var quotes = tens_and_twenty_fives(stock)
  for i, more in later_stocks {
    stock += more * more * more * 10
    quotes.push(Quote { ..plain_quote("Later {i}", [(1, 2)]), stock })
  }

  expect_true_labels(picture.of(quotes, (from else 0) * 100 + 1, stock))
}

// The crowd's counts run to thousands, and a much shorter label comes last.
test "the longest label is clear of the legend, wherever it is" {
  packs = tens_and_twenty_fives(stock: 200_000)
  later = [
    Quote { ..plain_quote("Later", [(1, 2)]), stock: 500_000 },
    plain_quote("Last", [(1, 3)]),
  ]
  shown = picture.of(packs + later, 1, 900_000)
  expect_true_labels(shown)
  expect shown.all("crossover middle").any(caption => read_label(caption).1 >= 1_000)
}

// The tests above compare the labels with the traced line. The rest have answers worked by hand.
test "each crossover is labeled with its first whole quantity, where the color changes" {
  shown = picture.of(near_and_far(), 1, 1_000)
  expect shown.texts("crossover middle") == ["21", "901"]
  starts = shown.all("best")[1..].map(line => line.points[0].x)
  expect shown.all("crossing").map(dot => dot.points[0].x) == starts
}

test "many labels stand upright before any is left out" {
  few = picture.of(tens_and_twenty_fives(), 1, 100)
  expect few.texts("crossover middle") == ["21", "26", "71", "76"]
  expect not few.shapes.any(shape => shape.is_upright)

  many = picture.of(tens_and_twenty_fives(), 1, 1_000).all("crossover middle")
  expect many.size == 40 and many.all(caption => caption.is_upright)

  crowded = picture.of(tens_and_twenty_fives(), 1, 10_000).texts("crossover middle")
  expect crowded[..2] == ["21", "26"] and 20 < crowded.size < 50
}

test "the crossover after which reels win for good is labeled, though a crowd comes before it" {
  reel = Quote { ..plain_quote("Reel", [(1, 0.097)]), pack: 1_000 }
  shown = picture.of([plain_quote("Tape", [(1, 0.10)]), reel], 1, 1_000_000)
  expect shown.all("crossover middle").last()?.text == "32,011"
}

test "three of the reel's labels in a row say that tape takes over between them" {
  reel = Quote { ..plain_quote("Reel", [(1, 0.1)]), pack: 2_500 }
  shown = picture.of([plain_quote("Tape", [(1, 0.103)]), reel], 1, 100_000)
  expect shown.texts("crossover middle").join("|")
    == "2,428|2,501|4,855 +1|7,282 +1|9,709 +2|12,501 +2|16,991 +3|21,845 +5|29,127 +6|37,501 +8|48,544 +10|62,501 +13|80,001 +3"

  note = "There&#39;s no room above for all 67 crossovers. +N counts those left out after a label. Each begins a row here."
  expect shown.all("quiet").last()?.text == note
}
