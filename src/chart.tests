import ./curve { Needs }
import ./model { Market, plain_quote }
import ./quotes { Quantity, Quote, max_quantity }
import ./samples { near_and_far, tens_and_twenty_fives }
import ./totals

fn drawn(quotes: [Quote], first: Quantity, last: Quantity) -> Text {
  draw(QuoteSheet { part: "Bolt", quotes }, Plan(quotes, Needs { first, last }))
}

// The chart has one element on each line, and these are the ones after the legend.
fn plotted(image: Str, class: Str) -> List<Text> {
  image.lines().filter_map(line => {
    is_wanted = line.contains("class='{class}'") and not line.contains("translate")
    if is_wanted { Text(line) } else { none }
  })
}

fn attribute(element: Str, name: Str) -> Text {
  rest = element.cut_text(" {name}='").1 else panic("the element has that attribute")
  rest.cut('\'').0
}

fn coordinate(text: Str) -> F64 { text.to_float() else panic("that's a number") }

// Returns the height at each step of a staircase.
fn heights(element: Str) -> List<F64> {
  outline = attribute(element, "d").replace(" ", "V")
  outline.split('V').list()[1..].map(step => coordinate(step.cut('H').0))
}

test "the line takes each supplier's color in turn" {
  lines = plotted(drawn(near_and_far(), 1, 1_000), "best")
  expect lines.map(line => attribute(line, "stroke")) == [0, 1, 0].map(n => supplier_color(n))
}

test "the drawn line never falls" (market: Market) {
  quotes = market.quotes()
  if model.lowest_cents(quotes, 1) is none { return }
  line = plotted(drawn(quotes, 1, model.max_need), "best").flat_map(element => heights(element))
  expect line.size > 0 and line.map(y => -y).is_sorted()
}

test "needs that nobody can fill are marked" {
  image = drawn(near_and_far()[1..], 1, 1_000)
  expect plotted(image, "unfilled").size == 1
    and image.contains(">No single quote fills 901 or more<")
  expect plotted(drawn(near_and_far(), 1, 1_000), "unfilled").is_empty()
}

test "the split's line and its sample in the legend are dashed, and nothing else is" {
  listed = near_and_far()
  plan = Plan(listed, Needs { first: 1, last: 1_000 })
  splits = SplitLine(listed, plan, totals.lowest(quotes.sellers(listed), 2, 1_000), 2)
  lines = draw(QuoteSheet { part: "Bolt", quotes: listed }, plan, splits).lines()
  dashed = lines.filter(line => line.contains("dash"))
  expect dashed.size == 2 and dashed == lines.filter(line => line.contains("class='split'"))
  for line in dashed {
    expect attribute(line, "stroke") == "#000" and attribute(line, "stroke-dasharray") == "6 4"
  }

  expect not drawn(listed, 1, 1_000).contains("dash")
}

test "names can't add markup" {
  image = drawn([plain_quote("<b>R&D</b>", [(1, 1)])], 1, 10)
  expect image.contains("&lt;b&gt;R&amp;D") and not image.contains("<b>")
}

test "free parts, the dearest parts and the narrowest ranges all have a place on the axes" {
  quote = Quote {
    ..plain_quote("A", [(1, each(0, 0.000001, 10_000_000))]),
    pack: each(1, 999_999_999),
  }

  (first, last) = each((1, 1), (1, max_quantity), (max_quantity, max_quantity))
  image = drawn([quote], first, last)
  expect not image.contains("NaN") and not image.contains("inf")
  expect heights(plotted(image, "best")[0]).all(y => 100.0 < y < 700.0)
}

fn captions(image: Str, class: Str) -> List<Text> {
  plotted(image, class).map(line => Text(line.trim_suffix("</text>").cut_last('>').1 else ""))
}

test "each crossover is labeled with its first whole quantity, where the color changes" {
  image = drawn(near_and_far(), 1, 1_000)
  expect captions(image, "crossover middle") == ["21", "901"]
  starts = plotted(image, "best")[1..].map(line => Text(attribute(line, "d")[1..].cut(' ').0))
  expect plotted(image, "crossing").map(dot => attribute(dot, "cx")) == starts
}

test "many labels stand upright before any is left out" {
  few = drawn(tens_and_twenty_fives(), 1, 100)
  expect captions(few, "crossover middle") == ["21", "26", "71", "76"]
  expect not few.contains("rotate")

  many = drawn(tens_and_twenty_fives(), 1, 1_000)
  expect captions(many, "crossover middle").size == 40 and many.contains("rotate(-90)")

  crowded = captions(drawn(tens_and_twenty_fives(), 1, 10_000), "crossover middle")
  expect crowded[..2] == ["21", "26"] and 20 < crowded.size < 50
}

test "the band runs from the first need where overbuying pays to the price break" {
  // The axis ends after the last need, so from 1 to 999 it has three equal decades.
  image = drawn(near_and_far(), 1, 999)
  area = plotted(image, "area")[0]
  place = coordinate(attribute(area, "x"))
  decade = coordinate(attribute(area, "width")) / 3.0

  [band] = plotted(image, "overbuy") else panic("there's one band")
  left = coordinate(attribute(band, "x"))
  expect (left - (place + decade * F64(81).log10())).abs() < 0.2
  expect (left + coordinate(attribute(band, "width")) - (place + decade * 2.0)).abs() < 0.2
  expect image.contains(">Buy 100<") and plotted(image, "saving").size == 1
}

test "nothing is shaded where there's no discount" {
  image = drawn(near_and_far(), 1, 80)
  expect plotted(image, "overbuy").is_empty() and not image.contains("Overbuying pays")
}

test "the table under the plot gives the order for each range" {
  image = drawn(near_and_far(), 1, 900)
  expect captions(image, "cell").join("|")
    == [
      "1–20|Near|1–20|$1.00|$1.00–$20.00",
      "21–80|Far|21–80|$0.50|$20.50–$50.00",
      "81–99|Far|100|$0.40|$50.00|up to $9.50",
      "100–900|Far|100–900|$0.40|$50.00–$370.00",
    ].join("|")
  expect not image.contains("no room")
}

test "crossovers that don't fit above the plot are all in the table" {
  image = drawn(tens_and_twenty_fives(), 1, 10_000)
  expect image.contains("all 400 crossovers")
  firsts = Set.of(captions(image, "cell").map(cell => Text(cell.cut_text("–").0)))
  for start in 0..10_000 by 50 {
    expect firsts.has((start + 21).with_commas()) and firsts.has((start + 26).with_commas())
  }
}

test "a large saving fits in the plot" {
  image = drawn([plain_quote("A", [(1, 1), (100, 0.05)])], 1, 100)
  top = coordinate(attribute(plotted(image, "area")[0], "y"))
  expect heights(plotted(image, "saving")[0]).all(y => y > top)
}

test "the chart says what it's for, and the viewer is given the whole page" {
  image = drawn(near_and_far(), 20, 1_500)
  expect captions(image, "title") == ["Cheapest way to buy: Bolt"]
  expect captions(image, "quiet")[0].contains("for a need of 20–1,500.")

  paper = plotted(image, "paper")[0]
  (width, height) = (attribute(paper, "width"), attribute(paper, "height"))
  expect image.lines()[0]
    .contains("width=\"{width}\" height=\"{height}\" viewBox=\"0 0 {width} {height}\"")
}

const style: Str = embed "style.html"

// Returns what the style sheet's own rule for a class gives a property.
fn styled(class: Str, property: Str) -> Text? {
  rule = try style.lines().first_where(line => line.starts_with(".{class} "))
  (try rule.cut_text(" {property}: ").1).cut(' ').0.trim_suffix(";")
}

// The other tests read colors from the shapes, but a viewer lets the style sheet override those.
test "the style sheet leaves suppliers their colors, and shows the lines and the shading" {
  expect drawn(near_and_far(), 1, 10).contains(style)
  for class in ["best", "supplier", "leader", "crossing"] { expect styled(class, "stroke") is none }
  for class in ["tag", "key"] { expect styled(class, "fill") is none }
  for class in ["overbuy", "saving", "unfilled"] {
    expect styled(class, "fill") is some(fill)
      and fill.starts_with("#")
      and fill != styled("paper", "fill")
  }

  thin = coordinate(styled("supplier", "stroke-width") else "0")
  expect 0.0 < thin < coordinate(styled("best", "stroke-width") else "0")
  expect 0.1 < coordinate(styled("overbuy", "fill-opacity") else "1") < 0.5
}
