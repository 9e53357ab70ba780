// The one way that tests read a chart. `picture.of` and `Request.picture` draw one and read it, and
// `picture.read_svg` reads one that the command wrote.
//
// It's read as a buyer would: costs from the labels on the axis, and suppliers from the legend.
// Tests compare that with the proved functions. Nothing here uses the plot's own scales or the
// palette, so a slip in those can't cancel out.
import ./chart
import ./curve { Needs }
import ./model { Market, plain_quote }
import ./orders
import ./plan { Plan }
import ./quotes { Money, PriceBreak, Quantity, Quote, QuoteSheet, UnitPrice, max_quantity }
import ./samples
import ./shapes { Point, Shape }
import ./split_line { SplitLine }
import ./totals { SellerLimit }

// `split` and `sellers` mean what they do on the command line.
pub data Request {
  part: Text = "Bolt",
  quotes: List<Quote>,
  range: Needs,
  split: Bool = false,
  sellers: SellerLimit? = none,
}

// A grid line, and the quantity or the cents that its label gives.
pub data Tick { value: Int, place: F64 }

pub data Picture {
  quotes: List<Quote>,
  range: Needs,
  source: Text,              // the SVG itself, for what isn't a shape
  shapes: List<Shape>,       // all but the legend's samples
  legend: Map<Text, Shape>,  // each label's sample
  area: Shape,
  cost_ticks: List<Tick>,
}

pub fn Request.picture(self) -> Picture {
  plan = Plan(@quotes, @range)
  sheet = QuoteSheet { part: @part, quotes: @quotes }
  source = if @split {
    chart.draw_with_splits(sheet, plan, SplitLine(@quotes, plan, @sellers))
  } else {
    chart.draw(sheet, plan)
  }

  read_svg(source, sheet, @range)
}

pub fn of(quotes: [Quote], first: Quantity, last: Quantity) -> Picture {
  request(quotes, first, last).picture()
}

// `sheet` and `range` are what the chart should be of.
pub fn read_svg(source: Str, sheet: QuoteSheet, range: Needs) -> Picture {
  var others = List<Shape>(), legend = Map<Text, Shape>()
  for shape in shapes.read_shapes(source) {
    if shape.class == "legend" {
      sample = others.pop() else panic("a sample comes before its label")
      expect 0.0 < shape.left() - sample.right() < 15.0 and is_beside(shape, sample.middle().y)
      expect not legend.has(shape.text)
      legend[shape.text] = sample
    }

    others.push(shape)
  }

  area = others.first_where(shape => shape.class == "area") else panic("there's a plot")
  levels = others.filter(shape => shape.class == "grid" and shape.top() == shape.bottom())
  cost_ticks = others.filter(shape => shape.class == "quiet end").map(label => {
    level = levels.first_where(line => is_beside(label, line.top())) else panic("it has a line")
    Tick { value: cents(label.text, sheet.currency), place: level.top() }
  })

  Picture { quotes: sheet.quotes, range, source, shapes: others, legend, area, cost_ticks }
}

// A text's anchor is at its foot, a little under its middle.
pub fn is_beside(text: Shape, y: F64) -> Bool { 2.0 < text.top() - y < 6.0 }

pub fn whole(text: Str) -> Int { text.replace(",", "").to_int() else panic("that's a number") }

pub fn cents(text: Str, sign: Str = "$") -> Int {
  amount = text.strip_prefix(sign) else panic("an amount has its sign")
  expect amount.cut('.').1?.size == 2
  whole(amount.replace(".", ""))
}

pub fn Picture.all(self, class: Str) -> List<Shape> {
  @shapes.filter(shape => shape.class == class)
}

pub fn Picture.texts(self, class: Str) -> List<Text> { @all(class).map(shape => shape.text) }

// Returns the legend's labels for samples of these classes, in order.
pub fn Picture.legend_for(self, classes: [Str]) -> List<Text> {
  @legend.filter_map((label, sample) => if classes.has(sample.class) { label } else { none })
}

// Where a need begins. The plot runs from the first need to the end of the last, logarithmically.
pub fn Picture.x(self, need: Int) -> F64 {
  share = (F64(need) / F64(@range.first)).ln() / (F64(@range.last + 1) / F64(@range.first)).ln()
  @area.left() + share * (@area.right() - @area.left())
}

// Where the lowest and the highest label put a cost. NOTES.md has zero at half a cent.
pub fn Picture.y(self, cost: Int) -> F64 {
  (low, high) = (@cost_ticks[0], @cost_ticks[@cost_ticks.size - 1])
  base = max(F64(low.value), 0.5)
  share = (max(F64(cost), 0.5) / base).ln() / (F64(high.value) / base).ln()
  low.place + share * (high.place - low.place)
}

// Coordinates are rounded to a tenth of a pixel, and reading them from the axes adds up a few
// errors.
pub const rounding = 0.3

pub fn is_near(a: F64, b: F64) -> Bool { (a - b).abs() <= rounding }

// Returns the color that the legend gives a supplier.
pub fn Picture.color(self, supplier: Str) -> Text {
  (@legend.get(supplier) else panic("every supplier is in the legend")).stroke
}

pub fn Picture.spans(self, shape: Shape, needs: Needs) -> Bool {
  is_near(shape.left(), @x(needs.first)) and is_near(shape.right(), @x(needs.last + 1))
}

// Where many needs share a pixel, a line may take each step up to half a pixel late.
const slack = 0.5 + rounding

pub fn Picture.need_at(self, x: F64, needs: Needs) -> Quantity {
  share = (x - @area.left()) / (@area.right() - @area.left())
  need = F64(@range.first) * (F64(@range.last + 1) / F64(@range.first)).pow(share)
  need.floor().to_int_clamped(needs.first, needs.last)
}

// Expects a staircase that shows the cost of each of these needs. The cost mustn't fall among them,
// so that it's enough to look at both ends of each step. What's above the plot can't be read.
pub fn Picture.expect_steps(self, corners: [Point], needs: Needs, cost_at: fn(Quantity) -> Money?) {
  for i in 1..corners.size {
    (from, to) = (corners[i - 1], corners[i])
    expect from.x == to.x or (from.x < to.x and from.y == to.y)
    if from.x == to.x { continue }
    if to.x < @x(needs.first) + slack or from.x > @x(needs.last + 1) - slack { continue }

    at_start = cost_at(@need_at(from.x + slack, needs)) else panic("the need can be filled")
    at_end = cost_at(@need_at(to.x - slack, needs)) else panic("the need can be filled")
    expect max(from.y, @area.top()) >= @y(at_start.units) - rounding
    expect from.y <= max(@y(at_end.units), @area.top()) + rounding
  }
}

fn request(quotes: [Quote], first: Quantity, last: Quantity) -> Request {
  Request { quotes, range: Needs { first, last } }
}

// Charts that have what generated ones seldom do.
pub fn examples() -> List<Request> {
  regulator = samples.quotes_in(samples.regulator)

  // These trade places so often that the labels stand upright, and then don't all fit.
  packs = samples.tens_and_twenty_fives()

  // There are more of these than listed colors, and each has its turn.
  relay = List.filled_by(12, n => {
    Quote { ..plain_quote("Supplier {n}", [(1, UnitPrice.units(n * 250_000))]), stock: 10 * n * n }
  })

  // It pays to buy extra from some of these to ship free.
  shipped = regulator.map(quote => Quote { ..quote, free_shipping_from: 50 })

  [
    request(regulator, 1, 100_000),
    request(regulator, 600, 15_000),
    request(regulator, 820, 820),
    request(regulator, 1, max_quantity),
    request(packs, 1, 1_000),
    request(packs, 1, 5_000),
    request(packs, 1_000, 5_000),
    request(relay, 1, 2_000),
    request([plain_quote("Free", [(1, 0)])], 1, 10),
    request([plain_quote("Dearest", [(1, 10_000_000)])], max_quantity - 9, max_quantity),
    request(shipped, 1, 100_000),
  ]
}

// The model's markets are tiny, so most are enlarged, to where many needs share one pixel.
table Zoom | quantities: Int | prices: Int {
  tiny     | 1               | 1
  dear     | 1               | 9_973
  wide     | 997             | 101
  widest   | 12_000_000      | 2
}

type Trim = Int where 0 <= it < model.max_need / 2

// `skip` and `cut` are the needs to leave off each end of the model's range.
pub data RandomRequest { market: Market, zoom: Zoom, skip: Trim?, cut: Trim }

// Returns none if nobody can fill the first need, since then there's no chart.
pub fn RandomRequest.picture(self) -> Picture? {
  quotes = @market.quotes().map(quote => @zoom.enlarge(quote))
  first = (@skip else 0) * @zoom.quantities + 1
  if orders.best_cost(quotes, first) is none { return none }
  request(quotes, first, (model.max_need - @cut) * @zoom.quantities).picture()
}

fn Zoom.enlarge(self, quote: Quote) -> Quote {
  breaks = quote.breaks.map(step => PriceBreak {
    quantity: if step.quantity == 1 { 1 } else { step.quantity * @quantities },
    price: UnitPrice.units(step.price.units * @prices),
  })

  Quote {
    supplier: quote.supplier,
    breaks,
    minimum: if quote.minimum == 1 { 1 } else { quote.minimum * @quantities },
    pack: if quote.pack == 1 { 1 } else { quote.pack * @quantities },
    stock: quote.stock.map(stock => stock * @quantities),
    shipping: Money.units(quote.shipping.units * @quantities * @prices),
    free_shipping_from: quote.free_shipping_from.map(amount => {
      // The largest amounts would be past the limit on a quote's, so they stop there.
      Money.units(min(amount.units * @quantities * @prices, 1_000_000_000))
    }),
  }
}
