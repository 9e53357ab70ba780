// The part of the chart that's drawn against the axes.
import markup
import ./curve { Needs }
import ./legend
import ./orders
import ./palette { supplier_color }
import ./plan { Plan, suggested_order }
import ./quotes { Money, Quantity, QuoteSheet }
import ./scale { Scale }
import ./search
import ./svg
import ./wording

const plot_height = 480.0

// The axes' labels and titles take this much room under the plot.
const axis_height = 46.0

// A need is drawn from its own place on `needs` to the next one's, so each step in the line, and
// each change of color, is at the first whole quantity at which it holds.
pub data Frame { needs: Scale, cents: Scale, top_cost: Money }

// The cost axis makes room for the plan, and for the costs in `also`.
pub fn Frame.new(
  sheet: QuoteSheet,
  plan: Plan,
  also: [Money],
  left: F64,
  right: F64,
  top: F64,
) -> Frame {
  var shown = copy also
  if plan.rows.first() is some(first) {
    shown.push(suggested_order(sheet.quotes[first.supplier], first.needs.first).cost)
  }

  for row in plan.rows {
    shown.push(suggested_order(sheet.quotes[row.supplier], row.needs.last).cost + row.most_saved)
  }

  (some(lowest), some(highest)) = (shown.min(), shown.max()) else panic("a chart has a line")

  // The room above the line and its savings is for the suppliers that cost more.
  top_cost = highest + highest.div(3, :up) + 0.01
  axis_left = left + svg.text_width(wording.money(sheet, top_cost)) + 8.0
  Frame {
    needs: Scale {
      low: F64(plan.range.first),
      high: F64(plan.range.last + 1),
      start: axis_left,
      end: right,
    },
    cents: Scale {
      low: scale.drawn_value(lowest.units) * 0.8,
      high: F64(top_cost.units),
      start: top + plot_height,
      end: top,
    },
    top_cost,
  }
}

pub fn Frame.left(self) -> F64 { @needs.start }
pub fn Frame.right(self) -> F64 { @needs.end }
pub fn Frame.top(self) -> F64 { @cents.end }
pub fn Frame.bottom(self) -> F64 { @cents.start }
pub fn Frame.bottom_of_axis(self) -> F64 { @bottom() + axis_height }

pub fn Frame.move_down(edit self, distance: F64) {
  @cents.start += distance
  @cents.end += distance
}

// Fills the plot's height over these needs. Even a single need in a million stays visible, since a
// band is at least a pixel wide, and that pixel is inside the plot.
pub fn Frame.band(self, class: Str, needs: Needs) -> Html {
  left = min(@needs.at(needs.first), @right() - 1.0)
  svg.rect(class, left, @top(), max(@needs.at(needs.last + 1) - left, 1.0), plot_height)
}

// Hides whatever rises above the plot. `axes` defines the area.
pub fn clipped(content: Html) -> Html { "<g clip-path='url(#plot)'>\n{content}</g>\n" }

// Returns the outline of a cost across these needs, which ends where there's no longer a cost.
pub fn Frame.outline(self, needs: Needs, cost_at: fn(Quantity) -> Money?) -> Text {
  if cost_at(needs.first) is none { return "" }
  last = search.furthest(needs.first, needs.last, need => cost_at(need) is not none)
  points = @needs.samples(needs.first, last).map(need => {
    cost = cost_at(need) else panic("stock that covers a need covers a smaller one")
    (@needs.at(need), @cents.at(cost.units))
  })

  svg.staircase(points, @needs.at(last + 1))
}

pub fn axes(sheet: QuoteSheet, plan: Plan, frame: Frame) -> Html {
  area = frame.band("area", plan.range)
  var parts: List<Html> = ["<clipPath id='plot'>{area}</clipPath>\n"]
  label_width = svg.text_width(plan.range.last.with_commas())
  for need in frame.needs.ticks(plan.range.last, label_width + 4.0) {
    x = frame.needs.at(need)
    parts.push(svg.line("grid", x, frame.top(), x, frame.bottom() + 5.0))
    parts.push(svg.text("quiet middle", x, frame.bottom() + 19.0, need.with_commas()))
  }

  for cents in frame.cents.ticks(frame.top_cost.units, 26.0) {
    y = frame.cents.at(cents)
    parts.push(svg.line("grid", frame.left(), y, frame.right(), y))
    parts.push(
      svg.text("quiet end", frame.left() - 8.0, y + 4.0, wording.money(sheet, Money.units(cents)))
    )
  }

  parts.push(svg.line("axis", frame.left(), frame.bottom(), frame.right(), frame.bottom()))
  middle = (frame.left() + frame.right()) / 2.0
  parts.push(svg.text("middle", middle, frame.bottom() + 40.0, "Quantity needed"))
  Html.join(parts)
}

// Draws a thin line for each supplier, and the cheapest choice over them.
pub fn lines(sheet: QuoteSheet, plan: Plan, frame: Frame) -> Html {
  var thin = List<Html>()
  for supplier, quote in sheet.quotes {
    outline = frame.outline(plan.range, need => orders.best_order(quote, need)?.cost)
    thin.push(svg.colored(supplier_color(supplier), svg.path("supplier", outline)))
  }

  var thick = List<Html>()
  for stretch in plan.stretches {
    quote = sheet.quotes[stretch.supplier]
    var outline = frame.outline(stretch.needs, need => orders.best_order(quote, need)?.cost)

    // The line rises to meet the next supplier's.
    if stretch.needs.last < plan.range.last
        and orders.best_cost(sheet.quotes, stretch.needs.last + 1) is some(next) {
      outline.add("V{svg.number(frame.cents.at(next.units))}")
    }

    thick.push(svg.colored(supplier_color(stretch.supplier), svg.path("best", outline)))
  }

  Html.join([clipped(Html.join(thin)), Html.join(thick)])
}

// A supplier's sample is thick if it's ever the cheapest.
pub fn legend_entries(sheet: QuoteSheet, plan: Plan) -> List<legend.Entry> {
  List.filled_by(sheet.quotes.size, supplier => {
    is_traced = plan.stretches.any(stretch => stretch.supplier == supplier)
    line = svg.path(if is_traced { "best" } else { "supplier" }, legend.line)
    sample = svg.colored(supplier_color(supplier), line)
    legend.Entry { sample, label: sheet.quotes[supplier].supplier }
  })
}
