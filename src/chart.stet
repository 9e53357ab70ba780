// Lays out the chart from top to bottom.
import markup
import ./crossovers { Labels }
import ./gray_range { GrayRange }
import ./legend
import ./listing { Listing }
import ./plan { Plan }
import ./plot { Frame }
import ./quotes { QuoteSheet }
import ./shading
import ./split_line { SplitLine }
import ./svg
import ./wording

const margin = 44.0
const usual_width = 1_120.0

// Draws a chart of single orders.
pub fn draw(sheet: QuoteSheet, plan: Plan) -> Text {
  proved require plan.stretches.size > 0 and plan.rows.size > 0

  lay_out(sheet, plan, SplitLine.empty(), gray_range.of_single_orders(plan))
}

pub fn draw_with_splits(sheet: QuoteSheet, plan: Plan, line: SplitLine) -> Text {
  proved require (plan.stretches.size > 0 and plan.rows.size > 0) or line.lower.size > 0

  lay_out(sheet, plan, line, gray_range.of_splits(plan, line))
}

fn lay_out(sheet: QuoteSheet, plan: Plan, dashed: SplitLine, gray: GrayRange) -> Text {
  // There's a line to draw.
  proved require (plan.stretches.size > 0 and plan.rows.size > 0) or dashed.lower.size > 0

  title = "Cheapest way to buy: {sheet.part}"
  entries = plot.legend_entries(sheet, plan)
    + dashed.legend_entries()
    + crossovers.legend_entries(plan)
    + shading.legend_entries(plan)
    + gray.legend_entries()
  listing = Listing(sheet, plan)

  // The page widens for long names, so that nothing is cut off.
  widths =
    entries.map(entry => entry.width()) + [svg.text_width(title, 22.0), listing.least_width()]
  width = max(usual_width, (widths.max() else 0.0).ceil() + 2.0 * margin)

  subtitle = "Total cost with shipping, for a need of {wording.needs(plan.range)}. Both axes are logarithmic."
  var parts: List<Html> = [
    svg.text("title", margin, 46.0, title),
    svg.text("quiet", margin, 68.0, subtitle),
  ]
  legend_bottom = legend.add(edit parts, entries, margin, 96.0, width - margin)

  var frame = Frame(sheet, plan, dashed.extremes(), margin, width - margin, legend_bottom + 24.0)
  labels = Labels(plan, frame)
  frame.move_down(labels.height())
  parts.push(gray.draw(frame))
  parts.push(plot.axes(sheet, plan, frame))
  parts.push(shading.draw(sheet, plan, frame))
  parts.push(plot.lines(sheet, plan, frame))
  parts.push(dashed.draw(frame))
  parts.push(labels.draw(sheet, frame))

  var y = frame.bottom_of_axis() + 14.0
  if labels.note() is some(note) {
    parts.push(svg.text("quiet", margin, y, note))
    y += 10.0
  }

  parts.push(listing.draw(plan, margin, y, width - 2.0 * margin))
  svg.document(title, width, y + listing.height() + margin, parts)
}
