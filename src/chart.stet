// Lays out the chart from top to bottom.
import markup
import ./crossovers { Labels }
import ./curve { Needs }
import ./legend
import ./listing { Listing }
import ./plan { Plan }
import ./plot { Frame }
import ./quotes { QuoteSheet }
import ./shading
import ./split_line { SplitLine }
import ./svg
import ./wording

const margin = 44.0
const usual_width = 1_120.0

pub fn draw(sheet: QuoteSheet, plan: Plan, splits: SplitLine? = none) -> Text {
  // There's a line to draw.
  proved require (plan.stretches.size > 0 and plan.rows.size > 0)
    or (splits is some(line) and line.lower.size > 0)

  title = "Cheapest way to buy: {sheet.part}"
  unfilled = if splits is some(line) { line.unfilled } else { plan.unfilled }
  split_costs = splits?.extremes() else []
  entries = legend_entries(sheet, plan, splits, unfilled)
  listing = Listing(sheet, plan)

  // The page widens for long names, so that nothing is cut off.
  widths =
    entries.map(entry => entry.width()) + [svg.text_width(title, 22.0), listing.least_width()]
  width = max(usual_width, (widths.max() else 0.0).ceil() + 2.0 * margin)

  subtitle = "Total cost with shipping, for a need of {wording.needs(plan.range)}. Both axes are logarithmic."
  var parts: List<Html> = [
    svg.text("title", margin, 46.0, title),
    svg.text("quiet", margin, 68.0, subtitle),
  ]
  legend_bottom = legend.add(edit parts, entries, margin, 96.0, width - margin)

  var frame = Frame(sheet, plan, split_costs, margin, width - margin, legend_bottom + 24.0)
  labels = Labels(plan, frame)
  frame.move_down(labels.height())
  if unfilled is some(needs) { parts.push(frame.band("unfilled", needs)) }
  parts.push(plot.axes(sheet, plan, frame))
  parts.push(shading.draw(sheet, plan, frame))
  parts.push(plot.lines(sheet, plan, frame))
  if splits is some(line) { parts.push(line.draw(frame)) }
  parts.push(labels.draw(sheet, frame))

  var y = frame.bottom_of_axis() + 14.0
  if labels.note() is some(note) {
    parts.push(svg.text("quiet", margin, y, note))
    y += 10.0
  }

  parts.push(listing.draw(plan, margin, y, width - 2.0 * margin))
  svg.document(title, width, y + listing.height() + margin, parts)
}

fn legend_entries(
  sheet: QuoteSheet,
  plan: Plan,
  splits: SplitLine?,
  unfilled: Needs?,
) -> List<legend.Entry> {
  var entries = plot.legend_entries(sheet, plan)
    + (splits?.legend_entries() else [])
    + crossovers.legend_entries(plan)
    + shading.legend_entries(plan)
  if unfilled is some(needs) {
    entries.push(legend.Entry {
      sample: legend.band("unfilled"),
      label: unfilled_label(needs, splits),
    })
  }

  entries
}

// Parts are only out of stock if every split has been tried.
fn unfilled_label(needs: Needs, splits: SplitLine?) -> Text {
  first = needs.first.with_commas()
  line = splits else return "No single quote fills {first} or more"
  most = line.limit else return "Out of stock from {first}"
  "No split among {wording.seller_limit(most)} fills {first} or more"
}
