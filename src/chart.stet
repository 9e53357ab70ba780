// Lays out the chart from top to bottom.
import markup
import ./crossovers { Labels }
import ./curve { Needs }
import ./listing { Listing }
import ./palette { supplier_color }
import ./plan { Plan }
import ./plot { Frame }
import ./quotes { QuoteSheet }
import ./shading
import ./split_line { SplitLine }
import ./svg
import ./wording

const margin = 44.0
const usual_width = 1_120.0
const line_height = 22.0

// A legend entry's sample is drawn from the origin to 22 pixels right of it.
data LegendEntry { sample: Html, label: Text }

fn LegendEntry.width(self) -> F64 { 46.0 + svg.text_width(@label) }

pub fn draw(sheet: QuoteSheet, plan: Plan, splits: SplitLine? = none) -> Text {
  // There's a line to draw.
  proved require (plan.stretches.size > 0 and plan.rows.size > 0)
    or (splits is some(line) and line.lower.size > 0)

  title = "Cheapest way to buy: {sheet.part}"
  unfilled = if splits is some(line) { line.unfilled } else { plan.unfilled }
  split_costs = splits?.extremes() else []
  entries = legend_entries(sheet, plan, splits, unfilled)
  listing = Listing(sheet, plan)

  // The page widens for long names, so that nothing is cut off.
  widths =
    entries.map(entry => entry.width()) + [svg.text_width(title, 22.0), listing.least_width()]
  width = max(usual_width, (widths.max() else 0.0).ceil() + 2.0 * margin)

  subtitle = "Total cost with shipping, for a need of {wording.needs(plan.range)}. Both axes are logarithmic."
  var parts: List<Html> = [
    svg.text("title", margin, 46.0, title),
    svg.text("quiet", margin, 68.0, subtitle),
  ]
  legend_bottom = add_legend(edit parts, entries, 96.0, width - margin)

  var frame = Frame(sheet, plan, split_costs, margin, width - margin, legend_bottom + 24.0)
  labels = Labels(plan, frame)
  frame.move_down(labels.height())
  if unfilled is some(needs) { parts.push(frame.band("unfilled", needs)) }
  parts.push(plot.axes(sheet, plan, frame))
  parts.push(shading.draw(sheet, plan, frame))
  parts.push(plot.lines(sheet, plan, frame))
  if splits is some(line) { parts.push(line.draw(frame)) }
  parts.push(labels.draw(sheet, frame))

  var y = frame.bottom_of_axis() + 14.0
  if labels.shown.size < plan.stretches.size - 1 {
    count = (plan.stretches.size - 1).with_commas()
    note = "There's no room above for all {count} crossovers."
      + " +N counts those left out after a label. Each begins a row here."
    parts.push(svg.text("quiet", margin, y, note))
    y += 10.0
  }

  parts.push(listing.draw(plan, margin, y, width - 2.0 * margin))
  svg.document(title, width, y + listing.height() + margin, parts)
}

fn legend_entries(
  sheet: QuoteSheet,
  plan: Plan,
  splits: SplitLine?,
  unfilled: Needs?,
) -> List<LegendEntry> {
  var entries = List<LegendEntry>()
  for supplier, quote in sheet.quotes {
    class = if plan.stretches.any(stretch => stretch.supplier == supplier) {
      "best"
    } else {
      "supplier"
    }

    sample = svg.colored(supplier_color(supplier), svg.path(class, "M0 0H22"))
    entries.push(LegendEntry { sample, label: quote.supplier })
  }

  if splits is some(line) and line.lower.size > 0 {
    limit = if line.limit is some(most) { ", {wording.seller_limit(most)}" } else { "" }
    sample = svg.dashed_path("split", "M0 0H22")
    entries.push(LegendEntry { sample, label: "Split order{limit}" })
  }

  if plan.stretches.size > 1 {
    sample = svg.colored("#5d6b78", svg.dot("crossing", 16.0, 0.0, 4.0))
    entries.push(LegendEntry { sample, label: "Crossover" })
  }

  if plan.rows.any(row => row.is_overbuying()) {
    band = svg.rect("overbuy", 0.0, -7.0, 22.0, 14.0)
    entries.push(LegendEntry { sample: band, label: "Overbuying pays" })
    entries.push(LegendEntry {
      sample: svg.path("saving", "M0 6L22 -6V6Z"),
      label: "What it saves",
    })
  }

  if unfilled is some(needs) {
    sample = svg.rect("unfilled", 0.0, -7.0, 22.0, 14.0)
    entries.push(LegendEntry { sample, label: unfilled_label(needs, splits) })
  }

  entries
}

// Parts are only out of stock if every split has been tried.
fn unfilled_label(needs: Needs, splits: SplitLine?) -> Text {
  first = needs.first.with_commas()
  line = splits else return "No single quote fills {first} or more"
  most = line.limit else return "Out of stock from {first}"
  "No split among {wording.seller_limit(most)} fills {first} or more"
}

// Wraps the entries as words are wrapped, and returns the middle of the last line.
fn add_legend(edit parts: List<Html>, entries: [LegendEntry], top: F64, right: F64) -> F64 {
  var x = margin, y = top
  for entry in entries {
    if x + entry.width() > right {
      x = margin
      y += line_height
    }

    parts.push(svg.placed(x, y, entry.sample))
    parts.push(svg.text("legend", x + 28.0, y + 4.0, entry.label))
    x += entry.width()
  }

  y
}
