// Shades the needs for which overbuying pays.
import markup
import ./legend
import ./overbuying
import ./plan { Plan, Row, suggested_order }
import ./plot { Frame }
import ./quotes { QuoteSheet }
import ./svg

// Each band holds a wedge between the best cost and the cost of just enough, which is the saving.
pub fn draw(sheet: QuoteSheet, plan: Plan, frame: Frame) -> Html {
  var parts = List<Html>()
  for row in plan.rows {
    if not row.is_overbuying() { continue }

    // It's the same order for the whole row, so the wedge's lower edge is level.
    order = suggested_order(sheet.quotes[row.supplier], row.needs.first)
    level = frame.cents.at(order.cost.units)
    upper_edge = frame.outline(row.needs, need => overbuying.cost_without_extra(sheet.quotes, need))
    left = frame.needs.at(row.needs.first)

    parts.push(frame.band("overbuy", row.needs))
    parts.push(svg.path("saving", "{upper_edge}V{svg.number(level)}H{svg.number(left)}Z"))
    parts.push(advice(frame, row, "Buy {order.quantity.with_commas()}", level))
  }

  plot.clipped(Html.join(parts))
}

// Writes along the band, at the end that's further from the line. A narrow band gets no words.
fn advice(frame: Frame, row: Row, words: Str, level: F64) -> Html {
  left = frame.needs.at(row.needs.first)
  right = frame.needs.at(row.needs.last + 1)
  if right - left < 11.0 { return "" }

  is_line_low = level > (frame.top() + frame.bottom()) / 2.0
  (class, y) = if is_line_low {
    ("advice end", frame.top() + 8.0)
  } else {
    ("advice", frame.bottom() - 8.0)
  }

  svg.placed((left + right) / 2.0, y, svg.text(class, 0.0, 4.0, words), is_upright: true)
}

pub fn legend_entries(plan: Plan) -> List<legend.Entry> {
  if not plan.rows.any(row => row.is_overbuying()) { return [] }
  [
    legend.Entry { sample: legend.band("overbuy"), label: "Overbuying pays" },
    legend.Entry { sample: svg.path("saving", "M0 6L22 -6V6Z"), label: "What it saves" },
  ]
}
