// The dashed line for the split's total.
import markup
import ./costs { Costs }
import ./curve { Needs }
import ./legend
import ./plan { Plan, suggested_order }
import ./plot { Frame }
import ./quotes { Money, Quantity, Quote }
import ./svg
import ./totals { SellerLimit }
import ./wording

// `totals` has the lowest total of each need, with no more sellers than any `limit`. `lower` has
// the needs at which a split is below the traced line, or goes on past it.
pub data SplitLine { totals: Costs, limit: SellerLimit?, lower: List<Needs> }

// Returns a line that draws nothing, for a chart of single orders.
pub fn SplitLine.empty() -> SplitLine { SplitLine { totals: [0], limit: none, lower: [] } }

pub fn SplitLine.new(listed: [Quote], plan: Plan, limit: SellerLimit?) -> SplitLine {
  require plan.range.last <= costs.max_need
  claim if plan.unfilled is some(beyond) and result.fills(beyond.first) { result.lower.size > 0 }

  lowest = totals.lowest(quotes.sellers(listed), limit, plan.range.last)
  var lower = List<Needs>()
  for stretch in plan.stretches {
    for need in stretch.needs.first..=stretch.needs.last {
      traced = suggested_order(listed[stretch.supplier], need).cost
      if lowest[need] is some(total) and total < traced.units { add_need(edit lower, need) }
    }
  }

  if plan.unfilled is some(beyond) {
    for need in beyond.first..=beyond.last {
      if lowest[need] is none { break }
      add_need(edit lower, need)
    }
  }

  SplitLine { totals: lowest, limit, lower }
}

fn add_need(edit ranges: List<Needs>, need: Quantity) {
  if edit ranges.last() is some(range) and range.last + 1 == need {
    range.last = need
  } else {
    ranges.push(Needs { first: need, last: need })
  }
}

// Whether some allowed split has the stock for this need.
pub fn SplitLine.fills(self, need: Quantity) -> Bool { @totals.get(need) is some(some(_)) }

fn SplitLine.total(self, need: Quantity) -> Money? { Money.units(try @totals[need]) }

// Returns the costs at both ends of the line, which never falls. It's empty if there's no line.
pub fn SplitLine.extremes(self) -> List<Money> {
  [@lower.first()?.first, @lower.last()?.last].filter_map(need => @total(try need))
}

// A piece of the line is at least this long, so that it shows. So is a gap, since the dashes begin
// again with each piece, and a crowd of tiny pieces would look solid.
const least_length = 0.5

pub fn SplitLine.draw(self, frame: Frame) -> Html {
  var pieces = List<Needs>()
  for range in @lower {
    if edit pieces.last() is some(piece)
        and frame.needs.at(range.first) - frame.needs.at(piece.last + 1) < least_length {
      piece.last = range.last
    } else {
      pieces.push(range)
    }
  }

  Html.join(pieces.map(piece => {
    var outline = frame.outline(piece, need => @total(need))
    end = frame.needs.at(piece.first) + least_length
    if frame.needs.at(piece.last + 1) < end { outline.add("H{svg.number(end)}") }
    svg.dashed_path("split", outline)
  }))
}

pub fn SplitLine.legend_entries(self) -> List<legend.Entry> {
  if @lower.is_empty() { return [] }
  among = if @limit is some(most) { ", {wording.seller_limit(most)}" } else { "" }
  [legend.Entry { sample: svg.dashed_path("split", legend.line), label: "Split order{among}" }]
}
