// Grays out the end of the range, where the stock runs out.
import markup
import ./curve { Needs }
import ./legend
import ./plan { Plan }
import ./plot { Frame }
import ./split_line { SplitLine }
import ./totals { SellerLimit }
import ./wording

type Tried = single_orders | splits(SellerLimit?)

// Nothing that was `tried` can fill `needs`, which is none if the stock lasts.
pub type GrayRange { needs: Needs?, tried: Tried }

pub fn of_single_orders(plan: Plan) -> GrayRange {
  GrayRange { needs: plan.unfilled, tried: :single_orders }
}

pub fn of_splits(plan: Plan, line: SplitLine) -> GrayRange {
  GrayRange { needs: beyond_splits(plan, line), tried: :splits(line.limit) }
}

// A split fills whatever a single order does, so only the plan's unfilled needs are in question.
fn beyond_splits(plan: Plan, line: SplitLine) -> Needs? {
  unfilled = try plan.unfilled
  for need in unfilled.first..=unfilled.last {
    if not line.fills(need) { return Needs { first: need, last: unfilled.last } }
  }

  none
}

pub fn GrayRange.draw(self, frame: Frame) -> Html { frame.band("unfilled", @needs else return "") }

// Parts are only out of stock if every split has been tried.
pub fn GrayRange.legend_entries(self) -> List<legend.Entry> {
  first = @needs?.first.with_commas() else return []
  label = match @tried {
    :single_orders => "No single quote fills {first} or more"
    :splits(none) => "Out of stock from {first}"
    :splits(some(most)) => "No split among {wording.seller_limit(most)} fills {first} or more"
  }

  [legend.Entry { sample: legend.band("unfilled"), label }]
}
