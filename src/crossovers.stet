// The labels above the plot, one for each quantity at which another supplier takes over.
import markup
import ./curve { Stretch }
import ./palette { supplier_color }
import ./plan { Plan, suggested_order }
import ./plot { Frame }
import ./quotes { QuoteSheet }
import ./spacing { Slot }
import ./svg

const thickness = 17.0
const gap = 3.0

// Labels are turned upright if there are too many to lie side by side.
pub data Labels { shown: List<Stretch>, is_upright: Bool }

fn caption(stretch: Stretch) -> Text { stretch.needs.first.with_commas() }

fn length(stretch: Stretch) -> F64 { svg.text_width(caption(stretch), 11.0) + 10.0 }

// If even upright labels don't fit, this leaves out those that would crowd the one before. A
// stretch that's two labels long has room to spare, so it always keeps the labels at both its ends.
pub fn Labels.new(plan: Plan, frame: Frame) -> Labels {
  crossovers = plan.stretches[min(1, plan.stretches.size)..]
  room = frame.right() - frame.left()
  if crossovers.sum(stretch => length(stretch) + gap) <= room * 0.75 {
    return Labels { shown: crossovers, is_upright: false }
  }

  if F64(crossovers.size) * (thickness + gap) <= room {
    return Labels { shown: crossovers, is_upright: true }
  }

  var shown = List<Stretch>(), free_from = frame.left()
  for stretch in crossovers {
    x = frame.needs.at(stretch.needs.first)
    is_long = frame.needs.at(stretch.needs.last + 1) - x >= 2.0 * (thickness + gap)
    if x < free_from and not is_long { continue }
    shown.push(stretch)
    free_from = max(x, free_from) + thickness + gap
  }

  Labels { shown, is_upright: true }
}

fn Labels.width_and_height(self, stretch: Stretch) -> (F64, F64) {
  if @is_upright { (thickness, length(stretch)) } else { (length(stretch), thickness) }
}

// The room for a label's leader to slant across to its quantity. A crowd needs more, to fan out.
fn Labels.leader_height(self) -> F64 {
  if @is_upright { 64.0 } else { 20.0 }
}

// Returns the room that the labels take above the plot. The last one is the longest.
pub fn Labels.height(self) -> F64 {
  last = @shown.last() else return 0.0
  @width_and_height(last).1 + @leader_height()
}

pub fn Labels.draw(self, sheet: QuoteSheet, frame: Frame) -> Html {
  slots = @shown.map(stretch => {
    Slot { wanted: frame.needs.at(stretch.needs.first), width: @width_and_height(stretch).0 + gap }
  })

  var parts = List<Html>()
  for i, middle in spacing.spread(slots, frame.left(), frame.right()) {
    stretch = @shown[i]
    x = slots[i].wanted
    y = frame.cents.at(
      suggested_order(sheet.quotes[stretch.supplier], stretch.needs.first).cost.units
    )
    foot = frame.top() - @leader_height()
    marks: List<Html> = [
      svg.line("leader", middle, foot, x, frame.top()),
      svg.line("leader", x, frame.top(), x, y),
      svg.dot("crossing", x, y, 4.0),
      @tag(stretch, middle, foot),
    ]
    parts.push(svg.colored(supplier_color(stretch.supplier), Html.join(marks)))
  }

  Html.join(parts)
}

fn Labels.tag(self, stretch: Stretch, middle: F64, foot: F64) -> Html {
  tag = Html.join([
    svg.rect("tag", -length(stretch) / 2.0, -thickness / 2.0, length(stretch), thickness),
    svg.text("crossover middle", 0.0, 4.0, caption(stretch)),
  ])
  svg.placed(middle, foot - @width_and_height(stretch).1 / 2.0, tag, @is_upright)
}
