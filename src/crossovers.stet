// The labels above the plot, for the quantities at which another supplier takes over. In a crowd,
// some of those are only counted.
import markup
import ./curve { Stretch }
import ./legend
import ./palette { supplier_color }
import ./plan { Plan, suggested_order }
import ./plot { Frame }
import ./quotes { QuoteSheet }
import ./spacing { Slot }
import ./svg

const thickness = 17.0
const gap = 3.0

// Marks where a stretch begins. `left_out` counts the crossovers between it and any next label.
pub data Label { stretch: Stretch, left_out: Int = 0 }

// Labels are turned upright if there are too many to lie side by side.
pub data Labels { shown: List<Label>, is_upright: Bool }

fn Label.caption(self) -> Text {
  need = @stretch.needs.first.with_commas()
  if @left_out == 0 { need } else { "{need} +{@left_out.with_commas()}" }
}

fn Label.length(self) -> F64 { svg.text_width(@caption(), 11.0) + 10.0 }

// The number of crossovers that these labels show or count.
spec fn counted(labels: [Label]) -> Int { labels.sum(label => 1 + label.left_out) }

// If even upright labels don't fit, this leaves out those that would crowd the one before. A
// stretch that's two labels long has room to spare, so it always keeps the labels at both its ends.
pub fn Labels.new(plan: Plan, frame: Frame) -> Labels {
  // The labels and their counts add up to all the crossovers.
  claim counted(result.shown) == max(plan.stretches.size - 1, 0)

  // Each count is in the right place: counting up to a label leads to its own crossover.
  claim every i, label in result.shown {
    label.left_out >= 0 and plan.stretches.get(1 + counted(result.shown[..i])) == label.stretch
  }

  crossovers = plan.stretches[min(1, plan.stretches.size)..].map(stretch => Label { stretch })
  room = frame.right() - frame.left()
  if crossovers.sum(label => label.length() + gap) <= room * 0.75 {
    return Labels { shown: crossovers, is_upright: false }
  }

  if F64(crossovers.size) * (thickness + gap) <= room {
    return Labels { shown: crossovers, is_upright: true }
  }

  var shown = List<Label>(), free_from = frame.left()
  for label in crossovers {
    x = frame.needs.at(label.stretch.needs.first)
    is_long = frame.needs.at(label.stretch.needs.last + 1) - x >= 2.0 * (thickness + gap)
    if edit shown.last() is some(before) and x < free_from and not is_long {
      before.left_out += 1
    } else {
      shown.push(label)
      free_from = max(x, free_from) + thickness + gap
    }
  }

  Labels { shown, is_upright: true }
}

fn Labels.width_and_height(self, label: Label) -> (F64, F64) {
  if @is_upright { (thickness, label.length()) } else { (label.length(), thickness) }
}

// The room for a label's leader to slant across to its quantity. A crowd needs more, to fan out.
fn Labels.leader_height(self) -> F64 {
  if @is_upright { 64.0 } else { 20.0 }
}

// Returns the room that the labels take above the plot.
pub fn Labels.height(self) -> F64 {
  tallest = @shown.map(label => @width_and_height(label).1).max() else return 0.0
  tallest + @leader_height()
}

// Returns a note for above the table, if any crossovers were left out.
pub fn Labels.note(self) -> Text? {
  left_out = @shown.sum(label => label.left_out)
  if left_out == 0 { return none }
  "There's no room above for all {(@shown.size + left_out).with_commas()} crossovers."
    + " +N counts those left out after a label. Each begins a row here."
}

pub fn Labels.draw(self, sheet: QuoteSheet, frame: Frame) -> Html {
  slots = @shown.map(label => {
    Slot {
      wanted: frame.needs.at(label.stretch.needs.first),
      width: @width_and_height(label).0 + gap,
    }
  })

  var parts = List<Html>()
  for i, middle in spacing.spread(slots, frame.left(), frame.right()) {
    stretch = @shown[i].stretch
    x = slots[i].wanted
    y = frame.cents.at(
      suggested_order(sheet.quotes[stretch.supplier], stretch.needs.first).cost.units
    )
    foot = frame.top() - @leader_height()
    marks: List<Html> = [
      svg.line("leader", middle, foot, x, frame.top()),
      svg.line("leader", x, frame.top(), x, y),
      svg.dot("crossing", x, y, 4.0),
      @tag(@shown[i], middle, foot),
    ]
    parts.push(svg.colored(supplier_color(stretch.supplier), Html.join(marks)))
  }

  Html.join(parts)
}

fn Labels.tag(self, label: Label, middle: F64, foot: F64) -> Html {
  tag = Html.join([
    svg.rect("tag", -label.length() / 2.0, -thickness / 2.0, label.length(), thickness),
    svg.text("crossover middle", 0.0, 4.0, label.caption()),
  ])
  svg.placed(middle, foot - @width_and_height(label).1 / 2.0, tag, @is_upright)
}

pub fn legend_entries(plan: Plan) -> List<legend.Entry> {
  if plan.stretches.size <= 1 { return [] }
  sample = svg.colored("#5d6b78", svg.dot("crossing", 16.0, 0.0, 4.0))
  [legend.Entry { sample, label: "Crossover" }]
}
