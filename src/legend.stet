// The legend above the plot. Each part of the chart gives its own entries.
import markup
import ./svg

const line_height = 22.0

// The sample is drawn from the origin to 22 pixels right of it.
pub data Entry { sample: Html, label: Text }

pub fn Entry.width(self) -> F64 { 46.0 + svg.text_width(@label) }

// The outline of a line's sample.
pub const line = "M0 0H22"

// Returns the sample of a band of this class.
pub fn band(class: Str) -> Html { svg.rect(class, 0.0, -7.0, 22.0, 14.0) }

// Wraps the entries as words are wrapped, and returns the middle of the last line.
pub fn add(edit parts: List<Html>, entries: [Entry], left: F64, top: F64, right: F64) -> F64 {
  var x = left, y = top
  for entry in entries {
    if x + entry.width() > right {
      x = left
      y += line_height
    }

    parts.push(svg.placed(x, y, entry.sample))
    parts.push(svg.text("legend", x + 28.0, y + 4.0, entry.label))
    x += entry.width()
  }

  y
}
