// Tests of the page as a whole. Each part's tests are beside its own module, and they check its
// entries in the legend too. The gray range's are in shading.tests and split_line.tests.
import ./model { plain_quote }
import ./picture
import ./samples { near_and_far }
import ./shapes

test "the chart says what it's for, and the viewer is given the whole page" {
  shown = picture.of(near_and_far(), 20, 1_500)
  expect shown.texts("title") == ["Cheapest way to buy: Bolt"]
  expect shown.texts("quiet")[0].contains("for a need of 20–1,500.")

  paper = shown.all("paper")[0]
  (width, height) = (paper.right().to_fixed(1), paper.bottom().to_fixed(1))
  expect shown.source.lines()[0]
    .contains("width=\"{width}\" height=\"{height}\" viewBox=\"0 0 {width} {height}\"")
}

test "names can't add markup" {
  source = picture.of([plain_quote("<b>R&D</b>", [(1, 1)])], 1, 10).source
  expect source.contains("&lt;b&gt;R&amp;D") and not source.contains("<b>")
}

const style: Str = embed "style.html"

// Returns what the style sheet's own rule for a class gives a property.
fn styled(class: Str, property: Str) -> Text? {
  rule = try style.lines().first_where(line => line.starts_with(".{class} "))
  (try rule.cut_text(" {property}: ").1).cut(' ').0.trim_suffix(";")
}

// The other tests read colors from the shapes, but a viewer lets the style sheet override those.
test "the style sheet leaves suppliers their colors, and shows the lines and the shading" {
  expect picture.of(near_and_far(), 1, 10).source.contains(style)
  for class in ["best", "supplier", "leader", "crossing"] { expect styled(class, "stroke") is none }
  for class in ["tag", "key"] { expect styled(class, "fill") is none }
  for class in ["overbuy", "saving", "unfilled"] {
    expect styled(class, "fill") is some(fill)
      and fill.starts_with("#")
      and fill != styled("paper", "fill")
  }

  thin = shapes.number(styled("supplier", "stroke-width") else "0")
  expect 0.0 < thin < shapes.number(styled("best", "stroke-width") else "0")
  expect 0.1 < shapes.number(styled("overbuy", "fill-opacity") else "1") < 0.5
}
