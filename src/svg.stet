// The few shapes that the chart is made of. Their looks are in style.html.
import markup
import unicode

pub fn number(value: F64) -> Text { value.to_fixed(1) }

// An estimate, since the viewer chooses the font.
pub fn text_width(text: Str, font_size: F64 = 12.0) -> F64 {
  (F64(unicode.display_width(text)) * 0.6 + text.chars.map(c => extra_width(c)).sum()) * font_size
}

// How much wider a character can be than most, as a share of the font's size.
fn extra_width(c: Char) -> F64 {
  if c is 'M' | 'W' | 'm' | 'w' | '@' | '%' { return 0.42 }
  if c == '&' or unicode.is_upper(c) { 0.18 } else { 0.0 }
}

pub fn text(class: Str, x: F64, y: F64, content: Str) -> Html {
  "<text class='{class}' x='{number(x)}' y='{number(y)}'>{content}</text>\n"
}

pub fn line(class: Str, x1: F64, y1: F64, x2: F64, y2: F64) -> Html {
  "<path class='{class}' d='M{number(x1)} {number(y1)}L{number(x2)} {number(y2)}'/>\n"
}

pub fn rect(class: Str, x: F64, y: F64, width: F64, height: F64) -> Html {
  "<rect class='{class}' x='{number(x)}' y='{number(y)}' width='{number(width)}' height='{number(height)}'/>\n"
}

pub fn path(class: Str, outline: Str) -> Html { "<path class='{class}' d='{outline}'/>\n" }

// Its looks aren't in style.html, so that a chart with no such line doesn't carry them.
pub fn dashed_path(class: Str, outline: Str) -> Html {
  "<path class='{class}' d='{outline}' stroke='#000' stroke-width='1.8' stroke-dasharray='6 4' stroke-linecap='round'/>\n"
}

pub fn dot(class: Str, x: F64, y: F64, radius: F64) -> Html {
  "<circle class='{class}' cx='{number(x)}' cy='{number(y)}' r='{number(radius)}'/>\n"
}

// Moves the content's origin to this point. Upright content reads from the bottom up.
pub fn placed(x: F64, y: F64, content: Html, is_upright: Bool = false) -> Html {
  turn = if is_upright { " rotate(-90)" } else { "" }
  "<g transform='translate({number(x)} {number(y)}){turn}'>{content}</g>\n"
}

// Shapes take this color wherever the style gives them none.
pub fn colored(color: Str, content: Html) -> Html {
  "<g fill='{color}' stroke='{color}'>{content}</g>\n"
}

// Returns the outline of a line that holds each point's height until the next point, or `end`.
pub fn staircase(points: [(F64, F64)], end: F64) -> Text {
  (start, start_height) = points.first() else return ""
  var height = number(start_height)
  var outline = "M{number(start)} {height}"
  for (x, y) in points {
    if number(y) == height { continue }
    height = number(y)
    outline.add("H{number(x)}V{height}")
  }

  outline + "H{number(end)}"
}

const style: Html = embed "style.html"

pub fn document(title: Str, width: F64, height: F64, parts: [Html]) -> Text {
  size = "{number(width)} {number(height)}"
  page: Html = """
    <svg xmlns="http://www.w3.org/2000/svg" width="{number(width)}" height="{number(height)}" viewBox="0 0 {size}" role="img">
    <title>{title}</title>
    {style}{rect("paper", 0.0, 0.0, width, height)}{parts}</svg>

    """
  page.xml()
}

expect staircase([(0.0, 9.0), (1.0, 9.0), (2.0, 5.0)], 3.0) == "M0.0 9.0H2.0V5.0H3.0"
