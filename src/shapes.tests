// The parser under picture.tests, which is where tests get their shapes. It reads an SVG into what
// a viewer would show, with each group's position and colors applied. It knows only the parts of
// SVG that a chart uses, and calls none of the program's code.

pub data Point { x: F64, y: F64 }

// `points` are a path's or a rectangle's corners, a circle's center, or a text's anchor.
pub data Shape {
  class: Text,
  points: List<Point>,
  text: Text,
  fill: Text,
  stroke: Text,
  dashes: Text,
  is_upright: Bool,
  is_clipped: Bool,
}

pub fn Shape.left(self) -> F64 {
  @points.map(point => point.x).min() else panic("it has a point")
}

pub fn Shape.right(self) -> F64 {
  @points.map(point => point.x).max() else panic("it has a point")
}

pub fn Shape.top(self) -> F64 {
  @points.map(point => point.y).min() else panic("it has a point")
}

pub fn Shape.bottom(self) -> F64 {
  @points.map(point => point.y).max() else panic("it has a point")
}

pub fn Shape.middle(self) -> Point {
  Point { x: (@left() + @right()) / 2.0, y: (@top() + @bottom()) / 2.0 }
}

// What the enclosing groups pass down to a shape.
data Group {
  origin: Point = Point { x: 0.0, y: 0.0 },
  is_upright: Bool = false,
  fill: Text = "",
  stroke: Text = "",
  is_clipped: Bool = false,
}

fn Group.place(self, point: Point) -> Point {
  (across, down) = if @is_upright { (point.y, -point.x) } else { (point.x, point.y) }
  Point { x: @origin.x + across, y: @origin.y + down }
}

fn Group.enter(self, tag: Str) -> Group {
  var inner = copy self
  if attribute(tag, "transform") is some(transform) {
    words = transform.replace("(", " ").replace(")", "").words().map(word => Text(word))
    ["translate", x, y, ..] = words else panic("a group is moved, and then may be turned")
    expect not @is_upright and (words.size == 3 or words[3..] == ["rotate", "-90"])
    inner.origin = @place(Point { x: number(x), y: number(y) })
    inner.is_upright = words.size > 3
  }

  if attribute(tag, "fill") is some(fill) { inner.fill = fill }
  if attribute(tag, "stroke") is some(stroke) { inner.stroke = stroke }
  if attribute(tag, "clip-path") == "url(#plot)" { inner.is_clipped = true }
  inner
}

// Returns the shapes in the order that they're painted. A path with no outline paints nothing.
pub fn read_shapes(image: Str) -> List<Shape> {
  var shapes = List<Shape>(), groups: List<Group> = [Group {}]
  for piece in image.split('<') {
    (tag, after) = piece.cut('>')
    group = copy groups[groups.size - 1]
    if tag.starts_with("g ") { groups.push(group.enter(tag)) }
    if tag == "/g" { _ = groups.pop() }

    points = points_of(tag).map(point => group.place(point))
    if points.is_empty() { continue }
    shapes.push(Shape {
      class: attribute(tag, "class") else "",
      points,
      text: (after else "").trim(),
      fill: group.fill,
      stroke: attribute(tag, "stroke") else group.stroke,
      dashes: attribute(tag, "stroke-dasharray") else "",
      is_upright: group.is_upright,
      is_clipped: group.is_clipped,
    })
  }

  expect groups.size == 1
  shapes
}

fn points_of(tag: Str) -> List<Point> {
  match tag.cut(' ').0 {
    "text" => [point_at(tag, "x", "y")]
    "circle" => [point_at(tag, "cx", "cy")]
    "path" => corners(attribute(tag, "d") else panic("a path has an outline"))
    "rect" => {
      corner = point_at(tag, "x", "y")
      size = point_at(tag, "width", "height")
      expect size.x > 0.0 and size.y > 0.0
      [corner, Point { x: corner.x + size.x, y: corner.y + size.y }]
    }
    else => []
  }
}

const commands = ascii_set("MLHVZ")

fn corners(outline: Str) -> List<Point> {
  var points = List<Point>()
  operands = outline.split_in(commands)
  for i, command in outline.bytes.filter(byte => commands.has(byte)) {
    (first, second) = operands[i + 1].cut(' ')
    expect (command == 'M') == (i == 0)
    points.push(match command {
      'H' => Point { x: number(first), y: points[i - 1].y }
      'V' => Point { x: points[i - 1].x, y: number(first) }
      'Z' => points[0]
      else => Point { x: number(first), y: number(second else "") }
    })
  }

  points
}

fn point_at(tag: Str, x: Str, y: Str) -> Point {
  Point { x: number(attribute(tag, x) else ""), y: number(attribute(tag, y) else "") }
}

fn attribute(tag: Str, name: Str) -> Text? { (try tag.cut_text(" {name}='").1).cut('\'').0 }

pub fn number(text: Str) -> F64 { text.to_float() else panic("that's a number") }

test "a shape takes its place and its color from the groups around it" {
  image = """
    <g transform='translate(10 20) rotate(-90)'><g fill='red' stroke='blue'>
    <path class='step' d='M1 0H3V4Z'/></g></g><text x='5' y='6'>Hi</text>
    """
  [path, text] = read_shapes(image) else panic("there are two shapes")
  expect path.points.map(point => (point.x, point.y))
    == [(10.0, 19.0), (10.0, 17.0), (14.0, 17.0), (10.0, 19.0)]
  expect path.class == "step" and path.fill == "red" and path.stroke == "blue"
  expect text.points == [Point { x: 5.0, y: 6.0 }] and text.text == "Hi" and text.fill == ""
}
