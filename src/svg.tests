// The layout goes by `text_width`, which is an estimate. These tests go by the font's real widths.
import ./curve { Needs }
import ./model { plain_quote }
import ./picture { Request }
import ./shapes { Shape }

// Helvetica's and Arial's widths from the space to the tilde, in thousandths of the font's size.
const regular: List<Int> = [
  278, 278, 355, 556, 556, 889, 667, 191, 333, 333, 389, 584, 278, 333, 278, 278, 556, 556, 556,
  556, 556, 556, 556, 556, 556, 556, 278, 278, 584, 584, 584, 556, 1015, 667, 667, 722, 722, 667,
  611, 778, 722, 278, 500, 667, 556, 833, 722, 778, 667, 778, 722, 667, 611, 722, 667, 944, 667,
  667, 611, 278, 278, 278, 469, 556, 333, 556, 556, 500, 556, 556, 278, 556, 556, 222, 222, 500,
  222, 833, 556, 556, 556, 556, 333, 500, 278, 556, 500, 722, 500, 500, 500, 334, 260, 334, 584,
]

const bold: List<Int> = [
  278, 333, 474, 556, 556, 889, 722, 238, 333, 333, 389, 584, 278, 333, 278, 278, 556, 556, 556,
  556, 556, 556, 556, 556, 556, 556, 333, 333, 584, 584, 584, 611, 975, 722, 722, 722, 722, 667,
  611, 778, 722, 278, 556, 722, 611, 833, 722, 778, 667, 778, 722, 667, 611, 722, 667, 944, 667,
  667, 611, 333, 278, 333, 584, 556, 333, 556, 611, 556, 611, 556, 333, 611, 611, 278, 278, 556,
  278, 889, 611, 611, 611, 611, 389, 556, 333, 611, 556, 778, 556, 556, 500, 389, 280, 389, 584,
]

// Where a text that starts at its anchor ends, in the font that style.html gives it.
fn end_of(words: Shape) -> F64 {
  widths = if words.class == "title" or words.class == "heading" { bold } else { regular }
  size = if words.class == "title" { 22.0 } else { 12.0 }
  thousandths = words.text.replace("&amp;", "&").chars.map(c => {
    if c == '–' { 556 } else { widths[Int(c) - 32] }
  })

  words.left() + F64(thousandths.sum()) * size / 1_000.0
}

fn expect_room_for(part: Str, supplier: Str) {
  quotes = [plain_quote(supplier, [(1, 1)]), plain_quote("Next in line", [(10, 0.5)])]
  shown = Request { part, quotes, range: Needs { first: 1, last: 100 } }.picture()
  drawn = shown.shapes + shown.legend.values()
  paper = shown.all("paper")[0]
  for words in drawn.filter(shape => ["title", "legend", "heading", "cell"].has(shape.class)) {
    neighbors = drawn.filter(other => {
      other.left() > words.left() and (other.middle().y - words.top()).abs() < 8.0
    })

    expect end_of(words) < (neighbors.map(other => other.left()).min() else paper.right())
  }
}

test "a supplier's name in capitals stays clear of the next in the legend" {
  expect_room_for("Bolt", "SHENZHEN HONGDA COMPONENTS WHOLESALE COMPANY GUANGDONG")
}

// A name of one character over and over is the worst case, since nothing narrower makes up for it.
test "no name runs into its neighbor or off the page, whatever it's made of" {
  character = Char(u8(each(33..=126)))

  // These would be written as entities, and are narrow anyway.
  if character is '<' | '>' | '"' | '\'' { return }
  name = "{character}".repeat(150)
  expect_room_for(name, "Short")
  expect_room_for("Bolt", name[..50])
  expect_room_for("Bolt", name)
}
