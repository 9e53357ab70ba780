// The table under the plot. It has every crossover and every shaded range, however narrow.
import markup
import ./palette { supplier_color }
import ./plan { Plan }
import ./quotes { QuoteSheet }
import ./svg
import ./wording

const row_height = 21.0

// The room before the first column, for a dot in the supplier's color.
const indent = 26.0

pub data Listing { cells: List<List<Text>>, column_widths: List<F64> }

pub fn Listing.new(sheet: QuoteSheet, plan: Plan) -> Listing {
  cells = plan.rows.map(row => wording.cells(sheet, row, :picture))
  var column_widths = wording.headings.map(heading => column_width(heading))
  for row in cells {
    for column, cell in row {
      column_widths[column] = max(column_widths[column], column_width(cell))
    }
  }

  Listing { cells, column_widths }
}

fn column_width(cell: Str) -> F64 { svg.text_width(cell) + 16.0 }

pub fn Listing.least_width(self) -> F64 { indent + @column_widths.sum() }

pub fn Listing.height(self) -> F64 { F64(@cells.size + 1) * row_height }

pub fn Listing.draw(self, plan: Plan, left: F64, top: F64, width: F64) -> Html {
  padding = (width - @least_width()) / F64(@column_widths.size)
  var starts = List<F64>(), x = left + indent
  for column in @column_widths {
    starts.push(x)
    x += column + padding
  }

  var parts: List<Html> = [
    line_of_cells("heading", wording.headings, starts, top),
    svg.line("axis", left, top + row_height, left + width, top + row_height),
  ]
  for i, row in plan.rows {
    y = top + F64(i + 1) * row_height
    if row.is_overbuying() {
      parts.push(svg.rect("overbuy row", left, y, width, row_height))
    }

    dot = svg.dot("key", left + indent / 2.0, y + row_height / 2.0, 4.0)
    parts.push(svg.colored(supplier_color(row.supplier), dot))
    parts.push(line_of_cells("cell", @cells[i], starts, y))
  }

  Html.join(parts)
}

fn line_of_cells(class: Str, cells: [Text], starts: [F64], top: F64) -> Html {
  var parts = List<Html>()
  for column, cell in cells {
    if not cell.is_empty() {
      parts.push(svg.text(class, starts[column], top + 15.0, cell))
    }
  }

  Html.join(parts)
}
