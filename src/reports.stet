// The answers that are printed as text.
import unicode
import ./orders
import ./plan { Plan }
import ./quotes { Quantity, QuoteSheet }
import ./wording

// Lists each supplier's best order for one need, cheapest first.
pub fn comparison(sheet: QuoteSheet, need: Quantity) -> Text {
  var offers = List<(Size, orders.Order)>(), short = ""
  for supplier, quote in sheet.quotes {
    if orders.best_order(quote, need) is some(order) {
      offers.push((supplier, order))
    } else {
      short.add("{quote.supplier} doesn't have enough stock.\n")
    }
  }

  var rows: List<List<Text>> = [["Supplier", "Order", "Spare", "Each", "Shipping", "Total"]]
  for (supplier, order) in offers.sorted_by(((_, order)) => order.cost) {
    quote = sheet.quotes[supplier]
    rows.push([
      quote.supplier,
      order.quantity.with_commas(),
      (order.quantity - need).with_commas(),
      wording.unit_price(sheet, quote.breaks[order.tier].price),
      wording.money(sheet, quote.shipping),
      wording.money(sheet, order.cost),
    ])
  }

  columns = unicode.format_table(rows, [:left, :right, :right, :right, :right, :right])
  "{sheet.part}: {need.with_commas()} needed\n{columns}{short}"
}

// Lists the cheapest order for every need in the plan.
pub fn buying_guide(sheet: QuoteSheet, plan: Plan) -> Text {
  rows = [wording.headings] + plan.rows.map(row => wording.cells(sheet, row))
  var text = "{sheet.part}: {wording.needs(plan.range)} needed\n{unicode.format_table(rows, [])}"
  if plan.unfilled is some(unfilled) { text.add("{wording.shortage(unfilled)}\n") }
  text
}
