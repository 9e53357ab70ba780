// The answers that are printed as text.
import unicode
import ./orders
import ./plan { Plan }
import ./quotes { Money, Quantity, QuoteSheet }
import ./split { Split }
import ./wording

// Lists each supplier's best order for one need, cheapest first.
pub fn comparison(sheet: QuoteSheet, need: Quantity) -> Text {
  var offers = List<(Size, orders.Order)>(), short = ""
  for supplier, quote in sheet.quotes {
    if orders.best_order(quote, need) is some(order) {
      offers.push((supplier, order))
    } else {
      short.add("{quote.supplier} doesn't have enough stock.\n")
    }
  }

  var rows: List<List<Text>> = [["Supplier", "Order", "Spare", "Each", "Shipping", "Total"]]
  for (supplier, order) in offers.sorted_by(((_, order)) => order.cost) {
    quote = sheet.quotes[supplier]
    rows.push([
      quote.supplier,
      order.quantity.with_commas(),
      (order.quantity - need).with_commas(),
      wording.unit_price(sheet, quote.breaks[order.tier].price),
      wording.money(sheet, order.shipping),
      wording.money(sheet, order.cost),
    ])
  }

  columns = unicode.format_table(rows, [:left, :right, :right, :right, :right, :right])
  "{sheet.part}: {need.with_commas()} needed\n{columns}{short}"
}

// Lists the cheapest order for every need in the plan.
pub fn buying_guide(sheet: QuoteSheet, plan: Plan) -> Text {
  rows = [wording.headings] + plan.rows.map(row => wording.cells(sheet, row, :text))
  var text = "{sheet.part}: {wording.needs(plan.range)} needed\n{unicode.format_table(rows, [])}"
  if plan.unfilled is some(unfilled) { text.add("{wording.shortage(unfilled)}\n") }
  text
}

// Lists a split's lines, and compares it with the best single order.
pub fn split_order(sheet: QuoteSheet, best: Split, need: Quantity) -> Text {
  sellers = quotes.sellers(sheet.quotes)
  var rows: List<List<Text>> = [["Supplier", "Order", "Each", "Shipping", "Total"]], ordered = 0
  for shipment in best.shipments {
    for i, line in shipment.lines {
      quote = sellers[shipment.seller].quotes[line.quote]
      shipping: Money = if i == 0 { shipment.shipping } else { 0 }
      ordered += line.quantity
      rows.push([
        quote.supplier,
        line.quantity.with_commas(),
        wording.unit_price(sheet, quote.breaks[line.tier].price),
        wording.money(sheet, shipping),
        wording.money(sheet, line.parts_cost + shipping),
      ])
    }
  }

  columns = unicode.format_table(rows, [:left, :right, :right, :right, :right])
  counts = "{ordered.with_commas()} ordered, {(ordered - need).with_commas()} spare"
  """
    {sheet.part}: {need.with_commas()} needed
    {columns}In all: {counts}, {wording.money(sheet, best.total)}.
    {verdict(sheet, best, need)}

    """
}

fn verdict(sheet: QuoteSheet, best: Split, need: Quantity) -> Text {
  supplier =
    orders.cheapest_supplier(sheet.quotes, need) else return "No single quote can fill this need."
  quote = sheet.quotes[supplier]
  saved = plan.suggested_order(quote, need).cost - best.total
  if saved == 0 { return "Splitting saves nothing." }
  "Splitting saves {wording.money(sheet, saved)} against {quote.supplier} alone."
}
