// How amounts are written, wherever they're shown.
import ./curve { Needs }
import ./plan { Row }
import ./quotes { Money, QuoteSheet, UnitPrice }
import ./totals { SellerLimit }

pub fn money(sheet: QuoteSheet, amount: Money) -> Text {
  "{sheet.currency}{amount.text().with_commas()}"
}

// Shows the cents, and any further digits that aren't trailing zeros.
pub fn unit_price(sheet: QuoteSheet, price: UnitPrice) -> Text {
  var digits = price.text().with_commas()
  for _ in 0..4 {
    if digits.ends_with("0") { _ = digits.pop() }
  }

  "{sheet.currency}{digits}"
}

pub fn needs(range: Needs) -> Text { between(range.first.with_commas(), range.last.with_commas()) }

fn between(low: Str, high: Str, mark: Str = "") -> Text {
  if low == high { low } else { "{low}{mark}–{high}" }
}

pub const headings: List<Text> = ["Need", "Supplier", "Order", "Each", "Total", "Overbuying saves"]

// Returns a cell for each of `headings`. In a range of totals, `mark` follows the lower one.
pub fn cells(sheet: QuoteSheet, row: Row, mark: Str = "") -> List<Text> {
  quote = sheet.quotes[row.supplier]
  smallest = plan.suggested_order(quote, row.needs.first)
  largest = plan.suggested_order(quote, row.needs.last)
  var order = between(smallest.quantity.with_commas(), largest.quantity.with_commas())
  if quote.pack > 1 and smallest.quantity < largest.quantity {
    order.add(" in packs of {quote.pack.with_commas()}")
  }

  [
    needs(row.needs),
    quote.supplier,
    order,
    unit_price(sheet, quote.breaks[smallest.tier].price),
    between(money(sheet, smallest.cost), money(sheet, largest.cost), mark),
    if row.is_overbuying() { "up to {money(sheet, row.most_saved)}" } else { "" },
  ]
}

pub fn shortage(unfilled: Needs) -> Text {
  "No supplier has the stock for {unfilled.first.with_commas()} or more."
}

pub fn seller_limit(most: SellerLimit) -> Text { "at most {most.with_noun("seller")}" }
