// How amounts are written, wherever they're shown.
import ./curve { Needs }
import ./plan { Row }
import ./quotes { Money, QuoteSheet, UnitPrice }
import ./totals { SellerLimit }

pub fn money(sheet: QuoteSheet, amount: Money) -> Text {
  "{sheet.currency}{amount.text().with_commas()}"
}

// Shows the cents, and any further digits that aren't trailing zeros.
pub fn unit_price(sheet: QuoteSheet, price: UnitPrice) -> Text {
  var digits = price.text().with_commas()
  for _ in 0..4 {
    if digits.ends_with("0") { _ = digits.pop() }
  }

  "{sheet.currency}{digits}"
}

pub fn needs(range: Needs) -> Text { between(range.first.with_commas(), range.last.with_commas()) }

fn between(low: Str, high: Str) -> Text {
  if low == high { low } else { "{low}–{high}" }
}

// Where a table is shown.
pub type Medium = text | picture

// If the currency sign has letters that run from right to left, a picture's viewer turns around the
// dash and the numbers that follow it too. An invisible mark after the lower amount ends that run.
fn money_range(sheet: QuoteSheet, low: Money, high: Money, medium: Medium) -> Text {
  if low == high { return money(sheet, low) }
  needs_mark = medium is :picture and sheet.currency.chars.any(c => is_right_to_left(c))
  mark = if needs_mark { "\u{200e}" } else { "" }
  "{money(sheet, low)}{mark}–{money(sheet, high)}"
}

// These are the ranges that Unicode sets aside for such scripts.
fn is_right_to_left(c: Char) -> Bool {
  Int(c) is 0x590..=0x8ff | 0xfb1d..=0xfdff | 0xfe70..=0xfeff | 0x10800..=0x10fff
    | 0x1e800..=0x1efff
}

pub const headings: List<Text> = ["Need", "Supplier", "Order", "Each", "Total", "Overbuying saves"]

// Returns a cell for each of `headings`.
pub fn cells(sheet: QuoteSheet, row: Row, medium: Medium) -> List<Text> {
  quote = sheet.quotes[row.supplier]
  smallest = plan.suggested_order(quote, row.needs.first)
  largest = plan.suggested_order(quote, row.needs.last)
  var order = between(smallest.quantity.with_commas(), largest.quantity.with_commas())
  if quote.pack > 1 and smallest.quantity < largest.quantity {
    order.add(" in packs of {quote.pack.with_commas()}")
  }

  [
    needs(row.needs),
    quote.supplier,
    order,
    unit_price(sheet, quote.breaks[smallest.tier].price),
    money_range(sheet, smallest.cost, largest.cost, medium),
    if row.is_overbuying() { "up to {money(sheet, row.most_saved)}" } else { "" },
  ]
}

pub fn shortage(unfilled: Needs) -> Text {
  "No supplier has the stock for {unfilled.first.with_commas()} or more."
}

pub fn seller_limit(most: SellerLimit) -> Text { "at most {most.with_noun("seller")}" }
