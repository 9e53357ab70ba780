// How amounts are written, wherever they're shown.
import ./quotes { Money, QuoteSheet, UnitPrice }

pub fn money(sheet: QuoteSheet, amount: Money) -> Text {
  "{sheet.currency}{amount.text().with_commas()}"
}

// Shows the cents, and any further digits that aren't trailing zeros.
pub fn unit_price(sheet: QuoteSheet, price: UnitPrice) -> Text {
  var digits = price.text().with_commas()
  for _ in 0..4 {
    if digits.ends_with("0") { _ = digits.pop() }
  }

  "{sheet.currency}{digits}"
}
