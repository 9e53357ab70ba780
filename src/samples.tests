// Quotes that several files of tests use.
import ./model { plain_quote }
import ./quotes { Quote, Stock }

// It has four shaded ranges, nine crossovers, and an end to the stock.
pub const regulator: Str = embed "../examples/regulator.json"

// Two of its quotes share a seller, and splits go well past what any one quote can fill.
pub const microcontroller: Str = embed "../examples/microcontroller.json"

pub fn quotes_in(source: Str) -> List<Quote> {
  sheet = quotes.parse(source) catch _ { panic("the sample is valid") }
  sheet.quotes
}

// Far is cheapest from 21 until its stock ends at 900. From 81 to 99, it pays to buy 100.
pub fn near_and_far() -> List<Quote> {
  far = plain_quote("Far", [(1, 0.5), (100, 0.4)])
  [plain_quote("Near", [(1, 1)]), Quote { ..far, shipping: 10, stock: 900 }]
}

// These two trade places twice in every fifty.
pub fn tens_and_twenty_fives(stock: Stock? = none) -> List<Quote> {
  [10, 25].map(pack => Quote { ..plain_quote("Packs of {pack}", [(1, 1)]), pack, stock })
}
