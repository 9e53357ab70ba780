// Quotes that several files of tests use.
import ./model { plain_quote }
import ./quotes { Quote, Stock }

// It has four shaded ranges, nine crossovers, and an end to the stock.
pub const regulator: Str = embed "../examples/regulator.json"

// Two of its quotes share a seller, and splits go well past what any one quote can fill.
pub const microcontroller: Str = embed "../examples/microcontroller.json"

// The microcontroller's quotes, where Mouser ships free from $50 and Arrow from $100.
pub fn with_free_shipping() -> Text {
  microcontroller
    .replace(`"shipping": 7.99,`, `"shipping": 7.99, "free_shipping_from": 50,`)
    .replace(`"shipping": 20,`, `"shipping": 20, "free_shipping_from": 100,`)
}

// Its two sellers have 115 parts between them, and the larger has 70.
pub const washer = """
  \{"part": "Washer", "currency": "€", "quotes": [
    \{"supplier": "Ash", "stock": 45, "shipping": 2, "breaks": [\{"quantity": 1, "price": 0.105}]},
    \{"supplier": "Birch", "stock": 45, "shipping": 1,
     "breaks": [\{"quantity": 1, "price": 0.105}]},
    \{"supplier": "Ash bags", "seller": "ASH", "pack": 25, "stock": 30, "shipping": 2,
     "breaks": [\{"quantity": 25, "price": 0.105}]}
  ]}
  """

// One seller's two lines can only reach its free shipping together.
pub const northline = """
  \{"part": "Washer", "quotes": [
    \{"supplier": "Loose", "seller": "Northline", "shipping": 6, "free_shipping_from": 50,
     "stock": 300, "breaks": [\{"quantity": 1, "price": 0.1}]},
    \{"supplier": "Bags", "seller": "Northline", "shipping": 6, "pack": 100,
     "free_shipping_from": 50, "stock": 400, "breaks": [\{"quantity": 100, "price": 0.08}]}
  ]}
  """

// Tape and reels take turns, until the last reel ends at 2,000.
pub const diode = """
  \{"part": "Diode", "quotes": [
    \{"supplier": "Tape", "stock": 1500,
     "breaks": [\{"quantity": 1, "price": 0.1}, \{"quantity": 100, "price": 0.06}]},
    \{"supplier": "Reel", "pack": 1000, "stock": 2000,
     "breaks": [\{"quantity": 1000, "price": 0.04}]}
  ]}
  """

// It has "stok" for "stock".
pub const draft_with_a_typo = """
  \{"part": "Nut", "quotes": [
    \{"supplier": "Far", "stok": 900, "breaks": [\{"quantity": 1, "price": 0.5}]}]}
  """

pub fn quotes_in(source: Str) -> List<Quote> {
  sheet = quotes.parse(source) catch _ { panic("the sample is valid") }
  sheet.quotes
}

// Far is cheapest from 21 until its stock ends at 900. From 81 to 99, it pays to buy 100.
pub fn near_and_far() -> List<Quote> {
  far = plain_quote("Far", [(1, 0.5), (100, 0.4)])
  [plain_quote("Near", [(1, 1)]), Quote { ..far, shipping: 10, stock: 900 }]
}

// These two trade places twice in every fifty.
pub fn tens_and_twenty_fives(stock: Stock? = none) -> List<Quote> {
  [10, 25].map(pack => Quote { ..plain_quote("Packs of {pack}", [(1, 1)]), pack, stock })
}
