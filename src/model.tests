// Small generated quotes, and a slow model of them that tries every order. The model is written
// from the rules in NOTES.md, and calls none of the program's code.
import ./quotes { Money, PriceBreak, Quantity, Quote, UnitPrice }

pub const max_need = 60

// No cheapest order for a need of up to max_need is larger than this, under any `Terms`. The
// last price is reached by 91 parts, and up to 120 more and a pack may cost less than the fee.
const max_order = 223

type Gap = Int where 1 <= it <= 20
type Pack = Int where 1 <= it <= 12
type Count = Int where 0 <= it <= 70
type Cents = Int where 0 <= it <= 30

// The cents from which an order ships free.
type Amount = Int where 0 <= it <= 120

// Prices are a few cents, in quarters of a cent, so that ties and rounding are common. They may
// rise from one break to the next.
type QuarterCents = Int where 0 <= it <= 16

pub data Terms {
  first: (Gap, QuarterCents),
  later: [(Gap, QuarterCents)?; 3],
  minimum: Gap?,
  pack: Pack?,
  stock: Count?,
  shipping: Cents,
  free_from: Amount?,
}

pub data Market { first: Terms, second: Terms, third: Terms? }

pub fn Terms.quote(self, supplier: Str) -> Quote {
  var breaks = List<PriceBreak>(), quantity = 0
  for (gap, price) in [@first] + @later.filter_map(step => step) {
    quantity += gap
    breaks.push(PriceBreak { quantity, price: UnitPrice.units(price * 2_500) })
  }

  Quote {
    supplier,
    breaks,
    minimum: @minimum else 1,
    pack: @pack else 1,
    stock: @stock,
    shipping: Money.units(@shipping),
    free_shipping_from: @free_from.map(cents => Money.units(cents)),
  }
}

pub fn Market.quotes(self) -> List<Quote> {
  var quotes: List<Quote> = [@first.quote("A"), @second.quote("B")]
  if @third is some(terms) { quotes.push(terms.quote("C")) }
  quotes
}

// `cents` includes any shipping.
pub data Purchase { quantity: Int, cents: Int }

// What the parts come to, for a quantity that reaches some break.
pub fn parts_cents(quote: Quote, quantity: Int) -> Int {
  reached = quote.breaks.last_where(step => step.quantity <= quantity) else panic("it's sold")
  millionths = quantity * reached.price.units
  millionths / 10_000 + if millionths % 10_000 >= 5_000 { 1 } else { 0 }
}

// The fee that's charged on an order of this many parts.
pub fn fee_cents(quote: Quote, quantity: Int) -> Int {
  amount = quote.free_shipping_from else return quote.shipping.units
  if parts_cents(quote, quantity) < amount.units { quote.shipping.units } else { 0 }
}

// Returns every order that the supplier accepts and that covers the need, smallest first.
pub fn purchases(quote: Quote, need: Int) -> List<Purchase> {
  var found = List<Purchase>()
  for quantity in need..=max_order {
    if quantity < quote.minimum or quantity % quote.pack != 0 { continue }
    if quote.stock is some(stock) and quantity > stock { continue }
    if quantity < quote.breaks[0].quantity { continue }
    found.push(Purchase {
      quantity,
      cents: parts_cents(quote, quantity) + fee_cents(quote, quantity),
    })
  }

  found
}

pub fn cheapest(quote: Quote, need: Int) -> Purchase? {
  purchases(quote, need).min_by(purchase => (purchase.cents, purchase.quantity))
}

pub fn lowest_cents(quotes: [Quote], need: Int) -> Int? {
  quotes.filter_map(quote => cheapest(quote, need)?.cents).min()
}

// A quote with no minimum, pack, stock limit or shipping, for tests that are worked by hand.
pub fn plain_quote(supplier: Str, prices: [(Quantity, UnitPrice)]) -> Quote {
  Quote { supplier, breaks: prices.map(((quantity, price)) => PriceBreak { quantity, price }) }
}

// What the best order saves over asking each supplier for the least that covers the need.
pub fn saved_cents(quotes: [Quote], need: Int) -> Int? {
  without_extra = try quotes.filter_map(quote => purchases(quote, need).first()?.cents).min()
  without_extra - (try lowest_cents(quotes, need))
}
