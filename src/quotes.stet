// The suppliers' quotes, as the buyer writes them in a JSON file.
import json { Json }
import unicode

// These limits keep the dearest possible order within a 64-bit count of cents.
pub const max_quantity = 1_000_000_000
pub type Quantity = Int where 1 <= it <= max_quantity
pub type Stock = Int where 0 <= it <= max_quantity
pub type UnitPrice = Decimal(6) where 0 <= it <= 10_000_000
pub type Money = Decimal(2)
pub type Fee = Money where 0 <= it <= 10_000_000

pub type Label = Text
  where not it.chars.any(c => c.is_unsafe_to_print()), "can't have control characters"

pub type Name = Label where not unicode.trim(it).is_empty(), "can't be blank"

// An order of at least `quantity` parts pays `price` for each of them, up to the next break.
pub data PriceBreak is Json { quantity: Quantity, price: UnitPrice }

pub type PriceBreaks = List<PriceBreak>
  where it.size > 0, "needs at least one price",
    every i in 1..it.size { it[i - 1].quantity < it[i].quantity }, "must rise in quantity"

pub data Quote is Json {
  supplier: Name,
  breaks: PriceBreaks,
  minimum: Quantity = 1,
  pack: Quantity = 1,
  stock: Stock? = none,  // none if there's no limit
  shipping: Fee = 0,
}

pub type Quotes = List<Quote>
  where it.size > 0, "needs at least one quote",
    has_distinct_suppliers(it), "can't name a supplier twice"

pub data QuoteSheet is Json { part: Name, currency: Label = "$", quotes: Quotes }

fn has_distinct_suppliers(quotes: [Quote]) -> Bool {
  Set.of(quotes.map(quote => unicode.name_key(quote.supplier))).size == quotes.size
}

// Refuses unknown names, since a misspelled "minimum" or "stock" would lead to an impossible order.
pub fn parse(source: [u8]) -> QuoteSheet { json.decode_strict<QuoteSheet>(source) }
