// The suppliers' quotes, as the buyer writes them in a JSON file.
import json { Json }
import unicode

// These limits keep the dearest possible order within a 64-bit count of cents.
pub const max_quantity = 1_000_000_000
pub type Quantity = Int where 1 <= it <= max_quantity
pub type Stock = Int where 0 <= it <= max_quantity
pub type UnitPrice = Decimal(6) where 0 <= it <= 10_000_000
pub type Money = Decimal(2)
pub type Fee = Money where 0 <= it <= 10_000_000

pub type PrintableText = Text
  where not it.chars.any(c => c.is_unsafe_to_print()), "can't have control characters"

pub type Name = PrintableText where not name_key(it).is_empty(), "can't be blank"

// Names match if their keys do. The zero-width characters go first, so that the spaces on either
// side of one count as a single run.
fn name_key(name: Str) -> Text {
  visible = name.replace("\u{200b}", "").replace("\u{2060}", "").replace("\u{feff}", "")
  unicode.name_key(unicode.words(visible).join(" "))
}

// An order of at least `quantity` parts pays `price` for each of them, up to the next break.
pub data PriceBreak is Json { quantity: Quantity, price: UnitPrice }

pub type PriceBreaks = List<PriceBreak>
  where it.size > 0, "needs at least one price",
    every i in 1..it.size { it[i - 1].quantity < it[i].quantity }, "must rise in quantity"

pub data Quote is Json {
  supplier: Name,
  seller: Name? = none,  // none if it's the supplier
  breaks: PriceBreaks,
  minimum: Quantity = 1,
  pack: Quantity = 1,
  stock: Stock? = none,  // none if there's no limit
  shipping: Fee = 0,
  free_shipping_from: Fee? = none,  // none if the fee is always charged
}

fn Quote.seller_name(self) -> Text { @seller else @supplier }

pub type Quotes = List<Quote>
  where it.size > 0, "needs at least one quote",
    has_distinct_suppliers(it), "can't name a supplier twice"

pub data QuoteSheet is Json { part: Name, currency: PrintableText = "$", quotes: Quotes }

fn has_distinct_suppliers(quotes: [Quote]) -> Bool {
  Set.of(quotes.map(quote => name_key(quote.supplier))).size == quotes.size
}

// One seller's quotes ship together, for one fee.
pub data Seller { shipping: Fee, free_shipping_from: Fee?, quotes: List<Quote> }
  where every quote in quotes {
    quote.shipping == shipping and quote.free_shipping_from == free_shipping_from
  }

// Sellers come in the order of their first quotes, and each one's quotes stay in order.
fn by_seller(quotes: [Quote]) -> List<List<Quote>> {
  quotes.group_by(quote => name_key(quote.seller_name())).values()
}

// The quotes have to be ones that `parse` accepts.
pub fn sellers(quotes: [Quote]) -> List<Seller> {
  claim every quote in quotes {
    any seller in result { seller.quotes.has(quote) }
  }

  claim every seller in result, quote in seller.quotes { quotes.has(quote) }

  by_seller(quotes).map(group => Seller {
    shipping: group[0].shipping,
    free_shipping_from: group[0].free_shipping_from,
    quotes: group,
  })
}

pub data MixedShipping { seller: Text, field: Text }

// Refuses unknown fields, since a misspelled "minimum" or "stock" would lead to an impossible
// order. It also refuses a seller whose quotes differ in `shipping` or `free_shipping_from`.
pub fn parse(source: [u8]) -> QuoteSheet {
  sheet = json.decode_strict<QuoteSheet>(source)
  for group in by_seller(sheet.quotes) {
    if group.any(quote => quote.shipping != group[0].shipping) {
      fail MixedShipping { seller: group[0].seller_name(), field: "shipping" }
    }

    if group.any(quote => quote.free_shipping_from != group[0].free_shipping_from) {
      fail MixedShipping { seller: group[0].seller_name(), field: "free_shipping_from" }
    }
  }

  sheet
}

MixedShipping is Shown {
  fn text(self) -> Text {
    "the quotes from {@seller} ship together, but their {@field} differs"
  }
}
