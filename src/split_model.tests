// Small generated quotes that share sellers, and a slow model that tries every split of them. The
// model is written from the rules for splits, and calls none of the program's code.
import ./model { Purchase, Terms }
import ./quotes { Money, Quote }

type Shop = Int where 0 <= it <= 3
type FewCents = Int where 0 <= it <= 4
type LowStock = Int where 0 <= it <= 9

// Trying every split is only quick if the stock is low, so just the first quote may have more.
pub data Bazaar { first: (Shop, Terms), others: [(Shop, Terms, LowStock)?; 4], fees: [FewCents; 4] }

pub fn Bazaar.quotes(self) -> List<Quote> {
  var quotes: List<Quote> = [@quote("Q0", @first.0, @first.1)]
  for (shop, terms, stock) in @others.filter_map(other => other) {
    quotes.push(Quote { ..@quote("Q{quotes.size}", shop, terms), stock })
  }

  quotes
}

// Quantities are scaled down, so that a low stock still reaches the breaks.
fn Bazaar.quote(self, supplier: Str, shop: Shop, terms: Terms) -> Quote {
  var small = Terms {
    ..terms,
    first: (terms.first.0.ceil_div(5), terms.first.1),
    minimum: terms.minimum.map(minimum => minimum.ceil_div(3)),
    pack: terms.pack.map(pack => pack.ceil_div(2)),
    stock: terms.stock.map(stock => stock / 3),
    free_from: none,
  }

  for edit step in small.later { step = step.map(((gap, price)) => (gap.ceil_div(4), price)) }
  Quote { ..small.quote(supplier), seller: "Shop {shop}", shipping: Money.units(@fees[shop]) }
}

pub const max_need = 30

// The last break is at 19 or less, and a pack is 6 or less, so no line needs to be larger.
const max_line = max_need + 6

pub fn in_print_order(quotes: [Quote]) -> List<Quote> {
  quotes.sorted_by(quote => quotes.find_where(other => other.seller == quote.seller) else 0)
}

// `lines` has an item for each quote in print order. An unused quote's is 0 parts for 0 cents.
pub data Basket { lines: List<Purchase>, parts: Int, cents: Int, sellers: Size }

// Returns every split, with those that win a tie first.
pub fn baskets(quotes: [Quote]) -> List<Basket> {
  printed = in_print_order(quotes)
  var found: List<Basket> = [Basket { lines: [], parts: 0, cents: 0, sellers: 0 }]
  for i, quote in printed {
    var longer = List<Basket>()
    choices = model.purchases(quote, 1).filter(purchase => purchase.quantity <= max_line)
    for choice in [Purchase { quantity: 0, cents: 0 }] + choices {
      for basket in found {
        has_shipped = any j in 0..i {
          printed[j].seller == quote.seller and basket.lines[j].quantity > 0
        }

        is_used = choice.quantity > 0
        cents = choice.cents - if is_used and has_shipped { quote.shipping.units } else { 0 }
        longer.push(Basket {
          lines: basket.lines + [Purchase { quantity: choice.quantity, cents }],
          parts: basket.parts + choice.quantity,
          cents: basket.cents + cents,
          sellers: basket.sellers + if is_used and not has_shipped { 1 } else { 0 },
        })
      }
    }

    found = longer
  }

  found
}

// Returns the first of the cheapest splits that are allowed and cover the need.
pub fn cheapest(all: [Basket], limit: Int, need: Int) -> Basket? {
  var best: Basket? = none
  for basket in all {
    if basket.parts < need or basket.sellers > limit { continue }
    if best is not some(leader) or basket.cents < leader.cents { best = basket }
  }

  best
}

// Returns the lines to print, each with its supplier.
pub fn suggestion(
  quotes: [Quote],
  all: [Basket],
  limit: Int,
  need: Int,
) -> List<(Text, Purchase)>? {
  best = try cheapest(all, limit, need)
  for quote in quotes {
    if model.cheapest(quote, need) is some(single) and single.cents == best.cents {
      return [(quote.supplier, single)]
    }
  }

  var lines = List<(Text, Purchase)>()
  for i, quote in in_print_order(quotes) {
    if best.lines[i].quantity > 0 { lines.push((quote.supplier, best.lines[i])) }
  }

  lines
}
