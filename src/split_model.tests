// Small generated quotes that share sellers, and a slow model that tries every split of them. The
// model is written from the rules for splits, and calls none of the program's code.
import ./model { Purchase, Terms }
import ./quotes { Money, Quote }

type Shop = Int where 0 <= it <= 3
type FewCents = Int where 0 <= it <= 4
type LowAmount = Int where 0 <= it <= 15
type LowStock = Int where 0 <= it <= 9

// Trying every split is only quick if the stock is low, so just the first quote may have more.
pub data Bazaar {
  first: (Shop, Terms),
  others: [(Shop, Terms, LowStock)?; 4],
  fees: [FewCents; 4],
  free_from: [LowAmount?; 4],
}

pub fn Bazaar.quotes(self) -> List<Quote> {
  var quotes: List<Quote> = [@quote("Q0", @first.0, @first.1)]
  for (shop, terms, stock) in @others.filter_map(other => other) {
    quotes.push(Quote { ..@quote("Q{quotes.size}", shop, terms), stock })
  }

  quotes
}

// Quantities are scaled down, so that a low stock still reaches the breaks.
fn Bazaar.quote(self, supplier: Str, shop: Shop, terms: Terms) -> Quote {
  var small = Terms {
    ..terms,
    first: (terms.first.0.ceil_div(5), terms.first.1),
    minimum: terms.minimum.map(minimum => minimum.ceil_div(3)),
    pack: terms.pack.map(pack => pack.ceil_div(2)),
    stock: terms.stock.map(stock => stock / 3),
    free_from: @free_from[shop].map(cents => cents),
  }

  for edit step in small.later { step = step.map(((gap, price)) => (gap.ceil_div(4), price)) }
  Quote { ..small.quote(supplier), seller: "Shop {shop}", shipping: Money.units(@fees[shop]) }
}

pub const max_need = 30

// The last break is at 19 or less, and a pack is 6 or less, so no line needs to be larger but to
// ship free. Up to 16 more parts and another pack may cost less than the fee.
const max_line = max_need + 6 + 16 + 6

pub fn in_print_order(quotes: [Quote]) -> List<Quote> {
  quotes.sorted_by(quote => quotes.find_where(other => other.seller == quote.seller) else 0)
}

// `lines` has an item for each quote in print order. An unused quote's is 0 parts for 0 cents.
// A seller's fee is in its first line.
pub data Basket { lines: List<Purchase>, parts: Int, cents: Int, sellers: Size }

// Adds a line from the next quote.
fn Basket.with_line(self, printed: [Quote], quantity: Int) -> Basket {
  quote = printed[@lines.size]
  var lines = @lines + [Purchase { quantity, cents: model.parts_cents(quote, quantity) }]
  sent = List
    .filled_by(lines.size, i => i)
    .filter(i => printed[i].seller == quote.seller and lines[i].quantity > 0)

  // The seller charges nothing if any one of its lines would ship free by itself.
  is_free = sent.any(i => model.fee_cents(printed[i], lines[i].quantity) == 0)
  lines[sent[0]].cents = model.parts_cents(printed[sent[0]], lines[sent[0]].quantity)
    + if is_free { 0 } else { quote.shipping.units }
  cents = lines.sum(line => line.cents)
  Basket {
    lines,
    parts: @parts + quantity,
    cents,
    sellers: @sellers + if sent.size == 1 { 1 } else { 0 },
  }
}

// Returns every split, with those that win a tie first.
pub fn baskets(quotes: [Quote]) -> List<Basket> {
  printed = in_print_order(quotes)
  var found: List<Basket> = [Basket { lines: [], parts: 0, cents: 0, sellers: 0 }]
  for quote in printed {
    var longer = List<Basket>()
    choices = model.purchases(quote, 1).filter(purchase => purchase.quantity <= max_line)
    for basket in found {
      longer.push(Basket { ..basket, lines: basket.lines + [Purchase { quantity: 0, cents: 0 }] })
    }

    for choice in choices {
      for basket in found { longer.push(basket.with_line(printed, choice.quantity)) }
    }

    found = longer
  }

  found
}

// Returns the first of the cheapest splits that are allowed and cover the need.
pub fn cheapest(all: [Basket], limit: Int, need: Int) -> Basket? {
  var best: Basket? = none
  for basket in all {
    if basket.parts < need or basket.sellers > limit { continue }
    if best is not some(leader) or basket.cents < leader.cents { best = basket }
  }

  best
}

// Returns the lines to print, each with its supplier.
pub fn suggestion(
  quotes: [Quote],
  all: [Basket],
  limit: Int,
  need: Int,
) -> List<(Text, Purchase)>? {
  best = try cheapest(all, limit, need)
  for quote in quotes {
    if model.cheapest(quote, need) is some(single) and single.cents == best.cents {
      return [(quote.supplier, single)]
    }
  }

  var lines = List<(Text, Purchase)>()
  for i, quote in in_print_order(quotes) {
    if best.lines[i].quantity > 0 { lines.push((quote.supplier, best.lines[i])) }
  }

  lines
}
