// The lowest costs with lines from one seller, which are built up through its quotes.
import ./budgets
import ./costs { Cents, Costs }
import ./offers
import ./quotes { Quote, Seller }

// `owing` has the seller's fee in each cost, unless one of these lines ships free. `waived` has the
// costs if a line from a later quote ships free, and is none if there can be no such line.
pub data Tally { owing: Costs, waived: Costs? }

// It has the lowest costs of lines from the first `open` quotes, with the rest from `others`.
pub spec fn Tally.is_right(self, others: [Cents?], seller: Seller, open: Int) -> Bool {
  budgets.prices_lines(@owing, others, seller.quotes, open, seller.shipping.units)
    and if @waived is some(waived) {
      budgets.prices_lines(waived, others, seller.quotes, open, 0)
    } else {
      seller.free_shipping_from is none or open == seller.quotes.size
    }
}

pub fn Tally.first(others: Costs, seller: Seller) -> Tally {
  claim result.is_right(others, seller, 0)

  Tally {
    owing: List.filled_by(
      others.size,
      need => some(Cents((try others[need]) + seller.shipping.units)),
    ),
    waived: if seller.free_shipping_from is none { none } else { others },
  }
}

pub fn Tally.table(self, is_waived: Bool) -> read Costs {
  if is_waived and @waived is some(waived) { return waived }
  @owing
}

// Each of its tables adds one quote to the one before.
pub spec fn Tally.follows(self, before: Tally, quote: Quote) -> Bool {
  offers.adds_quote(before.owing, before.table(true), @owing, quote, quote.breaks.size)
    and (@waived is not some(waived)
      or offers.adds_quote(
        before.table(true),
        before.table(true),
        waived,
        quote,
        quote.breaks.size,
      ))
}

// Takes in the quote at `open`.
pub fn Tally.next(self, seller: Seller, open: Size) -> Tally {
  require open < seller.quotes.size
  claim result.follows(self, seller.quotes[open])
  claim every others: List<Cents?> {
    if @is_right(others, seller, open) { result.is_right(others, seller, open + 1) }
  }

  quote = seller.quotes[open]
  owing = offers.with_quote(@owing, @table(true), quote)
  if @waived is some(waived) and open + 1 < seller.quotes.size {
    return Tally { owing, waived: offers.with_quote(waived, waived, quote) }
  }

  Tally { owing, waived: none }
}

// Returns the costs if this seller may be used too. `unused` has the costs of doing without it, and
// `others` those of the other sellers that a buyer may use along with it.
pub fn with_seller(unused: Costs, others: Costs, seller: Seller) -> Costs {
  require unused.size == others.size
  claim budgets.adds_seller(unused, others, result, seller)

  var tally = Tally.first(others, seller)
  for open in 0..seller.quotes.size {
    invariant tally.is_right(others, seller, open)

    tally = tally.next(seller, open)
  }

  List.filled_by(unused.size, need => {
    total = tally.owing[need] else return unused[need]
    if unused[need] is some(without) and without <= total { without } else { total }
  })
}
