// These tests read the printed text as a buyer would, and compare it with trying every order.
import ./curve { Needs }
import ./model { Market, Purchase }
import ./picture { cents, whole }
import ./quotes { Quote }
import ./split_model { Bazaar }

// Returns the cells of the lines under the title and the headings.
fn body(report: Str) -> List<List<Text>> {
  report.lines()[2..].map(line => {
    line.split_text("  ").filter(cell => not cell.is_blank()).map(cell => Text(cell.trim()))
  })
}

// A range such as "5–9" may also be a single value.
fn ends(range: Str) -> (Text, Text) {
  (low, high) = range.cut_text("–")
  (low, high else low)
}

fn millionths(price: Str) -> Int {
  (dollars, fraction) = price.trim_prefix("$").cut('.')
  whole(dollars) * 1_000_000 + whole((fraction else "").pad_end(6, '0'))
}

fn price_for(quote: Quote, quantity: Int) -> Int? {
  quote.breaks.last_where(step => step.quantity <= quantity)?.price.units
}

// Returns the last need in the row.
fn expect_good_advice(quotes: [Quote], first: Int, cells: [Text]) -> Int {
  [needs, supplier, order, each_part, total, ..] = cells else panic("a row has five cells or six")
  quote = quotes.first_where(found => found.supplier == supplier) else panic("that's a supplier")
  expect whole(ends(needs).0) == first

  // The buyer knows only what's printed, so with no pack size the need isn't rounded.
  (sizes, pack) = order.cut_text(" in packs of ")
  var bought = List<Purchase>(), most_saved = 0
  last = whole(ends(needs).1)
  for need in first..=last {
    quantity = max(need.round_up(whole(pack else "1")), whole(ends(sizes).0))
    purchase = model.purchases(quote, need).first_where(legal => legal.quantity == quantity)
    expect purchase is not none and purchase?.cents == model.lowest_cents(quotes, need)
    expect price_for(quote, quantity) == millionths(each_part)
    bought.push(purchase else panic("that was just expected"))
    most_saved = max(most_saved, model.saved_cents(quotes, need) else panic("it can be filled"))
  }

  expect Set.of(bought.map(purchase => model.fee_cents(quote, purchase.quantity))).size == 1
  expect bought.first() == Purchase { quantity: whole(ends(sizes).0), cents: cents(ends(total).0) }
  expect bought.last() == Purchase { quantity: whole(ends(sizes).1), cents: cents(ends(total).1) }
  expect cells.size == if most_saved > 0 { 6 } else { 5 }
  expect most_saved == 0 or cents(cells[5].trim_prefix("up to ")) == most_saved
  last
}

test "a buyer who follows the printed guide places a cheapest order" (market: Market) {
  quotes = market.quotes()
  plan = Plan(quotes, Needs { first: 1, last: model.max_need })
  var next = 1
  for cells in body(buying_guide(QuoteSheet { part: "Bolt", quotes }, plan)) {
    if model.lowest_cents(quotes, next) is none {
      expect cells == ["No supplier has the stock for {next} or more."] and next <= model.max_need
      next = model.max_need + 1
    } else {
      next = expect_good_advice(quotes, next, cells) + 1
    }
  }

  expect next == model.max_need + 1
}

test "the comparison has each supplier's best order, with ties as listed" (market: Market) {
  quotes = market.quotes()
  for need in 1..=model.max_need by 7 {
    lines = body(comparison(QuoteSheet { part: "Bolt", quotes }, need))
    offers = quotes.filter_map(quote => model.cheapest(quote, need).map(best => (copy quote, best)))
    for i, (quote, best) in offers.sorted_by(((_, best)) => best.cents) {
      [supplier, order, spare, each_part, shipping, total] = lines[i] else panic("there are six")
      expect supplier == quote.supplier and whole(spare) == best.quantity - need
      expect Purchase { quantity: whole(order), cents: cents(total) } == best
      expect price_for(quote, best.quantity) == millionths(each_part)
      expect cents(shipping) == model.fee_cents(quote, best.quantity)
    }

    short = quotes.filter(quote => model.cheapest(quote, need) is none)
    expect lines[offers.size..].map(cells => cells.join(""))
      == short.map(quote => "{quote.supplier} doesn't have enough stock.")
  }
}

test "a split prints the model's lines, their sum and what they save" (bazaar: Bazaar) {
  listed = bazaar.quotes()
  sheet = QuoteSheet { part: "Bolt", quotes: listed }
  baskets = split_model.baskets(listed)
  for need in 1..=split_model.max_need {
    limit = need % 4 + 1
    expected = split_model.suggestion(listed, baskets, limit, need) else continue
    best = split.suggest(listed, limit, need) else panic("the model found a split")
    lines = body(split_order(sheet, best, need))
    for i, (name, purchase) in expected {
      [supplier, order, each_part, shipping, total] = lines[i] else panic("there are five")
      quote = listed.first_where(found => found.supplier == name) else panic("that's a supplier")
      expect supplier == name
        and Purchase { quantity: whole(order), cents: cents(total) } == purchase
      expect price_for(quote, purchase.quantity) == millionths(each_part)
      expect cents(shipping) == purchase.cents - model.parts_cents(quote, purchase.quantity)
    }

    (parts, sum) = (expected.sum(line => line.1.quantity), expected.sum(line => line.1.cents))
    expect lines[expected.size..] == [
      ["In all: {parts} ordered, {parts - need} spare, {dollars_for(sum)}."],
      [expected_verdict(listed, need, sum)],
    ]
  }
}

fn dollars_for(amount: Int) -> Text { "${amount / 100}.{(amount % 100).zero_pad(2)}" }

fn expected_verdict(listed: [Quote], need: Int, total: Int) -> Text {
  single = model.lowest_cents(listed, need) else return "No single quote can fill this need."
  if single == total { return "Splitting saves nothing." }
  top = listed.first_where(quote => model.cheapest(quote, need)?.cents == single)
    else panic("somebody has the lowest cost")
  "Splitting saves {dollars_for(single - total)} against {top.supplier} alone."
}
