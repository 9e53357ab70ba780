import ./split

fn sheet_with(quotes: Str) -> Text { `{"part": "Bolt", "quotes": [` + quotes + "]}" }

fn quote_with(fields: Str) -> Text {
  `{"supplier": "Acme", "breaks": [{"quantity": 1, "price": 0.5}]` + fields + "}"
}

fn sheet_refusal(source: Str) -> Text {
  _ = parse(source) catch e { return "{e}" }
  "accepted"
}

fn refusal(quotes: Str) -> Text { sheet_refusal(sheet_with(quotes)) }

fn breaks_refusal(breaks: Str) -> Text { refusal(`{"supplier": "A", "breaks": [` + breaks + "]}") }

test "a quote needs only a supplier and a price" {
  sheet = parse(sheet_with(quote_with("")))
  expect sheet.currency == "$"
  expect sheet.quotes[0] == Quote {
    supplier: "Acme",
    breaks: [PriceBreak { quantity: 1, price: 0.5 }],
    minimum: 1,
    pack: 1,
    stock: none,
    shipping: 0,
    free_shipping_from: none,
  }
}

test "every term of a quote is read exactly" {
  terms = `, "minimum": 50, "pack": 25, "stock": 0, "shipping": 7.99`
  quote = parse(sheet_with(quote_with(terms))).quotes[0]
  expect (quote.minimum, quote.pack, quote.stock, quote.shipping.units) == (50, 25, some(0), 799)
}

test "a mistake in a quote's terms is refused, with its place" {
  expect refusal(quote_with(`, "minimun": 5`))
    == `"quotes[0]": line 1: minimun isn't allowed here. Did you mean minimum?`
  expect refusal(quote_with(`, "pack": 0`)) == `"quotes[0].pack": must be 1 to 1000000000`
  expect refusal(quote_with(`, "stock": 5, "stock": 500`)) == `"quotes[0].stock": appears twice`
  expect refusal(quote_with(`, "stock": -1`)) == `"quotes[0].stock": must be 0 to 1000000000`
  expect refusal(quote_with(`, "shipping": -1`)) == `"quotes[0].shipping": must be 0 to 10000000`
  expect refusal(quote_with(`, "shipping": 1.005`))
    == `"quotes[0].shipping": must have at most 2 digits after the point`
}

test "suppliers need names that can be shown and told apart" {
  acme = quote_with("")
  expect refusal("") == `"quotes": needs at least one quote`
  expect refusal(acme + "," + acme.replace("Acme", "ACME"))
    == `"quotes": can't name a supplier twice`
  expect refusal(acme.replace("Acme", " ")) == `"quotes[0].supplier": can't be blank`
  expect refusal(acme.replace("Acme", `a\u001b`))
    == `"quotes[0].supplier": can't have control characters`
}

test "a seller's name is checked like a supplier's" {
  expect refusal(quote_with(`, "seller": " "`)) == `"quotes[0].seller": can't be blank`
  expect refusal(quote_with(`, "seller": "a\u001b"`))
    == `"quotes[0].seller": can't have control characters`
}

fn quote_from(supplier: Str, fields: Str) -> Text { quote_with(fields).replace("Acme", supplier) }

test "quotes are grouped by seller, whatever its case, in the order of their first" {
  listed = [
    quote_from("Tape", `, "seller": "Émile", "shipping": 2`),
    quote_from("Ash", ""),
    quote_from("ÉMILE", `, "shipping": 2`),
    quote_from("Birch", `, "seller": "Tape"`),
    quote_from("Ash bags", `, "seller": "ash "`),
  ]
  found = sellers(parse(sheet_with(listed.join(","))).quotes)
  expect found.map(seller => seller.quotes.map(quote => Text(quote.supplier)).join("+"))
    == ["Tape+ÉMILE", "Ash+Ash bags", "Birch"]
  expect found.map(seller => seller.shipping.units) == [200, 0, 0]
}

// Each of these is a different name, however it's typed.
table Firm | name_as_listed: Str {
  digi_key | "Digi Key"
  digikey  | "DigiKey"
  dig_ikey | "Dig iKey"
  hyphened | "Digi-Key"
  longer   | "Digi Key Émile"
}

// Unicode's spaces, and the characters that the rule for names ignores.
const spaces = " \u{a0}\u{1680}\u{2000}\u{2001}\u{2002}\u{2003}\u{2004}\u{2005}\u{2006}\u{2007}"
  + "\u{2008}\u{2009}\u{200a}\u{202f}\u{205f}\u{3000}"

const unseen = "\u{200b}\u{2060}\u{feff}"

type Space = Int where 0 <= it < 17
type Unseen = Int where 0 <= it < 3
type Filler = space(Space) | unseen(Unseen)

fn typed(fillers: [Filler]) -> Text {
  fillers
    .map(filler => match filler {
      :space(which) => "{spaces.char_list()[which]}"
      :unseen(which) => "{unseen.char_list()[which]}"
    })
    .join("")
}

// One way to type a firm's name. `gap` goes around each space, and `stray` after each letter.
data Spelling {
  firm: Firm,
  is_upper: Bool,
  ends: (List<Filler>, List<Filler>),
  gap: (List<Filler>, Space, List<Filler>),
  stray: Unseen?,
}

fn Spelling.text(self) -> Text {
  name = if @is_upper { unicode.upper(@firm.name_as_listed) } else { Text(@firm.name_as_listed) }
  gap = typed(@gap.0 + [Filler.space(@gap.1)] + @gap.2)
  stray = if @stray is some(which) { typed([:unseen(which)]) } else { "" }
  middle = name.chars.map(c => if c == ' ' { gap } else { "{c}{stray}" }).join("")
  typed(@ends.0) + middle + typed(@ends.1)
}

test "each firm is one seller and charges shipping once, however it's typed" (
  spellings: [Spelling; 4],
) {
  listed = List.filled_by(4, i => {
    quote_from("Q{i}", `, "stock": 1, "shipping": 8, "seller": "` + spellings[i].text() + `"`)
  })

  found = parse(sheet_with(listed.join(","))).quotes
  expect found.map(quote => Text(quote.seller_name())) == spellings.map(name => name.text())

  // All four parts are needed, at 50 cents each.
  firms = Set.of(spellings.map(name => name.firm))
  expect split.suggest(found, firms.size, 4)?.total.units == 4 * 50 + firms.size * 800
}

test "a firm can't be two suppliers, however it's typed" (first: Spelling, second: Spelling) {
  expect refusal(quote_from(first.text(), "") + "," + quote_from(second.text(), ""))
    == if first.firm == second.firm { `"quotes": can't name a supplier twice` } else { "accepted" }
}

test "a firm's quote with no seller ships with one that names it" (
  first: Spelling,
  second: Spelling,
) {
  listed = [quote_from(first.text(), ""), quote_from("Bags", `, "seller": "` + second.text() + `"`)]
  expect sellers(parse(sheet_with(listed.join(","))).quotes).size
    == if first.firm == second.firm { 1 } else { 2 }
}

test "a name with nothing but spacing is blank" (fillers: List<Filler>) {
  name = typed(fillers)
  expect refusal(quote_from(name, "")) == `"quotes[0].supplier": can't be blank`
  expect refusal(quote_with(`, "seller": "` + name + `"`)) == `"quotes[0].seller": can't be blank`
  expect sheet_refusal(sheet_with(quote_with("")).replace("Bolt", name)) == `"part": can't be blank`
}

test "a seller's quotes can't differ in shipping" {
  listed = [
    quote_from("Ash", `, "shipping": 2`),
    quote_from("Birch", ""),
    quote_from("Bags", `, "seller": "ASH"` + each("", `, "shipping": 2.01`)),
  ]
  expect refusal(listed.join(","))
    == "the quotes from Ash ship together, but their shipping differs"
}

test "free shipping has the same limits as the fee" {
  amount = each("-1", "0", "49.99", "49.995", "10000000", "10000000.01")
  expect refusal(quote_with(`, "free_shipping_from": ` + amount))
    == refusal(quote_with(`, "shipping": ` + amount)).replace("shipping", "free_shipping_from")
}

test "a seller's quotes all ship free from one amount, or none does" {
  (first, second) = (each("", "0", "50"), each("", "0", "50", "50.01"))
  fields = [first, second].map(amount => {
    if amount == "" { "" } else { `, "free_shipping_from": ` + amount }
  })

  listed = [
    quote_from("Ash", fields[0]),
    quote_from("Birch", `, "free_shipping_from": 7`),
    quote_from("Bags", `, "seller": "ASH"` + fields[1]),
  ]
  expect refusal(listed.join(","))
    == if first == second {
      "accepted"
    } else {
      "the quotes from Ash ship together, but their free_shipping_from differs"
    }
}

test "prices are never rounded, reordered or guessed" {
  expect breaks_refusal("") == `"quotes[0].breaks": needs at least one price`
  expect breaks_refusal(`{"quantity": 1, "price": 0.0000001}`)
    == `"quotes[0].breaks[0].price": must have at most 6 digits after the point`
  expect breaks_refusal(`{"quantity": 1, "price": -1}`)
    == `"quotes[0].breaks[0].price": must be 0 to 10000000`
  expect breaks_refusal(
    `{"quantity": 5, "price": 2}, {"quantity": ` + "{each(4, 5)}" + `, "price": 1}`
  ) == `"quotes[0].breaks": must rise in quantity`
}

test "the part's name and the currency can't have control characters either" {
  source = sheet_with(quote_with(""))
  expect sheet_refusal(source.replace("Bolt", `a\u001b`)) == `"part": can't have control characters`
  expect sheet_refusal(source.replace("Bolt", `Bolt", "currency": "\u001b`))
    == `"currency": can't have control characters`
}

// The proofs start from a Quote, so they can't see a digit that's lost on the way to one.
test "any price, fee and quantity is read to the last digit" (
  price: UnitPrice,
  fee: Fee,
  free_from: Fee,
  counts: [Quantity; 4],
) {
  dollars = "{price.units / 1_000_000}.{(price.units % 1_000_000).zero_pad(6)}"
  shipping = "{fee.units / 100}.{(fee.units % 100).zero_pad(2)}"
  amount = "{free_from.units / 100}.{(free_from.units % 100).zero_pad(2)}"
  source = """
    \{"supplier": "A", "breaks": [\{"quantity": {counts[0]}, "price": {dollars}}],
    "minimum": {counts[1]}, "pack": {counts[2]}, "stock": {counts[3]}, "shipping": {shipping},
    "free_shipping_from": {amount}}
    """
  expect parse(sheet_with(source)).quotes[0] == Quote {
    supplier: "A",
    breaks: [PriceBreak { quantity: counts[0], price }],
    minimum: counts[1],
    pack: counts[2],
    stock: counts[3],
    shipping: fee,
    free_shipping_from: free_from,
  }
}
