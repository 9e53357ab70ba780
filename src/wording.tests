import ./model { plain_quote }

test "amounts show every digit that counts" {
  sheet = QuoteSheet { part: "Bolt", currency: "€", quotes: [plain_quote("A", [(1, 1)])] }
  expect money(sheet, 1_234.5) == "€1,234.50"
  expect unit_price(sheet, 1_000) == "€1,000.00"
  expect unit_price(sheet, 0.105) == "€0.105"
  expect unit_price(sheet, 0.000001) == "€0.000001"
}
