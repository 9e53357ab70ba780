#!/bin/sh
# Splits the largest need with the built program, $PROGRAM, among ten quotes of six breaks.
set -eu

# Each has a fifth of the need in stock. Its price at the last break is a cent above the one before.
awk 'BEGIN {
  printf "{\"part\": \"Resistor\", \"quotes\": ["
  for (s = 1; s <= 10; s++) {
    printf "%s{\"supplier\": \"S%d\", \"stock\": 200000, \"shipping\": 5, \"breaks\": [", (s > 1 ? "," : ""), s
    for (b = 0; b < 6; b++)
      printf "%s{\"quantity\": %d, \"price\": %.2f}", (b ? "," : ""), 10 ^ b, (5 - b) / 10 + s / 100
    printf "]}"
  }
  print "]}"
}' > ten.json

# The five cheapest are emptied: 200,000 parts at each of 1 to 5 cents, and five fees.
"$PROGRAM" split ten.json 1000000 > any_sellers.txt
grep -qxF 'In all: 1,000,000 ordered, 0 spare, $30,025.00.' any_sellers.txt
"$PROGRAM" split ten.json 1000000 --sellers 5 | cmp - any_sellers.txt

"$PROGRAM" chart ten.json --to 1000000 --split --sellers 4 -o ten.svg
grep -qF '>Split order, at most 4 sellers<' ten.svg
grep -qF '>No split among at most 4 sellers fills 800,001 or more<' ten.svg

# The dearest parts, in the largest packs and singly.
cat > dear.json <<'END'
{"part": "Gem", "quotes": [
  {"supplier": "Crates", "pack": 999999999, "minimum": 1000000000, "shipping": 10000000,
   "breaks": [{"quantity": 1, "price": 10000000}]},
  {"supplier": "Loose", "stock": 999999, "shipping": 10000000,
   "breaks": [{"quantity": 1, "price": 10000000}]}
]}
END

"$PROGRAM" split dear.json 1000000 | grep -qF ' $19,999,999,990,000,000.00.'
"$PROGRAM" chart dear.json --to 1000000 --split | tail -n 1 | grep -q '</svg>'

# The ten again, from one seller that ships free from $10,000. Only the fifth line comes to that.
sed 's/"shipping": 5,/& "seller": "All", "free_shipping_from": 10000,/g' ten.json > one.json
"$PROGRAM" split one.json 1000000 | grep -qxF 'In all: 1,000,000 ordered, 0 spare, $30,000.00.'
"$PROGRAM" chart one.json --to 1000000 --split | grep -c '>Split order<' > /dev/null
