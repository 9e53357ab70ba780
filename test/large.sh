#!/bin/sh
# Runs the built program, $PROGRAM, on the widest range, many suppliers and many crossovers.
set -eu

# A hundred suppliers with twenty price breaks each, in all sorts of packs.
awk 'BEGIN {
  printf "{\"part\": \"Resistor\", \"quotes\": ["
  for (s = 1; s <= 100; s++) {
    printf "%s{\"supplier\": \"S%d\", \"pack\": %d, \"shipping\": %d, \"breaks\": [", (s > 1 ? "," : ""), s, 10 ^ (s % 4), s % 37
    for (b = 0; b < 20; b++)
      printf "%s{\"quantity\": %d, \"price\": %.6f}", (b ? "," : ""), 2.8 ^ b, 0.85 ^ b * (1 + (s * 31 + b * 17) % 101 / 500)
    printf "]}"
  }
  print "]}"
}' > many.json

"$PROGRAM" chart many.json --to 1000000000 -o many.svg
tail -n 1 many.svg | grep -q '</svg>'
"$PROGRAM" guide many.json --to 1000000000 | tail -n 1 | grep -q '^[0-9,]*–1,000,000,000 '
test "$("$PROGRAM" order many.json 1000000000 | wc -l)" -eq 102

# These two trade places twice in every fifty.
cat > close.json <<'END'
{"part": "Screw", "quotes": [
  {"supplier": "Tens", "pack": 10, "breaks": [{"quantity": 1, "price": 1}]},
  {"supplier": "Twenty-fives", "pack": 25, "breaks": [{"quantity": 1, "price": 1}]}
]}
END

"$PROGRAM" chart close.json --to 1000000 -o close.svg
grep -qF 'all 40,000 crossovers' close.svg
counted=$(grep "class='crossover middle'" close.svg | tr -d , | awk -F+ '{ n += 1 + $2 } END { print n }')
test "$counted" -eq 40000
test "$("$PROGRAM" guide close.json --to 1000000 | grep -c Twenty-fives)" -eq 20000

# The hundred suppliers again, each shipping free from a different amount, up to the largest.
awk '{
  for (s = 1; s <= 100; s++) sub("\"S" s "\",", sprintf("&\"free_shipping_from\": %d,", 10 * s ^ 3))
  print
}' many.json > free.json

grep -qF '"free_shipping_from": 10000000,' free.json
"$PROGRAM" chart free.json --to 1000000000 | tail -n 1 | grep -q '</svg>'
"$PROGRAM" guide free.json --to 1000000000 | tail -n 1 | grep -q '^[0-9,]*–1,000,000,000 '

# The lowest price, up to the largest amount, saves the largest fee.
cat > dust.json <<'END'
{"part": "Dust", "quotes": [
  {"supplier": "Loose", "shipping": 10000000, "free_shipping_from": 10000000,
   "breaks": [{"quantity": 1, "price": 0.000001}]}
]}
END

"$PROGRAM" order dust.json 1000000000 | grep -qF ' 9,999,999,995,000 '
"$PROGRAM" guide dust.json --to 1000000000 | grep -q '^5,000–1,000,000,000 .* up to \$1,000.00$'
"$PROGRAM" chart dust.json --to 1000000000 -o dust.svg
grep -qF '>Buy 9,999,999,995,000<' dust.svg
