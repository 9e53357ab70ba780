#!/bin/sh
# Runs the built program, $PROGRAM, on the widest range, many suppliers and many crossovers.
set -eu

# A hundred suppliers with twenty price breaks each, in all sorts of packs.
awk 'BEGIN {
  printf "{\"part\": \"Resistor\", \"quotes\": ["
  for (s = 1; s <= 100; s++) {
    printf "%s{\"supplier\": \"S%d\", \"pack\": %d, \"shipping\": %d, \"breaks\": [", (s > 1 ? "," : ""), s, 10 ^ (s % 4), s % 37
    for (b = 0; b < 20; b++)
      printf "%s{\"quantity\": %d, \"price\": %.6f}", (b ? "," : ""), 2.8 ^ b, 0.85 ^ b * (1 + (s * 31 + b * 17) % 101 / 500)
    printf "]}"
  }
  print "]}"
}' > many.json

"$PROGRAM" chart many.json --to 1000000000 -o many.svg
tail -n 1 many.svg | grep -q '</svg>'
"$PROGRAM" guide many.json --to 1000000000 | tail -n 1 | grep -q '^[0-9,]*–1,000,000,000 '
test "$("$PROGRAM" order many.json 1000000000 | wc -l)" -eq 102

# These two trade places twice in every fifty.
cat > close.json <<'END'
{"part": "Screw", "quotes": [
  {"supplier": "Tens", "pack": 10, "breaks": [{"quantity": 1, "price": 1}]},
  {"supplier": "Twenty-fives", "pack": 25, "breaks": [{"quantity": 1, "price": 1}]}
]}
END

"$PROGRAM" chart close.json --to 1000000 | grep -c 'all 40,000 crossovers' > /dev/null
test "$("$PROGRAM" guide close.json --to 1000000 | grep -c Twenty-fives)" -eq 20000
