#!/bin/sh
# Lays out charts from the built program, $PROGRAM, in Chromium, since it's the viewer that decides
# which way text runs. A range of totals has to have its lower amount on the left.
set -eu

if ! command -v chromium > /dev/null; then
  echo "Chromium isn't installed" > "$SKIP_FILE"
  exit 0
fi

# Each line is a currency sign, as JSON would have it.
cat > signs <<'END'
د.إ
.د.ب
ر.س.\u0020
(ريال)
AED د.إ
د.إ AED
ש״ח
₪
﷼
؋
$
€

END

# And a sign from every 64 characters of Unicode's first two planes, which have all the scripts that
# run from right to left. These miss the control characters, and leave out the surrogates.
awk 'BEGIN {
  for (c = 112; c < 131072; c += 64) {
    if (c >= 65536) printf "\\u%04x\\u%04x\n", 55296 + int((c - 65536) / 1024), 56320 + c % 1024
    else if (c < 55296 || c > 57343) printf "\\u%04x\n", c
  }
}' >> signs

# Each chart's only row has totals from 2.45 to 7.20.
echo '<!doctype html><meta charset="utf-8">' > page.html
while IFS= read -r sign; do
  printf '{"part": "Regulator", "currency": "%s", "quotes": [{"supplier": "Bench Bits",
    "shipping": 1.5, "breaks": [{"quantity": 1, "price": 0.95}]}]}' "$sign" > quotes.json
  "$PROGRAM" chart quotes.json --to 6 >> page.html
done < signs

cat >> page.html <<'END'
<script>
function box(cell, part) {
  const range = new Range(), at = cell.textContent.indexOf(part)
  range.setStart(cell.firstChild, at)
  range.setEnd(cell.firstChild, at + part.length)
  return range.getBoundingClientRect()
}

const totals = [...document.querySelectorAll(".cell")].filter(cell => cell.textContent.includes("7.20"))
const verdicts = totals.map(cell => {
  const [low, dash, high] = ["2.45", "–", "7.20"].map(part => box(cell, part).left)
  return (low < dash && dash < high ? "forwards " : "backwards ") + cell.textContent
})
document.body.textContent = "\n" + verdicts.join("\n") + "\n"
</script>
END

# The page is this script's own, and Chromium's sandbox can't start as root.
timeout 100 chromium --headless --no-sandbox --user-data-dir="$PWD/profile" --dump-dom page.html \
  > verdicts 2> log || { cat log; exit 1; }
if grep '^backwards ' verdicts; then exit 1; fi
test "$(grep -c '^forwards ' verdicts)" -eq "$(wc -l < signs)"
