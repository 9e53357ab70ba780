# Notes

## Open questions

None.

## Rules that must always hold

1. No suggested order, and no line of a split, breaks a minimum, a pack size or a stock limit. What's
   suggested never leaves me short of parts.
2. A cost is what the invoice will say, to the cent. A split's total is what its invoices add up to.
3. No single order that covers my need costs less than what's suggested. If I ask for a split, no
   allowed split does either. I'm only refused for stock when none of those covers my need.
4. The best cost, of a single order or of a split, never falls as my need rises. It never rises when I
   allow more sellers.
5. No crossover is missed. Each is given at the first whole quantity at which it holds, and a chart's
   labels and their counts add up to all of them.
6. A quantity is shaded exactly when buying extra to reach a discount saves me money.
7. Shipping is dropped exactly when the parts of my order, or of one of my lines from that seller,
   come to `free_shipping_from` or more.
8. Names that differ only in case or in spacing, as README.md defines it, are one seller, who charges
   shipping once.
9. Saving a chart never destroys a file that isn't a picture.

## Other rules

### Quotes and files

- Quotes are refused for an unknown field, breaks that are out of order, too many decimals, or a
  control character in a name or the currency sign. The part's name can't be blank either.
- A price may rise at a later break, and is charged as quoted.
- A quote with no `seller` has the same seller as one that names its supplier.
- `-o` keeps a file that it isn't allowed to read, unless it's empty, and exits with 2.
- `-o /dev/stdout` and `-o /dev/stderr` count as devices, even where the shell sends them to a file.

### Single orders

- Spares that a reel or a minimum forces on the buyer are in the cost and in the suggested order, but
  aren't overbuying, so they aren't shaded.
- An order may buy any amount of extra to ship free, even past a billion parts.
- Where a lower price takes the parts back under `free_shipping_from`, the fee is charged again.
- A tie stays with the leader, so the supplier that's named at a tie can depend on `--from`. `order`
  lists ties in the file's order, so its top line may be another supplier than the chart's, at the
  same cost.
- A table may have any number of rows.
- If `shipping` is 0, no order pays a fee, so reaching `free_shipping_from` doesn't begin a row.

### Splits

- A split's lines are grouped by seller. Sellers come in the order of their first quotes in the file,
  and their lines in the file's order. A seller's shipping is on its first line.
- A split may have a line that the need doesn't call for, if it costs less than the fee that it drops.
- If the top line of `order` costs as little as any split, it's the answer. Among other ties, the
  fewest parts come from the quote that would print last, then from the one before, and so on.

### Charts

- If the stock ends inside the range, the exit code is still 0. The legend's entry for the gray range
  is "No single quote fills 7,201 or more". With `--split` it's "Out of stock from 13,041", and with
  `--sellers` too, "No split among at most 1 seller fills 9,401 or more".
- "Split order" is in the legend only if there's a dashed line. With `--sellers`, it's "Split order, at
  most 1 seller". The legend names the limit even if the quotes don't have that many sellers.
- If only a split can fill `--from`, `chart --split` is drawn, and its table is empty.
- When there are too many crossovers to label above the plot (about 48), the chart leaves out those
  that would crowd the one before, and says so. A stretch of 40 pixels or more keeps the labels at both
  its ends.
- A shaded or gray range is drawn at least a pixel wide, however few needs it has. A piece of the
  dashed line is at least half a pixel long, and a gap of less than that is closed.
- The cost axis makes room for the cheapest line, its savings and any dashed line, and ends a third
  above them. A dearer supplier's line is cut off there, and may not show at all.
- A cost of zero is drawn where half a cent would be, since a logarithmic axis has no zero.
- In a browser, a range of totals has its lower amount on the left, whatever the currency sign. For a
  sign that runs from right to left, that takes an invisible U+200E, which only the chart has.
