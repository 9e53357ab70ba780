# Notes

## Open questions

None.

## Rules that must always hold

1. No suggested order breaks a minimum, a pack size or a stock limit, or leaves me short of parts.
2. A cost is what the invoice will say, to the cent.
3. No single order that covers my need costs less than the one suggested. Unless I ask for a split,
   I'm only told that a need can't be filled when no supplier can fill it.
4. The best cost never falls as the needed quantity rises.
5. Each crossover is labeled with the first whole quantity at which it holds, and none is missed.
6. A quantity is shaded exactly when buying extra to reach a discount saves me money.
7. No line of a split breaks a minimum, a pack size or a stock limit, the lines cover my need, and the
   total is what the invoices add up to, to the cent.
8. No allowed split costs less than the one suggested, so it never costs more than a single order. I'm
   only refused for stock when no allowed split covers my need.
9. A split's total never falls as my need rises, and never rises when I allow more sellers.
10. Shipping is dropped exactly when the parts of my order, or of one of my lines from that seller,
    come to `free_shipping_from` or more.
11. Quotes without `free_shipping_from` get the same answers as they did before there was such a field,
    apart from what `-o` replaces, which names match, the legend's words for the dashed line and the
    gray range, the counts on crossover labels, and the direction of totals.
12. Saving a chart never destroys a file that isn't a picture.
13. Names that differ only in case or in spacing, as README.md defines it, are one seller, who charges
    shipping once.
14. A chart's crossover labels and their counts add up to all its crossovers.

## Other rules

- Overbuying is buying extra to reach a discount, which is a price break or free shipping. Spares that
  a reel or a minimum forces on the buyer are in the cost and in the suggested order, but aren't shaded.
- A tie stays with the leader, which keeps the line until another supplier is at least a cent cheaper,
  or its stock runs out. So at a tie, the supplier that's named can depend on `--from`.
- Where several suppliers tie at the start of the range or at a crossover, the first one listed wins.
  `order` lists ties in that order too, so its top line may be another supplier than the chart's, at
  the same cost.
- Of a supplier's orders that cost the same, the smallest is suggested.
- A plan may have any number of rows.
- A row never mixes orders that pay a fee with orders that don't. If `shipping` is 0, none pays one, so
  reaching `free_shipping_from` doesn't begin a row.
- An order may buy any amount of extra to ship free, even past a billion parts.
- Where a lower price takes the parts back under `free_shipping_from`, the fee is charged again.
- A price may rise at a later break, and is charged as quoted.
- Quotes are refused for an unknown field, breaks that are out of order, too many decimals, a blank
  name, or a control character in a name. The part's name is blank by the same rule as a supplier's.
- `-o` keeps a file that it isn't allowed to read, unless it's empty, and exits with 2.
- `-o /dev/stdout` and `-o /dev/stderr` count as devices, even where the shell sends them to a file.
- If the stock ends inside the range, the chart grays out the rest, and the exit code is still 0. The
  legend says "No single quote fills 7,201 or more". With `--split` it says "Out of stock from 13,041",
  and with `--sellers` too, "No split among at most 1 seller fills 9,401 or more".
- With `--sellers`, the dashed line's entry is "Split order, at most 1 seller". Both entries name the
  limit even if the quotes don't have that many sellers.
- When there are too many crossovers to label above the plot (about 48), it leaves out those that
  would crowd the one before, and says so. A stretch of 40 pixels or more keeps the labels at both
  its ends. A label ends with the count of those left out between it and any next one, as in
  "4,855 +1". The table under the plot always has them all.
- In a browser, a chart's range of totals has its lower amount on the left, whatever the currency sign.
  For a sign that runs from right to left, that takes an invisible U+200E, which only the chart has.
- A shaded or gray range is drawn at least a pixel wide, however few needs it has.
- The cost axis ends a third above the cheapest line and its savings. A dearer supplier's line is cut
  off there, and may not show at all.
- A cost of zero is drawn where half a cent would be, since a logarithmic axis has no zero.

### Splits

- A quote with no `seller` has the same seller as one that names its supplier.
- A split's lines are grouped by seller. Sellers come in the order of their first quotes in the file,
  and their lines in the file's order. A seller's shipping is on its first line, and is $0.00 if any of
  its lines ships free.
- A split may have a line that the need doesn't call for, if it costs less than the fee that it drops.
- If the top line of `order` costs as little as any split, it's the answer. Among other ties, the
  fewest parts come from the quote that would print last, then from the one before, and so on.
- With `chart --split`, the cost axis makes room for the dashed line too, and the gray range begins at
  the first need that no allowed split fills. The crossovers, shading and table still describe single
  orders. If only a split can fill `--from`, the chart is drawn, and its table is empty.
- "Split order" is in the legend only if there's a dashed line. A piece of that line is at least half
  a pixel long, and a gap of less than that is closed.
