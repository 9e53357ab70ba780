# Notes

## Open questions

- **May an order be split?** The spec speaks of "each supplier's cost" and colors the line by
  supplier, so one order goes to one supplier. A reel from one and the rest from another is never
  suggested, and a need that no single supplier has in stock can't be filled. In the example, a
  need of 2,600 costs $375.00, where a reel and 100 from Northline would cost $336.24. A need of
  70,000 is refused, though the suppliers have 88,400 between them.
- **Is rounding up to a reel "overbuying"?** Here it isn't. Overbuying is the spec's "buying extra
  to reach a discount": it pays where the best order costs less than every supplier's smallest order
  that covers the need. Spare parts that a pack size or a minimum forces on the buyer are in the
  cost and in the suggested order, but aren't shaded. In the example, a need of 2,450 is met by a
  reel of 2,500 for $53.50 less than exactly 2,450 would cost, and that isn't shaded.
- **Who wins a tie?** The supplier that was cheapest keeps the line until another is at least a cent
  cheaper, or its stock runs out. That quantity is the crossover. Otherwise rounding alone would make
  two close suppliers trade places hundreds of times. So at a tie, the supplier that's named can
  depend on `--from`.
- **Must every crossover be labeled above the plot?** Past about 48 only some are, and the rest are in
  the table. Cut tape against a reel that's 3% cheaper has 65, of which 12 are labeled. Labeling them
  all would take a wider page.
- **Should a plan with millions of rows be refused?** The spec gives no limit, so none is. Packs of 10
  and of 25 at one price take 3 GB to chart up to 50 million, and would run out of memory long before
  a billion. A limit on rows would give a clear message, but would refuse some valid ranges.

## Rules that must always hold

1. No suggested order breaks a minimum, a pack size or a stock limit, or leaves me short of parts.
2. A cost is what the invoice will say, to the cent.
3. No order that covers my need costs less than the one suggested, and I'm only told that a need
   can't be filled when no supplier can fill it.
4. The best cost never falls as the needed quantity rises.
5. Each crossover is labeled with the first whole quantity at which it holds, and none is missed.
6. A quantity is shaded exactly when buying extra to reach a discount saves me money.

## Other rules

- Where several suppliers tie at the start of the range or at a crossover, the first one listed wins.
  `order` lists ties in that order too, so its top line may be another supplier than the chart's, at
  the same cost.
- Of a supplier's orders that cost the same, the smallest is suggested.
- A price may rise at a later break, and is charged as quoted.
- Quotes are refused for an unknown field, breaks that are out of order, too many decimals, a blank
  name, a control character in a name, or two suppliers whose names differ only in case.
- A chart is never saved over a file that holds valid quotes, whether or not they are its own.
- If the stock ends inside the range, the chart grays out the rest, and the exit code is still 0.
- When there are too many crossovers to label above the plot (about 48), it leaves out those that
  would crowd the one before, and says so. A stretch of 40 pixels or more keeps the labels at both
  its ends. The table under the plot always has them all.
- A shaded or gray range is drawn at least a pixel wide, however few needs it has.
- The cost axis ends a third above the cheapest line and its savings. A dearer supplier's line is cut
  off there, and may not show at all.
- A cost of zero is drawn where half a cent would be, since a logarithmic axis has no zero.
