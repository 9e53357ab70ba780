# pricebreak

pricebreak finds the cheapest way to buy any quantity of a part. Suppliers quote tiered prices, minimum
orders, whole reels and shipping fees, so the cheapest one keeps changing with the quantity, and
ordering more can cost less. You give it their quotes, and it charts who to buy from and how many.

## An example

Near sells bolts at $1 each. Far charges $10 for shipping, but sells them at 50 cents, or at 40 cents
from a hundred. Run this from the project's folder. `stet build` writes the program to tmp/main.

```sh
stet build
cat > tmp/bolt.json <<'END'
{"part": "Bolt", "quotes": [
  {"supplier": "Near", "breaks": [{"quantity": 1, "price": 1}]},
  {"supplier": "Far", "shipping": 10,
   "breaks": [{"quantity": 1, "price": 0.5}, {"quantity": 100, "price": 0.4}]}
]}
END
tmp/main chart tmp/bolt.json --to 1000 -o tmp/bolt.svg
tmp/main guide tmp/bolt.json --to 1000
```

`chart` saves a picture that you can open in a browser. `guide` prints the chart's table as text:

```text
Bolt: 1–1,000 needed
Need       Supplier  Order      Each   Total           Overbuying saves
1–20       Near      1–20       $1.00  $1.00–$20.00
21–80      Far       21–80      $0.50  $20.50–$50.00
81–99      Far       100        $0.40  $50.00          up to $9.50
100–1,000  Far       100–1,000  $0.40  $50.00–$410.00
```

So Far takes over at 21 bolts, and if you need from 81 to 99, it's cheaper to order 100.

## Reading the answer

To use the table, find the row with your need. Round the need up to a whole pack, and order that or
the row's smallest order, whichever is more. All of a row's orders have one unit price and pay the
same shipping.

The chart draws each supplier's cost on logarithmic axes, and traces the cheapest in that supplier's
color. It shades the ranges where overbuying pays, which means that buying extra to reach a price
break or free shipping costs less. It grays out the needs that no supplier has the stock for.

A quantity at which another supplier takes over is a crossover, and is labeled above the plot. A
crowded chart leaves some unlabeled. A label such as "4,855 +1" then counts those left out after it,
and the table has them all.

## Commands

| Command | What it does |
|-|-|
| `chart QUOTES --to N` | It prints the chart as SVG, or saves it with `-o FILE`. |
| `guide QUOTES --to N` | It prints just the table. |
| `order QUOTES N` | It lists each supplier's best order for one need, from the cheapest. |
| `split QUOTES N` | It prints the cheapest mix of suppliers for one need. |

A range starts at 1 unless you give `--from`. With `-` for QUOTES, they're read from standard input.
The exit code is 1 if there isn't the stock for even the smallest need, 2 for bad input, and 3 if the
output can't be written.

**`-o` replaces an ordinary file only if it's empty or begins with `<svg`,** as these charts do. Any
other is left untouched, with exit code 2. New files, pipes and devices are written to.

## Quotes

A file of quotes is JSON. It has the `part`'s name and a list of `quotes`, and may have a `currency`,
which is the sign in front of each amount in place of `$`. There are two larger files in examples/.
Each quote names its `supplier`, and has these fields:

| Field | Meaning | If it's left out |
|-|-|-|
| `breaks` | Unit prices, by rising quantity. An order pays the price of the last break that it reaches, for all its parts. Nothing is sold below the first. | required |
| `seller` | Who ships it. One seller's quotes ship together, so they're refused if their `shipping` or `free_shipping_from` differs. Each keeps its own stock. | the `supplier` |
| `minimum` | The smallest order. | 1 |
| `pack` | Orders are multiples of this, such as a reel's size. | 1 |
| `stock` | The largest order. | no limit |
| `shipping` | A fee for each order. | 0 |
| `free_shipping_from` | An order ships free if its parts, rounded to the cent, come to this much or more. The fee doesn't count toward it. With 0, every order ships free. | the fee is always charged |

A unit price can have six decimals. The parts' total is rounded once, with half a cent going up, and
then any shipping is added. List a seller's cut tape and its reels as two suppliers with one `seller`.

Names match whatever their case or spacing. The zero-width U+200B, U+2060 and U+FEFF are ignored, and
then any run of spaces, of any kind, counts as one space, or as none at either end. A name with nothing
else in it is blank, and is refused. So are two suppliers that match. Names print as they were typed.
**Other spellings stay apart,** so "Digi Key" and "DigiKey" are two sellers, and each charges shipping.

## Splitting an order

`tmp/main split examples/microcontroller.json 3100` prints the cheapest set of lines that together
cover a need of 3,100:

```text
STM32G071 LQFP48: 3,100 needed
Supplier         Order   Each  Shipping      Total
Mouser cut tape     60  $2.87     $7.99    $180.19
Mouser reel      2,400  $2.05     $0.00  $4,920.00
LCSC               640  $1.74    $24.00  $1,137.60
In all: 3,100 ordered, 0 spare, $6,237.79.
Splitting saves $3,610.20 against Mouser reel alone.
```

A quote gives at most one line. The line keeps that quote's minimum, pack and stock, reaches its
breaks by its own quantity, and is rounded by itself. Each seller charges shipping once. `--sellers N`
allows at most N sellers. The last line compares the split with the top line of `order`.

**A seller ships all its lines free when one of them reaches `free_shipping_from` by itself.** Lines
aren't added together for this, so a seller that does add them may charge less than is shown.

`chart --split` adds a dashed line, "Split order", wherever a split costs less than the traced line or
goes on past it. It takes `--sellers` too, and the legend then names the limit. The gray range is what no
allowed split fills. Everything else there, and in `guide` and `order`, is about single orders.

## Limits

Needs and a quote's quantities go up to 1,000,000,000, and prices, fees and `free_shipping_from` to
10,000,000. For splits, a need or `--to` goes up to 1,000,000. Anything larger is refused as bad input.

Time and memory grow with the number of crossovers, since each gets a row. Suppliers with the same
price and different packs can trade places all the way up. At $1 each in packs of 10 and 25, a chart
of 400,000 crossovers takes up to 3 s and 700 MB, and makes a 200 MB picture. **Near ties are much
slower.** At $0.666667 each, with packs of 4 and $5.99 shipping against singles and $7.99,
`guide --to 100000000` can take over 6 s for just 20,000 rows. Give such quotes a narrower range.

A split's time grows with the need and the number of price breaks, and with `--sellers` if that's
below the number of sellers. A million parts from ten quotes of six breaks take 1 to 4 s and up to
400 MB. From a hundred such quotes they take 14 s and 900 MB, or 6 minutes and 3.4 GB with
`--sellers 25`. A seller that has several quotes and `free_shipping_from` takes about twice as long.

## What's proved, and what's tested

The proofs cover the numbers that the program works out. Reading your quotes, and printing or drawing
the answer, are only tested. `stet prove` checks the proofs, and `stet test --scripts` runs the tests.

These rules are proved of single orders, for any quotes:

- A suggested order covers the need, and breaks no minimum, pack size or stock limit.
- Its cost is the invoice's, to the cent, and no other order from that supplier covers the need for
  less. Of orders that tie, it's the smallest. A supplier is only said to lack the stock if it has no
  order that covers the need.
- Shipping is dropped exactly when the parts come to `free_shipping_from` or more. Without that field
  it's always charged. An offer of free shipping never makes a need cost more.
- The best cost never falls as the need rises.

These are proved of the plan that `chart` and `guide` show, for any quotes and any range:

- Each need in the range is in exactly one row, or else is unfilled. It's unfilled exactly when no
  supplier has an order that covers it.
- The traced supplier is cheapest at every quantity in its stretch, and the rows there name the same
  supplier. Each crossover is the first whole quantity at which the supplier before it is no longer
  cheapest. If several are cheapest there, or at the start of the range, the first one listed wins.
- A row has one unit price and one shipping charge. If you follow it as described above, the supplier
  accepts your order at that price, and no order from any supplier covers the need for less.
- A row is marked as overbuying exactly where the best order costs less than every supplier's
  smallest order that covers the need. Such a row has one order for all its needs, and its saving is
  the largest that any of them gets, to the cent.
- Working out the plan always ends, and never panics, given enough memory.

It's proved that a chart's labels and their counts add up to all the crossovers, and that each count
is of those between its label and the next.

These are proved of splits, for any quotes and any need up to a million, with or without a limit on
sellers:

- No line breaks a minimum, a pack size or a stock limit, no quote gives two lines, and no more
  sellers are used than are allowed. The lines cover the need.
- Each line's parts are priced as on the invoice, and the total is those and each seller's shipping
  once, to the cent.
- A seller's shipping is dropped exactly when one of its lines comes to `free_shipping_from` or more.
- No allowed split costs less, and nor does any single order. A need is only refused if no allowed
  split covers it.
- The total never falls as the need rises, and never rises when more sellers are allowed.
- The search that `chart --split` uses finds the same totals as `split`.

These rules for splits have two gaps. They assume that the search finishes, and that each quote was
put under the right seller, just once. Both are only tested, though it's proved that no quote is lost
or made up. A mistake in that grouping could use a quote's stock twice, or charge the wrong shipping.

The rest is only tested:

- **Reading the quotes and the command line** is tested by examples, and by generated prices and
  quantities. So are the exit codes.
- **Which files `-o` replaces** is tested on generated contents, and on real links, pipes and devices.
  It's proved that nothing is saved without that check. A file that another program writes between
  the check and the save isn't protected.
- **The text of `guide` and `order`** is read back and compared with a model that tries every order,
  for needs up to 60 and prices up to four cents. The same model checks that rows aren't split without
  a reason. Larger amounts have examples.
- **The text of `split`, the grouping by seller and which split wins a tie** are compared with a model
  that tries every split of up to five quotes, for needs up to 30. Larger amounts have examples. Which
  names match is tested on generated spellings.
- **The picture** is read back, with costs taken from the axis labels and suppliers from the legend.
  Tests compare the axes, lines, shading, crossover labels and table with the proved answers, to within
  a pixel, on generated quotes and on examples up to a billion parts. The style sheet only has a check
  of its colors and line widths. Names are checked for room against Helvetica's widths, in ASCII only,
  so another font or script may be a tight fit.
- **The dashed line, its gray range and their entries in the legend** are read back in the same way, on
  generated quotes up to a need of 30, and on examples up to 60,000.
- **The direction of a range of totals** is checked in Chromium, for some 2,000 currency signs. No other
  test uses a browser, and this one is skipped if Chromium isn't installed.
- **The largest inputs** are run, to see that the search for a split ends, and that neither it nor
  writing the text and the picture panics.
- **Speed** is tested on some suppliers that nearly tie for a billion needs.
