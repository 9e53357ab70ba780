# pricebreak

Charts the cheapest way to buy any quantity of a part. Give it your suppliers' quotes and a range of
quantities. It draws each supplier's cost on logarithmic axes, traces the cheapest in that supplier's
color, labels the crossovers, and shades the ranges where buying extra to reach a discount or free
shipping costs less. A table under the plot says what to order. It can also split an order among
suppliers.

    stet build                 # writes tmp/main
    tmp/main chart examples/regulator.json --to 100000 -o tmp/chart.svg
    tmp/main guide examples/regulator.json --from 500 --to 5000    # just the table, as text
    tmp/main order examples/regulator.json 820                     # every supplier, for one need
    tmp/main split examples/microcontroller.json 3100              # the cheapest mix of suppliers

`--from` is 1 unless you give it. Without `-o` the SVG is printed, and `-` reads the quotes from
standard input. The exit code is 1 if nobody can fill even the smallest need, 2 for bad input, and 3
if the output can't be written.

**`-o` replaces an ordinary file only if it's empty or begins with `<svg`,** as these charts do. Any
other is left untouched, with exit code 2. New files, pipes and devices are written to.

To use the table, find the row with your need. Round the need up to a whole pack, and order that or
the row's smallest order, whichever is more. A row never mixes orders that pay for shipping with
orders that don't.

A crowded chart leaves some crossovers unlabeled. A label such as "4,855 +1" counts those left out
after it, and the table has them all.

## Splitting an order

`split` prints the cheapest set of lines that together cover a need:

    STM32G071 LQFP48: 3,100 needed
    Supplier         Order   Each  Shipping      Total
    Mouser cut tape     60  $2.87     $7.99    $180.19
    Mouser reel      2,400  $2.05     $0.00  $4,920.00
    LCSC               640  $1.74    $24.00  $1,137.60
    In all: 3,100 ordered, 0 spare, $6,237.79.
    Splitting saves $3,610.20 against Mouser reel alone.

A quote gives at most one line. The line keeps that quote's minimum, pack and stock, reaches its
breaks by its own quantity, and is rounded by itself. Each seller charges shipping once. `--sellers N`
allows at most N sellers. The last line compares the split with the top line of `order`.

**A seller ships all its lines free when one of them reaches `free_shipping_from` by itself.** Lines
aren't added together for this, so a seller that does add them may charge less than is shown.

`chart --split` adds a dashed line, "Split order", wherever a split costs less than the traced line or
goes on past it. It takes `--sellers` too, and the legend then names the limit. The gray range is what no
allowed split fills. Everything else there, and in `guide` and `order`, is about single orders.

**For splits, a need or `--to` above 1,000,000 is refused,** with exit code 2. The exit code is 1 if
no allowed split has the stock.

## Quotes

```json
{
  "part": "M3 standoff",
  "currency": "€",
  "quotes": [
    { "supplier": "Corner Shop", "breaks": [{ "quantity": 1, "price": 0.40 }] },
    {
      "supplier": "Wholesale", "minimum": 100, "pack": 50, "stock": 20000, "shipping": 12.50,
      "breaks": [{ "quantity": 100, "price": 0.18 }, { "quantity": 1000, "price": 0.1125 }]
    }
  ]
}
```

| Field | Meaning | If it's left out |
|-|-|-|
| `breaks` | Unit prices, by rising quantity. An order pays the price of the last break that it reaches, for all its parts. Nothing is sold below the first. | required |
| `seller` | Who ships it. One seller's quotes ship together, so they're refused if their `shipping` or `free_shipping_from` differs. Each keeps its own stock. | the `supplier` |
| `minimum` | The smallest order. | 1 |
| `pack` | Orders are multiples of this, such as a reel's size. | 1 |
| `stock` | The largest order. | no limit |
| `shipping` | A fee for each order. | 0 |
| `free_shipping_from` | An order ships free if its parts, rounded to the cent, come to this much or more. The fee doesn't count toward it. With 0, every order ships free. | the fee is always charged |
| `currency` | The sign in front of each amount. | `$` |

Needs and a quote's quantities go up to 1,000,000,000, and prices, fees and `free_shipping_from` to
10,000,000. A unit price can have six decimals. The parts' total is rounded once, with half a cent
going up, and then any shipping is added. An order buys extra to ship free wherever that costs less.
List a seller's cut tape and its reels as two suppliers with one `seller`.

Names match whatever their case or spacing. The zero-width U+200B, U+2060 and U+FEFF are ignored, and
then any run of spaces, of any kind, counts as one space, or as none at either end. A name with nothing
else in it is blank, and is refused. So are two suppliers that match. Names print as they were typed.
**Other spellings stay apart,** so "Digi Key" and "DigiKey" are two sellers, and each charges shipping.

## What's proved, and what's tested

The proofs cover the numbers that the program works out. Reading your quotes, and printing or drawing
the answer, are only tested.

Proved of single orders, for any quotes:

- A suggested order covers the need, and breaks no minimum, pack size or stock limit.
- Its cost is the invoice's, to the cent, and no other order from that supplier covers the need for
  less. Of orders that tie, it's the smallest. A supplier is only said to lack the stock if it has no
  order that covers the need.
- Shipping is dropped exactly when the parts come to `free_shipping_from` or more. Without that field
  it's always charged, and adding the field never makes a need cost more.
- The best cost never falls as the need rises.

Proved of the plan that `chart` and `guide` show, for any quotes and any range:

- Each need in the range is in exactly one row, or else is unfilled. It's unfilled exactly when no
  supplier has an order that covers it.
- The traced supplier is cheapest at every quantity in its stretch, and the rows there name the same
  supplier. Each crossover is the first whole quantity at which the supplier before it is no longer
  cheapest. If several are cheapest there, or at the start of the range, the first one listed wins.
- A row has one unit price and one shipping charge. Round any need in it up to a whole pack, and take
  that or the row's smallest order, whichever is more. The supplier accepts that order at that price,
  and no order from any supplier covers the need for less.
- A row is marked as overbuying exactly where the best order costs less than every supplier's
  smallest order that covers the need. Such a row has one order for all its needs, and its saving is
  the largest that any of them gets, to the cent.
- Working out the plan always ends, and never panics, given enough memory.

Proved of a chart's crossover labels: they and their counts add up to all the crossovers, and each
count is of those between its label and the next. Writing them into the picture is only tested.

Proved of splits, for any quotes, any limit on sellers and any need up to a million:

- No line breaks a minimum, a pack size or a stock limit, no quote gives two lines, and no more
  sellers are used than are allowed. The lines cover the need.
- Each line's parts are priced as on the invoice, and the total is those and each seller's shipping
  once, to the cent.
- A seller's shipping is dropped exactly when one of its lines comes to `free_shipping_from` or more.
- No allowed split costs less, and nor does any single order. A need is only refused if no allowed
  split covers it.
- The total never falls as the need rises, and never rises when more sellers are allowed.
- The totals that `chart --split` draws from are those that `split` gives.

These rules for splits have two gaps. They assume that the search finishes, and that each quote was
put under the right seller, just once. Both are only tested, though it's proved that no quote is lost
or made up. A mistake in that grouping could use a quote's stock twice, or charge the wrong shipping.

Only tested:

- **Reading the quotes and the command line,** by examples and generated prices and quantities. So
  are the exit codes.
- **Which files `-o` replaces,** on generated contents, and on real links, pipes and devices. It's
  proved that nothing is saved without that check. A file that another program writes between the
  check and the save isn't protected.
- **The text of `guide` and `order`.** It's read back and compared with a model that tries every
  order, for needs up to 60 and prices up to four cents. The same model checks that rows aren't split
  without a reason. Larger amounts have examples.
- **Grouping the quotes by seller,** and their order, by examples and by the model below. Which names
  match is tested on generated spellings.
- **Which split wins a tie, and the text of `split`.** They're compared with a model that tries every
  split of up to five quotes, for needs up to 30. Larger amounts have examples.
- **The picture.** Tests read the SVG back, taking costs from the axis labels and suppliers from the
  legend. They compare the axes, lines, shading, crossover labels and table with the proved answers,
  to within a pixel, on generated quotes and on examples up to a billion parts. The style sheet only
  has a check of its colors and line widths. Names are checked for room against Helvetica's widths, in
  ASCII only, so another font or script may be a tight fit.
- **That a range of totals has its lower amount on the left,** in Chromium, for some 2,000 currency
  signs. No other test uses a browser, and this one is skipped if Chromium isn't installed.
- **Where the dashed line is drawn, where the gray range begins with it, and what the legend says of
  both.** Those are read back in the same way, on generated quotes up to a need of 30, and on examples
  up to 60,000.
- **That the search for a split ends and doesn't panic,** up to a million parts and the largest prices.
- **That writing the text and the picture doesn't panic,** up to the largest quantities and prices.
- **That a wide range is quick,** on suppliers that nearly tie for a billion needs.

Time and memory grow with the number of crossovers, since each gets a row. Suppliers with the same
price and different packs can trade places all the way up: 400,000 crossovers take 3 s and 700 MB, and
make a 200 MB picture. Give such quotes a narrower range.

A split's time grows with the need and the number of price breaks, and with `--sellers` if that's
below the number of sellers. A million parts from ten quotes of six breaks take 1 to 4 s and up to
400 MB. From a hundred such quotes they take 14 s and 900 MB, or 6 minutes and 3.4 GB with
`--sellers 25`. A seller that has several quotes and `free_shipping_from` takes about twice as long.
