# Reviews

## 2027-01-09, at 3c8055d (after free shipping)

**No bug found.**

### What I tried

- `order`, `guide` and `split` against a separate model, cell by cell, on 12,000 small markets full of
  ties, rising and zero prices, shared sellers, `--sellers` and free shipping, and on 60 markets of 30
  quotes. All agreed.
- 500 markets without `free_shipping_from`, through this build and the one before that field. Every
  command gave the same bytes, messages and exit code.
- About 3,300 charts and splits, with amounts up to the limits and ranges from one need to a billion.
  None panicked. Each SVG under 3 MB parsed, had labels on both axes, and kept its traced and dashed
  lines inside the plot. Ten were stopped at 4 s, and each of those had thousands of real crossovers
  (see 1). I looked at five charts in Chromium.
- Odd JSON: nulls, exponents, quoted numbers, a repeated field, a byte-order mark, markup in names, a
  file cut short or doubled, and a chart piped back in. Each was read rightly or refused.
- `-o` onto the quotes by name, link and hard link, onto a folder, and output to a full disk.
- A million parts split among ten quotes with free shipping: 2 to 4 s, and under 300 MB.

### For the owner to decide

None of these breaks a rule, but each could hurt a user.

1. **Free shipping can turn a one-row plan into millions of rows.** A and B both charge $0.25 each and
   $8 shipping, and B sells packs of 100. `guide --to 1000000000` prints one row at once. Give B
   `"free_shipping_from": 50`, and they trade places twice in every pack. Then `--to 10000000` makes a
   100 MB chart, and `guide --to 100000000` prints 2 million rows in 7 s and 860 MB, with no warning.
   The rows are right, and you've ruled that there's no limit on them. Should there be a warning?
2. **An order buys any amount of extra to ship free.** At $0.001 each, with $20 shipping that's free
   from $18, a need of 10 is told to order 17,995, to save $2.01. NOTES.md's open question is the far
   end of this: a need of 1 is told to order 4,999,995,000. Should there be a cap?
3. **A split can show a fee that the seller wouldn't charge.** Two lines of $30 from one seller, with
   $8 shipping that's free from $50, come to $68.00. The ticket asks for that and README.md says so,
   but `split` doesn't. Should it say when a seller's lines reach the amount together?
4. **A chart is saved over a file of quotes that has a typo.** With `"stok"` for `"stock"` in
   draft.json, `chart good.json --to 100 -o draft.json` replaces it and exits 0. Only valid quotes are
   protected, as NOTES.md says.
5. **A crowded chart can label a crossover and not the one that undoes it.** Take tape at $0.103 and
   reels of 2,500 at $0.10, up to a billion. The first three labels (2,428, 4,855 and 9,709) are all
   the reel's, though tape is cheapest for nearly all the needs between them. The line and the table
   are right, and the chart says that labels are missing.
6. **Past eight suppliers, colors are hard to tell apart.** The 9th is close to the 8th, and the 10th
   to the 3rd. Only the table names the supplier of a stretch.
7. **Very large splits are slow,** as README.md warns. A million parts from 100 quotes took 13 s, or
   133 s and 1.2 GB with `--sellers 25`. With all 100 from one seller that has free shipping, they
   took 49 s and 1.7 GB.

## 2027-01-09, at 71fd9fd (a second look at the same code)

**No bug found.** Point 8 comes closest.

### What I tried

- 2,800 charts of lifelike quotes, with ranges up to ten million, read back against a separate model at
  189,000 needs: the table's order, the traced line and the shading. All agreed.
- 7,000 splits of those quotes, for needs up to 300,000. Each kept its terms, added up, had the same
  total with the quotes shuffled, and was on the dashed line if it beat a single order.
- About 4,300 markets built to nearly tie, with ranges up to a billion, in search of slow runs with
  few rows. The 54 that I stopped at 15 s all had thousands of real crossovers. Quotes made by hand
  were slower for each row (see 8).
- 1,000 and 5,000 quotes, and quotes of 1,000 breaks. The slowest run was 32 s, to split 30,000 parts
  among three of 5,000 sellers.
- Input that stalls for 150 s, and a reader that does. Closed streams, `<(…)`, and `-o` onto a named
  pipe, a dangling link, a private file and `/dev/stdout`. Odd numbers and repeated options.
- Names in Chinese, Cyrillic, Hebrew and Persian, with emoji and invisible characters, and currency
  signs with a dot or in Arabic. I looked at two such charts in Chromium, which had no Chinese font.

### For the owner to decide

8. **Some near ties take far longer than their rows suggest.** A and B both charge $0.666667 each. A
   sells packs of 4 with $5.99 shipping, and B sells singles with $7.99. B wins by a cent once in
   10,000 needs. `guide --to 1000000000` takes 92 s for 200,000 crossovers, where README.md gives 3 s
   for 400,000. With eight dearer suppliers added, a tenth of that range takes 23 s. I don't count it
   as a bug: ten million needs take 1 to 4 s, a cent off A's shipping makes it instant, and README.md
   says to narrow the range for one price in different packs. Should it be quicker, or README.md's
   figure be qualified?
9. **A chart with `--sellers` doesn't say that it has a limit.** `chart examples/microcontroller.json
   --to 20000 --split --sellers 1` says "Out of stock from 9,401", though a split can fill 13,040.
   The gray range is as the ticket asks, but someone who's handed the picture would think that the
   parts can't be had. Should the legend name the limit?
10. **A seller that's spelled two ways is charged shipping twice, and nothing shows why.** Take two
    quotes of ten parts at $1 with $8 shipping, from "Mouser Electronics". If one has a no-break space,
    as text pasted from a web page may, `split` for 20 gives $36.00 in place of $28.00. So does a
    doubled or zero-width space. NOTES.md only promises to ignore case and spaces at the ends, and no
    output names the sellers. Should such names match, or `split` show them?
11. **A currency sign in Arabic letters turns the chart's ranges of totals around.** With `"د.إ"` in
    examples/regulator.json, the first row shows needs 1–6 beside totals that read 7.20–2.45 from the
    left. The amounts are right, and `"AED "` has no such letters. Is that worth mending?
