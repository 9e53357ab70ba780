// What `split` prints.
import server/scenarios
import ../main { printed, run_tool }
import ../samples { microcontroller, northline, washer, with_free_shipping }

test "split takes a reel, makes up the rest in cut tape, and empties a cheap stock" with scenarios {
  expected = """
    STM32G071 LQFP48: 3,100 needed
    Supplier         Order   Each  Shipping      Total
    Mouser cut tape     60  $2.87     $7.99    $180.19
    Mouser reel      2,400  $2.05     $0.00  $4,920.00
    LCSC               640  $1.74    $24.00  $1,137.60
    In all: 3,100 ordered, 0 spare, $6,237.79.
    Splitting saves $3,610.20 against Mouser reel alone.

    """
  expect run_tool("split - 3100", microcontroller) == printed(expected)
}

test "split keeps to a limit on sellers" with scenarios {
  expected = """
    STM32G071 LQFP48: 3,100 needed
    Supplier         Order   Each  Shipping      Total
    Mouser cut tape    700  $2.38     $7.99  $1,673.99
    Mouser reel      2,400  $2.05     $0.00  $4,920.00
    In all: 3,100 ordered, 0 spare, $6,593.99.
    Splitting saves $3,254.00 against Mouser reel alone.

    """
  expect run_tool("split - 3100 --sellers 1", microcontroller) == printed(expected)
}

test "the largest limit on sellers is as good as none" with scenarios {
  expect run_tool("split in.json 5 --sellers {Int.max_value()}") == run_tool("split in.json 5")
}

test "split fills a need that no single quote can" with scenarios {
  expected = """
    STM32G071 LQFP48: 8,000 needed
    Supplier         Order   Each  Shipping       Total
    Mouser cut tape    160  $2.59     $7.99     $422.39
    Mouser reel      7,200  $2.05     $0.00  $14,760.00
    LCSC               640  $1.74    $24.00   $1,137.60
    In all: 8,000 ordered, 0 spare, $16,319.99.
    No single quote can fill this need.

    """
  expect run_tool("split - 8000", microcontroller) == printed(expected)
}

test "split suggests a single order that costs as little" with scenarios {
  input = """
    \{"part": "Spacer", "quotes": [
      \{"supplier": "Ash", "stock": 60, "breaks": [\{"quantity": 1, "price": 0.1}]},
      \{"supplier": "Birch", "stock": 60, "breaks": [\{"quantity": 1, "price": 0.1}]},
      \{"supplier": "Cedar", "breaks": [\{"quantity": 1, "price": 0.1}]}
    ]}
    """
  expected = """
    Spacer: 100 needed
    Supplier  Order   Each  Shipping   Total
    Cedar       100  $0.10     $0.00  $10.00
    In all: 100 ordered, 0 spare, $10.00.
    Splitting saves nothing.

    """
  expect run_tool("split - 100", input) == printed(expected)
}

test "split rounds each line, groups them by seller, and takes least from the last" with scenarios {
  expected = """
    Washer: 100 needed
    Supplier  Order    Each  Shipping  Total
    Ash          45  €0.105     €2.00  €6.73
    Ash bags     25  €0.105     €0.00  €2.63
    Birch        30  €0.105     €1.00  €4.15
    In all: 100 ordered, 0 spare, €13.51.
    No single quote can fill this need.

    """
  expect run_tool("split - 100", washer) == printed(expected)
}

test "split covers a million parts, with extra to reach a discount" with scenarios {
  input = """
    \{"part": "10k 0402", "quotes": [
      \{"supplier": "North reel", "pack": 15000, "stock": 995000, "shipping": 10,
       "breaks": [\{"quantity": 15000, "price": 0.002}, \{"quantity": 150000, "price": 0.001}]},
      \{"supplier": "South", "minimum": 500, "pack": 100, "stock": 20000, "shipping": 4,
       "breaks": [\{"quantity": 100, "price": 0.004}, \{"quantity": 12000, "price": 0.0025}]}
    ]}
    """
  expected = """
    10k 0402: 1,000,000 needed
    Supplier      Order     Each  Shipping      Total
    North reel  990,000   $0.001    $10.00  $1,000.00
    South        12,000  $0.0025     $4.00     $34.00
    In all: 1,002,000 ordered, 2,000 spare, $1,034.00.
    No single quote can fill this need.

    """
  expect run_tool("split - 1000000", input) == printed(expected)
}

test "split ships all of a seller's lines free if one of them reaches the amount" with scenarios {
  expected = """
    STM32G071 LQFP48: 3,045 needed
    Supplier         Order   Each  Shipping      Total
    Mouser cut tape      5  $4.12     $0.00     $20.60
    Mouser reel      2,400  $2.05     $0.00  $4,920.00
    LCSC               640  $1.74    $24.00  $1,137.60
    In all: 3,045 ordered, 0 spare, $6,078.20.
    Splitting saves $3,761.80 against Mouser reel alone.

    """
  expect run_tool("split - 3045", with_free_shipping()) == printed(expected)
}

test "split doesn't add a seller's lines together to reach the amount" with scenarios {
  expected = """
    Washer: 650 needed
    Supplier  Order   Each  Shipping   Total
    Loose       250  $0.10     $6.00  $31.00
    Bags        400  $0.08     $0.00  $32.00
    In all: 650 ordered, 0 spare, $63.00.
    No single quote can fill this need.

    """
  expect run_tool("split - 650", northline) == printed(expected)
}

test "split adds a line that isn't needed, to drop a larger fee" with scenarios {
  input = """
    \{"part": "Shim", "quotes": [
      \{"supplier": "Loose", "seller": "Ash", "stock": 3, "shipping": 5, "free_shipping_from": 3,
       "breaks": [\{"quantity": 1, "price": 1}]},
      \{"supplier": "Reel", "seller": "Ash", "stock": 50, "shipping": 5, "free_shipping_from": 3,
       "breaks": [\{"quantity": 50, "price": 0.01}]}
    ]}
    """
  expected = """
    Shim: 50 needed
    Supplier  Order   Each  Shipping  Total
    Loose         3  $1.00     $0.00  $3.00
    Reel         50  $0.01     $0.00  $0.50
    In all: 53 ordered, 3 spare, $3.50.
    Splitting saves $2.00 against Reel alone.

    """
  expect run_tool("split - 50", input) == printed(expected)
}

// Returns quotes of ten relays with $8 shipping, given each one's supplier, seller and price.
fn relays(listed: [(Str, Str, Str)]) -> Text {
  written = listed.map(((supplier, seller, price)) => """
    \{"supplier": "{supplier}", "seller": "{seller}", "shipping": 8, "stock": 10,
     "breaks": [\{"quantity": 1, "price": {price}}]}
    """)
  `{"part": "Relay", "quotes": [` + written.join(",") + "]}"
}

test "a seller that's pasted with a no-break space charges shipping once" with scenarios {
  input = relays([("Tape", "Mouser Electronics", "1"), ("Tray", `Mouser\u00a0Electronics`, "1")])
  expected = """
    Relay: 20 needed
    Supplier  Order   Each  Shipping   Total
    Tape         10  $1.00     $8.00  $18.00
    Tray         10  $1.00     $0.00  $10.00
    In all: 20 ordered, 0 spare, $28.00.
    No single quote can fill this need.

    """
  expect run_tool("split - 20", input) == printed(expected)
}

test "a seller's spacing is ignored, a missing space isn't, and names print as typed"
    with scenarios {
  input = relays([
    ("Tape", "Digi Key", "1"),
    ("Loose", "DigiKey", "1.1"),
    ("Tray", "digi  key", "1.2"),
    ("Tube", `Digi \u200b Key`, "1.3"),
    ("Cut  strip", `\ufeffDIGI\u2009KEY\u2060`, "1.4"),
  ])
  expected = """
    Relay: 50 needed
    Supplier    Order   Each  Shipping   Total
    Tape           10  $1.00     $8.00  $18.00
    Tray           10  $1.20     $0.00  $12.00
    Tube           10  $1.30     $0.00  $13.00
    Cut  strip     10  $1.40     $0.00  $14.00
    Loose          10  $1.10     $8.00  $19.00
    In all: 50 ordered, 0 spare, $76.00.
    No single quote can fill this need.

    """
  expect run_tool("split - 50", input) == printed(expected)
}
