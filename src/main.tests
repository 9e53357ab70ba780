// These tests run the real main on a simulated machine.
import json
import server/scenarios { CommandResult, run_command }
import ./model
import ./picture { Picture }
import ./quotes { Quote }
import ./samples { microcontroller, regulator }
import ./split_model { Basket, Bazaar }

// Gives the scene a machine that has the regulator's quotes in in.json.
fn with_tool(scene: fn()) {
  scenarios.run(main, autostart: false, files: [("in.json", regulator)], scene)
}

// Runs one command on a machine of its own.
fn run_tool(arguments: Str, input: Str = "") -> CommandResult {
  var ended = CommandResult {}
  with_tool(() => { ended = run_command(arguments, input) })
  ended
}

fn printed(stdout: Str) -> CommandResult { CommandResult { stdout } }

fn out_of_stock(message: Str) -> CommandResult {
  CommandResult { exit_code: 1, stderr: "pricebreak: {message}\n" }
}

fn bad_input(message: Str) -> CommandResult {
  CommandResult { exit_code: 2, stderr: "pricebreak: {message}\n" }
}

test "order lists the suppliers from the cheapest" with scenarios {
  expected = """
    3.3 V regulator, SOT-223: 820 needed
    Supplier      Order  Spare     Each  Shipping    Total
    Harbor Parts  1,000    180   $0.135    $24.00  $159.00
    Northline     1,000    180  $0.1985     $7.99  $206.49
    Reel Direct   2,500  1,680  $0.1025    $45.00  $301.25
    Bench Bits doesn't have enough stock.

    """
  expect run_tool("order in.json 820") == printed(expected)
  expect run_tool("order - 820", regulator) == printed(expected)
}

test "a need that nobody can fill exits with 1" with scenarios {
  expect run_tool("order in.json 60000").exit_code == 0
  expect run_tool("order in.json 60001")
    == out_of_stock("no supplier has the stock to fill a need of 60,001")
}

test "bad input exits with 2" with scenarios {
  expect run_tool("order x 1") == bad_input("\"x\": no such file or folder")
  expect run_tool("order - 1", regulator.replace("2500,", "0,"))
    == bad_input("-: \"quotes[3].pack\": must be 1 to 1000000000")

  expect run_tool("order in.json {each("0", "1000000001", "1.5")}").exit_code == 2
}

test "every command refuses a seller whose quotes differ in shipping" with scenarios {
  input = regulator.replace(`"pack": 2500,`, `"pack": 2500, "seller": "Northline",`)
  command = each("order - 1", "guide - --to 9", "chart - --to 9")
  expect run_tool(command, input)
    == bad_input("-: the quotes from Northline ship together, but their shipping differs")
}

test "guide lists the order for each need, and where the stock ends" with scenarios {
  expected = """
    3.3 V regulator, SOT-223: 7,600–70,000 needed
    Need           Supplier      Order                            Each     Total                Overbuying saves
    7,600–7,700    Harbor Parts  7,600–7,700 in packs of 50       $0.135   $1,050.00–$1,063.50
    7,701–12,500   Reel Direct   10,000–12,500 in packs of 2,500  $0.1025  $1,070.00–$1,326.25
    12,501–22,500  Reel Direct   25,000                           $0.0614  $1,580.00            up to $771.25
    22,501–60,000  Reel Direct   25,000–60,000 in packs of 2,500  $0.0614  $1,580.00–$3,729.00
    No supplier has the stock for 60,001 or more.

    """
  expect run_tool("guide in.json --from 7600 --to 70000") == printed(expected)
  expect run_tool("guide in.json --from 60001 --to 70000").exit_code == 1
  expect run_tool("guide in.json --from 2 --to 1") == bad_input("--from is above --to (see --help)")
}

test "chart prints or saves the same picture, but never over the quotes" with scenarios {
  with_tool(() => {
    drawn = run_command("chart in.json --to 1000")
    expect drawn.exit_code == 0 and drawn.stdout.starts_with("<svg ")
    expect run_command("chart in.json --to 1000 -o out.svg") == CommandResult {}
    expect scenarios.read_file("out.svg") == drawn.stdout

    expect run_command("chart in.json --to 1000 -o ./in.json") == CommandResult {
      exit_code: 2,
      stderr: "pricebreak: won't replace ./in.json, which isn't empty or a chart\n",
    }

    expect scenarios.read_file("in.json") == regulator
    expect run_command("chart in.json --to 1000 -o missing/out.svg").exit_code == 3
    expect run_command("chart in.json --from 2 --to 1").exit_code == 2
  })
}

test "quotes that come on standard input aren't lost to the chart" with scenarios {
  with_tool(() => {
    expect run_command("chart - --to 1000 -o in.json", input: regulator).exit_code == 2
    expect scenarios.read_file("in.json") == regulator
  })
}

test "a draft with a typo isn't lost to a chart of other quotes" with scenarios {
  bolt = """
    \{"part": "Bolt", "quotes": [
      \{"supplier": "Near", "stock": 500, "breaks": [\{"quantity": 1, "price": 1}]}]}
    """
  draft = """
    \{"part": "Nut", "quotes": [
      \{"supplier": "Far", "stok": 900, "breaks": [\{"quantity": 1, "price": 0.5}]}]}
    """
  with_tool(() => {
    scenarios.write_file("quotes.json", bolt)
    scenarios.write_file("draft.json", draft)
    saving = run_command("chart quotes.json --to 100 -o draft.json")
    expect scenarios.read_file("draft.json") == draft
    expect saving.exit_code == 2 and saving.stdout == "" and saving.stderr.contains("draft.json")

    reading = run_command("order draft.json 10")
    expect reading.exit_code == 2 and reading.stdout == "" and reading.stderr.contains("stok")
  })
}

// A filter in a pipe can change the quotes on their way in, so they needn't match what's on disk.
test "a chart replaces only a picture or an empty file, however its quotes came in" with scenarios {
  edited = regulator.replace("Northline", "Southline")
  (source, input) = each(("in.json", ""), ("-", Text(regulator)), ("-", edited))
  (contents, is_kept) = each(
    (Text(regulator), true),
    (edited, true),
    ("<svg></svg>", false),
    (`{"part": "Bolt"}`, true),
    ("", false),
  )

  with_tool(() => {
    scenarios.write_file("out", contents)
    image = run_command("chart {source} --to 10", input).stdout
    saving = run_command("chart {source} --to 10 -o out", input)
    expect scenarios.read_file("out") == if is_kept { contents } else { image }
    expect saving.exit_code == if is_kept { 2 } else { 0 }
  })
}

// Random bytes seldom begin as a picture does, or nearly so.
table Opening | text: Str {
  nothing     | ""
  picture     | "<svg"
  cut_short   | "<sv"
  capitals    | "<SVG"
  blank_line  | "\n<svg"
  order_mark  | "\u{feff}<svg"
  declaration | "<?xml version='1.0'?><svg"
  web_page    | "<html><svg"
}

test "saving a chart never destroys a file that isn't a picture" (
  opening: Opening,
  rest: List<u8>?,
  with_split: Bool,
) with scenarios {
  contents = concat([opening.text, rest else []])
  command = if with_split { "chart in.json --to 10 --split" } else { "chart in.json --to 10" }
  with_tool(() => {
    scenarios.write_file("mine.svg", contents)
    saving = run_command("{command} -o mine.svg")
    if contents.is_empty() or contents.starts_with("<svg") {
      expect saving == CommandResult {}
      expect scenarios.read_file("mine.svg") == run_command(command).stdout
    } else {
      expect scenarios.read_file_bytes("mine.svg") == contents
      expect saving.exit_code == 2 and saving.stdout == "" and saving.stderr.contains("mine.svg")
    }
  })
}

test "chart draws the range that was asked for, even past the end of the stock" with scenarios {
  sheet = quotes.parse(regulator)
  expected = chart.draw(sheet, Plan(sheet.quotes, Needs { first: 7_600, last: 70_000 }))
  with_tool(() => {
    expect run_command("chart in.json --from 7600 --to 70000") == CommandResult { stdout: expected }
    expect run_command("chart in.json --from 60001 --to 70000 -o out.svg").exit_code == 1
    expect scenarios.read_file("out.svg") is none
  })
}

const washer = """
  \{"part": "Washer", "currency": "€", "quotes": [
    \{"supplier": "Ash", "stock": 45, "shipping": 2, "breaks": [\{"quantity": 1, "price": 0.105}]},
    \{"supplier": "Birch", "stock": 45, "shipping": 1,
     "breaks": [\{"quantity": 1, "price": 0.105}]},
    \{"supplier": "Ash bags", "seller": "ASH", "pack": 25, "stock": 30, "shipping": 2,
     "breaks": [\{"quantity": 25, "price": 0.105}]}
  ]}
  """

test "split takes a reel, makes up the rest in cut tape, and empties a cheap stock" with scenarios {
  expected = """
    STM32G071 LQFP48: 3,100 needed
    Supplier         Order   Each  Shipping      Total
    Mouser cut tape     60  $2.87     $7.99    $180.19
    Mouser reel      2,400  $2.05     $0.00  $4,920.00
    LCSC               640  $1.74    $24.00  $1,137.60
    In all: 3,100 ordered, 0 spare, $6,237.79.
    Splitting saves $3,610.20 against Mouser reel alone.

    """
  expect run_tool("split - 3100", microcontroller) == printed(expected)
}

test "split keeps to a limit on sellers" with scenarios {
  expected = """
    STM32G071 LQFP48: 3,100 needed
    Supplier         Order   Each  Shipping      Total
    Mouser cut tape    700  $2.38     $7.99  $1,673.99
    Mouser reel      2,400  $2.05     $0.00  $4,920.00
    In all: 3,100 ordered, 0 spare, $6,593.99.
    Splitting saves $3,254.00 against Mouser reel alone.

    """
  expect run_tool("split - 3100 --sellers 1", microcontroller) == printed(expected)
}

test "split fills a need that no single quote can" with scenarios {
  expected = """
    STM32G071 LQFP48: 8,000 needed
    Supplier         Order   Each  Shipping       Total
    Mouser cut tape    160  $2.59     $7.99     $422.39
    Mouser reel      7,200  $2.05     $0.00  $14,760.00
    LCSC               640  $1.74    $24.00   $1,137.60
    In all: 8,000 ordered, 0 spare, $16,319.99.
    No single quote can fill this need.

    """
  expect run_tool("split - 8000", microcontroller) == printed(expected)
}

test "split suggests a single order that costs as little" with scenarios {
  input = """
    \{"part": "Spacer", "quotes": [
      \{"supplier": "Ash", "stock": 60, "breaks": [\{"quantity": 1, "price": 0.1}]},
      \{"supplier": "Birch", "stock": 60, "breaks": [\{"quantity": 1, "price": 0.1}]},
      \{"supplier": "Cedar", "breaks": [\{"quantity": 1, "price": 0.1}]}
    ]}
    """
  expected = """
    Spacer: 100 needed
    Supplier  Order   Each  Shipping   Total
    Cedar       100  $0.10     $0.00  $10.00
    In all: 100 ordered, 0 spare, $10.00.
    Splitting saves nothing.

    """
  expect run_tool("split - 100", input) == printed(expected)
}

test "split rounds each line, groups them by seller, and takes least from the last" with scenarios {
  expected = """
    Washer: 100 needed
    Supplier  Order    Each  Shipping  Total
    Ash          45  €0.105     €2.00  €6.73
    Ash bags     25  €0.105     €0.00  €2.63
    Birch        30  €0.105     €1.00  €4.15
    In all: 100 ordered, 0 spare, €13.51.
    No single quote can fill this need.

    """
  expect run_tool("split - 100", washer) == printed(expected)
}

test "split covers a million parts, with extra to reach a discount" with scenarios {
  input = """
    \{"part": "10k 0402", "quotes": [
      \{"supplier": "North reel", "pack": 15000, "stock": 995000, "shipping": 10,
       "breaks": [\{"quantity": 15000, "price": 0.002}, \{"quantity": 150000, "price": 0.001}]},
      \{"supplier": "South", "minimum": 500, "pack": 100, "stock": 20000, "shipping": 4,
       "breaks": [\{"quantity": 100, "price": 0.004}, \{"quantity": 12000, "price": 0.0025}]}
    ]}
    """
  expected = """
    10k 0402: 1,000,000 needed
    Supplier      Order     Each  Shipping      Total
    North reel  990,000   $0.001    $10.00  $1,000.00
    South        12,000  $0.0025     $4.00     $34.00
    In all: 1,002,000 ordered, 2,000 spare, $1,034.00.
    No single quote can fill this need.

    """
  expect run_tool("split - 1000000", input) == printed(expected)
}

// Returns quotes of ten relays with $8 shipping, given each one's supplier, seller and price.
fn relays(listed: [(Str, Str, Str)]) -> Text {
  written = listed.map(((supplier, seller, price)) => """
    \{"supplier": "{supplier}", "seller": "{seller}", "shipping": 8, "stock": 10,
     "breaks": [\{"quantity": 1, "price": {price}}]}
    """)
  `{"part": "Relay", "quotes": [` + written.join(",") + "]}"
}

test "a seller that's pasted with a no-break space charges shipping once" with scenarios {
  input = relays([("Tape", "Mouser Electronics", "1"), ("Tray", `Mouser\u00a0Electronics`, "1")])
  expected = """
    Relay: 20 needed
    Supplier  Order   Each  Shipping   Total
    Tape         10  $1.00     $8.00  $18.00
    Tray         10  $1.00     $0.00  $10.00
    In all: 20 ordered, 0 spare, $28.00.
    No single quote can fill this need.

    """
  expect run_tool("split - 20", input) == printed(expected)
}

test "a seller's spacing is ignored, a missing space isn't, and names print as typed"
    with scenarios {
  input = relays([
    ("Tape", "Digi Key", "1"),
    ("Loose", "DigiKey", "1.1"),
    ("Tray", "digi  key", "1.2"),
    ("Tube", `Digi \u200b Key`, "1.3"),
    ("Cut  strip", `\ufeffDIGI\u2009KEY\u2060`, "1.4"),
  ])
  expected = """
    Relay: 50 needed
    Supplier    Order   Each  Shipping   Total
    Tape           10  $1.00     $8.00  $18.00
    Tray           10  $1.20     $0.00  $12.00
    Tube           10  $1.30     $0.00  $13.00
    Cut  strip     10  $1.40     $0.00  $14.00
    Loose          10  $1.10     $8.00  $19.00
    In all: 50 ordered, 0 spare, $76.00.
    No single quote can fill this need.

    """
  expect run_tool("split - 50", input) == printed(expected)
}

test "two suppliers that differ only in spacing are refused" with scenarios {
  input = """
    \{"part": "Relay", "quotes": [
      \{"supplier": "Harbor Parts", "breaks": [\{"quantity": 1, "price": 1}]},
      \{"supplier": "Harbor \u{a0}Parts", "breaks": [\{"quantity": 1, "price": 0.9}]}
    ]}
    """
  expect run_tool("order - 10", input) == bad_input("-: \"quotes\": can't name a supplier twice")
}

test "a need that no allowed split covers exits with 1" with scenarios {
  expect run_tool("split - 115", washer).exit_code == 0
  expect run_tool("split - 116", washer)
    == out_of_stock("no split has the stock to fill a need of 116")

  expect run_tool("split - 70 --sellers 1", washer).exit_code == 0
  expect run_tool("split - 71 --sellers 1", washer)
    == out_of_stock("no split among at most 1 seller has the stock to fill a need of 71")
}

test "split refuses a need above a million, no sellers, and mixed shipping" with scenarios {
  input = """
    \{"part": "Washer", "quotes": [
      \{"supplier": "Tape", "seller": "Northline", "shipping": 7.99,
       "breaks": [\{"quantity": 1, "price": 0.1}]},
      \{"supplier": "Reel", "seller": "Northline", "shipping": 5, "pack": 1000,
       "breaks": [\{"quantity": 1000, "price": 0.05}]}
    ]}
    """
  for arguments in ["0", "1000001", "5 --sellers 0", "5 --sellers=-1"] {
    expect run_tool("split in.json {arguments}").exit_code == 2
  }

  expect run_tool("split in.json 5 --sellers {Int.max_value()}") == run_tool("split in.json 5")
  refused = run_tool("split - 1200", input)
  expect refused.exit_code == 2 and refused.stdout == "" and refused.stderr.contains("Northline")
}

// Reads the chart that was drawn of these quotes.
fn read_chart(image: Str?, input: Str, first: Quantity, last: Quantity) -> Picture {
  picture.read_svg(image else panic("there's a chart"), quotes.parse(input), Needs { first, last })
}

test "the legend says what can't fill the gray range, and names a limit on sellers" with scenarios {
  (flags, entries) = each(
    ("", "No single quote fills 7,201 or more"),
    (" --split", "Split order|Out of stock from 13,041"),
    (
      " --split --sellers 1",
      "Split order, at most 1 seller|No split among at most 1 seller fills 9,401 or more",
    ),
    (
      " --split --sellers 2",
      "Split order, at most 2 sellers|No split among at most 2 sellers fills 12,401 or more",
    ),
    (
      " --split --sellers 1000",
      "Split order, at most 1,000 sellers|No split among at most 1,000 sellers fills 13,041 or more",
    ),
  )

  with_tool(() => {
    scenarios.write_file("chart.svg", "<svg xmlns='http://www.w3.org/2000/svg'></svg>\n")
    expect run_command("chart - --to 20000{flags} -o chart.svg", input: microcontroller)
      == CommandResult {}
    shown = read_chart(scenarios.read_file("chart.svg"), microcontroller, 1, 20_000)
    expect shown.legend_for(["split", "unfilled"]).join("|") == entries
  })
}

type FewSellers = Int where 1 <= it <= 5
type Buying = single | split | split_among(FewSellers)

// Whether a buyer can get this many parts, by trying every order or every split.
fn Buying.fills(self, listed: [Quote], baskets: [Basket], need: Int) -> Bool {
  match self {
    :single => model.lowest_cents(listed, need) is not none
    :split => baskets.any(basket => basket.parts >= need)
    :split_among(most) => baskets.any(basket => basket.parts >= need and basket.sellers <= most)
  }
}

test "whatever the legend says can't be bought, can't" (bazaar: Bazaar, buying: Buying)
    with scenarios {
  listed = bazaar.quotes()
  baskets = split_model.baskets(listed)
  last = split_model.max_need
  first =
    List.filled_by(last, i => i + 1).first_where(need => not buying.fills(listed, baskets, need))
  if first == 1 { return }

  (flags, dashed, gray) = match buying {
    :single => ("", "", "No single quote fills # or more")
    :split => (" --split", "Split order", "Out of stock from #")
    :split_among(most) => {
      limit = if most == 1 { "at most 1 seller" } else { "at most {most} sellers" }
      (
        " --split --sellers {most}",
        "Split order, {limit}",
        "No split among {limit} fills # or more",
      )
    }
  }

  input = json.encode(QuoteSheet { part: "Bolt", quotes: listed })
  drawn = run_tool("chart - --to {last}{flags}", input)
  shown = read_chart(drawn.stdout, input, 1, last)
  var expected = List<Text>()
  if shown.all("split").size > 0 { expected.push(dashed) }
  if first is some(need) { expected.push(gray.replace("#", "{need}")) }
  expect drawn.exit_code == 0 and shown.legend_for(["split", "unfilled"]) == expected
}

test "chart --split is drawn if any allowed split fills --from" with scenarios {
  with_tool(() => {
    expect run_command("chart - --from 115 --to 200", input: washer).exit_code == 1
    expect run_command("chart - --from 115 --to 200 --split -o out.svg", input: washer)
      == CommandResult {}
    expect read_chart(scenarios.read_file("out.svg"), washer, 115, 200).legend.has("Split order")
    expect run_command("chart - --from 116 --to 200 --split", input: washer) == CommandResult {
      exit_code: 1,
      stderr: "pricebreak: no split has the stock to fill a need of 116\n",
    }

    expect run_command("chart - --from 71 --to 200 --split --sellers 1", input: washer).exit_code
      == 1
  })
}

test "chart --split refuses a range above a million, and --sellers needs it" with scenarios {
  (flags, message) = each(
    ("--to 1000001 --split", "with --split, --to must be 1 to {costs.max_need}"),
    ("--to 9 --sellers 2", "--sellers needs --split"),
    ("--to 9 --split --sellers 0", "--sellers must be at least 1"),
  )

  expect run_tool("chart in.json {flags}") == bad_input("{message} (see --help)")
}

const northline = """
  \{"part": "Washer", "quotes": [
    \{"supplier": "Loose", "seller": "Northline", "shipping": 6, "free_shipping_from": 50,
     "stock": 300, "breaks": [\{"quantity": 1, "price": 0.1}]},
    \{"supplier": "Bags", "seller": "Northline", "shipping": 6, "pack": 100,
     "free_shipping_from": 50, "stock": 400, "breaks": [\{"quantity": 100, "price": 0.08}]}
  ]}
  """

test "every command refuses a seller whose quotes differ in free shipping" with scenarios {
  input = northline.replace(`"free_shipping_from": 50, "stock": 400`, `"stock": 400`)
  command =
    each("order - 10", "guide - --to 9", "split - 9", "chart - --to 9", "chart - --to 9 --split")
  message = "the quotes from Northline ship together, but their free_shipping_from differs"
  expect run_tool(command, input) == bad_input("-: {message}")
}

test "free shipping from a fraction of a cent is refused" with scenarios {
  input = """
    \{"part": "Relay", "quotes": [
      \{"supplier": "Ash", "shipping": 5, "free_shipping_from": 49.995,
       "breaks": [\{"quantity": 1, "price": 12.5}]}
    ]}
    """
  message = `"quotes[0].free_shipping_from": must have at most 2 digits after the point`
  expect run_tool("guide - --to 10", input) == bad_input("-: {message}")
}

// The microcontroller's quotes, where Mouser ships free from $50 and Arrow from $100.
fn with_free_shipping() -> Text {
  microcontroller
    .replace(`"shipping": 7.99,`, `"shipping": 7.99, "free_shipping_from": 50,`)
    .replace(`"shipping": 20,`, `"shipping": 20, "free_shipping_from": 100,`)
}

test "order shows the shipping that's really charged" with scenarios {
  large = """
    STM32G071 LQFP48: 25 needed
    Supplier         Order  Spare   Each  Shipping      Total
    Mouser cut tape     25      0  $2.87     $0.00     $71.75
    LCSC                25      0  $2.22    $24.00     $79.50
    Arrow              250    225  $2.31     $0.00    $577.50
    Mouser reel      2,400  2,375  $2.05     $0.00  $4,920.00

    """
  small = """
    STM32G071 LQFP48: 2 needed
    Supplier         Order  Spare   Each  Shipping      Total
    Mouser cut tape      2      0  $4.12     $7.99     $16.23
    LCSC                 2      0  $2.61    $24.00     $29.22
    Arrow              250    248  $2.31     $0.00    $577.50
    Mouser reel      2,400  2,398  $2.05     $0.00  $4,920.00

    """
  expect run_tool("order - 25", with_free_shipping()) == printed(large)
  expect run_tool("order - 2", with_free_shipping()) == printed(small)
}

test "an order ships free by its rounded parts, without counting the fee" with scenarios {
  input = """
    \{"part": "Relay", "currency": "€", "quotes": [
      \{"supplier": "Ash", "shipping": 5, "free_shipping_from": 50,
       "breaks": [\{"quantity": 1, "price": 12.4975}]},
      \{"supplier": "Birch", "shipping": 5, "free_shipping_from": 50,
       "breaks": [\{"quantity": 1, "price": 12.49875}]},
      \{"supplier": "Cedar", "shipping": 5, "free_shipping_from": 50,
       "breaks": [\{"quantity": 1, "price": 12.5}]},
      \{"supplier": "Dogwood", "shipping": 9, "free_shipping_from": 0,
       "breaks": [\{"quantity": 1, "price": 13}]},
      \{"supplier": "Elm", "shipping": 4, "breaks": [\{"quantity": 1, "price": 12}]}
    ]}
    """
  expected = """
    Relay: 4 needed
    Supplier  Order  Spare       Each  Shipping   Total
    Birch         4      0  €12.49875     €0.00  €50.00
    Cedar         4      0     €12.50     €0.00  €50.00
    Dogwood       4      0     €13.00     €0.00  €52.00
    Elm           4      0     €12.00     €4.00  €52.00
    Ash           4      0   €12.4975     €5.00  €54.99

    """
  expect run_tool("order - 4", input) == printed(expected)
}

test "guide begins a row where the fee is dropped" with scenarios {
  input = """
    \{"part": "Relay", "quotes": [
      \{"supplier": "Ash", "shipping": 5, "free_shipping_from": 50,
       "breaks": [\{"quantity": 1, "price": 12.5}]},
      \{"supplier": "Birch", "shipping": 6, "breaks": [\{"quantity": 1, "price": 12.2}]}
    ]}
    """
  expected = """
    Relay: 1–30 needed
    Need   Supplier  Order  Each    Total            Overbuying saves
    1–3    Ash       1–3    $12.50  $17.50–$42.50
    4–20   Ash       4–20   $12.50  $50.00–$250.00
    21–30  Birch     21–30  $12.20  $262.20–$372.00

    """
  expect run_tool("guide - --to 30", input) == printed(expected)
}

test "split ships all of a seller's lines free if one of them reaches the amount" with scenarios {
  expected = """
    STM32G071 LQFP48: 3,045 needed
    Supplier         Order   Each  Shipping      Total
    Mouser cut tape      5  $4.12     $0.00     $20.60
    Mouser reel      2,400  $2.05     $0.00  $4,920.00
    LCSC               640  $1.74    $24.00  $1,137.60
    In all: 3,045 ordered, 0 spare, $6,078.20.
    Splitting saves $3,761.80 against Mouser reel alone.

    """
  expect run_tool("split - 3045", with_free_shipping()) == printed(expected)
}

test "split doesn't add a seller's lines together to reach the amount" with scenarios {
  expected = """
    Washer: 650 needed
    Supplier  Order   Each  Shipping   Total
    Loose       250  $0.10     $6.00  $31.00
    Bags        400  $0.08     $0.00  $32.00
    In all: 650 ordered, 0 spare, $63.00.
    No single quote can fill this need.

    """
  expect run_tool("split - 650", northline) == printed(expected)
}

test "only a chart with a right-to-left sign has a mark of direction in its totals" with scenarios {
  (sign, mark) =
    each(("د.إ", "\u{200e}"), ("ש\u{05f4}ח", "\u{200e}"), ("€", ""), ("₪", ""), ("руб", ""))
  input = """
    \{"part": "Regulator", "currency": "{sign}", "quotes": [
      \{"supplier": "Bench Bits", "stock": 400, "shipping": 1.5,
       "breaks": [\{"quantity": 1, "price": 0.95}, \{"quantity": 10, "price": 0.62}]}
    ]}
    """
  with_tool(() => {
    expect run_command("chart - --to 100 -o chart.svg", input) == CommandResult {}
    shown = read_chart(scenarios.read_file("chart.svg"), input, 1, 100)
    expect shown.texts("cell").has("{sign}2.45{mark}–{sign}7.20")
    expect run_command("guide - --to 100", input).stdout.contains(" {sign}2.45–{sign}7.20\n")
  })
}
