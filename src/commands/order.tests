// What `order` prints.
import server/scenarios
import ../main { printed, run_tool }
import ../samples { regulator, with_free_shipping }

test "order lists the suppliers from the cheapest" with scenarios {
  expected = """
    3.3 V regulator, SOT-223: 820 needed
    Supplier      Order  Spare     Each  Shipping    Total
    Harbor Parts  1,000    180   $0.135    $24.00  $159.00
    Northline     1,000    180  $0.1985     $7.99  $206.49
    Reel Direct   2,500  1,680  $0.1025    $45.00  $301.25
    Bench Bits doesn't have enough stock.

    """
  expect run_tool("order in.json 820") == printed(expected)
  expect run_tool("order - 820", regulator) == printed(expected)
}

test "order shows the shipping that's really charged" with scenarios {
  large = """
    STM32G071 LQFP48: 25 needed
    Supplier         Order  Spare   Each  Shipping      Total
    Mouser cut tape     25      0  $2.87     $0.00     $71.75
    LCSC                25      0  $2.22    $24.00     $79.50
    Arrow              250    225  $2.31     $0.00    $577.50
    Mouser reel      2,400  2,375  $2.05     $0.00  $4,920.00

    """
  small = """
    STM32G071 LQFP48: 2 needed
    Supplier         Order  Spare   Each  Shipping      Total
    Mouser cut tape      2      0  $4.12     $7.99     $16.23
    LCSC                 2      0  $2.61    $24.00     $29.22
    Arrow              250    248  $2.31     $0.00    $577.50
    Mouser reel      2,400  2,398  $2.05     $0.00  $4,920.00

    """
  expect run_tool("order - 25", with_free_shipping()) == printed(large)
  expect run_tool("order - 2", with_free_shipping()) == printed(small)
}

test "an order ships free by its rounded parts, without counting the fee" with scenarios {
  input = """
    \{"part": "Relay", "currency": "€", "quotes": [
      \{"supplier": "Ash", "shipping": 5, "free_shipping_from": 50,
       "breaks": [\{"quantity": 1, "price": 12.4975}]},
      \{"supplier": "Birch", "shipping": 5, "free_shipping_from": 50,
       "breaks": [\{"quantity": 1, "price": 12.49875}]},
      \{"supplier": "Cedar", "shipping": 5, "free_shipping_from": 50,
       "breaks": [\{"quantity": 1, "price": 12.5}]},
      \{"supplier": "Dogwood", "shipping": 9, "free_shipping_from": 0,
       "breaks": [\{"quantity": 1, "price": 13}]},
      \{"supplier": "Elm", "shipping": 4, "breaks": [\{"quantity": 1, "price": 12}]}
    ]}
    """
  expected = """
    Relay: 4 needed
    Supplier  Order  Spare       Each  Shipping   Total
    Birch         4      0  €12.49875     €0.00  €50.00
    Cedar         4      0     €12.50     €0.00  €50.00
    Dogwood       4      0     €13.00     €0.00  €52.00
    Elm           4      0     €12.00     €4.00  €52.00
    Ash           4      0   €12.4975     €5.00  €54.99

    """
  expect run_tool("order - 4", input) == printed(expected)
}

test "order rounds a minimum up to a whole pack, and half a cent up" with scenarios {
  input = """
    \{"part": "Fuse", "quotes": [
      \{"supplier": "Bench", "stock": 30, "breaks": [\{"quantity": 1, "price": 0.2}]},
      \{"supplier": "Boxes", "minimum": 110, "pack": 25, "shipping": 4.5,
       "breaks": [\{"quantity": 1, "price": 0.125}]},
      \{"supplier": "Loose", "shipping": 2,
       "breaks": [\{"quantity": 1, "price": 0.5}, \{"quantity": 50, "price": 0.3}]}
    ]}
    """
  expected = """
    Fuse: 40 needed
    Supplier  Order  Spare    Each  Shipping   Total
    Loose        50     10   $0.30     $2.00  $17.00
    Boxes       125     85  $0.125     $4.50  $20.13
    Bench doesn't have enough stock.

    """
  expect run_tool("order - 40", input) == printed(expected)
}
