// What `guide` prints.
import server/scenarios
import ../main { printed, run_tool }
import ../samples { diode }

test "guide lists the order for each need, and where the stock ends" with scenarios {
  expected = """
    3.3 V regulator, SOT-223: 7,600–70,000 needed
    Need           Supplier      Order                            Each     Total                Overbuying saves
    7,600–7,700    Harbor Parts  7,600–7,700 in packs of 50       $0.135   $1,050.00–$1,063.50
    7,701–12,500   Reel Direct   10,000–12,500 in packs of 2,500  $0.1025  $1,070.00–$1,326.25
    12,501–22,500  Reel Direct   25,000                           $0.0614  $1,580.00            up to $771.25
    22,501–60,000  Reel Direct   25,000–60,000 in packs of 2,500  $0.0614  $1,580.00–$3,729.00
    No supplier has the stock for 60,001 or more.

    """
  expect run_tool("guide in.json --from 7600 --to 70000") == printed(expected)
}

test "guide begins a row where the fee is dropped" with scenarios {
  input = """
    \{"part": "Relay", "quotes": [
      \{"supplier": "Ash", "shipping": 5, "free_shipping_from": 50,
       "breaks": [\{"quantity": 1, "price": 12.5}]},
      \{"supplier": "Birch", "shipping": 6, "breaks": [\{"quantity": 1, "price": 12.2}]}
    ]}
    """
  expected = """
    Relay: 1–30 needed
    Need   Supplier  Order  Each    Total            Overbuying saves
    1–3    Ash       1–3    $12.50  $17.50–$42.50
    4–20   Ash       4–20   $12.50  $50.00–$250.00
    21–30  Birch     21–30  $12.20  $262.20–$372.00

    """
  expect run_tool("guide - --to 30", input) == printed(expected)
}

test "guide goes back to cut tape just past a whole reel" with scenarios {
  expected = """
    Diode: 40–2,500 needed
    Need         Supplier  Order        Each   Total          Overbuying saves
    40–60        Tape      40–60        $0.10  $4.00–$6.00
    61–99        Tape      100          $0.06  $6.00          up to $3.90
    100–666      Tape      100–666      $0.06  $6.00–$39.96
    667–1,000    Reel      1,000        $0.04  $40.00
    1,001–1,333  Tape      1,001–1,333  $0.06  $60.06–$79.98
    1,334–2,000  Reel      2,000        $0.04  $80.00
    No supplier has the stock for 2,001 or more.

    """
  expect run_tool("guide - --from 40 --to 2500", diode) == printed(expected)
}

test "guide leaves a tie with the leader, though the other is listed first" with scenarios {
  input = """
    \{"part": "Bolt", "quotes": [
      \{"supplier": "Far", "shipping": 10, "breaks": [\{"quantity": 1, "price": 0.5}]},
      \{"supplier": "Near", "breaks": [\{"quantity": 1, "price": 1}]}
    ]}
    """
  expected = """
    Bolt: 1–30 needed
    Need   Supplier  Order  Each   Total          Overbuying saves
    1–20   Near      1–20   $1.00  $1.00–$20.00
    21–30  Far       21–30  $0.50  $20.50–$25.00

    """
  expect run_tool("guide - --to 30", input) == printed(expected)
}

test "guide buys extra to ship free, and again where a discount brings back the fee"
    with scenarios {
  input = """
    \{"part": "Clip", "quotes": [
      \{"supplier": "Acme", "shipping": 20, "free_shipping_from": 30,
       "breaks": [\{"quantity": 1, "price": 0.5}, \{"quantity": 10, "price": 0.4},
                  \{"quantity": 100, "price": 0.25}]}
    ]}
    """
  expected = """
    Clip: 1–130 needed
    Need     Supplier  Order    Each   Total          Overbuying saves
    1–8      Acme      1–8      $0.50  $20.50–$24.00
    9        Acme      10       $0.40  $24.00         up to $0.50
    10–25    Acme      10–25    $0.40  $24.00–$30.00
    26–74    Acme      75       $0.40  $30.00         up to $19.60
    75       Acme      75       $0.40  $30.00
    76–119   Acme      120      $0.25  $30.00         up to $19.75
    120–130  Acme      120–130  $0.25  $30.00–$32.50

    """
  expect run_tool("guide - --to 130", input) == printed(expected)
}
