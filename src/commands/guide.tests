// What `guide` prints.
import server/scenarios
import ../main { printed, run_tool }

test "guide lists the order for each need, and where the stock ends" with scenarios {
  expected = """
    3.3 V regulator, SOT-223: 7,600–70,000 needed
    Need           Supplier      Order                            Each     Total                Overbuying saves
    7,600–7,700    Harbor Parts  7,600–7,700 in packs of 50       $0.135   $1,050.00–$1,063.50
    7,701–12,500   Reel Direct   10,000–12,500 in packs of 2,500  $0.1025  $1,070.00–$1,326.25
    12,501–22,500  Reel Direct   25,000                           $0.0614  $1,580.00            up to $771.25
    22,501–60,000  Reel Direct   25,000–60,000 in packs of 2,500  $0.0614  $1,580.00–$3,729.00
    No supplier has the stock for 60,001 or more.

    """
  expect run_tool("guide in.json --from 7600 --to 70000") == printed(expected)
}

test "guide begins a row where the fee is dropped" with scenarios {
  input = """
    \{"part": "Relay", "quotes": [
      \{"supplier": "Ash", "shipping": 5, "free_shipping_from": 50,
       "breaks": [\{"quantity": 1, "price": 12.5}]},
      \{"supplier": "Birch", "shipping": 6, "breaks": [\{"quantity": 1, "price": 12.2}]}
    ]}
    """
  expected = """
    Relay: 1–30 needed
    Need   Supplier  Order  Each    Total            Overbuying saves
    1–3    Ash       1–3    $12.50  $17.50–$42.50
    4–20   Ash       4–20   $12.50  $50.00–$250.00
    21–30  Birch     21–30  $12.20  $262.20–$372.00

    """
  expect run_tool("guide - --to 30", input) == printed(expected)
}
