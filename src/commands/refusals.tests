// The exit codes and messages for a lack of stock, a bad command line, bad quotes and lost output.
import server/scenarios
import ../costs
import ../main { bad_input, out_of_stock, run_tool }
import ../samples { diode, draft_with_a_typo, northline, regulator, washer }

test "a need that nobody can fill exits with 1" with scenarios {
  expect run_tool("order in.json 60000").exit_code == 0
  expect run_tool("order in.json 60001")
    == out_of_stock("no supplier has the stock to fill a need of 60,001")
  expect run_tool("guide in.json --from 60001 --to 70000").exit_code == 1
}

test "a need that no allowed split covers exits with 1" with scenarios {
  expect run_tool("split - 115", washer).exit_code == 0
  expect run_tool("split - 116", washer)
    == out_of_stock("no split has the stock to fill a need of 116")

  expect run_tool("split - 70 --sellers 1", washer).exit_code == 0
  expect run_tool("split - 71 --sellers 1", washer)
    == out_of_stock("no split among at most 1 seller has the stock to fill a need of 71")
}

test "stock isn't pooled for a single order, or past the limit on sellers" with scenarios {
  expect run_tool("order - 2001", diode)
    == out_of_stock("no supplier has the stock to fill a need of 2,001")
  expect run_tool("chart - --from 2001 --to 3000 --split --sellers 1", diode)
    == out_of_stock("no split among at most 1 seller has the stock to fill a need of 2,001")
}

test "a need has to be a whole number from 1 to a billion" with scenarios {
  expect run_tool("order in.json {each("0", "1000000001", "1.5")}").exit_code == 2
}

test "a range can't run backwards" with scenarios {
  expect run_tool("{each("guide", "chart")} in.json --from 2 --to 1")
    == bad_input("--from is above --to (see --help)")
}

test "split refuses a need above a million, and no sellers" with scenarios {
  for arguments in ["0", "1000001", "5 --sellers 0", "5 --sellers=-1"] {
    expect run_tool("split in.json {arguments}").exit_code == 2
  }
}

test "chart --split refuses a range above a million, and --sellers needs it" with scenarios {
  (flags, message) = each(
    ("--to 1000001 --split", "with --split, --to must be 1 to {costs.max_need}"),
    ("--to 9 --sellers 2", "--sellers needs --split"),
    ("--to 9 --split --sellers 0", "--sellers must be at least 1"),
  )

  expect run_tool("chart in.json {flags}") == bad_input("{message} (see --help)")
}

test "a missing file, or a mistake in the quotes, exits with 2 and is named" with scenarios {
  expect run_tool("order x 1") == bad_input(`"x": no such file or folder`)
  expect run_tool("order - 1", regulator.replace("2500,", "0,"))
    == bad_input(`-: "quotes[3].pack": must be 1 to 1000000000`)

  typo = run_tool("order - 10", draft_with_a_typo)
  expect typo.exit_code == 2 and typo.stdout == "" and typo.stderr.contains("stok")
}

test "two suppliers that differ only in spacing are refused" with scenarios {
  input = """
    \{"part": "Relay", "quotes": [
      \{"supplier": "Harbor Parts", "breaks": [\{"quantity": 1, "price": 1}]},
      \{"supplier": "Harbor \u{a0}Parts", "breaks": [\{"quantity": 1, "price": 0.9}]}
    ]}
    """
  expect run_tool("order - 10", input) == bad_input("-: \"quotes\": can't name a supplier twice")
}

test "every command refuses a seller whose quotes differ in shipping" with scenarios {
  tape_and_reel = """
    \{"part": "Washer", "quotes": [
      \{"supplier": "Tape", "seller": "Northline", "shipping": 7.99,
       "breaks": [\{"quantity": 1, "price": 0.1}]},
      \{"supplier": "Reel", "seller": "Northline", "shipping": 5, "pack": 1000,
       "breaks": [\{"quantity": 1000, "price": 0.05}]}
    ]}
    """
  input =
    each(regulator.replace(`"pack": 2500,`, `"pack": 2500, "seller": "Northline",`), tape_and_reel)
  command = each("order - 1", "guide - --to 9", "split - 1200", "chart - --to 9")
  expect run_tool(command, input)
    == bad_input("-: the quotes from Northline ship together, but their shipping differs")
}

test "every command refuses a seller whose quotes differ in free shipping" with scenarios {
  input = northline.replace(`"free_shipping_from": 50, "stock": 400`, `"stock": 400`)
  command =
    each("order - 10", "guide - --to 9", "split - 9", "chart - --to 9", "chart - --to 9 --split")
  message = "the quotes from Northline ship together, but their free_shipping_from differs"
  expect run_tool(command, input) == bad_input("-: {message}")
}

test "free shipping from a fraction of a cent is refused" with scenarios {
  input = """
    \{"part": "Relay", "quotes": [
      \{"supplier": "Ash", "shipping": 5, "free_shipping_from": 49.995,
       "breaks": [\{"quantity": 1, "price": 12.5}]}
    ]}
    """
  message = `"quotes[0].free_shipping_from": must have at most 2 digits after the point`
  expect run_tool("guide - --to 10", input) == bad_input("-: {message}")
}

test "a chart that can't be saved exits with 3" with scenarios {
  expect run_tool("chart in.json --to 1000 -o missing/out.svg").exit_code == 3

  lost = run_tool("chart - --to 100 -o missing/chart.svg", diode)
  expect lost.exit_code == 3 and lost.stdout == "" and lost.stderr.contains("missing")
}
