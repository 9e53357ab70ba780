// These tests run the real main on a simulated machine.
import server/scenarios { CommandResult, run_command }

const example: Str = embed "../examples/regulator.json"

fn with_tool(scene: fn()) {
  scenarios.run(main, autostart: false, files: [("in.json", example)], scene)
}

test "order lists the suppliers from the cheapest" with scenarios {
  expected = """
    3.3 V regulator, SOT-223: 820 needed
    Supplier      Order  Spare     Each  Shipping    Total
    Harbor Parts  1,000    180   $0.135    $24.00  $159.00
    Northline     1,000    180  $0.1985     $7.99  $206.49
    Reel Direct   2,500  1,680  $0.1025    $45.00  $301.25
    Bench Bits doesn't have enough stock.

    """
  with_tool(() => {
    expect run_command("order in.json 820") == CommandResult { stdout: expected }
    expect run_command("order - 820", input: example) == CommandResult { stdout: expected }
  })
}

test "a need that nobody can fill exits with 1" with scenarios {
  with_tool(() => {
    expect run_command("order in.json 60000").exit_code == 0
    expect run_command("order in.json 60001") == CommandResult {
      exit_code: 1,
      stderr: "pricebreak: no supplier has the stock to fill a need of 60,001\n",
    }
  })
}

test "bad input exits with 2" with scenarios {
  with_tool(() => {
    expect run_command("order x 1")
      == CommandResult { exit_code: 2, stderr: "pricebreak: \"x\": no such file or folder\n" }
    expect run_command("order - 1", input: example.replace("2500,", "0,")) == CommandResult {
      exit_code: 2,
      stderr: "pricebreak: -: \"quotes[3].pack\": must be 1 to 1000000000\n",
    }

    expect run_command("order in.json {each("0", "1000000001", "1.5")}").exit_code == 2
  })
}

test "every command refuses a seller whose quotes differ in shipping" with scenarios {
  input = example.replace(`"pack": 2500,`, `"pack": 2500, "seller": "Northline",`)
  command = each("order - 1", "guide - --to 9", "chart - --to 9")
  with_tool(() => {
    expect run_command(command, input) == CommandResult {
      exit_code: 2,
      stderr: "pricebreak: -: the quotes from Northline ship together, but their shipping differs\n",
    }
  })
}

test "guide lists the order for each need, and where the stock ends" with scenarios {
  expected = """
    3.3 V regulator, SOT-223: 7,600–70,000 needed
    Need           Supplier      Order                            Each     Total                Overbuying saves
    7,600–7,700    Harbor Parts  7,600–7,700 in packs of 50       $0.135   $1,050.00–$1,063.50
    7,701–12,500   Reel Direct   10,000–12,500 in packs of 2,500  $0.1025  $1,070.00–$1,326.25
    12,501–22,500  Reel Direct   25,000                           $0.0614  $1,580.00            up to $771.25
    22,501–60,000  Reel Direct   25,000–60,000 in packs of 2,500  $0.0614  $1,580.00–$3,729.00
    No supplier has the stock for 60,001 or more.

    """
  with_tool(() => {
    expect run_command("guide in.json --from 7600 --to 70000") == CommandResult { stdout: expected }
    expect run_command("guide in.json --from 60001 --to 70000").exit_code == 1
    expect run_command("guide in.json --from 2 --to 1")
      == CommandResult { exit_code: 2, stderr: "pricebreak: --from is above --to (see --help)\n" }
  })
}

test "chart prints or saves the same picture, but never over the quotes" with scenarios {
  with_tool(() => {
    printed = run_command("chart in.json --to 1000")
    expect printed.exit_code == 0 and printed.stdout.starts_with("<svg ")
    expect run_command("chart in.json --to 1000 -o out.svg") == CommandResult {}
    expect scenarios.read_file("out.svg") == printed.stdout

    expect run_command("chart in.json --to 1000 -o ./in.json")
      == CommandResult { exit_code: 2, stderr: "pricebreak: --out is a file of quotes\n" }
    expect scenarios.read_file("in.json") == example
    expect run_command("chart in.json --to 1000 -o missing/out.svg").exit_code == 3
    expect run_command("chart in.json --from 2 --to 1").exit_code == 2
  })
}

test "quotes that come on standard input aren't lost to the chart" with scenarios {
  with_tool(() => {
    expect run_command("chart - --to 1000 -o in.json", input: example).exit_code == 2
    expect scenarios.read_file("in.json") == example
  })
}

// A filter in a pipe can change the quotes on their way in, so they needn't match what's on disk.
test "a chart replaces any file but one of quotes, however its own came in" with scenarios {
  edited = example.replace("Northline", "Southline")
  (source, input) = each(("in.json", ""), ("-", Text(example)), ("-", edited))
  (contents, is_quotes) = each(
    (Text(example), true),
    (edited, true),
    ("<svg></svg>", false),
    (`{"part": "Bolt"}`, false),
    ("", false),
  )

  with_tool(() => {
    scenarios.write_file("out", contents)
    image = run_command("chart {source} --to 10", input).stdout
    saving = run_command("chart {source} --to 10 -o out", input)
    expect scenarios.read_file("out") == if is_quotes { contents } else { image }
    expect saving.exit_code == if is_quotes { 2 } else { 0 }
  })
}

test "chart draws the range that was asked for, even past the end of the stock" with scenarios {
  sheet = quotes.parse(example)
  expected = chart.draw(sheet, Plan(sheet.quotes, Needs { first: 7_600, last: 70_000 }))
  with_tool(() => {
    expect run_command("chart in.json --from 7600 --to 70000") == CommandResult { stdout: expected }
    expect run_command("chart in.json --from 60001 --to 70000 -o out.svg").exit_code == 1
    expect scenarios.read_file("out.svg") is none
  })
}
