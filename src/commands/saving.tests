// Which files `chart -o` replaces. test/run.sh tries real links, pipes and devices.
import server/scenarios { CommandResult, run_command }
import ../main { with_tool }
import ../samples { regulator }

test "chart prints or saves the same picture, but never over the quotes" with scenarios {
  with_tool(() => {
    drawn = run_command("chart in.json --to 1000")
    expect drawn.exit_code == 0 and drawn.stdout.starts_with("<svg ")
    expect run_command("chart in.json --to 1000 -o out.svg") == CommandResult {}
    expect scenarios.read_file("out.svg") == drawn.stdout

    expect run_command("chart in.json --to 1000 -o ./in.json") == CommandResult {
      exit_code: 2,
      stderr: "pricebreak: won't replace ./in.json, which isn't empty or a chart\n",
    }

    expect scenarios.read_file("in.json") == regulator
    expect run_command("chart in.json --to 1000 -o missing/out.svg").exit_code == 3
    expect run_command("chart in.json --from 2 --to 1").exit_code == 2
  })
}

test "quotes that come on standard input aren't lost to the chart" with scenarios {
  with_tool(() => {
    expect run_command("chart - --to 1000 -o in.json", input: regulator).exit_code == 2
    expect scenarios.read_file("in.json") == regulator
  })
}

test "a draft with a typo isn't lost to a chart of other quotes" with scenarios {
  bolt = """
    \{"part": "Bolt", "quotes": [
      \{"supplier": "Near", "stock": 500, "breaks": [\{"quantity": 1, "price": 1}]}]}
    """
  draft = """
    \{"part": "Nut", "quotes": [
      \{"supplier": "Far", "stok": 900, "breaks": [\{"quantity": 1, "price": 0.5}]}]}
    """
  with_tool(() => {
    scenarios.write_file("quotes.json", bolt)
    scenarios.write_file("draft.json", draft)
    saving = run_command("chart quotes.json --to 100 -o draft.json")
    expect scenarios.read_file("draft.json") == draft
    expect saving.exit_code == 2 and saving.stdout == "" and saving.stderr.contains("draft.json")

    reading = run_command("order draft.json 10")
    expect reading.exit_code == 2 and reading.stdout == "" and reading.stderr.contains("stok")
  })
}

// A filter in a pipe can change the quotes on their way in, so they needn't match what's on disk.
test "a chart replaces only a picture or an empty file, however its quotes came in" with scenarios {
  edited = regulator.replace("Northline", "Southline")
  (source, input) = each(("in.json", ""), ("-", Text(regulator)), ("-", edited))
  (contents, is_kept) = each(
    (Text(regulator), true),
    (edited, true),
    ("<svg></svg>", false),
    (`{"part": "Bolt"}`, true),
    ("", false),
  )

  with_tool(() => {
    scenarios.write_file("out", contents)
    image = run_command("chart {source} --to 10", input).stdout
    saving = run_command("chart {source} --to 10 -o out", input)
    expect scenarios.read_file("out") == if is_kept { contents } else { image }
    expect saving.exit_code == if is_kept { 2 } else { 0 }
  })
}

// Random bytes seldom begin as a picture does, or nearly so.
table Opening | text: Str {
  nothing     | ""
  picture     | "<svg"
  cut_short   | "<sv"
  capitals    | "<SVG"
  blank_line  | "\n<svg"
  order_mark  | "\u{feff}<svg"
  declaration | "<?xml version='1.0'?><svg"
  web_page    | "<html><svg"
}

test "saving a chart never destroys a file that isn't a picture" (
  opening: Opening,
  rest: List<u8>?,
  with_split: Bool,
) with scenarios {
  contents = concat([opening.text, rest else []])
  command = if with_split { "chart in.json --to 10 --split" } else { "chart in.json --to 10" }
  with_tool(() => {
    scenarios.write_file("mine.svg", contents)
    saving = run_command("{command} -o mine.svg")
    if contents.is_empty() or contents.starts_with("<svg") {
      expect saving == CommandResult {}
      expect scenarios.read_file("mine.svg") == run_command(command).stdout
    } else {
      expect scenarios.read_file_bytes("mine.svg") == contents
      expect saving.exit_code == 2 and saving.stdout == "" and saving.stderr.contains("mine.svg")
    }
  })
}
