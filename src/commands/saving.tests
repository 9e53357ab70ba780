// Which files `chart -o` replaces. test/run.sh tries real links, pipes and devices.
import server/scenarios { CommandResult, run_command }
import ../main { bad_input, with_tool }
import ../samples { draft_with_a_typo, regulator }

test "chart saves the same picture that it prints" with scenarios {
  with_tool(() => {
    drawn = run_command("chart in.json --to 1000")
    expect drawn.exit_code == 0 and drawn.stdout.starts_with("<svg ")
    expect run_command("chart in.json --to 1000 -o out.svg") == CommandResult {}
    expect scenarios.read_file("out.svg") == drawn.stdout
  })
}

test "a chart replaces only a picture or an empty file, however its quotes came in" with scenarios {
  edited = regulator.replace("Northline", "Southline")
  (source, input) = each(("in.json", ""), ("-", Text(regulator)), ("-", edited))
  (out, contents, is_kept) = each(
    ("in.json", Text(regulator), true),
    ("./in.json", regulator, true),
    ("out", regulator, true),
    ("out", edited, true),
    ("out", `{"part": "Bolt"}`, true),
    ("draft.json", draft_with_a_typo, true),
    ("out", "<svg></svg>", false),
    ("out", "", false),
  )

  with_tool(() => {
    scenarios.write_file(out, contents)
    image = run_command("chart {source} --to 10", input).stdout
    saving = run_command("chart {source} --to 10 -o {out}", input)
    if is_kept {
      expect saving == bad_input("won't replace {out}, which isn't empty or a chart")
      expect scenarios.read_file(out) == contents
    } else {
      expect saving == CommandResult {} and scenarios.read_file(out) == image
    }
  })
}

// Random bytes seldom begin as a picture does, or nearly so.
table Opening | text: Str {
  nothing     | ""
  picture     | "<svg"
  cut_short   | "<sv"
  capitals    | "<SVG"
  blank_line  | "\n<svg"
  order_mark  | "\u{feff}<svg"
  declaration | "<?xml version='1.0'?><svg"
  web_page    | "<html><svg"
}

test "saving a chart never destroys a file that isn't a picture" (
  opening: Opening,
  rest: List<u8>?,
  with_split: Bool,
) with scenarios {
  contents = concat([opening.text, rest else []])
  command = if with_split { "chart in.json --to 10 --split" } else { "chart in.json --to 10" }
  with_tool(() => {
    scenarios.write_file("mine.svg", contents)
    saving = run_command("{command} -o mine.svg")
    if contents.is_empty() or contents.starts_with("<svg") {
      expect saving == CommandResult {}
      expect scenarios.read_file("mine.svg") == run_command(command).stdout
    } else {
      expect scenarios.read_file_bytes("mine.svg") == contents
      expect saving.exit_code == 2 and saving.stdout == "" and saving.stderr.contains("mine.svg")
    }
  })
}
