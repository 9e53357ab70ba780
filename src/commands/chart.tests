// What `chart` draws for its options. The tests beside src/chart.stet look at the drawing itself.
import json
import server/scenarios { CommandResult, run_command }
import ../chart
import ../curve { Needs }
import ../main { out_of_stock, printed, run_tool, with_tool }
import ../model
import ../picture { Picture }
import ../plan { Plan }
import ../quotes { Quantity, Quote, QuoteSheet }
import ../samples { microcontroller, regulator, washer }
import ../split_model { Basket, Bazaar }

// Reads the chart that was drawn of these quotes.
fn read_chart(image: Str?, input: Str, first: Quantity, last: Quantity) -> Picture {
  picture.read_svg(image else panic("there's a chart"), quotes.parse(input), Needs { first, last })
}

test "chart draws the range that was asked for, even past the end of the stock" with scenarios {
  sheet = quotes.parse(regulator)
  expected = chart.draw(sheet, Plan(sheet.quotes, Needs { first: 7_600, last: 70_000 }))
  with_tool(() => {
    expect run_command("chart in.json --from 7600 --to 70000") == printed(expected)
    expect run_command("chart in.json --from 60001 --to 70000 -o out.svg").exit_code == 1
    expect scenarios.read_file("out.svg") is none
  })
}

test "chart --split is drawn if any allowed split fills --from" with scenarios {
  with_tool(() => {
    expect run_command("chart - --from 115 --to 200", input: washer).exit_code == 1
    expect run_command("chart - --from 115 --to 200 --split -o out.svg", input: washer)
      == CommandResult {}
    expect read_chart(scenarios.read_file("out.svg"), washer, 115, 200).legend.has("Split order")
    expect run_command("chart - --from 116 --to 200 --split", input: washer)
      == out_of_stock("no split has the stock to fill a need of 116")
    expect run_command("chart - --from 71 --to 200 --split --sellers 1", input: washer).exit_code
      == 1
  })
}

test "the legend says what can't fill the gray range, and names a limit on sellers" with scenarios {
  (flags, entries) = each(
    ("", "No single quote fills 7,201 or more"),
    (" --split", "Split order|Out of stock from 13,041"),
    (
      " --split --sellers 1",
      "Split order, at most 1 seller|No split among at most 1 seller fills 9,401 or more",
    ),
    (
      " --split --sellers 2",
      "Split order, at most 2 sellers|No split among at most 2 sellers fills 12,401 or more",
    ),
    (
      " --split --sellers 1000",
      "Split order, at most 1,000 sellers|No split among at most 1,000 sellers fills 13,041 or more",
    ),
  )

  with_tool(() => {
    scenarios.write_file("chart.svg", "<svg xmlns='http://www.w3.org/2000/svg'></svg>\n")
    expect run_command("chart - --to 20000{flags} -o chart.svg", input: microcontroller)
      == CommandResult {}
    shown = read_chart(scenarios.read_file("chart.svg"), microcontroller, 1, 20_000)
    expect shown.legend_for(["split", "unfilled"]).join("|") == entries
  })
}

type FewSellers = Int where 1 <= it <= 5
type Buying = single | split | split_among(FewSellers)

// Whether a buyer can get this many parts, by trying every order or every split.
fn Buying.fills(self, listed: [Quote], baskets: [Basket], need: Int) -> Bool {
  match self {
    :single => model.lowest_cents(listed, need) is not none
    :split => baskets.any(basket => basket.parts >= need)
    :split_among(most) => baskets.any(basket => basket.parts >= need and basket.sellers <= most)
  }
}

test "whatever the legend says can't be bought, can't" (bazaar: Bazaar, buying: Buying)
    with scenarios {
  listed = bazaar.quotes()
  baskets = split_model.baskets(listed)
  last = split_model.max_need
  first =
    List.filled_by(last, i => i + 1).first_where(need => not buying.fills(listed, baskets, need))
  if first == 1 { return }

  (flags, dashed, gray) = match buying {
    :single => ("", "", "No single quote fills # or more")
    :split => (" --split", "Split order", "Out of stock from #")
    :split_among(most) => {
      limit = if most == 1 { "at most 1 seller" } else { "at most {most} sellers" }
      (
        " --split --sellers {most}",
        "Split order, {limit}",
        "No split among {limit} fills # or more",
      )
    }
  }

  input = json.encode(QuoteSheet { part: "Bolt", quotes: listed })
  drawn = run_tool("chart - --to {last}{flags}", input)
  shown = read_chart(drawn.stdout, input, 1, last)
  var expected = List<Text>()
  if shown.all("split").size > 0 { expected.push(dashed) }
  if first is some(need) { expected.push(gray.replace("#", "{need}")) }
  expect drawn.exit_code == 0 and shown.legend_for(["split", "unfilled"]) == expected
}

test "only a chart with a right-to-left sign has a mark of direction in its totals" with scenarios {
  (sign, mark) =
    each(("د.إ", "\u{200e}"), ("ש\u{05f4}ח", "\u{200e}"), ("€", ""), ("₪", ""), ("руб", ""))
  input = """
    \{"part": "Regulator", "currency": "{sign}", "quotes": [
      \{"supplier": "Bench Bits", "stock": 400, "shipping": 1.5,
       "breaks": [\{"quantity": 1, "price": 0.95}, \{"quantity": 10, "price": 0.62}]}
    ]}
    """
  with_tool(() => {
    expect run_command("chart - --to 100 -o chart.svg", input) == CommandResult {}
    shown = read_chart(scenarios.read_file("chart.svg"), input, 1, 100)
    expect shown.texts("cell").has("{sign}2.45{mark}–{sign}7.20")
    expect run_command("guide - --to 100", input).stdout.contains(" {sign}2.45–{sign}7.20\n")
  })
}
