// The command line: reads the quotes, and prints or saves the answer.
import cli
import io
import system
import ./chart
import ./costs { Need }
import ./curve { Needs }
import ./orders
import ./overwrite
import ./plan { Plan }
import ./quotes { Quantity, QuoteSheet }
import ./reports
import ./split
import ./split_line { SplitLine }
import ./totals { SellerLimit }
import ./wording

// Nothing is saved without first looking at what it would replace.
claim before io.save_or_print(out, _) {
  if out is some(path) { last overwrite.may_save_to(path) returned true }
}

claim never uses files except [files.read, io.save_or_print]

// Finds the cheapest way to buy a part, from a JSON file of suppliers' quotes.
type Command =
  | chart(quotes: cli.FileOrDash, ChartOptions)  // draw the cost curves as SVG
  | guide(quotes: cli.FileOrDash, GuideOptions)  // list the cheapest order for each quantity
  | order(quotes: cli.FileOrDash, need: Quantity)  // compare the suppliers for one quantity
  | split(quotes: cli.FileOrDash, need: Need, SplitOptions)  // share one quantity among suppliers

data ChartOptions {
  from: Quantity = 1,     // the smallest quantity needed
  to: Quantity,           // the largest quantity needed
  out: cli.File?,         // save the chart here, and don't print it
  split: Bool,            // add a dashed line for the cheapest split order
  sellers: SellerLimit?,  // with --split, use at most this many sellers
}
  where from <= to, "--from is above --to",
    split or sellers is none, "--sellers needs --split",
    not split or to <= costs.max_need, "with --split, --to must be 1 to 1000000"

data GuideOptions {
  from: Quantity = 1,  // the smallest quantity needed
  to: Quantity,        // the largest quantity needed
} where from <= to, "--from is above --to"

data SplitOptions {
  sellers: SellerLimit?,  // use at most this many sellers
}

Command is cli.Cli
ChartOptions is cli.Cli { out as "-o --out" }
GuideOptions is cli.Cli
SplitOptions is cli.Cli

// The ways that a run can fail. Each one holds the message for the user.
type Failure = out_of_stock(Text) | bad_input(Text) | write_failed(Text)

fn read_quotes(file: cli.FileOrDash) -> QuoteSheet {
  source = io.reader_or_stdin(file.path()).read_all() catch e { fail Failure.bad_input("{e}") }
  quotes.parse(source) catch e { fail Failure.bad_input("{file.text()}: {e}") }
}

// Fails unless some supplier can fill the smallest need that was asked about.
fn check_stock(sheet: QuoteSheet, need: Quantity) {
  claim if succeeds { orders.cheapest_supplier(sheet.quotes, need) is not none }

  if orders.cheapest_supplier(sheet.quotes, need) is none {
    fail Failure.out_of_stock("no supplier has the stock to fill a need of {need.with_commas()}")
  }
}

fn no_split(limit: SellerLimit?, need: Quantity) -> Failure {
  among = if limit is some(most) { " among {wording.seller_limit(most)}" } else { "" }
  :out_of_stock("no split{among} has the stock to fill a need of {need.with_commas()}")
}

fn draw_chart(sheet: QuoteSheet, options: ChartOptions) -> Text {
  plan = Plan(sheet.quotes, Needs { first: options.from, last: options.to })
  if not options.split {
    check_stock(sheet, options.from)
    return chart.draw(sheet, plan)
  }

  line = SplitLine(sheet.quotes, plan, options.sellers)
  if not line.fills(options.from) { fail no_split(options.sellers, options.from) }
  chart.draw_with_splits(sheet, plan, line)
}

fn list_guide(sheet: QuoteSheet, options: GuideOptions) -> Text {
  check_stock(sheet, options.from)
  reports.buying_guide(sheet, Plan(sheet.quotes, Needs { first: options.from, last: options.to }))
}

fn compare_suppliers(sheet: QuoteSheet, need: Quantity) -> Text {
  check_stock(sheet, need)
  reports.comparison(sheet, need)
}

fn split_order(sheet: QuoteSheet, need: Need, options: SplitOptions) -> Text {
  best =
    split.suggest(sheet.quotes, options.sellers, need) else fail no_split(options.sellers, need)
  reports.split_order(sheet, best, need)
}

fn write(out: Path?, text: Str) {
  {
    if out is some(path) and not overwrite.may_save_to(path) {
      fail Failure.bad_input("won't replace {path}, which isn't empty or a chart")
    }

    io.save_or_print(out, add => add(text))
  } catch io.Error(e) {
    fail Failure.write_failed("{e}")
  }
}

fn run(command: Command) {
  match command {
    :chart(file, options) => write(options.out?.path(), draw_chart(read_quotes(file), options))
    :guide(file, options) => write(none, list_guide(read_quotes(file), options))
    :order(file, need) => write(none, compare_suppliers(read_quotes(file), need))
    :split(file, need, options) => write(none, split_order(read_quotes(file), need, options))
  }
}

fn report_error(exit_code: u8, message: Str) -> u8 {
  io.report(exit_code, "pricebreak: {system.unquoted_line(message)}")
}

fn main() -> u8 {
  command = cli.read<Command>("pricebreak") catch e { return cli.report(e) }
  run(command) catch failure {
    return match failure {
      :out_of_stock(message) => report_error(1, message)
      :bad_input(message) => report_error(2, message)
      :write_failed(message) => report_error(3, message)
    }
  }

  0
}
