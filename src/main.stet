// variance ACCOUNTS AMOUNTS RATES --currency CODE [--out FILE]
import cli
import io
import system
import unicode
import ./accounts { Chart }
import ./amounts_file
import ./bridge { Bridge }
import ./drivers { DriverLimit }
import ./export
import ./folding { RowLimit }
import ./input { Problem }
import ./ledger { Ledger }
import ./page { Caption }
import ./rates_file
import ./sheet { Sheet }
import ./statements { Statement }
import ./threshold { Threshold }
import ./variance { Unit }

// Draws an income statement against its budget, as one SVG page.
data Options {
  accounts: cli.File,  // CSV of account,name,parent,kind
  amounts: cli.File,  // CSV of division,account,currency,budget,actual
  rates: cli.File,  // CSV of currency,planned,actual
  currency: Currency,  // the currency to report in, such as USD
  title: Text = "Actual against budget",  // the page's heading
  rows: RowLimit = 60,  // the most rows that the page may have
  unit: Unit?,  // what to round figures to, if not by their size
  bridge: DriverLimit?,  // draw a bridge from budget to actual that names N drivers
  threshold: Threshold?,  // name no driver whose printed figure is smaller than this
  csv: Bool,  // give the bridge as CSV, in place of the page
  out: cli.File?,  // save the page here, and don't print it
} where threshold is none or bridge is not none, "--threshold needs --bridge"

type Currency = Text where not unicode.trim(it).is_empty(), "can't be blank"

Options is cli.Cli {
  accounts as "ACCOUNTS",
  amounts as "AMOUNTS",
  rates as "RATES",
  currency as "-c --currency CODE",
  unit as "--unit",
  threshold as "--threshold AMOUNT",
  out as "-o --out FILE"
}

data InvalidFile { message: Text }

fn parse_file<T: Owned>(file: cli.File, parse: fn(Str) -> T fails Problem) -> T {
  text = io.read_text(file.path())
  parse(text) catch problem {
    place = if problem.line is some(line) { ", line {line}" } else { "" }
    fail InvalidFile { message: "{file}{place}: {problem.message}" }
  }
}

fn fitted_statements(chart: Chart, books: Ledger, rows: RowLimit) -> List<Statement> {
  proved require books.uses_only_leaves(chart) and not books.divisions.is_empty()
  claim statements.has_whole_ledger(result, books)
  claim result[0].bottom_line.heading.kind == chart.accounts[0].kind

  folding.fit(statements.build(chart, books), rows)
}

fn sheet_and_bridge(
  chart: Chart,
  books: Ledger,
  rows: RowLimit,
  options: Options,
) -> (Sheet, Bridge?) {
  proved require books.uses_only_leaves(chart) and not books.divisions.is_empty()

  // The bridge's ends are the company's bottom line, as the statements print it.
  claim if result.1 is some(drawn) {
    drawn.unit == result.0.unit
      and result.0.sections[0].rows.last() is some(row)
      and row.rounded == drawn.rounded
  }

  sheet = Sheet.of(fitted_statements(chart, books, rows), options.unit)

  // The company's bottom line has the whole ledger, as the bridge's ends do.
  prove sheet.sections[0].rows.last() is some(row)
    and bridge.shows_whole_ledger(row.rounded, books, chart.accounts[0].kind, sheet.unit)

  above = options.bridge.map(limit => Bridge.of(chart, books, limit, sheet.unit, options.threshold))
  (sheet, above)
}

fn statement_rows(options: Options) -> RowLimit {
  limit = options.bridge else return options.rows
  bridge.rows_left(options.rows, limit) else fail cli.invalid(
    "variance",
    "--rows must be at least 8 more than --bridge, to leave 3 for the statements",
  )
}

// The statements have the same room, rows and figures with a threshold as without one.
pub proof fn threshold_changes_no_statement(
  chart: Chart,
  books: Ledger,
  rows: RowLimit,
  options: Options,
) {
  require books.uses_only_leaves(chart) and not books.divisions.is_empty()

  spec without = Options { ..options, threshold: none }
  claim if statement_rows(options) returns room {
    statement_rows(without) returns same and same == room
  }

  claim if sheet_and_bridge(chart, books, rows, without) returns before
      and sheet_and_bridge(chart, books, rows, options) returns after {
    before.0 == after.0
  }
}

fn read_books(options: Options) -> (Chart, Ledger) {
  claim if succeeds {
    result.1.uses_only_leaves(result.0) and not result.1.divisions.is_empty()
  }

  chart = parse_file(options.accounts, text => accounts.parse(text))
  rates = parse_file(options.rates, text => rates_file.parse(text, unicode.trim(options.currency)))
  books = parse_file(options.amounts, text => amounts_file.parse(text, chart, rates))
  (chart, books)
}

fn draw(options: Options) -> Text {
  rows = statement_rows(options)
  (chart, books) = read_books(options)
  (sheet, above) = sheet_and_bridge(chart, books, rows, options)
  currency = unicode.trim(options.currency)
  caption = Caption { title: options.title, currency, rates: books.rates_used }
  page.draw(sheet, caption, above)
}

fn bridge_csv(options: Options) -> Text {
  limit = options.bridge else fail cli.invalid("variance", "--csv needs --bridge")
  (chart, books) = read_books(options)
  export.to_csv(Bridge.of(chart, books, limit, options.unit else :exact, options.threshold))
}

fn run(options: Options) {
  if options.out is some(out) {
    for file in [options.accounts, options.amounts, options.rates] {
      if io.is_same_file(file.path(), out.path()) {
        fail cli.invalid("variance", "--out is one of the inputs")
      }
    }
  }

  output = if options.csv { bridge_csv(options) } else { draw(options) }
  io.save_or_print(options.out?.path(), add => add(output))
}

fn main() -> u8 {
  options = cli.read<Options>("variance") catch e { return cli.report(e) }
  run(options) catch e {
    return match e {
      InvalidFile(invalid) => io.report(1, "variance: {system.unquoted_line(invalid.message)}")
      io.Error(reason) => io.report(2, "variance: {reason}")
      cli.Error(reason) => cli.report(reason)
    }
  }

  0
}
