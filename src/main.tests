// These tests run the real main on a simulated machine.
import server/scenarios { CommandResult, check_all_or_nothing, read_file, run_command, write_file }
import ./companies { Company, Count, Limit, Pick, Recipe }
import ./model
import ./reader { Page }
import ./samples

const profit_accounts = """
  account,name,parent,kind
  profit,Profit,,income
  sales,Sales,profit,income
  costs,Costs,profit,expense
  wages,Wages,costs,expense
  rent,Rent,costs,expense
  """

// The text of the three files that the command is run on.
data Files { accounts: Text, amounts: Text, rates: Text }

// `amounts` and `rates` are rows without their header. A test has only the rates that it gives.
fn Files.new(amounts: Str, rates: Str = "", accounts: Str = profit_accounts) -> Files {
  Files {
    accounts,
    amounts: samples.amounts_header + amounts,
    rates: "currency,planned,actual\n{rates}",
  }
}

fn Files.of(company: Company) -> Files {
  Files {
    accounts: company.accounts_csv(),
    amounts: company.amounts_csv(),
    rates: company.rates_csv(),
  }
}

fn with_files(files: Files, scene: fn()) {
  named = [
    ("accounts", files.accounts.bytes),
    ("amounts", files.amounts.bytes),
    ("rates", files.rates.bytes),
  ]

  scenarios.run(main, autostart: false, files: named, scene)
}

const command = "accounts amounts rates --currency USD"

fn run_with(options: Str = "") -> CommandResult { run_command("{command} {options}") }

fn printed_page(options: Str = "") -> Page { Page.of(run_with(options).stdout) }

fn saved_page(options: Str = "") -> Page {
  expect run_with("{options} -o page.svg") == CommandResult {}
  Page.of(read_file("page.svg") else panic("it was saved"))
}

fn printed_csv(lines: [Str]) -> CommandResult {
  CommandResult { stdout: "step,division,account,name,amount\n{lines.join("\n")}\n" }
}

// ## The command line

const two_entries = Files(
  "North,goods,USD,1000,1100\nSouth,rent,EUR,400,380\n",
  rates: "EUR,1.25,1.5\n",
  accounts: samples.accounts_csv,
)

test "the page is printed, or else saved" with scenarios {
  with_files(two_entries, () => {
    printed = run_with("--title March")
    expect printed.exit_code == 0 and printed.stdout.starts_with("<svg")
    expect [">March<", ">South<", ">−25<", ">+95<", ">+70<", ">+14.0%<"].all(
      part => printed.stdout.contains(part)
    )
    expect run_with("--title March -o page.svg") == CommandResult {}
    expect read_file("page.svg") == printed.stdout
  })
}

test "--rows and --unit change the page" with scenarios {
  with_files(two_entries, () => {
    expect run_with().stdout.count("<g>") == 11
    expect run_with("--rows 3").stdout.count("<g>") == 3
    expect run_with("--unit exact").stdout.contains(">1,100.00<")
  })
}

test "spaces around the reporting currency are ignored" with scenarios {
  with_files(two_entries, () => {
    expect run_command("accounts amounts rates -c ' USD '") == run_with()
  })
}

// page.tests checks these pages against the model, without going through the command.
test "the command prints the page that its files and options ask for" (
  recipe: Recipe,
  limit: Limit,
  unit: Unit?,
) with scenarios {
  company = Company.of(recipe)
  sheet = Sheet.of(folding.fit(company.statements(), limit.rows()), unit)
  rates = rates_file.parse(company.rates_csv(), "USD")
  used = Map.of(company.entries, entry => (entry.currency.code, rates[entry.currency.code]))
  expected = page.draw(sheet, Caption { title: "May", currency: "USD", rates: used })
  with_files(Files.of(company), () => {
    unit_option = unit.map(chosen => "--unit {chosen}") else ""
    expect run_with("--title May --rows {limit.rows()} {unit_option}")
      == CommandResult { stdout: expected }
  })
}

test "a wrong command line is refused" with scenarios {
  (arguments, message) = each(
    ("accounts amounts rates", "--currency is needed"),
    ("accounts amounts lost -c USD", "no such file or folder"),
    ("accounts amounts rates -c USD --rows 2", "--rows"),
    ("accounts amounts rates -c USD --bridge 0", "--bridge"),
    ("accounts amounts rates -c USD --bridge 1.5", "--bridge"),
    ("accounts amounts rates -c USD --bridge 2 --rows 9", "--rows"),
    ("accounts amounts rates -c USD --bridge 53", "--rows"),
    ("accounts amounts rates -c USD --bridge 9223372036854775807 --rows 3", "--rows"),
    ("accounts amounts rates -c USD --csv", "--bridge"),
    ("accounts amounts rates -c USD --bridge 2 --threshold 0", "--threshold"),
    ("accounts amounts rates -c USD --bridge 2 --threshold -40 --csv", "--threshold"),
    ("accounts amounts rates -c USD --bridge 2 --threshold 50,000", "--threshold"),
    ("accounts amounts rates -c USD --bridge 2 --threshold 0.0001", "--threshold"),
    ("accounts amounts rates -c USD --threshold 40", "--bridge"),
    ("accounts amounts rates -c USD --bridge 5 --threshold 9999 --rows 12", "--rows"),
    ("accounts amounts rates -c USD --bridge 2 --csv --rows 2", "--rows"),
  )

  with_files(two_entries, () => {
    result = run_command(arguments)
    expect result.exit_code == 2 and result.stdout == "" and result.stderr.contains(message)
  })
}

test "--out can't be one of the inputs, which is left as it was" with scenarios {
  with_files(two_entries, () => {
    result = run_with("-o ./amounts")
    expect result.exit_code == 2 and result.stdout == ""
    expect result.stderr.contains("--out is one of the inputs")
    expect read_file("amounts") == two_entries.amounts
  })
}

test "whatever fails, the saved page is the old one or the new one" with scenarios {
  with_files(two_entries, () => {
    write_file("page.svg", "last month")
    check_all_or_nothing("{command} --rows 3 -o page.svg")
  })
}

// ## Reading the files

test "a spreadsheet's export is read, and a point in it is a decimal point" with scenarios {
  files = Files {
    accounts: "\u{feff}Kind,Account,Note,Parent,Name\r\nIncome,profit,,,Profit\r\n"
      + "income,sales,checked,profit,\r\nExpense, wages ,,profit,Wages\r\n",
    amounts: "Actual,Budget,Currency,Account,Division,Note\r\n1.050,950,USD,sales,Berlin,\r\n"
      + ",,,,,to be checked\r\n1.2E+3,1e3,EUR,wages,Berlin,\r\n",
    rates: "Actual,Planned,Currency\r\n1.2,1.1,EUR\r\n",
  }

  with_files(files, () => {
    expect run_with("--bridge 2 --csv") == printed_csv([
      "budget,,profit,Profit,-150.00",
      "driver,Berlin,sales,sales,-948.95",
      "driver,Berlin,wages,Wages,-220.00",
      "currency,,,Currency,-120.00",
      "actual,,profit,Profit,-1438.95",
    ])
  })
}

test "a mistake in a file is reported with its line, and nothing is saved" with scenarios {
  (amounts, message) = each(
    (
      "North,sales,USD,1000,1100\nSouth,rent,EUR,400,380\n",
      "amounts, line 3: there's no exchange rate for 'EUR'",
    ),
    ("", "amounts: there are no amounts"),
  )

  with_files(Files(amounts), () => {
    expect run_with("-o page.svg")
      == CommandResult { exit_code: 1, stderr: "variance: {message}\n" }
    expect read_file("page.svg") is none
  })
}

test "a line with only a space, a tab or commas is skipped in each file" with scenarios {
  files = Files(
    "East,sales,USD,1000,1040\n \n,,\nEurope,wages,EUR,800,790\n",
    rates: "EUR,1.1,1.2\n\t\n",
    accounts: profit_accounts + "\n \n",
  )

  with_files(files, () => {
    expect run_with("--bridge 2 --csv") == printed_csv([
      "budget,,profit,Profit,120.00",
      "driver,East,sales,Sales,40.00",
      "driver,Europe,wages,Wages,11.00",
      "currency,,,Currency,-79.00",
      "actual,,profit,Profit,92.00",
    ])
  })
}

test "blank rows count in line numbers, even above the header" with scenarios {
  amounts = "\n{samples.amounts_header}East,sales,USD,1000,1040\n ,\nEast,costs,USD,500,570\n"
  with_files(Files { ..Files(""), amounts }, () => {
    result = run_with()
    expect result.exit_code == 1 and result.stdout == ""
    expect result.stderr.contains("line 5: 'costs' is a subtotal")
  })
}

// Each statement's title, and its budgeted and actual profit.
fn profits_on(page: Page) -> List<(Text, Int, Int)> {
  page.rows.filter(row => row.account() == "Profit").map(row => {
    (page.text(row.division()).words(), row.figures[0].figure(), row.figures[1].figure())
  })
}

test "an export's total rows are refused at their first line" with scenarios {
  (amounts, place) = each(
    (
      "East,sales,USD,100,110\nWest,sales,USD,200,190\nTotal,sales,USD,300,300\n",
      "line 4: 'Total'",
    ),
    (
      "GRAND TOTAL,sales,USD,100,110\nGRAND TOTAL,wages,USD,80,85\n"
        + "East,sales,USD,100,110\nEast,wages,USD,80,85\n",
      "line 2: 'GRAND TOTAL'",
    ),
  )

  with_files(Files(amounts), () => {
    expect run_with("-o page.svg") == CommandResult {
      exit_code: 1,
      stderr: "variance: amounts, {place} is an export's name for the whole company, "
        + "which is added up from the divisions\n",
    }

    expect read_file("page.svg") is none
  })
}

test "total rows are drawn if there are no others" with scenarios {
  with_files(Files("Total,sales,USD,300,310\n"), () => {
    expect profits_on(saved_page()) == [("Total", 300, 310)]
  })
}

test "an entry that's repeated in other capitals is refused" with scenarios {
  amounts = "Europe,sales,EUR,100,110\nEurope,wages,EUR,80,85\nEUROPE,sales,EUR,100,110\n"
  with_files(Files(amounts, rates: "EUR,1.08,1.16\n"), () => {
    expect run_with("-o page.svg") == CommandResult {
      exit_code: 1,
      stderr: "variance: amounts, line 4: line 2 already has this division, account and currency\n",
    }
  })
}

test "names that differ only in capitals are one division, as first spelled" with scenarios {
  amounts =
    "Île-de-France,sales,USD,100,110\nTotal Care,sales,USD,40,50\nîle-de-france,wages,USD,80,85\n"
  with_files(Files(amounts), () => {
    expect profits_on(saved_page())
      == [("All divisions", 60, 75), ("Île-de-France", 20, 25), ("Total Care", 40, 50)]
  })
}

test "costs that were exported as negative numbers are refused, and nothing is saved"
    with scenarios {
  amounts = "East,sales,USD,1000,1000\nEast,wages,USD,-400,-470\nEast,rent,USD,0,10\n"
  options = each("-o page.svg", "--bridge 2 --csv")
  with_files(Files(amounts), () => {
    expect run_with(options) == CommandResult {
      exit_code: 1,
      stderr: "variance: amounts: the costs add up to less than zero, in both the budget and the "
        + "actual column, so write costs as positive numbers\n",
    }

    expect read_file("page.svg") is none
  })
}

test "a total row is reported before negative costs" with scenarios {
  with_files(Files("East,wages,USD,-400,-470\nTotal,wages,USD,-400,-470\n"), () => {
    result = run_with()
    expect result.exit_code == 1 and result.stdout == ""
    expect result.stderr.contains("line 3: 'Total'")
  })
}

// The budgets come to less than zero only before the yen are converted.
test "negative costs are taken if the budgets still come to more than zero" with scenarios {
  amounts = "East,sales,USD,1000,1000\nEast,wages,USD,400,-470\nJapan,rent,JPY,-5000,-4000\n"
  with_files(Files(amounts, rates: "JPY,0.007,0.006\n"), () => {
    expect run_with("--bridge 2 --csv") == printed_csv([
      "budget,,profit,Profit,635.00",
      "driver,East,wages,Wages,870.00",
      "driver,Japan,rent,Rent,-7.00",
      "currency,,,Currency,-4.00",
      "actual,,profit,Profit,1494.00",
    ])
  })
}

// ## Figures

fn row_named(page: Page, name: Str) -> reader.Row {
  page.rows.last_where(row => row.account() == name) else panic("it has a row")
}

// At 1.25 dollars to the euro, none of the budgets in these two tests comes to a whole cent.
test "a budget that breaks even in another currency has no percentage" with scenarios {
  amounts = "A,goods,EUR,900.02,950\nA,wages,EUR,450.01,450\nA,rent,EUR,450.01,450\n"
  with_files(Files(amounts, rates: "EUR,1.25,1.5\n", accounts: samples.accounts_csv), () => {
    profit = row_named(printed_page("--unit exact"), "Profit")
    expect (profit.figures[0].words(), profit.percent.words()) == ("0.00", "n/m")
  })
}

test "costs that rose in all are never shown as a saving" with scenarios {
  amounts =
    "A,wages,EUR,9.02,9.01\nA,rent,EUR,9.02,9.01\nA,power,EUR,9.02,9.01\nA,travel,EUR,9,9.04\n"
  with_files(Files(amounts, rates: "EUR,1.25,1.5\n", accounts: samples.accounts_csv), () => {
    expect row_named(printed_page("--unit exact"), "Costs").figures[2].words() == "+0.01"
  })
}

// ## Folding

// Each row's division, name and total difference.
fn totals_on(page: Page) -> List<Text> {
  page.rows.map(row => {
    "{row.division()}: {row.name.words()} {row.figures[4].words()}"
  })
}

const taxed_accounts = profit_accounts + "\ntax,Tax,profit,expense\n"

test "the account that's all of the miss has a row, and costs that cancel out don't"
    with scenarios {
  amounts = """
    East,sales,USD,5000,4100
    East,wages,USD,1000,1500
    East,rent,USD,1000,500
    East,tax,USD,100,100
    """

  with_files(Files(amounts, accounts: taxed_accounts), () => {
    expect totals_on(printed_page("--rows 3"))
      == ["East: Sales −900", "East: 2 others: Costs, Tax 0", "East: Profit −900"]
  })
}

test "the division that's all of the miss has a row, and one that's on budget doesn't"
    with scenarios {
  amounts = """
    East,sales,USD,5000,4100
    West,wages,USD,3000,5000
    West,rent,USD,3000,1000
    North,tax,USD,100,100
    """

  with_files(Files(amounts, accounts: taxed_accounts), () => {
    expect totals_on(printed_page("--rows 3"))
      == ["All divisions: Profit −900", "East: Profit −900", "2 other divisions: Profit 0"]
  })
}

test "a lawsuit has a row among a thousand smaller differences that cancel out" with scenarios {
  var chart = "account,name,parent,kind\nprofit,Profit,,income\n"
    + "sales,Sales,profit,income\ncosts,Costs,profit,expense\n"
  var amounts = ""
  divisions = ["East", "West", "North", "South", "Central"]
  for division in divisions {
    amounts.add("{division},sales,USD,3000000,3000000\n{division},bank,USD,500,500\n")
  }

  for department in 1..=10 {
    chart.add("d{department},Department {department},costs,expense\n")
    for item in 1..=20 {
      id = "d{department}-{item}"
      chart.add("{id},Item {department}.{item},d{department},expense\n")
      actual = if item % 2 == 1 { 8000 } else { 10_000 }
      for division in divisions { amounts.add("{division},{id},USD,9000,{actual}\n") }
    }
  }

  chart.add("bank,Bank fees,costs,expense\nlaw,Lawsuit,costs,expense\n")
  amounts.add("North,law,USD,0,15000\n")
  with_files(Files(amounts, accounts: chart), () => {
    drawn = printed_page()
    expect drawn.summary().ends_with("in USD thousands.")
    expect totals_on(drawn).filter(row => row.contains(": Lawsuit"))
      == ["All divisions: Lawsuit +15", "North: Lawsuit +15"]
  })
}

// ## Axes, titles and footnotes

test "two billion is labeled 2B on a page in thousands" with scenarios {
  files = Files("North,sales,USD,2400000000,2500000000\nNorth,wages,USD,2000000000,2050000000\n")
  with_files(files, () => {
    drawn = saved_page()
    (amounts, differences) = drawn.axes()
    expect drawn.summary().ends_with("in USD thousands.")
    expect amounts.map(label => label.words()) == ["0", "1B", "2B"]
    expect differences.map(label => label.words()) == ["0", "50,000", "100,000"]
  })
}

test "axis labels don't run together when one division has the sales and another the costs"
    with scenarios {
  with_files(Files("East,sales,USD,490000,495000\nWest,wages,USD,490000,495000\n"), () => {
    (amounts, differences) = saved_page().axes()
    expect amounts.size > 1 and reader.are_spaced(amounts) and reader.are_spaced(differences)
  })
}

test "fourteen rates are all in the footnote, inside the page" with scenarios {
  codes = "EUR GBP JPY CAD AUD CHF CNY INR BRL MXN SEK KRW SGD ZAR".words().list()
  var amounts = "", rates = ""
  for at, code in codes {
    amounts.add("North,sales,{code},{1000 * (at + 1)},{1000 * (at + 1)}\n")
    rates.add("{code},0.{7410 + 13 * at},0.{7125 + 17 * at}\n")
  }

  with_files(Files(amounts, rates), () => {
    drawn = saved_page()
    expect drawn.rate_lines().map(line => line.words()).join(" ")
      == "Planned → actual rates, in USD: EUR 0.741 → 0.7125; GBP 0.7423 → 0.7142; "
        + "JPY 0.7436 → 0.7159; CAD 0.7449 → 0.7176; AUD 0.7462 → 0.7193; CHF 0.7475 → 0.721; "
        + "CNY 0.7488 → 0.7227; INR 0.7501 → 0.7244; BRL 0.7514 → 0.7261; MXN 0.7527 → 0.7278; "
        + "SEK 0.754 → 0.7295; KRW 0.7553 → 0.7312; SGD 0.7566 → 0.7329; ZAR 0.7579 → 0.7346."
    expect drawn.rate_lines().all(line => drawn.is_legible(line))
  })
}

test "long titles are shown in full, clear of the account names" with scenarios {
  names = ["UK", "Ireland"].map(place => "Meridian Scientific Instruments Holdings ({place}) Ltd")
  with_files(Files("{names[0]},sales,USD,100,110\n{names[1]},sales,USD,80,85\n"), () => {
    drawn = saved_page()
    titles = drawn.texts().filter(each => each.words().starts_with("Meridian"))
    expect titles.map(title => title.words()) == names
    expect titles.all(title => drawn.is_legible(title))
  })
}

// ## The bridge on the page

const three_divisions = Files(
  """
    East,sales,USD,1000,1040
    East,wages,USD,400,470
    East,rent,USD,100,100
    Europe,sales,EUR,2000,1900
    Europe,wages,EUR,800,790
    Europe,rent,EUR,200,205
    Japan,sales,JPY,500000,500000
    """,
  rates: "EUR,1.10,1.20\nJPY,0.007,0.006\n",
)

fn bridge_lines(drawn: Page) -> List<Text> {
  drawn.bridge.map(row => row.texts.map(text => text.words()).join(" "))
}

test "a bridge of two drivers leaves four of eleven rows for the statements" with scenarios {
  with_files(three_divisions, () => {
    drawn = saved_page("--bridge 2 --rows 11")
    expect bridge_lines(drawn) == [
      "Budget 5,100",
      "Europe Sales −110 U",
      "East Wages −70 U",
      "3 others +46 F",
      "Currency −410 U",
      "Actual 4,556",
    ]

    expect drawn.rows.map(row => row.division()) == ["All divisions", "East", "Europe", "Japan"]

    // The axis says which amount each bar ends at, to the nearest half.
    [leftmost, ..] = drawn.axes().1 else panic("a label")
    zero = (drawn.axes().1.first_where(label => label.words() == "0") else panic("a 0")).number("x")
    dollar = (leftmost.number("x") - zero) / F64(leftmost.figure())
    ends = drawn.bridge.flat_map(row => row.bars.map(bar => {
      end = bar.number("x") + if row.figure.figure() > 0 { bar.number("width") } else { 0.0 }
      (2.0 * (end - zero) / dollar).round() / 2.0
    }))

    expect ends == [-110.0, -180.0, -134.5, -544.0]
  })
}

test "under a bridge, the statements fold and choose the unit as they would in the rows left" (
  recipe: Recipe,
  limit: Limit,
  count: Count,
) with scenarios {
  company = Company.of(recipe)
  with_files(Files.of(company), () => {
    rows = limit.rows() + count + 5
    bridged = printed_page("--bridge {count} --rows {rows}")
    [with_bridge, without] = [bridged, printed_page("--rows {limit.rows()}")].map(
      each => each.rows.map(row => (row.tooltip, row.figures.map(figure => figure.words())))
    ) else panic("two")

    expect with_bridge == without and bridged.bridge.size <= count + 5
    bottom_line = bridged.rows.first_where(row => row.account() == company.accounts[0].name)
      else panic("a bottom line")
    expect bridged.bridge[0].figure.words() == bottom_line.figures[0].words()
  })
}

test "a long code widens the page, even if the namesake is a subtotal or is unused" with scenarios {
  code = "6400-".repeat(40)
  namesake = each("all,Travel,profit,expense\n", "all,All,profit,expense\nx,Travel,all,expense\n")
  chart = "account,name,parent,kind\nprofit,,,income\n{namesake}{code},Travel,all,expense\n"
  with_files(Files("East,{code},USD,1,2\n", accounts: chart), () => {
    drawn = printed_page("--bridge 1")
    label = drawn.bridge[1].name
    expect label.words() == "Travel [{code}]" and drawn.is_legible(label)
    expect label.area().right() < drawn.bridge[0].figure.area().x
  })
}

// ## The bridge as CSV

test "--csv prints or saves the bridge, in cents" with scenarios {
  expected = printed_csv([
    "budget,,profit,Profit,5100.00",
    "driver,Europe,sales,Sales,-110.00",
    "driver,East,wages,Wages,-70.00",
    "others,,,3 others,45.50",
    "currency,,,Currency,-409.50",
    "actual,,profit,Profit,4556.00",
  ])

  with_files(three_divisions, () => {
    expect run_with("--bridge 2 --csv") == expected
    expect run_with("--bridge 2 --csv -o bridge.csv") == CommandResult {}
    expect read_file("bridge.csv") == expected.stdout
  })
}

test "in thousands, the CSV has a step for rounding" with scenarios {
  amounts = """
    East,sales,USD,10400,12600
    East,wages,USD,5400,3800
    West,sales,USD,8000,6700
    West,wages,USD,3000,3100
    West,rent,USD,1000,1200
    """

  with_files(Files(amounts), () => {
    expect run_with("--bridge 3 --csv --unit thousands") == printed_csv([
      "budget,,profit,Profit,9",
      "driver,East,sales,Sales,3",
      "driver,East,wages,Wages,1",
      "driver,West,sales,Sales,-1",
      "others,,,2 others,0",
      "currency,,,Currency,0",
      "rounding,,,Rounding,-1",
      "actual,,profit,Profit,11",
    ])
  })
}

test "in millions, halves round away from zero, so a tenth of a cent can print as 1"
    with scenarios {
  with_files(Files("East,sales,USD,1000000,3500000\nEast,wages,USD,2500000,2499999.999\n"), () => {
    expect run_with("--bridge 2 --csv --unit millions") == printed_csv([
      "budget,,profit,Profit,-2",
      "driver,East,sales,Sales,3",
      "driver,East,wages,Wages,1",
      "currency,,,Currency,0",
      "rounding,,,Rounding,-1",
      "actual,,profit,Profit,1",
    ])
  })
}

test "the CSV settles ties, names a single leftover, and quotes names" with scenarios {
  chart = "account,name,parent,kind\nprofit,,,income\n"
    + "rent,\"Rent, \"\"net\"\"\",profit,expense\nsales,Sales,profit,income\n"
  amounts = """
    "West, Inc",sales,USD,100,130
    East,sales,USD,100,119
    "WEST, INC",rent,USD,50,80
    East,sales,EUR,100,110
    East,rent,USD,40,51
    East,rent,EUR,20,10
    """

  with_files(Files(amounts, rates: "EUR,1.10,1.20\n", accounts: chart), () => {
    expect run_with("--bridge 2 --csv") == printed_csv([
      "budget,,profit,profit,198.00",
      `driver,"West, Inc",rent,"Rent, ""net""",-30.00`,
      `driver,"West, Inc",sales,Sales,30.00`,
      "driver,East,sales,Sales,30.00",
      "currency,,,Currency,10.00",
      "actual,,profit,profit,238.00",
    ])
  })
}

test "an overspend is a positive step if the bottom line is an expense" with scenarios {
  chart = "account,name,parent,kind\ncost,Net cost,,expense\n"
    + "wages,Wages,cost,expense\ngrants,Grants,cost,income\n"
  amounts = "Lab,wages,EUR,1000,1050.50\nLab,grants,USD,300,380\n"
  with_files(Files(amounts, rates: "EUR,1.10,1.20\n", accounts: chart), () => {
    expect run_with("--bridge 5 --csv") == printed_csv([
      "budget,,cost,Net cost,800.00",
      "driver,Lab,grants,Grants,-80.00",
      "driver,Lab,wages,Wages,55.55",
      "currency,,,Currency,105.05",
      "actual,,cost,Net cost,880.60",
    ])
  })
}

test "a bridge may have no drivers, and --csv ignores --rows" with scenarios {
  amounts = "Japan,sales,JPY,500000,500000\nJapan,wages,JPY,450000,450000\n"
  with_files(Files(amounts, rates: "JPY,0.007,0.006\n"), () => {
    expect run_with("--bridge 3 --csv --unit ones --rows 3") == printed_csv([
      "budget,,profit,Profit,350",
      "currency,,,Currency,-50",
      "actual,,profit,Profit,300",
    ])
  })
}

test "the CSV adds no code to a name that two accounts have" with scenarios {
  chart = profit_accounts + "\nlease,Rent,costs,expense\n"
  with_files(Files("East,lease,USD,1,3\n", accounts: chart), () => {
    expect run_with("--bridge 1 --csv").stdout.contains("\ndriver,East,lease,Rent,-2.00\n")
  })
}

// ## The threshold

test "of the drivers that would be named, those below the threshold join the others"
    with scenarios {
  (first, second, third) = (
    "driver,Europe,sales,Sales,-110.00",
    "driver,East,wages,Wages,-70.00",
    "driver,East,sales,Sales,40.00",
  )
  (options, steps) = each(
    ("--bridge 5 --threshold 40", "{first}\n{second}\n{third}\nothers,,,2 others,5.50"),
    ("--bridge 1 --threshold 40", "{first}\nothers,,,4 others,-24.50"),
    (
      "--bridge 4 --threshold 10",
      "{first}\n{second}\n{third}\ndriver,Europe,wages,Wages,11.00\nothers,,,1 other,-5.50",
    ),
    ("--bridge 3 --threshold 110.01", "others,,,5 others,-134.50"),
  )

  with_files(three_divisions, () => {
    expect run_with("{options} --csv") == printed_csv([
      "budget,,profit,Profit,5100.00",
      steps,
      "currency,,,Currency,-409.50",
      "actual,,profit,Profit,4556.00",
    ])
  })
}

test "in thousands, a threshold of 50000 keeps a driver that prints as 50" with scenarios {
  amounts = """
    East,sales,USD,900000,1020400
    East,wages,USD,400200,449800
    East,rent,USD,100000,130300
    Europe,sales,EUR,500000,488000
    Europe,wages,EUR,200000,200300
    """

  with_files(Files(amounts, rates: "EUR,1.10,1.20\n"), () => {
    expect run_with("--bridge 5 --threshold 50000 --csv --unit thousands") == printed_csv([
      "budget,,profit,Profit,730",
      "driver,East,sales,Sales,120",
      "driver,East,wages,Wages,-50",
      "others,,,3 others,-44",
      "currency,,,Currency,29",
      "rounding,,,Rounding,1",
      "actual,,profit,Profit,786",
    ])
  })
}

// East's sales moved by 49,900 and print as 49. West's print as 50 in both of the tests below.
const falls_short_of_50 = "East,sales,USD,100500,150400\n"

test "a driver that's smaller than one that falls short joins the others" with scenarios {
  with_files(
    Files(falls_short_of_50 + "West,sales,USD,100400,149600\nEast,rent,USD,0,70000\n"),
    () => {
      expect run_with("--bridge 3 --threshold 50000 --csv --unit thousands") == printed_csv([
        "budget,,profit,Profit,201",
        "driver,East,rent,Rent,-70",
        "others,,,2 others,99",
        "currency,,,Currency,0",
        "actual,,profit,Profit,230",
      ])
    },
  )
}

test "a driver that ties with one that falls short is still named" with scenarios {
  with_files(
    Files(falls_short_of_50 + "West,sales,USD,100000,149900\nEast,rent,USD,0,1000\n"),
    () => {
      expect run_with("--bridge 2 --threshold 50000 --csv --unit thousands") == printed_csv([
        "budget,,profit,Profit,201",
        "driver,West,sales,Sales,50",
        "others,,,2 others,49",
        "currency,,,Currency,0",
        "rounding,,,Rounding,-1",
        "actual,,profit,Profit,299",
      ])
    },
  )
}

test "a bridge that the threshold shortens still reserves its rows" with scenarios {
  with_files(three_divisions, () => {
    drawn = saved_page("--bridge 5 --threshold 40.01 --rows 14")
    expect bridge_lines(drawn) == [
      "Budget 5,100",
      "Europe Sales −110 U",
      "East Wages −70 U",
      "3 others +46 F",
      "Currency −410 U",
      "Actual 4,556",
    ]

    expect drawn.rows.map(row => row.division()) == ["All divisions", "East", "Europe", "Japan"]
  })
}

// Rent is 49,600 over its budget. The euro's rise takes the sales to eight digits.
test "the threshold goes by the unit that the page chose" with scenarios {
  (currency, line) = each(("USD", "1 other −49,600 U"), ("EUR", "East Rent −50 U"))
  amounts = "East,sales,{currency},9000000,9000000\nEast,rent,USD,0,49600\n"
  with_files(Files(amounts, rates: "EUR,1.10,1.20\n"), () => {
    drawn = printed_page("--bridge 1 --threshold 50000")
    expect bridge_lines(drawn)[1] == line
  })
}

test "a threshold names no smaller driver, and leaves the ends, Currency and the statements" (
  recipe: Recipe,
  limit: Limit,
  count: Count,
  unit: Unit,
  pick: Pick,
) with scenarios {
  company = Company.of(recipe)
  threshold = model.threshold_at(company, pick, unit.in_cents) else panic("one was picked")
  options = "--bridge {count} --rows {limit.rows() + count + 5} --unit {unit}"
  with_files(Files.of(company), () => {
    drawn = printed_page("{options} --threshold {threshold.amount}")
    for row in drawn.bridge {
      if row.division is none { continue }
      expect i128(row.figure.figure().abs()) * unit.in_cents * 10 >= threshold.amount.units
    }

    [with_threshold, without] = [drawn, printed_page(options)].map(
      each => (
        bridge_lines(each).filter(line => line.cut(' ').0 is "Budget" | "Currency" | "Actual"),
        each.rows.map(row => (row.tooltip, row.figures.map(figure => figure.words()))),
      )
    ) else panic("two")

    expect with_threshold == without and without.0.size == 3
  })
}

// ## Names in any script

// These are escaped so that an editor doesn't reorder the lines that they're on.
const dirham = "\u{62f}.\u{625}"
const shekel = "\u{5e9}\u{5f4}\u{5d7}"

test "a rate reads from planned to actual after a currency in Arabic or Hebrew" with scenarios {
  amounts =
    "Dubai,sales,{dirham},1000,1000\nHaifa,sales,{shekel},1000,1000\nParis,sales,EUR,100,100\n"
  rates = "{dirham},0.25,0.28\n{shekel},0.31,0.27\nEUR,1.1,1.2\n"
  with_files(Files(amounts, rates), () => {
    [line] = saved_page().rate_lines() else panic("one line")
    expect reader.visible(line.words())
      == "Planned → actual rates, in USD: {dirham} 0.25 → 0.28; {shekel} 0.31 → 0.27; EUR 1.1 → 1.2."
    expect reader.reordered_in(line.words()) == [dirham, shekel]
  })
}

test "a driver's name and code don't reorder each other, and are unchanged in the CSV"
    with scenarios {
  chart = "account,name,parent,kind\nprofit,,,income\n"
    + "{shekel},{dirham},profit,expense\n6400,{dirham},profit,expense\n"
  with_files(Files("{shekel},{shekel},USD,1,4\nA,6400,USD,1,3\n", accounts: chart), () => {
    drawn = printed_page("--bridge 2")
    expect drawn.bridge[1..3].map(row => reader.reordered_in(row.name.words()))
      == [[dirham, shekel], [dirham]]
    expect reader.reordered_in(drawn.bridge[1].tooltip) == [shekel, dirham, shekel]
    expect run_with("--bridge 2 --csv").stdout
      .contains("\ndriver,{shekel},{shekel},{dirham},-3.00\n")
  })
}
