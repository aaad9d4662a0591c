// A slow, plain version of the spec, which works out each line from its own entries. It calls none
// of the program's code, so that a slip there can't be in both.
import ./companies { Company, Entry, Pick }
import ./lines { Role }
import ./money { Kind, Local }
import ./threshold { Threshold }

// The nearest whole number of `step`s, with halves away from zero.
pub fn rounded(value: i128, step: i128) -> i128 {
  value / step + if 2 * (value % step).abs() >= step { value.sign() } else { 0 }
}

// What some entries do to profit, in units of 10^-15. `constant` is the actual amount at the
// planned rate.
pub data Profit { budget: i128, constant: i128, actual: i128 }

pub fn profit_of(company: Company, entries: [Entry]) -> Profit {
  Profit {
    budget: entries.sum(each => gain(company, each, each.budget, each.currency.planned)),
    constant: entries.sum(each => gain(company, each, each.actual, each.currency.planned)),
    actual: entries.sum(each => gain(company, each, each.actual, each.currency.actual)),
  }
}

fn gain(company: Company, entry: Entry, amount: Int, rate: Int) -> i128 {
  worth = i128(amount) * rate
  if company.accounts[entry.account].kind == :income { worth } else { -worth }
}

// The accounts on the way from the bottom line down to this one.
fn path_to(company: Company, account: Int) -> List<Int> {
  parent = company.accounts[account].parent else return [account]
  path_to(company, parent) + [account]
}

pub data Line {
  name: Text,
  kind: Kind,
  role: Role,
  path: List<Int>,
  entries: List<Entry>,
  parts: List<Line> = [],
}

// `entries` are those that are at or below the account.
fn line_for(company: Company, account: Int, entries: [Entry]) -> Line {
  var parts = List<Line>()
  for child, each in company.accounts {
    if each.parent != account { continue }
    below = entries.filter(entry => path_to(company, entry.account).has(child))
    if not below.is_empty() { parts.push(line_for(company, child, below)) }
  }

  own = company.accounts[account]
  role: Role = if parts.is_empty() { :account } else { :subtotal }
  Line { name: own.name, kind: own.kind, role, path: path_to(company, account), entries, parts }
}

pub data Statement { title: Text, bottom_line: Line }

// Every statement in full.
pub fn statements_of(company: Company) -> List<Statement> {
  divisions = company.entries.group_by(entry => entry.division).map((title, entries) => {
    Statement { title, bottom_line: line_for(company, 0, entries) }
  })

  if divisions.size == 1 { return divisions }
  whole = Statement { title: "All divisions", bottom_line: line_for(company, 0, company.entries) }
  [whole] + divisions
}

// ## Folding

// A line that can be asked for: its statement's position, and its path.
type Choice = (Int, List<Int>)

fn lines_below(line: Line) -> List<Line> { line.parts.flat_map(part => [part] + lines_below(part)) }

pub fn own_size(company: Company, line: Line) -> i128 {
  profit = profit_of(company, line.entries)
  profit.operating().abs() + profit.currency().abs()
}

// The largest own size of this line, or of any below it.
pub fn explained_by(company: Company, line: Line) -> i128 {
  ([line] + lines_below(line)).map(each => own_size(company, each)).max() else panic("it has one")
}

// Those that explain most come first, and then those that are higher in the tree.
fn choices_in_order(company: Company, all: [Statement]) -> List<Choice> {
  var ranked = List<(i128, Int, List<Int>, Int)>()
  for position, statement in all {
    for line in lines_below(statement.bottom_line) {
      ranked.push((-explained_by(company, line), line.path.size, line.path, position))
    }
  }

  ranked.sorted().map(((_, _, path, position)) => (position, path))
}

fn folded(line: Line, position: Int, chosen: Set<Choice>) -> Line {
  rest = line.parts.filter(part => not chosen.has((position, part.path)))
  if rest.size == line.parts.size { return Line { ..line, parts: [] } }
  if rest.size < 2 {
    return Line { ..line, parts: line.parts.map(part => folded(part, position, chosen)) }
  }

  is_mixed = rest.any(part => part.kind == :income) and rest.any(part => part.kind == :expense)
  label = if is_mixed { "others, net" } else { "others" }
  others = Line {
    name: "{rest.size} {label}: {rest.map(part => part.name).join(", ")}",
    kind: if is_mixed { line.kind } else { rest[0].kind },
    role: :remainder,
    path: line.path + [-1],
    entries: rest.flat_map(part => part.entries),
  }

  shown = line.parts.filter(part => chosen.has((position, part.path)))
  Line { ..line, parts: shown.map(part => folded(part, position, chosen)) + [others] }
}

fn all_folded(all: [Statement], chosen: Set<Choice>) -> List<Statement> {
  List.filled_by(all.size, at => {
    Statement { title: all[at].title, bottom_line: folded(all[at].bottom_line, at, chosen) }
  })
}

fn with_other_divisions(company: Company, all: [Statement], limit: Int) -> List<Statement> {
  by_size = all[1..].sorted_by(each => -own_size(company, each.bottom_line))
  rest = by_size[limit - 2..]
  entries = rest.flat_map(each => each.bottom_line.entries)
  others = Statement {
    title: "{rest.size} other divisions",
    bottom_line: Line { ..all[0].bottom_line, entries },
  }

  all_folded(all.filter(each => rest.all(left => left.title != each.title)) + [others], Set())
}

// The statements as they fit on a page. Lines are opened one at a time, until one doesn't fit.
pub fn page_of(company: Company, limit: Int) -> List<Statement> {
  all = statements_of(company)
  if all.size > limit { return with_other_divisions(company, all, limit) }

  var chosen = Set<Choice>(), page = all_folded(all, Set())
  for choice in choices_in_order(company, all) {
    chosen.add(choice)
    fuller = all_folded(all, chosen)
    if fuller.sum(each => 1 + lines_below(each.bottom_line).size) > limit { break }
    page = fuller
  }

  page
}

// ## Rows

// The entries at or below the account that has this name.
pub fn entries_under(company: Company, name: Str) -> List<Entry> {
  account = company.accounts.find_where(each => each.name == name) else panic("no such account")
  company.entries.filter(entry => path_to(company, entry.account).has(account))
}

pub data Row { division: Text, name: Text, kind: Kind, depth: Int, profit: Profit }

// A change in profit, as this row writes it.
pub fn Row.signed(self, gain: i128) -> i128 {
  if @kind == :income { gain } else { -gain }
}

fn rows_for(company: Company, division: Str, line: Line) -> List<Row> {
  profit = profit_of(company, line.entries)
  own = Row { division, name: line.name, kind: line.kind, depth: line.path.size - 1, profit }
  line.parts.flat_map(part => rows_for(company, division, part)) + [own]
}

// The page's rows, from top to bottom.
pub fn rows_of(company: Company, limit: Int) -> List<Row> {
  page_of(company, limit).flat_map(each => rows_for(company, each.title, each.bottom_line))
}

pub fn Profit.in_steps_of(self, cents: Int) -> Profit {
  step = i128(cents) * 10.pow(15 - 2)
  Profit {
    budget: rounded(@budget, step),
    constant: rounded(@constant, step),
    actual: rounded(@actual, step),
  }
}

pub fn Profit.operating(self) -> i128 { @constant - @budget }
pub fn Profit.currency(self) -> i128 { @actual - @constant }
pub fn Profit.total(self) -> i128 { @actual - @budget }
pub fn Profit.differences(self) -> List<i128> { [@operating(), @currency(), @total()] }

// ## The bridge

pub data Driver { division: Text, account: Int, profit: Profit }

// The drivers that are named, largest first, and the others.
pub fn drivers_of(company: Company, count: Int) -> (List<Driver>, List<Driver>) {
  var left = List<Driver>()
  for division, entries in company.entries.group_by(entry => entry.division) {
    for account in 0..company.accounts.size {
      profit = profit_of(company, entries.filter(entry => entry.account == account))
      if profit.operating() != 0 { left.push(Driver { division, account, profit }) }
    }
  }

  // They're listed in the order that settles ties, so the first of the largest is taken each time.
  var named = List<Driver>()
  while left.size == 1 or (left.size > 1 and named.size < count) {
    largest = left.find_where(driver => {
      left.all(other => other.profit.operating().abs() <= driver.profit.operating().abs())
    }) else panic("one is the largest")

    named.push(left.remove(largest))
  }

  (named, left)
}

// The size of its figure in a unit of so many cents, in thousandths of the reporting currency.
fn Driver.as_printed(self, cents: Int) -> i128 {
  @profit.in_steps_of(cents).operating().abs() * cents * 10
}

pub fn threshold_at(company: Company, pick: Pick?, cents: Int) -> Threshold? {
  Pick { driver, nudge } = try pick
  sizes = drivers_of(company, driver).0.map(each => each.as_printed(cents))
  Threshold { amount: Local.units(max(Int(sizes.last() else 0) + nudge, 1)) }
}

// Whether it falls short of the threshold, or is smaller than one of `named` that does.
fn is_immaterial(driver: Driver, named: [Driver], threshold: Threshold?, cents: Int) -> Bool {
  least = threshold else return false
  named.any(each => {
    each.as_printed(cents) < least.amount.units
      and (each == driver or each.profit.operating().abs() > driver.profit.operating().abs())
  })
}

// `gain` is its effect on profit, and `figure` its effect on the bottom line.
pub data Step { division: Text = "", account: Int? = none, name: Text, gain: i128, figure: i128 }

pub data Bridge { budget: i128, steps: List<Step>, actual: i128 }

// The bridge, in a unit of so many cents.
pub fn bridge_of(company: Company, count: Int, cents: Int, threshold: Threshold? = none) -> Bridge {
  sign: i128 = if company.accounts[0].kind == :income { 1 } else { -1 }
  whole = profit_of(company, company.entries).in_steps_of(cents)
  (largest, rest) = drivers_of(company, count)
  named = largest.filter(driver => not is_immaterial(driver, largest, threshold, cents))
  others = rest + largest.filter(driver => not named.has(driver))
  var steps = named.map(driver => {
    gain = driver.profit.in_steps_of(cents).operating()
    name = company.accounts[driver.account].name
    Step { division: driver.division, account: driver.account, name, gain, figure: sign * gain }
  })

  if not others.is_empty() {
    gain = rounded(others.sum(driver => driver.profit.operating()), i128(cents) * 10.pow(15 - 2))
    name = if others.size == 1 { "1 other" } else { "{others.size} others" }
    steps.push(Step { name, gain, figure: sign * gain })
  }

  steps.push(Step { name: "Currency", gain: whole.currency(), figure: sign * whole.currency() })
  left = sign * whole.total() - steps.sum(step => step.figure)
  if left != 0 { steps.push(Step { name: "Rounding", gain: 0, figure: left }) }
  Bridge { budget: sign * whole.budget, steps, actual: sign * whole.actual }
}
