// Generated companies, and the three files that describe them.
import random { Rng }
import ./accounts { Chart }
import ./amounts_file
import ./ledger { Ledger }
import ./money { Kind }
import ./rates_file
import ./statements { Statement }

// `parent` is a position in the company's list, where the bottom line is first.
pub data Account { name: Text, kind: Kind, parent: Int? = none }

// Its rates are in units of 10^-12, which is the finest that a file can have.
pub data Currency { code: Text, planned: Int, actual: Int }

// A row of the amounts file. Its amounts are in thousandths of its currency.
pub data Entry { division: Text, account: Int, currency: Currency, budget: Int, actual: Int }

pub data Company { accounts: List<Account>, currencies: List<Currency>, entries: List<Entry> }

pub type Tree = three_levels | ladder | random

// Tiny amounts tie, cancel out and hit zero. Mixed ones need rounding, to a cent and to each unit.
pub type Sizes = tiny | mixed

// A test takes this as its parameter. Lists that Stet generates are mostly too short to fill a
// page, so the entries come from the seed.
pub data Recipe { tree: Tree, sizes: Sizes, seed: u32 }

// Half of these are so small that divisions may have to share a row.
pub type Limit = tight(Tight) | roomy(Roomy)
type Tight = Int where 3 <= it <= 7
type Roomy = Int where 8 <= it <= 80

pub fn Limit.rows(self) -> Int {
  match self {
    :tight(rows) => rows
    :roomy(rows) => rows
  }
}

// How many drivers to ask for. A company has anywhere from none to about 30.
pub type Count = Int where 1 <= it <= 12

// Puts a threshold at one driver's printed figure, or a thousandth to either side of it.
pub data Pick { driver: Count, nudge: Nudge }
type Nudge = Int where -1 <= it <= 1

pub fn Company.of(recipe: Recipe) -> Company {
  var rng = random.new(recipe.seed)
  tree = match recipe.tree {
    :three_levels => tree_of(three_levels)
    :ladder => tree_of(ladder)
    :random => random_tree(edit rng)
  }

  var currencies: List<Currency> = [Currency { code: "USD", planned: par, actual: par }]
  for code in ["EUR", "GBP"] {
    planned = random_rate(edit rng, recipe.sizes)
    currencies.push(Currency { code, planned, actual: random_rate(edit rng, recipe.sizes) })
  }

  entries = random_entries(edit rng, tree, currencies, recipe.sizes)
  Company { accounts: tree, currencies, entries }.acceptable()
}

// Whether the budgets and the actuals of its costs both come to less than zero, at planned rates.
pub fn Company.has_negative_costs(self) -> Bool {
  costs = @entries.filter(entry => @accounts[entry.account].kind == :expense)
  costs.sum(entry => i128(entry.budget) * entry.currency.planned) < 0
    and costs.sum(entry => i128(entry.actual) * entry.currency.planned) < 0
}

// Turning every sign around mends negative costs, and keeps each tie and each sum of zero.
fn Company.acceptable(self) -> Company {
  if not @has_negative_costs() { return self }
  entries = @entries.map(entry => Entry { ..entry, budget: -entry.budget, actual: -entry.actual })
  Company { ..self, entries }
}

// Changes one budget for each division and currency, so that together they come to no profit.
pub fn Company.planned_to_break_even(self) -> Company {
  var entries = List<Entry>()
  for _, group in @entries.group_by(entry => (entry.division, entry.currency.code)) {
    others = group[1..].sum(entry => @sign_of(entry) * entry.budget)
    entries.push(Entry { ..group[0], budget: -@sign_of(group[0]) * others })
    entries.extend(group[1..])
  }

  Company { ..self, entries }.acceptable()
}

fn Company.sign_of(self, entry: Entry) -> Int {
  if @accounts[entry.account].kind == :income { 1 } else { -1 }
}

// ## Trees

// Each row has a name, its parent's name and a kind.
const three_levels: List<(Text, Text, Kind)> = [
  ("Profit", "", :income),
  ("Revenue", "Profit", :income),
  ("Goods", "Revenue", :income),
  ("Services", "Revenue", :income),
  ("Returns", "Revenue", :expense),
  ("Costs", "Profit", :expense),
  ("Wages", "Costs", :expense),
  ("Rent", "Costs", :expense),
  ("Power", "Costs", :expense),
  ("Travel", "Costs", :expense),
  ("Grants", "Profit", :income),
]

// Each profit is the one before it and a few more lines. Recharges are an income among the costs.
const ladder: List<(Text, Text, Kind)> = [
  ("Net profit", "", :income),
  ("Profit before tax", "Net profit", :income),
  ("Operating profit", "Profit before tax", :income),
  ("Gross profit", "Operating profit", :income),
  ("Revenue", "Gross profit", :income),
  ("Goods", "Revenue", :income),
  ("Returns", "Revenue", :expense),
  ("Cost of sales", "Gross profit", :expense),
  ("Overheads", "Operating profit", :expense),
  ("Wages", "Overheads", :expense),
  ("Recharges", "Overheads", :income),
  ("Rent", "Overheads", :expense),
  ("Travel", "Overheads", :expense),
  ("Interest earned", "Profit before tax", :income),
  ("Interest paid", "Profit before tax", :expense),
  ("Tax", "Net profit", :expense),
]

fn tree_of(rows: [(Text, Text, Kind)]) -> List<Account> {
  rows.map(((name, parent, kind)) => {
    Account { name, kind, parent: rows.find_where(row => row.0 == parent) }
  })
}

// Any shape, with any kinds. It may be just a bottom line, and that may be a cost.
fn random_tree(edit rng: Rng) -> List<Account> {
  var tree = List<Account>()
  for at in 0..=rng.below(16) {
    parent: Int? = if at == 0 { none } else { rng.below(at) }
    tree.push(Account { name: "A{at}", kind: one_of(edit rng, Kind.all), parent })
  }

  tree
}

// ## Rates and amounts

const par = 1_000_000_000_000

fn one_of<T: Copy>(edit rng: Rng, choices: [T]) -> T { choices[rng.below(choices.size)] }

fn random_rate(edit rng: Rng, sizes: Sizes) -> Int {
  round = one_of(edit rng, [par / 2, par, 5 * par / 4, 2 * par])
  if sizes == :tiny or rng.chance(0.3) { return round }
  1 + rng.below(one_of(edit rng, [par / 100, 2 * par, 3000 * par]))
}

fn random_entries(
  edit rng: Rng,
  tree: [Account],
  currencies: [Currency],
  sizes: Sizes,
) -> List<Entry> {
  leaves = List.filled_by(tree.size, at => at).filter(at => tree.all(each => each.parent != at))
  divisions = 1 + rng.below(7)
  magnitude = rng.below(11)
  var entries = Map<(Text, Int, Text), Entry>()
  for _ in 0..=rng.below(40) {
    step = if sizes == :tiny { 1000 } else { 10.pow(magnitude + rng.below(3)) }
    budget = random_amount(edit rng, step, sizes)
    entry = Entry {
      division: "Division {rng.below(divisions)}",
      account: one_of(edit rng, leaves),
      currency: one_of(edit rng, currencies),
      budget,
      actual: if rng.chance(0.2) { budget } else { random_amount(edit rng, step, sizes) },
    }

    entries[(entry.division, entry.account, entry.currency.code)] = entry
  }

  entries.values()
}

// Some are a multiple of half a step, so that rounding meets exact halves.
fn random_amount(edit rng: Rng, step: Int, sizes: Sizes) -> Int {
  if sizes == :tiny { return step * (rng.below(5) - 1) }
  if rng.chance(0.4) { step * (rng.below(12) - 3) / 2 } else { rng.below(12 * step) - 3 * step }
}

// ## The files

fn decimal(units: Int, places: Int) -> Text {
  one = 10.pow(places)
  "{if units < 0 { "-" } else { "" }}{units.abs() / one}.{(units.abs() % one).zero_pad(places)}"
}

pub fn Company.accounts_csv(self) -> Text {
  var text = "account,name,parent,kind\n"
  for at, account in @accounts {
    parent = account.parent.map(position => "{position}") else ""
    text.add("{at},{account.name},{parent},{account.kind}\n")
  }

  text
}

pub fn Company.rates_csv(self) -> Text {
  rows =
    @currencies.map(each => "{each.code},{decimal(each.planned, 12)},{decimal(each.actual, 12)}\n")
  "currency,planned,actual\n" + rows.join("")
}

pub fn Company.amounts_csv(self) -> Text {
  var text = "division,account,currency,budget,actual\n"
  for entry in @entries {
    text.add("{entry.division},{entry.account},{entry.currency.code},")
    text.add("{decimal(entry.budget, 3)},{decimal(entry.actual, 3)}\n")
  }

  text
}

// What the program reads from the files.
pub fn Company.books(self) -> (Chart, Ledger) {
  chart = accounts.parse(@accounts_csv())
  rates = rates_file.parse(@rates_csv(), "USD")
  books = amounts_file.parse(@amounts_csv(), chart, rates)
  (chart, books)
}

// What the program makes of the files, before it folds anything.
pub fn Company.statements(self) -> List<Statement> {
  (chart, books) = @books()
  statements.build(chart, books)
}
