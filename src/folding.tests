import ./companies { Company, Limit, Recipe }
import ./comparison { expect_same_statements }
import ./model
import ./samples { cents, statements_of }

// Writes a line as `Parent(Child; Child)`.
fn outline(line: Line) -> Text {
  if line.parts.is_empty() { return line.heading.name }
  "{line.heading.name}({line.parts.map(outline).join("; ")})"
}

fn outlines(rows: Str, limit: RowLimit) -> List<Text> {
  fit(statements_of(rows), limit).map(statement => outline(statement.bottom_line))
}

const north = """
  North,goods,USD,1000,1010
  North,services,USD,500,501
  North,wages,USD,400,402
  North,rent,USD,50,50
  North,power,USD,10,90
  North,travel,USD,20,15
  North,grants,USD,5,5
  """

test "the accounts that explain most are opened first, however small their budgets" {
  (limit, expected) = each(
    (3, "Profit(Costs; 2 others: Revenue, Grants)"),
    (4, "Profit(Costs; 2 others: Revenue, Grants)"),
    (5, "Profit(Costs(Power; 3 others: Wages, Rent, Travel); 2 others: Revenue, Grants)"),
    (6, "Profit(Revenue; Costs(Power; 3 others: Wages, Rent, Travel); Grants)"),
    (9, "Profit(Revenue(Goods; Services); Costs(Power; Travel; 2 others: Wages, Rent); Grants)"),
    (10, "Profit(Revenue(Goods; Services); Costs(Wages; Rent; Power; Travel); Grants)"),
  )

  expect outlines(north, limit) == [expected]
}

test "a subtotal that's on budget is opened if large differences cancel out in it" {
  rows = "A,goods,USD,100,120\nA,services,USD,1,1\nA,wages,USD,100,150\nA,rent,USD,100,50\n"
  expect outlines(rows, 5) == ["Profit(Revenue; Costs(Wages; Rent))"]
}

test "the division with more to explain gets the rows" {
  rows = "A,goods,USD,900,901\nA,rent,USD,90,90\nB,goods,USD,9,9\nB,rent,USD,10,60\n"
  expect outlines(rows, 9)
    == ["Profit(Revenue; Costs(Rent))", "Profit", "Profit(Revenue; Costs(Rent))"]
}

test "when everything is on budget, the top levels are shown first" {
  rows = "A,goods,USD,9,9\nA,rent,USD,1,1\nB,goods,USD,9,9\nB,rent,USD,1,1\n"
  expect outlines(rows, 9) == List.filled(3, Text("Profit(Revenue; Costs)"))
}

test "folded costs are still a cost" {
  costs = fit(statements_of(north), 5)[0].bottom_line.parts[0]
  expect costs.parts[1].heading is Heading { kind: :expense, role: :remainder, .. }
}

test "a mix of costs and income is netted like its subtotal" {
  rows = "A,goods,USD,1,9\nA,rent,USD,5,5\nA,grants,USD,2,2\n"
  remainder = fit(statements_of(rows), 3)[0].bottom_line.parts[1]
  expect remainder.heading.name == "2 others, net: Costs, Grants"
  expect remainder.heading.kind == :income and remainder.amounts.actual == cents(-3_00)
}

test "divisions that don't fit share the last row" {
  all = statements_of("A,goods,USD,10,11\nB,rent,USD,5,9\nC,goods,USD,20,22\nD,goods,USD,9,1\n")
  expect fit(all, 5).map(each => each.title) == ["All divisions", "A", "B", "C", "D"]

  page = fit(all, 4)
  expect page.map(each => each.title) == ["All divisions", "B", "D", "2 other divisions"]
  expect page[3].bottom_line.amounts.budget == cents(30_00)
  expect page[3].bottom_line.amounts.actual == cents(33_00)
}

test "a page is folded as the model folds it, a line at a time" (recipe: Recipe, limit: Limit) {
  company = Company.of(recipe)
  page = fit(company.statements(), limit.rows())
  expect_same_statements(company, page, model.page_of(company, limit.rows()))
}

// How much the entries explain, for the lines that have a row and for those that don't.
data Sizes { chosen: List<Unrounded> = [], folded: List<Unrounded> = [] }

// A line whose siblings all have rows may have got its own for free, so the smallest of a full set
// isn't noted.
fn Sizes.note(edit self, company: Company, whole: model.Line, shown: Line) {
  var with_rows = List<Unrounded>()
  for part in whole.parts {
    explained = model.explained_by(company, part)
    if shown.parts.first_where(row => row.heading.name == part.name) is some(row) {
      with_rows.push(explained)
      @note(company, part, row)
    } else {
      @folded.push(explained)
    }
  }

  with_rows.sort()
  is_full = with_rows.size > 1 and with_rows.size == whole.parts.size
  @chosen.extend(with_rows[Int(is_full)..])
}

// This doesn't use the model's folding, which could share a mistake in the rule.
test "the page is filled, and nothing is folded to make room for something smaller" (
  recipe: Recipe,
  limit: Limit,
) {
  company = Company.of(recipe)
  all = company.statements()
  page = fit(all, limit.rows())

  // Opening a subtotal takes two rows at most, so at most one can be left over.
  expect min(row_count(all), limit.rows() - 1) <= row_count(page) <= limit.rows()

  var sizes = Sizes {}
  for whole in model.statements_of(company) {
    shown = page.first_where(each => each.title == whole.title)
    if all.size <= limit.rows() {
      sizes.note(company, whole.bottom_line, (shown else panic("it has a row")).bottom_line)
    } else if whole.title != "All divisions" {
      edit noted = if shown is none { sizes.folded } else { sizes.chosen }
      noted.push(model.own_size(company, whole.bottom_line))
    }
  }

  expect sizes.chosen.all(shown => sizes.folded.all(hidden => hidden <= shown))
}
