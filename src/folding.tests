import ./samples { statements_of }

// Writes a line as `Parent(Child; Child)`.
fn outline(line: Line) -> Text {
  if line.parts.is_empty() { return line.heading.name }
  "{line.heading.name}({line.parts.map(outline).join("; ")})"
}

fn outlines(rows: Str, limit: RowLimit) -> List<Text> {
  fit(statements_of(rows), limit).map(statement => outline(statement.bottom_line))
}

const north = """
  North,goods,USD,1000,1010
  North,services,USD,500,501
  North,wages,USD,400,402
  North,rent,USD,50,50
  North,power,USD,10,90
  North,travel,USD,20,15
  North,grants,USD,5,5
  """

test "the accounts that explain most are opened first, however small their budgets" {
  (limit, expected) = each(
    (3, "Profit(Costs; 2 others: Revenue, Grants)"),
    (4, "Profit(Costs; 2 others: Revenue, Grants)"),
    (5, "Profit(Costs(Power; 3 others: Wages, Rent, Travel); 2 others: Revenue, Grants)"),
    (6, "Profit(Revenue; Costs(Power; 3 others: Wages, Rent, Travel); Grants)"),
    (9, "Profit(Revenue(Goods; Services); Costs(Power; Travel; 2 others: Wages, Rent); Grants)"),
    (10, "Profit(Revenue(Goods; Services); Costs(Wages; Rent; Power; Travel); Grants)"),
  )

  expect outlines(north, limit) == [expected]
}

test "a subtotal that's on budget is opened if large differences cancel out in it" {
  rows = "A,goods,USD,100,120\nA,services,USD,1,1\nA,wages,USD,100,150\nA,rent,USD,100,50\n"
  expect outlines(rows, 5) == ["Profit(Revenue; Costs(Wages; Rent))"]
}

test "the division with more to explain gets the rows" {
  rows = "A,goods,USD,900,901\nA,rent,USD,90,90\nB,goods,USD,9,9\nB,rent,USD,10,60\n"
  expect outlines(rows, 9)
    == ["Profit(Revenue; Costs(Rent))", "Profit", "Profit(Revenue; Costs(Rent))"]
}

test "when everything is on budget, the top levels are shown first" {
  rows = "A,goods,USD,9,9\nA,rent,USD,1,1\nB,goods,USD,9,9\nB,rent,USD,1,1\n"
  expect outlines(rows, 9) == List.filled(3, Text("Profit(Revenue; Costs)"))
}

test "folded costs are still a cost" {
  costs = fit(statements_of(north), 5)[0].bottom_line.parts[0]
  expect costs.parts[1].heading is Heading { kind: :expense, role: :remainder, .. }
}

test "a mix of costs and income is netted like its subtotal" {
  rows = "A,goods,USD,1,9\nA,rent,USD,5,5\nA,grants,USD,2,2\n"
  remainder = fit(statements_of(rows), 3)[0].bottom_line.parts[1]
  expect remainder.heading.name == "2 others, net: Costs, Grants"
  expect remainder.heading.kind == :income and remainder.amounts.actual == -3_00
}
