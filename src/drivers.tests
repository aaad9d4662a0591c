import ./companies { Company, Count, Recipe }
import ./model
import ./samples

// The names of the drivers that are named, and how many others there are.
fn ranked(rows: Str, limit: DriverLimit) -> (List<Text>, Int) {
  (chart, books) = samples.books_of(rows)
  ranking = Ranking.of(chart, books, limit)
  names = ranking.named.map(driver => {
    "{books.divisions.keys()[driver.division]} {chart.accounts[driver.account].id}"
  })

  (names, ranking.others.size)
}

test "the largest are named, whichever way they went, and so is a single leftover" {
  rows = "A,goods,USD,10,11\nA,rent,USD,10,14\nB,goods,USD,10,7\nB,rent,USD,10,8\n"
  expect ranked(rows, 2) == (["A rent", "B goods"], 2)
  expect ranked(rows, each(3, 4, Int.max_value()))
    == (["A rent", "B goods", "B rent", "A goods"], 0)
}

// Grants are higher in the tree than rent, but later in the file.
test "ties go to the division that's named first, and then by the accounts file" {
  rows = "Z,power,USD,1,1\nA,goods,USD,1,2\nZ,grants,USD,1,2\nZ,rent,USD,1,2\n"
  expect ranked(rows, 9) == (["Z rent", "Z grants", "A goods"], 0)
}

test "an account is a driver only if its currencies' operating differences don't cancel out" {
  rows = "A,goods,EUR,100,100\nA,rent,USD,10,15\nA,rent,EUR,10,6\nA,wages,USD,1,1.001\n"
  expect ranked(rows, 9) == (["A wages"], 0)
}

test "the drivers are the model's" (recipe: Recipe, count: Count) {
  company = Company.of(recipe)
  (chart, books) = company.books()
  ranking = Ranking.of(chart, books, count)
  (named, others) = model.drivers_of(company, count)
  expect ranking.others.size == others.size
  expect ranking.named.map(driver => {
    (books.divisions.keys()[driver.division], chart.accounts[driver.account].id, driver.gain())
  }) == named.map(driver => (driver.division, "{driver.account}", driver.profit.operating()))
}
