import ./samples { books_of, in_cents }

test "the divisions are consolidated account by account" {
  (chart, books) = books_of("A,goods,USD,1,2\nB,goods,USD,10,20\nB,rent,USD,3,4\n")
  expect books.consolidated().map((account, amounts) => (chart.accounts[account].id, amounts))
    == [("goods", in_cents(11_00, 22_00, 22_00)), ("rent", in_cents(-3_00, -4_00, -4_00))]
}
