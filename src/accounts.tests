const header = "account,name,parent,kind\n"

test "accounts can come in any order, and siblings keep theirs" {
  chart = parse(header + "s,Sales,p,income\nw,,c,expense\nc,Costs,p,Expense\np,Profit,,income\n")
  expect chart.accounts == [
    Account { id: "p", name: "Profit", kind: :income, line: 5, children: [1, 2] },
    Account { id: "s", name: "Sales", kind: :income, line: 2, level: 1 },
    Account { id: "c", name: "Costs", kind: :expense, line: 4, level: 1, children: [3] },
    Account { id: "w", name: "w", kind: :expense, line: 3, level: 2 },
  ]

  expect chart.find("c") == 2 and chart.find("Costs") is none
}

test "a spreadsheet's export is read" {
  chart = parse("\u{feff}Kind, Account ,Note,Parent,Name\r\n,,,,\r\nincome, p ,x,,\"Net, net\"\r\n")
  expect chart.accounts == [Account { id: "p", name: "Net, net", kind: :income, line: 3 }]
  expect chart.find("p") == 0
}

test "extra columns are ignored, even if two have one name or a row has nothing else" {
  text = each(
    "account,note,name,Note,parent,kind\np,x,P,y,,income\n",
    "account,name,parent,kind,note\np,P,,income,\n,,,,checked by Ann\n",
  )

  expect parse(text).accounts == [Account { id: "p", name: "P", kind: :income, line: 2 }]
}

test "a row that doesn't fit in the tree is refused" {
  (row, message) = each(
    (",A,p,income", "the account column is empty"),
    ("a,A,p,", "the kind column is empty"),
    ("a,A,p,asset", "the kind has to be income or expense"),
    ("p,A,,income", "the account 'p' is already on line 2"),
    ("a,A,x,income", "the parent 'x' isn't an account"),
    ("a,A,,income", "'a' needs a parent, since 'p' is already the bottom line"),
    ("a,A,a,income", "the parents of 'a' go round in a circle"),
    ("a,A,b,income\nb,B,a,income", "the parents of 'a' go round in a circle"),
    ("a,\"A,p,income", "a quote isn't closed"),
  )

  expect parse("{header}p,P,,income\n{row}\n") fails Problem { line: 3, message }
}

test "a file needs its columns and a bottom line" {
  expect parse(each("", "account,name,parent\n")) fails Problem {
    line: none,
    message: "the first row has to name the columns account,name,parent,kind",
  }

  expect parse(header) fails Problem {
    line: none,
    message: "one account, the bottom line, has to have no parent",
  }
}

test "a tree can have 1000 levels, and no more" {
  var text = header + "0,,,income\n"
  for level in 1..1000 { text.add("{level},,{level - 1},income\n") }
  expect parse(text).accounts.size == 1000
  expect parse(text + "1000,,999,income\n") fails Problem {
    line: 1002,
    message: "the tree has more than 1000 levels",
  }
}
