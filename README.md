# Budget variance bar table

This command shows a finance team how each division's results compare with its budget, and how much
of the difference came from exchange rates. It reads three CSV files and draws one SVG page, with an
income statement for the whole company and then one for each division.

Every row has a bar for the actual amount, a marker for the budget and a bar for the difference. Teal
raises profit and red lowers it. The difference has two parts, which add up to it exactly:

- The **operating difference** is what the business did, and is drawn solid. It's
  (actual − budget) × the planned rate.
- The **currency difference** is what the exchange rate did, and is drawn hatched. It's
  actual × (the actual rate − the planned rate).

The accounts that explain most of the difference get their own rows, and the rest are folded into
subtotals.

## A first run

From the top of the project, build the program and draw the company in example/:

    stet build
    tmp/main example/accounts.csv example/amounts.csv example/rates.csv --currency USD -o tmp/page.svg

Open tmp/page.svg in a browser, and point at a row for its full name and exact figures. The line under
the heading sums up the page:

    Net profit is 349 below budget: −305 from operations and −44 from currency, in USD thousands.

## The three files

To draw your own company, give the command three files like those in example/, in the same order.
Each is UTF-8 CSV with a header row. Columns can be in any order, and extra ones are ignored. A row
whose cells are all blank is skipped, however many it has, though it counts in line numbers.

**The accounts file** is the tree that all the divisions share. The example's begins like this:

    account,name,parent,kind
    net,Net profit,,income
    ebit,Operating profit,net,income
    gross,Gross profit,ebit,income
    revenue,Revenue,gross,income
    4000,Instruments,revenue,income

One account, the bottom line, has no parent. The kind is `income` or `expense`, and a subtotal such as
gross profit is `income`. Siblings are drawn in the file's order, above their subtotal. A blank name
is replaced by the account.

**The amounts file** has each division's budget and actual amount, in the local currency, for accounts
that have no children. A division can use several currencies. Here are two of the example's rows:

    division,account,currency,budget,actual
    North America,4000,USD,5200000,5609682.53
    Europe,4000,EUR,3600000,3189671.48

Division names that differ only in capitals are one division, but accounts and currencies have to
match exactly.

**The rates file** says what one unit of each currency is worth in the reporting currency, which
needn't be listed. In the example, a euro was planned at 1.08 dollars and turned out to be worth 1.16:

    currency,planned,actual
    EUR,1.08,1.16

**Write costs as positive numbers.** All the entries on expense accounts are added up, over all the
divisions, unrounded and at the planned rates. If both the budgets and the actuals come to less than
zero, the amounts file is refused. Any other negative amount, such as a refund, is taken as it is.

**Remove an export's totals and subtotals from the amounts first.** A division that's named "Total",
"Totals", "Grand total" or "All divisions", in any capitals, is refused unless it's the only one.

Some other mistakes in the files go unnoticed, so read [Limits](#limits) before you rely on a page.

## Options

| Option | What it does |
|-|-|
| `-c`, `--currency CODE` | Names the currency to report in. It's required. |
| `-o`, `--out FILE` | Saves the page or the CSV, in place of printing it. |
| `--title TEXT` | Sets the page's heading. |
| `--rows N` | Limits the rows on the page. N is 60 by default, and at least 3. |
| `--unit NAME` | Rounds to `exact` cents, `ones`, `thousands` or `millions`. By default it suits the amounts. |
| `--bridge N` | Draws a [bridge](#the-bridge) from budget to actual above the statements, naming the N largest drivers. It takes N + 5 of the rows, and has to leave 3. |
| `--threshold AMOUNT` | With `--bridge`, names no driver whose printed figure is smaller than AMOUNT, which is in the reporting currency and above zero. |
| `--csv` | With `--bridge`, gives the bridge as CSV in place of the page. It ignores a valid `--rows`, and is in cents unless `--unit` is given. |

The command exits with 1 for a mistake in an input, which it names by file and, if it has one, by
line. It exits with 2 for a wrong option or a file that can't be read or written.

## What gets a row

A row's **own size** is the size of its operating difference plus the size of its currency
difference, unrounded. An account explains its own size. A subtotal explains its own size, or the
most that any one line under it explains, whichever is larger. Lines get rows in that order, up to
the first that doesn't fit.

So a subtotal may keep a closed row, even one of zeros, when the larger account inside it just fails
to fit. Raise `--rows` to see that account.

If the divisions don't all fit, those whose bottom lines have the smallest own size share the last row.

## The bridge

The bridge says why the whole company's bottom line moved. This draws it above the statements:

    tmp/main example/accounts.csv example/amounts.csv example/rates.csv -c USD --bridge 3 -o tmp/page.svg

This gives the same bridge as CSV:

    tmp/main example/accounts.csv example/amounts.csv example/rates.csv -c USD --bridge 3 --csv

It prints:

    step,division,account,name,amount
    budget,,net,Net profit,2320450.00
    driver,Europe,4000,Instruments,-443154.80
    driver,North America,4000,Instruments,409682.53
    driver,North America,5000,Materials,-284777.54
    others,,,56 others,13278.00
    currency,,,Currency,-44488.43
    actual,,net,Net profit,1970989.76

A bridge goes from the budget to the actual result in these steps:

- **The N largest drivers** come first. A driver is one division's account, over all its currencies.
  They're ranked by the size of their operating differences, even if their rows are folded away. If
  two accounts have the same name, the page adds the code, as in "Travel [6400]". The CSV has every
  name whole and unchanged.
- **The others** are added up. A single leftover is named instead, unless it's below the threshold.
- **Currency** is the whole company's currency difference.
- **Rounding** comes last, if the printed figures wouldn't add up without it.

A step is signed by its effect on the bottom line. So North America's overspend on materials, which
is positive in its statement, is negative in the bridge to a profit. It's red in both.

**With `--threshold`,** each of those drivers whose printed figure is smaller, ignoring its sign, joins
the others. In thousands, `--threshold 50000` keeps a driver that prints as −50, and not one that
prints as −49. Currency and Rounding are shown however small they are.

- No driver is named while a larger one is among the others. Rounding can print 49,900 as 49 and
  49,200 as 50, and then both join the others.
- The unit can decide whether a driver is named. Give the same `--unit` to a page and its CSV, to be
  sure that they name the same ones.

## Limits

These can give a wrong or misleading result without a warning:

- A point is always a decimal point, so `1.050` is just over one, and never a thousand and fifty.
- An exponent is taken as exact, even if a spreadsheet shortened a longer amount to `1.23457E+12`.
- Nothing checks that the rates are into the currency of `-c`, or that a file wasn't cut short.
- Wrong signs aren't noticed unless all the costs together are negative in both columns. So negative
  income is accepted, and so are negative costs in just one column or in one small division.
- Subtotal rows under a name such as "Europe total" can't be recognized. They're drawn as a division,
  so the company's figures count their amounts twice.
- Punctuation that only looks alike makes two divisions, as "Côte d'Ivoire" does with a straight and
  a curly apostrophe. So does a dropped accent, as in "ILE-DE-FRANCE" and "Île-de-France".
- The Turkish ı and İ match i, so "Kır" and "Kir" are one division.
- Two drivers get no code if their names differ only in spacing, or only after the point where the
  page cuts them short. They then read the same.
- A spreadsheet that opens the CSV may take a name that starts with = for a formula.

A file that isn't UTF-8 makes the command exit with 2, and no line is named.

A file whose sums could overflow is refused, and each sum is also checked at run time.
Half a million entries take about half a second and 220 MB, with or without a short bridge. A page
that names all of them as drivers takes about 2 seconds and 1 GB. One that spreads them over 50,000
divisions and 50,000 accounts takes about 15 seconds.

## What's proved, and what's tested

`stet prove` checks the proofs, which hold for every input. `stet test --scripts` runs the tests, which
try only some.

The proofs begin with an entry that has been read, and end with the rows and the bridge that are
handed to the code that draws or writes them. They hold whenever a page or a CSV is made, and don't
say that one will be. They take the row limit, N, the unit and the threshold as given. That these are
the ones on your command line is only tested.

These things are proved about a row's figures:
- Operating plus currency is the total difference, and that's actual minus budget, in every unit.
- An amount is converted exactly, so a sum doesn't depend on how it's split into entries. A row's
  budget and actual are then rounded to the nearest unit.
- A difference is favorable only if it raises profit, and unfavorable only if it lowers it. It's
  neutral only if it's less than one printed unit.
- A percentage is withheld exactly when the budget is zero or has the opposite sign to the actual.
  Otherwise it's right to the nearest tenth. Both go by the unrounded amounts.

These are proved about a row that holds a single entry:
- A cost that rose in the reporting currency never has a favorable total. One that rose in its own
  currency never has a favorable operating part.
- If it met its local budget, it has no operating difference. If its rate was as planned, it has no
  currency difference.
- The actual rate has no effect on its operating difference, nor the budget on its currency difference.

These are proved about counting each amount once, before it's rounded to the page's unit:
- Booking an entry adds it to its own division's account, and to no other. The company's amount for
  an account is the sum of the divisions'.
- Every line of a statement is the sum of what was booked at or under its account, and the bottom
  line has all of it. An open subtotal is the sum of its rows, however much is folded.
- Folding changes no amount of a line that keeps its row. If there's a row for each statement, every
  division keeps its own. Otherwise each division that's named has its own bottom line, and together
  with the last row they add up to the company's.
- Each line that's left after folding becomes one row, with that line's figures.

These are proved about fitting the page:
- The statements never have more rows than their limit, and a bridge never has more than N + 5. That
  the two together keep within `--rows` is only tested.
- A line explains the largest own size at or under it, so a subtotal never ranks by the sum of
  smaller differences that cancel out.
- If there's a row for each statement, they all share one cutoff. An account or subtotal that explains
  more than the cutoff has a row. One that explains less is folded, though it may keep its row if it's
  the only such one among its siblings. That the cutoff is low enough to fill the page is only tested.

These are proved about the bridge, in every unit:
- Its budget plus its steps is exactly its actual. Both ends are the sum of all that was booked,
  rounded, and on a page they're the figures of the company's bottom line.
- Every driver is either named or among the others, once, and none of the others is larger than one
  that's named, before rounding. Without a threshold, the N largest are named, largest first, and so
  is a single leftover.
- No named driver's figure is smaller than the threshold. Of those that would be named without it,
  each stays, in the same order, unless its figure or a larger driver's is below the threshold.
- The threshold changes neither Budget, Currency and Actual, nor the statements' rows and figures.
- A named driver has its own division and account. Its figure is its row's operating figure, signed
  by its effect on the bottom line. The others' sum is rounded once, and Currency is the bottom
  line's figure.
- A Rounding step is never 0, and is at most one unit for each of the other steps.
- What the entries are worth at the actual rates has no effect on which drivers are named, their
  order or their figures, so long as the unit stays the same. Without `--unit`, a rate can change a
  page's unit, and with it the figures and which drivers reach the threshold.

The rest is only tested:
- Tests check how ties between drivers are broken, and which drivers show a code. They also check that,
  in a given unit, changing the file's actual rates changes only the bridge's Currency and Actual.
- They read back the bridge as it's drawn or written. That covers its figures, colors, flags, tooltips
  and waterfall, that a driver's division and code are whole and clear of other text, and the CSV's
  layout and quoting.
- They check that each account with entries has a line before folding, how ties are broken, which
  divisions share the last row, and the name and kind of a shared row.
- They check that the files are read and bad ones refused. That includes booking each row of the file
  once, with its own rates and its account's kind, telling the divisions apart by their names whatever
  their capitals, refusing total rows and negative costs, and giving each account the parent that the
  file names.
- They read back all that's drawn: the figures, colors, flags, percentages, tooltips and summary. They
  check that the bars, markers, diamonds and axes are on scales that the divisions share.
- They check that an axis label means the amount at its mark and is at least a space from the next,
  and that each title and each rate that moved is whole, on the page and clear of other text. Text is
  measured by an estimate of Helvetica's widths, which is checked for bold Latin, Greek and Cyrillic
  letters. A wider font could still overlap.
- They check that no name, in any script, reorders the figures or words beside it, so each rate reads
  from planned to actual. They use an outline of Unicode's rules for this, and not a browser.
- They check how the unit is chosen, how other text is cut to fit, and that the page is saved either
  whole or not at all.

src/companies.tests generates companies with a ladder of profits or a random tree, up to seven
divisions, and amounts that need rounding. Their pages are read back, in every unit, and
compared with src/model.tests, which works out each row and the bridge from the entries alone.
