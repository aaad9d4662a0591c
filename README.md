# Budget variance bar table

Draws an income statement against its budget as one SVG page, for the whole company and then for
each division. Every row has an actual bar, a budget marker and a difference bar, whose operating
part is solid and whose currency part is hatched. Teal raises profit and red lowers it. The accounts
that explain most of the difference get their own rows, and the rest are folded into subtotals.

## Running it

    stet build
    tmp/main example/accounts.csv example/amounts.csv example/rates.csv --currency USD -o tmp/page.svg

Open the page in a browser, and point at a row for its full name and exact figures.

| Option | Meaning |
|-|-|
| `-c`, `--currency CODE` | The currency to report in. It's required. |
| `-o`, `--out FILE` | Save the page or the CSV, in place of printing it. |
| `--title TEXT` | The page's heading. |
| `--rows N` | The most rows on the page: 60 by default, and at least 3. |
| `--unit NAME` | Round to `exact` cents, `ones`, `thousands` or `millions`. By default it suits the amounts. |
| `--bridge N` | Draw a bridge from budget to actual above the statements, naming the N largest drivers. It takes N + 5 of the rows, and has to leave 3. |
| `--threshold AMOUNT` | With `--bridge`, name no driver whose printed figure is smaller than AMOUNT, which is in the reporting currency and above zero. |
| `--csv` | With `--bridge`, give the bridge as CSV in place of the page. It ignores a valid `--rows`, and is in cents unless `--unit` is given. |

It exits with 1 for a mistake in an input, which it names by file and, if it has one, by line. It
exits with 2 for a wrong option or a file that can't be read or written.

## What gets a row

A row's **own size** is the size of its operating difference plus the size of its currency
difference, unrounded. An account explains its own size. A subtotal explains its own size, or the
most that any one line under it explains, whichever is larger. Lines get rows in that order, up to
the first that doesn't fit.

So a subtotal may keep a closed row, even one of zeros, when the larger account inside it just fails
to fit. Raise `--rows` to see that account.

If the divisions don't all fit, those whose bottom lines have the smallest own size share the last row.

## The bridge

The bridge says why the whole company's bottom line moved. It goes from the budget to the actual
result in these steps:

- **The N largest drivers.** A driver is one division's account, over all its currencies. They're
  ranked by the size of their operating differences, even if their rows are folded away. If two
  accounts have the same name, the page adds the code, as in "Travel [6400]".
- **The others,** added up. A single leftover is named instead, unless it's below the threshold.
- **Currency,** for the whole company.
- **Rounding,** if the printed figures wouldn't add up without it.

A step is signed by its effect on the bottom line. So an overspend that's +70 in its statement is −70
in the bridge to a profit, and is red in both. With `--csv`, a bridge looks like this:

    step,division,account,name,amount
    budget,,profit,Profit,5100.00
    driver,Europe,sales,Sales,-110.00
    driver,East,wages,Wages,-70.00
    others,,,3 others,45.50
    currency,,,Currency,-409.50
    actual,,profit,Profit,4556.00

Names are written unchanged, so a spreadsheet may take one that starts with = for a formula.

**With `--threshold`,** each of those drivers whose printed figure is smaller, ignoring its sign, joins
the others. In thousands, `--threshold 50000` keeps a driver that prints as −50, and not one that
prints as −49. Currency and Rounding are shown however small they are.

- No driver is named while a larger one is among the others. Rounding can print 49,900 as 49 and
  49,200 as 50, and then both join the others.
- The unit can decide whether a driver is named. Give the same `--unit` to a page and its CSV, to be
  sure that they name the same ones.

## The three files

They're UTF-8 CSV with a header row. Columns can be in any order, and extra ones are ignored.
A row whose cells are all blank is skipped, however many it has, though it counts in line numbers.

- **Accounts** have `account,name,parent,kind`. One account, the bottom line, has no parent. The
  kind is `income` or `expense`, and a subtotal such as gross profit is `income`. Siblings are drawn
  in the file's order, above their subtotal. A blank name is replaced by the account.
- **Amounts** have `division,account,currency,budget,actual`, in the local currency, for accounts
  that have no children. A division can use several currencies.
  Names that differ only in capitals are one division, but accounts and currencies match exactly.
  The Turkish ı and İ match i, so "Kır" and "Kir" are one division. A dropped accent makes a
  different division, so "ILE-DE-FRANCE" and "Île-de-France" are two.
- **Rates** have `currency,planned,actual`, and say what one unit is worth in the reporting currency,
  which needn't be listed.

**Write costs as positive numbers.** All the entries on expense accounts are added up, over all the
divisions, unrounded and at the planned rates. If both the budgets and the actuals come to less than
zero, the amounts file is refused. Any other negative amount, such as a refund, is taken as it is.
So other wrong signs aren't noticed, such as negative income, or negative costs in just one column or
in one small division.

**Remove an export's totals and subtotals from the amounts first.** A division that's named "Total",
"Totals", "Grand total" or "All divisions", in any capitals, is refused unless it's the only one.
Subtotal rows under any other name, such as "Europe total", can't be recognized. They're drawn as a
division, so the company's figures count their amounts twice.

The operating difference is (actual − budget) × the planned rate. The currency difference is
actual × (the actual rate − the planned rate).

## What's proved, and what's tested

The proofs begin with an entry that has been read, and end with the rows and the bridge that are
handed to the code that draws or writes them. They hold whenever a page or a CSV is made, and don't
say that one will be. They take the row limit, N, the unit and the threshold as given. That these are
the ones on your command line is only tested.

Proved, about a row's figures:
- Operating plus currency is the total difference, and that's actual minus budget, in every unit.
- An amount is converted exactly, so a sum doesn't depend on how it's split into entries. A row's
  budget and actual are then rounded to the nearest unit.
- A difference is favorable only if it raises profit, and unfavorable only if it lowers it. It's
  neutral only if it's less than one printed unit.
- A percentage is withheld exactly when the budget is zero or has the opposite sign to the actual.
  Otherwise it's right to the nearest tenth. Both go by the unrounded amounts.

Proved, about a row that holds a single entry:
- A cost that rose in the reporting currency never has a favorable total. One that rose in its own
  currency never has a favorable operating part.
- If it met its local budget, it has no operating difference. If its rate was as planned, it has no
  currency difference.
- The actual rate has no effect on its operating difference, nor the budget on its currency difference.

Proved, about counting each amount once, before it's rounded to the page's unit:
- Booking an entry adds it to its own division's account, and to no other. The company's amount for
  an account is the sum of the divisions'.
- Every line of a statement is the sum of what was booked at or under its account, and the bottom
  line has all of it. An open subtotal is the sum of its rows, however much is folded.
- Folding changes no amount of a line that keeps its row. If there's a row for each statement, every
  division keeps its own. Otherwise each division that's named has its own bottom line, and together
  with the last row they add up to the company's.
- Each line that's left after folding becomes one row, with that line's figures.

Proved, about fitting the page:
- The statements never have more rows than their limit, and a bridge never has more than N + 5. That
  the two together keep within `--rows` is only tested.
- A line explains the largest own size at or under it, so a subtotal never ranks by the sum of
  smaller differences that cancel out.
- If there's a row for each statement, they all share one cutoff. An account or subtotal that explains
  more than the cutoff has a row. One that explains less is folded, though it may keep its row if it's
  the only such one among its siblings. That the cutoff is low enough to fill the page is only tested.

Proved, about the bridge, in every unit:
- Its budget plus its steps is exactly its actual. Both ends are the sum of all that was booked,
  rounded, and on a page they're the figures of the company's bottom line.
- Every driver is either named or among the others, once, and none of the others is larger than one
  that's named, before rounding. Without a threshold, the N largest are named, largest first, and so
  is a single leftover.
- No named driver's figure is smaller than the threshold. Of those that would be named without it,
  each stays, in the same order, unless its figure or a larger driver's is below the threshold.
- The threshold changes neither Budget, Currency and Actual, nor the statements' rows and figures.
- A named driver has its own division and account. Its figure is its row's operating figure, signed
  by its effect on the bottom line. The others' sum is rounded once, and Currency is the bottom
  line's figure.
- A Rounding step is never 0, and is at most one unit for each of the other steps.
- What the entries are worth at the actual rates has no effect on which drivers are named, their
  order or their figures, so long as the unit stays the same. Without `--unit`, a rate can change a
  page's unit, and with it the figures and which drivers reach the threshold.

Only tested:
- How ties between drivers are broken, and which drivers show a code. Also that, in a given unit,
  changing the file's actual rates changes only the bridge's Currency and Actual.
- The bridge as it's drawn or written: its figures, colors, flags, tooltips and waterfall, that a
  driver's division and code are whole and clear of other text, and the CSV's layout and quoting.
- That each account with entries has a line before folding. Also how ties are broken, which divisions
  share the last row, and the name and kind of a shared row.
- Reading the files and refusing bad ones. That includes booking each row of the file once, with
  its own rates and its account's kind, telling the divisions apart by their names whatever their
  capitals, refusing total rows and negative costs, and giving each account the parent that the file
  names.
- All that's drawn: the figures, colors, flags, percentages, tooltips and summary, and that the bars,
  markers, diamonds and axes are on scales that the divisions share.
- That an axis label means the amount at its mark and is at least a space from the next, and that
  each title and each rate that moved is whole, on the page and clear of other text. Text is measured
  by an estimate of Helvetica's widths, which is checked for bold Latin, Greek and Cyrillic letters.
  A wider font could still overlap.
- That no name, in any script, reorders the figures or words beside it, so each rate reads from
  planned to actual. The tests use an outline of Unicode's rules for this, and not a browser.
- Choosing the unit, cutting other text to fit, and saving the page all or nothing.

src/companies.tests generates companies with a ladder of profits or a random tree, up to seven
divisions, and amounts that need rounding. Their pages are read back, in every unit, and
compared with src/model.tests, which works out each row and the bridge from the entries alone.

A file whose sums could overflow is refused, and each sum is also checked at run time.
Half a million entries take about half a second and 220 MB, with or without a short bridge. A page
that names all of them as drivers takes about 2 seconds and 1 GB. One that spreads them over 50,000
divisions and 50,000 accounts takes about 15 seconds.
