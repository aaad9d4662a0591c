# Budget variance bar table

Draws an income statement against its budget as one SVG page, for the whole company and then for
each division. Every row has an actual bar, a budget marker and a difference bar, whose operating
part is solid and whose currency part is hatched. Teal raises profit and red lowers it. The accounts
that explain most of the difference get their own rows, and the rest are folded into subtotals.

## Running it

    stet build
    tmp/main example/accounts.csv example/amounts.csv example/rates.csv --currency USD -o tmp/page.svg

Open the page in a browser, and point at a row for its full name and exact figures.

| Option | Meaning |
|-|-|
| `-c`, `--currency CODE` | The currency to report in. It's required. |
| `-o`, `--out FILE` | Save the page, in place of printing it. |
| `--title TEXT` | The page's heading. |
| `--rows N` | The most rows on the page: 60 by default, and at least 3. |
| `--unit NAME` | Round to `exact` cents, `ones`, `thousands` or `millions`. By default it suits the amounts. |

It exits with 1 for a mistake in an input, which it names by file and line, and with 2 for a wrong
option or a file that can't be read or written.

## The three files

They're UTF-8 CSV with a header row. Columns can be in any order, and extra ones are ignored.

- **Accounts** have `account,name,parent,kind`. One account, the bottom line, has no parent. The
  kind is `income` or `expense`, and a subtotal such as gross profit is `income`. Siblings are drawn
  in the file's order, above their subtotal. A blank name is replaced by the account.
- **Amounts** have `division,account,currency,budget,actual`, in the local currency, for accounts
  that have no children. Write costs as positive numbers. A division can use several currencies.
  Names that differ only in capitals are one division, but accounts and currencies match exactly.
  The Turkish ı and İ match i, so "Kır" and "Kir" are one division. A dropped accent makes a
  different division, so "ILE-DE-FRANCE" and "Île-de-France" are two.
- **Rates** have `currency,planned,actual`, and say what one unit is worth in the reporting currency,
  which needn't be listed.

**Remove an export's totals and subtotals from the amounts first.** A division that's named "Total",
"Totals", "Grand total" or "All divisions", in any capitals, is refused unless it's the only one.
Subtotal rows under any other name, such as "Europe total", can't be recognized. They're drawn as a
division, so the company's figures count their amounts twice.

The operating difference is (actual − budget) × the planned rate. The currency difference is
actual × (the actual rate − the planned rate).

## What's proved, and what's tested

The proofs begin with an entry that has been read, and end with the rows that are handed to the
drawing code. They hold whenever a page is made, and don't say that one will be.

Proved, about a row's figures:
- Operating plus currency is the total difference, and that's actual minus budget, in every unit.
- An amount is converted exactly, so a sum doesn't depend on how it's split into entries. A row's
  budget and actual are then rounded to the nearest unit.
- A difference is favorable only if it raises profit, and unfavorable only if it lowers it. It's
  neutral only if it's less than one printed unit. An entry's cost that rose in the reporting
  currency never has a favorable total, and one that rose locally never has a favorable operating part.
- An entry that met its local budget has no operating difference, and one whose rate was as planned
  has no currency difference. The actual rate has no effect on its operating difference, nor the
  budget on its currency difference.
- A percentage is withheld exactly when the budget is zero or has the opposite sign to the actual.
  Otherwise it's right to the nearest tenth. Both go by the unrounded amounts.

Proved, about counting each amount once, before it's rounded to the page's unit:
- Booking an entry adds it to its own division's account, and to no other. The company's amount for
  an account is the sum of the divisions'.
- Every line of a statement is the sum of what was booked at or under its account, and the bottom
  line has all of it. An open subtotal is the sum of its rows, however much is folded.
- Folding changes no amount of a line that keeps its row. If there's a row for each statement, every
  division keeps its own. Otherwise each division that's named has its own bottom line, and together
  with the last row they add up to the company's.
- Each line that's left after folding becomes one row, with that line's figures.

Proved, about fitting the page:
- There are never more rows than the limit.
- If there's a row for each statement, one cutoff holds for the accounts and subtotals in all of
  them. One that explains more than that has a row. One that explains less has a row only if none of
  its siblings is below the cutoff too.

Only tested:
- That each account with entries has a line before folding, how much a line explains, and that the
  cutoff is low enough to fill the page. Also how ties are broken, which divisions share the last
  row, and the name and kind of a shared row.
- Reading the files and refusing bad ones. That includes booking each row of the file once, with
  its own rates and its account's kind, telling the divisions apart by their names whatever their
  capitals, refusing total rows, and giving each account the parent that the file names.
- All that's drawn: the figures, colors, flags, percentages, tooltips and summary, and that the bars,
  markers, diamonds and axes are on scales that the divisions share.
- That an axis label means the amount at its mark, and that each title and each rate that moved is
  whole, on the page and clear of other text. Text is measured by an estimate of Helvetica's widths,
  which is checked for bold Latin, Greek and Cyrillic letters. A much wider font could still overlap.
- Choosing the unit, cutting other text to fit, and saving the page all or nothing.

src/companies.tests generates companies with a ladder of profits or a random tree, up to seven
divisions, and amounts that need rounding. Their pages are read back, in every unit, and
compared with src/model.tests, which works out each row from the entries alone.

A file whose sums could overflow is refused, and each sum is also checked at run time.
Half a million entries take about half a second and 220 MB.
