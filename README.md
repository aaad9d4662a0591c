# Budget variance bar table

Draws an income statement against its budget as one SVG page, for the whole company and then for
each division. Every row has an actual bar, a budget marker and a difference bar, whose operating
part is solid and whose currency part is hatched. Teal raises profit and red lowers it. The accounts
that explain most of the difference get their own rows, and the rest are folded into subtotals.

## Running it

    stet build
    tmp/main example/accounts.csv example/amounts.csv example/rates.csv --currency USD -o tmp/page.svg

Open the page in a browser, and point at a row for its full name and exact figures.

| Option | Meaning |
|-|-|
| `-c`, `--currency CODE` | The currency to report in. It's required. |
| `-o`, `--out FILE` | Save the page, in place of printing it. |
| `--title TEXT` | The page's heading. |
| `--rows N` | The most rows on the page: 60 by default, and at least 3. |
| `--unit NAME` | Round to `exact` cents, `ones`, `thousands` or `millions`. By default it suits the amounts. |

It exits with 1 for a mistake in an input, which it names by file and line, and with 2 for a wrong
option or a file that can't be read or written.

## The three files

They're UTF-8 CSV with a header row. Columns can be in any order, and extra ones are ignored.

- **Accounts** have `account,name,parent,kind`. One account, the bottom line, has no parent. The
  kind is `income` or `expense`, and a subtotal such as gross profit is `income`. Siblings are drawn
  in the file's order, above their subtotal. A blank name is replaced by the account.
- **Amounts** have `division,account,currency,budget,actual`, in the local currency, for accounts
  that have no children. Write costs as positive numbers. A division can use several currencies.
- **Rates** have `currency,planned,actual`, and say what one unit is worth in the reporting currency,
  which needn't be listed.

The operating difference is (actual − budget) × the planned rate. The currency difference is
actual × (the actual rate − the planned rate).

## What's proved, and what's tested

Proved, about the figures that are handed to the drawing code:
- Operating plus currency is the total difference, and that's actual minus budget, in every unit.
- An amount is converted to the nearest cent, and a budget or an actual is rounded to the nearest unit.
- A difference is favorable only if it raises profit, and unfavorable only if it lowers it. It's
  neutral only if it's less than one printed unit. A cost that rose in the reporting currency
  never has a favorable total, and one that rose locally never has a favorable operating part.
- An entry that met its local budget has no operating difference, and one whose rate was as planned
  has no currency difference.
- A percentage is withheld exactly when the budget is zero or has the opposite sign to the actual.
  Otherwise it's right to the nearest tenth.
- Before rounding, an open subtotal is the sum of its rows. Folding accounts changes no statement's
  bottom line, and folding never leaves more rows than the limit.

Only tested:
- That each entry reaches the right rows, once, and that the SVG shows the right figures, colors and
  bar lengths on scales that the divisions share. Generated pages are read back and compared with a
  plain model.
- Which accounts and divisions are folded, and the sum of the divisions that don't fit.
- Reading the files and refusing bad ones, fitting text, and saving the page all or nothing.

Sums are checked for overflow at run time. Half a million entries take about half a second and 220 MB.
