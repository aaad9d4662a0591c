# Notes

## Open questions about the spec
None.

## Rules that must always hold
1. On every row, the operating and currency differences add up exactly to the total difference,
   even as they're printed after rounding.
2. Color follows the effect on profit. A higher cost never looks like good news.
3. A percentage is withheld when the budget is zero or has the opposite sign, and only then.
4. A move in an exchange rate is never shown as performance, nor performance as a currency effect.
5. Every amount is counted once. Each subtotal is the sum of its rows, however much is folded.
6. The statement fits the page, and no account is folded away to make room for a smaller one. Nor is
   one folded for a subtotal, unless that or a line under it has an own size at least as large.
7. The same amount has the same length in every division.
8. No entry is counted twice because of how its division's name is capitalized.
9. An axis label means the amount at its mark, and is at least a space from its neighbors.
10. Every division's title, and every used rate that moved, can be read in full, without overlapping
    other text or leaving the page. So can a driver's division and its account's code.
11. The bridge closes. In every unit, its printed budget plus its printed steps is exactly its printed
    actual, and both ends are the company's bottom line as the statements print it.
12. Every driver is counted once, and none that's among the others is larger than one that's named.
13. In a given unit, no move in an actual exchange rate changes which drivers are named, their order,
    or their figures.
14. No named driver's printed figure is smaller than the threshold.
15. The threshold never changes the bridge's Budget, Currency or Actual, nor the statements' rows and
    figures.
16. Every rate that moved reads from planned to actual, left to right. No name, in any script, reorders
    the figures or words beside it.

## Other rules that a user would notice
- "The opposite sign" is the opposite of the actual amount's, as when a planned profit becomes a
  loss. An actual amount of zero has no sign, so it gets its 100%.
- The part of a difference that needs both a new amount and a new rate is a currency effect.
- There are two scales, one for amounts and one for differences. All the divisions share each.
- Entries are converted and added up without rounding. Each row is then rounded, with halves away
  from zero.
- A printed difference is the gap between rounded amounts, so it can be up to one unit from the exact
  one, and may overstate it. In millions, 1,499,999 against 1,500,001 prints as 1, 2 and +1.
- A rounded column may not add up. That goes for `--unit exact` too, which rounds to cents.
- Bars and tooltips are to the cent, whatever the unit. Percentages use unrounded amounts, so a
  budget that only prints as 0 has a percentage.
- A percentage is of the budget's size, so it has the difference's sign. From 1,000% it reads `>+999%`.
- A difference points the way of its number: in a statement, overspending is positive, goes right,
  and is red.
- Each part of a difference has its own color. If they pull apart, a diamond marks the total.
- The automatic unit is the finest that keeps amounts to seven digits, from ones up to millions.
- An axis label with a suffix (M, B, T, e15 and so on) names the true amount in the reporting
  currency. One without a suffix counts in the page's unit.
- The summary uses the rounded figures, but says "on budget" only if that's so to the cent. Any other
  difference that prints as 0 is "less than 1" above or below.
- Every division gets a row before any account does, even if that leaves no account on the page.
  With one division, there's no separate statement for the company.
- Between accounts that explain the same amount, the one that's higher in the tree is opened first.
- Folded siblings share a row after the others. A mix of income and costs is marked "net", and takes
  its subtotal's kind. A single account that's left over keeps its own row.
- An account that a division has no entry for is left out of that division's statement.
- The page is as tall as its rows and notes, and as wide as its figures, its divisions' titles and
  its drivers' divisions and codes. A long account name, heading or summary is cut short.
- The rates that moved are listed in the order that the amounts first use them. The list breaks only
  between currencies, and its lines don't count against `--rows`. One that's too long for a line
  widens the page.
- Among other words, on the page or in a tooltip, a right-to-left name has invisible direction marks
  around it. Text that's copied from the page has them too. The CSV has none added.
- Accounts, divisions and currencies are matched exactly, apart from spaces of any kind around them.
  Divisions also match if they differ only in capitals (so ß matches SS), in how a space or an accent
  is encoded, or in invisible characters. The first spelling is shown.
- A blank row is skipped even above the header. A row that has as many cells as the header is also
  skipped if all but its extra columns are blank.
- A blank amount is refused, as is a second entry for the same division, account and currency.
- Amounts can have 3 decimal places and reach about 9 quadrillion. Rates can have 12 and reach about
  9 million. Converted, the entries can come to 10 quintillion in all, ignoring signs. The tree can
  have 1,000 levels. Anything beyond these is refused, and never rounded.
- `--out` can't be one of the inputs.
- A driver is one division's account without children, over all its currencies, whose unrounded
  operating difference isn't zero. The largest is first. Ties go to the division that the amounts name
  first, and then to the account that's earlier in the accounts file.
- A driver's figure is the operating figure that its own row would print, even if that's 0. The
  others are added up and then rounded once. A single leftover is named instead, unless it falls
  short of the threshold. Then the line reads "1 other".
- `--threshold` only takes drivers out of those that `--bridge N` would name, and none takes their
  place. One falls short if its printed figure, ignoring its sign, stands for less than the amount.
  It joins the others, and so does any whose unrounded difference is smaller than its own. One that
  ties with it goes by its own figure. Currency and Rounding are shown however small they are.
- The threshold is in the reporting currency, and isn't rounded to the unit. It's written as an
  amount is, with up to 3 decimal places and any spaces around it, and has to be above zero.
- The bridge's Currency is the bottom line's figure, even if it's 0. Rounding is left out if it's 0.
- A step is signed by its effect on the bottom line, and colored and flagged by its effect on profit.
- The steps' bars start at zero and follow on from each other, on the scale of differences, which
  stretches to hold them. Currency is hatched. Rounding is gray, with no bar or flag.
- Each of the bridge's figures is in the column that names it. Rounding is under Operating, which
  then adds up to the company's operating figure.
- On the page, a driver's code follows its name, in square brackets, if any other account has exactly
  that name, even a subtotal or one with no entries.
- `--bridge N` takes N + 5 of the `--rows`, even if it needs fewer, and has to leave 3. The
  statements that fit in the rest choose the unit. A `--rows` below 3 is wrong even with `--csv`.
- In the CSV, names are whole and have no code added. A field is quoted only if it has a comma, a
  quote or a line break, and numbers have a plain "-" and no plus or separators.
