# Notes

## Rules that must always hold
1. On every row, the operating and currency differences add up exactly to the total difference,
   even as they're printed after rounding.
2. Colors and flags follow the effect on profit. A higher cost never looks like good news.
3. A percentage is withheld when the budget is zero or has the opposite sign, and only then.
4. A move in an exchange rate is never shown as performance, nor performance as a currency effect. So
   in a given unit, no actual rate changes which drivers are named, their order, or their figures.
5. Every amount is counted once, however its division's name is capitalized. Each subtotal is the sum
   of its rows, however much is folded, and each driver is either named or among the others.
6. The statement fits the page, and nothing is hidden to make room for something smaller. No account
   is folded for another account or a subtotal, unless that or a line under it has an own size at
   least as large. No driver among the others is larger than one that's named.
7. The same amount has the same length in every division. There's one scale for amounts and one for
   differences, and an axis label means the amount at its mark.
8. The page's text can be read. Each division's title, each used rate that moved, and each driver's
   division and code is whole, on the page and clear of other text. Axis labels are at least a space
   apart. No name, in any script, reorders the figures or words beside it, so a rate reads from
   planned to actual, left to right.
9. The bridge closes. In every unit, its printed budget plus its printed steps is exactly its printed
   actual, and both ends are the company's bottom line as the statements print it.
10. No named driver's printed figure is smaller than the threshold. The threshold never changes the
    bridge's Budget, Currency or Actual, nor the statements' rows and figures.

## Other rules that a user would notice

### Files and options
- Spaces of any kind around an account, a division or a currency are ignored. Divisions also match if
  they differ only in how a space or an accent is encoded, or in invisible characters, and ß matches
  SS. The first spelling is shown.
- A blank row is skipped even above the header. A row that has as many cells as the header is also
  skipped if all but its extra columns are blank.
- A blank amount is refused, as is a second entry for the same division, account and currency.
- Amounts can have 3 decimal places and reach about 9 quadrillion. Rates can have 12 and reach about
  9 million. Converted, the entries can come to 10 quintillion in all, ignoring signs. The tree can
  have 1,000 levels. Anything beyond these is refused, and never rounded.
- `--out` can't be one of the inputs.

### Figures
- The automatic unit is the finest that keeps amounts to seven digits, from ones up to millions. Only
  the statements' rows that fit on the page count toward it.
- Halves round away from zero. A rounded column may not add up, even in the cents of `--unit exact`.
- A printed difference is the gap between rounded amounts, so it can be up to one unit from the exact
  one, and may overstate it. In millions, 1,499,999 against 1,500,001 prints as 1, 2 and +1.
- A percentage is of the budget's size, so it has the difference's sign. From 1,000% it reads `>+999%`.
  An actual amount of zero has no sign, so it gets its 100%.
- The summary uses the rounded figures, but says "on budget" only if that's so to the cent. Any other
  difference that prints as 0 is "less than 1" above or below.

### Rows
- Every division gets a row before any account does, even if that leaves no account on the page.
  With one division, there's no separate statement for the company.
- Between accounts that explain the same amount, the one that's higher in the tree is opened first.
- Folded siblings share a row after the others. A mix of income and costs is marked "net", and takes
  its subtotal's kind. A single account that's left over keeps its own row.
- An account that a division has no entry for is left out of that division's statement.

### The page
- Bars and tooltips are to the cent, whatever the unit.
- A difference points the way of its number: in a statement, overspending is positive and goes right.
- Each part of a difference has its own color. If they pull apart, a diamond marks the total.
- An axis label with a suffix (M, B, T, e15 and so on) names the true amount in the reporting
  currency. One without a suffix counts in the page's unit.
- The page is as tall as its rows and notes, and as wide as its figures, its divisions' titles and
  its drivers' divisions and codes. A long account name, heading or summary is cut short.
- The rates that moved are listed in the order that the amounts first use them. The list breaks only
  between currencies, and its lines don't count against `--rows`. One that's too long for a line
  widens the page.
- Among other words, on the page or in a tooltip, a right-to-left name has invisible direction marks
  around it. Text that's copied from the page has them too.

### The bridge
- An account is a driver only if its unrounded operating difference isn't zero. Ties go to the
  division that the amounts name first, and then to the account that's earlier in the accounts file.
- A named driver and Currency are shown even if they print as 0. A single leftover that's below the
  threshold reads "1 other".
- No driver takes the place of one that the threshold takes out. One that ties with it, unrounded,
  goes by its own printed figure.
- The threshold is written as an amount is, with any spaces around it, and isn't rounded to the unit.
- The steps' bars start at zero and follow on from each other, on the scale of differences, which
  stretches to hold them. Currency is hatched. Rounding is gray, with no bar or flag.
- Each figure is in the column that names it. Rounding is under Operating, which then adds up to the
  company's operating figure.
- A driver shows its code if any other account has exactly its name, even a subtotal or one with no
  entries.
- The bridge takes its N + 5 rows even if it needs fewer.
- In the CSV, a field is quoted only if it has a comma, a quote or a line break, and numbers have a
  plain "-" and no plus or separators.
