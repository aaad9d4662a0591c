# Notes

## Open questions about the spec
- **"The opposite sign" of what?** Taken as the opposite of the actual amount, as when a planned
  profit becomes a loss. An actual amount of zero has no sign, so it gets its 100%.
- **Who gets the part of a difference that needs both a new amount and a new rate?** Currency does.
  The operating difference is measured at the planned rate, as in constant-currency reporting.
- **Does "one scale" also join the amounts and the differences?** Taken as no, since a 2% difference
  would be too small to see. Each of the two bar columns has one labeled scale for all divisions.
- **What "explains most of the difference"?** The size of an account's operating difference plus the
  size of its currency difference, so that two large effects can't hide by canceling out.

## Rules that must always hold
1. On every row, the operating and currency differences add up exactly to the total difference,
   even as they're printed after rounding.
2. Color follows the effect on profit. A higher cost never looks like good news.
3. A percentage is withheld when the budget is zero or has the opposite sign, and only then.
4. A move in an exchange rate is never shown as performance, nor performance as a currency effect.
5. Every amount is counted once. Each subtotal is the sum of its rows, however much is folded.
6. The statement fits the page, and no account is folded away to make room for a smaller one.
7. The same amount has the same length in every division.
