# Reviews

## 2027-01-09, after `--threshold` (2fe2fcd)

I found no wrong figure. There are two small bugs, and some gaps for the owner to decide.

### What I tried
- 3,000 random companies with many ties and halves, in every unit, with and without a threshold,
  against a model in exact fractions. The CSV, the page's bridge, and the statements' figures, colors
  and withheld percentages all matched. No threshold changed a statement's rows or figures.
- 300 pages with long names in several scripts, measured in Chromium. No text overlapped or left the page.
- Odd numbers, names, options and encodings, the largest amounts and limits, a file given twice over
  or cut short, pipes, the CSV fed back in, and `--out` through links to an input or to another file.
- Half a million entries in several shapes. The slowest was 50,000 divisions by 50,000 accounts, at
  15 s. The others took under 4 s.

The cases below use `-c USD`, and these accounts:

    account,name,parent,kind
    profit,Profit,,income
    sales,Sales,profit,income
    costs,Costs,profit,expense
    wages,Wages,costs,expense
    rent,Rent,costs,expense

### Bugs
1. **A rate is shown moving the wrong way if its currency is written in Arabic or Hebrew.**
   - Input: the amount `Dubai,sales,د.إ,1000,1000`, and that currency (the dirham's sign) with a
     planned rate of 0.25 and an actual rate of 0.28. Open the page in Chromium.
   - Right answer: after "Planned → actual rates", the arrow points from 0.25 to 0.28. The rate rose,
     a currency may be any text, and rule 10 says that each rate that moved can be read.
   - What it did: the footnote shows `0.28 → 0.25`, so the rate seems to have fallen, beside a
     currency gain of +30. The shekel's sign `ש״ח` does the same. The order is right in the SVG's
     source, so it's only seen once the page is drawn. Codes such as AED aren't affected.
2. **A line with only a space is refused.** This is minor, since the message names the line.
   - Input: a good amounts file, with one more line that holds a single space.
   - Right answer: the page. NOTES.md says that a blank row is skipped, and an empty line is.
   - What it did: exit 1, "a row has a different number of cells than the header".

### For the owner to decide
Each of these follows README.md or NOTES.md, but could hurt a user. I saw them all.

1. **In millions, a threshold can hide large drivers and name a tiny one.** Millions are chosen by
   default from about 10 billion. Both cases use `--bridge 5 --threshold 50000`.
   - `East,sales,USD,12000500000,12001400000` and `East,wages,USD,5000000,5800000` move by 900,000
     and 800,000. The page names neither, and shows "2 others 0", though Wages prints as +1 U in the
     statement. With `--csv`, the same command names both.
   - `East,sales,USD,12000000000,12000000000` and `East,rent,USD,1499999,1500001` move by 2 dollars
     in all. The page names Rent, at −1 million, and says "Profit is 1 below budget".
2. **A driver that reaches the threshold isn't always named,** though the ticket says that it is. This
   is NOTES.md's first open question, and it's what hides Wages above. With
   `East,sales,USD,100500,150400` and `West,sales,USD,100400,149600`, in thousands at 50000, West
   prints as 50 but joins the others. It happened in 116 of my 3,000 companies, which favor such edges.
3. **Without `--unit`, an actual rate can decide who's named.** This is the second open question. Take
   `Europe,sales,EUR,8500000,8500000` and `East,wages,USD,400200,449800`, with EUR planned at 1.1 and
   a threshold of 50000. If EUR stays at 1.1, Wages is "1 other". If it ends at 1.2, Wages is named.
4. **Some entries are counted twice without a warning.** East at 100, West at 200 and "Company total"
   at 300 give a budget of 600. "Subtotal", "TOTAL:" and "Grand-total" also pass for divisions. An
   entry that's repeated under "Île-de-France" and "ILE-DE-FRANCE" counts twice too.
5. **Two divisions can be merged without a warning,** if they use different accounts: "Kır" and "Kir",
   or "Maße" and "Masse". One is then shown with the other's amounts.
6. **Two drivers can read the same on paper.** Accounts named "Depreciation of property, plant and
   equipment at manufacturing sites: owned" and "…: leased" are cut to the same words. They get no
   code, since their full names differ.
7. **The CSV passes on a name such as `=1+1` unchanged,** which a spreadsheet may run as a formula.

Two more aren't in those files, and also give a wrong page without a warning:
- `-c GBP` with rates into dollars, even ones that list `USD,1,1`, labels the dollar figures as GBP,
  so long as neither file names GBP.
- A file that's cut inside its last number is taken as whole, so 1900 is read as 19. The only sign of
  it is a missing final line break, which good files can lack too.

## 2027-01-09, a second look (345fc3f)

I found no wrong figure either. There's one bug in what gets a row, one cosmetic bug, and some more
gaps for the owner. The program hasn't changed since the review above, so its two bugs are still open.

### What I tried
- 4,000 random companies, against a model in exact fractions, for what the review above didn't list:
  the place and color of each bar, marker, diamond and bridge step, the axis labels, the statements'
  tooltips, folded rows and the row that divisions share. All were right, and the pages were filled.
- Whether the folded page shows what a reader would look for, in companies of 200 accounts.
- Files as people and spreadsheets write them: stray quotes, notes over several lines, CR endings,
  other number styles and signs, control characters in names, and a tree of one account.
- `--out` with four runs at once, 30 runs signaled around the time of saving, a hard link to an input
  and a private file. The saved page was always whole. A full standard output exits 2.
- A tree of 1,000 levels with 50 divisions, and with 2,000. The slowest run took about a second.

The cases below use `-c USD` and the accounts of the review above, unless they say otherwise.

### Bugs
1. **The one account that explains the whole difference can be folded away for rows of zeros.**
   - Input: add the account `tax,Tax,profit,expense`, and use `--rows 3` with these amounts:

         East,sales,USD,5000,4100
         East,wages,USD,1000,1500
         East,rent,USD,1000,500
         East,tax,USD,100,100

   - Right answer: Sales at −900, then Costs and Tax on one row, then Profit. Sales is all of the
     miss, and moved more than any other account. SPEC.md says that the accounts that explain most
     are expanded, and rule 6 that none is folded for a smaller one. By NOTES.md's measure, Sales
     explains 900, Wages and Rent 500 each, and Costs 0.
   - What it did: "Costs" has a row, unopened, with 0 for every difference. Sales is inside
     "2 others, net".
   - It happens at the default 60 rows too. Take five divisions, each with sales, and with ten
     departments of 20 accounts under Costs. Each of those accounts is 1,000 over or under budget, by
     turns. Beside the departments are Bank fees, on budget, and Lawsuit, which is 15,000 over in one
     division. Profit misses by exactly 15,000. Yet 54 of the 60 rows show no difference, and Lawsuit
     has no row in any statement. With random differences of up to 2,000, it had none in 50 of 50 tries.
   - Divisions share the last row in the same way. At `--rows 3`, move the wages and rent above to
     West and the tax to North: West is named, at 0, and East's −900 is in "2 other divisions".
   - The owner may have a view. A test asks that a subtotal be *opened* when large differences cancel
     in it, and the owner settled that "accounts rank as now". But the question that was settled didn't
     mention subtotals, and here they stay closed, so the reader learns nothing from their rows.
2. **Two labels on the axis of amounts can run together.** This is cosmetic, and rare.
   - Input: `East,sales,USD,490000,495000` and `West,wages,USD,490000,495000`, as when a head office
     has only costs. Open the page in Chromium.
   - Right answer: labels with a gap between them, as on other pages.
   - What it did: the first two touch, and read as the range `−400,000−200,000`.

### For the owner to decide
I saw each of these give a misleading page, with exit 0 and no warning.

1. **Costs that are exported as negative numbers turn overspending into good news.** With
   `East,sales,USD,1000,1000` and `East,wages,USD,-400,-470`, Wages is teal and F, and "Profit is 70
   above budget", at 1,470. README.md says to write costs as positive, but nothing notices a file in
   which every cost is negative.
2. **A rate that's quoted the other way up is taken as it is.** `JPY,150,160` turns 150,000 yen into
   22.5 million dollars, and shows a weaker yen as a gain. README.md gives the direction.
3. **Two ways that spreadsheets write numbers are misread or lose digits.** Neither is in README.md.
   - A point between thousands is a decimal point. With `-c EUR`, `Berlin,sales,EUR,950,1.050` is 949
     below budget, where 100 above was meant.
   - An exponent is accepted, so a large amount that a spreadsheet shortened passes for exact.
     1,234,566,000,000 and 1,234,574,000,000 both shorten to `1.23457E+12`, and are "on budget".
4. **Ditto marks in a column of notes swallow a row.** If two rows in turn each have a lone `"` as
   their last cell, the second row becomes part of the first one's note. I lost an overspend of 800
   that way, and the page said "on budget". That's valid CSV, so it needs a file that's typed by hand.
5. **Punctuation that looks alike makes two divisions,** so a repeated entry counts twice:
   "Côte d'Ivoire" with a straight and a curly apostrophe, or "Asia-Pacific" with a plain and a
   no-break hyphen. This adds to the fourth gap above.
6. **Two drivers can read the same with short names too.** "Staff travel" with one space and with two
   are drawn alike, and get no code. This adds to the sixth gap above.
7. **The axis of differences has only its 0 if every difference is under one unit.** With
   `East,sales,USD,12000000000,12000400000`, a bar fills the column beside figures that all print as
   0, and nothing on paper says how long it is.
