# Reviews

## 2027-01-09, after `--threshold` (2fe2fcd)

I found no wrong figure. There are two small bugs, and some gaps for the owner to decide.

### What I tried
- 3,000 random companies with many ties and halves, in every unit, with and without a threshold,
  against a model in exact fractions. The CSV, the page's bridge, and the statements' figures, colors
  and withheld percentages all matched. No threshold changed a statement's rows or figures.
- 300 pages with long names in several scripts, measured in Chromium. No text overlapped or left the page.
- Odd numbers, names, options and encodings, the largest amounts and limits, a file given twice over
  or cut short, pipes, the CSV fed back in, and `--out` through links to an input or to another file.
- Half a million entries in several shapes. The slowest was 50,000 divisions by 50,000 accounts, at
  15 s. The others took under 4 s.

The cases below use `-c USD`, and these accounts:

    account,name,parent,kind
    profit,Profit,,income
    sales,Sales,profit,income
    costs,Costs,profit,expense
    wages,Wages,costs,expense
    rent,Rent,costs,expense

### Bugs
1. **A rate is shown moving the wrong way if its currency is written in Arabic or Hebrew.**
   - Input: the amount `Dubai,sales,د.إ,1000,1000`, and that currency (the dirham's sign) with a
     planned rate of 0.25 and an actual rate of 0.28. Open the page in Chromium.
   - Right answer: after "Planned → actual rates", the arrow points from 0.25 to 0.28. The rate rose,
     a currency may be any text, and rule 10 says that each rate that moved can be read.
   - What it did: the footnote shows `0.28 → 0.25`, so the rate seems to have fallen, beside a
     currency gain of +30. The shekel's sign `ש״ח` does the same. The order is right in the SVG's
     source, so it's only seen once the page is drawn. Codes such as AED aren't affected.
2. **A line with only a space is refused.** This is minor, since the message names the line.
   - Input: a good amounts file, with one more line that holds a single space.
   - Right answer: the page. NOTES.md says that a blank row is skipped, and an empty line is.
   - What it did: exit 1, "a row has a different number of cells than the header".

### For the owner to decide
Each of these follows README.md or NOTES.md, but could hurt a user. I saw them all.

1. **In millions, a threshold can hide large drivers and name a tiny one.** Millions are chosen by
   default from about 10 billion. Both cases use `--bridge 5 --threshold 50000`.
   - `East,sales,USD,12000500000,12001400000` and `East,wages,USD,5000000,5800000` move by 900,000
     and 800,000. The page names neither, and shows "2 others 0", though Wages prints as +1 U in the
     statement. With `--csv`, the same command names both.
   - `East,sales,USD,12000000000,12000000000` and `East,rent,USD,1499999,1500001` move by 2 dollars
     in all. The page names Rent, at −1 million, and says "Profit is 1 below budget".
2. **A driver that reaches the threshold isn't always named,** though the ticket says that it is. This
   is NOTES.md's first open question, and it's what hides Wages above. With
   `East,sales,USD,100500,150400` and `West,sales,USD,100400,149600`, in thousands at 50000, West
   prints as 50 but joins the others. It happened in 116 of my 3,000 companies, which favor such edges.
3. **Without `--unit`, an actual rate can decide who's named.** This is the second open question. Take
   `Europe,sales,EUR,8500000,8500000` and `East,wages,USD,400200,449800`, with EUR planned at 1.1 and
   a threshold of 50000. If EUR stays at 1.1, Wages is "1 other". If it ends at 1.2, Wages is named.
4. **Some entries are counted twice without a warning.** East at 100, West at 200 and "Company total"
   at 300 give a budget of 600. "Subtotal", "TOTAL:" and "Grand-total" also pass for divisions. An
   entry that's repeated under "Île-de-France" and "ILE-DE-FRANCE" counts twice too.
5. **Two divisions can be merged without a warning,** if they use different accounts: "Kır" and "Kir",
   or "Maße" and "Masse". One is then shown with the other's amounts.
6. **Two drivers can read the same on paper.** Accounts named "Depreciation of property, plant and
   equipment at manufacturing sites: owned" and "…: leased" are cut to the same words. They get no
   code, since their full names differ.
7. **The CSV passes on a name such as `=1+1` unchanged,** which a spreadsheet may run as a formula.

Two more aren't in those files, and also give a wrong page without a warning:
- `-c GBP` with rates into dollars, even ones that list `USD,1,1`, labels the dollar figures as GBP,
  so long as neither file names GBP.
- A file that's cut inside its last number is taken as whole, so 1900 is read as 19. The only sign of
  it is a missing final line break, which good files can lack too.
