# Where the Pistachios Went

`pistachios` is for a gelato workshop whose stock count shows more gone than its batch book can explain. It works out from the recipes what the book's batches should have used, and compares that with what was counted. Then it prints the likeliest explanations of the gap, with what each leaves unexplained.

## Running it
Build the program, and give it your recipes, your batch book and your stock count. These commands run it on an example week, from the top of the project:

    stet build -o tmp/pistachios
    tmp/pistachios example/recipes.txt example/book.csv example/stock.csv

The report ([example/report.txt](example/report.txt)) starts with a table of the bases and a table of the ingredients. An ingredient is marked `short` if plainly more of it is gone than the book explains, and `over` if plainly less is. Then come the explanations:

    Best explanation
    A. 1 batch of Pistachio written down as Hazelnut (see 2027-01-05, 2027-01-07)
    B. 1 batch of Pistachio made but not written down
    Ingredient (grams)  Recorded     A       B  Remainder  Counted
    Milk                  37,092   -35  +3,108       +135   40,300
    Cream                  6,643    -6    +557        +26    7,220
    Sugar                  8,892    -5    +408        +25    9,320
    Dextrose               1,718    -1     +82         +1    1,800
    Milk powder            1,993    -2    +167         +7    2,165
    Carob flour              261     0     +19         +2      282
    Pistachio paste        1,500  +500    +500        +15    2,515
    Hazelnut paste           900  -450       0         +2      452
    Cocoa                  1,050     0       0        +45    1,095  short
    Still unexplained: Cocoa 45 g short.

Each lettered line is a *finding*, and the column under its letter has the grams that it would explain. Each row adds up to its last number. A finding may be an unwritten batch, a wrong flavor, a substituted ingredient, a batch that was never made or base that was lost. Treat them as leads to ask about, since different mistakes can use the very same grams.

## The files
The samples here are one small week, and you'll find them in [example/small](example/small). Every file is UTF-8, and names match whatever their case. A weight is in whole grams (`500 g`) or in kilograms (`4.4 kg` or `4,4 kg`).

**The recipes** say what goes into one batch, and every weight needs its unit. A `base` or a `syrup` also says how much comes out, and may use other bases. A flavor that goes into another has to be written as a base. Leave out what you don't count, such as water. A line that starts with `#` is a comment.

    base White base yields 9.7 kg
      8 kg Milk
      2 kg Sugar
    flavor Pistachio
      4500 g White base
      500 g Pistachio paste

**The batch book** is a CSV file of what was made between the two counts. Batches may be fractions, such as 0.5, and lines for bases are optional.

    date,recipe,batches
    2027-01-04,White base,2
    2027-01-04,Pistachio,2

**The stock count** is a CSV file with a row for each ingredient and each base. A bare number is in grams. An item's counted use is its opening count, plus its deliveries, less its closing count.

    item,opening,delivered,closing
    White base,0,,4400
    Milk,12 kg,8 kg,4 kg
    Sugar,7 kg,,3 kg
    Pistachio paste,3500,,2350

With these three files, the program finds that some base and a little paste are missing:

    tmp/pistachios example/small/recipes.txt example/small/book.csv example/small/stock.csv

Base is rarely lost by the whole batch, so that finding may be any number of hundredths of one:

    A. 0.62 batches of White base (6,014 g) gone, but not into any written flavor

**The waste log** is optional. It's a CSV file of ingredients and bases that were thrown away, or went somewhere other than gelato. Amounts are as in the stock count, and `reason` may be left out. A flavor can't be written off, since finished gelato isn't counted.

    date,item,amount,reason
    2027-01-04,Pistachio paste,100,cannoli
    2027-01-05,White base,6 kg,sour
    2027-01-06,Pistachio paste,50 g,tasting

Name it with `--waste`:

    tmp/pistachios example/small/recipes.txt example/small/book.csv example/small/stock.csv \
      --waste example/small/waste.csv

This log accounts for all that was missing, so the report now ends:

    Written off (grams)  Amount
    Pistachio paste         150  cannoli, tasting
    White base            6,000  sour

    The count agrees with the book, within tolerance.

## Picking one week
The book and the waste log can run on all year. Pick the week's lines with `--from` and `--to`, or with either alone:

    tmp/pistachios example/small/recipes.txt example/small/running-book.csv example/small/stock.csv \
      --waste example/small/waste.csv --from 2027-01-04 --to 2027-01-10

The report begins by saying how many lines it used. The rest is as if the files held only those lines.

    Lines used from 2027-01-04 to 2027-01-10: 2 of 5 in the book, 3 of 3 in the waste log.

**The period has to be the one between the two counts.** The stock count has no dates, so the program can't check that, and a day too many or too few shows up as a gap. Both ends are included: if you count on Sunday night, the next period starts on Monday.

Lines may be in any order, and those outside the period may name a recipe or an item that has since been dropped. But with either option, every line needs a real day in the form 2027-01-04, and a line that can't be understood stops the report, whatever its date. Without them, every line is used and dates may be in any form.

## Options
| Option | Default | Meaning |
|-|-|-|
| `--waste FILE` | | Read this waste log. |
| `--from DATE` | | Use only the lines that are dated on or after this day, such as 2027-01-04. |
| `--to DATE` | | Use only those that are dated on or before this day, which can't be before `--from`. |
| `--tolerance PERCENT` | 2 | Treat a gap within this share of an ingredient's use as ordinary. |
| `--precision GRAMS` | 10 | Treat a gap within this many grams as ordinary too. |
| `--top N` | 3 | Print at most this many explanations. |

Each option may be given only once, so two waste logs have to be put in one file.

The program exits with 0 after any report, 1 for a mistake in a file, 2 for a wrong option or a file that can't be read, and 3 if the report couldn't be written.

## The fine points
### Allowances
An ingredient's *allowance* is the largest gap that counts as ordinary. It's `--tolerance` of the largest of three amounts, rounded down, or `--precision` if that's more. The first two are its counted use and its recorded use, each less its write-offs, and each taken by its size if it's below zero. The third is what the book's flavors would take, to the nearest gram, if all of their bases were made from scratch. That one matters when they're made from old base.

### Main ingredients
A batch's *main ingredients* are those that make up 5% or more of its ingredients by weight, with its bases expanded. The heaviest always counts, and so does the heaviest that the recipe names itself. So 90 g of coffee isn't one if the recipe also names 200 g of cream.

### Bases and syrups
The refrigerator settles what's charged for a base. The program works out how much was made from the flavors, the write-offs and the two counts, so that Opening + Delivered + Made = Drawn + Waste + Closing. The book's lines for a base charge nothing. The report questions them if they come to more than was made, by over half a batch and over `--tolerance`.

A `syrup` differs from a `base` in one way. Everything in a syrup that a flavor names counts among that flavor's own ingredients, so Mint isn't blamed if the leaves in its syrup plainly didn't move.

### Write-offs
An ingredient's write-offs are added to its recorded use. A base's go in the column Waste, and its ingredients are charged only if it was made between the two counts.

**A write-off is taken on trust.** It's treated as if those grams were still in stock, so a false one hides a shortage of the same size. All that the report can notice is too much. It asks about a written-off ingredient that's marked over, and about a written-off base whose main ingredients all are.

### Ties
Two explanations tie if they have as many findings and leave the same remainder in every ingredient. The count can't choose between them, so their order means nothing. If any tie with the best, it's titled like `Best explanation (tied with 3 more)`, counting those that only a larger `--top` would print. Each of the others is titled like `Explanation 2 (tied with the best)`.

### Separators, decimal commas and units
The CSV files may be separated by semicolons, and may have other columns, and empty rows above the header.

In a file that's separated by commas, `Mon,Pistachio,1,5` could pass for one batch with the note "5". So a row there is refused if its cell in a column named `note`, `notes`, `comment` or `comments` holds only a number, with or without g or kg. So is a row of the waste log whose `reason` does. A note such as "5 tubs" is fine. No other column is checked, so under the header `date,recipe,batches,who`, that row is one batch.

**Write the unit with the number,** as in `2 kg`. A stock count or a waste log is refused if it has a column named `unit` or `units`, in any case. Only those two names are caught: under `date,item,amount,measure`, the row `Mon,Milk,2,kg` writes off 2 g.

### Quotation marks
**Write out ditto marks (").** CSV reads two quotation marks as the ends of one cell, so a stray pair would swallow the lines between them. A real note or heading may run over several lines too, and is saved in just the same way. So a row with a cell over several lines is refused if it shows any of four signs of a second row. To look for them, the program splits its lines at every separator, as if nothing were quoted. An *amount* here is a number in the place of the column `batches`, `closing` or `amount`.

1. The cell both begins and ends with a separator or a line break, apart from spaces, as it does between two ditto marks.
2. It does so at one end, and two of the lines have an amount.
3. The cell takes in an amount from another column.
4. Two of the lines are each as wide as a whole row.

**An honest note can be refused** if one of its lines looks like a row. Under the header `date,recipe,batches,notes`, a note whose second line is `1, 2, 3` has its 3 just where a row has its batches. The complaint asks you to write out ditto marks, though there are none. Put that note on one line, and it will be read.

**A line can still be lost** between two stray quotation marks that aren't both ditto marks. If they show none of the four signs, they're read as a note.

## What it can't see
- Two mistakes can cancel. If a gelato was written down as a sugary sorbet, sugar may be over for the week. Then a real unwritten batch isn't proposed, and its grams stay in the remainder.
- An unwritten batch of a flavor that's nothing but base uses the same grams as lost base.
- The count can agree while base is missing, if its ingredients are within their allowances.
- Any item of the stock count may be proposed as a substitute, even one that no recipe uses, such as cones.
- A little milk as a substitute can't be seen in a busy week, since a substitute has to be beyond its allowance. A wrong flavor may be proposed in its place.
- A light flavoring in a `base` that several flavors share can't rule a batch out, though one in a `syrup` that they name can.

## What's proved, and what's only tested
The three rules of [SPEC.md](SPEC.md) are proved, once the files have been read:

1. **The grams add up.** For every ingredient, recorded use, the findings and the remainder add up to the counted use, to the gram.
2. **An unwritten batch is proposed only if all of its main ingredients are short,** and so is lost base. One gram is enough for that, so the table may not mark them all.
3. **Base made earlier is never charged twice,** even if it's thrown away. Only what was made between the two counts is charged.

Each step is proved by itself. The proofs don't cover reading the files and options, handing one step's answer to the next, or writing the report. They say what may be proposed, and not that anything will be, or that a run won't be refused as too large. They rely on two things that are checked on every run: each base and ingredient is listed once, and each base is expanded after those that use it.

### Also proved
- **Recorded use** is what the book's flavors take directly, plus what went into the bases that were made, plus the ingredient's write-offs, to the nearest gram. What was made of each base is worked out so that it balances, as under "Bases and syrups".
- **Allowances** are as described above, and writing an ingredient off leaves its allowance as it would be with those grams still in stock. Nothing is proposed if every gap is within its allowance.
- **A finding's column** is what those batches would take by their recipes, less what's recorded for them. One batch is worked out to the milligram, and the column to the nearest gram. Only a flavor can be written down wrongly, and a substitution moves the recipe's own weight of one ingredient to another.
- **A correction needs evidence.** A batch that was never made is proposed only if all of its main ingredients are over, if only by a gram. A substitution needs one ingredient over and the other short, both beyond their allowances. No explanation corrects more batches of a flavor than the book has, or more of a base than the report shows as made, rounded up to a hundredth.
- **Two explanations are found to tie** just if they have as many findings and leave the same remainders.
- **A period** picks just the lines that are dated within it, in their order, and refuses them all if any date isn't a real day in the right form. If one period starts on the day after another ends, no day is in both, and none is lost between them.

### Only tested
- **Reading the files and the options** is only tested. That includes reading every line, matching names, and each refusal, such as those of stray quotation marks, decimal commas and units.
- **Finding the right explanation** is only tested, and so are the ranking and the amount of lost base. The search isn't exhaustive, and can miss the best combination of several mistakes. Beside other findings, lost base is fitted to what they leave, which may not be the best of all.
- **The other conditions on a finding** are only tested. At least half of it has to be left to explain, a wrong flavor needs certain gaps, a flavor's own ingredients have to have moved, and a base with a substitute in it has to have been made.
- **The printed report** is only tested. That includes its marks, titles and verdicts, that each finding's sentence describes its column, and what it says about missing base, the book's lines for bases and write-offs.
- **Comparisons of whole reports** are only tested: that a period's is as if the files held only its lines, and that write-offs act as if those grams were still in stock.

## Working on it
[NOTES.md](NOTES.md) has the rules that must always hold, and the details that this page leaves out. Run `stet prove` for the proofs, and `stet test --scripts` for the tests.

`investigate` in src/main.stet calls the program's steps in order. src/workshop.stet reads and joins the files, src/usage.stet works out recorded use, src/findings.stet says what may be proposed, src/search.stet ranks the explanations, and src/report.stet prints them.

A module's own tests are beside it. Those in src/command run the command on small files, with a file of tests for each subject. Those in src/weeks play generated weeks in a plain model of a workshop (src/model.tests), and read the printed report back. The weeks have the example's recipes or invented ones, fractions of a batch, deliveries, waste and every kind of mistake.
