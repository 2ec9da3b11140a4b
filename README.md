# Where the Pistachios Went

`pistachios` compares a gelato workshop's batch book with its stock count. It expands the recipes through their bases and syrups, allowing for yield and for what's in the refrigerator. Then it looks for unwritten batches, wrong flavors, substituted ingredients, batches that were never made and base that was lost, and prints the best explanations with what each leaves unexplained.

    stet build -o tmp/pistachios
    tmp/pistachios example/recipes.txt example/book.csv example/stock.csv

The report ([example/report.txt](example/report.txt)) lists the bases and each ingredient's gap, and goes on:

    Best explanation
    A. 1 batch of Pistachio written down as Hazelnut (see 2027-01-05, 2027-01-07)
    B. 1 batch of Pistachio made but not written down
    Ingredient (grams)  Recorded     A       B  Remainder  Counted
    Milk                  37,092   -35  +3,108       +135   40,300
    Cream                  6,643    -6    +557        +26    7,220
    Sugar                  8,892    -5    +408        +25    9,320
    Dextrose               1,718    -1     +82         +1    1,800
    Milk powder            1,993    -2    +167         +7    2,165
    Carob flour              261     0     +19         +2      282
    Pistachio paste        1,500  +500    +500        +15    2,515
    Hazelnut paste           900  -450       0         +2      452
    Cocoa                  1,050     0       0        +45    1,095  short
    Still unexplained: Cocoa 45 g short.

Each row adds up to its last number. These are leads to ask about, since different mistakes can use the very same grams.

Two explanations tie if they have as many findings and leave the same remainder in every ingredient. The count can't choose between them, so their order means nothing. If any tie with the best, it's titled like `Best explanation (tied with 3 more)`, counting those that only a larger `--top` would print, and each of them like `Explanation 2 (tied with the best)`.

Base is rarely lost by the whole batch, so that finding may be any number of hundredths of one:

    A. 0.17 batches of White base (1,649 g) gone, but not into any written flavor

| Option | Default | |
|-|-|-|
| `--waste FILE` | | A waste log, of what was thrown away or used for something else. |
| `--from DATE` | | Use only the lines of the book and the waste log that are dated on or after this day, such as 2027-01-04. |
| `--to DATE` | | Use only those that are dated on or before this day. |
| `--tolerance PERCENT` | 2 | A gap within this share of an ingredient's use, less its write-offs, is ordinary. If there's more of it in the book's flavors, as when they're made from old base, it's a share of that. |
| `--precision GRAMS` | 10 | So is a gap within this many grams. |
| `--top N` | 3 | How many explanations to print, at most. |

Each option may be given only once, so two waste logs have to be put in one file.

It exits with 0 after any report, 1 for a mistake in a file, 2 for a wrong option or a file that can't be read, and 3 if the report couldn't be written.

## Picking one week
The book and the waste log can run on all year. Pick the week's lines with `--from` and `--to`, or with either alone:

    tmp/pistachios recipes.txt book.csv stock.csv --waste waste.csv --from 2027-01-04 --to 2027-01-10

**The period has to be the one between the two counts.** The stock count has no dates, so the program can't check that, and a day too many or too few shows up as a gap. Both ends are included: if you count on Sunday night, the next period starts on Monday.

The report begins by saying how many lines it used. The rest is as if the files held only those lines.

    Lines used from 2027-01-04 to 2027-01-10: 31 of 1,204 in the book, 2 of 57 in the waste log.

Lines may be in any order, and those outside the period may name a recipe or an item that has since been dropped. But with either option, every line needs a date in the form 2027-01-04, and a line that can't be understood stops the report, whatever its date. Without them, every line is used and dates may be in any form.

## The files
They're UTF-8, and names match whatever their case. A weight is in whole grams (`500 g`) or in kilograms (`4.4 kg` or `4,4 kg`).

**The recipes** say what goes into one batch. A `base` or a `syrup` also says how much comes out, and may use other bases. The two differ in one way: everything in a `syrup` that a flavor names counts among that flavor's own ingredients, so Mint isn't blamed if the leaves in its syrup plainly didn't move. A flavor that goes into another has to be written as a base. Every weight needs its unit. Leave out what you don't count, such as water. A line that starts with `#` is a comment.

    base White base yields 9.7 kg
      8 kg Milk
      2 kg Sugar
    flavor Pistachio
      4500 g White base
      500 g Pistachio paste

**The batch book** is a CSV file of what was made between the two counts, or over a longer time if you pick a period. Batches may be fractions, such as 0.5. Lines for bases are optional, and charge nothing. The report questions them if they come to more than the flavors and the refrigerator account for, by over half a batch and over `--tolerance`.

    date,recipe,batches
    2027-01-04,Pistachio,2

**The stock count** is a CSV file with a row for each ingredient and each base. A bare number is in grams.

    item,opening,delivered,closing
    White base,0,,700
    Milk,12 kg,,4 kg
    Sugar,5 kg,,3 kg
    Pistachio paste,3500,,2500

**The waste log** is optional. It's a CSV file of ingredients and bases that were thrown away, or went somewhere other than gelato. Amounts are as in the stock count, and `reason` may be left out. A flavor can't be written off, since finished gelato isn't counted.

    date,item,amount,reason
    2027-01-04,Pistachio paste,300,cannoli
    2027-01-05,White base,6 kg,sour
    2027-01-06,Pistachio paste,150 g,tasting

An ingredient's write-offs are added to its recorded use. A base's go in the column Waste, and its ingredients are charged only if it was made between the two counts. The report lists them all:

    Written off (grams)  Amount
    Pistachio paste         450  cannoli, tasting
    White base            6,000  sour

**A write-off is taken on trust.** It's treated as if those grams were still in stock, so a false one hides a shortage of the same size. All that the report can notice is too much: it asks about an ingredient that's marked over, and a base whose main ingredients all are.

The CSV files may be separated by semicolons, and may have other columns, and empty rows above the header. In a file that's separated by commas, `Mon,Pistachio,1,5` could pass for one batch with the note "5". So a row there is refused if its cell in a column named `note`, `notes`, `comment` or `comments` holds only a number, with or without g or kg. So is a row of the waste log whose `reason` does. "5 tubs" is fine.

**Write the unit with the number,** as in `2 kg`. A stock count or a waste log is refused if it has a column named `unit` or `units`, in any case. Only those two names are caught: under `date,item,amount,measure`, the row `Mon,Milk,2,kg` writes off 2 g.

**Write out ditto marks (").** CSV reads two of them as the ends of one cell, just as it does a note over several lines. The rule is that a cell over several lines is refused if it both begins and ends with a separator or a line break, apart from spaces. Other stray quotation marks get the same complaint if there seems to be a row between them.

## What it can't see
- Two mistakes can cancel. If a gelato was written down as a sugary sorbet, sugar may be over for the week, and then a real unwritten batch isn't proposed.
- An unwritten batch of a flavor that's nothing but base uses the same grams as lost base.
- The count can agree while base is missing, if its ingredients are within their allowances.
- Any item of the stock count may be proposed as a substitute, even one that no recipe uses, such as cones.
- A little milk as a substitute can't be seen in a busy week, since a substitute has to be beyond its allowance. A wrong flavor may be proposed in its place.
- A light flavoring in a `base` that several flavors share can't rule a batch out. One in a `syrup` that they name can.
- A decimal comma is only caught in the four columns `note`, `notes`, `comment` and `comments`, and in the waste log's `reason`. Under the header `date,recipe,batches,who`, `Mon,Pistachio,1,5` is one batch.
- Two stray quotation marks that aren't both ditto marks can make just what a spreadsheet saves for a note over several lines. If there's no sign of a second row (NOTES.md lists them), it's read as a note.

## What's proved, and what's tested
A *finding* is one lettered line of an explanation, and its *column* is the grams under that letter. An ingredient's *allowance* is the largest gap that counts as ordinary. A batch's *main ingredients* are each that's 5% or more of it with its bases expanded, the heaviest, and the heaviest that its recipe names itself.

Proved, once the files have been read:
- For every ingredient, recorded use, the findings and the remainder add up to the counted use, to the gram.
- An ingredient's recorded use is what the book's flavors take directly, plus what went into the bases that were made, plus its write-offs, to the nearest gram.
- No base is charged twice, even if it's thrown away. Only what was made between the two counts is charged. That's worked out so that Opening + Delivered + Made = Drawn + Waste + Closing.
- A finding's column is what its mistake would do to the count: what those batches would take by their recipes, less what's recorded for them. One batch is worked out to the milligram, and the column to the nearest gram. Only a flavor can be written down wrongly, and a substitution moves the recipe's own weight of one ingredient to another.
- An unwritten batch or lost base is proposed only if all of its main ingredients are short, and a batch that was never made only if they're all over. One gram is enough for that, so the table may not mark them all as short or over.
- A substitution is proposed only if one ingredient is over and the other short, both beyond their allowances.
- An explanation never corrects more batches of a flavor than the book has. Nor does it correct more batches of a base than the report shows as made, rounded up to a hundredth of a batch.
- Nothing is proposed if every gap is within its allowance.
- Two explanations are found to tie just if they have as many findings and leave the same remainder in every ingredient.
- An allowance is `--tolerance` of the largest of three amounts, or `--precision` if that's more. They are counted use less write-offs, recorded use less write-offs, and what the book's flavors would take if all of their bases were made from scratch.
- Writing an ingredient off leaves its allowance as it would be with those grams still in stock.
- A period picks just the lines that are dated within it, both ends included, and keeps their order. If any line's date isn't a real day in the form 2027-01-04, the lines are refused.
- If one period starts on the day after another ends, no day is in both, and none is lost between them.

Each step is proved by itself. The proofs don't cover reading the files and options, handing one step's answer to the next, or writing the report. They say what may be proposed, and not that anything will be, or that a run won't be refused as too large.

Checked on every run: each base and ingredient is listed once, and each base is expanded after those that use it.

Only tested:
- Reading the files. That includes reading every line of the book and the waste log, and matching those that are used to their recipes or items. It also includes stopping at a line that can't be understood or whose note is only a number, whatever its date.
- That ditto marks, a column of units and an option that's given twice are refused.
- That a period's report is the same as if the files held only its lines, the counts in its first line, and that `--from` and `--to` are refused if they're wrong.
- That the right explanation is found, and how they're ranked. The search isn't exhaustive, and can miss the best combination of several mistakes.
- That the titles count and mark the ties, and are the same whatever `--top` is.
- That lost base, alone, gets the amount that ranks best. Beside other findings its amount is fitted to what they leave, which may not be the best of all.
- That a whole report's gaps, allowances and findings are the same as if the ingredients and bases that were written off were still in stock, and when the report asks whether too much was written off.
- That the other findings leave at least half of a proposed batch to explain, and which gaps a wrong flavor needs.
- That a flavor isn't blamed when a light ingredient of its own, such as its coffee or the mint in its syrup, plainly didn't move.
- That a base with a substitute in it would still have been made, if the explanation's other findings were true.
- How much of a base is said to have left the refrigerator unexplained, and that none of it was written off.
- When the book's lines for a base are questioned, and that the report then never says that the count agrees with the book.
- The printed report. That includes the marks `short` and `over`, the verdicts "The count agrees with the book" and "What remains is within tolerance", and that each finding's sentence describes its column.

Many of those tests play whole weeks in a plain model of a workshop (src/model.tests), and read the printed report back. The weeks have the example's recipes or invented ones, fractions of a batch, deliveries, waste, substitutions and the other mistakes.
