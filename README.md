# Where the Pistachios Went

`pistachios` compares a gelato workshop's batch book with its stock count. It expands the recipes through their bases and syrups, allowing for yield and for what's in the refrigerator. Then it looks for unwritten batches, wrong flavors, substituted ingredients and batches that were never made, and prints the best explanations with what each leaves unexplained.

    stet build -o tmp/pistachios
    tmp/pistachios example/recipes.txt example/book.csv example/stock.csv

The report ([example/report.txt](example/report.txt)) lists the bases and each ingredient's gap, and goes on:

    Best explanation
    A. 1 batch of Pistachio written down as Hazelnut (see 2027-01-05, 2027-01-07)
    B. 1 batch of Pistachio made but not written down
    Ingredient (grams)  Recorded     A       B  Remainder  Counted
    Milk                  37,092   -35  +3,108       +135   40,300
    Cream                  6,643    -6    +557        +26    7,220
    Sugar                  8,892    -5    +408        +25    9,320
    Dextrose               1,718    -1     +82         +1    1,800
    Milk powder            1,993    -2    +167         +7    2,165
    Carob flour              261     0     +19         +2      282
    Pistachio paste        1,500  +500    +500        +15    2,515
    Hazelnut paste           900  -450       0         +2      452
    Cocoa                  1,050     0       0        +45    1,095  short
    Still unexplained: Cocoa 45 g short.

Each row adds up to its last number. These are leads to ask about, since different mistakes can use the very same grams.

| Option | Default | |
|-|-|-|
| `--tolerance PERCENT` | 2 | A gap within this share of an ingredient's use is ordinary. |
| `--precision GRAMS` | 10 | So is a gap within this many grams. |
| `--top N` | 3 | How many explanations to print, at most. |

It exits with 0 after any report, 1 for a mistake in a file, 2 for a wrong option or a file that can't be read, and 3 if the report couldn't be written.

## The three files
They're UTF-8, and names match whatever their case. A weight is in whole grams (`500 g`) or in kilograms (`4.4 kg` or `4,4 kg`).

**The recipes** say what goes into one batch. A `base` or a `syrup` also says how much comes out, and may use other bases. Leave out what you don't count, such as water. A line that starts with `#` is a comment.

    base White base yields 9.7 kg
      8 kg Milk
      2 kg Sugar
    flavor Pistachio
      4500 g White base
      500 g Pistachio paste

**The batch book** is a CSV file of what was made between the two counts. Batches may be fractions, such as 0.5. Lines for bases are optional.

    date,recipe,batches
    2027-01-04,Pistachio,2

**The stock count** is a CSV file with a row for each ingredient and each base. A bare number is in grams.

    item,opening,delivered,closing
    White base,0,,700
    Milk,12 kg,,4 kg
    Sugar,5 kg,,3 kg
    Pistachio paste,3500,,2500

Both may be separated by semicolons, and may have other columns.

## What's proved, and what's tested
Proved, for any workshop that has been read in:
- For every ingredient, recorded use, the findings and the remainder add up to the counted use, to the gram.
- An unwritten batch is proposed only if all of its main ingredients are short. Those include each that's 5% or more of the expanded batch. Expanding that one batch is only tested.
- No base is charged twice. What's charged for is what was drawn plus what's left, less what was already there or was delivered, to a billionth of a batch. An ingredient's recorded use is the sum of those charges and the flavors', to the nearest gram.
- An explanation never corrects more batches of a flavor than the book has.
- Nothing is proposed if every gap is within its allowance. Working out the allowance is only tested.

That each base is expanded after those that use it is checked on every run.

Reading the files, finding and ranking the right explanation, and the printed report are only tested, partly against a model that plays out whole weeks. The search isn't exhaustive, and can miss the best combination of several mistakes.
