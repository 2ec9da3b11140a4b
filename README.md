# Where the Pistachios Went

`pistachios` compares a gelato workshop's batch book with its stock count. It expands the recipes through their bases and syrups, allowing for yield and for what's in the refrigerator. Then it looks for unwritten batches, wrong flavors, substituted ingredients and batches that were never made, and prints the best explanations with what each leaves unexplained.

    stet build -o tmp/pistachios
    tmp/pistachios example/recipes.txt example/book.csv example/stock.csv

The report ([example/report.txt](example/report.txt)) lists the bases and each ingredient's gap, and goes on:

    Best explanation
    A. 1 batch of Pistachio written down as Hazelnut (see 2027-01-05, 2027-01-07)
    B. 1 batch of Pistachio made but not written down
    Ingredient (grams)  Recorded     A       B  Remainder  Counted
    Milk                  37,092   -35  +3,108       +135   40,300
    Cream                  6,643    -6    +557        +26    7,220
    Sugar                  8,892    -5    +408        +25    9,320
    Dextrose               1,718    -1     +82         +1    1,800
    Milk powder            1,993    -2    +167         +7    2,165
    Carob flour              261     0     +19         +2      282
    Pistachio paste        1,500  +500    +500        +15    2,515
    Hazelnut paste           900  -450       0         +2      452
    Cocoa                  1,050     0       0        +45    1,095  short
    Still unexplained: Cocoa 45 g short.

Each row adds up to its last number. These are leads to ask about, since different mistakes can use the very same grams.

| Option | Default | |
|-|-|-|
| `--tolerance PERCENT` | 2 | A gap within this share of an ingredient's use is ordinary. If there's more of it in the book's flavors, as when they're made from old base, it's a share of that. |
| `--precision GRAMS` | 10 | So is a gap within this many grams. |
| `--top N` | 3 | How many explanations to print, at most. |

It exits with 0 after any report, 1 for a mistake in a file, 2 for a wrong option or a file that can't be read, and 3 if the report couldn't be written.

## The three files
They're UTF-8, and names match whatever their case. A weight is in whole grams (`500 g`) or in kilograms (`4.4 kg` or `4,4 kg`).

**The recipes** say what goes into one batch. A `base` or a `syrup` also says how much comes out, and may use other bases. The two differ in one way: everything in a `syrup` that a flavor names counts among that flavor's own ingredients, so Mint isn't blamed if the leaves in its syrup plainly didn't move. Every weight needs its unit. Leave out what you don't count, such as water. A line that starts with `#` is a comment.

    base White base yields 9.7 kg
      8 kg Milk
      2 kg Sugar
    flavor Pistachio
      4500 g White base
      500 g Pistachio paste

**The batch book** is a CSV file of what was made between the two counts. Batches may be fractions, such as 0.5. Lines for bases are optional, and charge nothing. The report questions them if they come to more than the flavors and the refrigerator account for, by over half a batch and over `--tolerance`.

    date,recipe,batches
    2027-01-04,Pistachio,2

**The stock count** is a CSV file with a row for each ingredient and each base. A bare number is in grams.

    item,opening,delivered,closing
    White base,0,,700
    Milk,12 kg,,4 kg
    Sugar,5 kg,,3 kg
    Pistachio paste,3500,,2500

Both may be separated by semicolons, and may have other columns. In a file that's separated by commas, `Mon,Pistachio,1,5` could pass for one batch with the note "5". So a row there is refused if its cell in a column named `note`, `notes`, `comment` or `comments` holds only a number, with or without g or kg. "5 tubs" is fine.

## What it can't see
- Two mistakes can cancel. If a gelato was written down as a sugary sorbet, sugar may be over for the week, and then a real unwritten batch isn't proposed.
- A little milk as a substitute can't be seen in a busy week, since a substitute has to be beyond its allowance. A wrong flavor may be proposed in its place.
- A light flavoring in a `base` that several flavors share can't rule a batch out. One in a `syrup` that they name can.
- A decimal comma is only caught in the four columns `note`, `notes`, `comment` and `comments`. Under the header `date,recipe,batches,who`, `Mon,Pistachio,1,5` is one batch.

## What's proved, and what's tested
Proved, for any workshop that has been read in:
- For every ingredient, recorded use, the findings and the remainder add up to the counted use, to the gram.
- A finding's column is the mistake that it names: what those batches really took, less what recorded use has for them. One batch is worked out to the milligram, and the column to the nearest gram. Only a flavor can be written down wrongly, and a substitution moves the recipe's own weight of one ingredient to another.
- An unwritten batch is proposed only if all of its main ingredients are short, by a gram or more. Those are each that's 5% or more of the batch with its bases expanded, the heaviest, and the heaviest that the recipe names itself.
- A batch that was never made is proposed only if all of its main ingredients are over. A substitution is proposed only if one ingredient is over and the other short, both beyond their allowances.
- No base is charged twice. What's charged for is what was drawn plus what's left, less what was already there or was delivered, to a billionth of a batch. An ingredient's recorded use is the sum of those charges and the flavors', to the nearest gram. A single batch is expanded in the same way, with an empty refrigerator.
- An explanation never corrects more batches of a flavor than the book has. Nor does it correct more batches of a base than the report shows as made, rounded up to a hundredth of a batch.
- Nothing is proposed if every gap is within its allowance, which is `--tolerance` of the largest of counted use, recorded use and what's in the book's flavors with their bases expanded, or `--precision` if that's more. That third amount is worked out as recorded use is, but with an empty refrigerator.

The proofs cover each step from that workshop to the numbers in the tables. They don't cover reading the files, the lines that pass each step's answer to the next, or the report's words and layout. They say what may be proposed, and not that anything will be, or that a run won't be refused as too large.

Checked on every run: each base and ingredient is listed once, and each base is expanded after those that use it.

Only tested:
- Reading the files. That includes counting every line of the book, and stopping at one that can't be understood or whose note is only a number.
- That the right explanation is found, and how they're ranked. The search isn't exhaustive, and can miss the best combination of several mistakes.
- That the other findings leave at least half of a proposed batch to explain, and which gaps a wrong flavor needs.
- That a flavor isn't blamed when a light ingredient of its own, such as its coffee or the mint in its syrup, plainly didn't move.
- That a base with a substitute in it would still have been made, if the explanation's other findings were true.
- How much of a base is said to have left the refrigerator unexplained.
- When the book's lines for a base are questioned, and that the report then never says that the count agrees with the book.
- The printed report, and that each sentence names the recipe, ingredients and batches of its column.

Many of those tests play whole weeks in a plain model of a workshop (src/model.tests), and read the printed report back. The weeks have the example's recipes or invented ones, fractions of a batch, deliveries, substitutions and the other mistakes.
