# Notes

## Rules that must always hold
1. For every ingredient, recorded use, the proposed explanations and the remainder add up to the counted use, to the gram.
2. An unrecorded batch is proposed only if all of its main ingredients are short.
3. Base made earlier is never charged twice, even if it's thrown away.
4. An explanation never corrects more batches of a flavor than the book has, or of a base than the report shows as made, rounded up to a hundredth. Nor does it find a substitute in base that its other findings say wasn't made.
5. Nothing is proposed if every gap is within its allowance.
6. A line that can't be understood stops the report. It's never skipped or guessed at.
7. A finding's column is what its sentence describes.
8. The report never says that the count agrees with the book while it questions the book's lines for a base.
9. Every gap, allowance and finding is exactly what it would be if the written-off grams were still in stock at the closing count.
10. Below its first two lines, a period's report is exactly what it would be if the files held only that period's lines. A garbled line stops the report whatever its date, so this holds when every line can be understood.
11. No line, and no file that's named, is lost without a word: it's read, or the run is refused.
12. The best explanation's title is the same whatever `--top` is.

## Other rules
- A main ingredient is one that's at least 5% of a batch's ingredients by weight, with the bases expanded. The heaviest always counts, and so does the heaviest that the recipe names itself. So 90 g of coffee isn't one if the recipe also names 200 g of cream.
- For rule 2, short means that more was counted as used than was recorded, if only by a gram that the table doesn't mark as short. Once the explanation's other findings are allowed for, at least half of what the proposed batches would take has to be missing too.
- Rule 2 doesn't bend when two mistakes cancel. The grams of a real unwritten batch then stay in the remainder.
- Counted use is the opening count, plus deliveries, less the closing count. If it's below zero by more than the allowance, the report asks whether a delivery is missing. Write-offs don't change it.
- An ingredient's write-offs are added to its recorded use, in every table.
- The refrigerator settles what's charged for a base. Made is worked out from the flavors, the write-offs and the two counts: Opening + Delivered + Made = Drawn + Waste + Closing. The Waste column is there whenever `--waste` is given. The book's lines for a base are shown beside it, and charge nothing.
- Those lines are questioned if their batches times the yield, to the nearest gram, exceed Made by more than half a batch, and by more than `--tolerance` of the book's grams. A Made below zero counts as zero. That's said under the table of bases, in its order and after any other line about that base. If every gap is within its allowance, the last line then says that only the ingredients agree, and nothing is proposed.
- If more base left the refrigerator than the book accounts for, its ingredients count as short. Their recorded use can then be below zero, and the report says why.
- A base is reported as having left the refrigerator only if it did, nothing in the book needed it, and it wasn't written off. The syrup in a missing base is taken off the syrup's Drawn and Made, which may go below zero, but isn't reported missing itself.
- An ingredient's allowance is `--tolerance` of the largest of three amounts, rounded down, or `--precision` if that's more. They are its counted use and its recorded use, each less its write-offs, and the grams of it in the book's flavors, to the nearest gram, whenever their bases were made or bought. A use below zero counts by its size.
- Without `--from` or `--to`, every line of the book and of the waste log is counted, and dates are only labels, in any form.
- With either, only the lines that are dated within the period are counted, both ends included, in any order. Every line then needs a real day in the form 2027-01-04. Any other date, or a blank one, stops the report by rule 6, since that line might belong to the period.
- A line outside the period is read like any other, but its recipe or item isn't looked up, and it adds to no total.
- A period's report begins with how many lines it used, of how many there are. A row counts as one line even if its note runs over several, and headers and empty rows don't count.
- `--from` and `--to` have to be real days in that same form, and `--from` can't be after `--to`. Otherwise the exit code is 2, and the complaint names the option.
- The waste log may name any row of the stock count, even one that a flavor is named after, and may write off 0 g or more than there was. A `reason` is checked for a decimal comma only in the waste log, where the four columns for notes are checked too.
- If the waste log has rows, a table after the ingredients' lists its items in order of first mention, spelled as in the other tables, with their totals and their distinct, nonblank reasons in order. Reasons that differ only in case are distinct. Each LF or CR LF inside a reason is read as one space.
- Under that table, in its order, the report asks whether too much was written off of each ingredient that's marked over, and of each base that has main ingredients and all of them marked over. Explanations are still sought.
- A CSV file's header is its first line that holds more than spaces and separators (commas, semicolons, tabs and bars, whichever the file uses). A complaint about it gives the line on which it starts.
- A CSV file is read by semicolons if they give its header all of the needed columns and commas don't, and the other way round. Otherwise its separator is guessed from its first rows.
- Ditto marks (") and other stray quotation marks in a CSV file are refused, since CSV would read two of them as one cell and lose a line. README.md has the rule for ditto marks. Any other quoted cell, even a heading, may run over several lines, unless it seems to hold a row: with those lines split at every separator, two are as wide as a row, the cell takes in an amount, or two have amounts and one of the quotation marks stands alone like a ditto mark. An amount here is a number in the column `batches`, `closing` or `amount`.
- A note that's only a number is refused (see README.md) whatever its size or sign, and even in quotation marks. A number has at most one decimal point or comma, so a date such as 4.1.2027 is fine.
- A line ends in LF or CR LF. In the recipes, any other line break, such as a lone CR or U+2028, is refused, even in a comment.
- A blank delivery is zero. A blank count is refused, and so is "1.500" grams, which might mean 1,500.
- A name that's missing from another file is refused, and so are a repeated recipe, part or stock row, and a base that goes into itself. A stock row that no recipe uses is compared with a recorded use of zero.
- Only a base can go into another recipe, so a flavor may have the name of an ingredient. Finished gelato isn't counted.
- Explanations are ranked by their remainders, each measured in its ingredient's allowances, plus one for each finding. One that only adds to a better one, trims it or changes its amounts isn't printed.
- Ties are counted among the explanations that some `--top` would print. The search keeps at most 40 for each number of findings, so the best is never said to be tied with more than 39.
- An explanation has at most three findings. Each is a whole number of batches, a size that the book has for that recipe, or all of that recipe's recorded batches, unless it says that a base or a syrup is gone.
- That finding may be any number of hundredths of a batch. Alone, it gets the amount that ranks best among those that these rules allow, the smaller on a tie. It gives its weight, the batches times the yield to the nearest gram, and is lettered after the other kinds.
- Lost base has to show by half in each main ingredient, as any unwritten batch does. With 3,600 g of milk and 100 g of sugar short, it's at most the base that takes 200 g of sugar.
- A finding has to account for a gap that's beyond its allowance. That may be in an ingredient that isn't a main one, if the finding moves it by more than its allowance.
- A wrong flavor replaces the same number of batches. The main ingredients that tell the two flavors apart have to show it, where the difference is beyond their allowance. A main ingredient that both flavors have needn't show it, unless they share all of them.
- No finding blames a flavor if one of its own ingredients plainly didn't move: the finding would change it by more than its allowance, less than half of that shows, and the remainder would be beyond the allowance. Its own are those that its recipe names, everything in a `syrup` that its recipe names, with that syrup's bases expanded, and those that go into no other flavor. A `base` doesn't count as a `syrup` does, and nor does a syrup inside it. For a wrong flavor, only those count that the other flavor has none of.
- A substitution replaces all of one ingredient in a batch of a flavor or a base, gram for gram. One has to be over and the other short, both beyond their allowances.
- A batch that was never made is proposed only if all of its main ingredients are over.
- An explanation's table leaves out an ingredient that it doesn't touch and whose gap is within its allowance.
- Half a gram is rounded to the even gram.
- To keep the arithmetic exact, a weight is at most 1,000 tonnes, a line of the book at most a million batches, and a total at most a million tonnes or a billion batches. That includes what's in the book's flavors, with their bases expanded, and an item's write-offs. More is refused.
