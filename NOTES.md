# Notes

There are no open questions about the spec. README.md explains the terms that are used here.

## Rules that must always hold
1. For every ingredient, recorded use, the proposed explanations and the remainder add up to the counted use, to the gram.
2. An unrecorded batch is proposed only if all of its main ingredients are short, even when two mistakes cancel.
3. Base made earlier is never charged twice, even if it's thrown away.
4. An explanation never corrects more batches of a flavor than the book has, or of a base than the report shows as made, rounded up to a hundredth. Nor does it find a substitute in base that its other findings say wasn't made.
5. Nothing is proposed if every gap is within its allowance.
6. Every line, and every file that's named, is read or else the run is refused, so a line that can't be understood is never skipped or guessed at. The one limit is that two stray quotation marks which aren't both ditto marks, and show no sign of a second row, are read as a note, so a line between them can be lost.
7. A finding's column is what its sentence describes.
8. The report never says that the count agrees with the book while it questions the book's lines for a base.
9. Every gap, allowance and finding is exactly what it would be if the written-off grams were still in stock at the closing count.
10. Below its first two lines, a period's report is exactly what it would be if the files held only that period's lines, unless rule 6 refuses one of the others.
11. The best explanation's title is the same whatever `--top` is.

## Other rules
### Reading the files
- A line ends in LF or CR LF. In the recipes, any other line break, such as a lone CR or U+2028, is refused, even in a comment.
- A CSV file's header is its first line that holds more than spaces and separators (commas, semicolons, tabs and bars, whichever the file uses). A complaint about it gives the line on which it starts.
- A CSV file is read by semicolons if they give its header all of the needed columns and commas don't, and the other way round. Otherwise its separator is guessed from its first rows.
- In the check for a decimal comma, a number may have any size or sign, and may be in quotation marks. It has at most one decimal point or comma, so a note such as 4.1.2027 is fine.
- A blank delivery is zero. A blank count is refused, and so is "1.500" grams, which might mean 1,500.
- A name that's missing from another file is refused, and so are a repeated recipe, part or stock row, and a base that goes into itself. A stock row that no recipe uses is compared with a recorded use of zero.
- A flavor may have the name of an ingredient. In a recipe's parts and in the waste log, that name means the ingredient.

### Arithmetic
- Half a gram is rounded to the even gram.
- To keep the arithmetic exact, a weight is at most 1,000 tonnes, a line of the book at most a million batches, and a total at most a million tonnes or a billion batches. That includes what's in the book's flavors, with their bases expanded, and an item's write-offs. More is refused.

### Bases
- If more base left the refrigerator than the book accounts for, its ingredients count as short. Their recorded use can then be below zero, and the report says why.
- A base is reported as having left the refrigerator only if it did, nothing in the book needed it, and it wasn't written off. The syrup in a missing base is taken off the syrup's Drawn and Made, which may go below zero, but isn't reported missing itself.
- When the book's lines for a base are checked, they weigh their batches times the yield, to the nearest gram, and `--tolerance` is a share of that. A Made below zero counts as zero.
- Those lines are questioned under the table of bases, in its order and after any other line about that base. If every gap is within its allowance, the report's last line then says that only the ingredients agree.

### The waste log
- The log may name any row of the stock count, and may write off 0 g or more than there was.
- The column Waste is there whenever `--waste` is given, but the table of write-offs only if the log has rows.
- That table lists the items in order of first mention, spelled as in the other tables, with their totals and their distinct, nonblank reasons in order. Reasons that differ only in case are distinct. Each LF or CR LF inside a reason is read as one space.
- The questions about too much being written off come under that table, in its order. A base that has no main ingredients isn't asked about.

### Periods
- In the count of lines used, a row is one line even if its note runs over several, and headers and empty rows don't count.
- A complaint about the date of `--from` or `--to` names the option.

### What may be proposed
- An explanation has at most three findings. Except for lost base, each is a whole number of batches, a size that the book has for that recipe, or all of that recipe's recorded batches.
- Lost base, alone, gets the amount that ranks best among those that these rules allow, the smaller on a tie.
- A finding has to account for a gap that's beyond its allowance. That may be in an ingredient that isn't a main one, if the finding moves it by more than its allowance.
- Once the other findings are allowed for, at least half of what an unwritten batch or lost base would take has to be missing, in each main ingredient. With 3,600 g of milk and 100 g of sugar short, lost base is at most what takes 200 g of sugar.
- A wrong flavor replaces the same number of batches. The main ingredients that tell the two flavors apart have to show it, where the difference is beyond their allowance. A main ingredient that both flavors have needn't show it, unless they share all of them.
- A substitution may be in a flavor or in a base.
- No finding blames a flavor if one of its own ingredients plainly didn't move: the finding would change it by more than its allowance, less than half of that shows, and the remainder would be beyond the allowance. For a wrong flavor, only those count that the other flavor has none of.
- A flavor's own ingredients are those that its recipe names, those that go into no other flavor, and everything in a `syrup` that it names, with that syrup's bases expanded. A syrup inside a `base` doesn't count as one that it names.

### Ranking and printing
- Explanations are ranked by their remainders, each measured in its ingredient's allowances, plus one for each finding. One that only adds to a better one, trims it or changes its amounts isn't printed.
- The search keeps at most 40 explanations for each number of findings, so the best is never said to be tied with more than 39.
- Lost base is lettered after the other findings. Its weight is its batches times the yield, to the nearest gram.
- An explanation's table leaves out an ingredient that it doesn't touch and whose gap is within its allowance.
- If an ingredient's counted use is below zero by more than its allowance, the report asks whether a delivery is missing.
