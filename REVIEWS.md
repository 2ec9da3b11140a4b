# Reviews

## 2027-01-07, at a696789
**No bug found.** Every answer that I saw is one that SPEC.md, README.md and NOTES.md allow. Some of them could still hurt a user, and those are listed below.

### What I tried
All of it was run through the built program.
- 15,000 generated weeks, with the example's recipes or invented ones, waste, old and bought base, and up to three mistakes. A separate model in exact fractions checked recorded use, the marks, each column and row, the ranking, and rules 2 and 9. None broke a rule. With exact counts and one mistake, the best explanation fitted about as well as the truth or better, except for substitutions with an ingredient within its allowance (see 7).
- 1,000 periods, over the new year and a leap day, against their lines copied out. The reports and the counts of lines were all the same. Also 21 odd dates, in the book and as an option.
- Repeated columns, headers and lines, ditto marks, notes over several lines, each separator and line end, accents, other encodings, empty and cut files, a link, a pipe and a full disk.
- 4,000 workshops with amounts at the limits, and 4,000 damaged files. None panicked.
- Size: a week of 40 flavors takes at most 0.3 s. The slowest input was 120 flavors and 30,000 lines in 351 batch sizes, at 13 s.

### For the owner to decide
The ones that could hurt most come first.

1. **Should "The count agrees" be printed when base is missing?** With `Syrup,2 kg,,0` (3 kg of sugar yields 5 kg), no flavor that draws it, and 60 kg of sugar used elsewhere, the report says "2,000 g more Syrup left the refrigerator than the book explains". It then ends "The count agrees with the book, within tolerance", since the syrup's 1,200 g of sugar is within the allowance. Someone who reads only the last line misses that all of the syrup is gone.
2. **Should a repeated option be refused?** `--waste kitchen.csv --waste counter.csv` reads only the second log. The 500 g of pistachio paste that the first wrote off was reported as short.
3. **Should a decimal comma be caught in any column?** `2027-01-04,Pistachio,1,5` is one batch under `date,recipe,batches,who`, as README.md says, and also under a header that just ends in a comma. The report then proposed a batch "made but not written down". In the waste log, `2027-01-04,Milk,1,5 kg sour` writes off 1 g.
4. **Should a write-off be questioned if it might mean the gelato?** Where Ricotta is a flavor and an ingredient, `Ricotta,2 kg,gelato melted` writes off the ingredient. That hid a real shortage of 2 kg, and the count "agreed". Any false write-off does the same, as README.md says.
5. **Should a flavor that goes into another be refused, or expanded?** If Stracciatella names `5 kg Fiordilatte`, which is a flavor, the complaint is that Fiordilatte has no row in the stock count. Add `Fiordilatte,0,,0`, and an honest week is best explained by "2 batches of Fiordilatte made but not written down".
6. **Should an indented line be able to start a recipe?** `  Flavor drops, to taste`, among Lemon's ingredients, starts a flavor and takes the ingredients below it. An honest week then got "2 batches of drops, to taste made but not written down".
7. **Are these misses acceptable?** Each follows from a rule in NOTES.md, and the grams stay in the remainder. All use the example's recipes and exact counts. README.md mentions only the last two.
   - The book has `Pistachio,2`, and half a batch more was made. That size isn't tried, so the best explanation is "0.12 batches of White base (2,328 g) gone", with 250 g of paste unexplained.
   - A day with one batch each of Pistachio, Hazelnut, Almond and Chocolate isn't written down. Only three findings are allowed, so the best explanation has two of the flavors, and 8,924 g of White base "gone".
   - In a week of ten batches, one Pistachio is made with milk in place of its paste. The report says "No likely explanation fits", since the 500 g of milk is within its allowance.
   - One Hazelnut is written down as Lemon, and one Pistachio isn't written down. Sugar is then over, so no unwritten batch is proposed.
8. **Should a syrup's light flavoring rule out losing that syrup?** It only rules out a flavor. With 3 kg of sugar short and no mint missing, the best explanation is "1 batch of Mint syrup (5,000 g) gone", which leaves the mint 100 g over. Likewise, a flavor is blamed though none of the vanilla in its shared base is missing, as README.md says.
9. **Should an old line stop this week's report?** This is the open question in NOTES.md. The ticket says that lines outside the period "play no part", but with `--from 2027-01-04`, a line from 2026 with `two` or `0` batches, or with the note `12`, exits with 1. The complaint gives the line, so it's easily mended.
10. **Should an empty row be skipped below the header, as it is above?** A line of spaces, or of too few or too many commas, is refused there: "a row has a different number of cells than the header".

## 2027-01-07, at c5f773e
**Two bugs, both in reading the CSV files.** This review looked where the one above didn't.

### Bugs
Both use these recipes and this stock count. The count is exact for two batches of Pistachio and one of Hazelnut.

    base White base yields 10 kg
      8 kg Milk
      2 kg Sugar
    flavor Pistachio
      4500 g White base
      500 g Pistachio paste
    flavor Hazelnut
      4500 g White base
      500 g Hazelnut paste

    item,opening,delivered,closing
    White base,0,,0
    Milk,10800,,0
    Sugar,2700,,0
    Pistachio paste,1000,,0
    Hazelnut paste,500,,0

**1. Ditto marks still lose a line without a word, if the first of the two lines leaves off its empty last cell.** The book is:

    date,recipe,batches,notes
    2027-01-04,Pistachio,1,
    ",Pistachio,1
    ",Hazelnut,1,rushed

- Right answer: exit with 1 and complain of line 3. NOTES.md says that ditto marks are refused, and its rule 6 that a line is never skipped. The program does refuse that line if it ends in a comma, or if it has a date in place of the ditto mark.
- What it did: exited with 0, left line 3 out, and marked 500 g of Pistachio paste short. Its best explanation was "1 batch of Pistachio made but not written down", with nothing left over. That batch is in the book.

It's the same in the waste log. With 1450 of Pistachio paste and 11800 of Milk in the stock count, this log loses its third line, and 300 g of paste is reported short:

    date,item,amount,reason
    2027-01-04,Pistachio paste,150,tasting
    ",Pistachio paste,300
    ",Milk,1 kg,sour

In a later column it's the second line that's lost, and a period doesn't catch it. With `--from 2027-01-04`, these four lines gave "1 of 3 in the book" and "2 batches of Pistachio made but not written down":

    date,recipe,batches,who,notes
    2027-01-02,Hazelnut,1,Rosa,
    2027-01-03,Hazelnut,1,"
    2027-01-04,Pistachio,2,",rushed
    2027-01-04,Hazelnut,1,Nino,

**2. A good file is refused for a heading that runs over two lines.** A spreadsheet saves this when a heading has a line break in it:

    date,recipe,batches,"made
    by",shift,notes
    2027-01-04,Pistachio,2,Anna,am,
    2027-01-04,Hazelnut,1,Anna,am,

- Right answer: "The count agrees with the book", as it says if the column `shift` is taken out. README.md allows other columns, and neither line of the header has as many separators as a row, which is the limit in NOTES.md. A test's title says that "a heading may run over several lines too".
- What it did: exited with 1, and said of line 1 "a quotation mark joins this line to the next; write out any ditto marks". There are none to write out. A stock count with such a heading and three more columns after it was refused too.

### What I tried
All of it was run through the built program.
- 1,728 books with ditto marks and short or long rows, under each separator. 24 of them lost a line, all as in bug 1.
- 4,500 generated weeks of 6 or 36 flavors, with up to three mistakes, batches in any hundredths, or noisy counts. Shuffling the book and the stock count and raising `--top` never changed the best explanation. Each single mistake was explained to within tolerance, even with 1% of noise. Counts that were 1% to 3% short of everything nearly always got lost base, but never got a flavor blamed.
- Odd weights and option values, control characters in reasons, unnamed columns, and a file name that isn't UTF-8. Nothing panicked.
- Up to 66 flavors and 8,000 lines with `--tolerance 0 --precision 1 --top 1000`, which took under 2 s.

### For the owner to decide
The ten questions above are still open, so these go on from there.

11. **Should the report say when explanations tie?** Four flavors each name 500 g of cream, and one batch had milk in its place. All four fit to the gram. The first in the recipes is called "Best explanation", with its date, and the fourth isn't printed. Whoever worked that day gets asked first, for no reason.
12. **Should a column of units be refused?** Under `date,item,amount,unit`, the cells `Milk,2,kg` write off 2 g, and the milk is reported 1,998 g short. README.md does say that a bare number is in grams. Likewise `1,200 kg` is read as 1.2 kg, though the report uses that comma for thousands.
13. **Should a wrong flavor have to show in a main ingredient that both flavors have?** Hazelnut has 1,000 g of hazelnut paste, and Bacio has 600 g of it and 400 g of cocoa. With 400 g of cocoa gone, no Bacio in the book and the paste exact, the best explanation is "1 batch of Bacio written down as Hazelnut". It ends "Still unexplained: Hazelnut paste 400 g short", though none is missing. The code and a test leave shared ingredients out on purpose, but NOTES.md says only that "the main ingredients that tell the two flavors apart have to show it".
14. **Should an item that no recipe uses be a substitute?** With 2 kg of cones used and 500 g of paste over, the best explanation is "1 batch of Pistachio made with Cones in place of Pistachio paste".
15. **Should lost base be able to hide a batch that was never made?** With the example's recipes, the book has `Pistachio,2`, only one was made, and a quarter of a batch of White base is lost. The report finds only "0.02 batches of White base (388 g) gone", and leaves the paste 500 g over. That follows from the rules, and README.md warns that mistakes can cancel. But of 500 exact weeks with two mistakes, 81 weren't explained to within tolerance, and 58 of those had this pair of kinds.
