# Reviews

## 2027-01-07, at a696789
**No bug found.** Every answer that I saw is one that SPEC.md, README.md and NOTES.md allow. Some of them could still hurt a user, and those are listed below.

### What I tried
All of it was run through the built program.
- 15,000 generated weeks, with the example's recipes or invented ones, waste, old and bought base, and up to three mistakes. A separate model in exact fractions checked recorded use, the marks, each column and row, the ranking, and rules 2 and 9. None broke a rule. With exact counts and one mistake, the best explanation fitted about as well as the truth or better, except for substitutions with an ingredient within its allowance (see 7).
- 1,000 periods, over the new year and a leap day, against their lines copied out. The reports and the counts of lines were all the same. Also 21 odd dates, in the book and as an option.
- Repeated columns, headers and lines, ditto marks, notes over several lines, each separator and line end, accents, other encodings, empty and cut files, a link, a pipe and a full disk.
- 4,000 workshops with amounts at the limits, and 4,000 damaged files. None panicked.
- Size: a week of 40 flavors takes at most 0.3 s. The slowest input was 120 flavors and 30,000 lines in 351 batch sizes, at 13 s.

### For the owner to decide
The ones that could hurt most come first.

1. **Should "The count agrees" be printed when base is missing?** With `Syrup,2 kg,,0` (3 kg of sugar yields 5 kg), no flavor that draws it, and 60 kg of sugar used elsewhere, the report says "2,000 g more Syrup left the refrigerator than the book explains". It then ends "The count agrees with the book, within tolerance", since the syrup's 1,200 g of sugar is within the allowance. Someone who reads only the last line misses that all of the syrup is gone.
2. **Should a repeated option be refused?** `--waste kitchen.csv --waste counter.csv` reads only the second log. The 500 g of pistachio paste that the first wrote off was reported as short.
3. **Should a decimal comma be caught in any column?** `2027-01-04,Pistachio,1,5` is one batch under `date,recipe,batches,who`, as README.md says, and also under a header that just ends in a comma. The report then proposed a batch "made but not written down". In the waste log, `2027-01-04,Milk,1,5 kg sour` writes off 1 g.
4. **Should a write-off be questioned if it might mean the gelato?** Where Ricotta is a flavor and an ingredient, `Ricotta,2 kg,gelato melted` writes off the ingredient. That hid a real shortage of 2 kg, and the count "agreed". Any false write-off does the same, as README.md says.
5. **Should a flavor that goes into another be refused, or expanded?** If Stracciatella names `5 kg Fiordilatte`, which is a flavor, the complaint is that Fiordilatte has no row in the stock count. Add `Fiordilatte,0,,0`, and an honest week is best explained by "2 batches of Fiordilatte made but not written down".
6. **Should an indented line be able to start a recipe?** `  Flavor drops, to taste`, among Lemon's ingredients, starts a flavor and takes the ingredients below it. An honest week then got "2 batches of drops, to taste made but not written down".
7. **Are these misses acceptable?** Each follows from a rule in NOTES.md, and the grams stay in the remainder. All use the example's recipes and exact counts. README.md mentions only the last two.
   - The book has `Pistachio,2`, and half a batch more was made. That size isn't tried, so the best explanation is "0.12 batches of White base (2,328 g) gone", with 250 g of paste unexplained.
   - A day with one batch each of Pistachio, Hazelnut, Almond and Chocolate isn't written down. Only three findings are allowed, so the best explanation has two of the flavors, and 8,924 g of White base "gone".
   - In a week of ten batches, one Pistachio is made with milk in place of its paste. The report says "No likely explanation fits", since the 500 g of milk is within its allowance.
   - One Hazelnut is written down as Lemon, and one Pistachio isn't written down. Sugar is then over, so no unwritten batch is proposed.
8. **Should a syrup's light flavoring rule out losing that syrup?** It only rules out a flavor. With 3 kg of sugar short and no mint missing, the best explanation is "1 batch of Mint syrup (5,000 g) gone", which leaves the mint 100 g over. Likewise, a flavor is blamed though none of the vanilla in its shared base is missing, as README.md says.
9. **Should an old line stop this week's report?** This is the open question in NOTES.md. The ticket says that lines outside the period "play no part", but with `--from 2027-01-04`, a line from 2026 with `two` or `0` batches, or with the note `12`, exits with 1. The complaint gives the line, so it's easily mended.
10. **Should an empty row be skipped below the header, as it is above?** A line of spaces, or of too few or too many commas, is refused there: "a row has a different number of cells than the header".
