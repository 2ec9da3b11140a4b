# Notes

## Open questions
The spec is a short brief, so these are decisions that the owner may want to change.

- **What is a main ingredient?** With the bases expanded, it's one that is at least 5% of a batch's ingredients by weight. The heaviest always counts, and so does the heaviest that the recipe names itself, so that coffee is a main ingredient of coffee gelato.
- **How short is short?** More was counted as used than was recorded, by at least half of what the proposed batches would take.
- **Which is believed about a base, the book or the refrigerator?** The refrigerator. The amount made is worked out from the flavors and the two counts. A line in the book for a base is shown beside that amount, and charges nothing.
- **What if more base left the refrigerator than the book accounts for?** Its ingredients count as short, since that's what an unwritten batch made from last week's base looks like. Their recorded use can then be below zero, and the report says why.

## Rules that must always hold
1. For every ingredient, recorded use, the proposed explanations and the remainder add up to the counted use, to the gram.
2. An unrecorded batch is proposed only if all of its main ingredients are short.
3. Base made earlier is never charged twice.
4. An explanation never corrects more batches of a flavor than the book has.
5. If the count agrees with the book, nobody is suspected of anything.
6. A line that can't be understood stops the report. It's never skipped or guessed at.
