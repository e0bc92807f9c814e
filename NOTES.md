# Notes

## Open questions about the spec
- **Are oxide totals compared before or after firing?** Here they're shares of the dry batch, so a close substitute puts the same grams of each oxide in the bucket. Potters often compare the fired glaze instead, leaving out what burns off. That would also accept swaps that change the fired weight, such as wollastonite for whiting and silica, which can count as too far here.
- **Is one tolerance enough?** A reader has one, in percentage points, for all oxides. But half a point is little for silica, and a lot for cobalt or lead. So a close substitute can lose a colorant, or gain an oxide that the original lacks, up to the tolerance. Its note names each oxide that's lost or gained.
- **Whose is the batch size?** Here it's the recipe's: the total of its weights as posted.
- **What does a follower follow?** Here, other potters. Any member can still open any recipe on the board, reworked for their shelf.
- **What about a recipe that no single purchase brings within reach?** The spec shows "each" recipe, but ranks only three kinds. Here the rest come last in the feed.

## What must always hold
1. A substitute never asks me for a material that isn't on my shelf.
2. Its weights are whole grams, none is negative, and they add up to the batch size.
3. It's called close only if every oxide is within my tolerance, including those that the original doesn't have.
4. A substitute is always labeled as untested, and I always see the original beside it.
5. My feed has exact recipes first, then close substitutes, then those that are one purchase away.
6. If I buy what I'm told would bring a recipe within reach, it does.
7. Only I can see or change my shelf, and only staff can change a material's makeup.
