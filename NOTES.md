# Notes

## Open questions about the spec
- **Are oxide totals compared before or after firing?** Here they're shares of the dry batch, so a close substitute puts the same grams of each oxide in the bucket. Potters often compare the fired glaze instead, leaving out what burns off. That would also accept swaps that change the fired weight, such as wollastonite for whiting and silica, which can count as too far here.
- **Is one tolerance enough?** A reader has one, in percentage points, for all oxides. But half a point is little for silica, and a lot for cobalt or lead. So a close substitute can lose a colorant, or gain an oxide that the original lacks, up to the tolerance. Its note names each oxide that's lost or gained. **That includes lead:** at 2 points, a reader who owns a frit of 31% PbO can be offered 28 g of it in 1 kg of a lead-free glaze, as close. The alternative is a list of oxides that a substitute may never add.
- **May a substitute use a material that mostly supplies oxides the original lacks?** Here it may not, and nor is one suggested as a purchase. That keeps cobalt from padding a clear glaze, but it also hides some close blends, with no warning. A potter who has dolomite is told to buy talc for a glaze with no lime, though 15 g of dolomite would do. With real minerals at 0.5 points and about 1 kg, allowing every material made 1 more fit in 300 close, but also put lead into 1 in 900.
- **Whose is the batch size?** Here it's the recipe's: the total of its weights as posted.
- **What does a follower follow?** Here, other potters. Any member can still open any recipe on the board, reworked for their shelf.
- **What about a recipe that no single purchase brings within reach?** The spec shows "each" recipe, but ranks only three kinds. Here the rest come last in the feed.
- **May the search give up?** Here it stops after a few milliseconds for each shelf that it tries, and the reply says so. With real minerals at 0.5 points and about 1 kg, it misses a close blend in about 1 fit in 3,000, and may then suggest a purchase that isn't needed. On a shelf of 30 lots that are nearly alike, at 0.05 points, that's about 1 in 10. A higher limit would make feeds slower.
- **Who may join, and who may remove them?** Here anyone may join, up to 600 an hour from one address, and staff can take down recipes but can't remove a member. The quotas are for each account, so someone with many accounts can still fill the server. The alternative is invitations, or a route that removes a member.
- **May the admin leave?** Here they may, and anyone can then take their name, though not their role. Nobody can appoint or dismiss staff until the server is started with a new `ADMIN_NAME`.

## What must always hold
1. A substitute never asks me for a material that isn't on my shelf.
2. Its weights are whole grams, none is negative, and they add up to the batch size.
3. It's called close only if every oxide is within my tolerance, including those that the original doesn't have.
4. A substitute is always labeled as untested, and I always see the original beside it.
5. My feed has exact recipes first, then close substitutes, then those that are one purchase away.
6. If I buy what I'm told would bring a recipe within reach, it does.
7. Only I can see or change my shelf, and only staff can change a material's makeup.

## Other rules
- A makeup lists only known oxides, to two decimal places, and adds up to at most 100%. The rest is taken to burn off.
- A material's code is 1 to 40 lower-case letters, digits or hyphens. A material can be corrected, but never removed.
- A recipe is posted in whole grams, so one with 0.5% of cobalt is posted as 5 g in 1,000 g. It lists each material once, and can't be edited.
- A new member has an empty shelf and a tolerance of 0.5 points. A tolerance is 0 to 100, and a gap that equals it is within it.
- A gap is shown rounded up to a hundredth of a point, so it may be 0.01 more than the two percentages beside it suggest.
- The note's furthest oxide goes by the gaps before they're rounded.
- A blend of other materials is a substitute, and untested, even if its oxide totals are identical.
- Apart from the recipe's own materials, a substitute uses only those that mostly supply oxides the original has, even if another would meet the tolerance. So one with no oxides, such as starch, never stands in for gum.
- A fit tries hardest to match the oxides that the original has least of, and prefers the author's materials in a tie.
- The suggested purchase is the first that works, trying the recipe's own materials before the rest, each in order of code.
- Reworks aren't saved: they go by the shelf and the catalog at the time of reading. If those change between pages, a recipe may be repeated or missed in that reading. One that's posted between pages may be missed too, so the next `since` should be when the reading began.
- A feed includes what a potter posted before they were followed. A potter may follow themselves.
- A member who leaves takes their shelf, recipes and follows with them.
- The catalog holds 1,000 materials. A recipe has up to 50 of them, 1,000,000 g, a name of 200 bytes and notes of 4,000. A member may have 500 recipes, follow 500 potters and make 8 requests at once.
- A member may make 3,000 writes a day with an `idempotency-key`. Past that, a new key gets 429, but a write without one still works.
