# Notes

## Open questions about the spec
- Should a start that names an admin, with no `ADMIN_PASSWORD`, go ahead? For now it's refused, as `/join` refuses an empty password, so that a misspelled setting can't leave a leaked one working.

## What must always hold
Each of these holds on both bases, dry and fired, and at any batch size.
1. A substitute never asks me for a material that isn't on my shelf.
2. Its weights are whole grams, none is negative, and they add up to the batch size that I ask for, or else the recipe's.
3. It's called close just when every oxide meets my tolerance, on the basis that I chose, and any margin that applies. That includes oxides that the original doesn't have.
4. A substitute is always labeled as untested, and I always see the original beside it.
5. My feed has exact recipes first, then close substitutes, then those that are one purchase away.
6. If I buy what I'm told to, I get the standing that was promised, at that batch size.
7. Only I can see or change my shelf, with its tolerance and basis, and only staff can change a material's makeup.
8. No substitute has a hazardous oxide that the original lacks, whatever my tolerance, and whether or not it's close.
9. I'm never told to buy a material that carries a hazardous oxide that the original lacks.
10. An admin can't delete their own account.
11. A material with no oxides, such as gum, is never filler. If the recipe uses one and I own it, every substitute has its posted grams, times my batch, over the recipe's batch, to the nearest gram, halves up. Otherwise, or if that's 0, it has none. If gum would leave nothing for the other materials, there's no substitute.
12. A substitute's note names each oxide that's past its margin, as high or low.
13. Asking for a size saves nothing, and changes no later reply.
14. Asking for the recipe's own batch size is the same as asking for none.
15. The note names every material with a hazardous oxide that I'm offered and the author didn't use.
16. Once I've changed the admin's password, neither the old one nor its tokens work.
17. I'm never offered an iron stain for a recipe that uses none and has under 0.5% of iron.

## Other rules
- A makeup lists only known oxides, to two decimal places, and adds up to at most 100%. The rest is taken to burn off.
- A material's code is 1 to 40 lower-case letters, digits or hyphens. A material can be corrected, but never removed.
- A recipe is posted in whole grams, so one with 0.5% of cobalt is posted as 5 g in 1,000 g. It lists each material once, and can't be edited.
- A recipe's batch size is the total of its weights as posted.
- A substitute is fitted and judged in whole grams at the size that's asked for, against the original as posted. So the standing, the purchase and the feed's order can differ from one size to another.
- An empty `grams=` gets 400, though an empty `since=` or `from=` counts as left out.
- Oxides are compared exactly, as shares of the dry batch or, on the fired basis, of all the oxides in the same blend. The basis governs the fit, the table, the note, the standing, the purchase and the feed's order, but not the 0.5% that lets a hazardous material or an iron stain in.
- An oxide's margin is a tenth of its share in the original, or 0.06 points if that's more. A close substitute has each colorant within its margin, and no hazardous oxide above the original's by more than its margin. A margin never widens the tolerance.
- A close substitute can still lose or gain a trace of an oxide. Its note names each one that's lost or gained.
- Only a material with no oxides at all counts as gum, and a makeup whose shares are all 0 has none. If the reader lacks a recipe's gum, the other materials make up its weight. A substitute is null if nothing on the shelf that has oxides suits the recipe.
- Each gum is rounded by itself. If together they leave nothing for the other materials, the note says so, and a purchase that makes the recipe exact is still suggested.
- A new member has an empty shelf, a tolerance of 0.5 points and the dry basis. A shelf that was saved without a basis is dry. A tolerance is 0 to 100, and a gap that equals a tolerance or a margin is within it.
- A gap is shown rounded up to a hundredth of a point, so it may be 0.01 more than the two percentages beside it suggest.
- The note's furthest oxide goes by the gaps before they're rounded.
- A blend of other materials is a substitute, and untested, even if its oxide totals are identical.
- Apart from the recipe's own materials, only those that mostly supply oxides the original has are used or suggested, even where that hides a close blend, and there's no warning. So a potter who has dolomite is told to buy talc for a glaze with no lime, and starch, which has no oxides, never stands in for gum.
- A fit tries hardest to match the oxides that the original has least of, and leans toward the author's materials. It never has a material that the author didn't use, if the reader owns one with the same makeup that they did.
- The search may give up, after a few milliseconds for each shelf that it tries, and the reply then says so. With real minerals at 0.5 points and about 1 kg, it misses a close blend in about 1 fit in 3,000. On a shelf of 30 lots that are nearly alike, at 0.05 points, that's about 1 in 10. With colorants or barium, about 1 reply in 1,000 is cut short at 1 kg, and 1 in 100 at 100 g, where a gram can be more than a margin.
- The suggested purchase is the first that works, trying the recipe's own materials before the rest, each in order of code.
- Reworks aren't saved: they go by the shelf and the catalog at the time of reading. If those change between pages, a recipe may be repeated or missed in that reading. One that's posted between pages may be missed too, so the next `since` should be when the reading began.
- Members follow potters, but may open any recipe on the board, reworked for their shelf. Recipes that are out of reach come last in a feed.
- A feed includes what a potter posted before they were followed. A potter may follow themselves.
- Anyone may join, up to 600 an hour from one address, and staff can't remove a member. The quotas are for each account, so someone with many accounts can fill the server.
- `ADMIN_NAME` is matched without regard to case, and a name that no member has adds another admin.
- A member who leaves takes their shelf, recipes and follows with them.
- The catalog holds 1,000 materials. A recipe has up to 50 of them, 1,000,000 g, a name of 200 bytes and notes of 4,000. A member may have 500 recipes, follow 500 potters and make 8 requests at once.
- A member may make 3,000 writes a day with an `idempotency-key`. Past that, a new key gets 429, but a write without one still works.
