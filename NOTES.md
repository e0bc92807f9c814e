# Notes

## What must always hold
Each of these holds on both bases, dry and fired, and at any batch size.
1. A substitute uses only materials on my shelf, in nonnegative whole grams that add up to the batch size that I ask for, or else the recipe's.
2. It's called close just when every oxide meets my tolerance, on the basis that I chose, and any margin that applies. That includes oxides that the original doesn't have.
3. It's always labeled as untested, and I always see the original beside it.
4. I'm never offered a hazardous oxide that the original lacks, in a substitute or as a purchase, whatever my tolerance, and whether or not the substitute is close. A material that carries any, however little, is offered only if the recipe uses it, or has at least 0.5% of each one that it carries.
5. I'm never offered an iron stain for a recipe that uses none and has under 0.5% of iron. Here and in rule 4, that's 0.5% of the dry batch, unrounded.
6. The note names each oxide that's past its margin, as high or low, and every material with a hazardous oxide that I'm offered and the author didn't use.
7. Gum, which is any material with no oxide above 0, is never filler. If the recipe uses a gum and I own it, every substitute has its posted grams, times my batch, over the recipe's batch. Each gum is rounded by itself, to the nearest gram, halves up. One that I lack, or that comes to 0, is left out, and the materials with oxides make up its weight. If gum would leave nothing for them, there's no substitute and the note says so, but a purchase that makes the recipe exact is still suggested.
8. My feed has exact recipes first, then close substitutes, then those that are one purchase away.
9. If I buy what I'm told to, I get the standing that was promised, at that batch size.
10. A size affects only the reply that asks for it, and the recipe's own size gives the same reply as none.
11. Only I can see or change my shelf, with its tolerance and basis, and only staff can change a material's makeup.
12. An admin can't delete their own account, and nobody can lower their role.
13. Once I've changed the admin's password, neither the old one nor its tokens work.

## Other rules
### Materials and recipes
- A makeup lists only known oxides, to two decimal places.
- A material's code is 1 to 40 lower-case letters, digits or hyphens.
- A hazardous material or an iron stain can be entered, shelved and posted like any other.
- A recipe is posted in whole grams, so one with 0.5% of cobalt is posted as 5 g in 1,000 g. It lists each material once, with at least 1 g.

### Comparing oxides
- The colorants are CoO, Cr2O3, CuO, Cu2O, MnO, MnO2, NiO and V2O5. Iron and titanium have no margin.
- The hazardous oxides are PbO, BaO, CdO, BeO, As2O3, Sb2O3 and U3O8. A warning lists each one that the material carries, in that order.
- Iron means Fe2O3 and FeO together, and a material is an iron stain if they're more than half of its oxides.
- Oxides are compared exactly, and a gap that equals a tolerance or a margin is within it.
- A tolerance is 0 to 100. A new member's shelf is empty, and one that was saved without a basis is dry.
- The basis governs the fit, the table, the note, the standing, the purchase and the feed's order.
- Each of a substitute's `oxides` has its percentage of the `original` and the `substitute`, the `gap`, and whether that's `within` the tolerance and any margin.
- A gap is shown rounded up to a hundredth of a point, so it may be 0.01 more than the two percentages beside it suggest. The note's furthest oxide goes by the gaps before they're rounded.
- A close substitute can still lose or gain a trace of an oxide. Its note names each one that's lost or gained.
- A blend of other materials is a substitute, and untested, even if its oxide totals are identical.

### Finding a substitute or a purchase
- Apart from the recipe's own materials, only those that mostly supply oxides the original has are used or suggested, even where that hides a close blend. So a potter who has dolomite is told to buy talc for a glaze with no lime, and starch, which has no oxides, never stands in for gum.
- The substitute is null only if the recipe is exact, nothing on the shelf that has oxides may be offered, or rule 7 leaves no room. So an exact recipe gives no weights at another size, and a promise of `exact` doesn't mean that it can be weighed in whole grams at that size.
- A fit tries hardest to match the oxides that the original has least of, and leans toward the author's materials.
- The search may give up after a few milliseconds for each shelf that it tries. With real minerals at 0.5 points and about 1 kg, it misses a close blend in about 1 fit in 3,000. On a shelf of 30 lots that are nearly alike, at 0.05 points, that's about 1 in 10. With colorants or barium, about 1 reply in 1,000 is cut short at 1 kg, and 1 in 100 at 100 g, where a gram can be more than a margin.
- The suggested purchase is the first that works, trying the recipe's own materials before the rest, each in order of code.

### Feeds
- A feed includes what a potter posted before they were followed. A potter may follow themselves.
- A feed's page ends after about 0.1 s of work, even if it isn't full.
- Reworks go by the shelf and the catalog at the time of reading. If those or the size change between pages, a recipe may be repeated or missed in that reading. One that's posted between pages may be missed too, so the next `since` should be when the reading began.
- An empty `grams=` gets 400, though an empty `since=` or `from=` counts as left out.

### Accounts and limits
- Up to 600 members an hour may join from one address, and staff can't remove a member. The quotas are for each account, so someone with many accounts can fill the server.
- `ADMIN_NAME` is matched without regard to case, and a name that no member has adds another admin. That of a member who isn't an admin changes no account.
- An admin whose password is reset keeps their shelf and recipes, and nobody else is signed out.
- Ten minutes after logging in, a member has to send their `password` to leave.
- A member who leaves takes their shelf, recipes and follows with them. Whoever joins under that name later gets none of those, and none of their followers.
- The catalog holds 1,000 materials. A recipe has up to 50 of them, 1,000,000 g and notes of 4,000 bytes. Its name, like a material's, is up to 200 bytes and can't be blank.
- A member may have 500 recipes, follow 500 potters and make 8 requests at once.
- A member may make 3,000 writes a day with an `idempotency-key`. Past that, a new key gets 429, but a write without one still works.
