# Reviews

## 2027-01-08, at abf6019

**No bug found.**

### What I tried
All of it went through the built server.
- About 750,000 drawn reworks, on both bases, from 1 g to 1,000,000 g. A separate model, in exact arithmetic, agreed on the weights, gum, verdicts, tables, losses and margins named.
- About half of those were at 20 g or less, where I also tried every blend and purchase that the rules allow. The rest were built from a known blend. Nothing was missed without `search_cut_short`.
- Odd values of `grams`, `since`, `from` and `limit`, odd makeups and names, and gum that fills the batch.
- Strangers, dismissed staff, repeated idempotency keys, and rejoining under a name that had left.
- A kill while six callers wrote, and another just after a member left. Nothing acknowledged was lost, and the leaver's recipes went.
- 1,000 materials, shelves of 950, recipes of 50, and a feed of 500. No page took over 0.3 s. Feeds of 20 had each recipe once and in order, at each of three sizes.

### For the owner to decide
Each of these follows the rules as written, but could hurt a user. They use the ticket's catalog, with cobalt (CoO 63), litharge (PbO 100), talc (SiO2 63.4, MgO 31.9) and dolomite (CaO 30.4, MgO 21.9), dry, at 0.5 points. Blue is silica 500, kaolin 250, whiting 245 and cobalt 5. Shelf B is flint, kaolin, whiting and cobalt.

1. **A small size can send a potter shopping for nothing.** Blue on shelf B is close at 200 g, with no gap at all. With `grams=100` it's `one_purchase`: "If you buy silica, you can mix it as posted." Their flint has the same makeup. The trouble is half a gram of cobalt, which silica doesn't cure: after buying it, the recipe is exact and gives no weights for 100 g. Should the note say when the size is to blame?
2. **A feed can skip a recipe with no warning.** Follow a potter who posted Blue and then Base, and read `/feed?grams=100&limit=1` on shelf B. Ask for the next page without `grams`, or after adding silica to the shelf. It's empty, with a null `next`, and Blue is never shown. Should a cursor be refused at another size?
3. **A substitute that isn't close can be pure lead.** Silica 500, kaolin 250, whiting 245 and litharge 5, on a shelf of litharge alone, is `out_of_reach` with a substitute of litharge 1,000. The note does say that PbO is 99.50 points high. Should such a blend be shown at all?
4. **A pale blue is close with no cobalt.** Silica 550, kaolin 275, whiting 275 and cobalt 1, on shelf B with `grams=100`, is close as flint 50, kaolin 25 and whiting 25, since its CoO is under 0.06 points. The note says that it lacks CoO, but the tile won't show the bucket's color.
5. **Gum entered with its ash is still filler.** With a gum of Na2O 0.5, Base plus 10 g of it, on a shelf of silica, kaolin, wollastonite and that gum, is close with 120 g of gum. Only README.md warns staff.
6. **A close blend can be hidden with no warning.** Silica 980 and talc 20, on a shelf of silica and dolomite, is `one_purchase`, of talc, though silica 991 and dolomite 9 would be close.
7. **The search gives up more often at tile sizes.** Of 1,500 drawn colored glazes on shelves of 22 materials, on either basis, none was cut short as posted or at 5 kg, 33 were at 100 g, and 82 at 50 g. The reply says so, but README.md calls it "rare at 0.5 points", whatever the size.
8. **A stranger can pass for the supplier.** Joining as `supplіer`, with a Cyrillic і (U+0456), is accepted, and that's the author shown on their recipes. Staff can take down each recipe, but can't remove the member. Nor can they stop a flood: ten new accounts posted 5,000 recipes in 3 s, and took 20 MB of memory.
