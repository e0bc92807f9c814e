# Reviews

## 2027-01-08, at abf6019

**No bug found.**

### What I tried
All of it went through the built server.
- About 750,000 drawn reworks, on both bases, from 1 g to 1,000,000 g. A separate model, in exact arithmetic, agreed on the weights, gum, verdicts, tables, losses and margins named.
- About half of those were at 20 g or less, where I also tried every blend and purchase that the rules allow. The rest were built from a known blend. Nothing was missed without `search_cut_short`.
- Odd values of `grams`, `since`, `from` and `limit`, odd makeups and names, and gum that fills the batch.
- Strangers, dismissed staff, repeated idempotency keys, and rejoining under a name that had left.
- A kill while six callers wrote, and another just after a member left. Nothing acknowledged was lost, and the leaver's recipes went.
- 1,000 materials, shelves of 950, recipes of 50, and a feed of 500. No page took over 0.3 s. Feeds of 20 had each recipe once and in order, at each of three sizes.

### For the owner to decide
Each of these follows the rules as written, but could hurt a user. They use the ticket's catalog, with cobalt (CoO 63), litharge (PbO 100), talc (SiO2 63.4, MgO 31.9) and dolomite (CaO 30.4, MgO 21.9), dry, at 0.5 points. Blue is silica 500, kaolin 250, whiting 245 and cobalt 5. Shelf B is flint, kaolin, whiting and cobalt.

1. **A small size can send a potter shopping for nothing.** Blue on shelf B is close at 200 g, with no gap at all. With `grams=100` it's `one_purchase`: "If you buy silica, you can mix it as posted." Their flint has the same makeup. The trouble is half a gram of cobalt, which silica doesn't cure: after buying it, the recipe is exact and gives no weights for 100 g. Should the note say when the size is to blame?
2. **A feed can skip a recipe with no warning.** Follow a potter who posted Blue and then Base, and read `/feed?grams=100&limit=1` on shelf B. Ask for the next page without `grams`, or after adding silica to the shelf. It's empty, with a null `next`, and Blue is never shown. Should a cursor be refused at another size?
3. **A substitute that isn't close can be pure lead.** Silica 500, kaolin 250, whiting 245 and litharge 5, on a shelf of litharge alone, is `out_of_reach` with a substitute of litharge 1,000. The note does say that PbO is 99.50 points high. Should such a blend be shown at all?
4. **A pale blue is close with no cobalt.** Silica 550, kaolin 275, whiting 275 and cobalt 1, on shelf B with `grams=100`, is close as flint 50, kaolin 25 and whiting 25, since its CoO is under 0.06 points. The note says that it lacks CoO, but the tile won't show the bucket's color.
5. **Gum entered with its ash is still filler.** With a gum of Na2O 0.5, Base plus 10 g of it, on a shelf of silica, kaolin, wollastonite and that gum, is close with 120 g of gum. Only README.md warns staff.
6. **A close blend can be hidden with no warning.** Silica 980 and talc 20, on a shelf of silica and dolomite, is `one_purchase`, of talc, though silica 991 and dolomite 9 would be close.
7. **The search gives up more often at tile sizes.** Of 1,500 drawn colored glazes on shelves of 22 materials, on either basis, none was cut short as posted or at 5 kg, 33 were at 100 g, and 82 at 50 g. The reply says so, but README.md calls it "rare at 0.5 points", whatever the size.
8. **A stranger can pass for the supplier.** Joining as `supplіer`, with a Cyrillic і (U+0456), is accepted, and that's the author shown on their recipes. Staff can take down each recipe, but can't remove the member. Nor can they stop a flood: ten new accounts posted 5,000 recipes in 3 s, and took 20 MB of memory.

## 2027-01-08, second review, at 040daad

**One small bug, which doesn't affect the chemistry.**

### Bug: a tie can go against the author's material
**Input.** Staff enter this catalog:

| Code | Oxides |
|-|-|
| silica, flint | SiO2 100 |
| kaolin | SiO2 45.7, Al2O3 37.4, K2O 0.33, CaO 0.18, Fe2O3 0.79, TiO2 0.37 |
| grolleg | SiO2 48, Al2O3 37, K2O 1.85, Fe2O3 0.7, MgO 0.3, Na2O 0.1, CaO 0.06, TiO2 0.02 |
| minspar | SiO2 68.8, Al2O3 18.2, K2O 4.1, Na2O 6.5, CaO 1.5, Fe2O3 0.07 |
| neph-sy | SiO2 60.7, Al2O3 23.3, Na2O 9.8, K2O 4.6, CaO 0.7, MgO 0.1, Fe2O3 0.1 |

Post silica 180, kaolin 310 and grolleg 510. Rework it for a shelf of everything but grolleg, dry, at 0.5 points, with no `grams`.

**The right answer** has no flint, as in silica 163, kaolin 766, minspar 66 and neph-sy 5, which the program gives once flint is off the shelf. NOTES.md says that a fit "prefers the author's materials in a tie". Flint and silica tie exactly, and the author used silica.

**What it did.** The rework and the feed both give silica 161 **and flint 2**, with the rest the same. That's rightly called close, but the potter weighs out a fifth material for nothing. It's rare: I saw it twice in over 100,000 drawn reworks for shelves with such a pair.

### What I tried
All of it went through the built server.
- **One argument changed,** over about 470,000 reworks: real minerals, lots that are nearly alike, identical pairs, and makeups of 0.01% beside 100%. A wider tolerance, a larger shelf or a multiple of the size never gave a worse standing without `search_cut_short`. No purchase that I tried helped a recipe that was out of reach with no such warning.
- **Callers at once:** 41 edits to one shelf by six callers, leaving while posting and being followed, racing for the 500th recipe, and two removals of one recipe. Nothing was lost or left behind. Pages go on rightly after their cursor's recipe is removed.
- **An upgrade** from a build of 661cd1d, before shelves had a basis, kept everything. Going back is refused once a shelf is fired.
- **Each data file** cut short, emptied, removed or with a bit flipped. The server had all of its data or refused to start, with one exception: a journal that lost its last 2 KB after a kill started without those writes, and logged a torn end.
- **The data folder** reached by a link, opened by a second server, and unable to grow. Nothing acknowledged was lost. When it was swapped for a copy while in use, one more write went to the old folder, and the rest got 503, with the reason in the log.
- **Low memory:** once joining got 503, feeds, logins, corrections, removals and restarts still worked.
- **Odd text:** repeated and misspelled JSON fields get 400. Members named `a%2Fb`, `a?b`, `...` or `陶芸家` can be followed, appointed and dismissed.
- **The largest feed,** of 500 potters with 500 recipes each, read for 40 s on each of two shelves. No page took over 0.25 s, though an empty shelf got 133 empty pages first. A feed of 5,000 took under 2 s in all, and had each recipe once.

### For the owner to decide
These follow the rules as written, but could hurt a user. They use the ticket's catalog, with clay (SiO2 46, Al2O3 39, Fe2O3 0.4), red-iron (Fe2O3 95), lead-glass (SiO2 50, PbO 50) and litharge (PbO 100). They're dry, at 0.5 points, unless that's given.

1. **Iron oxide can be filler in a clear glaze.** Silica 500, clay 250, whiting 250 and gum 25, on a shelf of silica, clay, whiting and red-iron, is close with 5 g of red-iron. Its Fe2O3 goes from 0.10 to 0.57, which the table shows, but the note names only CaO. At 2 points, drawn glazes with no added iron got as much as 22 g in 1 kg. Should a trace in the clay let pure iron in?
2. **A fritted glaze can come back with raw lead.** Lead-glass 600, kaolin 250 and whiting 150, on a shelf of silica, kaolin, whiting and litharge, is close with 300 g of litharge, which is more dangerous to handle. The note says "Its oxide totals are the same." Should it name a hazardous material that the author didn't use?
3. **A leaked admin password can't be withdrawn.** No route changes a password. After a restart with a new `ADMIN_PASSWORD`, the old one still works, the new one gets 401, and the log gives no warning. A new `ADMIN_NAME` makes a second admin, who gets 403 on dismissing the first. The first can still change any makeup.
4. **The search can miss a one-for-one swap.** As fired, at a tolerance of 0, silica 450, whiting 450 and wollastonite 100, on a shelf of flint, whiting and wollastonite, is `one_purchase`, of silica. The posted weights, with flint for silica, match exactly. The reply does say that the search was cut short.
