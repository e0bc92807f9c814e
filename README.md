# Glazes From Your Shelf

An HTTP service that shows potters each posted glaze recipe reworked for the materials they own, with a note of how close the chemistry comes.

## Running it

    stet build
    ADMIN_NAME=supplier ADMIN_PASSWORD='a long password' tmp/main

It listens on `HOST` and `PORT` (127.0.0.1:8080), and keeps its data in the folder `DATA` (data/). In another shell, with curl and jq:

```sh
api() { curl -s -X "$2" "127.0.0.1:8080$3" ${1:+-H} ${1:+"Authorization: Bearer $1"} ${4:+--json} ${4:+"$4"}; echo; }
token() { api '' POST "$1" "{\"name\": \"$2\", \"password\": \"a long password\"}" | jq -r .token; }
staff=$(token /login supplier) ann=$(token /join ann) bo=$(token /join bo)

api $staff PUT /materials/silica '{"name": "Silica", "oxides": {"SiO2": 100}}'
api $staff PUT /materials/whiting '{"name": "Whiting", "oxides": {"CaO": 56.1}}'
api $staff PUT /materials/custer '{"name": "Custer feldspar", "oxides": {"SiO2": 68.5, "Al2O3": 17, "K2O": 10, "Na2O": 3}}'
api $staff PUT /materials/g200 '{"name": "G200 feldspar", "oxides": {"SiO2": 66.3, "Al2O3": 18.5, "K2O": 10.75, "Na2O": 3.04}}'

api $ann POST /recipes '{"name": "Clear", "ingredients": [{"material": "custer", "grams": 500},
  {"material": "silica", "grams": 300}, {"material": "whiting", "grams": 200}]}'

api $bo PATCH /shelf '{"materials": ["g200", "silica", "whiting"], "tolerance": 0.25}'
api $bo PUT /following/ann
api $bo GET /feed | jq -c '.entries[] | .note, .substitute.ingredients'
```

The last line prints:

    "This substitute is untested, and is within your tolerance of 0.25 points. The furthest oxide is Al2O3, 0.11 points high."
    [{"material":"g200","grams":465},{"material":"silica","grams":335},{"material":"whiting","grams":200}]

## Withdrawing an admin's password

Stop the server, and start it with the same name and a new password:

    ADMIN_NAME=supplier ADMIN_PASSWORD='another long password' tmp/main

That's now their only password, and none of their earlier tokens work. They keep their shelf and recipes, and nobody else is signed out. Change it wherever you keep the server's settings, since **every start that names an admin sets their password,** and signs them out even if it's the same.

If `/join` would refuse the password, or it's missing, or it can't be saved, the server says why and doesn't start. A start with no `ADMIN_NAME`, or with that of a member who isn't an admin, changes no account.

This undoes nothing that was done with a leaked password. So check the catalog, and look in the log for anyone who "now has role 1": staff stay staff until you dismiss them.

## Dry or fired

A shelf's `basis` says what an oxide's percentage is a share of. It starts as `"dry"`, the powder that you weigh out. As `"fired"`, it's all of the oxides in that blend, which is the glaze that leaves the kiln.

Choose fired to swap materials that lose different amounts in the kiln. Whiting loses 44% of its weight and wollastonite almost none, so two blends can be far apart dry and still fire to the same oxides. To go on from above:

```sh
api $staff PUT /materials/wollastonite '{"name": "Wollastonite", "oxides": {"SiO2": 51.7, "CaO": 48.3}}'
api $bo PATCH /shelf '{"materials": ["g200", "silica", "wollastonite"], "basis": "fired"}'
api $bo GET /feed | jq -c '.entries[] | .note, .substitute.loss'
```

Dry, Bo would be told to buy whiting. Now the last line prints:

    "This substitute is untested, and is within your tolerance of 0.25 points as fired. The furthest oxide is Al2O3, 0.11 points high."
    {"original":9.53,"substitute":0.72}

The substitute's dry grams still add up to the batch size, so one with a smaller `loss` makes more glaze.

## Asking for a size

A substitute weighs what its recipe does, unless you add `grams`, a whole number from 1 to 1,000,000, to `/recipes/:id/rework` or `/feed`. It isn't saved, so send it with each page of a feed. To go on from above, for a test tile and then a bucket:

```sh
id=$(api $bo GET /recipes | jq -r '.recipes[0].id')
api $bo GET "/recipes/$id/rework?grams=100" | jq -c '.substitute | .batch_grams, .ingredients'
api $bo GET '/feed?grams=5000' | jq -c '.entries[].substitute | .batch_grams, .ingredients'
```

That prints:

    100
    [{"material":"g200","grams":51},{"material":"silica","grams":24},{"material":"wollastonite","grams":25}]
    5000
    [{"material":"g200","grams":2549},{"material":"silica","grams":1176},{"material":"wollastonite","grams":1275}]

The original is still shown as posted, and an exact recipe still has no substitute.

Each size is fitted and judged afresh, in whole grams, so the bucket may not be just the tile times 50. A gram is 1% of that tile, so a recipe that's close at 5 kg may not be at 100 g. The standing, the purchase and the feed's order all go by the size that you ask for.

If a recipe is `one_purchase` or `out_of_reach` at your size, but would be `close` with no `grams`, its note says so: "At the posted 1000 g, your shelf makes a close substitute."

## Routes

Bodies are JSON. All but `/join`, `/login` and `/healthz` need a bearer token.

Anyone may join, and a member's name can look like another's, as with a Cyrillic і for a Latin i. So a name is no proof of who they are.

| Route | What it does |
|-|-|
| `POST /join`, `POST /login` | Take a `name` and a `password`, and return a `token` |
| `POST /logout`, `DELETE /me` | End the session, or the account. After ten minutes, leaving needs the `password`. An admin can't leave, and gets 403 |
| `PUT`, `DELETE /staff/:name` | The admin appoints or dismisses staff |
| `GET /materials` | The catalog, and the oxides that a makeup may list |
| `PUT /materials/:code` | Staff enter or correct a material's `name` and `oxides` |
| `GET`, `PATCH /shelf` | Your `materials`, `tolerance` and `basis` |
| `PUT`, `DELETE /shelf/:code` | Add or remove one material |
| `POST /recipes` | Post a `name`, `ingredients` and optional `notes` |
| `GET /recipes`, `GET /recipes/:id` | The board as posted, newest first |
| `DELETE /recipes/:id` | Its author or staff take a recipe down |
| `GET /following`; `PUT`, `DELETE /following/:name` | The potters whose recipes are in your feed |
| `GET /feed` | Their recipes, reworked for you. `?since=2027-01-01T00:00:00Z` leaves out older ones, and `?grams=5000` sets the size of every substitute |
| `GET /recipes/:id/rework` | Any one recipe, reworked for you. It takes `?grams=` too |

The board and the feed come in pages of up to `?limit=` (20, at most 100). Pass a page's `next` as `?from=`, until it's null. A feed's page also ends after about 0.1 s of work, so it can be short, or even empty, and still have a `next`.

A reworked recipe has these fields:

| Field | What it says |
|-|-|
| `standing` | In the feed's order: `exact` (you own all of its materials), `close`, `one_purchase` or `out_of_reach` |
| `basis` | Your shelf's, `dry` or `fired` |
| `note` | How close the chemistry comes, in words. It names each oxide that's past its margin, and each hazardous material that the author didn't use |
| `original` | The recipe as posted, with its `batch_grams` |
| `substitute` | A blend of your materials: `untested`, whether it's `close`, its `batch_grams`, its `ingredients`, its `oxides` and its `loss`. If it isn't close, it's the nearest that was found. It's null if the recipe is exact, nothing on your shelf that has oxides suits it, or gum would fill the batch |
| `substitute.oxides` | Each oxide's percentage of the `original` and the `substitute` on your basis, the `gap`, and whether that's `within` your tolerance and any margin |
| `substitute.loss` | The percentage of each dry batch that burns off, for the `original` and the `substitute` |
| `purchase` | For `one_purchase`, the `material` to buy, and what the standing `would_be` |
| `search_cut_short` | True if the search ran out of its allowance of work, so a better standing wasn't ruled out. The reader may then be told to buy what they don't need. That's common at a tolerance of 0. At 0.5 points it's rare for 1 kg, but the search is cut short more often at tile sizes |

## Margins and gum

An oxide's margin is a tenth of its share in the original, on your basis, or 0.06 points if that's more. A close substitute meets your tolerance in every oxide, and also:
- has each colorant within its margin, up or down. Those are CoO, Cr2O3, CuO, Cu2O, MnO, MnO2, NiO and V2O5, but not iron or titanium.
- has no hazardous oxide above the original's by more than its margin. It may have less.

A material with no oxides, such as gum, is never filler. If the recipe uses one and you own it, it keeps its proportion: its posted grams, times your batch, over the recipe's batch, to the nearest gram, halves up. If that's 0, or you don't own it, it's left out. If gum would leave nothing for the other materials, the substitute is null.

**Staff: enter a gum without its ash,** as `{"name": "CMC gum", "oxides": {}}`. Only a material with no oxides at all counts as gum. One with even 0.5% of Na2O is fitted like any mineral, and can be used as filler.

## Iron stains

A material is an iron stain if Fe2O3 and FeO together are more than half of its oxides. One goes into a substitute, or is suggested as a purchase, only if the recipe itself uses an iron stain, or those two together are at least 0.5% of its dry batch, unrounded. That's so at any tolerance, basis and size, close or not, and the standing goes by the materials that are left. Iron has no margin, and isn't hazardous.

## Hazardous oxides

These are PbO, BaO, CdO, BeO, As2O3, Sb2O3 and U3O8. A material carries one if its makeup has any of it above 0, however little.

A material that carries any goes into a substitute, or is suggested as a purchase, only if the recipe itself uses that material, or the original has at least 0.5% of each hazardous oxide that it carries. That's 0.5% of the dry batch, unrounded, whatever your tolerance or basis, and whether or not the substitute is close. The standing goes by the materials that are left. Such materials can still be entered, shelved and posted, and a recipe is exact if you own all of its materials.

One powder can be far more dangerous to handle than another with the same oxide, as litharge is beside a lead frit. So if a substitute or a purchase has a material that carries any, and the recipe doesn't use it, the note says so: "Take care: Litharge carries PbO, and the author didn't use it." It lists each one that the material carries, in the order above.

**This doesn't make a glaze safe for food.** The original may be unsafe, and a close substitute may have more of a hazardous oxide, up to its margin. One that isn't close may have far more, and its note says so.

## What's proved, and what isn't

The proofs say that what a reader is offered keeps the rules. They don't say that a substitute or a purchase is found whenever there is one: finding them is only tested.

Proved of every recipe from `/feed` or `/recipes/:id/rework`, dry or fired, and at any size (src/promises.stet):
- The original that's shown is the saved recipe that was reworked.
- A substitute is marked `untested`, and uses only materials on the reader's shelf, in nonnegative whole grams that add up to its `batch_grams`. That's the size that was asked for, or else the original's weight.
- It's called close just when every oxide meets the reader's tolerance, on their basis, and any margin that applies. In its `oxides`, each row's `within` says whether that oxide does. The `basis` shown is the shelf's.
- It has each of the recipe's gums that the reader owns, in proportion and to the nearest gram, unless that's 0. It has no other gum, and is never all gum.
- It never has a material that the author didn't use, if the reader owns one with the same makeup that they did.
- A recipe is called exact just when the shelf has all of its materials.
- A hazardous oxide that the original lacks is in neither the substitute nor the suggested purchase. Both keep to the rule above on which materials may be offered.
- No iron stain is in the substitute or is the purchase, unless the recipe uses one or has at least 0.5% of iron.
- The note has "Take care: NAME carries" for each material in the substitute, and for the purchase, that has a hazardous oxide and isn't in the recipe. Which oxides it lists, and that it warns of nothing else, are only tested.
- Adding a suggested purchase to the shelf gives the standing that was promised, at the same size, if nothing else changes (`studio.purchase_works`). A promise of `exact` means that the reader would own every material, and not that the recipe can be weighed in whole grams at that size.
- Once the search of the reader's own shelf has set `search_cut_short`, looking for a purchase never clears it. That it's set whenever a search gives up is only tested.

Proved of a feed, while the saved data and the size stay the same (src/feeds.stet):
- Read to its end, it has each recipe by a followed potter just once, leaving out those older than `since`. It has no others.
- Exact recipes come first, then close ones, then those that are one purchase away, and then the rest. Within each of those they go by id. That this puts the newest first is only tested.
- Each has the same standing, weights and purchase as it has from `/recipes/:id/rework`.

Proved of every route that saves, and checked again on each change (`State.rules`):
- Only staff change a material, none is removed, and a makeup adds up to at most 100%.
- Nobody changes another's shelf, or makes them follow someone.
- A recipe is posted by its author, from materials in the catalog. It's never edited, and only they or staff remove it.

Proved of shelves (src/access.stet and src/privacy.stet):
- A saved shelf is only read for its owner.
- Someone else's materials, tolerance and basis make no difference to the reply or the refusal from a GET of `/shelf`, `/feed` or `/recipes/:id/rework`. This says nothing of timing.

Proved of accounts (src/main.stet): only `DELETE /me` removes one, and an admin's request never reaches its call to delete the account. The code that resets a password is only ever given an admin.

The proofs trust the library's store and sign-in. They stop at the value that a handler returns, before it's written as JSON. They cover the calls that return, so they don't rule out a panic, which fails that request with a 500.

Checked by the compiler: `/feed` and `/recipes/:id/rework` save nothing, with or without a size.

Checked on every change, but not proved: the quotas on materials, recipes and follows.

Only tested:
- That a close blend or a purchase is found when there is one, or else that `search_cut_short` is set. On small cases, the search is compared with trying every blend. It uses only the recipe's own materials, and others that mostly supply the recipe's oxides and aren't kept out as hazardous or as iron stains. A blend that needs any other material is missed with no warning (see NOTES.md).
- That a substitute is null only if the recipe is exact, nothing on the shelf that has oxides suits it, or gum would fill the batch.
- That asking for a size changes no later reply, that the recipe's own size gives the same reply as none, and that a `grams` that isn't a whole number in range gets 400.
- The note's words, including the oxides that it names as past their margins and whether the posted size would be close, which rows the table has, and the percentages, gaps and losses shown. A test draws catalogs, recipes and shelves, and works them all out from the weights in the reply.
- That the proved code is given the member who asked, and the `grams`, `since` and `from` that they sent. Feeds from the whole server are compared with a plain model.
- That a valid write is accepted and saves what was sent, and that a member who leaves takes their rows.
- That no other route gives away a shelf's materials, tolerance or basis, or whether a member has a shelf.
- That the log doesn't give away a shelf's materials, tolerance or basis. It does say who changed their shelf, and when.
- That an admin who tries to leave gets 403 and loses nothing, and that nobody can lower an admin's role.
- That a start makes `ADMIN_PASSWORD` the named admin's only password, ends their earlier tokens, and refuses the passwords that `/join` does. A test draws sequences of starts, with a power failure after each.
- That only the admin appoints staff, and that the name shown on a recipe is its author's.
- That a feed's page keeps to its allowance of work, and a member to their limit on idempotency keys.
- That what's acknowledged survives a crash, and that a shelf that was saved without a basis reads as dry.

NOTES.md has the open questions, the limits and the smaller rules.
