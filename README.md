# Glazes From Your Shelf

An HTTP service that shows potters each posted glaze recipe reworked for the materials they own, with a note of how close the chemistry comes.

## Running it

    stet build
    ADMIN_NAME=supplier ADMIN_PASSWORD='a long password' tmp/main

It listens on `HOST` and `PORT` (127.0.0.1:8080), and keeps its data in the folder `DATA` (data/). In another shell, with curl and jq:

```sh
api() { curl -s -X "$2" "127.0.0.1:8080$3" ${1:+-H} ${1:+"Authorization: Bearer $1"} ${4:+--json} ${4:+"$4"}; echo; }
token() { api '' POST "$1" "{\"name\": \"$2\", \"password\": \"a long password\"}" | jq -r .token; }
staff=$(token /login supplier) ann=$(token /join ann) bo=$(token /join bo)

api $staff PUT /materials/silica '{"name": "Silica", "oxides": {"SiO2": 100}}'
api $staff PUT /materials/whiting '{"name": "Whiting", "oxides": {"CaO": 56.1}}'
api $staff PUT /materials/custer '{"name": "Custer feldspar", "oxides": {"SiO2": 68.5, "Al2O3": 17, "K2O": 10, "Na2O": 3}}'
api $staff PUT /materials/g200 '{"name": "G200 feldspar", "oxides": {"SiO2": 66.3, "Al2O3": 18.5, "K2O": 10.75, "Na2O": 3.04}}'

api $ann POST /recipes '{"name": "Clear", "ingredients": [{"material": "custer", "grams": 500},
  {"material": "silica", "grams": 300}, {"material": "whiting", "grams": 200}]}'

api $bo PATCH /shelf '{"materials": ["g200", "silica", "whiting"], "tolerance": 0.25}'
api $bo PUT /following/ann
api $bo GET /feed | jq -c '.entries[] | .note, .substitute.ingredients'
```

The last line prints:

    "This substitute is untested, and is within your tolerance of 0.25 points. The furthest oxide is Al2O3, 0.11 points high."
    [{"material":"g200","grams":465},{"material":"silica","grams":335},{"material":"whiting","grams":200}]

## Routes

Bodies are JSON. All but `/join`, `/login` and `/healthz` need a bearer token.

| Route | What it does |
|-|-|
| `POST /join`, `POST /login` | Take a `name` and a `password`, and return a `token` |
| `POST /logout`, `DELETE /me` | End the session, or the account. After ten minutes, leaving needs the `password`. An admin can't leave, and gets 403 |
| `PUT`, `DELETE /staff/:name` | The admin appoints or dismisses staff |
| `GET /materials` | The catalog, and the oxides that a makeup may list |
| `PUT /materials/:code` | Staff enter or correct a material's `name` and `oxides` |
| `GET`, `PATCH /shelf` | Your `materials` and `tolerance` |
| `PUT`, `DELETE /shelf/:code` | Add or remove one material |
| `POST /recipes` | Post a `name`, `ingredients` and optional `notes` |
| `GET /recipes`, `GET /recipes/:id` | The board as posted, newest first |
| `DELETE /recipes/:id` | Its author or staff take a recipe down |
| `GET /following`; `PUT`, `DELETE /following/:name` | The potters whose recipes are in your feed |
| `GET /feed` | Their recipes, reworked for you. `?since=2027-01-01T00:00:00Z` leaves out older ones |
| `GET /recipes/:id/rework` | Any one recipe, reworked for you |

The board and the feed come in pages of up to `?limit=` (20, at most 100). Pass a page's `next` as `?from=`, until it's null. A feed's page also ends after about 0.1 s of work, so it can be short, or even empty, and still have a `next`.

A reworked recipe has these fields:

| Field | What it says |
|-|-|
| `standing` | In the feed's order: `exact` (you own all of its materials), `close`, `one_purchase` or `out_of_reach` |
| `note` | How close the chemistry comes, in words |
| `original` | The recipe as posted, with its `batch_grams` |
| `substitute` | A blend of your materials: `untested`, whether it's `close`, its `ingredients`, and each of its `oxides` beside the original's, as a percentage of the dry batch. If it isn't close, it's the nearest that was found. It's null if the recipe is exact, or nothing on your shelf suits it |
| `purchase` | For `one_purchase`, the `material` to buy, and what the standing `would_be` |
| `search_cut_short` | True if the search ran out of its allowance of work, so a better standing wasn't ruled out. The reader may then be told to buy what they don't need. That's common at a tolerance of 0, and rare at 0.5 points |

## Hazardous oxides

These are PbO, BaO, CdO, BeO, As2O3, Sb2O3 and U3O8. A material carries one if its makeup has any of it above 0, however little.

A material that carries any goes into a substitute, or is suggested as a purchase, only if the recipe itself uses that material, or the original has at least 0.5% of each hazardous oxide that it carries. That's 0.5% of the dry batch, unrounded, whatever your tolerance, and whether or not the substitute is close. The standing goes by the materials that are left. Such materials can still be entered, shelved and posted, and a recipe is exact if you own all of its materials.

**This doesn't make a glaze safe for food.** The original may be unsafe, and a substitute may have more of a hazardous oxide than the original does.

## What's proved, and what isn't

Proved of every reworked recipe that either route returns, in terms of the saved recipe, shelf and makeups (src/promises.stet):
- The original that's shown is the saved recipe that was reworked.
- A substitute is marked `untested`, and uses only materials on the reader's shelf, in nonnegative whole grams that add up to the original's weight.
- It's called close just when every oxide is within the reader's tolerance. A recipe is called exact just when the shelf has all of its materials.
- A hazardous oxide that the original lacks is in neither the substitute nor the suggested purchase. Both keep to the rule above on which materials may be offered.
- Adding a suggested purchase to the shelf gives the standing that was promised, if nothing else changes (`studio.purchase_works`).
- If the search of the reader's own shelf reports that it gave up, a reply that suggests a purchase, or says that it's out of reach, has `search_cut_short`.

Proved of a feed, while the saved data stays the same (src/feeds.stet):
- A page has exactly those recipes, by followed potters and not older than `since`, that come from its cursor up to its `next`. Each page moves on, so the pages together have each such recipe once.
- They're in order of standing, and then of id. Each has the standing, weights and purchase that its own route gives.

Proved of every route that saves, and checked again on each change (`State.rules`):
- Only staff change a material, none is removed, and a makeup adds up to at most 100%.
- Nobody changes another's shelf, or makes them follow someone.
- A recipe is posted by its author, from materials in the catalog. It's never edited, and only they or staff remove it.

Proved of shelves (src/access.stet and src/privacy.stet):
- A saved shelf is only read for its owner.
- Someone else's materials and tolerance make no difference to the reply or the refusal from a GET of `/shelf`, `/feed` or `/recipes/:id/rework`. This says nothing of timing.

Proved of accounts (src/main.stet): only `DELETE /me` removes one, and it never asks the library to delete an admin's.

The proofs trust the library's store and sign-in. They stop at the value that a handler returns, before it's written as JSON. They cover the calls that return, so they don't rule out a panic, which fails that request with a 500.

Checked on every change, but not proved: the quotas on materials, recipes and follows.

Only tested:
- That a close blend or a purchase is found when there is one, or else that `search_cut_short` is set. That's only among the recipe's own materials and those that mostly supply its oxides and aren't kept out as hazardous: a blend that needs any other is missed with no warning (see NOTES.md). The proofs would pass a search that never found a substitute. It uses floating point, and is compared with trying everything on small cases.
- That a substitute is null only if the recipe is exact, or nothing on the shelf suits it.
- The note's words, and the percentages and gaps shown. A test draws catalogs, recipes and shelves, and works them all out from the weights in the reply.
- That each handler passes on its real caller and query, that a cursor reads back as it was sent, and that ids are in order of posting. Feeds from the whole server are compared with a plain model.
- That a valid write is accepted and saves what was sent, and that a member who leaves takes their rows.
- That no other route gives away a shelf, a tolerance or whether a member has either.
- That the log doesn't give away a shelf's materials or tolerance. It does say who changed their shelf, and when.
- That an admin who tries to leave gets 403 and loses nothing, and that nobody can lower an admin's role.
- That only the admin appoints staff, and that the name shown on a recipe is its author's.
- That a feed's page keeps to its allowance of work, and a member to their limit on idempotency keys.
- That what's acknowledged survives a crash.

NOTES.md has the open questions, the limits and the smaller rules.
