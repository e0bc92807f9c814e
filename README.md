# Glazes From Your Shelf

A glaze recipe is a list of powdered minerals by weight, and potters seldom own just the ones that it calls for. This HTTP service is a board where a pottery supplier's customers share recipes, and each reader sees them reworked for the materials on their own shelf.

The supplier's staff enter each material's makeup, as percentages of oxides such as SiO2 and CaO. If you lack some of a recipe's materials, the service looks for a *substitute*, which is a blend of yours with nearly the same oxides. It shows that beside the original, with a note of how close the chemistry comes.

## For potters

### How close is close
Differences are measured in *points*, which are percentage points. If a recipe is 60% SiO2 and a substitute is 60.4%, they're 0.4 points apart. Your *tolerance* is the most points by which you'll let any oxide differ. It's 0.5 until you change it.

Some oxides matter even in small amounts, so they also have a *margin*. That's a tenth of the oxide's share in the original, or 0.06 points if that's more. A colorant has to stay within its margin, up or down. A hazardous oxide, such as lead, may fall by more than its margin, but may not rise by more.

Your feed has the recipes of the potters whom you follow. Each has one of four *standings*, and they come in this order:

| Standing | What it means |
|-|-|
| `exact` | You own all of its materials, so you need no substitute. |
| `close` | A substitute from your shelf has every oxide within your tolerance and any margin. |
| `one_purchase` | Buying the one material that's suggested would make it exact or close. |
| `out_of_reach` | No close substitute was found, even with one purchase. |

For the last two, you're still shown the nearest blend that was found, if anything on your shelf suits the recipe.

### Before you mix
**Every substitute is untested, and nothing here makes a glaze safe for food.** The original may be unsafe, and a close substitute may have more of a hazardous oxide, up to its margin. One that isn't close may have far more, and its note says so.

You're never offered a hazardous oxide that the original lacks. But one powder can be far more dangerous to handle than another with the same oxide, so the note warns of any such material that the author didn't use: "Take care: Litharge carries PbO, and the author didn't use it."

**A name is no proof of who posted a recipe.** Anyone may join, and one member's name can look like another's, as with a Cyrillic і for a Latin i.

### An example
Build the server and start it, with no data yet:

    stet build
    ADMIN_NAME=supplier ADMIN_PASSWORD='a long password' tmp/main

Run the rest in another shell, with curl and jq. The supplier enters four materials, and Ann posts a recipe that uses Custer feldspar. Bo, who has G200 feldspar instead, follows her and reads his feed.

```sh
api() { curl -s -X "$2" "127.0.0.1:8080$3" ${1:+-H} ${1:+"Authorization: Bearer $1"} ${4:+--json} ${4:+"$4"}; echo; }
token() { api '' POST "$1" "{\"name\": \"$2\", \"password\": \"a long password\"}" | jq -r .token; }
staff=$(token /login supplier) ann=$(token /join ann) bo=$(token /join bo)

api $staff PUT /materials/silica '{"name": "Silica", "oxides": {"SiO2": 100}}'
api $staff PUT /materials/whiting '{"name": "Whiting", "oxides": {"CaO": 56.1}}'
api $staff PUT /materials/custer '{"name": "Custer feldspar", "oxides": {"SiO2": 68.5, "Al2O3": 17, "K2O": 10, "Na2O": 3}}'
api $staff PUT /materials/g200 '{"name": "G200 feldspar", "oxides": {"SiO2": 66.3, "Al2O3": 18.5, "K2O": 10.75, "Na2O": 3.04}}'

api $ann POST /recipes '{"name": "Clear", "ingredients": [{"material": "custer", "grams": 500},
  {"material": "silica", "grams": 300}, {"material": "whiting", "grams": 200}]}'

api $bo PATCH /shelf '{"materials": ["g200", "silica", "whiting"], "tolerance": 0.25}'
api $bo PUT /following/ann
api $bo GET /feed | jq -c '.entries[] | .standing, .note, .substitute.ingredients'
```

The last line prints:

    "close"
    "This substitute is untested, and is within your tolerance of 0.25 points. The furthest oxide is Al2O3, 0.11 points high."
    [{"material":"g200","grams":465},{"material":"silica","grams":335},{"material":"whiting","grams":200}]

### Mixing a tile or a bucket
A substitute weighs what its recipe does, unless you ask for a size with `grams`, a whole number from 1 to 1,000,000. It isn't saved, so send it with each page of a feed. Here Bo asks for a test tile:

```sh
api $bo GET '/feed?grams=100' | jq -c '.entries[].substitute.ingredients'
```

That prints:

    [{"material":"g200","grams":47},{"material":"silica","grams":33},{"material":"whiting","grams":20}]

Each size is fitted and judged afresh, in whole grams, so the standing, the purchase and the feed's order can change with it. A gram is 1% of that tile, so a recipe that's close at 5 kg may not be at 100 g. If it isn't close at your size, but would be as posted, the note says so.

### Comparing dry or fired
Your shelf's `basis` says what the percentages are shares of. It starts as `"dry"`, the powder that you weigh out. As `"fired"`, it's the oxides alone, which are the glaze that leaves the kiln.

Choose fired, by sending `{"basis": "fired"}` to `PATCH /shelf`, to swap materials that lose different amounts in the kiln. Whiting loses 44% of its weight and wollastonite almost none, so two blends can be far apart dry and still fire to the same oxides. The substitute's dry grams still add up to the batch size, so one that loses less makes more glaze.

### Routes
Bodies are JSON. All routes but `/join`, `/login` and the host's `/healthz` need a bearer token.

| Route | What it does |
|-|-|
| `POST /join`, `POST /login` | Take a `name` and a `password`, and return a `token`. |
| `POST /logout`, `DELETE /me` | End your session, or your account. |
| `GET /materials` | Lists the catalog, and the oxides that a makeup may have. |
| `GET`, `PATCH /shelf` | Show or set your `materials`, `tolerance` and `basis`. |
| `PUT`, `DELETE /shelf/:code` | Add or remove one material. |
| `POST /recipes` | Posts a `name`, `ingredients` and optional `notes`. |
| `GET /recipes`, `GET /recipes/:id` | Show the board as posted, newest first, or one recipe. |
| `DELETE /recipes/:id` | Takes a recipe down, if you're its author or staff. |
| `GET /following`; `PUT`, `DELETE /following/:name` | Show or change whom you follow. |
| `GET /feed` | Shows their recipes, reworked for you. `?since=2027-01-01T00:00:00Z` leaves out older ones. |
| `GET /recipes/:id/rework` | Shows any one recipe, reworked for you. It takes `?grams=` too. |

The board and the feed come in pages of up to `?limit=` recipes (20 by default, at most 100). Pass a page's `next` as `?from=` until it's null, even if the page is short or empty.

Besides its `standing`, `basis` and `note`, a reworked recipe has these fields:

| Field | What it says |
|-|-|
| `original` | This is the recipe as posted. |
| `substitute` | It has the blend's `ingredients` and `batch_grams`, the label `untested`, and whether it's `close`. Its `oxides` compare the two blends, and its `loss` is the percentage of each that burns off. |
| `purchase` | It names the `material` to buy, and what the standing `would_be`. |
| `search_cut_short` | If it's true, the search gave up early, so you may be told to buy what you don't need. That's common at a tolerance of 0. At 0.5 points it's rare for 1 kg, but less so for a tile. |

## For hosts

The server listens on `HOST` and `PORT` (127.0.0.1:8080), and keeps its data in the folder `DATA` (data/). `ADMIN_NAME` and `ADMIN_PASSWORD` make the admin, who appoints and dismisses staff with `PUT` and `DELETE /staff/:name`. Staff enter or correct a material with `PUT /materials/:code`, as in the example.

**Enter a gum without its ash,** as `{"name": "CMC gum", "oxides": {}}`. Only a material with no oxides at all counts as gum, and keeps its proportion in a substitute. One with even 0.5% of Na2O is fitted like any mineral, and can be used as filler.

### Withdrawing an admin's password
Stop the server, and start it with the same name and a new password:

    ADMIN_NAME=supplier ADMIN_PASSWORD='another long password' tmp/main

That's now their only password, and none of their earlier tokens work. Change it wherever you keep the server's settings, since **every start that names an admin sets their password,** and signs them out even if it's the same. If the password is missing, or `/join` would refuse it, or it can't be saved, the server says why and doesn't start. A start with no `ADMIN_NAME` changes no account.

This undoes nothing that was done with a leaked password. So check the catalog, and look in the log for anyone who "now has role 1": staff stay staff until you dismiss them.

## What's proved, and what's only tested

`stet prove` proves the following for every input, on either basis and at any size:

- **You can mix what you're shown.** A substitute uses only your materials, in nonnegative whole grams that add up to the batch size. It's labeled as untested and comes with the original. Its only gum is the recipe's, in proportion if you own it, and it's never all gum. It has no material that the author didn't use, if you own one with the same makeup that they did.
- **The labels are true.** A recipe is called exact just when you own all of its materials. A substitute is called close just when every oxide is within your tolerance and any margin, and each oxide that's listed is rightly marked. If nothing else changes, buying the suggested material gives the promised standing at the same size.
- **Hazards and stains stay out.** You're offered a material with a hazardous oxide only if the recipe uses it, or has at least 0.5% of that oxide by dry weight. If the author didn't use it, the note warns of it by name. You're offered an iron stain only if the recipe uses one, or has at least 0.5% of iron oxides.
- **A feed is whole and in order.** While the data and the size stay the same, it has each followed recipe since the time that you give, just once, and no others. They're in order of standing, with the same standing, weights and purchase as when opened alone.
- **Your shelf and recipes are yours.** Your shelf is only ever read or changed for you. It makes no difference to the shelf, feed or reworks that anyone else is shown, though timing isn't covered. Nobody can post under your account, make you follow someone or edit a recipe, and only its author or staff can remove one.
- **The catalog and the admin are protected.** Only staff change a material, none is removed, a makeup adds up to at most 100%, and recipes use only the catalog's materials. Only `DELETE /me` removes an account, and never an admin's. Only an admin's password is ever reset.

The proofs trust the library's storage and sign-in, and stop before a reply is written as JSON. They don't rule out a request failing with a 500. The compiler checks that reading a feed or a rework saves nothing. The quotas are checked on every change, but aren't proved.

Everything else is only tested, by `stet test --scripts`. That includes:

- **Finding a substitute or a purchase whenever there is one,** or else setting `search_cut_short`. Small cases are compared with trying every blend. The search passes over materials that mostly supply oxides the recipe lacks, so a blend that needs one is missed with no warning.
- **The rest of what you read:** the note's words, which oxides are listed, the percentages, gaps and losses, the author's name, and that newer recipes come first within a standing.
- **The server around the proved code:** that it passes on who asked and what they sent, saves valid changes, keeps them through a crash, and removes what belonged to a member who leaves.
- **The rest of privacy and access:** that no other route, nor the log, gives away what's on a shelf, that only the admin appoints staff, and that a withdrawn password stops working. The log does say who changed their shelf, and when.

NOTES.md has the limits and the smaller rules, such as which oxides are colorants or hazardous. To change the program, begin with AGENTS.md and the top of src/main.stet.
