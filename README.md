# Offshore Menu Clearance

This is an HTTP service for the galley of an offshore platform, whose crew has nowhere else to eat. It traces the 14 allergens of UK and EU labels through sauces, leftovers and shared fryers, and checks that each anonymous dietary profile aboard has a full meal. Once the head cook and the medic have cleared a menu, it gives the allergen cards for the serving line. When a substitute arrives or a recipe is corrected, it withdraws the cards that are no longer right.

## Running it

    stet build
    ADMIN_NAME=admin ADMIN_PASSWORD='a long password' tmp/main

It listens on `HOST` and `PORT` (127.0.0.1:8080), and keeps its data in `DATA` (./data). If it's reached by a name, list that in `HOSTS`. The admin is added at the first start, and gives everyone else an account.

Run this in another terminal, on a new server. It clears a lunch, and then the boat brings margarine in place of butter.

```sh
api=http://127.0.0.1:8080
log_in() { curl -sS $api/login --json "{\"name\":\"$1\",\"password\":\"a long password\"}" | sed 's/.*"token":"\([^"]*\)".*/\1/'; }
get() { curl -fsS -H "Authorization: Bearer $1" $api$2; }
send() { curl -fsS -H "Authorization: Bearer $1" -X $2 $api$3 --json "$4" -o /dev/null; }

admin=$(log_in admin)
for role in storekeeper head_cook medic; do
  send $admin POST /staff "{\"name\":\"$role\",\"password\":\"a long password\",\"role\":\"$role\"}"
done
store=$(log_in storekeeper) cook=$(log_in head_cook) medic=$(log_in medic)

send $store PUT /ingredients/cod '{"name":"Cod","contains":["fish"],"may_contain":[]}'
send $store PUT /ingredients/potato '{"name":"Potato","contains":[],"may_contain":[]}'
send $store PUT /ingredients/butter '{"name":"Butter","contains":["milk"],"may_contain":[]}'
for id in cod potato butter; do send $medic POST /ingredients/$id/check '{"revision":1}'; done
send $medic POST /profiles '{"avoids":["soya"],"arrives":"2027-02-20"}'

lunch=/menus/2027-03-01/lunch
send $cook PUT /recipes/baked-cod '{"name":"Baked cod","ingredients":["cod"]}'
send $cook PUT /recipes/mash '{"name":"Mash","ingredients":["potato","butter"]}'
send $cook POST $lunch/dishes '{"recipe":"baked-cod","course":"main"}'
send $cook POST $lunch/dishes '{"recipe":"mash","course":"side"}'
seen=$(get $cook $lunch | grep -o '"revision":[0-9]*')
for signer in $cook $medic; do send $signer POST $lunch/signatures "{$seen}"; done
get $cook $lunch/cards/sheet
```

That prints the sheet for the serving line:

```text
2027-03-01 lunch, revision 4, cleared

Baked cod
Contains: fish

Mash
Contains: milk
```

The margarine has soya, so filing it takes the mash's card down until lunch is cleared again:

```sh
send $store PUT /ingredients/margarine '{"name":"Margarine","contains":["soya"],"may_contain":[]}'
send $store POST /substitutions '{"original":"butter","substitute":"margarine"}'
get $cook $lunch/cards/sheet
```

```text
2027-03-01 lunch, revision 6, needs_clearance

Baked cod
Contains: fish

Do not serve: mash
```

## How it works
- **Labels.** A label is unchecked until a second person checks it, and again whenever it changes.
- **Tracing.** After every change, the service works out which ingredients reach each dish on an open menu. It sorts each allergen into `contains`, `may_contain`, `unknown` (for an unchecked label) or `free_from`. Only `free_from` feeds a profile.
- **Fryers.** A fried dish contains the oil. It may contain all that's fried there at the same meal, at earlier open meals, and since the oil was last changed.
- **Leftovers.** A dish can name dishes from earlier meals. It has all that reached them, and all that their recipes now call for.
- **Clearance.** The head cook and the medic each sign the menu's `revision`, and the second signature issues the cards. A change to its dishes, their warnings or its `gaps` (the profiles with no full meal) needs both again. Nobody can sign while there's a gap, no main or no side, or a substitution that's waiting for approval.
- **Overrides.** Either of them can release a menu alone, with a reason. Each card then keeps all of its last card's warnings, and the gaps stay in sight. A menu is *released* from its first clearance or override, and is a `draft` until then. Its status is then `cleared`, `overridden`, `needs_clearance` or `served`.
- **Cards.** A card is withdrawn as soon as its dish gains a warning that it lacks, and the others stay up.
- **Substitutions.** One covers the meals from its `from` to its `until`, and stays in force until it's ended. Both ingredients count until the head cook and the medic have approved it.
- **Planned oil changes.** A cook can plan fresh oil for just before a meal, and that meal and later ones are traced as if it were in. Until it is, they can't be ended, and the cards of dishes that are fried or have leftovers are `held` off the line.
- **Ending a meal.** A served menu has no cards, and doesn't change unless a signer reopens it.

NOTES.md has the finer rules, and AGENTS.md says where things are in the code.

## Limits to know
### What can leave a warning off a card
At the serving line:
- **Paper can't be withdrawn.** Compare each card on the sheet with the line before serving, since one can be held or return while the revision and the status stay the same.
- **The sheet can't tell two dishes of one name apart,** and a dish keeps the name that it was proposed with. Give each its own name.

When cooking:
- **A draft's warnings follow the plan, and not the food.** Chips that were fried in the prawns' oil lose that warning if the oil is changed before the release. Release a menu before cooking for it.
- **A dish that's proposed again starts without what had reached the old one.** Even an override keeps only the warnings that were once on its card, and not one that withdrew it. Do this only for a fresh batch.
- **A meal that's ended before it's cooked loses its frying at the next oil change,** and later menus can be cleared without it. Reopen it at once.

With substitutions:
- **`withdrawn_cards` can miss a card that came down,** as when a harmless substitute for oil has a substitute of its own. The line is right, so read it after every substitution.
- **A second substitute for the same ingredient and meal is refused, and the cards stay up.** Keep those dishes off the line until a signer has ended the first, and the second is filed.
- **Ending a substitution can lose it for leftovers.** A dish that names them afterward misses a substitute that was filed after they were served or taken off, and so does a later correction that adds the original. Leave it in force until its meals' leftovers are gone, or file it again.

With corrections to a recipe:
- **A correction doesn't reach what a served meal left in the oil.** Record the missed ingredient as a use of that fryer. For the leftovers of that meal's other fried dishes, reopen the meal.
- **A correction or a use may miss food that has already left that oil.** That's a dish that was served or taken off, or a released one that an oil change, a plan or a new recipe has moved to other oil. Add the ingredient to that dish's recipe too, or throw it away.
- **A corrected fryer doesn't reach a batch that was served or taken off,** or its leftovers. Add that fryer's oil and traces to the recipe, and record the batch as a use.
- **A recipe that's saved without `fryer` isn't fried,** so a held card returns at once, with no word of the old oil. Send `fryer` every time.

With oil:
- **A plan's meal and later ones say nothing of the old oil.** Fry nothing in it for them.
- **Par-fried food doesn't carry the old oil into the fresh.** After an oil change, record it as a use.
- **An oil change can't be undone.** If one is sent for the wrong fryer, send that fryer's real oil, and record all that has been fried in it as a use.

On data from a build that didn't record which meals food came from:
- **Not every chain of leftovers through a dish that had left its menu was recorded.** Don't use those leftovers after the upgrade.
- **A new `ADMIN_NAME` at the first start skips part of the upgrade,** so a late substitute can miss a released dish. Keep the old name for that start.

### What can put an extra warning on a card
Where the record can't tell, the service warns of all that may have been so. A card can then name a substitute, or an original, that isn't in its dish.
- A released menu keeps all that has ever reached it, so plan oil changes before clearing.
- A dish that's fried on a draft by mistake leaves its warning on a later released menu, even once the draft is discarded. If the later dish hasn't been cooked, take it off, propose it again and clear the menu.
- The first start on an earlier build's data may withdraw cards. Back up first, since that build may not open the data afterward.

### Other limits
- An admin can't be removed, even by starting with another `ADMIN_NAME`, which only adds a second. They choose each account's first password, so they could sign as both signers.
- Cooks can work out a profile's dates, by planning menus with nothing to eat and seeing whose gaps appear. A served menu keeps its gaps, with their allergens, after a profile is deleted.

## Routes
Send the token from `POST /login` as a bearer token. A "cook" below includes a head cook, and "signers" are head cooks and medics. `MENU` is `/menus/:date/:sitting`, where a sitting is `breakfast`, `lunch`, `dinner` or `night`.

| Route | Body | Who |
|-|-|-|
| `POST /login` | `name`, `password` | anyone |
| `GET /me`, `POST /logout` | | everyone signed in |
| `PUT /me/password` | `old_password`, `password` | everyone signed in |
| `GET /staff`, `DELETE /staff/:id` | | admin |
| `POST /staff` | `name`, `password`, `role` | admin |
| `PUT /staff/:id/role` | `role`: `storekeeper`, `cook`, `head_cook`, `medic` or `steward` | admin |
| `GET /ingredients[/:id]`, `/recipes[/:id]`, `/fryers`, `/substitutions` | | storekeeper, cook, medic |
| `PUT /ingredients/:id` | `name`, `contains`, `may_contain` | storekeeper |
| `POST /ingredients/:id/check` | `revision` | storekeeper, signers |
| `PUT /recipes/:id` | `name`, `ingredients` or `recipes` or both, and optionally `fryer` | cook |
| `POST /fryers/:number/oil` drains and fills a fryer | `oil`, an ingredient | cook |
| `POST /fryers/:number/uses` records frying off the menu | `ingredients` | cook |
| `GET /profiles`, `DELETE /profiles/:id` | | medic |
| `POST /profiles`, `PUT /profiles/:id` | `avoids`, `arrives`, and optionally `leaves` | medic |
| `POST /substitutions` | `original`, `substitute`, and optionally `from` and `until`, each with `date` and `sitting` | storekeeper, cook |
| `POST /substitutions/:id/signatures` | | signers |
| `DELETE /substitutions/:id` rejects or ends one | | signers |
| `GET /menus`, `/served`, `MENU`, `MENU/history` | | cook, medic |
| `GET MENU/dishes/:recipe` says where its warnings come from | | cook, medic |
| `POST MENU/dishes` starts the menu if need be | `recipe`, `course` (`starter`, `main`, `side` or `dessert`), and optionally `leftovers`, each with `date`, `sitting` and `recipe` | cook |
| `DELETE MENU/dishes/:recipe`, `DELETE MENU` for a draft | | cook |
| `PUT MENU/oil/:fryer` plans an oil change | `oil`, an ingredient | cook |
| `DELETE MENU/oil/:fryer` cancels it | | cook |
| `POST MENU/signatures` | `revision` | signers |
| `POST MENU/override` | `revision`, `reason` | signers |
| `GET MENU/cards` | | everyone but the admin |
| `GET MENU/cards/sheet` gives them as plain text | | everyone but the admin |
| `POST MENU/served` ends the meal | | cook |
| `DELETE MENU/served` reopens it | | signers |
| `GET /healthz` | | anyone |

The allergens are `celery`, `crustaceans`, `eggs`, `fish`, `gluten`, `lupin`, `milk`, `molluscs`, `mustard`, `peanuts`, `sesame`, `soya`, `sulphites` and `tree_nuts`. A list takes `?limit=` and `?from=`, and returns `items` and `next`. A refusal looks like `{"error":"stale_revision","message":"the menu has changed"}`.

## What's proved
The proofs are about calls that finish, and take the store's and the bit sets' libraries at their word. They follow dishes that are on an open menu, and oil that's in a fryer or planned for it. **For a served meal, a dish that was taken off or oil that was drained, they go by what's on record, and keeping that record is only tested.**

- Every change, by any route, leaves every open menu traced from the data as it then stands.
- A card that's up names each allergen of every ingredient that has a path to its dish, through any number of sauces, leftovers and fryers. That includes what its leftovers' recipes now call for, though not the oil of a fryer that they name.
- A dish is only called free of an allergen if every ingredient that was traced to it has a checked label that doesn't name it. No route saves a new or changed label as checked.
- Tracing again, including the following of chains of leftovers, puts up no card. It takes nothing out of the leftovers in an open menu's dishes, or out of a released meal.
- Filing a substitution that adds an allergen takes down the card of each dish that then has both ingredients, on the open menus that it covers. On later ones it does so if the dish is fried or has leftovers.
- A dish has the substitute for whatever is on record as having reached it from a covered meal, unless that has a substitute of its own. It keeps the original that its recipe calls for unless a substitution covers its meal, and was approved before the time on record for its release.
- The serving line gets just the cards that are up and aren't held, each with all of its warnings, and is told not to serve the other dishes. Those cards are right even if a planned oil change is never made.
- The sheet has a block for each card of the line that it's made from, and no name can add a line to it. The lines under a name read `No allergens` only if the dish is free of all 14.
- A cleared menu has no gaps, and the signatures of two different accounts, one as head cook and one as medic. An open menu is without gaps exactly when each profile aboard has a main and a side that are free of all that it avoids, even if their cards aren't up.
- An override gives every dish a card with all of its warnings and all of its last card's. The step that reopens a menu leaves no card up, and keeps each dish's food.
- A profile only shows in a traced menu if it's aboard and has no full meal, and then only by its id and its allergens. The compiler lets only the `/profiles` routes read a whole profile.

Some rules aren't proved, but are checked on every change, which is refused if it breaks one (src/state/rules.stet). Only a clearance takes a warning off a card. People sign only for themselves, and a menu's signatures don't outlast a change to its dishes, warnings or gaps. A served menu only changes by being reopened, and history never changes.

## What's only tested
- A trace has no more than it should. One that warned of everything would pass the proofs.
- Valid requests are accepted and saved, each route is open to just its roles, and data outlasts crashes and races.
- Corrections, late substitutes and cancelled plans get through served meals, dishes that were taken off and drained oil. Every leftover within a leftover is found, and old data is filled in.
- A fryer only loses something by an oil change, and a released dish takes what it has kept into another fryer.
- A menu can't be signed while a substitution waits. The line's count of unfed profiles, the allergens that the sheet lists, `withdrawn_cards` and the history are as described here.
- Replies to everyone but the medic keep a profile's secrets, apart from the limits above.

Besides examples, the tests compare the server with a plain model over random steps (src/model.tests), and check rules on random days with no model (src/random_days.tests). Run it all with `stet prove --thorough` and `stet test --thorough --scripts`.

slow/largest.py times each route with every limit in NOTES.md reached at once. Every change there has taken under two seconds, and most under half of one. Long chains of leftovers can take longer, and a change is refused after 10 s of CPU time.
