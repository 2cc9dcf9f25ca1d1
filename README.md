# Offshore Menu Clearance

An HTTP service for a platform's galley. It traces the 14 allergens of UK and EU labels through nested recipes, leftovers and shared fryers, checks that each anonymous dietary profile aboard has a full meal, and takes menus and substitutions through approval by the head cook and the medic. A cleared menu gives the cards for the serving line.

## Running it

    stet build
    ADMIN_NAME=admin ADMIN_PASSWORD='a long password' tmp/main

It listens on `HOST` and `PORT` (127.0.0.1:8080), and keeps its data in `DATA` (./data). If it's reached by a name, list that in `HOSTS`. The admin is added at the first start, and gives everyone else an account.

This clears a lunch, and then the boat brings margarine in place of butter:

```sh
api=http://127.0.0.1:8080
log_in() { curl -s $api/login --json "{\"name\":\"$1\",\"password\":\"a long password\"}" | sed 's/.*"token":"\([^"]*\)".*/\1/'; }
as() { curl -s -w '\n' -H "Authorization: Bearer $1" -X $2 $api$3 ${4:+--json} ${4:+"$4"}; }

admin=$(log_in admin)
for role in storekeeper head_cook medic; do
  as $admin POST /staff "{\"name\":\"$role\",\"password\":\"a long password\",\"role\":\"$role\"}"
done
store=$(log_in storekeeper) cook=$(log_in head_cook) medic=$(log_in medic)

as $store PUT /ingredients/cod '{"name":"Cod","contains":["fish"],"may_contain":[]}'
as $store PUT /ingredients/potato '{"name":"Potato","contains":[],"may_contain":[]}'
as $store PUT /ingredients/butter '{"name":"Butter","contains":["milk"],"may_contain":[]}'
for id in cod potato butter; do as $medic POST /ingredients/$id/check '{"revision":1}'; done
as $medic POST /profiles '{"avoids":["soya"],"arrives":"2027-02-20"}'

lunch=/menus/2027-03-01/lunch
as $cook PUT /recipes/baked-cod '{"name":"Baked cod","ingredients":["cod"]}'
as $cook PUT /recipes/mash '{"name":"Mash","ingredients":["potato","butter"]}'
as $cook POST $lunch/dishes '{"recipe":"baked-cod","course":"main"}'
seen=$(as $cook POST $lunch/dishes '{"recipe":"mash","course":"side"}' | grep -o '"revision":[0-9]*')
as $cook POST $lunch/signatures "{$seen}"
as $medic POST $lunch/signatures "{$seen}"
as $cook GET $lunch/cards  # "cleared", with two cards

as $store PUT /ingredients/margarine '{"name":"Margarine","contains":["soya"],"may_contain":[]}'
as $store POST /substitutions '{"original":"butter","substitute":"margarine"}'
as $cook GET $lunch/cards  # "do_not_serve":["mash"],"profiles_without_full_meal":1
```

## How it works
- **Labels.** A label is unchecked until a second person checks it, and again whenever it changes. While it's unchecked, nothing that it reaches is free from any allergen.
- **Warnings.** A dish or a card sorts every allergen into `contains`, `may_contain`, `unknown` or `free_from`. Only `free_from` feeds a profile. What reaches a dish only through shared oil is a `may_contain`.
- **Fryers.** A fried dish contains the oil, and shares it with all that's fried at the same meal, at earlier open meals, and since the oil was last changed.
- **Leftovers.** A dish can name dishes from earlier meals, and has all that reached them.
- **Clearance.** The head cook and the medic each sign the menu's `revision`, and the second signature issues the cards. A change to its dishes, their warnings or its `gaps` (the profiles with no full meal) starts a new revision, which needs both again. Nobody can sign while there are `obstacles`: a gap, no main or no side, or a substitution that's waiting for approval.
- **Cards.** A card is withdrawn in the very change that gives its dish a warning that it lacks. Other cards stay up. A menu's status is `draft`, `cleared`, `overridden`, `needs_clearance` or `served`.
- **Substitutions** apply to every recipe until they're ended. Both ingredients count until the head cook and the medic have signed. One that adds an allergen at once withdraws the card of every dish that it reaches, and those menus need clearing again.
- **Overrides.** The head cook or the medic can release a menu alone, with a reason. Each card then has all of its dish's warnings and all of its last card's, and the gaps stay in sight.

NOTES.md has the finer rules, and the questions that the spec leaves open.

## Routes
Send the token from `POST /login` as a bearer token. A "cook" below includes a head cook, and "signers" are head cooks and medics. `MENU` is `/menus/:date/:sitting`, where a sitting is `breakfast`, `lunch`, `dinner` or `night`.

| Route | Body | Who |
|-|-|-|
| `POST /login` | `name`, `password` | anyone |
| `GET /me`, `POST /logout` | | everyone signed in |
| `PUT /me/password` | `old_password`, `password` | everyone signed in |
| `GET /staff`, `DELETE /staff/:id` | | admin |
| `POST /staff` | `name`, `password`, `role` | admin |
| `PUT /staff/:id/role` | `role`: `storekeeper`, `cook`, `head_cook`, `medic` or `steward` | admin |
| `GET /ingredients[/:id]`, `/recipes[/:id]`, `/fryers`, `/substitutions` | | storekeeper, cook, medic |
| `PUT /ingredients/:id` | `name`, `contains`, `may_contain` | storekeeper |
| `POST /ingredients/:id/check` | `revision` | storekeeper, signers |
| `PUT /recipes/:id` | `name`, `ingredients` or `recipes` or both, and optionally `fryer` | cook |
| `POST /fryers/:number/oil` drains and fills a fryer | `oil`, an ingredient | cook |
| `POST /fryers/:number/uses` records frying off the menu | `ingredients` | cook |
| `GET /profiles`, `DELETE /profiles/:id` | | medic |
| `POST /profiles`, `PUT /profiles/:id` | `avoids`, `arrives`, and optionally `leaves` | medic |
| `POST /substitutions` | `original`, `substitute` | storekeeper, cook |
| `POST /substitutions/:id/signatures` | | signers |
| `DELETE /substitutions/:id` rejects or ends one | | signers |
| `GET /menus`, `/served`, `MENU`, `MENU/history` | | cook, medic |
| `GET MENU/dishes/:recipe` says where its warnings come from | | cook, medic |
| `POST MENU/dishes` starts the menu if need be | `recipe`, `course` (`starter`, `main`, `side` or `dessert`), and optionally `leftovers`, each with `date`, `sitting` and `recipe` | cook |
| `DELETE MENU/dishes/:recipe`, `DELETE MENU` for a draft | | cook |
| `POST MENU/signatures` | `revision` | signers |
| `POST MENU/override` | `revision`, `reason` | signers |
| `GET MENU/cards` | | everyone but the admin |
| `POST MENU/served` ends the meal | | cook |
| `GET /healthz` | | anyone |

The allergens are `celery`, `crustaceans`, `eggs`, `fish`, `gluten`, `lupin`, `milk`, `molluscs`, `mustard`, `peanuts`, `sesame`, `soya`, `sulphites` and `tree_nuts`. A list takes `?limit=` and `?from=`, and returns `items` and `next`. A refusal looks like `{"error":"stale_revision","message":"the menu has changed"}`.

## What's proved
- A dish is only called free of an allergen if every ingredient that was traced to it has a checked label that doesn't name it.
- The trace of a recipe has every ingredient of the recipes inside it, at any depth. Only an approved substitution takes one out, and its substitute is then traced, unless that has been replaced too.
- A card that's up has all the warnings that were traced to its dish, and only such a card is shown to the serving line.
- A substitute that's unchecked, or names an allergen that its original doesn't, counts as adding one. Withdrawing a menu's cards for it takes down the card of every dish that both ingredients were traced to, and no other.
- An override gives every dish a card that has all of its warnings and all of its last card's, and hides no gap. Neither a gap nor a waiting substitution stops one.
- A cleared menu has the signatures of two different people, one as head cook and one as medic, and no gaps. Adding or removing a dish, or a change to one's warnings, voids the signatures.
- A trace leaves a menu without gaps exactly when each profile aboard that day has a main and a side that are free of all that it avoids.

## What's only tested
- Putting a dish's trace together from its recipe, fryers and leftovers, tracing again after every change, and withdrawing cards when a substitution is filed. These have examples, and the whole server is compared with a plain model over random steps.
- That a dish which leaves a menu and comes back remembers its last card, and that a checked label can't lose an allergen.
- Who may use each route, that a profile takes no name, and that data outlasts crashes and races.
- Speed. With every limit in NOTES.md reached at once, a change takes under a second (slow/largest.py).

It's checked on every change that only an admin gives out roles, that a released menu stays on record, and that served menus and history never change.
