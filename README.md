# Offshore Menu Clearance

An HTTP service for a platform's galley. It traces the 14 allergens of UK and EU labels through nested recipes, leftovers and shared fryers, checks that each anonymous dietary profile aboard has a full meal, and takes menus and substitutions through approval by the head cook and the medic. A cleared menu gives the cards for the serving line, as JSON or as a sheet to print.

## Running it

    stet build
    ADMIN_NAME=admin ADMIN_PASSWORD='a long password' tmp/main

It listens on `HOST` and `PORT` (127.0.0.1:8080), and keeps its data in `DATA` (./data). If it's reached by a name, list that in `HOSTS`. The admin is added at the first start, and gives everyone else an account.

The first start on an earlier build's data allows for what that build didn't record (see "Where the record can't tell"), and so may withdraw cards. Back up first, since the earlier build can't open the data afterward.

This clears a lunch, and then the boat brings margarine in place of butter:

```sh
api=http://127.0.0.1:8080
log_in() { curl -s $api/login --json "{\"name\":\"$1\",\"password\":\"a long password\"}" | sed 's/.*"token":"\([^"]*\)".*/\1/'; }
as() { curl -s -w '\n' -H "Authorization: Bearer $1" -X $2 $api$3 ${4:+--json} ${4:+"$4"}; }

admin=$(log_in admin)
for role in storekeeper head_cook medic; do
  as $admin POST /staff "{\"name\":\"$role\",\"password\":\"a long password\",\"role\":\"$role\"}"
done
store=$(log_in storekeeper) cook=$(log_in head_cook) medic=$(log_in medic)

as $store PUT /ingredients/cod '{"name":"Cod","contains":["fish"],"may_contain":[]}'
as $store PUT /ingredients/potato '{"name":"Potato","contains":[],"may_contain":[]}'
as $store PUT /ingredients/butter '{"name":"Butter","contains":["milk"],"may_contain":[]}'
for id in cod potato butter; do as $medic POST /ingredients/$id/check '{"revision":1}'; done
as $medic POST /profiles '{"avoids":["soya"],"arrives":"2027-02-20"}'

lunch=/menus/2027-03-01/lunch
as $cook PUT /recipes/baked-cod '{"name":"Baked cod","ingredients":["cod"]}'
as $cook PUT /recipes/mash '{"name":"Mash","ingredients":["potato","butter"]}'
as $cook POST $lunch/dishes '{"recipe":"baked-cod","course":"main"}'
seen=$(as $cook POST $lunch/dishes '{"recipe":"mash","course":"side"}' | grep -o '"revision":[0-9]*')
as $cook POST $lunch/signatures "{$seen}"
as $medic POST $lunch/signatures "{$seen}"
as $cook GET $lunch/cards  # "cleared", with two cards
as $cook GET $lunch/cards/sheet  # the same cards, to print

as $store PUT /ingredients/margarine '{"name":"Margarine","contains":["soya"],"may_contain":[]}'
as $store POST /substitutions '{"original":"butter","substitute":"margarine"}'
as $cook GET $lunch/cards  # "do_not_serve":["mash"],"profiles_without_full_meal":1
```

## How it works
- **Labels.** A label is unchecked until a second person checks it, and again whenever it changes. While it's unchecked, nothing that it reaches is free from any allergen.
- **Warnings.** A dish or a card sorts every allergen into `contains`, `may_contain`, `unknown` or `free_from`. Only `free_from` feeds a profile. What reaches a dish only through shared oil is a `may_contain`.
- **Fryers.** A fried dish contains the oil, and shares it with all that's fried at the same meal, at earlier open meals, and since the oil was last changed. A dish that's taken off a released menu still counts as going into that oil, so a correction or a substitution for it reaches the others.
- **Planned oil changes.** A cook can plan to drain and fill a fryer just before a meal, and that meal and later ones are traced as if it were done. Filling the fryer carries out its earliest plan, unless an earlier open menu still has a dish for it, and the reply's `planned_for` then names the meal.
- **Held cards.** While a plan waits, its menu and all later open ones can't be ended, and hold the card of each dish that's fried or has leftovers. The serving line treats a `held` card as none, even after an override, and lists the plans in `waiting_for_oil`. The card returns once none waits, unless it has been withdrawn.
- **Leftovers.** A dish can name dishes from earlier meals, and has all that reached them, even in a batch that was taken off a released menu. It also has all that their recipes now call for, so a late correction or substitution reaches it through any chain of leftovers. So does all that reaches one whose menu is still open, even past a meal that's over or a dish that has left its menu. Served menus read as before.
- **Clearance.** The head cook and the medic each sign the menu's `revision`, and the second signature issues the cards. A change to its dishes, their warnings or its `gaps` (the profiles with no full meal) starts a new revision, which needs both again. Nobody can sign while there are `obstacles`: a gap, no main or no side, or a substitution that's waiting for approval.
- **Cards.** A card is withdrawn in the very change that gives its dish a warning that it lacks. Other cards stay up. A menu's status is `draft`, `cleared`, `overridden`, `needs_clearance` or `served`.
- **The sheet** is the serving line as plain text, and says nothing of profiles. It starts with the meal, its revision and its status. Each card then has its dish's name and the lines `Contains:`, `May contain:` and `Unknown:`, leaving out any that's empty, or else `No allergens`. `Unknown:` lists what an unchecked label keeps from being ruled out. Any dishes without a card come last, after `Do not serve:`. Printing changes nothing, and isn't in the history.
- **Substitutions** apply to every recipe that's cooked for the meals from their `from` to their `until`, and stay listed until they're ended. A substitute follows its original from those meals, however that got into the food, and is a `may_contain` where it came only through shared oil. A fryer's own oil ignores the bounds, and a recorded use has no substitutes. Both ingredients count until the head cook and the medic have signed, and for good in a batch that was on a released menu by then. A change to either label takes back a signature that's waiting for the other. One that adds an allergen at once withdraws the card of every dish that it reaches, and those menus need clearing again.
- **Overrides.** The head cook or the medic can release a menu alone, with a reason. Each card then has all of its dish's warnings and all of its last card's, and the gaps stay in sight.
- **Reopening.** The head cook or the medic can reopen a meal that was ended by mistake. Its dishes keep their warnings, and it has no cards until it's cleared or overridden again.

NOTES.md has the finer rules.

## Limits to know
### What can leave a warning off a card
- **Paper can't be withdrawn, so a steward must compare the sheet with the line before serving.** Compare the cards themselves, since one can be held or return while the revision and the status stay the same.
- **`withdrawn_cards` can miss a card that came down,** as when a harmless substitute for oil has a substitute of its own. The line and the history are right, so read the line after every substitution.
- **Give each dish on a menu its own name.** The sheet can't tell two of one name apart, and a dish keeps the name that it was proposed with.
- **Release a menu before cooking for it.** A draft's warnings follow the plan. Chips that are fried in the prawns' oil for a draft lose that warning if the oil is changed before the release.
- **Propose a dish again only for a fresh batch.** It starts without what had reached the old one. Even an override, by one signer, keeps only the warnings that were once on its card, and not one that withdrew it.
- **Leave a substitution in force until its meals' leftovers are gone.** Once it's ended, a dish that names them misses a substitute that was filed after they were served or taken off. So does a later correction that adds the original. If it was ended too soon, file it again.
- **A second substitute for the same ingredient and meal is refused, and the cards stay up.** Keep those dishes off the line until a signer has ended the first, and the second is filed.
- **A correction doesn't reach what a served meal left in the oil.** Record the ingredient that was missed as a use of that fryer. That doesn't reach the leftovers of that meal's other fried dishes, so for those, reopen the meal.
- **A correction or a use may miss food that has already left that oil:** a dish that was served or taken off, or a released one that an oil change, a plan or a new recipe has since moved to other oil. Add the ingredient to that dish's recipe too, or throw it away.
- **Correcting a recipe's fryer doesn't reach a batch that was served or taken off,** or its leftovers. Add that fryer's oil and traces to the recipe, and record the batch as a use of that fryer.
- **Send `fryer` every time that a fried recipe is saved.** Without it the dish isn't fried, and a card that's held for an oil change returns at once, with no word of the old oil.
- **Fry nothing in the old oil for a plan's meal, or for a later one.** Their cards will say nothing of that oil.
- **After an oil change, record food that was par-fried before it as a use.** Otherwise what it picked up from the old oil isn't traced into the fresh oil.
- **An oil change can't be undone.** If one is sent for the wrong fryer, send that fryer's real oil, and record all that has been fried in it as a use.
- **Reopen a meal at once if it was ended before it was cooked.** Until then an oil change wipes its frying, and later menus can be cleared without it.
- **An earlier build didn't record every chain through a dish that had left its menu.** What reaches the start of such a chain may not reach its end, so don't use those leftovers after an upgrade.

### Where the record can't tell
**It warns of all that may have been so.** An ingredient counts as being from every meal that it may have come from, and food counts as cooked before any approval that it may have come before. So a card can warn of a substitute, or of an original, that isn't in its dish.
- A dish's leftovers count as being from all the meals from the oldest to the newest, and as released when the first of them was.
- Frying oil counts as being from every meal up to the one that it was used for, since it may have been topped up at any.
- What came through shared oil counts as being from each meal that fried it, in any fryer, from the first to the last whose food was in that oil.
- In an earlier build's data, a batch counts as released when its menu first was, and all that it's made of as being from its own meal too. Whatever a fried dish has that its recipes don't call for counts as its oil. Its traces may be from any earlier meal, even if they're from a recorded use.

### Other limits
- **Plan oil changes before clearing.** A released menu keeps all that has reached it, so a later plan takes no warning off its dishes.
- **Cooks can work out a profile's dates,** by planning menus with nothing to eat on them and seeing whose gaps appear. **A served menu keeps its gaps,** with their allergens, after a profile is deleted.

## Routes
Send the token from `POST /login` as a bearer token. A "cook" below includes a head cook, and "signers" are head cooks and medics. `MENU` is `/menus/:date/:sitting`, where a sitting is `breakfast`, `lunch`, `dinner` or `night`.

| Route | Body | Who |
|-|-|-|
| `POST /login` | `name`, `password` | anyone |
| `GET /me`, `POST /logout` | | everyone signed in |
| `PUT /me/password` | `old_password`, `password` | everyone signed in |
| `GET /staff`, `DELETE /staff/:id` | | admin |
| `POST /staff` | `name`, `password`, `role` | admin |
| `PUT /staff/:id/role` | `role`: `storekeeper`, `cook`, `head_cook`, `medic` or `steward` | admin |
| `GET /ingredients[/:id]`, `/recipes[/:id]`, `/fryers`, `/substitutions` | | storekeeper, cook, medic |
| `PUT /ingredients/:id` | `name`, `contains`, `may_contain` | storekeeper |
| `POST /ingredients/:id/check` | `revision` | storekeeper, signers |
| `PUT /recipes/:id` | `name`, `ingredients` or `recipes` or both, and optionally `fryer` | cook |
| `POST /fryers/:number/oil` drains and fills a fryer | `oil`, an ingredient | cook |
| `POST /fryers/:number/uses` records frying off the menu | `ingredients` | cook |
| `GET /profiles`, `DELETE /profiles/:id` | | medic |
| `POST /profiles`, `PUT /profiles/:id` | `avoids`, `arrives`, and optionally `leaves` | medic |
| `POST /substitutions` | `original`, `substitute`, and optionally `from` and `until`, each with `date` and `sitting` | storekeeper, cook |
| `POST /substitutions/:id/signatures` | | signers |
| `DELETE /substitutions/:id` rejects or ends one | | signers |
| `GET /menus`, `/served`, `MENU`, `MENU/history` | | cook, medic |
| `GET MENU/dishes/:recipe` says where its warnings come from | | cook, medic |
| `POST MENU/dishes` starts the menu if need be | `recipe`, `course` (`starter`, `main`, `side` or `dessert`), and optionally `leftovers`, each with `date`, `sitting` and `recipe` | cook |
| `DELETE MENU/dishes/:recipe`, `DELETE MENU` for a draft | | cook |
| `PUT MENU/oil/:fryer` plans an oil change | `oil`, an ingredient | cook |
| `DELETE MENU/oil/:fryer` cancels it | | cook |
| `POST MENU/signatures` | `revision` | signers |
| `POST MENU/override` | `revision`, `reason` | signers |
| `GET MENU/cards` | | everyone but the admin |
| `GET MENU/cards/sheet` gives them as plain text | | everyone but the admin |
| `POST MENU/served` ends the meal | | cook |
| `DELETE MENU/served` reopens it | | signers |
| `GET /healthz` | | anyone |

The allergens are `celery`, `crustaceans`, `eggs`, `fish`, `gluten`, `lupin`, `milk`, `molluscs`, `mustard`, `peanuts`, `sesame`, `soya`, `sulphites` and `tree_nuts`. A list takes `?limit=` and `?from=`, and returns `items` and `next`. A refusal looks like `{"error":"stale_revision","message":"the menu has changed"}`.

## What's proved
The proofs are about calls that finish, and take the store's and the bit sets' libraries at their word. To *trace* a dish is to work out which ingredients reach it.

**The proofs follow frying only for dishes that are still on an open menu, in the oil that's now in a fryer or planned for it.** For a served meal, a dish that was taken off or oil that was drained, they go by what's on record. That a later correction or cancelled plan gets into that record is only tested, and so is a chain of leftovers that runs through a served meal or a dish that has left its menu. This limits every rule below about fryers or paths.

**Tracing** (src/galley/traced.stet and paths.stet)
- Every change, by any route, leaves every open menu traced from the labels, recipes, substitutions, fryers and profiles as they're then stored.
- A traced dish has the ingredients of its recipe at any depth, all that's on record as having reached its leftovers, and all that's in each fryer that it goes through.
- A fryer has its oil, what's on record as fried in it, what this meal and the earlier open ones fry, and what twice-fried food carries in from other fryers. Only a planned change keeps any of that from a later dish, which then has the planned oil and its substitutes.
- A card that's up warns of every ingredient that its leftovers' recipes now call for, at any depth and with the substitutions for their meals. That doesn't include the oil of a fryer that those recipes name. It covers leftovers within leftovers, but finding them all, and their meals, is only tested.
- Only an approved substitution takes a recipe's ingredient out, and substitutes are followed to the end of their chain.
- A dish keeps an ingredient of its recipe if no substitution for it covers the dish's meal. So does each leftover that it names, going by that leftover's meal.
- A dish has an ingredient of its recipe, or of a leftover's, unless a substitution for it was approved before the time that's on record for that batch's release. Recording that time is only tested.
- A dish has the substitute for whatever is on record as having reached it from a covered meal, unless that has a substitute of its own there. That goes for what it has kept, its leftovers and its frying oil. It goes for shared oil too, at the meals that were found to have fried the original. Keeping that record and finding those meals are only tested.
- However long an ingredient's path to a dish is, a card that's up names each allergen on its label. If the dish is made of it, a "contains" on the label is a "contains" on the card.
- A dish is only called free of an allergen if every ingredient that was traced to it has a checked label that doesn't name it. No route saves a new or changed label as checked.
- A new label says all that the last check confirmed, and as strongly.
- A new dish takes in its leftovers, even from a meal that has been served or a batch that has left a released menu. Ending a meal leaves its frying in the oil. Tracing the open menus again takes nothing out of a leftover or a released meal, and puts up no card.
- A released dish keeps ingredients that its recipe no longer calls for. That they still go into its fryer after an oil change is only partly proved (src/galley/menu/fried.stet). That they follow it to another fryer is only tested.

**Cards**
- The serving line is shown just the cards that are up and aren't held, and is told not to serve the menu's other dishes. Each card has its own dish's name and all of its warnings: `contains`, `may_contain` and `unknown`, as well as `free_from`.
- While oil changes wait, a card on the line names each allergen that would have a path to its dish if any of them were never made. What happens once a plan is cancelled is only tested.
- A meal can't be ended while an oil change waits at or before it.
- A substitute adds an allergen exactly when it's unchecked, names one that its original doesn't, or contains one that its original only may contain.
- Filing such a substitution takes down the card of every dish that then has both ingredients, on each open menu that it covers, and on later ones if the dish is fried or has leftovers. That one which goes by a fryer does the same on earlier menus is only tested.
- A dish has both if it gets the original from a recipe or a leftover's recipe that's cooked for a covered meal, or from a fryer's present or planned oil. That the substitute gets to no other dish is only tested. The reply's `withdrawn_cards` isn't proved, and can miss a card that came down.
- An override gives every dish a card that has all of its warnings and all of its last card's, and hides no gap. Neither a gap nor a waiting substitution stops one, but a waiting oil change still holds cards off the line.

**The sheet** (src/routes/sheet.stet)
- It has a block for each card of the line that it's made from, in order and under that card's name, and no other lines but the first and the block for `do_not_serve`. That the route makes it from the line as it then stands is only tested.
- Nothing in a name adds a line. Each control character or line break prints as a space, and the rest of the name as it is.
- The lines under a name read `No allergens` only if the dish is free of all 14. What the other lines say, including the allergens that they list, is only tested.

**Reopening** (the steps that a menu goes through; the whole change is checked, as below)
- Ending a meal keeps its dishes just as they were. Reopening a menu starts a new revision with no signatures and no override, leaves no card up, and keeps each dish's food, its last card and the meal's frying.
- All of a reopened dish's ingredients count as going into each fryer that its recipe uses. The step that does this is proved. That reopening takes that step, and adds what its leftovers gained meanwhile, is only tested.

**Clearance**
- A menu that's shown as cleared has the signatures of two different accounts, one as head cook and one as medic, and no gaps. Adding or removing a dish, or a change to one's warnings, voids the signatures.
- After every change, an open menu is without gaps exactly when each profile aboard that day has a main and a side that are free of all that it avoids. A dish counts even if its card is held or withdrawn, so a menu without gaps may not feed everyone at the line. The line's `profiles_without_full_meal` says whether it does.

**Profiles**
- A menu's gaps are made from just the id and the allergens of each profile that's aboard and has no full meal. A profile's dates only decide whether it's aboard, and the allergens of one that's fed or ashore make no difference to a traced menu (src/galley/menu/privacy.stet).
- The compiler lets no routes but those for `/profiles` read the table of profiles. That only the medic may use them, and that the serving line gets just a count, is only tested.

## What's checked on every change
A change that breaks one of these is refused, whichever route made it. They aren't proved.
- After its last trace, a new substitution that adds an allergen has left no card up on a dish that it reaches.
- Only a clearance takes a warning off a card, even if its dish leaves the menu and comes back.
- People sign only for themselves and in their own office, and a menu's signatures don't outlast a change to its dishes, their warnings or its gaps.
- A substitution's first signature doesn't outlast a change to either label.
- Only an admin gives out roles. Ingredients, recipes and fryers are never removed, a menu is kept under its own meal, a released menu stays on record, and history never changes. A recipe keeps its place in the order that numbers them.
- A served menu only changes by being reopened. It then has a new revision, no signatures, no override and no card up, and its dishes keep all that had reached them and their last cards' warnings.

## What's only tested
- That a trace has no more than it should. One that warned of everything would pass the proofs.
- That a valid request is accepted, and saves what was sent, such as a label, a recipe or a use of a fryer.
- That between traces a fryer only loses something by an oil change, and that substitutions can't go round in a circle and leave nothing to trace.
- That a menu can't be signed while a substitution waits, and that the serving line's count of profiles without a full meal is right.
- For those four, the server is compared with a plain model over random steps (src/model.tests). It says which steps are refused and why, and exactly what each dish, card, sheet and gap then says. Those runs also check that all that may be in a dish that's fried whole reaches the others in its fryer.
- That ending or reopening a meal takes nothing from the dishes of other meals, and that a correction reaches the end of a chain of leftovers. The model's runs check both. A chain that an earlier build saved has a test of its own.
- On random days, with no model (src/random_days.tests): that a substitution that's filed last reaches all that it would have if filed first, that an approval takes nothing out of released food, that taking a dish off costs no other a warning while the oil stays, and that a dish has all of each open dish that's in its leftovers.
- What's filled in for an earlier build's data.
- Which filling carries out a plan, what `waiting_for_oil` and the history list, and that a dropped plan's old oil reaches fried food that has left its menu.
- That the order of a list of allergens makes no difference.
- That whole replies to everyone but the medic keep a profile's secrets. A day is played twice with different profiles, and the replies are compared, apart from their ids and the minutes of their times (src/privacy.tests). A profile's id is tested to have no time or count in it, and a profile takes no name. How long a reply takes isn't compared, and "Limits to know" says what cooks can still work out.
- Who may use each route, and that data outlasts crashes and races.
- Speed. With every limit in NOTES.md reached at once, and every recipe within nearly every dish's leftovers, most changes took under 0.7 s, and the slowest, a correction for a dish that had been taken off every menu, took 1.6 s (slow/largest.py). It was the same with all substitutions bounded differently and every fryer planned at every meal. Expect two or three times that on a slower machine. They can take about twice as long if a menu's dishes have long chains with few recipes in common. A change is only refused after 10 s of CPU time. Naming a leftover also reads every later menu, so it's slower for a meal that's years old. So does a change to a menu that comes before a served one, or before one that has lost a dish with leftovers. It then traces again for each fryer that a chain goes through after such a link.
