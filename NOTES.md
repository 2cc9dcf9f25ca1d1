# Notes

## Open questions about the spec
None.

## Rules that must always hold
1. An ingredient with an unchecked label is never treated as free of any allergen.
2. A card on the serving line warns of every allergen that reaches its dish, whether by a sauce, a leftover, a substitute or a shared fryer.
3. A substitution that adds an allergen withdraws the card of every dish it reaches.
4. An emergency override can release a meal but never remove a warning.
5. A menu is cleared only when a head cook and a medic, who are two people, have signed it as it stands.
6. A menu isn't cleared while someone aboard has no full meal on it.
7. A dietary profile never says whose it is.
8. A card that's up warns of all that its leftovers' recipes now call for.
9. Ending a meal and reopening it takes no warning off any dish, and puts up no card.
10. No card on the serving line counts on an oil change that hasn't been made.
11. A substitution never takes its original out of food cooked for a meal that it doesn't cover.
12. The sheet has a card for exactly the dishes that have one on the serving line at that moment.
13. Nothing in a dish's name can add a line to the sheet.
14. A substitute reaches every dish on an open menu that has its original from a meal that the substitution covers.
15. A substitution never takes its original out of a batch that was on a released menu before the approval.
16. All that reaches a dish on an open menu reaches every open dish that has it as a leftover, through any chain, even past meals that are over.

## Other rules
### Labels and profiles
- A label can't lose an allergen that a check has confirmed, or soften it to "may contain". A product that has changed is a new ingredient, and comes in as a substitute.
- The order of a list of allergens, or a repeat in it, means nothing. Sending the same label again isn't a change, and nor is checking it.
- A full meal is a main and a side that the profile can eat. A profile covers only the 14 allergens, and is aboard on the days that it arrives and leaves.
- Cooks see a gap's random id and allergens, and only the medic sees its dates. Someone who watches a menu sees when a gap appears. The serving line is told how many profiles the cards that are up don't feed, which for a draft is all who are aboard.

### Menus
- A new gap starts a new revision, and leaves the cards up.
- A signature that's waiting for the other is taken back if its signer's role changes or they're removed. On a substitution, it's also taken back by any change to either label, even to its name.
- Cooking may have begun from a menu's release. From then on a dish keeps all that reaches it, even a substitute that's then rejected. Only a fresh batch starts again, and only a clearance then takes a warning off its card.
- Only a draft can be discarded, and only a released menu can be ended. That may be before its day, since the service doesn't know the platform's time zone.
- A reopened menu has a new revision, no signatures, no override and every card withdrawn, and its history gains `cards_withdrawn` and then `reopened`. It's traced from things as they now stand.

### Substitutions
- A substitute adds an allergen if it's unchecked, names one that its original doesn't, or contains one that its original only may contain. One that adds none leaves a menu cleared while it waits.
- An ingredient has one substitute at any meal, and one that has a substitute can't become another's at that meal. A substitution only holds up the menus that it covers.
- One that adds an allergen withdraws the card of each dish that then has both ingredients, if it covers the dish's meal or the original came from a covered meal by way of a fryer. It does so too for a dish that's fried or has leftovers, at a later meal, or at any meal if the original is a fryer's oil, a planned oil or a substitute in either.
- Approval takes the original out of the drafts' dishes that it covers, sauces too, but not out of leftovers that they have already named. A batch that was released before it has both, even if its recipe only calls for the original later.
- Ending a substitution brings the original back, and withdraws only the cards that then lack a warning.
- A substitute joins its original wherever that's from a covered meal, even if the original was itself a substitute. Food counts as being from these meals:
  - What a dish's recipe has ever put in it is from its own meal.
  - Its leftovers are from all the meals from the oldest in any chain to the newest. Only a substitution that covers them all, and was approved before the dish or any of them was released, takes an original out.
  - Its frying oil is from every meal up to the last that fried any part of it. The oil in a fryer or a plan is from every meal, so only an approved substitution with no bounds takes a link out of its chain of substitutes.
  - What came only through shared oil is from each meal that had fried it, in any fryer, when the substitution was filed, from the first to the last whose food was in that oil. Its substitute is a "may contain", and stays in the fryer until that's drained.
  - A recorded use is from no meal, and has no substitutes.
  - In an earlier build's data, all that a batch is made of is from its own meal too, and it counts as released when its menu first was. What a fried dish has beyond its recipes counts as its oil, and its traces may be from any earlier meal.

### Leftovers
- A leftover has all that reached any batch of its dish since that menu's release, even one that was taken off. What a dish gains from its leftovers stays.
- A chain of leftovers runs through a dish that has left its menu. If that was a draft, it only counts for food that has the recipes of its leftovers, and spans their meals. If a dish is proposed again with another leftover, the chains through it gain that one.

### Fryers
- A dish is fried if any part of its recipe, as it's now written, uses a fryer. Its leftovers go into each of those fryers, and food that's fried twice carries the first oil into the second.
- Food is fried in the order of its meals, so anything that's fried early or off the menu has to be recorded as a use. A meal's frying is still to come until it has ended, so end it before recording an oil change.
- A fryer keeps what a released menu would have fried in it, and any substitute for its oil. An oil change clears both, apart from what's in the dishes that are still to be fried there.
- A dish that's taken off a released menu still goes into each fryer that it used then, with what its recipe now fries there, its leftovers and their substitutes, until that one is filled while the menu is open. An ingredient that's then added to those recipes still reaches each released dish that shared the old oil.
- All of a released dish's ingredients, even its sauces and its last oil, go into a fryer that a recipe change sends a new part of it to. If its meal is reopened, they go into each of its fryers, even if the oil has been changed since.

### Planned oil changes
- A plan's meal and later ones are traced from the planned oil and its substitutes. What a released one would have fried still goes into that oil.
- Filling a fryer, with any oil, carries out its earliest plan, unless a dish on an earlier open menu goes through that fryer. The reply's `planned_for` then names the meal.
- A plan for any fryer holds cards, even after an override, and the line lists it in `waiting_for_oil`. Holding changes no status, revision or signature. A card returns once no plan waits, unless it has been withdrawn.
- The history leaves out holding, planning the same oil again, and the loss of a discarded draft's plans.
- When a plan is cancelled or discarded, a batch that has left that menu or a later open one gets the old oil, if it or a leftover in it is fried, in any fryer. So does a dish that names such a batch, or names any that has left those menus and has a fried leftover. That's for rule 10.

### The sheet
- A card has the lines `Contains:`, `May contain:` and `Unknown:`, leaving out any that's empty, or else `No allergens`. The sheet says nothing of profiles, and printing it isn't in the history.
- Each control character (U+0000 to U+001F and U+007F to U+009F), line separator or paragraph separator in a name prints as one space.

### Sizes
- There may be 5,000 ingredients, 2,000 recipes with 20 recipes directly inside each, 12 fryers, 500 substitutions in force, 500 profiles, and 84 open menus of 40 dishes with 10 leftovers each. A request's body may have 64 KiB, and a page of a list up to 200 items.
- Ingredients, recipes and fryers are never removed.
