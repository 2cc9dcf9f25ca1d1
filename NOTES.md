# Notes

## Open questions about the spec
None.

## Rules that must always hold
1. An ingredient with an unchecked label is never treated as free of any allergen.
2. A card on the serving line warns of every allergen that reaches its dish, whether by a sauce, a leftover, a substitute or a shared fryer.
3. A substitution that adds an allergen withdraws the card of every dish it reaches.
4. An emergency override can release a meal but never remove a warning.
5. A menu is cleared only when a head cook and a medic, who are two people, have signed it as it stands.
6. A menu isn't cleared while someone aboard has no full meal on it.
7. A dietary profile never says whose it is.
8. A card that's up warns of all that its leftovers' recipes now call for.
9. Ending a meal and reopening it takes no warning off any dish, and puts up no card.
10. No card on the serving line counts on an oil change that hasn't been made.
11. A substitution never takes its original out of food cooked for a meal that it doesn't cover.
12. The sheet has a card for exactly the dishes that have one on the serving line at that moment.
13. Nothing in a dish's name can add a line to the sheet.
14. A substitute reaches every dish on an open menu that has its original from a meal that the substitution covers.
15. A substitution never takes its original out of a batch that was on a released menu before the approval.
16. All that reaches a dish on an open menu reaches every open dish that has it as a leftover, through any chain, even past meals that are over.

## Other rules
- A full meal is a main and a side that the profile can eat. Starters and desserts are extras.
- A dietary profile covers only the 14 allergens of UK and EU labels. Diets such as vegetarian or halal aren't traced.
- The head cook or the medic may override alone, with a reason.
- A label is checked by a storekeeper, a head cook or a medic, but not by the person who recorded it.
- The admin is trusted. They choose each account's first password, so they could sign as both the head cook and the medic.
- A label can't lose an allergen that a check has confirmed, or soften it to "may contain". A product that has changed is a new ingredient, and comes in as a substitute.
- The order of a list of allergens, or a repeat in it, means nothing. A label that has the same name and warnings as before stays checked.
- A substitute adds an allergen if it's unchecked, names one that its original doesn't, or contains one that its original only may contain.
- A substitution covers the meals from its `from` to its `until`, and stays in force, and counts toward the limit, until it's ended. A dish's recipe is cooked with just those that cover its meal, and only those hold up its menu.
- An ingredient has one substitute at any meal, and an ingredient that has one can't become another's at that meal.
- A substitution that adds an allergen withdraws the card of each dish that then has both ingredients, on the menus that it covers. On later menus it does so only if the dish is fried or has leftovers. If its original is a fryer's oil, a planned oil or a substitute that's in either, earlier menus count as later ones. On any menu, it withdraws the card of a dish that has the original from a covered meal by way of a fryer.
- A substitute follows its original however that got into the food, even as an earlier substitute. What a dish's own recipe has ever put in it is from its own meal. Its frying oil is from that meal and every earlier one, and a leftover's is from every meal up to the last that fried any part of the dish.
- What came only through shared oil gives a "may contain". It counts as being from each meal, from the first to the last whose food was in that oil, that had it in any fried dish when the substitution was filed. A substitute that reaches a fryer's oil this way stays there until it's drained.
- Any substitution for a fryer's oil adds its substitute, whatever its bounds. In a chain of substitutes for oil, only an approved one with no bounds takes out a link, because of rule 11.
- A substitution's signer needn't say which labels they saw. A label that changes while the first signer is reading it is signed for as it then stands.
- Approving a substitution says that the original is out of every dish that it covers and that's still a draft, including its sauces. It stays in any leftovers that a dish has already named. In a batch that was on a released menu before the approval, both ingredients count, even if its recipe only calls for the original later.
- A change to either ingredient's label, even to its name, takes back a substitution's signature that's waiting for the other. Checking a label, or sending the same one again, isn't a change. An approved substitution stays approved.
- A substitute that adds no allergen leaves a menu cleared while it waits for approval.
- Ending a substitution isn't itself a substitution. One signer can do it. It brings the original back, and withdraws only the cards that then lack a warning.
- Cooking may have begun from a menu's first release, and not before. So a menu that's cleared days ahead can warn of more than it has to.
- A dish on a released menu keeps all that has ever reached it, even a substitute that was then rejected. To start a fresh batch, take it off the menu and propose it again. Only a clearance then takes a warning off its card.
- A leftover has all that reached any batch of its dish since that menu's release, even a batch that has been taken off.
- For a dish on an open menu, each leftover also has every ingredient that its recipe calls for now, at any depth. That holds whether its meal is open or over, for a batch that was taken off, and for leftovers within leftovers. What a dish gains this way stays.
- Those recipes, and all else that the leftovers are made of, count as cooked for all the meals from the dish's oldest leftover, in any chain, to its newest. A substitution that covers any of them adds its substitute, and only one that covers them all, and was approved before the dish or any of those leftovers was on a released menu, takes its original out.
- If a dish is proposed again with another leftover, chains of leftovers that run through it gain all of that one. A chain also runs through a dish that has left its menu. If that was a draft, it only counts for food that has the recipes of its leftovers, and spans their meals.
- Food is fried in the order of its meals, so dinner's frying doesn't reach lunch. Whatever is fried early or off the menu has to be recorded as a use of the fryer.
- A fryer keeps what a released menu would have fried in it, even if the dish has left the menu, and keeps a substitute for its oil. An oil change clears both, apart from what's in the dishes that are still to be fried there.
- A dish that's taken off a released menu still goes into each fryer that it used then, until that one is filled while the menu is open. It takes in what its recipe now fries there, its leftovers and their substitutes, and carries oil between those fryers. After that, an ingredient that's added to those recipes still reaches each released dish that shared the old oil.
- If a recipe change sends part of a released dish into a fryer that it didn't go into, all of the dish's ingredients count as going in, even its sauces and its last fryer's oil. To avoid that, take the dish off the menu first.
- A use of a fryer names what really went into it, so substitutions don't apply to it.
- Record an oil change after ending the meal before it. Until a meal has ended, its frying counts as still to come, including both fryings of food that's fried twice.
- Food that's fried twice carries the first fryer's oil into the second. A dish's leftovers count as going into each fryer that its recipe uses.
- A planned oil change comes just before its meal. That meal and later ones are traced from the planned oil and its substitutes in force. A released menu keeps all that has reached it, and what it would have fried still goes into the planned oil.
- Filling a fryer, with any oil, carries out its earliest plan, unless a dish on an open menu before the plan's goes through that fryer.
- While a plan waits, its menu and all later open ones hold each standing card whose dish is fried or has leftovers, and can't be ended. Holding changes no status, revision or signature, and isn't in the history.
- A held card returns at once when its dish, having no leftovers, stops using a fryer.
- When a plan is cancelled or discarded, a batch that has left that menu or a later open one gets the old oil, if it or a leftover in it is fried, in any fryer. So does a dish that names such a batch, or names any that has left those menus and has a fried leftover. That's for rule 10.
- A dish counts as fried if any part of its recipe, as it's now written, uses a fryer.
- Planning the same oil again changes nothing, and isn't in the history. Nor is the loss of a discarded draft's plans.
- A dish keeps the name that its recipe had when it was proposed.
- On the sheet, each control character (U+0000 to U+001F and U+007F to U+009F), line separator or paragraph separator in a name prints as one space, so CR LF prints as two. The rest of a name prints as it was written.
- A card on the sheet reads `No allergens` only if it's free from all 14. One that an unchecked label reaches ends with `Unknown: ` and its `unknown`, which can be all 14.
- A profile is aboard on the day that it arrives and the day that it leaves. Cooks see a gap's random id and allergens, but only the medic is shown its dates. Someone who watches a menu sees when a gap appears, and a draft's serving line counts all who are aboard.
- A new gap reopens a cleared menu, and leaves its cards up. The serving line is told how many profiles the cards that are up don't feed. From the revision it can tell that the gaps have changed, but not how.
- A signature that's waiting for the other is taken back if its signer's role changes or they're removed.
- A meal may be ended before its day, since the service doesn't know the platform's time zone.
- Only a released menu can be marked as served, and only a draft can be discarded. A served menu has no cards, and its warnings stay as they were.
- Reopening is the only way that a served menu may change. The head cook or the medic can do it, if fewer than 84 menus are open. It becomes an open, released menu with a new revision, no signatures, no override and every card withdrawn.
- A reopened menu is traced from things as they now stand, including what has since reached its leftovers. Its dishes keep all that had reached them, and an override keeps their last cards' warnings.
- What ending a meal left in the oil stays there when it's reopened. Its frying counts as still to come, even if the oil has been changed since. All of a dish's ingredients, sauces too and any that it has gained, count as going into each fryer that its recipe now uses.
- A reopened menu keeps its history, which gains `cards_withdrawn` for the cards that were up when it ended, and then `reopened`.
- Ingredients, recipes and fryers are never removed.
- There may be 5,000 ingredients, 2,000 recipes with 20 recipes directly inside each, 12 fryers, 500 substitutions in force, 500 profiles, and 84 open menus of 40 dishes with 10 leftovers each. A request's body may have 64 KiB.
