# Notes

## Open questions about the spec
- **What is a full meal?** Here it's a main and a side that the profile can eat. Starters and desserts are extras.
- **What does a dietary profile cover?** Here it's only the 14 allergens of UK and EU labels. Diets such as vegetarian or halal aren't traced.
- **Who may override?** Here it's the head cook or the medic alone, with a reason, since an emergency usually means that the other can't come.
- **Who checks a label?** Here it's a storekeeper, a head cook or a medic, but not the person who recorded it.
- **Is food fried in the order of its meals?** That's assumed, so dinner's frying doesn't reach lunch. Whatever is fried early or off the menu has to be recorded as a use of the fryer.

## Rules that must always hold
1. An ingredient with an unchecked label is never treated as free of any allergen.
2. A card on the serving line warns of every allergen that reaches its dish, whether by a sauce, a leftover, a substitute or a shared fryer.
3. A substitution that adds an allergen withdraws the card of every dish it reaches.
4. An emergency override can release a meal but never remove a warning.
5. A menu is cleared only when a head cook and a medic, who are two people, have signed it as it stands.
6. A menu isn't cleared while someone aboard has no full meal on it.
7. A dietary profile never says whose it is.
