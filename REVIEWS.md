# Reviews

## 2027-01-07, at 546488d

Four bugs, each seen on the built server. The first three leave a warning off a card that's up.

Each case starts from a fresh galley, with every label checked. `groundnut` (an oil) contains peanuts, `butter` milk, `margarine` soya, `cod` fish and `egg` eggs. The other ingredients have no allergens. Fryers 1 and 2 hold `plain` oil. The mains are roast (chicken), stew (beef), fish (cod, in fryer 1) and kiev (chicken, butter, in fryer 1). The sides are rice, mash (potato, butter), chips (potato, in fryer 1) and wedges (potato, in fryer 2). Meals are on 2027-03-01, and "for lunch" means `from` and `until` that lunch.

### Bugs

**1. A late substitution for frying oil misses the food that was fried in it.**
- Input: A profile that avoids peanuts is aboard. Clear lunch, of roast and chips, and end it. Clear dinner, of rice and a stew that has lunch's chips as a leftover. File `groundnut` in place of `plain` for lunch, and approve it.
- Right answer: The stew contains peanuts, its card is withdrawn, and dinner has a gap. SPEC.md says that such a substitution "withdraws the card of every dish it reaches" (rules 2 and 3), and README.md that a late substitution reaches a dish "through any chain of leftovers". The stew's own trace lists `plain` as an ingredient. Its card does come down if lunch is still open, or if the late substitution is for the butter in a served mash.
- The program: `adds_allergen` is true, but `withdrawn_cards` is empty. Dinner stays `cleared` with no gaps, and its sheet reads `Stew`, `No allergens`.
- It's the same with no bounds, or with an unchecked substitute. It's also the same with lunch still open, if the chips were taken off first, or if fryer 1 was first filled with `rapeseed`. In that last case lunch's own chips keep their card too, though lunch lists the substitution as pending.
- README.md's limit on what a served meal left *in the oil* doesn't cover this, and its remedy doesn't work: recording `groundnut` as a use of the fryer leaves the stew's card up. Reopening lunch takes it down.

**2. Once a fried dish is taken off an open menu, a substitution or a correction for it misses the oil.**
- Input: Clear lunch, of kiev and chips. Take the kiev off, as when it runs out. File `margarine` in place of `butter` for lunch. Or add `egg` to the kiev's recipe.
- Right answer: The chips may contain soya (or eggs), and their card is withdrawn, as it is when the kiev stays on (rules 2 and 3). NOTES.md says that a fryer keeps what a released menu would have fried "even if the dish has left the menu", and README.md excepts only served meals. The program itself says that a leftover of that same kiev contains soya and eggs.
- The program: `withdrawn_cards` is empty, and the chips' card stays up with just `May contain: milk`. So does the card of chips on a cleared dinner.

**3. After a plan is cancelled, a card returns that counts on the oil change.**
- Input: Record `cod` as a use of fryer 1. Write a main, `twice`, with `"recipes":["chips"],"fryer":2`. Propose roast for lunch, and plan `plain` for fryer 1 at lunch. Add `twice` and wedges, and clear the menu. Take `twice` off, and then cancel the plan.
- Right answer: The wedges may contain fish, which `twice` carries from fryer 1 to fryer 2, and their card is withdrawn (rule 10). With no plan, the same steps give `May contain: fish`. If `twice` stays on, cancelling withdraws the card.
- The program: The wedges' card returns to the line, reading `No allergens`. It's only wrong in fact if someone fried in the old oil, which README.md tells cooks not to do.

**4. A substitution takes a card down, and its reply says that it took none.**
- Input: Clear lunch, of roast and chips. File `groundnut` in place of `rapeseed` from the next day's lunch on. Then file `rapeseed` in place of `plain` for lunch.
- Right answer: `withdrawn_cards` has lunch's chips. A fryer's oil ignores the bounds, so they now contain peanuts, and that list is how whoever files it learns which cards to take away.
- The program: It replies with `"adds_allergen":false,"withdrawn_cards":[]`. Yet that very change withdraws the chips' card, and makes lunch `needs_clearance`. The line and the history are right.

### For the owner to decide
Each of these was seen too. The documents name them or could be read to allow them, but they could hurt someone.

Not in README.md's "Limits to know":
- **A corrected fryer doesn't reach a leftover.** Lunch's chips are served, and dinner's stew has them as a leftover. Their recipe is corrected to fryer 2, which holds groundnut oil. The stew still reads `No allergens`. Rule 8 says "all that its leftovers' recipes now call for", but the finer rule counts only ingredients.
- **Ending a late substitution forgets it.** Lunch's mash is served. Margarine is then filed for lunch, approved, and ended, since that meal is past. A stew that names the mash afterward is cleared as free from soya.
- **A held card returns when its recipe stops using a fryer.** Fryer 1 holds groundnut oil, and chips are cleared under a plan for plain oil. Saving their recipe without `fryer`, which is optional and so easy to leave out, puts up `No allergens` at once, with no signature.
- **One plan can empty a line.** A plan for fryer 2, on a draft breakfast, holds the next day's cleared fish and chips, which use only fryer 1.
- **The sheet can't tell two dishes of one name apart.** It printed `Chips`, `Contains: peanuts` and then `Chips`, `No allergens`. A dish also keeps its old name after its recipe is renamed.
- **A substitution's signers may not have seen its labels.** One that was filed as adding no allergen was relabelled with peanuts before the first signature, and both signatures were accepted.
- **The admin can sign as both signers,** with the first passwords that they chose.
- **An earlier build's removed batch loses its chain.** On data from 1f215b9, butter that was added to breakfast's rice didn't reach dinner through a stew that had been taken off lunch.

In "Limits to know":
- **A correction doesn't reach a served meal's oil, and the remedy is only partial.** Lunch's fish and chips are served, and `egg` is then added to the fish and recorded as a use. A stew with lunch's chips stays free from eggs. A late *substitution* misses that oil too, which README.md doesn't say: margarine for a served kiev leaves dinner's chips free from soya.
- **Food that's fried for a draft** loses the old oil's fish if the oil is changed before the release.
- **Par-fried food** doesn't take its oil into the fresh oil. Released chips kept their peanuts after a refill, but the next meal's fish was free of them.
- **Paper can be stale under the same first line,** as when a plan holds a card.
- **Cooks can work out a profile's dates** from three drafts' gaps, and a served menu keeps a deleted profile's gap.

### Tried, with nothing found
- The sheet: line breaks, escapes, 200-byte names, names that look like its own lines, an unchecked label, and its callers.
- About 80,000 random changes over five meals. None got a 500, no refusal changed a line, only a clearance made a card that stayed up free of more, and the sheet always matched one built from the cards. Bug 4 came up twice.
- Repeated, null and unknown fields, bad UTF-8, recipe cycles, years 0 and 9999, and paging with another list's cursor.
- A stranger and five roles on ten routes, a removed account, and a repeat with an idempotency key.
- Two signatures, an override and two filings at once, 26 times. Then `kill -9` and a restart.
- Data from an earlier build (1f215b9), where the menu that was compared read the same.
- `slow/largest.py --week-ahead`, whose slowest change took 0.6 s.
