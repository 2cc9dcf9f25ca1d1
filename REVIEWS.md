# Reviews

Bugs 1, 2, 3, 5 and 6 have been fixed, and so has the substitution that hid a correction. README.md's "Limits to know" has what can still leave a warning off a card.

## 2027-01-07, at 546488d

Four bugs, each seen on the built server. The first three leave a warning off a card that's up.

Each case starts from a fresh galley, with every label checked. `groundnut` (an oil) contains peanuts, `butter` milk, `margarine` soya, `cod` fish and `egg` eggs. The other ingredients have no allergens. Fryers 1 and 2 hold `plain` oil. The mains are roast (chicken), stew (beef), fish (cod, in fryer 1) and kiev (chicken, butter, in fryer 1). The sides are rice, mash (potato, butter), chips (potato, in fryer 1) and wedges (potato, in fryer 2). Meals are on 2027-03-01, and "for lunch" means `from` and `until` that lunch.

### Bugs

**1. A late substitution for frying oil misses the food that was fried in it.**
- Input: A profile that avoids peanuts is aboard. Clear lunch, of roast and chips, and end it. Clear dinner, of rice and a stew that has lunch's chips as a leftover. File `groundnut` in place of `plain` for lunch, and approve it.
- Right answer: The stew contains peanuts, its card is withdrawn, and dinner has a gap. SPEC.md says that such a substitution "withdraws the card of every dish it reaches" (rules 2 and 3), and README.md that a late substitution reaches a dish "through any chain of leftovers". The stew's own trace lists `plain` as an ingredient. Its card does come down if lunch is still open, or if the late substitution is for the butter in a served mash.
- The program: `adds_allergen` is true, but `withdrawn_cards` is empty. Dinner stays `cleared` with no gaps, and its sheet reads `Stew`, `No allergens`.
- It's the same with no bounds, or with an unchecked substitute. It's also the same with lunch still open, if the chips were taken off first, or if fryer 1 was first filled with `rapeseed`. In that last case lunch's own chips keep their card too, though lunch lists the substitution as pending.
- README.md's limit on what a served meal left *in the oil* doesn't cover this, and its remedy doesn't work: recording `groundnut` as a use of the fryer leaves the stew's card up. Reopening lunch takes it down.

**2. Once a fried dish is taken off an open menu, a substitution or a correction for it misses the oil.**
- Input: Clear lunch, of kiev and chips. Take the kiev off, as when it runs out. File `margarine` in place of `butter` for lunch. Or add `egg` to the kiev's recipe.
- Right answer: The chips may contain soya (or eggs), and their card is withdrawn, as it is when the kiev stays on (rules 2 and 3). NOTES.md says that a fryer keeps what a released menu would have fried "even if the dish has left the menu", and README.md excepts only served meals. The program itself says that a leftover of that same kiev contains soya and eggs.
- The program: `withdrawn_cards` is empty, and the chips' card stays up with just `May contain: milk`. So does the card of chips on a cleared dinner.

**3. After a plan is cancelled, a card returns that counts on the oil change.**
- Input: Record `cod` as a use of fryer 1. Write a main, `twice`, with `"recipes":["chips"],"fryer":2`. Propose roast for lunch, and plan `plain` for fryer 1 at lunch. Add `twice` and wedges, and clear the menu. Take `twice` off, and then cancel the plan.
- Right answer: The wedges may contain fish, which `twice` carries from fryer 1 to fryer 2, and their card is withdrawn (rule 10). With no plan, the same steps give `May contain: fish`. If `twice` stays on, cancelling withdraws the card.
- The program: The wedges' card returns to the line, reading `No allergens`. It's only wrong in fact if someone fried in the old oil, which README.md tells cooks not to do.

**4. A substitution takes a card down, and its reply says that it took none.**
- Input: Clear lunch, of roast and chips. File `groundnut` in place of `rapeseed` from the next day's lunch on. Then file `rapeseed` in place of `plain` for lunch.
- Right answer: `withdrawn_cards` has lunch's chips. A fryer's oil ignores the bounds, so they now contain peanuts, and that list is how whoever files it learns which cards to take away.
- The program: It replies with `"adds_allergen":false,"withdrawn_cards":[]`. Yet that very change withdraws the chips' card, and makes lunch `needs_clearance`. The line and the history are right.

### For the owner to decide
Each of these was seen too. The documents name them or could be read to allow them, but they could hurt someone.

Not in README.md's "Limits to know":
- **A corrected fryer doesn't reach a leftover.** Lunch's chips are served, and dinner's stew has them as a leftover. Their recipe is corrected to fryer 2, which holds groundnut oil. The stew still reads `No allergens`. Rule 8 says "all that its leftovers' recipes now call for", but the finer rule counts only ingredients.
- **Ending a late substitution forgets it.** Lunch's mash is served. Margarine is then filed for lunch, approved, and ended, since that meal is past. A stew that names the mash afterward is cleared as free from soya.
- **A held card returns when its recipe stops using a fryer.** Fryer 1 holds groundnut oil, and chips are cleared under a plan for plain oil. Saving their recipe without `fryer`, which is optional and so easy to leave out, puts up `No allergens` at once, with no signature.
- **One plan can empty a line.** A plan for fryer 2, on a draft breakfast, holds the next day's cleared fish and chips, which use only fryer 1.
- **The sheet can't tell two dishes of one name apart.** It printed `Chips`, `Contains: peanuts` and then `Chips`, `No allergens`. A dish also keeps its old name after its recipe is renamed.
- **A substitution's signers may not have seen its labels.** One that was filed as adding no allergen was relabelled with peanuts before the first signature, and both signatures were accepted.
- **The admin can sign as both signers,** with the first passwords that they chose.
- **An earlier build's removed batch loses its chain.** On data from 1f215b9, butter that was added to breakfast's rice didn't reach dinner through a stew that had been taken off lunch.

In "Limits to know":
- **A correction doesn't reach a served meal's oil, and the remedy is only partial.** Lunch's fish and chips are served, and `egg` is then added to the fish and recorded as a use. A stew with lunch's chips stays free from eggs. A late *substitution* misses that oil too, which README.md doesn't say: margarine for a served kiev leaves dinner's chips free from soya.
- **Food that's fried for a draft** loses the old oil's fish if the oil is changed before the release.
- **Par-fried food** doesn't take its oil into the fresh oil. Released chips kept their peanuts after a refill, but the next meal's fish was free of them.
- **Paper can be stale under the same first line,** as when a plan holds a card.
- **Cooks can work out a profile's dates** from three drafts' gaps, and a served menu keeps a deleted profile's gap.

### Tried, with nothing found
- The sheet: line breaks, escapes, 200-byte names, names that look like its own lines, an unchecked label, and its callers.
- About 80,000 random changes over five meals. None got a 500, no refusal changed a line, only a clearance made a card that stayed up free of more, and the sheet always matched one built from the cards. Bug 4 came up twice.
- Repeated, null and unknown fields, bad UTF-8, recipe cycles, years 0 and 9999, and paging with another list's cursor.
- A stranger and five roles on ten routes, a removed account, and a repeat with an idempotency key.
- Two signatures, an override and two filings at once, 26 times. Then `kill -9` and a restart.
- Data from an earlier build (1f215b9), where the menu that was compared read the same.
- `slow/largest.py --week-ahead`, whose slowest change took 0.6 s.

## 2027-01-07, second review, at 1aba568

Two more bugs, each seen on the built server. Both leave a warning off a card that's up, on a cleared menu. The code hasn't changed since the review above, so bugs 1 to 4 stand. The cases use the same galley, with an `olive` that has no allergens.

### Bugs

**5. A substitution misses an ingredient that a released dish has kept, once its recipe no longer calls for it.** No fryer is involved.
- Input: A profile that avoids soya is aboard. Clear lunch, of roast and mash. Take the butter out of the mash's recipe, as for next week. File `margarine` in place of `butter` for lunch.
- Right answer: The mash contains milk and soya, its card is withdrawn, and lunch has a gap (rules 2 and 3), as when the recipe is left alone. The mash may already have been made by the old recipe, which is why it keeps its butter, and what went in for that butter was margarine.
- The program: It replies with `"adds_allergen":true,"withdrawn_cards":[]`. Lunch stays `cleared` with no gaps, and its sheet reads `Mash`, `Contains: milk`. Yet the mash's trace lists `butter`, and lunch has the obstacle `substitution_pending`. Approving it only takes the obstacle away.
- It's the same for dinner's stew, if it has the served mash as a leftover. There even an unchecked substitute with no bounds leaves the card up with no `Unknown:` line (rule 1), and reopening lunch doesn't help.
- It also happens with no change to a recipe. Approve `olive` in place of `butter`, clear and end lunch, and end the substitution. Clear dinner, of rice and a stew with lunch's mash, and file `groundnut` in place of `olive` for lunch. The stew's trace lists `olive`, but its card stays up, free from peanuts.

**6. What a dish gains from a fryer stops at the first served meal in a chain of leftovers.**
- Input: A profile that avoids peanuts is aboard, and fryer 1 holds `groundnut`. Every meal has rice. Clear and end breakfast (roast and chips), lunch (stew) and dinner (a beef `pie`, with lunch's stew as a leftover). Clear the night meal (a beef `soup`, with dinner's pie). The stew really had breakfast's chips in it, so reopen lunch, take the stew off, and propose it again with that leftover.
- Right answer: The soup contains peanuts, its card is withdrawn, and the night meal has a gap (rule 2). That's what happens if dinner hasn't been ended, and ending it takes nothing out of the pie.
- The program: The stew now contains peanuts, and the soup's trace gains the chips' `potato`, but not their `groundnut`. The night meal stays `cleared` with no gaps, and its sheet reads `Soup`, `No allergens`.
- It needs no reopening. Clear lunch (roast and chips) and leave it open. Clear and end dinner (a stew with those chips), and clear the night meal (a soup with that stew). Add fish to lunch. The chips may now contain fish, but the soup still reads `No allergens`, and a dish that names the stew afterward is free from fish too. Reopening dinner takes the soup's card down.
- It's the same if `cod` is recorded as a use of the fryer, with lunch reopened. README.md's limit on what a served meal left in the oil doesn't cover this, since the program has traced the allergen to a dish on an open menu.

### For the owner to decide
Each was seen, and none is in README.md's "Limits to know".
- **A substitution with no `from` hides a correction to food that was cooked before it was filed.** Lunch's rice is served. Then `olive` is approved in place of `butter` with no bounds, as in README.md's example. Dinner is cleared, with a stew that has that rice, and the forgotten butter is added to the rice's recipe. The stew still reads `No allergens`, with someone aboard who avoids milk, even if lunch is reopened. With `from` dinner, or with no substitution, its card comes down. This follows the rule that a missing bound sets no limit, but it undoes rule 8, and a `from` is easy to leave out. Look at this one first.
- **The reverse loses the substitute.** Margarine is approved for lunch, and ended once lunch's rice is served. Butter is then added to the rice's recipe. A stew with that rice is cleared with milk, and free from soya.
- **The head cook alone can bring a withdrawn card back without the warning that withdrew it.** Margarine withdraws the mash's card. They reject it, take the mash off, propose it again and override. The card has no soya, and the gap has gone. Dropping a leftover in that way works too. Rule 4 only keeps the warnings that were once on a card.
- **The storekeeper can't report a second substitute.** While `olive` is pending for butter, filing margarine gets 409 `already_substituted`, and ending the first gets 403. The mash's card stays up, free from soya, until a signer acts.
- **Ending a future meal by mistake can clear a later one wrongly.** Tuesday's fish is cleared and ended, and the oil is then changed. Wednesday's chips are cleared with `No allergens`, until Tuesday is reopened.
- **An ordinary oil change can't be undone, and is in no history.** One that's sent for the wrong fryer wipes its recorded uses, and a draft's chips lose their fish.
- **A slip on a draft costs a later menu its clearance.** Fish was proposed for Monday's draft, which was discarded at once. Tuesday's cleared chips lost their card and kept the fish, leaving a gap.
- **An admin can't be removed.** Starting with a new `ADMIN_NAME` adds a second admin. The first one's token still works, and deleting them gets 403 `outranked`.

### Tried, with nothing found
- Three years of service: 4,380 meals, with one chain of leftovers through them all. A correction to the first dish withdrew the last one's card at once. The data took 17 MB, and 60 restarts after `kill -9` all came back at the same revision.
- Data files that were cut short, emptied, removed or had a bit flipped. The server either refused to start or showed the same line. Also a second server on the same folder, a folder behind a link, and one replaced while in use.
- No room to save, by a limit on file size. Changes got 507, the line could still be read, and the last accepted change outlasted a restart.
- Idempotency keys: an oil change repeated after a restart, a reply with 3,360 withdrawn cards, another caller's key, and a former medic's repeat.
- Nine lists, each walked at five page sizes, and the order of a history over 30 reopenings.
- Odd account names and passwords, a password change, an `ADMIN_NAME` that's a medic's, other spellings of dates and fryers, and a profile's allergens in the log.
- 50 sheets read during 50 writes, with 84 full menus and 500 profiles. The slowest read took 25 ms.
