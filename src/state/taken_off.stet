// How a dish leaves its menu. Its food may have been cooked by then, so five records outlast it,
// and each answers one question.
//
// - What did its last card say? `Menu.removed_cards` has that until the dish is proposed again.
// - What's in its leftovers? `Menu.spare_food` has all that had reached it, if its menu had been
//   released. That stays for good.
// - What does it put in the oil? If it was also fried, `Menu.batches_in_oil` has it until each of
//   its fryers is next filled.
// - Who had shared that oil? Once it's drained, each released dish that was in it has this one's
//   recipes in `Dish.old_oil_recipes`, so that a correction can still get there.
// - Which leftovers does it pass on? If it named any, even on a draft, `State.chain_links` has it
//   until a dish with all of its chains takes its place.
part of state

pub fn State.take_off(edit self, served_at: Meal, recipe: Str) {
  var planned = @open_menu(served_at)
  @keep_as_links(served_at.key(), [planned.remove_dish(recipe, @cookbook())])
  @save_menu(planned)
}

pub fn State.discard(edit self, served_at: Meal) {
  draft = @open_menu(served_at)
  if draft.is_released {
    fail error.conflict("a menu that was released stays on record", code: "already_released")
  }

  @last_discarded_revision = max(@last_discarded_revision, draft.revision)
  @menus.remove(served_at.key())
  @keep_as_links(served_at.key(), draft.dishes)
  @restore_old_oil(served_at, draft.fryers_to_change())
}

fn State.keep_as_links(edit self, key: MealKey, removed: [Dish]) {
  links = removed.filter(each => not each.leftovers.is_empty())
  if not links.is_empty() {
    @chain_links.put(key, (@chain_links.get(key) else []) + links)
  }
}
