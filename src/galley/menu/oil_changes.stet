// The oil changes that are planned for just before a meal.
part of menu

pub fn Menu.plan_oil_change(edit self, drained: FryerNumber, oil: Number) {
  @oil_changes[drained] = oil
}

pub fn Menu.cancel_oil_change(edit self, drained: FryerNumber) {
  _ = error.found(@oil_changes.swap_remove(drained))
}

pub fn Menu.carry_out_oil_change(edit self, drained: FryerNumber) {
  _ = @oil_changes.swap_remove(drained) else panic("only a plan is carried out")
  @oil_changes_made += 1
}

pub fn Menu.fryers_to_change(self) -> List<FryerNumber> { @oil_changes.keys().sorted() }

pub fn Menu.uses_fryer(self, number: FryerNumber, book: Cookbook) -> Bool {
  @dishes.any(each => book.makeup(each.recipe).fried.has(number))
}

pub fn Menu.note_oil_awaited(edit self, earlier: [Menu]) {
  claim @knows_of_plans(earlier)
  claim identical(self, Menu { ..old self, awaits_oil: @awaits_oil })

  @awaits_oil = not @oil_changes.is_empty() or earlier.any(each => not each.oil_changes.is_empty())
}

pub spec fn Menu.knows_of_plans(self, earlier: [Menu]) -> Bool {
  @awaits_oil == (@oil_changes.size > 0 or any each in earlier { each.oil_changes.size > 0 })
}

// Whether a dish's card is kept off the line, since its trace may count on oil that isn't in yet.
pub fn Menu.holds(self, planned: Dish) -> Bool {
  @awaits_oil and planned.is_fried_or_has_leftovers()
}

pub fn Menu.shows_card(self, planned: Dish) -> Bool {
  planned.card is :standing(_) and not @holds(planned)
}

// Adds to each batch that has been taken off, if it or any leftover in it is fried.
pub fn Menu.add_to_fried_spare_food(edit self, oil: Exposure, book: Cookbook) {
  fried = book.fried_recipes()
  for recipe, edit batch in @spare_food {
    if fried.has(book.makeup(recipe).number) or fried.has_any(batch.leftover_recipes) {
      batch.add_all(oil)
    }
  }
}
