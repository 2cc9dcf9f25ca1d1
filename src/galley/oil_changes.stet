// The oil changes that are planned for just before a meal.
part of menu

pub fn Menu.plan_oil_change(edit self, drained: FryerNumber, oil: Number) {
  @oil_changes[drained] = oil
}

pub fn Menu.cancel_oil_change(edit self, drained: FryerNumber) {
  _ = error.found(@oil_changes.swap_remove(drained))
}

pub fn Menu.carry_out_oil_change(edit self, drained: FryerNumber) {
  _ = @oil_changes.swap_remove(drained) else panic("only a plan is carried out")
  @oil_changes_made += 1
}

pub fn Menu.fryers_to_change(self) -> List<FryerNumber> { @oil_changes.keys().sorted() }

pub fn Menu.uses_fryer(self, number: FryerNumber, book: Cookbook) -> Bool {
  @dishes.any(each => book.makeup(each.recipe).fried.has(number))
}
