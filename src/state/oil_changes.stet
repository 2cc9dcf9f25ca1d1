// Filling a fryer, which may carry out a plan.
part of state

// Returns the meal whose plan this carries out, if any.
pub fn State.change_oil(edit self, number: FryerNumber, take filled: Fryer) -> Meal? {
  @fryers.put(number, filled)
  top_up(edit @fryers, @substitutions.all().to_map())
  book = @cookbook()
  var old_oil_recipes = BitSet.new()
  for key in @menus.all().keys() {
    _ = @menus.update(key, each => {
      each.note_oil_change(number, book)
      each.drain_batches(number, book, edit old_oil_recipes)
    })
  }

  planned_for = try @due_oil_change(number, book)
  _ = @menus.update(planned_for.key(), each => each.carry_out_oil_change(number))
  planned_for
}

// A fryer's earliest plan isn't due while an earlier meal still has something to fry there.
fn State.due_oil_change(self, number: FryerNumber, book: Cookbook) -> Meal? {
  for each in @menus.all().values() {
    if each.oil_changes.has(number) { return each.meal }
    if each.uses_fryer(number, book) { return none }
  }

  none
}
