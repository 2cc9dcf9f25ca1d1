// A dish on a released menu may have been prepared with ingredients that its recipe no longer calls
// for. A trace can't work those out again, so this sees that they go into the oil with their dish.
part of menu

// Fresh oil takes out what this meal would have fried, apart from what's in the dishes that are
// still to go through that fryer.
pub fn Menu.note_oil_change(edit self, drained: FryerNumber, book: Cookbook) {
  claim every each in @dishes {
    every number: Int {
      if book.goes_through(each.recipe, drained)
          and each.exposure.ingredients.has(number)
          and fryer.puts_in(old @fried, drained, number) {
        fryer.puts_in(@fried, drained, number)
      }
    }
  }

  claim every other: FryerNumber {
    other == drained or identical(@fried.get(other), (old @fried).get(other))
  }

  var to_come = BitSet.new()
  for at, each in @dishes {
    invariant every done in @dishes[..at] {
      if book.goes_through(done.recipe, drained) { to_come.has_all(done.exposure.ingredients) }
    }

    if book.makeup(each.recipe).fried.has(drained) { to_come.add_all(each.exposure.ingredients) }
  }

  if edit @fried.get(drained) is some(food) { food.retain_all(to_come) }
}

// A new recipe may send part of a dish into a fryer that it didn't go into. Nobody knows which part
// has the ingredients that the dish has kept, so they all count as going in.
pub fn Menu.note_recipe_change(
  edit self,
  was: Cookbook,
  now: Cookbook,
  in_force: Map<Text, Substitution>,
) {
  claim fryer.includes_frying(@fried, old @fried)

  if not @is_released { return }
  for each in @dishes {
    (earlier, later) = (was.makeup(each.recipe), now.makeup(each.recipe))
    var kept = copy each.exposure.ingredients
    kept.remove_all(substitution.as_cooked(later.food.ingredients, in_force))
    for number, load in later.fried {
      if earlier.fried.get(number) is some(same) and same.parts.has_all(load.parts) { continue }
      fryer.put_in(edit @fried, number, kept)
    }
  }
}
