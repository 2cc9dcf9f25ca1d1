// Keeps `Menu.fried` and `Menu.fried_from` right between traces. A released dish may have
// ingredients that its recipe no longer calls for, and a trace can't work those out again.
part of menu

// Fresh oil takes out what this meal would have fried, apart from what's in the dishes that are
// still to go through that fryer.
pub fn Menu.note_oil_change(edit self, drained: FryerNumber, book: Cookbook) {
  claim every each in @dishes {
    every number: Int {
      if book.goes_through(each.recipe, drained)
          and each.exposure.ingredients.has(number)
          and fryer.puts_in(old @fried, drained, number) {
        fryer.puts_in(@fried, drained, number)
      }
    }
  }

  claim every other: FryerNumber {
    other == drained or identical(@fried.get(other), (old @fried).get(other))
  }

  var to_come = BitSet.new()
  for at, each in @dishes {
    invariant every done in @dishes[..at] {
      if book.goes_through(done.recipe, drained) { to_come.has_all(done.exposure.ingredients) }
    }

    if book.makeup(each.recipe).fried.has(drained) { to_come.add_all(each.exposure.ingredients) }
  }

  if edit @fried.get(drained) is some(food) { food.retain_all(to_come) }
}

// A new recipe may send part of a dish into a fryer that it didn't go into. Nobody knows what that
// part was prepared with, so all of the dish's ingredients count as going in.
pub fn Menu.note_recipe_change(edit self, was: Cookbook, now: Cookbook) {
  claim fryer.includes_frying(@fried, old @fried)

  if not @is_released { return }
  for each in @dishes {
    earlier = was.makeup(each.recipe).fried
    var moved = Loads()
    for number, load in now.makeup(each.recipe).fried {
      if earlier.get(number)?.parts.has_all(load.parts) != true { moved[number] = load }
    }

    fry_whole(each, @meal, moved, edit @fried, edit @fried_from)
  }
}

// Nobody knows what was prepared while a meal was thought to be over, so all of a dish's
// ingredients count as going into each of its fryers.
pub fn Menu.fry_whole_dishes(edit self, book: Cookbook) {
  claim fryer.includes_frying(@fried, old @fried)
  claim identical(self, Menu { ..old self, fried: @fried, fried_from: @fried_from })
  claim every each in @dishes {
    every used: FryerNumber {
      every number: Int {
        if book.goes_through(each.recipe, used) and each.exposure.ingredients.has(number) {
          fryer.puts_in(@fried, used, number)
        }
      }
    }
  }

  for each in @dishes {
    fry_whole(each, @meal, book.makeup(each.recipe).fried, edit @fried, edit @fried_from)
  }
}

// Puts all that a dish is made of into each fryer that has a load.
fn fry_whole(whole: Dish, served_at: Meal, loads: Loads, edit fried: Frying, edit fried_from: Lot) {
  if loads.is_empty() { return }
  cookbook.put_in_each(edit fried, loads, whole.exposure.ingredients)
  for food in whole.lots_made_of(served_at) { fried_from.add_all(food) }
}

// Visits each batch that goes into a fryer, whether it's still on the menu or not.
pub fn Menu.for_each_fried(self, book: Cookbook, visit: fn(Dish, Loads)) {
  for each in @dishes {
    loads = book.makeup(each.recipe).fried
    if not loads.is_empty() { visit(each, loads) }
  }

  for each in @batches_in_oil {
    loads = each.loads(book)
    if not loads.is_empty() { visit(each.batch, loads) }
  }
}

// What `past_frying` keeps of this meal. A batch that was taken off counts even if its recipe has
// since left its fryers, because it may already have been in them.
pub fn Menu.fried_lots(self) -> List<Lot> {
  @dishes.flat_map(each => if each.is_fried { each.lots_made_of(@meal) } else { [] })
    + @batches_in_oil.flat_map(each => each.batch.lots_made_of(@meal))
}

// A new substitute goes into each fryer that this meal has put its original in.
pub fn Menu.fry_substitute(edit self, filed: Substitution) {
  if not @fried_from.add_substitute(filed) { return }
  for _, edit food in @fried {
    if food.has(filed.original) { food.add(filed.substitute) }
  }
}
