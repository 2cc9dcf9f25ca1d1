// A dish on a released menu may have been prepared with ingredients that its recipe no longer calls
// for. A trace can't work those out again, so this sees that they go into the oil with their dish.
part of menu

// Fresh oil takes out what this meal would have fried, apart from what's in the dishes that are
// still to go through that fryer.
pub fn Menu.note_oil_change(edit self, drained: FryerNumber, book: Cookbook) {
  claim every each in @dishes {
    every number: Int {
      if book.goes_through(each.recipe, drained)
          and each.exposure.ingredients.has(number)
          and fryer.puts_in(old @fried, drained, number) {
        fryer.puts_in(@fried, drained, number)
      }
    }
  }

  claim every other: FryerNumber {
    other == drained or identical(@fried.get(other), (old @fried).get(other))
  }

  var to_come = BitSet.new()
  for at, each in @dishes {
    invariant every done in @dishes[..at] {
      if book.goes_through(done.recipe, drained) { to_come.has_all(done.exposure.ingredients) }
    }

    if book.makeup(each.recipe).fried.has(drained) { to_come.add_all(each.exposure.ingredients) }
  }

  if edit @fried.get(drained) is some(food) { food.retain_all(to_come) }
}

// A new recipe may send part of a dish into a fryer that it didn't go into. Nobody knows what that
// part was prepared with, so all of the dish's ingredients count as going in.
pub fn Menu.note_recipe_change(edit self, was: Cookbook, now: Cookbook) {
  claim fryer.includes_frying(@fried, old @fried)

  if not @is_released { return }
  for each in @dishes {
    earlier = was.makeup(each.recipe).fried
    for number, load in now.makeup(each.recipe).fried {
      if earlier.get(number) is some(same) and same.parts.has_all(load.parts) { continue }
      fryer.put_in(edit @fried, number, each.exposure.ingredients)
      for food in each.lots(@meal) { @fried_from.add_all(food) }
    }
  }
}

// Nobody knows what was prepared while a meal was thought to be over, so all of a dish's
// ingredients count as going into each of its fryers.
pub fn Menu.fry_whole_dishes(edit self, book: Cookbook) {
  claim fryer.includes_frying(@fried, old @fried)
  claim identical(self, Menu { ..old self, fried: @fried, fried_from: @fried_from })
  claim every each in @dishes {
    every used: FryerNumber {
      every number: Int {
        if book.goes_through(each.recipe, used) and each.exposure.ingredients.has(number) {
          fryer.puts_in(@fried, used, number)
        }
      }
    }
  }

  for each in @dishes {
    cookbook.put_in_each(edit @fried, book.makeup(each.recipe).fried, each.exposure.ingredients)
    if not each.is_fried { continue }
    for food in each.lots(@meal) { @fried_from.add_all(food) }
  }
}

// All that its fried dishes are made of, by the meals that it came from.
pub fn Menu.fried_lots(self) -> List<Lot> {
  @dishes.flat_map(each => if each.is_fried { each.lots(@meal) } else { [] })
    + @batches_in_oil.flat_map(each => each.batch.lots(@meal))
}

// A new substitute goes into each fryer that this meal has put its original in.
pub fn Menu.fry_substitute(edit self, filed: Substitution) {
  if not @fried_from.follow(filed) { return }
  for _, edit food in @fried {
    if food.has(filed.original) { food.add(filed.substitute) }
  }
}
