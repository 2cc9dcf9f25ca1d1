// Fills in what earlier builds didn't record of a menu.
part of menu

// Whether a released menu was last traced by an earlier build.
pub fn Menu.is_from_earlier_build(self) -> Bool {
  @dishes.any(each => each.cutoff is none) or @spare_food.any((_, food) => food.cutoff is none)
}

pub fn Menu.fill_in(edit self, cutoff: Cutoff, book: Cookbook) {
  for edit each in @dishes { each.fill_in(@meal, cutoff, book) }
  for recipe in @spare_food.keys() {
    var food = @removed_batch(recipe) else panic("that batch was taken off")
    dish.assume_origins(edit food, recipe, @meal, cutoff, book)
    @spare_food[recipe] = food
  }

  for _, food in @fried {
    @fried_from.add_all(Lot { ingredients: food, meals: Span { until: @meal } })
  }
}

// The batches that have been taken off. `earlier` has the dishes that they may have used.
pub fn Menu.old_batches(self, earlier: [Leftover], book: Cookbook) -> List<Dish> {
  @spare_food.map((recipe, food) => {
    var batch = Dish.of_old_batch(recipe, food, earlier, book)
    batch.fill_in(@meal, food.cutoff, book)
    batch
  })
}

// Nothing says whether a fryer was filled after they were taken off, unless it has none of them.
pub fn Menu.assume_in_oil(edit self, batches: [Dish], book: Cookbook) {
  for batch in batches {
    var fryers = copy book.makeup(batch.recipe).food.fryers
    fryers.retain_all(BitSet.of(@fried.filter_map((number, food) => {
      if food.has_any(batch.prepared) { some(Size(number)) } else { none }
    })))

    if not fryers.is_empty() { @batches_in_oil.push(BatchInOil { batch, fryers }) }
  }
}
