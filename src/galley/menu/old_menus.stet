// Fills in what earlier builds didn't record of a menu.
part of menu

// Whether a released menu was last traced by an earlier build.
pub fn Menu.is_from_earlier_build(self) -> Bool {
  @dishes.any(each => each.cutoff is none) or @spare_food.any((_, food) => food.cutoff is none)
}

pub fn Menu.fill_in(edit self, cutoff: Cutoff, book: Cookbook) {
  for edit each in @dishes { each.fill_in(@meal, cutoff, book) }
  for recipe, edit food in @spare_food {
    food.add_all(assumed_leftovers(food, @meal))
    dish.assume_origins(edit food, recipe, @meal, cutoff, book)
  }

  for _, food in @fried {
    @fried_from.add_all(Lot { ingredients: food, meals: Span { until: @meal } })
  }
}

// This is `left_of` for a menu that hasn't been filled in. It's much cheaper than filling it in.
pub fn Menu.old_left_of(self, recipe: Str, cutoff: Cutoff, book: Cookbook) -> Exposure? {
  var food = try @left_of(recipe)
  if @spare_food.get(recipe) is some(spare) { food.add_all(assumed_leftovers(spare, @meal)) }
  dish.assume_origins(edit food, recipe, @meal, cutoff, book)
  food
}

// What to add to a batch that was taken off, if nothing says which meals its leftovers were from,
// or when they were released.
fn assumed_leftovers(spare: Exposure, last: Meal) -> Exposure {
  if spare.leftover_recipes.is_empty() { return Exposure {} }
  Exposure {
    leftover_meals: spare.leftover_meals else Span { until: last },
    cutoff: spare.cutoff else dish.before_any_approval,
  }
}

// The batches that have been taken off. `earlier` has the dishes that they may have used.
pub fn Menu.old_batches(self, earlier: [Leftover], book: Cookbook) -> List<Dish> {
  @spare_food.map((recipe, food) => {
    var batch = Dish.of_old_batch(recipe, food, earlier, book)
    batch.fill_in(@meal, food.cutoff, book)
    batch
  })
}

// Nothing says whether a fryer was filled after they were taken off, unless it has none of them.
pub fn Menu.assume_in_oil(edit self, batches: [Dish], book: Cookbook) {
  for batch in batches {
    var fryers = copy book.makeup(batch.recipe).food.fryers
    fryers.retain_all(BitSet.of(@fried.filter_map((number, food) => {
      if food.has_any(batch.prepared) { some(Size(number)) } else { none }
    })))

    if not fryers.is_empty() { @batches_in_oil.push(BatchInOil { batch, fryers }) }
  }
}
