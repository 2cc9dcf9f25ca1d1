// Fills in what earlier builds didn't record, at the first start on their data. A served menu can't
// change, so one is filled in as it's read, or when it's reopened.
part of state

pub fn State.upgrade_old_data(edit self) {
  book = @cookbook()
  keys = @served.all().keys() + @menus.all().keys()
  for key in keys {
    var found = @menus.get(key) else @served.get(key) else panic("a menu is open or served")
    batches = @fill_in(edit found, book)
    @keep_as_links(key, batches)
    record_lots(
      edit @past_frying,
      key,
      (found.dishes + batches).map(each => old_lot(each.exposure, found.meal)),
    )
    if found.is_served { @assume_left_in_oil(found) } else { @save_menu(found) }
  }

  for (id, was) in @substitutions.all().to_list() {
    var filed = copy was
    filed.already_fried = @follow_into_fryers(was)
    if filed.approval.is_complete() {
      for each in was.approval.signatures() { filed.approved_at = max(filed.approved_at, each.at) }
      @last_approval = max(@last_approval, filed.approved_at)
    }

    @substitutions.put(id, filed)
  }

  _ = @follow_chains(keys, Set.of(keys))
  @has_origins = true
}

// Returns the batches that had been taken off it.
fn State.fill_in(self, edit found: Menu, book: Cookbook) -> List<Dish> {
  found.fill_in(if found.is_released { @old_cutoff(found.meal) } else { none }, book)
  if found.spare_food.is_empty() { return [] }
  earlier = @menus.all().before(found.meal.key()).values().flat_map(each => {
    each.dishes.map(planned => Leftover {
      date: each.meal.date,
      sitting: each.meal.sitting,
      recipe: planned.recipe,
    })
  })

  batches = found.old_batches(earlier, book)
  found.assume_in_oil(batches, book)
  batches
}

// Every batch counts as having been on its menu since the first cards were issued.
fn State.old_cutoff(self, served_at: Meal) -> Moment {
  for row in @history.all().under(served_at.key()) {
    if row.value().event is :cards_issued(_) { return row.value().at - 1ms }
  }

  Moment.epoch()
}

// All that may be in a served dish's leftovers, as its meal ended.
fn State.left_of_served(self, leftover: Leftover, book: Cookbook) -> Exposure? {
  try @served.read(leftover.meal().key(), ended => {
    var food = try ended.left_of(leftover.recipe)
    if ended.is_from_earlier_build() {
      dish.assume_origins(edit food, leftover.recipe, ended.meal, @old_cutoff(ended.meal), book)
    }

    some(food)
  })
}

// What a batch may have put in a fryer, and from which meals.
fn old_lot(food: Exposure, served_at: Meal) -> Lot {
  if food.traces.is_empty() { return Lot {} }
  from = if food.leftover_recipes.is_empty() { some(served_at) } else { food.leftover_meals?.from }
  Lot { ingredients: food.ingredients, meals: Span { from, until: served_at } }
}

// Nothing says which of a fryer's traces are from a recorded use.
fn State.assume_left_in_oil(edit self, ended: Menu) {
  for number, food in ended.fried {
    _ = @fryers.update(number, each => {
      each.oil.shared.add_all(ended.fried_from.among(food).among(each.oil.traces))
    })
  }
}
