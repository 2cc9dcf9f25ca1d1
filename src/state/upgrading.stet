// Fills in what earlier builds didn't record, with galley/menu/old_menus.stet and
// galley/old_dishes.stet. None of it matters to a galley that began with this build.
//
// Most is done once, at the first start. A served menu can't change, so one is filled in each time
// that it's read, by `served_menu` or `left_of_served`. Those two and the last line of
// `leftovers_of` are all that come here afterward.
part of state

pub fn State.upgrade_old_data(edit self) {
  book = @cookbook()
  keys = @served.all().keys() + @menus.all().keys()
  for key in keys {
    var found = @menus.get(key) else @served.get(key) else panic("a menu is open or served")
    batches = @fill_in(edit found, book)
    @keep_as_links(key, batches)
    record_lots(
      edit @past_frying,
      key,
      (found.dishes + batches).map(each => old_lot(each.exposure, found.meal)),
    )
    if found.is_served { @assume_left_in_oil(found) } else { @save_menu(found) }
  }

  for (id, was) in @substitutions.all().to_list() {
    var filed = copy was
    filed.already_fried = @put_substitute_in_oil(was)
    if filed.approval.is_complete() {
      for each in was.approval.signatures() { filed.approved_at = max(filed.approved_at, each.at) }
      @last_approval = max(@last_approval, filed.approved_at)
    }

    @substitutions.put(id, filed)
  }

  _ = @follow_chains(keys, Set.of(keys))
  @is_upgraded = true
}

// Returns the batches that had been taken off it.
fn State.fill_in(self, edit found: Menu, book: Cookbook) -> ignorable List<Dish> {
  found.fill_in(if found.is_released { @old_cutoff(found.meal) } else { none }, book)
  if found.spare_food.is_empty() { return [] }
  var earlier = List<Leftover>()
  for row in @menus.all().before(found.meal.key()) {
    Meal { date, sitting } = row.value().meal
    for planned in row.value().dishes {
      earlier.push(Leftover { date, sitting, recipe: planned.recipe })
    }
  }

  batches = found.old_batches(earlier, book)
  found.assume_in_oil(batches, book)
  batches
}

// Every batch counts as having been on its menu since the first cards were issued. An approval in
// that same millisecond may have come after them, so the cutoff is the one before.
fn State.old_cutoff(self, served_at: Meal) -> Moment {
  for row in @history.all().under(served_at.key()) {
    if row.value().event is :cards_issued(_) { return row.value().at - 1ms }
  }

  dish.before_any_approval
}

// Earlier builds kept no link for a dish that had left its menu. So if a dish, or what it has
// gained since its meal, has recipes that weren't found in its chains, those may be from any
// earlier time.
fn with_lost_chains(take found: Exposure, inherited: Exposure, gained: Exposure) -> Exposure {
  allow_for_lost_chain(edit found, inherited)
  allow_for_lost_chain(edit found, gained)
  found
}

fn allow_for_lost_chain(edit found: Exposure, saved: Exposure) {
  if found.leftover_recipes.has_all(saved.leftover_recipes) { return }
  if saved.cutoff is none { found.cutoff = dish.before_any_approval }
  if saved.leftover_meals is none {
    found.add_leftover_meals(Span { until: found.leftover_meals?.until })
  }
}

// What a batch may have put in a fryer, and from which meals.
fn old_lot(food: Exposure, served_at: Meal) -> Lot {
  if food.traces.is_empty() { return Lot {} }
  from = if food.leftover_recipes.is_empty() { some(served_at) } else { food.leftover_meals?.from }
  Lot { ingredients: food.ingredients, meals: Span { from, until: served_at } }
}

// Nothing says which of a fryer's traces are from a recorded use.
fn State.assume_left_in_oil(edit self, ended: Menu) {
  for number, food in ended.fried {
    _ = @fryers.update(number, each => {
      each.oil.shared.add_all(ended.fried_from.among(food).among(each.oil.traces))
    })
  }
}
