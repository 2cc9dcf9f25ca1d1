// What may be left of a menu's dishes, and what they take in from the leftovers that they name.
part of menu

// All that may be in a dish's leftovers. Nothing says which batch they're from.
pub fn Menu.left_of(self, recipe: Str) -> Exposure? {
  claim if @dish(recipe) is some(each) { result is some(food) and food.includes(each.exposure) }
  claim if @spare_food.get(recipe) is some(removed) {
    result is some(food) and food.includes(removed)
  }

  planned = @dish(recipe) else return copy @spare_food.get(recipe)
  var food = copy planned.exposure
  food.add_all(planned.inherited)  // Some of that may be newer than its last trace.
  if @spare_food.get(recipe) is some(removed) { food.add_all(removed) }
  food
}

// Gives each dish more from its leftovers.
pub fn Menu.inherit(edit self, foods: [Exposure]) {
  require foods.size == @dishes.size

  for at, edit each in @dishes { each.inherit(foods[at]) }
}

// Gives each dish all that has reached its leftovers on the `earlier` open menus, and all that
// their recipes now call for. state/leftovers.stet passes on the rest, which comes through a meal
// that's over or a dish that has left its menu.
pub fn Menu.update_leftovers(
  edit self,
  earlier: [Menu],
  book: Cookbook,
  in_force: Map<Text, Substitution>,
) {
  claim every each in @dishes { has_leftovers(each, earlier) }
  claim every each in @dishes { each.has_corrections(book, in_force) }
  claim @continues(old self) and identical(self, Menu { ..old self, dishes: @dishes })
  claim every at, each in @dishes { identical(each.exposure, (old @dishes)[at].exposure) }
  claim every at, each in @dishes { each.is_prepared_as((old @dishes)[at]) }

  shared = @shared_leftovers(book)
  for edit each in @dishes {
    inherit_from_open_menus(edit each, earlier)
    each.correct_leftovers(book, shared, in_force)
  }
}

// The recipes that are within every dish that has leftovers. Long chains share most of theirs.
fn Menu.shared_leftovers(self, book: Cookbook) -> Selection {
  claim book.has_filled(result)

  first = @dishes.first_where(each => not each.leftovers.is_empty())
  var numbers = copy first?.inherited.leftover_recipes else BitSet.new()
  for each in @dishes {
    if not each.leftovers.is_empty() { numbers.retain_all(each.inherited.leftover_recipes) }
  }

  Selection { ingredients: book.ingredients_of(numbers), numbers }
}

fn inherit_from_open_menus(edit heir: Dish, earlier: [Menu]) {
  claim has_leftovers(heir, earlier) and heir.continues(old heir)
  claim heir.card == old heir.card
    and heir.warnings == old heir.warnings
    and heir.is_prepared_as(old heir)
    and identical(heir.exposure, old heir.exposure)

  leftovers = copy heir.leftovers
  for at, leftover in leftovers {
    invariant every done in leftovers[..at] {
      if source_of(done, earlier) is some(source) { heir.inherited.includes(source.exposure) }
    }

    source = find_source(leftover, earlier) else continue
    heir.inherit(source.exposure)
  }
}

pub spec fn source_of(leftover: Leftover, earlier: [Menu]) -> Dish? {
  at = earlier.find_where(
    other => other.meal.date == leftover.date and other.meal.sitting == leftover.sitting
  ) else return none
  dishes = earlier[at].dishes
  place = dishes.find_where(each => each.recipe == leftover.recipe) else return none
  dishes[place]
}

fn find_source(leftover: Leftover, earlier: [Menu]) -> read Dish? {
  claim identical(result, source_of(leftover, earlier))

  source_menu = try earlier.first_where(other => other.meal == leftover.meal())
  source_menu.dish(leftover.recipe)
}

// Whether a dish has inherited all that has reached each dish that it uses leftovers of.
pub spec fn has_leftovers(heir: Dish, earlier: [Menu]) -> Bool {
  every leftover in heir.leftovers {
    if source_of(leftover, earlier) is some(source) { heir.inherited.includes(source.exposure) }
  }
}
