// The rules from the side of someone who eats. An ingredient may take any path to their plate,
// through any number of sauces, leftovers and fryers. Nothing calls this.
part of trace

// An ingredient that a recipe or a fryer's filling calls for may be substituted, at the meals that
// it's cooked for. For the substitutes of one that's already in old oil or a leftover, see
// `substitute_joins_original`.
pub type Origin = called_for(Int, Cooking) | already_in(Int)

spec fn Schedule.has_dish(self, at: Int, dish: Dish) -> Bool {
  0 <= at < @menus.size and any each in @menus[at].dishes { identical(each, dish) }
}

spec fn Schedule.turns_out_as(self, origin: Origin, number: Int) -> Bool {
  match origin {
    :called_for(written, cooking) => is_cooked_for(written, number, @kitchen.substitutions, cooking)
    :already_in(present) => number == present
  }
}

// Whether there's a path of at most `steps` to a dish of the meal at position `at`.
spec fn Schedule.gets_to_dish(self, origin: Origin, at: Int, dish: Dish, steps: Int) -> Bool {
  decreases max(steps, 0)

  if steps <= 0 or not @has_dish(at, dish) { return false }

  book = @kitchen.cookbook
  (origin is :called_for(written, cooking)
      and cooking == dish.cooking(@menus[at].meal)
      and book.calls_for(dish.recipe, written))
    or @gets_to_leftovers(origin, at, dish, steps - 1)
    or any fryer: FryerNumber {
      book.goes_through(dish.recipe, fryer) and @gets_to_oil(origin, at, fryer, steps - 1)
    }
}

spec fn Schedule.gets_to_leftovers(self, origin: Origin, at: Int, dish: Dish, steps: Int) -> Bool {
  decreases max(steps, 0)

  if steps <= 0 or not @has_dish(at, dish) { return false }

  book = @kitchen.cookbook
  (origin is :already_in(present) and dish.inherited.has(present))
    or (origin is :called_for(written, cooking)
      and cooking == dish.leftover_cooking()
      and any id: Text {
        book.is_among(id, dish.inherited.leftover_recipes) and book.calls_for(id, written)
      })
    or any leftover in dish.leftovers {
      menu.source_of(leftover, @menus[..at]) is some(source)
        and any earlier in 0..at { @gets_to_dish(origin, earlier, source, steps - 1) }
    }
}

spec fn Schedule.gets_to_oil(
  self,
  origin: Origin,
  at: Int,
  fryer: FryerNumber,
  steps: Int,
) -> Bool {
  decreases max(steps, 0)

  if steps <= 0 or not (0 <= at < @menus.size) { return false }

  (@starts_in_oil(origin, fryer) and @keeps_oil(fryer, 0, at)) or any meal in 0..=at {
    @keeps_oil(fryer, meal + 1, at)
      and (@is_planned_oil(origin, meal, fryer)
        or (origin is :already_in(present) and puts_in(@menus[meal].frying(), fryer, present))
        or any dish in @menus[meal].dishes { @is_fried_with(origin, meal, dish, fryer, steps - 1) })
  }
}

// Whether a fryer isn't drained for any of the meals at these positions.
spec fn Schedule.keeps_oil(self, fryer: FryerNumber, first: Int, last: Int) -> Bool {
  every at, each in @menus {
    if first <= at <= last and each.oil_changes.has(fryer) {
      @missed_changes.has((each.meal, fryer))
    }
  }
}

// Whether the oil is sure to be as the trace has it, up to the meal at position `last`.
spec fn Schedule.goes_as_traced(self, last: Int) -> Bool {
  @missed_changes.size == 0 or every at, each in @menus { at > last or each.oil_changes.size == 0 }
}

spec fn Schedule.is_planned_oil(self, origin: Origin, at: Int, fryer: FryerNumber) -> Bool {
  0 <= at < @menus.size and @menus[at].oil_changes.get(fryer) is some(fresh) and match origin {
    :called_for(written, cooking) => cooking == topping_up and written == fresh
    :already_in(present) => present == fresh
  }
}

spec fn Schedule.starts_in_oil(self, origin: Origin, fryer: FryerNumber) -> Bool {
  @oils.get(fryer) is some(oil) and match origin {
    :called_for(written, cooking) => cooking == topping_up and oil.ingredients.has(written)
    :already_in(present) => oil.has(present)
  }
}

spec fn Schedule.is_fried_with(
  self,
  origin: Origin,
  at: Int,
  dish: Dish,
  fryer: FryerNumber,
  steps: Int,
) -> Bool {
  decreases max(steps, 0)

  if steps <= 0 or not @has_dish(at, dish) { return false }

  book = @kitchen.cookbook
  (origin is :called_for(written, cooking)
      and cooking == dish.cooking(@menus[at].meal)
      and book.fries(dish.recipe, fryer, written))
    or (book.goes_through(dish.recipe, fryer) and @gets_to_leftovers(origin, at, dish, steps - 1))
    or any from: FryerNumber {
      book.carries(dish.recipe, from, fryer) and @gets_to_oil(origin, at, from, steps - 1)
    }
}

// A card that's up names each allergen on the label of anything that gets to its dish. It only
// calls the dish free of one if that label has been checked.
pub proof fn cards_warn_of_every_path(
  schedule: Schedule,
  origin: Origin,
  at: Int,
  dish: Dish,
  steps: Int,
) {
  require schedule.is_traced() and schedule.gets_to_dish(origin, at, dish, steps)
  require schedule.missed_changes.size == 0

  claim every _, each in schedule.kitchen.pantry.ingredients {
    if schedule.turns_out_as(origin, each.number) and dish.card is :standing(printed) {
      each.is_warned_of(printed, false)
    }
  } by {
    dish_has(schedule, origin, each.number, at, dish, steps)
    meal_is_traced(schedule, at, dish)
  }
}

// Rule 10. That's so for a card on the serving line whichever planned oil changes are missed.
pub proof fn line_counts_on_no_plan(
  schedule: Schedule,
  origin: Origin,
  at: Int,
  dish: Dish,
  steps: Int,
) {
  require schedule.is_traced() and schedule.gets_to_dish(origin, at, dish, steps)
  require 0 <= at < schedule.menus.size and schedule.menus[at].shows_card(dish)

  claim every _, each in schedule.kitchen.pantry.ingredients {
    if schedule.turns_out_as(origin, each.number) {
      dish.card is :standing(printed) and each.is_warned_of(printed, false)
    }
  } by {
    unheld_dish_has(schedule, origin, each.number, at, dish, steps)
    meal_is_traced(schedule, at, dish)
  }
}

// Rule 11, for a dish's own recipe and for each leftover that it names.
pub proof fn uncovered_food_keeps_original(
  schedule: Schedule,
  at: Int,
  dish: Dish,
  cooked: Leftover,
  original: Int,
) {
  require schedule.is_traced() and schedule.has_dish(at, dish)
  require dish.leftovers.has(cooked)
    or (cooked.recipe == dish.recipe and cooked.meal() == schedule.menus[at].meal)
  require schedule.kitchen.cookbook.calls_for(cooked.recipe, original)
  require every _, each in schedule.kitchen.substitutions {
    each.original != original
      or (each.meals.from is some(first) and cooked.meal().key() < first.key())
      or (each.meals.until is some(last) and cooked.meal().key() > last.key())
  }

  claim dish.exposure.ingredients.has(original)

  meal_is_traced(schedule, at, dish)
  substitution.keeps_original(
    original,
    schedule.kitchen.substitutions,
    dish.cooking(cooked.meal()),
    cooked.meal(),
  )
  substitution.keeps_original(
    original,
    schedule.kitchen.substitutions,
    dish.leftover_cooking(),
    cooked.meal(),
  )
}

// Rule 8. It holds for each leftover that the dish names, wherever that dish is now, and for each
// that's on record as being within one.
pub proof fn cards_warn_of_corrections(
  schedule: Schedule,
  at: Int,
  dish: Dish,
  id: Text,
  written: Int,
) {
  require schedule.is_traced() and schedule.has_dish(at, dish)
  require schedule.kitchen.cookbook.calls_for(id, written)
  require (any leftover in dish.leftovers { leftover.recipe == id })
    or schedule.kitchen.cookbook.is_among(id, dish.inherited.leftover_recipes)

  claim every _, each in schedule.kitchen.pantry.ingredients {
    if schedule.turns_out_as(:called_for(written, dish.leftover_cooking()), each.number)
        and dish.card is :standing(printed) {
      each.is_warned_of(printed, true)
    }
  } by {
    meal_is_traced(schedule, at, dish)
  }
}

// A substitution that has just been filed reaches every dish that its original gets to from food
// that's cooked for a meal that it covers.
pub proof fn substitution_reaches_every_path(
  schedule: Schedule,
  filed: Substitution,
  cooking: Cooking,
  at: Int,
  dish: Dish,
  steps: Int,
) {
  require schedule.is_traced()
    and schedule.gets_to_dish(:called_for(filed.original, cooking), at, dish, steps)
  require any _, each in schedule.kitchen.substitutions { each == filed }
  require filed.covers(cooking) and schedule.missed_changes.size == 0
  require not substitution.is_replaced(filed.original, schedule.kitchen.substitutions, cooking)
  require not substitution.is_replaced(filed.substitute, schedule.kitchen.substitutions, cooking)

  claim filed.reaches(dish.exposure)

  substitution.cooks_both(filed, schedule.kitchen.substitutions, cooking)
  dish_has(schedule, :called_for(filed.original, cooking), filed.original, at, dish, steps)
  dish_has(schedule, :called_for(filed.original, cooking), filed.substitute, at, dish, steps)
}

// Rule 14. It doesn't matter how the original got into the dish, or what its recipe now says.
pub proof fn substitute_joins_original(
  schedule: Schedule,
  filed: Substitution,
  covered: Meal,
  at: Int,
  dish: Dish,
) {
  require schedule.is_traced() and schedule.has_dish(at, dish)
  require any _, each in schedule.kitchen.substitutions { each == filed }
  require filed.is_last_link(covered, schedule.kitchen.substitutions)

  claim if (covered == schedule.menus[at].meal and dish.prepared.has(filed.original))
      or dish.exposure.oil.has_at(filed.original, covered)
      or (dish.leftovers.size > 0
        and dish.leftover_meals().has(covered)
        and dish.inherited.ingredients.has(filed.original)) {
    dish.exposure.ingredients.has(filed.substitute)
  }

  claim if dish.exposure.shared.has_at(filed.original, covered)
      and filed.already_fried is some(meals)
      and meals.has(covered) {
    dish.exposure.traces.has(filed.substitute)
  }

  meal_is_traced(schedule, at, dish)
  substitution.cooks_substitute(
    filed,
    schedule.kitchen.substitutions,
    dish.cooking(schedule.menus[at].meal),
    covered,
  )
  substitution.cooks_substitute(
    filed,
    schedule.kitchen.substitutions,
    dish.leftover_cooking(),
    covered,
  )
}

// Rule 15, for a dish's own recipe and for each that's within its leftovers.
pub proof fn released_food_keeps_original(
  schedule: Schedule,
  at: Int,
  dish: Dish,
  id: Text,
  original: Int,
) {
  require schedule.is_traced() and schedule.has_dish(at, dish)
  require schedule.kitchen.cookbook.calls_for(id, original)

  spec in_force = schedule.kitchen.substitutions
  spec is_leftover = schedule.kitchen.cookbook.is_among(id, dish.inherited.leftover_recipes)
  claim if (id == dish.recipe or is_leftover)
      and substitution.is_approved_after(original, dish.cutoff, in_force) {
    dish.exposure.ingredients.has(original)
  }

  claim if is_leftover
      and substitution.is_approved_after(original, dish.inherited.cutoff, in_force) {
    dish.exposure.ingredients.has(original)
  }

  meal_is_traced(schedule, at, dish)
  substitution.keeps_released_original(original, in_force, dish.cooking(schedule.menus[at].meal))
  substitution.keeps_released_original(original, in_force, dish.leftover_cooking())
}
