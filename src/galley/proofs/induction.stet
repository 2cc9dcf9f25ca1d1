// Why whatever has a path to a dish is in its trace. It goes by the length of the path.
part of trace

// Whether an ingredient is in a fryer by the end of the meal at position `at`.
spec fn Schedule.has_in_oil(self, at: Int, fryer: FryerNumber, number: Int) -> Bool {
  (@oils.get(fryer) is some(oil) and oil.has(number) and @keeps_oil(fryer, 0, at))
    or any meal in 0..min(at + 1, @menus.size) {
      @keeps_oil(fryer, meal + 1, at) and @kitchen.adds_to_oil(@menus[meal], fryer, number)
    }
}

spec fn Kitchen.adds_to_oil(self, meal: Menu, fryer: FryerNumber, number: Int) -> Bool {
  puts_in(meal.frying(), fryer, number)
    or (meal.oil_changes.get(fryer) is some(fresh)
      and (number == fresh or is_cooked_for(fresh, number, @substitutions, topping_up)))
}

spec fn Schedule.is_served_by(self, at: Int, dish: Dish) -> Bool {
  0 <= at < @menus.size
    and @kitchen.has_recipe(dish, @menus[at].meal, dish.exposure)
    and @menus[at].knows_of_plans(@menus[..at])
    and dish.knows_if_fried(@kitchen.cookbook)
    and menu.has_leftovers(dish, @menus[..at])
    and dish.has_corrections(@kitchen.cookbook, @kitchen.substitutions)
    and dish.exposure.includes(dish.inherited)
    and dish.exposure.has_oil_substitutes(@kitchen.substitutions)
    and @kitchen.is_put_in_fryers(dish, @menus[at].meal, @menus[at].frying())
    and @kitchen.pantry.warns_of(dish.exposure, dish.warnings)
}

proof fn meal_is_traced(schedule: Schedule, at: Int, dish: Dish) {
  require schedule.is_traced()
  claim if schedule.has_dish(at, dish) { schedule.is_served_by(at, dish) }
}

proof fn oil_is_traced(schedule: Schedule, at: Int, dish: Dish, fryer: FryerNumber, number: Int) {
  require schedule.is_traced()
    and schedule.has_dish(at, dish)
    and schedule.has_in_oil(at, fryer, number)
  require schedule.goes_as_traced(at)

  claim if schedule.kitchen.cookbook.goes_through(dish.recipe, fryer) { dish.exposure.has(number) }
  claim every to: FryerNumber {
    if schedule.kitchen.cookbook.carries(dish.recipe, fryer, to) {
      puts_in(schedule.menus[at].frying(), to, number)
    }
  }

  prove schedule.kitchen.has_traced_at(schedule.menus[at], schedule.menus[..at], schedule.oils)
  prove every left: Oils {
    every oils: Oils {
      if schedule.kitchen.is_left_by(left, schedule.oils, schedule.menus[..at])
          and schedule.kitchen.is_refilled(oils, left, schedule.menus[at]) {
        is_in_oil(oils, schedule.menus[at].frying(), fryer, number)
      }
    }
  } by {
    stays_in_oil(schedule, at, left, oils, fryer, number)
  }
}

proof fn stays_in_oil(
  schedule: Schedule,
  at: Int,
  left: Oils,
  oils: Oils,
  fryer: FryerNumber,
  number: Int,
) {
  require 0 <= at < schedule.menus.size and schedule.has_in_oil(at, fryer, number)
  require schedule.goes_as_traced(at)
  require schedule.kitchen.is_left_by(left, schedule.oils, schedule.menus[..at])
  require schedule.kitchen.is_refilled(oils, left, schedule.menus[at])

  claim is_in_oil(oils, schedule.menus[at].frying(), fryer, number)
}

proof fn dish_has(
  schedule: Schedule,
  origin: Origin,
  number: Int,
  at: Int,
  dish: Dish,
  steps: Int,
) {
  require schedule.is_traced() and schedule.goes_as_traced(at)
  decreases max(steps, 0)
  claim if schedule.turns_out_as(origin, number)
      and schedule.gets_to_dish(origin, at, dish, steps) {
    dish.exposure.has(number)
  }

  if steps > 0 and schedule.turns_out_as(origin, number) and schedule.has_dish(at, dish) {
    leftovers_have(schedule, origin, number, at, dish, steps - 1)
    prove every fryer: FryerNumber {
      if schedule.kitchen.cookbook.goes_through(dish.recipe, fryer)
          and schedule.gets_to_oil(origin, at, fryer, steps - 1) {
        dish.exposure.has(number)
      }
    } by {
      oil_has(schedule, origin, number, at, fryer, steps - 1)
      oil_is_traced(schedule, at, dish, fryer, number)
    }
  }
}

// Either no change is planned by then, or no oil gets to the dish at all.
proof fn unheld_dish_has(
  schedule: Schedule,
  origin: Origin,
  number: Int,
  at: Int,
  dish: Dish,
  steps: Int,
) {
  require schedule.is_traced()
    and 0 <= at < schedule.menus.size
    and not schedule.menus[at].holds(dish)
  claim if schedule.turns_out_as(origin, number)
      and schedule.gets_to_dish(origin, at, dish, steps) {
    dish.exposure.has(number)
  }

  meal_is_traced(schedule, at, dish)
  if schedule.has_dish(at, dish) and not schedule.menus[at].awaits_oil {
    dish_has(schedule, origin, number, at, dish, steps)
  }
}

proof fn leftovers_have(
  schedule: Schedule,
  origin: Origin,
  number: Int,
  at: Int,
  dish: Dish,
  steps: Int,
) {
  require schedule.is_traced()
    and schedule.goes_as_traced(at)
    and schedule.turns_out_as(origin, number)
  decreases max(steps, 0)
  claim if schedule.gets_to_leftovers(origin, at, dish, steps) { dish.inherited.has(number) }

  if steps > 0 {
    meal_is_traced(schedule, at, dish)
    prove every source: Dish {
      every earlier in 0..at {
        if schedule.gets_to_dish(origin, earlier, source, steps - 1) { source.exposure.has(number) }
      }
    } by {
      dish_has(schedule, origin, number, earlier, source, steps - 1)
    }
  }
}

proof fn oil_has(
  schedule: Schedule,
  origin: Origin,
  number: Int,
  at: Int,
  fryer: FryerNumber,
  steps: Int,
) {
  require schedule.is_traced()
    and schedule.goes_as_traced(at)
    and schedule.turns_out_as(origin, number)
  decreases max(steps, 0)
  claim if schedule.gets_to_oil(origin, at, fryer, steps) { schedule.has_in_oil(at, fryer, number) }

  if steps > 0 {
    prove every meal in 0..min(at + 1, schedule.menus.size) {
      every dish in schedule.menus[meal].dishes {
        if schedule.is_fried_with(origin, meal, dish, fryer, steps - 1) {
          puts_in(schedule.menus[meal].frying(), fryer, number)
        }
      }
    } by {
      frying_has(schedule, origin, number, meal, dish, fryer, steps - 1)
    }
  }
}

proof fn frying_has(
  schedule: Schedule,
  origin: Origin,
  number: Int,
  at: Int,
  dish: Dish,
  fryer: FryerNumber,
  steps: Int,
) {
  require schedule.is_traced()
    and schedule.goes_as_traced(at)
    and schedule.turns_out_as(origin, number)
  decreases max(steps, 0)
  claim if schedule.is_fried_with(origin, at, dish, fryer, steps) {
    puts_in(schedule.menus[at].frying(), fryer, number)
  }

  if steps > 0 and schedule.has_dish(at, dish) {
    meal_is_traced(schedule, at, dish)
    leftovers_have(schedule, origin, number, at, dish, steps - 1)
    prove every from: FryerNumber {
      if schedule.kitchen.cookbook.carries(dish.recipe, from, fryer)
          and schedule.gets_to_oil(origin, at, from, steps - 1) {
        puts_in(schedule.menus[at].frying(), fryer, number)
      }
    } by {
      oil_has(schedule, origin, number, at, from, steps - 1)
      oil_is_traced(schedule, at, dish, from, number)
    }
  }
}
