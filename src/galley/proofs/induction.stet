// Why whatever has a path to a dish is in its trace. It goes by the length of the path.
part of trace

// Whether an ingredient is in a fryer by the end of the meal at position `at`.
spec fn Plan.has_in_oil(self, at: Int, fryer: FryerNumber, number: Int) -> Bool {
  (@oils.get(fryer) is some(oil) and oil.has(number) and @keeps_oil(fryer, 0, at))
    or any meal in 0..min(at + 1, @menus.size) {
      @keeps_oil(fryer, meal + 1, at) and @kitchen.adds_to_oil(@menus[meal], fryer, number)
    }
}

spec fn Kitchen.adds_to_oil(self, meal: Menu, fryer: FryerNumber, number: Int) -> Bool {
  puts_in(meal.frying(), fryer, number)
    or (meal.oil_changes.get(fryer) is some(fresh)
      and (number == fresh or is_cooked_for(fresh, number, @substitutions, topping_up)))
}

spec fn Plan.is_served_by(self, at: Int, dish: Dish) -> Bool {
  0 <= at < @menus.size
    and @kitchen.has_recipe(dish, @menus[at].meal, dish.exposure)
    and @menus[at].knows_of_plans(@menus[..at])
    and dish.knows_if_fried(@kitchen.cookbook)
    and menu.has_leftovers(dish, @menus[..at])
    and dish.has_corrections(@kitchen.cookbook, @kitchen.substitutions)
    and dish.exposure.includes(dish.inherited)
    and dish.exposure.has_followed_oil(@kitchen.substitutions)
    and @kitchen.is_put_in_fryers(dish, @menus[at].meal, @menus[at].frying())
    and @kitchen.pantry.warns_of(dish.exposure, dish.warnings)
}

proof fn meal_is_traced(plan: Plan, at: Int, dish: Dish) {
  require plan.is_traced()
  claim if plan.has_dish(at, dish) { plan.is_served_by(at, dish) }
}

proof fn oil_is_traced(plan: Plan, at: Int, dish: Dish, fryer: FryerNumber, number: Int) {
  require plan.is_traced() and plan.has_dish(at, dish) and plan.has_in_oil(at, fryer, number)
  require plan.goes_as_traced(at)

  claim if plan.kitchen.cookbook.goes_through(dish.recipe, fryer) { dish.exposure.has(number) }
  claim every to: FryerNumber {
    if plan.kitchen.cookbook.carries(dish.recipe, fryer, to) {
      puts_in(plan.menus[at].frying(), to, number)
    }
  }

  prove plan.kitchen.has_traced_at(plan.menus[at], plan.menus[..at], plan.oils)
  prove every left: Oils {
    every oils: Oils {
      if plan.kitchen.is_left_by(left, plan.oils, plan.menus[..at])
          and plan.kitchen.is_refilled(oils, left, plan.menus[at]) {
        is_in_oil(oils, plan.menus[at].frying(), fryer, number)
      }
    }
  } by {
    stays_in_oil(plan, at, left, oils, fryer, number)
  }
}

proof fn stays_in_oil(
  plan: Plan,
  at: Int,
  left: Oils,
  oils: Oils,
  fryer: FryerNumber,
  number: Int,
) {
  require 0 <= at < plan.menus.size and plan.has_in_oil(at, fryer, number)
  require plan.goes_as_traced(at)
  require plan.kitchen.is_left_by(left, plan.oils, plan.menus[..at])
  require plan.kitchen.is_refilled(oils, left, plan.menus[at])

  claim is_in_oil(oils, plan.menus[at].frying(), fryer, number)
}

proof fn dish_has(plan: Plan, origin: Origin, number: Int, at: Int, dish: Dish, steps: Int) {
  require plan.is_traced() and plan.goes_as_traced(at)
  decreases max(steps, 0)
  claim if plan.turns_out_as(origin, number) and plan.gets_to_dish(origin, at, dish, steps) {
    dish.exposure.has(number)
  }

  if steps > 0 and plan.turns_out_as(origin, number) and plan.has_dish(at, dish) {
    leftovers_have(plan, origin, number, at, dish, steps - 1)
    prove every fryer: FryerNumber {
      if plan.kitchen.cookbook.goes_through(dish.recipe, fryer)
          and plan.gets_to_oil(origin, at, fryer, steps - 1) {
        dish.exposure.has(number)
      }
    } by {
      oil_has(plan, origin, number, at, fryer, steps - 1)
      oil_is_traced(plan, at, dish, fryer, number)
    }
  }
}

// Either no change is planned by then, or no oil gets to the dish at all.
proof fn unheld_dish_has(plan: Plan, origin: Origin, number: Int, at: Int, dish: Dish, steps: Int) {
  require plan.is_traced() and 0 <= at < plan.menus.size and not plan.menus[at].holds(dish)
  claim if plan.turns_out_as(origin, number) and plan.gets_to_dish(origin, at, dish, steps) {
    dish.exposure.has(number)
  }

  meal_is_traced(plan, at, dish)
  if plan.has_dish(at, dish) and not plan.menus[at].awaits_oil {
    dish_has(plan, origin, number, at, dish, steps)
  }
}

proof fn leftovers_have(plan: Plan, origin: Origin, number: Int, at: Int, dish: Dish, steps: Int) {
  require plan.is_traced() and plan.goes_as_traced(at) and plan.turns_out_as(origin, number)
  decreases max(steps, 0)
  claim if plan.gets_to_leftovers(origin, at, dish, steps) { dish.inherited.has(number) }

  if steps > 0 {
    meal_is_traced(plan, at, dish)
    prove every source: Dish {
      every earlier in 0..at {
        if plan.gets_to_dish(origin, earlier, source, steps - 1) { source.exposure.has(number) }
      }
    } by {
      dish_has(plan, origin, number, earlier, source, steps - 1)
    }
  }
}

proof fn oil_has(plan: Plan, origin: Origin, number: Int, at: Int, fryer: FryerNumber, steps: Int) {
  require plan.is_traced() and plan.goes_as_traced(at) and plan.turns_out_as(origin, number)
  decreases max(steps, 0)
  claim if plan.gets_to_oil(origin, at, fryer, steps) { plan.has_in_oil(at, fryer, number) }

  if steps > 0 {
    prove every meal in 0..min(at + 1, plan.menus.size) {
      every dish in plan.menus[meal].dishes {
        if plan.is_fried_with(origin, meal, dish, fryer, steps - 1) {
          puts_in(plan.menus[meal].frying(), fryer, number)
        }
      }
    } by {
      frying_has(plan, origin, number, meal, dish, fryer, steps - 1)
    }
  }
}

proof fn frying_has(
  plan: Plan,
  origin: Origin,
  number: Int,
  at: Int,
  dish: Dish,
  fryer: FryerNumber,
  steps: Int,
) {
  require plan.is_traced() and plan.goes_as_traced(at) and plan.turns_out_as(origin, number)
  decreases max(steps, 0)
  claim if plan.is_fried_with(origin, at, dish, fryer, steps) {
    puts_in(plan.menus[at].frying(), fryer, number)
  }

  if steps > 0 and plan.has_dish(at, dish) {
    meal_is_traced(plan, at, dish)
    leftovers_have(plan, origin, number, at, dish, steps - 1)
    prove every from: FryerNumber {
      if plan.kitchen.cookbook.carries(dish.recipe, from, fryer)
          and plan.gets_to_oil(origin, at, from, steps - 1) {
        puts_in(plan.menus[at].frying(), fryer, number)
      }
    } by {
      oil_has(plan, origin, number, at, from, steps - 1)
      oil_is_traced(plan, at, dish, from, number)
    }
  }
}
