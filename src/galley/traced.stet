// What it means for a dish to be traced. This is rule 2, in terms of the recipes as they were
// written, and trace.stet is proved to meet it.
part of trace

// The open menus in the order that they're served, and what the fryers hold now. A trace counts on
// every planned oil change, and `missed_changes` is for asking what happens if some aren't made.
pub spec data Schedule {
  kitchen: Kitchen,
  menus: List<Menu>,
  oils: Oils,
  missed_changes: List<(Meal, FryerNumber)>,
}

pub spec fn Schedule.is_traced(self) -> Bool {
  @kitchen.has_topped_up(@oils) and @kitchen.has_traced(@menus, @oils)
}

pub spec fn Kitchen.has_traced(self, menus: [Menu], start: Oils) -> Bool {
  every at in 0..menus.size { @has_traced_at(menus[at], menus[..at], start) }
}

pub spec fn Kitchen.has_topped_up(self, oils: Oils) -> Bool {
  every _, oil in oils { is_topped_up(oil, @substitutions) }
}

// A fryer that was filled with an oil has that oil's substitutes too, whatever their bounds.
pub spec fn is_topped_up(oil: Exposure, in_force: Map<Text, Substitution>) -> Bool {
  every written: Int {
    every number: Int {
      if oil.ingredients.has(written) and is_cooked_for(written, number, in_force, topping_up) {
        oil.ingredients.has(number)
      }
    }
  }
}

spec fn is_filled_with(oil: Exposure, fresh: Int, in_force: Map<Text, Substitution>) -> Bool {
  every number: Int {
    if number == fresh or is_cooked_for(fresh, number, in_force, topping_up) {
      oil.ingredients.has(number)
    }
  }
}

spec fn Kitchen.has_traced_at(self, meal: Menu, earlier: [Menu], start: Oils) -> Bool {
  opaque
  any left: Oils {
    @is_left_by(left, start, earlier) and any oils: Oils {
      @is_refilled(oils, left, meal) and @has_traced_meal(meal, earlier, oils)
    }
  }
}

// Whether no change of a fryer's oil is planned for the menus from position `first` on.
spec fn is_kept(fryer: FryerNumber, menus: [Menu], first: Int) -> Bool {
  every at, each in menus { at < first or not each.oil_changes.has(fryer) }
}

// Whether the oils have all that they hold now, and all that the earlier meals put in. Only a
// change that's planned for that fryer, and comes afterward, takes anything out.
spec fn Kitchen.is_left_by(self, oils: Oils, start: Oils, earlier: [Menu]) -> Bool {
  every fryer: FryerNumber {
    (if is_kept(fryer, earlier, 0) { includes_oil(oils, start, fryer) })
      and every at, each in earlier {
        if is_kept(fryer, earlier, at + 1) {
          @has_planned_oil(oils, each, fryer) and every number: Int {
            if puts_in(each.frying(), fryer, number) {
              oils.get(fryer) is some(oil) and oil.has(number)
            }
          }
        }
      }
  }
}

// Whether the oils are those that were `left`, with this meal's planned changes made.
spec fn Kitchen.is_refilled(self, oils: Oils, left: Oils, meal: Menu) -> Bool {
  every fryer: FryerNumber {
    @has_planned_oil(oils, meal, fryer)
      and (meal.oil_changes.has(fryer) or includes_oil(oils, left, fryer))
  }
}

spec fn Kitchen.has_planned_oil(self, oils: Oils, meal: Menu, fryer: FryerNumber) -> Bool {
  fresh = meal.oil_changes.get(fryer) else return true
  oils.get(fryer) is some(oil) and is_filled_with(oil, fresh, @substitutions)
}

spec fn includes_oil(oils: Oils, other: Oils, fryer: FryerNumber) -> Bool {
  was = other.get(fryer) else return true
  oils.get(fryer) is some(oil) and oil.includes(was)
}

// `oils` is what the fryers hold as the meal begins.
spec fn Kitchen.has_traced_meal(self, meal: Menu, earlier: [Menu], oils: Oils) -> Bool {
  opaque
  meal.gaps.is_empty()
      == profile.feeds_everyone(@profiles, meal.meal.date, menu.servings(meal.dishes))
    and meal.knows_of_plans(earlier)
    and every dish in meal.dishes {
      @has_recipe(dish, meal.meal, dish.exposure)
        and dish.knows_if_fried(@cookbook)
        and menu.has_leftovers(dish, earlier)
        and dish.has_corrections(@cookbook, @substitutions)
        and dish.exposure.includes(dish.inherited)
        and dish.exposure.has_oil_substitutes(@substitutions)
        and @is_put_in_fryers(dish, meal.meal, meal.frying())
        and @is_oil_carried(dish, oils, meal.frying())
        and @has_oil(dish, oils, meal.frying())
        and @pantry.warns_of(dish.exposure, dish.warnings)
    }
}

// Food is made of all that its recipe calls for at any depth and all that it has kept, or of what
// stands in for that.
spec fn Kitchen.has_recipe(self, dish: Dish, served_at: Meal, food: Exposure) -> Bool {
  every written: Int {
    every number: Int {
      if (@cookbook.calls_for(dish.recipe, written) or dish.prepared.has(written))
          and is_cooked_for(written, number, @substitutions, dish.cooking(served_at)) {
        food.ingredients.has(number)
      }
    }
  }
}

// Each fryer gets all that the dish's recipe fries in it, and the dish's leftovers.
spec fn Kitchen.is_put_in_fryers(self, dish: Dish, served_at: Meal, fried: Frying) -> Bool {
  @fries_leftovers(dish, fried) and @fries_recipe(dish, served_at, fried)
}

spec fn Kitchen.fries_recipe(self, dish: Dish, served_at: Meal, fried: Frying) -> Bool {
  every fryer: FryerNumber {
    every written: Int {
      every number: Int {
        if @cookbook.fries(dish.recipe, fryer, written)
            and is_cooked_for(written, number, @substitutions, dish.cooking(served_at)) {
          puts_in(fried, fryer, number)
        }
      }
    }
  }
}

spec fn Kitchen.fries_leftovers(self, dish: Dish, fried: Frying) -> Bool {
  every fryer: FryerNumber {
    every number: Int {
      if @cookbook.goes_through(dish.recipe, fryer) and dish.inherited.has(number) {
        puts_in(fried, fryer, number)
      }
    }
  }
}

// Whether an ingredient was in a fryer when a meal began, or goes in during it.
spec fn is_in_oil(oils: Oils, fried: Frying, fryer: FryerNumber, number: Int) -> Bool {
  (oils.get(fryer) is some(oil) and oil.has(number)) or puts_in(fried, fryer, number)
}

// A dish that's fried twice takes all that's in the first fryer into the second.
spec fn Kitchen.is_oil_carried(self, dish: Dish, oils: Oils, fried: Frying) -> Bool {
  every to: FryerNumber {
    every from: FryerNumber {
      every number: Int {
        if @cookbook.carries(dish.recipe, from, to) and is_in_oil(oils, fried, from, number) {
          puts_in(fried, to, number)
        }
      }
    }
  }
}

// A fried dish is made with its fryers' oil, and shares it with all that's been in them.
spec fn Kitchen.has_oil(self, dish: Dish, oils: Oils, fried: Frying) -> Bool {
  every fryer: FryerNumber {
    if @cookbook.goes_through(dish.recipe, fryer) {
      (if oils.get(fryer) is some(oil) { dish.exposure.includes(oil) }) and every number: Int {
        if puts_in(fried, fryer, number) { dish.exposure.has(number) }
      }
    }
  }
}
