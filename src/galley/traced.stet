// What it means for a dish to be traced. This is rule 2, in terms of the recipes as they were
// written, and trace.stet is proved to meet it.
part of trace

// Food is made of all that its recipe calls for at any depth, or of what stands in for that.
spec fn Kitchen.has_recipe(self, recipe: Str, food: Exposure) -> Bool {
  every written: Int {
    every number: Int {
      if @cookbook.calls_for(recipe, written) and is_cooked_for(written, number, @substitutions) {
        food.ingredients.has(number)
      }
    }
  }
}

// Each fryer gets all that the dish's recipe fries in it, and the dish's leftovers.
spec fn Kitchen.is_put_in_fryers(self, dish: Dish, fried: Frying) -> Bool {
  @fries_leftovers(dish, fried) and every fryer: FryerNumber {
    every written: Int {
      every number: Int {
        if @cookbook.fries(dish.recipe, fryer, written)
            and is_cooked_for(written, number, @substitutions) {
          puts_in(fried, fryer, number)
        }
      }
    }
  }
}

spec fn Kitchen.fries_leftovers(self, dish: Dish, fried: Frying) -> Bool {
  every fryer: FryerNumber {
    every number: Int {
      if @cookbook.goes_through(dish.recipe, fryer) and dish.inherited.has(number) {
        puts_in(fried, fryer, number)
      }
    }
  }
}

// Whether an ingredient was in a fryer when a meal began, or goes in during it.
spec fn is_in_oil(oils: Oils, fried: Frying, fryer: FryerNumber, number: Int) -> Bool {
  (oils.get(fryer) is some(oil) and oil.has(number)) or puts_in(fried, fryer, number)
}

// A dish that's fried twice takes all that's in the first fryer into the second.
spec fn Kitchen.is_oil_carried(self, dish: Dish, oils: Oils, fried: Frying) -> Bool {
  every to: FryerNumber {
    every from: FryerNumber {
      every number: Int {
        if @cookbook.carries(dish.recipe, from, to) and is_in_oil(oils, fried, from, number) {
          puts_in(fried, to, number)
        }
      }
    }
  }
}
