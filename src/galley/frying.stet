// Works out what one meal puts into each fryer.
part of trace

// Adds all that a meal fries to the oils, and returns what it has put into each fryer. Nobody knows
// the order of its batches, so they all count as sharing the oil.
fn Kitchen.fry(self, meal: Menu, fried_from: Lot, edit oils: Oils) -> Frying {
  claim includes_frying(result, meal.already_fried())
  claim every dish in meal.dishes {
    @is_put_in_fryers(dish, meal.meal, result) and @is_oil_carried(dish, old oils, result)
  }

  claim includes_oils(oils, old oils) and has_frying(oils, result)

  var fried = meal.already_fried()
  @fry_leftovers(meal.dishes, edit fried)
  var loads = @fry_recipes(meal.dishes, meal.meal, edit fried)
  @fry_batches_in_oil(meal, edit loads, edit fried)
  carry_oil(loads, oils, edit fried)
  add_frying(edit oils, fried, fried_from)
  fried
}

// Where all that a meal fries came from. `oils` is what the fryers hold as it begins.
fn Kitchen.fried_from(self, meal: Menu, oils: Oils) -> Lot {
  var origins = if meal.is_released { copy meal.fried_from } else { Lot {} }
  var first_fryers = BitSet.new()
  meal.for_each_fried(@cookbook, (batch, loads) => {
    for food in batch.lots_going_in(meal.meal) { origins.add_all(food) }
    for _, load in loads { first_fryers.add_all(load.fryers) }
  })

  // Food that's fried twice also takes in what its first fryer holds.
  for fryer, oil in oils {
    if not first_fryers.has(fryer) { continue }
    origins.ingredients.add_all(oil.ingredients)
    origins.add_all(oil.shared)
  }

  origins
}

fn Kitchen.fry_batches_in_oil(self, meal: Menu, edit loads: Loads, edit fried: Frying) {
  claim includes_frying(fried, old fried) and cookbook.includes_loads(loads, old loads)

  for each in meal.batches_in_oil {
    own = each.loads(@cookbook)
    cookbook.put_in_each(edit fried, own, each.batch.inherited.everything())
    @fry_loads(own, each.batch.cooking(meal.meal), edit fried)
    cookbook.add_loads(edit loads, own)
  }
}

// The loads of the dishes that have this cutoff.
fn Kitchen.loads(self, dishes: [Dish], cutoff: Cutoff) -> Loads {
  claim every dish in dishes {
    dish.cutoff != cutoff or @cookbook.has_loads_of(result, dish.recipe)
  }

  var loads = Loads()
  for at, dish in dishes {
    invariant every done in dishes[..at] {
      done.cutoff != cutoff or @cookbook.has_loads_of(loads, done.recipe)
    }

    if dish.cutoff == cutoff {
      cookbook.add_loads(edit loads, @cookbook.makeup(dish.recipe).fried)
    }
  }

  loads
}

// Fries what the dishes' recipes call for, and returns their loads. Most share one cutoff, so those
// are cooked together.
fn Kitchen.fry_recipes(self, dishes: [Dish], served_at: Meal, edit fried: Frying) -> Loads {
  claim includes_frying(fried, old fried)
  claim every dish in dishes {
    @fries_recipe(dish, served_at, fried) and @cookbook.has_loads_of(result, dish.recipe)
  }

  var loads = Loads(), cutoffs = List<Cutoff>()
  for at, dish in dishes {
    invariant includes_frying(fried, old fried)
    invariant every done in dishes[..at] { cutoffs.has(done.cutoff) }
    invariant every done in dishes {
      if cutoffs.has(done.cutoff) {
        @fries_recipe(done, served_at, fried) and @cookbook.has_loads_of(loads, done.recipe)
      }
    }

    if cutoffs.has(dish.cutoff) { continue }
    cutoffs.push(dish.cutoff)
    alike = @loads(dishes, dish.cutoff)
    @fry_loads(alike, dish.cooking(served_at), edit fried)
    cookbook.add_loads(edit loads, alike)
  }

  loads
}

// The cook doesn't say which part the leftovers go into, so they count as being in them all.
fn Kitchen.fry_leftovers(self, dishes: [Dish], edit fried: Frying) {
  claim includes_frying(fried, old fried)
  claim every dish in dishes { @fries_leftovers(dish, fried) }

  for dish in dishes {
    cookbook.put_in_each(
      edit fried,
      @cookbook.makeup(dish.recipe).fried,
      dish.inherited.everything(),
    )
  }
}

fn Kitchen.fry_loads(self, loads: Loads, cooking: Cooking, edit fried: Frying) {
  claim includes_frying(fried, old fried)
  claim every fryer, load in loads { @is_load_fried(load.ingredients, cooking, fryer, fried) }

  for fryer, load in loads {
    put_in(edit fried, fryer, as_cooked(load.ingredients, @substitutions, cooking))
  }
}

spec fn Kitchen.is_load_fried(
  self,
  load: BitSet,
  cooking: Cooking,
  fryer: FryerNumber,
  fried: Frying,
) -> Bool {
  every written: Int {
    every number: Int {
      if load.has(written) and is_cooked_for(written, number, @substitutions, cooking) {
        puts_in(fried, fryer, number)
      }
    }
  }
}

// Food that's fried twice takes the first fryer's oil into the second. It may go on from there, so
// this goes round until there's nothing more to carry.
fn carry_oil(loads: Loads, oils: Oils, edit fried: Frying) {
  claim includes_frying(fried, old fried)
  claim every to, load in loads { has_oil_from(load.fryers, to, oils, fried) }

  while loads.any((to, load) => not fried[to].has_all(oil_of(load.fryers, oils, fried))) {
    for to, load in loads { put_in(edit fried, to, oil_of(load.fryers, oils, fried)) }
  }
}

spec fn has_oil_from(fryers: BitSet, to: FryerNumber, oils: Oils, fried: Frying) -> Bool {
  every from: FryerNumber {
    every number: Int {
      if fryers.has(from) and is_in_oil(oils, fried, from, number) { puts_in(fried, to, number) }
    }
  }
}

// All that's in any of these fryers.
fn oil_of(fryers: BitSet, oils: Oils, fried: Frying) -> BitSet {
  claim every fryer: FryerNumber {
    every number: Int {
      if fryers.has(fryer) and is_in_oil(oils, fried, fryer, number) { result.has(number) }
    }
  }

  var food = BitSet.new()
  listed = fryers.list()
  for at, fryer in listed {
    invariant every done in listed[..at] {
      every number: Int {
        if 1 <= done <= 12 and is_in_oil(oils, fried, FryerNumber(done), number) {
          food.has(number)
        }
      }
    }

    food.add_all(oils[FryerNumber(fryer)].everything())
    food.add_all(fried[FryerNumber(fryer)])
  }

  food
}

fn add_frying(edit oils: Oils, fried: Frying, fried_from: Lot) {
  claim includes_oils(oils, old oils) and has_frying(oils, fried)

  for fryer, food in fried {
    invariant includes_oils(oils, old oils)
    invariant every done, _ in fried {
      every number: Int {
        if not _rest.has(done) and puts_in(fried, done, number) {
          oils.get(done) is some(oil) and oil.has(number)
        }
      }
    }

    oils[fryer].add_frying(food, fried_from)
  }
}

spec fn includes_oils(oils: Oils, other: Oils) -> Bool {
  every fryer, was in other { oils.get(fryer) is some(oil) and oil.includes(was) }
}

spec fn has_frying(oils: Oils, fried: Frying) -> Bool {
  every fryer: FryerNumber {
    every number: Int {
      if puts_in(fried, fryer, number) { oils.get(fryer) is some(oil) and oil.has(number) }
    }
  }
}
