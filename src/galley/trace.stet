// Works out what reaches each dish of the open menus. traced.stet says what that has to include.
part frying, traced, paths, proofs/induction

import bitset { BitSet }
import ./cookbook { Cookbook, Loads }
import ./dish { Dish, Leftover }
import ./exposure { Exposure }
import ./fryer { FryerNumber, Frying, includes_frying, put_in, puts_in }
import ./ingredient { Number }
import ./lot { Lot }
import ./meal { Meal }
import ./menu { Menu, Trace }
import ./pantry { Pantry }
import ./profile { Profile }
import ./substitution { as_cooked, Cooking, Cutoff, is_cooked_for, Substitution, topping_up }

pub data Kitchen {
  pantry: Pantry,
  cookbook: Cookbook,
  profiles: Map<Text, Profile>,
  substitutions: Map<Text, Substitution>,
  last_approval: Moment,
}

pub type Oils = Map<FryerNumber, Exposure>

// The menus are in the order that they're served, and `oils` is what the fryers hold now. Each meal
// is fried in the oil that the earlier ones leave, unless a change is planned for it.
pub fn Kitchen.retrace(self, edit menus: [Menu], take oils: Oils) {
  claim @has_traced(menus, old oils)

  // A trace puts up no card, and takes nothing out of a leftover or a released meal.
  claim every at, each in menus {
    each.continues((old menus)[at]) and each.remembers((old menus)[at])
  }

  for at in 0..menus.size {
    invariant @is_left_by(oils, old oils, menus[..at])
    invariant every done in 0..at {
      @has_traced_at(menus[done], menus[..done], old oils)
        and menus[done].continues((old menus)[done])
        and menus[done].remembers((old menus)[done])
    }

    invariant every later in at..menus.size { identical(menus[later], (old menus)[later]) }

    @refill(menus[at], edit oils)
    @retrace_meal(edit menus[at], menus[..at], edit oils)
  }
}

fn Kitchen.refill(self, meal: Menu, edit oils: Oils) {
  claim @is_refilled(oils, old oils, meal)

  for fryer, oil in meal.oil_changes { oils[fryer] = fresh_oil(oil, @substitutions) }
}

// What a fryer holds when it has just been filled.
pub fn fresh_oil(oil: Number, in_force: Map<Text, Substitution>) -> Exposure {
  claim is_filled_with(result, oil, in_force)

  var ingredients = as_cooked(BitSet.of([oil]), in_force, topping_up)
  ingredients.add(oil)
  Exposure { ingredients }
}

fn Kitchen.retrace_meal(self, edit meal: Menu, earlier: [Menu], edit oils: Oils) {
  claim @has_traced_meal(meal, earlier, old oils)
    and meal.continues(old meal)
    and meal.remembers(old meal)
  claim includes_oils(oils, old oils) and has_frying(oils, meal.frying())

  meal.prepare(@cookbook, @substitutions, @last_approval)
  meal.update_leftovers(earlier, @cookbook, @substitutions)
  meal.update_batches_in_oil(earlier, @cookbook, @substitutions)
  fried_from = @fried_from(meal, oils)
  fried = @fry(meal, fried_from, edit oils)
  exposures = meal.dishes.map(dish => @exposure(dish, meal.meal, oils, meal.is_released))
  spec traced = exposures
  spec prepared = meal.dishes
  meal.retrace(Trace { exposures, fried, fried_from }, @pantry, @profiles)
  prove every at, dish in meal.dishes {
    @is_reached_by_all(dish, meal.meal, oils, dish.exposure)
      and @is_ready(dish, meal.meal, earlier, old oils, meal.frying())
  } by {
    still_reached(self, prepared[at], traced[at], dish, meal.meal, oils)
    still_ready(self, prepared[at], dish, meal.meal, earlier, old oils, meal.frying())
  }

  meal.note_pending(@substitutions)
  meal.note_oil_awaited(earlier)
  prove every dish in meal.dishes { @has_oil(dish, old oils, meal.frying()) } by {
    shares_oil(self, dish, old oils, meal.frying(), oils)
  }
}

fn Kitchen.exposure(
  self,
  dish: Dish,
  served_at: Meal,
  oils: Oils,
  may_be_cooked: Bool,
) -> Exposure {
  proved require dish.is_prepared(@cookbook, @substitutions, served_at)
  claim @is_reached_by_all(dish, served_at, oils, result)
  claim if may_be_cooked { result.includes_oil_origins(dish.exposure) }

  var reached = Exposure { ingredients: dish.prepared, cutoff: dish.cutoff }
  reached.add_all(dish.inherited)
  if may_be_cooked { reached.add_all(dish.exposure) }
  fryers = @cookbook.makeup(dish.recipe).food.fryers.list()
  for at, number in fryers {
    invariant reached.includes(dish.inherited)
    invariant if may_be_cooked { reached.includes_oil_origins(dish.exposure) }
    invariant every fryer, oil in oils {
      if any done in fryers[..at] { done == fryer } { reached.includes(oil) }
    }

    reached.add_fryer(oils[FryerNumber(number)], served_at)
  }

  reached.add_oil_substitutes(@substitutions)
  reached
}

spec fn Kitchen.takes_oil(self, recipe: Str, oils: Oils, food: Exposure) -> Bool {
  every fryer, oil in oils {
    if @cookbook.goes_through(recipe, fryer) { food.includes(oil) }
  }
}

// Whether `food` has all that gets to a dish, once its meal's frying is in the oils.
spec fn Kitchen.is_reached_by_all(
  self,
  dish: Dish,
  served_at: Meal,
  oils: Oils,
  food: Exposure,
) -> Bool {
  opaque
  @has_recipe(dish, served_at, food)
    and food.includes(dish.inherited)
    and @takes_oil(dish.recipe, oils, food)
    and food.has_oil_substitutes(@substitutions)
}

// Whether a dish has taken in its leftovers, and gone into its fryers.
spec fn Kitchen.is_ready(
  self,
  dish: Dish,
  served_at: Meal,
  earlier: [Menu],
  oils: Oils,
  fried: Frying,
) -> Bool {
  opaque
  menu.has_leftovers(dish, earlier)
    and dish.has_corrections(@cookbook, @substitutions)
    and @is_put_in_fryers(dish, served_at, fried)
    and @is_oil_carried(dish, oils, fried)
}

spec fn is_same_batch(dish: Dish, was: Dish) -> Bool {
  dish.recipe == was.recipe
    and dish.leftovers == was.leftovers
    and dish.is_prepared_as(was)
    and identical(dish.inherited, was.inherited)
}

proof fn still_reached(
  kitchen: Kitchen,
  was: Dish,
  food: Exposure,
  dish: Dish,
  served_at: Meal,
  oils: Oils,
) {
  require kitchen.is_reached_by_all(was, served_at, oils, food) and is_same_batch(dish, was)
  require dish.exposure.includes(food) and food.includes_oil_origins(dish.exposure)

  claim kitchen.is_reached_by_all(dish, served_at, oils, dish.exposure)
}

proof fn still_ready(
  kitchen: Kitchen,
  was: Dish,
  dish: Dish,
  served_at: Meal,
  earlier: [Menu],
  oils: Oils,
  fried: Frying,
) {
  require kitchen.is_ready(was, served_at, earlier, oils, fried) and is_same_batch(dish, was)

  claim kitchen.is_ready(dish, served_at, earlier, oils, fried)
}

proof fn shares_oil(kitchen: Kitchen, dish: Dish, before: Oils, fried: Frying, after: Oils) {
  require includes_oils(after, before) and has_frying(after, fried)
  require kitchen.takes_oil(dish.recipe, after, dish.exposure)

  claim kitchen.has_oil(dish, before, fried)
}
