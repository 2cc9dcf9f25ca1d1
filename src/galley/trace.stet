// Works out what reaches each dish of the open menus. traced.stet says what that has to include.
part frying, traced

import bitset { BitSet }
import ./cookbook { Cookbook, Loads }
import ./dish { Dish }
import ./exposure { Exposure }
import ./fryer { FryerNumber, Frying, includes_frying, put_in, puts_in }
import ./menu { Menu, Trace }
import ./pantry { Pantry }
import ./profile { Profile }
import ./substitution { as_cooked, is_cooked_for, Substitution }

pub data Kitchen {
  pantry: Pantry,
  cookbook: Cookbook,
  profiles: Map<Text, Profile>,
  substitutions: Map<Text, Substitution>,
}

pub type Oils = Map<FryerNumber, Exposure>

// The menus are in the order that they're served, and `oils` is what the fryers hold now. Each meal
// is fried in the oil that the earlier ones leave, since nobody has promised to change it.
pub fn Kitchen.retrace(self, edit menus: [Menu], take oils: Oils) {
  for at in 0..menus.size {
    menus[at].follow_leftovers(menus[..at])
    edit each = menus[at]
    fried = @fry(each, edit oils)
    exposures = each.dishes.map(dish => @exposure(dish, oils))
    each.retrace(Trace { exposures, fried }, @pantry, @profiles)
    each.note_pending(@substitutions)
  }
}

fn Kitchen.exposure(self, dish: Dish, oils: Oils) -> Exposure {
  claim @has_recipe(dish.recipe, result) and result.includes(dish.inherited)
  claim every fryer, oil in oils {
    if @cookbook.goes_through(dish.recipe, fryer) { result.includes(oil) }
  }

  food = @cookbook.makeup(dish.recipe).food
  var reached = Exposure { ingredients: as_cooked(food.ingredients, @substitutions) }
  reached.add_all(dish.inherited)
  fryers = food.fryers.list()
  for at, number in fryers {
    invariant @has_recipe(dish.recipe, reached) and reached.includes(dish.inherited)
    invariant every fryer, oil in oils {
      if any done in fryers[..at] { done == fryer } { reached.includes(oil) }
    }

    reached.add_all(oils[FryerNumber(number)])
  }

  reached
}
