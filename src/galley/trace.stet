// Works out what reaches each dish of the open menus.
import bitset { BitSet }
import ./cookbook { Cookbook, Food }
import ./dish { Dish }
import ./exposure { Exposure }
import ./fryer { FryerNumber }
import ./menu { Menu, Trace }
import ./pantry { Pantry }
import ./profile { Profile }
import ./substitution { as_cooked, Substitution }

pub data Kitchen {
  pantry: Pantry,
  cookbook: Cookbook,
  profiles: Map<Text, Profile>,
  substitutions: Map<Text, Substitution>,
}

pub type Oils = Map<FryerNumber, Exposure>

// The menus are in the order that they're served, and `oils` is what the fryers hold now. Each meal
// is fried in the oil that the earlier ones leave, since nobody has promised to change it.
pub fn Kitchen.retrace(self, edit menus: [Menu], take oils: Oils) {
  for at in 0..menus.size {
    menus[at].follow_leftovers(menus[..at])
    edit each = menus[at]
    fried = @fry(each, edit oils)
    exposures = each.dishes.map(dish => @exposure(dish, oils))
    each.retrace(Trace { exposures, fried }, @pantry, @profiles)
    each.note_pending(@substitutions)
  }
}

// Adds all that a meal fries to the oils, and returns what it has put into each fryer. Nobody knows
// the order of its batches, so they all count as sharing the oil.
fn Kitchen.fry(self, meal: Menu, edit oils: Oils) -> Map<FryerNumber, BitSet> {
  var loads = Map<FryerNumber, Food>(), fried = meal.already_fried()
  for dish in meal.dishes {
    // The cook doesn't say which part the leftovers go into, so they count as being in them all.
    leftovers = dish.inherited.everything()
    for number, food in @cookbook.makeup(dish.recipe).fried {
      loads.get_or_insert(number, Food {}).add_all(food)
      fried.get_or_insert(number, BitSet.new()).add_all(leftovers)
    }
  }

  for number, load in loads {
    fried[number].add_all(as_cooked(load.ingredients, @substitutions))
  }

  // Food that's fried twice takes the first fryer's oil into the second. It may go on from there,
  // but through each fryer at most once.
  for _ in 0..loads.size {
    for number, load in loads {
      for earlier in load.fryers.list() {
        var carried = oils[FryerNumber(earlier)].everything()
        carried.add_all(fried[FryerNumber(earlier)])
        fried[number].add_all(carried)
      }
    }
  }

  for number, food in fried { oils[number].traces.add_all(food) }
  fried
}

fn Kitchen.exposure(self, dish: Dish, oils: Oils) -> Exposure {
  food = @cookbook.makeup(dish.recipe).food
  var reached = Exposure { ingredients: as_cooked(food.ingredients, @substitutions) }
  reached.add_all(dish.inherited)
  for number in food.fryers.list() { reached.add_all(oils[FryerNumber(number)]) }
  reached
}
