// Works out what reaches each dish of the open menus.
import ./cookbook { Cookbook }
import ./menu { Menu }
import ./pantry { Pantry }
import ./profile { Profile }

pub data Kitchen { pantry: Pantry, cookbook: Cookbook, profiles: Map<Text, Profile> }

pub fn Kitchen.retrace(self, edit menus: [Menu]) {
  for edit each in menus {
    exposures = each.dishes.map(dish => copy @cookbook.makeup(dish.recipe).ingredients)
    each.retrace(exposures, @pantry, @profiles)
  }
}
