// The menu for one meal.
import bitset { BitSet }
import error
import server/store
import ./dish { Dish }
import ./meal { Meal }
import ./pantry { Pantry }
import ./profile { Gap, Profile, Serving }

pub const max_open_menus = 124  // a month of four sittings a day
const max_dishes = 40

pub type Menu {
  pub readonly meal: Meal,
  pub readonly dishes: List<Dish> = [],
  pub readonly gaps: List<Gap> = [],

  // This goes up whenever the dishes, their warnings or the gaps change.
  pub readonly revision: Int,
}

pub Menu is store.Row

pub fn Menu.new(meal: Meal, revision: Int) -> Menu { Menu { meal, revision } }

pub fn Menu.dish(self, recipe: Str) -> read Dish? {
  @dishes.first_where(each => each.recipe == recipe)
}

pub fn Menu.add_dish(edit self, take new: Dish) {
  if @dish(new.recipe) is not none {
    fail error.conflict("that dish is already on the menu", code: "duplicate_dish")
  }

  if @dishes.size >= max_dishes { fail error.conflict("the menu is full", code: "over_limit") }
  @start_revision()
  @dishes.push(new)
}

pub fn Menu.remove_dish(edit self, recipe: Str) {
  at = error.found(@dishes.find_where(each => each.recipe == recipe))
  @start_revision()
  _ = @dishes.remove(at)
}

// Takes in a new trace, which has one exposure for each dish.
pub fn Menu.retrace(edit self, exposures: [BitSet], pantry: Pantry, profiles: Map<Text, Profile>) {
  require exposures.size == @dishes.size

  var dishes = copy @dishes
  for at, edit each in dishes { each.retrace(exposures[at], pantry) }
  gaps = profile.gaps(profiles, @meal.date, servings(dishes))
  if servings(dishes) != servings(@dishes) or gaps != @gaps { @start_revision() }
  @dishes = dishes
  @gaps = gaps
}

fn servings(dishes: [Dish]) -> List<Serving> {
  dishes.map(each => Serving { course: each.course, warnings: each.warnings })
}

fn Menu.start_revision(edit self) { @revision += 1 }
