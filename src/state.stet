// The stored data, and how to look things up in it. The parts in state/ change it.
part state/dropped_plans, state/leftovers, state/oil_changes, state/past_frying, state/recipes
part state/retracing, state/rules, state/served, state/signatures, state/substitutions
part state/taken_off, state/upgrading

import bitset { BitSet }
import error
import time { Date }
import server/saved_state { Tx }
import server/store
import ./access { Role }
import ./galley/approval { Approval, Signature }
import ./galley/cookbook { Cookbook, Recipe }
import ./galley/dish { Dish, Leftover }
import ./galley/exposure { Exposure }
import ./galley/fryer { Fryer, FryerNumber, Frying }
import ./galley/history { Entry }
import ./galley/ingredient { Ingredient, Label, Number }
import ./galley/lot { Lot }
import ./galley/meal { Meal, MealKey, Span }
import ./galley/menu { Menu, Withdrawal }
import ./galley/pantry { Pantry }
import ./galley/profile { Profile }
import ./galley/substitution { Substitution, topping_up }
import ./galley/trace { Kitchen, Oils, Schedule }

type Menus = store.Table<MealKey, Menu>

pub data StaffMember { name: Text, role: Role }

pub data IngredientIndexes { number: store.Index<Number> }

pub IngredientIndexes is store.Indexes<Text, Ingredient> {
  fn add_keys(edit self, _id: Text, row: Ingredient) { @number.add_unique(row.number) }
}

pub type State {
  pub staff: store.Table<Text, StaffMember> = store.Table(),  // by member id
  pub ingredients: store.Table<Text, Ingredient, store.InMemory, IngredientIndexes> = store.Table(),
  pub recipes: store.Table<Text, Recipe> = store.Table(),
  pub substitutions: store.Table<Text, Substitution> = store.Table(),
  pub fryers: store.Table<FryerNumber, Fryer> = store.Table(),
  profiles: store.Table<Text, Profile> = store.Table(),
  pub menus: store.Table<MealKey, Menu> = store.Table(),  // those that are still open
  pub served: store.Table<MealKey, Menu> = store.Table(),
  late_leftovers: store.Table<DishKey, Exposure> = store.Table(),  // See state/leftovers.stet.
  chain_links: store.Table<MealKey, List<Dish>> = store.Table(),  // See state/taken_off.stet.
  past_frying: store.Table<MealKey, List<Lot>> = store.Table(),  // See state/past_frying.stet.
  pub history: store.Table<(Date, Int, Text), Entry> = store.Table(),  // by meal key and id

  // A new menu's revisions go on from here, so it can't be mistaken for one that was discarded.
  pub readonly last_discarded_revision: Int = 0,

  // When any substitution was last approved, even one that has ended. Every approval is later than
  // the epoch, so that stands for none.
  last_approval: Moment = Moment.epoch(),

  // Whether state/upgrading.stet has filled in what earlier builds didn't record.
  pub readonly is_upgraded: Bool = false,
}

pub State is store.Tables {
  removed = ["has_followed_old_chains", "has_dated_old_chains"]
  chain_links as "gone_dishes"
  is_upgraded as "has_origins"
}

pub const database = saved_state.Database<State>.new()

pub fn State.pantry(self) -> Pantry { Pantry(@ingredients.all().to_map()) }

// The ingredient that has this number, and its id.
pub fn State.numbered(self, number: Number) -> (Text, Ingredient) {
  @ingredients.find(it => it.number, number) else panic("ingredients are never removed")
}

pub fn State.cookbook(self) -> Cookbook { Cookbook(@recipes.all().to_map()) }

// package.stet lets only the medic's routes call these two. Other code learns of the profiles from
// a menu's gaps, or from the count below.
pub fn State.private_profiles(self) -> read store.Table<Text, Profile> { @profiles }

pub fn State.set_profile(edit self, id: Str, details: Profile?) {
  if details is some(person) { @profiles.put(id, person) } else { @profiles.remove(id) }
}

// How many of the profiles aboard have no full meal among the cards that are up.
pub fn State.count_unfed(self, shown: Menu) -> Size {
  profile.gaps(@profiles.all().to_map(), shown.meal.date, shown.servings_on_line()).size
}

pub fn State.menu(self, served_at: Meal) -> Menu? {
  @menus.get(served_at.key()) else @served.get(served_at.key())
}

// A menu that has been served is no longer traced, so it can't change and has no cards.
pub fn State.open_menu(self, served_at: Meal) -> Menu {
  found = error.found(@menu(served_at))
  if found.is_served {
    fail error.conflict("that meal is over", code: "already_served")
  }

  found
}

pub fn State.check_room_for_menu(self) {
  if @menus.size() >= menu.max_open_menus {
    fail error.conflict("there are too many open menus", code: "over_limit")
  }
}

pub fn State.save_menu(edit self, take edited: Menu) {
  _ = put_if_changed(edit @menus, edited.meal.key(), edited)
}

// Returns whether it had changed.
fn put_if_changed(edit menus: Menus, key: MealKey, take edited: Menu) -> Bool {
  if menus.read(key, was => was == edited) == true { return false }
  menus.put(key, edited)
  true
}
