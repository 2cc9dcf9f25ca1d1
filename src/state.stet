// The stored data, and the rules that every change to it has to pass.
part state/dropped_plans, state/leftovers, state/oil_changes, state/past_frying, state/recipes
part state/retracing, state/served, state/signatures, state/substitutions, state/upgrading

import bitset { BitSet }
import error
import time { Date }
import server/saved_state { Tx }
import server/store
import ./access { Role }
import ./galley/approval { Approval, Signature }
import ./galley/cookbook { Cookbook, Recipe }
import ./galley/dish { Dish, Leftover }
import ./galley/exposure { Exposure }
import ./galley/fryer { Fryer, FryerNumber, Frying }
import ./galley/history { Entry }
import ./galley/ingredient { Ingredient, Label, Number }
import ./galley/lot { Lot }
import ./galley/meal { Meal, MealKey, Span }
import ./galley/menu { Menu, Withdrawal }
import ./galley/pantry { Pantry }
import ./galley/profile { Profile }
import ./galley/substitution { Substitution, topping_up }
import ./galley/trace { Kitchen, Oils, Plan }

pub data StaffMember { name: Text, role: Role }

pub data IngredientIndexes { number: store.Index<Number> }

pub IngredientIndexes is store.Indexes<Text, Ingredient> {
  fn add_keys(edit self, _id: Text, row: Ingredient) { @number.add_unique(row.number) }
}

pub type State {
  pub staff: store.Table<Text, StaffMember> = store.Table(),  // by member id
  pub ingredients: store.Table<Text, Ingredient, store.InMemory, IngredientIndexes> = store.Table(),
  pub recipes: store.Table<Text, Recipe> = store.Table(),
  pub substitutions: store.Table<Text, Substitution> = store.Table(),
  pub fryers: store.Table<FryerNumber, Fryer> = store.Table(),
  profiles: store.Table<Text, Profile> = store.Table(),
  pub menus: store.Table<MealKey, Menu> = store.Table(),  // those that are still open
  pub served: store.Table<MealKey, Menu> = store.Table(),
  late_leftovers: store.Table<DishKey, Exposure> = store.Table(),
  gone_dishes: store.Table<MealKey, List<Dish>> = store.Table(),
  past_frying: store.Table<MealKey, List<Lot>> = store.Table(),
  pub history: store.Table<(Date, Int, Text), Entry> = store.Table(),  // by meal key and id

  // A new menu's revisions go on from here, so it can't be mistaken for one that was discarded.
  pub last_discarded_revision: Int = 0,
  last_approval: Moment = Moment.epoch(),  // of any substitution, even one that has ended
  pub readonly has_origins: Bool = false,  // See upgrading.stet.
}

pub State is store.Tables {
  removed = ["has_followed_old_chains", "has_dated_old_chains"]
}

pub const database = saved_state.Database<State>.new()

pub fn State.pantry(self) -> Pantry { Pantry(@ingredients.all().to_map()) }

// The ingredient that has this number, and its id.
pub fn State.numbered(self, number: Number) -> (Text, Ingredient) {
  @ingredients.find(it => it.number, number) else panic("ingredients are never removed")
}

pub fn State.cookbook(self) -> Cookbook { Cookbook(@recipes.all().to_map()) }

// package.stet lets only the medic's routes call these two. Other code learns of the profiles from
// a menu's gaps, or from the count below.
pub fn State.private_profiles(self) -> read store.Table<Text, Profile> { @profiles }

pub fn State.set_profile(edit self, id: Str, details: Profile?) {
  if details is some(person) { @profiles.put(id, person) } else { @profiles.remove(id) }
}

// How many of the profiles aboard have no full meal among the cards that are up.
pub fn State.count_unfed(self, shown: Menu) -> Size {
  profile.gaps(@profiles.all().to_map(), shown.meal.date, shown.servings_on_line()).size
}

pub fn State.menu(self, served_at: Meal) -> Menu? {
  @menus.get(served_at.key()) else @served.get(served_at.key())
}

// A menu that has been served is no longer traced, so it can't change and has no cards.
pub fn State.open_menu(self, served_at: Meal) -> Menu {
  found = error.found(@menu(served_at))
  if found.is_served {
    fail error.conflict("that meal is over", code: "already_served")
  }

  found
}

pub fn State.check_room_for_menu(self) {
  if @menus.size() >= menu.max_open_menus {
    fail error.conflict("there are too many open menus", code: "over_limit")
  }
}

// Returns whether it had changed.
pub fn State.save_menu(edit self, take edited: Menu) -> ignorable Bool {
  key = edited.meal.key()
  if @menus.read(key, was => was == edited) == true { return false }
  @menus.put(key, edited)
  true
}

fn State.record_history(edit self, before: State, edit tx: Tx) {
  claim identical(self, State { ..old self, history: @history })

  reopened = @menus.all().keys().filter_map(key => before.served.get(key))
  for was in before.menus.all().values() + reopened {
    now = @menu(was.meal) else continue  // It was a draft, and has been discarded.
    (date, hour) = was.meal.key()
    for event in history.events_between(was, now) {
      author = @staff.get(tx.user_id)
      @history.insert((date, hour, tx.new_id()), Entry {
        at: tx.now,
        by: author?.name,
        revision: now.revision,
        event,
      })
    }
  }
}

fn State.leaves_card_up(self, filed: Substitution) -> Bool {
  ((_, original), (_, substitute)) = (@numbered(filed.original), @numbered(filed.substitute))
  cause = @withdrawal(filed)
  substitution.adds_allergen(original, substitute)
    and @menus.all().values().any(each => each.has_card_despite(cause))
}

// Whether a substitution to or from this ingredient has just one of its signatures.
fn State.is_half_approved(self, number: Number) -> Bool {
  @substitutions.all().values().any(each => {
    (each.original == number or each.substitute == number) and each.approval.signatures().size == 1
  })
}

// Whether each signature that an approval has gained is this member's, in the role that they have.
fn State.is_signed_by(self, member_id: Str, was: Approval?, now: Approval?) -> Bool {
  member = @staff.get(member_id)
  (now else Approval()).signatures().all(signature => {
    role = match signature.office {
      :head_cook => Role.head_cook
      :medic => Role.medic
    }

    (was else Approval()).signatures().has(signature)
      or (signature.id == member_id and member?.role == role)
  })
}

pub State is saved_state.Stored {
  keeps_members = true

  // This is part of every change, so no route can leave a menu out of date.
  fn add_to_change(before: State, edit after: State, edit tx: Tx) {
    after.retrace()
    after.record_history(before, edit tx)
  }

  fn rules(before: State, after: State, edit tx: Tx) {
    // A new table won't compile until it's listed here.
    State {
      staff,
      ingredients,
      recipes,
      substitutions,
      fryers,
      profiles: _,
      menus,
      served,
      late_leftovers: _,
      gone_dishes: _,
      past_frying: _,
      history: entries,
      last_discarded_revision: _,
      last_approval: _,
      has_origins: _,
    } = after

    by_admin = staff.all_changes(before.staff, (_, _, _) => tx.role >= access.admin_rank)
    tx.guard_rule("only an admin gives out roles", by_admin)

    // Traces know an ingredient by its number.
    numbers_stay = ingredients.all_changes(before.ingredients, (_, was, now) => {
      was is none or was?.number == now?.number
    })

    tx.guard_rule("an ingredient is never removed or renumbered", numbers_stay)

    starts_unchecked = ingredients.all_changes(before.ingredients, (_, was, now) => {
      now?.is_checked != true or was?.label == now?.label
    })

    kept_starts_unchecked = tx.keeps_rule("a new or changed label is unchecked", starts_unchecked)
    proved require kept_starts_unchecked

    recipes_stay = recipes.all_changes(before.recipes, (_, _, now) => now is not none)
    tx.guard_rule("a recipe is never removed", recipes_stay)

    // Leftovers know a recipe by its number, which comes from this order.
    order_stays = recipes.all_changes(before.recipes, (_, was, now) => {
      later = now else return true
      if was is some(earlier) {
        later.written_after == earlier.written_after
      } else {
        later.written_after >= before.recipes.size()
      }
    })

    tx.guard_rule("a recipe is never renumbered", order_stays)

    fryers_stay = fryers.all_changes(before.fryers, (_, _, now) => now is not none)
    tx.guard_rule("a fryer is never removed", fryers_stay)

    // This looks at the menus after their last trace, whichever route filed the substitution.
    cards_come_down = substitutions.all_changes(before.substitutions, (_, was, now) => {
      filed = now else return true
      is_new = was?.original != filed.original
        or was?.substitute != filed.substitute
        or was?.meals != filed.meals
      not is_new or not after.leaves_card_up(filed)
    })

    tx.guard_rule("an added allergen withdraws each card that it reaches", cards_come_down)

    // A trace takes the order of the keys for the order of the meals.
    in_place =
      menus.all_changes(before.menus, (key, _, now) => now is none or now?.meal.key() == key)
    tx.guard_rule("a menu is kept under its own meal", in_place)

    warnings_stay = menus.all_changes(before.menus, (_, was, now) => {
      if was is some(earlier) and now is some(later) {
        is_cleared = later.approval.is_complete() and not earlier.approval.is_complete()
        is_cleared or later.keeps_warnings_of(earlier)
      } else {
        true
      }
    })

    tx.guard_rule("only a clearance takes a warning off a card", warnings_stay)

    signed_as_seen = menus.all_changes(before.menus, (_, was, now) => {
      later = now else return true
      later.approval.signatures().is_empty() or (was is some(earlier) and later.reads_as(earlier))
    })

    tx.guard_rule("a signature is for the menu as it stands", signed_as_seen)

    labels_as_seen = ingredients.all_changes(before.ingredients, (_, was, now) => {
      earlier = was else return true
      now?.label == earlier.label or not after.is_half_approved(earlier.number)
    })

    tx.guard_rule("a substitution's two signatures are for the same labels", labels_as_seen)

    signed_in_person = menus.all_changes(before.menus, (_, was, now) => {
      before.is_signed_by(tx.user_id, was?.approval, now?.approval)
    })
      and substitutions.all_changes(before.substitutions, (_, was, now) => {
        before.is_signed_by(tx.user_id, was?.approval, now?.approval)
      })

    tx.guard_rule("people sign only for themselves, and in their own office", signed_in_person)

    released_stay = menus.all_changes(before.menus, (key, was, now) => {
      was?.is_released != true or now?.is_released == true or served.has(key)
    })

    tx.guard_rule("a menu that was released stays on record", released_stay)

    only_reopened = served.all_changes(before.served, (key, was, now) => {
      ended = was else return true
      now is none and menus.get(key) is some(reopened) and reopened.is_reopening_of(ended)
    })

    tx.guard_rule("a served menu only changes by being reopened", only_reopened)
    tx.guard_rule("history never changes", entries.all_old_rows(before.history, _ => false))

    // Whichever route made the change, it leaves every open menu traced. The `if` only leaves out
    // the tests that break a rule on purpose.
    if not tx.skips_proof {
      proved require after.is_traced()
    }
  }
}
