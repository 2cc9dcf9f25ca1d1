// The menu for one meal. The parts in menu/ have the rest of its methods, by subject.
part menu/cards, menu/clearance, menu/fried, menu/leftovers, menu/oil_changes
part menu/old_menus, menu/privacy, menu/retracing, menu/served, menu/taken_off, menu/withdrawal

import bitset { BitSet }
import error
import json
import time { Date }
import server/store
import ./allergens { Warnings }
import ./approval { Approval, Signature }
import ./cookbook { Cookbook, Loads, Selection }
import ./dish { Dish, Leftover }
import ./exposure { Exposure }
import ./fryer { FryerNumber, Frying }
import ./ingredient { Number }
import ./lot { Lot }
import ./meal { Meal, Span }
import ./pantry { Pantry }
import ./profile { Gap, Profile, Serving }
import ./substitution { Cutoff, Substitution }

pub const max_open_menus = 84  // three weeks of four sittings a day
const max_dishes = 40

pub type Menu {
  pub readonly meal: Meal,
  pub readonly dishes: List<Dish> = [],
  pub readonly gaps: List<Gap> = [],
  pub readonly pending_substitutions: List<Text> = [],

  // This goes up whenever the dishes, their warnings or the gaps change.
  pub readonly revision: Int,
  pub readonly approval: Approval = Approval(),  // of this revision
  pub readonly override: Override? = none,       // of this revision

  // Whether cards have ever been issued. From then on, cooking may have begun.
  pub readonly is_released: Bool = false,
  pub readonly is_served: Bool = false,

  // What this meal puts into each fryer.
  pub readonly fried: Map<FryerNumber, BitSet> = Map(),

  // Where that came from, leaving out what's from recorded uses. See origins.stet.
  pub readonly fried_from: Lot = Lot {},

  // What's kept of the dishes that were taken off. state/taken_off.stet says what each is for.
  removed_cards: Map<Text, Warnings> = Map(),            // by recipe
  pub readonly spare_food: Map<Text, Exposure> = Map(),  // by recipe
  pub readonly batches_in_oil: List<BatchInOil> = [],

  // The oil that each of these fryers is to be filled with, just before this meal.
  pub readonly oil_changes: Map<FryerNumber, Number> = Map(),

  // This is how the history tells a plan that was carried out from one that was cancelled.
  pub readonly oil_changes_made: Int = 0,

  // Whether an oil change is planned for this meal or an earlier one.
  pub readonly awaits_oil: Bool = false,
}
  // A menu stays cleared only while it has no gaps, and each dish has the card that was signed for.
  claim if @approval.is_complete() {
    @gaps.is_empty() and every each in @dishes { each.card == :standing(each.warnings) }
  }

pub Menu is store.Row {
  spare_food as "removed_batches"
  batches_in_oil as "taken_off"
}

pub fn Menu.new(meal: Meal, revision: Int) -> Menu { Menu { meal, revision } }

pub fn Menu.dish(self, recipe: Str) -> read Dish? {
  @dishes.first_where(each => each.recipe == recipe)
}

pub fn Menu.add_dish(edit self, take new: Dish) {
  claim if succeeds { @dishes.last() is some(added) and added.continues(old new) }
  claim if succeeds { @revision > old @revision and @approval.is_unsigned() }

  if @dish(new.recipe) is not none {
    fail error.conflict("that dish is already on the menu", code: "duplicate_dish")
  }

  if @dishes.size >= max_dishes { fail error.conflict("the menu is full", code: "over_limit") }
  @start_revision()
  if @removed_cards.swap_remove(new.recipe) is some(printed) { new.remember_card(printed) }
  @dishes.push(new)
}

pub fn servings(dishes: [Dish]) -> List<Serving> {
  claim result.size == dishes.size and every at, each in dishes {
    result[at].course == each.course and result[at].warnings == each.warnings
  }

  dishes.map(each => Serving { course: each.course, warnings: each.warnings })
}

fn Menu.start_revision(edit self) {
  @approval = Approval()
  @override = none
  @revision += 1
}

// A menu that needs clearance has changed since its release. The cards that are still right stay
// up.
pub type Status = draft | cleared | overridden | needs_clearance | served

pub fn Menu.status(self) -> Status {
  // Nothing but both signatures gets a menu called cleared.
  claim (result is :cleared) == (@approval.is_complete() and not @is_served)

  if @is_served { return :served }
  if @approval.is_complete() { return :cleared }
  if @override is not none { return :overridden }
  if @is_released { :needs_clearance } else { :draft }
}
