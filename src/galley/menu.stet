// The menu for one meal.
part menu/oil_changes, menu/old_menus, menu/prepared, menu/privacy, menu/taken_off, menu/withdrawal

import bitset { BitSet }
import error
import json
import time { Date }
import server/store
import ./allergens { Warnings }
import ./approval { Approval, Signature }
import ./cookbook { Cookbook, Loads, Selection }
import ./dish { Dish, Leftover }
import ./exposure { Exposure }
import ./fryer { FryerNumber, Frying }
import ./ingredient { Number }
import ./lot { Lot }
import ./meal { Meal, Span }
import ./pantry { Pantry }
import ./profile { Gap, Profile, Serving }
import ./substitution { Cutoff, Substitution }

pub const max_open_menus = 84  // three weeks of four sittings a day
const max_dishes = 40

pub type Reason = Text
  where not it.is_blank() and it.size <= 2_000, "must be 1 to 2,000 bytes of text"

pub data Override is json.Json { by: Signature, reason: Reason }

pub type Menu {
  pub readonly meal: Meal,
  pub readonly dishes: List<Dish> = [],
  pub readonly gaps: List<Gap> = [],
  pub readonly pending_substitutions: List<Text> = [],

  // This goes up whenever the dishes, their warnings or the gaps change.
  pub readonly revision: Int,
  pub readonly approval: Approval = Approval(),  // of this revision
  pub readonly override: Override? = none,       // of this revision

  // Whether cards have ever been issued. From then on, cooking may have begun.
  pub readonly is_released: Bool = false,
  pub readonly is_served: Bool = false,

  // What this meal puts into each fryer.
  pub readonly fried: Map<FryerNumber, BitSet> = Map(),

  // Where that came from, for all of the fryers together. It leaves out what's from recorded uses.
  pub readonly fried_from: Lot = Lot {},

  // What the last card said, for each dish that had one when it was taken off the menu.
  removed_cards: Map<Text, Warnings> = Map(),

  // All that had reached the batches that were taken off the menu after its release, by recipe.
  pub readonly removed_batches: Map<Text, Exposure> = Map(),
  pub readonly taken_off: List<TakenOff> = [],  // those that may be in the oil

  // The oil that each of these fryers is to be filled with, just before this meal.
  pub readonly oil_changes: Map<FryerNumber, Number> = Map(),

  // This is how the history tells a plan that was carried out from one that was cancelled.
  pub readonly oil_changes_made: Int = 0,

  // Whether an oil change is planned for this meal or an earlier one.
  pub readonly awaits_oil: Bool = false,
}
  // A menu stays cleared only while it has no gaps, and each dish has the card that was signed for.
  claim if @approval.is_complete() {
    @gaps.is_empty() and every each in @dishes { each.card == :standing(each.warnings) }
  }

pub Menu is store.Row

pub fn Menu.new(meal: Meal, revision: Int) -> Menu { Menu { meal, revision } }

pub fn Menu.dish(self, recipe: Str) -> read Dish? {
  @dishes.first_where(each => each.recipe == recipe)
}

pub fn Menu.add_dish(edit self, take new: Dish) {
  claim if succeeds { @dishes.last() is some(added) and added.follows(old new) }
  claim if succeeds { @revision > old @revision and @approval.is_unsigned() }

  if @dish(new.recipe) is not none {
    fail error.conflict("that dish is already on the menu", code: "duplicate_dish")
  }

  if @dishes.size >= max_dishes { fail error.conflict("the menu is full", code: "over_limit") }
  @start_revision()
  if @removed_cards.swap_remove(new.recipe) is some(printed) { new.remember_card(printed) }
  @dishes.push(new)
}

pub fn Menu.remove_dish(edit self, recipe: Str, book: Cookbook) {
  claim if succeeds { @revision > old @revision and @approval.is_unsigned() }
  claim if succeeds and old @is_released {
    (old self).dish(recipe) is some(removed)
      and @removed_batches.get(recipe) is some(kept)
      and kept.includes(removed.exposure)
  }

  claim every id, was in old @removed_batches {
    @removed_batches.get(id) is some(kept) and kept.includes(was)
  }

  at = error.found(@dishes.find_where(each => each.recipe == recipe))
  @start_revision()
  removed = @dishes.remove(at)
  if removed.card.last_printed() is some(printed) { @removed_cards[recipe] = printed }
  if @is_released {
    var batches = @removed_batch(recipe) else Exposure {}
    batches.add_all(removed.exposure)
    @removed_batches[recipe] = batches
    if removed.is_fried {
      @taken_off.push_unique(TakenOff { batch: removed, fryers: book.makeup(recipe).food.fryers })
    }
  }
}

fn Menu.removed_batch(self, recipe: Str) -> Exposure? {
  var food = copy try @removed_batches.get(recipe)

  // Earlier builds didn't save which meals its leftovers were from, or when they were released.
  if not food.leftover_recipes.is_empty() {
    if food.leftover_meals is none { food.add_leftover_meals(Span { until: @meal }) }
    if food.cutoff is none { food.cutoff = Moment.epoch() }
  }

  food
}

// All that may be in a dish's leftovers. Nothing says which batch they're from.
pub fn Menu.left_of(self, recipe: Str) -> Exposure? {
  claim if @dish(recipe) is some(each) { result is some(food) and food.includes(each.exposure) }
  claim if @removed_batches.get(recipe) is some(removed) {
    result is some(food) and food.includes(removed)
  }

  planned = @dish(recipe) else return @removed_batch(recipe)
  var food = copy planned.exposure
  food.add_all(planned.inherited)  // Some of that may be newer than its last trace.
  if @removed_batch(recipe) is some(removed) { food.add_all(removed) }
  food
}

// Gives each dish more from its leftovers.
pub fn Menu.inherit(edit self, foods: [Exposure]) {
  require foods.size == @dishes.size

  for at, edit each in @dishes { each.inherit(foods[at]) }
}

// Catches up with the dishes that this menu uses leftovers of. One that isn't in `earlier` has been
// served or taken off its menu, and so can only gain what its recipes now call for.
pub fn Menu.follow_leftovers(
  edit self,
  earlier: [Menu],
  book: Cookbook,
  in_force: Map<Text, Substitution>,
) {
  claim every each in @dishes { has_leftovers(each, earlier) }
  claim every each in @dishes { each.has_corrections(book, in_force) }
  claim @follows(old self) and identical(self, Menu { ..old self, dishes: @dishes })
  claim every at, each in @dishes { identical(each.exposure, (old @dishes)[at].exposure) }
  claim every at, each in @dishes { each.is_prepared_as((old @dishes)[at]) }

  shared = @shared_leftovers(book)
  for edit each in @dishes {
    inherit_leftovers(edit each, earlier)
    each.correct_leftovers(book, shared, in_force)
  }
}

// The recipes that are within every dish that has leftovers. Long chains share most of theirs.
fn Menu.shared_leftovers(self, book: Cookbook) -> Selection {
  claim book.has_filled(result)

  first = @dishes.first_where(each => not each.leftovers.is_empty())
  var numbers = copy first?.inherited.leftover_recipes else BitSet.new()
  for each in @dishes {
    if not each.leftovers.is_empty() { numbers.retain_all(each.inherited.leftover_recipes) }
  }

  Selection { ingredients: book.ingredients_of(numbers), numbers }
}

fn inherit_leftovers(edit heir: Dish, earlier: [Menu]) {
  claim has_leftovers(heir, earlier) and heir.follows(old heir)
  claim heir.card == old heir.card
    and heir.warnings == old heir.warnings
    and heir.is_prepared_as(old heir)
    and identical(heir.exposure, old heir.exposure)

  leftovers = copy heir.leftovers
  for at, leftover in leftovers {
    invariant every done in leftovers[..at] {
      if source_of(done, earlier) is some(source) { heir.inherited.includes(source.exposure) }
    }

    source = find_source(leftover, earlier) else continue
    heir.inherit(source.exposure)
  }
}

pub spec fn source_of(leftover: Leftover, earlier: [Menu]) -> Dish? {
  at = earlier.find_where(
    other => other.meal.date == leftover.date and other.meal.sitting == leftover.sitting
  ) else return none
  dishes = earlier[at].dishes
  place = dishes.find_where(each => each.recipe == leftover.recipe) else return none
  dishes[place]
}

fn find_source(leftover: Leftover, earlier: [Menu]) -> read Dish? {
  claim identical(result, source_of(leftover, earlier))

  source_menu = try earlier.first_where(other => other.meal == leftover.meal())
  source_menu.dish(leftover.recipe)
}

// Whether a dish has inherited all that has reached each dish that it uses leftovers of.
pub spec fn has_leftovers(heir: Dish, earlier: [Menu]) -> Bool {
  every leftover in heir.leftovers {
    if source_of(leftover, earlier) is some(source) { heir.inherited.includes(source.exposure) }
  }
}

// Whether this is the same meal as `was`, with the same plans and dishes and no new card.
pub spec fn Menu.follows(self, was: Menu) -> Bool {
  @meal == was.meal
    and identical(@oil_changes, was.oil_changes)
    and @dishes.size == was.dishes.size
    and every at, each in @dishes { each.follows(was.dishes[at]) }
}

// Whether this still has all that may have been cooked for `was`.
pub spec fn Menu.remembers(self, was: Menu) -> Bool {
  not was.is_released
    or (fryer.includes_frying(@fried, was.fried)
      and @dishes.size == was.dishes.size
      and every at, each in @dishes { each.exposure.includes(was.dishes[at].exposure) })
}

pub spec fn Menu.frying(self) -> Frying { @fried }

// What may be in each fryer because of this meal, even if its dish has since left the menu.
pub fn Menu.already_fried(self) -> Frying {
  if @is_released { @fried } else { Map() }
}

// What reaches each of a menu's dishes, and what the meal puts into each fryer.
pub data Trace { exposures: List<Exposure>, fried: Frying, fried_from: Lot = Lot {} }

pub fn Menu.retrace(edit self, trace: Trace, pantry: Pantry, profiles: Map<Text, Profile>) {
  require trace.exposures.size == @dishes.size

  claim @dishes.size == old @dishes.size
  claim every at, each in @dishes {
    each.warnings == pantry.warnings(each.exposure) and every number: Int {
      if trace.exposures[at].has(number) { each.exposure.has(number) }
    }
  }

  claim @follows(old self) and identical(@fried, trace.fried)
  claim if fryer.includes_frying(trace.fried, old @fried) { @remembers(old self) }
  claim every at, each in @dishes {
    each.exposure.includes(trace.exposures[at])
      and pantry.warns_of(each.exposure, each.warnings)
      and identical(each.inherited, (old @dishes)[at].inherited)
      and each.is_prepared_as((old @dishes)[at])
  }

  claim every at, each in @dishes {
    if not @is_released or trace.exposures[at].has_lots_of((old @dishes)[at].exposure) {
      trace.exposures[at].has_lots_of(each.exposure)
    }
  }

  claim @gaps.is_empty() == profile.feeds_everyone(profiles, @meal.date, servings(@dishes))
  claim @gaps == profile.gaps_among(profiles.entry_list(), @meal.date, servings(@dishes))
  claim identical(@dishes, (old self).retraced_dishes(trace, pantry))

  // No signature outlasts a change to the warnings that it was given for.
  claim if @revision == old @revision {
    every at, each in @dishes { each.warnings == (old @dishes)[at].warnings }
  } else {
    @approval.is_unsigned()
  }

  dishes = @retraced_dishes(trace, pantry)
  gaps = profile.gaps(profiles, @meal.date, servings(dishes))
  if servings(dishes) != servings(@dishes) or gaps != @gaps { @start_revision() }
  @dishes = dishes
  @gaps = gaps
  @fried = trace.fried
  @fried_from = trace.fried_from
}

fn Menu.retraced_dishes(self, trace: Trace, pantry: Pantry) -> List<Dish> {
  require trace.exposures.size == @dishes.size

  claim result.size == @dishes.size
  claim every at, each in result {
    each.warnings == pantry.warnings(each.exposure) and every number: Int {
      if trace.exposures[at].has(number) { each.exposure.has(number) }
    }
  }

  claim every at, each in result {
    each.exposure.includes(trace.exposures[at]) and pantry.warns_of(each.exposure, each.warnings)
  }

  claim every at, each in result {
    each.follows(@dishes[at])
      and identical(each.inherited, @dishes[at].inherited)
      and each.is_prepared_as(@dishes[at])
      and (if @is_released { each.exposure.includes(@dishes[at].exposure) })
  }

  claim every at, each in result {
    if not @is_released or trace.exposures[at].has_lots_of(@dishes[at].exposure) {
      trace.exposures[at].has_lots_of(each.exposure)
    }
  }

  claim every at, each in result {
    was = @dishes[at]
    if was.card == :standing(was.warnings) and each.warnings == was.warnings {
      each.card == was.card
    }
  }

  var dishes = copy @dishes
  for at, edit each in dishes { each.retrace(trace.exposures[at], pantry, @is_released) }
  dishes
}

pub fn Menu.note_pending(edit self, in_force: Map<Text, Substitution>) {
  claim identical(self, Menu { ..old self, pending_substitutions: @pending_substitutions })

  var used = BitSet.new()
  for each in @dishes { used.add_all(each.exposure.ingredients) }
  @pending_substitutions = in_force.filter_map((id, each) => {
    is_used = used.has(each.original) and each.meals.has(@meal)
    if is_used and not each.approval.is_complete() { some(copy id) } else { none }
  })
}

pub fn Menu.prepare(
  edit self,
  book: Cookbook,
  in_force: Map<Text, Substitution>,
  last_approval: Moment,
) {
  claim every each in @dishes {
    each.knows_if_fried(book) and each.is_prepared(book, in_force, @meal)
  }

  claim @follows(old self) and identical(self, Menu { ..old self, dishes: @dishes })
  claim every at, each in @dishes { identical(each.exposure, (old @dishes)[at].exposure) }

  cutoff = if @is_released { some(last_approval) } else { none }
  for edit each in @dishes { each.prepare(book, in_force, @meal, cutoff) }
}

pub fn servings(dishes: [Dish]) -> List<Serving> {
  claim result.size == dishes.size and every at, each in dishes {
    result[at].course == each.course and result[at].warnings == each.warnings
  }

  dishes.map(each => Serving { course: each.course, warnings: each.warnings })
}

fn Menu.start_revision(edit self) {
  @approval = Approval()
  @override = none
  @revision += 1
}

// Why a menu can't be signed.
pub type Obstacle = substitution_pending | missing_course | no_full_meal

pub fn Menu.obstacles(self) -> List<Obstacle> {
  Obstacle.all.filter(obstacle => match obstacle {
    :substitution_pending => not @pending_substitutions.is_empty()
    :missing_course => not profile.missing_courses(servings(@dishes), []).is_empty()
    :no_full_meal => not @gaps.is_empty()
  })
}

// The second signature clears the menu, and issues its cards.
pub fn Menu.sign(edit self, revision: Int, signature: Signature) {
  claim if succeeds {
    revision == old @revision and @gaps.is_empty() and @pending_substitutions.is_empty()
  }

  // One signature puts up no card.
  claim if not @approval.is_complete() { identical(@dishes, old @dishes) }

  @check_revision(revision)
  if @obstacles().first() is some(obstacle) { fail obstacle.refusal() }

  var approval = copy @approval
  approval.sign(signature)
  if approval.is_complete() {
    for edit each in @dishes { each.issue_card() }
    @is_released = true
  }

  @approval = approval
}

// Releases the menu whatever stands in the way, without its signatures.
pub fn Menu.release_in_emergency(edit self, revision: Int, override: Override) {
  // Nothing but these keeps the crew from their meal.
  claim succeeds
    == (revision == old @revision
      and not (old @dishes).is_empty()
      and not (old @approval).is_complete()
      and old @override is none)

  // Every dish gets a card, which has all of the dish's warnings and all of its last card's.
  claim @dishes.size == old @dishes.size
  claim if succeeds {
    every at, was in old @dishes {
      @dishes[at].card is :standing(printed)
        and @dishes[at].warnings == was.warnings
        and printed.covers(was.warnings)
        and printed.covers(was.card.last_printed() else Warnings {})
    }
  }

  claim @gaps == old @gaps
    and @pending_substitutions == old @pending_substitutions
    and @approval == old @approval

  @check_revision(revision)
  if @dishes.is_empty() {
    fail error.conflict("the menu has no dishes", code: "empty_menu")
  }

  if @approval.is_complete() or @override is not none {
    fail error.conflict("the menu is already released as it stands", code: "already_released")
  }

  for edit each in @dishes { each.issue_emergency_card() }
  @is_released = true
  @override = override
}

fn Menu.check_revision(self, seen: Int) {
  if seen != @revision {
    fail error.conflict("the menu has changed", code: "stale_revision")
  }
}

fn Obstacle.refusal(self) -> error.Error {
  match self {
    :substitution_pending =>
      error.conflict("a substitution is waiting for approval", code: "substitution_pending")
    :missing_course => error.conflict("a menu needs a main and a side", code: "missing_course")
    :no_full_meal => error.conflict("someone aboard has no full meal", code: "no_full_meal")
  }
}

pub fn Menu.retract_signature(edit self, member_id: Str) { @approval.retract(member_id) }

pub fn Menu.end_service(edit self) {
  claim succeeds == (old @is_released and not old @awaits_oil)

  if not @is_released {
    fail error.conflict("the menu was never released", code: "not_released")
  }

  if @awaits_oil {
    fail error.conflict("a planned oil change hasn't been made", code: "oil_change_due")
  }

  @is_served = true
}

pub fn Menu.reopen(edit self) {
  claim succeeds == old @is_served
  claim if succeeds {
    not @is_served and @revision > old @revision and @approval.is_unsigned() and @override is none
  }

  // No card is up, and nothing is forgotten of the food, its frying or its last cards.
  claim @is_released == old @is_released and identical(@fried, old @fried)
  claim @dishes.size == old @dishes.size
  claim if succeeds {
    every at, was in old @dishes {
      now = @dishes[at]
      now.card is not :standing(_)
        and now.card.last_printed() == was.card.last_printed()
        and now.follows(was)
        and identical(now.exposure, was.exposure)
        and now.warnings == was.warnings
    }
  }

  if not @is_served {
    fail error.conflict("that meal isn't over", code: "not_served")
  }

  @start_revision()
  for edit each in @dishes { each.withdraw_card() }
  @is_served = false
}

// Whether this is a served menu that's open again, with nothing released and nothing forgotten.
pub fn Menu.is_reopening_of(self, was: Menu) -> Bool {
  @status() is :needs_clearance
    and @revision > was.revision
    and @approval.signatures().is_empty()
    and @dishes.all(each => each.card is not :standing(_))
    and @keeps_warnings_of(was)
    and was.dishes.all(each => {
      @dish(each.recipe) is some(now)
        and now.exposure.ingredients.has_all(each.exposure.ingredients)
        and now.exposure.traces.has_all(each.exposure.traces)
    })
}

// A menu that needs clearance has changed since its release. The cards that are still right stay
// up.
pub type Status = draft | cleared | overridden | needs_clearance | served

pub fn Menu.status(self) -> Status {
  // Nothing but both signatures gets a menu called cleared.
  claim (result is :cleared) == (@approval.is_complete() and not @is_served)

  if @is_served { return :served }
  if @approval.is_complete() { return :cleared }
  if @override is not none { return :overridden }
  if @is_released { :needs_clearance } else { :draft }
}

// What someone at the serving line can choose from, going by the cards.
pub fn Menu.servings_on_line(self) -> List<Serving> {
  @dishes.filter_map(each => {
    if @holds(each) { return none }
    :standing(printed) = each.card else return none
    Serving { course: each.course, warnings: printed }
  })
}

// What a dish's last card said, even if that was withdrawn or the dish has left the menu.
fn Menu.last_card(self, recipe: Str) -> Warnings? {
  if @dish(recipe) is some(each) {
    each.card.last_printed()
  } else {
    copy @removed_cards.get(recipe)
  }
}

// Whether each dish's last card has all the warnings that it had on an earlier copy of the menu.
pub fn Menu.keeps_warnings_of(self, was: Menu) -> Bool {
  recipes = was.dishes.map(each => copy each.recipe[..]) + was.removed_cards.keys()
  recipes.all(recipe => {
    printed = was.last_card(recipe) else return true
    @last_card(recipe) is some(now) and now.covers(printed)
  })
}

// Whether whoever signed an earlier copy of the menu would be signing the same thing now.
pub fn Menu.reads_as(self, was: Menu) -> Bool {
  @dishes.map(each => (each.recipe, each.course, each.warnings))
      == was.dishes.map(each => (each.recipe, each.course, each.warnings))
    and @gaps == was.gaps
}

// The dishes that have no card up, including those that had one and have left the menu.
pub fn Menu.off_the_line(self) -> List<Text> {
  claim every each in @dishes { @shows_card(each) or result.has(each.recipe) }

  var recipes = List<Text>()
  for each in @dishes {
    if not @shows_card(each) { recipes.push(each.recipe) }
  }

  recipes + @removed_cards.keys()
}
