// A substitution puts one ingredient in place of another, in every recipe that's cooked for the
// meals that it covers, until it's ended.
import bitset { BitSet }
import error
import ./allergens { Allergen, Warnings }
import ./approval { Approval }
import ./exposure { Exposure }
import ./ingredient { Ingredient, Number }
import ./meal { Meal, Span }

pub const max_substitutions = 500

pub data Substitution {
  original: Number,
  substitute: Number,
  filed_at: Moment,
  approval: Approval,
  meals: Span = Span {},

  // From the first to the last of those meals whose food had taken the original into a fryer by the
  // time this was filed. Any that's fried afterward takes the substitute in with it.
  already_fried: Span? = none,

  // This is later than every approval before it, whatever the clock said. It means nothing until
  // the approval is complete.
  approved_at: Moment = Moment.epoch(),
}

// What decides which substitutions apply to some ingredients.
pub data Cooking { meals: Span, cutoff: Cutoff = none }

// The time of the last approval that came before some food was on a released menu. A later one
// can't take anything out of it. A draft's food has none.
pub type Cutoff = Moment?

pub fn earlier_of(one: Cutoff, other: Cutoff) -> Cutoff {
  if is_by(one, other) { one } else { other }
}

pub fn is_by(one: Cutoff, other: Cutoff) -> Bool {
  last = other else return true
  one is some(first) and first <= last
}

// A fryer may be topped up at any time.
pub const topping_up = Cooking { meals: meal.all_meals }

pub fn Substitution.covers(self, cooking: Cooking) -> Bool { @meals.has_any(cooking.meals) }

// Whether any of these meals had taken its original into a fryer by the time that it was filed.
fn Substitution.was_fried_at(self, meals: Span) -> Bool {
  @already_fried is some(fried) and fried.has_any(meals)
}

// Whether it covers this meal, at which its substitute has none of its own. That's so when it's
// filed.
pub spec fn Substitution.is_last_link(
  self,
  served_at: Meal,
  in_force: Map<Text, Substitution>,
) -> Bool {
  @meals.has(served_at) and every _, each in in_force {
    each.original != @substitute or not each.meals.has(served_at)
  }
}

// Whether the original is left out.
fn Substitution.replaces_in(self, cooking: Cooking) -> Bool {
  @approval.is_complete() and @meals.has_all(cooking.meals) and is_by(@approved_at, cooking.cutoff)
}

// An original's unchecked label might hide anything, but that doesn't excuse the substitute.
pub fn adds_allergen(original: Ingredient, substitute: Ingredient) -> Bool {
  claim if not substitute.is_checked { result }
  claim every allergen: Allergen {
    if substitute.label.names(allergen) and not original.label.names(allergen) { result }
  }

  // Someone who risks a "may contain" may not be able to eat a "contains".
  claim every allergen in substitute.label.contains {
    original.label.contains.has(allergen) or result
  }

  // Nothing else counts, so a like-for-like substitute takes no card off the line.
  claim if substitute.is_checked
      and substitute.label.contains.all(allergen => original.label.contains.has(allergen))
      and substitute.label.may_contain.all(allergen => original.label.names(allergen)) {
    not result
  }

  declared = Warnings { contains: original.label.contains, may_contain: original.label.may_contain }
  not declared.covers(substitute.warnings())
}

pub fn check_fits(in_force: [Substitution], new: Substitution) {
  claim succeeds
    == (in_force.size < max_substitutions and every each in in_force {
      if each.meals.has_any(new.meals) {
        each.original != new.original and each.original != new.substitute
      }
    })

  rivals = in_force.filter(each => each.meals.has_any(new.meals))
  if rivals.any(each => each.original == new.original) {
    fail error.conflict("that ingredient already has a substitute", code: "already_substituted")
  }

  // This also keeps a meal's substitutions from going round in a circle, and leaving nothing to
  // trace.
  if rivals.any(each => each.original == new.substitute) {
    fail error.conflict("the substitute has itself been replaced", code: "substitute_replaced")
  }

  if in_force.size >= max_substitutions {
    fail error.conflict("there are too many substitutions", code: "over_limit")
  }
}

// Whether a substitution that has just been filed, and then traced, gets into this food.
pub fn Substitution.reaches(self, food: Exposure) -> Bool {
  claim result == [@original, @substitute].all(
    number => food.ingredients.has(number) or food.traces.has(number)
  )

  food.has(@original) and food.has(@substitute)
}

// Whether the food has its original from a fryer, even one that its recipe no longer uses.
pub fn Substitution.reaches_by_oil(self, food: Exposure) -> Bool {
  food.oil.has_from(@original, @meals)
    or (@already_fried is some(meals) and food.shared.has_from(@original, meals))
}

// Whether a chain of at most `steps` substitutions leads from `written` to `number`.
spec fn leads_to(
  written: Int,
  number: Int,
  in_force: Map<Text, Substitution>,
  cooking: Cooking,
  steps: Int,
) -> Bool {
  number == written
    or (steps > 0 and any _, each in in_force {
      each.substitute == number
        and each.covers(cooking)
        and leads_to(written, each.original, in_force, cooking, steps - 1)
    })
}

// Whether `number` may go into the pot at any of these meals when a recipe calls for `written`.
pub spec fn is_cooked_for(
  written: Int,
  number: Int,
  in_force: Map<Text, Substitution>,
  cooking: Cooking,
) -> Bool {
  opaque
  not is_replaced(number, in_force, cooking)
    and any steps: Int { leads_to(written, number, in_force, cooking, steps) }
}

// What may go into the pot at any of these meals when a recipe calls for `written`. Unless a
// substitution is approved for them all, that's both the original and its substitute. A substitute
// may have a substitute of its own.
pub fn as_cooked(written: BitSet, in_force: Map<Text, Substitution>, cooking: Cooking) -> BitSet {
  // Only an approved substitution that covers all of the meals takes an ingredient out.
  claim every number: Int {
    if written.has(number) { result.has(number) or is_replaced(number, in_force, cooking) }
  }

  // A substitute is in wherever its original was written or is still in.
  claim every _, each in in_force {
    if (written.has(each.original) or result.has(each.original)) and each.covers(cooking) {
      result.has(each.substitute) or is_replaced(each.substitute, in_force, cooking)
    }
  }

  // That goes on down a chain of substitutes, however long it is.
  claim every ingredient: Int {
    every number: Int {
      if (written.has(ingredient) or result.has(ingredient))
          and is_cooked_for(ingredient, number, in_force, cooking) {
        result.has(number)
      }
    }
  }

  var food = with_substitutes(written, in_force, each => each.covers(cooking))
  proof has_every_substitute(food, in_force, cooking)
  food.remove_all(replaced(in_force, cooking))
  food
}

// What may be in some oil that has these traces from these meals. No approval takes anything out of
// oil, and food that's fried after a substitution is filed takes the substitute in by itself.
pub fn as_left_in_oil(traces: BitSet, in_force: Map<Text, Substitution>, meals: Span) -> BitSet {
  claim result.has_all(traces)
  claim every _, each in in_force {
    if result.has(each.original) and each.was_fried_at(meals) { result.has(each.substitute) }
  }

  with_substitutes(traces, in_force, each => each.was_fried_at(meals))
}

fn with_substitutes(
  written: BitSet,
  in_force: Map<Text, Substitution>,
  applies: pure fn(Substitution) -> Bool,
) -> BitSet {
  claim result.has_all(written)
  claim every _, each in in_force {
    if result.has(each.original) and applies(each) { result.has(each.substitute) }
  }

  // A chain for one meal can only be filed in order, so one pass is usually enough.
  var food = copy written
  for _, each in in_force {
    if food.has(each.original) and applies(each) { food.add(each.substitute) }
  }

  while in_force.any(
    (_, each) => food.has(each.original) and not food.has(each.substitute) and applies(each)
  ) {
    add_chained_substitutes(edit food, in_force, applies)
  }

  food
}

// Substitutions for different meals can form a chain in any order, so going round them all until
// nothing changes could take a round for each link.
fn add_chained_substitutes(
  edit food: BitSet,
  in_force: Map<Text, Substitution>,
  applies: pure fn(Substitution) -> Bool,
) {
  claim food.has_all(old food)

  var links = List<(Number, Number)>(), found = List<Number>()
  for _, each in in_force {
    if not applies(each) { continue }
    links.push((each.original, each.substitute))
    if food.has(each.original) { found.push(each.substitute) }
  }

  links.sort_by_int(link => link.0)
  while found.pop() is some(number) {
    if not food.add(number) { continue }
    for (original, substitute) in links[links.partition_point(link => link.0 < number)..] {
      if original != number { break }
      found.push(substitute)
    }
  }
}

fn replaced(in_force: Map<Text, Substitution>, cooking: Cooking) -> BitSet {
  claim every number: Int {
    if result.has(number) { is_replaced(number, in_force, cooking) }
  }

  var originals = BitSet.new()
  for _, each in in_force {
    if each.replaces_in(cooking) { originals.add(each.original) }
  }

  originals
}

pub spec fn is_replaced(number: Int, in_force: Map<Text, Substitution>, cooking: Cooking) -> Bool {
  any _, each in in_force { each.original == number and each.replaces_in(cooking) }
}

proof fn has_every_substitute(food: BitSet, in_force: Map<Text, Substitution>, cooking: Cooking) {
  require every _, each in in_force {
    if food.has(each.original) and each.covers(cooking) { food.has(each.substitute) }
  }

  claim every written: Int {
    every number: Int {
      if food.has(written) and is_cooked_for(written, number, in_force, cooking) {
        food.has(number) and not is_replaced(number, in_force, cooking)
      }
    }
  } by {
    prove every steps: Int {
      if food.has(written) and leads_to(written, number, in_force, cooking, steps) {
        food.has(number)
      }
    } by {
      has_chained_substitute(food, written, number, in_force, cooking, steps)
    }
  }
}

proof fn has_chained_substitute(
  food: BitSet,
  written: Int,
  number: Int,
  in_force: Map<Text, Substitution>,
  cooking: Cooking,
  steps: Int,
) {
  require every _, each in in_force {
    if food.has(each.original) and each.covers(cooking) { food.has(each.substitute) }
  }

  claim if food.has(written) and leads_to(written, number, in_force, cooking, steps) {
    food.has(number)
  }

  if steps > 0 {
    prove every _, each in in_force {
      if food.has(written) and leads_to(written, each.original, in_force, cooking, steps - 1) {
        food.has(each.original)
      }
    } by {
      has_chained_substitute(food, written, each.original, in_force, cooking, steps - 1)
    }
  }
}

// Until a substitution is approved, either ingredient may go into the pot.
pub proof fn cooks_both(filed: Substitution, in_force: Map<Text, Substitution>, cooking: Cooking) {
  require any _, each in in_force { each == filed }
  require filed.covers(cooking)
  require not is_replaced(filed.original, in_force, cooking)
    and not is_replaced(filed.substitute, in_force, cooking)

  claim is_cooked_for(filed.original, filed.original, in_force, cooking)
  claim is_cooked_for(filed.original, filed.substitute, in_force, cooking)

  prove leads_to(filed.original, filed.substitute, in_force, cooking, 1)
}

pub proof fn keeps_original(
  original: Int,
  in_force: Map<Text, Substitution>,
  cooking: Cooking,
  uncovered: Meal,
) {
  claim if cooking.meals.has(uncovered)
      and every _, each in in_force { each.original != original or not each.meals.has(uncovered) } {
    is_cooked_for(original, original, in_force, cooking)
  }
}

pub proof fn cooks_substitute(
  filed: Substitution,
  in_force: Map<Text, Substitution>,
  cooking: Cooking,
  covered: Meal,
) {
  require any _, each in in_force { each == filed }
  require filed.is_last_link(covered, in_force)

  claim if cooking.meals.has(covered) {
    is_cooked_for(filed.original, filed.substitute, in_force, cooking)
  }

  if cooking.meals.has(covered) {
    prove leads_to(filed.original, filed.substitute, in_force, cooking, 1)
  }
}

// Whether no substitution for this ingredient was approved by then.
pub spec fn is_approved_after(
  original: Int,
  cutoff: Cutoff,
  in_force: Map<Text, Substitution>,
) -> Bool {
  cutoff is some(last) and every _, each in in_force {
    each.original != original or not each.approval.is_complete() or each.approved_at > last
  }
}

pub proof fn keeps_released_original(
  original: Int,
  in_force: Map<Text, Substitution>,
  cooking: Cooking,
) {
  claim if is_approved_after(original, cooking.cutoff, in_force) {
    is_cooked_for(original, original, in_force, cooking)
  }
}
