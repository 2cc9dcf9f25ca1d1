// The ingredients that have reached a dish or a fryer's oil. It keeps ingredients and not their
// allergens, so that a label that's checked or corrected later still counts.
import bitset { BitSet }
import ./lot { Lot }
import ./meal { Meal, Span }
import ./substitution { Cutoff, Substitution }

pub data Exposure {
  ingredients: BitSet = BitSet.new(),  // what it's made of
  traces: BitSet = BitSet.new(),       // what it has shared oil with

  // The recipes of the leftovers in it, at any depth, by their numbers in the cookbook. A recipe
  // that's corrected later counts too.
  leftover_recipes: BitSet = BitSet.new(),
  leftover_meals: Span? = none,  // from the oldest of those leftovers to the newest

  oil: Lot = Lot {},     // those of its ingredients that any part of it was fried in
  shared: Lot = Lot {},  // those of its traces that a menu put in the oil, and not a recorded use

  cutoff: Cutoff = none,  // the earliest of any batch that's in it
}

pub spec fn Exposure.includes(self, other: Exposure) -> Bool {
  (every number: Int {
    if other.ingredients.has(number) { @ingredients.has(number) }
  })
    and every number: Int {
      if other.traces.has(number) { @traces.has(number) }
    }
    and every number: Int {
      if other.leftover_recipes.has(number) { @leftover_recipes.has(number) }
    }
    and @spans(other.leftover_meals)
    and @oil.includes(other.oil)
    and @shared.includes(other.shared)
    and substitution.is_by(@cutoff, other.cutoff)
}

pub fn Exposure.spans(self, meals: Span?) -> Bool {
  wanted = meals else return true
  @leftover_meals is some(known) and known.has_all(wanted)
}

pub fn Exposure.add_all(edit self, other: Exposure) {
  claim @includes(other) and @includes(old self)
  claim if (old self).includes_oil_origins(other) { (old self).includes_oil_origins(self) }

  @ingredients.add_all(other.ingredients)
  @traces.add_all(other.traces)
  @leftover_recipes.add_all(other.leftover_recipes)
  if other.leftover_meals is some(meals) { @add_leftover_meals(meals) }
  @oil.add_all(other.oil)
  @shared.add_all(other.shared)
  @cutoff = substitution.earlier_of(@cutoff, other.cutoff)
}

// Adds what a meal puts into this oil. `from_menus` says where any of that came from.
pub fn Exposure.add_frying(edit self, food: BitSet, from_menus: Lot) {
  claim @includes(old self) and @traces.has_all(food)

  @traces.add_all(food)
  @shared.add_all(from_menus.among(food))
}

// Takes in all that a fryer holds. Its oil may have been topped up at any meal until this one.
pub fn Exposure.add_fryer(edit self, held: Exposure, served_at: Meal) {
  claim @includes(held) and @includes(old self)

  @add_all(held)
  @oil.add_all(Lot { ingredients: held.ingredients, meals: Span { until: served_at } })
}

// Adds the substitutes for what it has from fryers, even if they've since been drained.
pub fn Exposure.add_oil_substitutes(edit self, in_force: Map<Text, Substitution>) {
  claim @includes(old self) and @has_oil_substitutes(in_force)

  @ingredients.add_all(@oil.add_substitutes(in_force, @cutoff))
  @traces.add_all(@shared.add_substitutes_in_oil(in_force))
}

pub spec fn Exposure.has_oil_substitutes(self, in_force: Map<Text, Substitution>) -> Bool {
  opaque
  every _, each in in_force {
    every covered: Meal {
      (if @oil.has_at(each.original, covered) and each.is_last_link(covered, in_force) {
        @ingredients.has(each.substitute)
      })
        and if @shared.has_at(each.original, covered)
            and each.already_fried is some(meals)
            and meals.has(covered) {
              @traces.has(each.substitute)
            }
    }
  }
}

// Whether it has all that the other records of its frying oil, and of what had shared that.
pub spec fn Exposure.includes_oil_origins(self, other: Exposure) -> Bool {
  @oil.includes(other.oil) and @shared.includes(other.shared)
}

pub fn Exposure.add_leftover_meals(edit self, meals: Span) {
  claim @spans(meals) and @spans(old @leftover_meals)
  claim identical(self, Exposure { ..old self, leftover_meals: @leftover_meals })

  @leftover_meals = meals.joined_with(@leftover_meals else meals)
}

pub fn Exposure.has(self, ingredient: Int) -> Bool {
  @ingredients.has(ingredient) or @traces.has(ingredient)
}

pub fn Exposure.has_all(self, other: Exposure) -> Bool {
  var both = copy self
  both.add_all(other)
  both == self
}

// Keeps just what has to be added to the other.
pub fn Exposure.leave_out(edit self, other: Exposure) {
  @ingredients.remove_all(other.ingredients)
  @traces.remove_all(other.traces)
  @leftover_recipes.remove_all(other.leftover_recipes)
  @oil.ingredients.remove_all(other.oil.ingredients)
  @shared.ingredients.remove_all(other.shared.ingredients)
}

pub fn Exposure.everything(self) -> BitSet {
  var both = copy @ingredients
  both.add_all(@traces)
  both
}
