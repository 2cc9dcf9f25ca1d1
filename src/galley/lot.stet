// Some ingredients, and the meals that they came from. It doesn't say which came from which, so
// each counts as being from them all.
import bitset { BitSet }
import ./meal { Meal, Span }
import ./substitution { as_cooked, Cooking, Cutoff, Substitution }

pub data Lot { ingredients: BitSet = BitSet.new(), meals: Span? = none }

pub spec fn Lot.includes(self, other: Lot) -> Bool {
  (every number: Int {
    if other.ingredients.has(number) { @ingredients.has(number) }
  })
    and every served_at: Meal {
      if other.is_from(served_at) { @is_from(served_at) }
    }
}

pub spec fn Lot.is_from(self, served_at: Meal) -> Bool { is_among(served_at, @meals) }

pub spec fn Lot.has_at(self, ingredient: Int, served_at: Meal) -> Bool {
  @ingredients.has(ingredient) and @is_from(served_at)
}

spec fn is_among(served_at: Meal, meals: Span?) -> Bool {
  opaque
  meals is some(known) and known.has(served_at)
}

pub fn Lot.add_all(edit self, other: Lot) {
  claim @includes(other) and @includes(old self)
  claim if (old self).includes(other) { (old self).includes(self) }

  // A span has its own ends, so joining one that's within this adds no meal between them.
  prove if other.meals?.from is some(first) { other.is_from(first) }
  prove if other.meals?.until is some(last) { other.is_from(last) }
  @ingredients.add_all(other.ingredients)
  if other.meals is some(meals) { @meals = meals.joined_with(@meals else meals) }
}

// Whether it may have this ingredient from any of these meals.
pub fn Lot.has_from(self, ingredient: Int, meals: Span) -> Bool {
  @ingredients.has(ingredient) and @meals is some(own) and meals.has_any(own)
}

// The part of it that's among these ingredients.
pub fn Lot.among(self, food: BitSet) -> Lot {
  if not @ingredients.has_any(food) { return Lot {} }
  var found = copy self
  found.ingredients.retain_all(food)
  found
}

// Adds all that may have been cooked in place of its ingredients, and returns that.
pub fn Lot.add_substitutes(edit self, in_force: Map<Text, Substitution>, cutoff: Cutoff) -> BitSet {
  claim @includes(old self)
  claim every _, each in in_force {
    every covered: Meal {
      if each.is_last_link(covered, in_force) and @has_at(each.original, covered) {
        result.has(each.substitute)
      }
    }
  }

  meals = @meals else return BitSet.new()
  cooked = as_cooked(@ingredients, in_force, Cooking { meals, cutoff })
  @ingredients.add_all(cooked)
  cooked
}

// Does the same for a lot that only came through shared oil.
pub fn Lot.add_substitutes_in_oil(edit self, in_force: Map<Text, Substitution>) -> BitSet {
  claim @includes(old self)
  claim every _, each in in_force {
    every covered: Meal {
      if each.already_fried is some(meals)
          and meals.has(covered)
          and @has_at(each.original, covered) {
        result.has(each.substitute)
      }
    }
  }

  traces = substitution.as_left_in_oil(@ingredients, in_force, @meals else return BitSet.new())
  @ingredients.add_all(traces)
  traces
}

// Adds a substitute if it may have the original from a covered meal, and says whether it did.
pub fn Lot.add_substitute(edit self, filed: Substitution) -> Bool {
  if not @has_from(filed.original, filed.meals) { return false }
  @ingredients.add(filed.substitute)
  true
}
