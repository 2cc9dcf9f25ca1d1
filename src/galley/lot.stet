// Some ingredients, and the meals that they came from. It doesn't say which came from which, so
// each counts as being from them all.
import bitset { BitSet }
import ./meal { Meal, Span }
import ./substitution { Substitution }

pub data Lot { ingredients: BitSet = BitSet.new(), meals: Span? = none }

pub spec fn Lot.includes(self, other: Lot) -> Bool {
  (every number: Int {
    if other.ingredients.has(number) { @ingredients.has(number) }
  })
    and every served_at: Meal {
      if other.is_from(served_at) { @is_from(served_at) }
    }
}

pub spec fn Lot.is_from(self, served_at: Meal) -> Bool { is_among(served_at, @meals) }

spec fn is_among(served_at: Meal, meals: Span?) -> Bool {
  opaque
  meals is some(known) and known.has(served_at)
}

pub fn Lot.add_all(edit self, other: Lot) {
  claim @includes(other) and @includes(old self)

  @ingredients.add_all(other.ingredients)
  if other.meals is some(meals) { @meals = meals.joined_with(@meals else meals) }
}

// Whether it may have this ingredient from any of these meals.
pub fn Lot.has_from(self, ingredient: Int, meals: Span) -> Bool {
  @ingredients.has(ingredient) and @meals is some(own) and meals.has_any(own)
}

// The part of it that's among these ingredients.
pub fn Lot.among(self, food: BitSet) -> Lot {
  if not @ingredients.has_any(food) { return Lot {} }
  var found = copy self
  found.ingredients.retain_all(food)
  found
}

// Adds a substitute if it may have the original from a covered meal, and says whether it did.
pub fn Lot.follow(edit self, filed: Substitution) -> Bool {
  if not @has_from(filed.original, filed.meals) { return false }
  @ingredients.add(filed.substitute)
  true
}
