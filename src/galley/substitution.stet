// A substitution puts one ingredient in place of another, in every recipe, until it's ended.
import bitset { BitSet }
import ./allergens { Warnings }
import ./approval { Approval }
import ./exposure { Exposure }
import ./ingredient { Ingredient, Number }

pub const max_substitutions = 500

pub data Substitution { original: Number, substitute: Number, filed_at: Moment, approval: Approval }

// An original's unchecked label might hide anything, but that doesn't excuse the substitute.
pub fn adds_allergen(original: Ingredient, substitute: Ingredient) -> Bool {
  declared = Warnings { contains: original.label.contains, may_contain: original.label.may_contain }
  not declared.covers(substitute.warnings())
}

// Whether a substitution that has just been filed, and then traced, gets into this food.
pub fn Substitution.reaches(self, food: Exposure) -> Bool {
  food.has(@original) and food.has(@substitute)
}

// What may go into the pot when a recipe calls for `written`. Until a substitution is approved,
// that's both the original and its substitute. A substitute may have a substitute of its own.
pub fn as_cooked(written: BitSet, in_force: Map<Text, Substitution>) -> BitSet {
  var food = copy written, has_grown = true
  while has_grown {
    has_grown = false
    for _, each in in_force {
      if food.has(each.original) and food.add(each.substitute) { has_grown = true }
    }
  }

  for _, each in in_force {
    if each.approval.is_complete() { food.remove(each.original) }
  }

  food
}
