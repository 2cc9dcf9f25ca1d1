// All the ingredients, arranged to say quickly what any set of them warns of.
import bitset { BitSet }
import ./allergens { Allergen, Warnings }
import ./exposure { Exposure }
import ./ingredient { Ingredient }

pub type Pantry {
  pub readonly ingredients: Map<Text, Ingredient>,
  unchecked: BitSet,
  containing: List<BitSet>,  // for each allergen, the ingredients that contain it
  naming: List<BitSet>,      // the same, with those that may contain it
}
  claim @containing.size == Allergen.all.size and @naming.size == Allergen.all.size
  claim every _, each in @ingredients { each.is_checked or @unchecked.has(each.number) }
  claim every allergen: Allergen {
    every _, each in @ingredients {
      (if each.label.contains.has(allergen) { @containing[Int(allergen)].has(each.number) })
        and (if each.label.names(allergen) { @naming[Int(allergen)].has(each.number) })
    }
  }

pub fn Pantry.new(take ingredients: Map<Text, Ingredient>) -> Pantry {
  claim identical(result.ingredients, old ingredients)

  Pantry {
    unchecked: numbers_where(ingredients, each => not each.is_checked),
    containing: Allergen.all.map(
      allergen => numbers_where(ingredients, each => each.label.contains.has(allergen))
    ),
    naming: Allergen.all.map(
      allergen => numbers_where(ingredients, each => each.label.names(allergen))
    ),
    ingredients,
  }
}

fn numbers_where(
  ingredients: Map<Text, Ingredient>,
  is_wanted: pure fn(Ingredient) -> Bool,
) -> BitSet {
  claim every _, each in ingredients {
    if is_wanted(each) { result.has(each.number) }
  }

  var numbers = BitSet.new()
  for _, each in ingredients {
    if is_wanted(each) { numbers.add(each.number) }
  }

  numbers
}

// Whether these warnings say all that the labels do, of each ingredient that has reached the food.
pub spec fn Pantry.warns_of(self, food: Exposure, warnings: Warnings) -> Bool {
  every _, each in @ingredients {
    if food.has(each.number) {
      each.is_warned_of(warnings, food.ingredients.has(each.number))
    }
  }
}

// An allergen that only reaches food through shared oil is one that it may contain.
pub fn Pantry.warnings(self, food: Exposure) -> Warnings {
  // Food is only free of an allergen if everything that reached it has a checked label without it.
  claim every allergen: Allergen {
    every _, each in @ingredients {
      if food.has(each.number) and result.is_free_of(allergen) {
        each.is_checked and not each.label.names(allergen)
      }
    }
  }

  // What an ingredient contains is never softened to "may contain".
  claim every allergen: Allergen {
    every _, each in @ingredients {
      if food.ingredients.has(each.number) and each.label.contains.has(allergen) {
        result.contains.has(allergen)
      }
    }
  }

  claim @warns_of(food, result)

  everything = food.everything()
  named = Allergen.all.filter(allergen => everything.has_any(@naming[Int(allergen)]))
  prove every allergen: Allergen {
    every _, each in @ingredients {
      if food.has(each.number) and each.label.names(allergen) { named.has(allergen) }
    }
  }

  allergens.warnings_of(
    Allergen.all.filter(allergen => food.ingredients.has_any(@containing[Int(allergen)])),
    named,
    everything.has_any(@unchecked),
  )
}

pub fn Pantry.ids(self, numbers: BitSet) -> List<Text> {
  @ingredients.filter_map((id, each) => if numbers.has(each.number) { some(copy id) } else { none })
}
