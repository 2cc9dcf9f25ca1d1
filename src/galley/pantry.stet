// All the ingredients, arranged to say quickly what any set of them warns of.
import bitset { BitSet }
import ./allergens { Allergen, Warnings }
import ./exposure { Exposure }
import ./ingredient { Ingredient }

pub type Pantry {
  pub readonly ingredients: Map<Text, Ingredient>,
  checked: BitSet,
  containing: List<BitSet>,  // for each allergen, the ingredients that contain it
  naming: List<BitSet>,      // the same, with those that may contain it
}

pub fn Pantry.new(take ingredients: Map<Text, Ingredient>) -> Pantry {
  Pantry {
    checked: numbers_where(ingredients, each => each.is_checked),
    containing: Allergen.all.map(
      allergen => numbers_where(ingredients, each => each.label.contains.has(allergen))
    ),
    naming: Allergen.all.map(
      allergen => numbers_where(ingredients, each => each.label.names(allergen))
    ),
    ingredients,
  }
}

fn numbers_where(ingredients: Map<Text, Ingredient>, is_wanted: fn(Ingredient) -> Bool) -> BitSet {
  var numbers = BitSet.new()
  for _, each in ingredients {
    if is_wanted(each) { numbers.add(each.number) }
  }

  numbers
}

// An allergen that only reaches food through shared oil is one that it may contain.
pub fn Pantry.warnings(self, food: Exposure) -> Warnings {
  everything = food.everything()
  allergens.warnings_of(
    Allergen.all.filter(allergen => food.ingredients.has_any(@containing[Int(allergen)])),
    Allergen.all.filter(allergen => everything.has_any(@naming[Int(allergen)])),
    not @checked.has_all(everything),
  )
}

pub fn Pantry.ids(self, numbers: BitSet) -> List<Text> {
  @ingredients.filter_map((id, each) => if numbers.has(each.number) { some(copy id) } else { none })
}
