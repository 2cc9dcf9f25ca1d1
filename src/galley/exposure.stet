// The ingredients that have reached a dish or a fryer's oil. It keeps ingredients and not their
// allergens, so that a label that's checked or corrected later still counts.
import bitset { BitSet }

pub data Exposure {
  ingredients: BitSet = BitSet.new(),  // what it's made of
  traces: BitSet = BitSet.new(),       // what it has shared oil with

  // The recipes of the leftovers in it, at any depth, by their numbers in the cookbook. A recipe
  // that's corrected later counts too.
  leftover_recipes: BitSet = BitSet.new(),
}

pub spec fn Exposure.includes(self, other: Exposure) -> Bool {
  (every number: Int {
    if other.ingredients.has(number) { @ingredients.has(number) }
  })
    and every number: Int {
      if other.traces.has(number) { @traces.has(number) }
    }
    and every number: Int {
      if other.leftover_recipes.has(number) { @leftover_recipes.has(number) }
    }
}

pub fn Exposure.add_all(edit self, other: Exposure) {
  @ingredients.add_all(other.ingredients)
  @traces.add_all(other.traces)
  @leftover_recipes.add_all(other.leftover_recipes)
}

pub fn Exposure.has(self, ingredient: Int) -> Bool {
  @ingredients.has(ingredient) or @traces.has(ingredient)
}

pub fn Exposure.everything(self) -> BitSet {
  var both = copy @ingredients
  both.add_all(@traces)
  both
}
