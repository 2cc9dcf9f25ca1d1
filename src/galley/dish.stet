// One dish on one menu.
import bitset { BitSet }
import server/store
import ./allergens { Warnings }
import ./ids { Id, Name }
import ./pantry { Pantry }

pub type Course = starter | main | side | dessert

pub type Dish {
  pub readonly recipe: Id,
  pub readonly name: Name,
  pub readonly course: Course,
  pub readonly exposure: BitSet = BitSet.new(),

  // Nothing is ruled out until the dish has been traced.
  pub readonly warnings: Warnings = Warnings { has_unchecked_label: true },
}

pub Dish is store.Row

pub fn Dish.new(recipe: Id, name: Name, course: Course) -> Dish { Dish { recipe, name, course } }

// Takes in a new trace of the dish, and the labels as they are now.
pub fn Dish.retrace(edit self, exposure: BitSet, pantry: Pantry) {
  @exposure = exposure
  @warnings = pantry.warnings(@exposure)
}
