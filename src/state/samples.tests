// Rows for the tests that build a State by hand.
import time { Date }
import /src/galley/approval { Approval, Office, Signature }
import /src/galley/dish { Dish }
import /src/galley/ingredient { Ingredient, Label, Number }
import /src/galley/meal { Meal }
import /src/galley/menu { Menu, Override }
import /src/galley/substitution { Substitution }

pub fn meal_on(day: Int) -> Meal {
  Meal { date: Date.of(2027, 3, day) else panic("that's a date"), sitting: :lunch }
}

pub fn signature(id: Str, office: Office) -> Signature {
  Signature { id, name: id, office, at: Moment.epoch() }
}

pub const muster = Override { by: signature("hana", :head_cook), reason: "Muster" }

pub fn released_menu(day: Int) -> Menu {
  var released = Menu(meal_on(day), 0)
  released.add_dish(Dish("stew", "Stew", :main, []))
  released.release_in_emergency(released.revision, muster)
  released
}

pub fn signed_substitution(original: Number, substitute: Number, by: Signature) -> Substitution {
  var approval = Approval()
  approval.sign(by)
  Substitution { original, substitute, filed_at: Moment.epoch(), approval }
}

pub fn beef(number: Number) -> Ingredient {
  Ingredient(number, Label { name: "Beef", contains: [], may_contain: [] }, "stan")
}
