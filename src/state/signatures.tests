import bitset { BitSet }
import ./samples { meal_on, released_menu, signature, signed_substitution }

test "an approval comes after an earlier release, even if the clock has stopped or gone back" {
  var state = State {}
  ingredients = BitSet.of([0])
  state.save_recipe("stew", Recipe { name: "Stew", ingredients, recipes: [], fryer: none })
  for (id, original) in [("first", Number(1)), ("second", 2)] {
    state.substitutions.put(id, signed_substitution(original, 3, signature("hana", :head_cook)))
  }

  medic = signature("mehdi", :medic)
  _ = state.sign_substitution("first", Signature { ..medic, at: medic.at + each(0s, 1h) })
  state.save_menu(released_menu(1))
  state.retrace()
  _ = state.sign_substitution("second", medic)

  _ = state.recipes.update("stew", each => each.ingredients = BitSet.of([1, 2]))
  state.retrace()
  expect state.open_menu(meal_on(1)).dishes[0].exposure.ingredients.list() == [0, 2, 3]
}
