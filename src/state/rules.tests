// These tests break each rule in `State.rules` on purpose. The routes never do, so nothing else
// would notice if a rule were weakened or removed.
import bitset { BitSet }
import /src/galley/ids { Id }
import ./samples { beef, meal_on, muster, released_menu, signature, signed_substitution }

fn served_menu() -> Menu {
  var ended = released_menu(1)
  ended.end_service()
  ended
}

fn draft_menu(day: Int, side: Id) -> Menu {
  var draft = Menu(meal_on(day), 0)
  draft.add_dish(Dish("stew", "Stew", :main, []))
  draft.add_dish(Dish(side, "Side", :side, []))
  draft
}

fn signed_menu(side: Id, by: Signature) -> Menu {
  var signed = draft_menu(3, side)
  signed.sign(signed.revision, by)
  signed
}

// Returns the rule that this edit breaks, starting from a State that has rows in each table.
fn broken_rule(make_edit: fn(edit State)) -> Text {
  var before = State {}
  before.ingredients.put("beef", beef(0))
  for id in ["stew", "rice", "peas", "unused"] {
    before.recipes.put(id, Recipe {
      name: "Stew",
      ingredients: BitSet.of([0]),
      recipes: [],
      fryer: none,
    })
  }

  for number in [Number(3), 4] { before.ingredients.put("spare-{number}", beef(number)) }
  before.substitutions.put("waiting", signed_substitution(3, 4, signature("hana", :head_cook)))
  before.fryers.put(1, Fryer(0, Moment.epoch()))
  before.served.put(meal_on(1).key(), served_menu())
  before.menus.put(meal_on(2).key(), released_menu(2))
  before.menus.put(meal_on(3).key(), draft_menu(3, "rice"))
  before.staff.put("hana", StaffMember { name: "hana", role: :head_cook })
  before.history.put((meal_on(1).date, 12, "a"), Entry {
    at: Moment.epoch(),
    by: none,
    revision: 1,
    event: :served,
  })

  var after = copy before, tx = saved_state.fake_tx("hana", Moment.epoch())
  make_edit(edit after)
  saved_state.run_rules(before, after, edit tx)
  if tx.broken_rule is some(rule) { "{rule.text()}" } else { "none" }
}

test "each rule refuses the change that it's about" {
  medic = StaffMember { name: "hana", role: :medic }
  expect broken_rule(state => state.staff.put("hana", medic)) == "only an admin gives out roles"
  expect broken_rule(state => state.ingredients.put("beef", beef(1)))
    == "an ingredient is never removed or renumbered"
  expect broken_rule(state => state.ingredients.remove("beef"))
    == "an ingredient is never removed or renumbered"
  expect broken_rule(state => state.recipes.remove("unused")) == "a recipe is never removed"
  expect broken_rule(state => state.fryers.remove(1)) == "a fryer is never removed"
  expect broken_rule(state => state.menus.remove(meal_on(2).key()))
    == "a menu that was released stays on record"
  expect broken_rule(state => state.served.remove(meal_on(1).key()))
    == "a served menu only changes by being reopened"
  expect broken_rule(state => state.history.remove((meal_on(1).date, 12, "a")))
    == "history never changes"
}

expect broken_rule(state => state.end_service(meal_on(2))) == "none"

// Files an unchecked substitute for the beef. Both are unchecked, so the stew's card
// still has all of its warnings.
fn file_without_withdrawing(edit state: State) {
  state.ingredients.put("goat", beef(1))
  state.substitutions.put("a", Substitution {
    original: 0,
    substitute: 1,
    filed_at: Moment.epoch(),
    approval: Approval(),
  })
}

expect broken_rule(state => file_without_withdrawing(edit state))
  == "an added allergen withdraws each card that it reaches"

test "a label can't be saved as checked without a check of its own" {
  var checked = beef(1)
  checked.check_label(1, "hana")
  expect broken_rule(state => state.ingredients.put("goat", checked))
    == "a new or changed label is unchecked"
}

test "a menu can't be moved to another meal, or forget a card" {
  expect broken_rule(state => state.menus.put(meal_on(4).key(), draft_menu(5, "rice")))
    == "a menu is kept under its own meal"

  var forgetful = Menu(meal_on(2), 0)
  forgetful.add_dish(Dish("rice", "Side", :side, []))
  forgetful.release_in_emergency(forgetful.revision, muster)
  expect broken_rule(state => state.save_menu(forgetful))
    == "only a clearance takes a warning off a card"
}

test "a signature can't be forged, or moved to another menu" {
  own = signature("hana", :head_cook)
  expect broken_rule(state => state.save_menu(signed_menu("rice", own))) == "none"
  expect broken_rule(state => state.save_menu(signed_menu("peas", own)))
    == "a signature is for the menu as it stands"

  for forged in [signature("hugo", :head_cook), signature("hana", :medic)] {
    expect broken_rule(state => state.save_menu(signed_menu("rice", forged)))
      == "people sign only for themselves, and in their own office"

    filed = signed_substitution(1, 2, forged)
    expect broken_rule(state => {
      for number in [Number(1), 2] { state.ingredients.put("unused-{number}", beef(number)) }
      state.substitutions.put("a", filed)
    }) == "people sign only for themselves, and in their own office"
  }
}

test "a label can't change under a substitution's first signature" {
  (id, label) = (each("spare-3", "spare-4"), Label { name: "Goat", contains: [], may_contain: [] })
  expect broken_rule(state => _ = state.ingredients.update(id, row => row.relabel(label, "stan")))
    == "a substitution's two signatures are for the same labels"
}

test "a recipe can't move in the order that numbers them, or be put before the others" {
  (id, written_after) = each(("stew", 4), ("pie", 0))
  recipe = Recipe { name: "Stew", ingredients: BitSet.of([0]), recipes: [], fryer: none }
  expect broken_rule(state => state.save_recipe(id, recipe)) == "none"
  expect broken_rule(state => state.recipes.put(id, Recipe { ..recipe, written_after }))
    == "a recipe is never renumbered"
}

test "a served menu can't be edited, or come back with a card up or a dish missing" {
  rule = "a served menu only changes by being reopened"
  expect broken_rule(state => state.reopen(meal_on(1))) == "none"
  expect broken_rule(state => state.served.put(meal_on(1).key(), released_menu(1))) == rule

  var with_card = served_menu(), without_dish = served_menu()
  with_card.reopen()
  with_card.release_in_emergency(with_card.revision, muster)
  without_dish.reopen()
  without_dish.remove_dish("stew", Cookbook(Map()))
  for bad in [with_card, without_dish] {
    expect broken_rule(state => {
      state.served.remove(meal_on(1).key())
      state.save_menu(bad)
    }) == rule
  }
}
