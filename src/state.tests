// These tests break each rule in `State.rules` on purpose. The routes never do, so nothing else
// would notice if a rule were weakened or removed.
import bitset { BitSet }
import ./galley/approval { Office }
import ./galley/ids { Id }
import ./galley/menu { Override }

fn meal_on(day: Int) -> Meal {
  Meal { date: Date.of(2027, 3, day) else panic("that's a date"), sitting: :lunch }
}

fn released_menu(day: Int) -> Menu {
  var released = Menu(meal_on(day), 0)
  released.add_dish(Dish("stew", "Stew", :main, []))
  released.release_in_emergency(released.revision, muster)
  released
}

fn served_menu() -> Menu {
  var ended = released_menu(1)
  ended.end_service()
  ended
}

fn signature(id: Str, office: Office) -> Signature {
  Signature { id, name: id, office, at: Moment.epoch() }
}

const muster = Override { by: signature("hana", :head_cook), reason: "Muster" }

fn draft_menu(day: Int, side: Id) -> Menu {
  var draft = Menu(meal_on(day), 0)
  draft.add_dish(Dish("stew", "Stew", :main, []))
  draft.add_dish(Dish(side, "Side", :side, []))
  draft
}

fn signed_menu(side: Id, by: Signature) -> Menu {
  var signed = draft_menu(3, side)
  signed.sign(signed.revision, by)
  signed
}

fn signed_substitution(original: Number, substitute: Number, by: Signature) -> Substitution {
  var approval = Approval()
  approval.sign(by)
  Substitution { original, substitute, filed_at: Moment.epoch(), approval }
}

fn beef(number: Number) -> Ingredient {
  Ingredient(number, Label { name: "Beef", contains: [], may_contain: [] }, "stan")
}

// Returns the rule that this edit breaks, starting from a State that has rows in each table.
fn broken_rule(make_edit: fn(edit State)) -> Text {
  var before = State {}
  before.ingredients.put("beef", beef(0))
  for id in ["stew", "rice", "peas", "unused"] {
    before.recipes.put(id, Recipe {
      name: "Stew",
      ingredients: BitSet.of([0]),
      recipes: [],
      fryer: none,
    })
  }

  for number in [Number(3), 4] { before.ingredients.put("spare-{number}", beef(number)) }
  before.substitutions.put("waiting", signed_substitution(3, 4, signature("hana", :head_cook)))
  before.fryers.put(1, Fryer(0, Moment.epoch()))
  before.served.put(meal_on(1).key(), served_menu())
  before.menus.put(meal_on(2).key(), released_menu(2))
  before.menus.put(meal_on(3).key(), draft_menu(3, "rice"))
  before.staff.put("hana", StaffMember { name: "hana", role: :head_cook })
  before.history.put((meal_on(1).date, 12, "a"), Entry {
    at: Moment.epoch(),
    by: none,
    revision: 1,
    event: :served,
  })

  var after = copy before, tx = saved_state.fake_tx("hana", Moment.epoch())
  make_edit(edit after)
  saved_state.run_rules(before, after, edit tx)
  if tx.broken_rule is some(rule) { "{rule.text()}" } else { "none" }
}

test "each rule refuses the change that it's about" {
  medic = StaffMember { name: "hana", role: :medic }
  expect broken_rule(state => state.staff.put("hana", medic)) == "only an admin gives out roles"
  expect broken_rule(state => state.ingredients.put("beef", beef(1)))
    == "an ingredient is never removed or renumbered"
  expect broken_rule(state => state.ingredients.remove("beef"))
    == "an ingredient is never removed or renumbered"
  expect broken_rule(state => state.recipes.remove("unused")) == "a recipe is never removed"
  expect broken_rule(state => state.fryers.remove(1)) == "a fryer is never removed"
  expect broken_rule(state => state.menus.remove(meal_on(2).key()))
    == "a menu that was released stays on record"
  expect broken_rule(state => state.served.remove(meal_on(1).key()))
    == "a served menu only changes by being reopened"
  expect broken_rule(state => state.history.remove((meal_on(1).date, 12, "a")))
    == "history never changes"
}

expect broken_rule(state => state.end_service(meal_on(2))) == "none"

// Files an unchecked substitute for the beef. Both are unchecked, so the stew's card
// still has all of its warnings.
fn file_without_withdrawing(edit state: State) {
  state.ingredients.put("goat", beef(1))
  state.substitutions.put("a", Substitution {
    original: 0,
    substitute: 1,
    filed_at: Moment.epoch(),
    approval: Approval(),
  })
}

expect broken_rule(state => file_without_withdrawing(edit state))
  == "an added allergen withdraws each card that it reaches"

test "a label can't be saved as checked without a check of its own" {
  var checked = beef(1)
  checked.check_label(1, "hana")
  expect broken_rule(state => state.ingredients.put("goat", checked))
    == "a new or changed label is unchecked"
}

test "a menu can't be moved to another meal, or forget a card" {
  expect broken_rule(state => state.menus.put(meal_on(4).key(), draft_menu(5, "rice")))
    == "a menu is kept under its own meal"

  var forgetful = Menu(meal_on(2), 0)
  forgetful.add_dish(Dish("rice", "Side", :side, []))
  forgetful.release_in_emergency(forgetful.revision, muster)
  expect broken_rule(state => state.save_menu(forgetful))
    == "only a clearance takes a warning off a card"
}

test "a signature can't be forged, or moved to another menu" {
  own = signature("hana", :head_cook)
  expect broken_rule(state => state.save_menu(signed_menu("rice", own))) == "none"
  expect broken_rule(state => state.save_menu(signed_menu("peas", own)))
    == "a signature is for the menu as it stands"

  for forged in [signature("hugo", :head_cook), signature("hana", :medic)] {
    expect broken_rule(state => state.save_menu(signed_menu("rice", forged)))
      == "people sign only for themselves, and in their own office"

    filed = signed_substitution(1, 2, forged)
    expect broken_rule(state => {
      for number in [Number(1), 2] { state.ingredients.put("unused-{number}", beef(number)) }
      state.substitutions.put("a", filed)
    }) == "people sign only for themselves, and in their own office"
  }
}

test "a label can't change under a substitution's first signature" {
  (id, label) = (each("spare-3", "spare-4"), Label { name: "Goat", contains: [], may_contain: [] })
  expect broken_rule(state => _ = state.ingredients.update(id, row => row.relabel(label, "stan")))
    == "a substitution's two signatures are for the same labels"
}

test "a recipe can't move in the order that numbers them, or be put before the others" {
  (id, written_after) = each(("stew", 4), ("pie", 0))
  recipe = Recipe { name: "Stew", ingredients: BitSet.of([0]), recipes: [], fryer: none }
  expect broken_rule(state => state.save_recipe(id, recipe)) == "none"
  expect broken_rule(state => state.recipes.put(id, Recipe { ..recipe, written_after }))
    == "a recipe is never renumbered"
}

test "a correction reaches the end of a chain that an earlier build saved" {
  var state = State {}, leftovers = List<Leftover>()
  for number in [Number(0), 1] { state.ingredients.put("beef-{number}", beef(number)) }
  for day, id in [Id("rice"), "stew", "soup", "pie", "hash"] {
    ingredients = BitSet.of([if id == "rice" { 1 } else { 0 }])
    state.recipes.put(id, Recipe { name: id, ingredients, recipes: [], fryer: none })

    // Like that build's dishes, this one has none of its leftovers' recipes.
    var planned = Menu(meal_on(day + 1), 0)
    planned.add_dish(Dish(id, id, :main, leftovers))
    planned.release_in_emergency(planned.revision, muster)
    state.save_menu(planned)
    if id != "hash" { state.end_service(meal_on(day + 1)) }
    leftovers = [Leftover { date: meal_on(day + 1).date, sitting: :lunch, recipe: id }]
  }

  served = state.served.all().values()
  state.upgrade_old_data()
  state.retrace()
  expect state.open_menu(meal_on(5)).dishes[0].exposure.ingredients.list() == [0, 1]
  expect state.open_menu(meal_on(5)).dishes[0].leftover_meals()
    == Span { from: meal_on(1), until: meal_on(4) }
  expect state.served.all().values() == served
}

test "an earlier build's leftovers may be from any meal, if their dish has gone" {
  (is_released, old_food) = (each(true, false), Exposure { leftover_recipes: BitSet.of([0, 1]) })
  var state = State {}
  for id in ["rice", "stew"] {
    state.save_recipe(id, Recipe {
      name: "Stew",
      ingredients: BitSet.of([0]),
      recipes: [],
      fryer: none,
    })
  }

  for day in [2, 3] {
    var planned = Menu(meal_on(day), 0)
    leftover = Leftover { date: meal_on(day - 1).date, sitting: :lunch, recipe: "stew" }
    planned.add_dish(Dish("stew", "Stew", :main, [leftover]))
    planned.inherit([old_food])
    planned.retrace(menu.Trace { exposures: [old_food], fried: Map() }, state.pantry(), Map())
    if is_released { planned.release_in_emergency(planned.revision, muster) }
    if day == 2 { planned.remove_dish("stew", state.cookbook()) }
    state.save_menu(planned)
  }

  state.upgrade_old_data()
  expect state.open_menu(meal_on(3)).dishes[0].leftover_meals() == Span { until: meal_on(2) }
}

test "a served menu can't be edited, or come back with a card up or a dish missing" {
  rule = "a served menu only changes by being reopened"
  expect broken_rule(state => state.reopen(meal_on(1))) == "none"
  expect broken_rule(state => state.served.put(meal_on(1).key(), released_menu(1))) == rule

  var with_card = served_menu(), without_dish = served_menu()
  with_card.reopen()
  with_card.release_in_emergency(with_card.revision, muster)
  without_dish.reopen()
  without_dish.remove_dish("stew", Cookbook(Map()))
  for bad in [with_card, without_dish] {
    expect broken_rule(state => {
      state.served.remove(meal_on(1).key())
      state.save_menu(bad)
    }) == rule
  }
}

test "an approval comes after an earlier release, even if the clock has stopped or gone back" {
  var state = State {}
  ingredients = BitSet.of([0])
  state.save_recipe("stew", Recipe { name: "Stew", ingredients, recipes: [], fryer: none })
  for (id, original) in [("first", Number(1)), ("second", 2)] {
    state.substitutions.put(id, signed_substitution(original, 3, signature("hana", :head_cook)))
  }

  medic = signature("mehdi", :medic)
  _ = state.sign_substitution("first", Signature { ..medic, at: medic.at + each(0s, 1h) })
  state.save_menu(released_menu(1))
  state.retrace()
  _ = state.sign_substitution("second", medic)

  _ = state.recipes.update("stew", each => each.ingredients = BitSet.of([1, 2]))
  state.retrace()
  expect state.open_menu(meal_on(1)).dishes[0].exposure.ingredients.list() == [0, 2, 3]
}

// The rest is about data from before dishes recorded where their ingredients came from.
type Product = oil | beef | butter | potato | olive | egg

fn numbers(products: [Product]) -> BitSet { BitSet.of(products.map(each => Size(Int(each)))) }

fn State.write(edit self, id: Id, products: [Product], fryer: FryerNumber? = none) {
  @save_recipe(id, Recipe { name: id, ingredients: numbers(products), recipes: [], fryer })
}

fn State.file(edit self, original: Product, substitute: Product, day: Int) {
  (from, to) = (beef(Number(Int(original))), beef(Number(Int(substitute))))
  _ = @file_substitution(original.name, from, to, meal_on(day).alone(), Moment.epoch())
}

fn State.food(edit self, day: Int, recipe: Str) -> Exposure {
  @retrace()
  @open_menu(meal_on(day)).dish(recipe)?.exposure else panic("that dish is on the menu")
}

const released_at = Moment.epoch() + 12h

// Day 1 has released kiev, chips and hash, and day 2 has a stew with the chips and a pie with the
// hash. The kiev has been taken off.
fn old_state(is_served: Bool) -> State {
  var state = State {}
  for each in Product.all { state.ingredients.put(each.name, beef(Number(Int(each)))) }
  state.fryers.put(1, Fryer(0, Moment.epoch()))
  for id in [Id("hash"), "stew", "pie"] { state.write(id, [:beef]) }
  state.write("kiev", [:butter], 1)
  state.write("chips", [:potato], 1)

  traces = numbers([:butter, :potato])
  kiev = Exposure { ingredients: numbers([:oil, :butter]), traces }
  chips = Exposure { ingredients: numbers([:oil, :potato]), traces }
  exposures = [kiev, chips, Exposure { ingredients: numbers([:beef]) }]
  var first = Menu(meal_on(1), 0), second = Menu(meal_on(2), 0)
  for id in [Id("kiev"), "chips", "hash"] { first.add_dish(Dish(id, id, :main, [])) }
  first.retrace(
    menu.Trace { exposures, fried: Map.of_pairs([(FryerNumber(1), traces)]) },
    state.pantry(),
    Map(),
  )
  first.release_in_emergency(first.revision, muster)
  first.remove_dish("kiev", state.cookbook())
  state.history.put((meal_on(1).date, 12, "a"), Entry {
    at: released_at,
    by: none,
    revision: 1,
    event: :cards_issued(history.Cards { cards: [] }),
  })

  for (id, recipe) in [(Id("stew"), Id("chips")), ("pie", "hash")] {
    second.add_dish(Dish(id, id, :main, [
      Leftover { date: meal_on(1).date, sitting: :lunch, recipe },
    ]))
  }

  second.inherit(exposures[1..])
  for each in [first, second] { state.save_menu(each) }
  if is_served { state.end_service(meal_on(1)) }
  state
}

test "a substitute follows the oil of an earlier build's food, and what had shared it" {
  var state = old_state(each(true, false))
  state.upgrade_old_data()
  _ = state.change_oil(1, Fryer(1, Moment.epoch()))
  state.file(:oil, :olive, 1)
  state.file(:butter, :egg, 1)
  stew = state.food(2, "stew")
  expect stew.ingredients == numbers([:oil, :beef, :potato, :olive])
  expect stew.traces.has(Int(Product.egg))
}

test "a substitute follows what an earlier build's served meal left in a fryer" {
  var state = old_state(is_served: true)
  state.upgrade_old_data()
  state.file(:butter, :egg, 1)
  expect state.fryers.get(1)?.oil.traces == numbers([:butter, :potato, :egg])
}

test "an earlier build's history says whether a batch was released before an approval" {
  (is_served, delay) = (each(true, false), each(-1ms, 0ms, 1ms))
  var state = old_state(is_served), filed = signed_substitution(5, 4, signature("hana", :head_cook))
  filed.approval.sign(Signature { ..signature("mehdi", :medic), at: released_at + delay })
  state.substitutions.put("olive for egg", filed)
  state.upgrade_old_data()

  state.write("hash", [:beef, :egg])
  expect state.food(2, "pie").has(Int(Product.egg)) == (delay >= 0ms)
  if is_served { state.reopen(meal_on(1)) }
  expect state.food(1, "hash").has(Int(Product.egg)) == (delay >= 0ms)
}

test "a dish that an earlier build took off still affects the oil" {
  is_reopened = each(true, false)
  var state = old_state(is_served: is_reopened)
  state.upgrade_old_data()
  if is_reopened { state.reopen(meal_on(1)) }
  state.write("kiev", [:butter, :egg], 1)
  expect state.food(1, "chips").traces.has(Int(Product.egg))
}
