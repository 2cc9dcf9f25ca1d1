// Data that an earlier build saved, which these tests make by leaving out what it didn't record.
import bitset { BitSet }
import /src/galley/ids { Id }
import ./samples { beef, meal_on, muster, signature, signed_substitution }

test "a correction reaches the end of a chain that an earlier build saved" {
  var state = State {}, leftovers = List<Leftover>()
  for number in [Number(0), 1] { state.ingredients.put("beef-{number}", beef(number)) }
  for day, id in [Id("rice"), "stew", "soup", "pie", "hash"] {
    ingredients = BitSet.of([if id == "rice" { 1 } else { 0 }])
    state.recipes.put(id, Recipe { name: id, ingredients, recipes: [], fryer: none })

    // Like that build's dishes, this one has none of its leftovers' recipes.
    var planned = Menu(meal_on(day + 1), 0)
    planned.add_dish(Dish(id, id, :main, leftovers))
    planned.release_in_emergency(planned.revision, muster)
    state.save_menu(planned)
    if id != "hash" { state.end_service(meal_on(day + 1)) }
    leftovers = [Leftover { date: meal_on(day + 1).date, sitting: :lunch, recipe: id }]
  }

  served = state.served.all().values()
  state.upgrade_old_data()
  state.retrace()
  expect state.open_menu(meal_on(5)).dishes[0].exposure.ingredients.list() == [0, 1]
  expect state.open_menu(meal_on(5)).dishes[0].leftover_meals()
    == Span { from: meal_on(1), until: meal_on(4) }
  expect state.served.all().values() == served
}

test "an earlier build's leftovers may be from any meal, if their dish has gone" {
  (is_released, old_food) = (each(true, false), Exposure { leftover_recipes: BitSet.of([0, 1]) })
  var state = State {}
  for id in ["rice", "stew"] {
    state.save_recipe(id, Recipe {
      name: "Stew",
      ingredients: BitSet.of([0]),
      recipes: [],
      fryer: none,
    })
  }

  for day in [2, 3] {
    var planned = Menu(meal_on(day), 0)
    leftover = Leftover { date: meal_on(day - 1).date, sitting: :lunch, recipe: "stew" }
    planned.add_dish(Dish("stew", "Stew", :main, [leftover]))
    planned.inherit([old_food])
    planned.retrace(menu.Trace { exposures: [old_food], fried: Map() }, state.pantry(), Map())
    if is_released { planned.release_in_emergency(planned.revision, muster) }
    if day == 2 { planned.remove_dish("stew", state.cookbook()) }
    state.save_menu(planned)
  }

  state.upgrade_old_data()
  expect state.open_menu(meal_on(3)).dishes[0].leftover_meals() == Span { until: meal_on(2) }
}

// The rest is about data from before dishes recorded where their ingredients came from.
type Product = oil | beef | butter | potato | olive | egg

fn numbers(products: [Product]) -> BitSet { BitSet.of(products.map(each => Size(Int(each)))) }

fn State.write(edit self, id: Id, products: [Product], fryer: FryerNumber? = none) {
  @save_recipe(id, Recipe { name: id, ingredients: numbers(products), recipes: [], fryer })
}

fn State.file(edit self, original: Product, substitute: Product, day: Int) {
  (from, to) = (beef(Number(Int(original))), beef(Number(Int(substitute))))
  _ = @file_substitution(original.name, from, to, meal_on(day).alone(), Moment.epoch())
}

fn State.food(edit self, day: Int, recipe: Str) -> Exposure {
  @retrace()
  @open_menu(meal_on(day)).dish(recipe)?.exposure else panic("that dish is on the menu")
}

const released_at = Moment.epoch() + 12h

// Day 1 has released kiev, chips and hash, and day 2 has a stew with the chips and a pie with the
// hash. The kiev has been taken off.
fn old_state(is_served: Bool) -> State {
  var state = State {}
  for each in Product.all { state.ingredients.put(each.name, beef(Number(Int(each)))) }
  state.fryers.put(1, Fryer(0, Moment.epoch()))
  for id in [Id("hash"), "stew", "pie"] { state.write(id, [:beef]) }
  state.write("kiev", [:butter], 1)
  state.write("chips", [:potato], 1)

  traces = numbers([:butter, :potato])
  kiev = Exposure { ingredients: numbers([:oil, :butter]), traces }
  chips = Exposure { ingredients: numbers([:oil, :potato]), traces }
  exposures = [kiev, chips, Exposure { ingredients: numbers([:beef]) }]
  var first = Menu(meal_on(1), 0), second = Menu(meal_on(2), 0)
  for id in [Id("kiev"), "chips", "hash"] { first.add_dish(Dish(id, id, :main, [])) }
  first.retrace(
    menu.Trace { exposures, fried: Map.of_pairs([(FryerNumber(1), traces)]) },
    state.pantry(),
    Map(),
  )
  first.release_in_emergency(first.revision, muster)
  first.remove_dish("kiev", state.cookbook())
  state.history.put((meal_on(1).date, 12, "a"), Entry {
    at: released_at,
    by: none,
    revision: 1,
    event: :cards_issued(history.Cards { cards: [] }),
  })

  for (id, recipe) in [(Id("stew"), Id("chips")), ("pie", "hash")] {
    second.add_dish(Dish(id, id, :main, [
      Leftover { date: meal_on(1).date, sitting: :lunch, recipe },
    ]))
  }

  second.inherit(exposures[1..])
  for each in [first, second] { state.save_menu(each) }
  if is_served { state.end_service(meal_on(1)) }
  state
}

test "a substitute follows the oil of an earlier build's food, and what had shared it" {
  var state = old_state(each(true, false))
  state.upgrade_old_data()
  _ = state.change_oil(1, Fryer(1, Moment.epoch()))
  state.file(:oil, :olive, 1)
  state.file(:butter, :egg, 1)
  stew = state.food(2, "stew")
  expect stew.ingredients == numbers([:oil, :beef, :potato, :olive])
  expect stew.traces.has(Int(Product.egg))
}

test "a substitute follows what an earlier build's served meal left in a fryer" {
  var state = old_state(is_served: true)
  state.upgrade_old_data()
  state.file(:butter, :egg, 1)
  expect state.fryers.get(1)?.oil.traces == numbers([:butter, :potato, :egg])
}

test "an earlier build's history says whether a batch was released before an approval" {
  (is_served, delay) = (each(true, false), each(-1ms, 0ms, 1ms))
  var state = old_state(is_served), filed = signed_substitution(5, 4, signature("hana", :head_cook))
  filed.approval.sign(Signature { ..signature("mehdi", :medic), at: released_at + delay })
  state.substitutions.put("olive for egg", filed)
  state.upgrade_old_data()

  state.write("hash", [:beef, :egg])
  expect state.food(2, "pie").has(Int(Product.egg)) == (delay >= 0ms)
  if is_served { state.reopen(meal_on(1)) }
  expect state.food(1, "hash").has(Int(Product.egg)) == (delay >= 0ms)
}

test "a dish that an earlier build took off still affects the oil" {
  is_reopened = each(true, false)
  var state = old_state(is_served: is_reopened)
  state.upgrade_old_data()
  if is_reopened { state.reopen(meal_on(1)) }
  state.write("kiev", [:butter, :egg], 1)
  expect state.food(1, "chips").traces.has(Int(Product.egg))
}
