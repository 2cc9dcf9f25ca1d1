// Checks the rules about what reaches a dish on random days, with no model of how the server works
// them out. Most play a day twice, with one difference that mustn't cost any dish a warning.
import random
import server/scenarios { Reply }
import ./scenes { breakfast, dinner, Galley, lunch, night, pick, Sources, tuesday, with_galley }

with scenarios

const menus: List<Text> = [breakfast, lunch, dinner, night, tuesday]
const foods: List<Text> = ["butter", "cod", "egg", "potato", "tofu"]
const oils: List<Text> = ["lard", "olive", "plain"]
const recipes: List<Text> = ["chips", "kiev", "mash", "pie"]

data Place { menu: Text, recipe: Text }
data Recipe { id: Text, food: Text, inner: Text?, fryer: Int? }
data Swap { original: Text, substitute: Text, from: Text? = none, until: Text? = none }

type Step =
  | write(Recipe)
  | fill(Int, Text)
  | fry_off_menu(Int, Text)
  | propose(Place, Place?)
  | take_off(Place)
  | discard(Text)
  | release(Text)
  | end(Text)
  | reopen(Text)
  | file(Swap)
  | approve_oldest
  | end_oldest

fn random_recipe(edit rng: random.Rng, id: Str) -> Recipe {
  Recipe {
    id,
    food: pick(edit rng, foods),
    inner: if rng.below(3) == 0 { pick(edit rng, recipes) } else { none },
    fryer: if rng.below(3) > 0 { 1 + rng.below(2) } else { none },
  }
}

fn random_proposal(edit rng: random.Rng, at: Int, recipe: Str) -> Step {
  place = Place { menu: menus[at], recipe }
  if at == 0 or rng.below(3) == 0 { return :propose(place, none) }
  menu = pick(edit rng, menus[..at].last_items(2))
  :propose(place, Place { menu, recipe: pick(edit rng, recipes) })
}

// The server refuses some of these, and they then do nothing.
fn random_changes(edit rng: random.Rng, count: Size) -> List<Step> {
  List.filled_by(count, _ => {
    (at, recipe, fryer) = (rng.below(menus.size), pick(edit rng, recipes), 1 + rng.below(2))
    match rng.below(24) {
      0..=3 => Step.write(random_recipe(edit rng, recipe))
      4..=5 => :fill(fryer, pick(edit rng, oils))
      6 => :fry_off_menu(fryer, pick(edit rng, foods))
      7..=10 => random_proposal(edit rng, at, recipe)
      11..=14 => :take_off(Place { menu: menus[at], recipe })
      15 => :discard(menus[at])
      16..=17 => :release(menus[at])
      18..=21 => :end(menus[at])
      else => :reopen(menus[at])
    }
  })
}

// Plans every meal, and releases most of them.
fn random_plan(edit rng: random.Rng) -> List<Step> {
  var steps = recipes.map(id => Step.write(random_recipe(edit rng, id)))
  for at, menu in menus {
    for recipe in recipes {
      if rng.below(3) > 0 { steps.push(random_proposal(edit rng, at, recipe)) }
    }

    if rng.below(4) > 0 { steps.push(:release(menu)) }
  }

  steps
}

fn random_swap(edit rng: random.Rng, original: Str, substitute: Str) -> Swap {
  first = rng.below(menus.size)
  Swap { original, substitute, from: menus[first], until: pick(edit rng, menus[first..]) }
}

fn send(galley: Galley, step: Step) -> Reply {
  match step {
    :write(recipe) => {
      inner = if recipe.inner is some(id) { [id[..]] } else { List<Str>() }
      galley.try_recipe(recipe.id, [recipe.food], inner, recipe.fryer)
    }
    :fill(fryer, oil) => galley.fill(fryer, oil)
    :fry_off_menu(fryer, food) => galley.record_use(fryer, food)
    :propose(place, none) => galley.try_propose(place.menu, place.recipe, "main")
    :propose(place, some(from)) =>
      galley.try_propose(place.menu, place.recipe, "main", [(from.menu, from.recipe)])
    :take_off(place) => galley.cook.delete("{place.menu}/dishes/{place.recipe}")
    :discard(menu) => galley.cook.delete(menu)
    :release(menu) => {
      shown = galley.cook.get(menu)
      if shown.status() == 200 { galley.release_in_emergency(menu) } else { shown }
    }
    :end(menu) => galley.cook.post("{menu}/served", "")
    :reopen(menu) => galley.reopen(menu)
    :file(swap) => galley.substitute(swap.original, swap.substitute, swap.from, swap.until)
    :approve_oldest => {
      path = "{oldest_substitution(galley)}/signatures"
      _ = galley.head_cook.post(path, "")
      galley.medic.post(path, "")
    }
    :end_oldest => galley.medic.delete(oldest_substitution(galley))
  }
}

fn oldest_substitution(galley: Galley) -> Text {
  "/substitutions/{galley.cook.get("/substitutions").text_at("items.0.id")}"
}

// `touched` is all that has reached a dish, whether it's made of that or not.
data Food { made_of: Set<Text>, touched: Set<Text> }

fn open_dishes(galley: Galley) -> Map<Place, Food> {
  var dishes = Map<Place, Food>()
  for menu in menus {
    shown = galley.cook.get(menu)
    if shown.status() == 404 or shown.text_at("status") == "served" { continue }
    for at in 0..shown.int_at("dishes.size") {
      recipe = shown.text_at("dishes.{at}.recipe")
      Sources { made_of, shares_oil_with } = galley.sources(menu, recipe)
      dishes[Place { menu, recipe }] = Food { made_of, touched: made_of.union(shares_oil_with) }
    }
  }

  dishes
}

// No recipe calls for the dye, so it shows where a substitute gets to.
fn with_stock(scene: fn(Galley)) {
  with_galley(galley => {
    for id in foods + oils + ["dye", "water"] { galley.stock(id, []) }
    for fryer in 1..=2 { galley.fill(fryer, oils[fryer]) }
    for id in recipes + ["hash"] { galley.write_recipe(id, ["water"]) }
    scene(galley)
  })
}

fn play(steps: [Step]) -> Map<Place, Food> {
  var dishes = Map<Place, Food>()
  with_stock(galley => {
    for step in steps {
      expect send(galley, step).status() is 200 | 201 | 204 | 404 | 409
    }

    dishes = open_dishes(galley)
  })

  dishes
}

fn expect_includes(food: Food, other: Food) {
  expect other.made_of.difference(food.made_of) == Set()
  expect other.touched.difference(food.touched) == Set()
}

fn expect_no_less(steps: [Step], than: [Step]) {
  expected = play(than)
  for place, food in play(steps) { expect_includes(food, expected[place]) }
}

// Rule 14. The original may itself have stood in for another, for part of the day.
test "a substitution that's filed last reaches all that it would have if filed first" (seed: u64) {
  set_time_limit(120s)
  var rng = random.new(seed)
  is_for_oil = rng.below(3) == 0
  var kind = if is_for_oil { oils } else { foods }
  rng.shuffle(edit kind)

  // A fryer's own oil ignores the bounds, and so takes a substitute to meals that it doesn't cover.
  var dye = Swap { original: kind[0], substitute: "dye" }
  if not is_for_oil { dye = random_swap(edit rng, kind[0], "dye") }
  start: List<Step> = [:file(random_swap(edit rng, kind[1], kind[0])), :approve_oldest]
  day = random_plan(edit rng)
    + random_changes(edit rng, 15)
    + [Step.end_oldest]
    + random_changes(edit rng, 15)
  expect_no_less(start + day + [Step.file(dye)], than: start + [Step.file(dye)] + day)
}

// Rule 15. The only fresh batches after the approval are of a hash that uses up leftovers.
test "food that's been released gets all that it would if a substitution were never approved" (
  seed: u64,
) {
  set_time_limit(120s)
  var rng = random.new(seed)
  var swap = Swap { original: pick(edit rng, foods), substitute: "dye" }
  if rng.below(2) == 0 { swap = random_swap(edit rng, swap.original, "dye") }
  before = random_plan(edit rng)
    + random_changes(edit rng, 10)
    + menus.map(menu => Step.release(menu))
    + [Step.file(swap)]
  correction = Recipe { ..random_recipe(edit rng, "pie"), food: swap.original }
  changes = random_changes(edit rng, 20)
    + List.filled_by(menus.size, at => random_proposal(edit rng, at, "hash"))
    + [Step.write(correction)]
  after = changes.map(step => match step {
    :propose(place, leftover) => Step.propose(Place { ..place, recipe: "hash" }, leftover)
    else => step
  })

  expect_no_less(before + [Step.approve_oldest] + after, than: before + after)
}

// Nothing names the hash as a leftover. Once it could have gone, no fryer is drained, no meal is
// reopened and recipes only change their ingredients.
test "other dishes get all that they would from a released dish if it weren't taken off" (
  seed: u64,
) {
  set_time_limit(120s)
  var rng = random.new(seed)
  at = rng.below(menus.size - 1)
  before = random_plan(edit rng) + [
    Step.write(random_recipe(edit rng, "hash")),
    random_proposal(edit rng, at, "hash"),
    :release(menus[at]),
  ]

  written = before.filter_map(step => if step is :write(recipe) { some(recipe) } else { none })
  after = random_changes(edit rng, 25).map(step => match step {
    :write(_) | :fill(_, _) =>
      Step.write(Recipe { ..written[rng.below(written.size)], food: pick(edit rng, foods) })
    :reopen(_) => :file(random_swap(edit rng, pick(edit rng, foods), "dye"))
    else => step
  })

  removal = Step.take_off(Place { menu: menus[at], recipe: "hash" })
  expect_no_less(before + [removal] + after, than: before + after)
}

// Rule 16. `within` has the leftovers that are in the latest batch of each dish, at any depth.
test "a dish has all that has reached each open dish that's in its leftovers" (seed: u64) {
  set_time_limit(120s)
  var rng = random.new(seed), within = Map<Place, Set<Place>>()
  steps = random_plan(edit rng) + random_changes(edit rng, 40)
  with_stock(galley => {
    for at, step in steps {
      is_new = send(galley, step).status() == 201
      if is_new and step is :propose(place, leftover) {
        var chain = Set<Place>()
        if leftover is some(named) { chain = within[named].union(Set.of([named])) }
        for _, edit later in within {
          if later.has(place) { later.add_all(chain) }
        }

        within[place] = chain
      }

      if at % 5 != 0 { continue }
      dishes = open_dishes(galley)
      for place, food in dishes {
        for source in within[place] { expect_includes(food, dishes.get(source) else continue) }
      }
    }
  })
}
