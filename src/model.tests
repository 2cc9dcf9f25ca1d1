// A slow, plain model of the galley, which the server is compared with after each of a random
// series of steps. It says which steps are refused and why, and exactly what each menu and card
// then says. It's written from SPEC.md, README.md and NOTES.md, and uses nothing of the server's
// code.
import json { Json }
import random
import server/scenarios { Reply, TestClient }
import ./scenes { at_revision, Galley, pick, with_galley }

// The world is small, so that steps keep meeting each other.
type Hazard = fish | milk | soya
type Product = oil | cod | butter | tofu | potato
type Dish = sauce | batter | pie | chips | rice
type Vat = left | middle | right
type Signer = head_cook | medic

// A profile's stay can begin or end on either side of the two days that have meals.
table Day  | date: Str {
  saturday | "2027-02-27"
  sunday   | "2027-02-28"
  monday   | "2027-03-01"
  tuesday  | "2027-03-02"
}

// These are in the order that they're served.
table Sitting | day: Day {
  lunch       | :sunday
  night       | :sunday
  breakfast   | :monday
  dinner      | :monday
}

fn Vat.number(self) -> Int { Int(self) + 1 }
fn Sitting.path(self) -> Text { "/menus/{@day.date}/{@name}" }

fn Dish.course(self) -> Str {
  if self is :chips | :rice { "side" } else { "main" }
}

type Level = absent | may_contain | contains  // from the weakest to the strongest

// What a label, a dish or a card says of each hazard.
data Warning { levels: List<Level> = [:absent, :absent, :absent], is_unchecked: Bool = false }

fn Warning.with_all_of(self, other: Warning) -> Warning {
  Warning {
    levels: Hazard.all.map(each => Level.all[max(Int(@level(each)), Int(other.level(each)))]),
    is_unchecked: @is_unchecked or other.is_unchecked,
  }
}

fn Warning.level(self, hazard: Hazard) -> Level { @levels[Int(hazard)] }

fn Warning.names_at(self, level: Level) -> List<Text> {
  Hazard.all.filter(each => @level(each) == level).map(each => copy each.name)
}

fn Warning.says_all_of(self, other: Warning) -> Bool { @with_all_of(other) == self }

fn Warning.is_free_of(self, hazard: Hazard) -> Bool {
  not @is_unchecked and @level(hazard) is :absent
}

data Label { says: Warning = Warning {}, confirmed: Warning = Warning {} }
data Person { id: Text, avoids: Hazard, arrives: Day, leaves: Day? }
data Recipe { product: Product, inner: List<Dish>, vat: Vat? }

data Swap {
  id: Text,
  from: Text,
  to: Text,
  meals: List<Int>,
  signers: Set<Signer> = Set(),
  already_fried: List<Int> = [],
  approved_at: Int = not_yet,
}

// Times are counts of steps.
const not_yet = Int.max_value()

// Meals are given by their places. The first and the last stand for all before and after the four.
const every_meal: List<Int> = [-1, 0, 1, 2, 3, 4]

data Bounds { first: Sitting?, last: Sitting? }

fn Bounds.meals(self) -> List<Int> {
  (first, last) = (@first.map(each => Int(each)) else -1, @last.map(each => Int(each)) else 4)
  every_meal.filter(at => first <= at <= last)
}

// The first and the last of these meals, and all between them.
fn between(places: [Int]) -> List<Int> {
  every_meal.filter(at => places.any(each => each <= at) and places.any(each => each >= at))
}

// Each of the products counts as being from all of the meals.
data Lot { products: Set<Text> = Set(), meals: List<Int> = [] }

fn Lot.add_all(edit self, other: Lot) {
  @products.add_all(other.products)
  @meals = between(@meals + other.meals)
}

fn Lot.among(self, products: Set<Text>) -> Lot {
  if not @products.has_any(products) { return Lot {} }
  Lot { products: @products.intersection(products), meals: @meals }
}

fn Lot.has_from(self, product: Str, meals: [Int]) -> Bool {
  @products.has(product) and meals.any(at => @meals.has(at))
}

data Food {
  made_of: Set<Text> = Set(),
  touched: Set<Text> = Set(),  // all that has reached it, whether it's made of that or not
  leftovers: Set<(Sitting, Dish)> = Set(),  // those that are in it, at any depth
  oil: Lot = Lot {},  // what any of it was fried in
  shared: Lot = Lot {},  // what menus had put in that oil
  released_at: Int = not_yet,  // when any batch in it was first on a released menu
}

fn Food.leftover_meals(self) -> List<Int> { between(@leftovers.map(each => Int(each.0))) }

fn Food.may_have(self, leftover: (Sitting, Dish)) -> Bool {
  @leftover_meals().has(Int(leftover.0)) and @leftovers.any(each => each.1 == leftover.1)
}

fn Food.add_vat(edit self, vat: Food, sitting: Sitting) {
  @add_all(vat)
  @oil.add_all(Lot { products: vat.made_of, meals: between([-1, Int(sitting)]) })
}

fn Food.add_ingredients(edit self, products: Set<Text>) {
  @made_of.add_all(products)
  @touched.add_all(products)
}

fn Food.add_all(edit self, other: Food) {
  @made_of.add_all(other.made_of)
  @touched.add_all(other.touched)
  @leftovers.add_all(other.leftovers)
  @oil.add_all(other.oil)
  @shared.add_all(other.shared)
  @released_at = min(@released_at, other.released_at)
}

data Batch {
  dish: Dish,
  leftover: (Sitting, Dish)?,
  inherited: Food = Food {},
  prepared_with: Set<Text> = Set(),  // what its recipe has called for, since cooking may have begun
  food: Food = Food {},
  warning: Warning = Warning {},
  has_card_up: Bool = false,
  released_at: Int = not_yet,
  vats: List<Vat> = Vat.all,        // those that it can still go into
  drained_with: Set<Dish> = Set(),  // what had been taken off, and was in oil of its that has gone
}

fn Batch.meals(self, own: Int) -> List<Int> { between(@inherited.leftover_meals() + [own]) }

// Whether it's the same dish, with all of the other's chain.
fn Batch.replaces(self, other: Batch) -> Bool {
  (@dish, @leftover) == (other.dish, other.leftover)
    and other.inherited.leftovers.all(each => @inherited.may_have(each))
}

data Gap { profile: Text, avoids: List<Text>, missing: List<Text> }

data Meal {
  exists: Bool = false,
  batches: List<Batch> = [],
  is_released: Bool = false,
  is_served: Bool = false,
  fried: Map<Vat, Set<Text>> = Map(),
  fried_from: Lot = Lot {},
  cooked: Map<Dish, Food> = Map(),     // all that has been in any batch since the release
  removed: Set<(Dish, Dish)> = Set(),  // each batch that has left since then, with each dish in it
  taken_off: List<Batch> = [],         // those that may be in the oil
  plans: Map<Vat, Product> = Map(),
  old_oil: Map<Vat, Food> = Map(),  // what the fryers hold before those plans are carried out
  gaps: List<Gap> = [],
  last_cards: Map<Dish, Warning> = Map(),  // even of a dish that has left the menu
  signers: Set<Signer> = Set(),
  is_overridden: Bool = false,
  is_revised: Bool = false,  // by the latest step
}

fn Meal.revise(edit self) {
  @signers = Set()
  @is_overridden = false
  @is_revised = true
}

fn Meal.leave_frying(self, edit vats: Map<Vat, Food>) {
  for vat, products in @fried {
    vats[vat].add_all(Food { touched: products, shared: @fried_from.among(products) })
  }
}

fn Meal.status(self) -> Str {
  if @is_served { return "served" }
  if @signers.size == 2 { return "cleared" }
  if @is_overridden { return "overridden" }
  if @is_released { "needs_clearance" } else { "draft" }
}

// Only a clearance may leave out a warning that a dish's last card had.
fn Meal.release(edit self, is_cleared: Bool) {
  @is_released = true
  for edit batch in @batches {
    kept = if is_cleared { Warning {} } else { @last_cards.get(batch.dish) else Warning {} }
    @last_cards[batch.dish] = batch.warning.with_all_of(kept)
    batch.has_card_up = true
  }
}

data Model {
  labels: Map<Text, Label> = Map(),
  recipes: Map<Dish, Recipe> = Map(),
  swaps: List<Swap> = [],
  oils: Map<Vat, Set<Text>> = Map(),
  residue: Map<Vat, Food> = Map(),
  ever_fried: Set<(Text, Int)> = Set(),  // each product of a fried dish, with each meal it's from
  meals: List<Meal> = Sitting.all.map(_ => Meal {}),
  gone: List<(Sitting, Batch)> = [],  // the batches that have left their menus
  people: List<Person> = [],
  now: Int = 0,
}

fn Model.stand_ins(self, product: Str, meals: [Int], released_at: Int = not_yet) -> Set<Text> {
  var products = Set.of([copy product])
  for _ in @swaps {
    for swap in @swaps {
      if products.has(swap.from) and meals.any(at => swap.meals.has(at)) { products.add(swap.to) }
    }
  }

  replacing =
    @swaps.filter(swap => swap.approved_at < released_at and meals.all(at => swap.meals.has(at)))
  products.difference(Set.of(replacing.map(swap => swap.from)))
}

fn Model.with_stand_ins(
  self,
  products: Set<Text>,
  meals: [Int],
  released_at: Int = not_yet,
) -> Set<Text> {
  products.union(
    Set.of(products.keys().flat_map(each => @stand_ins(each, meals, released_at).keys()))
  )
}

fn Model.add_oil_substitutes(self, edit food: Food) {
  food.oil.products = @with_stand_ins(food.oil.products, food.oil.meals, food.released_at)
  food.add_ingredients(copy food.oil.products)
  for _ in @swaps {
    for swap in @swaps { food.add_shared_substitute(swap) }
  }
}

fn Food.add_shared_substitute(edit self, swap: Swap) {
  if not @shared.has_from(swap.from, swap.already_fried) { return }
  @shared.products.add(swap.to)
  @touched.add(swap.to)
}

// A substitute joins its original wherever a covered meal's food has already taken that into oil.
fn Model.file(edit self, take swap: Swap) {
  fried = swap.meals.filter(at => @ever_fried.has((swap.from, at)))
  for at in fried { @ever_fried.add((swap.to, at)) }
  swap.already_fried = between(fried)
  for _, edit food in @residue { food.add_shared_substitute(swap) }
  for edit meal in @meals {
    if meal.is_served or not meal.fried_from.has_from(swap.from, swap.already_fried) { continue }
    meal.fried_from.products.add(swap.to)
    for _, edit products in meal.fried {
      if products.has(swap.from) { products.add(swap.to) }
    }
  }

  @swaps.push(swap)
}

// Where the food that a batch takes into its fryers is from, apart from what was fried off the
// menu.
fn Model.sources(self, batch: Batch, sitting: Sitting, vats: Map<Vat, Food>) -> Lot {
  fried_parts =
    @parts(batch.dish).filter(each => @recipes[each].vat is some(vat) and batch.vats.has(vat))
  if fried_parts.is_empty() { return Lot {} }
  var lot = Lot {
    products: batch.prepared_with.union(batch.inherited.made_of),
    meals: batch.meals(Int(sitting)),
  }

  lot.add_all(batch.inherited.shared)
  for part in fried_parts {
    for vat in @recipes[part].inner.flat_map(inner => @vats_of(inner)) {
      if not batch.vats.has(vat) { continue }
      lot.add_all(vats[vat].shared)
      lot.products.add_all(vats[vat].made_of)
    }
  }

  lot
}

// The recipe itself, and those inside it.
fn Model.parts(self, dish: Dish) -> List<Dish> { Dish.all.filter(part => @is_inside(part, dish)) }

fn Model.calls_for(self, dish: Dish, meals: [Int], released_at: Int = not_yet) -> Set<Text> {
  Set.of(
    @parts(dish)
      .flat_map(part => @stand_ins(@recipes[part].product.name, meals, released_at).keys())
  )
}

// The parts of a recipe that go into a fryer.
fn Model.parts_in(self, vat: Vat, dish: Dish) -> Set<Dish> {
  Set.of(@parts(dish).filter(part => @recipes[part].vat == vat).flat_map(part => @parts(part)))
}

fn Model.vats_of(self, dish: Dish) -> List<Vat> {
  Vat.all.filter(vat => not @parts_in(vat, dish).is_empty())
}

// A recipe's food, given what each fryer holds. Its frying is added to `fried`.
fn Model.cook(
  self,
  dish: Dish,
  sitting: Sitting,
  batch: Batch,
  vats: Map<Vat, Food>,
  edit fried: Map<Vat, Set<Text>>,
) -> Food {
  recipe = @recipes[dish]
  products = @stand_ins(recipe.product.name, [Int(sitting)], batch.released_at)
  var food = Food { made_of: products, touched: products }
  food.add_all(batch.inherited)
  for inner in recipe.inner { food.add_all(@cook(inner, sitting, batch, vats, edit fried)) }

  if recipe.vat is some(vat) and batch.vats.has(vat) {
    fried.get_or_insert(vat, Set()).add_all(food.touched)
    food.add_all(Food { made_of: vats[vat].made_of, touched: vats[vat].touched.union(fried[vat]) })
  }

  food
}

fn Model.batch(self, sitting: Sitting, dish: Dish) -> read Batch? {
  @meals[Int(sitting)].batches.first_where(each => each.dish == dish)
}

// What may be left of a dish is the batch that's planned, or any that may have been cooked.
fn Model.left_of(self, sitting: Sitting, dish: Dish) -> Food? {
  copy @meals[Int(sitting)].cooked.get(dish) else copy @batch(sitting, dish)?.food
}

fn Model.topped_up(self, oil: Product) -> Set<Text> {
  @stand_ins(oil.name, every_meal).union(Set.of([copy oil.name]))
}

// The plans for this meal and the earlier ones.
fn Model.awaited(self, last: Sitting) -> List<OilPlan> {
  var plans = List<OilPlan>()
  for sitting in Sitting.all[..Int(last) + 1] {
    for vat in Vat.all.filter(each => @meals[Int(sitting)].plans.has(each)) {
      plans.push(OilPlan { date: sitting.day.date, sitting: sitting.name, fryer: vat.number() })
    }
  }

  plans
}

fn Model.is_on_line(self, sitting: Sitting, batch: Batch) -> Bool {
  batch.has_card_up and (@awaited(sitting).is_empty() or not @is_fried_or_has_leftover(batch))
}

// The meal whose plan a filling would carry out.
fn Model.due(self, vat: Vat) -> Sitting? {
  sittings = @open_sittings()
  at = try sittings.find_where(each => @meals[Int(each)].plans.has(vat))
  earlier = sittings[..at].flat_map(each => copy @meals[Int(each)].batches)
  if earlier.all(each => @parts_in(vat, each.dish).is_empty()) { sittings[at] } else { none }
}

fn Model.trace(edit self) {
  var vats = Map<Vat, Food>()
  for vat in Vat.all {
    for oil in @oils[vat].keys() { @oils[vat].add_all(@stand_ins(oil, every_meal)) }
    vats[vat] = Food { made_of: @oils[vat], touched: @oils[vat] }
    vats[vat].add_all(@residue[vat])
  }

  for sitting in Sitting.all {
    var gone = copy @gone
    for edit each in gone {
      if each.0 == sitting { @inherit(edit each.1) }
    }

    @gone = gone
    var meal = copy @meals[Int(sitting)]
    if meal.is_served {
      @follow_served_chain(sitting)
      continue
    }

    meal.old_oil = vats
    for vat, oil in meal.plans {
      vats[vat] = Food { made_of: @topped_up(oil), touched: @topped_up(oil) }
    }

    if not meal.is_released {
      meal.fried = Map()
      meal.fried_from = Lot {}
      for edit batch in meal.batches {
        batch = Batch { ..batch, food: Food {}, prepared_with: Set() }
      }
    }

    for edit batch in meal.batches {
      @prepare(edit batch, sitting)
      meal.fried_from.add_all(@sources(batch, sitting, vats))
    }

    @gone.retain(
      ((at, batch)) => at != sitting or not meal.batches.any(each => each.replaces(batch))
    )
    for edit batch in meal.taken_off {
      @prepare(edit batch, sitting)
      meal.fried_from.add_all(@sources(batch, sitting, vats))
      @note_fried(batch, sitting)
    }

    // Cooking everything a few times over lets each batch come before each other one.
    for _ in 0..6 {
      for batch in meal.taken_off { _ = @cook(batch.dish, sitting, batch, vats, edit meal.fried) }
      for edit batch in meal.batches {
        batch.food.add_all(@cook(batch.dish, sitting, batch, vats, edit meal.fried))
      }
    }

    meal.leave_frying(edit vats)
    for edit batch in meal.batches {
      for vat in @vats_of(batch.dish) { batch.food.add_vat(vats[vat], sitting) }
      @add_oil_substitutes(edit batch.food)
      if @is_fried(batch.dish) { @note_fried(batch, sitting) }
    }

    if meal.is_released {
      for batch in meal.batches {
        meal.cooked.get_or_insert(batch.dish, Food {}).add_all(batch.food)
      }
    }

    @update_warnings(edit meal, sitting.day)
    @meals[Int(sitting)] = meal
  }
}

// A draft's batch that has gone only counts for those that may have its leftover.
fn Model.inherit(self, edit heir: Batch) {
  (earlier, dish) = heir.leftover else return
  heir.inherited.leftovers.add((earlier, dish))
  heir.inherited.add_all(@left_of(earlier, dish) else Food {})
  for (sitting, batch) in @gone {
    within = batch.leftover else continue
    if (sitting, batch.dish) == (earlier, dish) and heir.inherited.may_have(within) {
      heir.inherited.add_all(batch.inherited)
    }
  }
}

// Brings a batch up to date with its recipe and its leftovers.
fn Model.prepare(self, edit batch: Batch, sitting: Sitting) {
  if @meals[Int(sitting)].is_released { batch.released_at = min(batch.released_at, @now) }
  batch.food.released_at = min(batch.food.released_at, batch.released_at)
  batch.prepared_with = @with_stand_ins(batch.prepared_with, [Int(sitting)], batch.released_at)
  batch.prepared_with.add_all(@calls_for(batch.dish, [Int(sitting)], batch.released_at))
  batch.food.add_ingredients(batch.prepared_with)
  @inherit(edit batch)
  @add_oil_substitutes(edit batch.inherited)
  places = batch.inherited.leftover_meals()
  released_at = min(batch.released_at, batch.inherited.released_at)
  for (_, dish) in batch.inherited.leftovers.keys() {
    batch.inherited.add_ingredients(@calls_for(dish, places, released_at))
  }

  batch.inherited.add_ingredients(@with_stand_ins(batch.inherited.made_of, places, released_at))
}

fn Model.note_fried(edit self, batch: Batch, sitting: Sitting) {
  for product in batch.prepared_with.union(batch.food.oil.products) {
    @ever_fried.add((product, Int(sitting)))
  }

  for at in batch.inherited.leftover_meals() {
    for product in batch.inherited.made_of { @ever_fried.add((product, at)) }
  }
}

// A served dish reads as it did, but a chain of leftovers still runs through it.
fn Model.follow_served_chain(edit self, sitting: Sitting) {
  var meal = copy @meals[Int(sitting)]
  for edit batch in meal.batches {
    @inherit(edit batch)
    meal.cooked[batch.dish].add_all(batch.inherited)
  }

  @meals[Int(sitting)] = meal
}

fn Model.update_warnings(self, edit meal: Meal, day: Day) {
  was = copy meal
  for edit batch in meal.batches {
    batch.warning = @warning(batch.food)
    if batch.has_card_up {
      batch.has_card_up = was.last_cards[batch.dish].says_all_of(batch.warning)
    }
  }

  if meal.exists {
    meal.gaps = @gaps(day, meal.batches.map(each => (each.dish, each.warning)))
  }

  is_same = meal.batches.map(each => each.warning) == was.batches.map(each => each.warning)
  if not is_same or meal.gaps != was.gaps { meal.revise() }
}

fn Model.gaps(self, day: Day, offered: [(Dish, Warning)]) -> List<Gap> {
  found = @people.filter(each => each.is_aboard(day)).map(person => {
    eaten = offered.filter(each => each.1.is_free_of(person.avoids)).map(each => each.0.course())
    missing = ["main", "side"].filter(course => not eaten.has(course))
    Gap {
      profile: person.id,
      avoids: [person.avoids.name],
      missing: missing.map(each => copy each),
    }
  })

  found.filter(gap => not gap.missing.is_empty()).sorted_by(gap => gap.profile[..])
}

fn Model.warning(self, food: Food) -> Warning {
  var warning = Warning {}
  for product in food.touched {
    var says = copy @labels[product].says
    if not food.made_of.has(product) {
      for edit level in says.levels {
        if level is :contains { level = :may_contain }
      }
    }

    warning = warning.with_all_of(says)
  }

  warning
}

fn Person.is_aboard(self, day: Day) -> Bool {
  Int(@arrives) <= Int(day) and Int(day) <= Int(@leaves else :tuesday)
}

type Step =
  | label(Product, Hazard, Level)
  | check_label(Product)
  | write(Dish, Product, Dish?, Vat?)
  | change_oil(Vat, Product)
  | plan_oil(Sitting, Vat, Product)
  | cancel_oil(Sitting, Vat)
  | fry_off_menu(Vat, Product)
  | propose(Sitting, Dish, (Sitting, Dish)?)
  | remove(Sitting, Dish)
  | discard(Sitting)
  | add_profile(Hazard, Day, Day?)
  | remove_profile
  | substitute(Product, Product, Bounds)
  | sign_substitution(Product, Signer)
  | end_substitution(Product)
  | sign(Sitting, Signer)
  | override(Sitting)
  | serve(Sitting)
  | reopen(Sitting)

// A step that names a product is about its latest substitution.
fn Model.swap_of(self, product: Product) -> read Swap? {
  @swaps.last_where(each => each.from == product.name)
}

fn Model.is_swapped(self, product: Product, bounds: Bounds) -> Bool {
  @swaps.any(each => each.from == product.name and bounds.meals().any(at => each.meals.has(at)))
}

fn Model.relabelled(self, product: Product, hazard: Hazard, level: Level) -> Label {
  was = copy @labels.get(product.name)
  var label = was else Label {}
  label.says.levels[Int(hazard)] = level
  if was != label { label.says.is_unchecked = true }
  label
}

fn Model.is_inside(self, part: Dish, whole: Dish) -> Bool {
  part == whole or @recipes[whole].inner.any(inner => @is_inside(part, inner))
}

fn Model.obstacles(self, sitting: Sitting) -> List<Text> {
  meal = @meals[Int(sitting)]
  var found = List<Text>()
  waiting = @swaps.filter(swap => swap.signers.size < 2 and swap.meals.has(Int(sitting)))
  if waiting.any(swap => meal.batches.any(batch => batch.food.made_of.has(swap.from))) {
    found.push("substitution_pending")
  }

  if Set.of(meal.batches.map(batch => copy batch.dish.course())).size < 2 {
    found.push("missing_course")
  }

  if not meal.gaps.is_empty() { found.push("no_full_meal") }
  found
}

// The error that a step has to be refused with, or none if it has to be accepted.
fn Model.refusal(self, step: Step) -> Text? {
  match step {
    :label(product, hazard, level)
      if @labels.get(product.name) is some(label)
        and Int(level) < Int(label.confirmed.level(hazard)) => "allergen_dropped"
    :write(dish, _, some(inner), _) if @is_inside(dish, inner) => "recipe_cycle"
    :propose(sitting, _, _) if @meals[Int(sitting)].is_served => "already_served"
    :propose(sitting, _, some((earlier, _))) if Int(earlier) >= Int(sitting) => "leftover_too_late"
    :propose(_, _, some((earlier, dish))) if @left_of(earlier, dish) is none => "unknown_leftover"
    :propose(sitting, dish, _) if @batch(sitting, dish) is not none => "duplicate_dish"
    :add_profile(_, arrives, some(leaves)) if Int(leaves) < Int(arrives) => "bad_request"
    :remove_profile if @people.is_empty() => "not_found"
    :substitute(from, to, bounds) if from == to or bounds.meals().is_empty() => "bad_request"
    :substitute(from, _, bounds) if @is_swapped(from, bounds) => "already_substituted"
    :substitute(_, to, bounds) if @is_swapped(to, bounds) => "substitute_replaced"
    :sign_substitution(from, _) | :end_substitution(from) if @swap_of(from) is none => "not_found"
    :sign_substitution(from, _) if @swap_of(from)?.signers.size == 2 => "already_signed"
    :remove(at, _) | :discard(at) | :sign(at, _) | :override(at) | :serve(at) | :reopen(at) =>
      @menu_refusal(at, step)
    :plan_oil(at, _, _) | :cancel_oil(at, _) => @menu_refusal(at, step)
    else => none
  }
}

fn Model.menu_refusal(self, sitting: Sitting, step: Step) -> Text? {
  meal = @meals[Int(sitting)]
  if not meal.exists { return "not_found" }
  if step is :reopen(_) {
    return if meal.is_served { none } else { "not_served" }
  }

  if meal.is_served { return "already_served" }
  match step {
    :remove(_, dish) if @batch(sitting, dish) is none => "not_found"
    :discard(_) if meal.is_released => "already_released"
    :sign(_, _) if @obstacles(sitting).first() is some(obstacle) => obstacle
    :sign(_, _) if meal.status() == "cleared" => "already_signed"
    :override(_) if meal.batches.is_empty() => "empty_menu"
    :override(_) if meal.status() is "cleared" | "overridden" => "already_released"
    :serve(_) if not meal.is_released => "not_released"
    :serve(_) if not @awaited(sitting).is_empty() => "oil_change_due"
    :cancel_oil(_, vat) if not meal.plans.has(vat) => "not_found"
    else => none
  }
}

// Takes a step that was accepted. The reply is only read for the id of something new.
fn Model.apply(edit self, step: Step, reply: Reply) {
  match step {
    :label(product, hazard, level) => {
      is_changed = @labels.get(product.name)?.says.level(hazard) != level
      @labels[product.name] = @relabelled(product, hazard, level)
      for edit swap in @swaps {
        is_named = swap.from == product.name or swap.to == product.name
        if is_changed and is_named and swap.signers.size < 2 { swap.signers = Set() }
      }
    }
    :check_label(product) => {
      edit label = @labels[product.name]
      label.says.is_unchecked = false
      label.confirmed = label.says
    }
    :write(dish, product, inner, vat) => {
      was = copy self
      @recipes[dish] = Recipe { product, inner: [inner].filter_map(each => each), vat }
      @fry_moved_food(was)
      @correct_drained(was)
    }
    :plan_oil(sitting, vat, fresh) => @meals[Int(sitting)].plans[vat] = fresh
    :cancel_oil(sitting, vat) => {
      _ = @meals[Int(sitting)].plans.swap_remove(vat)
      @restore_oil(sitting, @meals[Int(sitting)].old_oil[vat])
    }
    :change_oil(vat, fresh) => {
      @note_drained(vat)
      if @due(vat) is some(sitting) { _ = @meals[Int(sitting)].plans.swap_remove(vat) }
      @oils[vat] = Set.of([copy fresh.name])
      @residue[vat] = Food {}
      for at, meal in copy @meals {
        if meal.is_served { continue }
        for edit batch in @meals[at].taken_off { batch.vats.retain(each => each != vat) }
        @meals[at].taken_off.retain(batch => not batch.vats.is_empty())
        to_come = meal.batches.filter(each => not @parts_in(vat, each.dish).is_empty())
        @meals[at].fried.get_or_insert(vat, Set())
          .retain(product => to_come.any(each => each.food.made_of.has(product)))
      }
    }
    :fry_off_menu(vat, product) => @residue[vat].touched.add(product.name)
    :propose(sitting, dish, leftover) => {
      edit meal = @meals[Int(sitting)]
      meal.exists = true
      meal.batches.push(Batch { dish, leftover })
      meal.revise()
    }
    :remove(sitting, dish) => {
      if @meals[Int(sitting)].is_released and copy @batch(sitting, dish) is some(batch) {
        @meals[Int(sitting)].removed.add((dish, dish))
        for (_, within) in batch.food.leftovers { @meals[Int(sitting)].removed.add((dish, within)) }
        if @is_fried(dish) {
          @meals[Int(sitting)].taken_off.push(Batch { ..batch, vats: @vats_of(dish) })
        }
      }

      if copy @batch(sitting, dish) is some(batch) { @gone.push((sitting, batch)) }
      @meals[Int(sitting)].batches.retain(each => each.dish != dish)
      @meals[Int(sitting)].revise()
    }
    :discard(sitting) => {
      draft = replace(edit @meals[Int(sitting)], Meal {})
      for batch in draft.batches { @gone.push((sitting, batch)) }
      for vat, _ in draft.plans { @restore_oil(sitting, draft.old_oil[vat]) }
    }
    :add_profile(avoids, arrives, leaves) =>
      @people.push(Person { id: reply.text_at("id"), avoids, arrives, leaves })
    :remove_profile => _ = @people.remove(0)
    :substitute(from, to, bounds) => {
      swap = Swap { id: reply.text_at("id"), from: from.name, to: to.name, meals: bounds.meals() }
      @file(swap)
      if @adds_allergen(from, to) { @withdraw_cards(@swaps[@swaps.size - 1]) }
    }
    :sign_substitution(from, signer) => {
      id = copy @swap_of(from)?.id
      for edit swap in @swaps {
        if id != swap.id { continue }
        swap.signers.add(signer)
        if swap.signers.size == 2 { swap.approved_at = @now }
      }
    }
    :end_substitution(from) => {
      id = copy @swap_of(from)?.id
      @swaps.retain(each => id != each.id)
    }
    :sign(sitting, signer) => {
      edit meal = @meals[Int(sitting)]
      meal.signers.add(signer)
      if meal.signers.size == 2 { meal.release(is_cleared: true) }
    }
    :override(sitting) => {
      @meals[Int(sitting)].is_overridden = true
      @meals[Int(sitting)].release(is_cleared: false)
    }
    :serve(sitting) => {
      @meals[Int(sitting)].is_served = true
      @meals[Int(sitting)].leave_frying(edit @residue)
    }
    :reopen(sitting) => @reopen(sitting)
  }
}

// A dropped plan's old oil reaches the fried food that has left that menu or a later one.
fn Model.restore_oil(edit self, planned_for: Sitting, old_oil: Food) {
  was = copy self
  for at, edit meal in @meals {
    if at < Int(planned_for) or meal.is_served { continue }
    for (dish, within) in was.meals[at].removed {
      if was.is_fried(within) { meal.cooked[dish].add_vat(old_oil, planned_for) }
    }

    for edit batch in meal.batches {
      (earlier, dish) = batch.leftover else continue
      source = was.meals[Int(earlier)]
      if Int(earlier) >= Int(planned_for)
          and not source.is_served
          and (was.batch(earlier, dish) is none or source.removed.has((dish, dish)))
          and batch.inherited.leftovers.any(each => was.is_fried(each.1)) {
        batch.inherited.add_vat(old_oil, planned_for)
      }
    }
  }
}

fn Model.reopen(edit self, sitting: Sitting) {
  at = Int(sitting)
  @meals[at].is_served = false
  @meals[at].revise()
  for edit batch in @meals[at].batches { batch.has_card_up = false }
  @trace()
  for batch in copy @meals[at].batches {
    for vat in @vats_of(batch.dish) { @fry_whole(at, batch, vat) }
  }
}

fn Model.note_drained(edit self, vat: Vat) {
  was = copy self
  var gone = Set<Dish>()
  for sitting in was.open_sittings() {
    edit meal = @meals[Int(sitting)]
    if meal.plans.has(vat) { gone = Set() }
    for batch in meal.taken_off {
      if not batch.vats.has(vat) or not was.vats_of(batch.dish).has(vat) { continue }
      gone.add_all(was.parts_in(vat, batch.dish))
      gone.extend(batch.inherited.leftovers.map(each => each.1))
    }

    for edit batch in meal.batches {
      if meal.is_released and was.vats_of(batch.dish).has(vat) { batch.drained_with.add_all(gone) }
    }
  }
}

// What's added to food that was taken off reaches the dishes that shared its drained oil.
fn Model.correct_drained(edit self, was: Model) {
  now = copy self
  for sitting in was.open_sittings() {
    for edit batch in @meals[Int(sitting)].batches {
      added = now.as_written(batch.drained_with).difference(was.as_written(batch.drained_with))
      products = now.with_stand_ins(added, batch.food.shared.meals, batch.released_at)
      batch.food.add_all(Food { touched: products, shared: Lot { products } })
      for at in batch.food.shared.meals {
        @ever_fried.extend(products.map(each => (copy each, at)))
      }
    }
  }
}

fn Model.as_written(self, dishes: Set<Dish>) -> Set<Text> {
  Set.of(dishes.keys().flat_map(dish => @parts(dish)).map(part => copy @recipes[part].product.name))
}

fn Model.fry_whole(edit self, at: Int, batch: Batch, vat: Vat) {
  @meals[at].fried.get_or_insert(vat, Set()).add_all(batch.food.made_of)
  @meals[at].fried_from.add_all(Lot { products: batch.food.made_of, meals: batch.meals(at) })
}

// A fryer that gets a new part of a released dish gets all that the dish is made of.
fn Model.fry_moved_food(edit self, was: Model) {
  for at, meal in was.meals {
    if not meal.is_released or meal.is_served { continue }
    for batch in meal.batches {
      for vat in Vat.all {
        if not was.parts_in(vat, batch.dish).has_all(@parts_in(vat, batch.dish)) {
          @fry_whole(at, batch, vat)
        }
      }
    }
  }
}

fn Model.adds_allergen(self, from: Product, to: Product) -> Bool {
  not Warning { levels: @labels[from.name].says.levels }.says_all_of(@labels[to.name].says)
}

fn Model.is_fried(self, dish: Dish) -> Bool {
  @parts(dish).any(part => @recipes[part].vat is not none)
}

fn Model.is_fried_or_has_leftover(self, batch: Batch) -> Bool {
  batch.leftover is not none or @is_fried(batch.dish)
}

fn Model.withdraw_cards(edit self, swap: Swap) {
  @trace()
  traced = copy self
  is_for_oil = @oils.any((_, oil) => oil.has(swap.from))
    or @meals.any(meal => meal.plans.any((_, oil) => @topped_up(oil).has(swap.from)))
  for place, edit meal in @meals {
    counts_as_later = is_for_oil or swap.meals.all(each => each < place)
    for at, batch in copy meal.batches {
      if meal.is_served
          or not (swap.meals.has(place)
            or batch.food.oil.has_from(swap.from, swap.meals)
            or batch.food.shared.has_from(swap.from, swap.already_fried)
            or (counts_as_later and traced.is_fried_or_has_leftover(batch)))
          or not batch.food.touched.has(swap.from)
          or not batch.food.touched.has(swap.to) {
        continue
      }

      meal.batches[at].has_card_up = false
      meal.revise()
    }
  }
}

// The rest of this file talks to the server.

fn Signer.client(self, galley: Galley) -> TestClient {
  if self is :medic { galley.medic } else { galley.head_cook }
}

// This is 0 if there's no such menu.
fn revision(galley: Galley, sitting: Sitting) -> Int {
  reply = galley.cook.get(sitting.path())
  if reply.status() == 404 { 0 } else { reply.int_at("revision") }
}

fn Model.send(self, galley: Galley, step: Step) -> Reply {
  match step {
    :label(product, hazard, level) => {
      shown = @relabelled(product, hazard, level).says.as_shown()
      galley.record_label(
        product.name,
        shown.contains.map(each => each[..]),
        shown.may_contain.map(each => each[..]),
      )
    }
    :check_label(product) => {
      path = "/ingredients/{product.name}"
      galley.medic.post("{path}/check", at_revision(galley.medic.get(path).int_at("revision")))
    }
    :write(dish, product, inner, vat) => {
      recipes = [inner].filter_map(each => each?.name)
      galley.try_recipe(dish.name, [product.name], recipes, vat?.number())
    }
    :change_oil(vat, fresh) => galley.fill(vat.number(), fresh.name)
    :plan_oil(sitting, vat, fresh) => galley.try_plan_oil(sitting.path(), vat.number(), fresh.name)
    :cancel_oil(sitting, vat) => galley.cook.delete("{sitting.path()}/oil/{vat.number()}")
    :fry_off_menu(vat, product) => galley.record_use(vat.number(), product.name)
    :propose(sitting, dish, none) => galley.try_propose(sitting.path(), dish.name, dish.course())
    :propose(sitting, dish, some((earlier, source))) =>
      galley.try_propose(sitting.path(), dish.name, dish.course(), [(earlier.path(), source.name)])
    :remove(sitting, dish) => galley.cook.delete("{sitting.path()}/dishes/{dish.name}")
    :discard(sitting) => galley.cook.delete(sitting.path())
    :add_profile(avoids, arrives, leaves) => {
      var body = json.object().put("avoids", [avoids.name]).put("arrives", arrives.date)
      if leaves is some(last_day) { body = body.put("leaves", last_day.date) }
      galley.medic.post("/profiles", body.finish())
    }
    :remove_profile => galley.medic.delete("/profiles/{@people.first()?.id else "x"}")
    :substitute(from, to, bounds) => {
      (first, last) = (bounds.first?.path(), bounds.last?.path())
      galley.substitute(from.name, to.name, first, last)
    }
    :sign_substitution(from, signer) =>
      signer.client(galley).post("{@swap_path(from)}/signatures", "")
    :end_substitution(from) => galley.medic.delete(@swap_path(from))
    :sign(sitting, signer) => signer.client(galley)
      .post("{sitting.path()}/signatures", at_revision(revision(galley, sitting)))
    :override(sitting) => {
      body = json.object().put("revision", revision(galley, sitting)).put("reason", "Muster")
      galley.medic.post("{sitting.path()}/override", body.finish())
    }
    :serve(sitting) => galley.cook.post("{sitting.path()}/served", "")
    :reopen(sitting) => galley.reopen(sitting.path())
  }
}

fn Model.swap_path(self, from: Product) -> Text { "/substitutions/{@swap_of(from)?.id else "x"}" }

// Takes a step on the server, which has to accept it or refuse it just as the model does.
fn Model.take_step(edit self, galley: Galley, step: Step) {
  for edit meal in @meals { meal.is_revised = false }
  @now += 1
  reply = @send(galley, step)
  if @refusal(step) is some(error) {
    expect reply.text_at("error") == error
    expect reply.status() == match error {
      "bad_request" => 400
      "not_found" => 404
      else => 409
    }

    return
  }

  expect reply.status() is 200 | 201 | 204
  if step is :substitute(from, to, bounds) {
    expect reply.json_at("adds_allergen") == "{@adds_allergen(from, to)}"
    if @adds_allergen(from, to) { @expect_cards_withdrawn(galley, from, bounds) }
  }

  var stored = copy reply.body
  if step is :change_oil(vat, _) and @due(vat) is some(sitting) {
    planned_for = json.object().put("date", sitting.day.date).put("sitting", sitting.name).finish()
    expect reply.json_at("planned_for") == planned_for
    stored = stored.replace(`,"planned_for":` + planned_for, "")
  }

  if path_to_read_back(step) is some(path) { expect galley.medic.get(path).body.contains(stored) }

  @apply(step, reply)
}

// Where to read what a step's reply shows. The two have to agree, though a trace comes between.
fn path_to_read_back(step: Step) -> Text? {
  match step {
    :label(product, _, _) | :check_label(product) => "/ingredients/{product.name}"
    :write(dish, _, _, _) => "/recipes/{dish.name}"
    :change_oil(_, _) | :fry_off_menu(_, _) => "/fryers"
    :propose(at, _, _) | :remove(at, _) | :sign(at, _) | :override(at) | :reopen(at) => at.path()
    :plan_oil(at, _, _) | :cancel_oil(at, _) => at.path()
    :add_profile(_, _, _) => "/profiles"
    :sign_substitution(_, _) => "/substitutions"
    :discard(_) | :remove_profile | :substitute(_, _, _) | :end_substitution(_) | :serve(_) => none
  }
}

data Allergens {
  contains: List<Text>,
  may_contain: List<Text>,
  unknown: List<Text>,
  free_from: List<Text>,
}

data Shown { recipe: Text, allergens: Allergens, card: Text? }

data MenuReply is Json {
  status: Text,
  revision: Int,
  dishes: List<Shown>,
  gaps: List<Gap>,
  obstacles: List<Text>,
}

data OilPlan { date: Text, sitting: Text, fryer: Int }

data LineReply is Json {
  status: Text,
  revision: Int,
  cards: List<Shown>,
  do_not_serve: List<Text>,
  profiles_without_full_meal: Int,
  waiting_for_oil: List<OilPlan>,
}

data Signed { office: Text }
data SwapReply { original: Text, signatures: List<Signed> }
data SwapsReply is Json { items: List<SwapReply> }

// The part of a dish's or a card's four lists that's about the hazards.
fn Allergens.of_hazards(self) -> Allergens {
  Allergens {
    ..self,
    unknown: @unknown.filter(name => Hazard.from_name(name) is not none),
    free_from: @free_from.filter(name => Hazard.from_name(name) is not none),
  }
}

fn Warning.as_shown(self) -> Allergens {
  Allergens {
    contains: @names_at(:contains),
    may_contain: @names_at(:may_contain),
    unknown: if @is_unchecked { @names_at(:absent) } else { [] },
    free_from: if @is_unchecked { [] } else { @names_at(:absent) },
  }
}

fn cards(galley: Galley, sitting: Sitting) -> List<Shown> {
  json.decode<LineReply>(galley.line(sitting.path()).body).cards
}

fn Model.open_sittings(self) -> List<Sitting> {
  Sitting.all.filter(each => @meals[Int(each)].exists and not @meals[Int(each)].is_served)
}

// To see where a substitute gets to, this puts a dye in its place.
fn Model.expect_cards_withdrawn(self, galley: Galley, from: Product, bounds: Bounds) {
  var dyed = copy self
  dyed.labels["dye"] = Label {}
  dyed.file(Swap { id: "", from: from.name, to: "dye", meals: bounds.meals() })
  dyed.trace()
  for sitting in @open_sittings() {
    dishes = json.decode<MenuReply>(galley.cook.get(sitting.path()).body).dishes
    standing =
      dishes.filter(each => each.card is some("standing" | "held")).map(each => each.recipe)
    for batch in dyed.meals[Int(sitting)].batches {
      expect not (batch.food.touched.has("dye") and standing.has(batch.dish.name))
    }
  }
}

fn expect_same_warnings(shown: [Shown], expected: [(Dish, Warning)]) {
  expect shown.map(each => (each.recipe, each.allergens.of_hazards()))
    == expected.map(((dish, warning)) => (copy dish.name, warning.as_shown()))
}

fn Model.card_status(self, sitting: Sitting, batch: Batch) -> Text {
  if @is_on_line(sitting, batch) { return "standing" }
  if batch.has_card_up { return "held" }
  if @meals[Int(sitting)].last_cards.has(batch.dish) { "withdrawn" } else { "not_issued" }
}

// `revisions` has the revision that each menu was last seen at.
fn Model.expect_same_menu(
  self,
  galley: Galley,
  sitting: Sitting,
  edit revisions: Map<Sitting, Int>,
) {
  (meal, reply) = (@meals[Int(sitting)], galley.cook.get(sitting.path()))
  expect reply.status() == if meal.exists { 200 } else { 404 }
  if not meal.exists { return }

  shown = json.decode<MenuReply>(reply.body)
  expect_same_warnings(shown.dishes, meal.batches.map(each => (each.dish, each.warning)))
  expect shown.status == meal.status() and shown.gaps == meal.gaps
  expect (shown.revision - (revisions.get(sitting) else 0)).sign()
    == if meal.is_revised { 1 } else { 0 }
  revisions[sitting] = shown.revision
  if meal.is_served { return }

  for at, batch in meal.batches { expect shown.dishes[at].card == @card_status(sitting, batch) }

  expect shown.obstacles == @obstacles(sitting)
  if shown.status == "cleared" {
    expect meal.gaps.is_empty() and meal.batches.all(each => each.has_card_up)
  }
}

fn Model.expect_same_line(self, galley: Galley, sitting: Sitting) {
  meal = @meals[Int(sitting)]
  line = json.decode<LineReply>(galley.line(sitting.path()).body)
  carded = meal.batches.filter(each => @is_on_line(sitting, each))
  offered = carded.map(each => (each.dish, meal.last_cards[each.dish]))
  expect_same_warnings(line.cards, offered)
  expect line.status == meal.status() and line.waiting_for_oil == @awaited(sitting)
  expect line.profiles_without_full_meal == @gaps(sitting.day, offered).size

  known = Dish.all.filter(dish => @batch(sitting, dish) is not none or meal.last_cards.has(dish))
  off = known.filter(dish => not carded.any(each => each.dish == dish))
  expect line.do_not_serve.sorted() == off.map(dish => copy dish.name).sorted()

  // Rule 2, whatever the model thinks of when a card comes down.
  expect carded.all(each => meal.last_cards[each.dish].says_all_of(@warning(each.food)))
  expect_sheet_of(galley, sitting, line)
}

// Rule 12. A dish's name here is its recipe's id.
fn expect_sheet_of(galley: Galley, sitting: Sitting, line: LineReply) {
  var sheet = "{sitting.day.date} {sitting.name}, revision {line.revision}, {line.status}\n"
  for card in line.cards {
    sheet += "\n{card.recipe}\n"
    says = card.allergens
    if says.free_from.size == 14 { sheet += "No allergens\n" }
    for (title, names) in [
      ("Contains", says.contains),
      ("May contain", says.may_contain),
      ("Unknown", says.unknown),
    ] {
      if not names.is_empty() { sheet += "{title}: {names.join(", ")}\n" }
    }
  }

  if not line.do_not_serve.is_empty() {
    sheet += "\nDo not serve: {line.do_not_serve.join(", ")}\n"
  }

  expect galley.sheet(sitting.path()).body == sheet.replace("tree_nuts", "tree nuts")
}

fn Model.expect_same_swaps(self, galley: Galley) {
  shown = json.decode<SwapsReply>(galley.cook.get("/substitutions").body).items
  expect shown.map(swap => (swap.original, Set.of(swap.signatures.map(each => each.office))))
    == @swaps.map(swap => (swap.from, Set.of(swap.signers.map(each => copy each.name))))
}

// An ingredient that goes missing may not change the warnings until later.
fn Model.expect_same_sources(self, galley: Galley, sitting: Sitting) {
  for batch in @meals[Int(sitting)].batches {
    shown = galley.sources(sitting.path(), batch.dish.name)
    expect shown.made_of == batch.food.made_of
    expect shown.shares_oil_with == batch.food.touched.difference(batch.food.made_of)
  }
}

// Rule 2, whatever the model thinks that a fryer holds. All that may be in a dish that's fried
// whole reaches the others in that fryer, at its own meal and at the later ones up to a plan.
fn Model.expect_oil_shared(self) {
  sittings = @open_sittings()
  for at, sitting in sittings {
    for fried in @meals[Int(sitting)].batches {
      vat = @recipes[fried.dish].vat else continue
      drained = sittings[at + 1..].find_where(each => @meals[Int(each)].plans.has(vat))
      sharing = sittings[at..].first_items(1 + (drained else sittings.size))
      for other in sharing.flat_map(each => copy @meals[Int(each)].batches) {
        if not @parts_in(vat, other.dish).is_empty() {
          expect other.food.touched.has_all(fried.prepared_with)
        }
      }
    }
  }
}

// Rule 9, whatever the model thinks that ending or reopening a meal does. It's about the dishes of
// every meal. A label may have been checked meanwhile, so this goes by what has reached them.
fn Model.expect_nothing_lost(self, was: Model) {
  for at, meal in was.meals {
    for place, earlier in meal.batches {
      batch = @meals[at].batches[place]
      expect batch.food.made_of.has_all(earlier.food.made_of)
      expect batch.food.touched.has_all(earlier.food.touched)
      expect not batch.has_card_up
        or (earlier.has_card_up and (@meals[at].is_served or not meal.is_served))
    }
  }
}

// Rule 10, whatever the model thinks is held. A card on the line is right if no plan is carried
// out.
fn Model.expect_no_card_needs_plans(self, galley: Galley) {
  var unplanned = copy self
  for edit meal in unplanned.meals { meal.plans = Map() }
  unplanned.trace()
  for sitting in @open_sittings() {
    for card in cards(galley, sitting) {
      expect unplanned.meals[Int(sitting)].batches.any(
        each => each.dish.name == card.recipe and each.has_card_up
      )
    }
  }
}

const labels: List<Step> = [
  :label(:oil, :soya, :absent),
  :label(:cod, :fish, :contains),
  :label(:butter, :milk, :contains),
  :label(:tofu, :soya, :contains),
  :label(:tofu, :milk, :may_contain),
  :label(:potato, :milk, :absent),
]

const stocking: List<Step> = labels
  + Product.all.map(each => Step.check_label(each))
  + Vat.all.map(each => Step.change_oil(each, :oil))

// Four meals that share sauces, fryers and a leftover. The first two have been cleared.
const opening: List<Step> = [
  :write(:sauce, :butter, none, none),
  :write(:batter, :cod, none, :left),
  :write(:pie, :potato, :sauce, none),
  :write(:chips, :potato, none, :right),
  :write(:rice, :potato, none, none),
  :propose(:lunch, :batter, none),
  :propose(:lunch, :rice, none),
  :propose(:night, :pie, none),
  :propose(:night, :chips, none),
  :propose(:breakfast, :pie, (:lunch, :rice)),
  :propose(:breakfast, :chips, none),
  :propose(:dinner, :rice, none),
  :sign(:lunch, :head_cook),
  :sign(:lunch, :medic),
  :sign(:night, :medic),
  :sign(:night, :head_cook),
]

fn compare_with_model(steps: [Step]) {
  with_galley(galley => {
    var model = Model {}, last_cards = Map<(Sitting, Text), List<Text>>()
    var revisions = Map<Sitting, Int>()
    for step in stocking { model.take_step(galley, step) }
    for at, step in opening + steps {
      was = copy model
      model.take_step(galley, step)
      model.trace()
      if step is :serve(_) | :reopen(_) { model.expect_nothing_lost(was) }
      model.expect_oil_shared()
      if not model.awaited(:dinner).is_empty() { model.expect_no_card_needs_plans(galley) }
      model.expect_same_swaps(galley)
      model.expect_same_sources(galley, Sitting.all[at % Sitting.all.size])
      for sitting in Sitting.all { model.expect_same_menu(galley, sitting, edit revisions) }
      for sitting in model.open_sittings() {
        model.expect_same_line(galley, sitting)

        // Only a clearance can make a card say that its dish is free of anything more.
        is_cleared = step is :sign(signed, _)
          and signed == sitting
          and model.meals[Int(sitting)].signers.size == 2
        if is_cleared {
          // It also issues the cards that are held, which the line doesn't show until later.
          for dish in json.decode<MenuReply>(galley.cook.get(sitting.path()).body).dishes {
            last_cards[(sitting, copy dish.recipe)] = dish.allergens.free_from
          }
        }

        for card in cards(galley, sitting) {
          key = (sitting, copy card.recipe)
          if last_cards.get(key) is some(was_free_from) {
            expect card.allergens.free_from.all(allergen => was_free_from.has(allergen))
          }

          last_cards[key] = card.allergens.free_from
        }
      }
    }
  })
}

// The steps that end a meal or spoil a label are rare, so that a run stays interesting.
fn random_step(edit rng: random.Rng) -> Step {
  (sitting, dish) = (pick(edit rng, Sitting.all), pick(edit rng, Dish.all))
  (product, hazard) = (pick(edit rng, Product.all), pick(edit rng, Hazard.all))
  (other_dish, vat) = (pick(edit rng, Dish.all), pick(edit rng, Vat.all))
  (heads, heads_again) = (rng.below(2) == 0, rng.below(2) == 0)
  (day, last_day) = (pick(edit rng, Day.all), pick(edit rng, Day.all))
  signer = pick(edit rng, Signer.all)
  match rng.below(80) {
    0 | 72..=74 => :serve(sitting)
    75..=79 => :reopen(sitting)
    1 => :discard(sitting)
    2..=4 => :label(product, hazard, pick(edit rng, Level.all))
    5..=14 => :write(
      dish,
      product,
      if heads { other_dish } else { none },
      if heads_again { vat } else { none },
    )
    15..=19 => :change_oil(vat, if heads or heads_again { :oil } else { product })
    20..=29 =>
      :propose(sitting, dish, if heads { (pick(edit rng, Sitting.all), other_dish) } else { none })
    30..=37 => :remove(sitting, dish)
    38..=42 => :substitute(product, pick(edit rng, Product.all), Bounds {
      first: if heads { sitting } else { none },
      last: if heads_again { Sitting.all.get(rng.below(6)) else sitting } else { none },
    })
    43..=46 => :sign_substitution(product, signer)
    47..=51 => :end_substitution(product)
    52..=55 => :sign(sitting, signer)
    56..=59 => :override(sitting)
    60..=65 => :check_label(product)
    66..=67 => :add_profile(hazard, day, if heads { last_day } else { none })
    68 => :remove_profile
    else => :fry_off_menu(vat, product)
  }
}

fn with_other_signer(step: Step) -> Step? {
  match step {
    :sign(sitting, signer) => :sign(sitting, Signer.all[1 - Int(signer)])
    :sign_substitution(from, signer) => :sign_substitution(from, Signer.all[1 - Int(signer)])
    else => none
  }
}

fn random_steps(seed: u64) -> List<Step> {
  var rng = random.new(seed), steps = List<Step>()
  for _ in 0..80 {
    step = random_step(edit rng)
    steps.push(step)

    // The other signature usually follows at once, or few things would ever get both.
    if rng.below(4) > 0 and with_other_signer(step) is some(next) { steps.push(next) }

    // A label is sometimes changed, or sent again, between a substitution's signatures.
    if step is :substitute(from, to, _) and rng.below(3) == 0 {
      (hazard, level) = (pick(edit rng, Hazard.all), pick(edit rng, Level.all))
      steps.push(:sign_substitution(from, pick(edit rng, Signer.all)))
      steps.push(:label(pick(edit rng, [from, to]), hazard, level))
    }

    // A dish that's taken off is often made afresh, and often used up.
    if step is :remove(sitting, dish) {
      if rng.below(2) == 0 { steps.push(:propose(sitting, dish, none)) }
      if rng.below(2) == 0 {
        steps.push(:propose(:dinner, pick(edit rng, Dish.all), (sitting, dish)))
      }
    }
  }

  steps
}

test "the server's refusals, traces and cards agree with a plain model" (seed: u64) with scenarios {
  set_time_limit(120s)
  compare_with_model(random_steps(seed))
}

// Random steps seldom get as far as a chain of leftovers through meals that are over.
const served_chain: List<Step> = [
  :propose(:night, :rice, (:lunch, :batter)),
  :override(:night),
  :serve(:lunch),
  :serve(:night),
  :propose(:breakfast, :sauce, (:night, :rice)),
  :override(:breakfast),
  :propose(:dinner, :chips, (:breakfast, :sauce)),
]

// In this one, an early dish names a leftover after the one that uses it has been served.
const late_chain: List<Step> = [
  :propose(:breakfast, :sauce, (:night, :pie)),
  :override(:breakfast),
  :serve(:breakfast),
  :propose(:dinner, :chips, (:breakfast, :sauce)),
  :remove(:night, :pie),
  :propose(:night, :pie, (:lunch, :batter)),
]

test "they agree with the model when leftovers come from served meals" (seed: u64) with scenarios {
  set_time_limit(120s)
  compare_with_model([served_chain, late_chain][Int(seed % 2)] + random_steps(seed))
}

// A plan keeps meals from ending, so plans have runs of their own.
test "they agree with the model when oil changes are planned" (seed: u64) with scenarios {
  set_time_limit(120s)
  var rng = random.new(seed +% 1), steps: List<Step> = [:write(:chips, :potato, none, :left)]
  for step in random_steps(seed) {
    (sitting, vat) = (pick(edit rng, Sitting.all), pick(edit rng, [Vat.left, :left, :right]))
    match rng.below(10) {
      0 => steps.push(:plan_oil(sitting, vat, pick(edit rng, Product.all)))
      1 | 2 => steps.push(:cancel_oil(sitting, vat))
      else => {}
    }

    steps.push(step)
  }

  compare_with_model(steps)
}

// The chips' first card can rule nothing out. The one that returns can, since it has been cleared.
test "they agree with the model when a clearance replaces a card that's held" with scenarios {
  compare_with_model([
    :label(:potato, :soya, :may_contain),
    :override(:night),
    :plan_oil(:night, :left, :oil),
    :check_label(:potato),
    :sign(:night, :head_cook),
    :sign(:night, :medic),
    :cancel_oil(:night, :left),
  ])
}
