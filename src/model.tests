// A slow, plain model of the galley, which the server is compared with after each of a random
// series of steps. It's written from SPEC.md and README.md, and uses nothing of the server's code.
import json { Json }
import random
import server/scenarios { Reply }
import ./scenes { at_revision, Galley, with_galley }

// The world is small, so that steps keep meeting each other.
type Hazard = fish | milk | soya
type Product = oil | cod | butter | tofu | potato
type Dish = sauce | batter | pie | chips | rice
type Vat = left | middle | right

// A profile's stay can begin or end on either side of the two days that have meals.
table Day  | date: Str {
  saturday | "2027-02-27"
  sunday   | "2027-02-28"
  monday   | "2027-03-01"
  tuesday  | "2027-03-02"
}

// These are in the order that they're served.
table Sitting | day: Day {
  lunch       | :sunday
  night       | :sunday
  breakfast   | :monday
  dinner      | :monday
}

fn Vat.number(self) -> Int { Int(self) + 1 }
fn Sitting.path(self) -> Text { "/menus/{@day.date}/{@name}" }

fn Dish.course(self) -> Str {
  if self is :chips | :rice { "side" } else { "main" }
}

type Level = absent | may_contain | contains  // from the weakest to the strongest

// What a label, a dish or a card says of each hazard.
data Warning { levels: List<Level> = [:absent, :absent, :absent], is_unchecked: Bool = false }

fn Warning.with_all_of(self, other: Warning) -> Warning {
  Warning {
    levels: Hazard.all.map(each => Level.all[max(Int(@level(each)), Int(other.level(each)))]),
    is_unchecked: @is_unchecked or other.is_unchecked,
  }
}

fn Warning.level(self, hazard: Hazard) -> Level { @levels[Int(hazard)] }

fn Warning.names_at(self, level: Level) -> List<Text> {
  Hazard.all.filter(each => @level(each) == level).map(each => copy each.name)
}

fn Warning.says_all_of(self, other: Warning) -> Bool { @with_all_of(other) == self }

fn Warning.is_free_of(self, hazard: Hazard) -> Bool {
  not @is_unchecked and @level(hazard) is :absent
}

data Label { says: Warning = Warning {}, confirmed: List<Hazard> = [] }
data Person { id: Text, avoids: Hazard, arrives: Day, leaves: Day? }
data Recipe { product: Product, inner: List<Dish>, vat: Vat? }
data Swap { id: Text, from: Text, to: Text, is_approved: Bool }

data Food {
  made_of: Set<Text> = Set(),
  touched: Set<Text> = Set(),  // all that has reached it, whether it's made of that or not
}

fn Food.add_all(edit self, other: Food) {
  @made_of.add_all(other.made_of)
  @touched.add_all(other.touched)
}

data Batch {
  dish: Dish,
  leftover: (Sitting, Dish)?,
  inherited: Food = Food {},
  food: Food = Food {},
}

data Meal {
  exists: Bool = false,
  batches: List<Batch> = [],
  is_released: Bool = false,
  is_served: Bool = false,
  fried: Map<Vat, Set<Text>> = Map(),
}

data Model {
  labels: Map<Text, Label> = Map(),
  recipes: Map<Dish, Recipe> = Map(),
  swaps: List<Swap> = [],
  oils: Map<Vat, Set<Text>> = Map(),
  residue: Map<Vat, Set<Text>> = Map(),
  meals: List<Meal> = Sitting.all.map(_ => Meal {}),
  people: List<Person> = [],
}

fn Model.stand_ins(self, product: Str) -> Set<Text> {
  swap = @swaps.first_where(each => each.from == product) else return Set.of([copy product])
  var products = @stand_ins(swap.to)
  if not swap.is_approved { products.add(product) }
  products
}

// A recipe's food, given what each fryer holds. Its frying is added to `fried`.
fn Model.cook(
  self,
  dish: Dish,
  leftovers: Food,
  vats: Map<Vat, Set<Text>>,
  edit fried: Map<Vat, Set<Text>>,
) -> Food {
  recipe = @recipes[dish]
  products = @stand_ins(recipe.product.name)
  var food = Food { made_of: products, touched: products }
  food.add_all(leftovers)
  for inner in recipe.inner { food.add_all(@cook(inner, leftovers, vats, edit fried)) }
  if recipe.vat is some(vat) {
    fried.get_or_insert(vat, Set()).add_all(food.touched)
    food.add_all(Food { made_of: @oils[vat], touched: vats[vat].union(fried[vat]) })
  }

  food
}

fn Model.batch(self, sitting: Sitting, dish: Dish) -> read Batch? {
  @meals[Int(sitting)].batches.first_where(each => each.dish == dish)
}

fn Model.trace(edit self) {
  var vats = Map<Vat, Set<Text>>()
  for vat in Vat.all {
    for oil in @oils[vat].keys() { @oils[vat].add_all(@stand_ins(oil)) }
    vats[vat] = @oils[vat].union(@residue[vat])
  }

  for sitting in Sitting.all {
    var meal = copy @meals[Int(sitting)]
    if meal.is_served { continue }
    if not meal.is_released {
      meal.fried = Map()
      for edit batch in meal.batches { batch.food = Food {} }
    }

    // Cooking everything a few times over lets each batch come before each other one.
    for _ in 0..6 {
      for edit batch in meal.batches {
        if batch.leftover is some((earlier, dish)) and @batch(earlier, dish) is some(source) {
          batch.inherited.add_all(source.food)
        }

        batch.food.add_all(@cook(batch.dish, batch.inherited, vats, edit meal.fried))
      }
    }

    for vat, food in meal.fried { vats[vat].add_all(food) }
    @meals[Int(sitting)] = meal
  }
}

fn Model.warning(self, food: Food) -> Warning {
  var warning = Warning {}
  for product in food.touched {
    var says = copy @labels[product].says
    if not food.made_of.has(product) {
      for edit level in says.levels {
        if level is :contains { level = :may_contain }
      }
    }

    warning = warning.with_all_of(says)
  }

  warning
}

fn Person.is_aboard(self, day: Day) -> Bool {
  Int(@arrives) <= Int(day) and Int(day) <= Int(@leaves else :tuesday)
}

type Step =
  | label(Product, Hazard, Level)
  | check_label(Product)
  | write(Dish, Product, Dish?, Vat?)
  | change_oil(Vat, Product)
  | fry_off_menu(Vat, Product)
  | propose(Sitting, Dish, (Sitting, Dish)?)
  | remove(Sitting, Dish)
  | discard(Sitting)
  | add_profile(Hazard, Day, Day?)
  | remove_profile
  | substitute(Product, Product)
  | approve(Product)
  | end_substitution(Product)
  | clear(Sitting)
  | override(Sitting)
  | serve(Sitting)

fn is_accepted(reply: Reply) -> Bool {
  expect reply.status() is 200 | 201 | 204 | 400 | 404 | 409
  reply.status() < 300
}

// This is 0 if there's no such menu.
fn revision(galley: Galley, sitting: Sitting) -> Int {
  reply = galley.cook.get(sitting.path())
  if reply.status() == 404 { 0 } else { reply.int_at("revision") }
}

// Takes a step on the server, and in the model too unless the server refuses it.
fn Model.follow(edit self, galley: Galley, step: Step) {
  match step {
    :label(product, hazard, level) => {
      was = copy @labels.get(product.name)
      var label = was else Label {}
      label.says.levels[Int(hazard)] = level
      if was != label { label.says.is_unchecked = true }
      (contains, may_contain) = (label.says.names_at(:contains), label.says.names_at(:may_contain))
      reply = galley.record_label(
        product.name,
        contains.map(each => each[..]),
        may_contain.map(each => each[..]),
      )
      if is_accepted(reply) { @labels[product.name] = label }
    }
    :check_label(product) => {
      path = "/ingredients/{product.name}"
      seen = at_revision(galley.medic.get(path).int_at("revision"))
      expect is_accepted(galley.medic.post("{path}/check", seen))
      edit label = @labels[product.name]
      label.says.is_unchecked = false
      label.confirmed = Hazard.all.filter(each => label.says.level(each) is not :absent)
    }
    :write(dish, product, inner, vat) => {
      recipe = Recipe { product, inner: [inner].filter_map(each => each), vat }
      body = json.object()
        .put("name", dish.name)
        .put("ingredients", [product.name])
        .put("recipes", recipe.inner.map(each => each.name))
      text = if vat is some(used) {
        body.put("fryer", used.number()).finish()
      } else {
        body.finish()
      }

      if is_accepted(galley.cook.put("/recipes/{dish.name}", text)) { @recipes[dish] = recipe }
    }
    :change_oil(vat, fresh) => {
      body = json.object().put("oil", fresh.name).finish()
      expect is_accepted(galley.cook.post("/fryers/{vat.number()}/oil", body))
      @oils[vat] = Set.of([copy fresh.name])
      @residue[vat] = Set()
      for edit meal in @meals { _ = meal.fried.swap_remove(vat) }
    }
    :fry_off_menu(vat, product) => {
      body = json.object().put("ingredients", [product.name]).finish()
      expect is_accepted(galley.cook.post("/fryers/{vat.number()}/uses", body))
      @residue[vat].add(product.name)
    }
    :propose(sitting, dish, leftover) => {
      leftovers = [leftover].filter_map(each => each).map(((earlier, source)) => {
        Leftover { date: earlier.day.date, sitting: earlier.name, recipe: source.name }
      })

      body = json.object()
        .put("recipe", dish.name)
        .put("course", dish.course())
        .put("leftovers", leftovers)
      if is_accepted(galley.cook.post("{sitting.path()}/dishes", body.finish())) {
        @meals[Int(sitting)].exists = true
        @meals[Int(sitting)].batches.push(Batch { dish, leftover })
      }
    }
    :remove(sitting, dish) => if is_accepted(
      galley.cook.delete("{sitting.path()}/dishes/{dish.name}")
    ) {
      @meals[Int(sitting)].batches.retain(each => each.dish != dish)
    }
    :discard(sitting) => if is_accepted(galley.cook.delete(sitting.path())) {
      @meals[Int(sitting)] = Meal {}
    }
    :add_profile(avoids, arrives, leaves) => {
      var body = json.object().put("avoids", [avoids.name]).put("arrives", arrives.date)
      if leaves is some(last_day) { body = body.put("leaves", last_day.date) }
      reply = galley.medic.post("/profiles", body.finish())
      if is_accepted(reply) {
        @people.push(Person { id: reply.text_at("id"), avoids, arrives, leaves })
      }
    }
    :remove_profile => if not @people.is_empty() {
      expect is_accepted(galley.medic.delete("/profiles/{@people.remove(0).id}"))
    }
    :substitute(from, to) => {
      reply = galley.substitute(from.name, to.name)
      if is_accepted(reply) {
        @expect_cards_withdrawn(galley, from, to)
        @swaps.push(Swap {
          id: reply.text_at("id"),
          from: from.name,
          to: to.name,
          is_approved: false,
        })
      }
    }
    :approve(product) => for edit swap in @swaps {
      if swap.from != product.name or swap.is_approved { continue }
      galley.approve(swap.id)
      swap.is_approved = true
    }
    :end_substitution(product) => {
      swap = copy @swaps.first_where(each => each.from == product.name) else return
      expect is_accepted(galley.medic.delete("/substitutions/{swap.id}"))
      @swaps.retain(each => each != swap)
    }
    :clear(sitting) => {
      seen = at_revision(revision(galley, sitting))
      _ = galley.head_cook.post("{sitting.path()}/signatures", seen)
      if is_accepted(galley.medic.post("{sitting.path()}/signatures", seen)) {
        @meals[Int(sitting)].is_released = true
      }
    }
    :override(sitting) => {
      body = json.object().put("revision", revision(galley, sitting)).put("reason", "Muster")
      if is_accepted(galley.medic.post("{sitting.path()}/override", body.finish())) {
        @meals[Int(sitting)].is_released = true
      }
    }
    :serve(sitting) => if is_accepted(galley.cook.post("{sitting.path()}/served", "")) {
      @meals[Int(sitting)].is_served = true
      for vat, food in copy @meals[Int(sitting)].fried { @residue[vat].add_all(food) }
    }
  }
}

data Leftover is Json { date: Text, sitting: Text, recipe: Text }

data Allergens {
  contains: List<Text>,
  may_contain: List<Text>,
  unknown: List<Text>,
  free_from: List<Text>,
}

data Shown { recipe: Text, allergens: Allergens }
data MenuReply is Json { status: Text, dishes: List<Shown> }
data LineReply is Json { cards: List<Shown> }

// The part of a dish's or a card's four lists that's about the hazards.
fn Allergens.of_hazards(self) -> Allergens {
  Allergens {
    ..self,
    unknown: @unknown.filter(name => Hazard.from_name(name) is not none),
    free_from: @free_from.filter(name => Hazard.from_name(name) is not none),
  }
}

fn Warning.as_shown(self) -> Allergens {
  Allergens {
    contains: @names_at(:contains),
    may_contain: @names_at(:may_contain),
    unknown: if @is_unchecked { @names_at(:absent) } else { [] },
    free_from: if @is_unchecked { [] } else { @names_at(:absent) },
  }
}

fn cards(galley: Galley, sitting: Sitting) -> List<Shown> {
  json.decode<LineReply>(galley.line(sitting.path()).body).cards
}

fn Model.open_sittings(self) -> List<Sitting> {
  Sitting.all.filter(each => @meals[Int(each)].exists and not @meals[Int(each)].is_served)
}

// To see where a substitute gets to, this puts a dye in its place.
fn Model.expect_cards_withdrawn(self, galley: Galley, from: Product, to: Product) {
  (original, substitute) = (@labels[from.name], @labels[to.name])
  if Warning { levels: original.says.levels }.says_all_of(substitute.says) { return }

  var dyed = copy self
  dyed.swaps.push(Swap { id: "", from: from.name, to: "dye", is_approved: false })
  dyed.trace()
  for sitting in @open_sittings() {
    standing = cards(galley, sitting).map(card => card.recipe)
    for batch in dyed.meals[Int(sitting)].batches {
      expect not (batch.food.touched.has("dye") and standing.has(batch.dish.name))
    }
  }
}

fn Model.expect_same_menu(self, galley: Galley, sitting: Sitting) {
  batches = @meals[Int(sitting)].batches
  shown = json.decode<MenuReply>(galley.cook.get(sitting.path()).body)
  standing = cards(galley, sitting)
  expect shown.dishes.map(each => each.recipe) == batches.map(each => copy each.dish.name)
  for at, batch in batches {
    warning = @warning(batch.food)
    expect shown.dishes[at].allergens.of_hazards() == warning.as_shown()
    if standing.first_where(card => card.recipe == batch.dish.name) is some(card) {
      expect Hazard.all.all(
        each => warning.is_free_of(each) or not card.allergens.free_from.has(each.name)
      )
    }
  }

  if shown.status != "cleared" { return }
  expect standing.size == batches.size
  for person in @people.filter(each => each.is_aboard(sitting.day)) {
    for course in ["main", "side"] {
      expect batches.any(
        batch => batch.dish.course() == course and @warning(batch.food).is_free_of(person.avoids)
      )
    }
  }
}

const labels: List<Step> = [
  :label(:oil, :soya, :absent),
  :label(:cod, :fish, :contains),
  :label(:butter, :milk, :contains),
  :label(:tofu, :soya, :contains),
  :label(:tofu, :milk, :may_contain),
  :label(:potato, :milk, :absent),
]

const stocking: List<Step> = labels
  + Product.all.map(each => Step.check_label(each))
  + Vat.all.map(each => Step.change_oil(each, :oil))

// Four meals that share sauces, fryers and a leftover. The first two have been cleared.
const opening: List<Step> = [
  :write(:sauce, :butter, none, none),
  :write(:batter, :cod, none, :left),
  :write(:pie, :potato, :sauce, none),
  :write(:chips, :potato, none, :right),
  :write(:rice, :potato, none, none),
  :propose(:lunch, :batter, none),
  :propose(:lunch, :rice, none),
  :propose(:night, :pie, none),
  :propose(:night, :chips, none),
  :propose(:breakfast, :pie, (:lunch, :rice)),
  :propose(:breakfast, :chips, none),
  :propose(:dinner, :rice, none),
  :clear(:lunch),
  :clear(:night),
]

fn compare_with_model(steps: [Step]) {
  with_galley(galley => {
    var model = Model {}, last_cards = Map<(Sitting, Text), List<Text>>()
    for step in stocking { model.follow(galley, step) }
    for step in opening + steps {
      model.follow(galley, step)
      model.trace()
      for sitting in model.open_sittings() {
        model.expect_same_menu(galley, sitting)

        // Only a clearance can make a card say that its dish is free of anything more.
        for card in cards(galley, sitting) {
          key = (sitting, copy card.recipe)
          if step != :clear(sitting) and last_cards.get(key) is some(was_free_from) {
            expect card.allergens.free_from.all(allergen => was_free_from.has(allergen))
          }

          last_cards[key] = card.allergens.free_from
        }
      }
    }
  })
}

fn pick<T: Copy + Owned>(edit rng: random.Rng, choices: [T]) -> T {
  choices[rng.below(choices.size)]
}

// The steps that end a meal or spoil a label for good are rare, so that a run stays interesting.
fn random_step(edit rng: random.Rng) -> Step {
  (sitting, dish) = (pick(edit rng, Sitting.all), pick(edit rng, Dish.all))
  (product, hazard) = (pick(edit rng, Product.all), pick(edit rng, Hazard.all))
  (other_dish, vat) = (pick(edit rng, Dish.all), pick(edit rng, Vat.all))
  (heads, heads_again) = (rng.below(2) == 0, rng.below(2) == 0)
  (day, last_day) = (pick(edit rng, Day.all), pick(edit rng, Day.all))
  match rng.below(72) {
    0 => :serve(sitting)
    1 => :discard(sitting)
    2..=4 => :label(product, hazard, pick(edit rng, Level.all))
    5..=14 => :write(
      dish,
      product,
      if heads { other_dish } else { none },
      if heads_again { vat } else { none },
    )
    15..=19 => :change_oil(vat, if heads or heads_again { :oil } else { product })
    20..=29 =>
      :propose(sitting, dish, if heads { (pick(edit rng, Sitting.all), other_dish) } else { none })
    30..=37 => :remove(sitting, dish)
    38..=42 => :substitute(product, pick(edit rng, Product.all))
    43..=46 => :approve(product)
    47..=51 => :end_substitution(product)
    52..=55 => :clear(sitting)
    56..=59 => :override(sitting)
    60..=65 => :check_label(product)
    66..=67 => :add_profile(hazard, day, if heads { last_day } else { none })
    68 => :remove_profile
    else => :fry_off_menu(vat, product)
  }
}

test "the server's traces and cards agree with a plain model" (seed: u64) with scenarios {
  set_time_limit(120s)
  var rng = random.new(seed), steps = List<Step>()
  for _ in 0..80 { steps.push(random_step(edit rng)) }
  compare_with_model(steps)
}
