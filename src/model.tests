// A slow, plain model of the galley, which the server is compared with after each of a random
// series of steps. It's written from SPEC.md and README.md, and uses nothing of the server's code.
import json { Json }
import random
import server/scenarios { Reply }
import ./scenes { Galley, sign, with_galley }

// The world is small, so that steps keep meeting each other.
type Hazard = fish | milk | soya
type Product = oil | cod | butter | tofu | potato
type Dish = sauce | batter | pie | chips | rice
type Vat = left | right
type Sitting = breakfast | lunch | dinner

fn Vat.number(self) -> Int { Int(self) + 1 }
fn Sitting.path(self) -> Text { "/menus/2027-03-01/{@name}" }

fn Dish.course(self) -> Str {
  if self is :chips | :rice { "side" } else { "main" }
}

data Label { hazards: List<Hazard>, is_checked: Bool }
data Recipe { product: Product, inner: List<Dish>, vat: Vat? }
data Swap { id: Text, from: Text, to: Text, is_approved: Bool }

data Batch {
  dish: Dish,
  leftover: (Sitting, Dish)?,
  inherited: Set<Text> = Set(),
  products: Set<Text> = Set(),  // all that has reached it
}

data Meal {
  batches: List<Batch> = [],
  is_released: Bool = false,
  is_served: Bool = false,
  fried: Map<Vat, Set<Text>> = Map(),
}

data Model {
  labels: Map<Text, Label> = Map(),
  recipes: Map<Dish, Recipe> = Map(),
  swaps: List<Swap> = [],
  oils: Map<Vat, Set<Text>> = Map(),
  residue: Map<Vat, Set<Text>> = Map(),
  meals: List<Meal> = [Meal {}, Meal {}, Meal {}],
  profiles: List<Hazard> = [],
}

fn Model.stand_ins(self, product: Str) -> Set<Text> {
  swap = @swaps.first_where(each => each.from == product) else return Set.of([copy product])
  var products = @stand_ins(swap.to)
  if not swap.is_approved { products.add(product) }
  products
}

// All that's in a recipe's food, given what each fryer holds. Its frying is added to `fried`.
fn Model.cook(
  self,
  dish: Dish,
  leftovers: Set<Text>,
  vats: Map<Vat, Set<Text>>,
  edit fried: Map<Vat, Set<Text>>,
) -> Set<Text> {
  recipe = @recipes[dish]
  var food = @stand_ins(recipe.product.name).union(leftovers)
  for inner in recipe.inner { food.add_all(@cook(inner, leftovers, vats, edit fried)) }
  if recipe.vat is some(vat) {
    fried.get_or_insert(vat, Set()).add_all(food)
    food.add_all(vats[vat].union(fried[vat]))
  }

  food
}

fn Model.batch(self, sitting: Sitting, dish: Dish) -> read Batch? {
  @meals[Int(sitting)].batches.first_where(each => each.dish == dish)
}

fn Model.trace(edit self) {
  var vats = Map<Vat, Set<Text>>()
  for vat in Vat.all {
    for oil in @oils[vat].keys() { @oils[vat].add_all(@stand_ins(oil)) }
    vats[vat] = @oils[vat].union(@residue[vat])
  }

  for sitting in Sitting.all {
    var meal = copy @meals[Int(sitting)]
    if meal.is_served { continue }
    if not meal.is_released {
      meal.fried = Map()
      for edit batch in meal.batches { batch.products = Set() }
    }

    // Cooking everything a few times over lets each batch come before each other one.
    for _ in 0..4 {
      for edit batch in meal.batches {
        if batch.leftover is some((earlier, dish)) and @batch(earlier, dish) is some(source) {
          batch.inherited.add_all(source.products)
        }

        batch.products.add_all(@cook(batch.dish, batch.inherited, vats, edit meal.fried))
      }
    }

    for vat, food in meal.fried { vats[vat].add_all(food) }
    @meals[Int(sitting)] = meal
  }
}

fn Model.is_free_of(self, batch: Batch, hazard: Hazard) -> Bool {
  batch.products.all(
    product => @labels[product].is_checked and not @labels[product].hazards.has(hazard)
  )
}

type Step =
  | label(Product, Hazard?, Bool)
  | write(Dish, Product, Dish?, Vat?)
  | change_oil(Vat)
  | propose(Sitting, Dish, (Sitting, Dish)?)
  | remove(Sitting, Dish)
  | add_profile(Hazard)
  | substitute(Product, Product)
  | approve(Product)
  | end_substitution(Product)
  | clear(Sitting)
  | override(Sitting)
  | serve(Sitting)

fn is_accepted(reply: Reply) -> Bool {
  expect reply.status() is 200 | 201 | 204 | 400 | 404 | 409
  reply.status() < 300
}

// Takes a step on the server, and in the model too unless the server refuses it.
fn Model.follow(edit self, galley: Galley, step: Step) {
  match step {
    :label(product, hazard, is_checked) => {
      var hazards = copy @labels.get(product.name)?.hazards else []
      if hazard is some(added) { hazards.push_unique(added) }
      reply = galley.record_label(product.name, hazards.map(each => each.name))
      if is_checked { galley.stock(product.name, hazards.map(each => each.name)) }
      was_checked = @labels.get(product.name) == Label { hazards, is_checked: true }
      expect is_accepted(reply)
      @labels[product.name] = Label { hazards, is_checked: is_checked or was_checked }
    }
    :write(dish, product, inner, vat) => {
      recipe = Recipe { product, inner: [inner].filter_map(each => each), vat }
      body = json.object()
        .put("name", dish.name)
        .put("ingredients", [product.name])
        .put("recipes", recipe.inner.map(each => each.name))
      text = if vat is some(used) {
        body.put("fryer", used.number()).finish()
      } else {
        body.finish()
      }

      if is_accepted(galley.cook.put("/recipes/{dish.name}", text)) { @recipes[dish] = recipe }
    }
    :change_oil(vat) => {
      expect is_accepted(galley.cook.post("/fryers/{vat.number()}/oil", `{"oil":"oil"}`))
      @oils[vat] = Set.of(["oil"])
      @residue[vat] = Set()
      for edit meal in @meals { _ = meal.fried.swap_remove(vat) }
    }
    :propose(sitting, dish, leftover) => {
      leftovers = [leftover].filter_map(each => each).map(((earlier, source)) => {
        Leftover { date: "2027-03-01", sitting: earlier.name, recipe: source.name }
      })

      body = json.object()
        .put("recipe", dish.name)
        .put("course", dish.course())
        .put("leftovers", leftovers)
      if is_accepted(galley.cook.post("{sitting.path()}/dishes", body.finish())) {
        @meals[Int(sitting)].batches.push(Batch { dish, leftover })
      }
    }
    :remove(sitting, dish) => if is_accepted(
      galley.cook.delete("{sitting.path()}/dishes/{dish.name}")
    ) {
      @meals[Int(sitting)].batches.retain(each => each.dish != dish)
    }
    :add_profile(hazard) => {
      _ = galley.add_profile([hazard.name])
      @profiles.push(hazard)
    }
    :substitute(from, to) => {
      reply = galley.substitute(from.name, to.name)
      if is_accepted(reply) {
        @expect_cards_withdrawn(galley, from, to)
        @swaps.push(Swap {
          id: reply.text_at("id"),
          from: from.name,
          to: to.name,
          is_approved: false,
        })
      }
    }
    :approve(product) => for edit swap in @swaps {
      if swap.from != product.name or swap.is_approved { continue }
      galley.approve(swap.id)
      swap.is_approved = true
    }
    :end_substitution(product) => {
      swap = copy @swaps.first_where(each => each.from == product.name) else return
      expect is_accepted(galley.medic.delete("/substitutions/{swap.id}"))
      @swaps.retain(each => each != swap)
    }
    :clear(sitting) => {
      _ = sign(galley.head_cook, sitting.path())
      if is_accepted(sign(galley.medic, sitting.path())) { @meals[Int(sitting)].is_released = true }
    }
    :override(sitting) => if is_accepted(galley.release_in_emergency(sitting.path())) {
      @meals[Int(sitting)].is_released = true
    }
    :serve(sitting) => if is_accepted(galley.cook.post("{sitting.path()}/served", "")) {
      @meals[Int(sitting)].is_served = true
      for vat, food in copy @meals[Int(sitting)].fried { @residue[vat].add_all(food) }
    }
  }
}

data Leftover is Json { date: Text, sitting: Text, recipe: Text }
data Allergens { free_from: List<Text> }
data Shown { recipe: Text, allergens: Allergens }
data MenuReply is Json { status: Text, dishes: List<Shown> }
data LineReply is Json { cards: List<Shown> }

fn cards(galley: Galley, sitting: Sitting) -> List<Shown> {
  json.decode<LineReply>(galley.line(sitting.path()).body).cards
}

fn Model.open_sittings(self) -> List<Sitting> {
  Sitting.all.filter(each => not @meals[Int(each)].is_served)
}

// To see where a substitute gets to, this puts a dye in its place.
fn Model.expect_cards_withdrawn(self, galley: Galley, from: Product, to: Product) {
  (original, substitute) = (@labels[from.name], @labels[to.name])
  if substitute.is_checked and substitute.hazards.all(each => original.hazards.has(each)) { return }

  var dyed = copy self
  dyed.swaps.push(Swap { id: "", from: from.name, to: "dye", is_approved: false })
  dyed.trace()
  for sitting in @open_sittings() {
    standing = cards(galley, sitting).map(card => card.recipe)
    for batch in dyed.meals[Int(sitting)].batches {
      expect not (batch.products.has("dye") and standing.has(batch.dish.name))
    }
  }
}

fn Model.expect_same_menu(self, galley: Galley, sitting: Sitting) {
  batches = @meals[Int(sitting)].batches
  shown = json.decode<MenuReply>(galley.cook.get(sitting.path()).body)
  standing = cards(galley, sitting)
  expect shown.dishes.map(each => each.recipe) == batches.map(each => copy each.dish.name)
  for at, batch in batches {
    for hazard in Hazard.all {
      is_free = @is_free_of(batch, hazard)
      expect shown.dishes[at].allergens.free_from.has(hazard.name) == is_free
      if standing.first_where(card => card.recipe == batch.dish.name) is some(card) {
        expect is_free or not card.allergens.free_from.has(hazard.name)
      }
    }
  }

  if shown.status != "cleared" { return }
  expect standing.size == batches.size
  for hazard in @profiles {
    for course in ["main", "side"] {
      expect batches.any(batch => batch.dish.course() == course and @is_free_of(batch, hazard))
    }
  }
}

// Three meals that share sauces, fryers and a leftover. The first two have been cleared.
const opening: List<Step> = [
  :label(:oil, none, true),
  :label(:cod, :fish, true),
  :label(:butter, :milk, true),
  :label(:tofu, :soya, true),
  :label(:potato, none, true),
  :change_oil(:left),
  :change_oil(:right),
  :write(:sauce, :butter, none, none),
  :write(:batter, :cod, none, :left),
  :write(:pie, :potato, :sauce, none),
  :write(:chips, :potato, none, :right),
  :write(:rice, :potato, none, none),
  :propose(:breakfast, :batter, none),
  :propose(:breakfast, :rice, none),
  :propose(:lunch, :pie, none),
  :propose(:lunch, :chips, none),
  :propose(:dinner, :pie, (:breakfast, :rice)),
  :propose(:dinner, :chips, none),
  :clear(:breakfast),
  :clear(:lunch),
]

fn compare_with_model(steps: [Step]) {
  with_galley(galley => {
    var model = Model {}, last_cards = Map<(Sitting, Text), List<Text>>()
    for at, step in opening + steps {
      model.follow(galley, step)
      if at < opening.size - 3 { continue }
      model.trace()
      for sitting in model.open_sittings() {
        model.expect_same_menu(galley, sitting)

        // Only a clearance can make a card say that its dish is free of anything more.
        for card in cards(galley, sitting) {
          key = (sitting, copy card.recipe)
          if step != :clear(sitting) and last_cards.get(key) is some(was_free_from) {
            expect card.allergens.free_from.all(allergen => was_free_from.has(allergen))
          }

          last_cards[key] = card.allergens.free_from
        }
      }
    }
  })
}

fn pick<T: Copy + Owned>(edit rng: random.Rng, choices: [T]) -> T {
  choices[rng.below(choices.size)]
}

// The steps that end a meal or spoil a label for good are rare, so that a run stays interesting.
fn random_step(edit rng: random.Rng) -> Step {
  (sitting, dish) = (pick(edit rng, Sitting.all), pick(edit rng, Dish.all))
  (product, hazard) = (pick(edit rng, Product.all), pick(edit rng, Hazard.all))
  (other_dish, vat) = (pick(edit rng, Dish.all), pick(edit rng, Vat.all))
  (heads, heads_again) = (rng.below(2) == 0, rng.below(2) == 0)
  match rng.below(60) {
    0 => :serve(sitting)
    1 => :add_profile(hazard)
    2..=4 => :label(product, if heads { hazard } else { none }, heads_again)
    5..=14 => :write(
      dish,
      product,
      if heads { other_dish } else { none },
      if heads_again { vat } else { none },
    )
    15..=19 => :change_oil(vat)
    20..=29 =>
      :propose(sitting, dish, if heads { (pick(edit rng, Sitting.all), other_dish) } else { none })
    30..=37 => :remove(sitting, dish)
    38..=42 => :substitute(product, pick(edit rng, Product.all))
    43..=46 => :approve(product)
    47..=51 => :end_substitution(product)
    52..=55 => :clear(sitting)
    else => :override(sitting)
  }
}

test "the server's traces and cards agree with a plain model" (seed: u64) with scenarios {
  set_time_limit(120s)
  var rng = random.new(seed), steps = List<Step>()
  for _ in 0..80 { steps.push(random_step(edit rng)) }
  compare_with_model(steps)
}
