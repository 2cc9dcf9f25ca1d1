// Recipes, and what each is made of with the recipes inside it, at any depth.
part proofs/nesting

import bitset { BitSet }
import error
import graph { Graph }
import ./fryer { FryerNumber, Frying, includes_frying, put_in, puts_in }
import ./ids { Id, Name }

pub const max_recipes = 2_000

pub data Recipe {
  name: Name,
  ingredients: BitSet,  // by their numbers
  recipes: List<Id>,    // the sauces, stocks and other recipes that go into it
  fryer: FryerNumber?,  // All of it goes into this fryer.

  // How many recipes there were when it was first written, or 0 if that wasn't recorded.
  written_after: Int = 0,
}

pub data Food {
  ingredients: BitSet = BitSet.new(),
  fryers: BitSet = BitSet.new(),  // those that any part of it has been through
  parts: BitSet = BitSet.new(),   // the recipes that it's made of, by their numbers
}

pub fn Food.add_all(edit self, other: Food) {
  @ingredients.add_all(other.ingredients)
  @fryers.add_all(other.fryers)
  @parts.add_all(other.parts)
}

pub spec fn Food.includes(self, other: Food) -> Bool {
  (every number: Int {
    if other.ingredients.has(number) { @ingredients.has(number) }
  })
    and every number: Int {
      if other.fryers.has(number) { @fryers.has(number) }
    }
}

// What goes into each fryer.
pub type Loads = Map<FryerNumber, Food>

pub spec fn includes_loads(loads: Loads, other: Loads) -> Bool {
  every number, food in other { loads.get(number) is some(load) and load.includes(food) }
}

pub fn add_loads(edit loads: Loads, other: Loads) {
  claim includes_loads(loads, old loads) and includes_loads(loads, other)

  for number, food in other {
    invariant every done, added in other {
      _rest.has(done) or (loads.get(done) is some(load) and load.includes(added))
    }

    add_load(edit loads, number, food)
  }
}

fn add_load(edit loads: Loads, number: FryerNumber, food: Food) {
  claim includes_loads(loads, old loads) and loads.get(number) is some(load) and load.includes(food)

  loads.get_or_insert(number, Food {}).add_all(food)
}

// Puts this food into each fryer that has a load.
pub fn put_in_each(edit fried: Frying, loads: Loads, food: BitSet) {
  claim includes_frying(fried, old fried)
  claim every fryer, _ in loads {
    every number: Int {
      if food.has(number) { puts_in(fried, fryer, number) }
    }
  }

  for fryer, _ in loads { put_in(edit fried, fryer, food) }
}

// `fried` is what goes into each fryer on the way. A sauce that's added afterward isn't in it.
pub data Makeup { number: Size, food: Food, fried: Loads = Map() }

spec fn Makeup.includes(self, other: Makeup) -> Bool {
  @food.includes(other.food) and includes_loads(@fried, other.fried)
}

// Whether all of the food goes into this fryer, from any others that it has been through.
spec fn Makeup.is_fried_in(self, fryer: FryerNumber) -> Bool {
  load = @fried.get(fryer) else return false
  @food.fryers.has(fryer)
    and (every number: Int {
      if @food.ingredients.has(number) { load.ingredients.has(number) }
    })
    and every number: Int {
      if @food.fryers.has(number) and number != fryer { load.fryers.has(number) }
    }
}

pub type Cookbook { pub readonly recipes: Map<Text, Recipe>, makeups: Map<Text, Makeup> }
  claim every id, makeup in @makeups {
    @recipes.get(id) is some(recipe) and is_whole(makeup, recipe, @makeups)
  }

// Whether a makeup has what the recipe itself says, and all that's in each inner recipe.
spec fn is_whole(makeup: Makeup, recipe: Recipe, known: Map<Text, Makeup>) -> Bool {
  makeup.food.ingredients.has_all(recipe.ingredients)
    and (if recipe.fryer is some(number) { makeup.is_fried_in(number) })
    and every id in recipe.recipes { known.get(id) is some(inner) and makeup.includes(inner) }
}

// Whether `piece` is the recipe `id` itself, or is inside it no more than `depth` recipes down.
spec fn is_within(recipes: Map<Text, Recipe>, id: Str, piece: Str, depth: Int) -> Bool {
  recipe = recipes.get(id) else return false
  piece == id
    or (depth > 0 and any inner in recipe.recipes { is_within(recipes, inner, piece, depth - 1) })
}

spec fn Cookbook.has_piece(self, id: Str, piece: Str) -> Bool {
  any depth: Int { is_within(@recipes, id, piece, depth) }
}

pub spec fn Cookbook.calls_for(self, id: Str, ingredient: Int) -> Bool {
  opaque
  any piece, recipe in @recipes { @has_piece(id, piece) and recipe.ingredients.has(ingredient) }
}

pub spec fn Cookbook.goes_through(self, id: Str, fryer: FryerNumber) -> Bool {
  opaque
  any piece, recipe in @recipes { @has_piece(id, piece) and recipe.fryer == fryer }
}

// Whether making a recipe puts this ingredient into this fryer.
pub spec fn Cookbook.fries(self, id: Str, fryer: FryerNumber, ingredient: Int) -> Bool {
  opaque
  any piece, recipe in @recipes {
    @has_piece(id, piece) and recipe.fryer == fryer and @calls_for(piece, ingredient)
  }
}

// Whether making a recipe takes food out of one fryer, and puts it into another.
pub spec fn Cookbook.carries(self, id: Str, from: FryerNumber, to: FryerNumber) -> Bool {
  opaque
  from != to and any piece, recipe in @recipes {
    @has_piece(id, piece) and recipe.fryer == to and @goes_through(piece, from)
  }
}

// Whether these loads have all of a recipe's frying.
pub spec fn Cookbook.has_loads_of(self, loads: Loads, id: Str) -> Bool {
  (every fryer: FryerNumber {
    every ingredient: Int {
      if @fries(id, fryer, ingredient) {
        loads.get(fryer) is some(load) and load.ingredients.has(ingredient)
      }
    }
  })
    and every to: FryerNumber {
      every from: FryerNumber {
        if @carries(id, from, to) { loads.get(to) is some(load) and load.fryers.has(from) }
      }
    }
}

// Fails if a recipe needs one that doesn't exist, or needs itself.
pub fn Cookbook.new(take recipes: Map<Text, Recipe>) -> Cookbook {
  claim if succeeds { identical(result.recipes, old recipes) }

  var makeups = Map<Text, Makeup>()
  (all_ids, numbers) = (recipes.keys(), numbers_of(recipes))
  for place in innermost_first(recipes) {
    id = all_ids[place]
    if makeups.has(id) { panic("each recipe is put in order once") }
    recipe = recipes.get(id) else panic("only known recipes are put in order")
    makeups[id] = makeup_of(recipe, numbers[id], makeups)
  }

  Cookbook { recipes, makeups }
}

// A new recipe comes last and none is removed, so each keeps its number, and menus can store it.
fn numbers_of(recipes: Map<Text, Recipe>) -> Map<Text, Size> {
  var numbers = Map<Text, Size>()
  for (_, id) in recipes.map((id, recipe) => (recipe.written_after, copy id)).sorted() {
    numbers[id] = numbers.size
  }

  numbers
}

// The recipes' places in the map, with each after those inside it.
fn innermost_first(recipes: Map<Text, Recipe>) -> List<u32> {
  var positions = Map<Text, Int>(), needs = Graph.new()
  for position, id in recipes.keys() { positions[id] = position }
  for _, recipe in recipes {
    for inner in recipe.recipes {
      needs.add(
        positions.get(inner)
          else fail error.conflict("one of its recipes doesn't exist", code: "unknown_recipe")
      )
    }

    needs.end_node()
  }

  needs.reverse_toposort() catch _ {
    fail error.conflict("a recipe can't be part of itself", code: "recipe_cycle")
  }
}

fn makeup_of(recipe: Recipe, own_number: Size, known: Map<Text, Makeup>) -> Makeup {
  claim is_whole(result, recipe, known)

  var makeup = Makeup {
    number: own_number,
    food: Food { ingredients: recipe.ingredients, parts: BitSet.of([own_number]) },
  }

  for at, id in recipe.recipes {
    invariant every number: Int {
      if recipe.ingredients.has(number) { makeup.food.ingredients.has(number) }
    }

    invariant every done in recipe.recipes[..at] {
      known.get(done) is some(added) and makeup.includes(added)
    }

    inner = known.get(id) else panic("a recipe is traced after those inside it")
    makeup.food.add_all(inner.food)
    add_loads(edit makeup.fried, inner.fried)
  }

  if recipe.fryer is some(number) {
    add_load(edit makeup.fried, number, makeup.food)
    makeup.food.fryers.add(number)
  }

  makeup
}

pub fn Cookbook.makeup(self, id: Str) -> read Makeup {
  // No ingredient and no frying is lost, however deeply it's nested.
  claim every ingredient: Int {
    if @calls_for(id, ingredient) { result.food.ingredients.has(ingredient) }
  } by {
    finds_ingredient(self, id, ingredient)
  }

  claim every fryer: FryerNumber {
    if @goes_through(id, fryer) { result.food.fryers.has(fryer) and result.fried.has(fryer) }
  } by {
    finds_fryer(self, id, fryer)
  }

  claim every fryer: FryerNumber {
    every ingredient: Int {
      if @fries(id, fryer, ingredient) {
        result.fried.get(fryer) is some(load) and load.ingredients.has(ingredient)
      }
    }
  } by {
    finds_load(self, id, fryer)
  }

  claim every to: FryerNumber {
    every from: FryerNumber {
      if @carries(id, from, to) { result.fried.get(to) is some(load) and load.fryers.has(from) }
    }
  } by {
    finds_load(self, id, to)
  }

  @makeups.get(id) else panic("recipes are never removed")
}

pub spec fn Cookbook.is_among(self, id: Str, numbers: BitSet) -> Bool {
  @makeups.get(id) is some(makeup) and numbers.has(makeup.number)
}

pub fn Cookbook.numbers(self, wanted: [Text]) -> BitSet {
  claim every id in wanted { @is_among(id, result) }

  var numbers = BitSet.new()
  for id in wanted {
    numbers.add((@makeups.get(id) else panic("recipes are never removed")).number)
  }

  numbers
}

// All that the recipes with these numbers call for, at any depth.
pub fn Cookbook.ingredients_of(self, numbers: BitSet) -> BitSet {
  claim every id: Text {
    every ingredient: Int {
      if @is_among(id, numbers) and @calls_for(id, ingredient) { result.has(ingredient) }
    }
  } by {
    finds_ingredient(self, id, ingredient)
  }

  var ingredients = BitSet.new()
  for _, makeup in @makeups {
    if numbers.has(makeup.number) { ingredients.add_all(makeup.food.ingredients) }
  }

  ingredients
}

// Some recipes, by their numbers, with all that they call for.
pub data Selection { numbers: BitSet, ingredients: BitSet }

pub spec fn Cookbook.has_filled(self, selection: Selection) -> Bool {
  every id: Text {
    every ingredient: Int {
      if @is_among(id, selection.numbers) and @calls_for(id, ingredient) {
        selection.ingredients.has(ingredient)
      }
    }
  }
}

// The numbers of the recipes that have any part fried.
pub fn Cookbook.fried_recipes(self) -> BitSet {
  BitSet.of(@makeups.filter_map((_, each) => if each.fried.is_empty() {
    none
  } else {
    some(each.number)
  }))
}
