// Recipes, and what each is made of once the recipes inside it have been followed to the end.
import bitset { BitSet }
import error
import graph { Graph }
import ./fryer { FryerNumber }
import ./ids { Id, Name }

pub const max_recipes = 2_000

pub data Recipe {
  name: Name,
  ingredients: BitSet,  // by their numbers
  recipes: List<Id>,    // the sauces, stocks and other recipes that go into it
  fryer: FryerNumber?,  // All of it goes into this fryer.
}

pub data Food {
  ingredients: BitSet = BitSet.new(),
  fryers: BitSet = BitSet.new(),  // those that any part of it has been through
}

pub fn Food.add_all(edit self, other: Food) {
  @ingredients.add_all(other.ingredients)
  @fryers.add_all(other.fryers)
}

// `fried` is what goes into each fryer on the way. A sauce that's added afterward isn't in it.
pub data Makeup { food: Food, fried: Map<FryerNumber, Food> = Map() }

pub type Cookbook { pub readonly recipes: Map<Text, Recipe>, makeups: Map<Text, Makeup> }
  claim every id, makeup in @makeups {
    @recipes.get(id) is some(recipe) and is_whole(makeup, recipe, @makeups)
  }

// Whether a makeup has the recipe's own ingredients, and all that's in each inner recipe.
spec fn is_whole(makeup: Makeup, recipe: Recipe, known: Map<Text, Makeup>) -> Bool {
  makeup.food.ingredients.has_all(recipe.ingredients) and every id in recipe.recipes {
    known.get(id) is some(inner) and makeup.food.ingredients.has_all(inner.food.ingredients)
  }
}

// Whether an ingredient is in a recipe, no more than `depth` recipes down.
spec fn calls_for(recipes: Map<Text, Recipe>, id: Str, ingredient: Int, depth: Int) -> Bool {
  recipe = recipes.get(id) else return false
  recipe.ingredients.has(ingredient)
    or (depth > 0
      and any inner in recipe.recipes { calls_for(recipes, inner, ingredient, depth - 1) })
}

// No ingredient is lost, however deeply it's nested.
pub proof fn finds_every_ingredient(book: Cookbook, id: Str, ingredient: Int, depth: Int) {
  claim if book.makeups.get(id) is some(makeup) and calls_for(book.recipes, id, ingredient, depth) {
    makeup.food.ingredients.has(ingredient)
  }

  if depth > 0 and book.recipes.get(id) is some(recipe) {
    prove every inner in recipe.recipes {
      if book.makeups.get(inner) is some(makeup)
          and calls_for(book.recipes, inner, ingredient, depth - 1) {
        makeup.food.ingredients.has(ingredient)
      }
    } by {
      finds_every_ingredient(book, inner, ingredient, depth - 1)
    }
  }
}

// Fails if a recipe needs one that doesn't exist, or needs itself.
pub fn Cookbook.new(take recipes: Map<Text, Recipe>) -> Cookbook {
  var makeups = Map<Text, Makeup>()
  for id in innermost_first(recipes) {
    if makeups.has(id) { panic("each recipe is put in order once") }
    recipe = recipes.get(id) else panic("only known recipes are put in order")
    makeups[id] = makeup_of(recipe, makeups)
  }

  Cookbook { recipes, makeups }
}

fn innermost_first(recipes: Map<Text, Recipe>) -> List<Text> {
  all_ids = recipes.keys()
  var positions = Map<Text, Int>(), needs = Graph.new()
  for position, id in all_ids { positions[id] = position }
  for _, recipe in recipes {
    for inner in recipe.recipes {
      needs.add(
        positions.get(inner)
          else fail error.conflict("one of its recipes doesn't exist", code: "unknown_recipe")
      )
    }

    needs.end_node()
  }

  order = needs.reverse_toposort() catch _ {
    fail error.conflict("a recipe can't be part of itself", code: "recipe_cycle")
  }

  order.map(position => copy all_ids[position])
}

fn makeup_of(recipe: Recipe, known: Map<Text, Makeup>) -> Makeup {
  claim is_whole(result, recipe, known)

  var makeup = Makeup { food: Food { ingredients: recipe.ingredients } }
  for id in recipe.recipes {
    inner = known.get(id) else panic("a recipe is traced after those inside it")
    makeup.food.add_all(inner.food)
    for number, load in inner.fried { makeup.fried.get_or_insert(number, Food {}).add_all(load) }
  }

  if recipe.fryer is some(number) {
    makeup.fried[number] = makeup.food
    makeup.food.fryers.add(number)
  }

  makeup
}

pub fn Cookbook.makeup(self, id: Str) -> read Makeup {
  @makeups.get(id) else panic("recipes are never removed")
}
