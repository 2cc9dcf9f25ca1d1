// The routes for recipes.
import error
import json { Json }
import server/http { Request, Response, SignedIn }
import server/verbs { Verbs }
import /src/access
import /src/galley/allergens { Warnings }
import /src/galley/cookbook { Recipe }
import /src/galley/exposure { Exposure }
import /src/galley/fryer { FryerNumber }
import /src/galley/ids { Id, Name }
import /src/state { database, State }
import ./ingredients
import ./paging { Listing, PageQuery }

pub fn add_routes(edit router: http.Router<Text>) {
  router.read("GET /recipes", list)
  router.read("GET /recipes/:id", show)
  router.write("PUT /recipes/:id", save)
}

data RecipeSummary is Json { id: Text, name: Text }

fn list(caller: SignedIn<Text>, request: Request, query: PageQuery) -> Listing<RecipeSummary> {
  database.read(request, state => {
    _ = access.permit(state, caller.id, :see_galley)
    paging.listing(state.recipes.all()
      .page(query.from, query.limit, (id, recipe) => { RecipeSummary { id, name: recipe.name } }))
  })
}

// This never says what a recipe is free from, since that depends on the meal that it's cooked for.
data RecipeView is Json {
  id: Text,
  name: Text,
  ingredients: List<Text>,
  recipes: List<Id>,
  fryer: Int?,
  all_ingredients: List<Text>,
  as_written: Warnings,
}

fn view(state: State, id: Str) -> RecipeView {
  recipe = error.found(state.recipes.get(id))
  (pantry, book) = (state.pantry(), state.cookbook())
  food = book.makeup(id).food.ingredients
  RecipeView {
    id,
    name: recipe.name,
    ingredients: pantry.ids(recipe.ingredients),
    recipes: recipe.recipes,
    fryer: recipe.fryer,
    all_ingredients: pantry.ids(food),
    as_written: pantry.warnings(Exposure { ingredients: food }),
  }
}

fn show(caller: SignedIn<Text>, request: Request, id: Id) -> RecipeView {
  database.read(request, state => {
    _ = access.permit(state, caller.id, :see_galley)
    view(state, id)
  })
}

type InnerRecipes = List<Id> where it.size <= 20, "can't have more than 20 recipes"

data NewRecipe is Json {
  name: Name,
  ingredients: List<Id> = [],
  recipes: InnerRecipes = [],
  fryer: FryerNumber? = none,
} where not ingredients.is_empty() or not recipes.is_empty(), "needs an ingredient or a recipe"

fn save(caller: SignedIn<Text>, request: Request, id: Id, new: NewRecipe) -> Response {
  database.write(request, caller, (state, tx) => {
    _ = access.permit(state, tx.user_id, :plan_food)
    is_new = not state.recipes.has(id)
    if is_new and state.recipes.size() >= cookbook.max_recipes {
      fail error.conflict("there are too many recipes", code: "over_limit")
    }

    if new.fryer is some(number) and not state.fryers.has(number) {
      fail error.conflict("that fryer has no oil on record", code: "unknown_fryer")
    }

    numbers = ingredients.numbers_of(state, new.ingredients)
    state.save_recipe(id, Recipe {
      name: new.name,
      ingredients: numbers,
      recipes: new.recipes,
      fryer: new.fryer,
    })

    // The view traces every recipe, and so refuses a cycle or an inner recipe that doesn't exist.
    http.json_of(if is_new { 201 } else { 200 }, view(state, id))
  })
}
