// Helpers for the tests that run the real server on a simulated network, disk and clock. One
// whose name starts with `try_` returns any reply, and its namesake expects to succeed.
import json { Json }
import random
import server/scenarios { Reply, TestClient, anonymous, as_user }
import ./main

pub fn with_server(scene: fn()) {
  scenarios.run(main.main, settings: ["ADMIN_NAME=admin", "ADMIN_PASSWORD=admin password"], scene)
}

pub fn log_in(name: Str) -> TestClient {
  as_user(name)
    .with_login(anonymous().post("/login", "name={name}&password={name}+password", :form))
}

// Gives someone an account, and logs them in.
pub fn hire(name: Str, role: Str) -> TestClient {
  account = json.object().put("name", name).put("password", "{name} password").put("role", role)
  expect log_in("admin").post("/staff", account.finish()).status() == 201
  log_in(name)
}

pub data Galley {
  storekeeper: TestClient,
  cook: TestClient,
  head_cook: TestClient,
  medic: TestClient,
  steward: TestClient,
}

pub fn hire_galley() -> Galley {
  Galley {
    storekeeper: hire("stan", "storekeeper"),
    cook: hire("cora", "cook"),
    head_cook: hire("hana", "head_cook"),
    medic: hire("mehdi", "medic"),
    steward: hire("stella", "steward"),
  }
}

// Runs a scene on a server that has one person in each role.
pub fn with_galley(scene: fn(Galley)) { with_server(() => scene(hire_galley())) }

// Runs a scene in a galley whose labels are all checked. Both fryers hold "oil".
pub fn with_recipes(scene: fn(Galley)) {
  with_galley(galley => {
    for id in ["chicken", "beef", "rice", "potato", "oil", "rapeseed", "olive"] {
      galley.stock(id, [])
    }

    galley.stock("butter", ["milk"])
    galley.stock("margarine", ["soya"])
    galley.stock("cod", ["fish"])
    galley.stock("egg", ["eggs"])
    galley.stock("groundnut-oil", ["peanuts"])
    for fryer in 1..=2 { galley.fill(fryer) }

    galley.write_recipe("roast", ["chicken"])
    for id in ["stew", "soup", "pie"] { galley.write_recipe(id, ["beef"]) }
    galley.write_recipe("rice", ["rice"])
    galley.write_recipe("mash", ["potato", "butter"])
    galley.write_fried_recipe("fish", 1, ["cod"])
    galley.write_fried_recipe("kiev", 1, ["chicken", "butter"])
    galley.write_fried_recipe("chips", 1, ["potato"])
    galley.write_fried_recipe("wedges", 2, ["potato"])
    scene(galley)
  })
}

pub fn pick<T: Copy + Owned>(edit rng: random.Rng, choices: [T]) -> T {
  choices[rng.below(choices.size)]
}

// The menus, by their paths.

// Most scenes take place on a Monday.
pub const breakfast: Str = "/menus/2027-03-01/breakfast"
pub const lunch: Str = "/menus/2027-03-01/lunch"
pub const dinner: Str = "/menus/2027-03-01/dinner"
pub const night: Str = "/menus/2027-03-01/night"

// A later day stands for its lunch.
pub const tuesday: Str = "/menus/2027-03-02/lunch"
pub const tuesday_dinner: Str = "/menus/2027-03-02/dinner"
pub const wednesday: Str = "/menus/2027-03-03/lunch"
pub const thursday: Str = "/menus/2027-03-04/lunch"

data Meal is Json { date: Text, sitting: Text }
data Leftover is Json { date: Text, sitting: Text, recipe: Text }

fn meal_of(menu: Str) -> Meal {
  [_, _, date, sitting] = menu.split('/').list() else panic("that's a menu's path")
  Meal { date, sitting }
}

fn dishes_of(dishes: [(Str, Str)]) -> List<Leftover> {
  dishes.map(((menu, recipe)) => {
    Leftover { date: meal_of(menu).date, sitting: meal_of(menu).sitting, recipe }
  })
}

// The JSON for a list of dishes, each given by its menu and its recipe.
pub fn dishes_json(dishes: [(Str, Str)]) -> Text { json.encode(dishes_of(dishes)) }

// Labels, recipes and profiles.

pub fn Galley.record_label(self, id: Str, contains: [Str], may_contain: [Str] = []) -> Reply {
  label = json.object().put("name", id).put("contains", contains).put("may_contain", may_contain)
  @storekeeper.put("/ingredients/{id}", label.finish())
}

// Records an ingredient's label, and has it checked.
pub fn Galley.stock(self, id: Str, contains: [Str], may_contain: [Str] = []) {
  revision = @record_label(id, contains, may_contain).int_at("revision")
  expect @medic.post("/ingredients/{id}/check", at_revision(revision)).status() == 200
}

pub fn at_revision(revision: Int) -> Text { json.object().put("revision", revision).finish() }

// A recipe is named after its id, unless it's given a name.
pub fn Galley.try_recipe(
  self,
  id: Str,
  ingredients: [Str],
  recipes: [Str] = [],
  fryer: Int? = none,
  name: Str? = none,
) -> Reply {
  var recipe =
    json.object().put("name", name else id).put("ingredients", ingredients).put("recipes", recipes)
  if fryer is some(number) { recipe = recipe.put("fryer", number) }
  @cook.put("/recipes/{id}", recipe.finish())
}

pub fn Galley.write_recipe(
  self,
  id: Str,
  ingredients: [Str],
  recipes: [Str] = [],
  name: Str? = none,
) {
  expect @try_recipe(id, ingredients, recipes, none, name).status() is 200 | 201
}

pub fn Galley.write_fried_recipe(
  self,
  id: Str,
  fryer: Int,
  ingredients: [Str],
  recipes: [Str] = [],
  name: Str? = none,
) {
  expect @try_recipe(id, ingredients, recipes, fryer, name).status() is 200 | 201
}

// Stocks an ingredient, and writes a recipe of the same name that has only that.
pub fn Galley.simple_recipe(self, id: Str, contains: [Str]) {
  @stock(id, contains)
  @write_recipe(id, [id])
}

// Adds the profile of someone who is already aboard, and returns its id.
pub fn Galley.add_profile(self, avoids: [Str]) -> Text {
  details = json.object().put("avoids", avoids).put("arrives", "2027-02-17")
  @medic.post("/profiles", details.finish()).text_at("id")
}

// Fryers and substitutions.

pub fn Galley.fill(self, fryer: Int, oil: Str = "oil") -> ignorable Reply {
  reply = @cook.post("/fryers/{fryer}/oil", json.object().put("oil", oil).finish())
  expect reply.status() == 200
  reply
}

pub fn Galley.record_use(self, fryer: Int, ingredient: Str) -> ignorable Reply {
  reply =
    @cook.post("/fryers/{fryer}/uses", json.object().put("ingredients", [ingredient]).finish())
  expect reply.status() == 200
  reply
}

pub fn Galley.try_plan_oil(self, menu: Str, fryer: Int, oil: Str) -> Reply {
  @cook.put("{menu}/oil/{fryer}", json.object().put("oil", oil).finish())
}

pub fn Galley.plan_oil(self, menu: Str, fryer: Int, oil: Str = "oil") {
  expect @try_plan_oil(menu, fryer, oil).status() == 200
}

// The bounds are menus.
pub fn Galley.substitute(
  self,
  original: Str,
  substitute: Str,
  from: Str? = none,
  until: Str? = none,
) -> Reply {
  var swap = json.object().put("original", original).put("substitute", substitute)
  if from is some(menu) { swap = swap.put("from", meal_of(menu)) }
  if until is some(menu) { swap = swap.put("until", meal_of(menu)) }
  @storekeeper.post("/substitutions", swap.finish())
}

pub fn Galley.file_margarine_for(self, menu: Str) -> Reply {
  @substitute("butter", "margarine", menu, menu)
}

pub fn Galley.approve(self, substitution: Str) {
  path = "/substitutions/{substitution}/signatures"
  expect @head_cook.post(path, "").text_at("status") == "pending"
  expect @medic.post(path, "").text_at("status") == "approved"
}

// Planning a menu.

// Each leftover is given by its menu and its recipe.
pub fn Galley.try_propose(
  self,
  menu: Str,
  recipe: Str,
  course: Str,
  leftovers: [(Str, Str)] = [],
) -> Reply {
  dish = json.object().put("recipe", recipe).put("course", course)
  @cook.post("{menu}/dishes", dish.put("leftovers", dishes_of(leftovers)).finish())
}

pub fn Galley.propose(
  self,
  menu: Str,
  recipe: Str,
  course: Str,
  leftovers: [(Str, Str)] = [],
) -> ignorable Reply {
  reply = @try_propose(menu, recipe, course, leftovers)
  expect reply.status() == 201
  reply
}

// Proposes dishes of `with_recipes`, each as its usual course.
pub fn Galley.plan(self, menu: Str, recipes: [Str]) {
  for recipe in recipes {
    is_side = recipe is "rice" | "mash" | "chips" | "wedges"
    @propose(menu, recipe, if is_side { "side" } else { "main" })
  }
}

// Plans a main, "stew", and a side, "rice", that have no allergens.
pub fn Galley.plan_plain_meal(self, menu: Str) {
  for (recipe, course) in [("stew", "main"), ("rice", "side")] {
    @simple_recipe(recipe, [])
    @propose(menu, recipe, course)
  }
}

pub fn Galley.take_off(self, menu: Str, recipe: Str) {
  expect @cook.delete("{menu}/dishes/{recipe}").status() == 200
}

// Releasing a menu, and ending its meal.

// Signs a menu as it stands.
pub fn sign(signer: TestClient, menu: Str) -> Reply {
  signer.post("{menu}/signatures", at_revision(signer.get(menu).int_at("revision")))
}

pub fn Galley.clear(self, menu: Str) {
  expect sign(@head_cook, menu).status() == 200
  expect sign(@medic, menu).text_at("status") == "cleared"
}

pub fn Galley.plan_and_clear(self, menu: Str, recipes: [Str]) {
  @plan(menu, recipes)
  @clear(menu)
}

// Has the head cook release a menu as it stands.
pub fn Galley.release_in_emergency(
  self,
  menu: Str,
  reason: Str = "The medic is with a casualty",
) -> Reply {
  revision = @head_cook.get(menu).int_at("revision")
  @head_cook.post(
    "{menu}/override",
    json.object().put("revision", revision).put("reason", reason).finish(),
  )
}

pub fn Galley.end_service(self, menu: Str) {
  expect @cook.post("{menu}/served", "").status() == 204
}

// Plans a meal, clears it and ends it.
pub fn Galley.serve(self, menu: Str, main_dish: Str, side: Str) {
  @propose(menu, main_dish, "main")
  @propose(menu, side, "side")
  @clear(menu)
  @end_service(menu)
}

pub fn Galley.reopen(self, menu: Str) -> Reply { @medic.delete("{menu}/served") }

// Reading what the server says.

pub fn Galley.line(self, menu: Str) -> Reply { @steward.get("{menu}/cards") }

pub fn Galley.sheet(self, menu: Str) -> Reply { @steward.get("{menu}/cards/sheet") }

// One of the lists on a dish's card, such as "contains", as JSON.
pub fn Galley.card(self, menu: Str, recipe: Str, list: Str) -> Text {
  line = @line(menu)
  for at in 0..line.int_at("cards.size") {
    if line.text_at("cards.{at}.recipe") == recipe {
      return line.json_at("cards.{at}.allergens.{list}")
    }
  }

  "no card"
}

pub fn Galley.card_status(self, menu: Str, recipe: Str) -> Text {
  @cook.get("{menu}/dishes/{recipe}").text_at("card")
}

// One of the lists of allergens that are traced to a dish, such as "contains", as JSON.
pub fn Galley.traced(self, menu: Str, recipe: Str, list: Str) -> Text {
  @cook.get("{menu}/dishes/{recipe}").json_at("allergens.{list}")
}

// The ingredients that have been traced to a dish, by their ids.
pub data Sources { made_of: Set<Text>, shares_oil_with: Set<Text> }

data Source { id: Text }
data DishReply is Json { ingredients: List<Source>, shares_oil_with: List<Source> }

pub fn Galley.sources(self, menu: Str, recipe: Str) -> Sources {
  shown = json.decode<DishReply>(@cook.get("{menu}/dishes/{recipe}").body)
  Sources {
    made_of: Set.of(shown.ingredients.map(each => each.id)),
    shares_oil_with: Set.of(shown.shares_oil_with.map(each => each.id)),
  }
}
