import server/scenarios
import /src/scenes { breakfast, dinner, lunch, night, with_galley, with_recipes }

with scenarios

test "a menu follows the labels and recipes of its dishes" {
  with_galley(galley => {
    galley.stock("beef", [])
    galley.write_recipe("stew", ["beef"])
    proposed = galley.propose(lunch, "stew", "main")
    expect proposed.int_at("dishes.0.allergens.free_from.size") == 14

    _ = galley.record_label("stock-cube", ["celery"])
    galley.write_recipe("stew", ["beef", "stock-cube"])
    unchecked = galley.cook.get(lunch)
    expect unchecked.int_at("dishes.0.allergens.free_from.size") == 0
    expect unchecked.int_at("revision") > proposed.int_at("revision")

    galley.stock("stock-cube", ["celery"])
    traced = galley.cook.get("{lunch}/dishes/stew")
    expect traced.int_at("allergens.free_from.size") == 13
    expect traced.text_at("ingredients.1.id") == "stock-cube"
    expect traced.json_at("ingredients.1.contains") == `["celery"]`
  })
}

test "a dish needs a recipe, and is on a menu once" {
  with_galley(galley => {
    galley.simple_recipe("stew", [])
    galley.propose(lunch, "stew", "main")
    again = galley.cook.post("{lunch}/dishes", `{"recipe":"stew","course":"side"}`)
    expect again.text_at("error") == "duplicate_dish"
    unknown = galley.cook.post("{lunch}/dishes", `{"recipe":"pie","course":"main"}`)
    expect unknown.text_at("error") == "unknown_recipe"

    expect galley.cook.delete("{lunch}/dishes/stew").int_at("dishes.size") == 0
    expect galley.cook.delete("{lunch}/dishes/stew").status() == 404
  })
}

test "menus are listed in the order that they're served" {
  with_galley(galley => {
    galley.simple_recipe("stew", [])
    for path in [dinner, lunch] { galley.propose(path, "stew", "main") }
    expect galley.cook.get("/menus").text_at("items.0.sitting") == "lunch"
    expect galley.cook.get("/menus/2027-02-30/lunch").status() == 404
  })
}

test "a menu that replaces a discarded one doesn't repeat its revisions" {
  with_galley(galley => {
    galley.simple_recipe("stew", [])
    first = galley.propose(lunch, "stew", "main").int_at("revision")
    expect galley.cook.delete(lunch).status() == 204
    expect galley.cook.get(lunch).status() == 404
    expect galley.propose(lunch, "stew", "main").int_at("revision") > first
  })
}

test "a served menu stays as it was, and has no cards" {
  with_galley(galley => {
    galley.plan_plain_meal(lunch)
    expect galley.cook.post("{lunch}/served", "").text_at("error") == "not_released"
    galley.clear(lunch)
    galley.end_service(lunch)

    record = galley.cook.get(lunch)
    expect record.text_at("status") == "served"
    galley.stock("stew", ["celery"])
    expect galley.cook.get(lunch).body == record.body
    expect galley.line(lunch).text_at("error") == "already_served"
    late_dish = galley.cook.post("{lunch}/dishes", `{"recipe":"stew","course":"main"}`)
    expect late_dish.text_at("error") == "already_served"

    expect galley.cook.get("/menus").int_at("items.size") == 0
    expect galley.cook.get("/served").text_at("items.0.sitting") == "lunch"
  })
}

test "a leftover keeps what it was made with, and follows those ingredients' labels" {
  with_galley(galley => {
    galley.plan_plain_meal(lunch)
    galley.stock("butter", ["milk"])
    galley.write_recipe("rice", ["rice", "butter"])
    galley.clear(lunch)
    galley.end_service(lunch)
    galley.write_recipe("rice", ["rice"])

    galley.simple_recipe("soup", [])
    galley.propose(dinner, "soup", "main", [(lunch, "rice")])
    expect galley.traced(dinner, "soup", "contains") == `["milk"]`
    galley.stock("butter", ["milk", "soya"])
    expect galley.traced(dinner, "soup", "contains") == `["milk","soya"]`
  })
}

test "leftovers that are planned ahead follow their dish, even once it's off its menu" {
  with_galley(galley => {
    galley.plan_plain_meal(lunch)
    for recipe in ["soup", "pie"] { galley.simple_recipe(recipe, []) }
    galley.propose(dinner, "soup", "main", [(lunch, "stew")])
    galley.propose(night, "pie", "main", [(dinner, "soup")])

    galley.stock("dijon", ["mustard"])
    galley.write_recipe("stew", ["stew", "dijon"])
    expect galley.cook.delete(lunch).status() == 204
    expect galley.traced(night, "pie", "contains") == `["mustard"]`
  })
}

test "a leftover that's fried again goes into the oil" {
  with_galley(galley => {
    galley.stock("oil", [])
    galley.fill(1)
    galley.simple_recipe("cod", ["fish"])
    galley.stock("potato", [])
    for recipe in ["chips", "fritters"] { galley.write_fried_recipe(recipe, 1, ["potato"]) }
    galley.propose(lunch, "cod", "main")
    galley.propose(dinner, "chips", "side")
    galley.propose(dinner, "fritters", "main", [(lunch, "cod")])
    expect galley.traced(dinner, "chips", "may_contain") == `["fish"]`
  })
}

test "a leftover has to be of a dish at an earlier meal" {
  with_galley(galley => {
    galley.plan_plain_meal(lunch)
    galley.simple_recipe("soup", [])
    same_meal = galley.try_propose(lunch, "soup", "main", [(lunch, "stew")])
    expect same_meal.text_at("error") == "leftover_too_late"
    never_made = galley.try_propose(dinner, "soup", "main", [(lunch, "pie")])
    expect never_made.text_at("error") == "unknown_leftover"
  })
}

// A batch that's taken off the line is the likeliest one to be left over.
test "a leftover may be from a batch that has left its released menu" {
  has_fresh_batch = each(true, false)
  with_galley(galley => {
    galley.plan_plain_meal(lunch)
    galley.stock("butter", ["milk"])
    galley.write_recipe("rice", ["rice", "butter"])
    galley.clear(lunch)
    _ = galley.cook.delete("{lunch}/dishes/rice")
    galley.write_recipe("rice", ["rice"])
    if has_fresh_batch { galley.propose(lunch, "rice", "side") }
    galley.end_service(lunch)

    galley.simple_recipe("soup", [])
    galley.propose(dinner, "soup", "main", [(lunch, "rice")])
    expect galley.traced(dinner, "soup", "contains") == `["milk"]`
  })
}

test "served menus are listed a page at a time, with the latest first" {
  with_recipes(galley => {
    for menu in [breakfast, lunch, dinner] { galley.serve(menu, "roast", "rice") }
    first = galley.cook.get("/served?limit=2")
    expect first.int_at("items.size") == 2
    expect [0, 1].map(at => first.text_at("items.{at}.sitting")) == ["dinner", "lunch"]

    rest = galley.cook.get("/served?limit=2&from={first.text_at("next")}")
    expect rest.int_at("items.size") == 1 and rest.text_at("items.0.sitting") == "breakfast"
    expect rest.json_at("next") == "null"
    expect [200, 0, 201].map(limit => galley.cook.get("/served?limit={limit}").status())
      == [200, 400, 400]
  })
}

test "a menu has up to 40 dishes, a dish up to 10 leftovers, and a recipe up to 20 inside it" {
  with_recipes(galley => {
    ids = List.filled_by(40, at => "dish-{at}")
    for id in ids {
      galley.write_recipe(id, ["beef"])
      galley.propose(lunch, id, "main")
    }

    revision = galley.cook.get(lunch).int_at("revision")
    extra = galley.try_propose(lunch, "roast", "main")
    expect extra.status() == 409 and extra.text_at("error") == "over_limit"
    expect galley.cook.get(lunch).int_at("revision") == revision

    leftovers = ids.map(id => (lunch, id[..]))
    expect galley.try_propose(dinner, "stew", "main", leftovers[..11]).status() == 400
    expect galley.try_propose(dinner, "stew", "main", leftovers[..10]).status() == 201

    inner = ids.map(id => id[..])
    expect galley.try_recipe("banquet", [], inner[..21]).status() == 400
    expect galley.try_recipe("banquet", [], inner[..20]).status() == 201
  })
}
