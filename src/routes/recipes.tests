import server/scenarios
import /src/scenes { with_galley }

with scenarios

test "allergens are traced through recipes inside recipes, and follow later edits" {
  with_galley(galley => {
    galley.stock("egg", ["eggs"])
    galley.stock("capers", [], ["sulphites"])
    galley.stock("cod", ["fish"])
    galley.write_recipe("mayonnaise", ["egg"])
    galley.write_recipe("tartare", ["capers"], ["mayonnaise"])
    galley.write_recipe("cod-tartare", ["cod"], ["tartare"])

    before = galley.cook.get("/recipes/cod-tartare")
    expect before.json_at("all_ingredients") == `["capers","cod","egg"]`
    expect before.json_at("as_written")
      == `{"contains":["eggs","fish"],"may_contain":["sulphites"],"has_unchecked_label":false}`

    _ = galley.record_label("dijon", ["mustard"])
    galley.write_recipe("mayonnaise", ["egg", "dijon"])
    after = galley.cook.get("/recipes/cod-tartare")
    expect after.json_at("as_written.contains") == `["eggs","fish","mustard"]`
    expect after.json_at("as_written.has_unchecked_label") == "true"
  })
}

test "a recipe is refused if it's empty, needs something unknown or is part of itself" {
  with_galley(galley => {
    galley.stock("bones", [])
    galley.write_recipe("stock", ["bones"])
    galley.write_recipe("gravy", [], ["stock"])

    expect galley.try_recipe("air", []).status() == 400
    expect galley.try_recipe("pie", ["suet"]).text_at("error") == "unknown_ingredient"
    expect galley.try_recipe("pie", [], ["pastry"]).text_at("error") == "unknown_recipe"
    expect galley.try_recipe("pie", [], ["pie"]).text_at("error") == "recipe_cycle"
    expect galley.try_recipe("stock", [], ["gravy"]).text_at("error") == "recipe_cycle"

    expect galley.cook.get("/recipes/stock").json_at("ingredients") == `["bones"]`
    expect galley.cook.get("/recipes").int_at("items.size") == 2
  })
}
