import server/scenarios
import /src/scenes { breakfast, dinner, Galley, lunch, with_galley, with_recipes }

with scenarios

test "a fryer keeps what was fried in it until its oil is changed" {
  with_galley(galley => {
    expect galley.cook.post("/fryers/1/oil", `{"oil":"lard"}`).text_at("error")
      == "unknown_ingredient"
    expect galley.cook.post("/fryers/1/uses", `{"ingredients":[]}`).status() == 404

    galley.stock("oil", [])
    galley.fill(1)
    galley.stock("prawns", ["crustaceans"])
    used = galley.cook.post("/fryers/1/uses", `{"ingredients":["prawns"]}`)
    expect used.json_at("oil") == `["oil"]` and used.json_at("traces") == `["prawns"]`

    galley.fill(1)
    expect galley.cook.get("/fryers").json_at("items.0.traces") == "[]"
  })
}

// Writes recipes for "chips" and "fried-cod", which share fryer 1.
fn write_fish_and_chips(galley: Galley) {
  galley.stock("oil", [])
  galley.fill(1)
  galley.stock("potato", [])
  galley.stock("cod", ["fish"])
  galley.write_fried_recipe("chips", 1, ["potato"])
  galley.write_fried_recipe("fried-cod", 1, ["cod"])
}

test "dishes share what goes into their fryer, but not a sauce that's added afterward" {
  with_galley(galley => {
    write_fish_and_chips(galley)
    galley.simple_recipe("tartare", ["eggs"])
    galley.write_recipe("cod-tartare", [], ["fried-cod", "tartare"])
    galley.plan_plain_meal(lunch)
    galley.propose(lunch, "chips", "side")
    galley.clear(lunch)

    galley.propose(lunch, "cod-tartare", "main")
    expect galley.line(lunch).json_at("do_not_serve") == `["chips","cod-tartare"]`
    expect galley.traced(lunch, "chips", "may_contain") == `["fish"]`
    expect galley.cook.get("{lunch}/dishes/chips").text_at("shares_oil_with.0.id") == "cod"
  })
}

test "a fried dish contains its oil, and a recipe needs a fryer that has some" {
  with_galley(galley => {
    write_fish_and_chips(galley)
    galley.stock("groundnut-oil", ["peanuts"])
    _ = galley.cook.post("/fryers/1/oil", `{"oil":"groundnut-oil"}`)
    expect galley.propose(lunch, "chips", "side").json_at("dishes.0.allergens.contains")
      == `["peanuts"]`

    elsewhere = `{"name":"Chips","ingredients":["potato"],"fryer":2}`
    expect galley.cook.put("/recipes/chips", elsewhere).text_at("error") == "unknown_fryer"
  })
}

test "oil carries a meal's allergens to later meals, until it's changed" {
  with_galley(galley => {
    write_fish_and_chips(galley)
    for menu in [breakfast, dinner] { galley.propose(menu, "chips", "side") }
    galley.propose(lunch, "fried-cod", "main")
    expect galley.traced(breakfast, "chips", "may_contain") == "[]"
    expect galley.traced(dinner, "chips", "may_contain") == `["fish"]`

    _ = galley.release_in_emergency(lunch)
    galley.end_service(lunch)
    galley.stock("cod", ["fish"], ["gluten"])
    expect galley.traced(dinner, "chips", "may_contain") == `["fish","gluten"]`
    galley.fill(1)
    expect galley.traced(dinner, "chips", "may_contain") == "[]"
  })
}

test "taking a dish off a released menu doesn't take it out of the oil" {
  with_galley(galley => {
    write_fish_and_chips(galley)
    galley.propose(dinner, "chips", "side")
    galley.propose(lunch, "fried-cod", "main")
    _ = galley.cook.delete("{lunch}/dishes/fried-cod")
    expect galley.traced(dinner, "chips", "may_contain") == "[]"

    galley.propose(lunch, "fried-cod", "main")
    _ = galley.release_in_emergency(lunch)
    _ = galley.cook.delete("{lunch}/dishes/fried-cod")
    expect galley.traced(dinner, "chips", "may_contain") == `["fish"]`
    galley.fill(1)
    expect galley.traced(dinner, "chips", "may_contain") == "[]"
  })
}

test "food that's fried twice carries the first oil into the second, and not back" {
  with_galley(galley => {
    write_fish_and_chips(galley)
    galley.fill(2)
    galley.stock("dough", ["gluten"])
    galley.write_fried_recipe("doughnuts", 2, ["dough"])
    galley.write_fried_recipe("crisp-chips", 2, [], ["chips"])
    for recipe in ["doughnuts", "fried-cod"] { galley.propose(lunch, recipe, "main") }
    expect galley.traced(lunch, "doughnuts", "may_contain") == "[]"

    galley.propose(lunch, "crisp-chips", "side")
    expect galley.traced(lunch, "doughnuts", "may_contain") == `["fish"]`
    expect galley.traced(lunch, "fried-cod", "may_contain") == "[]"
  })
}

// Each dish is fried in one fryer and then in the next. The order of the menu mustn't matter.
test "oil is carried along a chain of twice-fried dishes, through any number of fryers" {
  (last, is_reversed) = (each(3, 12), each(false, true))
  with_galley(galley => {
    for id in ["oil", "potato"] { galley.stock(id, []) }
    galley.stock("cod", ["fish"])
    for number in 1..=last {
      galley.fill(number)
      galley.write_fried_recipe("chips-{number}", number, ["potato"])
    }

    expect galley.cook.post("/fryers/1/uses", `{"ingredients":["cod"]}`).status() == 200
    galley.propose(lunch, "chips-{last}", "side")
    for link in 1..last {
      expect galley.traced(lunch, "chips-{last}", "may_contain") == "[]"
      first = if is_reversed { last - link } else { link }
      galley.write_fried_recipe("twice-{first}", first + 1, [], ["chips-{first}"])
      galley.propose(lunch, "twice-{first}", "main")
    }

    expect galley.traced(lunch, "chips-{last}", "may_contain") == `["fish"]`
  })
}

// Clears a lunch whose "kiev" is fried in fryer 1, and then approves margarine for its butter. The
// kievs may have been stuffed by then, so they keep the milk.
fn clear_kiev_and_substitute(galley: Galley) {
  write_fish_and_chips(galley)
  galley.stock("butter", ["milk"])
  galley.stock("margarine", ["soya"])
  galley.write_fried_recipe("kiev", 1, ["butter"])
  galley.plan_plain_meal(lunch)
  galley.propose(lunch, "kiev", "main")
  galley.clear(lunch)
  galley.approve(galley.substitute("butter", "margarine").text_at("id"))
  expect galley.traced(lunch, "kiev", "contains") == `["milk","soya"]`
}

test "a released dish takes what it has kept into fresh oil" {
  with_galley(galley => {
    clear_kiev_and_substitute(galley)
    galley.fill(1)
    galley.propose(lunch, "chips", "side")
    galley.clear(lunch)
    expect galley.card(lunch, "chips", "may_contain") == `["milk","soya"]`
  })
}

test "a released dish takes what it has kept into a fryer that it's moved to" {
  with_galley(galley => {
    clear_kiev_and_substitute(galley)
    galley.fill(2)
    galley.write_fried_recipe("chips", 2, ["potato"])
    galley.propose(dinner, "chips", "side")
    galley.write_fried_recipe("kiev", 2, ["butter"])
    expect galley.traced(dinner, "chips", "may_contain") == `["milk","soya"]`
  })
}

test "what a released dish has kept outside its fryer stays out of the oil" {
  with_galley(galley => {
    write_fish_and_chips(galley)
    galley.simple_recipe("tartare", ["eggs"])
    galley.simple_recipe("lemon", [])
    galley.write_recipe("sauced-cod", [], ["fried-cod", "tartare"])
    galley.propose(lunch, "sauced-cod", "main")
    _ = galley.release_in_emergency(lunch)
    galley.propose(dinner, "chips", "side")

    galley.write_recipe("sauced-cod", [], ["fried-cod", "lemon"])
    galley.write_fried_recipe("fried-cod", 1, ["cod", "potato"])
    galley.fill(1)
    expect galley.traced(lunch, "sauced-cod", "contains") == `["eggs","fish"]`
    expect galley.traced(dinner, "chips", "may_contain") == `["fish"]`
  })
}

test "a part that's moved to another fryer may have kept what another part still calls for" {
  with_galley(galley => {
    write_fish_and_chips(galley)
    galley.fill(2)
    galley.simple_recipe("egg", ["eggs"])
    galley.write_fried_recipe("fried-cod", 1, ["cod", "egg"])
    galley.write_fried_recipe("chips", 2, ["potato"])
    galley.write_recipe("cod-and-egg", [], ["fried-cod", "egg"])
    galley.propose(lunch, "cod-and-egg", "main")
    galley.propose(lunch, "chips", "side")
    _ = galley.release_in_emergency(lunch)

    galley.write_fried_recipe("fried-cod", 2, ["cod"])
    expect galley.traced(lunch, "chips", "may_contain") == `["eggs","fish"]`
  })
}

// README.md gives this limit, and its remedy.
test "a discarded draft's frying stays in a later released dish, but not in a fresh batch" {
  with_recipes(galley => {
    galley.plan_and_clear(dinner, ["roast", "chips"])
    galley.plan(lunch, ["fish"])
    expect galley.cook.delete(lunch).status() == 204
    expect galley.traced(dinner, "chips", "may_contain") == `["fish"]`

    galley.take_off(dinner, "chips")
    galley.plan_and_clear(dinner, ["chips"])
    expect galley.card(dinner, "chips", "may_contain") == "[]"
  })
}
