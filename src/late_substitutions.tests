// A substitute follows its original from the meals that it covers, however that got into the food.
import server/scenarios
import ./scenes { breakfast, dinner, dishes_json, lunch, tuesday, wednesday, with_recipes }

with scenarios

test "a late substitute for oil reaches the leftovers of what was fried in it" {
  (way, is_bounded) = (each("served", "taken off", "drained"), each(true, false))
  with_recipes(galley => {
    _ = galley.add_profile(["peanuts"])
    galley.plan_and_clear(lunch, ["roast", "chips"])
    match way {
      "served" => galley.end_service(lunch)
      "taken off" => galley.take_off(lunch, "chips")
      else => galley.fill(1, "rapeseed")
    }

    galley.propose(dinner, "stew", "main", [(lunch, "chips")])
    galley.plan_and_clear(dinner, ["rice"])
    record = galley.cook.get(lunch).body

    bound = if is_bounded { some(lunch) } else { none }
    withdrawn = galley.substitute("oil", "groundnut-oil", bound, bound).json_at("withdrawn_cards")
    expect galley.traced(dinner, "stew", "contains") == `["peanuts"]`
    shown = galley.cook.get(dinner)
    expect shown.text_at("status") == "needs_clearance" and shown.int_at("gaps.size") == 1
    if way == "drained" {
      expect withdrawn == dishes_json([(lunch, "chips"), (dinner, "stew")])
      expect galley.traced(lunch, "chips", "contains") == `["peanuts"]`
    } else {
      expect withdrawn == dishes_json([(dinner, "stew")]) and galley.cook.get(lunch).body == record
    }
  })
}

test "a substitute for a later meal's oil leaves alone what has been served" {
  with_recipes(galley => {
    galley.serve(lunch, "roast", "chips")
    galley.propose(dinner, "stew", "main", [(lunch, "chips")])
    galley.plan_and_clear(dinner, ["rice"])
    filed = galley.substitute("oil", "groundnut-oil", tuesday, none)
    expect filed.json_at("withdrawn_cards") == "[]"
    expect galley.line(dinner).text_at("status") == "cleared"
  })
}

test "a substitute reaches an ingredient that a released dish has kept" {
  with_recipes(galley => {
    _ = galley.add_profile(["soya"])
    galley.plan_and_clear(lunch, ["roast", "mash"])
    galley.write_recipe("mash", ["potato"])
    expect galley.file_margarine_for(lunch).json_at("withdrawn_cards")
      == dishes_json([(lunch, "mash")])
    expect galley.traced(lunch, "mash", "contains") == `["milk","soya"]`
    shown = galley.cook.get(lunch)
    expect shown.text_at("status") == "needs_clearance" and shown.int_at("gaps.size") == 1
  })
}

test "a substitute reaches an earlier one whose substitution has ended" {
  substitute = each("groundnut-oil", "mystery-tin")
  with_recipes(galley => {
    _ = galley.record_label("mystery-tin", [])
    id = galley.substitute("butter", "olive").text_at("id")
    galley.approve(id)
    galley.serve(lunch, "roast", "mash")
    expect galley.medic.delete("/substitutions/{id}").status() == 204
    galley.propose(dinner, "stew", "main", [(lunch, "mash")])
    galley.plan_and_clear(dinner, ["rice"])

    expect galley.substitute("olive", substitute, lunch, lunch).json_at("withdrawn_cards")
      == dishes_json([(dinner, "stew")])
    if substitute == "mystery-tin" {
      expect galley.traced(dinner, "stew", "free_from") == "[]"
    } else {
      expect galley.traced(dinner, "stew", "contains") == `["milk","peanuts"]`
    }
  })
}

test "a substitute for what only came through shared oil is one that the dish may contain" {
  way = each("served", "taken off", "served and drained")
  with_recipes(galley => {
    galley.plan_and_clear(lunch, ["kiev", "rice"])
    galley.plan_and_clear(dinner, ["roast", "chips"])
    if way == "taken off" { galley.take_off(lunch, "kiev") } else { galley.end_service(lunch) }
    if way == "served and drained" { galley.fill(1) }
    expect galley.file_margarine_for(lunch).json_at("withdrawn_cards")
      == dishes_json([(dinner, "chips")])
    expect galley.traced(dinner, "chips", "may_contain") == `["milk","soya"]`
  })
}

test "oil that was topped up at one meal is still in the fryer at the next" {
  with_recipes(galley => {
    for menu in [lunch, dinner] { galley.serve(menu, "roast", "chips") }
    galley.propose(tuesday, "stew", "main", [(dinner, "chips")])
    galley.plan_and_clear(tuesday, ["rice"])
    expect galley.substitute("oil", "groundnut-oil", lunch, lunch).json_at("withdrawn_cards")
      == dishes_json([(tuesday, "stew")])
    expect galley.traced(tuesday, "stew", "contains") == `["peanuts"]`
  })
}

test "a substitute stays in the oil once its substitution has ended, and can have one of its own" {
  is_served = each(true, false)
  with_recipes(galley => {
    galley.plan_and_clear(lunch, ["kiev", "rice"])
    if is_served { galley.end_service(lunch) }
    galley.write_fried_recipe("kiev", 1, ["chicken"])
    id = galley.file_margarine_for(lunch).text_at("id")
    expect galley.medic.delete("/substitutions/{id}").status() == 204
    _ = galley.substitute("margarine", "egg", lunch, lunch)

    galley.plan(dinner, ["chips"])
    expect galley.traced(dinner, "chips", "may_contain") == `["eggs","milk","soya"]`
  })
}

test "a substitute doesn't follow what another meal put in the oil" {
  is_served = each(true, false)
  with_recipes(galley => {
    galley.plan_and_clear(lunch, ["kiev", "rice"])
    galley.plan_and_clear(dinner, ["roast", "mash", "chips"])
    galley.plan_and_clear(tuesday, ["roast", "chips"])
    galley.plan(wednesday, ["kiev"])
    if is_served {
      for menu in [lunch, dinner] { galley.end_service(menu) }
    }

    _ = galley.substitute("butter", "margarine", dinner, none)
    expect galley.card(tuesday, "chips", "may_contain") == `["milk"]`
  })
}

test "a substitute doesn't follow a recorded use of a fryer" {
  with_recipes(galley => {
    galley.record_use(2, "butter")
    galley.serve(lunch, "kiev", "wedges")
    galley.propose(dinner, "stew", "main", [(lunch, "wedges")])
    galley.plan_and_clear(dinner, ["wedges"])
    expect galley.substitute("butter", "margarine").json_at("withdrawn_cards") == "[]"
    expect galley.line(dinner).text_at("status") == "cleared"
  })
}

test "a substitute for a dish's own meal doesn't follow its leftovers, nor the other way round" {
  with_recipes(galley => {
    galley.write_recipe("pie", ["butter"])
    galley.serve(lunch, "roast", "mash")
    galley.propose(dinner, "pie", "main", [(lunch, "roast")])
    galley.propose(dinner, "stew", "main", [(lunch, "mash")])
    galley.plan_and_clear(dinner, ["rice"])
    expect galley.file_margarine_for(dinner).json_at("withdrawn_cards")
      == dishes_json([(dinner, "pie")])
    expect galley.substitute("butter", "egg", lunch, lunch).json_at("withdrawn_cards")
      == dishes_json([(dinner, "stew")])
  })
}

test "a late substitute reaches a dish that has leftovers from two meals" {
  with_recipes(galley => {
    galley.serve(breakfast, "fish", "rice")
    galley.serve(lunch, "roast", "mash")
    galley.propose(dinner, "stew", "main", [(breakfast, "fish"), (lunch, "mash")])
    galley.plan_and_clear(dinner, ["rice"])
    expect galley.card(dinner, "stew", "contains") == `["fish","milk"]`

    expect galley.file_margarine_for(lunch).json_at("withdrawn_cards")
      == dishes_json([(dinner, "stew")])
    expect galley.traced(dinner, "stew", "contains") == `["fish","milk","soya"]`
  })
}
