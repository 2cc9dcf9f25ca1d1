// A substitution may cover only certain meals.
import server/scenarios
import ./scenes { dishes_json, lunch, thursday, tuesday, tuesday_dinner, wednesday, with_recipes }

with scenarios

test "a substitution for one meal leaves the others alone" {
  with_recipes(galley => {
    for day in [lunch, tuesday, wednesday] { galley.plan_and_clear(day, ["roast", "mash"]) }
    others = [lunch, wednesday].map(day => copy galley.cook.get(day).body)

    filed = galley.file_margarine_for(tuesday)
    expect filed.json_at("withdrawn_cards") == dishes_json([(tuesday, "mash")])
    expect galley.traced(tuesday, "mash", "contains") == `["milk","soya"]`
    expect [lunch, wednesday].map(day => copy galley.cook.get(day).body) == others

    galley.approve(filed.text_at("id"))
    galley.plan(tuesday_dinner, ["mash"])
    expect galley.traced(tuesday_dinner, "mash", "contains") == `["milk"]`
    expect galley.traced(tuesday_dinner, "mash", "free_from").contains("soya")
  })
}

test "substitutions show their bounds, and only clash if they share a meal" {
  with_recipes(galley => {
    galley.approve(galley.substitute("butter", "margarine", none, tuesday).text_at("id"))
    listed = galley.cook.get("/substitutions")
    expect listed.json_at("items.0.until") == `{"date":"2027-03-02","sitting":"lunch"}`
    expect not listed.body.contains(`"from"`)
    galley.plan(tuesday, ["mash"])
    expect galley.traced(tuesday, "mash", "contains") == `["soya"]`
    expect galley.traced(tuesday, "mash", "free_from").contains("milk")

    again = galley.substitute("butter", "margarine", tuesday, none)
    expect again.status() == 409 and again.text_at("error") == "already_substituted"
    expect galley.substitute("butter", "margarine", tuesday_dinner, none).status() == 201
    back = galley.substitute("margarine", "butter", lunch, lunch)
    expect back.status() == 409 and back.text_at("error") == "substitute_replaced"
    expect galley.substitute("beef", "chicken", wednesday, tuesday).status() == 400
  })
}

test "a substitution reaches a later meal's leftovers, and doesn't hold up its menu" {
  with_recipes(galley => {
    galley.serve(lunch, "roast", "mash")
    galley.propose(wednesday, "stew", "main", [(lunch, "mash")])
    galley.plan_and_clear(wednesday, ["rice"])

    expect galley.file_margarine_for(tuesday).json_at("withdrawn_cards") == "[]"
    expect galley.traced(wednesday, "stew", "free_from").contains("soya")
    expect galley.file_margarine_for(lunch).json_at("withdrawn_cards")
      == dishes_json([(wednesday, "stew")])
    expect galley.traced(wednesday, "stew", "contains") == `["milk","soya"]`
    galley.clear(wednesday)
  })
}

test "a substitution reaches a later meal through the oil" {
  with_recipes(galley => {
    galley.plan_and_clear(lunch, ["kiev", "rice"])
    galley.plan_and_clear(tuesday, ["roast", "chips"])
    expect galley.file_margarine_for(lunch).json_at("withdrawn_cards")
      == dishes_json([(lunch, "kiev"), (tuesday, "chips")])
    expect galley.traced(tuesday, "chips", "may_contain") == `["milk","soya"]`
  })
}

test "having both ingredients only costs another meal's dish its card if it's later, and fried or has leftovers" {
  with_recipes(galley => {
    galley.write_recipe("mash", ["butter", "margarine"])
    galley.write_fried_recipe("kiev", 1, ["butter", "margarine"])
    for day in [lunch, wednesday] { galley.plan_and_clear(day, ["kiev", "mash"]) }
    galley.propose(thursday, "stew", "main", [(lunch, "mash")])
    galley.plan_and_clear(thursday, ["mash"])
    expect galley.file_margarine_for(tuesday).json_at("withdrawn_cards")
      == dishes_json([(wednesday, "kiev"), (thursday, "stew")])
    expect galley.line(lunch).text_at("status") == "cleared"
    expect galley.line(wednesday).json_at("do_not_serve") == `["kiev"]`
  })
}

test "a substitution for a fryer's oil reaches earlier meals too" {
  with_recipes(galley => {
    // Their cards already warn of peanuts, so only rule 3 takes one down.
    galley.write_fried_recipe("chips", 1, ["groundnut-oil"])
    galley.write_recipe("roast", ["oil", "groundnut-oil"])
    galley.plan_and_clear(lunch, ["roast", "chips"])
    filed = galley.substitute("oil", "groundnut-oil", thursday, thursday)
    expect filed.json_at("withdrawn_cards") == dishes_json([(lunch, "chips")])
    expect galley.cook.get("/fryers").json_at("items.0.oil") == `["groundnut-oil","oil"]`
    galley.clear(lunch)
  })
}

test "two oils that stand in for each other on different days are both in a fresh fryer" {
  with_recipes(galley => {
    galley.approve(galley.substitute("oil", "groundnut-oil", lunch, lunch).text_at("id"))
    galley.approve(galley.substitute("groundnut-oil", "oil", tuesday, none).text_at("id"))
    galley.fill(1)
    galley.plan(lunch, ["chips"])
    expect galley.traced(lunch, "chips", "contains") == `["peanuts"]`
  })
}

test "a corrected leftover only loses an original that's replaced at every meal of its chain" {
  with_recipes(galley => {
    galley.serve(lunch, "roast", "rice")
    galley.approve(galley.file_margarine_for(tuesday).text_at("id"))
    galley.propose(tuesday, "stew", "main", [(lunch, "rice")])
    galley.plan_and_clear(tuesday, ["rice"])
    galley.end_service(tuesday)
    galley.propose(wednesday, "stew", "main", [(tuesday, "stew")])
    galley.propose(thursday, "stew", "main", [(tuesday, "rice")])

    galley.write_recipe("rice", ["rice", "butter"])
    expect galley.traced(wednesday, "stew", "contains") == `["milk","soya"]`
    expect galley.traced(thursday, "stew", "contains") == `["soya"]`
    expect galley.traced(thursday, "stew", "free_from").contains("milk")
  })
}

test "a substitution reaches a chain from a meal between its ends, but not from before them" {
  with_recipes(galley => {
    galley.serve(tuesday, "roast", "mash")
    galley.propose(wednesday, "stew", "main", [(tuesday, "mash")])
    galley.propose(thursday, "stew", "main", [(wednesday, "stew")])
    _ = galley.file_margarine_for(lunch)
    expect galley.traced(thursday, "stew", "contains") == `["milk"]`

    _ = galley.file_margarine_for(tuesday_dinner)
    expect galley.traced(wednesday, "stew", "contains") == `["milk"]`
    expect galley.traced(thursday, "stew", "contains") == `["milk","soya"]`
  })
}

test "an older leftover of the same recipe lengthens a chain, even past a meal that's over" {
  with_recipes(galley => {
    galley.serve(lunch, "stew", "rice")
    galley.plan(tuesday, ["stew"])
    galley.propose(wednesday, "stew", "main", [(tuesday, "stew")])
    galley.plan_and_clear(wednesday, ["rice"])
    galley.end_service(wednesday)
    galley.propose(thursday, "stew", "main", [(wednesday, "stew")])
    _ = galley.substitute("beef", "cod", lunch, lunch)
    expect galley.traced(thursday, "stew", "contains") == "[]"

    _ = galley.cook.delete("{tuesday}/dishes/stew")
    galley.propose(tuesday, "stew", "main", [(lunch, "stew")])
    expect galley.traced(thursday, "stew", "contains") == `["fish"]`
  })
}
