// A recipe may be corrected, or a substitution filed, after its dish has been cooked.
import server/scenarios
import ./scenes { breakfast, dinner, Galley, lunch, night, with_recipes }

with scenarios

test "a served dish's corrected recipe reaches its leftovers, and not its own menu" {
  with_recipes(galley => {
    galley.serve(lunch, "roast", "rice")
    galley.propose(dinner, "stew", "main", [(lunch, "rice")])
    galley.plan_and_clear(dinner, ["wedges"])
    record = galley.cook.get(lunch).body

    galley.write_recipe("rice", ["rice", "butter"])
    expect galley.line(dinner).text_at("status") == "needs_clearance"
    expect galley.traced(dinner, "stew", "contains") == `["milk"]`
    expect galley.cook.get("{dinner}/dishes/stew").text_at("card") == "withdrawn"
    expect galley.card(dinner, "wedges", "contains") == "[]"
    expect galley.traced(lunch, "rice", "free_from").contains("milk")
    expect galley.cook.get(lunch).body == record
  })
}

test "a correction reaches a leftover within a leftover, and stays" {
  with_recipes(galley => {
    galley.serve(lunch, "roast", "rice")
    galley.propose(dinner, "stew", "main", [(lunch, "rice")])
    galley.plan_and_clear(dinner, ["wedges"])
    galley.end_service(dinner)

    galley.write_recipe("rice", ["rice", "butter"])
    galley.propose(night, "soup", "main", [(dinner, "stew")])
    expect galley.traced(night, "soup", "contains") == `["milk"]`
    galley.write_recipe("rice", ["rice"])
    expect galley.traced(night, "soup", "contains") == `["milk"]`
  })
}

test "a substitution that's filed after a meal reaches its leftovers, and stays" {
  with_recipes(galley => {
    galley.serve(lunch, "roast", "mash")
    galley.propose(dinner, "stew", "main", [(lunch, "mash")])
    galley.plan_and_clear(dinner, ["wedges"])

    filed = galley.substitute("butter", "margarine")
    expect filed.json_at("withdrawn_cards")
      == `[{"date":"2027-03-01","sitting":"dinner","recipe":"stew"}]`
    expect galley.traced(dinner, "stew", "contains") == `["milk","soya"]`
    expect galley.medic.delete("/substitutions/{filed.text_at("id")}").status() == 204
    expect galley.traced(dinner, "stew", "contains") == `["milk","soya"]`
  })
}

test "a correction to a sauce reaches the leftovers within a batch that was taken off" {
  (is_released, is_named_first) = each((true, false), (true, true), (false, true))
  with_recipes(galley => {
    galley.write_recipe("sauce", ["beef"])
    galley.write_recipe("rice", ["rice"], ["sauce"])
    galley.serve(lunch, "roast", "rice")
    galley.propose(dinner, "stew", "main", [(lunch, "rice")])
    if is_released { _ = galley.release_in_emergency(dinner) }
    if is_named_first { galley.propose(night, "soup", "main", [(dinner, "stew")]) }

    expect galley.cook.delete("{dinner}/dishes/stew").status() == 200
    if not is_named_first { galley.propose(night, "soup", "main", [(dinner, "stew")]) }

    galley.write_recipe("sauce", ["beef", "butter"])
    expect galley.traced(night, "soup", "contains") == `["milk"]`
  })
}

test "a correction goes into the oil with a leftover, but not into what a served meal left" {
  with_recipes(galley => {
    galley.write_fried_recipe("kiev", 1, ["chicken"])
    galley.serve(lunch, "kiev", "rice")
    galley.write_fried_recipe("stew", 2, ["beef"])
    galley.propose(dinner, "stew", "main", [(lunch, "kiev")])
    galley.plan_and_clear(dinner, ["wedges"])

    galley.write_fried_recipe("kiev", 1, ["chicken", "butter"])
    expect galley.traced(dinner, "wedges", "may_contain") == `["milk"]`
    expect galley.cook.get("/fryers").json_at("items.0.traces") == `["chicken"]`
  })
}

test "a leftover follows its own recipe, whatever recipes are written later" {
  with_recipes(galley => {
    galley.serve(lunch, "roast", "rice")
    galley.propose(dinner, "stew", "main", [(lunch, "rice")])
    galley.plan_and_clear(dinner, ["wedges"])
    for id in ["a", "pasta", "rib", "z"] { galley.write_recipe(id, ["margarine"]) }
    expect galley.line(dinner).text_at("status") == "cleared"

    galley.write_recipe("rice", ["rice", "butter"])
    expect galley.traced(dinner, "stew", "contains") == `["milk"]`
  })
}

test "a leftover that's named late is followed through a meal that's already over" {
  is_planned_first = each(true, false)
  with_recipes(galley => {
    galley.propose(breakfast, "mash", "side")
    galley.propose(lunch, "rice", "side")
    galley.propose(dinner, "stew", "main", [(lunch, "rice")])
    galley.plan_and_clear(dinner, ["wedges"])
    galley.end_service(dinner)
    record = galley.cook.get(dinner).body
    if is_planned_first { galley.propose(night, "soup", "main", [(dinner, "stew")]) }

    _ = galley.cook.delete("{lunch}/dishes/rice")
    galley.propose(lunch, "rice", "main", [(breakfast, "mash")])
    if not is_planned_first { galley.propose(night, "soup", "main", [(dinner, "stew")]) }

    expect galley.traced(night, "soup", "contains") == `["milk"]`
    expect galley.cook.get(dinner).body == record
  })
}

fn approve_olive(galley: Galley, from: Str? = none) {
  galley.approve(galley.substitute("butter", "olive", from, none).text_at("id"))
}

test "an approval doesn't hide a correction to a batch that was released before it" {
  (from, is_served) = (each(none, some(lunch)), each(true, false))
  with_recipes(galley => {
    _ = galley.add_profile(["milk"])
    galley.plan_and_clear(lunch, ["roast", "rice"])
    if is_served { galley.end_service(lunch) }
    approve_olive(galley, from)
    galley.propose(dinner, "stew", "main", [(lunch, "rice")])
    galley.plan_and_clear(dinner, ["wedges"])

    galley.write_recipe("rice", ["rice", "butter"])
    expect galley.traced(dinner, "stew", "contains") == `["milk"]`
    expect galley.card_status(dinner, "stew") == "withdrawn"
    expect galley.cook.get(dinner).int_at("gaps.size") == 1
    if not is_served {
      expect galley.traced(lunch, "rice", "contains") == `["milk"]`
      expect galley.card_status(lunch, "rice") == "withdrawn"
    }
  })
}

test "the original goes into the oil with an earlier batch, and not with a later one" {
  with_recipes(galley => {
    galley.plan_and_clear(lunch, ["fish", "rice"])
    approve_olive(galley)
    galley.write_fried_recipe("pie", 2, ["butter"])
    galley.plan(lunch, ["pie"])
    galley.plan(dinner, ["chips", "wedges"])

    galley.write_fried_recipe("fish", 1, ["cod", "butter"])
    expect galley.traced(dinner, "chips", "may_contain") == `["fish","milk"]`
    expect galley.traced(dinner, "wedges", "may_contain") == "[]"
  })
}

test "an approval takes the original out of a batch that's released after it" {
  with_recipes(galley => {
    galley.plan(lunch, ["mash"])
    approve_olive(galley)
    galley.plan_and_clear(lunch, ["roast"])
    galley.end_service(lunch)
    galley.propose(dinner, "stew", "main", [(lunch, "mash")])
    galley.plan_and_clear(dinner, ["wedges"])
    expect galley.sheet(dinner).body.contains("stew\nNo allergens")
  })
}

test "an approval takes the original out of a fresh batch on a menu that was already released" {
  with_recipes(galley => {
    galley.plan_and_clear(lunch, ["roast", "mash"])
    approve_olive(galley)
    galley.take_off(lunch, "mash")
    galley.plan_and_clear(lunch, ["mash"])
    expect galley.sheet(lunch).body.contains("mash\nNo allergens")
  })
}

// README.md gives the next two tests' steps as remedies for its limits.
test "reopening a meal takes a correction through its oil, and filing again brings a substitute back" {
  with_recipes(galley => {
    galley.serve(lunch, "kiev", "chips")
    id = galley.file_margarine_for(lunch).text_at("id")
    _ = galley.medic.delete("/substitutions/{id}")
    galley.write_fried_recipe("kiev", 1, ["chicken", "butter", "egg"])
    galley.propose(dinner, "stew", "main", [(lunch, "chips")])

    _ = galley.file_margarine_for(lunch)
    expect galley.traced(dinner, "stew", "may_contain") == `["milk","soya"]`
    _ = galley.reopen(lunch)
    expect galley.traced(dinner, "stew", "may_contain") == `["eggs","milk","soya"]`
  })
}

test "a recorded use takes a correction into the oil that a served meal left" {
  with_recipes(galley => {
    galley.serve(lunch, "kiev", "rice")
    galley.plan_and_clear(dinner, ["roast", "chips"])
    galley.write_fried_recipe("kiev", 1, ["chicken", "butter", "egg"])
    galley.record_use(1, "egg")
    expect galley.traced(dinner, "chips", "may_contain") == `["eggs","milk"]`
    expect galley.card_status(dinner, "chips") == "withdrawn"
  })
}
