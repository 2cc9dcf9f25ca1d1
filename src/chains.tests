// All that reaches a dish on an open menu goes on down its chains of leftovers.
import server/scenarios
import ./scenes { breakfast, dinner, lunch, night, thursday, tuesday, wednesday, with_recipes }

with scenarios

test "what a dish gains from a fryer goes on past a served meal" {
  with_recipes(galley => {
    galley.plan_and_clear(lunch, ["roast", "chips"])
    galley.propose(dinner, "stew", "main", [(lunch, "chips")])
    galley.plan_and_clear(dinner, ["rice"])
    galley.end_service(dinner)
    galley.propose(night, "soup", "main", [(dinner, "stew")])
    galley.plan_and_clear(night, ["rice"])
    record = galley.cook.get(dinner).body

    galley.plan(lunch, ["fish"])
    expect galley.traced(night, "soup", "may_contain") == `["fish"]`
    expect galley.card_status(night, "soup") == "withdrawn"
    expect galley.cook.get(dinner).body == record
    galley.propose(tuesday, "pie", "main", [(dinner, "stew")])
    expect galley.traced(tuesday, "pie", "may_contain") == `["fish"]`

    galley.end_service(lunch)
    galley.propose(wednesday, "pie", "main", [(dinner, "stew")])
    expect galley.traced(wednesday, "pie", "may_contain") == `["fish"]`
  })
}

test "the oil of a leftover that's named late goes on past a served meal" {
  with_recipes(galley => {
    galley.fill(1, "groundnut-oil")
    galley.serve(breakfast, "roast", "chips")
    galley.serve(lunch, "stew", "rice")
    galley.propose(dinner, "pie", "main", [(lunch, "stew")])
    galley.plan_and_clear(dinner, ["rice"])
    galley.end_service(dinner)
    galley.propose(night, "soup", "main", [(dinner, "pie")])
    galley.plan_and_clear(night, ["rice"])
    record = galley.cook.get(dinner).body

    _ = galley.reopen(lunch)
    galley.take_off(lunch, "stew")
    galley.propose(lunch, "stew", "main", [(breakfast, "chips")])
    expect galley.traced(night, "soup", "contains") == `["peanuts"]`
    expect galley.card_status(night, "soup") == "withdrawn"
    expect galley.cook.get(dinner).body == record
  })
}

test "it goes on past a dish that has left its menu, and not into a fresh batch" {
  way = each("released", "served", "draft", "discarded")
  with_recipes(galley => {
    galley.plan_and_clear(lunch, ["roast", "chips"])
    galley.propose(dinner, "stew", "main", [(lunch, "chips")])
    if way is "released" | "served" { galley.plan_and_clear(dinner, ["rice"]) }
    galley.propose(night, "soup", "main", [(dinner, "stew")])
    galley.plan_and_clear(night, ["rice"])
    if way == "discarded" {
      _ = galley.cook.delete(dinner)
    } else {
      galley.take_off(dinner, "stew")
    }

    galley.plan(dinner, ["stew"])
    if way == "served" { galley.end_service(dinner) }
    galley.propose(night, "pie", "main", [(dinner, "stew")])

    galley.plan(lunch, ["fish"])
    expect galley.traced(night, "soup", "may_contain") == `["fish"]`
    expect galley.traced(dinner, "stew", "may_contain") == "[]"

    // The pie may have either batch, if the first was ever released.
    expect galley.traced(night, "pie", "may_contain")
      == if way is "released" | "served" { `["fish"]` } else { "[]" }
  })
}

test "it goes into a fryer with the leftover, and from there past another served meal" {
  with_recipes(galley => {
    galley.plan(lunch, ["chips"])
    galley.propose(dinner, "stew", "main", [(lunch, "chips")])
    galley.plan_and_clear(dinner, ["rice"])
    galley.write_fried_recipe("pie", 2, ["beef"])
    galley.propose(night, "pie", "main", [(dinner, "stew")])
    galley.plan(tuesday, ["wedges"])
    galley.propose(wednesday, "stew", "main", [(tuesday, "wedges")])
    galley.plan_and_clear(wednesday, ["rice"])
    galley.propose(thursday, "soup", "main", [(wednesday, "stew")])
    galley.plan_and_clear(thursday, ["rice"])
    for menu in [dinner, wednesday] { galley.end_service(menu) }

    galley.record_use(1, "cod")
    expect galley.traced(thursday, "soup", "may_contain") == `["fish"]`
  })
}

test "it goes on past two drafts that have gone, even if the second comes back" {
  with_recipes(galley => {
    galley.plan(breakfast, ["chips"])
    galley.propose(lunch, "pie", "main", [(breakfast, "chips")])
    galley.propose(dinner, "stew", "main", [(lunch, "pie")])
    galley.propose(night, "soup", "main", [(dinner, "stew")])
    galley.plan_and_clear(night, ["rice"])
    for menu in [lunch, dinner] { _ = galley.cook.delete(menu) }
    galley.plan(lunch, ["pie"])
    galley.propose(dinner, "stew", "main", [(lunch, "pie")])

    galley.plan(breakfast, ["fish"])
    expect galley.traced(night, "soup", "may_contain") == `["fish"]`
    expect galley.traced(dinner, "stew", "may_contain") == "[]"
  })
}
