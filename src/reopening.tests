// A meal that was ended by mistake can be reopened.
import tasks
import server/scenarios
import ./scenes { dinner, lunch, night, with_recipes }

with scenarios

test "a reopened meal has to be cleared again, and keeps its history" {
  with_recipes(galley => {
    expect galley.reopen(dinner).status() == 404
    galley.serve(dinner, "roast", "mash")
    ended_at = galley.cook.get(dinner).int_at("revision")
    expect galley.cook.delete("{dinner}/served").status() == 403

    reopened = galley.reopen(dinner)
    expect reopened.status() == 200 and reopened.text_at("status") == "needs_clearance"
    expect reopened.int_at("revision") > ended_at and reopened.json_at("signatures") == "[]"
    expect galley.line(dinner).json_at("cards") == "[]"
    expect galley.line(dinner).json_at("do_not_serve") == `["roast","mash"]`
    expect galley.cook.get("/menus").text_at("items.0.sitting") == "dinner"
    expect galley.cook.get("/served").json_at("items") == "[]"

    log = galley.medic.get("{dinner}/history")
    lines = List.filled_by(log.int_at("items.size"), at => {
      log.text_at("items.{at}.by") + " " + log.text_at("items.{at}.event.type")
    })

    expect lines[3..] == ["cora served", "mehdi cards_withdrawn", "mehdi reopened"]
    again = galley.reopen(dinner)
    expect again.status() == 409 and again.text_at("error") == "not_served"

    galley.clear(dinner)
    expect galley.line(dinner).int_at("cards.size") == 2
    galley.end_service(dinner)
  })
}

test "an override of a reopened meal keeps its warnings" {
  with_recipes(galley => {
    galley.serve(dinner, "roast", "mash")
    galley.write_recipe("mash", ["potato"])
    expect galley.head_cook.delete("{dinner}/served").status() == 200
    expect galley.release_in_emergency(dinner).status() == 200
    expect galley.card(dinner, "mash", "contains") == `["milk"]`
  })
}

test "a reopened dish takes what it has kept into the fryer that its recipe now uses" {
  with_recipes(galley => {
    galley.serve(lunch, "kiev", "wedges")
    expect galley.traced(lunch, "wedges", "free_from").contains("milk")
    galley.write_fried_recipe("kiev", 2, ["chicken"])
    expect galley.reopen(lunch).status() == 200
    expect galley.traced(lunch, "kiev", "contains") == `["milk"]`
    expect galley.traced(lunch, "wedges", "may_contain") == `["milk"]`
  })
}

test "a reopened meal's frying reaches fresh oil, with its old sauces and its new ones" {
  with_recipes(galley => {
    galley.write_recipe("loaded-wedges", ["butter"], ["wedges"])
    galley.serve(lunch, "roast", "loaded-wedges")
    galley.fill(2)
    galley.write_recipe("loaded-wedges", ["margarine"], ["wedges"])
    galley.propose(dinner, "wedges", "side")
    expect galley.traced(dinner, "wedges", "may_contain") == "[]"

    _ = galley.reopen(lunch)
    expect galley.traced(dinner, "wedges", "may_contain") == `["milk","soya"]`
  })
}

test "what ending a meal left in the oil stays there when it's reopened" {
  with_recipes(galley => {
    galley.serve(lunch, "kiev", "wedges")
    fryers = galley.cook.get("/fryers").body
    _ = galley.reopen(lunch)
    expect galley.cook.get("/fryers").body == fryers
  })
}

test "a reopened dish gains what reached its leftovers meanwhile, and passes it on" {
  with_recipes(galley => {
    galley.propose(lunch, "wedges", "side")
    _ = galley.release_in_emergency(lunch)
    galley.propose(dinner, "stew", "main", [(lunch, "wedges")])
    galley.plan_and_clear(dinner, ["wedges"])
    galley.end_service(dinner)
    galley.record_use(2, "butter")
    galley.end_service(lunch)
    galley.propose(night, "soup", "main", [(dinner, "stew")])

    _ = galley.reopen(dinner)
    expect galley.traced(dinner, "stew", "may_contain") == `["milk"]`
    expect galley.traced(night, "soup", "may_contain") == `["milk"]`
  })
}

test "of two meals that are reopened at once, only one gets the last of the 84 places" {
  with_recipes(galley => {
    for menu in [lunch, dinner] { galley.serve(menu, "roast", "rice") }
    for day in 1..=28 {
      for sitting in ["lunch", "dinner", "night"] {
        galley.propose("/menus/2027-04-{day.zero_pad(2)}/{sitting}", "roast", "main")
      }
    }

    refused = galley.reopen(lunch)
    expect refused.status() == 409 and refused.text_at("error") == "over_limit"
    expect galley.cook.get(lunch).text_at("status") == "served"
    expect galley.reopen("/menus/2027-04-01/lunch").text_at("error") == "not_served"

    expect galley.cook.delete("/menus/2027-04-01/lunch").status() == 204
    replies = simulate(only: [], () => tasks.map_index(2, i => galley.reopen([lunch, dinner][i])))
    expect replies.map(reply => reply.status()).sorted() == [200, 409]
  })
}
