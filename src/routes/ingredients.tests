import server/scenarios
import /src/scenes { dinner, lunch, with_galley }

with scenarios

const butter: Str = `{"name":"Butter","contains":["milk"],"may_contain":[]}`

test "a label rules nothing out until a second person has checked it" {
  with_galley(galley => {
    recorded = galley.storekeeper.put("/ingredients/butter", butter)
    expect recorded.status() == 201 and recorded.json_at("allergens.contains") == `["milk"]`
    expect recorded.int_at("allergens.free_from.size") == 0
    expect recorded.int_at("allergens.unknown.size") == 13

    own_check = galley.storekeeper.post("/ingredients/butter/check", `{"revision":1}`)
    expect own_check.text_at("error") == "same_person"
    checked = galley.medic.post("/ingredients/butter/check", `{"revision":1}`)
    expect checked.int_at("allergens.free_from.size") == 13
    expect checked.int_at("allergens.unknown.size") == 0
  })
}

test "a changed label has to be checked again, as it now stands" {
  with_galley(galley => {
    galley.stock("butter", ["milk"])
    expect galley.storekeeper.put("/ingredients/butter", butter).json_at("is_checked") == "false"
    stale = galley.medic.post("/ingredients/butter/check", `{"revision":1}`)
    expect stale.text_at("error") == "stale_revision"
    expect galley.medic.post("/ingredients/butter/check", `{"revision":2}`).status() == 200

    // Recording the same label again changes nothing.
    expect galley.storekeeper.put("/ingredients/butter", butter).json_at("is_checked") == "true"
  })
}

test "an allergen can be taken off a label only until a check confirms it" {
  with_galley(galley => {
    expect galley.record_label("butter", ["milk", "fish"]).status() == 201
    galley.stock("butter", ["milk"])
    expect galley.record_label("butter", []).text_at("error") == "allergen_dropped"

    // Making the label unchecked first doesn't get around that.
    expect galley.record_label("butter", ["milk", "soya"]).status() == 200
    expect galley.record_label("butter", ["soya"]).text_at("error") == "allergen_dropped"
  })
}

test "a label that was checked can't soften what's already been cooked to a may-contain" {
  with_galley(galley => {
    galley.simple_recipe("butter", ["milk"])
    galley.propose(lunch, "butter", "side")
    _ = galley.release_in_emergency(lunch)
    galley.end_service(lunch)
    galley.simple_recipe("soup", [])
    galley.propose(dinner, "soup", "main", [(lunch, "butter")])

    softened = galley.record_label("butter", [], ["milk"])
    _ = galley.release_in_emergency(dinner)
    expect galley.card(dinner, "soup", "contains") == `["milk"]`
    expect softened.text_at("error") == "allergen_dropped"
  })
}

test "a label that leaves out a list or misspells an allergen is refused" {
  with_galley(galley => {
    expect galley.storekeeper.put("/ingredients/salt", `{"name":"Salt"}`).status() == 400
    expect galley.record_label("satay", ["peanut"]).status() == 400
    expect galley.cook.get("/ingredients").int_at("items.size") == 0
  })
}

test "a label that's sent back as it was shown stays checked, and takes no card down" {
  with_galley(galley => {
    galley.plan_plain_meal(lunch)
    galley.stock("stew", ["milk", "eggs"])
    galley.clear(lunch)

    expect galley.cook.get("/ingredients/stew").json_at("allergens.contains") == `["eggs","milk"]`
    expect galley.record_label("stew", ["eggs", "milk"]).json_at("is_checked") == "true"
    expect galley.line(lunch).text_at("status") == "cleared"
  })
}
