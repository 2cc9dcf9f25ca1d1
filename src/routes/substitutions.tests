import server/scenarios
import /src/scenes { Galley, log_in, lunch, sign, with_galley }

with scenarios

// Plans a lunch whose rice has a sauce that's made with butter.
fn plan_buttered_rice(galley: Galley) {
  galley.plan_plain_meal(lunch)
  galley.stock("butter", ["milk"])
  galley.stock("margarine", ["soya"])
  galley.write_recipe("sauce", ["butter"])
  galley.write_recipe("rice", ["rice"], ["sauce"])
}

test "both ingredients count until a substitution is approved, and its menus wait for that" {
  with_galley(galley => {
    plan_buttered_rice(galley)
    id = galley.substitute("butter", "margarine").text_at("id")
    expect galley.traced(lunch, "rice", "contains") == `["milk","soya"]`
    expect galley.cook.get(lunch).text_at("pending_substitutions.0") == id
    expect sign(galley.medic, lunch).text_at("error") == "substitution_pending"

    galley.approve(id)
    galley.clear(lunch)
    expect galley.card(lunch, "rice", "contains") == `["soya"]`

    // Going back to the original can add an allergen too.
    expect galley.medic.delete("/substitutions/{id}").status() == 204
    expect galley.line(lunch).json_at("do_not_serve") == `["rice"]`
  })
}

test "a substitute can be substituted in turn, but not in a circle" {
  with_galley(galley => {
    plan_buttered_rice(galley)
    galley.stock("tahini", ["sesame"])
    galley.approve(galley.substitute("butter", "margarine").text_at("id"))
    expect galley.substitute("butter", "tahini").text_at("error") == "already_substituted"
    expect galley.substitute("margarine", "butter").text_at("error") == "substitute_replaced"
    expect galley.substitute("tahini", "tahini").status() == 400

    galley.approve(galley.substitute("margarine", "tahini").text_at("id"))
    expect galley.traced(lunch, "rice", "contains") == `["sesame"]`
    expect galley.cook.get("/substitutions").text_at("items.1.original") == "margarine"
  })
}

test "a substitute for a fryer's oil joins the oil that's already in it" {
  with_galley(galley => {
    galley.stock("soya-oil", ["soya"])
    galley.stock("groundnut-oil", ["peanuts"])
    galley.stock("potato", [])
    _ = galley.cook.post("/fryers/1/oil", `{"oil":"soya-oil"}`)
    galley.write_fried_recipe("chips", 1, ["potato"])
    _ = galley.propose(lunch, "chips", "side")

    id = galley.substitute("soya-oil", "groundnut-oil").text_at("id")
    galley.approve(id)
    _ = galley.medic.delete("/substitutions/{id}")
    expect galley.traced(lunch, "chips", "contains") == `["peanuts","soya"]`
  })
}

test "someone who has left can't be half of a substitution's approval" {
  with_galley(galley => {
    plan_buttered_rice(galley)
    path = "/substitutions/{galley.substitute("butter", "margarine").text_at("id")}/signatures"
    id = galley.head_cook.post(path, "").text_at("signatures.0.id")
    expect log_in("admin").delete("/staff/{id}").status() == 204
    expect galley.medic.post(path, "").text_at("status") == "pending"
  })
}
