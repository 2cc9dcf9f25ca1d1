import server/scenarios
import /src/scenes { dinner, Galley, log_in, lunch, sign, with_galley }

with scenarios

// Plans a lunch whose rice has a sauce that's made with butter.
fn plan_buttered_rice(galley: Galley) {
  galley.plan_plain_meal(lunch)
  galley.stock("butter", ["milk"])
  galley.stock("margarine", ["soya"])
  galley.write_recipe("sauce", ["butter"])
  galley.write_recipe("rice", ["rice"], ["sauce"])
}

test "both ingredients count until a substitution is approved, and its menus wait for that" {
  with_galley(galley => {
    plan_buttered_rice(galley)
    id = galley.substitute("butter", "margarine").text_at("id")
    expect galley.traced(lunch, "rice", "contains") == `["milk","soya"]`
    expect galley.cook.get(lunch).text_at("pending_substitutions.0") == id
    expect sign(galley.medic, lunch).text_at("error") == "substitution_pending"

    galley.approve(id)
    galley.clear(lunch)
    expect galley.card(lunch, "rice", "contains") == `["soya"]`

    // Going back to the original can add an allergen too.
    expect galley.medic.delete("/substitutions/{id}").status() == 204
    expect galley.line(lunch).json_at("do_not_serve") == `["rice"]`
  })
}

test "a substitute can be substituted in turn, but not in a circle" {
  with_galley(galley => {
    plan_buttered_rice(galley)
    galley.stock("tahini", ["sesame"])
    galley.approve(galley.substitute("butter", "margarine").text_at("id"))
    expect galley.substitute("butter", "tahini").text_at("error") == "already_substituted"
    expect galley.substitute("margarine", "butter").text_at("error") == "substitute_replaced"
    expect galley.substitute("tahini", "tahini").status() == 400

    galley.approve(galley.substitute("margarine", "tahini").text_at("id"))
    expect galley.traced(lunch, "rice", "contains") == `["sesame"]`
    expect galley.cook.get("/substitutions").text_at("items.1.original") == "margarine"
  })
}

test "a substitute for a fryer's oil joins the oil that's already in it" {
  with_galley(galley => {
    galley.stock("soya-oil", ["soya"])
    galley.stock("groundnut-oil", ["peanuts"])
    galley.stock("potato", [])
    _ = galley.cook.post("/fryers/1/oil", `{"oil":"soya-oil"}`)
    galley.write_fried_recipe("chips", 1, ["potato"])
    galley.propose(lunch, "chips", "side")

    id = galley.substitute("soya-oil", "groundnut-oil").text_at("id")
    galley.approve(id)
    _ = galley.medic.delete("/substitutions/{id}")
    expect galley.traced(lunch, "chips", "contains") == `["peanuts","soya"]`
  })
}

test "a cook who fills a fryer is told that its oil has a substitute" {
  with_galley(galley => {
    galley.stock("oil", [])
    galley.fill(1)
    galley.stock("groundnut-oil", ["peanuts"])
    _ = galley.substitute("oil", "groundnut-oil")
    filled = galley.cook.post("/fryers/1/oil", `{"oil":"oil"}`)
    expect filled.json_at("oil") == `["groundnut-oil","oil"]`
  })
}

test "someone who has left can't be half of a substitution's approval" {
  with_galley(galley => {
    plan_buttered_rice(galley)
    path = "/substitutions/{galley.substitute("butter", "margarine").text_at("id")}/signatures"
    id = galley.head_cook.post(path, "").text_at("signatures.0.id")
    expect log_in("admin").delete("/staff/{id}").status() == 204
    expect galley.medic.post(path, "").text_at("status") == "pending"
  })
}

test "an added allergen withdraws each card that it reaches by a sauce, a fryer or a leftover" {
  with_galley(galley => {
    plan_buttered_rice(galley)
    galley.stock("oil", [])
    galley.fill(1)
    galley.stock("potato", [])
    galley.write_fried_recipe("kiev", 1, ["butter"])
    galley.write_fried_recipe("chips", 1, ["potato"])
    galley.simple_recipe("soup", [])
    galley.propose(lunch, "kiev", "main")
    galley.propose(dinner, "chips", "side")
    galley.propose(dinner, "stew", "main")
    galley.propose(dinner, "soup", "main", [(lunch, "rice")])
    for menu in [lunch, dinner] { galley.clear(menu) }

    filed = galley.substitute("butter", "margarine")
    expect filed.json_at("adds_allergen") == "true" and filed.int_at("withdrawn_cards.size") == 4
    expect galley.line(lunch).json_at("do_not_serve") == `["rice","kiev"]`
    expect galley.line(dinner).json_at("do_not_serve") == `["chips","soup"]`

    // Approving the substitution doesn't bring them back. The rice may already have its butter.
    galley.approve(filed.text_at("id"))
    expect galley.card(lunch, "rice", "contains") == "no card"
    galley.clear(lunch)
    expect galley.card(lunch, "rice", "contains") == `["milk","soya"]`
  })
}

test "a card is withdrawn even if it already warns of the added allergen" {
  with_galley(galley => {
    plan_buttered_rice(galley)
    galley.stock("rice", ["soya"])
    galley.clear(lunch)
    _ = galley.substitute("butter", "margarine")
    expect galley.line(lunch).json_at("do_not_serve") == `["rice"]`
    expect galley.line(lunch).text_at("status") == "needs_clearance"
  })
}

test "a substitute that adds nothing leaves the cards up, unless its label is unchecked" {
  with_galley(galley => {
    plan_buttered_rice(galley)
    galley.clear(lunch)
    galley.stock("ghee", ["milk"])
    expect galley.substitute("butter", "ghee").json_at("adds_allergen") == "false"
    expect galley.line(lunch).text_at("status") == "cleared"

    _ = galley.record_label("mystery-tin", [])
    expect galley.substitute("stew", "mystery-tin").json_at("adds_allergen") == "true"
    expect galley.line(lunch).json_at("do_not_serve") == `["stew"]`
    _ = galley.release_in_emergency(lunch)
    expect galley.card(lunch, "stew", "free_from") == "[]"
  })
}

test "a substitute that contains what its original only may contain adds an allergen" {
  with_galley(galley => {
    plan_buttered_rice(galley)
    galley.stock("rice", [], ["milk"])
    galley.clear(lunch)

    // The butter has already put "contains milk" on the card, so only rule 3 takes it down.
    galley.stock("rice-pudding", ["milk"])
    expect galley.substitute("rice", "rice-pudding").json_at("adds_allergen") == "true"
    expect galley.line(lunch).json_at("do_not_serve") == `["rice"]`

    galley.stock("spread", [], ["milk"])
    expect galley.substitute("butter", "spread").json_at("adds_allergen") == "false"
  })
}

// Files a spread with no allergens in place of butter, and has the medic sign for it. Returns the
// path to sign at.
fn sign_for_spread(galley: Galley) -> Text {
  galley.stock("butter", ["milk"])
  galley.stock("spread", [])
  path = "/substitutions/{galley.substitute("butter", "spread").text_at("id")}/signatures"
  expect galley.medic.post(path, "").text_at("status") == "pending"
  path
}

test "a change to either label takes back a signature that's waiting for the other" {
  (id, contains) = each(("spread", ["peanuts", "soya"]), ("butter", ["milk", "soya"]))
  with_galley(galley => {
    path = sign_for_spread(galley)
    expect galley.record_label(id, contains).status() == 200
    expect galley.cook.get("/substitutions").json_at("items.0.signatures") == "[]"
    expect galley.head_cook.post(path, "").text_at("status") == "pending"
  })
}

test "a signature outlasts a label that's checked or sent again, and an approval any label" {
  with_galley(galley => {
    path = sign_for_spread(galley)
    galley.stock("spread", [])
    galley.stock("jam", [])
    galley.stock("jam", ["sulphites"])
    expect galley.head_cook.post(path, "").text_at("status") == "approved"

    galley.stock("spread", ["peanuts"])
    expect galley.cook.get("/substitutions").text_at("items.0.status") == "approved"
  })
}
