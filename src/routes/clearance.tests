import tasks
import server/scenarios
import /src/scenes { at_revision, log_in, lunch, sign, with_galley, with_recipes }

with scenarios

test "the cards appear once the head cook and the medic have both signed" {
  with_galley(galley => {
    galley.plan_plain_meal(lunch)
    expect sign(galley.cook, lunch).status() == 403
    for _ in 0..2 {
      expect sign(galley.head_cook, lunch).text_at("status") == "draft"
    }

    expect galley.line(lunch).json_at("do_not_serve") == `["stew","rice"]`

    expect sign(galley.medic, lunch).text_at("status") == "cleared"
    expect galley.line(lunch).int_at("cards.size") == 2
    expect galley.line(lunch).int_at("cards.0.allergens.free_from.size") == 14
    expect sign(galley.medic, lunch).text_at("error") == "already_signed"
    expect galley.cook.delete(lunch).text_at("error") == "already_released"
  })
}

test "a menu can't be signed without a full meal for everyone" {
  with_galley(galley => {
    galley.simple_recipe("cod", ["fish"])
    expect galley.propose(lunch, "cod", "main").json_at("obstacles") == `["missing_course"]`
    expect sign(galley.medic, lunch).text_at("error") == "missing_course"

    galley.simple_recipe("peas", [])
    galley.propose(lunch, "peas", "side")
    _ = galley.add_profile(["fish"])
    expect sign(galley.medic, lunch).text_at("error") == "no_full_meal"
  })
}

test "a signature is only for the menu as its signer saw it" {
  with_galley(galley => {
    galley.plan_plain_meal(lunch)
    seen = sign(galley.head_cook, lunch).int_at("revision")
    galley.stock("stew", ["celery"])
    stale = galley.medic.post("{lunch}/signatures", at_revision(seen))
    expect stale.text_at("error") == "stale_revision"
    expect sign(galley.medic, lunch).text_at("status") == "draft"
  })
}

test "a signature that's waiting for the other ends with its signer's role" {
  with_galley(galley => {
    galley.plan_plain_meal(lunch)
    id = sign(galley.head_cook, lunch).text_at("signatures.0.id")
    expect log_in("admin").put("/staff/{id}/role", `{"role":"medic"}`).status() == 200
    expect sign(galley.medic, lunch).text_at("status") == "draft"
  })
}

test "a card is withdrawn when its dish gains a warning, and only both signatures bring it back" {
  with_galley(galley => {
    galley.plan_plain_meal(lunch)
    _ = galley.add_profile(["fish"])
    galley.clear(lunch)

    galley.stock("stew", ["celery"])
    line = galley.line(lunch)
    expect line.text_at("status") == "needs_clearance"
    expect line.json_at("do_not_serve") == `["stew"]` and line.text_at("cards.0.recipe") == "rice"
    expect line.int_at("profiles_without_full_meal") == 1

    galley.clear(lunch)
    expect galley.card(lunch, "stew", "contains") == `["celery"]`
  })
}

test "someone who arrives after the clearance reopens it, and leaves the cards up" {
  with_galley(galley => {
    galley.plan_plain_meal(lunch)
    galley.stock("stew", ["celery"])
    galley.clear(lunch)
    _ = galley.add_profile(["fish"])
    expect galley.line(lunch).text_at("status") == "cleared"

    _ = galley.add_profile(["celery"])
    line = galley.line(lunch)
    expect line.text_at("status") == "needs_clearance" and line.int_at("cards.size") == 2
    expect line.int_at("profiles_without_full_meal") == 1
  })
}

test "a released dish keeps what it was made with, until it's proposed as a fresh batch" {
  with_galley(galley => {
    galley.plan_plain_meal(lunch)
    galley.stock("butter", ["milk"])
    galley.write_recipe("rice", ["rice", "butter"])
    galley.clear(lunch)
    galley.write_recipe("rice", ["rice"])
    expect galley.cook.get("{lunch}/dishes/rice").json_at("allergens.contains") == `["milk"]`

    _ = galley.cook.delete("{lunch}/dishes/rice")
    expect galley.line(lunch).json_at("do_not_serve") == `["rice"]`
    galley.propose(lunch, "rice", "side")
    galley.clear(lunch)
    expect galley.card(lunch, "rice", "contains") == "[]"
  })
}

test "whichever way two signatures race a new label, no card is left without its warning" {
  with_galley(galley => {
    galley.plan_plain_meal(lunch)
    seen = at_revision(galley.cook.get(lunch).int_at("revision"))
    _ = simulate(only: [], () => tasks.map_index(3, i => match i {
      0 => galley.head_cook.post("{lunch}/signatures", seen)
      1 => galley.medic.post("{lunch}/signatures", seen)
      else => galley.record_label("stew", ["peanuts"])
    }))

    line = galley.line(lunch)
    expect line.text_at("do_not_serve.0") == "stew" and line.text_at("status") != "cleared"
  })
}

test "an override releases a menu that can't be cleared, with every warning in sight" {
  with_galley(galley => {
    galley.plan_plain_meal(lunch)
    _ = galley.add_profile(["fish"])
    _ = galley.record_label("stew", ["celery"])
    expect galley.cook.post("{lunch}/override", `{"revision":1,"reason":"Late"}`).status() == 403
    stale = galley.medic.post("{lunch}/override", `{"revision":1,"reason":"Late"}`)
    expect stale.text_at("error") == "stale_revision"
    expect galley.release_in_emergency(lunch, " ").status() == 400

    released = galley.release_in_emergency(lunch)
    expect released.text_at("override.by.name") == "hana"
    expect released.json_at("obstacles") == `["no_full_meal"]`
    expect galley.line(lunch).text_at("status") == "overridden"
    expect galley.line(lunch).int_at("profiles_without_full_meal") == 1
    expect galley.card(lunch, "stew", "free_from") == "[]"
    expect galley.release_in_emergency(lunch).text_at("error") == "already_released"

    // It doesn't shield a card from what's learned afterward.
    galley.stock("rice", ["sesame"])
    expect galley.card(lunch, "rice", "contains") == "no card"
    expect galley.line(lunch).text_at("status") == "needs_clearance"
  })
}

test "an override keeps the warnings of an earlier card, even on a fresh batch" {
  with_galley(galley => {
    galley.plan_plain_meal(lunch)
    galley.stock("butter", ["milk"])
    galley.write_recipe("rice", ["rice", "butter"])
    galley.clear(lunch)

    _ = galley.cook.delete("{lunch}/dishes/rice")
    galley.write_recipe("rice", ["rice"])
    expect galley.propose(lunch, "rice", "side").json_at("dishes.1.allergens.contains") == "[]"
    expect galley.release_in_emergency(lunch).status() == 200
    expect galley.card(lunch, "rice", "contains") == `["milk"]`

    galley.clear(lunch)
    expect galley.card(lunch, "rice", "contains") == "[]"
  })
}

test "a menu's history says who cleared it, who withdrew a card and why it was overridden" {
  with_galley(galley => {
    galley.plan_plain_meal(lunch)
    galley.clear(lunch)
    galley.stock("satay", ["peanuts"])
    _ = galley.substitute("stew", "satay")
    _ = galley.release_in_emergency(lunch, "Muster")
    galley.end_service(lunch)

    log = galley.medic.get("{lunch}/history")
    lines = List.filled_by(log.int_at("items.size"), at => {
      log.text_at("items.{at}.by") + " " + log.text_at("items.{at}.event.type")
    })

    expect lines == [
      "hana signed",
      "mehdi signed",
      "mehdi cards_issued",
      "stan cards_withdrawn",
      "hana overridden",
      "hana cards_issued",
      "cora served",
    ]

    expect log.text_at("items.4.event.reason") == "Muster"
    expect log.json_at("items.5.event.cards.0.warnings.contains") == `["peanuts"]`
  })
}

test "a clearance outlasts the account of someone who signed it" {
  with_recipes(galley => {
    galley.plan_and_clear(lunch, ["roast", "mash"])
    expect log_in("admin").delete("/staff/{galley.medic.get("/me").text_at("id")}").status() == 204
    line = galley.line(lunch)
    expect line.text_at("status") == "cleared" and line.int_at("cards.size") == 2

    log = galley.cook.get("{lunch}/history")
    expect [0, 1].map(at => log.text_at("items.{at}.event.type")) == ["signed", "signed"]
    expect [0, 1].map(at => log.text_at("items.{at}.by")) == ["hana", "mehdi"]
  })
}
