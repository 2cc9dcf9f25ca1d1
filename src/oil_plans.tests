// An oil change may be planned for just before a meal.
import tasks
import server/scenarios
import ./scenes { dishes_json, Galley, lunch, thursday, tuesday, wednesday, with_recipes }

with scenarios

fn oil_history(galley: Galley, menu: Str) -> List<Text> {
  log = galley.cook.get("{menu}/history")
  events = List.filled_by(log.int_at("items.size"), at => "items.{at}.event")
  events
    .filter(event => log.text_at("{event}.type").starts_with("oil_"))
    .map(event => log.text_at("{event}.type") + " " + log.json_at("{event}.fryer"))
}

test "a menu lists its plans by fryer, and records what becomes of them" {
  with_recipes(galley => {
    galley.plan(tuesday, ["roast"])
    for fryer in [2, 1, 1] { galley.plan_oil(tuesday, fryer) }
    expect galley.cook.put("{tuesday}/oil/2", `{"oil":"groundnut-oil"}`).json_at("oil_changes")
      == `[{"fryer":1,"oil":"oil"},{"fryer":2,"oil":"groundnut-oil"}]`

    galley.fill(2)
    expect galley.cook.delete("{tuesday}/oil/1").json_at("oil_changes") == "[]"
    expect oil_history(galley, tuesday)
      == ["oil_planned 2", "oil_planned 1", "oil_planned 2", "oil_changed 2", "oil_cancelled 1"]
  })
}

test "a plan needs an open menu, a fryer and an oil" {
  with_recipes(galley => {
    plain = `{"oil":"oil"}`
    galley.serve(lunch, "roast", "rice")
    galley.plan(tuesday, ["roast"])
    for path in ["{wednesday}/oil/1", "{tuesday}/oil/3", "{tuesday}/oil/13"] {
      expect galley.cook.put(path, plain).status() == 404
      expect galley.cook.delete(path).status() == 404
    }

    expect galley.cook.delete("{tuesday}/oil/1").status() == 404
    expect galley.cook.put("{tuesday}/oil/1", `{"oil":"lard"}`).text_at("error")
      == "unknown_ingredient"
    expect galley.cook.put("{lunch}/oil/1", plain).text_at("error") == "already_served"
    expect galley.cook.delete("{lunch}/oil/1").text_at("error") == "already_served"
  })
}

test "a filling carries out the earliest plan, unless an earlier meal is to use that fryer" {
  with_recipes(galley => {
    galley.write_fried_recipe("kiev", 2, ["chicken"])
    galley.write_recipe("soup", [], ["fish"])
    for (day, recipe) in [(lunch, "kiev"), (tuesday, "soup"), (thursday, "chips")] {
      galley.plan(day, [recipe])
    }

    for day in [thursday, tuesday] { galley.plan_oil(day, 1) }

    expect galley.fill(1).json_at("planned_for") == `{"date":"2027-03-02","sitting":"lunch"}`
    expect not galley.fill(1).body.contains("planned_for")
    _ = galley.cook.delete("{tuesday}/dishes/soup")
    expect galley.fill(1).text_at("planned_for.date") == "2027-03-04"
  })
}

test "an override doesn't lift a hold, and discarding the plan's draft does" {
  with_recipes(galley => {
    galley.plan(tuesday, ["roast"])
    galley.plan_oil(tuesday, 1)
    galley.plan(wednesday, ["chips", "rice"])
    galley.propose(wednesday, "stew", "main", [(tuesday, "roast")])
    released = galley.release_in_emergency(wednesday)
    expect [0, 1, 2].map(at => released.text_at("dishes.{at}.card")) == ["held", "standing", "held"]
    expect galley.line(wednesday).int_at("cards.size") == 1

    expect galley.cook.delete(tuesday).status() == 204
    line = galley.line(wednesday)
    expect line.text_at("status") == "overridden" and line.int_at("cards.size") == 3
  })
}

test "a plan for any fryer holds later open menus, and leaves earlier and served ones alone" {
  with_recipes(galley => {
    galley.serve(thursday, "roast", "chips")
    for day in [lunch, tuesday, wednesday] { galley.plan_and_clear(day, ["roast", "chips"]) }
    before = galley.line(wednesday).body
    for (day, fryer) in [(wednesday, 2), (wednesday, 1), (tuesday, 2)] {
      galley.plan_oil(day, fryer)
    }

    expect [lunch, tuesday, wednesday, thursday].map(day => galley.card_status(day, "chips"))
      == ["standing", "held", "held", "standing"]
    expect galley.line(wednesday).json_at("waiting_for_oil")
      == `[{"date":"2027-03-02","sitting":"lunch","fryer":2},`
        + `{"date":"2027-03-03","sitting":"lunch","fryer":1},`
        + `{"date":"2027-03-03","sitting":"lunch","fryer":2}]`

    for fryer in 1..=2 { _ = galley.cook.delete("{wednesday}/oil/{fryer}") }
    expect galley.cook.post("{wednesday}/served", "").text_at("error") == "oil_change_due"
    galley.fill(2)
    expect galley.line(wednesday).body == before
  })
}

// Clears Monday's fish, and chips for Tuesday that need fresh oil to feed someone who avoids it.
fn clear_with_plan(galley: Galley) {
  _ = galley.add_profile(["fish"])
  galley.plan(lunch, ["fish", "roast", "chips", "rice"])
  galley.plan(tuesday, ["roast", "chips"])
  expect galley.traced(tuesday, "chips", "may_contain") == `["fish"]`
  expect galley.cook.get(tuesday).int_at("gaps.size") == 1

  galley.plan_oil(tuesday, 1)
  expect galley.traced(tuesday, "chips", "free_from").contains("fish")
  for day in [lunch, tuesday] { galley.clear(day) }
}

test "a card that counts on fresh oil is held until the oil is in" {
  with_recipes(galley => {
    clear_with_plan(galley)
    expect galley.line(lunch).int_at("cards.size") == 4
    expect galley.card_status(tuesday, "chips") == "held"
    held = galley.line(tuesday)
    expect held.int_at("cards.size") == 1 and held.json_at("do_not_serve") == `["chips"]`
    expect held.int_at("profiles_without_full_meal") == 1
    expect held.json_at("waiting_for_oil") == `[{"date":"2027-03-02","sitting":"lunch","fryer":1}]`
    ended = galley.cook.post("{tuesday}/served", "")
    expect ended.status() == 409 and ended.text_at("error") == "oil_change_due"

    galley.end_service(lunch)
    expect galley.fill(1).json_at("planned_for") == `{"date":"2027-03-02","sitting":"lunch"}`
    line = galley.line(tuesday)
    expect line.text_at("status") == "cleared"
      and line.int_at("revision") == held.int_at("revision")
    expect line.int_at("cards.size") == 2 and line.json_at("waiting_for_oil") == "[]"
    expect galley.cook.get(tuesday).json_at("oil_changes") == "[]"
    expect oil_history(galley, tuesday) == ["oil_planned 1", "oil_changed 1"]
  })
}

test "a filling that's too early lifts no hold, and cancelling brings the old oil back" {
  with_recipes(galley => {
    clear_with_plan(galley)
    expect not galley.fill(1).body.contains("planned_for")
    expect galley.card_status(tuesday, "chips") == "held"

    cancelled = galley.cook.delete("{tuesday}/oil/1")
    expect cancelled.text_at("status") == "needs_clearance" and cancelled.int_at("gaps.size") == 1
    expect galley.traced(tuesday, "chips", "may_contain") == `["fish"]`
    expect galley.card_status(tuesday, "chips") == "withdrawn"
  })
}

test "another oil carries out a plan, and withdraws the cards that lack its warning" {
  with_recipes(galley => {
    clear_with_plan(galley)
    galley.end_service(lunch)
    galley.fill(1, "groundnut-oil")
    expect galley.cook.get(tuesday).json_at("oil_changes") == "[]"
    expect galley.traced(tuesday, "chips", "contains") == `["peanuts"]`
    expect galley.traced(tuesday, "chips", "free_from").contains("fish")
    expect galley.card_status(tuesday, "chips") == "withdrawn"
  })
}

test "a plan keeps an earlier meal's substitute from the later ones" {
  with_recipes(galley => {
    galley.plan(lunch, ["kiev", "rice"])
    galley.plan(tuesday, ["roast", "chips"])
    galley.plan_oil(tuesday, 1)
    for day in [lunch, tuesday] { galley.clear(day) }
    expect galley.file_margarine_for(lunch).json_at("withdrawn_cards")
      == dishes_json([(lunch, "kiev")])
    expect galley.line(tuesday).text_at("status") == "cleared"
    expect galley.cook.get("{tuesday}/dishes/chips").int_at("allergens.free_from.size") == 14
  })
}

test "a menu that was released before the plan keeps the old oil" {
  with_recipes(galley => {
    galley.plan(lunch, ["fish"])
    galley.plan_and_clear(tuesday, ["roast", "chips"])
    galley.plan(wednesday, ["chips"])
    galley.plan_oil(tuesday, 1)
    expect [tuesday, wednesday].map(day => galley.traced(day, "chips", "may_contain"))
      == [`["fish"]`, "[]"]
  })
}

test "a substitution for a planned oil, or for its substitute, withdraws an earlier held card" {
  original = each("lard", "dripping")
  with_recipes(galley => {
    for id in ["lard", "dripping"] { galley.stock(id, []) }
    galley.approve(galley.substitute("lard", "dripping", lunch, lunch).text_at("id"))

    // The card already warns of peanuts, so only rule 3 takes it down.
    galley.write_fried_recipe("chips", 1, ["groundnut-oil"])
    galley.plan(tuesday, ["roast", "chips"])
    galley.plan_oil(tuesday, 1, "lard")
    galley.clear(tuesday)
    filed = galley.substitute(original, "groundnut-oil", thursday, thursday)
    expect filed.json_at("withdrawn_cards") == dishes_json([(tuesday, "chips")])
  })
}

test "however a filling races a cancelling and a reopening, no card promises chips without fish" {
  with_recipes(galley => {
    clear_with_plan(galley)
    galley.end_service(lunch)
    _ = simulate(only: [], () => tasks.map_index(3, i => match i {
      0 => galley.fill(1)
      1 => galley.cook.delete("{tuesday}/oil/1")
      else => galley.reopen(lunch)
    }))

    expect galley.card_status(tuesday, "chips") == "withdrawn"
    expect oil_history(galley, tuesday).size == 2
  })
}

test "a dropped plan gives the old oil to the leftovers of fried food that has left its menu" {
  (source, warning) = each(("chips", `["fish"]`), ("rice", "[]"))
  way = each("discarded", "taken off", "taken off and named later")
  with_recipes(galley => {
    galley.plan(lunch, ["fish"])
    galley.plan(tuesday, ["roast", source])
    galley.plan_oil(tuesday, 1)
    if way != "taken off and named later" {
      galley.propose(wednesday, "stew", "main", [(tuesday, source)])
    }

    if way == "discarded" {
      _ = galley.cook.delete(tuesday)
    } else {
      galley.clear(tuesday)
      _ = galley.cook.delete("{tuesday}/dishes/{source}")
      _ = galley.cook.delete("{tuesday}/oil/1")
    }

    if way == "taken off and named later" {
      galley.propose(wednesday, "stew", "main", [(tuesday, source)])
    }

    expect galley.traced(wednesday, "stew", "may_contain") == warning
  })
}

test "a held card returns when its dish stops using a fryer, unless it has leftovers" {
  with_recipes(galley => {
    galley.write_fried_recipe("stew", 1, ["beef"])
    galley.plan(lunch, ["roast"])
    galley.plan(tuesday, ["chips"])
    galley.propose(tuesday, "stew", "main", [(lunch, "roast")])
    galley.plan_oil(tuesday, 1)
    galley.clear(tuesday)
    expect galley.line(tuesday).json_at("do_not_serve") == `["chips","stew"]`

    galley.write_recipe("chips", ["potato"])
    galley.write_recipe("stew", ["beef"])
    expect ["chips", "stew"].map(recipe => galley.card_status(tuesday, recipe))
      == ["standing", "held"]
    line = galley.line(tuesday)
    expect line.text_at("status") == "cleared" and line.int_at("waiting_for_oil.size") == 1
    expect line.text_at("cards.0.recipe") == "chips" and line.json_at("do_not_serve") == `["stew"]`
  })
}
