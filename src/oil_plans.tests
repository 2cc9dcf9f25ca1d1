// An oil change may be planned for just before a meal.
import server/scenarios
import ./scenes { Galley, monday, thursday, tuesday, wednesday, with_week }

with scenarios

fn oil_history(galley: Galley, menu: Str) -> List<Text> {
  log = galley.cook.get("{menu}/history")
  events = List.filled_by(log.int_at("items.size"), at => "items.{at}.event")
  events
    .filter(event => log.text_at("{event}.type").starts_with("oil_"))
    .map(event => log.text_at("{event}.type") + " " + log.json_at("{event}.fryer"))
}

test "a menu lists its plans by fryer, and records what becomes of them" {
  with_week(galley => {
    galley.plan(tuesday, ["roast"])
    for fryer in [2, 1, 1] { galley.plan_oil(tuesday, fryer) }
    expect galley.cook.put("{tuesday}/oil/2", `{"oil":"groundnut-oil"}`).json_at("oil_changes")
      == `[{"fryer":1,"oil":"oil"},{"fryer":2,"oil":"groundnut-oil"}]`

    _ = galley.fill(2)
    expect galley.cook.delete("{tuesday}/oil/1").json_at("oil_changes") == "[]"
    expect oil_history(galley, tuesday)
      == ["oil_planned 2", "oil_planned 1", "oil_planned 2", "oil_changed 2", "oil_cancelled 1"]
  })
}

test "a plan needs an open menu, a fryer and an oil" {
  with_week(galley => {
    plain = `{"oil":"oil"}`
    galley.serve(monday, "roast", "rice")
    galley.plan(tuesday, ["roast"])
    for path in ["{wednesday}/oil/1", "{tuesday}/oil/3", "{tuesday}/oil/13"] {
      expect galley.cook.put(path, plain).status() == 404
      expect galley.cook.delete(path).status() == 404
    }

    expect galley.cook.delete("{tuesday}/oil/1").status() == 404
    expect galley.cook.put("{tuesday}/oil/1", `{"oil":"lard"}`).text_at("error")
      == "unknown_ingredient"
    expect galley.cook.put("{monday}/oil/1", plain).text_at("error") == "already_served"
    expect galley.cook.delete("{monday}/oil/1").text_at("error") == "already_served"
  })
}

test "a filling carries out the earliest plan, unless an earlier meal is to use that fryer" {
  with_week(galley => {
    galley.write_fried_recipe("kiev", 2, ["chicken"])
    galley.write_recipe("soup", [], ["fish"])
    for (day, recipe) in [(monday, "kiev"), (tuesday, "soup"), (thursday, "chips")] {
      galley.plan(day, [recipe])
    }

    for day in [thursday, tuesday] { galley.plan_oil(day, 1) }

    expect galley.fill(1).json_at("planned_for") == `{"date":"2027-03-02","sitting":"lunch"}`
    expect not galley.fill(1).body.contains("planned_for")
    _ = galley.cook.delete("{tuesday}/dishes/soup")
    expect galley.fill(1).text_at("planned_for.date") == "2027-03-04"
  })
}
