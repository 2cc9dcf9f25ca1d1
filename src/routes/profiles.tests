import server/scenarios
import /src/scenes { lunch, with_galley }

with scenarios

test "a profile needs a main and a side that are free of all that it avoids" {
  with_galley(galley => {
    id = galley.add_profile(["milk", "eggs"])
    for (recipe, allergen, course) in [("lasagne", "milk", "main"), ("omelette", "eggs", "main")] {
      galley.simple_recipe(recipe, [allergen])
      galley.propose(lunch, recipe, course)
    }

    galley.simple_recipe("fruit", [])
    short = galley.propose(lunch, "fruit", "dessert")
    expect short.text_at("gaps.0.profile") == id
    expect short.json_at("gaps.0.missing") == `["main","side"]`

    for recipe in ["rice", "stew"] { galley.simple_recipe(recipe, []) }
    expect galley.propose(lunch, "rice", "side").json_at("gaps.0.missing") == `["main"]`
    expect galley.propose(lunch, "stew", "main").int_at("gaps.size") == 0
  })
}

test "neither an unchecked label nor a may-contain feeds a profile" {
  with_galley(galley => {
    galley.plan_plain_meal(lunch)
    _ = galley.add_profile(["peanuts"])
    expect galley.cook.get(lunch).int_at("gaps.size") == 0

    galley.stock("rice", [], ["peanuts"])
    _ = galley.record_label("stew", ["celery"])
    expect galley.cook.get(lunch).json_at("gaps.0.missing") == `["main","side"]`
  })
}

test "a profile counts from the day it arrives through the day it leaves" {
  with_galley(galley => {
    stay = `{"avoids":["fish"],"arrives":"2027-03-02","leaves":"2027-03-03"}`
    id = galley.medic.post("/profiles", stay).text_at("id")
    galley.simple_recipe("cod", ["fish"])
    gaps = [1, 2, 3, 4].map(
      day => galley.propose("/menus/2027-03-0{day}/lunch", "cod", "main").int_at("gaps.size")
    )
    expect gaps == [0, 1, 1, 0]

    // Fog keeps the helicopter away.
    expect galley.medic.put("/profiles/{id}", stay.replace("03-03", "03-04")).status() == 200
    expect galley.cook.get("/menus/2027-03-04/lunch").int_at("gaps.size") == 1
    expect galley.medic.delete("/profiles/{id}").status() == 204
    expect galley.cook.get("/menus/2027-03-04/lunch").int_at("gaps.size") == 0
  })
}

test "a profile can't hold a name, and only the medic sees its dates" {
  with_galley(galley => {
    named = `{"avoids":["fish"],"arrives":"2027-02-17","name":"Ann"}`
    expect galley.medic.post("/profiles", named).status() == 400
    backward = `{"avoids":["fish"],"arrives":"2027-02-17","leaves":"2027-02-16"}`
    expect galley.medic.post("/profiles", backward).status() == 400

    _ = galley.add_profile(["fish"])
    galley.simple_recipe("cod", ["fish"])
    expect galley.medic.get("/profiles").contains("2027-02-17")
    expect not galley.propose(lunch, "cod", "main").contains("2027-02-17")
    expect galley.head_cook.get("/profiles").status() == 403
  })
}

test "a profile that's sent again in another order doesn't undo an override" {
  with_galley(galley => {
    galley.plan_plain_meal(lunch)
    galley.stock("stew", ["milk"])
    id = galley.add_profile(["milk", "eggs"])
    _ = galley.release_in_emergency(lunch)

    again = `{"avoids":["eggs","milk"],"arrives":"2027-02-17"}`
    expect galley.medic.put("/profiles/{id}", again).status() == 200
    expect galley.line(lunch).text_at("status") == "overridden"
  })
}
