// A fried dish that's taken off a released menu may have been in the oil by then.
import server/scenarios
import ./scenes { breakfast, dinner, dishes_json, Galley, lunch, with_recipes }

with scenarios

fn add_egg_to_kiev(galley: Galley) {
  galley.write_fried_recipe("kiev", 1, ["chicken", "butter", "egg"])
}

test "a substitution or a correction for a dish that was taken off reaches its oil" {
  is_correction = each(true, false)
  with_recipes(galley => {
    galley.plan_and_clear(lunch, ["kiev", "chips"])
    galley.plan_and_clear(dinner, ["roast", "chips"])
    galley.take_off(lunch, "kiev")
    if is_correction {
      add_egg_to_kiev(galley)
    } else {
      expect galley.file_margarine_for(lunch).json_at("withdrawn_cards")
        == dishes_json([(lunch, "chips"), (dinner, "chips")])
    }

    for menu in [lunch, dinner] {
      expect galley.card_status(menu, "chips") == "withdrawn"
      expect galley.traced(menu, "chips", "may_contain")
        == if is_correction { `["eggs","milk"]` } else { `["milk","soya"]` }
    }
  })
}

test "a correction to its leftovers reaches that oil too, and stays once the meal is over" {
  with_recipes(galley => {
    galley.serve(breakfast, "roast", "rice")
    galley.propose(lunch, "fish", "main", [(breakfast, "roast")])
    galley.plan_and_clear(lunch, ["rice"])
    galley.take_off(lunch, "fish")
    galley.write_recipe("roast", ["chicken", "egg"])
    galley.end_service(lunch)
    galley.plan(dinner, ["chips"])
    expect galley.traced(dinner, "chips", "may_contain") == `["eggs","fish"]`
  })
}

test "oil that was filled after a dish was taken off gains nothing from it" {
  with_recipes(galley => {
    galley.plan_and_clear(lunch, ["kiev", "rice"])
    galley.take_off(lunch, "kiev")
    galley.fill(1)
    galley.plan_and_clear(dinner, ["roast", "chips"])
    expect galley.file_margarine_for(lunch).json_at("withdrawn_cards") == "[]"
    add_egg_to_kiev(galley)
    expect galley.sheet(dinner).body.contains("chips\nNo allergens")
  })
}

test "a dish that was taken off doesn't follow its recipe to another fryer" {
  with_recipes(galley => {
    galley.plan_and_clear(lunch, ["kiev", "wedges"])
    galley.take_off(lunch, "kiev")
    galley.write_fried_recipe("kiev", 2, ["chicken", "butter"])
    expect galley.sheet(lunch).body.contains("wedges\nNo allergens")
  })
}

test "a dish that was fried twice and taken off carries the oil of a plan that's then cancelled" {
  with_recipes(galley => {
    galley.record_use(1, "cod")
    galley.write_fried_recipe("twice", 2, [], ["chips"])
    galley.plan(lunch, ["roast"])
    galley.plan_oil(lunch, 1)
    galley.plan_and_clear(lunch, ["twice", "wedges"])
    galley.take_off(lunch, "twice")
    _ = galley.cook.delete("{lunch}/oil/1")
    expect galley.traced(lunch, "wedges", "may_contain") == `["fish"]`
    expect galley.card_status(lunch, "wedges") == "withdrawn"
  })
}

test "a dish that shared the old oil gains a correction, and one from the fresh oil doesn't" {
  with_recipes(galley => {
    galley.plan_and_clear(lunch, ["kiev", "chips"])
    galley.take_off(lunch, "kiev")
    galley.fill(1)
    galley.plan_and_clear(dinner, ["roast", "chips"])
    add_egg_to_kiev(galley)
    expect galley.card_status(lunch, "chips") == "withdrawn"

    _ = galley.substitute("egg", "cod", lunch, lunch)
    expect galley.traced(lunch, "chips", "may_contain") == `["eggs","fish","milk"]`
    expect galley.sheet(dinner).body.contains("chips\nNo allergens")
  })
}

test "a substitute follows a correction through drained oil, whichever of them comes first" {
  is_filed_first = each(true, false)
  with_recipes(galley => {
    galley.plan_and_clear(lunch, ["kiev", "rice"])
    galley.plan_and_clear(dinner, ["roast", "chips"])
    galley.take_off(lunch, "kiev")
    galley.fill(1)

    // The chips don't record which of their oil's meals the kiev was for.
    if not is_filed_first { add_egg_to_kiev(galley) }
    _ = galley.substitute("egg", "cod", dinner, dinner)
    add_egg_to_kiev(galley)
    expect galley.traced(dinner, "chips", "may_contain") == `["eggs","fish","milk"]`
  })
}
