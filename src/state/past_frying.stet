// Oil outlasts a meal, so a dish can't say which meal each of its traces came from. `past_frying`
// has all that each meal's fried dishes have ever been made of. It keeps a substitute for
// tomorrow's butter from joining the butter that went into the oil yesterday. galley/origins.stet
// says how it differs from `Menu.fried_from`.
part of state

fn record_frying(edit past_frying: store.Table<MealKey, List<Lot>>, menus: [Menu]) {
  for each in menus {
    record_lots(edit past_frying, each.meal.key(), each.fried_lots())
  }
}

fn record_lots(edit past_frying: store.Table<MealKey, List<Lot>>, key: MealKey, lots: [Lot]) {
  was = past_frying.get(key) else []
  var now = copy was
  for food in lots {
    if food.ingredients.is_empty() { continue }
    if now.find_where(each => each.meals == food.meals) is some(at) {
      now[at].add_all(food)
    } else {
      now.push(food)
    }
  }

  if now != was { past_frying.put(key, now) }
}

// Puts a new substitute in the oil wherever its original has already gone, so that it stays there
// if the substitution is ended. Returns the meals that the original was from.
fn State.put_substitute_in_oil(edit self, filed: Substitution) -> Span? {
  claim identical(self, State {
    ..old self,
    past_frying: @past_frying,
    menus: @menus,
    fryers: @fryers,
  })

  late = Substitution {
    ..filed,
    meals: try add_substitute_to_past_frying(edit @past_frying, filed),
  }

  for key in @menus.all().keys() { _ = @menus.update(key, each => each.fry_substitute(late)) }
  for number in @fryers.all().keys() {
    _ = @fryers.update(number, each => {
      if each.oil.shared.add_substitute(late) { each.oil.traces.add(late.substitute) }
    })
  }

  late.meals
}

fn add_substitute_to_past_frying(
  edit past_frying: store.Table<MealKey, List<Lot>>,
  filed: Substitution,
) -> Span? {
  var found: Span? = none
  for (key, was) in past_frying.all().to_list() {
    var now = copy was
    for edit food in now {
      if food.add_substitute(filed) and food.meals?.shared_with(filed.meals) is some(meals) {
        found = meals.joined_with(found else meals)
      }
    }

    if now != was { past_frying.put(key, now) }
  }

  found
}
