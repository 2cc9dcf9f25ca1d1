// When a planned oil change is dropped, the next trace gives the old oil to each dish that counted
// on it. A batch that has left its menu is no longer traced, so this gives it that oil, and its
// leftovers too.
part of state

pub fn State.restore_old_oil(edit self, planned_for: Meal, fryers: [FryerNumber]) {
  if fryers.is_empty() { return }
  var oil = Exposure {}
  for number in fryers { oil.add_fryer(@oil_before(planned_for, number), planned_for) }

  book = @cookbook()
  fried = book.fried_recipes()
  for key in @menus.all().from(planned_for.key()).keys() {
    var later = @menus.get(key) else panic("that menu is open")
    later.add_to_fried_spare_food(oil, book)
    later.inherit(later.dishes.map(heir => {
      is_cut_off = heir.leftovers.any(each => {
        each.meal().key() >= planned_for.key() and @has_left_menu(each)
      })

      if is_cut_off and heir.inherited.leftover_recipes.has_any(fried) {
        copy oil
      } else {
        Exposure {}
      }
    }))

    @save_menu(later)
  }

  @follow_chains_from(planned_for.key())
}

// What the earlier meals leave in a fryer.
fn State.oil_before(self, served_at: Meal, number: FryerNumber) -> Exposure {
  in_force = @substitutions.all().to_map()
  var oil = @fryers.get(number)?.oil else panic("fryers are never removed")
  for row in @menus.all().before(served_at.key()) {
    earlier = row.value()
    if earlier.oil_changes.get(number) is some(fresh) { oil = trace.fresh_oil(fresh, in_force) }
    if earlier.fried.get(number) is some(food) { oil.add_frying(food, earlier.fried_from) }
  }

  oil
}

// Whether a leftover may be from a batch that has been taken off an open menu, or discarded with
// it.
fn State.has_left_menu(self, leftover: Leftover) -> Bool {
  (key, recipe) = (leftover.meal().key(), leftover.recipe)
  @menus.read(key, each => each.dish(recipe) is none or each.spare_food.has(recipe))
    else (not @served.has(key))
}
