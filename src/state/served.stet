// Ending a meal, reading its record, and reopening one that was ended by mistake.
part of state

pub fn State.end_service(edit self, served_at: Meal) {
  // What the meal fried stays in the oil, now that no trace will add it.
  claim if succeeds and (old @menus).row(served_at.key()) is some(meal) {
    holds_frying(@fryers, meal.frying())
  }

  claim if succeeds and (old @menus).row(served_at.key()) is some(meal) { not meal.awaits_oil }

  // Its dishes are kept just as they were.
  claim if succeeds and (old @menus).row(served_at.key()) is some(meal) {
    @served.row(served_at.key()) is some(kept) and identical(kept.dishes, meal.dishes)
  }

  var ended = @open_menu(served_at)
  ended.end_service()
  leave_in_oil(edit @fryers, ended.already_fried(), ended.fried_from)
  @menus.remove(served_at.key())
  @served.insert(served_at.key(), ended)
}

fn leave_in_oil(edit fryers: store.Table<FryerNumber, Fryer>, fried: Frying, fried_from: Lot) {
  claim holds_frying(fryers, fried)

  for fryer_number, food in fried {
    invariant every done, put in fried {
      every number: Int {
        if not _rest.has(done) and put.has(number) and fryers.row(done) is some(each) {
          each.oil.has(number)
        }
      }
    }

    _ = fryers.update(fryer_number, each => each.oil.add_frying(food, fried_from))
  }
}

spec fn holds_frying(fryers: store.Table<FryerNumber, Fryer>, fried: Frying) -> Bool {
  every fryer_number: FryerNumber {
    every number: Int {
      if fryer.puts_in(fried, fryer_number, number) and fryers.row(fryer_number) is some(each) {
        each.oil.has(number)
      }
    }
  }
}

// Chains and reopening read a served menu by this or by `left_of_served`, which allow for old data.
fn State.served_menu(self, key: MealKey, book: Cookbook) -> Menu {
  var ended = @served.get(key) else panic("that meal is over")
  if ended.is_from_earlier_build() { @fill_in(edit ended, book) }
  ended
}

// All that may be in a served dish's leftovers, as its meal ended.
fn State.left_of_served(self, leftover: Leftover, book: Cookbook) -> Exposure? {
  try @served.read(leftover.meal().key(), ended => {
    if not ended.is_from_earlier_build() { return ended.left_of(leftover.recipe) }
    ended.old_left_of(leftover.recipe, @old_cutoff(ended.meal), book)
  })
}

pub fn State.reopen(edit self, served_at: Meal) {
  error.found(@menu(served_at)).check_is_served()
  @check_room_for_menu()

  book = @cookbook()
  var reopened = @served_menu(served_at.key(), book)
  reopened.reopen()
  @catch_up(edit reopened, book)
  @served.remove(served_at.key())
  @menus.insert(served_at.key(), reopened)

  // The trace comes first, so that what its dishes have gained meanwhile goes into the oil too.
  @retrace()
  _ = @menus.update(served_at.key(), each => each.fry_whole_dishes(book))
}
