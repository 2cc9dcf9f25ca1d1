// Ending a meal, and reopening one that was ended by mistake.
part of state

pub fn State.end_service(edit self, served_at: Meal) {
  // What the meal fried stays in the oil, now that no trace will add it.
  claim if succeeds and (old @menus).row(served_at.key()) is some(meal) {
    holds_frying(@fryers, meal.frying())
  }

  claim if succeeds and (old @menus).row(served_at.key()) is some(meal) { not meal.awaits_oil }

  // Its dishes are kept just as they were.
  claim if succeeds and (old @menus).row(served_at.key()) is some(meal) {
    @served.row(served_at.key()) is some(kept) and identical(kept.dishes, meal.dishes)
  }

  var ended = @open_menu(served_at)
  ended.end_service()
  leave_in_oil(edit @fryers, ended.already_fried(), ended.fried_from)
  @menus.remove(served_at.key())
  @served.insert(served_at.key(), ended)
}

fn leave_in_oil(edit fryers: store.Table<FryerNumber, Fryer>, fried: Frying, fried_from: Lot) {
  claim holds_frying(fryers, fried)

  for fryer_number, food in fried {
    invariant every done, put in fried {
      every number: Int {
        if not _rest.has(done) and put.has(number) and fryers.row(done) is some(each) {
          each.oil.has(number)
        }
      }
    }

    _ = fryers.update(fryer_number, each => each.oil.add_frying(food, fried_from))
  }
}

spec fn holds_frying(fryers: store.Table<FryerNumber, Fryer>, fried: Frying) -> Bool {
  every fryer_number: FryerNumber {
    every number: Int {
      if fryer.puts_in(fried, fryer_number, number) and fryers.row(fryer_number) is some(each) {
        each.oil.has(number)
      }
    }
  }
}

pub fn State.reopen(edit self, served_at: Meal) {
  var reopened = error.found(@menu(served_at))
  reopened.reopen()
  @check_room_for_menu()
  book = @cookbook()
  if reopened.is_from_earlier_build() { _ = @fill_in(edit reopened, book) }
  @catch_up(edit reopened, book)
  @served.remove(served_at.key())
  @menus.insert(served_at.key(), reopened)

  // The trace comes first, so that what its dishes have gained meanwhile goes into the oil too.
  @retrace()
  _ = @menus.update(served_at.key(), each => each.fry_whole_dishes(book))
}
