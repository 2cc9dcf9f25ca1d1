// What the serving line is shown.
part sheet

import json { Json }
import time { Date }
import server/http { Request, SignedIn }
import server/verbs { Verbs }
import /src/access
import /src/galley/allergens { Allergen, Declaration, Warnings }
import /src/galley/dish { Course, Dish }
import /src/galley/meal { Meal, Sitting }
import /src/galley/menu { Menu, Status }
import /src/state { database, State }

pub fn add_routes(edit router: http.Router<Text>) {
  router.read("GET /menus/:date/:sitting/cards", show)
  router.read("GET /menus/:date/:sitting/cards/sheet", show_sheet)
}

data CardView is Json { recipe: Text, name: Text, course: Course, allergens: Declaration }

spec fn CardView.is_for(self, served: Dish) -> Bool {
  @recipe == served.recipe and @name == served.name and @course == served.course
}

fn card_of(shown: Dish) -> CardView? {
  claim (result is not none) == (shown.card is :standing(_))
  claim if result is some(card) {
    every allergen in card.allergens.free_from { shown.warnings.is_free_of(allergen) }
  }

  // The card has every warning of the dish that it names, and is the one that was issued.
  claim if result is some(card) {
    card.is_for(shown)
      and card.allergens.warns_of(shown.warnings)
      and shown.card is :standing(printed)
      and card.allergens == printed.declaration()
  }

  :standing(printed) = shown.card else return none
  CardView {
    recipe: shown.recipe,
    name: shown.name,
    course: shown.course,
    allergens: printed.declaration(),
  }
}

data OilPlan is Json { date: Date, sitting: Sitting, fryer: Int }

data LineView is Json {
  status: Status,
  revision: Int,
  cards: List<CardView>,
  do_not_serve: List<Text>,
  profiles_without_full_meal: Int,
  waiting_for_oil: List<OilPlan>,
}

fn line_view(shown: Menu, unfed_count: Size, take waiting_for_oil: List<OilPlan>) -> LineView {
  // Every card on the line is for one of the menu's dishes, and has all of its warnings.
  claim every card in result.cards {
    any each in shown.dishes {
      card.is_for(each) and shown.shows_card(each) and card.allergens.warns_of(each.warnings)
    }
  }

  // The line is told of every dish, either by its card or as one not to serve.
  claim every each in shown.dishes {
    if shown.shows_card(each) {
      any card in result.cards { card.is_for(each) }
    } else {
      result.do_not_serve.has(each.recipe)
    }
  }

  claim if result.status is :cleared { shown.approval.is_complete() and shown.gaps.is_empty() }

  LineView {
    status: shown.status(),
    revision: shown.revision,
    cards: shown.dishes.filter_map(each => if shown.holds(each) { none } else { card_of(each) }),
    do_not_serve: shown.off_the_line(),
    profiles_without_full_meal: unfed_count,
    waiting_for_oil,
  }
}

fn plans_through(state: State, last: Meal) -> List<OilPlan> {
  var plans = List<OilPlan>()
  for row in state.menus.all().through(last.key()) {
    planned = row.value()
    for fryer in planned.fryers_to_change() {
      plans.push(OilPlan { date: planned.meal.date, sitting: planned.meal.sitting, fryer })
    }
  }

  plans
}

fn show(caller: SignedIn<Text>, request: Request, date: Date, sitting: Sitting) -> LineView {
  database.read(request, state => {
    _ = access.permit(state, caller.id, :see_cards)
    shown = state.open_menu(Meal { date, sitting })
    waiting = if shown.awaits_oil { plans_through(state, shown.meal) } else { [] }
    line_view(shown, state.count_unfed(shown), waiting)
  })
}

fn show_sheet(
  caller: SignedIn<Text>,
  request: Request,
  date: Date,
  sitting: Sitting,
) -> http.Response {
  http.text(200, sheet(Meal { date, sitting }, show(caller, request, date, sitting)))
}
