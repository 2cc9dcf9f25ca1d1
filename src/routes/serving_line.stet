// What the serving line is shown.
import json { Json }
import time { Date }
import server/http { Request, SignedIn }
import server/verbs { Verbs }
import /src/access
import /src/galley/allergens { Declaration }
import /src/galley/dish { Course, Dish }
import /src/galley/meal { Meal, Sitting }
import /src/galley/menu { Status }
import /src/galley/profile
import /src/state { database }

pub fn add_routes(edit router: http.Router<Text>) {
  router.read("GET /menus/:date/:sitting/cards", show)
}

data CardView is Json { recipe: Text, name: Text, course: Course, allergens: Declaration }

fn card_of(shown: Dish) -> CardView? {
  claim (result is not none) == (shown.card is :standing(_))
  claim if result is some(card) {
    every allergen in card.allergens.free_from { shown.warnings.is_free_of(allergen) }
  }

  :standing(printed) = shown.card else return none
  CardView {
    recipe: shown.recipe,
    name: shown.name,
    course: shown.course,
    allergens: printed.declaration(),
  }
}

data LineView is Json {
  status: Status,
  revision: Int,
  cards: List<CardView>,
  do_not_serve: List<Text>,
  profiles_without_full_meal: Int,
}

fn show(caller: SignedIn<Text>, request: Request, date: Date, sitting: Sitting) -> LineView {
  database.read(request, state => {
    _ = access.permit(state, caller.id, :see_cards)
    shown = state.open_menu(Meal { date, sitting })
    gaps = profile.gaps(state.profiles.all().to_map(), date, shown.servings_on_line())
    LineView {
      status: shown.status(),
      revision: shown.revision,
      cards: shown.dishes.filter_map(each => card_of(each)),
      do_not_serve: shown.off_the_line(),
      profiles_without_full_meal: gaps.size,
    }
  })
}
