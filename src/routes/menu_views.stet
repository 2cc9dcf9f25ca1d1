// How menus and their dishes are shown to the galley's staff.
import bitset { BitSet }
import format { Flat }
import json { Json }
import time { Date }
import /src/galley/allergens { Declaration, Warnings }
import /src/galley/approval { Signature }
import /src/galley/dish { Course, Dish, Leftover }
import /src/galley/meal { Sitting }
import /src/galley/menu { Menu, Obstacle, Override, Status }
import /src/galley/pantry { Pantry }
import /src/galley/profile { Gap }
import /src/state { State }

pub data MenuSummary is Json { date: Date, sitting: Sitting, revision: Int, status: Status }

pub fn summary(shown: Menu) -> MenuSummary {
  MenuSummary {
    date: shown.meal.date,
    sitting: shown.meal.sitting,
    revision: shown.revision,
    status: shown.status(),
  }
}

pub data MenuView is Json {
  summary: Flat<MenuSummary>,
  dishes: List<DishView>,
  gaps: List<Gap>,
  pending_substitutions: List<Text>,
  obstacles: List<Obstacle>,
  signatures: List<Signature>,
  override: Override?,
  oil_changes: List<OilChangeView>,
}

pub data OilChangeView is Json { fryer: Int, oil: Text }

pub fn menu_view(state: State, shown: Menu) -> MenuView {
  MenuView {
    summary: Flat(summary(shown)),
    dishes: shown.dishes.map(each => dish_view(shown, each)),
    gaps: shown.gaps,
    pending_substitutions: shown.pending_substitutions,
    obstacles: shown.obstacles(),
    signatures: shown.approval.signatures(),
    override: shown.override,
    oil_changes: shown.fryers_to_change().map(fryer => {
      OilChangeView { fryer, oil: state.numbered(shown.oil_changes[fryer]).0 }
    }),
  }
}

pub type CardStatus = not_issued | standing | held | withdrawn

pub data DishView is Json {
  recipe: Text,
  name: Text,
  course: Course,
  leftovers: List<Leftover>,
  allergens: Declaration,
  card: CardStatus,
}

fn dish_view(planned: Menu, shown: Dish) -> DishView {
  DishView {
    recipe: shown.recipe,
    name: shown.name,
    course: shown.course,
    leftovers: shown.leftovers,
    allergens: shown.warnings.declaration(),
    card: match shown.card {
      :not_issued => :not_issued
      :standing(_) if planned.holds(shown) => :held
      :standing(_) => :standing
      :withdrawn(_) => :withdrawn
    },
  }
}

// A dish, with the ingredients that its warnings come from.
pub data DishTrace is Json {
  dish: Flat<DishView>,
  ingredients: List<Source>,
  shares_oil_with: List<Source>,
}

pub data Source is Json { id: Text, label: Flat<Warnings> }

pub fn dish_trace(planned: Menu, shown: Dish, pantry: Pantry) -> DishTrace {
  var strangers = copy shown.exposure.traces
  strangers.remove_all(shown.exposure.ingredients)
  DishTrace {
    dish: Flat(dish_view(planned, shown)),
    ingredients: sources(shown.exposure.ingredients, pantry),
    shares_oil_with: sources(strangers, pantry),
  }
}

fn sources(numbers: BitSet, pantry: Pantry) -> List<Source> {
  pantry.ingredients.filter_map((id, each) => {
    if not numbers.has(each.number) { return none }
    Source { id, label: Flat(each.warnings()) }
  })
}
