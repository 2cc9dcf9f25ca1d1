// The routes for planning a menu.
import error
import json { Json }
import time { Date }
import server/http { Request, Response, SignedIn }
import server/verbs { Verbs }
import /src/access
import /src/galley/dish { Course, Dish, Leftover }
import /src/galley/exposure { Exposure }
import /src/galley/ids { Id, Name }
import /src/galley/meal { Meal, Sitting }
import /src/galley/menu { Menu }
import /src/state { database, State }
import ./menu_views { DishTrace, MenuSummary, MenuView }
import ./paging { Listing, PageQuery }

pub fn add_routes(edit router: http.Router<Text>) {
  router.read("GET /menus", list)
  router.read("GET /served", list_served)
  router.read("GET /menus/:date/:sitting", show)
  router.write("DELETE /menus/:date/:sitting", discard)
  router.write("POST /menus/:date/:sitting/dishes", propose_dish)
  router.read("GET /menus/:date/:sitting/dishes/:recipe", show_dish)
  router.write("DELETE /menus/:date/:sitting/dishes/:recipe", remove_dish)
  router.write("POST /menus/:date/:sitting/served", end_service)
  router.write("DELETE /menus/:date/:sitting/served", reopen)
}

// Saves a menu, and replies with it as it is once everything has been traced again.
pub fn save_and_show(edit state: State, take edited: Menu) -> Response {
  served_at = edited.meal
  state.save_menu(edited)
  trace_and_show(edit state, served_at, 200)
}

pub fn trace_and_show(edit state: State, served_at: Meal, status: u16) -> Response {
  state.retrace()
  http.json_of(status, menu_views.menu_view(state, state.open_menu(served_at)))
}

fn list(caller: SignedIn<Text>, request: Request, query: PageQuery) -> Listing<MenuSummary> {
  database.read(request, state => {
    _ = access.permit(state, caller.id, :see_menus)
    paging.listing(
      state.menus.all().page(query.from, query.limit, (_, row) => menu_views.summary(row))
    )
  })
}

// The latest meal comes first.
fn list_served(caller: SignedIn<Text>, request: Request, query: PageQuery) -> Listing<MenuSummary> {
  database.read(request, state => {
    _ = access.permit(state, caller.id, :see_menus)
    rows = state.served.all().reversed()
    paging.listing(rows.page(query.from, query.limit, (_, row) => menu_views.summary(row)))
  })
}

fn show(caller: SignedIn<Text>, request: Request, date: Date, sitting: Sitting) -> MenuView {
  database.read(request, state => {
    _ = access.permit(state, caller.id, :see_menus)
    menu_views.menu_view(state, error.found(state.menu(Meal { date, sitting })))
  })
}

fn show_dish(
  caller: SignedIn<Text>,
  request: Request,
  date: Date,
  sitting: Sitting,
  recipe: Id,
) -> DishTrace {
  database.read(request, state => {
    _ = access.permit(state, caller.id, :see_menus)
    shown = error.found(state.menu(Meal { date, sitting }))
    menu_views.dish_trace(shown, shown.dish(recipe) else fail error.not_found(), state.pantry())
  })
}

type Leftovers = List<Leftover> where it.size <= 10, "can't have more than 10 leftovers"
data NewDish is Json { recipe: Id, course: Course, leftovers: Leftovers = [] }

// A meal's first dish starts its menu.
fn propose_dish(
  caller: SignedIn<Text>,
  request: Request,
  date: Date,
  sitting: Sitting,
  new: NewDish,
) -> Response {
  database.write(request, caller, (state, tx) => {
    _ = access.permit(state, tx.user_id, :plan_food)
    recipe = state.recipes.get(new.recipe)
      else fail error.conflict("there's no such recipe", code: "unknown_recipe")
    served_at = Meal { date, sitting }
    var planned = open_or_new_menu(state, served_at)
    planned.add_dish(new_dish(state, new, recipe.name, served_at))
    state.save_menu(planned)
    if not new.leftovers.is_empty() { state.follow_chains_from(served_at.key()) }
    trace_and_show(edit state, served_at, 201)
  })
}

fn new_dish(state: State, new: NewDish, name: Name, served_at: Meal) -> Dish {
  claim if succeeds {
    result.recipe == new.recipe and result.leftovers == new.leftovers
  }

  // A served meal or a removed batch is never traced again, so its leftovers are taken in now.
  claim if succeeds {
    every leftover in new.leftovers {
      leftover.meal().key() < served_at.key()
        and state.menu(leftover.meal()) is some(earlier)
        and earlier.left_of(leftover.recipe) is some(food)
        and result.inherited.includes(food)
    }
  }

  var proposed = Dish(new.recipe, name, new.course, new.leftovers)
  for leftover in new.leftovers { proposed.inherit(food_in(state, leftover, served_at)) }
  proposed
}

fn food_in(state: State, leftover: Leftover, served_at: Meal) -> Exposure {
  if leftover.meal().key() >= served_at.key() {
    fail error.conflict("a leftover has to come from an earlier meal", code: "leftover_too_late")
  }

  if state.menu(leftover.meal()) is some(earlier)
      and earlier.left_of(leftover.recipe) is some(food) {
    return food
  }

  fail error.conflict("a leftover's dish isn't on that meal's menu", code: "unknown_leftover")
}

fn open_or_new_menu(state: State, served_at: Meal) -> Menu {
  if state.menu(served_at) is not none { return state.open_menu(served_at) }
  state.check_room_for_menu()
  Menu(served_at, state.last_discarded_revision)
}

fn remove_dish(
  caller: SignedIn<Text>,
  request: Request,
  date: Date,
  sitting: Sitting,
  recipe: Id,
) -> Response {
  database.write(request, caller, (state, tx) => {
    _ = access.permit(state, tx.user_id, :plan_food)
    served_at = Meal { date, sitting }
    state.take_off(served_at, recipe)
    trace_and_show(edit state, served_at, 200)
  })
}

fn discard(caller: SignedIn<Text>, request: Request, date: Date, sitting: Sitting) -> Response {
  database.write(request, caller, (state, tx) => {
    _ = access.permit(state, tx.user_id, :plan_food)
    state.discard(Meal { date, sitting })
    http.empty(204)
  })
}

fn end_service(caller: SignedIn<Text>, request: Request, date: Date, sitting: Sitting) -> Response {
  database.write(request, caller, (state, tx) => {
    _ = access.permit(state, tx.user_id, :plan_food)
    state.end_service(Meal { date, sitting })
    http.empty(204)
  })
}

fn reopen(caller: SignedIn<Text>, request: Request, date: Date, sitting: Sitting) -> Response {
  database.write(request, caller, (state, tx) => {
    _ = access.permit(state, tx.user_id, :reopen_meal)
    served_at = Meal { date, sitting }
    state.reopen(served_at)
    trace_and_show(edit state, served_at, 200)
  })
}
