// The routes for fryers, and for planning their oil changes.
import error
import format { Flat }
import json { Json }
import time { Date }
import server/http { Request, Response, SignedIn }
import server/verbs { Verbs }
import /src/access
import /src/galley/fryer { Fryer, FryerNumber }
import /src/galley/ids { Id }
import /src/galley/meal { Meal, Sitting }
import /src/galley/pantry { Pantry }
import /src/state { database }
import ./ingredients
import ./menus
import ./paging { Listing, PageQuery }

pub fn add_routes(edit router: http.Router<Text>) {
  router.read("GET /fryers", list)
  router.write("POST /fryers/:number/oil", change_oil)
  router.write("POST /fryers/:number/uses", record_use)
  router.write("PUT /menus/:date/:sitting/oil/:number", plan_change)
  router.write("DELETE /menus/:date/:sitting/oil/:number", cancel_change)
}

data FryerView is Json { number: Int, filled_at: Moment, oil: List<Text>, traces: List<Text> }

fn view(number: Int, shown: Fryer, pantry: Pantry) -> FryerView {
  FryerView {
    number,
    filled_at: shown.filled_at,
    oil: pantry.ids(shown.oil.ingredients),
    traces: pantry.ids(shown.oil.traces),
  }
}

fn list(caller: SignedIn<Text>, request: Request, query: PageQuery) -> Listing<FryerView> {
  database.read(request, state => {
    _ = access.permit(state, caller.id, :see_galley)
    pantry = state.pantry()
    paging.listing(
      state.fryers.all().page(query.from, query.limit, (number, row) => view(number, row, pantry))
    )
  })
}

data FreshOil is Json { oil: Id }
data Filled is Json { details: Flat<FryerView>, planned_for: Meal? }

// Records that a fryer was drained, cleaned and filled. Its first filling puts it in service.
fn change_oil(
  caller: SignedIn<Text>,
  request: Request,
  number: FryerNumber,
  fresh: FreshOil,
) -> Response {
  database.write(request, caller, (state, tx) => {
    _ = access.permit(state, tx.user_id, :plan_food)
    planned_for =
      state.change_oil(number, Fryer(ingredients.named(state, fresh.oil).number, tx.now))
    details = view(number, error.found(state.fryers.get(number)), state.pantry())
    http.json_of(200, Filled { details: Flat(details), planned_for })
  })
}

fn plan_change(
  caller: SignedIn<Text>,
  request: Request,
  date: Date,
  sitting: Sitting,
  number: FryerNumber,
  fresh: FreshOil,
) -> Response {
  database.write(request, caller, (state, tx) => {
    _ = access.permit(state, tx.user_id, :plan_food)
    var planned = state.open_menu(Meal { date, sitting })
    if not state.fryers.has(number) { fail error.not_found() }
    planned.plan_oil_change(number, ingredients.named(state, fresh.oil).number)
    menus.save_and_show(edit state, planned)
  })
}

fn cancel_change(
  caller: SignedIn<Text>,
  request: Request,
  date: Date,
  sitting: Sitting,
  number: FryerNumber,
) -> Response {
  database.write(request, caller, (state, tx) => {
    _ = access.permit(state, tx.user_id, :plan_food)
    var planned = state.open_menu(Meal { date, sitting })
    planned.cancel_oil_change(number)
    state.save_menu(planned)
    state.restore_old_oil(planned.meal, [number])
    menus.trace_and_show(edit state, planned.meal, 200)
  })
}

data Use is Json { ingredients: List<Id> }

// Records something that was fried off the menu, or ahead of its meal.
fn record_use(
  caller: SignedIn<Text>,
  request: Request,
  number: FryerNumber,
  fried: Use,
) -> Response {
  database.write(request, caller, (state, tx) => {
    _ = access.permit(state, tx.user_id, :plan_food)
    var used = error.found(state.fryers.get(number))
    used.oil.traces.add_all(ingredients.numbers_of(state, fried.ingredients))
    state.fryers.put(number, used)
    http.json_of(200, view(number, used, state.pantry()))
  })
}
