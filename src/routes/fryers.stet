// The routes for fryers.
import error
import json { Json }
import server/http { Request, Response, SignedIn }
import server/verbs { Verbs }
import /src/access
import /src/galley/fryer { Fryer, FryerNumber }
import /src/galley/ids { Id }
import /src/galley/pantry { Pantry }
import /src/state { database }
import ./ingredients
import ./paging { Listing, PageQuery }

pub fn add_routes(edit router: http.Router<Text>) {
  router.read("GET /fryers", list)
  router.write("POST /fryers/:number/oil", change_oil)
  router.write("POST /fryers/:number/uses", record_use)
}

data FryerView is Json { number: Int, filled_at: Moment, oil: List<Text>, traces: List<Text> }

fn view(number: Int, shown: Fryer, pantry: Pantry) -> FryerView {
  FryerView {
    number,
    filled_at: shown.filled_at,
    oil: pantry.ids(shown.oil.ingredients),
    traces: pantry.ids(shown.oil.traces),
  }
}

fn list(caller: SignedIn<Text>, request: Request, query: PageQuery) -> Listing<FryerView> {
  database.read(request, state => {
    _ = access.permit(state, caller.id, :see_galley)
    pantry = state.pantry()
    paging.listing(
      state.fryers.all().page(query.from, query.limit, (number, row) => view(number, row, pantry))
    )
  })
}

data FreshOil is Json { oil: Id }

// Records that a fryer was drained, cleaned and filled. Its first filling puts it in service.
fn change_oil(
  caller: SignedIn<Text>,
  request: Request,
  number: FryerNumber,
  fresh: FreshOil,
) -> Response {
  database.write(request, caller, (state, tx) => {
    _ = access.permit(state, tx.user_id, :plan_food)
    state.change_oil(number, Fryer(ingredients.named(state, fresh.oil).number, tx.now))
    http.json_of(200, view(number, error.found(state.fryers.get(number)), state.pantry()))
  })
}

data Use is Json { ingredients: List<Id> }

// Records something that was fried off the menu, or ahead of its meal.
fn record_use(
  caller: SignedIn<Text>,
  request: Request,
  number: FryerNumber,
  fried: Use,
) -> Response {
  database.write(request, caller, (state, tx) => {
    _ = access.permit(state, tx.user_id, :plan_food)
    var used = error.found(state.fryers.get(number))
    used.oil.traces.add_all(ingredients.numbers_of(state, fried.ingredients))
    state.fryers.put(number, used)
    http.json_of(200, view(number, used, state.pantry()))
  })
}
