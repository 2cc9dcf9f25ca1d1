// The routes for ingredients and their labels.
import bitset { BitSet }
import error
import json { Json }
import server/http { Request, Response, SignedIn }
import server/verbs { Verbs }
import /src/access
import /src/galley/allergens { Declaration }
import /src/galley/ids { Id }
import /src/galley/ingredient { Ingredient, Label, Number }
import /src/state { database, State }
import ./paging { Listing, PageQuery }

pub fn add_routes(edit router: http.Router<Text>) {
  router.read("GET /ingredients", list)
  router.read("GET /ingredients/:id", show)
  router.write("PUT /ingredients/:id", record)
  router.write("POST /ingredients/:id/check", check_label)
}

data IngredientView is Json {
  id: Text,
  name: Text,
  revision: Int,
  is_checked: Bool,
  allergens: Declaration,
}

fn view(id: Str, stored: Ingredient) -> IngredientView {
  IngredientView {
    id,
    name: stored.label.name,
    revision: stored.revision,
    is_checked: stored.is_checked,
    allergens: stored.warnings().declaration(),
  }
}

fn list(caller: SignedIn<Text>, request: Request, query: PageQuery) -> Listing<IngredientView> {
  database.read(request, state => {
    _ = access.permit(state, caller.id, :see_galley)
    paging.listing(
      state.ingredients.all().page(query.from, query.limit, (id, row) => view(id, row))
    )
  })
}

fn show(caller: SignedIn<Text>, request: Request, id: Id) -> IngredientView {
  database.read(request, state => {
    _ = access.permit(state, caller.id, :see_galley)
    view(id, error.found(state.ingredients.get(id)))
  })
}

fn record(caller: SignedIn<Text>, request: Request, id: Id, label: Label) -> Response {
  database.write(request, caller, (state, tx) => {
    _ = access.permit(state, tx.user_id, :record_label)
    is_known = state.ingredients.has(id)
    if is_known {
      state.relabel(id, label, tx.user_id)
    } else {
      number = Number.of(state.ingredients.size())
        else fail error.conflict("there are too many ingredients", code: "over_limit")
      state.ingredients.insert(id, Ingredient(number, label, tx.user_id))
    }

    http.json_of(if is_known { 200 } else { 201 }, view(id, error.found(state.ingredients.get(id))))
  })
}

data LabelCheck is Json { revision: Int }

fn check_label(caller: SignedIn<Text>, request: Request, id: Id, seen: LabelCheck) -> Response {
  database.write(request, caller, (state, tx) => {
    _ = access.permit(state, tx.user_id, :check_label)
    var stored = error.found(state.ingredients.get(id))
    stored.check_label(seen.revision, tx.user_id)
    state.ingredients.put(id, stored)
    http.json_of(200, view(id, stored))
  })
}

// Looks up an ingredient that a request's body names.
pub fn named(state: State, id: Str) -> Ingredient {
  state.ingredients.get(id)
    else fail error.conflict("an ingredient has no label on record", code: "unknown_ingredient")
}

pub fn numbers_of(state: State, wanted: [Id]) -> BitSet {
  var numbers = BitSet.new()
  for id in wanted { numbers.add(named(state, id).number) }
  numbers
}
