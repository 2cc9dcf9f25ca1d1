// The routes for substitutions.
import error
import format { Flat }
import json { Json }
import server/http { Request, Response, SignedIn }
import server/verbs { Verbs }
import /src/access
import /src/galley/approval { Signature }
import /src/galley/ids { Id }
import /src/galley/meal { Meal, Span }
import /src/galley/menu { Withdrawal }
import /src/galley/substitution { Substitution }
import /src/state { database, State }
import ./ingredients
import ./paging { Listing, PageQuery }

pub fn add_routes(edit router: http.Router<Text>) {
  router.read("GET /substitutions", list)
  router.write("POST /substitutions", file)
  router.write("POST /substitutions/:id/signatures", add_signature)
  router.write("DELETE /substitutions/:id", end)
}

type Status = pending | approved

data SubstitutionView is Json {
  id: Text,
  original: Text,
  substitute: Text,
  meals: Flat<Span>,
  filed_at: Moment,
  status: Status,
  signatures: List<Signature>,
}

fn view(state: State, id: Str, shown: Substitution) -> SubstitutionView {
  SubstitutionView {
    id,
    original: state.numbered(shown.original).0,
    substitute: state.numbered(shown.substitute).0,
    meals: Flat(shown.meals),
    filed_at: shown.filed_at,
    status: if shown.approval.is_complete() { :approved } else { :pending },
    signatures: shown.approval.signatures(),
  }
}

fn list(caller: SignedIn<Text>, request: Request, query: PageQuery) -> Listing<SubstitutionView> {
  database.read(request, state => {
    _ = access.permit(state, caller.id, :see_galley)
    paging.listing(
      state.substitutions.all().page(query.from, query.limit, (id, row) => view(state, id, row))
    )
  })
}

data NewSubstitution is Json {
  original: Id,
  substitute: Id,
  from: Meal? = none,
  until: Meal? = none,
}
  where original != substitute, "can't be its own substitute",
    meal.is_in_order(from, until), "can't end before it begins"

data Filed is Json {
  details: Flat<SubstitutionView>,
  adds_allergen: Bool,
  withdrawn_cards: List<WithdrawnCard>,
}

data WithdrawnCard is Json { meal: Flat<Meal>, recipe: Text }

fn file(caller: SignedIn<Text>, request: Request, new: NewSubstitution) -> Response {
  database.write(request, caller, (state, tx) => {
    _ = access.permit(state, tx.user_id, :file_substitution)
    original = ingredients.named(state, new.original)
    substitute = ingredients.named(state, new.substitute)
    id = tx.new_id()
    meals = Span { from: new.from, until: new.until }
    cause = state.file_substitution(id, original, substitute, meals, tx.now)
    adds_allergen = substitution.adds_allergen(original, substitute)
    http.json_of(201, Filed {
      details: Flat(view(state, id, cause.filed)),
      adds_allergen,
      withdrawn_cards: if adds_allergen { withdrawn_cards(state, cause) } else { [] },
    })
  })
}

// The cards that have to come off the line, with any of theirs that were already withdrawn.
fn withdrawn_cards(state: State, cause: Withdrawal) -> List<WithdrawnCard> {
  var withdrawn = List<WithdrawnCard>()
  for each in state.menus.all().values() {
    for dish in each.dishes {
      if cause.reaches(each.meal, dish) and dish.card is :withdrawn(_) {
        withdrawn.push(WithdrawnCard { meal: Flat(each.meal), recipe: dish.recipe })
      }
    }
  }

  withdrawn
}

fn add_signature(caller: SignedIn<Text>, request: Request, id: Str) -> Response {
  database.write(request, caller, (state, tx) => {
    signature = access.signature(state, tx.user_id, tx.now)
    signed = state.sign_substitution(id, signature)
    http.json_of(200, view(state, id, signed))
  })
}

// Rejects a pending substitution, or ends an approved one because the original is back.
fn end(caller: SignedIn<Text>, request: Request, id: Str) -> Response {
  database.write(request, caller, (state, tx) => {
    _ = access.permit(state, tx.user_id, :sign)
    if not state.substitutions.has(id) { fail error.not_found() }
    state.substitutions.remove(id)
    http.empty(204)
  })
}
