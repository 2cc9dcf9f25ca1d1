// The medic's routes, for the dietary profiles of the people aboard.
import error
import format { Flat }
import json { Json }
import time { Date }
import uuid
import server/http { Request, Response, SignedIn }
import server/verbs { Verbs }
import /src/access
import /src/galley/allergens { Allergen }
import /src/galley/profile { Avoided, Profile }
import /src/state { database }
import ./paging { Listing, PageQuery }

pub fn add_routes(edit router: http.Router<Text>) {
  router.read("GET /profiles", list)
  router.write("POST /profiles", add)
  router.write("PUT /profiles/:id", update)
  router.write("DELETE /profiles/:id", remove)
}

// A body with any other field, such as a name, is refused.
data NewProfile is Json { avoids: Avoided, arrives: Date, leaves: Date? = none }
  where arrives <= (leaves else arrives), "can't leave before arriving"

// Lists each allergen once and in a fixed order, so that profiles that say the same are equal.
fn NewProfile.details(self) -> Profile {
  avoids = Allergen.all.filter(allergen => @avoids.has(allergen))
  Profile { avoids, arrives: @arrives, leaves: @leaves }
}

data ProfileView is Json { id: Text, details: Flat<Profile> }

fn view(id: Str, details: Profile) -> ProfileView { ProfileView { id, details: Flat(details) } }

fn list(caller: SignedIn<Text>, request: Request, query: PageQuery) -> Listing<ProfileView> {
  database.read(request, state => {
    _ = access.permit(state, caller.id, :keep_profiles)
    rows = state.private_profiles().all()
    paging.listing(rows.page(query.from, query.limit, (id, row) => view(id, row)))
  })
}

fn add(caller: SignedIn<Text>, request: Request, new: NewProfile) -> Response {
  database.write(request, caller, (state, tx) => {
    _ = access.permit(state, tx.user_id, :keep_profiles)
    if state.private_profiles().size() >= profile.max_profiles {
      fail error.conflict("there are too many profiles", code: "over_limit")
    }

    // Cooks see this id. One from `tx.new_id` would tell them when its owner saw the medic.
    id = "{uuid.v4(Random.bytes(16))}"
    state.set_profile(id, new.details())
    http.json_of(201, view(id, new.details()))
  })
}

fn update(caller: SignedIn<Text>, request: Request, id: Str, new: NewProfile) -> Response {
  database.write(request, caller, (state, tx) => {
    _ = access.permit(state, tx.user_id, :keep_profiles)
    if not state.private_profiles().has(id) { fail error.not_found() }
    state.set_profile(id, new.details())
    http.json_of(200, view(id, new.details()))
  })
}

fn remove(caller: SignedIn<Text>, request: Request, id: Str) -> Response {
  database.write(request, caller, (state, tx) => {
    _ = access.permit(state, tx.user_id, :keep_profiles)
    if not state.private_profiles().has(id) { fail error.not_found() }
    state.set_profile(id, none)
    http.empty(204)
  })
}
