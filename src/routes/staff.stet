// An admin's routes, for the accounts of the people who work in the galley.
import error
import json { Json }
import server/http { Created, Reply, Request, Response, Staff }
import server/members
import server/verbs { Verbs }
import /src/access { Person, Role }
import /src/state { database, StaffMember, State }
import ./paging { Listing, PageQuery }

pub fn add_routes(edit router: http.Router<Text>) {
  router.read("GET /staff", list)
  router.with(members.slow, group => group.write("POST /staff", add))
  router.write("PUT /staff/:id/role", change_role)
  router.write("DELETE /staff/:id", remove)
}

// An admin comes only from the server's settings.
type GalleyRole = Role where it is not :admin, "can't be admin"

data NewAccount is Json { name: Text, password: Text, role: GalleyRole }
data NewRole is Json { role: GalleyRole }

fn list(_: Staff<Text>, request: Request, query: PageQuery) -> Listing<Person> {
  database.read(request, state => {
    paging.listing(state.staff.all().page(query.from, query.limit, (id, member) => {
      Person { id, name: member.name, role: member.role }
    }))
  })
}

fn add(admin: Staff<Text>, request: Request, new: NewAccount) -> Response {
  hash = members.hash_password(new.password, database)
  database.write(request, admin, (state, tx) => {
    member = members.add_account(edit tx, new.name, hash, database)
    state.staff.insert(member.id, StaffMember { name: member.name, role: new.role })
    Created(Person { id: member.id, name: member.name, role: new.role }).respond()
  })
}

fn change_role(admin: Staff<Text>, request: Request, id: Str, new: NewRole) -> Response {
  database.write(request, admin, (state, tx) => {
    member = galley_member(state, id)
    state.staff.put(id, StaffMember { ..member, role: new.role })
    if new.role != member.role { state.retract_signatures(id) }
    tx.withhold_stored_responses(id)
    http.json_of(200, Person { id, name: member.name, role: new.role })
  })
}

fn remove(admin: Staff<Text>, request: Request, id: Str) -> Response {
  database.write(request, admin, (state, tx) => {
    _ = galley_member(state, id)
    members.remove_account(edit tx, id, members.as_staff(admin), database)
    state.staff.remove(id)
    state.retract_signatures(id)
    http.empty(204)
  })
}

fn galley_member(state: State, id: Str) -> StaffMember {
  member = error.found(state.staff.get(id))
  if member.role is :admin {
    fail error.forbidden("an admin can't be changed", code: "outranked")
  }

  member
}
