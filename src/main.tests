// Tests of the whole server: who may use each route, and what survives a failure.
import tasks
import server/access_test { Customer }
import server/request_search
import server/scenarios { anonymous, fill_in_path, kill, served_routes, start }
import ./scenes { dinner, hire_galley, log_in, lunch, with_galley, with_server }

with scenarios

test "the first admin comes from the settings, and nobody can sign up" {
  with_server(() => {
    _ = log_in("admin")
    expect anonymous().post("/login", "name=admin&password=a+wrong+guess", :form).status() == 401
    expect anonymous().post("/join", "name=ann&password=ann+password", :form).status() == 404
  })
}

const planners: Str = "cook head_cook"
const signers: Str = "head_cook medic"
const menu_readers: Str = "cook head_cook medic"
const galley_staff: Str = "storekeeper cook head_cook medic"
const a_profile: Str = `{"avoids":[],"arrives":"2027-03-01"}`

// Each route, with a body that it can read and the roles that may use it.
const requests: List<(Str, Str, Str, Str)> = [
  ("GET", "/staff", "", "admin"),
  ("POST", "/staff", `{"name":"ann","password":"ann password","role":"cook"}`, "admin"),
  ("PUT", "/staff/x/role", `{"role":"cook"}`, "admin"),
  ("DELETE", "/staff/x", "", "admin"),
  ("GET", "/ingredients", "", galley_staff),
  ("GET", "/ingredients/x", "", galley_staff),
  ("PUT", "/ingredients/x", `{"name":"X","contains":[],"may_contain":[]}`, "storekeeper"),
  ("POST", "/ingredients/x/check", `{"revision":1}`, "storekeeper head_cook medic"),
  ("GET", "/recipes", "", galley_staff),
  ("GET", "/recipes/x", "", galley_staff),
  ("PUT", "/recipes/x", `{"name":"X","ingredients":["x"]}`, planners),
  ("GET", "/fryers", "", galley_staff),
  ("POST", "/fryers/1/oil", `{"oil":"x"}`, planners),
  ("POST", "/fryers/1/uses", `{"ingredients":["x"]}`, planners),
  ("GET", "/substitutions", "", galley_staff),
  ("POST", "/substitutions", `{"original":"x","substitute":"y"}`, "storekeeper cook head_cook"),
  ("POST", "/substitutions/x/signatures", "", signers),
  ("DELETE", "/substitutions/x", "", signers),
  ("GET", "/profiles", "", "medic"),
  ("POST", "/profiles", a_profile, "medic"),
  ("PUT", "/profiles/x", a_profile, "medic"),
  ("DELETE", "/profiles/x", "", "medic"),
  ("GET", "/menus", "", menu_readers),
  ("GET", "/served", "", menu_readers),
  ("GET", lunch, "", menu_readers),
  ("GET", "{lunch}/history", "", menu_readers),
  ("GET", "{lunch}/dishes/x", "", menu_readers),
  ("GET", "{lunch}/cards", "", "{galley_staff} steward"),
  ("GET", "{lunch}/cards/sheet", "", "{galley_staff} steward"),
  ("POST", "{lunch}/dishes", `{"recipe":"x","course":"main"}`, planners),
  ("DELETE", "{lunch}/dishes/x", "", planners),
  ("PUT", "{lunch}/oil/1", `{"oil":"x"}`, planners),
  ("DELETE", "{lunch}/oil/1", "", planners),
  ("POST", "{lunch}/signatures", `{"revision":1}`, signers),
  ("POST", "{lunch}/override", `{"revision":1,"reason":"Muster"}`, signers),
  ("POST", "{lunch}/served", "", planners),
  ("DELETE", "{lunch}/served", "", signers),
  ("DELETE", lunch, "", planners),
]

test "each route is open to just the roles that README.md gives it" {
  with_galley(galley => {
    people = [
      galley.storekeeper,
      galley.cook,
      galley.head_cook,
      galley.medic,
      galley.steward,
      log_in("admin"),
    ]
    for (method, path, body, roles) in requests {
      expect anonymous().call(method, path, body).status() == 401
      for person in people {
        is_allowed = roles.words().has(person.get("/me").text_at("role"))
        expect (person.call(method, path, body).status() != 403) == is_allowed
      }
    }
  })
}

test "that table has every route that needs a role" {
  with_server(() => {
    for (method, pattern) in served_routes() {
      if pattern is "/login" | "/logout" | "/me" | "/me/password" | "/healthz" { continue }
      paths = fill_in_path(pattern.replace("/menus/:date/:sitting", lunch), ["x", "1"])
      expect requests.any(each => each.0 == method and paths.has(each.1))
    }
  })
}

test "whatever fails, a substitution is never saved without its cards being withdrawn" {
  with_galley(galley => {
    galley.plan_plain_meal(lunch)
    galley.clear(lunch)
    galley.stock("satay", ["peanuts"])
    reply = simulate(() => galley.substitute("stew", "satay"))

    is_saved = galley.cook.get("/substitutions").int_at("items.size") == 1
    expect is_saved or reply.end is not :status(201)
    expect galley.card(lunch, "stew", "contains") == if is_saved { "no card" } else { "[]" }
  })
}

test "however a substitution races an override, no card is left without its warning" {
  with_galley(galley => {
    galley.plan_plain_meal(lunch)
    galley.stock("satay", ["peanuts"])
    _ = simulate(only: [], () => tasks.map_index(2, i => {
      if i == 0 { galley.release_in_emergency(lunch) } else { galley.substitute("stew", "satay") }
    }))

    expect galley.card(lunch, "stew", "contains") is "no card" | `["peanuts"]`
  })
}

// Takes the galley through each feature, so that the search below has requests to vary.
fn set_up_day(_name: Str) -> Customer {
  if anonymous().post("/login", "name=stan&password=stan+password", :form).status() == 200 {
    return Customer { people: [log_in("hana"), log_in("mehdi"), log_in("stan")] }
  }

  galley = hire_galley()
  galley.stock("oil", [])
  galley.fill(1)
  galley.plan_plain_meal(lunch)
  galley.stock("cod", ["fish"])
  galley.write_fried_recipe("cod", 1, ["cod"])
  galley.propose(lunch, "cod", "main")
  _ = galley.add_profile(["fish"])
  galley.clear(lunch)
  galley.propose(dinner, "stew", "main", [(lunch, "cod")])
  galley.end_service(lunch)
  _ = galley.reopen(lunch)
  galley.end_service(lunch)
  _ = galley.release_in_emergency(dinner)
  galley.plan_oil(dinner, 1)
  _ = galley.cook.delete("{dinner}/oil/1")
  galley.plan_oil(dinner, 1)
  galley.propose("/menus/2027-03-01/night", "rice", "side")
  _ = galley.cook.delete("/menus/2027-03-01/night/dishes/rice")
  _ = galley.cook.delete("/menus/2027-03-01/night")
  galley.approve(galley.substitute("stew", "cod").text_at("id"))
  Customer {
    people: [galley.head_cook, galley.medic, galley.storekeeper, galley.cook, log_in("admin")],
  }
}

// Each search takes most of a minute, so there are only a few.
type FewSeeds = request_search.Seed where it < 4

test "no sequence of requests breaks a rule, panics or gets a 500" (seed: FewSeeds) {
  set_time_limit(10m)

  // The search can't guess a menu's revision or a password. model.tests covers the first two.
  unguessable = [
    "POST /menus/:date/:sitting/signatures",
    "POST /menus/:date/:sitting/override",
    "PUT /me/password",
  ]
  request_search.run(with_server, seed, set_up_day, except: unguessable, requests: 300)
}

test "everything is as it was after a crash" {
  with_server(() => {
    head_cook = set_up_day("").people[0]
    paths = [
      lunch,
      dinner,
      "{dinner}/cards",
      "{dinner}/history",
      "/fryers",
      "/substitutions",
      "/ingredients",
    ]
    before = paths.map(path => copy head_cook.get(path).body)
    kill()
    start([])

    // Logging in is a change, so it also traces what was read back.
    expect paths.map(path => copy log_in("hana").get(path).body) == before
  })
}
