// A short check of the built server, on real sockets and files. It clears a menu, withdraws a card
// by a substitution and kills the server, and the card has to stay withdrawn.
import exec
import json { Json }
import settings
import web

data Session is Json { token: Text }
data Menu is Json { revision: Int }
data Card { recipe: Text }
data Line is Json { status: Text, cards: List<Card>, do_not_serve: List<Text> }

const lunch: Url = "/menus/2027-03-01/lunch"

// Starts the server, and waits until it says that it's ready.
fn start() -> exec.Child {
  program = settings.program("PROGRAM") else panic("PROGRAM isn't set")
  options = exec.Start {
    output: :pipe,
    error: :inherit,
    env: [
      exec.Variable { name: "ADMIN_NAME", value: "admin" },
      exec.Variable { name: "ADMIN_PASSWORD", value: "admin password" },
    ],
    overrides: exec.any_environment(),
  }

  :started(server) = exec.start(program, options) else panic("the server didn't start")
  if Exec.stream(server, :output)?.next() is none { panic("the server didn't start") }
  server
}

fn log_in(name: Str) -> web.Client {
  url = settings.url("URL") else panic("URL isn't set")
  var client = web.Client { site: web.site(url) }
  login = json.object().put("name", name).put("password", "{name} password")
  client.auth =
    web.bearer_from_secret(client.post_json<Session>("/login", login.finish()).token, url)
  client
}

fn hire(admin: web.Client, role: Str) -> web.Client {
  account = json.object().put("name", role).put("password", "{role} password").put("role", role)
  send(admin, "POST", "/staff", account.finish())
  log_in(role)
}

// This fails unless the reply is a success.
fn send(client: web.Client, method: Str, path: Url, body: Str) {
  _ = client.request(path, web.Request { method, body: :bytes("application/json", body.bytes) })
}

fn main() {
  var server = start()
  admin = log_in("admin")
  (storekeeper, head_cook, medic) =
    (hire(admin, "storekeeper"), hire(admin, "head_cook"), hire(admin, "medic"))

  for (id, allergen) in [("cod", "fish"), ("butter", "milk"), ("margarine", "soya")] {
    label = `{"name":"A product","contains":["` + allergen + `"],"may_contain":[]}`
    send(storekeeper, "PUT", "/ingredients/{id}", label)
    send(medic, "POST", "/ingredients/{id}/check", `{"revision":1}`)
  }

  send(head_cook, "PUT", "/recipes/cod", `{"name":"Baked cod","ingredients":["cod"]}`)
  send(head_cook, "PUT", "/recipes/mash", `{"name":"Mash","ingredients":["butter"]}`)
  send(head_cook, "POST", "{lunch}/dishes", `{"recipe":"cod","course":"main"}`)
  send(head_cook, "POST", "{lunch}/dishes", `{"recipe":"mash","course":"side"}`)
  seen = json.encode(medic.get_json<Menu>(lunch))
  send(head_cook, "POST", "{lunch}/signatures", seen)
  send(medic, "POST", "{lunch}/signatures", seen)
  send(storekeeper, "POST", "/substitutions", `{"original":"butter","substitute":"margarine"}`)

  _ = exec.stop(server, :kill, 0s)
  server = start()
  expected = Line {
    status: "needs_clearance",
    cards: [Card { recipe: "cod" }],
    do_not_serve: ["mash"],
  }

  if medic.get_json<Line>("{lunch}/cards") != expected { panic("the serving line is wrong") }
  if exec.stop(server, :term, 10s) is not :exited(0) { panic("the server didn't stop cleanly") }
}
