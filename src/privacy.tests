// Rule 7. A day is played in two worlds that differ only in a profile, and everyone but the medic
// has to be told the same in both. `two_worlds.run` would make up too many reads of these routes
// to finish, so the requests are chosen here.
import json
import server/scenarios { Reply, TestClient, fill_in_path, served_routes, wait }
import ./scenes { dinner, Galley, log_in, lunch, sign, with_galley }

with scenarios

// What the medic records, and how long after breakfast.
data Visit {
  avoids: List<Text>,
  arrives: Text = "2027-02-17",
  leaves: Text? = none,
  after: Duration = 1h,
}

fn visit(galley: Galley, details: Visit) {
  wait(details.after)
  var body = json.object().put("avoids", details.avoids).put("arrives", details.arrives)
  if details.leaves is some(last_day) { body = body.put("leaves", last_day) }
  expect galley.medic.post("/profiles", body.finish()).status() == 201
}

// Ids, cursors and the seconds of a time differ from run to run, so they're left out. The hour and
// the date stay in.
fn steady_part(reply: Reply) -> Text {
  parts = reply.body.split('"').map(part => {
    if part.size >= 32 and not part.has(' ') and not part.has(',') { return copy "ID" }
    if part.size == 24 and part.ends_with("Z") { copy part[..13] } else { copy part }
  })

  "{reply.status()} {parts.join("\"")}"
}

fn read_every_route(reader: TestClient, edit told: List<Text>) {
  for (method, pattern) in served_routes() {
    if method != "GET" { continue }
    for menu in [lunch, dinner] {
      route = pattern.replace("/menus/:date/:sitting", menu)
      for path in fill_in_path(route, ["stew", "satay"]) {
        told.push("{path} {steady_part(reader.get(path))}")
      }
    }
  }
}

// Every kind of write to a menu or a substitution, whether it's accepted or refused.
fn change_plans(galley: Galley) -> List<Reply> {
  filed = galley.substitute("rice", "satay")
  [
    filed,
    galley.head_cook.post("/substitutions/{filed.text_at("id")}/signatures", ""),
    sign(galley.head_cook, dinner),
    galley.head_cook.delete("/substitutions/{filed.text_at("id")}"),
    sign(galley.head_cook, dinner),
    galley.propose(dinner, "soup", "starter"),
    galley.cook.delete("{dinner}/dishes/soup"),
    galley.release_in_emergency(dinner),
    galley.cook.post("{lunch}/served", ""),
    galley.cook.delete(dinner),
  ]
}

data Told { galley_staff: List<Text> = [], steward: List<Text> = [] }

// Lunch is cleared and dinner is a draft when someone sees the medic. Both have only one main,
// which contains celery.
fn told_after(secret: Visit?) -> Told {
  var told = Told {}
  with_galley(galley => {
    for menu in [lunch, dinner] { galley.plan_plain_meal(menu) }
    galley.stock("stew", ["celery"])
    galley.stock("satay", ["peanuts"])
    galley.simple_recipe("soup", [])
    galley.clear(lunch)

    if secret is some(details) { visit(galley, details) }
    wait(3h - (secret?.after else 0s))
    readers = [galley.cook, galley.head_cook, galley.storekeeper, log_in("admin")]
    look_around(galley, readers, edit told)
    for reply in change_plans(galley) { told.galley_staff.push(steady_part(reply)) }
    look_around(galley, readers, edit told)
  })

  told
}

fn look_around(galley: Galley, readers: [TestClient], edit told: Told) {
  for reader in readers { read_every_route(reader, edit told.galley_staff) }
  read_every_route(galley.steward, edit told.steward)
}

fn expect_same(first: [Text], second: [Text]) {
  expect first.size == second.size and not first.is_empty()
  for at, line in first { expect line == second[at] }
}

fn expect_hidden(first: Visit?, second: Visit?) {
  (one, other) = (told_after(first), told_after(second))
  expect_same(one.galley_staff + one.steward, other.galley_staff + other.steward)
}

test "nothing of a profile is told while it has a full meal" {
  expect_hidden(
    Visit { avoids: ["fish"] },
    Visit { avoids: ["lupin", "eggs"], arrives: "2027-03-01", leaves: "2027-03-01", after: 2h },
  )
}

// While a menu's cards aren't up they feed nobody, so its line counts everyone who's aboard.
test "a profile that has a full meal shows only in the serving line's count" {
  (one, other) = (told_after(Visit { avoids: ["fish"] }), told_after(none))
  uncounted = (one.galley_staff + one.steward).map(
    line => line.replace(`"profiles_without_full_meal":1`, `"profiles_without_full_meal":0`)
  )

  expect_same(uncounted, other.galley_staff + other.steward)
}

test "a profile leaves no sign on a day when it isn't aboard" {
  expect_hidden(Visit { avoids: ["celery"], arrives: "2027-03-02" }, none)
  expect_hidden(Visit { avoids: ["celery"], leaves: "2027-02-28" }, none)
}

test "a gap says nothing of its profile's dates, or of when its owner saw the medic" {
  expect_hidden(
    Visit { avoids: ["celery"] },
    Visit { avoids: ["celery"], arrives: "2027-03-01", leaves: "2027-03-09", after: 2h },
  )
}

test "cooks are told what a gap avoids, and the serving line isn't" {
  one = told_after(Visit { avoids: ["celery"] })
  other = told_after(Visit { avoids: ["celery", "lupin"] })
  expect one.galley_staff != other.galley_staff
  expect_same(one.steward, other.steward)
}

test "neither a gap's id nor its place in the list says when its owner saw the medic" {
  with_galley(galley => {
    galley.simple_recipe("cod", ["fish"])
    added = List.filled_by(24, _ => galley.add_profile(["fish"]))
    shown = galley.propose(lunch, "cod", "main")
    listed = List.filled_by(shown.int_at("gaps.size"), at => shown.text_at("gaps.{at}.profile"))
    expect listed == added.sorted() and listed != added and listed != added.reversed()

    // A time or a counter would give them digits in common. A UUID only fixes its version's.
    digits = added.map(id => id.replace("-", ""))
    expect digits.all(id => id.size == 32)
    for place in 0..32 {
      expect place == 12 or digits.any(id => id[place] != digits[0][place])
    }
  })
}
