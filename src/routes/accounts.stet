// Logging in, and a member's own account.
import server/http { Anyone, NoLimit, Request, Response }
import server/members
import server/verbs { Verbs }
import /src/state { database }

pub fn add_routes(edit router: http.Router<Text>) {
  // Hashing a password needs a longer time limit.
  router.with(members.slow, group => group.write("POST /login", log_in))
}

// server/members limits this route's rate itself.
fn log_in(_: Anyone<NoLimit>, request: Request) -> Response {
  members.log_in_by_name(request, database)
}
