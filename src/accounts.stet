// Staff accounts. Nobody can sign up, so whoever has a session works at the library.
import server/http { Anyone, NoLimit, Request, Response, SignedIn }
import server/members
import server/verbs { Verbs }
import ./state { database }

// Any member of staff.
pub type Clerk = SignedIn<Text>

pub fn add_routes(edit router: http.Router<Text>) {
  router.write("POST /logout", log_out)

  // Hashing a password needs a longer time limit.
  router.with(members.slow, group => group.write("POST /login", log_in))
}

// server/members limits wrong guesses itself.
fn log_in(_: Anyone<NoLimit>, request: Request) -> Response {
  members.log_in_by_name(request, database)
}

fn log_out(clerk: Clerk, request: Request) -> Response { members.log_out(request, clerk, database) }
