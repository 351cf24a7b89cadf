// The routes by which staff say what the library lends.
import server/http { Request, Response }
import server/verbs { Verbs }
import ./accounts { Clerk }
import ./fines { Terms }
import ./state { Code, database }

pub fn add_routes(edit router: http.Router<Text>) { router.write("PUT /classes/:id", put_class) }

fn put_class(clerk: Clerk, request: Request, id: Code, terms: Terms) -> Response {
  database.write(request, clerk, (state, _) => {
    state.classes.put(id, terms)
    http.json_of(200, terms)
  })
}
