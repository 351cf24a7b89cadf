// The routes by which staff record when a kiosk was out of service.
import error
import json { Json }
import server/http { Request, Response }
import server/verbs { Verbs }
import ./accounts { Clerk }
import ./fines { Span }
import ./paging { Page, Wanted }
import ./state { Code, database }

pub fn add_routes(edit router: http.Router<Text>) {
  router.write("POST /kiosks/:id/downtime", add_window)
  router.read("GET /kiosks/:id/downtime", list_windows)
  router.write("DELETE /kiosks/:id/downtime/:window", remove_window)
}

data NewWindow is Json { from: Moment, until: Moment }
data WindowView is Json { id: Text, from: Moment, until: Moment }

fn view(id: Str, window: Span) -> WindowView {
  WindowView { id, from: window.from, until: window.until }
}

fn add_window(clerk: Clerk, request: Request, id: Code, new: NewWindow) -> Response {
  error.check(new.from < new.until, "until has to be later than from")
  database.write(request, clerk, (state, tx) => {
    _ = error.found(state.kiosks.get(id))
    (window_id, window) = (tx.new_id(), Span { from: new.from, until: new.until })
    state.downtime.insert((id, window_id), window)
    http.json_of(201, view(window_id, window))
  })
}

fn list_windows(_: Clerk, request: Request, id: Code, wanted: Wanted) -> Page<WindowView> {
  database.read(request, state => {
    _ = error.found(state.kiosks.get(id))
    windows = state.downtime.all().under(id).reversed()
    Page(
      windows.page(wanted.from, wanted.limit, ((_, window_id), window) => view(window_id, window))
    )
  })
}

// This is for a window that was entered by mistake. The days that it waived are charged again.
fn remove_window(clerk: Clerk, request: Request, id: Code, window: Code) -> Response {
  database.write(request, clerk, (state, _) => {
    _ = error.found(state.downtime.get((id, window)))
    state.downtime.remove((id, window))
    http.empty(204)
  })
}
