// The routes by which staff say what the library lends, and to whom. Each PUT adds a row or
// replaces it.
import error
import json { Json }
import server/http { Request, Response }
import server/saved_state { Tx }
import server/verbs { Verbs }
import ./accounts { Clerk }
import ./fines { Terms }
import ./history
import ./holds
import ./notices
import ./state { Code, database, Email, Name, Patron, State, Title }

pub fn add_routes(edit router: http.Router<Text>) {
  // allow(mass-assignment): staff set all of the terms.
  router.write("PUT /classes/:id", put_class)
  router.read("GET /classes/:id", get_class)
  router.write("PUT /titles/:id", put_title)
  router.read("GET /titles/:id", get_title)
  router.write("PUT /items/:id", put_item)
  router.read("GET /items/:id", get_item)
  router.write("PUT /patrons/:id", put_patron)
  router.read("GET /patrons/:id", get_patron)
}

// Returns the row that a field of the request names, or fails with a 400 about that field.
pub fn named_by<T>(field: Str, take row: T?) -> T { error.check_field(field, row, "is unknown") }

// Returns when a change to a cap or a class counts from, which is now unless the clock is behind.
fn start_of_change(state: State, now: Moment) -> Moment {
  claim every moment: Moment { (result <= moment) == state.is_changeable(moment, now) }

  var start = now
  returns = state.loans.all_by(it => it.returned).from(now).to_list()
  for done, (_, loan) in returns {
    invariant now <= start
    invariant every (_, seen) in returns[..done] {
      if seen.returned is some(stamp) and state.had_happened(stamp) { stamp.scanned_at < start }
    }

    invariant every moment: Moment {
      if state.is_changeable(moment, now) { start <= moment }
    }

    stamp = loan.returned else panic("the index has only returned loans")
    scan = state.scans.get((stamp.kiosk, stamp.sequence)) else panic("a scan is never removed")
    if stamp.scanned_at < scan.received_at { start = max(start, stamp.scanned_at + 1us) }
  }

  start
}

fn save_class(edit state: State, id: Code, terms: Terms, now: Moment) {
  claim state.classes.row(id) == terms
  claim every class: Text, moment: Moment {
    state.class_cap_at(class, moment)
      == if class == id and (old state).is_changeable(moment, now) {
        terms.cap
      } else {
        (old state).class_cap_at(class, moment)
      }
  }

  start = start_of_change(state, now)
  history.record_save(edit state.past_caps, id, start, state.classes.get(id)?.cap, terms.cap)
  state.classes.put(id, terms)
}

fn put_class(clerk: Clerk, request: Request, id: Code, terms: Terms) -> Response {
  database.write(request, clerk, (state, tx) => {
    save_class(edit state, id, terms, tx.now)
    http.json_of(200, terms)
  })
}

fn get_class(_: Clerk, id: Code) -> Terms { error.found(database.state().classes.get(id)) }

data TitleBody is Json { name: Name }

fn put_title(clerk: Clerk, request: Request, id: Code, body: TitleBody) -> Response {
  database.write(request, clerk, (state, _) => {
    state.titles.put(id, Title { name: body.name })
    http.json_of(200, body)
  })
}

fn get_title(_: Clerk, id: Code) -> TitleBody {
  TitleBody { name: error.found(database.state().titles.get(id)).name }
}

data ItemBody is Json { title: Code, class: Code }

fn save_item(edit state: State, edit tx: Tx, id: Code, body: ItemBody) {
  claim if succeeds {
    every barcode: Text, moment: Moment {
      state.class_at(barcode, moment)
        == if barcode == id and (old state).is_changeable(moment, (old tx).now) {
          body.class
        } else {
          (old state).class_at(barcode, moment)
        }
    }
  }

  start = start_of_change(state, tx.now)
  history.record_save(edit state.past_classes, id, start, state.items.get(id)?.class, body.class)
  holds.put_copy(edit state, edit tx, id, body.title, body.class)
}

fn put_item(clerk: Clerk, request: Request, id: Code, body: ItemBody) -> Response {
  database.write(request, clerk, (state, tx) => {
    _ = named_by("title", state.titles.get(body.title))
    _ = named_by("class", state.classes.get(body.class))
    save_item(edit state, edit tx, id, body)
    http.json_of(200, body)
  })
}

fn get_item(_: Clerk, id: Code) -> ItemBody {
  item = error.found(database.state().items.get(id))
  ItemBody { title: item.title, class: item.class }
}

data PatronBody is Json { name: Name, email: Email }

fn put_patron(clerk: Clerk, request: Request, id: Code, body: PatronBody) -> Response {
  database.write(request, clerk, (state, tx) => {
    if state.patrons.get(id)?.email != body.email { notices.reissue_for(edit state, edit tx, id) }
    state.patrons.put(id, Patron { name: body.name, email: body.email })
    notices.retry_for(edit tx, id)
    http.json_of(200, body)
  })
}

fn get_patron(_: Clerk, id: Code) -> PatronBody {
  patron = error.found(database.state().patrons.get(id))
  PatronBody { name: patron.name, email: patron.email }
}
