// Helpers for the tests that run the whole server. A scene begins on 2027-03-01, at 09:00 UTC.
import csv
import json
import time
import server/scenarios {
  Checkpoint, Reply, TestClient, anonymous, as_user, checkpoint, kill, mail_relay_address,
  move_clock, power_loss, start,
}
import ./main

pub fn with_server(scene: fn()) {
  settings: List<Text> = [
    "ADMIN_NAME=admin",
    "ADMIN_PASSWORD=admin password",
    "SMTP={mail_relay_address("smtp")}",
    "MAIL_FROM=library@example.com",
  ]
  scenarios.run(main.main, settings: settings, scene)
}

pub type Ending = clean_stop | kill | power_loss

// With no zone, this unsets TIME_ZONE, since a scene's settings carry over to its later starts.
pub fn restart_in(zone: Str?, after: Ending = :kill) {
  match after {
    :clean_stop => {}  // `start` does that.
    :kill => kill()
    :power_loss => power_loss()
  }

  start(["TIME_ZONE={zone else ""}"])
}

pub fn set_clock(to: Str) {
  moment = time.parse(to) else panic("that's a time")
  move_clock(moment - Moment.from_ms(checkpoint().at))
}

// Takes some steps while the server's clock is fast, and then corrects it.
pub fn with_fast_clock(steps: fn(), by: Duration = 168h) {
  move_clock(by)
  steps()
  move_clock(-by)
}

// A reply's status and its error's code, as in "409 on_hold".
pub fn refusal(reply: Reply) -> Text { "{reply.status()} {reply.text_at("error")}" }

// Reads a day's sheet or a closing's, and returns the cells of each row below the heading.
pub fn sheet_rows(sheet: Reply) -> List<List<Text>> {
  expect sheet.status() == 200
  var rows = csv.rows(sheet.body, ',')
  rows.split_off(1)
}

pub fn log_in(name: Str) -> TestClient {
  as_user(name)
    .with_login(anonymous().post("/login", "name={name}&password={name}+password", :form))
}

// Adds the copies d1, d2 and d3 of Dune, at 0.25 a day up to 2.00, and four patrons. Returns the
// admin's client.
pub fn stock_library() -> TestClient {
  staff = log_in("admin")
  expect staff.put("/classes/book", `{"daily_fine":0.25,"cap":2.00}`).status() == 200
  expect staff.put("/titles/dune", `{"name":"Dune"}`).status() == 200
  for barcode in ["d1", "d2", "d3"] {
    expect staff.put("/items/{barcode}", `{"title":"dune","class":"book"}`).status() == 200
  }

  for name in ["ann", "bo", "cy", "di"] {
    patron = json.object().put("name", name).put("email", "{name}@example.com").finish()
    expect staff.put("/patrons/{name}", patron).status() == 200
  }

  staff
}

// Puts a copy under a title, as a book.
pub fn shelve(staff: TestClient, item: Str, title: Str) {
  body = json.object().put("title", title).put("class", "book").finish()
  expect staff.put("/items/{item}", body).status() == 200
}

// Gives a class this cap, at 0.25 a day.
pub fn set_cap(staff: TestClient, cap: Str, class: Str = "book") {
  expect staff.put("/classes/{class}", "\{\"daily_fine\":0.25,\"cap\":{cap}}").status() == 200
}

// Adds a kiosk, or gives it a new key, and returns a client that has the key.
pub fn add_kiosk(admin: TestClient, id: Str) -> TestClient {
  expect admin.put("/kiosks/{id}", `{"name":"Book drop"}`).status() == 200
  issued = admin.post("/kiosks/{id}/key", `{"password":"admin password"}`)
  as_user("kiosk {id}").with_login(issued, token_at: "key")
}

// A time in February 2027, written as "05T09:30".
pub fn february(day_and_time: Str) -> Text { "2027-02-{day_and_time}:00.000Z" }

// A time in December 2026, written in the same way.
pub fn december(day_and_time: Str) -> Text { "2026-12-{day_and_time}:00Z" }

// A loan's dates. One with no `lent_at` begins when it's recorded.
pub data Dates { lent_at: Text?, due: Text }

pub fn Dates.new(take lent_at: Text?, due: Str) -> Dates { Dates { lent_at, due } }

pub const from_november = Dates("2026-11-01T10:00:00Z", due: "2026-12-10")
pub const from_february = Dates(february("01T10:00"), due: "2027-02-10")
pub const from_now = Dates(none, due: "2027-03-10")

pub fn lend(staff: TestClient, item: Str, patron: Str, dates: Dates = from_february) -> Reply {
  var loan = json.object().put("item", item).put("patron", patron).put("due", dates.due)
  if dates.lent_at is some(lent_at) { loan = loan.put("lent_at", lent_at) }
  staff.post("/loans", loan.finish())
}

// Returns the staff and the kiosk north, at noon on 2027-02-20. Ann has this item, which is the
// only copy of Dune, and was due ten days ago. Its class charges 0.25 a day, up to 10.00.
pub fn open_with_overdue(item: Str) -> (TestClient, TestClient) {
  set_clock("2027-02-20T12:00:00Z")
  staff = stock_library()
  set_cap(staff, "10")
  expect staff.put("/titles/emma", `{"name":"Emma"}`).status() == 200
  for stocked in ["d1", "d2", "d3"] { shelve(staff, stocked, "emma") }
  shelve(staff, item, "dune")
  expect lend(staff, item, "ann", Dates("2027-01-21T12:00:00Z", due: "2027-02-10")).status() == 201
  (staff, add_kiosk(staff, "north"))
}

// What was charged for an item's last loan.
pub fn charged(staff: TestClient, item: Str) -> Text {
  staff.get("/items/{item}/loans").json_at("items.0.fine.charged")
}

pub fn scan_at(sequence: Int, item: Str, at: Str) -> Text {
  json.object().put("sequence", sequence).put("item", item).put("scanned_at", at).finish()
}

// One scan of a batch, made at a time in February.
pub fn scan(sequence: Int, item: Str, at: Str) -> Text { scan_at(sequence, item, february(at)) }

pub fn post_scans(kiosk: TestClient, batch: [Text]) -> Reply {
  kiosk.post("/scans", `{"scans":[` + batch.join(",") + "]}")
}

// What the log has said of unknown barcodes, from the kiosk's id on.
pub fn unknown_barcode_lines(since: Checkpoint) -> List<Text> {
  since.log_lines()
    .filter(line => line.contains("unknown barcode"))
    .map(line => (line.cut_text("kiosk ").1 else line).replace(`"`, ""))
}

pub fn add_downtime(staff: TestClient, kiosk: Str, from: Str, until: Str) -> Reply {
  window = json.object().put("from", from).put("until", until)
  staff.post("/kiosks/{kiosk}/downtime", window.finish())
}

pub fn place_hold(staff: TestClient, patron: Str) -> Reply {
  staff.post("/titles/dune/holds", json.object().put("patron", patron).finish())
}

// Lends every copy of Dune to Di, and then puts Ann, Bo and Cy in line for it.
pub fn form_queue(staff: TestClient) {
  for item in ["d1", "d2", "d3"] { expect lend(staff, item, "di").status() == 201 }
  for patron in ["ann", "bo", "cy"] {
    expect place_hold(staff, patron).text_at("status") == "waiting"
  }
}

// Describes the queue for Dune, as in "ann:d2 bo", where Ann's hold is ready and Bo's is waiting.
pub fn queue(staff: TestClient) -> Text {
  reply = staff.get("/titles/dune/holds")
  places = List.filled_by(reply.int_at("holds.size"), i => {
    patron = reply.text_at("holds.{i}.patron")
    is_ready = reply.text_at("holds.{i}.status") == "ready"
    if is_ready { "{patron}:{reply.text_at("holds.{i}.copy.item")}" } else { patron }
  })

  places.join(" ")
}
