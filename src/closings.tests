import json
import server/scenarios { Reply, TestClient, checkpoint, kill, start }
import ./scene {
  add_kiosk, lend_in_november, log_in, post_scans, scan_at, set_cap, set_clock, stock_library,
  with_server,
}

// Returns the staff and a kiosk. Ann has each copy, which was due on 2026-12-10.
fn open_library() -> (TestClient, TestClient) {
  staff = stock_library()
  set_cap(staff, "10")
  for item in ["d1", "d2", "d3"] { expect lend_in_november(staff, item).status() == 201 }
  (staff, add_kiosk(staff, "north"))
}

// Posts a scan that was made at 10:00 on a day of December 2026. The day is its number too.
fn return_on(kiosk: TestClient, item: Str, day: Int) {
  reply = post_scans(kiosk, [scan_at(day, item, "2026-12-{day.zero_pad(2)}T10:00:00Z")])
  expect reply.text_at("results.0.outcome") == "recorded"
}

fn close_through(staff: TestClient, date: Str) -> Reply {
  staff.post("/closings", json.object().put("through", date).finish())
}

// A closing's count of rows, and its two totals.
fn totals(reply: Reply) -> Text {
  ["rows", "charged_change", "waived_change"].map(name => reply.json_at(name)).join(" ")
}

fn refusal(reply: Reply) -> Text { "{reply.status()} {reply.text_at("error")}" }

fn restart_in(zone: Str) {
  kill()
  start(["TIME_ZONE={zone}"])
}

test "each closing bills the fines since the last, and they're listed newest first" with scenarios {
  with_server(() => {
    (staff, north) = open_library()
    for (item, day) in [("d1", 12), ("d2", 10), ("d3", 14)] { return_on(north, item, day) }

    began = Moment.from_ms(checkpoint().at)
    first = close_through(staff, "2026-12-13")
    expect first.status() == 201 and first.text_at("through") == "2026-12-13"
    expect time.parse(first.text_at("closed_at")) is some(at) and began <= at < began + 1s
    expect totals(first) == "1 0.50 0.00"
    expect totals(close_through(staff, "2026-12-14")) == "1 1.00 0.00"
    expect totals(close_through(staff, "2026-12-20")) == "0 0.00 0.00"

    page = staff.get("/closings?limit=2")
    expect page.int_at("items.size") == 2
    expect [0, 1].map(i => page.text_at("items.{i}.through")) == ["2026-12-20", "2026-12-14"]
    rest = staff.get("/closings?limit=2&from={page.text_at("next")}")
    expect rest.body == `{"items":[` + first.body + `],"next":null}`
  })
}

test "a date has to be later than the last closing's, and to have ended" with scenarios {
  with_server(() => {
    (staff, north) = open_library()
    expect close_through(staff, "2026-12-14").status() == 201
    for date in ["2026-12-14", "2026-12-13", "0000-01-01"] {
      expect refusal(close_through(staff, date)) == "409 already_closed"
    }

    for date in ["2027-03-01", "2027-03-02", "9999-12-31"] {
      expect refusal(close_through(staff, date)) == "409 not_over"
    }

    expect close_through(staff, "2026-02-30").status() == 400
    expect staff.post("/closings", "\{}").status() == 400
    expect close_through(north, "2026-12-15").status() == 401
    expect north.get("/closings").status() == 401
    expect staff.get("/closings").int_at("items.size") == 1
  })
}

test "a date ends at the library's own midnight" with scenarios {
  with_server(() => {
    restart_in("America/Chicago")
    staff = log_in("admin")
    set_clock("2027-03-02T05:59:59Z")
    expect refusal(close_through(staff, "2027-03-01")) == "409 not_over"
    set_clock("2027-03-02T06:00:00Z")
    expect close_through(staff, "2027-03-01").status() == 201

    // It's still March 1 there.
    restart_in("Pacific/Honolulu")
    expect refusal(close_through(staff, "2027-03-01")) == "409 already_closed"
  })
}
