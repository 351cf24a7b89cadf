import tasks
import server/saved_state
import server/scenarios { TestClient, kill, start }
import ./state { Hold, Item, Patron, Scan }
import ./scene {
  add_kiosk, charged, Dates, february, from_february, from_november, from_now, lend, log_in,
  post_scans, refusal, restart_in, scan, scan_at, set_cap, set_clock, stock_library,
  with_fast_clock, with_server,
}

const a_day_later = Dates { ..from_february, lent_at: february("02T10:00") }

test "a loan is listed for its item and its patron, newest first" with scenarios {
  with_server(() => {
    staff = stock_library()
    expect lend(staff, "d2", "ann", from_february).status() == 201
    expect lend(staff, "d1", "ann", a_day_later).status() == 201
    expect lend(staff, "d1", "bo", Dates(none, due: "2027-03-01")).status() == 201

    expect staff.get("/items/d1/loans").text_at("items.0.patron") == "bo"
    first = staff.get("/patrons/ann/loans?limit=1")
    expect first.text_at("items.0.lent_at") == february("02T10:00")
    rest = staff.get("/patrons/ann/loans?from={first.text_at("next")}")
    expect rest.int_at("items.size") == 1 and rest.text_at("items.0.item") == "d2"
  })
}

test "a loan that's sent twice is made once with an idempotency key, and twice without"
    with scenarios {
  with_server(() => {
    staff = stock_library()
    repeater = staff.with_header("idempotency-key", "once")
    first = lend(repeater, "d1", "bo", from_now)
    start([])
    again = lend(repeater, "d1", "bo", from_now)
    expect first.status() == 201 and again.status() == 201 and again.body == first.body
    expect staff.get("/items/d1/loans").int_at("items.size") == 1
    expect refusal(lend(repeater, "d1", "cy", from_now)) == "409 key_reused"

    expect lend(staff, "d1", "bo", from_now).status() == 201
    listed = staff.get("/items/d1/loans")
    expect listed.int_at("items.size") == 2
    expect [0, 1].map(i => listed.text_at("items.{i}.status")) == ["out", "unscanned"]
  })
}

test "a loan keeps the terms that it began with" with scenarios {
  with_server(() => {
    staff = stock_library()
    _ = lend(staff, "d1", "ann")
    _ = staff.put("/classes/book", `{"daily_fine":9,"cap":99}`)
    expect staff.get("/items/d1/loans").json_at("items.0.terms.cap") == "2.00"
    expect lend(staff, "d2", "ann").json_at("terms.cap") == "99.00"
  })
}

test "a loan that's recorded during a fine-free week keeps its cap of 0" with scenarios {
  with_server(() => {
    staff = stock_library()
    set_cap(staff, "0")
    _ = lend(staff, "d1", "ann")
    set_cap(staff, "10")

    set_clock("2027-03-01T12:00:00Z")
    _ = post_scans(add_kiosk(staff, "north"), [scan_at(1, "d1", "2027-03-01T11:00:00Z")])
    expect charged(staff, "d1") == "0.00"
  })
}

test "a fine stops at its class's cap, even if that was lowered during the loan" with scenarios {
  with_server(() => {
    staff = stock_library()
    _ = lend(staff, "d1", "ann")
    lower = `{"daily_fine":0.25,"cap":1}`
    if each(true, false) {
      expect staff.put("/classes/book", lower).status() == 200
    } else {
      expect staff.put("/classes/junior", lower).status() == 200
      expect staff.put("/items/d1", `{"title":"dune","class":"junior"}`).status() == 200
    }

    expect staff.get("/items/d1/loans").json_at("items.0.terms.cap") == "1.00"
    _ = post_scans(add_kiosk(staff, "north"), [scan_at(1, "d1", "2027-03-01T09:01:00Z")])
    loans = staff.get("/items/d1/loans")
    expect loans.json_at("items.0.fine.charged") == "1.00"
    expect loans.json_at("items.0.terms.cap") == "1.00"
    expect staff.get("/fines/2027-03-01").contains(`"19","0","1.00","0.00"`)
  })
}

// Lends each copy in November, with a cap of 10.00, and leaves the clock at January 20. The copies
// are catalogued either before they're lent, or only in January.
fn lend_all_in_november() -> TestClient {
  set_clock(each("2026-10-01T09:00:00Z", "2027-01-19T09:00:00Z"))
  set_cap(stock_library(), "10")
  set_clock("2027-01-20T09:00:00Z")
  staff = log_in("admin")
  for item in ["d1", "d2", "d3"] {
    expect lend(staff, item, "ann", from_november).status() == 201
  }

  staff
}

test "a later change to a cap or a class leaves a fine and its sheet as they were" with scenarios {
  with_server(() => {
    staff = lend_all_in_november()
    _ = post_scans(add_kiosk(staff, "north"), [scan_at(1, "d1", "2026-12-18T10:00:00Z")])
    (loans, sheet) = (staff.get("/items/d1/loans").body, staff.get("/fines/2026-12-18").body)
    expect charged(staff, "d1") == "2.00"

    set_cap(staff, "0")
    expect charged(staff, "d1") == "2.00" and staff.get("/fines/2026-12-18").body == sheet

    set_cap(staff, "10")
    set_cap(staff, "1", class: "junior")
    expect staff.put("/items/d1", `{"title":"dune","class":"junior"}`).status() == 200
    expect staff.get("/items/d1/loans").body == loans
  })
}

test "a fine stops at the cap that was in force at its scan, whenever that arrives" with scenarios {
  with_server(() => {
    staff = lend_all_in_november()
    north = add_kiosk(staff, "north")
    set_cap(staff, "1")
    set_clock("2027-01-20T11:00:00Z")
    _ = post_scans(north, [scan_at(2, "d2", "2027-01-20T10:00:00Z")])

    set_cap(staff, "10")
    kill()
    start([])
    _ = post_scans(north, [
      scan_at(1, "d1", "2026-12-18T10:00:00Z"),
      scan_at(3, "d3", "2027-01-20T10:00:00Z"),
    ])
    expect ["d1", "d2", "d3"].map(item => charged(staff, item)) == ["2.00", "1.00", "1.00"]
  })
}

test "a change to a cap or a class alters no fine, even if the clock has been set back"
    with scenarios {
  with_server(() => {
    staff = lend_all_in_november()
    north = add_kiosk(staff, "north")
    set_cap(staff, "1", class: "junior")
    set_clock("2027-01-20T11:00:00Z")
    _ = post_scans(north, [scan_at(1, "d1", "2027-01-20T10:00:00Z")])

    set_clock("2027-01-20T08:00:00Z")
    set_cap(staff, "0")
    expect staff.put("/items/d1", `{"title":"dune","class":"junior"}`).status() == 200
    expect charged(staff, "d1") == "10.00"

    set_clock("2027-01-20T11:00:00Z")
    _ = post_scans(north, [scan_at(2, "d2", "2027-01-20T10:01:00Z")])
    expect charged(staff, "d2") == "0.00"
  })
}

test "a cap or a class that was saved by a fast clock counts once it's saved again" with scenarios {
  with_server(() => {
    set_clock("2027-02-20T12:00:00Z")
    staff = stock_library()
    (path, body): (Str, Str) = each(
      ("/classes/book", `{"daily_fine":0.25,"cap":1}`),
      ("/items/d1", `{"title":"dune","class":"junior"}`),
    )
    set_cap(staff, "10")
    set_cap(staff, "1", class: "junior")
    expect lend(staff, "d1", "ann").status() == 201
    with_fast_clock(() => expect staff.put(path, body).status() == 200)
    expect staff.put(path, body).status() == 200

    set_clock("2027-02-21T12:00:00Z")
    _ = post_scans(add_kiosk(staff, "north"), [scan(1, "d1", "21T12:00")])
    expect staff.get("/items/d1/loans").int_at("items.0.fine.overdue_days") == 11
    expect charged(staff, "d1") == "1.00"
  })
}

test "saving a cap or a class again alters no fine from while the clock was ahead" with scenarios {
  with_server(() => {
    staff = lend_all_in_november()
    (north, junior) = (add_kiosk(staff, "north"), `{"title":"dune","class":"junior"}`)
    with_fast_clock(() => {
      _ = post_scans(north, [scan_at(1, "d1", "2027-01-27T08:00:00Z")])
      set_cap(staff, "0")
      set_cap(staff, "1", class: "junior")
      expect staff.put("/items/d1", junior).status() == 200
    })

    set_cap(staff, "0")
    expect staff.put("/items/d1", junior).status() == 200
    expect charged(staff, "d1") == "10.00"
  })
}

test "a loan that can't have happened is refused" with scenarios {
  with_server(() => {
    staff = stock_library()
    expect lend(staff, "d9", "ann").text_at("field") == "item"
    expect lend(staff, "d1", "zed").text_at("field") == "patron"
    expect lend(staff, "d1", "ann", Dates(february("11T10:00"), due: "2027-02-10")).status() == 400
    for year in ["0027", "2028"] {
      dates = Dates("{year}-01-01T00:00:00Z", due: "2028-02-01")
      expect lend(staff, "d1", "ann", dates).status() == 400
    }

    expect lend(staff, "d1", "ann", a_day_later).status() == 201
    expect refusal(lend(staff, "d1", "bo", a_day_later)) == "409 overlaps"
    expect refusal(lend(staff, "d1", "bo", from_february)) == "409 overlaps"
  })
}

test "a loan can begin from the year 2000 in UTC, whatever its offset is" with scenarios {
  with_server(() => {
    staff = stock_library()
    starts = [
      "0000-01-01T00:00:00+01:00",
      "1999-12-31T23:59:59.999999Z",
      "2000-01-01T00:30:00+01:00",
      "1999-12-31T23:00:00-01:00",
    ]
    expect starts.map(at => lend(staff, "d1", "ann", Dates(at, due: "2000-02-01")).status())
      == [400, 400, 400, 201]
  })
}

test "a due date is in the library's time zone" with scenarios {
  with_server(() => {
    staff = stock_library()
    restart_in("America/Chicago")
    that_evening = Dates(february("11T02:00"), due: "2027-02-10")
    expect lend(staff, "d1", "ann", that_evening).status() == 201
  })
}

fn one_copy() -> State {
  var library = State {}
  library.classes.put("book", Terms { daily_fine: 0.25, cap: 2 })
  library.items.put("d1", Item { title: "dune", class: "book" })
  library.patrons.put("ann", Patron { name: "Ann", email: "ann@example.com" })
  library
}

test "a lent_at of this very instant is before a hold that a fast clock placed" {
  now = Moment.epoch()
  var library = one_copy(), tx = saved_state.fake_tx("kim", now)
  library.holds.put(("dune", "1"), Hold { patron: "ann", placed_at: now + 1h, is_ready: true })
  expect start_loan(
    edit library,
    edit tx,
    "d1",
    "ann",
    LoanStart(now, now),
    time.date(now),
  ) fails error.Error { status: 409, .. }

  _ = start_loan(edit library, edit tx, "d1", "ann", LoanStart(none, now), time.date(now))
  expect not library.holds.has(("dune", "1"))
}

// A kiosk has read the one copy 50,000 times, once a second from the start of 1970.
fn much_scanned() -> State {
  var library = one_copy()
  for sequence in 0..50_000 {
    at = Moment.epoch() + 1s * sequence
    library.scans.put(("north", sequence), Scan { item: "d1", scanned_at: at, received_at: at })
  }

  library
}

test "finding a new loan's return doesn't list all of its copy's scans" {
  library = much_scanned()
  tasks.isolated(limits: tasks.Limits { memory: 256 << 10 }, () => {
    expect first_scan_after(library, "d1", Moment.epoch() + 24h) is none
  })
}

// A hundred loans take a few milliseconds, unless each of them walks the scans on either side.
test "a loan's cost doesn't grow with its copy's scans, wherever among them it begins" {
  (library, now) = (much_scanned(), Moment.epoch() + 24h)
  lent_at = Moment.epoch() + 1s * each(-1, 25_000, 50_000)
  tasks.isolated(limits: tasks.Limits { cpu: :total(300ms) }, () => {
    for _ in 0..100 {
      var after = copy library, tx = saved_state.fake_tx("kim", now)
      loan = start_loan(edit after, edit tx, "d1", "ann", LoanStart(lent_at, now), time.date(now))
      next = if lent_at < Moment.epoch() + 49_999s { some(lent_at + 1s) } else { none }
      expect loan.returned?.scanned_at == next
    }
  })
}
