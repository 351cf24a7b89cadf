import json
import tasks
import server/scenarios { Reply, TestClient, checkpoint }
import ./scene {
  add_downtime, add_kiosk, charged, Dates, december, from_november, lend, log_in, post_scans,
  refusal, restart_in, scan_at, set_cap, set_clock, sheet_rows, stock_library, with_server,
}

// Returns the staff and a kiosk. Ann has each copy, which was due on 2026-12-10.
fn open_library() -> (TestClient, TestClient) {
  staff = stock_library()
  set_cap(staff, "10")
  for item in ["d1", "d2", "d3"] {
    expect lend(staff, item, "ann", from_november).status() == 201
  }

  (staff, add_kiosk(staff, "north"))
}

// Posts a scan that was made at 10:00 on a day of December 2026. The day is its number too.
fn return_on(kiosk: TestClient, item: Str, day: Int) {
  reply = post_scans(kiosk, [scan_at(day, item, "2026-12-{day.zero_pad(2)}T10:00:00Z")])
  expect reply.text_at("results.0.outcome") == "recorded"
}

fn close_through(staff: TestClient, date: Str) -> Reply {
  staff.post("/closings", json.object().put("through", date).finish())
}

// A closing's count of rows, and its two totals.
fn totals(reply: Reply) -> Text {
  ["rows", "charged_change", "waived_change"].map(name => reply.json_at(name)).join(" ")
}

// Gives each row as its item, kind, charged, waived, charged_change and waived_change.
fn changes(sheet: Reply) -> List<Text> {
  sheet_rows(sheet).map(cells => {
    [cells[4].trim_prefix("'"), cells[0], cells[10], cells[11], cells[13], cells[14]].join(" ")
  })
}

// Closes the books, and returns the closing's rows.
fn bill_through(staff: TestClient, date: Str) -> List<Text> {
  expect close_through(staff, date).status() == 201
  changes(staff.get("/closings/{date}"))
}

// What an item's last loan has been billed, as charged and waived.
fn billed(staff: TestClient, item: Str) -> Text? {
  loans = staff.get("/items/{item}/loans")
  if not loans.contains("billed") { return none }
  ["charged", "waived"].map(name => loans.json_at("items.0.billed.{name}")).join(" ")
}

test "each closing bills the fines since the last, and they're listed newest first" with scenarios {
  with_server(() => {
    (staff, north) = open_library()
    for (item, day) in [("d1", 12), ("d2", 10), ("d3", 14)] { return_on(north, item, day) }

    began = Moment.from_ms(checkpoint().at)
    first = close_through(staff, "2026-12-13")
    expect first.status() == 201 and first.text_at("through") == "2026-12-13"
    expect time.parse(first.text_at("closed_at")) is some(at) and began <= at < began + 1s
    expect totals(first) == "1 0.50 0.00"
    expect totals(close_through(staff, "2026-12-14")) == "1 1.00 0.00"
    expect totals(close_through(staff, "2026-12-20")) == "0 0.00 0.00"

    expect changes(staff.get("/closings/2026-12-13")) == ["d1 new 0.50 0.00 0.50 0.00"]
    expect changes(staff.get("/closings/2026-12-14")) == ["d3 new 1.00 0.00 1.00 0.00"]
    expect changes(staff.get("/closings/2026-12-20")).is_empty()
    expect billed(staff, "d1") == "0.50 0.00" and billed(staff, "d2") is none
    expect staff.get("/patrons/ann/loans").body.count("billed") == 2

    page = staff.get("/closings?limit=2")
    expect page.int_at("items.size") == 2
    expect [0, 1].map(i => page.text_at("items.{i}.through")) == ["2026-12-20", "2026-12-14"]
    rest = staff.get("/closings?limit=2&from={page.text_at("next")}")
    expect rest.body == `{"items":[` + first.body + `],"next":null}`
  })
}

test "a date has to be later than the last closing's, and to have ended" with scenarios {
  with_server(() => {
    (staff, north) = open_library()
    expect close_through(staff, "2026-12-14").status() == 201
    for date in ["2026-12-14", "2026-12-13", "0000-01-01"] {
      expect refusal(close_through(staff, date)) == "409 already_closed"
      expect refusal(staff.get("/closings/{date}/preview")) == "409 already_closed"
    }

    for date in ["2027-03-01", "2027-03-02", "9999-12-31"] {
      expect refusal(close_through(staff, date)) == "409 not_over"
      expect refusal(staff.get("/closings/{date}/preview")) == "409 not_over"
    }

    expect close_through(staff, "2026-02-30").status() == 400
    expect staff.post("/closings", "\{}").status() == 400
    expect close_through(north, "2026-12-15").status() == 401
    for path in ["", "/2026-12-14", "/2026-12-15/preview"] {
      expect north.get("/closings{path}").status() == 401
    }

    for path in ["2026-12-13", "2026-02-30", "2026-02-30/preview"] {
      expect staff.get("/closings/{path}").status() == 404
    }

    expect staff.get("/closings").int_at("items.size") == 1
  })
}

test "a date ends at the library's own midnight" with scenarios {
  with_server(() => {
    restart_in("America/Chicago")
    staff = log_in("admin")
    set_clock("2027-03-02T05:59:59Z")
    expect refusal(close_through(staff, "2027-03-01")) == "409 not_over"
    set_clock("2027-03-02T06:00:00Z")
    expect close_through(staff, "2027-03-01").status() == 201

    // It's still March 1 there.
    restart_in("Pacific/Honolulu")
    expect refusal(close_through(staff, "2027-03-01")) == "409 already_closed"
  })
}

test "a fine whose scan comes after its day was closed is late" with scenarios {
  with_server(() => {
    (staff, north) = open_library()
    expect bill_through(staff, "2026-12-14").is_empty()
    return_on(north, "d2", 15)
    return_on(north, "d1", 12)

    expect totals(close_through(staff, "2026-12-15")) == "2 1.75 0.00"
    expect changes(staff.get("/closings/2026-12-15"))
      == ["d1 late 0.50 0.00 0.50 0.00", "d2 new 1.25 0.00 1.25 0.00"]
    expect changes(staff.get("/closings/2026-12-14")).is_empty()
    expect staff.get("/fines/2026-12-12").contains("d1")
  })
}

test "a window that's added or removed after a fine was billed corrects it" with scenarios {
  with_server(() => {
    (staff, north) = open_library()
    return_on(north, "d1", 14)
    expect bill_through(staff, "2026-12-14") == ["d1 new 1.00 0.00 1.00 0.00"]

    (from, until) = (december("11T00:00"), december("13T00:00"))
    window = add_downtime(staff, "north", from, until).text_at("id")
    expect charged(staff, "d1") == "0.50" and billed(staff, "d1") == "1.00 0.00"
    expect bill_through(staff, "2026-12-15") == ["d1 correction 0.50 0.50 -0.50 0.50"]
    expect staff.delete("/kiosks/north/downtime/{window}").status() == 204
    expect bill_through(staff, "2026-12-16") == ["d1 correction 1.00 0.00 0.50 -0.50"]

    mistake = add_downtime(staff, "north", from, until).text_at("id")
    expect staff.delete("/kiosks/north/downtime/{mistake}").status() == 204
    expect bill_through(staff, "2026-12-17").is_empty()
  })
}

test "a loan that turns out to have been on time is refunded" with scenarios {
  with_server(() => {
    (staff, north) = open_library()
    return_on(north, "d1", 14)
    expect bill_through(staff, "2026-12-14") == ["d1 new 1.00 0.00 1.00 0.00"]
    first = staff.get("/closings/2026-12-14").body

    return_on(north, "d1", 9)
    expect totals(close_through(staff, "2026-12-15")) == "1 -1.00 0.00"
    expect billed(staff, "d1") == "0.00 0.00"
    expect staff.get("/closings/2026-12-14").body == first

    // A ' before the refund would keep a spreadsheet from adding it.
    sheet = staff.get("/closings/2026-12-15")
    expect sheet.header("content-disposition").contains("closing-2026-12-15.csv")
    expect sheet.body.replace(`"`, "").lines() == [
      "kind,scanned_at,kiosk,sequence,item,patron,patron_name,due,overdue_days,waived_days,"
        + "charged,waived,lent_at,charged_change,waived_change",
      "correction,2026-12-09 10:00:00,north,9,'d1,ann,ann,2026-12-10,0,0,"
        + "0.00,0.00,2026-11-01 10:00:00,-1.00,0.00",
    ]
  })
}

test "a sheet outlasts a new name and a new time zone, which the next one goes by" with scenarios {
  with_server(() => {
    restart_in("America/Chicago")
    (staff, north) = open_library()
    _ = post_scans(north, [scan_at(1, "d1", "2026-12-12T02:00:00Z")])
    expect bill_through(staff, "2026-12-11") == ["d1 new 0.25 0.00 0.25 0.00"]
    (sheet, list) = (staff.get("/closings/2026-12-11").body, staff.get("/closings").body)
    expect sheet.contains("2026-12-11 20:00:00") and sheet.contains("2026-11-01 04:00:00")

    _ = staff.put("/patrons/ann", `{"name":"Anne","email":"ann@example.com"}`)
    restart_in("UTC")
    expect staff.get("/closings/2026-12-11").body == sheet and staff.get("/closings").body == list
    expect bill_through(staff, "2026-12-12") == ["d1 correction 0.50 0.00 0.25 0.00"]
    expect staff.get("/closings/2026-12-12").contains("Anne")
  })
}

test "a billed loan is covered even if a new time zone puts its scan after the closing"
    with scenarios {
  with_server(() => {
    restart_in("Pacific/Pago_Pago")
    (staff, north) = open_library()
    _ = post_scans(north, [scan_at(1, "d1", "2026-12-12T10:30:00Z")])
    expect bill_through(staff, "2026-12-11") == ["d1 new 0.25 0.00 0.25 0.00"]

    restart_in("Pacific/Kiritimati")
    expect staff.get("/fines/2026-12-13").contains("d1")
    expect bill_through(staff, "2026-12-12") == ["d1 correction 0.75 0.00 0.50 0.00"]
  })
}

test "each loan of a copy is billed apart, and a scan at midnight is on the day that begins"
    with scenarios {
  with_server(() => {
    (staff, north) = open_library()
    return_on(north, "d1", 12)
    dates = Dates("2026-12-12T11:00:00Z", due: "2026-12-13")
    expect lend(staff, "d1", "bo", dates).status() == 201
    _ = post_scans(north, [scan_at(15, "d1", "2026-12-15T00:00:00Z")])

    expect bill_through(staff, "2026-12-14") == ["d1 new 0.50 0.00 0.50 0.00"]
    expect bill_through(staff, "2026-12-15") == ["d1 new 0.25 0.00 0.25 0.00"]
    expect staff.get("/closings/2026-12-14").contains("ann")
    bos = staff.get("/closings/2026-12-15")
    expect bos.contains("bo") and bos.contains("2026-12-12 11:00:00")
  })
}

test "a preview saves nothing, and is the sheet that closing gives" with scenarios {
  with_server(() => {
    (staff, north) = open_library()
    return_on(north, "d1", 12)
    previews = [0, 1].map(_ => staff.get("/closings/2026-12-13/preview"))
    expect previews.all(it => changes(it) == ["d1 new 0.50 0.00 0.50 0.00"])
    expect staff.get("/closings").int_at("items.size") == 0 and billed(staff, "d1") is none

    _ = close_through(staff, "2026-12-13")
    expect staff.get("/closings/2026-12-13").bytes() == previews[0].bytes()
  })
}

test "a patron's name can't run as a formula in a closing's sheet" with scenarios {
  with_server(() => {
    (staff, north) = open_library()
    _ = staff.put("/patrons/ann", `{"name":"=1+1","email":"ann@example.com"}`)
    return_on(north, "d1", 12)
    _ = close_through(staff, "2026-12-13")
    expect staff.get("/closings/2026-12-13").contains("'=1+1")
  })
}

// Two clerks close the same date and one the next, while an earlier scan and a window arrive.
test "whatever races with a closing or fails during it, nothing is billed twice or missed"
    with scenarios {
  with_server(() => {
    (staff, north) = open_library()
    for (item, day) in [("d1", 14), ("d2", 13)] { return_on(north, item, day) }
    earlier = [scan_at(12, "d1", "2026-12-12T10:00:00Z")]
    (from, until) = (december("11T00:00"), december("12T00:00"))
    dates = ["2026-12-14", "2026-12-14", "2026-12-15"]
    replies = simulate(() => tasks.map_index(5, i => match i {
      3 => post_scans(north, earlier)
      4 => add_downtime(staff, "north", from, until)
      else => close_through(staff, dates[i])
    }))

    expect replies[..2].count(reply => reply.end is :status(201)) <= 1
    for i, date in dates {
      if replies[i].end is :status(201) {
        expect changes(staff.get("/closings/{date}")).size == replies[i].int_at("rows")
      }
    }

    _ = post_scans(north, earlier)
    _ = add_downtime(staff, "north", from, until)
    expect close_through(staff, "2026-12-16").status() == 201

    closings = staff.get("/closings")
    all_rows = List
      .filled_by(closings.int_at("items.size"), i => {
        changes(staff.get("/closings/{closings.text_at("items.{i}.through")}"))
      })
      .flat_map(sheet => sheet)
    for (item, owed) in [("d1", "0.25 0.25"), ("d2", "0.50 0.25")] {
      own = all_rows.filter(row => row.starts_with(item))
      expect "{column_total(own, 4)} {column_total(own, 5)}" == owed and billed(staff, item) == owed
      expect own.count(row => not row.contains("correction")) == 1
    }
  })
}

fn column_total(listed: [Text], column: Int) -> Money {
  listed.sum(row => Money.read(row.split(' ').list()[column]) else panic("that's an amount"))
}
