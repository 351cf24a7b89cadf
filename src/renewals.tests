import json
import tasks
import time
import server/scenarios { Reply, TestClient, checkpoint, kill, start, wait }
import ./scene {
  add_downtime, Dates, february, from_now, lend, log_in, open_with_overdue, place_hold, post_scans,
  queue, refusal, restart_in, scan_at, set_clock, sheet_rows, shelve, with_fast_clock, with_server,
}

// Asks for a due date in 2027, written as "02-15".
fn renew_until(client: TestClient, due: Str, item: Str = "d1") -> Reply {
  client.post("/items/{item}/renewals", json.object().put("due", "2027-{due}").finish())
}

// Scans d1, and returns that for the kiosk to post.
fn drop_in(sequence: Int = 1) -> Text {
  wait(1s)
  at = Moment.from_ms(checkpoint().at)
  wait(1s)
  scan_at(sequence, "d1", "{at}")
}

fn post_scan(kiosk: TestClient, scan: Text) {
  expect post_scans(kiosk, [scan]).text_at("results.0.outcome") == "recorded"
}

// The due date of d1's last loan, and then its overdue and waived days, and its two amounts.
fn outcome(staff: TestClient) -> Text {
  listed = staff.get("/items/d1/loans")
  fine = ["overdue_days", "waived_days", "charged", "waived"].map(
    name => listed.json_at("items.0.fine.{name}")
  )
  "{listed.text_at("items.0.due")} {fine.join(" ")}"
}

test "a renewed loan is the same loan, and isn't overdue until its new date" with scenarios {
  with_server(() => {
    (staff, north) = open_with_overdue("d1")
    was = staff.get("/items/d1/loans").json_at("items.0")
    renewed = renew_until(staff, "03-06")
    expect renewed.status() == 200 and renewed.text_at("status") == "out"
    expect renewed.body == was.replace("2027-02-10", "2027-03-06")
    for path in ["/items/d1/loans", "/patrons/ann/loans"] {
      listed = staff.get(path)
      expect listed.int_at("items.size") == 1 and listed.json_at("items.0") == renewed.body
    }

    post_scan(north, drop_in())
    expect outcome(staff) == "2027-03-06 0 0 0.00 0.00"
    expect sheet_rows(staff.get("/fines/2027-02-20")).is_empty()
  })
}

test "a new date that has passed lets off some days, and is on sheets and closings" with scenarios {
  with_server(() => {
    (staff, north) = open_with_overdue("d1")
    expect renew_until(staff, "02-17").status() == 200
    post_scan(north, drop_in())
    expect outcome(staff) == "2027-02-17 3 0 0.75 0.00"
    expect sheet_rows(staff.get("/fines/2027-02-20")) is [row]
      and row[6..].join(",") == "2027-02-17,3,0,0.75,0.00"

    set_clock("2027-02-21T12:00:00Z")
    clerk = log_in("admin")
    expect clerk.post("/closings", `{"through":"2027-02-20"}`).status() == 201
    expect sheet_rows(clerk.get("/closings/2027-02-20")) is [row]
      and row[0] == "new"
      and row[7..].join(",") == "2027-02-17,3,0,0.75,0.00,2027-01-21 12:00:00,0.75,0.00"
  })
}

test "a loan keeps its terms through several renewals and a restart" with scenarios {
  with_server(() => {
    (staff, north) = open_with_overdue("d1")
    expect staff.put("/classes/book", `{"daily_fine":1,"cap":10}`).status() == 200
    for due in ["02-14", "02-16"] { expect renew_until(staff, due).status() == 200 }
    kill()
    start([])
    post_scan(north, drop_in())
    expect outcome(staff) == "2027-02-16 4 0 1.00 0.00"
  })
}

test "downtime only waives days after the new date" with scenarios {
  with_server(() => {
    (staff, north) = open_with_overdue("d1")
    expect add_downtime(staff, "north", february("12T00:00"), february("18T00:00")).status() == 201
    expect renew_until(staff, "02-15").status() == 200
    post_scan(north, drop_in())
    expect outcome(staff) == "2027-02-15 5 2 0.75 0.50"
  })
}

test "anyone else's hold stops a renewal, whether it's waiting or ready" with scenarios {
  with_server(() => {
    (staff, _) = open_with_overdue("d1")
    _ = place_hold(staff, "bo")
    expect refusal(renew_until(staff, "02-21")) == "409 on_hold"
    shelve(staff, "d4", "dune")
    expect queue(staff) == "bo:d4" and refusal(renew_until(staff, "02-21")) == "409 on_hold"
    expect refusal(renew_until(staff, "02-10")) == "409 on_hold"

    expect lend(staff, "d4", "bo", from_now).status() == 201
    _ = place_hold(staff, "ann")
    expect renew_until(staff, "02-21").status() == 200 and queue(staff) == "ann"

    // It makes no difference that the borrower is ahead of them.
    _ = place_hold(staff, "cy")
    expect refusal(renew_until(staff, "02-22")) == "409 on_hold"
    shelve(staff, "d1", "emma")
    expect renew_until(staff, "02-22").status() == 200
  })
}

test "a copy that isn't out can't be renewed" with scenarios {
  with_server(() => {
    (staff, north) = open_with_overdue("d1")
    post_scan(north, drop_in())
    _ = place_hold(staff, "bo")
    for item in ["d1", "d2"] {
      expect refusal(renew_until(staff, "02-21", item)) == "409 not_out"
    }

    expect renew_until(staff, "02-21", "d9").status() == 404
    expect outcome(staff) == "2027-02-10 10 0 2.50 0.00"
  })
}

test "a renewal needs staff, and a date that's later than the present one" with scenarios {
  with_server(() => {
    (staff, north) = open_with_overdue("d1")
    for due in ["02-10", "02-09"] { expect refusal(renew_until(staff, due)) == "409 not_later" }
    expect renew_until(staff, "02-30").status() == 400
    expect staff.post("/items/d1/renewals", "\{}").status() == 400
    expect renew_until(north, "02-21").status() == 401
    expect staff.get("/items/d1/loans").text_at("items.0.due") == "2027-02-10"

    expect renew_until(staff, "02-15").status() == 200
    for due in ["02-15", "02-12"] { expect refusal(renew_until(staff, due)) == "409 not_later" }
  })
}

test "only a copy's latest loan is renewed" with scenarios {
  with_server(() => {
    (staff, _) = open_with_overdue("d1")
    expect lend(staff, "d1", "bo", Dates(none, due: "2027-02-21")).status() == 201
    renewed = renew_until(staff, "03-06")
    expect renewed.status() == 200 and renewed.text_at("patron") == "bo"
    expect renewed.text_at("due") == "2027-03-06"
    anns = staff.get("/patrons/ann/loans")
    expect anns.text_at("items.0.status") == "unscanned"
    expect anns.text_at("items.0.due") == "2027-02-10"
  })
}

test "a loan can be renewed until the last dates that there are" with scenarios {
  with_server(() => {
    (staff, north) = open_with_overdue("d1")
    due = each("9999-12-30", "9999-12-31")
    restart_in(each("Pacific/Kiritimati", "Pacific/Pago_Pago"))
    expect staff.post("/items/d1/renewals", json.object().put("due", due).finish()).status() == 200
    post_scan(north, drop_in())
    expect outcome(staff) == "{due} 0 0 0.00 0.00"
  })
}

test "a renewal that's made after the book came back doesn't count, whenever the scan arrives"
    with scenarios {
  with_server(() => {
    (staff, north) = open_with_overdue("d1")
    expect renew_until(staff, "02-12").status() == 200
    queued = drop_in()
    if each(true, false) {
      post_scan(north, queued)
      expect refusal(renew_until(staff, "03-06")) == "409 not_out"
    } else {
      expect renew_until(staff, "03-06").status() == 200
      kill()
      start([])
      post_scan(north, queued)
    }

    expect outcome(staff) == "2027-02-12 8 0 2.00 0.00"
    expect sheet_rows(staff.get("/fines/2027-02-20")) is [row]
      and row[6..].join(",") == "2027-02-12,8,0,2.00,0.00"
  })
}

fn shows_undone(loans: Reply) -> Bool { loans.contains("undone_renewal") }

test "a loan shows the renewal that its scan undid" with scenarios {
  with_server(() => {
    (staff, north) = open_with_overdue("d1")
    expect renew_until(staff, "02-16").status() == 200
    queued = drop_in()
    began = checkpoint().at
    expect not shows_undone(renew_until(staff, "03-06"))
    ended = checkpoint().at
    expect not shows_undone(staff.get("/items/d1/loans"))

    wait(1s)
    post_scan(north, queued)
    expect outcome(staff) == "2027-02-16 4 0 1.00 0.00"
    for path in ["/items/d1/loans", "/patrons/ann/loans"] {
      listed = staff.get(path)
      expect shows_undone(listed) and listed.text_at("items.0.undone_renewal.due") == "2027-03-06"
      expect time.parse(listed.text_at("items.0.undone_renewal.renewed_at")) is some(at)
        and began <= at.ms() <= ended
    }
  })
}

test "of several renewals that its scan undid, a loan shows the last" with scenarios {
  with_server(() => {
    (staff, north) = open_with_overdue("d1")
    queued = drop_in()
    for due in ["02-16", "03-06"] { expect renew_until(staff, due).status() == 200 }
    post_scan(north, queued)
    expect outcome(staff) == "2027-02-10 10 0 2.50 0.00"
    expect staff.get("/items/d1/loans").text_at("items.0.undone_renewal.due") == "2027-03-06"
  })
}

test "a renewal that was saved by a fast clock can be repeated once, and then counts"
    with scenarios {
  with_server(() => {
    (staff, north) = open_with_overdue("d1")
    with_fast_clock(() => expect renew_until(staff, "03-06").status() == 200)
    expect refusal(renew_until(staff, "03-05")) == "409 not_later"
    expect renew_until(staff, "03-06").status() == 200
    expect refusal(renew_until(staff, "03-06")) == "409 not_later"

    set_clock("2027-02-21T12:00:00Z")
    post_scan(north, drop_in())
    expect outcome(staff) == "2027-03-06 0 0 0.00 0.00"
    expect not shows_undone(staff.get("/items/d1/loans"))
  })
}

test "an earlier scan undoes the renewals since, and the next closing carries that" with scenarios {
  with_server(() => {
    (staff, north) = open_with_overdue("d1")
    queued = drop_in(1)
    expect renew_until(staff, "02-17").status() == 200
    post_scan(north, drop_in(2))

    set_clock("2027-02-22T12:00:00Z")
    clerk = log_in("admin")
    first = clerk.post("/closings", `{"through":"2027-02-20"}`)
    expect first.json_at("charged_change") == "0.75"
    sheet = clerk.get("/closings/2027-02-20").body

    post_scan(north, queued)
    expect clerk.post("/closings", `{"through":"2027-02-21"}`).status() == 201
    expect sheet_rows(clerk.get("/closings/2027-02-21")) is [row]
      and row[0] == "correction"
      and row[7..].join(",") == "2027-02-10,10,0,2.50,0.00,2027-01-21 12:00:00,1.75,0.00"
    expect clerk.get("/closings/2027-02-20").body == sheet
  })
}

test "however renewals race with each other or fail, the latest date that was given stands"
    with scenarios {
  with_server(() => {
    (staff, _) = open_with_overdue("d1")
    dates = ["02-14", "02-16", "02-16"]
    replies = simulate(() => tasks.map(dates, due => renew_until(staff, due)))

    due = staff.get("/items/d1/loans").text_at("items.0.due")
    expect replies[1..].count(reply => reply.end is :status(200)) <= 1
    for i, date in dates {
      if replies[i].end is :status(200) | :status(409) { expect due >= "2027-{date}" }
    }
  })
}

test "a queued scan gives the same fine, however it races with renewals" with scenarios {
  with_server(() => {
    (staff, north) = open_with_overdue("d1")
    queued = [drop_in()]
    _ = simulate(() => tasks.map_index(3, i => match i {
      0 => renew_until(staff, "02-14")
      1 => post_scans(north, queued)
      else => renew_until(staff, "03-06")
    }))

    expect post_scans(north, queued).status() == 200
    expect outcome(staff) == "2027-02-10 10 0 2.50 0.00"
  })
}
