import tasks
import time
import server/scenarios { TestClient, checkpoint, move_clock, power_loss, start, wait }
import ./scene {
  add_kiosk, Dates, form_queue, from_november, from_now, lend, place_hold, post_scans, queue,
  refusal, scan, scan_at, stock_library, with_fast_clock, with_server,
}

test "copies go to the queue by scan time, however late a scan arrives" with scenarios {
  with_server(() => {
    staff = stock_library()
    (north, south) = (add_kiosk(staff, "north"), add_kiosk(staff, "south"))
    form_queue(staff)

    _ = post_scans(north, [scan(1, "d1", "09T11:00"), scan(2, "d1", "09T12:00")])
    expect queue(staff) == "ann:d1 bo cy"
    _ = post_scans(south, [scan(1, "d2", "09T10:00")])
    expect queue(staff) == "ann:d2 bo:d1 cy"
  })
}

test "a tie goes by kiosk id, and then by sequence number" with scenarios {
  with_server(() => {
    staff = stock_library()
    form_queue(staff)
    _ = post_scans(add_kiosk(staff, "south"), [scan(1, "d1", "09T10:00")])
    _ = post_scans(add_kiosk(staff, "north"), [
      scan(10, "d2", "09T10:00"),
      scan(9, "d3", "09T10:00"),
    ])
    expect queue(staff) == "ann:d3 bo:d2 cy:d1"
  })
}

test "a copy is only lent to whoever's turn it is, whether or not its scan has arrived"
    with scenarios {
  with_server(() => {
    staff = stock_library()
    form_queue(staff)
    if each(true, false) {
      _ = post_scans(add_kiosk(staff, "north"), [scan(1, "d1", "09T10:00")])
    }

    for patron in ["bo", "di"] {
      expect refusal(lend(staff, "d1", patron, from_now)) == "409 on_hold"
    }

    expect lend(staff, "d1", "ann", from_now).status() == 201
    expect queue(staff) == "bo cy"
  })
}

test "a late scan doesn't free a copy that has gone out again" with scenarios {
  with_server(() => {
    staff = stock_library()
    form_queue(staff)
    _ = lend(staff, "d1", "ann", from_now)
    _ = post_scans(add_kiosk(staff, "north"), [scan(1, "d1", "09T10:00")])
    expect queue(staff) == "bo cy"
  })
}

// Leaves one copy on the shelf, d1, which was scanned on February 13. Ann's hold is ready, and Bo
// is waiting. Both were placed on March 1.
fn hold_returned_copy() -> TestClient {
  staff = stock_library()
  for item in ["d2", "d3"] { _ = lend(staff, item, "di") }
  _ = post_scans(add_kiosk(staff, "north"), [scan(1, "d1", "13T09:00")])
  for patron in ["ann", "bo"] { _ = place_hold(staff, patron) }
  expect queue(staff) == "ann:d1 bo"
  staff
}

test "recording a patron's old loan doesn't end a hold that they placed since" with scenarios {
  with_server(() => {
    staff = hold_returned_copy()
    expect lend(staff, "d1", "ann").text_at("status") == "returned"
    expect queue(staff) == "ann:d1 bo"
  })
}

test "an old loan is recorded and fined, though its copy is now kept for a hold" with scenarios {
  with_server(() => {
    staff = hold_returned_copy()
    expect lend(staff, "d1", "cy").status() == 201
    expect staff.get("/patrons/cy/loans").json_at("items.0.fine.charged") == "0.75"
    expect queue(staff) == "ann:d1 bo"
  })
}

test "a loan that's recorded late collects an earlier hold, whether or not its scan has arrived"
    with scenarios {
  with_server(() => {
    (staff, is_scan_first) = (hold_returned_copy(), each(true, false))
    south = add_kiosk(staff, "south")
    batch: List<Text> = [`{"sequence":1,"item":"d1","scanned_at":"2027-03-01T09:20:00Z"}`]
    wait(30m)

    if is_scan_first { _ = post_scans(south, batch) }
    dates = Dates("2027-03-01T09:10:00Z", due: "2027-03-10")
    expect lend(staff, "d1", "ann", dates).status() == 201
    _ = post_scans(south, batch)
    expect queue(staff) == "bo:d1"
  })
}

// Leaves Dune with only its first few copies.
fn stock_copies(count: Int) -> TestClient {
  staff = stock_library()
  _ = staff.put("/titles/emma", `{"name":"Emma"}`)
  for n in count + 1..=3 {
    _ = staff.put("/items/d{n}", `{"title":"emma","class":"book"}`)
  }

  staff
}

test "an old loan whose scan is still queued can't take the copy for its borrower's newer hold"
    with scenarios {
  with_server(() => {
    (staff, since) = (stock_copies(1), checkpoint())
    for patron in ["ann", "bo"] { _ = place_hold(staff, patron) }
    expect refusal(lend(staff, "d1", "ann", from_november)) == "409 on_hold"
    expect queue(staff) == "ann:d1 bo"

    _ = post_scans(add_kiosk(staff, "north"), [scan_at(1, "d1", "2026-12-18T10:00:00Z")])
    expect queue(staff) == "ann:d1 bo"
    expect lend(staff, "d1", "ann", from_november).json_at("fine.charged") == "2.00"
    expect queue(staff) == "ann:d1 bo"

    wait(1m)
    expect ["ann", "bo"].map(name => since.outgoing_calls("MAIL {name}@example.com").size) == [1, 0]
  })
}

test "an old loan of a spare copy leaves its borrower's newer hold, and a new loan collects it"
    with scenarios {
  with_server(() => {
    staff = stock_copies(2)
    _ = place_hold(staff, "ann")
    expect lend(staff, "d1", "ann", from_november).status() == 201
    expect queue(staff) == "ann:d2"
    expect lend(staff, "d2", "ann", from_now).status() == 201
    expect queue(staff) == ""
  })
}

test "a loan collects a hold from the very instant that it began, and no later one" with scenarios {
  with_server(() => {
    (staff, is_collected) = (stock_library(), each(true, false))
    placed_at = time.parse(place_hold(staff, "ann").text_at("placed_at")) else panic("it's a time")
    lent_at = if is_collected { placed_at } else { placed_at - 1ms }
    expect lend(staff, "d1", "ann", Dates("{lent_at}", due: "2027-03-10")).status() == 201
    expect queue(staff) == if is_collected { "" } else { "ann:d2" }
  })
}

test "a loan with no lent_at collects a hold that was placed by a fast clock" with scenarios {
  with_server(() => {
    staff = stock_library()
    with_fast_clock(() => for patron in ["ann", "bo", "cy"] { _ = place_hold(staff, patron) })
    expect queue(staff) == "ann:d1 bo:d2 cy:d3"
    expect lend(staff, "d1", "ann", from_now).status() == 201
    expect queue(staff) == "bo:d2 cy:d3"

    dates = Dates("2027-03-01T08:00:00Z", due: "2027-03-10")
    expect refusal(lend(staff, "d2", "bo", dates)) == "409 on_hold"
    expect refusal(lend(staff, "d2", "di", from_now)) == "409 on_hold"

    // The loan itself begins now, so a scan can return it before the fast clock's time comes.
    wait(1h)
    _ = post_scans(add_kiosk(staff, "north"), [scan_at(1, "d1", "2027-03-01T09:30:00Z")])
    expect staff.get("/items/d1/loans").text_at("items.0.status") == "returned"
  })
}

test "a copy that's no longer needed for one hold goes to the next" with scenarios {
  with_server(() => {
    staff = stock_library()
    form_queue(staff)
    _ = post_scans(add_kiosk(staff, "north"), [scan(1, "d1", "09T10:00")])
    expect staff.delete("/titles/dune/holds/ann").status() == 204
    expect queue(staff) == "bo:d1 cy"
    expect staff.delete("/titles/dune/holds/ann").status() == 404

    expect lend(staff, "d2", "bo", from_now).status() == 201
    expect place_hold(staff, "ann").status() == 201
    expect refusal(place_hold(staff, "cy")) == "409 already_held"
    expect queue(staff) == "cy:d1 ann"
  })
}

test "a copy on the shelf serves a hold, and only a spare one can go elsewhere" with scenarios {
  with_server(() => {
    staff = stock_library()
    _ = staff.put("/titles/emma", `{"name":"Emma"}`)
    (as_dune, as_emma) = (`{"title":"dune","class":"book"}`, `{"title":"emma","class":"book"}`)
    expect place_hold(staff, "ann").text_at("copy.item") == "d1"
    expect lend(staff, "d1", "di").status() == 201
    expect staff.put("/items/d2", as_emma).status() == 200
    expect refusal(staff.put("/items/d3", as_emma)) == "409 on_hold"

    _ = place_hold(staff, "bo")
    expect staff.put("/items/d1", as_dune).status() == 200
    expect queue(staff) == "ann:d3 bo"
    _ = staff.put("/items/d4", as_dune)
    expect queue(staff) == "ann:d3 bo:d4"
  })
}

test "a new hold goes to the back, even if the clock is set back during a power loss"
    with scenarios {
  with_server(() => {
    staff = stock_library()
    form_queue(staff)
    power_loss()
    move_clock(-48h)
    start([])
    expect place_hold(staff, "di").status() == 201
    expect queue(staff) == "ann bo cy di"
  })
}

test "when kiosks and staff act at once, the queue comes out the same" with scenarios {
  with_server(() => {
    staff = stock_library()
    (north, south) = (add_kiosk(staff, "north"), add_kiosk(staff, "south"))
    form_queue(staff)
    _ = simulate(
      only: [],
      () => tasks.all(
        () => post_scans(north, [scan(1, "d1", "09T11:00")]),
        () => post_scans(south, [scan(1, "d2", "09T10:00")]),
        () => staff.delete("/titles/dune/holds/ann"),
        () => place_hold(staff, "di"),
      ),
    )
    expect queue(staff) == "bo:d2 cy:d1 di"
  })
}
