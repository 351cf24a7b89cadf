import server/scenarios
import ./scene {
  add_downtime, add_kiosk, charged, december, february, from_february, from_november, lend,
  post_scans, restart_in, scan, scan_at, stock_library, with_server,
}

test "a fine goes by the time of the scan, and stops at the cap" with scenarios {
  with_server(() => {
    staff = stock_library()
    for item in ["d1", "d2", "d3"] { _ = lend(staff, item, "ann", from_february) }
    batch = [scan(1, "d1", "10T23:00"), scan(2, "d2", "13T08:00"), scan(3, "d3", "27T08:00")]
    _ = post_scans(add_kiosk(staff, "north"), batch)
    expect ["d1", "d2", "d3"].map(item => charged(staff, item)) == ["0.00", "0.75", "2.00"]
  })
}

test "downtime waives days at its own kiosk, whether it's recorded before or after the scan"
    with scenarios {
  with_server(() => {
    staff = stock_library()
    (north, south) = (add_kiosk(staff, "north"), add_kiosk(staff, "south"))
    for item in ["d1", "d2"] { _ = lend(staff, item, "ann", from_february) }

    _ = add_downtime(staff, "north", february("10T18:00"), february("12T12:00"))
    _ = post_scans(north, [scan(1, "d1", "14T08:00")])
    _ = post_scans(south, [scan(1, "d2", "14T08:00")])
    expect charged(staff, "d1") == "0.75"

    id = add_downtime(staff, "north", february("11T00:00"), february("14T00:00")).text_at("id")
    expect staff.get("/items/d1/loans").json_at("items.0.fine")
      == `{"overdue_days":4,"waived_days":3,"charged":0.25,"waived":0.75}`
    expect charged(staff, "d2") == "1.00"

    expect staff.delete("/kiosks/south/downtime/{id}").status() == 404
    expect staff.delete("/kiosks/north/downtime/{id}").status() == 204
    expect charged(staff, "d1") == "0.75"
    expect staff.get("/kiosks/north/downtime").int_at("items.size") == 1
  })
}

test "the last overdue day is waived if the kiosk was down when it began" with scenarios {
  with_server(() => {
    staff = stock_library()
    north = add_kiosk(staff, "north")
    expect add_downtime(staff, "north", december("10T17:00"), december("11T09:00")).status() == 201
    returns = [
      ("d1", "11T09:05", `{"overdue_days":1,"waived_days":1,"charged":0.00,"waived":0.25}`),
      ("d2", "12T00:00", `{"overdue_days":1,"waived_days":1,"charged":0.00,"waived":0.25}`),
      ("d3", "12T10:00", `{"overdue_days":2,"waived_days":0,"charged":0.50,"waived":0.00}`),
    ]
    for sequence, (item, at, fine) in returns {
      _ = lend(staff, item, "ann", from_november)
      _ = post_scans(north, [scan_at(sequence, item, december(at))])
      expect staff.get("/items/{item}/loans").json_at("items.0.fine") == fine
    }
  })
}

test "a window that ends at midnight doesn't waive the last day, but one that begins then does"
    with scenarios {
  with_server(() => {
    staff = stock_library()
    north = add_kiosk(staff, "north")
    expect add_downtime(staff, "north", december("10T17:00"), december("11T00:00")).status() == 201
    expect add_downtime(staff, "north", december("11T00:01"), december("11T09:00")).status() == 201
    _ = lend(staff, "d1", "ann", from_november)
    _ = post_scans(north, [scan_at(1, "d1", december("11T09:05"))])
    expect charged(staff, "d1") == "0.25"

    expect add_downtime(staff, "north", december("11T00:00"), december("11T00:01")).status() == 201
    expect charged(staff, "d1") == "0.00"
  })
}

test "an evening return is on time by the library's clocks" with scenarios {
  with_server(() => {
    staff = stock_library()
    restart_in("America/Chicago")
    for item in ["d1", "d2"] { _ = lend(staff, item, "ann", from_february) }
    _ = post_scans(add_kiosk(staff, "north"), [
      scan(1, "d1", "11T05:59"),
      scan(2, "d2", "11T06:01"),
    ])
    expect charged(staff, "d1") == "0.00" and charged(staff, "d2") == "0.25"
  })
}

test "a window needs a known kiosk, and has to end after it begins" with scenarios {
  with_server(() => {
    staff = stock_library()
    _ = add_kiosk(staff, "north")
    expect add_downtime(staff, "west", february("10T00:00"), february("11T00:00")).status() == 404
    expect add_downtime(staff, "north", february("10T00:00"), february("10T00:00")).status() == 400
  })
}
