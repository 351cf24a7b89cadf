import json
import server/scenarios { TestClient, kill, start }
import ./scene {
  add_downtime, add_kiosk, charged, lend, lend_in_november, post_scans, scan, scan_at,
  stock_library, with_server,
}

test "a fine goes by the time of the scan, and stops at the cap" with scenarios {
  with_server(() => {
    staff = stock_library()
    for item in ["d1", "d2", "d3"] { _ = lend(staff, item, "ann", due: "10") }
    batch = [scan(1, "d1", "10T23:00"), scan(2, "d2", "13T08:00"), scan(3, "d3", "27T08:00")]
    _ = post_scans(add_kiosk(staff, "north"), batch)
    expect ["d1", "d2", "d3"].map(item => charged(staff, item)) == ["0.00", "0.75", "2.00"]
  })
}

test "downtime waives days at its own kiosk, whether it's recorded before or after the scan"
    with scenarios {
  with_server(() => {
    staff = stock_library()
    (north, south) = (add_kiosk(staff, "north"), add_kiosk(staff, "south"))
    for item in ["d1", "d2"] { _ = lend(staff, item, "ann", due: "10") }

    _ = add_downtime(staff, "north", "10T18:00", "12T12:00")
    _ = post_scans(north, [scan(1, "d1", "14T08:00")])
    _ = post_scans(south, [scan(1, "d2", "14T08:00")])
    expect charged(staff, "d1") == "0.75"

    id = add_downtime(staff, "north", "11T00:00", "14T00:00").text_at("id")
    expect staff.get("/items/d1/loans").json_at("items.0.fine")
      == `{"overdue_days":4,"waived_days":3,"charged":0.25,"waived":0.75}`
    expect charged(staff, "d2") == "1.00"

    expect staff.delete("/kiosks/south/downtime/{id}").status() == 404
    expect staff.delete("/kiosks/north/downtime/{id}").status() == 204
    expect charged(staff, "d1") == "0.75"
    expect staff.get("/kiosks/north/downtime").int_at("items.size") == 1
  })
}

// A time in December 2026, written as "05T09:30".
fn december(day_and_time: Str) -> Text { "2026-12-{day_and_time}:00Z" }

fn add_outage(staff: TestClient, from: Str, until: Str) {
  window = json.object().put("from", december(from)).put("until", december(until))
  expect staff.post("/kiosks/north/downtime", window.finish()).status() == 201
}

test "the last overdue day is waived if the kiosk was down when it began" with scenarios {
  with_server(() => {
    staff = stock_library()
    north = add_kiosk(staff, "north")
    add_outage(staff, "10T17:00", "11T09:00")
    returns = [
      ("d1", "11T09:05", `{"overdue_days":1,"waived_days":1,"charged":0.00,"waived":0.25}`),
      ("d2", "12T00:00", `{"overdue_days":1,"waived_days":1,"charged":0.00,"waived":0.25}`),
      ("d3", "12T10:00", `{"overdue_days":2,"waived_days":0,"charged":0.50,"waived":0.00}`),
    ]
    for sequence, (item, at, fine) in returns {
      _ = lend_in_november(staff, item)
      _ = post_scans(north, [scan_at(sequence, item, december(at))])
      expect staff.get("/items/{item}/loans").json_at("items.0.fine") == fine
    }
  })
}

test "a window that ends at midnight doesn't waive the last day, but one that begins then does"
    with scenarios {
  with_server(() => {
    staff = stock_library()
    north = add_kiosk(staff, "north")
    add_outage(staff, "10T17:00", "11T00:00")
    add_outage(staff, "11T00:01", "11T09:00")
    _ = lend_in_november(staff, "d1")
    _ = post_scans(north, [scan_at(1, "d1", december("11T09:05"))])
    expect charged(staff, "d1") == "0.25"

    add_outage(staff, "11T00:00", "11T00:01")
    expect charged(staff, "d1") == "0.00"
  })
}

test "an evening return is on time by the library's clocks" with scenarios {
  with_server(() => {
    staff = stock_library()
    kill()
    start(["TIME_ZONE=America/Chicago"])
    for item in ["d1", "d2"] { _ = lend(staff, item, "ann", due: "10") }
    _ = post_scans(add_kiosk(staff, "north"), [
      scan(1, "d1", "11T05:59"),
      scan(2, "d2", "11T06:01"),
    ])
    expect charged(staff, "d1") == "0.00" and charged(staff, "d2") == "0.25"
  })
}

test "a window needs a known kiosk, and has to end after it begins" with scenarios {
  with_server(() => {
    staff = stock_library()
    _ = add_kiosk(staff, "north")
    expect add_downtime(staff, "west", "10T00:00", "11T00:00").status() == 404
    expect add_downtime(staff, "north", "10T00:00", "10T00:00").status() == 400
  })
}
