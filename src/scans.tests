import json
import tasks
import server/scenarios { Reply, TestClient, anonymous, checkpoint, power_loss, start, wait }
import ./scene {
  add_kiosk, charged, Dates, february, from_november, from_now, lend, open_with_overdue, post_scans,
  refusal, scan, scan_at, stock_library, unknown_barcode_lines, with_server,
}

fn outcomes(reply: Reply) -> List<Text> {
  List.filled_by(reply.int_at("results.size"), i => reply.text_at("results.{i}.outcome"))
}

// Says when and where an item's last loan was returned, or the one that's `back` before that.
fn return_of(staff: TestClient, item: Str, back: Int = 0) -> (Text, Text) {
  loans = staff.get("/items/{item}/loans")
  (loans.text_at("items.{back}.returned.scanned_at"), loans.text_at("items.{back}.returned.kiosk"))
}

test "the first scan returns a loan, even if it's the last to arrive" with scenarios {
  with_server(() => {
    staff = stock_library()
    (north, south) = (add_kiosk(staff, "north"), add_kiosk(staff, "south"))
    expect lend(staff, "d1", "ann").text_at("status") == "out"

    _ = post_scans(south, [scan(1, "d1", "14T09:00")])
    expect return_of(staff, "d1") == (february("14T09:00"), "south")
    _ = post_scans(north, [scan(2, "d1", "15T09:00"), scan(1, "d1", "12T09:00")])
    expect return_of(staff, "d1") == (february("12T09:00"), "north")
  })
}

test "a late scan returns the loan that it was made during, and not the next patron's"
    with scenarios {
  with_server(() => {
    staff = stock_library()
    north = add_kiosk(staff, "north")
    _ = lend(staff, "d1", "ann")
    _ = lend(staff, "d1", "bo", Dates(february("08T10:00"), due: "2027-02-20"))
    expect staff.get("/items/d1/loans").text_at("items.1.status") == "unscanned"

    _ = post_scans(north, [scan(1, "d1", "08T10:00")])
    expect return_of(staff, "d1", back: 1) == (february("08T10:00"), "north")
    expect staff.get("/items/d1/loans").text_at("items.0.status") == "out"
  })
}

test "a loan that's recorded late finds its scan, and can't take another loan's" with scenarios {
  with_server(() => {
    staff = stock_library()
    batch = [scan(1, "d1", "01T10:00"), scan(2, "d1", "09T10:00"), scan(3, "not-ours", "09T10:00")]
    expect outcomes(post_scans(add_kiosk(staff, "north"), batch)).all(it => it == "recorded")
    expect lend(staff, "d1", "ann").text_at("returned.scanned_at") == february("09T10:00")

    before_scan = Dates(february("05T10:00"), due: "2027-02-10")
    expect refusal(lend(staff, "d1", "bo", before_scan)) == "409 overlaps"
    at_scan = Dates(february("09T10:00"), due: "2027-02-10")
    expect lend(staff, "d1", "bo", at_scan).text_at("status") == "out"
  })
}

test "a loan that overlaps only because a scan is late is accepted once that scan arrives"
    with scenarios {
  with_server(() => {
    staff = stock_library()
    (north, south) = (add_kiosk(staff, "north"), add_kiosk(staff, "south"))
    _ = lend(staff, "d1", "ann")
    _ = post_scans(south, [scan(1, "d1", "20T09:00")])
    dates = Dates(february("10T10:00"), due: "2027-02-18")
    expect refusal(lend(staff, "d1", "bo", dates)) == "409 overlaps"

    _ = post_scans(north, [scan(1, "d1", "09T09:00")])
    expect lend(staff, "d1", "bo", dates).json_at("fine.charged") == "0.50"
    expect staff.get("/patrons/ann/loans").json_at("items.0.fine.charged") == "0.00"
  })
}

test "each of a kiosk's sequence numbers is applied once" with scenarios {
  with_server(() => {
    staff = stock_library()
    (north, south) = (add_kiosk(staff, "north"), add_kiosk(staff, "south"))
    _ = lend(staff, "d1", "ann")
    (first, since) = (scan(7, "d1", "12T09:00"), checkpoint())
    expect outcomes(post_scans(north, [first, first])) == ["recorded", "duplicate"]

    again = [scan(7, "d1", "11T09:00"), scan(7, "d2", "12T09:00"), first]
    expect outcomes(post_scans(north, again)) == ["conflict", "conflict", "duplicate"]
    expect return_of(staff, "d1") == (february("12T09:00"), "north")
    expect since.was_logged("refused 2 scans")
    expect outcomes(post_scans(south, [first])) == ["recorded"]
  })
}

test "a scan from the future is refused, and the rest of its batch isn't" with scenarios {
  with_server(() => {
    north = add_kiosk(stock_library(), "north")
    batch: List<Text> = [
      `{"sequence":1,"item":"d1","scanned_at":"2027-03-01T09:06:00Z"}`,
      `{"sequence":2,"item":"d2","scanned_at":"2027-03-01T09:04:00Z"}`,
    ]
    expect outcomes(post_scans(north, batch)) == ["in_future", "recorded"]
    expect outcomes(post_scans(north, [scan(1, "d1", "12T09:00")])) == ["recorded"]
  })
}

test "a scan from a fast clock can't return a loan that's made after it arrived" with scenarios {
  with_server(() => {
    staff = stock_library()
    batch: List<Text> = [`{"sequence":1,"item":"d1","scanned_at":"2027-03-01T09:04:00Z"}`]
    expect outcomes(post_scans(add_kiosk(staff, "north"), batch)) == ["recorded"]

    expect lend(staff, "d1", "ann", from_now).status() == 409
    wait(5m)
    expect lend(staff, "d1", "ann", from_now).text_at("status") == "out"
  })
}

test "a scan's time is kept exactly, so it's still a duplicate after a power loss" with scenarios {
  with_server(() => {
    north = add_kiosk(stock_library(), "north")
    at = each("2027-02-12T09:00:00.123456789Z", "2027-02-12T09:00:00+05:45", "2000-01-01T00:00:00Z")
    batch = [
      json.object()
        .put("sequence", Int.max_value())
        .put("item", "x")
        .put("scanned_at", at)
        .finish(),
    ]
    expect outcomes(post_scans(north, batch)) == ["recorded"]
    power_loss()
    start([])
    expect outcomes(post_scans(north, batch)) == ["duplicate"]
  })
}

test "a scan with a bad item or time is refused, and the rest of its batch isn't" with scenarios {
  with_server(() => {
    staff = stock_library()
    (north, since) = (add_kiosk(staff, "north"), checkpoint())
    for item in ["d1", "d2"] { _ = lend(staff, item, "ann", from_november) }
    batch = [
      scan_at(1, "d1", "2026-12-11T10:00:00Z"),
      scan_at(2, "x".repeat(300), "2026-12-11T10:00:00Z"),
      scan_at(3, "d3", "0000-00-00T00:00:00Z"),
      scan_at(4, "d2", "2026-12-11T10:00:00Z"),
    ]
    reply = post_scans(north, batch)
    expect reply.status() == 200
    expect outcomes(reply) == ["recorded", "invalid", "invalid", "recorded"]
    expect charged(staff, "d1") == "0.25" and charged(staff, "d2") == "0.25"
    expect since.was_logged("refused 2 scans")

    expect outcomes(post_scans(north, batch)) == ["duplicate", "invalid", "invalid", "duplicate"]
    expect outcomes(post_scans(north, [scan(2, "x".repeat(64), "12T09:00")])) == ["recorded"]
    expect staff.get("/kiosks/north/scans").int_at("items.size") == 3
  })
}

test "a time can't be a number, and an item can't have half a character" with scenarios {
  with_server(() => {
    batch: List<Text> = [
      `{"sequence":1,"item":"d1","scanned_at":1792540800}`,
      `{"sequence":2,"item":"\ud800","scanned_at":"2027-02-12T09:00:00Z"}`,
    ]
    expect outcomes(post_scans(add_kiosk(stock_library(), "north"), batch))
      == ["invalid", "invalid"]
  })
}

test "a batch that's malformed or too long is refused whole" with scenarios {
  with_server(() => {
    staff = stock_library()
    batch: List<Text> = if each(true, false) {
      malformed = each(
        scan(-1, "d2", "12T09:00"),
        `{"item":"d2","scanned_at":"2027-02-12T09:00:00Z"}`,
        `{"sequence":"2","item":7}`,
        `{"sequence":2,"shelf":7}`,
        `{"sequence":2,"item":d2}`,
        "null",
      )
      [scan(1, "d1", "12T09:00"), malformed]
    } else {
      List.filled_by(1_001, sequence => scan(sequence, "d1", "12T09:00"))
    }

    expect post_scans(add_kiosk(staff, "north"), batch).status() == 400
    expect staff.get("/kiosks/north/scans").int_at("items.size") == 0
  })
}

test "only a kiosk's current key posts scans, and a new key carries on its numbers" with scenarios {
  with_server(() => {
    (staff, batch) = (stock_library(), [scan(1, "d1", "12T09:00")])
    first_key = add_kiosk(staff, "north")
    expect post_scans(anonymous(), batch).status() == 401
      and post_scans(staff, batch).status() == 401
    expect outcomes(post_scans(first_key, batch)) == ["recorded"]

    second_key = add_kiosk(staff, "north")
    expect post_scans(first_key, batch).status() == 401
    expect outcomes(post_scans(second_key, batch)) == ["duplicate"]
    _ = staff.delete("/kiosks/north/key")
    expect post_scans(second_key, batch).status() == 401
  })
}

test "whatever fails, an acknowledged scan is kept, and one that's sent again counts once"
    with scenarios {
  with_server(() => {
    staff = stock_library()
    north = add_kiosk(staff, "north")
    _ = lend(staff, "d1", "ann")
    batch = [scan(2, "d1", "13T09:00"), scan(1, "d1", "12T09:00")]
    replies = simulate(() => tasks.map_index(3, _ => post_scans(north, batch)))

    answered = replies.filter(reply => reply.end is :status(200))
    expect answered.count(reply => outcomes(reply).has("recorded")) <= 1
    retried = outcomes(post_scans(north, batch))
    if not answered.is_empty() { expect retried == ["duplicate", "duplicate"] }
    expect staff.get("/kiosks/north/scans").int_at("items.size") == 2
    expect return_of(staff, "d1") == (february("12T09:00"), "north")
  })
}

test "a misread scan is refused or logged, and can be sent again" with scenarios {
  with_server(() => {
    (staff, north) = open_with_overdue("0031001")
    (since, now) = (checkpoint(), "2027-02-20T12:00:00Z")
    batch = [
      scan_at(1, "0031001\r", now),
      scan_at(2, "0031001 ", now),
      scan_at(3, "", now),
      scan_at(4, "0031001", "1970-01-01T00:05:00Z"),
      scan_at(5, "31001", now),
    ]
    expect outcomes(post_scans(north, batch))
      == ["invalid", "invalid", "invalid", "invalid", "recorded"]
    expect staff.get("/items/0031001/loans").text_at("items.0.status") == "out"

    expect outcomes(post_scans(north, batch[4..])) == ["duplicate"]
    expect outcomes(post_scans(north, [scan_at(1, "0031001", now)])) == ["recorded"]
    expect charged(staff, "0031001") == "2.50"
    expect unknown_barcode_lines(since)
      == ["north had 1 scan of an unknown barcode, starting with number 5"]
  })
}

test "the year 2000 begins in UTC, whatever a scan's offset is" with scenarios {
  with_server(() => {
    batch = [
      scan_at(1, "d1", "1999-12-31T23:59:59.999999999Z"),
      scan_at(2, "d1", "2000-01-01T00:30:00+01:00"),
      scan_at(3, "d1", "1999-12-31T23:00:00-01:00"),
    ]
    expect outcomes(post_scans(add_kiosk(stock_library(), "north"), batch))
      == ["invalid", "invalid", "recorded"]
  })
}

fn numbers(page: Reply) -> List<Int> {
  List.filled_by(page.int_at("items.size"), i => page.int_at("items.{i}.sequence"))
}

test "the log names a batch's first unknown barcode, and scans are paged by number" with scenarios {
  with_server(() => {
    (staff, north) = open_with_overdue("0031001")
    since = checkpoint()
    batch = [scan(2, "x", "19T10:00"), scan(10, "y", "19T09:00"), scan(1, "z", "19T11:00")]
    expect post_scans(north, batch).status() == 200
    expect unknown_barcode_lines(since)
      == ["north had 3 scans of an unknown barcode, starting with number 2"]

    first = staff.get("/kiosks/north/scans?limit=2")
    rest = staff.get("/kiosks/north/scans?limit=2&from={first.text_at("next")}")
    expect numbers(first) == [10, 2] and numbers(rest) == [1] and rest.json_at("next") == "null"
    expect [1_000, 0, 1_001].map(limit => staff.get("/kiosks/north/scans?limit={limit}").status())
      == [200, 400, 400]
  })
}

test "a batch can be 1 MiB, and not a byte more" with scenarios {
  with_server(() => {
    (staff, north) = open_with_overdue("0031001")
    batch = `{"scans":[` + scan(1, "0031001", "20T12:00") + "]}"
    expect north.post("/scans", batch.pad_end(1_048_577)).status() == 413
    expect staff.get("/items/0031001/loans").text_at("items.0.status") == "out"
    expect outcomes(north.post("/scans", batch.pad_end(1_048_576))) == ["recorded"]
    expect charged(staff, "0031001") == "2.50"
  })
}
