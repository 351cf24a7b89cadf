import server/scenarios
import ./scene {
  add_downtime, add_kiosk, Dates, february, from_february, lend, post_scans, restart_in, scan,
  set_cap, set_clock, sheet_rows, shelve, stock_library, with_server,
}

test "a day's sheet has the overdue returns that were scanned on it, in scan order" with scenarios {
  with_server(() => {
    staff = stock_library()
    (north, south) = (add_kiosk(staff, "north"), add_kiosk(staff, "south"))
    _ = lend(staff, "d1", "ann", from_february)
    _ = lend(staff, "d2", "bo", from_february)
    _ = lend(staff, "d3", "cy", Dates(february("01T10:00"), due: "2027-02-13"))
    _ = add_downtime(staff, "north", february("11T00:00"), february("13T00:00"))
    _ = post_scans(north, [scan(1, "d1", "13T09:00"), scan(2, "d3", "13T10:00")])
    _ = post_scans(south, [scan(1, "d2", "13T08:00")])

    reply = staff.get("/fines/2027-02-13")
    expect reply.header("content-disposition").contains("fines-2027-02-13.csv")

    // The ' keeps a spreadsheet from taking a barcode for a date or a number.
    expect reply.body.lines() == [
      "scanned_at,kiosk,sequence,item,patron,patron_name,due,overdue_days,waived_days,charged,waived",
      `"2027-02-13 08:00:00","south","1","'d2","bo","bo","2027-02-10","3","0","0.75","0.00"`,
      `"2027-02-13 09:00:00","north","1","'d1","ann","ann","2027-02-10","3","2","0.25","0.50"`,
    ]

    for date in ["0000-01-01", "2027-02-12", "2027-02-14", "2027-03-01", "9999-12-31"] {
      expect sheet_rows(staff.get("/fines/{date}")).is_empty()
    }
  })
}

test "a fine is on just one of the library's days, which an earlier scan can change"
    with scenarios {
  with_server(() => {
    staff = stock_library()
    restart_in("America/Chicago")
    north = add_kiosk(staff, "north")
    _ = lend(staff, "d1", "ann", from_february)

    _ = post_scans(north, [scan(2, "d1", "13T06:00")])
    expect sheet_rows(staff.get("/fines/2027-02-12")).size == 0
    expect sheet_rows(staff.get("/fines/2027-02-13")).size == 1
    _ = post_scans(north, [scan(1, "d1", "13T05:59")])
    expect sheet_rows(staff.get("/fines/2027-02-12")).map(row => row.join(","))
      == ["2027-02-12 23:59:00,north,1,'d1,ann,ann,2027-02-10,2,0,0.50,0.00"]
    expect sheet_rows(staff.get("/fines/2027-02-13")).is_empty()
  })
}

test "a patron's name can't run as a formula" with scenarios {
  with_server(() => {
    staff = stock_library()
    _ = staff.put("/patrons/ann", `{"name":"=1+1","email":"ann@example.com"}`)
    _ = lend(staff, "d1", "ann")
    _ = post_scans(add_kiosk(staff, "north"), [scan(1, "d1", "13T09:00")])
    expect sheet_rows(staff.get("/fines/2027-02-13"))[0].has("'=1+1")
  })
}

test "a sheet and a closing keep a barcode's zeros, a long card number and a comma in a name"
    with scenarios {
  with_server(() => {
    set_clock("2027-02-20T12:00:00Z")
    (staff, card) = (stock_library(), "21234000123456")
    set_cap(staff, "10")
    shelve(staff, "0031001", "dune")
    _ = staff.put("/patrons/{card}", `{"name":"Smith, Ann","email":"ann@example.com"}`)
    _ = lend(staff, "0031001", card, Dates("2027-01-21T12:00:00Z", due: "2027-02-10"))
    _ = post_scans(add_kiosk(staff, "north"), [scan(1, "0031001", "19T12:00")])

    rows = sheet_rows(staff.get("/fines/2027-02-19"))
    expect rows.map(row => row[3..].join("|"))
      == ["'0031001|'21234000123456|Smith, Ann|2027-02-10|9|0|2.25|0.00"]
    expect sheet_rows(staff.get("/closings/2027-02-19/preview")).map(row => row.join("|"))
      == ["new|{rows[0].join("|")}|2027-01-21 12:00:00|2.25|0.00"]
  })
}
