import tasks
import server/scenarios { move_clock, power_loss, start }
import ./scene {
  add_kiosk, form_queue, lend, place_hold, post_scans, queue, scan, stock_library, with_server,
}

test "copies go to the queue by scan time, however late a scan arrives" with scenarios {
  with_server(() => {
    staff = stock_library()
    (north, south) = (add_kiosk(staff, "north"), add_kiosk(staff, "south"))
    form_queue(staff)

    _ = post_scans(north, [scan(1, "d1", "09T11:00"), scan(2, "d1", "09T12:00")])
    expect queue(staff) == "ann:d1 bo cy"
    _ = post_scans(south, [scan(1, "d2", "09T10:00")])
    expect queue(staff) == "ann:d2 bo:d1 cy"
  })
}

test "a tie goes by kiosk id, and then by sequence number" with scenarios {
  with_server(() => {
    staff = stock_library()
    form_queue(staff)
    _ = post_scans(add_kiosk(staff, "south"), [scan(1, "d1", "09T10:00")])
    _ = post_scans(add_kiosk(staff, "north"), [
      scan(10, "d2", "09T10:00"),
      scan(9, "d3", "09T10:00"),
    ])
    expect queue(staff) == "ann:d3 bo:d2 cy:d1"
  })
}

test "a copy is only lent to whoever's turn it is, whether or not its scan has arrived"
    with scenarios {
  with_server(() => {
    staff = stock_library()
    form_queue(staff)
    if each(true, false) {
      _ = post_scans(add_kiosk(staff, "north"), [scan(1, "d1", "09T10:00")])
    }

    for patron in ["bo", "di"] {
      expect lend(staff, "d1", patron, at: "10T10:00").text_at("error") == "on_hold"
    }

    expect lend(staff, "d1", "ann", at: "10T10:00").status() == 201
    expect queue(staff) == "bo cy"
  })
}

test "a late scan doesn't free a copy that has gone out again" with scenarios {
  with_server(() => {
    staff = stock_library()
    form_queue(staff)
    _ = lend(staff, "d1", "ann", at: "10T10:00")
    _ = post_scans(add_kiosk(staff, "north"), [scan(1, "d1", "09T10:00")])
    expect queue(staff) == "bo cy"
  })
}

test "a copy that's no longer needed for one hold goes to the next" with scenarios {
  with_server(() => {
    staff = stock_library()
    form_queue(staff)
    _ = post_scans(add_kiosk(staff, "north"), [scan(1, "d1", "09T10:00")])
    expect staff.delete("/titles/dune/holds/ann").status() == 204
    expect queue(staff) == "bo:d1 cy"
    expect staff.delete("/titles/dune/holds/ann").status() == 404

    expect lend(staff, "d2", "bo", at: "10T10:00").status() == 201
    expect place_hold(staff, "ann").status() == 201
    expect place_hold(staff, "cy").text_at("error") == "already_held"
    expect queue(staff) == "cy:d1 ann"
  })
}

test "a copy on the shelf serves a hold, and only a spare one can go elsewhere" with scenarios {
  with_server(() => {
    staff = stock_library()
    _ = staff.put("/titles/emma", `{"name":"Emma"}`)
    (as_dune, as_emma) = (`{"title":"dune","class":"book"}`, `{"title":"emma","class":"book"}`)
    expect place_hold(staff, "ann").text_at("copy.item") == "d1"
    expect lend(staff, "d1", "di").status() == 201
    expect staff.put("/items/d2", as_emma).status() == 200
    expect staff.put("/items/d3", as_emma).text_at("error") == "on_hold"

    _ = place_hold(staff, "bo")
    expect staff.put("/items/d1", as_dune).status() == 200
    expect queue(staff) == "ann:d3 bo"
    _ = staff.put("/items/d4", as_dune)
    expect queue(staff) == "ann:d3 bo:d4"
  })
}

test "a new hold goes to the back, even if the clock is set back during a power loss"
    with scenarios {
  with_server(() => {
    staff = stock_library()
    form_queue(staff)
    power_loss()
    move_clock(-48h)
    start([])
    expect place_hold(staff, "di").status() == 201
    expect queue(staff) == "ann bo cy di"
  })
}

test "when kiosks and staff act at once, the queue comes out the same" with scenarios {
  with_server(() => {
    staff = stock_library()
    (north, south) = (add_kiosk(staff, "north"), add_kiosk(staff, "south"))
    form_queue(staff)
    _ = simulate(
      only: [],
      () => tasks.all(
        () => post_scans(north, [scan(1, "d1", "09T11:00")]),
        () => post_scans(south, [scan(1, "d2", "09T10:00")]),
        () => staff.delete("/titles/dune/holds/ann"),
        () => place_hold(staff, "di"),
      ),
    )
    expect queue(staff) == "bo:d2 cy:d1 di"
  })
}
