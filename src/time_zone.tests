import server/scenarios { start }
import ./scene {
  add_kiosk, charged, lend_in_november, post_scans, scan_at, stock_library, with_server,
}

// A scene's settings carry over to its later starts, and an empty one counts as not set.
fn restart_in(zone: Str?) { start(["TIME_ZONE={zone else ""}"]) }

test "a restart without TIME_ZONE keeps the zone, and one that names it changes it" with scenarios {
  with_server(() => {
    restart_in("America/Chicago")
    staff = stock_library()
    _ = lend_in_november(staff, "d1")
    _ = post_scans(add_kiosk(staff, "north"), [scan_at(1, "d1", "2026-12-11T02:00:00Z")])
    expect charged(staff, "d1") == "0.00"

    restart_in(none)
    expect charged(staff, "d1") == "0.00"
    restart_in("UTC")
    expect charged(staff, "d1") == "0.25"
    restart_in(none)
    expect charged(staff, "d1") == "0.25"
  })
}
