import server/scenarios { checkpoint, power_loss, start }
import ./scene {
  add_kiosk, charged, from_november, lend, post_scans, scan_at, stock_library, with_server,
}

// A scene's settings carry over to its later starts, and an empty one counts as not set.
fn restart_in(zone: Str?) { start(["TIME_ZONE={zone else ""}"]) }

test "a restart without TIME_ZONE keeps the zone, and one that names it changes it" with scenarios {
  with_server(() => {
    restart_in("America/Chicago")
    staff = stock_library()
    _ = lend(staff, "d1", "ann", from_november)
    _ = post_scans(add_kiosk(staff, "north"), [scan_at(1, "d1", "2026-12-11T02:00:00Z")])
    expect charged(staff, "d1") == "0.00"

    restart_in(none)
    expect charged(staff, "d1") == "0.00"
    restart_in("UTC")
    expect charged(staff, "d1") == "0.25"
    restart_in(none)
    expect charged(staff, "d1") == "0.25"
  })
}

// What the clocks there showed at 2026-12-15T02:00:00Z.
table Place | zone: Str         | showed: Str {
  utc       | "UTC"             | "2026-12-15 02:00:00"
  chicago   | "America/Chicago" | "2026-12-14 20:00:00"
  kolkata   | "Asia/Kolkata"    | "2026-12-15 07:30:00"
}

test "after any restarts, the zone is the last one that was named, and each change is logged" (
  settings: List<Place?>,
) with scenarios {
  set_time_limit(120s)
  with_server(() => {
    staff = stock_library()
    _ = lend(staff, "d1", "ann", from_november)
    _ = post_scans(add_kiosk(staff, "north"), [scan_at(1, "d1", "2026-12-15T02:00:00Z")])

    var place = Place.utc
    for named in settings {
      (was, since) = (place, checkpoint())
      place = named else place
      power_loss()
      restart_in(named?.zone)
      expect staff.get("/fines/{place.showed[..10]}").contains(place.showed)
      expect since.was_logged("time zone") == (place != was)
      if place != was {
        expect since.was_logged(was.zone) and since.was_logged(place.zone)
      }
    }
  })
}
