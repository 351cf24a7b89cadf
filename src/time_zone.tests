import server/scenarios { checkpoint }
import ./scene {
  add_kiosk, charged, from_november, lend, post_scans, restart_in, scan_at, stock_library,
  with_server,
}

test "a restart without TIME_ZONE keeps the zone, and one that names it changes it" with scenarios {
  with_server(() => {
    restart_in("America/Chicago", after: :clean_stop)
    staff = stock_library()
    _ = lend(staff, "d1", "ann", from_november)
    _ = post_scans(add_kiosk(staff, "north"), [scan_at(1, "d1", "2026-12-11T02:00:00Z")])
    expect charged(staff, "d1") == "0.00"

    restart_in(none, after: :clean_stop)
    expect charged(staff, "d1") == "0.00"
    restart_in("UTC", after: :clean_stop)
    expect charged(staff, "d1") == "0.25"
    restart_in(none, after: :clean_stop)
    expect charged(staff, "d1") == "0.25"
  })
}

// What the clocks there showed at 2026-12-15T02:00:00Z.
table Place | zone: Str         | showed: Str {
  utc       | "UTC"             | "2026-12-15 02:00:00"
  chicago   | "America/Chicago" | "2026-12-14 20:00:00"
  kolkata   | "Asia/Kolkata"    | "2026-12-15 07:30:00"
}

test "after any restarts, the zone is the last one that was named, and each change is logged" (
  settings: List<Place?>,
) with scenarios {
  set_time_limit(120s)
  with_server(() => {
    staff = stock_library()
    _ = lend(staff, "d1", "ann", from_november)
    _ = post_scans(add_kiosk(staff, "north"), [scan_at(1, "d1", "2026-12-15T02:00:00Z")])

    var place = Place.utc
    for named in settings {
      (was, since) = (place, checkpoint())
      place = named else place
      restart_in(named?.zone, after: :power_loss)
      expect staff.get("/fines/{place.showed[..10]}").contains(place.showed)
      expect since.was_logged("time zone") == (place != was)
      if place != was {
        expect since.was_logged(was.zone) and since.was_logged(place.zone)
      }
    }
  })
}
