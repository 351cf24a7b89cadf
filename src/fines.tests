import tzdata

const terms = Terms { daily_fine: 0.25, cap: 2.00 }

fn at(text: Str) -> Moment { time.parse(text) else panic("that's a time") }

// A time in March 2027 in UTC, written as "05T09:30".
fn march(text: Str) -> Moment { at("2027-03-{text}:00Z") }

fn window(from: Str, until: Str) -> Span { Span { from: march(from), until: march(until) } }

fn days_late(due: Str, scanned_at: Moment, zone_name: Str = "UTC") -> List<Span> {
  local = tzdata.load(zone_name) else panic("that's a zone")
  overdue_days(time.Date.read(due) else panic("that's a date"), scanned_at, local)
}

// The fine for a book that was due on March 1.
fn fine(scanned_at: Str, downtime: [Span] = []) -> Fine {
  assess(terms, days_late("2027-03-01", march(scanned_at)), downtime)
}

test "a book is on time until its due date ends, and then each day that's begun counts" {
  expect fine("01T23:59") == Fine { overdue_days: 0, waived_days: 0, charged: 0, waived: 0 }
  expect fine("02T00:00").charged == 0
  expect fine("02T00:01").charged == 0.25
  expect fine("04T12:00") == Fine { overdue_days: 3, waived_days: 0, charged: 0.75, waived: 0 }
  expect days_late("9999-12-31", march("04T12:00")).is_empty()
}

test "days are the library's, even when its clocks change" {
  expect days_late("2027-03-01", at("2027-03-01T23:30:00-05:00"), "America/New_York").is_empty()

  spring = days_late("2027-03-12", at("2027-03-15T00:30:00-04:00"), "America/New_York")
  expect spring.map(day => day.until - day.from) == [24h, 23h, 30m]

  autumn = days_late("2027-11-05", at("2027-11-07T23:30:00-05:00"), "America/New_York")
  expect autumn.map(day => day.until - day.from) == [24h, 24h + 30m]
}

test "a day before the last is only waived if it's wholly inside downtime" {
  expect fine("05T12:00", [window("02T00:00", "03T00:00")]).waived_days == 1
  expect fine("05T12:00", [window("02T00:01", "03T23:59")]).waived_days == 0
  expect fine("05T12:00", [window("01T00:00", "02T00:00")]).waived_days == 0
}

test "the last day is waived if it began in downtime, however soon that ended" {
  expect fine("03T12:00", [window("01T20:00", "03T12:00")]).charged == 0
  expect fine("03T12:01", [window("01T20:00", "03T12:00")]).charged == 0
  expect fine("03T12:00", [window("03T00:01", "03T12:00")]).waived_days == 0
}

test "windows that overlap or touch count once, in any order" {
  downtime = [
    window("03T12:00", "04T00:00"),
    window("02T00:00", "03T06:00"),
    window("02T00:00", "03T06:00"),
    window("02T18:00", "03T12:00"),
  ]
  expect fine("05T12:00", downtime)
    == Fine { overdue_days: 4, waived_days: 2, charged: 0.50, waived: 0.50 }
}

test "days are waived before the cap applies" {
  downtime = [window("02T00:00", "05T00:00")]
  expect fine("11T12:00", downtime)
    == Fine { overdue_days: 10, waived_days: 3, charged: 1.75, waived: 0.25 }
  expect fine("21T12:00", downtime)
    == Fine { overdue_days: 20, waived_days: 3, charged: 2.00, waived: 0 }
}

type Hour = Int where 0 <= it <= 240

test "a fine matches one that's counted hour by hour" (scanned: Hour, outages: List<(Hour, Hour)>) {
  start = march("01T00:00")
  var overdue = Set<Int>(), charged = Set<Int>()
  for hour in 24..max(scanned, 24) {
    overdue.add(hour / 24)
    if not outages.any(((from, until)) => from <= hour < until) { charged.add(hour / 24) }
  }

  if overdue.keys().last() is some(last) {
    if outages.any(((from, until)) => from <= last * 24 < until) { _ = charged.swap_remove(last) }
  }

  downtime =
    outages.map(((from, until)) => Span { from: start + 1h * from, until: start + 1h * until })
  found = assess(terms, days_late("2027-03-01", start + 1h * scanned), downtime)
  expect found.overdue_days == overdue.size and found.waived_days == overdue.size - charged.size
  expect found.charged.units == min(25 * charged.size, 200)
}

test "a date that the library's clocks skipped is neither overdue nor waived" {
  // Samoa went from December 29 to December 31.
  days = days_late("2011-12-28", at("2011-12-31T12:00:00+14:00"), "Pacific/Apia")
  expect assess(terms, days, [])
    == Fine { overdue_days: 2, waived_days: 0, charged: 0.50, waived: 0 }
}
