// What a late return costs.
import json { Json }
import time
import zone { Zone }

pub type Money = Decimal(2)
pub type Price = Money where 0 <= it <= 1_000_000

// What an item's class charges for each overdue day, and the most that it charges for one loan.
pub data Terms is Json { daily_fine: Price, cap: Price }

// A stretch of time, which includes `from` but not `until`.
pub data Span { from: Moment, until: Moment }

// `waived` is how much more the patron would have paid if there had been no downtime.
pub data Fine is Json { overdue_days: Int, waived_days: Int, charged: Money, waived: Money }

// What a loan has been billed, or a change to that.
pub data Amounts is Json { charged: Money = 0, waived: Money = 0 }

pub fn Amounts.plus(self, change: Amounts) -> Amounts {
  Amounts { charged: @charged + change.charged, waived: @waived + change.waived }
}

pub spec fn is_down(moment: Moment, downtime: [Span]) -> Bool {
  any window in downtime { window.from <= moment < window.until }
}

pub spec fn is_down_throughout(day: Span, downtime: [Span]) -> Bool {
  every moment: Moment {
    if day.from <= moment < day.until { is_down(moment, downtime) }
  }
}

// Whether `moment` is when one of the dates after `due` begins, by the library's clocks.
spec fn is_midnight_after(due: time.Date, moment: Moment, local: Zone) -> Bool {
  any date: time.Date { due.is_before(date) and local.start_of_day(date) == moment }
}

// Whether no date after `due` begins partway through `day`. A Zone promises nothing about the
// years 0 and 9999, in which no loan is overdue.
spec fn has_no_midnight(day: Span, due: time.Date, local: Zone) -> Bool {
  every date: time.Date {
    if 0 < due.year and due.is_before(date) and date.year < 9999 {
      not (day.from < local.start_of_day(date) < day.until)
    }
  }
}

// Returns the days on which a book was overdue, by the library's own clocks.
pub fn overdue_days(due: time.Date, scanned_at: Moment, local: Zone) -> List<Span> {
  // The days run from the end of the due date to the scan, with no gap and no overlap.
  claim if due.plus_days(1) is some(next) and local.start_of_day(next) < scanned_at {
    not result.is_empty()
      and result[0].from == local.start_of_day(next)
      and result[result.size - 1].until == scanned_at
  } else {
    result.is_empty()
  }

  claim every i in 1..result.size { result[i].from == result[i - 1].until }
  claim every day in result { result[0].from <= day.from < day.until <= scanned_at }

  // They're divided at each midnight, and nowhere else.
  claim every day in result { is_midnight_after(due, day.from, local) }
  claim every day in result { has_no_midnight(day, due, local) }

  var days = List<Span>(), date = due.plus_days(1) else return []
  var from = local.start_of_day(date)
  spec first = from

  while from < scanned_at {
    invariant first <= from and due.is_before(date) and is_midnight_after(due, from, local)
    invariant every passed: time.Date {
      if due.is_before(passed) and not date.is_before(passed) { local.start_of_day(passed) <= from }
    }

    invariant if days.is_empty() {
      from == first
    } else {
      days[0].from == first
        and first < scanned_at
        and days[days.size - 1].until == min(from, scanned_at)
    }

    date = date.plus_days(1) else panic("no scan is from the far future")
    midnight = local.start_of_day(date)

    // The proof can do without this, but it's why no later date can begin inside the day.
    prove every later: time.Date {
      if 0 < due.year and not later.is_before(date) and later.year < 9999 {
        midnight <= local.start_of_day(later)
      }
    }

    if midnight <= from { continue }  // The clocks skipped a whole date.
    days.push(Span { from, until: min(midnight, scanned_at) })
    from = midnight
  }

  days
}

// Whether a loan was due after the year 0, and scanned before the year 9999.
pub spec fn is_in_range(due: time.Date, scanned_at: Moment, local: Zone) -> Bool {
  0 < due.year and every date: time.Date {
    if date.year == 9999 { scanned_at <= local.start_of_day(date) }
  }
}

// The days that are overdue after a later date are the last of those after an earlier one. This
// shows it for the last `count` of them.
pub proof fn later_due_drops_first_days(
  due: time.Date,
  later: time.Date,
  scanned_at: Moment,
  local: Zone,
  count: Int,
) {
  require due <= later and is_in_range(due, scanned_at, local)

  claim if overdue_days(due, scanned_at, local) returns days
      and overdue_days(later, scanned_at, local) returns rest
      and count <= rest.size {
    count <= days.size
      and every back in 1..=count { days[days.size - back] == rest[rest.size - back] }
  }

  if count > 0 {
    later_due_drops_first_days(due, later, scanned_at, local, count - 1)
  }
}

// Counts the days in which downtime leaves no gap, in one pass over the days and the windows.
fn count_covered(days: [Span], downtime: [Span]) -> Int {
  claim result == days.count(day => is_down_throughout(day, downtime))

  (sorted_days, windows) = (days.sorted_by(day => day.from), downtime.sorted_by(it => it.from))

  // The kiosk is down from the start of the day until `reached`. The windows before `next` have all
  // ended by then.
  var reached = (sorted_days.first() else return 0).from, next = 0, covered = 0
  for done, day in sorted_days {
    invariant covered == sorted_days[..done].count(it => is_down_throughout(it, downtime))
    invariant every passed in windows[..next] { passed.until <= reached }

    // The proof can do without this, but it's why `reached` may carry over from the day before.
    invariant every moment: Moment {
      if sorted_days[max(done - 1, 0)].from <= moment < reached { is_down(moment, downtime) }
    }

    reached = max(reached, day.from)
    while next < windows.size and windows[next].from <= reached {
      invariant 0 <= next <= windows.size and reached >= day.from
      invariant every moment: Moment {
        if day.from <= moment < reached { is_down(moment, downtime) }
      }

      reached = max(reached, windows[next].until)
      next += 1
    }

    prove not is_down(reached, downtime)
    if reached >= day.until { covered += 1 }
  }

  covered
}

// The last day is waived if it began in downtime, and the others if they're wholly inside it.
fn count_waived(days: [Span], downtime: [Span]) -> Int {
  last = days.last() else return 0
  began_down = downtime.any(window => window.from <= last.from < window.until)
  count_covered(days[..days.size - 1], downtime) + Int(began_down)
}

// Works out the fine for some overdue days. The windows may be in any order, and may overlap.
pub fn assess(terms: Terms, days: [Span], downtime: [Span]) -> Fine {
  claim result.overdue_days == days.size
  claim result.waived_days
    == if days.last() is some(last) {
      days[..days.size - 1].count(day => is_down_throughout(day, downtime))
        + Int(is_down(last.from, downtime))
    } else {
      0
    }

  claim result.charged == min(terms.daily_fine * (days.size - result.waived_days), terms.cap)
  claim result.charged + result.waived == min(terms.daily_fine * days.size, terms.cap)

  // Nobody pays more than the cap, is paid for being late, or pays more because of downtime.
  claim 0 <= result.charged <= terms.cap and result.waived >= 0

  // Nobody pays if the kiosk was out of service for as long as the book was overdue.
  claim if every day in days { day.from < day.until and is_down_throughout(day, downtime) } {
    result.charged == 0
  }

  waived_days = count_waived(days, downtime)
  charged = min(terms.daily_fine * (days.size - waived_days), terms.cap)
  unwaived = min(terms.daily_fine * days.size, terms.cap)
  Fine { overdue_days: days.size, waived_days, charged, waived: unwaived - charged }
}
