// What a late return costs.
import json { Json }
import time
import zone { Zone }

pub type Money = Decimal(2)
pub type Price = Money where 0 <= it <= 1_000_000

// What an item's class charges for each overdue day, and the most that it charges for one loan.
pub data Terms is Json { daily_fine: Price, cap: Price }

// A stretch of time, which includes `from` but not `until`.
pub data Span { from: Moment, until: Moment }

// `waived` is how much more the patron would have paid if there had been no downtime.
pub data Fine is Json { overdue_days: Int, waived_days: Int, charged: Money, waived: Money }

spec fn is_down(moment: Moment, downtime: [Span]) -> Bool {
  any window in downtime { window.from <= moment < window.until }
}

spec fn is_down_throughout(day: Span, downtime: [Span]) -> Bool {
  every moment: Moment {
    if day.from <= moment < day.until { is_down(moment, downtime) }
  }
}

// Returns the days on which a book was overdue, by the library's own clocks. The first begins as
// the due date ends, and the last is cut short at the scan.
pub fn overdue_days(due: time.Date, scanned_at: Moment, local: Zone) -> List<Span> {
  var days = List<Span>(), date = due.plus_days(1) else return []
  var from = local.start_of_day(date)
  while from < scanned_at {
    date = date.plus_days(1) else panic("no scan is from the far future")
    midnight = local.start_of_day(date)
    if midnight <= from { continue }  // The clocks skipped a whole date.
    days.push(Span { from, until: min(midnight, scanned_at) })
    from = midnight
  }

  days
}

// Counts the days in which downtime leaves no gap, in one pass over the days and the windows.
fn count_waived(days: [Span], downtime: [Span]) -> Int {
  claim result == days.count(day => is_down_throughout(day, downtime))

  (sorted_days, windows) = (days.sorted_by(day => day.from), downtime.sorted_by(it => it.from))

  // The kiosk is down from the start of the day until `reached`. The windows before `next` have all
  // ended by then.
  var reached = (sorted_days.first() else return 0).from, next = 0, waived = 0
  for done, day in sorted_days {
    invariant waived == sorted_days[..done].count(it => is_down_throughout(it, downtime))
    invariant every passed in windows[..next] { passed.until <= reached }

    // The proof can do without this, but it's why `reached` may carry over from the day before.
    invariant every moment: Moment {
      if sorted_days[max(done - 1, 0)].from <= moment < reached { is_down(moment, downtime) }
    }

    reached = max(reached, day.from)
    while next < windows.size and windows[next].from <= reached {
      invariant 0 <= next <= windows.size and reached >= day.from
      invariant every moment: Moment {
        if day.from <= moment < reached { is_down(moment, downtime) }
      }

      reached = max(reached, windows[next].until)
      next += 1
    }

    prove not is_down(reached, downtime)
    if reached >= day.until { waived += 1 }
  }

  waived
}

// Works out the fine for some overdue days. The windows may be in any order, and may overlap.
pub fn assess(terms: Terms, days: [Span], downtime: [Span]) -> Fine {
  claim result.overdue_days == days.size
  claim result.waived_days == days.count(day => is_down_throughout(day, downtime))
  claim result.charged == min(terms.daily_fine * (days.size - result.waived_days), terms.cap)
  claim result.charged + result.waived == min(terms.daily_fine * days.size, terms.cap)

  // Nobody pays more than the cap, is paid for being late, or pays more because of downtime.
  claim 0 <= result.charged <= terms.cap and result.waived >= 0

  // Nobody pays if the kiosk was out of service for as long as the book was overdue.
  claim if every day in days { is_down_throughout(day, downtime) } { result.charged == 0 }

  waived_days = count_waived(days, downtime)
  charged = min(terms.daily_fine * (days.size - waived_days), terms.cap)
  unwaived = min(terms.daily_fine * days.size, terms.cap)
  Fine { overdue_days: days.size, waived_days, charged, waived: unwaived - charged }
}
