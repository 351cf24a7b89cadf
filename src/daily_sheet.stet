// The export of one day's fines and waivers, for circulation staff.
import csv
import settings
import time
import zone { Zone }
import server/http { Request, Response }
import server/sheets
import server/verbs { Verbs }
import ./accounts { Clerk }
import ./fine_sheets { cells_of, line_for }
import ./fines { Fine }
import ./loans { fine_for }
import ./stamps { is_earlier }
import ./state { database, Loan, LoanKey, State }
import ./time_zone { end_of }

pub fn add_routes(edit router: http.Router<Text>) { router.read("GET /fines/:date", download) }

fn download(_: Clerk, request: Request, date: time.Date) -> Response {
  local = settings.Given<Zone>.get()
  database.read(
    request,
    state => sheets.download("fines-{date}.csv", sheet_for(state, date, local)),
  )
}

spec fn is_returned_between(loan: Loan, from: Moment, until: Moment?) -> Bool {
  loan.returned is some(stamp)
    and from <= stamp.scanned_at
    and (until is not some(end) or stamp.scanned_at < end)
}

fn returns_between(state: State, from: Moment, until: Moment?) -> List<(LoanKey, Loan)> {
  claim every (key, loan) in result {
    state.loans.row(key) == loan and is_returned_between(loan, from, until)
  }

  claim every key: LoanKey {
    if state.loans.row(key) is some(loan) and is_returned_between(loan, from, until) {
      any (listed, _) in result { listed == key }
    }
  }

  var returns = state.loans.all_by(it => it.returned).from(from)
  if until is some(end) { returns = returns.before(end) }
  returns.to_list()
}

// A row of the sheet.
data Entry { key: LoanKey, loan: Loan, fine: Fine }

// Returns the overdue loans whose return was scanned in that time, in scan order.
fn entries_between(state: State, from: Moment, until: Moment?, local: Zone) -> List<Entry> {
  claim every entry in result {
    state.loans.row(entry.key) == entry.loan
      and is_returned_between(entry.loan, from, until)
      and entry.fine.overdue_days > 0
  }

  claim every entry in result {
    if fine_for(state, entry.key.0, entry.loan, local) returns fine { fine == entry.fine }
  }

  claim every entry in result {
    state.is_within_cap(entry.key.0, entry.loan, entry.fine.charged)
  }

  // No fine or waiver is left out.
  claim every key: LoanKey {
    if state.loans.row(key) is some(loan)
        and is_returned_between(loan, from, until)
        and fine_for(state, key.0, loan, local) returns some(fine) {
      fine.overdue_days == 0 or any entry in result { entry.key == key }
    }
  }

  returns = returns_between(state, from, until)
  var entries = List<Entry>()
  for done, (key, loan) in returns {
    invariant every entry in entries {
      state.loans.row(entry.key) == entry.loan
        and is_returned_between(entry.loan, from, until)
        and entry.fine.overdue_days > 0
    }

    invariant every entry in entries {
      if fine_for(state, entry.key.0, entry.loan, local) returns fine { fine == entry.fine }
    }

    invariant every entry in entries {
      state.is_within_cap(entry.key.0, entry.loan, entry.fine.charged)
    }

    invariant every (seen_key, seen) in returns[..done] {
      if fine_for(state, seen_key.0, seen, local) returns some(fine) {
        fine.overdue_days == 0 or any entry in entries { entry.key == seen_key }
      }
    }

    fine = fine_for(state, key.0, loan, local) else panic("a returned loan has a fine")
    if fine.overdue_days > 0 { entries.push(Entry { key, loan, fine }) }
  }

  entries.sort_with((a, b) => is_earlier(a.loan.returned, b.loan.returned))
  entries
}

// Has a row for each overdue loan whose return was scanned on that date.
fn sheet_for(state: State, date: time.Date, local: Zone) -> csv.Writer {
  var sheet = fine_sheets.with_heading(fine_sheets.columns)
  for entry in entries_between(state, local.start_of_day(date), end_of(date, local), local) {
    sheet.write_row(cells_of(line_for(state, entry.key.0, entry.loan, entry.fine, local)))
  }

  sheet
}
