// Moving the due date of a loan that's out.
import error
import json { Json }
import settings
import time
import zone { Zone }
import server/http { Request, Response }
import server/verbs { Verbs }
import ./accounts { Clerk }
import ./fines
import ./holds
import ./loans { fine_for }
import ./state { Code, database, HoldKey, Loan, LoanKey, Renewal, State }

pub fn add_routes(edit router: http.Router<Text>) {
  router.write("POST /items/:id/renewals", add_renewal)
}

fn not_out() -> error.Error { error.conflict("this copy isn't out", code: "not_out") }

spec fn can_renew(state: State, barcode: Text, due: time.Date, now: Moment) -> Bool {
  item = state.items.row(barcode) else return false
  (_, loan) = state.last_loan(barcode) else return false
  is_later = loan.due() < due or (loan.due() == due and loan.due_for_scan(now) != due)
  loan.returned is none and is_later and every key: HoldKey {
    if key.0 == item.title and state.holds.row(key) is some(hold) { hold.patron == loan.patron }
  }
}

// Whether renewing now would give the borrower more time. The loan's present date does so if a fast
// clock saved it, since a scan that's made now would still undo it.
fn gives_more_time(loan: Loan, due: time.Date, now: Moment) -> Bool {
  present = loan.due()
  if due == present { loan.due_for_scan(now) < present } else { due > present }
}

// Gives a copy's latest loan a new due date, which may have passed already.
fn renew(edit state: State, barcode: Str, due: time.Date, now: Moment) -> (LoanKey, Loan) {
  claim succeeds == can_renew(old state, barcode, due, now)
  claim if fails { identical(state, old state) }
  claim if succeeds {
    result.1.due() == due and state.loans.row(result.0) == result.1
  }

  // Whatever the clock said at earlier renewals, no scan from now on undoes this one.
  claim if succeeds {
    every scanned_at: Moment {
      if now <= scanned_at { result.1.due_for_scan(scanned_at) == due }
    }
  }

  // The latest loan gains a renewal. Nothing else changes, in it or in any other row.
  claim if succeeds {
    (old state).last_loan(barcode) is some((key, was))
      and result.0 == key
      and result.1 == Loan { ..was, renewals: result.1.renewals }
      and result.1.renewals == was.renewals + [Renewal { renewed_at: now, due }]
      and state.loans.differs_only_at(old state.loans, key)
      and identical(state, State { ..old state, loans: state.loans })
  }

  item = error.found(state.items.get(barcode))
  (key, was) = state.last_loan(barcode) else fail not_out()
  if was.returned is not none { fail not_out() }
  if holds.is_wanted_by_another(state, item.title, was.patron) {
    fail error.conflict("someone else has a hold on this title", code: "on_hold")
  }

  if not gives_more_time(was, due, now) {
    fail error.conflict("due isn't after the loan's due date", code: "not_later")
  }

  loan = Loan { ..was, renewals: was.renewals + [Renewal { renewed_at: now, due }] }
  state.loans.put(key, loan)
  (key, loan)
}

// Whenever and wherever the book is scanned, and whatever the caps and the downtime are by then, a
// loan is charged no more for having been renewed.
pub proof fn renewing_never_raises_a_fine(
  state: State,
  barcode: Text,
  plain: Loan,
  renewed: Loan,
  local: Zone,
) {
  require renewed == Loan { ..plain, renewals: renewed.renewals }
  require every renewal in plain.renewals { renewed.renewals.has(renewal) }
  require plain.returned is some(stamp)
    and fines.is_in_range(plain.first_due, stamp.scanned_at, local)

  claim if fine_for(state, barcode, plain, local) returns some(without)
      and fine_for(state, barcode, renewed, local) returns some(fine) {
    fine.charged <= without.charged
  }

  if plain.returned is some(stamp)
      and plain.due() returns due
      and renewed.due() returns later
      and fines.overdue_days(due, stamp.scanned_at, local) returns days
      and fines.overdue_days(later, stamp.scanned_at, local) returns rest {
    fines.later_due_drops_first_days(due, later, stamp.scanned_at, local, rest.size)
    if not rest.is_empty() {
      (dropped, kept) = (days[..days.size - rest.size], rest[..rest.size - 1])
      prove days[..days.size - 1] == dropped + kept
      count_join(dropped, kept, day => state.was_down_throughout(stamp.kiosk, day))
    }

    fewer = rest.size - state.waived_days(stamp.kiosk, rest)
    more = days.size - state.waived_days(stamp.kiosk, days)
    prove plain.terms.daily_fine * fewer <= plain.terms.daily_fine * more
  }
}

data NewRenewal is Json { due: time.Date }

fn add_renewal(clerk: Clerk, request: Request, id: Code, new: NewRenewal) -> Response {
  local = settings.Given<Zone>.get()
  database.write(request, clerk, (state, tx) => {
    (key, loan) = renew(edit state, id, new.due, tx.now)
    http.json_of(200, loans.view(state, key, loan, local))
  })
}
