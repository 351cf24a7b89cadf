// Moving the due date of a loan that's out.
import error
import json { Json }
import settings
import time
import zone { Zone }
import server/http { Request, Response }
import server/verbs { Verbs }
import ./accounts { Clerk }
import ./holds
import ./loans
import ./state { Code, database, Loan, LoanKey, Renewal, State }

pub fn add_routes(edit router: http.Router<Text>) {
  router.write("POST /items/:id/renewals", add_renewal)
}

fn not_out() -> error.Error { error.conflict("this copy isn't out", code: "not_out") }

// Makes a copy's latest loan due on a later date, which may have passed already.
fn renew(edit state: State, barcode: Str, due: time.Date, now: Moment) -> (LoanKey, Loan) {
  item = error.found(state.items.get(barcode))
  (key, was) = state.last_loan(barcode) else fail not_out()
  if was.returned is not none { fail not_out() }
  if holds.is_wanted_by_another(state, item.title, was.patron) {
    fail error.conflict("someone else has a hold on this title", code: "on_hold")
  }

  if due <= was.due() {
    fail error.conflict("due isn't after the loan's due date", code: "not_later")
  }

  loan = Loan { ..was, renewals: was.renewals + [Renewal { renewed_at: now, due }] }
  state.loans.put(key, loan)
  (key, loan)
}

data NewRenewal is Json { due: time.Date }

fn add_renewal(clerk: Clerk, request: Request, id: Code, new: NewRenewal) -> Response {
  local = settings.Given<Zone>.get()
  database.write(request, clerk, (state, tx) => {
    (key, loan) = renew(edit state, id, new.due, tx.now)
    http.json_of(200, loans.view(state, key, loan, local))
  })
}
