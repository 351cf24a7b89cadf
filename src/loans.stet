// Lending an item, and showing what became of a loan.
import error
import json { Json }
import settings
import time
import zone { Zone }
import server/http { Request, Response }
import server/verbs { Verbs }
import ./accounts { Clerk }
import ./catalog { named_by }
import ./fines { Terms }
import ./paging { Page, Wanted }
import ./state { Code, database, Loan, LoanKey, State }

pub fn add_routes(edit router: http.Router<Text>) {
  router.write("POST /loans", add_loan)
  router.read("GET /items/:id/loans", list_for_item)
  router.read("GET /patrons/:id/loans", list_for_patron)
}

// Returns the item's last loan, or the last that began before a given time.
pub fn last_loan(state: State, barcode: Str, before: Moment? = none) -> (LoanKey, Loan)? {
  var loans = state.loans.all().under(barcode)
  if before is some(moment) { loans = loans.before((barcode, moment)) }
  loans.reversed().limit(1).to_list().first()
}

// Starts a loan. The item's last loan needn't have been returned, since its scan may still be
// waiting in a kiosk that's offline.
pub fn start_loan(
  edit state: State,
  barcode: Str,
  patron: Code,
  lent_at: Moment,
  due: time.Date,
) -> Loan {
  item = named_by("item", state.items.get(barcode))
  _ = named_by("patron", state.patrons.get(patron))
  terms = state.classes.get(item.class) else panic("a class is never removed")

  if last_loan(state, barcode) is some(((_, last_lent_at), _)) and lent_at <= last_lent_at {
    fail error.conflict("the item's last loan wasn't over by then", code: "overlaps")
  }

  loan = Loan { patron, due, terms }
  state.loans.insert((barcode, lent_at), loan)
  loan
}

data LoanView is Json { item: Text, patron: Text, lent_at: Moment, due: time.Date, terms: Terms }

fn view(key: LoanKey, loan: Loan) -> LoanView {
  LoanView { item: key.0, patron: loan.patron, lent_at: key.1, due: loan.due, terms: loan.terms }
}

// A fine is worked out day by day, so this keeps a mistyped year from making that take long.
const earliest_loan_year = 2000

// `lent_at` is for a loan that's recorded after the fact.
data NewLoan is Json { item: Code, patron: Code, due: time.Date, lent_at: Moment? = none }

fn add_loan(clerk: Clerk, request: Request, new: NewLoan) -> Response {
  local = settings.Given<Zone>.get()
  database.write(request, clerk, (state, tx) => {
    lent_at = new.lent_at else tx.now
    error.check(lent_at <= tx.now, "lent_at is in the future")
    error.check(time.date(lent_at).year >= earliest_loan_year, "lent_at is too long ago")
    error.check(new.due >= local.to_local(lent_at).date, "due is before the day of the loan")

    loan = start_loan(edit state, new.item, new.patron, lent_at, new.due)
    http.json_of(201, view((new.item, lent_at), loan))
  })
}

fn list_for_item(_: Clerk, request: Request, id: Code, wanted: Wanted) -> Page<LoanView> {
  database.read(request, state => {
    _ = error.found(state.items.get(id))
    loans = state.loans.all().under(id).reversed()
    Page(loans.page(wanted.from, wanted.limit, (key, loan) => view(key, loan)))
  })
}

fn list_for_patron(_: Clerk, request: Request, id: Code, wanted: Wanted) -> Page<LoanView> {
  database.read(request, state => {
    _ = error.found(state.patrons.get(id))
    loans = state.loans.all_by(it => it.patron).under(id).reversed()
    Page(loans.page(wanted.from, wanted.limit, (key, loan) => view(key, loan)))
  })
}
