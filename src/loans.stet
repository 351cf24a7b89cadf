// Lending an item, and showing what became of a loan.
import error
import json { Json }
import settings
import time
import zone { Zone }
import server/http { Request, Response }
import server/saved_state { Tx }
import server/verbs { Verbs }
import ./accounts { Clerk }
import ./catalog { named_by }
import ./fines { Amounts, Fine, Price, Span, Terms }
import ./history { value_at }
import ./holds
import ./notices
import ./paging { Page, Wanted }
import ./queues
import ./stamps { comes_before, Stamp }
import ./state { Code, database, HoldKey, Loan, LoanKey, LoanStart, Renewal, ScanKey, State }

pub fn add_routes(edit router: http.Router<Text>) {
  router.write("POST /loans", add_loan)
  router.read("GET /items/:id/loans", list_for_item)
  router.read("GET /patrons/:id/loans", list_for_patron)
}

fn first_scan_after(state: State, barcode: Str, moment: Moment) -> Stamp? {
  claim if result is some(first) {
    state.scans.row((first.kiosk, first.sequence)) is some(scan)
      and scan.item == barcode
      and scan.scanned_at == first.scanned_at
      and moment < scan.scanned_at
  }

  claim every key: ScanKey {
    if state.scans.row(key) is some(scan) and scan.item == barcode and moment < scan.scanned_at {
      result is some(first) and not comes_before(scan.stamp(key), first)
    }
  }

  later = state.scans.all_by(it => it.item).after((barcode, moment))
  (_, next) = try later.limit(1).to_list().first()
  prove every key: ScanKey {
    if state.scans.row(key) is some(scan) and scan.item == barcode and moment < scan.scanned_at {
      next.item == barcode and next.scanned_at <= scan.scanned_at
    }
  }

  if next.item != barcode { return none }

  // Scans that were made at the same time come in the order of their keys: kiosk, then number.
  tied = state.scans.all_with_key(it => it.item, (barcode, next.scanned_at))
  (key, scan) = tied.limit(1).to_list().first() else panic("one has just been found")
  prove every other: ScanKey {
    if state.scans.row(other) is some(it)
        and it.item == barcode
        and it.scanned_at == next.scanned_at {
      key <= other
    }
  }

  scan.stamp(key)
}

// Whether the item's last loan began before that moment, and isn't known to have run past it.
spec fn follows_last_loan(state: State, barcode: Str, moment: Moment) -> Bool {
  state.last_loan(barcode) is not some(((_, lent_at), last))
    or (lent_at < moment and (last.returned is not some(stamp) or stamp.scanned_at <= moment))
}

// The item's last loan needn't have been returned, since its scan may still be waiting in a kiosk
// that's offline.
pub fn start_loan(
  edit state: State,
  edit tx: Tx,
  barcode: Str,
  patron: Code,
  start: LoanStart,
  due: time.Date,
) -> Loan {
  claim if succeeds and (old state).has_right_returns() { state.has_right_returns() }
  claim if succeeds and (old state).knows_what_is_out() { state.knows_what_is_out() }
  claim if succeeds and queues.are_fair(old state) { queues.are_fair(state) }
  claim if succeeds { notices.were_added(old state, state) }
  claim if succeeds and (start.is_stated or start.lent_at == (old tx).now) {
    state.has_lent_in_turn(old state, (old tx).now)
  }

  // A loan that's over takes no copy from anybody, so the queue is no reason to refuse it.
  claim succeeds
    == ((old state).items.row(barcode) is not none
      and (old state).patrons.row(patron) is not none
      and follows_last_loan(old state, barcode, start.lent_at)
      and match first_scan_after(old state, barcode, start.lent_at) {
        some(stamp) => stamp.scanned_at <= (old tx).now
        none => queues.leaves_enough(old state, barcode, patron, start)
      })

  claim if succeeds {
    state.loans.row((barcode, start.lent_at)) == result
      and result.patron == patron
      and result.due() == due
  }

  // The borrower's hold on the title ends, unless they placed it after the loan began. Nobody
  // else loses their place.
  claim if succeeds {
    every key: HoldKey {
      was = (old state).holds.row(key)
      is_collected = was is some(hold)
        and hold.patron == patron
        and key.0 == (old state).items.row(barcode)?.title
        and (hold.placed_at <= start.lent_at or not start.is_stated)
      state.holds.row(key)?.patron == if is_collected { none } else { was?.patron }
    }
  }

  // The rules can't tell a stated start of this very instant from an unstated one.
  proof queues.unstated_start_leaves_enough(state, barcode, patron, start)

  item = named_by("item", state.items.get(barcode))
  _ = named_by("patron", state.patrons.get(patron))
  terms = state.classes.get(item.class) else panic("a class is never removed")
  lent_at = start.lent_at

  if state.last_loan(barcode) is some(((_, last_lent_at), last)) {
    is_over = lent_at > last_lent_at and lent_at >= (last.returned?.scanned_at else lent_at)
    if not is_over {
      fail error.conflict("the item's last loan wasn't over by then", code: "overlaps")
    }
  }

  // A loan that's recorded after the fact may have been returned already.
  returned = first_scan_after(state, barcode, lent_at)
  if returned is some(stamp) {
    if stamp.scanned_at > tx.now {
      fail error.conflict("a kiosk's clock is fast, so try again in five minutes", code: "overlaps")
    }

    holds.collect_earlier(edit state, item.title, patron, start)
  } else {
    holds.take_turn(edit state, barcode, patron, start)
  }

  loan = Loan { patron, first_due: due, terms, returned }
  state.loans.insert((barcode, lent_at), loan)
  holds.set_out(edit state, edit tx, barcode, loan.returned is none)
  loan
}

// Leaves out the windows that can't touch these days, since a closing works out every loan's fine.
fn downtime_during(state: State, kiosk: Text, days: [Span]) -> List<Span> {
  claim every moment: Moment {
    if not days.is_empty() and days[0].from <= moment < days[days.size - 1].until {
      fines.is_down(moment, result) == state.was_down(kiosk, moment)
    }
  }

  (first, last) = (days.first() else return [], days[days.size - 1])
  windows = state.downtime.all().under(kiosk).values()
  windows.filter(window => window.from < last.until and first.from < window.until)
}

fn find_cap(state: State, barcode: Text, moment: Moment) -> Price? {
  claim result == state.cap_at(barcode, moment)

  class = try value_at(state.past_classes, barcode, moment, state.items.get(barcode)?.class)
  value_at(state.past_caps, class, moment, state.classes.get(class)?.cap)
}

// Returns the terms that a loan began with, but with its item's cap if that's lower: the one that
// was in force at the scan, or the present one if there's been none.
fn terms_for(state: State, barcode: Text, loan: Loan) -> Terms {
  cap = if loan.returned is some(stamp) {
    find_cap(state, barcode, stamp.scanned_at) else return loan.terms
  } else {
    item = state.items.get(barcode) else panic("an item that's been lent is never removed")
    state.classes.get(item.class)?.cap else panic("a class is never removed")
  }

  Terms { ..loan.terms, cap: min(loan.terms.cap, cap) }
}

// Returns none until the loan's return has been scanned.
pub fn fine_for(state: State, barcode: Text, loan: Loan, local: Zone) -> Fine? {
  claim (result is none) == (loan.returned is none)
  claim if result is some(fine) and loan.returned is some(stamp) {
    days = fines.overdue_days(loan.due(), stamp.scanned_at, local)
    class_cap = state.cap_at(barcode, stamp.scanned_at) else loan.terms.cap
    (daily_fine, cap) = (loan.terms.daily_fine, min(loan.terms.cap, class_cap))
    fine.overdue_days == days.size
      and fine.waived_days == state.waived_days(stamp.kiosk, days)
      and fine.charged == min(daily_fine * (fine.overdue_days - fine.waived_days), cap)
      and fine.charged + fine.waived == min(daily_fine * fine.overdue_days, cap)
  }

  // Nobody pays more than the cap, or is paid for being late.
  claim if result is some(fine) { 0 <= fine.charged <= loan.terms.cap and fine.waived >= 0 }
  claim if result is some(fine) { state.is_within_cap(barcode, loan, fine.charged) }

  // Nobody pays if the book was on time, or the kiosk was down from then until it was scanned.
  claim if result is some(fine)
      and loan.returned is some(stamp)
      and loan.due().plus_days(1) is some(next) {
    late = Span { from: local.start_of_day(next), until: stamp.scanned_at }
    if state.was_down_throughout(stamp.kiosk, late) { fine.charged == 0 }
  }

  // Nor does anyone pay for their last day, if the kiosk was down as it began.
  claim if result is some(fine) and loan.returned is some(stamp) {
    days = fines.overdue_days(loan.due(), stamp.scanned_at, local)
    if days.last() is some(last) and state.was_down(stamp.kiosk, last.from) {
      fine.charged <= loan.terms.daily_fine * (days.size - 1)
    }
  }

  // The library waives nothing for a kiosk that was never down, whatever the others did.
  claim if result is some(fine) and loan.returned is some(stamp) {
    if every moment: Moment { not state.was_down(stamp.kiosk, moment) } {
      fine.waived_days == 0 and fine.waived == 0
    }
  }

  stamp = try loan.returned
  days = fines.overdue_days(loan.due(), stamp.scanned_at, local)
  downtime = downtime_during(state, stamp.kiosk, days)

  proof count_same(
    days[..max(days.size - 1, 0)],
    day => fines.is_down_throughout(day, downtime),
    day => state.was_down_throughout(stamp.kiosk, day),
  )
  prove every day in days {
    if state.was_down_throughout(stamp.kiosk, day) { state.was_down(stamp.kiosk, day.from) }
  }

  fines.assess(terms_for(state, barcode, loan), days, downtime)
}

// Two histories that have the same caps, loans, scans and downtime agree on every fine. The
// scans may have arrived in any order, and the downtime may have been entered as different windows.
// Their renewals only have to agree up to the scan, since its arrival refuses any later ones.
pub proof fn fines_ignore_order_of_arrival(a: State, b: State, key: LoanKey, local: Zone) {
  require a.has_right_returns() and b.has_right_returns() and a.has_scans_of(b)
  require every loan: LoanKey { a.loans.row(loan)?.first_due == b.loans.row(loan)?.first_due }
  require if a.loans.row(key) is some(in_a) and b.loans.row(key) is some(in_b) {
    every renewal: Renewal { in_a.counts(renewal) == in_b.counts(renewal) }
  }

  require a.loans.row(key)?.terms == b.loans.row(key)?.terms
  require every moment: Moment { a.cap_at(key.0, moment) == b.cap_at(key.0, moment) }
  require every kiosk: Text, moment: Moment {
    a.was_down(kiosk, moment) == b.was_down(kiosk, moment)
  }

  claim if a.loans.row(key) is some(in_a) and b.loans.row(key) is some(in_b) {
    if fine_for(a, key.0, in_a, local) returns first
        and fine_for(b, key.0, in_b, local) returns second {
      first == second
    }
  }

  state.order_of_arrival_is_ignored(a, b, key)
  if a.loans.row(key) is some(loan) and loan.returned is some(stamp) {
    if fines.overdue_days(loan.due(), stamp.scanned_at, local) returns days {
      count_same(
        days[..max(days.size - 1, 0)],
        day => a.was_down_throughout(stamp.kiosk, day),
        day => b.was_down_throughout(stamp.kiosk, day),
      )
    }
  }
}

// An `unscanned` loan's item has been lent again, but no scan of its return has arrived.
pub type Status = out | returned | unscanned

pub data LoanView is Json {
  item: Text,
  patron: Text,
  lent_at: Moment,
  due: time.Date,
  undone_renewal: Renewal?,
  terms: Terms,
  status: Status,
  returned: Stamp?,
  fine: Fine?,
  billed: Amounts?,
}

pub fn view(state: State, key: LoanKey, loan: Loan, local: Zone) -> LoanView {
  claim (result.item, result.lent_at) == key and result.patron == loan.patron
  claim result.returned == loan.returned and result.fine == fine_for(state, key.0, loan, local)
  claim if result.fine is some(fine) { state.is_within_cap(key.0, loan, fine.charged) }
  claim result.due == loan.due()
  claim result.billed == state.billed.row(key)

  // A loan that was given a later date than it shows says so, and no other does.
  claim (result.undone_renewal is none)
    == every renewal in loan.renewals { renewal.due <= result.due }
  claim if result.undone_renewal is some(undone) {
    loan.renewals.last() == undone and loan.returned is not none
  }

  (item, lent_at) = key
  due = loan.due()
  status: Status = if loan.returned is not none {
    :returned
  } else if state.last_loan(item) is some((last_key, _)) and last_key != key {
    :unscanned
  } else {
    :out
  }

  LoanView {
    item,
    patron: loan.patron,
    lent_at,
    due,
    undone_renewal: if loan.renewals.any(it => it.due > due) { loan.renewals.last() } else { none },
    terms: terms_for(state, item, loan),
    status,
    returned: loan.returned,
    fine: fine_for(state, item, loan, local),
    billed: state.billed.get(key),
  }
}

// A fine is worked out day by day, so this keeps a mistyped year from making that take long.
pub const earliest_start = time.parse("2000-01-01T00:00:00Z") else panic("that's a time")

// `lent_at` is for a loan that's recorded after the fact.
data NewLoan is Json { item: Code, patron: Code, due: time.Date, lent_at: Moment? = none }

fn add_loan(clerk: Clerk, request: Request, new: NewLoan) -> Response {
  local = settings.Given<Zone>.get()
  database.write(request, clerk, (state, tx) => {
    start = LoanStart(new.lent_at, tx.now)
    lent_at = start.lent_at
    error.check(lent_at <= tx.now, "lent_at is in the future")
    error.check(lent_at >= earliest_start, "lent_at is too long ago")
    error.check(new.due >= local.to_local(lent_at).date, "due is before the day of the loan")

    loan = start_loan(edit state, edit tx, new.item, new.patron, start, new.due)
    http.json_of(201, view(state, (new.item, lent_at), loan, local))
  })
}

fn list_for_item(_: Clerk, request: Request, id: Code, wanted: Wanted) -> Page<LoanView> {
  local = settings.Given<Zone>.get()
  database.read(request, state => {
    _ = error.found(state.items.get(id))
    loans = state.loans.all().under(id).reversed()
    Page(loans.page(wanted.from, wanted.limit, (key, loan) => view(state, key, loan, local)))
  })
}

fn list_for_patron(_: Clerk, request: Request, id: Code, wanted: Wanted) -> Page<LoanView> {
  local = settings.Given<Zone>.get()
  database.read(request, state => {
    _ = error.found(state.patrons.get(id))
    loans = state.loans.all_by(it => it.patron).under(id).reversed()
    Page(loans.page(wanted.from, wanted.limit, (key, loan) => view(state, key, loan, local)))
  })
}
