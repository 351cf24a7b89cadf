// A plain model of the library, which keeps only a list of what happened and works out everything
// else from that. It calls none of the server's code. against_model.tests compares the two.

// Time goes by the library's own clocks, over ten days of three ticks each: 00:00, 12:00 and 23:30.
// There are few of each thing, so that ties are common.
pub type Tick = Int where 0 <= it < 30
pub type Day = Int where 0 <= it < 10
pub type Sequence = Int where 0 <= it <= 11
pub type Barcode = d1 | d2 | d3 | d4
pub type Title = dune | emma
pub type Class = book | dvd
pub type Kiosk = k10 | k2  // in the order of their ids
pub type Patron = ann | bo | cy | di
pub type Domain = com | org  // of a patron's address
pub type Cents = Int where 0 <= it <= 300
pub type Grace = Int where 0 <= it <= 2

pub fn day_of(tick: Tick) -> Int { tick / 3 }

pub data Terms { daily_fine: Cents, cap: Cents }
pub data Copy { title: Title, class: Class }
pub data Scan { at: Tick, kiosk: Kiosk, sequence: Sequence, item: Barcode }
pub data Outage { kiosk: Kiosk, from: Tick, until: Tick }
pub data Fine { overdue_days: Int, waived_days: Int, charged: Int, waived: Int }

// It was placed just after the tick `after`.
pub data Hold { title: Title, patron: Patron, after: Int, was_mailed: Bool = false }

// It's due `grace` days after the day that it's lent.
pub data NewLoan { at: Tick, item: Barcode, patron: Patron, grace: Grace }
pub data Loan { at: Tick, item: Barcode, patron: Patron, due: Int, terms: Terms }

// It was made just after the tick `after`.
pub data Renewal { loan: Loan, after: Int, due: Day }

// A row of a closing. `charged` and `waived` are its changes.
pub data Row { kind: Text, loan: Loan, due: Int, back: Scan, fine: Fine, charged: Int, waived: Int }
pub data Closing { through: Day, rows: List<Row> }

// `now` is the last tick that has passed, so whatever's saved comes just after it, unless the
// server's clock is fast. That's always by more than the ten days. `terms` and `copies` are as they
// were last saved, and those `in_force` as they were last saved by a true clock. `caps` has each
// copy's cap at each of the ticks that have passed since it was catalogued.
pub data Model {
  now: Int = -1,
  is_clock_fast: Bool = false,
  caps: Map<(Barcode, Int), Cents> = Map(),
  terms: Map<Class, Terms> = Map(),
  copies: Map<Barcode, Copy> = Map(),
  terms_in_force: Map<Class, Terms> = Map(),
  copies_in_force: Map<Barcode, Copy> = Map(),
  scans: List<Scan> = [],
  loans: List<Loan> = [],
  renewals: List<Renewal> = [],
  outages: List<Outage> = [],
  holds: List<Hold> = [],
  domains: Map<Patron, Domain> = Map(),
  mails: List<(Patron, Domain, Title)> = [],
  closings: List<Closing> = [],
}

pub fn Model.pass_tick(edit self) {
  @now += 1
  for item, it in @copies_in_force {
    @caps[(item, @now)] = @terms_in_force.get(it.class)?.cap else panic("each class has terms")
  }
}

pub const fast_days = 14

// The last tick that has passed by the server's clock.
fn Model.clock(self) -> Int {
  @now + if @is_clock_fast { fast_days * 3 } else { 0 }
}

pub fn Scan.order(self) -> (Int, Int, Int) { (@at, Int(@kiosk), @sequence) }

pub fn Model.return_of(self, loan: Loan) -> Scan? {
  @scans
    .filter(seen => seen.item == loan.item and seen.at > loan.at)
    .filter(seen => not @loans.any(next => next.item == loan.item and loan.at < next.at < seen.at))
    .min_by(seen => seen.order())
}

// Only a book that was really still out can have been renewed.
fn Model.due_if_back_at(self, loan: Loan, back_at: Int) -> Int {
  @renewals.last_where(it => it.loan == loan and it.after < back_at)?.due else loan.due
}

pub fn Model.due_of(self, loan: Loan) -> Int {
  @due_if_back_at(loan, @return_of(loan)?.at else Int.max_value())
}

// The date of a loan's last renewal, if it was ever promised a later date than it has.
pub fn Model.undone_due(self, loan: Loan) -> Day? {
  given = @renewals.filter(it => it.loan == loan)
  if given.any(it => it.due > @due_of(loan)) { given.last()?.due } else { none }
}

fn Model.last_loan(self, item: Barcode) -> Loan? { @loans.last_where(loan => loan.item == item) }

pub fn Model.free_copies(self, title: Title) -> List<Barcode> {
  Barcode.all
    .filter(item => @copies.get(item)?.title == title)
    .filter(item => @last_loan(item) is not some(loan) or @return_of(loan) is not none)
    .sorted_by(item => {
      loan = @last_loan(item) else return (-1, 0, 0)
      @return_of(loan)?.order() else panic("it's free")
    })
}

pub fn Model.line(self, title: Title) -> List<Patron> {
  @holds.filter(hold => hold.title == title).map(hold => hold.patron)
}

pub fn Model.fine(self, loan: Loan, back: Scan) -> Fine {
  var overdue = Set<Int>(), charged = Set<Int>()
  for tick in 0..back.at {
    if day_of(tick) <= @due_of(loan) { continue }
    overdue.add(day_of(tick))
    is_last_day = day_of(tick) == day_of(back.at - 1)
    decider = if is_last_day { day_of(tick) * 3 } else { tick }
    is_down = @outages.any(it => it.kiosk == back.kiosk and it.from <= decider < it.until)
    if not is_down { charged.add(day_of(tick)) }
  }

  class_cap = @caps.get((loan.item, back.at)) else loan.terms.cap
  (daily_fine, cap) = (loan.terms.daily_fine, min(loan.terms.cap, class_cap))
  cents = min(daily_fine * charged.size, cap)
  Fine {
    overdue_days: overdue.size,
    waived_days: overdue.size - charged.size,
    charged: cents,
    waived: min(daily_fine * overdue.size, cap) - cents,
  }
}

// Returns the scan's outcome.
pub fn Model.receive(edit self, new: Scan) -> Text {
  if @scans.has(new) { return "duplicate" }
  if @scans.any(seen => seen.kiosk == new.kiosk and seen.sequence == new.sequence) {
    return "conflict"
  }

  @scans.push(new)
  "recorded"
}

// This and the other changes return the HTTP status that's due.
pub fn Model.lend(edit self, new: NewLoan, has_lent_at: Bool) -> Int {
  NewLoan { at, item, patron, grace } = new
  Copy { title, class } = @copies.get(item) else return 400
  if @last_loan(item) is some(last) {
    if at <= last.at or (@return_of(last) is some(back) and at < back.at) { return 409 }
  }

  terms = @terms.get(class) else panic("each class has terms")
  loan = Loan { at, item, patron, due: day_of(at) + grace, terms }

  is_hold_earlier = @holds.any(
    it => it.title == title and it.patron == patron and (it.after < at or not has_lent_at)
  )
  line = @line(title)
  ahead = if is_hold_earlier { line.find(patron) else panic("they're in line") } else { line.size }
  others = @free_copies(title).count(other => other != item)
  if @return_of(loan) is none and others < ahead { return 409 }

  if is_hold_earlier { _ = @cancel(title, patron) }
  @loans.push(loan)
  201
}

// Returns the status and the code that it's refused with, if it is.
pub fn Model.renew(edit self, item: Barcode, due: Day) -> Text? {
  title = @copies.get(item)?.title else return "404 not_found"
  loan = @last_loan(item) else return "409 not_out"
  if @return_of(loan) is not none { return "409 not_out" }
  if @line(title).any(patron => patron != loan.patron) { return "409 on_hold" }
  if due < @due_of(loan) or due == @due_if_back_at(loan, @clock() + 1) { return "409 not_later" }

  @renewals.push(Renewal { loan, after: @clock(), due })
  none
}

pub fn Model.shelve(edit self, item: Barcode, new: Copy) -> Int {
  if @copies.get(item) is some(was) and was.title != new.title {
    free = @free_copies(was.title)
    if free.has(item) and free.size <= @line(was.title).size { return 409 }
  }

  @copies[item] = new
  if not @is_clock_fast { @copies_in_force[item] = new }
  200
}

pub fn Model.reprice(edit self, class: Class, new: Terms) {
  @terms[class] = new
  if not @is_clock_fast { @terms_in_force[class] = new }
}

pub fn Model.hold(edit self, title: Title, patron: Patron) -> Int {
  if @line(title).has(patron) { return 409 }
  @holds.push(Hold { title, patron, after: @clock() })
  201
}

pub fn Model.cancel(edit self, title: Title, patron: Patron) -> Int {
  at = @holds.find_where(hold => hold.title == title and hold.patron == patron) else return 404
  @holds.remove(at)
  204
}

fn Model.domain_of(self, patron: Patron) -> Domain { @domains.get(patron) else :com }

pub fn Model.readdress(edit self, patron: Patron, domain: Domain) {
  if domain == @domain_of(patron) { return }
  @domains[patron] = domain
  for edit hold in @holds {
    if hold.patron == patron { hold.was_mailed = false }
  }
}

// Mails each patron who has a copy waiting and hasn't been told.
pub fn Model.send_mail(edit self) {
  for at in 0..@holds.size {
    Hold { title, patron, was_mailed, .. } = @holds[at]
    if not was_mailed and @line(title).first_items(@free_copies(title).size).has(patron) {
      @holds[at].was_mailed = true
      @mails.push((patron, @domain_of(patron), title))
    }
  }
}

pub fn Model.rows_of(self, loan: Loan) -> List<Row> {
  @closings.flat_map(closing => closing.rows.filter(row => row.loan == loan))
}

// Returns the status and the code that it's refused with, if it is.
pub fn Model.close(edit self, through: Day) -> Text? {
  previous = @closings.last()?.through else -1
  if through <= previous { return "409 already_closed" }
  if @now < (through + 1) * 3 { return "409 not_over" }

  var rows = List<Row>()
  for loan in @loans {
    (back, earlier) = (@return_of(loan) else continue, @rows_of(loan))
    if day_of(back.at) > through and earlier.is_empty() { continue }

    fine = @fine(loan, back)
    charged = fine.charged - earlier.sum(row => row.charged)
    waived = fine.waived - earlier.sum(row => row.waived)
    if charged == 0 and waived == 0 { continue }

    kind = if not earlier.is_empty() {
      "correction"
    } else if day_of(back.at) <= previous {
      "late"
    } else {
      "new"
    }

    rows.push(Row { kind, loan, due: @due_of(loan), back, fine, charged, waived })
  }

  @closings.push(Closing { through, rows: rows.sorted_by(row => row.back.order()) })
  none
}
