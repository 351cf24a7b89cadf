// The stored data, and the rules that every change to it has to follow.
import json { Json }
import smtp
import time
import server/saved_state { Tx }
import server/store
import ./daily_sheet { Line }
import ./fines { Amounts, Money, Price, Span, Terms }
import ./history { had, History }
import ./notices
import ./queues
import ./stamps { comes_before, Stamp }

// An id that staff choose, such as a barcode or a card number. It's safe in a URL's path.
pub type Code = Text where is_code(it), "must be 1 to 64 letters, digits, hyphens or underscores"

fn is_code(text: Str) -> Bool {
  1 <= text.size <= 64
    and text.bytes.all(byte => byte is 'a'..='z' | 'A'..='Z' | '0'..='9' | '-' | '_')
}

pub type Name = Text where not it.is_blank() and it.size <= 500, "must be 1 to 500 bytes"

pub type Email = Text
  where smtp.Address.parse_international(it) is not none, "must be an email address"

// A work, of which the library may own several copies.
pub data Title { name: Name }

// One copy of a title. It's out from when it's lent until a scan of its return has arrived, and is
// otherwise free.
pub data Item { title: Code, class: Code, is_out: Bool = false }

pub data ItemIndexes { free: store.Index<Text> }  // by title

pub ItemIndexes is store.Indexes<Text, Item> {
  fn add_keys(edit self, _barcode: Text, item: Item) {
    if not item.is_out { @free.add(item.title) }
  }
}

pub data Patron { name: Name, email: Email }

pub data Kiosk { name: Name }

// A loan's key is its item's barcode and the time that it was lent.
pub type LoanKey = (Text, Moment)

// A later due date, and when staff gave it.
pub data Renewal is Json { renewed_at: Moment, due: time.Date }

// `terms` are those that the item's class had when the loan was recorded. `returned` is the
// item's first scan after it was lent, and no later than its next loan. The fine isn't stored, so
// it can't fall behind a scan or a window of downtime that comes in late.
pub data Loan {
  patron: Code,
  first_due: time.Date,
  terms: Terms,
  returned: Stamp? = none,
  renewals: List<Renewal> = [],
}

pub Loan is store.Row { first_due as "due" }

// Whether a renewal is one of this loan's, and was made by the time of any scan of its return.
pub spec fn Loan.counts(self, renewal: Renewal) -> Bool {
  @renewals.has(renewal)
    and (@returned is not some(stamp) or renewal.renewed_at <= stamp.scanned_at)
}

// A renewal doesn't count if the book was already back, with its scan still queued in a kiosk. It
// would have been refused if that had arrived sooner, and a fine can't depend on when it does.
pub fn Loan.due(self) -> time.Date {
  claim result == @first_due
    or any renewal in @renewals { @counts(renewal) and renewal.due == result }
  claim @first_due <= result and every renewal in @renewals {
    if @counts(renewal) { renewal.due <= result }
  }

  @due_for_scan(@returned?.scanned_at)
}

// Returns the latest due date that had been given by the time of a scan, or ever if there's none.
pub fn Loan.due_for_scan(self, scanned_at: Moment?) -> time.Date {
  claim result == @first_due or any renewal in @renewals {
    is_by(renewal.renewed_at, scanned_at) and renewal.due == result
  }

  claim @first_due <= result and every renewal in @renewals {
    if is_by(renewal.renewed_at, scanned_at) { renewal.due <= result }
  }

  var due = @first_due
  for renewal in @renewals {
    if scanned_at is some(at) and at < renewal.renewed_at { continue }
    if due < renewal.due { due = renewal.due }
  }

  due
}

pub spec fn is_by(moment: Moment, limit: Moment?) -> Bool {
  limit is not some(end) or moment <= end
}

pub data LoanIndexes {
  patron: store.Index<(Text, Moment)>,  // by patron and the time that it was lent
  returned: store.Index<Moment>,        // by the time of the scan
}

pub LoanIndexes is store.Indexes<LoanKey, Loan> {
  fn add_keys(edit self, key: LoanKey, loan: Loan) {
    @patron.add((loan.patron, key.1))
    if loan.returned is some(stamp) { @returned.add(stamp.scanned_at) }
  }
}

// A scan's key is its kiosk and its sequence number.
pub type ScanKey = (Text, stamps.Sequence)

// `item` needn't be one of the library's barcodes, and from an earlier release it can be any text.
pub data Scan { item: Text, scanned_at: Moment, received_at: Moment }

pub fn Scan.stamp(self, key: ScanKey) -> Stamp {
  Stamp { scanned_at: @scanned_at, kiosk: key.0, sequence: key.1 }
}

pub data ScanIndexes { item: store.Index<(Text, Moment)> }  // by item and the time of the scan

pub ScanIndexes is store.Indexes<ScanKey, Scan> {
  fn add_keys(edit self, _key: ScanKey, scan: Scan) { @item.add((scan.item, scan.scanned_at)) }
}

// A hold's key is its title and an id. Ids rise, so a title's holds are in the order of its queue.
pub type HoldKey = (Text, Text)

// A hold is removed when it's collected or canceled. Which copy a ready hold gets isn't stored,
// since a late scan can change that. A ready hold's notice gets a new `edition` whenever the
// patron's address changes, and `is_mailed` is about the latest.
pub data Hold {
  patron: Code,
  placed_at: Moment,
  is_ready: Bool = false,
  is_mailed: Bool = false,
  edition: Int = 0,
}

pub data HoldIndexes {
  ready: store.Index<Text>,           // by title
  ready_for: store.Index<Text>,       // by patron
  waiting: store.Index<Text>,         // by title
  patron: store.Index<(Text, Text)>,  // by title and patron
}

pub HoldIndexes is store.Indexes<HoldKey, Hold> {
  fn add_keys(edit self, key: HoldKey, hold: Hold) {
    if hold.is_ready { @ready.add(key.0) } else { @waiting.add(key.0) }
    if hold.is_ready { @ready_for.add(hold.patron) }
    @patron.add_unique((key.0, hold.patron))
  }
}

// `rows` is how many it has, and `change` is their total.
pub data Closing { closed_at: Moment, rows: Int, change: Amounts }

// A row's key is its closing's date, and its place on the sheet.
pub type RowKey = (time.Date, Int)

pub type RowKind = new | late | correction

// A row has all that its sheet shows, with the times already written by the library's clocks, so
// that nothing later can change it. `change` is the line's amounts, less what had been billed.
pub data ClosingRow { loan: LoanKey, kind: RowKind, line: Line, lent_at: Text, change: Amounts }

pub type State {
  pub classes: store.Table<Text, Terms> = store.Table(),
  pub past_caps: History<Price> = store.Table(),  // by class
  pub titles: store.Table<Text, Title> = store.Table(),
  pub items: store.Table<Text, Item, store.InMemory, ItemIndexes> = store.Table(),  // by barcode
  pub past_classes: History<Code> = store.Table(),  // by barcode
  pub patrons: store.Table<Text, Patron> = store.Table(),  // by card number
  pub kiosks: store.Table<Text, Kiosk> = store.Table(),
  pub loans: store.Table<LoanKey, Loan, store.InMemory, LoanIndexes> = store.Table(),
  pub scans: store.Table<ScanKey, Scan, store.InMemory, ScanIndexes> = store.Table(),
  pub downtime: store.Table<(Text, Text), Span> = store.Table(),  // by kiosk and id
  pub holds: store.Table<HoldKey, Hold, store.InMemory, HoldIndexes> = store.Table(),
  pub time_zone: Text? = none,  // the name of the one that the server last ran in
  pub closings: store.Table<time.Date, Closing> = store.Table(),  // by the date that it's through
  pub closing_rows: store.Table<RowKey, ClosingRow> = store.Table(),
  pub billed: store.Table<LoanKey, Amounts> = store.Table(),  // the total of each loan's rows
}

pub State is store.Tables

pub const database = saved_state.Database<State>.new()

pub State is saved_state.Stored {
  keeps_members = true
  keeps_jobs = true

  fn rules(before: State, after: State, edit tx: Tx) {
    // A new table won't compile until it's listed here.
    State {
      classes,
      past_caps: _,
      titles,
      items,
      past_classes: _,
      patrons,
      kiosks,
      loans,
      scans,
      downtime: _,
      holds,
      time_zone: _,
      closings,
      closing_rows,
      billed,
    } = after

    catalog_stays = classes.all_changes(before.classes, (_, _, row) => row is not none)
      and titles.all_changes(before.titles, (_, _, row) => row is not none)
      and items.all_changes(before.items, (_, _, row) => row is not none)
      and patrons.all_changes(before.patrons, (_, _, row) => row is not none)
      and kiosks.all_changes(before.kiosks, (_, _, row) => row is not none)
    kept_catalog_stays =
      tx.keeps_rule("the catalog's rows stay, since others refer to them", catalog_stays)
    proved require kept_catalog_stays

    loans_are_fixed = loans.all_changes(before.loans, (_, earlier, later) => {
      was = earlier else return true
      later is some(loan)
        and loan.patron == was.patron
        and loan.first_due == was.first_due
        and loan.terms == was.terms
    })

    kept_loans_are_fixed =
      tx.keeps_rule("a loan keeps its patron, its first due date and its terms", loans_are_fixed)
    proved require kept_loans_are_fixed

    renewals_extend = loans.all_changes(before.loans, (_, earlier, later) => {
      loan = later else return true
      was = earlier else return loan.renewals.is_empty()
      if loan.renewals == was.renewals { return true }
      new = loan.renewals.last() else return false
      loan.renewals == was.renewals + [new]
        and new.renewed_at == tx.now
        and was.returned is none
        and was.due() <= new.due
        and was.due_for_scan(tx.now) < new.due
    })

    kept_renewals_extend =
      tx.keeps_rule("a renewal extends an unreturned loan, from now and for good", renewals_extend)
    proved require kept_renewals_extend

    terms_are_right = loans.all_changes(before.loans, ((barcode, _), earlier, later) => {
      if earlier is not none { return true }
      items.get(barcode) is some(item)
        and classes.get(item.class) is some(terms)
        and later?.terms == terms
    })

    kept_terms_are_right =
      tx.keeps_rule("a new loan has the terms of its item's class", terms_are_right)
    proved require kept_terms_are_right

    // A kiosk's clock may be a little fast, so a scan that has arrived can still be in the future.
    returns_have_happened = loans.all_changes(before.loans, (_, earlier, later) => {
      earlier is not none or later?.returned is not some(stamp) or stamp.scanned_at <= tx.now
    })

    kept_returns_have_happened =
      tx.keeps_rule("a new loan isn't returned in the future", returns_have_happened)
    proved require kept_returns_have_happened

    scans_are_fixed = scans.all_old_rows(before.scans, _ => false)
    kept_scans_are_fixed = tx.keeps_rule("a scan is never replaced or removed", scans_are_fixed)
    proved require kept_scans_are_fixed

    returns_stand = loans.all_changes(before.loans, (_, earlier, later) => {
      was = earlier?.returned else return true
      later?.returned is some(stamp) and stamp <= was
    })

    kept_returns_stand =
      tx.keeps_rule("a loan's return only ever moves to an earlier scan", returns_stand)
    proved require kept_returns_stand

    out_matches = items.all_changes(before.items, (barcode, _, _) => after.knows_if_out(barcode))
      and loans.all_changes(before.loans, ((barcode, _), _, _) => after.knows_if_out(barcode))
    tx.guard_rule("an item is out just when its last loan hasn't been returned", out_matches)

    ready_stays = holds.all_changes(before.holds, (_, earlier, later) => {
      not (earlier?.is_ready == true and later?.is_ready == false)
    })

    kept_ready_stays = tx.keeps_rule("a ready hold never goes back to waiting", ready_stays)
    proved require kept_ready_stays

    places_are_kept = holds.all_changes(before.holds, (key, earlier, later) => {
      hold = later else return true
      if earlier is some(was) { hold.patron == was.patron } else { before.is_at_back(key) }
    })

    kept_places_are_kept =
      tx.keeps_rule("a hold begins at the back of its queue, and keeps its patron", places_are_kept)
    proved require kept_places_are_kept

    // A loan that begins now is after every hold, whatever the clock said when that was placed.
    later_holds_stay = loans.all_changes(before.loans, ((barcode, lent_at), earlier, later) => {
      if earlier is not none or lent_at == tx.now { return true }
      (item, loan) = (items.get(barcode) else return false, later else return true)
      (key, hold) = before.holds.find(it => it.patron, (item.title, loan.patron)) else return true
      hold.placed_at <= lent_at or holds.has(key)
    })

    kept_later_holds_stay =
      tx.keeps_rule("a loan doesn't end a hold that was placed after it began", later_holds_stay)
    proved require kept_later_holds_stay

    // A loan that's already over when it's recorded takes no copy from the queue.
    nobody_is_passed = loans.all_changes(before.loans, ((barcode, lent_at), earlier, later) => {
      if earlier is not none or later?.returned is not none { return true }
      (item, loan) = (items.get(barcode) else return false, later else return true)
      backdated_to = if lent_at == tx.now { none } else { some(lent_at) }
      own_hold = before.collected_hold(item.title, loan.patron, backdated_to)
      holds.all_with_key(it => it.waiting, item.title).before(own_hold).limit(1).keys().is_empty()
    })

    tx.guard_rule("nobody borrows a copy while someone ahead of them is waiting", nobody_is_passed)

    queues_are_fair = holds.all_changes(
      before.holds,
      ((title, _), _, _) => after.is_queue_fair(title),
    )
      and items.all_changes(before.items, (_, earlier, later) => {
        (earlier is not some(was) or after.is_queue_fair(was.title))
          and (later is not some(item) or after.is_queue_fair(item.title))
      })

    tx.guard_rule(
      "the holds at the front of a queue are ready, one for each free copy",
      queues_are_fair,
    )

    ready_is_told = holds.all_changes(before.holds, (_, earlier, later) => {
      hold = later else return true
      was_told = earlier is some(was) and was.is_ready and was.edition == hold.edition
      not hold.is_ready or was_told or notices.is_any_waiting_for(tx, hold.patron)
    })

    tx.guard_rule(
      "a hold only becomes ready, or gets a new edition, with a notice for its patron",
      ready_is_told,
    )

    new_address_is_told = patrons.all_changes(before.patrons, (id, earlier, later) => {
      if earlier?.email == later?.email { return true }
      before.holds.all_with_key(it => it.ready_for, id).to_list().all(((key, was)) => {
        holds.get(key) is not some(hold) or (hold.edition > was.edition and not hold.is_mailed)
      })
    })

    tx.guard_rule("each ready hold is mailed afresh to a new address", new_address_is_told)

    closings_are_fixed = closings.all_old_rows(before.closings, _ => false)
      and closing_rows.all_changes(before.closing_rows, ((through, _), earlier, _) => {
        earlier is none and closings.has(through) and not before.closings.has(through)
      })

    kept_closings_are_fixed = tx.keeps_rule("a closing never changes", closings_are_fixed)
    proved require kept_closings_are_fixed

    closings_go_forward = closings.all_changes(before.closings, (through, _, _) => {
      before.last_closing() is not some(last) or last < through
    })

    kept_closings_go_forward =
      tx.keeps_rule("a closing is later than the last", closings_go_forward)
    proved require kept_closings_go_forward

    bills_add_up = closing_rows.totals_match(
      before.closing_rows,
      key: row => row.loan,
      amount: row => row.change.charged.units,
      totals: billed,
      totals_before: before.billed,
      total: bill => bill.charged.units,
    )
      and closing_rows.totals_match(
        before.closing_rows,
        key: row => row.loan,
        amount: row => row.change.waived.units,
        totals: billed,
        totals_before: before.billed,
        total: bill => bill.waived.units,
      )

    tx.guard_rule("a loan has been billed the sum of its rows", bills_add_up)

    // These are about every row, so they're proved and never run.
    if not tx.skips_proof {
      proved require if before.has_right_returns() { after.has_right_returns() }
      proved require if before.knows_what_is_out() { after.knows_what_is_out() }
      proved require if before.has_right_bills() { after.has_right_bills() }
      proved require after.has_history_of(before, tx.now)
      proved require if queues.are_fair(before) { queues.are_fair(after) }
      proved require every key: LoanKey {
        if before.loans.row(key) is none
            and loans.row(key) is some(loan)
            and loan.returned is none {
          queues.leaves_enough(before, key.0, loan.patron, key.1)
            or (key.1 == tx.now and queues.leaves_enough(before, key.0, loan.patron, none))
        }
      }
    }
  }
}

// Whether a hold with this key would be behind all of its title's holds.
pub fn State.is_at_back(self, key: HoldKey) -> Bool {
  claim result == every other: HoldKey {
    if other.0 == key.0 and @holds.row(other) is not none { other < key }
  }

  last = @holds.all().under(key.0).reversed().limit(1).keys().first() else return true
  last < key
}

fn State.knows_if_out(self, barcode: Str) -> Bool {
  has_open_loan = @last_loan(barcode) is some((_, loan)) and loan.returned is none
  @items.get(barcode)?.is_out == has_open_loan
}

fn State.is_queue_fair(self, title: Str) -> Bool {
  ready = @holds.count_by(it => it.ready, title)
  if ready != min(@free_copies(title), @holds.count_under(title)) { return false }

  first_waiting =
    @holds.all_with_key(it => it.waiting, title).limit(1).keys().first() else return true
  @holds.all().under(title).before(first_waiting).count() == ready
}

// Whether a scan is of a loan's item, after it was lent and no later than the item's next loan.
pub spec fn State.is_during(self, scan: Scan, loan: LoanKey) -> Bool {
  scan.item == loan.0 and loan.1 < scan.scanned_at and every other: LoanKey {
    if other.0 == loan.0 and loan.1 < other.1 < scan.scanned_at { @loans.row(other) is none }
  }
}

// Each loan's return is the first, in scan order, of the scans that were made during it. That
// leaves no part for the order in which they arrived.
pub spec fn State.has_right_returns(self) -> Bool {
  (every key: LoanKey {
    if @loans.row(key)?.returned is some(first) {
      @scans.row((first.kiosk, first.sequence)) is some(scan)
        and scan.scanned_at == first.scanned_at
        and @is_during(scan, key)
    }
  })
    and every key: LoanKey, scan_key: ScanKey {
      if @loans.row(key) is some(loan)
          and @scans.row(scan_key) is some(scan)
          and @is_during(scan, key) {
        loan.returned is some(first) and not comes_before(scan.stamp(scan_key), first)
      }
    }
}

spec fn State.is_last_loan(self, key: LoanKey) -> Bool {
  every later: LoanKey {
    if later.0 == key.0 and key.1 < later.1 { @loans.row(later) is none }
  }
}

// An item is out just when it has been lent, and its last loan hasn't been returned.
pub spec fn State.knows_what_is_out(self) -> Bool {
  (every key: LoanKey {
    if @loans.row(key) is some(loan) and @is_last_loan(key) {
      @items.row(key.0)?.is_out == (loan.returned is none)
    }
  })
    and every barcode: Text {
      if @items.row(barcode)?.is_out == true {
        any key: LoanKey { key.0 == barcode and @loans.row(key) is not none }
      }
    }
}

// Adds up an amount over a loan's rows, in all of the closings.
spec fn State.sum_for(self, key: LoanKey, amount: pure fn(ClosingRow) -> Int) -> Int {
  @closing_rows.sum(row => if row.loan == key { amount(row) } else { 0 })
}

// A loan has a bill just when it has a row, and that's the sum of its rows' changes.
pub spec fn State.has_right_bills(self) -> Bool {
  every key: LoanKey {
    bill = @billed.row(key) else Amounts {}
    rows = @sum_for(key, _ => 1)
    (if @billed.row(key) is none { rows == 0 } else { rows > 0 })
      and bill.charged.units == @sum_for(key, row => row.change.charged.units)
      and bill.waived.units == @sum_for(key, row => row.change.waived.units)
  }
}

pub proof fn new_state_is_valid() {
  claim State {}.has_right_returns() and State {}.knows_what_is_out() and State {}.has_right_bills()
}

// Whether two States have the same scans, apart from when each of them arrived.
pub spec fn State.has_scans_of(self, other: State) -> Bool {
  every key: ScanKey {
    @scans.row(key)?.item == other.scans.row(key)?.item
      and @scans.row(key)?.scanned_at == other.scans.row(key)?.scanned_at
  }
}

// Two histories that recorded the same loans and scans agree on every return.
pub proof fn order_of_arrival_is_ignored(a: State, b: State, key: LoanKey) {
  require a.has_right_returns() and b.has_right_returns() and a.has_scans_of(b)
  require every loan: LoanKey { (a.loans.row(loan) is none) == (b.loans.row(loan) is none) }

  claim a.loans.row(key)?.returned == b.loans.row(key)?.returned
}

pub spec fn State.class_at(self, barcode: Text, moment: Moment) -> Code? {
  had(@past_classes, barcode, moment, @items.row(barcode)?.class)
}

pub spec fn State.class_cap_at(self, class: Text, moment: Moment) -> Price? {
  had(@past_caps, class, moment, @classes.row(class)?.cap)
}

// The cap that was in force for an item at a moment, or none if it wasn't catalogued yet.
pub spec fn State.cap_at(self, barcode: Text, moment: Moment) -> Price? {
  @class_cap_at(try @class_at(barcode, moment), moment)
}

// Whether a change that's saved at `now` applies at a moment. It doesn't reach back to a return
// that has already happened, even if the clock has been set back since.
pub spec fn State.is_changeable(self, moment: Moment, now: Moment) -> Bool {
  now <= moment and every key: LoanKey {
    if @loans.row(key)?.returned is some(stamp) and @had_happened(stamp) {
      stamp.scanned_at < moment
    }
  }
}

// Whether a scan was in the past when it arrived, as one from a fast clock may not have been.
pub spec fn State.had_happened(self, stamp: Stamp) -> Bool {
  @scans.row((stamp.kiosk, stamp.sequence)) is some(scan) and stamp.scanned_at < scan.received_at
}

// Whether the caps and classes have an earlier State's past, and those that differ from it count
// from `now`. One that's the same may do so too, if it has been saved again.
spec fn State.has_history_of(self, earlier: State, now: Moment) -> Bool {
  every id: Text, moment: Moment {
    (cap, class) = (@classes.row(id)?.cap, @items.row(id)?.class)
    keeps_cap = @class_cap_at(id, moment) == earlier.class_cap_at(id, moment)
    keeps_class = @class_at(id, moment) == earlier.class_at(id, moment)
    if earlier.is_changeable(moment, now) {
      (@class_cap_at(id, moment) == cap or (keeps_cap and cap == earlier.classes.row(id)?.cap))
        and (@class_at(id, moment) == class
          or (keeps_class and class == earlier.items.row(id)?.class))
    } else {
      keeps_cap and keeps_class
    }
  }
}

// Whether a charge is no more than the cap that the item's class had when the loan was returned.
pub spec fn State.is_within_cap(self, barcode: Text, loan: Loan, charged: Money) -> Bool {
  loan.returned is some(stamp)
    and (@cap_at(barcode, stamp.scanned_at) is not some(cap) or charged <= cap)
}

// Whether one of this kiosk's own windows of downtime has the moment.
pub spec fn State.was_down(self, kiosk: Text, moment: Moment) -> Bool {
  any key: (Text, Text) {
    key.0 == kiosk and @downtime.row(key) is some(window) and window.from <= moment < window.until
  }
}

pub spec fn State.was_down_throughout(self, kiosk: Text, span: Span) -> Bool {
  every moment: Moment {
    if span.from <= moment < span.until { @was_down(kiosk, moment) }
  }
}

// How many of a loan's overdue days are waived, if this kiosk scanned its return.
pub spec fn State.waived_days(self, kiosk: Text, days: [Span]) -> Int {
  last = days.last() else return 0
  days[..days.size - 1].count(day => @was_down_throughout(kiosk, day))
    + Int(@was_down(kiosk, last.from))
}

// Returns the item's last loan, or the last that began before a given time.
pub fn State.last_loan(self, barcode: Str, before: Moment? = none) -> (LoanKey, Loan)? {
  claim if result is some((key, loan)) {
    key.0 == barcode and @loans.row(key) == loan and (before is not some(end) or key.1 < end)
  }

  claim every key: LoanKey {
    if key.0 == barcode
        and @loans.row(key) is not none
        and (before is not some(end) or key.1 < end) {
      result is some((last, _)) and key.1 <= last.1
    }
  }

  var loans = @loans.all().under(barcode)
  if before is some(moment) { loans = loans.before((barcode, moment)) }
  loans.reversed().limit(1).to_list().first()
}

// Returns the date that the books are closed through.
pub fn State.last_closing(self) -> time.Date? {
  claim if result is some(last) { @closings.row(last) is not none }
  claim every date: time.Date {
    if @closings.row(date) is not none { result is some(last) and date <= last }
  }

  @closings.all().reversed().limit(1).keys().first()
}

// Returns the patron's hold on a title, unless they placed it after their loan began. One with no
// `lent_at` begins after every hold, even a hold that was placed while the clock was fast.
pub fn State.collected_hold(self, title: Str, patron: Str, lent_at: Moment?) -> HoldKey? {
  claim every key: HoldKey {
    (result == key) == queues.is_collected(self, key, title, patron, lent_at)
  }

  (key, hold) = try @holds.find(it => it.patron, (title, patron))
  if lent_at is some(start) and start < hold.placed_at { none } else { key }
}

// This includes the copies that are kept for ready holds.
pub fn State.free_copies(self, title: Str) -> Int {
  claim result == queues.count_free(self, title)

  @items.count_by(it => it.free, title)
}

// Whether this has just the loans of an earlier State, on the same terms, and returned no later.
pub spec fn State.keeps_loans_of(self, earlier: State) -> Bool {
  every key: LoanKey {
    if earlier.loans.row(key) is some(was) {
      @loans.row(key) is some(loan)
        and loan == Loan { ..was, returned: loan.returned }
        and (was.returned is not some(first) or (loan.returned is some(stamp) and stamp <= first))
    } else {
      @loans.row(key) is none
    }
  }
}
