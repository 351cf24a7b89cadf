// The stored loans, and their renewals.
part of state

// A loan's key is its item's barcode and the time that it was lent.
pub type LoanKey = (Text, Moment)

// When a loan begins. If staff didn't state the time, it begins as it's recorded. That's after
// every hold, even one that was placed while the server's clock was fast.
pub data LoanStart { lent_at: Moment, is_stated: Bool }

pub fn LoanStart.new(stated: Moment?, now: Moment) -> LoanStart {
  claim match stated {
    some(lent_at) => result.is_stated and result.lent_at == lent_at
    none => not result.is_stated and result.lent_at == now
  }

  LoanStart { lent_at: stated else now, is_stated: stated is not none }
}

// The start of a loan that's being saved, as the rules see it. Only the time is stored, so they
// take one of this very instant to be unstated, which allows the loan more.
pub fn LoanStart.of_key(key: LoanKey, now: Moment) -> LoanStart {
  LoanStart { lent_at: key.1, is_stated: key.1 != now }
}

// A due date, and when staff gave it. It's later than the one before, or else repeats one that was
// saved by a fast clock.
pub data Renewal is Json { renewed_at: Moment, due: time.Date }

// Whether it was made by the time of a scan. If there's been no scan, every renewal is in time.
spec fn Renewal.was_made_by(self, scanned_at: Moment?) -> Bool {
  scanned_at is not some(at) or @renewed_at <= at
}

// `terms` are those that the item's class had when the loan was recorded. `returned` is the
// item's first scan after it was lent, and no later than its next loan. The fine isn't stored, so
// it can't fall behind a scan or a window of downtime that comes in late.
pub data Loan {
  patron: Code,
  first_due: time.Date,
  terms: Terms,
  returned: Stamp? = none,
  renewals: List<Renewal> = [],
}

pub Loan is store.Row { first_due as "due" }

// Whether a renewal is one of this loan's, and was made by the time of any scan of its return.
pub spec fn Loan.counts(self, renewal: Renewal) -> Bool {
  @renewals.has(renewal)
    and (@returned is not some(stamp) or renewal.renewed_at <= stamp.scanned_at)
}

// A renewal doesn't count if the book was already back, with its scan still queued in a kiosk. It
// would have been refused if that had arrived sooner, and a fine can't depend on when it does.
pub fn Loan.due(self) -> time.Date {
  claim result == @first_due
    or any renewal in @renewals { @counts(renewal) and renewal.due == result }
  claim @first_due <= result and every renewal in @renewals {
    if @counts(renewal) { renewal.due <= result }
  }

  @due_for_scan(@returned?.scanned_at)
}

// Returns the latest due date that had been given by the time of a scan, or ever if there's none.
pub fn Loan.due_for_scan(self, scanned_at: Moment?) -> time.Date {
  claim result == @first_due
    or any renewal in @renewals { renewal.was_made_by(scanned_at) and renewal.due == result }

  claim @first_due <= result and every renewal in @renewals {
    if renewal.was_made_by(scanned_at) { renewal.due <= result }
  }

  var due = @first_due
  for renewal in @renewals {
    if scanned_at is some(at) and at < renewal.renewed_at { continue }
    if due < renewal.due { due = renewal.due }
  }

  due
}

pub data LoanIndexes {
  patron: store.Index<(Text, Moment)>,  // by patron and the time that it was lent
  returned: store.Index<Moment>,        // by the time of the scan
}

pub LoanIndexes is store.Indexes<LoanKey, Loan> {
  fn add_keys(edit self, key: LoanKey, loan: Loan) {
    @patron.add((loan.patron, key.1))
    if loan.returned is some(stamp) { @returned.add(stamp.scanned_at) }
  }
}

// Returns the item's last loan, or the last that began before a given time.
pub fn State.last_loan(self, barcode: Str, before: Moment? = none) -> (LoanKey, Loan)? {
  claim if result is some((key, loan)) {
    key.0 == barcode and @loans.row(key) == loan and (before is not some(end) or key.1 < end)
  }

  claim every key: LoanKey {
    if key.0 == barcode
        and @loans.row(key) is not none
        and (before is not some(end) or key.1 < end) {
      result is some((last, _)) and key.1 <= last.1
    }
  }

  var loans = @loans.all().under(barcode)
  if before is some(moment) { loans = loans.before((barcode, moment)) }
  loans.reversed().limit(1).to_list().first()
}

inline fn guard_loans(before: State, after: State, edit tx: Tx) {
  tx.guard_rule(
    "a loan keeps its patron, its first due date and its terms",
    loans_are_fixed(before, after),
  )
  tx.guard_rule(
    "a renewal extends an unreturned loan, from now and for good",
    renewals_extend(before, after, tx.now),
  )
  tx.guard_rule("a new loan has the terms of its item's class", terms_are_right(before, after))
}

inline fn loans_are_fixed(before: State, after: State) -> Bool {
  after.loans.all_changes(before.loans, (_, earlier, later) => {
    was = earlier else return true
    later is some(loan)
      and loan.patron == was.patron
      and loan.first_due == was.first_due
      and loan.terms == was.terms
  })
}

inline fn renewals_extend(before: State, after: State, now: Moment) -> Bool {
  after.loans.all_changes(before.loans, (_, earlier, later) => {
    loan = later else return true
    was = earlier else return loan.renewals.is_empty()
    if loan.renewals == was.renewals { return true }
    new = loan.renewals.last() else return false
    loan.renewals == was.renewals + [new]
      and new.renewed_at == now
      and was.returned is none
      and was.due() <= new.due
      and was.due_for_scan(now) < new.due
  })
}

inline fn terms_are_right(before: State, after: State) -> Bool {
  after.loans.all_changes(before.loans, ((barcode, _), earlier, later) => {
    if earlier is not none { return true }
    after.items.get(barcode) is some(item)
      and after.classes.get(item.class) is some(terms)
      and later?.terms == terms
  })
}
