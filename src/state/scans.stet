// The stored scans, which loans they return, and so which copies are out.
part of state

// A scan's key is its kiosk and its sequence number.
pub type ScanKey = (Text, stamps.Sequence)

// `item` needn't be one of the library's barcodes, and from an earlier release it can be any text.
pub data Scan { item: Text, scanned_at: Moment, received_at: Moment }

pub fn Scan.stamp(self, key: ScanKey) -> Stamp {
  Stamp { scanned_at: @scanned_at, kiosk: key.0, sequence: key.1 }
}

pub data ScanIndexes { item: store.Index<(Text, Moment)> }  // by item and the time of the scan

pub ScanIndexes is store.Indexes<ScanKey, Scan> {
  fn add_keys(edit self, _key: ScanKey, scan: Scan) { @item.add((scan.item, scan.scanned_at)) }
}

// Whether a scan is of a loan's item, after it was lent and no later than the item's next loan.
pub spec fn State.is_during(self, scan: Scan, loan: LoanKey) -> Bool {
  scan.item == loan.0 and loan.1 < scan.scanned_at and every other: LoanKey {
    if other.0 == loan.0 and loan.1 < other.1 < scan.scanned_at { @loans.row(other) is none }
  }
}

// Each loan's return is the first, in scan order, of the scans that were made during it. That
// leaves no part for the order in which they arrived.
pub spec fn State.has_right_returns(self) -> Bool {
  (every key: LoanKey {
    if @loans.row(key)?.returned is some(first) {
      @scans.row((first.kiosk, first.sequence)) is some(scan)
        and scan.scanned_at == first.scanned_at
        and @is_during(scan, key)
    }
  })
    and every key: LoanKey, scan_key: ScanKey {
      if @loans.row(key) is some(loan)
          and @scans.row(scan_key) is some(scan)
          and @is_during(scan, key) {
        loan.returned is some(first) and not comes_before(scan.stamp(scan_key), first)
      }
    }
}

// Whether two States have the same scans, apart from when each of them arrived.
pub spec fn State.has_scans_of(self, other: State) -> Bool {
  every key: ScanKey {
    @scans.row(key)?.item == other.scans.row(key)?.item
      and @scans.row(key)?.scanned_at == other.scans.row(key)?.scanned_at
  }
}

// Two histories that recorded the same loans and scans agree on every return.
pub proof fn order_of_arrival_is_ignored(a: State, b: State, key: LoanKey) {
  require a.has_right_returns() and b.has_right_returns() and a.has_scans_of(b)
  require every loan: LoanKey { (a.loans.row(loan) is none) == (b.loans.row(loan) is none) }

  claim a.loans.row(key)?.returned == b.loans.row(key)?.returned
}

// Whether this has just the loans of an earlier State, on the same terms, and returned no later.
pub spec fn State.keeps_loans_of(self, earlier: State) -> Bool {
  every key: LoanKey {
    if earlier.loans.row(key) is some(was) {
      @loans.row(key) is some(loan)
        and loan == Loan { ..was, returned: loan.returned }
        and (was.returned is not some(first) or (loan.returned is some(stamp) and stamp <= first))
    } else {
      @loans.row(key) is none
    }
  }
}

spec fn State.is_last_loan(self, key: LoanKey) -> Bool {
  every later: LoanKey {
    if later.0 == key.0 and key.1 < later.1 { @loans.row(later) is none }
  }
}

// An item is out just when it has been lent, and its last loan hasn't been returned.
pub spec fn State.knows_what_is_out(self) -> Bool {
  (every key: LoanKey {
    if @loans.row(key) is some(loan) and @is_last_loan(key) {
      @items.row(key.0)?.is_out == (loan.returned is none)
    }
  })
    and every barcode: Text {
      if @items.row(barcode)?.is_out == true {
        any key: LoanKey { key.0 == barcode and @loans.row(key) is not none }
      }
    }
}

fn State.knows_if_out(self, barcode: Str) -> Bool {
  has_open_loan = @last_loan(barcode) is some((_, loan)) and loan.returned is none
  @items.get(barcode)?.is_out == has_open_loan
}

inline fn guard_scans(before: State, after: State, edit tx: Tx) {
  tx.guard_rule(
    "a new loan isn't returned in the future",
    returns_have_happened(before, after, tx.now),
  )
  tx.guard_rule("a scan is never replaced or removed", scans_are_fixed(before, after))
  tx.guard_rule("a loan's return only ever moves to an earlier scan", returns_stand(before, after))
  tx.guard_rule(
    "an item is out just when its last loan hasn't been returned",
    out_matches(before, after),
  )
}

// A kiosk's clock may be a little fast, so a scan that has arrived can still be in the future.
inline fn returns_have_happened(before: State, after: State, now: Moment) -> Bool {
  after.loans.all_changes(before.loans, (_, earlier, later) => {
    earlier is not none or later?.returned is not some(stamp) or stamp.scanned_at <= now
  })
}

inline fn scans_are_fixed(before: State, after: State) -> Bool {
  after.scans.all_old_rows(before.scans, _ => false)
}

inline fn returns_stand(before: State, after: State) -> Bool {
  after.loans.all_changes(before.loans, (_, earlier, later) => {
    was = earlier?.returned else return true
    later?.returned is some(stamp) and stamp <= was
  })
}

inline fn out_matches(before: State, after: State) -> Bool {
  after.items.all_changes(before.items, (barcode, _, _) => after.knows_if_out(barcode))
    and after.loans.all_changes(before.loans, ((barcode, _), _, _) => after.knows_if_out(barcode))
}
