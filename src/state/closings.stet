// The stored closings, their rows, and what each loan has been billed.
part of state

// `rows` is how many it has, and `change` is their total.
pub data Closing { closed_at: Moment, rows: Int, change: Amounts }

// A row's key is its closing's date, and its place on the sheet.
pub type RowKey = (time.Date, Int)

pub type RowKind = new | late | correction

// What a sheet says about a loan. `scanned_at` is by the library's clocks. A day's sheet uses
// this too, but it's saved in every closing, so editing it or its Fine changes the stored data.
pub data Line {
  scanned_at: Text,
  returned: Stamp,
  item: Text,
  patron: Text,
  patron_name: Text,
  due: time.Date,
  fine: Fine,
}

// A row has all that its sheet shows, with the times already written by the library's clocks, so
// that nothing later can change it. `change` is the line's amounts, less what had been billed.
pub data ClosingRow { loan: LoanKey, kind: RowKind, line: Line, lent_at: Text, change: Amounts }

// Returns the date that the books are closed through.
pub fn State.last_closing(self) -> time.Date? {
  claim if result is some(last) { @closings.row(last) is not none }
  claim every date: time.Date {
    if @closings.row(date) is not none { result is some(last) and date <= last }
  }

  @closings.all().reversed().limit(1).keys().first()
}

// Adds up an amount over a loan's rows, in all of the closings.
spec fn State.sum_for(self, key: LoanKey, amount: pure fn(ClosingRow) -> Int) -> Int {
  @closing_rows.sum(row => if row.loan == key { amount(row) } else { 0 })
}

// A loan has a bill just when it has a row, and that's the sum of its rows' changes.
pub spec fn State.has_right_bills(self) -> Bool {
  every key: LoanKey {
    bill = @billed.row(key) else Amounts {}
    rows = @sum_for(key, _ => 1)
    (if @billed.row(key) is none { rows == 0 } else { rows > 0 })
      and bill.charged.units == @sum_for(key, row => row.change.charged.units)
      and bill.waived.units == @sum_for(key, row => row.change.waived.units)
  }
}

inline fn guard_closings(before: State, after: State, edit tx: Tx) {
  tx.guard_rule("a closing never changes", closings_are_fixed(before, after))
  tx.guard_rule("a closing is later than the last", closings_go_forward(before, after))
  tx.guard_rule("a loan has been billed the sum of its rows", bills_add_up(before, after))
}

inline fn closings_are_fixed(before: State, after: State) -> Bool {
  after.closings.all_old_rows(before.closings, _ => false)
    and after.closing_rows.all_changes(before.closing_rows, ((through, _), earlier, _) => {
      earlier is none and after.closings.has(through) and not before.closings.has(through)
    })
}

inline fn closings_go_forward(before: State, after: State) -> Bool {
  after.closings.all_changes(before.closings, (through, _, _) => {
    before.last_closing() is not some(last) or last < through
  })
}

inline fn bills_add_up(before: State, after: State) -> Bool {
  after.closing_rows.totals_match(
    before.closing_rows,
    key: row => row.loan,
    amount: row => row.change.charged.units,
    totals: after.billed,
    totals_before: before.billed,
    total: bill => bill.charged.units,
  )
    and after.closing_rows.totals_match(
      before.closing_rows,
      key: row => row.loan,
      amount: row => row.change.waived.units,
      totals: after.billed,
      totals_before: before.billed,
      total: bill => bill.waived.units,
    )
}
