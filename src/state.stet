// The stored data, and the rules that every change to it has to follow. Each part has one subject's
// rows, helpers and rules.
part state/catalog
part state/closings
part state/downtime
part state/holds
part state/loans
part state/mail
part state/scans

import json { Json }
import smtp
import time
import server/saved_state { Tx }
import server/store
import ./daily_sheet { Line }
import ./fines { Amounts, Money, Price, Span, Terms }
import ./history { had, History }
import ./notices
import ./queues
import ./stamps { comes_before, Stamp }

pub type State {
  pub classes: store.Table<Text, Terms> = store.Table(),
  pub past_caps: History<Price> = store.Table(),  // by class
  pub titles: store.Table<Text, Title> = store.Table(),
  pub items: store.Table<Text, Item, store.InMemory, ItemIndexes> = store.Table(),  // by barcode
  pub past_classes: History<Code> = store.Table(),  // by barcode
  pub patrons: store.Table<Text, Patron> = store.Table(),  // by card number
  pub kiosks: store.Table<Text, Kiosk> = store.Table(),
  pub loans: store.Table<LoanKey, Loan, store.InMemory, LoanIndexes> = store.Table(),
  pub scans: store.Table<ScanKey, Scan, store.InMemory, ScanIndexes> = store.Table(),
  pub downtime: store.Table<(Text, Text), Span> = store.Table(),  // by kiosk and id
  pub holds: store.Table<HoldKey, Hold, store.InMemory, HoldIndexes> = store.Table(),
  pub time_zone: Text? = none,  // the name of the one that the server last ran in
  pub closings: store.Table<time.Date, Closing> = store.Table(),  // by the date that it's through
  pub closing_rows: store.Table<RowKey, ClosingRow> = store.Table(),
  pub billed: store.Table<LoanKey, Amounts> = store.Table(),  // the total of each loan's rows
}

pub State is store.Tables

pub const database = saved_state.Database<State>.new()

pub State is saved_state.Stored {
  keeps_members = true
  keeps_jobs = true

  // Each subject's rules are at the end of its part. A rule is written in one of three ways:
  // - `keeps_rule` refuses a change that breaks it, and the `proved require` below it shows that no
  //   route or job can, whatever rows it starts from. Use this where you can.
  // - `guard_rule` only refuses. It's for the rules about mail, which aren't proved, and for those
  //   that a route only keeps if the rows were right to begin with.
  // - A `proved require` under `if not tx.skips_proof` is about every row, so it never runs. That's
  //   how rows that were right are proved to stay so.
  fn rules(before: State, after: State, edit tx: Tx) {
    // A new table won't compile until it's listed here, as a reminder to give it rules.
    State {
      classes: _,
      past_caps: _,
      titles: _,
      items: _,
      past_classes: _,
      patrons: _,
      kiosks: _,
      loans: _,
      scans: _,
      downtime: _,
      holds: _,
      time_zone: _,
      closings: _,
      closing_rows: _,
      billed: _,
    } = after

    catalog_rules(before, after, edit tx)
    loan_rules(before, after, edit tx)
    scan_rules(before, after, edit tx)
    turn_rules(before, after, edit tx)
    queue_rules(before, after, edit tx)
    mail_rules(before, after, edit tx)
    closing_rules(before, after, edit tx)
  }
}

pub proof fn new_state_is_valid() {
  claim State {}.has_right_returns() and State {}.knows_what_is_out() and State {}.has_right_bills()
}
