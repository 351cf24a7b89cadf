// The stored data, and the rules that every change to it has to follow. Each part has one subject's
// rows, helpers and rules.
part state/catalog
part state/closings
part state/downtime
part state/holds
part state/loans
part state/mail
part state/scans

import json { Json }
import smtp
import time
import server/saved_state { Tx }
import server/store
import ./fines { Amounts, Fine, Money, Price, Span, Terms }
import ./history { had, History }
import ./notices
import ./queues
import ./stamps { comes_before, Stamp }

pub type State {
  pub classes: store.Table<Text, Terms> = store.Table(),
  pub past_caps: History<Price> = store.Table(),  // by class
  pub titles: store.Table<Text, Title> = store.Table(),
  pub items: store.Table<Text, Item, store.InMemory, ItemIndexes> = store.Table(),  // by barcode
  pub past_classes: History<Code> = store.Table(),  // by barcode
  pub patrons: store.Table<Text, Patron> = store.Table(),  // by card number
  pub kiosks: store.Table<Text, Kiosk> = store.Table(),
  pub loans: store.Table<LoanKey, Loan, store.InMemory, LoanIndexes> = store.Table(),
  pub scans: store.Table<ScanKey, Scan, store.InMemory, ScanIndexes> = store.Table(),
  pub downtime: store.Table<(Text, Text), Span> = store.Table(),  // by kiosk and id
  pub holds: store.Table<HoldKey, Hold, store.InMemory, HoldIndexes> = store.Table(),
  pub time_zone: Text? = none,  // the name of the one that the server last ran in
  pub closings: store.Table<time.Date, Closing> = store.Table(),  // by the date that it's through
  pub closing_rows: store.Table<RowKey, ClosingRow> = store.Table(),
  pub billed: store.Table<LoanKey, Amounts> = store.Table(),  // the total of each loan's rows
}

pub State is store.Tables

pub const database = saved_state.Database<State>.new()

pub State is saved_state.Stored {
  keeps_members = true
  keeps_jobs = true

  // A change that breaks one of the guards is refused. They're at the end of each subject's part.
  // The proofs never run, and are listed here since a helper's wouldn't reach the routes.
  fn rules(before: State, after: State, edit tx: Tx) {
    // A new table won't compile until it's listed here, as a reminder to give it rules.
    State {
      classes: _,
      past_caps: _,
      titles: _,
      items: _,
      past_classes: _,
      patrons: _,
      kiosks: _,
      loans: _,
      scans: _,
      downtime: _,
      holds: _,
      time_zone: _,
      closings: _,
      closing_rows: _,
      billed: _,
    } = after

    guard_catalog(before, after, edit tx)
    guard_loans(before, after, edit tx)
    guard_scans(before, after, edit tx)
    guard_holds(before, after, edit tx)
    guard_mail(before, after, edit tx)
    guard_closings(before, after, edit tx)

    // No route or job can break these, whatever rows it starts from. The other guards aren't
    // proved, since they're about mail, or only hold if the rows were right beforehand.
    if not tx.skips_proof {
      proved require catalog_stays(before, after)
      proved require loans_are_fixed(before, after)
      proved require renewals_extend(before, after, tx.now)
      proved require terms_are_right(before, after)
      proved require returns_have_happened(before, after, tx.now)
      proved require scans_are_fixed(before, after)
      proved require returns_stand(before, after)
      proved require ready_stays(before, after)
      proved require places_are_kept(before, after)
      proved require later_holds_stay(before, after, tx.now)
      proved require closings_are_fixed(before, after)
      proved require closings_go_forward(before, after)

      // Rows that were right stay so. These are about every row, so they have no guard.
      proved require after.has_history_of(before, tx.now)
      proved require if before.has_right_returns() { after.has_right_returns() }
      proved require if before.knows_what_is_out() { after.knows_what_is_out() }
      proved require after.has_lent_in_turn(before, tx.now)
      proved require if queues.are_fair(before) { queues.are_fair(after) }
      proved require if before.has_right_bills() { after.has_right_bills() }
    }
  }
}

pub proof fn new_state_is_valid() {
  claim State {}.has_right_returns() and State {}.knows_what_is_out() and State {}.has_right_bills()
}
