// The stored data, and the rules that every change to it has to follow.
part state/catalog, state/closings, state/downtime, state/holds, state/loans, state/scans

import json { Json }
import smtp
import time
import server/saved_state { Tx }
import server/store
import ./daily_sheet { Line }
import ./fines { Amounts, Money, Price, Span, Terms }
import ./history { had, History }
import ./notices
import ./queues
import ./stamps { comes_before, Stamp }

pub type State {
  pub classes: store.Table<Text, Terms> = store.Table(),
  pub past_caps: History<Price> = store.Table(),  // by class
  pub titles: store.Table<Text, Title> = store.Table(),
  pub items: store.Table<Text, Item, store.InMemory, ItemIndexes> = store.Table(),  // by barcode
  pub past_classes: History<Code> = store.Table(),  // by barcode
  pub patrons: store.Table<Text, Patron> = store.Table(),  // by card number
  pub kiosks: store.Table<Text, Kiosk> = store.Table(),
  pub loans: store.Table<LoanKey, Loan, store.InMemory, LoanIndexes> = store.Table(),
  pub scans: store.Table<ScanKey, Scan, store.InMemory, ScanIndexes> = store.Table(),
  pub downtime: store.Table<(Text, Text), Span> = store.Table(),  // by kiosk and id
  pub holds: store.Table<HoldKey, Hold, store.InMemory, HoldIndexes> = store.Table(),
  pub time_zone: Text? = none,  // the name of the one that the server last ran in
  pub closings: store.Table<time.Date, Closing> = store.Table(),  // by the date that it's through
  pub closing_rows: store.Table<RowKey, ClosingRow> = store.Table(),
  pub billed: store.Table<LoanKey, Amounts> = store.Table(),  // the total of each loan's rows
}

pub State is store.Tables

pub const database = saved_state.Database<State>.new()

pub State is saved_state.Stored {
  keeps_members = true
  keeps_jobs = true

  fn rules(before: State, after: State, edit tx: Tx) {
    // A new table won't compile until it's listed here.
    State {
      classes,
      past_caps: _,
      titles,
      items,
      past_classes: _,
      patrons,
      kiosks,
      loans,
      scans,
      downtime: _,
      holds,
      time_zone: _,
      closings,
      closing_rows,
      billed,
    } = after

    catalog_stays = classes.all_changes(before.classes, (_, _, row) => row is not none)
      and titles.all_changes(before.titles, (_, _, row) => row is not none)
      and items.all_changes(before.items, (_, _, row) => row is not none)
      and patrons.all_changes(before.patrons, (_, _, row) => row is not none)
      and kiosks.all_changes(before.kiosks, (_, _, row) => row is not none)
    kept_catalog_stays =
      tx.keeps_rule("the catalog's rows stay, since others refer to them", catalog_stays)
    proved require kept_catalog_stays

    loans_are_fixed = loans.all_changes(before.loans, (_, earlier, later) => {
      was = earlier else return true
      later is some(loan)
        and loan.patron == was.patron
        and loan.first_due == was.first_due
        and loan.terms == was.terms
    })

    kept_loans_are_fixed =
      tx.keeps_rule("a loan keeps its patron, its first due date and its terms", loans_are_fixed)
    proved require kept_loans_are_fixed

    renewals_extend = loans.all_changes(before.loans, (_, earlier, later) => {
      loan = later else return true
      was = earlier else return loan.renewals.is_empty()
      if loan.renewals == was.renewals { return true }
      new = loan.renewals.last() else return false
      loan.renewals == was.renewals + [new]
        and new.renewed_at == tx.now
        and was.returned is none
        and was.due() <= new.due
        and was.due_for_scan(tx.now) < new.due
    })

    kept_renewals_extend =
      tx.keeps_rule("a renewal extends an unreturned loan, from now and for good", renewals_extend)
    proved require kept_renewals_extend

    terms_are_right = loans.all_changes(before.loans, ((barcode, _), earlier, later) => {
      if earlier is not none { return true }
      items.get(barcode) is some(item)
        and classes.get(item.class) is some(terms)
        and later?.terms == terms
    })

    kept_terms_are_right =
      tx.keeps_rule("a new loan has the terms of its item's class", terms_are_right)
    proved require kept_terms_are_right

    // A kiosk's clock may be a little fast, so a scan that has arrived can still be in the future.
    returns_have_happened = loans.all_changes(before.loans, (_, earlier, later) => {
      earlier is not none or later?.returned is not some(stamp) or stamp.scanned_at <= tx.now
    })

    kept_returns_have_happened =
      tx.keeps_rule("a new loan isn't returned in the future", returns_have_happened)
    proved require kept_returns_have_happened

    scans_are_fixed = scans.all_old_rows(before.scans, _ => false)
    kept_scans_are_fixed = tx.keeps_rule("a scan is never replaced or removed", scans_are_fixed)
    proved require kept_scans_are_fixed

    returns_stand = loans.all_changes(before.loans, (_, earlier, later) => {
      was = earlier?.returned else return true
      later?.returned is some(stamp) and stamp <= was
    })

    kept_returns_stand =
      tx.keeps_rule("a loan's return only ever moves to an earlier scan", returns_stand)
    proved require kept_returns_stand

    out_matches = items.all_changes(before.items, (barcode, _, _) => after.knows_if_out(barcode))
      and loans.all_changes(before.loans, ((barcode, _), _, _) => after.knows_if_out(barcode))
    tx.guard_rule("an item is out just when its last loan hasn't been returned", out_matches)

    ready_stays = holds.all_changes(before.holds, (_, earlier, later) => {
      not (earlier?.is_ready == true and later?.is_ready == false)
    })

    kept_ready_stays = tx.keeps_rule("a ready hold never goes back to waiting", ready_stays)
    proved require kept_ready_stays

    places_are_kept = holds.all_changes(before.holds, (key, earlier, later) => {
      hold = later else return true
      if earlier is some(was) { hold.patron == was.patron } else { before.is_at_back(key) }
    })

    kept_places_are_kept =
      tx.keeps_rule("a hold begins at the back of its queue, and keeps its patron", places_are_kept)
    proved require kept_places_are_kept

    // A loan that begins now is after every hold, whatever the clock said when that was placed.
    later_holds_stay = loans.all_changes(before.loans, ((barcode, lent_at), earlier, later) => {
      if earlier is not none or lent_at == tx.now { return true }
      (item, loan) = (items.get(barcode) else return false, later else return true)
      (key, hold) = before.holds.find(it => it.patron, (item.title, loan.patron)) else return true
      hold.placed_at <= lent_at or holds.has(key)
    })

    kept_later_holds_stay =
      tx.keeps_rule("a loan doesn't end a hold that was placed after it began", later_holds_stay)
    proved require kept_later_holds_stay

    // A loan that's already over when it's recorded takes no copy from the queue.
    nobody_is_passed = loans.all_changes(before.loans, ((barcode, lent_at), earlier, later) => {
      if earlier is not none or later?.returned is not none { return true }
      (item, loan) = (items.get(barcode) else return false, later else return true)
      backdated_to = if lent_at == tx.now { none } else { some(lent_at) }
      own_hold = before.collected_hold(item.title, loan.patron, backdated_to)
      holds.all_with_key(it => it.waiting, item.title).before(own_hold).limit(1).keys().is_empty()
    })

    tx.guard_rule("nobody borrows a copy while someone ahead of them is waiting", nobody_is_passed)

    queues_are_fair = holds.all_changes(
      before.holds,
      ((title, _), _, _) => after.is_queue_fair(title),
    )
      and items.all_changes(before.items, (_, earlier, later) => {
        (earlier is not some(was) or after.is_queue_fair(was.title))
          and (later is not some(item) or after.is_queue_fair(item.title))
      })

    tx.guard_rule(
      "the holds at the front of a queue are ready, one for each free copy",
      queues_are_fair,
    )

    ready_is_told = holds.all_changes(before.holds, (_, earlier, later) => {
      hold = later else return true
      was_told = earlier is some(was) and was.is_ready and was.edition == hold.edition
      not hold.is_ready or was_told or notices.is_any_waiting_for(tx, hold.patron)
    })

    tx.guard_rule(
      "a hold only becomes ready, or gets a new edition, with a notice for its patron",
      ready_is_told,
    )

    new_address_is_told = patrons.all_changes(before.patrons, (id, earlier, later) => {
      if earlier?.email == later?.email { return true }
      before.holds.all_with_key(it => it.ready_for, id).to_list().all(((key, was)) => {
        holds.get(key) is not some(hold) or (hold.edition > was.edition and not hold.is_mailed)
      })
    })

    tx.guard_rule("each ready hold is mailed afresh to a new address", new_address_is_told)

    closings_are_fixed = closings.all_old_rows(before.closings, _ => false)
      and closing_rows.all_changes(before.closing_rows, ((through, _), earlier, _) => {
        earlier is none and closings.has(through) and not before.closings.has(through)
      })

    kept_closings_are_fixed = tx.keeps_rule("a closing never changes", closings_are_fixed)
    proved require kept_closings_are_fixed

    closings_go_forward = closings.all_changes(before.closings, (through, _, _) => {
      before.last_closing() is not some(last) or last < through
    })

    kept_closings_go_forward =
      tx.keeps_rule("a closing is later than the last", closings_go_forward)
    proved require kept_closings_go_forward

    bills_add_up = closing_rows.totals_match(
      before.closing_rows,
      key: row => row.loan,
      amount: row => row.change.charged.units,
      totals: billed,
      totals_before: before.billed,
      total: bill => bill.charged.units,
    )
      and closing_rows.totals_match(
        before.closing_rows,
        key: row => row.loan,
        amount: row => row.change.waived.units,
        totals: billed,
        totals_before: before.billed,
        total: bill => bill.waived.units,
      )

    tx.guard_rule("a loan has been billed the sum of its rows", bills_add_up)

    // These are about every row, so they're proved and never run.
    if not tx.skips_proof {
      proved require if before.has_right_returns() { after.has_right_returns() }
      proved require if before.knows_what_is_out() { after.knows_what_is_out() }
      proved require if before.has_right_bills() { after.has_right_bills() }
      proved require after.has_history_of(before, tx.now)
      proved require if queues.are_fair(before) { queues.are_fair(after) }
      proved require every key: LoanKey {
        if before.loans.row(key) is none
            and loans.row(key) is some(loan)
            and loan.returned is none {
          queues.leaves_enough(before, key.0, loan.patron, key.1)
            or (key.1 == tx.now and queues.leaves_enough(before, key.0, loan.patron, none))
        }
      }
    }
  }
}

pub proof fn new_state_is_valid() {
  claim State {}.has_right_returns() and State {}.knows_what_is_out() and State {}.has_right_bills()
}
