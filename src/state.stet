// The stored data, and the rules that every change to it has to follow.
import smtp
import time
import server/saved_state { Tx }
import server/store
import ./fines { Span, Terms }
import ./stamps { Stamp }

// An id that staff choose, such as a barcode or a card number. It's safe in a URL's path.
pub type Code = Text where is_code(it), "must be 1 to 64 letters, digits, hyphens or underscores"

fn is_code(text: Str) -> Bool {
  1 <= text.size <= 64
    and text.bytes.all(byte => byte is 'a'..='z' | 'A'..='Z' | '0'..='9' | '-' | '_')
}

pub type Name = Text where not it.is_blank() and it.size <= 500, "must be 1 to 500 bytes"

pub type Email = Text
  where smtp.Address.parse_international(it) is not none, "must be an email address"

// A work, of which the library may own several copies.
pub data Title { name: Name }

// One copy of a title.
pub data Item { title: Code, class: Code }

pub data Patron { name: Name, email: Email }

pub data Kiosk { name: Name }

// A loan's key is its item's barcode and the time that it was lent.
pub type LoanKey = (Text, Moment)

// `terms` are those that the item's class had when the loan was recorded. `returned` is the
// item's first scan after it was lent, and no later than its next loan. The fine isn't stored, so
// it can't fall behind a scan or a window of downtime that comes in late.
pub data Loan { patron: Code, due: time.Date, terms: Terms, returned: Stamp? = none }

pub data LoanIndexes { patron: store.Index<(Text, Moment)> }

pub LoanIndexes is store.Indexes<LoanKey, Loan> {
  fn add_keys(edit self, key: LoanKey, loan: Loan) { @patron.add((loan.patron, key.1)) }
}

// A scan's key is its kiosk and its sequence number.
pub type ScanKey = (Text, stamps.Sequence)

// `item` is whatever the kiosk read, which needn't be one of the library's barcodes.
pub data Scan { item: Text, scanned_at: Moment, received_at: Moment }

pub fn Scan.stamp(self, key: ScanKey) -> Stamp {
  Stamp { scanned_at: @scanned_at, kiosk: key.0, sequence: key.1 }
}

pub data ScanIndexes { item: store.Index<(Text, Moment)> }

pub ScanIndexes is store.Indexes<ScanKey, Scan> {
  fn add_keys(edit self, _key: ScanKey, scan: Scan) { @item.add((scan.item, scan.scanned_at)) }
}

pub type State {
  pub classes: store.Table<Text, Terms> = store.Table(),
  pub titles: store.Table<Text, Title> = store.Table(),
  pub items: store.Table<Text, Item> = store.Table(),      // by barcode
  pub patrons: store.Table<Text, Patron> = store.Table(),  // by card number
  pub kiosks: store.Table<Text, Kiosk> = store.Table(),
  pub loans: store.Table<LoanKey, Loan, store.InMemory, LoanIndexes> = store.Table(),
  pub scans: store.Table<ScanKey, Scan, store.InMemory, ScanIndexes> = store.Table(),
  pub downtime: store.Table<(Text, Text), Span> = store.Table(),  // by kiosk and id
}

pub State is store.Tables

pub const database = saved_state.Database<State>.new()

pub State is saved_state.Stored {
  keeps_members = true

  fn rules(before: State, after: State, edit tx: Tx) {
    // A new table won't compile until it's listed here.
    State { classes, titles, items, patrons, kiosks, loans, scans, downtime: _ } = after

    catalog_stays = classes.all_changes(before.classes, (_, _, row) => row is not none)
      and titles.all_changes(before.titles, (_, _, row) => row is not none)
      and items.all_changes(before.items, (_, _, row) => row is not none)
      and patrons.all_changes(before.patrons, (_, _, row) => row is not none)
      and kiosks.all_changes(before.kiosks, (_, _, row) => row is not none)
    tx.guard_rule("the catalog's rows stay, since others refer to them", catalog_stays)

    loans_are_fixed = loans.all_changes(before.loans, (_, earlier, later) => {
      was = earlier else return true
      later is some(loan)
        and loan.patron == was.patron
        and loan.due == was.due
        and loan.terms == was.terms
    })

    tx.guard_rule("a loan keeps its patron, its due date and its terms", loans_are_fixed)

    scans_are_fixed = scans.all_old_rows(before.scans, _ => false)
    tx.guard_rule("a scan is never replaced or removed", scans_are_fixed)

    returns_stand = loans.all_changes(before.loans, (_, earlier, later) => {
      was = earlier?.returned else return true
      later?.returned is some(stamp) and stamp <= was
    })

    tx.guard_rule("a loan's return only ever moves to an earlier scan", returns_stand)
  }
}
