// The stored titles, copies, patrons and kiosks, and the cap that a copy had at each moment.
part of state

// An id that staff choose, such as a barcode or a card number. It's safe in a URL's path.
pub type Code = Text where is_code(it), "must be 1 to 64 letters, digits, hyphens or underscores"

fn is_code(text: Str) -> Bool {
  1 <= text.size <= 64
    and text.bytes.all(byte => byte is 'a'..='z' | 'A'..='Z' | '0'..='9' | '-' | '_')
}

pub type Name = Text where not it.is_blank() and it.size <= 500, "must be 1 to 500 bytes"

pub type Email = Text
  where smtp.Address.parse_international(it) is not none, "must be an email address"

// A work, of which the library may own several copies.
pub data Title { name: Name }

// One copy of a title. It's out from when it's lent until a scan of its return has arrived, and is
// otherwise free.
pub data Item { title: Code, class: Code, is_out: Bool = false }

pub data ItemIndexes { free: store.Index<Text> }  // by title

pub ItemIndexes is store.Indexes<Text, Item> {
  fn add_keys(edit self, _barcode: Text, item: Item) {
    if not item.is_out { @free.add(item.title) }
  }
}

pub data Patron { name: Name, email: Email }

pub data Kiosk { name: Name }

pub spec fn State.class_at(self, barcode: Text, moment: Moment) -> Code? {
  had(@past_classes, barcode, moment, @items.row(barcode)?.class)
}

pub spec fn State.class_cap_at(self, class: Text, moment: Moment) -> Price? {
  had(@past_caps, class, moment, @classes.row(class)?.cap)
}

// The cap that was in force for an item at a moment, or none if it wasn't catalogued yet.
pub spec fn State.cap_at(self, barcode: Text, moment: Moment) -> Price? {
  @class_cap_at(try @class_at(barcode, moment), moment)
}

// Whether a change that's saved at `now` applies at a moment. It doesn't reach back to a return
// that has already happened, even if the clock has been set back since.
pub spec fn State.is_changeable(self, moment: Moment, now: Moment) -> Bool {
  now <= moment and every key: LoanKey {
    if @loans.row(key)?.returned is some(stamp) and @had_happened(stamp) {
      stamp.scanned_at < moment
    }
  }
}

// Whether a scan was in the past when it arrived, as one from a fast clock may not have been.
pub spec fn State.had_happened(self, stamp: Stamp) -> Bool {
  @scans.row((stamp.kiosk, stamp.sequence)) is some(scan) and stamp.scanned_at < scan.received_at
}

// Whether the caps and classes have an earlier State's past, and those that differ from it count
// from `now`. One that's the same may do so too, if it has been saved again.
spec fn State.has_history_of(self, earlier: State, now: Moment) -> Bool {
  every id: Text, moment: Moment {
    (cap, class) = (@classes.row(id)?.cap, @items.row(id)?.class)
    keeps_cap = @class_cap_at(id, moment) == earlier.class_cap_at(id, moment)
    keeps_class = @class_at(id, moment) == earlier.class_at(id, moment)
    if earlier.is_changeable(moment, now) {
      (@class_cap_at(id, moment) == cap or (keeps_cap and cap == earlier.classes.row(id)?.cap))
        and (@class_at(id, moment) == class
          or (keeps_class and class == earlier.items.row(id)?.class))
    } else {
      keeps_cap and keeps_class
    }
  }
}

// Whether this has just the items of an earlier State, each in the same class.
pub spec fn State.keeps_items_of(self, earlier: State) -> Bool {
  every barcode: Text {
    @items.row(barcode)?.class == earlier.items.row(barcode)?.class
  }
}

// Whether a charge is no more than the cap that the item's class had when the loan was returned.
pub spec fn State.is_within_cap(self, barcode: Text, loan: Loan, charged: Money) -> Bool {
  loan.returned is some(stamp)
    and (@cap_at(barcode, stamp.scanned_at) is not some(cap) or charged <= cap)
}

inline fn guard_catalog(before: State, after: State, edit tx: Tx) {
  tx.guard_rule("the catalog's rows stay, since others refer to them", catalog_stays(before, after))
}

inline fn catalog_stays(before: State, after: State) -> Bool {
  after.classes.all_changes(before.classes, (_, _, row) => row is not none)
    and after.titles.all_changes(before.titles, (_, _, row) => row is not none)
    and after.items.all_changes(before.items, (_, _, row) => row is not none)
    and after.patrons.all_changes(before.patrons, (_, _, row) => row is not none)
    and after.kiosks.all_changes(before.kiosks, (_, _, row) => row is not none)
}
