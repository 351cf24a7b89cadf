// What it means for a queue of holds to be fair, in terms of the rows alone and not their indexes.
// Only claims use this, and none of it runs.
import ./state { Hold, HoldKey, Item, LoanStart, State }

// The title's copies that aren't out, by barcode.
pub spec fn free_copies(state: State, title: Text) -> SpecMap<Text, Item> {
  state.items.contents().filter((_, item) => item.title == title and not item.is_out)
}

pub spec fn ready_holds(state: State, title: Text) -> SpecMap<HoldKey, Hold> {
  state.holds.contents().filter((key, hold) => key.0 == title and hold.is_ready)
}

// Whether this is the patron's hold on the title, and was placed by the time that a loan began.
pub spec fn is_collected(
  state: State,
  key: HoldKey,
  title: Text,
  patron: Text,
  start: LoanStart,
) -> Bool {
  key.0 == title
    and state.holds.row(key) is some(hold)
    and hold.patron == patron
    and (hold.placed_at <= start.lent_at or not start.is_stated)
}

// Whether this hold is in the title's queue, ahead of any that the patron's loan collects.
pub spec fn is_ahead(
  state: State,
  key: HoldKey,
  title: Text,
  patron: Text,
  start: LoanStart,
) -> Bool {
  key.0 == title and state.holds.row(key) is not none and every own: HoldKey {
    if is_collected(state, own, title, patron, start) { key < own }
  }
}

pub spec fn holds_ahead(
  state: State,
  title: Text,
  patron: Text,
  start: LoanStart,
) -> SpecMap<HoldKey, Hold> {
  state.holds.contents().filter((key, _) => is_ahead(state, key, title, patron, start))
}

// A table's counts stop at 2^50, which is far more rows than fit in memory.
pub spec fn counted(rows: Int) -> Int { min(rows, 1 << 50) }

pub spec fn count_free(state: State, title: Text) -> Int {
  counted(free_copies(state, title).size())
}

pub spec fn count_ready(state: State, title: Text) -> Int {
  counted(ready_holds(state, title).size())
}

// Whether lending this copy to the patron leaves a free one for everybody who's ahead of them.
pub spec fn leaves_enough(state: State, barcode: Text, patron: Text, start: LoanStart) -> Bool {
  item = state.items.row(barcode) else return false
  others = count_free(state, item.title) - Int(not item.is_out)
  others >= counted(holds_ahead(state, item.title, patron, start).size())
}

// Whether the same holds are in the same places, and differ only in that some have become ready.
pub spec fn only_readies(before: State, after: State) -> Bool {
  every key: HoldKey {
    after.holds.row(key) == before.holds.row(key)
      or (before.holds.row(key) is some(was)
        and after.holds.row(key) == Hold { ..was, is_ready: true })
  }
}

// No hold is ready while one that's ahead of it is waiting.
pub spec fn are_in_order(state: State) -> Bool {
  every ahead: HoldKey, behind: HoldKey {
    if ahead.0 == behind.0 and ahead < behind and state.holds.row(behind)?.is_ready == true {
      state.holds.row(ahead)?.is_ready != false
    }
  }
}

// There's a free copy for each ready hold.
pub spec fn have_their_copies(state: State) -> Bool {
  every title: Text {
    ready_holds(state, title).size() <= free_copies(state, title).size()
  }
}

// Nobody waits while there's a spare copy, unless it's for the title `except`.
pub spec fn leave_none_idle(state: State, except: Text?) -> Bool {
  every key: HoldKey {
    if except != key.0 and state.holds.row(key)?.is_ready == false {
      count_ready(state, key.0) >= count_free(state, key.0)
    }
  }
}

pub spec fn are_fair(state: State) -> Bool {
  are_in_order(state) and have_their_copies(state) and leave_none_idle(state, none)
}

// The same partway through a change, before `holds.advance` has been called for this title.
pub spec fn are_fair_once_advanced(state: State, title: Text) -> Bool {
  are_in_order(state) and have_their_copies(state) and leave_none_idle(state, title)
}

// Whether this copy can leave the shelf, and each ready hold will still have one.
pub spec fn is_spare(state: State, item: Item) -> Bool {
  item.is_out or ready_holds(state, item.title).size() < free_copies(state, item.title).size()
}

pub proof fn new_state_is_fair() { claim are_fair(State {}) }

pub proof fn subset_is_no_larger<K: Key, V>(part: SpecMap<K, V>, whole: SpecMap<K, V>) {
  require every key: K {
    if part.has(key) { whole.has(key) }
  }

  claim part.size() <= whole.size()
}

proof fn sizes_differ_at<K: Key, V>(a: SpecMap<K, V>, b: SpecMap<K, V>, key: K) {
  require every other: K { other == key or a.has(other) == b.has(other) }
  claim a.size() - Int(a.has(key)) == b.size() - Int(b.has(key))

  subset_is_no_larger(a.without(key), b.without(key))
  subset_is_no_larger(b.without(key), a.without(key))
}

// Stating a loan's start can only put more holds ahead of it.
pub proof fn unstated_start_leaves_enough(
  state: State,
  barcode: Text,
  patron: Text,
  start: LoanStart,
) {
  spec unstated = LoanStart { ..start, is_stated: false }
  claim if leaves_enough(state, barcode, patron, start) {
    leaves_enough(state, barcode, patron, unstated)
  }

  if state.items.row(barcode) is some(item) {
    subset_is_no_larger(
      holds_ahead(state, item.title, patron, unstated),
      holds_ahead(state, item.title, patron, start),
    )
  }
}

// How an edit of one hold changes each title's count of ready ones.
pub proof fn one_hold_changed(before: State, after: State, key: HoldKey) {
  require every other: HoldKey {
    other == key or after.holds.row(other) == before.holds.row(other)
  }

  claim every title: Text {
    ready_holds(after, title).size()
        - Int(key.0 == title and after.holds.row(key)?.is_ready == true)
      == ready_holds(before, title).size()
        - Int(key.0 == title and before.holds.row(key)?.is_ready == true)
  } by {
    sizes_differ_at(ready_holds(after, title), ready_holds(before, title), key)
  }
}

// How an edit of one item changes each title's count of free copies.
pub proof fn one_item_changed(before: State, after: State, barcode: Text) {
  require every other: Text {
    other == barcode or after.items.row(other) == before.items.row(other)
  }

  claim every title: Text {
    free_copies(after, title).size()
        - Int(after.items.row(barcode) is some(item) and item.title == title and not item.is_out)
      == free_copies(before, title).size()
        - Int(before.items.row(barcode) is some(was) and was.title == title and not was.is_out)
  } by {
    sizes_differ_at(free_copies(after, title), free_copies(before, title), barcode)
  }
}

// In a fair queue, the holds that are ready are the first few, one for each free copy.
pub proof fn front_is_ready(state: State, title: Text, queue: [HoldKey], place: Int) {
  require are_fair(state) and 0 <= place < queue.size <= 1 << 48
  require every key: HoldKey {
    queue.has(key) == (key.0 == title and state.holds.row(key) is not none)
  }

  require every i in 0..queue.size, j in 0..i { queue[j] < queue[i] }
  claim state.holds.row(queue[place])?.is_ready == (place < free_copies(state, title).size())

  ready = ready_holds(state, title).keys()
  if state.holds.row(queue[place])?.is_ready == true {
    pigeonhole(queue[..place + 1], key => key, ready)
  } else {
    pigeonhole(ready, key => key, queue[..place])
  }
}
