// Each title's queue of holds. The first hold gets the first free copy in scan order, the second
// gets the second, and so on. So a queue depends on which scans have arrived, and not on when.
import error
import json { Json }
import server/http { Request, Response }
import server/saved_state { Tx }
import server/verbs { Verbs }
import ./accounts { Clerk }
import ./catalog { named_by }
import ./notices
import ./queues {
  counted, free_copies, holds_ahead, leaves_enough, only_readies, subset_is_no_larger,
}
import ./stamps { FreeCopy }
import ./state { Code, database, Hold, HoldKey, Item, LoanStart, State }

pub fn add_routes(edit router: http.Router<Text>) {
  router.write("POST /titles/:id/holds", add_hold)
  router.read("GET /titles/:id/holds", list_holds)
  router.write("DELETE /titles/:id/holds/:patron", cancel_hold)
}

// Returns how many of a title's free copies aren't kept for a ready hold.
fn spare_copies(state: State, title: Str) -> Int {
  claim result == queues.count_free(state, title) - queues.count_ready(state, title)

  state.free_copies(title) - state.holds.count_by(it => it.ready, title)
}

fn find_hold(state: State, title: Str, patron: Str) -> HoldKey? {
  claim every key: HoldKey {
    (result == key) == (key.0 == title and state.holds.row(key)?.patron == patron)
  }

  state.holds.find(it => it.patron, (title, patron))?.0
}

// Whether anyone but this patron has a hold on the title, waiting or ready.
pub fn is_wanted_by_another(state: State, title: Str, patron: Str) -> Bool {
  claim result == any key: HoldKey {
    key.0 == title and state.holds.row(key) is some(hold) and hold.patron != patron
  }

  own_hold = find_hold(state, title, patron)
  state.holds.all().under(title).limit(2).keys().any(key => own_hold != key)
}

// Makes the next hold in line ready for each spare copy, and has its patron mailed. Any change to a
// title's copies or holds has to end with this, or `State.rules` refuses it.
pub fn advance(edit state: State, edit tx: Tx, title: Str) {
  claim only_readies(old state, state)
  claim notices.were_added(old state, state)
  claim if queues.are_fair_once_advanced(old state, title) { queues.are_fair(state) }

  spec at_first = state
  next =
    state.holds.all_with_key(it => it.waiting, title).limit(spare_copies(state, title)).to_list()
  prove every (key, hold) in next {
    key.0 == title and state.holds.row(key) == hold and not hold.is_ready
  }

  prove every i in 0..next.size, j in 0..i { next[j].0 < next[i].0 }
  prove every key: HoldKey {
    if key.0 == title
        and state.holds.row(key)?.is_ready == false
        and not next.any(it => it.0 == key) {
      next.size >= queues.count_free(state, title) - queues.count_ready(state, title)
        and every (first, _) in next { first < key }
    }
  }

  for done, (key, hold) in next {
    invariant every other: HoldKey {
      state.holds.row(other)
        == if next[..done].any(it => it.0 == other) and at_first.holds.row(other) is some(was) {
          Hold { ..was, is_ready: true }
        } else {
          at_first.holds.row(other)
        }
    }

    invariant notices.were_added(at_first, state)
    invariant every each: Text {
      queues.ready_holds(state, each).size()
        == queues.ready_holds(at_first, each).size() + if each == title { done } else { 0 }
    }

    spec earlier = state
    state.holds.put(key, Hold { ..hold, is_ready: true })
    proof queues.one_hold_changed(earlier, state, key)
    notices.add(edit tx, hold.patron, key, hold.edition)
  }
}

// Records that a copy has gone out or come back.
pub fn set_out(edit state: State, edit tx: Tx, barcode: Str, is_out: Bool) {
  claim only_readies(old state, state) and state.keeps_items_of(old state)
  claim notices.were_added(old state, state)
  claim if (old state).items.row(barcode) is some(was)
      and queues.are_fair_once_advanced(old state, was.title)
      and (not is_out or queues.is_spare(old state, was)) {
    queues.are_fair(state)
  }

  var item = state.items.get(barcode) else panic("an item that's been lent is never removed")
  item.is_out = is_out
  state.items.put(barcode, item)
  proof queues.one_item_changed(old state, state, barcode)
  advance(edit state, edit tx, item.title)
}

fn on_hold() -> error.Error {
  error.conflict("this copy is needed for a hold", code: "on_hold")
}

// Lets a patron borrow this copy if that leaves one for everybody who's ahead of them, and ends
// their own hold. One that they placed after `start` stays, and the whole queue is then ahead.
// It makes no difference whether the scan that returned this copy has arrived.
pub fn take_turn(edit state: State, barcode: Str, patron: Str, start: LoanStart) {
  claim succeeds == leaves_enough(old state, barcode, patron, start)
  claim if succeeds and (old state).items.row(barcode) is some(lent) {
    every key: HoldKey {
      is_own = queues.is_collected(old state, key, lent.title, patron, start)
      state.holds.row(key) == if is_own { none } else { (old state).holds.row(key) }
    }
  }

  claim if succeeds and queues.are_fair(old state) and state.items.row(barcode) is some(lent) {
    queues.are_fair_once_advanced(state, lent.title) and queues.is_spare(state, lent)
  }

  item = state.items.get(barcode) else panic("the caller has found the item")
  own_hold = state.collected_hold(item.title, patron, start)
  other_copies = state.free_copies(item.title) - if item.is_out { 0 } else { 1 }
  if other_copies < count_ahead(state, item.title, patron, start) { fail on_hold() }

  // Unless the loan collects a hold that's ready, every ready hold is ahead of it.
  prove if queues.are_in_order(state)
      and (own_hold is not some(own) or state.holds.row(own)?.is_ready == false) {
    queues.ready_holds(state, item.title).size()
      <= holds_ahead(state, item.title, patron, start).size()
  } by {
    subset_is_no_larger(
      queues.ready_holds(state, item.title),
      holds_ahead(state, item.title, patron, start),
    )
  }

  if own_hold is some(key) { remove(edit state, key) }
}

// Ends the patron's hold if a loan that's already over collected it. One that they've placed since
// it began still stands.
pub fn collect_earlier(edit state: State, title: Str, patron: Str, start: LoanStart) {
  claim if queues.are_fair(old state) { queues.are_fair_once_advanced(state, title) }

  if state.collected_hold(title, patron, start) is some(key) { remove(edit state, key) }
}

fn remove(edit state: State, key: HoldKey) {
  claim if queues.are_fair(old state) { queues.are_fair_once_advanced(state, key.0) }
  claim queues.ready_holds(state, key.0).size()
    == queues.ready_holds(old state, key.0).size()
      - Int((old state).holds.row(key)?.is_ready == true)

  state.holds.remove(key)
  proof queues.one_hold_changed(old state, state, key)
}

fn count_ahead(state: State, title: Text, patron: Text, start: LoanStart) -> Int {
  claim result == counted(holds_ahead(state, title, patron, start).size())

  ahead = state.holds.all().under(title).before(state.collected_hold(title, patron, start))
  proof subset_is_no_larger(ahead.plan.rows, holds_ahead(state, title, patron, start))
  proof subset_is_no_larger(holds_ahead(state, title, patron, start), ahead.plan.rows)
  ahead.count()
}

// Adds a copy or changes it. It can't leave its title if a ready hold there needs it.
pub fn put_copy(edit state: State, edit tx: Tx, barcode: Str, title: Code, class: Code) {
  claim fails
    == ((old state).items.row(barcode) is some(was)
      and was.title != title
      and not was.is_out
      and queues.count_free(old state, was.title) == queues.count_ready(old state, was.title))
  claim if succeeds {
    state.items.row(barcode) is some(saved) and saved.title == title and saved.class == class
  }

  claim only_readies(old state, state)
  claim if succeeds and queues.are_fair(old state) { queues.are_fair(state) }
  claim if succeeds { notices.were_added(old state, state) }

  earlier = state.items.get(barcode)
  if earlier is some(item) and item.title != title and not item.is_out {
    if spare_copies(state, item.title) == 0 { fail on_hold() }
  }

  state.items.put(barcode, Item { title, class, is_out: earlier?.is_out else false })
  proof queues.one_item_changed(old state, state, barcode)
  advance(edit state, edit tx, title)
}

// Puts a patron at the back of a title's queue.
fn join_queue(edit state: State, edit tx: Tx, title: Str, patron: Code) -> HoldKey {
  claim result.0 == title
    and state.holds.row(result)?.patron == patron
    and (old state).is_at_back(result)
  claim every key: HoldKey {
    key == result or state.holds.row(key)?.patron == (old state).holds.row(key)?.patron
  }

  claim if queues.are_fair(old state) { queues.are_fair(state) }
  claim notices.were_added(old state, state)

  key: HoldKey = (title, tx.new_id())
  if not state.is_at_back(key) { panic("the store's ids rise") }
  state.holds.insert(key, Hold { patron, placed_at: tx.now })
  proof queues.one_hold_changed(old state, state, key)
  advance(edit state, edit tx, title)
  key
}

fn leave_queue(edit state: State, edit tx: Tx, title: Str, patron: Str) {
  claim succeeds == (find_hold(old state, title, patron) is not none)
  claim if succeeds and queues.are_fair(old state) { queues.are_fair(state) }
  claim if succeeds { notices.were_added(old state, state) }

  // Nobody else loses their place.
  claim if succeeds {
    every key: HoldKey {
      holder = (old state).holds.row(key)?.patron
      state.holds.row(key)?.patron
        == if key.0 == title and holder == patron { none } else { holder }
    }
  }

  remove(edit state, error.found(find_hold(state, title, patron)))
  advance(edit state, edit tx, title)
}

type Status = waiting | ready

data HoldView { patron: Text, placed_at: Moment, status: Status, mailed: Bool, kept: FreeCopy? }
HoldView is Json { kept as "copy" }

// Returns the title's free copies, each with the return of its last loan.
fn free_in_scan_order(state: State, title: Str) -> List<FreeCopy> {
  claim result.size == free_copies(state, title).size() and result.all_distinct(it => it.item)
  claim every free in result { free_copies(state, title).has(free.item) }
  claim every free in result { free.returned == state.last_loan(free.item)?.1.returned }
  claim stamps.are_in_scan_order(result)

  barcodes = state.items.all_with_key(it => it.free, title).keys()
  copies = barcodes.map(item => FreeCopy { item, returned: state.last_loan(item)?.1.returned })
  proof pigeonhole(barcodes, item => item, free_copies(state, title).keys())
  proof pigeonhole(free_copies(state, title).keys(), item => item, barcodes)
  stamps.in_scan_order(copies)
}

// A hold, and the copy that's kept for it.
data Place { key: HoldKey, hold: Hold, kept: FreeCopy? }

fn deal_copies(state: State, title: Str) -> List<Place> {
  // These are just the title's holds, from the front of its queue to the back.
  claim every place in result {
    place.key.0 == title and state.holds.row(place.key) == place.hold
  }

  claim every key: HoldKey {
    if key.0 == title and state.holds.row(key) is not none {
      any place in result { place.key == key }
    }
  }

  claim every i in 0..result.size, j in 0..i { result[j].key < result[i].key }

  // The first gets the first copy in scan order, the second gets the second, and so on.
  claim every i, place in result { place.kept == free_in_scan_order(state, title).get(i) }

  // Nobody's told that a hold is ready with no copy to collect, or waits while one is kept for
  // them.
  claim if queues.are_fair(state) {
    every place in result { place.hold.is_ready == (place.kept is not none) }
  }

  (queue, copies) = (state.holds.all().under(title).to_list(), free_in_scan_order(state, title))
  spec keys = queue.map(row => row.0)
  prove every i in 0..queue.size {
    if queues.are_fair(state) { queue[i].1.is_ready == (i < copies.size) }
  } by {
    queues.front_is_ready(state, title, keys, i)
  }

  List.filled_by(queue.size, i => Place { key: queue[i].0, hold: queue[i].1, kept: copies.get(i) })
}

fn view(hold: Hold, take kept: FreeCopy?) -> HoldView {
  claim result.patron == hold.patron and (result.status is :ready) == hold.is_ready
  claim result.kept == old kept

  status: Status = if hold.is_ready { :ready } else { :waiting }
  HoldView { patron: hold.patron, placed_at: hold.placed_at, status, mailed: hold.is_mailed, kept }
}

data NewHold is Json { patron: Code }

fn add_hold(clerk: Clerk, request: Request, id: Code, new: NewHold) -> Response {
  database.write(request, clerk, (state, tx) => {
    _ = error.found(state.titles.get(id))
    _ = named_by("patron", state.patrons.get(new.patron))
    if find_hold(state, id, new.patron) is not none {
      fail error.conflict("this patron is already in line", code: "already_held")
    }

    ahead = state.holds.count_under(id)
    key = join_queue(edit state, edit tx, id, new.patron)
    hold = state.holds.get(key) else panic("it has just been added")
    http.json_of(201, view(hold, free_in_scan_order(state, id).get(ahead)))
  })
}

data HoldList is Json { holds: List<HoldView> }

fn list_holds(_: Clerk, request: Request, id: Code) -> HoldList {
  database.read(request, state => {
    _ = error.found(state.titles.get(id))
    HoldList { holds: deal_copies(state, id).map(place => view(place.hold, place.kept)) }
  })
}

fn cancel_hold(clerk: Clerk, request: Request, id: Code, patron: Code) -> Response {
  database.write(request, clerk, (state, tx) => {
    leave_queue(edit state, edit tx, id, patron)
    http.empty(204)
  })
}
