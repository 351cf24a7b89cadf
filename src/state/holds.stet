// The stored holds, and their places in each title's queue.
part of state

// A hold's key is its title and an id. Ids rise, so a title's holds are in the order of its queue.
pub type HoldKey = (Text, Text)

// A hold is removed when it's collected or canceled. Which copy a ready hold gets isn't stored,
// since a late scan can change that. A ready hold's notice gets a new `edition` whenever the
// patron's address changes, and `is_mailed` is about the latest.
pub data Hold {
  patron: Code,
  placed_at: Moment,
  is_ready: Bool = false,
  is_mailed: Bool = false,
  edition: Int = 0,
}

pub data HoldIndexes {
  ready: store.Index<Text>,           // by title
  ready_for: store.Index<Text>,       // by patron
  waiting: store.Index<Text>,         // by title
  patron: store.Index<(Text, Text)>,  // by title and patron
}

pub HoldIndexes is store.Indexes<HoldKey, Hold> {
  fn add_keys(edit self, key: HoldKey, hold: Hold) {
    if hold.is_ready { @ready.add(key.0) } else { @waiting.add(key.0) }
    if hold.is_ready { @ready_for.add(hold.patron) }
    @patron.add_unique((key.0, hold.patron))
  }
}

// Whether a hold with this key would be behind all of its title's holds.
pub fn State.is_at_back(self, key: HoldKey) -> Bool {
  claim result == every other: HoldKey {
    if other.0 == key.0 and @holds.row(other) is not none { other < key }
  }

  last = @holds.all().under(key.0).reversed().limit(1).keys().first() else return true
  last < key
}

// Returns the patron's hold on a title, unless they placed it after their loan began.
pub fn State.collected_hold(self, title: Str, patron: Str, start: LoanStart) -> HoldKey? {
  claim every key: HoldKey {
    (result == key) == queues.is_collected(self, key, title, patron, start)
  }

  (key, hold) = try @holds.find(it => it.patron, (title, patron))
  if start.is_stated and start.lent_at < hold.placed_at { none } else { key }
}

// This includes the copies that are kept for ready holds.
pub fn State.free_copies(self, title: Str) -> Int {
  claim result == queues.count_free(self, title)

  @items.count_by(it => it.free, title)
}

fn State.is_queue_fair(self, title: Str) -> Bool {
  ready = @holds.count_by(it => it.ready, title)
  if ready != min(@free_copies(title), @holds.count_under(title)) { return false }

  first_waiting =
    @holds.all_with_key(it => it.waiting, title).limit(1).keys().first() else return true
  @holds.all().under(title).before(first_waiting).count() == ready
}

// Whether each loan that has taken a copy since an earlier State left one for everybody ahead.
pub spec fn State.has_lent_in_turn(self, earlier: State, now: Moment) -> Bool {
  every key: LoanKey {
    if earlier.loans.row(key) is none and @loans.row(key) is some(loan) and loan.returned is none {
      queues.leaves_enough(earlier, key.0, loan.patron, LoanStart.of_key(key, now))
    }
  }
}

inline fn guard_holds(before: State, after: State, edit tx: Tx) {
  tx.guard_rule("a ready hold never goes back to waiting", ready_stays(before, after))
  tx.guard_rule(
    "a hold begins at the back of its queue, and keeps its patron",
    places_are_kept(before, after),
  )
  tx.guard_rule(
    "a loan doesn't end a hold that was placed after it began",
    later_holds_stay(before, after, tx.now),
  )
  tx.guard_rule(
    "nobody borrows a copy while someone ahead of them is waiting",
    nobody_is_passed(before, after, tx.now),
  )
  tx.guard_rule(
    "the holds at the front of a queue are ready, one for each free copy",
    queues_are_fair(before, after),
  )
}

inline fn ready_stays(before: State, after: State) -> Bool {
  after.holds.all_changes(before.holds, (_, earlier, later) => {
    not (earlier?.is_ready == true and later?.is_ready == false)
  })
}

inline fn places_are_kept(before: State, after: State) -> Bool {
  after.holds.all_changes(before.holds, (key, earlier, later) => {
    hold = later else return true
    if earlier is some(was) { hold.patron == was.patron } else { before.is_at_back(key) }
  })
}

inline fn later_holds_stay(before: State, after: State, now: Moment) -> Bool {
  after.loans.all_changes(before.loans, (key, earlier, later) => {
    start = LoanStart.of_key(key, now)
    if earlier is not none or not start.is_stated { return true }
    (item, loan) = (after.items.get(key.0) else return false, later else return true)
    (own, hold) = before.holds.find(it => it.patron, (item.title, loan.patron)) else return true
    hold.placed_at <= start.lent_at or after.holds.has(own)
  })
}

// A loan that's already over when it's recorded takes no copy from the queue.
inline fn nobody_is_passed(before: State, after: State, now: Moment) -> Bool {
  after.loans.all_changes(before.loans, (key, earlier, later) => {
    if earlier is not none or later?.returned is not none { return true }
    (item, loan) = (after.items.get(key.0) else return false, later else return true)
    own = before.collected_hold(item.title, loan.patron, LoanStart.of_key(key, now))
    waiting = after.holds.all_with_key(it => it.waiting, item.title)
    waiting.before(own).limit(1).keys().is_empty()
  })
}

inline fn queues_are_fair(before: State, after: State) -> Bool {
  after.holds.all_changes(before.holds, ((title, _), _, _) => after.is_queue_fair(title))
    and after.items.all_changes(before.items, (_, earlier, later) => {
      (earlier is not some(was) or after.is_queue_fair(was.title))
        and (later is not some(item) or after.is_queue_fair(item.title))
    })
}
