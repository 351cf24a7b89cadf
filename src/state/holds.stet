// The stored holds, and their places in each title's queue.
part of state

// A hold's key is its title and an id. Ids rise, so a title's holds are in the order of its queue.
pub type HoldKey = (Text, Text)

// A hold is removed when it's collected or canceled. Which copy a ready hold gets isn't stored,
// since a late scan can change that. A ready hold's notice gets a new `edition` whenever the
// patron's address changes, and `is_mailed` is about the latest.
pub data Hold {
  patron: Code,
  placed_at: Moment,
  is_ready: Bool = false,
  is_mailed: Bool = false,
  edition: Int = 0,
}

pub data HoldIndexes {
  ready: store.Index<Text>,           // by title
  ready_for: store.Index<Text>,       // by patron
  waiting: store.Index<Text>,         // by title
  patron: store.Index<(Text, Text)>,  // by title and patron
}

pub HoldIndexes is store.Indexes<HoldKey, Hold> {
  fn add_keys(edit self, key: HoldKey, hold: Hold) {
    if hold.is_ready { @ready.add(key.0) } else { @waiting.add(key.0) }
    if hold.is_ready { @ready_for.add(hold.patron) }
    @patron.add_unique((key.0, hold.patron))
  }
}

// Whether a hold with this key would be behind all of its title's holds.
pub fn State.is_at_back(self, key: HoldKey) -> Bool {
  claim result == every other: HoldKey {
    if other.0 == key.0 and @holds.row(other) is not none { other < key }
  }

  last = @holds.all().under(key.0).reversed().limit(1).keys().first() else return true
  last < key
}

// Returns the patron's hold on a title, unless they placed it after their loan began. One with no
// `lent_at` begins after every hold, even a hold that was placed while the clock was fast.
pub fn State.collected_hold(self, title: Str, patron: Str, lent_at: Moment?) -> HoldKey? {
  claim every key: HoldKey {
    (result == key) == queues.is_collected(self, key, title, patron, lent_at)
  }

  (key, hold) = try @holds.find(it => it.patron, (title, patron))
  if lent_at is some(start) and start < hold.placed_at { none } else { key }
}

// This includes the copies that are kept for ready holds.
pub fn State.free_copies(self, title: Str) -> Int {
  claim result == queues.count_free(self, title)

  @items.count_by(it => it.free, title)
}

fn State.is_queue_fair(self, title: Str) -> Bool {
  ready = @holds.count_by(it => it.ready, title)
  if ready != min(@free_copies(title), @holds.count_under(title)) { return false }

  first_waiting =
    @holds.all_with_key(it => it.waiting, title).limit(1).keys().first() else return true
  @holds.all().under(title).before(first_waiting).count() == ready
}
