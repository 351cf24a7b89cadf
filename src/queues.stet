// The terms in which claims speak of a title's copies and its queue. None of this runs.
import ./state { Hold, HoldKey, Item, State }

// The title's copies that aren't out, by barcode, as `State.free_copies` claims.
pub spec fn free_copies(state: State, title: Text) -> SpecMap<Text, Item> {
  state.items.rows_with(it => it.free, title)
}

// Whether this hold is in the title's queue, ahead of any place that the patron has in it.
pub spec fn is_ahead(state: State, key: HoldKey, title: Text, patron: Text) -> Bool {
  key.0 == title and state.holds.row(key) is not none and every own: HoldKey {
    if own.0 == title and state.holds.row(own)?.patron == patron { key < own }
  }
}

pub spec fn holds_ahead(state: State, title: Text, patron: Text) -> SpecMap<HoldKey, Hold> {
  claim every key: HoldKey { result.has(key) == is_ahead(state, key, title, patron) }

  state.holds.contents().filter((key, _) => is_ahead(state, key, title, patron))
}

// A table's counts stop at 2^50, which is far more rows than fit in memory.
pub spec fn counted(rows: Int) -> Int { min(rows, 1 << 50) }

pub proof fn subset_is_no_larger<K: Key, V>(part: SpecMap<K, V>, whole: SpecMap<K, V>) {
  require every key: K {
    if part.has(key) { whole.has(key) }
  }

  claim part.size() <= whole.size()

  pigeonhole(part.keys(), key => key, whole.keys())
}

// Whether lending this copy to the patron leaves a free one for everybody who's ahead of them.
pub spec fn leaves_enough(state: State, barcode: Text, patron: Text) -> Bool {
  item = state.items.row(barcode) else return false
  others = counted(free_copies(state, item.title).size()) - Int(not item.is_out)
  others >= counted(holds_ahead(state, item.title, patron).size())
}

// Whether the same holds are in the same places, and differ only in that some have become ready.
pub spec fn only_readies(before: State, after: State) -> Bool {
  every key: HoldKey {
    after.holds.row(key) == before.holds.row(key)
      or (before.holds.row(key) is some(was)
        and after.holds.row(key) == Hold { ..was, is_ready: true })
  }
}
