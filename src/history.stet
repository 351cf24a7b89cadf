// The values that something had before its present one. What has no history has never changed.
import server/store

// `value` is none for the time before the thing was added.
pub data Former<T> { value: T? }

// The thing's id, and the moment at which the value was replaced.
type Change = (Text, Moment)

pub type History<T: Copy + Owned> = store.Table<Change, Former<T>>

// The first change to `id` after a moment.
spec fn next_change<T: Copy + Owned>(history: History<T>, id: Text, moment: Moment) -> Change? {
  claim if result is some(next) {
    next.0 == id and moment < next.1 and history.row(next) is not none
  }

  claim every key: Change {
    if key.0 == id and moment < key.1 and history.row(key) is not none {
      result is some(next) and next.1 <= key.1
    }
  }

  history.entries().first_where(row => row.0.0 == id and moment < row.0.1)?.0
}

// At any moment, `id` had the value that its next change replaced, or else the present one.
pub spec fn had<T: Copy + Owned>(history: History<T>, id: Text, moment: Moment, present: T?) -> T? {
  if next_change(history, id, moment) is some(next) { history.row(next)?.value } else { present }
}

pub fn value_at<T: Copy + Owned>(
  history: History<T>,
  id: Text,
  moment: Moment,
  take present: T?,
) -> T? {
  claim result == had(history, id, moment, old present)

  later = history.all().under(id).after((id, moment))
  (_, former) = later.limit(1).to_list().first() else return present
  former.value
}

// Records that `id` is saved with the value `new`, in place of `present`. That counts from the
// moment even if the two are the same, since a fast clock may have put off when `present` begins.
pub fn record_save<T: Copy + Owned + Equal>(
  edit history: History<T>,
  id: Text,
  moment: Moment,
  take present: T?,
  new: T,
) {
  claim every at: Moment {
    had(history, id, at, new)
      == if at < moment { had(old history, id, at, old present) } else { new }
  }

  claim every other: Text, at: Moment, value: T? {
    if other != id {
      had(history, other, at, value) == had(old history, other, at, value)
    }
  }

  // A value that's already in force needs no row, so saving the same catalog nightly stores
  // nothing.
  is_in_force = present == new and not changes_after(history, id, moment)
  if not is_in_force { replace_at(edit history, id, moment, present) }
}

// Whether `id` has a change that's still to come, as one that was saved by a fast clock may be.
fn changes_after<T: Copy + Owned>(history: History<T>, id: Text, moment: Moment) -> Bool {
  claim every at: Moment, present: T? {
    if not result and moment <= at { had(history, id, at, present) == present }
  }

  not history.all().under(id).after((id, moment)).limit(1).keys().is_empty()
}

// Records that `id` stops having the value `present` at a moment.
fn replace_at<T: Copy + Owned>(
  edit history: History<T>,
  id: Text,
  moment: Moment,
  take present: T?,
) {
  // The past stays as it was, and so does everything else's history.
  claim every other: Text, at: Moment, next: T? {
    had(history, other, at, next)
      == if other != id {
        had(old history, other, at, next)
      } else if at < moment {
        had(old history, id, at, old present)
      } else {
        next
      }
  }

  value = value_at(history, id, moment, present)
  forget_after(edit history, id, moment)
  if not history.has((id, moment)) { history.insert((id, moment), Former { value }) }

  prove every other: Text, at: Moment {
    if other != id {
      next_change(history, other, at) == next_change(old history, other, at)
    }
  }

  prove every at: Moment {
    if at < moment {
      next_change(history, id, at)
        == if next_change(old history, id, at) is some(next) and next.1 <= moment {
          next
        } else {
          (id, moment)
        }
    }
  }
}

// There are only later changes if the clock has been set back, and a new change overrides them.
fn forget_after<T: Copy + Owned>(edit history: History<T>, id: Text, moment: Moment) {
  claim every key: Change {
    history.row(key) == if key.0 == id and moment < key.1 { none } else { (old history).row(key) }
  }

  later = history.all().under(id).after((id, moment)).keys()
  spec at_first = history
  prove every key: Change {
    later.has(key) == (key.0 == id and moment < key.1 and history.row(key) is not none)
  }

  for done, key in later {
    invariant every other: Change {
      history.row(other) == if later[..done].has(other) { none } else { at_first.row(other) }
    }

    history.remove(key)
  }
}
