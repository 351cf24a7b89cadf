// The order of scans, which is the same however they arrive.
import json { Json }

pub type Sequence = Int where it >= 0

// When a scan was made, and which scan it was. Stamps compare field by field.
pub data Stamp is Json { scanned_at: Moment, kiosk: Text, sequence: Sequence }
pub Stamp is Ordered

pub spec fn comes_before(a: Stamp, b: Stamp) -> Bool {
  if a.scanned_at != b.scanned_at { return a.scanned_at < b.scanned_at }
  if a.kiosk != b.kiosk { return a.kiosk < b.kiosk }
  a.sequence < b.sequence
}

// Returns whichever comes first, of the first scan so far and one that has just arrived.
pub fn first_of(so_far: Stamp?, arrived: Stamp) -> Stamp {
  claim result
    == if so_far is some(first) and comes_before(first, arrived) { first } else { arrived }

  if so_far is some(first) and first < arrived { first } else { arrived }
}

// The order of returns, in which none comes first.
pub fn is_earlier(a: Stamp?, b: Stamp?) -> Bool {
  b is some(second) and (a is not some(first) or first < second)
}

// A copy that isn't out. `returned` is none if it has never been lent.
pub data FreeCopy is Json { item: Text, returned: Stamp? }

// The order in which copies go to a queue of holds. Those that were never lent come first.
pub spec fn are_in_scan_order(copies: [FreeCopy]) -> Bool {
  every i in 0..copies.size, j in i..copies.size {
    if copies[i].returned is some(first) {
      copies[j].returned is some(second) and not comes_before(second, first)
    }
  }
}

pub fn in_scan_order(copies: [FreeCopy]) -> List<FreeCopy> {
  claim is_permutation(result, copies) and are_in_scan_order(result)

  var sorted = copy copies
  sorted.sort_with((a, b) => is_earlier(a.returned, b.returned))
  sorted
}
