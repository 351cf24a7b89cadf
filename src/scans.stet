// Taking in the kiosks' scans, which may come late, out of order or more than once.
import error
import json { Json }
import server/api_keys
import server/http { Request, Response, SignedIn }
import server/saved_state { Tx }
import server/verbs { Verbs }
import ./accounts { Clerk }
import ./holds
import ./notices
import ./paging { Page, Wanted }
import ./queues
import ./stamps { first_of, Sequence }
import ./state { Code, database, Scan, ScanKey, State }

pub fn add_routes(edit router: http.Router<Text>) {
  router.with(http.Options { caller_kinds: ["team_key"], max_body: 1 << 20 }, group => {
    group.write("POST /scans", post_batch)
  })

  router.read("GET /kiosks/:id/scans", list_scans)
}

// How far ahead of the server's clock a kiosk's may be. A scan from later than that could charge a
// patron for days that haven't happened.
const clock_allowance = 5m

// A `conflict` is a different scan under a sequence number that's already been seen.
type Outcome = recorded | duplicate | conflict | in_future

fn record_scan(edit state: State, edit tx: Tx, key: ScanKey, scan: Scan) -> Outcome {
  claim if (old state).has_right_returns() { state.has_right_returns() }
  claim state.keeps_loans_of(old state) and queues.only_readies(old state, state)
  claim if (old state).knows_what_is_out() { state.knows_what_is_out() }
  claim if queues.are_fair(old state) { queues.are_fair(state) }
  claim notices.were_added(old state, state)

  // A number that's been seen changes nothing, and any other is kept unless it's from the future.
  claim (result is :recorded)
    == ((old state).scans.row(key) is none and scan.scanned_at <= scan.received_at + 5m)
  claim if result is :recorded {
    state.scans.row(key) == scan and state.scans.differs_only_at(old state.scans, key)
  } else {
    identical(state, old state) and identical(tx, old tx)
  }

  claim if (old state).scans.row(key) is some(seen) {
    result
      == if seen.item == scan.item and seen.scanned_at == scan.scanned_at {
        :duplicate
      } else {
        :conflict
      }
  } else {
    result is :recorded | :in_future
  }

  if state.scans.get(key) is some(seen) {
    is_same = seen.item == scan.item and seen.scanned_at == scan.scanned_at
    return if is_same { :duplicate } else { :conflict }
  }

  if scan.scanned_at > scan.received_at + clock_allowance { return :in_future }
  state.scans.insert(key, scan)

  // The scan belongs to the loan that was running when it was made, which may not be the last one.
  if state.last_loan(scan.item, before: scan.scanned_at) is some((loan_key, _)) {
    _ = state.loans.update(loan_key, loan => {
      loan.returned = first_of(loan.returned, scan.stamp(key))
    })

    if state.last_loan(scan.item)?.0 == loan_key {
      holds.set_out(edit state, edit tx, scan.item, false)
    }
  }

  :recorded
}

type Reading = Text where it.size <= 256
data SentScan is Json { sequence: Sequence, item: Reading, scanned_at: Moment }

type SentScans = List<SentScan> where it.size <= 1_000, "must have at most 1,000 scans"
data Batch is Json { scans: SentScans }

data Receipt is Json { sequence: Sequence, outcome: Outcome }
data Receipts is Json { results: List<Receipt> }

// Whether this very scan is saved, under this kiosk and its number.
spec fn is_kept(state: State, kiosk: Text, sent: SentScan) -> Bool {
  state.scans.row((kiosk, sent.sequence)) is some(scan)
    and scan.item == sent.item
    and scan.scanned_at == sent.scanned_at
}

// The item and the time of the scan that has this number, once the scans `sent` have been taken.
spec fn first_under(key: ScanKey, before: State, sent: [SentScan], now: Moment) -> (Text, Moment)? {
  last = sent.last() else return before.scans.row(key).map(scan => (scan.item, scan.scanned_at))
  if first_under(key, before, sent[..sent.size - 1], now) is some(first) { return first }
  if last.sequence == key.1 and last.scanned_at <= now + 5m {
    (last.item, last.scanned_at)
  } else {
    none
  }
}

// This reads only the kiosk's own scans, so a receipt gives away nothing else about the library.
spec fn outcome_at(
  scans: [SentScan],
  at: Int,
  kiosk: Text,
  before: State,
  now: Moment,
) -> Outcome? {
  sent = try scans.get(at)
  match first_under((kiosk, sent.sequence), before, scans[..at], now) {
    some(first) => if first == (sent.item, sent.scanned_at) { :duplicate } else { :conflict }
    none => if sent.scanned_at <= now + 5m { :recorded } else { :in_future }
  }
}

// Whether every scan of `before` is still there, and each new one is one of `sent`, from `kiosk`.
spec fn adds_only(sent: [SentScan], kiosk: Text, before: State, after: State) -> Bool {
  every key: ScanKey {
    after.scans.row(key) == before.scans.row(key)
      or (before.scans.row(key) is none
        and key.0 == kiosk
        and any scan in sent { scan.sequence == key.1 and is_kept(after, kiosk, scan) })
  }
}

// The caller's key says which kiosk this is, so a kiosk can't post as another.
fn record_batch(
  edit state: State,
  edit tx: Tx,
  caller: SignedIn<Text>,
  scans: [SentScan],
) -> List<Receipt> {
  claim queues.only_readies(old state, state)
  claim if succeeds { notices.were_added(old state, state) }
  claim succeeds == (api_keys.team_of((old tx).members, caller) is not none)
  claim if succeeds and api_keys.team_of((old tx).members, caller) is some(kiosk) {
    result.size == scans.size
      and adds_only(scans, kiosk, old state, state)
      and every i, sent in scans {
        result[i].sequence == sent.sequence
          and result[i].outcome == outcome_at(scans, i, kiosk, old state, (old tx).now)
      }
  }

  // A kiosk is never told that it can drop a scan that hasn't been kept.
  claim if succeeds and api_keys.team_of((old tx).members, caller) is some(kiosk) {
    every i, sent in scans {
      if result[i].outcome is :recorded | :duplicate { is_kept(state, kiosk, sent) }
    }
  }

  kiosk = api_keys.team_of(tx.members, caller) else fail error.forbidden()
  var results = List<Receipt>()
  now = tx.now
  spec at_first = state
  for done, sent in scans {
    invariant state.keeps_loans_of(at_first) and queues.only_readies(at_first, state)
    invariant if at_first.knows_what_is_out() { state.knows_what_is_out() }
    invariant if queues.are_fair(at_first) { queues.are_fair(state) }
    invariant if at_first.has_right_returns() { state.has_right_returns() }
    invariant notices.were_added(at_first, state)
    invariant results.size == done and adds_only(scans, kiosk, at_first, state)
    invariant every sequence: Sequence {
      state.scans.row((kiosk, sequence)).map(scan => (scan.item, scan.scanned_at))
        == first_under((kiosk, sequence), at_first, scans[..done], now)
    }

    invariant every i in 0..done {
      results[i].sequence == scans[i].sequence
        and results[i].outcome == outcome_at(scans, i, kiosk, at_first, now)
    }

    invariant every i in 0..done {
      if results[i].outcome is :recorded | :duplicate { is_kept(state, kiosk, scans[i]) }
    }

    scan = Scan { item: sent.item, scanned_at: sent.scanned_at, received_at: now }
    outcome = record_scan(edit state, edit tx, (kiosk, sent.sequence), scan)
    results.push(Receipt { sequence: sent.sequence, outcome })
  }

  refused = results.count(result => result.outcome is :conflict | :in_future)
  if refused > 0 {
    tx.log_after_commit("refused {refused} scans: check the clock and the counter of kiosk {kiosk}")
  }

  results
}

fn post_batch(caller: SignedIn<Text>, request: Request, batch: Batch) -> Response {
  claim before record_batch(_, _, by, scans) { identical(by, caller) and scans == batch.scans }
  claim before http.json_of<Receipts>(_, reply) {
    any record_batch returned results { results == reply.results }
  }

  database.write(request, caller, (state, tx) => {
    http.json_of(200, Receipts { results: record_batch(edit state, edit tx, caller, batch.scans) })
  })
}

data ScanView is Json { sequence: Sequence, item: Text, scanned_at: Moment, received_at: Moment }

fn list_scans(_: Clerk, request: Request, id: Code, wanted: Wanted) -> Page<ScanView> {
  database.read(request, state => {
    _ = error.found(state.kiosks.get(id))
    scans = state.scans.all().under(id).reversed()
    Page(scans.page(wanted.from, wanted.limit, ((_, sequence), scan) => {
      ScanView {
        sequence,
        item: scan.item,
        scanned_at: scan.scanned_at,
        received_at: scan.received_at,
      }
    }))
  })
}
