// Taking in the kiosks' scans, which may come late, out of order or more than once.
import error
import json { Json, RawJson }
import server/api_keys
import server/http { Request, Response, SignedIn }
import server/saved_state { Tx }
import server/verbs { Verbs }
import ./accounts { Clerk }
import ./holds
import ./loans
import ./notices
import ./paging { Page, Wanted }
import ./queues
import ./stamps { first_of, Sequence }
import ./state { Code, database, Scan, ScanKey, State }

pub fn add_routes(edit router: http.Router<Text>) {
  router.with(http.Options { caller_kinds: ["team_key"], max_body: 1 << 20 }, group => {
    group.write("POST /scans", post_batch)
  })

  router.read("GET /kiosks/:id/scans", list_scans)
}

// How far ahead of the server's clock a kiosk's may be. A scan from later than that could charge a
// patron for days that haven't happened.
const clock_allowance = 5m

// A `conflict` is a different scan under a sequence number that's already been seen. An
// `invalid` one has an item or a time that's missing, or that no loan could have.
type Outcome = recorded | duplicate | conflict | in_future | invalid

fn record_scan(edit state: State, edit tx: Tx, key: ScanKey, scan: Scan) -> Outcome {
  claim if (old state).has_right_returns() { state.has_right_returns() }
  claim state.keeps_loans_of(old state) and queues.only_readies(old state, state)
  claim state.keeps_items_of(old state)
  claim if (old state).knows_what_is_out() { state.knows_what_is_out() }
  claim if queues.are_fair(old state) { queues.are_fair(state) }
  claim notices.were_added(old state, state)

  // A number that's been seen changes nothing, and any other is kept unless it's from the future.
  claim (result is :recorded)
    == ((old state).scans.row(key) is none and scan.scanned_at <= scan.received_at + 5m)
  claim if result is :recorded {
    state.scans.row(key) == scan and state.scans.differs_only_at(old state.scans, key)
  } else {
    identical(state, old state) and identical(tx, old tx)
  }

  claim if (old state).scans.row(key) is some(seen) {
    result
      == if seen.item == scan.item and seen.scanned_at == scan.scanned_at {
        :duplicate
      } else {
        :conflict
      }
  } else {
    result is :recorded | :in_future
  }

  if state.scans.get(key) is some(seen) {
    is_same = seen.item == scan.item and seen.scanned_at == scan.scanned_at
    return if is_same { :duplicate } else { :conflict }
  }

  if scan.scanned_at > scan.received_at + clock_allowance { return :in_future }
  state.scans.insert(key, scan)

  // The scan belongs to the loan that was running when it was made, which may not be the last one.
  if state.last_loan(scan.item, before: scan.scanned_at) is some((loan_key, _)) {
    _ = state.loans.update(loan_key, loan => {
      loan.returned = first_of(loan.returned, scan.stamp(key))
    })

    if state.last_loan(scan.item)?.0 == loan_key {
      holds.set_out(edit state, edit tx, scan.item, false)
    }
  }

  :recorded
}

// The item and the time are read afterward, so that a bad one doesn't refuse the whole batch.
data RawScan is Json { sequence: Sequence, item: RawJson?, scanned_at: RawJson? }

type RawScans = List<RawScan> where it.size <= 1_000, "must have at most 1,000 scans"
data Batch is Json { scans: RawScans }

// No loan is older than this, so an earlier scan is from a clock that's been reset.
type ScanTime = Moment where it >= loans.earliest_start

// What a kiosk read, and when.
data Reading { item: Code, scanned_at: ScanTime }

// `reading` is none if the scan is invalid.
data SentScan { sequence: Sequence, reading: Reading? }

// This is as strict as a request's body. `try_decode` would take a number for a time.
fn read_field<T: Json + Owned>(field: RawJson?) -> T? {
  raw = try field
  json.decode_strict<T>(raw.text()) catch _ { return none }
}

fn RawScan.reading(self) -> Reading? {
  Reading { item: try read_field<Code>(@item), scanned_at: try read_field<ScanTime>(@scanned_at) }
}

fn Batch.sent(self) -> List<SentScan> {
  @scans.map(raw => SentScan { sequence: raw.sequence, reading: raw.reading() })
}

data Receipt is Json { sequence: Sequence, outcome: Outcome }
data Receipts is Json { results: List<Receipt> }

spec fn Reading.matches(self, scan: Scan) -> Bool {
  scan.item == @item and scan.scanned_at == @scanned_at
}

// Whether this very scan is saved, under this kiosk and its number.
spec fn is_kept(state: State, kiosk: Text, sent: SentScan) -> Bool {
  sent.reading is some(reading)
    and state.scans.row((kiosk, sent.sequence)) is some(saved)
    and reading.matches(saved)
}

// The scan that has this number, once the scans `sent` have been taken.
spec fn first_under(key: ScanKey, before: State, sent: [SentScan], now: Moment) -> Scan? {
  last = sent.last() else return before.scans.row(key)
  if first_under(key, before, sent[..sent.size - 1], now) is some(first) { return first }
  Reading { item, scanned_at } = try last.reading
  if last.sequence != key.1 or scanned_at > now + 5m { return none }
  Scan { item, scanned_at, received_at: now }
}

// This reads only the kiosk's own scans, so a receipt gives away nothing else about the library.
spec fn outcome_at(
  scans: [SentScan],
  at: Int,
  kiosk: Text,
  before: State,
  now: Moment,
) -> Outcome? {
  sent = try scans.get(at)
  reading = sent.reading else return :invalid
  match first_under((kiosk, sent.sequence), before, scans[..at], now) {
    some(first) => if reading.matches(first) { :duplicate } else { :conflict }
    none => if reading.scanned_at <= now + 5m { :recorded } else { :in_future }
  }
}

// Taking an invalid scan out of a batch changes no other scan's outcome, nor which scans are kept.
pub proof fn invalid_scan_is_ignored(
  scans: [SentScan],
  at: Int,
  kiosk: Text,
  before: State,
  now: Moment,
) {
  require 0 <= at < scans.size and scans[at].reading is none

  spec rest = scans[..at] + scans[at + 1..]
  claim every key: ScanKey {
    first_under(key, before, scans, now) == first_under(key, before, rest, now)
  }

  claim every i in 0..rest.size {
    outcome_at(rest, i, kiosk, before, now)
      == outcome_at(scans, if i < at { i } else { i + 1 }, kiosk, before, now)
  }

  if at < scans.size - 1 {
    invalid_scan_is_ignored(scans[..scans.size - 1], at, kiosk, before, now)
  }
}

// Whether every scan of `before` is still there, and each new one is one of `sent`, from `kiosk`.
spec fn adds_only(sent: [SentScan], kiosk: Text, before: State, after: State) -> Bool {
  every key: ScanKey {
    after.scans.row(key) == before.scans.row(key)
      or (before.scans.row(key) is none
        and key.0 == kiosk
        and any scan in sent { scan.sequence == key.1 and is_kept(after, kiosk, scan) })
  }
}

// The caller's key says which kiosk this is, so a kiosk can't post as another.
fn record_batch(
  edit state: State,
  edit tx: Tx,
  caller: SignedIn<Text>,
  scans: [SentScan],
) -> List<Receipt> {
  claim queues.only_readies(old state, state)
  claim if succeeds { notices.were_added(old state, state) }
  claim succeeds == (api_keys.team_of((old tx).members, caller) is not none)
  claim if succeeds and api_keys.team_of((old tx).members, caller) is some(kiosk) {
    result.size == scans.size
      and adds_only(scans, kiosk, old state, state)
      and (every sequence: Sequence {
        state.scans.row((kiosk, sequence))
          == first_under((kiosk, sequence), old state, scans, (old tx).now)
      })
      and every i, sent in scans {
        result[i].sequence == sent.sequence
          and result[i].outcome == outcome_at(scans, i, kiosk, old state, (old tx).now)
      }
  }

  // A kiosk is never told that it can drop a scan that hasn't been kept.
  claim if succeeds and api_keys.team_of((old tx).members, caller) is some(kiosk) {
    every i, sent in scans {
      if result[i].outcome is :recorded | :duplicate { is_kept(state, kiosk, sent) }
    }
  }

  kiosk = api_keys.team_of(tx.members, caller) else fail error.forbidden()
  var results = List<Receipt>()
  now = tx.now
  spec at_first = state
  for done, sent in scans {
    invariant state.keeps_loans_of(at_first) and queues.only_readies(at_first, state)
    invariant state.keeps_items_of(at_first)
    invariant every sequence: Sequence {
      state.scans.row((kiosk, sequence))
        == first_under((kiosk, sequence), at_first, scans[..done], now)
    }

    // The proof can do without this, but it's why a whole batch keeps the rows right.
    invariant (if at_first.knows_what_is_out() { state.knows_what_is_out() })
      and (if queues.are_fair(at_first) { queues.are_fair(state) })
      and (if at_first.has_right_returns() { state.has_right_returns() })

    outcome: Outcome = if sent.reading is some(Reading { item, scanned_at }) {
      scan = Scan { item, scanned_at, received_at: now }
      record_scan(edit state, edit tx, (kiosk, sent.sequence), scan)
    } else {
      :invalid
    }

    results.push(Receipt { sequence: sent.sequence, outcome })
  }

  log_refusals(edit tx, kiosk, results)
  log_unknown_barcodes(state, edit tx, kiosk, scans, results)
  results
}

fn log_refusals(edit tx: Tx, kiosk: Str, results: [Receipt]) {
  refused = results.count(result => result.outcome is :conflict | :in_future | :invalid)
  if refused > 0 {
    tx.log_after_commit("refused {refused} scans: check the clock and the counter of kiosk {kiosk}")
  }
}

// These may be misreads, but only the log says so, since a kiosk mustn't learn what's catalogued.
fn log_unknown_barcodes(
  state: State,
  edit tx: Tx,
  kiosk: Str,
  scans: [SentScan],
  results: [Receipt],
) {
  var unknown = List<Sequence>()
  for i, sent in scans {
    item = sent.reading?.item else continue
    if results[i].outcome is :recorded and not state.items.has(item) { unknown.push(sent.sequence) }
  }

  first = unknown.first() else return
  noun: Literal = if unknown.size == 1 { "scan" } else { "scans" }
  tx.log_after_commit(
    "kiosk {kiosk} had {unknown.size} {noun} of an unknown barcode, starting with number {first}"
  )
}

fn post_batch(caller: SignedIn<Text>, request: Request, batch: Batch) -> Response {
  claim before record_batch(_, _, by, scans) { identical(by, caller) and scans == batch.sent() }
  claim before http.json_of<Receipts>(_, reply) {
    any record_batch returned results { results == reply.results }
  }

  sent = batch.sent()
  database.write(request, caller, (state, tx) => {
    http.json_of(200, Receipts { results: record_batch(edit state, edit tx, caller, sent) })
  })
}

data ScanView is Json { sequence: Sequence, item: Text, scanned_at: Moment, received_at: Moment }

fn list_scans(_: Clerk, request: Request, id: Code, wanted: Wanted) -> Page<ScanView> {
  database.read(request, state => {
    _ = error.found(state.kiosks.get(id))
    scans = state.scans.all().under(id).reversed()
    Page(scans.page(wanted.from, wanted.limit, ((_, sequence), scan) => {
      ScanView {
        sequence,
        item: scan.item,
        scanned_at: scan.scanned_at,
        received_at: scan.received_at,
      }
    }))
  })
}
