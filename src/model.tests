// Compares the server with a plain model, which keeps only a list of what happened and works out
// everything else from that. The model calls none of the server's code.
import random
import server/scenarios { TestClient }
import ./scene {
  add_downtime, add_kiosk, lend, place_hold, post_scans, queue, scan, stock_library, with_server,
}

// Time goes in half days from February 1. There are few of each thing, so that ties are common.
type Tick = Int where 0 <= it <= 27
type Sequence = Int where 0 <= it <= 11
type Barcode = d1 | d2 | d3
type Kiosk = north | south
type Patron = ann | bo | cy | di

data Scan { at: Tick, kiosk: Kiosk, sequence: Sequence, item: Barcode }
data Loan { at: Tick, item: Barcode, patron: Patron }  // It's due on the day that it's lent.
data Outage { kiosk: Kiosk, from: Tick, until: Tick }
type Step = scan(Scan) | lend(Loan) | outage(Outage) | hold(Patron) | cancel(Patron)

data Model {
  scans: List<Scan> = [],
  loans: List<Loan> = [],
  outages: List<Outage> = [],
  line: List<Patron> = [],
}

fn Scan.order(self) -> (Int, Int, Int) { (@at, Int(@kiosk), @sequence) }

fn Model.return_of(self, loan: Loan) -> Scan? {
  @scans
    .filter(seen => seen.item == loan.item and seen.at > loan.at)
    .filter(seen => not @loans.any(next => next.item == loan.item and loan.at < next.at < seen.at))
    .min_by(seen => seen.order())
}

fn Model.last_loan(self, item: Barcode) -> Loan? { @loans.last_where(loan => loan.item == item) }

fn Model.free_copies(self) -> List<Barcode> {
  Barcode.all
    .filter(item => @last_loan(item) is not some(loan) or @return_of(loan) is not none)
    .sorted_by(item => {
      loan = @last_loan(item) else return (-1, 0, 0)
      @return_of(loan)?.order() else panic("it's free")
    })
}

fn Model.may_lend(self, loan: Loan) -> Bool {
  if @last_loan(loan.item) is some(last) {
    if loan.at <= last.at or (@return_of(last) is some(back) and loan.at < back.at) { return false }
  }

  ahead = @line.find(loan.patron) else @line.size
  @free_copies().count(item => item != loan.item) >= ahead
}

// In cents.
fn Model.fine(self, loan: Loan, back: Scan) -> Int {
  var charged_days = Set<Int>()
  for tick in 0..back.at {
    is_down = @outages.any(it => it.kiosk == back.kiosk and it.from <= tick < it.until)
    if tick / 2 > loan.at / 2 and not is_down { charged_days.add(tick / 2) }
  }

  min(25 * charged_days.size, 200)
}

fn day_of(tick: Tick) -> Text { (tick / 2 + 1).zero_pad(2) }
fn time_of(tick: Tick) -> Text { "{day_of(tick)}T{(tick % 2 * 12).zero_pad(2)}:00" }

data Library { staff: TestClient, kiosks: List<TestClient> }

fn open_library() -> Library {
  staff = stock_library()
  Library { staff, kiosks: Kiosk.all.map(kiosk => add_kiosk(staff, kiosk.name)) }
}

// Takes a step on the server and in the model.
fn Library.take_step(self, edit model: Model, step: Step) {
  match step {
    :scan(new) => {
      batch = [scan(new.sequence, new.item.name, time_of(new.at))]
      expect post_scans(@kiosks[Int(new.kiosk)], batch).status() == 200
      is_repeat = model.scans.any(seen => seen.kiosk == new.kiosk and seen.sequence == new.sequence)
      if not is_repeat { model.scans.push(new) }
    }
    :lend(loan) => {
      reply = lend(@staff, loan.item.name, loan.patron.name, time_of(loan.at), day_of(loan.at))
      expect reply.status() == if model.may_lend(loan) { 201 } else { 409 }
      if model.may_lend(loan) {
        model.loans.push(loan)
        model.line.retain(patron => patron != loan.patron)
      }
    }
    :outage(outage) => {
      _ = add_downtime(@staff, outage.kiosk.name, time_of(outage.from), time_of(outage.until))
      model.outages.push(outage)
    }
    :hold(patron) => {
      _ = place_hold(@staff, patron.name)
      model.line.push_unique(patron)
    }
    :cancel(leaver) => {
      _ = @staff.delete("/titles/dune/holds/{leaver.name}")
      model.line.retain(patron => patron != leaver)
    }
  }
}

fn Library.expect_to_match(self, model: Model) {
  copies = model.free_copies()
  places = List.filled_by(model.line.size, place => {
    name = model.line[place].name
    if copies.get(place) is some(item) { "{name}:{item.name}" } else { "{name}" }
  })

  expect queue(@staff) == places.join(" ")

  for item in Barcode.all {
    shown = @staff.get("/items/{item.name}/loans")
    for at, loan in model.loans.filter(it => it.item == item).reversed() {
      back = model.return_of(loan)
      expect (shown.text_at("items.{at}.status") == "returned") == (back is not none)
      first = back else continue
      expect shown.text_at("items.{at}.returned.kiosk") == first.kiosk.name
      expect shown.int_at("items.{at}.returned.sequence") == first.sequence
      cents = shown.json_at("items.{at}.fine.charged").replace(".", "").to_int()
      expect cents == model.fine(loan, first)
    }
  }
}

test "after any steps, fines and holds are the model's" (steps: List<Step>) with scenarios {
  set_time_limit(120s)
  with_server(() => {
    library = open_library()
    var model = Model {}
    for step in steps {
      library.take_step(edit model, step)
      library.expect_to_match(model)
    }
  })
}

// The model is given the scans in one order, and the server gets them shuffled, each of them twice.
test "the order in which scans arrive changes nothing" (
  made: List<(Tick, Kiosk, Barcode)>,
  outages: List<Outage>,
  seed: u64,
) with scenarios {
  set_time_limit(120s)
  with_server(() => {
    library = open_library()
    var model = Model {}
    for item in Barcode.all {
      for at in [0, 20] {
        library.take_step(edit model, :lend(Loan { at, item, patron: :di }))
      }
    }

    for patron in Patron.all { library.take_step(edit model, :hold(patron)) }

    var expected = copy model, arrivals = outages.map(outage => Step.outage(outage))
    expected.outages = outages
    for sequence, (at, kiosk, item) in made.first_items(12) {
      new = Scan { at, kiosk, sequence, item }
      expected.scans.push(new)
      arrivals.grow_by(2, :scan(new))
    }

    var rng = random.new(seed)
    rng.shuffle(edit arrivals)
    for step in arrivals { library.take_step(edit model, step) }
    library.expect_to_match(expected)
  })
}
