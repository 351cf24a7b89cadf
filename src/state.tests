// These tests break each rule in `State.rules` on purpose. The routes never do, so nothing else
// would notice if a rule were weakened.

fn hour(n: Int) -> Moment { Moment.epoch() + 1h * n }
fn stamp_at(n: Int) -> Stamp { Stamp { scanned_at: hour(n), kiosk: "north", sequence: 1 } }

// The one copy of Dune was returned at hour 5. Ann's hold is ready, and Bo is waiting. The books
// are closed through day 1.
fn sample() -> State {
  var state = State {}
  terms = Terms { daily_fine: 0.25, cap: 2 }
  state.classes.put("book", terms)
  state.classes.put("dvd", Terms { daily_fine: 1, cap: 20 })
  state.titles.put("dune", Title { name: "Dune" })
  state.items.put("d1", Item { title: "dune", class: "book" })
  loan = Loan { patron: "di", first_due: time.date(hour(0)), terms, returned: stamp_at(5) }
  state.loans.put(("d1", hour(0)), loan)
  state.scans.put(("north", 1), Scan { item: "d1", scanned_at: hour(5), received_at: hour(9) })
  set_hold(edit state, "1", "ann", true)
  set_hold(edit state, "2", "bo", false)
  add_closing(edit state, 1)
  add_row(edit state, 1)
  state
}

fn day(n: Int) -> time.Date { time.date(hour(24 * n)) }

fn add_closing(edit state: State, through: Int) {
  state.closings.put(day(through), Closing { closed_at: hour(9), rows: 1, change: Amounts {} })
}

// Bills the sample's loan again, in the closing through that day.
fn add_row(edit state: State, through: Int, place: Int = 0) {
  (loan, change): (LoanKey, Amounts) = (("d1", hour(0)), Amounts { charged: 1, waived: 2 })
  line = Line {
    scanned_at: "",
    returned: stamp_at(5),
    item: "d1",
    patron: "di",
    patron_name: "Di",
    due: day(0),
    fine: Fine { overdue_days: 3, waived_days: 2, charged: 1, waived: 2 },
  }

  row = ClosingRow { loan, kind: :new, line, lent_at: "", change }
  state.closing_rows.put((day(through), place), row)
  state.billed.put(loan, (state.billed.get(loan) else Amounts {}).plus(change))
}

fn set_hold(edit state: State, id: Str, patron: Code, is_ready: Bool) {
  state.holds.put(("dune", id), Hold { patron, placed_at: hour(1), is_ready })
}

fn edit_loan(edit state: State, change: fn(edit Loan)) {
  expect state.loans.update(("d1", hour(0)), loan => change(edit loan))
}

// Returns the name of the first rule that this edit breaks, or "". The change also adds a notice
// for `notified`.
fn broken_by(make_edit: fn(edit State), notified: Str? = none) -> Text {
  before = sample()
  var after = copy before, tx = saved_state.fake_tx("kim", hour(9))
  make_edit(edit after)
  if notified is some(patron) { notices.add(edit tx, patron, ("dune", "2"), 0) }
  saved_state.run_rules(before, after, edit tx)
  if tx.broken_rule is some(rule) { "{rule.text()}" } else { "" }
}

test "the catalog, loans and scans can't be rewritten" {
  expect broken_by(state => state.titles.remove("dune")).contains("catalog")
  expect broken_by(state => state.loans.remove(("d1", hour(0)))).contains("a loan keeps")
  expect broken_by(state => edit_loan(edit state, loan => loan.terms.cap = 9))
    .contains("a loan keeps")
  expect broken_by(state => state.scans.remove(("north", 1))).contains("a scan is never")
}

// The sample's loan, which was due on day 0, with renewals that are each an hour and a due day.
fn renewed(renewals: [(Int, Int)], returned: Stamp? = none) -> Loan {
  Loan {
    ..sample().loans.get(("d1", hour(0))) else panic("the sample has that loan"),
    returned,
    renewals: renewals.map(((at, due)) => Renewal { renewed_at: hour(at), due: day(due) }),
  }
}

test "a loan is due on the latest date that it had been given by the time of its scan" {
  renewals = [(2, 5), (4, 7)]
  expect renewed(renewals).due() == day(7)
  expect [1, 2, 3, 4].map(at => renewed(renewals, stamp_at(at)).due()) == [0, 5, 5, 7].map(day)

  // The server's clock was set back between these.
  expect [1, 2, 4].map(at => renewed([(4, 5), (2, 7)], stamp_at(at)).due()) == [0, 7, 7].map(day)
}

// Whether the rules let one version of the sample's loan replace another, at hour 9.
fn may_replace(was: Loan, loan: Loan) -> Bool {
  var before = State {}
  before.items.put("d1", Item { title: "dune", class: "book", is_out: was.returned is none })
  before.loans.put(("d1", hour(0)), was)
  var after = copy before, tx = saved_state.fake_tx("kim", hour(9))
  after.loans.put(("d1", hour(0)), loan)
  saved_state.run_rules(before, after, edit tx)
  tx.broken_rule is none
}

test "a renewal can't be backdated, rewritten or removed, or shorten a loan, or follow its return" {
  was = renewed([(2, 5)])
  expect may_replace(was, renewed([(2, 5), (9, 6)]))
  expect not may_replace(was, renewed([(2, 5), (8, 6)]))
  expect not may_replace(was, renewed([(2, 4), (9, 6)]))
  expect not may_replace(was, renewed([]))
  expect not may_replace(was, renewed([(2, 5), (9, 5)]))
  expect not may_replace(was, Loan { ..was, first_due: day(6) })
  expect not may_replace(renewed([], stamp_at(5)), renewed([(9, 6)], stamp_at(5)))
}

test "a due date can only be given again if it doesn't count yet" {
  was = renewed([(2, 5), (10, 7)])
  expect may_replace(was, renewed([(2, 5), (10, 7), (9, 7)]))
  expect not may_replace(was, renewed([(2, 5), (10, 7), (9, 6)]))
  expect not may_replace(renewed([(9, 7)]), renewed([(9, 7), (9, 7)]))
}

// Records a loan at hour 6, which has already been returned.
fn add_past_loan(edit state: State, barcode: Str, class: Str) {
  terms = state.classes.get(class) else panic("the sample has that class")
  loan = Loan { patron: "di", first_due: time.date(hour(6)), terms, returned: stamp_at(7) }
  state.loans.put((barcode, hour(6)), loan)
}

test "a new loan can't have another class's terms" {
  expect broken_by(state => add_past_loan(edit state, "d1", "dvd")).contains("item's class")
  expect broken_by(state => add_past_loan(edit state, "d9", "book")).contains("item's class")
  expect broken_by(state => add_past_loan(edit state, "d1", "book")) == ""
}

test "a new loan can't have been renewed" {
  expect broken_by(state => {
    add_past_loan(edit state, "d1", "book")
    renewal = Renewal { renewed_at: hour(6), due: day(1) }
    expect state.loans.update(("d1", hour(6)), loan => loan.renewals.push(renewal))
  }).contains("a renewal")
}

test "a new loan can't have a return that hasn't happened yet" {
  expect broken_by(state => {
    add_past_loan(edit state, "d1", "book")
    expect state.loans.update(("d1", hour(6)), loan => { loan.returned = stamp_at(10) })
  }).contains("in the future")
}

test "a return can only move to an earlier scan" {
  expect broken_by(state => edit_loan(edit state, loan => loan.returned = stamp_at(4))) == ""
  for later in [some(stamp_at(6)), none] {
    expect broken_by(state => edit_loan(edit state, loan => loan.returned = later))
      .contains("earlier scan")
  }
}

test "a returned item can't be out" {
  item = Item { title: "dune", class: "book", is_out: true }
  expect broken_by(state => state.items.put("d1", item)).contains("an item is out")
}

test "a queue can't be jumped, stalled or promised a copy that isn't there" {
  spare = Item { title: "dune", class: "book" }
  expect broken_by(state => set_hold(edit state, "1", "ann", false)).contains("back to waiting")
  expect broken_by(state => set_hold(edit state, "2", "bo", true)).contains("front of a queue")
  expect broken_by(state => state.items.put("d2", spare)).contains("front of a queue")
  expect broken_by(state => state.holds.remove(("dune", "1"))).contains("front of a queue")
  expect broken_by(state => {
    state.holds.remove(("dune", "1"))
    set_hold(edit state, "3", "cy", true)
  }).contains("front of a queue")

  expect broken_by(add_copy_for_bo, notified: "bo") == ""
}

fn add_copy_for_bo(edit state: State) {
  state.items.put("d2", Item { title: "dune", class: "book" })
  set_hold(edit state, "2", "bo", true)
}

test "a hold can't become ready without a notice for its patron" {
  expect broken_by(add_copy_for_bo).contains("a notice")
  expect broken_by(add_copy_for_bo, notified: "ann").contains("a notice")
}

// Changes the address of Ann, whose hold is ready.
fn move_ann(edit state: State, change: fn(edit Hold)) {
  state.patrons.put("ann", Patron { name: "Ann", email: "ann@example.org" })
  expect state.holds.update(("dune", "1"), hold => change(edit hold))
}

test "an address can't change without a new notice for each ready hold" {
  expect broken_by(state => move_ann(edit state, _ => {}), notified: "ann").contains("new address")
  expect broken_by(state => move_ann(edit state, hold => hold.edition = 1)).contains("a notice")
  expect broken_by(state => move_ann(edit state, hold => hold.edition = 1), notified: "ann") == ""
  expect broken_by(
    state => move_ann(edit state, hold => {
      hold.edition = 1
      hold.is_mailed = true
    }),
    notified: "ann",
  ).contains("new address")
}

test "a hold can't be slipped into a queue, or handed to someone else" {
  expect broken_by(state => set_hold(edit state, "15", "cy", false)).contains("back of its queue")
  expect broken_by(state => set_hold(edit state, "2", "cy", false)).contains("keeps its patron")
  expect broken_by(state => set_hold(edit state, "3", "cy", false)) == ""
}

// Lends the copy that's on the shelf, and ends the given holds.
fn lend_to(edit state: State, patron: Code, ended: [Str], lent_at: Moment = hour(6)) {
  terms = state.classes.get("book") else panic("the sample has that class")
  state.loans.put(("d1", lent_at), Loan { patron, first_due: time.date(hour(6)), terms })
  state.items.put("d1", Item { title: "dune", class: "book", is_out: true })
  for id in ended { state.holds.remove(("dune", id)) }
}

test "a copy can't be lent past someone who's waiting" {
  expect broken_by(state => lend_to(edit state, "cy", ["1"])).contains("someone ahead")
  expect broken_by(state => lend_to(edit state, "bo", ["2"])).contains("front of a queue")
  expect broken_by(state => lend_to(edit state, "ann", ["1"])) == ""
}

test "a loan can't end a hold that was placed after it began, or take that hold's turn" {
  early = hour(1) - 1us
  expect broken_by(state => lend_to(edit state, "ann", ["1"], early)).contains("placed after")
  expect broken_by(state => lend_to(edit state, "ann", [], early)).contains("someone ahead")
}

test "a closing can't be edited, removed, added to or slipped in before the last" {
  expect broken_by(state => state.closings.remove(day(1))).contains("never changes")
  expect broken_by(state => {
    _ = state.closings.update(day(1), it => { it.rows = 2 })
  }).contains("never changes")

  expect broken_by(state => state.closing_rows.remove((day(1), 0))).contains("never changes")
  expect broken_by(state => {
    _ = state.closing_rows.update((day(1), 0), row => { row.line.patron_name = "Diana" })
  }).contains("never changes")

  expect broken_by(state => add_row(edit state, 1, place: 1)).contains("never changes")
  expect broken_by(state => add_row(edit state, 2)).contains("never changes")
  expect broken_by(state => add_closing(edit state, 0)).contains("later than the last")
  expect broken_by(state => {
    add_closing(edit state, 2)
    add_row(edit state, 2)
  }) == ""
}

test "what a loan has been billed only changes with its rows" {
  for amounts in [Amounts { charged: 1 }, Amounts { waived: 2 }] {
    expect broken_by(state => state.billed.put(("d1", hour(0)), amounts))
      .contains("sum of its rows")
  }

  expect broken_by(state => {
    add_closing(edit state, 2)
    add_row(edit state, 2)
    state.billed.put(("d1", hour(0)), Amounts { charged: 1, waived: 2 })
  }).contains("sum of its rows")
}
