// Runs generated histories on both the server and the plain model, and compares all that they show.
import json
import random
import server/scenarios { Checkpoint, Reply, TestClient, checkpoint, wait }
import ./model {
  Barcode, Class, Copy, Day, day_of, Domain, fast_days, Fine, Grace, Kiosk, Loan, Model, NewLoan,
  Outage, Patron, Scan, Sequence, Terms, Tick, Title,
}
import ./scene {
  add_downtime, add_kiosk, Dates, lend, refusal, restart_in, set_clock, sheet_rows, stock_library,
  unknown_barcode_lines, with_fast_clock, with_server,
}

// The model's days are October 20 to 29, 2026. Berlin's clocks go back early on the 25th.
table Place | zone: Str          | summer: Str | winter: Str {
  berlin    | "Europe/Berlin"    | "+02:00"    | "+01:00"
  honolulu  | "Pacific/Honolulu" | "-10:00"    | "-10:00"
  utc       | "UTC"              | "Z"         | "Z"
}

fn date_of(day: Int) -> Text { "2026-10-{20 + day}" }
fn clock_at(tick: Tick) -> Str { ["00:00:00", "12:00:00", "23:30:00"][tick % 3] }

fn Place.time_of(self, tick: Tick) -> Text {
  "{date_of(day_of(tick))}T{clock_at(tick)}{if tick <= 15 { @summer } else { @winter }}"
}

fn address(patron: Patron, domain: Domain) -> Text { "{patron.name}@example.{domain.name}" }

fn money(cents: Int) -> Text {
  "{if cents < 0 { "-" } else { "" }}{cents.abs() / 100}.{(cents.abs() % 100).zero_pad(2)}"
}

// What a faulty kiosk may send in place of a scan's item or its time.
type Field = item | scanned_at

type Junk =
  | missing
  | null
  | number
  | nested
  | empty
  | too_long
  | half_a_character
  | stray(Stray)
  | before_2000(Age)

// What a scanner may add to a barcode, and how long before the year 2000 a wrong clock may be.
type Stray = Char where it is not 'a'..='z' | 'A'..='Z' | '0'..='9' | '-' | '_'
type Age = Int where 1 <= it <= 1_000_000_000_000_000  // in microseconds

data Reading { at: Tick, sequence: Sequence, item: Barcode, flaw: (Field, Junk)? = none }
type Batch = List<Reading> where it.size <= 8

fn Junk.json(self) -> Text? {
  match self {
    :missing => none
    :null => "null"
    :number => "1792540800"
    :nested => "[".repeat(200) + "]".repeat(200)
    :empty => `""`
    :too_long => json.quote("x".repeat(65))
    :half_a_character => `"\ud800"`
    :stray(extra) => json.quote("d1{extra}")
    :before_2000(age) => json.quote("{Moment.from_seconds(946_684_800) - 1us * age}")
  }
}

fn Reading.json(self, place: Place) -> Text {
  members = Field.all.filter_map(field => {
    value = match @flaw {
      some((spoiled, junk)) if spoiled == field => try junk.json()
      else => json.quote(if field is :item { @item.name } else { place.time_of(@at) })
    }

    `,"` + field.name + `":` + value
  })

  `{"sequence":` + "{@sequence}" + members.join("") + "}"
}

type Step =
  | post(Kiosk, Batch)
  | lend(NewLoan)
  | lend_now(Barcode, Patron, Grace)
  | renew(Barcode, Day)
  | add_outage(Outage)
  | remove_outage(u8)
  | hold(Title, Patron)
  | cancel(Title, Patron)
  | readdress(Patron, Domain)
  | shelve(Barcode, Copy)
  | reprice(Class, Terms)
  | close(Day)
  | wait_until(Tick)
  | restart
  | by_fast_clock(Step)

// `windows` has the id of each of the model's outages.
data Library {
  place: Place,
  staff: TestClient,
  kiosks: List<TestClient>,
  opened: Checkpoint,
  windows: List<Text> = [],
  model: Model = Model {},
}

fn open_library(place: Place) -> Library {
  set_clock("2026-10-19T12:00:00Z")
  staff = stock_library()
  expect staff.put("/titles/emma", `{"name":"Emma"}`).status() == 200
  kiosks = Kiosk.all.map(kiosk => add_kiosk(staff, kiosk.name))
  var library = Library { place, staff, kiosks, opened: checkpoint() }
  opening: List<Step> = [
    :restart,
    :reprice(:book, Terms { daily_fine: 25, cap: 100 }),
    :reprice(:dvd, Terms { daily_fine: 60, cap: 250 }),
    :shelve(:d1, Copy { title: :dune, class: :book }),
    :shelve(:d2, Copy { title: :dune, class: :dvd }),
    :shelve(:d3, Copy { title: :dune, class: :book }),
  ]
  for step in opening { library.take_step(step) }
  library
}

// Moves the clock on to just after this tick, unless it has passed already.
fn Library.reach(edit self, tick: Tick, pause: Duration = 1s) {
  if tick <= @model.now { return }
  while @model.now < tick { @model.pass_tick() }
  set_clock(@place.time_of(tick))
  wait(pause)
}

fn Library.post(edit self, kiosk: Kiosk, batch: Batch) {
  for it in batch { @reach(it.at) }
  since = checkpoint()
  reply = scene.post_scans(@kiosks[Int(kiosk)], batch.map(it => it.json(@place)))
  expect reply.int_at("results.size") == batch.size
  var unknown = List<Sequence>()
  for i, it in batch {
    // The model never hears of an invalid scan.
    scan = Scan { at: it.at, kiosk, sequence: it.sequence, item: it.item }
    outcome = if it.flaw is none { @model.receive(scan) } else { "invalid" }
    expect reply.text_at("results.{i}.outcome") == outcome
    if outcome == "recorded" and not @model.copies.has(it.item) { unknown.push(it.sequence) }
  }

  // Whenever a kiosk is told to drop a new scan that's of no copy, someone hears of it.
  expect unknown_barcode_lines(since) == unknown.first_items(1).map(first => {
    "{kiosk.name} had {unknown.size.with_noun("scan", "scans")} of an unknown barcode, "
      + "starting with number {first}"
  })
}

fn Library.lend(edit self, new: NewLoan, has_lent_at: Bool) {
  lent_at = if has_lent_at { some(@place.time_of(new.at)) } else { none }
  dates = Dates(lent_at, due: date_of(day_of(new.at) + new.grace))
  reply = lend(@staff, new.item.name, new.patron.name, dates)
  expect reply.status() == @model.lend(new, has_lent_at)
}

fn Library.close(edit self, through: Day) {
  date = date_of(through)
  preview = @staff.get("/closings/{date}/preview")
  reply = @staff.post("/closings", json.object().put("through", date).finish())
  if @model.close(through) is some(refused) {
    expect [preview, reply].all(it => refusal(it) == refused)
  } else {
    expect reply.status() == 201 and @staff.get("/closings/{date}").body == preview.body
  }
}

// Takes a step on the server and in the model, once any loan or scan in it has happened.
fn Library.take_step(edit self, step: Step) {
  match step {
    :post(kiosk, batch) => @post(kiosk, batch)
    :lend(new) => {
      @reach(new.at)
      @lend(new, has_lent_at: true)
    }
    :lend_now(item, patron, grace) => if Tick.of(@model.now + 1) is some(at) {
      @reach(at, pause: 0s)
      @lend(NewLoan { at, item, patron, grace }, has_lent_at: false)
    }
    :renew(item, due) => {
      body = json.object().put("due", date_of(due)).finish()
      reply = @staff.post("/items/{item.name}/renewals", body)
      match @model.renew(item, due) {
        some(refused) => expect refusal(reply) == refused
        none => expect reply.status() == 200 and reply.text_at("due") == date_of(due)
      }
    }
    :add_outage(outage) => {
      (from, until) = (@place.time_of(outage.from), @place.time_of(outage.until))
      reply = add_downtime(@staff, outage.kiosk.name, from, until)
      expect reply.status() == if outage.from < outage.until { 201 } else { 400 }
      if outage.from < outage.until {
        @model.outages.push(outage)
        @windows.push(reply.text_at("id"))
      }
    }
    :remove_outage(which) => if not @windows.is_empty() {
      at = Int(which) % @windows.size
      (outage, id) = (@model.outages.remove(at), @windows.remove(at))
      expect @staff.delete("/kiosks/{outage.kiosk.name}/downtime/{id}").status() == 204
    }
    :hold(title, patron) => {
      (ahead, hold) = (@model.line(title).size, json.object().put("patron", patron.name).finish())
      reply = @staff.post("/titles/{title.name}/holds", hold)
      expect reply.status() == @model.hold(title, patron)
      if reply.status() == 201 {
        expect_place(reply, "", patron, @model.free_copies(title).get(ahead))
      }
    }
    :cancel(title, patron) => {
      reply = @staff.delete("/titles/{title.name}/holds/{patron.name}")
      expect reply.status() == @model.cancel(title, patron)
    }
    :readdress(patron, domain) => {
      body = json.object().put("name", patron.name).put("email", address(patron, domain)).finish()
      expect @staff.put("/patrons/{patron.name}", body).status() == 200
      @model.readdress(patron, domain)
    }
    :shelve(item, new) => {
      body = json.object().put("title", new.title.name).put("class", new.class.name).finish()
      expect @staff.put("/items/{item.name}", body).status() == @model.shelve(item, new)
    }
    :reprice(class, terms) => {
      body = "\{\"daily_fine\":{money(terms.daily_fine)},\"cap\":{money(terms.cap)}}"
      expect @staff.put("/classes/{class.name}", body).status() == 200
      @model.reprice(class, terms)
    }
    :close(through) => @close(through)
    :wait_until(tick) => @reach(tick)
    :restart => { restart_in(@place.zone) }
    :by_fast_clock(inner) => if inner is :renew(_, _)
        | :hold(_, _)
        | :shelve(_, _)
        | :reprice(_, _) {
      @model.is_clock_fast = true
      with_fast_clock(() => @take_step(inner), by: 24h * fast_days)
      @model.is_clock_fast = false
    }
  }

  wait(1s)
  @model.send_mail()
}

fn expect_place(reply: Reply, path: Str, patron: Patron, kept: Barcode?) {
  expect reply.text_at("{path}patron") == patron.name
  expect reply.text_at("{path}status") == if kept is none { "waiting" } else { "ready" }
  if kept is some(item) { expect reply.text_at("{path}copy.item") == item.name }
}

fn Library.expect_queues(self) {
  for title in Title.all {
    (shown, line) = (@staff.get("/titles/{title.name}/holds"), @model.line(title))
    expect shown.int_at("holds.size") == line.size
    for at, patron in line {
      expect_place(shown, "holds.{at}.", patron, @model.free_copies(title).get(at))
    }
  }

  for patron in Patron.all {
    for domain in Domain.all {
      subjects = @opened.outgoing_calls("MAIL {address(patron, domain)}")
        .map(it => it.header("subject").lower_ascii())
      mails = @model.mails.filter(it => it.0 == patron and it.1 == domain)
      expect subjects.sorted() == mails.map(it => "your hold is ready: {it.2.name}").sorted()
    }
  }
}

fn Library.expect_loans(self) {
  for item in @model.copies.keys() {
    (shown, loans) =
      (@staff.get("/items/{item.name}/loans"), @model.loans.filter(it => it.item == item))
    expect shown.int_at("items.size") == loans.size
    for at, loan in loans.reversed() {
      expect shown.text_at("items.{at}.due") == date_of(@model.due_of(loan))
      undone = @model.undone_due(loan)
      expect shown.json_at("items.{at}").contains("undone_renewal") == (undone is not none)
      if undone is some(due) {
        expect shown.text_at("items.{at}.undone_renewal.due") == date_of(due)
      }

      back = @model.return_of(loan) else {
        expect shown.text_at("items.{at}.status") == if at == 0 { "out" } else { "unscanned" }
        continue
      }

      expect shown.text_at("items.{at}.status") == "returned"
      expect shown.text_at("items.{at}.returned.kiosk") == back.kiosk.name
      expect shown.int_at("items.{at}.returned.sequence") == back.sequence
      fine = ["overdue_days", "waived_days", "charged", "waived"].map(
        name => shown.json_at("items.{at}.fine.{name}")
      )
      expect fine == cells(@model.fine(loan, back))

      rows = @model.rows_of(loan)
      expect shown.json_at("items.{at}").contains("billed") == not rows.is_empty()
      if not rows.is_empty() {
        billed = ["charged", "waived"].map(name => shown.json_at("items.{at}.billed.{name}"))
        expect billed == totals(rows)
      }
    }
  }
}

fn cells(fine: Fine) -> List<Text> {
  ["{fine.overdue_days}", "{fine.waived_days}", money(fine.charged), money(fine.waived)]
}

fn totals(rows: [model.Row]) -> List<Text> {
  [money(rows.sum(row => row.charged)), money(rows.sum(row => row.waived))]
}

fn wall_time(tick: Tick) -> Text { "{date_of(day_of(tick))} {clock_at(tick)}" }

// A sheet puts a ' before the ids of the kiosks and the copies, since they mix letters and digits.
fn sheet_line(loan: Loan, due: Int, back: Scan, fine: Fine) -> List<Text> {
  scan: List<Text> = [wall_time(back.at), "'{back.kiosk.name}", "{back.sequence}"]
  scan + ["'{loan.item.name}", loan.patron.name, loan.patron.name, date_of(due)] + cells(fine)
}

fn Library.expect_closings(self) {
  shown = @staff.get("/closings")
  expect shown.int_at("items.size") == @model.closings.size
  for at, closing in @model.closings.reversed() {
    date = date_of(closing.through)
    expect shown.text_at("items.{at}.through") == date
    expect shown.int_at("items.{at}.rows") == closing.rows.size
    changes = ["charged", "waived"].map(name => shown.json_at("items.{at}.{name}_change"))
    expect changes == totals(closing.rows)

    expect sheet_rows(@staff.get("/closings/{date}")) == closing.rows.map(row => {
      changed = [wall_time(row.loan.at), money(row.charged), money(row.waived)]
      [row.kind] + sheet_line(row.loan, row.due, row.back, row.fine) + changed
    })
  }
}

fn Library.expect_sheets(self) {
  returns = @model.loans
    .filter_map(loan => (try @model.return_of(loan), loan))
    .sorted_by(it => it.0.order())
  for day in 0..10 {
    var expected = List<List<Text>>()
    for (back, loan) in returns {
      fine = @model.fine(loan, back)
      if day_of(back.at) != day or fine.overdue_days == 0 { continue }
      expected.push(sheet_line(loan, @model.due_of(loan), back, fine))
    }

    expect sheet_rows(@staff.get("/fines/{date_of(day)}")) == expected
  }
}

fn check_history(place: Place, steps: [Step]) {
  with_server(() => {
    var library = open_library(place)
    for step in steps {
      library.take_step(step)
      library.expect_queues()
      library.expect_loans()
    }

    library.expect_sheets()
    library.expect_closings()
  })
}

test "after any steps, the server shows what the model does" (place: Place, steps: List<Step>)
    with scenarios {
  set_time_limit(120s)
  check_history(place, steps)
}

fn pick<T: Copy + Owned>(edit rng: random.Rng, choices: [T]) -> T {
  choices[rng.below(choices.size)]
}

// Returns a step that's likely to be accepted at about the time `now`.
fn likely_step(edit rng: random.Rng, now: Tick) -> Step {
  (item, patron) = (pick(edit rng, Barcode.all), pick(edit rng, Patron.all))
  (kiosk, class) = (pick(edit rng, Kiosk.all), pick(edit rng, Class.all))
  title: Title = if rng.below(3) == 0 { :emma } else { :dune }
  match rng.below(25) {
    0..=4 => :lend(NewLoan { at: now, item, patron, grace: rng.below(3) / 2 })
    5..=8 => {
      var batch = List<Reading>()
      for _ in 0..=rng.below(3) {
        at = max(now - rng.below(5), 0)
        batch.push(Reading { at, sequence: rng.below(12), item: pick(edit rng, Barcode.all) })
      }

      if rng.below(3) == 0 {
        junk: List<Junk> = [
          :missing,
          :null,
          :number,
          :nested,
          :empty,
          :too_long,
          :half_a_character,
          :stray('\r'),
          :before_2000(1),
        ]
        flaw = (pick(edit rng, Field.all), pick(edit rng, junk))
        batch.insert(rng.below(batch.size + 1), Reading { ..pick(edit rng, batch), flaw })
      }

      :post(kiosk, batch)
    }
    9..=11 => :add_outage(Outage { kiosk, from: max(now - rng.below(9), 0), until: now })
    12 => :remove_outage(u8(rng.below(256)))
    13 | 14 => :hold(title, patron)
    15 => :cancel(title, patron)
    16 | 17 => :shelve(item, Copy { title, class })
    18 => :reprice(class, Terms { daily_fine: rng.below(100), cap: rng.below(200) })
    19..=21 => :renew(item, min(day_of(now) + rng.below(2), 9))
    22 | 23 => :readdress(patron, pick(edit rng, Domain.all))
    else => :restart
  }
}

// Steps that are generated one by one seldom lead to a waived fine, or to a long queue.
test "after ten busy days, the server shows what the model does" (place: Place, seed: u64)
    with scenarios {
  set_time_limit(120s)
  var rng = random.new(seed), steps = List<Step>()
  for step in 0..60 {
    steps.push(likely_step(edit rng, step / 2))
    if rng.below(5) == 0 { steps.push(:close(max(day_of(step / 2) - rng.below(3), 0))) }
  }

  check_history(place, steps)
}

// The copies that a library opens with.
const stocked: List<Barcode> = [:d1, :d2, :d3]

// Lends them all as the first day begins, so that they're soon overdue.
fn lend_every_copy(to: fn() -> Patron, grace: Grace) -> List<Step> {
  stocked.map(item => Step.lend(NewLoan { at: 0, item, patron: to(), grace }))
}

// Every copy is overdue, and the books are closed each day, while scans and windows from any day
// keep arriving. Most rows are then late, or corrections.
test "closings carry late scans and windows forward as the model does" (place: Place, seed: u64)
    with scenarios {
  set_time_limit(120s)
  var rng = random.new(seed)
  var steps = lend_every_copy(to: () => pick(edit rng, Patron.all), grace: 1)

  for day in 2..9 {
    (kiosk, item) = (pick(edit rng, Kiosk.all), pick(edit rng, stocked))
    (morning, from) = (day * 3 + 3, rng.below(day * 3))
    steps += [
      :wait_until(morning),
      :post(kiosk, [Reading { at: morning - rng.below(day * 3), sequence: day, item }]),
      if rng.below(3) == 0 {
        :remove_outage(u8(rng.below(256)))
      } else {
        :add_outage(Outage { kiosk, from, until: from + 1 + rng.below(6) })
      },
      :close(day),
    ]
  }

  check_history(place, steps)
}

// Every copy is overdue, and one is renewed each day. Scans from any day arrive only now and then,
// so they fall before, between and after a loan's renewals.
test "renewals count up to a loan's scan, as in the model" (place: Place, seed: u64)
    with scenarios {
  set_time_limit(120s)
  var rng = random.new(seed), steps = lend_every_copy(to: () => :di, grace: 0)

  for day in 2..9 {
    (kiosk, morning, from) = (pick(edit rng, Kiosk.all), day * 3 + 3, rng.below(day * 3))
    steps += [
      :renew(pick(edit rng, stocked), day - rng.below(3)),
      :add_outage(Outage { kiosk, from, until: from + 1 + rng.below(6) }),
      :wait_until(morning),
    ]
    if rng.below(9) < day {
      scan = Reading {
        at: morning - rng.below(day * 2),
        sequence: day,
        item: pick(edit rng, stocked),
      }

      steps += [:post(kiosk, [scan]), :close(day)]
    }
  }

  check_history(place, steps)
}

// Every copy is overdue. Each day something is saved by a fast clock, and it's usually saved again
// once that's been corrected. Then a copy may be returned or lent.
test "what's saved by a fast clock is put right as in the model" (place: Place, seed: u64)
    with scenarios {
  set_time_limit(120s)
  var rng = random.new(seed), steps = lend_every_copy(to: () => :di, grace: 0)

  for day in 2..9 {
    (item, patron) = (pick(edit rng, stocked), pick(edit rng, Patron.all))
    (class, evening) = (pick(edit rng, Class.all), day * 3 + 2)
    saved: Step = match rng.below(4) {
      0 => :reprice(class, Terms { daily_fine: 50, cap: rng.below(100) })
      1 => :shelve(item, Copy { title: :dune, class })
      2 => :renew(item, day)
      else => :hold(:dune, patron)
    }

    steps.push(:by_fast_clock(saved))
    for _ in 0..rng.below(3) { steps.push(saved) }
    if saved is :hold(_, _) {
      steps.push(:lend_now(item, patron, 0))
    } else if rng.below(2) == 0 {
      steps.push(:post(:k2, [Reading { at: evening, sequence: day, item }]))
    }
  }

  check_history(place, steps)
}

// Each copy has been scanned at the end of the last day, and everyone has since got in line.
test "loans that are recorded after their returns cost nobody their place" (
  place: Place,
  loans: List<NewLoan>,
) with scenarios {
  set_time_limit(120s)
  scanned = Barcode.all.map(item => Reading { at: 29, sequence: Int(item), item })
  holds = Patron.all.map(patron => Step.hold(:dune, patron))
  check_history(place, [Step.post(:k2, scanned)] + holds + loans.map(loan => Step.lend(loan)))
}

// Some patrons get in line, and then loans from before and after that time are recorded.
test "a loan with no scan collects only a hold that's older than itself" (
  place: Place,
  at: Tick,
  loans: List<NewLoan>,
) with scenarios {
  set_time_limit(120s)
  holds = Patron.all.first_items(2 + at % 3).map(patron => Step.hold(:dune, patron))
  check_history(place, [Step.wait_until(at)] + holds + loans.map(loan => Step.lend(loan)))
}

// Every copy is lent twice, and everyone waits for one. The model is then given the scans in one
// order, and the server gets each of them twice, in shuffled batches.
test "the order in which scans arrive changes nothing" (
  place: Place,
  made: List<(Tick, Kiosk, Barcode)>,
  outages: List<Outage>,
  seed: u64,
) with scenarios {
  set_time_limit(120s)
  with_server(() => {
    var library = open_library(place)
    for item in library.model.copies.keys() {
      for at in [0, 20] {
        library.take_step(:lend(NewLoan { at, item, patron: :di, grace: 0 }))
      }
    }

    for patron in Patron.all { library.take_step(:hold(:dune, patron)) }

    library.reach(29)
    var expected = copy library.model, arrivals = outages.map(outage => Step.add_outage(outage))
    expected.outages = outages
    for sequence, (at, kiosk, item) in made.first_items(12) {
      expected.scans.push(Scan { at, kiosk, sequence, item })
    }

    var rng = random.new(seed)
    for kiosk in Kiosk.all {
      own = expected.scans.filter(it => it.kiosk == kiosk)
      var readings =
        (own + own).map(it => Reading { at: it.at, sequence: it.sequence, item: it.item })
      rng.shuffle(edit readings)
      for batch in readings.chunks(1 + rng.below(4)) { arrivals.push(:post(kiosk, copy batch)) }
    }

    rng.shuffle(edit arrivals)
    for step in arrivals { library.take_step(step) }
    expected.send_mail()
    library.model = expected
    library.expect_queues()
    library.expect_loans()
    library.expect_sheets()
  })
}
