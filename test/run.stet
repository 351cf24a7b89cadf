// Runs the largest batch through the built server: 1,000 books that are a year overdue, at a kiosk
// with 1,000 windows of downtime, each of which makes a hold ready. It then closes the books on
// 20,000 such fines, or as many as FINES says, renews one loan 1,000 times, posts a full batch of
// unknown barcodes, and changes the address for 1,000 ready holds. Behavior, races and failures are
// tested in src/.
import exec
import json { Json }
import settings
import tasks
import time
import web

const batch_size = 1_000

data Session is Json { token: Text }
data Issued is Json { key: Text }
data Scan is Json { sequence: Int, item: Text, scanned_at: Text }
data Batch is Json { scans: List<Scan> }
data Receipt is Json { outcome: Text }
data Receipts is Json { results: List<Receipt> }
data Hold is Json { status: Text, mailed: Bool }
data Holds is Json { holds: List<Hold> }
data Loan is Json { due: time.Date }
type Money = Decimal(2)
data Closing is Json { rows: Int, charged_change: Money, waived_change: Money }

// Starts the server, and waits until it says that it's ready.
fn start() -> exec.Child {
  program = settings.program("PROGRAM") else panic("PROGRAM isn't set")
  env: List<exec.Variable> = [
    exec.Variable { name: "ADMIN_NAME", value: "admin" },
    exec.Variable { name: "ADMIN_PASSWORD", value: "a long password" },
    exec.Variable { name: "SMTP", value: "log" },
    exec.Variable { name: "MAIL_FROM", value: "library@example.com" },
  ]
  options = exec.Start { output: :pipe, env, overrides: exec.any_environment() }
  :started(server) = exec.start(program, options) else panic("the server didn't start")
  if Exec.stream(server, :output)?.next() is none { panic("the server didn't start") }
  server
}

fn send(client: web.Client, method: Literal, path: Url, body: Str) {
  _ = client.request(path, web.Request { method, body: :json(body) })
}

fn lend(staff: web.Client, item: Int, title: Str) {
  send(
    staff,
    "PUT",
    "/items/{item}",
    json.object().put("title", title).put("class", "book").finish(),
  )
  loan = json.object().put("item", "{item}").put("patron", "{item % batch_size}")
  send(
    staff,
    "POST",
    "/loans",
    loan.put("due", "2024-12-31").put("lent_at", "2024-12-01T12:00:00Z").finish(),
  )
}

fn fill_library(staff: web.Client) {
  send(staff, "PUT", "/classes/book", `{"daily_fine":0.25,"cap":500}`)
  send(staff, "PUT", "/titles/dune", `{"name":"Dune"}`)
  send(staff, "PUT", "/kiosks/north", `{"name":"North door"}`)
  for i in 0..batch_size {
    send(staff, "PUT", "/patrons/{i}", `{"name":"Ann","email":"ann@example.com"}`)
    lend(staff, i, "dune")
  }

  // Each window overlaps the next, and together they cover the first 250 days of 2025.
  new_year = time.parse("2025-01-01T00:00:00Z") else panic("that's a time")
  for i in 0..batch_size {
    send(staff, "POST", "/titles/dune/holds", json.object().put("patron", "{i}").finish())
    from = new_year + 6h * i
    window = json.object().put("from", "{from - 1h}").put("until", "{from + 6h}")
    send(staff, "POST", "/kiosks/north/downtime", window.finish())
  }
}

fn post_batch(kiosk: web.Client, expected: Str, first: Int = 0) {
  scans = List.filled_by(batch_size, i => Scan {
    sequence: first + i,
    item: "{first + i}",
    scanned_at: "2025-12-31T12:00:00Z",
  })

  results = kiosk.post_json<Receipts>("/scans", json.encode(Batch { scans })).results
  if results.count(it => it.outcome == expected) != batch_size {
    panic("a scan has the wrong outcome")
  }
}

fn add_more_fines(staff: web.Client, kiosk: web.Client, closing_size: Int) {
  send(staff, "PUT", "/titles/emma", `{"name":"Emma"}`)
  for first in batch_size..closing_size by batch_size {
    _ = tasks.map_index(batch_size, max_tasks: 16, i => lend(staff, first + i, "emma"))
    post_batch(kiosk, "recorded", first)
  }
}

// Returns the closing's sheet, as it was previewed.
fn close_books(staff: web.Client, closing_size: Int) -> Text {
  preview = staff.get("/closings/2025-12-31/preview").text()
  rows = preview.replace(`"`, "").lines()
  if rows.count(row => row.ends_with(":00,28.75,62.50")) != closing_size {
    panic("a change is wrong")
  }

  began = Clock.monotonic()
  closing = staff.post_json<Closing>("/closings", `{"through":"2025-12-31"}`)
  if Clock.monotonic() - began > 10s { panic("the closing took over ten seconds") }
  (charged, waived): (Money, Money) = (28.75, 62.50)
  expected = Closing {
    rows: closing_size,
    charged_change: charged * closing_size,
    waived_change: waived * closing_size,
  }

  if closing != expected { panic("the closing's totals are wrong") }

  preview
}

fn renew_daily(staff: web.Client, item: Int) {
  lend(staff, item, "emma")
  var due = time.Date { year: 2024, month: 12, day: 31 }
  for _ in 0..1_000 {
    due = due.plus_days(1) else panic("that's a date")
    if staff.post_json<Loan>("/items/{item}/renewals", json.encode(Loan { due })).due != due {
      panic("a renewal didn't count")
    }
  }
}

fn wait_for_mail(staff: web.Client) {
  began = Clock.monotonic()
  for i in 0..batch_size {
    while not staff.get_json<Holds>("/titles/t{i}/holds").holds[0].mailed {
      if Clock.monotonic() - began > 60s { panic("a ready hold wasn't mailed") }
      _ = tasks.sleep(50ms)
    }
  }
}

fn correct_address(staff: web.Client) {
  send(staff, "PUT", "/patrons/bo", `{"name":"Bo","email":"ob@example.com"}`)
  _ = tasks.map_index(batch_size, max_tasks: 16, i => {
    send(staff, "PUT", "/titles/t{i}", `{"name":"Kim"}`)
    item = json.object().put("title", "t{i}").put("class", "book").finish()
    send(staff, "PUT", "/items/t{i}", item)
    send(staff, "POST", "/titles/t{i}/holds", `{"patron":"bo"}`)
  })

  wait_for_mail(staff)
  send(staff, "PUT", "/patrons/bo", `{"name":"Bo","email":"bo@example.com"}`)
  wait_for_mail(staff)
}

fn main() {
  url = settings.url("URL") else panic("URL isn't set")
  var staff = web.Client { site: web.site(url) }
  var kiosk = web.Client { site: web.site(url) }
  var server = start()
  login = json.object().put("name", "admin").put("password", "a long password").finish()
  staff.auth = web.bearer_from_secret(staff.post_json<Session>("/login", login).token, url)
  fill_library(staff)
  kiosk.auth = web.bearer_from_secret(staff.post_json<Issued>("/kiosks/north/key", login).key, url)
  post_batch(kiosk, "recorded")

  _ = exec.stop(server, :kill, 0s)
  server = start()
  post_batch(kiosk, "duplicate")

  holds = staff.get_json<Holds>("/titles/dune/holds").holds
  if holds.count(hold => hold.status == "ready") != batch_size { panic("a hold isn't ready") }

  rows = staff.get("/fines/2025-12-31").text().replace(`"`, "").lines()
  if rows.count(row => row.ends_with(",365,250,28.75,62.50")) != batch_size {
    panic("a fine is wrong")
  }

  closing_size = settings.int("FINES", min: batch_size) else 20_000
  add_more_fines(staff, kiosk, closing_size)
  sheet = close_books(staff, closing_size)
  _ = exec.stop(server, :kill, 0s)
  server = start()
  if staff.get("/closings/2025-12-31").text() != sheet { panic("the sheet isn't its preview") }
  if staff.post_json<Closing>("/closings", `{"through":"2026-01-01"}`).rows != 0 {
    panic("a fine was billed twice")
  }

  renew_daily(staff, item: closing_size)
  post_batch(kiosk, "recorded", first: closing_size + 1)
  correct_address(staff)
  if exec.stop(server, :term, 30s) is not :exited(0) { panic("the server didn't stop cleanly") }
}
