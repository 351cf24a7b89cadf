// Runs the largest batch through the built server: 1,000 books that are a year overdue, at a kiosk
// with 1,000 windows of downtime, each of which makes a hold ready. Behavior, races and failures
// are tested in src/.
import exec
import json { Json }
import settings
import time
import web

const batch_size = 1_000

data Session is Json { token: Text }
data Issued is Json { key: Text }
data Scan is Json { sequence: Int, item: Text, scanned_at: Text }
data Batch is Json { scans: List<Scan> }
data Receipt is Json { outcome: Text }
data Receipts is Json { results: List<Receipt> }
data Hold is Json { status: Text }
data Holds is Json { holds: List<Hold> }

// Starts the server, and waits until it says that it's ready.
fn start() -> exec.Child {
  program = settings.program("PROGRAM") else panic("PROGRAM isn't set")
  env: List<exec.Variable> = [
    exec.Variable { name: "ADMIN_NAME", value: "admin" },
    exec.Variable { name: "ADMIN_PASSWORD", value: "a long password" },
    exec.Variable { name: "SMTP", value: "log" },
    exec.Variable { name: "MAIL_FROM", value: "library@example.com" },
  ]
  options = exec.Start { output: :pipe, env, overrides: exec.any_environment() }
  :started(server) = exec.start(program, options) else panic("the server didn't start")
  if Exec.stream(server, :output)?.next() is none { panic("the server didn't start") }
  server
}

fn send(client: web.Client, method: Literal, path: Url, body: Str) {
  _ = client.request(path, web.Request { method, body: :json(body) })
}

fn fill_library(staff: web.Client) {
  send(staff, "PUT", "/classes/book", `{"daily_fine":0.25,"cap":500}`)
  send(staff, "PUT", "/titles/dune", `{"name":"Dune"}`)
  send(staff, "PUT", "/kiosks/north", `{"name":"North door"}`)
  for i in 0..batch_size {
    send(staff, "PUT", "/items/{i}", `{"title":"dune","class":"book"}`)
    send(staff, "PUT", "/patrons/{i}", `{"name":"Ann","email":"ann@example.com"}`)
    loan = json.object().put("item", "{i}").put("patron", "{i}").put("due", "2024-12-31")
    send(staff, "POST", "/loans", loan.put("lent_at", "2024-12-01T12:00:00Z").finish())
  }

  // Each window overlaps the next, and together they cover the first 250 days of 2025.
  new_year = time.parse("2025-01-01T00:00:00Z") else panic("that's a time")
  for i in 0..batch_size {
    send(staff, "POST", "/titles/dune/holds", json.object().put("patron", "{i}").finish())
    from = new_year + 6h * i
    window = json.object().put("from", "{from - 1h}").put("until", "{from + 6h}")
    send(staff, "POST", "/kiosks/north/downtime", window.finish())
  }
}

fn post_batch(kiosk: web.Client, expected: Str) {
  scans = List.filled_by(batch_size, i => Scan {
    sequence: i,
    item: "{i}",
    scanned_at: "2025-12-31T12:00:00Z",
  })

  results = kiosk.post_json<Receipts>("/scans", json.encode(Batch { scans })).results
  if results.count(it => it.outcome == expected) != batch_size {
    panic("a scan has the wrong outcome")
  }
}

fn main() {
  url = settings.url("URL") else panic("URL isn't set")
  var staff = web.Client { site: web.site(url) }
  var kiosk = web.Client { site: web.site(url) }
  var server = start()
  login = json.object().put("name", "admin").put("password", "a long password").finish()
  staff.auth = web.bearer_from_secret(staff.post_json<Session>("/login", login).token, url)
  fill_library(staff)
  kiosk.auth = web.bearer_from_secret(staff.post_json<Issued>("/kiosks/north/key", login).key, url)
  post_batch(kiosk, "recorded")

  _ = exec.stop(server, :kill, 0s)
  server = start()
  post_batch(kiosk, "duplicate")

  holds = staff.get_json<Holds>("/titles/dune/holds").holds
  if holds.count(hold => hold.status == "ready") != batch_size { panic("a hold isn't ready") }

  rows = staff.get("/fines/2025-12-31").text().replace(`"`, "").lines()
  if rows.count(row => row.ends_with(",365,250,28.75,62.50")) != batch_size {
    panic("a fine is wrong")
  }

  if exec.stop(server, :term, 30s) is not :exited(0) { panic("the server didn't stop cleanly") }
}
