import json
import server/scenarios {
  Checkpoint, PeerResponse, Reply, TestClient, becomes_true, checkpoint, last_as_reply, move_clock,
  power_loss, set_peer, start, wait,
}
import ./scene {
  add_kiosk, form_queue, lend, log_in, place_hold, post_scans, queue, scan, stock_library,
  with_fast_clock, with_server,
}

// How many mails Ann, Bo and Cy have each been sent.
fn mails(since: Checkpoint) -> List<Int> {
  ["ann", "bo", "cy"].map(name => since.outgoing_calls("MAIL {name}@example.com").size)
}

test "each patron is mailed once, when their hold becomes ready" with scenarios {
  with_server(() => {
    staff = stock_library()
    (north, since) = (add_kiosk(staff, "north"), checkpoint())
    form_queue(staff)

    for _ in 0..2 { _ = post_scans(north, [scan(2, "d1", "09T11:00")]) }
    wait(1m)
    expect mails(since) == [1, 0, 0]
    expect last_as_reply(since.outgoing_calls("MAIL")).header("subject")
      == "Your hold is ready: Dune"
    expect staff.get("/titles/dune/holds").json_at("holds.0.mailed") == "true"

    // This earlier scan gives Ann another copy, which is no news to her.
    _ = post_scans(north, [scan(1, "d2", "09T10:00")])
    wait(1m)
    expect mails(since) == [1, 1, 0]

    _ = staff.delete("/titles/dune/holds/ann")
    wait(1m)
    expect mails(since) == [1, 1, 1]
  })
}

test "a notice outlasts a long outage and a power loss, unless its hold is canceled"
    with scenarios {
  with_server(() => {
    staff = stock_library()
    set_peer("smtp", :down)
    for patron in ["ann", "bo"] {
      expect place_hold(staff, patron).text_at("status") == "ready"
    }

    _ = staff.delete("/titles/dune/holds/bo")
    wait(96h)
    expect staff.get("/titles/dune/holds").json_at("holds.0.mailed") == "false"

    power_loss()
    set_peer("smtp", :ok)
    since = checkpoint()
    start([])
    wait(30m)
    expect mails(since) == [1, 0, 0]
  })
}

test "a notice that the relay refused is sent once the address is mended" with scenarios {
  with_server(() => {
    staff = stock_library()
    set_peer("smtp", :status(550))
    _ = place_hold(staff, "ann")
    wait(1m)
    expect staff.get("/titles/dune/holds").json_at("holds.0.mailed") == "false"

    set_peer("smtp", :ok)
    since = checkpoint()
    _ = staff.put("/patrons/ann", `{"name":"Ann","email":"ann@example.org"}`)
    expect becomes_true(10s, () => since.outgoing_calls("MAIL ann@example.org").size == 1)
  })
}

test "a refused notice isn't dropped while its hold stands" with scenarios {
  with_server(() => {
    staff = stock_library()
    set_peer("smtp", :status(550))
    for patron in ["ann", "bo"] { _ = place_hold(staff, patron) }
    wait(1m)
    _ = staff.delete("/titles/dune/holds/bo")

    // Some relays word a sending limit as they do a bad address.
    is_address_bad = each(true, false)
    if is_address_bad { wait(24h * 31) }
    set_peer("smtp", :ok)
    since = checkpoint()
    if is_address_bad {
      mended = `{"name":"Ann","email":"ann@example.com"}`
      expect log_in("admin").put("/patrons/ann", mended).status() == 200
    }

    wait(if is_address_bad { 1m } else { 25h })
    expect mails(since) == [1, 0, 0]
  })
}

test "a refused notice outlasts a long stop of the server" with scenarios {
  with_server(() => {
    set_peer("smtp", :status(550))
    _ = place_hold(stock_library(), "ann")
    wait(1m)

    power_loss()
    move_clock(24h * 40)
    set_peer("smtp", :ok)
    since = checkpoint()
    start([])
    wait(25h)
    expect mails(since) == [1, 0, 0]
  })
}

test "however the relay fails, and for however long, a patron is mailed within a day of its return"
    with scenarios {
  set_time_limit(120s)
  with_server(() => {
    staff = stock_library()
    codes = [421, 450, 451, 452, 500, 530, 535, 550, 551, 552, 553, 554]
    set_peer("smtp", each(codes.map(code => PeerResponse.status(code)) + [:down, :drop]))
    _ = place_hold(staff, "ann")
    wait(each(1m, 24h * 40))

    set_peer("smtp", :ok)
    since = checkpoint()
    wait(25h)
    expect mails(since) == [1, 0, 0]
  })
}

test "whatever fails, a returned copy reaches the first in line, who is mailed" with scenarios {
  with_server(() => {
    staff = stock_library()
    north = add_kiosk(staff, "north")
    form_queue(staff)
    (batch, since) = ([scan(1, "d1", "09T10:00")], checkpoint())
    simulate(() => {
      _ = post_scans(north, batch)
      wait(1s)
    })

    expect post_scans(north, batch).status() == 200
    expect queue(staff) == "ann:d1 bo cy"
    expect becomes_true(
      30m,
      () => staff.get("/titles/dune/holds").json_at("holds.0.mailed") == "true",
    )

    // A mail whose confirmation was lost is sent again, under the same id.
    ids = since.outgoing_calls("MAIL ann@example.com").map(call => call.header("message-id"))
    expect ids.first() is some(first) and ids.all(id => id == first)
    expect mails(since)[1..] == [0, 0]
  })
}

fn save_bo(staff: TestClient, email: Str, name: Str = "Bo") {
  patron = json.object().put("name", name).put("email", email).finish()
  expect staff.put("/patrons/bo", patron).status() == 200
}

// Adds a title with one copy, which has the same id.
fn add_title(staff: TestClient, id: Str) {
  expect staff.put("/titles/{id}", json.object().put("name", id).finish()).status() == 200
  item = json.object().put("title", id).put("class", "book").finish()
  expect staff.put("/items/{id}", item).status() == 200
}

fn hold_for_bo(staff: TestClient, title: Str) -> Reply {
  staff.post("/titles/{title}/holds", `{"patron":"bo"}`)
}

fn is_mailed(staff: TestClient, title: Str) -> Bool {
  staff.get("/titles/{title}/holds").json_at("holds.0.mailed") == "true"
}

// The titles that mails to an address have named.
fn titles_sent(since: Checkpoint, address: Str) -> List<Text> {
  subjects = since.outgoing_calls("MAIL {address}").map(call => call.header("subject"))
  subjects.map(subject => subject.replace("Your hold is ready: ", "")).sorted()
}

test "a corrected address is sent each ready hold, and a corrected name nothing" with scenarios {
  with_server(() => {
    staff = stock_library()
    save_bo(staff, "ob@example.com")
    for title in ["emma", "ivanhoe", "kim"] { add_title(staff, title) }
    expect lend(staff, "kim", "ann").status() == 201
    for title in ["emma", "ivanhoe", "kim"] { expect hold_for_bo(staff, title).status() == 201 }
    wait(1m)

    since = checkpoint()
    save_bo(staff, "ob@example.com", name: "Bo Peep")
    wait(1m)
    expect since.outgoing_calls("MAIL").is_empty() and is_mailed(staff, "emma")

    save_bo(staff, "bo@example.com")
    wait(1m)
    expect titles_sent(since, "bo@example.com") == ["emma", "ivanhoe"]
    expect since.outgoing_calls("MAIL").size == 2
    expect is_mailed(staff, "emma") and is_mailed(staff, "ivanhoe") and not is_mailed(staff, "kim")
  })
}

test "a change of case is a change of address, and so is changing it back" with scenarios {
  with_server(() => {
    staff = stock_library()
    _ = place_hold(staff, "bo")
    wait(1m)
    expect is_mailed(staff, "dune")

    for email in ["Bo@example.com", "bo@example.com"] {
      since = checkpoint()
      save_bo(staff, email)
      wait(1m)
      expect since.outgoing_calls("MAIL").size == 1 and titles_sent(since, email) == ["Dune"]
    }
  })
}

test "an address that's changed twice in an outage gets one mail, after a restart" with scenarios {
  with_server(() => {
    staff = stock_library()
    _ = place_hold(staff, "bo")
    wait(1m)
    expect is_mailed(staff, "dune")

    set_peer("smtp", :down)
    since = checkpoint()
    for email in ["bo@example.org", "bo@example.net"] {
      save_bo(staff, email)
      wait(each(0s, 1m))
    }

    expect queue(staff) == "bo:d1" and not is_mailed(staff, "dune")
    start([])
    set_peer("smtp", :ok)
    wait(30m)
    expect since.outgoing_calls("MAIL").size == 1 and is_mailed(staff, "dune")
    expect titles_sent(since, "bo@example.net") == ["Dune"]
  })
}

type Mailbox = com | org | net
type Work = emma | kim
type Relay = working | down | slow
type Event = save(Mailbox) | hold(Work) | cancel(Work) | relay(Relay) | pause | crash

fn Mailbox.address(self) -> Text { "bo@example.{@name}" }

// Bo starts with a ready hold, whose mail a slow relay is still taking.
test "whenever an address changes, `mailed` means the present one, which is mailed in the end" (
  events: List<Event>,
) with scenarios {
  set_time_limit(120s)
  with_server(() => {
    staff = stock_library()
    for work in Work.all { add_title(staff, work.name) }
    set_peer("smtp", :slow(5s))

    // Each hold is owed a mail from when it was placed, or from when the address last changed.
    var mailbox = Mailbox.com, owed_since = Map<Work, Checkpoint>()
    for event in [Event.hold(:emma), :pause] + events {
      now = checkpoint()
      match event {
        :save(new) => {
          save_bo(staff, new.address())
          if new != mailbox {
            for work in owed_since.keys() { owed_since[work] = now }
          }

          mailbox = new
        }
        :hold(work) => if hold_for_bo(staff, work.name).status() == 201 { owed_since[work] = now }
        :cancel(work) => {
          _ = staff.delete("/titles/{work.name}/holds/bo")
          _ = owed_since.swap_remove(work)
        }
        :relay(:working) => set_peer("smtp", :ok)
        :relay(:down) => set_peer("smtp", :down)
        :relay(:slow) => set_peer("smtp", :slow(5s))
        :pause => wait(3s)
        :crash => {
          power_loss()
          start([])
        }
      }

      for work, since in owed_since {
        expect not is_mailed(staff, work.name)
          or titles_sent(since, mailbox.address()).has(work.name)
      }
    }

    set_peer("smtp", :ok)
    for work, since in owed_since {
      expect becomes_true(30m, () => is_mailed(staff, work.name))
      expect titles_sent(since, mailbox.address()).has(work.name)
    }
  })
}

test "a notice that was queued or put off by a fast clock doesn't wait for that time"
    with scenarios {
  with_server(() => {
    staff = stock_library()
    set_peer("smtp", each(PeerResponse.down, :status(550)))
    with_fast_clock(() => {
      _ = place_hold(staff, "ann")
      wait(each(0s, 1h))
    })

    set_peer("smtp", :ok)
    wait(25h)
    expect is_mailed(staff, "dune")
  })
}
