// These tests find every route by themselves, including any that's added later.
import json
import server/access_test { Customer }
import server/request_search
import server/scenarios { TestClient, anonymous, as_user }
import server/two_worlds
import ./scene {
  add_downtime, add_kiosk, february, lend, log_in, place_hold, post_scans, scan, stock_library,
  with_server,
}

// Staff share all of the library's data, so each "customer" here is just a clerk and a kiosk.
fn set_up(name: Str) -> Customer {
  admin = stock_library()
  _ = admin.post(
    "/staff",
    json.object().put("name", name).put("password", "{name}0 password").finish(),
  )
  passwords =
    json.object().put("old_password", "{name}0 password").put("password", "{name} password")
  first_login = anonymous().post("/login", "name={name}&password={name}0+password", :form)
  _ = as_user(name).with_login(first_login).post("/password", passwords.finish())

  (clerk, kiosk) = (log_in(name), add_kiosk(admin, name))
  use_every_table(clerk, kiosk, name)
  Customer {
    people: [admin, clerk, kiosk],
    refused: [
      (kiosk, "/* except /scans /login /healthz"),
      (clerk, "POST /scans"),
      (clerk, "/staff/*"),
      (clerk, "PUT /kiosks/:id"),
      (clerk, "/kiosks/:id/key"),
    ],
  }
}

fn use_every_table(clerk: TestClient, kiosk: TestClient, name: Str) {
  _ = clerk.put("/titles/{name}", json.object().put("name", name).finish())
  _ = clerk.put("/items/{name}", json.object().put("title", name).put("class", "book").finish())
  _ = lend(clerk, name, "ann")
  _ = clerk.post("/items/{name}/renewals", `{"due":"2027-02-11"}`)
  for patron in ["bo", "cy"] {
    _ = clerk.post("/titles/{name}/holds", json.object().put("patron", patron).finish())
  }

  _ = add_downtime(clerk, name, february("11T00:00"), february("12T00:00"))
  _ = post_scans(kiosk, [scan(1, name, "13T09:00")])
  _ = clerk.get("/fines/2027-02-13")

  // A date can only be closed once, so each customer takes the next.
  date = "2027-02-{13 + clerk.get("/closings").int_at("items.size")}"
  _ = clerk.get("/closings/{date}/preview")
  _ = clerk.post("/closings", json.object().put("through", date).finish())
  _ = clerk.get("/closings/{date}")
}

test "strangers, kiosks and clerks are each kept to their own routes" with scenarios {
  set_time_limit(5m)
  access_test.run(with_server, set_up, [:shared("/*")])
}

test "no sequence of requests breaks a rule or causes a panic" (seed: request_search.Seed)
    with scenarios {
  set_time_limit(5m)
  request_search.run(with_server, seed, set_up)
}

test "a kiosk or a stranger can't tell who has borrowed or wants what, or what another kiosk read"
    with scenarios {
  set_time_limit(5m)
  two_worlds.run(with_server, worlds => {
    staff = stock_library()
    (north, south) = (add_kiosk(staff, "north"), add_kiosk(staff, "south"))
    _ = worlds.secretly(owner: staff, outsiders: [north, anonymous()], () => {
      _ = staff.put("/items/d4", `{"title":"dune","class":"book"}`)
      for item in ["d1", "d2"] { _ = lend(staff, item, "ann") }
      _ = place_hold(staff, "bo")
      _ = add_downtime(staff, "north", february("11T00:00"), february("12T00:00"))
      _ = post_scans(south, [scan(1, "d2", "12T09:00")])
      staff.post("/closings", `{"through":"2027-02-13"}`)
    })

    batch = [scan(1, "d1", "13T09:00"), scan(2, "d2", "12T09:00"), scan(3, "d4", "13T09:00")]
    for _ in 0..2 { expect post_scans(north, batch).status() == 200 }
    for outsider in [north, anonymous()] {
      expect outsider.post("/items/d1/renewals", `{"due":"2027-03-10"}`).status() == 401
    }
  })
}
