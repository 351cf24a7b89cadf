import server/scenarios { Reply, TestClient, anonymous, start }
import ./scene { add_kiosk, log_in, post_scans, scan, with_server }

const new_clerk = `{"name":"kim","password":"kim password"}`

test "only the admin adds and removes staff" with scenarios {
  with_server(() => {
    admin = log_in("admin")
    expect anonymous().post("/staff", new_clerk).status() == 401
    id = admin.post("/staff", new_clerk).text_at("id")
    expect admin.get("/staff").int_at("staff.size") == 2

    kim = log_in("kim")
    expect kim.put("/titles/emma", `{"name":"Emma"}`).status() == 200
    expect kim.post("/staff", `{"name":"lee","password":"lee password"}`).status() == 403
    expect kim.delete("/staff/{id}").status() == 403

    expect admin.delete("/staff/{id}").status() == 204
    expect kim.get("/titles/emma").status() == 401
  })
}

test "a clerk replaces the password that the admin gave them" with scenarios {
  with_server(() => {
    _ = log_in("admin").post("/staff", new_clerk)
    change = `{"old_password":"kim password","password":"only kim knows"}`
    expect log_in("kim").post("/password", change).status() == 200
    expect anonymous().post("/login", new_clerk).status() == 401
    expect anonymous().post("/login", `{"name":"kim","password":"only kim knows"}`).status() == 200
  })
}

fn restart_as(name: Str) {
  start(["ADMIN_NAME={name}", "ADMIN_PASSWORD={name} password"])
}

fn try_login(name: Str) -> Reply {
  anonymous().post("/login", "name={name}&password={name}+password", :form)
}

fn id_of(name: Str) -> Text { try_login(name).text_at("id") }
fn remove(by: TestClient, id: Str) -> Int { by.delete("/staff/{id}").status() }

test "the admin whom ADMIN_NAME names shuts out the old one for good, and kiosks carry on"
    with scenarios {
  with_server(() => {
    first = log_in("admin")
    north = add_kiosk(first, "north")
    restart_as("second")
    second = log_in("second")
    for by in [first, second] { expect remove(by, id_of("second")) == 403 }

    expect remove(second, id_of("admin")) == 204
    expect first.get("/staff").status() == 401 and try_login("admin").status() == 401
    expect post_scans(north, [scan(1, "d1", "12T09:00")]).status() == 200

    restart_as("admin")
    expect first.get("/staff").status() == 401 and try_login("admin").status() == 401
    expect try_login("second").status() == 200
  })
}
