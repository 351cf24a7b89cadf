import server/scenarios { anonymous }
import ./scene { log_in, with_server }

const new_clerk = `{"name":"kim","password":"kim password"}`

test "only the admin adds and removes staff" with scenarios {
  with_server(() => {
    admin = log_in("admin")
    expect anonymous().post("/staff", new_clerk).status() == 401
    id = admin.post("/staff", new_clerk).text_at("id")
    expect admin.get("/staff").int_at("staff.size") == 2

    kim = log_in("kim")
    expect kim.put("/titles/emma", `{"name":"Emma"}`).status() == 200
    expect kim.post("/staff", `{"name":"lee","password":"lee password"}`).status() == 403
    expect kim.delete("/staff/{id}").status() == 403

    expect admin.delete("/staff/{id}").status() == 204
    expect kim.get("/titles/emma").status() == 401
  })
}

test "a clerk replaces the password that the admin gave them" with scenarios {
  with_server(() => {
    _ = log_in("admin").post("/staff", new_clerk)
    change = `{"old_password":"kim password","password":"only kim knows"}`
    expect log_in("kim").post("/password", change).status() == 200
    expect anonymous().post("/login", new_clerk).status() == 401
    expect anonymous().post("/login", `{"name":"kim","password":"only kim knows"}`).status() == 200
  })
}
