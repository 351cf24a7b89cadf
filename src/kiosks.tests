import server/scenarios { checkpoint, wait }
import ./scene { add_kiosk, log_in, with_server }

test "a kiosk has one key at a time, which doesn't open the staff's routes" with scenarios {
  with_server(() => {
    admin = log_in("admin")
    expect add_kiosk(admin, "north").get("/kiosks").status() == 401

    replacement = admin.post("/kiosks/north/key", "").text_at("id")
    expect admin.get("/kiosks").text_at("kiosks.0.key.id") == replacement

    expect admin.delete("/kiosks/north/key").status() == 204
    expect admin.get("/kiosks").json_at("kiosks.0") == `{"id":"north","name":"Book drop"}`
  })
}

test "only the admin issues a key, for a known kiosk, and an old session needs the password"
    with scenarios {
  with_server(() => {
    admin = log_in("admin")
    _ = add_kiosk(admin, "north")
    _ = admin.post("/staff", `{"name":"kim","password":"kim password"}`)
    expect log_in("kim").post("/kiosks/north/key", "").status() == 403
    expect admin.post("/kiosks/west/key", "").status() == 404
    expect admin.post("/kiosks/north/key", "").status() == 201

    wait(11m)
    expect admin.post("/kiosks/north/key", "").status() == 403
  })
}

test "a key is shown once, and not in a list, a repeated request's reply or the log"
    with scenarios {
  with_server(() => {
    admin = log_in("admin")
    _ = add_kiosk(admin, "north")
    (repeater, since) = (admin.with_header("idempotency-key", "once"), checkpoint())
    key = repeater.post("/kiosks/north/key", "").text_at("key")
    expect not repeater.post("/kiosks/north/key", "").contains(key)
    expect not admin.get("/kiosks").contains(key) and not since.was_logged(key)
  })
}
