import server/scenarios { anonymous, kill, start, stored_rows, wait }
import ./scene { log_in, stock_library, with_server }

test "staff set a class's daily fine and its cap" with scenarios {
  with_server(() => {
    (staff, terms) = (log_in("admin"), `{"daily_fine":0.25,"cap":5.00}`)
    expect staff.put("/classes/book", terms).body == terms
    expect anonymous().put("/classes/book", terms).status() == 401
    expect staff.put("/classes/book", `{"daily_fine":-1,"cap":5}`).status() == 400
    expect staff.put("/classes/book", `{"daily_fine":0.125,"cap":5}`).status() == 400
  })
}

test "the catalog is read back after a crash" with scenarios {
  with_server(() => {
    staff = stock_library()
    kill()
    start([])
    expect staff.get("/classes/book").body == `{"daily_fine":0.25,"cap":2.00}`
    expect staff.get("/titles/dune").text_at("name") == "Dune"
    expect staff.get("/items/d1").text_at("title") == "dune"
    expect staff.get("/patrons/ann").text_at("email") == "ann@example.com"
    expect staff.get("/items/d9").status() == 404
  })
}

test "an item needs a known title and class, and a patron needs an address" with scenarios {
  with_server(() => {
    staff = stock_library()
    expect staff.put("/items/x", `{"title":"emma","class":"book"}`).text_at("field") == "title"
    expect staff.put("/items/x", `{"title":"dune","class":"dvd"}`).text_at("field") == "class"
    expect staff.put("/patrons/x", `{"name":"X","email":"nowhere"}`).text_at("field") == "email"
    expect staff.get("/items/x").status() == 404
  })
}

test "an id, a name and a cap each have a limit" with scenarios {
  with_server(() => {
    staff = log_in("admin")
    for (letters, status) in [(64, 200), (65, 404)] {
      expect staff.put("/titles/{"x".repeat(letters)}", `{"name":"Emma"}`).status() == status
    }

    for (name, status) in [("é".repeat(250), 200), ("é".repeat(251), 400), (" ".repeat(2), 400)] {
      expect staff.put("/titles/emma", json.object().put("name", name).finish()).status() == status
    }

    expect staff.put("/classes/book", `{"daily_fine":0.25,"cap":1000000}`).status() == 200
    expect staff.put("/classes/book", `{"daily_fine":0.25,"cap":1000000.01}`).status() == 400
  })
}

test "saving the same catalog again stores no more history" with scenarios {
  with_server(() => {
    for _ in 0..2 {
      _ = stock_library()
      wait(1s)
      expect stored_rows("past_caps").size == 1 and stored_rows("past_classes").size == 3
    }
  })
}
