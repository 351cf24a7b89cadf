import server/scenarios { anonymous }
import ./scene { log_in, with_server }

test "staff set a class's daily fine and its cap" with scenarios {
  with_server(() => {
    (staff, terms) = (log_in("admin"), `{"daily_fine":0.25,"cap":5.00}`)
    expect staff.put("/classes/book", terms).body == terms
    expect anonymous().put("/classes/book", terms).status() == 401
    expect staff.put("/classes/book", `{"daily_fine":-1,"cap":5}`).status() == 400
    expect staff.put("/classes/book", `{"daily_fine":0.125,"cap":5}`).status() == 400
  })
}
