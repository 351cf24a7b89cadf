import random
import tasks
import server/scenarios { Reply, TestClient, anonymous, start }
import ./scene { add_kiosk, log_in, post_scans, scan, with_server }

const new_clerk = `{"name":"kim","password":"kim password"}`

test "only the admin adds and removes staff" with scenarios {
  with_server(() => {
    admin = log_in("admin")
    expect anonymous().post("/staff", new_clerk).status() == 401
    id = admin.post("/staff", new_clerk).text_at("id")
    expect admin.get("/staff").int_at("staff.size") == 2

    kim = log_in("kim")
    expect kim.put("/titles/emma", `{"name":"Emma"}`).status() == 200
    expect kim.post("/staff", `{"name":"lee","password":"lee password"}`).status() == 403
    expect kim.delete("/staff/{id}").status() == 403

    expect admin.delete("/staff/{id}").status() == 204
    expect kim.get("/titles/emma").status() == 401
  })
}

test "a clerk replaces the password that the admin gave them" with scenarios {
  with_server(() => {
    _ = log_in("admin").post("/staff", new_clerk)
    change = `{"old_password":"kim password","password":"only kim knows"}`
    expect log_in("kim").post("/password", change).status() == 200
    expect anonymous().post("/login", new_clerk).status() == 401
    expect anonymous().post("/login", `{"name":"kim","password":"only kim knows"}`).status() == 200
  })
}

test "logging out ends just that session" with scenarios {
  with_server(() => {
    (first, second) = (log_in("admin"), log_in("admin"))
    expect second.post("/logout", "").status() == 204
    expect second.get("/kiosks").status() == 401 and first.get("/kiosks").status() == 200
  })
}

fn restart_as(name: Str) {
  start(["ADMIN_NAME={name}", "ADMIN_PASSWORD={name} password"])
}

fn try_login(name: Str) -> Reply {
  anonymous().post("/login", "name={name}&password={name}+password", :form)
}

fn id_of(name: Str) -> Text { try_login(name).text_at("id") }
fn remove(by: TestClient, id: Str) -> Int { by.delete("/staff/{id}").status() }

test "the admin whom ADMIN_NAME names shuts out the old one for good, and kiosks carry on"
    with scenarios {
  with_server(() => {
    first = log_in("admin")
    north = add_kiosk(first, "north")
    restart_as("second")
    second = log_in("second")
    for by in [first, second] { expect remove(by, id_of("second")) == 403 }

    expect remove(second, id_of("admin")) == 204
    expect first.get("/staff").status() == 401 and try_login("admin").status() == 401
    expect post_scans(north, [scan(1, "d1", "12T09:00")]).status() == 200

    restart_as("admin")
    expect first.get("/staff").status() == 401 and try_login("admin").status() == 401
    expect try_login("second").status() == 200
  })
}

test "an admin who logs in or changes their password while they're being removed stays out"
    with scenarios {
  with_server(() => {
    (first, id) = (log_in("admin"), id_of("admin"))
    restart_as("second")
    second = log_in("second")
    change = `{"old_password":"admin password","password":"only the thief knows"}`
    replies = simulate(only: [], () => tasks.map_index(3, i => match i {
      0 => try_login("admin")
      1 => first.post("/password", change)
      else => second.delete("/staff/{id}")
    }))

    expect replies[2].status() == 204 and second.get("/staff").int_at("staff.size") == 1
    for reply in replies[..2].filter(it => it.status() == 200) {
      expect anonymous().with_login(reply).get("/staff").status() == 401
    }

    for password in ["admin+password", "only+the+thief+knows"] {
      expect anonymous().post("/login", "name=admin&password={password}", :form).status() == 401
    }
  })
}

// Anyone but Kim, who's a clerk, becomes an admin at the first start that names them.
type Person = admin | second | third | kim

// ADMIN_NAME may be in capitals, or not set at all.
type Named = exactly(Person) | in_capitals(Person) | nobody
type Starts = List<Named> where it.size <= 4

// `client` has the first session that they ever had.
data Account { id: Text, client: TestClient, is_removed: Bool = false }

fn first_login(person: Person) -> Account {
  Account { id: id_of(person.name), client: log_in(person.name) }
}

fn restart_with(named: Named) -> Person? {
  (person, name): (Person?, Text) = match named {
    :exactly(person) => (person, person.name)
    :in_capitals(person) => (person, person.name.upper_ascii())
    :nobody => (none, "")
  }

  start(["ADMIN_NAME={name}", "ADMIN_PASSWORD={person?.name else "no"} password"])
  person
}

test "after any restarts, only the named admin removes other admins, and nobody comes back" (
  starts: Starts,
  seed: u64,
) with scenarios {
  set_time_limit(120s)
  with_server(() => {
    var accounts = Map<Person, Account>(), rng = random.new(seed)
    accounts[:admin] = first_login(:admin)
    expect log_in("admin").post("/staff", new_clerk).status() == 201
    accounts[:kim] = first_login(:kim)

    for setting in starts {
      named = restart_with(setting)
      if named is some(new) and new is not :kim and not accounts.has(new) {
        accounts[new] = first_login(new)
      }

      // Kim stays, since ADMIN_NAME would otherwise be free to make a new admin of that name.
      var pairs = accounts.keys().flat_map(by => accounts.keys().map(target => (by, target)))
      rng.shuffle(edit pairs)
      for (by, target) in pairs.filter(pair => pair.1 is not :kim and rng.below(2) == 0) {
        (caller, account) = (copy accounts[by], copy accounts[target])
        expected = if caller.is_removed {
          401
        } else if by is :kim {
          403
        } else if account.is_removed {
          404
        } else if named == by and by != target {
          204
        } else {
          403
        }

        expect remove(caller.client, account.id) == expected
        if expected == 204 { accounts[target].is_removed = true }
      }

      for person, account in accounts {
        statuses = [account.client.get("/kiosks").status(), try_login(person.name).status()]
        expect statuses.all(it => it == if account.is_removed { 401 } else { 200 })
      }
    }
  })
}
