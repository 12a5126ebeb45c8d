import tasks
import server/scenarios { TestClient, as_user, start, wait }
import ./lab {
  Lab, add_person, ids_in, new_agent, new_workstation, password_of, plug_in, signed_in, try_adding,
  try_login, with_lab, with_server, with_unrated_lab,
}

with scenarios

test "the first admin logs in with the right password alone" {
  with_server(() => {
    expect not try_login("root", password_of("root")).text_at("token").is_empty()
    expect try_login("root", "a wrong password").status() == 401
    expect try_login("nobody", password_of("root")).status() == 401
  })
}

test "logging out or changing the password ends a session" {
  with_server(() => {
    (first, second) = (signed_in("root"), signed_in("root"))
    expect first.post("/logout", "").status() == 204
    expect first.get("/accounts").status() == 401

    guess = `{"old_password":"a wrong password","new_password":"a newer password"}`
    expect second.post("/password", guess).status() == 403
    changed = second.post("/password", guess.replace("a wrong password", password_of("root")))
    expect second.get("/accounts").status() == 401
    expect as_user("root").with_login(changed).get("/accounts").status() == 200
    expect try_login("root", "a newer password").status() == 200
  })
}

test "a session lasts 12 hours, however much it's used" {
  with_server(() => {
    root = signed_in("root")
    for pause in [6h, 5h + 59m] {
      wait(pause)
      expect root.get("/accounts").status() == 200
    }

    wait(2m)
    expect root.get("/accounts").status() == 401
  })
}

// Logs Olga in again, a second apart, until she has 20 sessions. Returns them, oldest first.
fn Lab.fill_sessions(self) -> List<TestClient> {
  [@olga] + List.filled_by(19, _ => {
    wait(1s)
    signed_in("olga")
  })
}

test "a 21st login ends the session that was least recently used" {
  with_unrated_lab(bench => {
    var sessions = bench.fill_sessions()
    wait(5m)
    expect sessions[0].get("/queue").status() == 200

    sessions.push(signed_in("olga"))
    expect sessions.map(one => one.get("/queue").status()) == [200, 401] + List.filled(19, 200)
  })
}

test "a session's use in its first minute doesn't save it from that" {
  (age, statuses) = each((45s, [401, 200]), (65s, [200, 401]))
  with_unrated_lab(bench => {
    began = Clock.now()
    sessions = bench.fill_sessions()
    wait(began + age - Clock.now())
    expect sessions[0].get("/queue").status() == 200

    _ = signed_in("olga")
    expect sessions[..2].map(one => one.get("/queue").status()) == statuses
  })
}

test "a restart adds an admin with a new name, and gives no power to one that's taken" {
  with_server(() => {
    root = signed_in("root")
    (_, audrey) = add_person(root, "audrey", "auditor")
    for name in ["root", "audrey", "ada"] {
      start(["ADMIN_NAME={name}", "ADMIN_PASSWORD={password_of("ada")}"])
    }

    expect try_login("root", password_of("ada")).status() == 401
    expect try_login("audrey", password_of("ada")).status() == 401
    expect audrey.post("/workstations", `{"name":"bench"}`).status() == 403
    expect signed_in("ada").post("/workstations", `{"name":"bench"}`).status() == 201
  })
}

test "only an admin manages accounts, and never their own" {
  with_server(() => {
    root = signed_in("root")
    (id, olga) = add_person(root, "olga", "operator")
    root_id = olga.get("/accounts").text_at("0.id")
    expect olga.get("/accounts").text_at("1.role") == "operator"
    expect olga.post("/accounts/{root_id}/disable", "").status() == 403
    expect root.post("/accounts/{root_id}/disable", "").status() == 403
    expect root.put("/accounts/{root_id}/role", `{"role":"auditor"}`).status() == 403
    expect root.post("/accounts/nobody/disable", "").status() == 404

    twin = `{"name":"olga","password":"another password","role":"admin"}`
    expect root.post("/accounts", twin).status() == 409

    expect root.put("/accounts/{id}/role", `{"role":"admin"}`).status() == 204
    expect olga.post("/accounts/{root_id}/disable", "").status() == 204
    expect root.get("/accounts").status() == 401
    expect try_login("root", password_of("root")).status() == 403
    expect olga.post("/accounts/{root_id}/enable", "").status() == 204
    expect signed_in("root").get("/accounts").status() == 200
  })
}

test "an account can't be given a name that passes for another's" {
  with_server(() => {
    root = signed_in("root")
    _ = add_person(root, "olga", "operator")
    before = root.get("/accounts").body
    for name in ["\u{43e}lga", "Quinn", "olga b", "..", "a".repeat(65)] {
      expect try_adding(root, name).status() == 400
    }

    expect try_adding(root, "olga").status() == 409
    expect root.get("/accounts").body == before
    for name in ["olga.b", "a".repeat(64)] { expect try_adding(root, name).status() == 201 }
  })
}

test "an account takes just the names that a port does, apart from . and .." (
  odd: Text,
  letter: Char,
) {
  set_time_limit(5m)
  with_lab(bench => {
    for name in Set.of([odd, "{letter}", "x{letter}y"]) {
      if name == "root" or name == "olga" { continue }
      is_valid = plug_in(bench.agent, name).status() == 200 and name != "." and name != ".."
      reply = try_adding(bench.root, name)
      expect reply.status() == if is_valid { 201 } else { 400 }
      if is_valid { expect reply.text_at("name") == name }
    }
  })
}

test "an account whose name is outside those limits signs in, and its rulings are found" {
  with_server(() => {
    start(["ADMIN_NAME=Zoë B", "ADMIN_PASSWORD={password_of("Zoë B")}"])
    zoe = signed_in("Zoë B")
    _ = plug_in(new_agent(zoe, new_workstation(zoe, "a")), "front")
    expect zoe.post("/queue/1/approve", "").status() == 200
    for name in ["Zo%C3%AB%20B", "Zo%C3%AB+B"] {
      expect ids_in(zoe.get("/rulings?made_by={name}")) == [1]
    }
  })
}

test "when two admins shut each other out at once, one is left" {
  with_server(() => {
    root = signed_in("root")
    (ada_id, ada) = add_person(root, "ada", "admin")
    root_id = root.get("/accounts").text_at("0.id")
    calls = [(root, ada_id), (ada, root_id)]
    statuses = simulate(only: [], () => {
      tasks.map_index(2, i => calls[i].0.post("/accounts/{calls[i].1}/disable", "").status())
    })

    expect statuses.count(status => status == 204) == 1
    expect [root, ada].count(admin => admin.get("/accounts").status() == 200) == 1
  })
}

test "when two admins demote each other at once, one is left" {
  with_server(() => {
    root = signed_in("root")
    (ada_id, ada) = add_person(root, "ada", "admin")
    calls = [(root, ada_id), (ada, root.get("/accounts").text_at("0.id"))]
    statuses = simulate(only: [], () => {
      tasks.map_index(
        2,
        i => calls[i].0.put("/accounts/{calls[i].1}/role", `{"role":"auditor"}`).status(),
      )
    })

    expect statuses.count(status => status == 204) == 1
    listed = signed_in("root").get("/accounts")
    expect [0, 1].count(i => listed.text_at("{i}.role") == "admin") == 1
  })
}
