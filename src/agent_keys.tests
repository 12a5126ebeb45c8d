import server/scenarios { anonymous }
import server/test_db
import ./lab {
  add_person, new_agent, new_workstation, plug_in, polled, signed_in, with_server, with_unrated_lab,
}

with scenarios

test "a key stands for its workstation until it's revoked" {
  with_server(() => {
    root = signed_in("root")
    (one, two) = (new_workstation(root, "one"), new_workstation(root, "two"))
    (first, second) = (new_agent(root, one), new_agent(root, one))
    expect first.get("/agent").int_at("workstation_id") == one
    expect new_agent(root, two).get("/agent").int_at("workstation_id") == two

    key_id = root.get("/workstations/{one}/keys").text_at("0.id")
    expect root.delete("/workstations/{two}/keys/{key_id}").status() == 404
    expect first.get("/agent").status() == 200
    expect root.delete("/workstations/{one}/keys/{key_id}").status() == 204
    expect first.get("/agent").status() == 401 and second.get("/agent").status() == 200
  })
}

test "a revoked key is no longer listed, and another key sees what it reported" {
  with_unrated_lab(bench => {
    keys = "/workstations/{bench.workstation_id}/keys"
    first_id = bench.root.get(keys).text_at("0.id")
    second = new_agent(bench.root, bench.workstation_id)
    second_id = bench.root.get(keys).text_at("1.id")
    reported = plug_in(bench.agent, "front")

    for status in [204, 404] {
      expect bench.root.delete("{keys}/{first_id}").status() == status
    }

    listed = bench.root.get(keys)
    expect listed.int_at("size") == 1 and listed.text_at("0.id") == second_id
    expect polled(second, reported.int_at("id")).body == reported.body
  })
}

test "a key needs an admin's password, and opens the agent's routes alone" {
  with_server(() => {
    root = signed_in("root")
    (_, olga) = add_person(root, "olga", "operator")
    id = new_workstation(root, "one")
    body = `{"label":"agent","password":"the password of olga"}`
    expect olga.post("/workstations/{id}/keys", body).status() == 403
    expect root.post("/workstations/{id}/keys", body).status() == 403
    expect root.post("/workstations/99/keys", body.replace("olga", "root")).status() == 404
    expect root.get("/workstations/{id}/keys").body == "[]"

    expect new_agent(root, id).get("/workstations").status() == 401
    expect root.get("/agent").status() == 401 and anonymous().get("/agent").status() == 401
  })
}

test "a key outlasts its admin's account" {
  with_server(() => {
    root = signed_in("root")
    (ada_id, ada) = add_person(root, "ada", "admin")
    agent = new_agent(ada, new_workstation(ada, "one"))
    expect root.post("/accounts/{ada_id}/disable", "").status() == 204
    expect plug_in(agent, "front").status() == 200
  })
}

test "a key is shown once, and isn't stored" {
  with_server(() => {
    root = signed_in("root")
    path = "/workstations/{new_workstation(root, "one")}/keys"
    key = root.post(path, `{"label":"agent","password":"the password of root"}`).text_at("key")
    secret = key.last_bytes(20)
    expect root.get(path).int_at("size") == 1 and not root.get(path).contains(secret)
    expect test_db.rows("select st_key::text from st_key") is [[some(stored)]]
      and not stored.contains(secret)
  })
}
