// Helpers for tests that run the real server beside an empty database.
import json
import server/db { Schema }
import server/scenarios { Reply, TestClient, anonymous, as_user }
import server/test_db
import ./database
import ./main

pub fn with_server(scene: fn()) {
  settings: [Str] = ["ADMIN_NAME=root", "ADMIN_PASSWORD={password_of("root")}"]
  test_db.run(main.main, database.Migrations.steps, settings: settings, scene)
}

pub fn password_of(name: Str) -> Text { "the password of {name}" }

pub fn try_login(name: Str, password: Str) -> Reply {
  anonymous().post("/login", json.object().put("name", name).put("password", password).finish())
}

pub fn signed_in(name: Str) -> TestClient {
  as_user(name).with_login(try_login(name, password_of(name)))
}

// Adds an account, and returns its id and a client that's signed in to it.
pub fn add_person(admin: TestClient, name: Str, role: Str) -> (Text, TestClient) {
  body = json.object().put("name", name).put("password", password_of(name)).put("role", role)
  (admin.post("/accounts", body.finish()).text_at("id"), signed_in(name))
}

pub fn new_workstation(admin: TestClient, name: Str) -> Int {
  admin.post("/workstations", json.object().put("name", name).finish()).int_at("id")
}

// Returns a client that has a new key of this workstation's.
pub fn new_agent(admin: TestClient, workstation_id: Int) -> TestClient {
  body = json.object().put("label", "agent").put("password", password_of(admin.name)).finish()
  key = admin.post("/workstations/{workstation_id}/keys", body).text_at("key")
  as_user("agent {workstation_id}").with_header("authorization", "Bearer {key}")
}
