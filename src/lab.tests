// Helpers for tests that run the real server beside an empty database.
import json
import server/db { Schema }
import server/scenarios { Reply, TestClient, anonymous, as_user }
import server/test_db
import ./database
import ./main

pub fn with_server(scene: fn()) {
  settings: [Str] = ["ADMIN_NAME=root", "ADMIN_PASSWORD={password_of("root")}"]
  test_db.run(main.main, database.Migrations.steps, settings: settings, scene)
}

pub fn password_of(name: Str) -> Text { "the password of {name}" }

pub fn try_login(name: Str, password: Str) -> Reply {
  anonymous().post("/login", json.object().put("name", name).put("password", password).finish())
}

pub fn signed_in(name: Str) -> TestClient {
  as_user(name).with_login(try_login(name, password_of(name)))
}

pub fn try_adding(admin: TestClient, name: Str, role: Str = "operator") -> Reply {
  body = json.object().put("name", name).put("password", password_of(name)).put("role", role)
  admin.post("/accounts", body.finish())
}

// Adds an account, and returns its id and a client that's signed in to it.
pub fn add_person(admin: TestClient, name: Str, role: Str) -> (Text, TestClient) {
  (try_adding(admin, name, role).text_at("id"), signed_in(name))
}

pub fn new_workstation(admin: TestClient, name: Str) -> Int {
  admin.post("/workstations", json.object().put("name", name).finish()).int_at("id")
}

// Returns a client that has a new key of this workstation's.
pub fn new_agent(admin: TestClient, workstation_id: Int) -> TestClient {
  body = json.object().put("label", "agent").put("password", password_of(admin.name)).finish()
  key = admin.post("/workstations/{workstation_id}/keys", body).text_at("key")
  as_user("agent {workstation_id}").with_header("authorization", "Bearer {key}")
}

// A device as the API spells it. This doesn't use the server's Device, which could share a slip.
pub fn device_json(
  class: Str = "storage",
  vendor: Int = 7,
  model: Int = 9,
  serial: Str = "S1",
) -> Text {
  json.object()
    .put("class", class)
    .put("vendor", vendor)
    .put("model", model)
    .put("serial", serial)
    .finish()
}

pub fn send_report(agent: TestClient, port: Str, device: Str, report_id: Str? = none) -> Reply {
  extra = report_id.map(id => ",\"report_id\":{json.quote(id)}") else ""
  agent.post("/agent/reports", "\{\"port\":{json.quote(port)},\"device\":{device}{extra}\}")
}

// Has an agent report a device, which is a certain drive unless the caller says otherwise.
pub fn plug_in(
  agent: TestClient,
  port: Str,
  class: Str = "storage",
  serial: Str = "S1",
  report_id: Str? = none,
) -> Reply {
  send_report(agent, port, device_json(class, serial: serial), report_id)
}

pub fn polled(agent: TestClient, sighting_id: Int) -> Reply {
  agent.get("/agent/sightings/{sighting_id}")
}

pub fn ids_in(page: Reply) -> List<Int> {
  List.filled_by(page.int_at("items.size"), i => page.int_at("items.{i}.id"))
}

// An admin, an operator, and the workstation "bench", whose agent has one key. A simulation tries
// fewer faults the longer its set-up is, so a test that needs anyone else adds them.
pub data Lab { root: TestClient, olga: TestClient, workstation_id: Int, agent: TestClient }

// The allowlists start empty, and no port is rated.
pub fn with_unrated_lab(scene: fn(Lab)) {
  with_server(() => {
    root = signed_in("root")
    (_, olga) = add_person(root, "olga", "operator")
    workstation_id = new_workstation(root, "bench")
    scene(Lab { root, olga, workstation_id, agent: new_agent(root, workstation_id) })
  })
}

// The same lab, once the port "front" of "bench" is trusted.
pub fn with_lab(scene: fn(Lab)) {
  with_unrated_lab(bench => {
    bench.rate_port("front", "trusted")
    scene(bench)
  })
}

pub fn Lab.add_auditor(self) -> TestClient { add_person(@root, "audrey", "auditor").1 }

// Adds the workstation "other", whose id is 2, and returns its agent.
pub fn Lab.add_other_agent(self) -> TestClient { new_agent(@root, new_workstation(@root, "other")) }

pub fn Lab.rate_port(self, port: Str, trust: Str) {
  body = json.object().put("trust", trust).finish()
  expect @root.put("/workstations/{@workstation_id}/ports/{port}", body).status() == 204
}

pub fn Lab.allow(self, trust: Str, class: Str) {
  expect @root.put("/allowlists/{trust}/{class}", "").status() == 204
}

pub fn Lab.newest_rule_id(self, trust: Str) -> Int {
  listed = @root.get("/allowlists/{trust}")
  listed.int_at("items.{listed.int_at("items.size") - 1}.id")
}

// `filter` is a query, such as "serial=S1".
pub fn Lab.decision_count(self, filter: Str = "") -> Int {
  @olga.get("/decisions?{filter}").int_at("items.size")
}

// The filter for the decisions about the sighting that a reply showed.
pub fn about(seen: Reply) -> Text { "sighting_id={seen.int_at("id")}" }

// Reports a device, by default a keyboard, on the port "back" until the workstation's allowance is
// used up. That gains one report a second, so this ends by spending one as it comes. It's then
// empty for a dozen calls.
pub fn use_up_allowance(agent: TestClient, device: Text? = none) {
  sent = device else device_json("keyboard")
  while send_report(agent, "back", sent).status() == 200 {}
  while send_report(agent, "back", sent).status() == 429 {}
}

// Has every row that a report, a ruling or a block writes, to show that a refused one changed
// nothing.
pub fn saved_rows() -> List<List<Text?>> {
  test_db.rows("""
    select sighting::text from sighting
    union all select report::text from report
    union all select decision::text from decision
    union all select ruling::text from ruling
    union all select block::text from block
    order by 1
    """)
}

// The body of an approval or a denial, from an operator who saw this decision in the queue.
pub fn naming(decision_id: Int) -> Text { json.object().put("decision_id", decision_id).finish() }

// The body of a request for a block, which is on the usual drive's model unless the caller says.
pub fn block_json(serial: Str?, vendor: Int = 7, model: Int = 9, reason: Str = "malware") -> Text {
  fields = json.object().put("vendor", vendor).put("model", model).put("reason", reason)
  if serial is some(given) { fields.put("serial", given).finish() } else { fields.finish() }
}

pub fn lift_block(admin: TestClient, id: Int, reason: Str = "firmware patched") -> Reply {
  admin.post("/blocks/{id}/lift", json.object().put("reason", reason).finish())
}

pub fn expect_conflict(reply: Reply, code: Str) {
  expect reply.status() == 409 and reply.text_at("code") == code
}
