import json
import sql
import tasks
import server/db
import server/scenarios { Reply, TestClient, kill, set_peer, start, wait }
import server/test_db
import ./lab {
  add_person, block_json, device_json, expect_conflict, ids_in, lift_block, naming, new_agent,
  new_workstation, plug_in, saved_rows, send_report, signed_in, use_up_allowance, with_server,
}

with scenarios

// An admin, an operator, an auditor and the agents of two workstations, whose ports are unrated.
data Team { root: TestClient, ann: TestClient, audrey: TestClient, a: TestClient, b: TestClient }

fn with_team(scene: fn(Team)) {
  with_server(() => {
    root = signed_in("root")
    scene(Team {
      root,
      ann: add_person(root, "ann", "operator").1,
      audrey: add_person(root, "audrey", "auditor").1,
      a: new_agent(root, new_workstation(root, "a")),
      b: new_agent(root, new_workstation(root, "b")),
    })
  })
}

fn Team.allow(self, class: Str) {
  expect @root.put("/allowlists/untrusted/{class}", "").status() == 204
}

// Has Ann make a block, expects it to end this many admissions, and returns its id.
fn Team.block(self, body: Str, revoked: Int) -> Int {
  reply = @ann.post("/blocks", body)
  expect reply.status() == 201 and reply.int_at("revoked") == revoked
  reply.int_at("id")
}

fn Team.lift(self, id: Int) { expect lift_block(@root, id).status() == 200 }

// `seen` is any reply that showed the sighting.
fn Team.decision_count(self, seen: Reply) -> Int {
  @audrey.get("/decisions?sighting_id={seen.int_at("id")}").int_at("items.size")
}

fn Team.rule_on(self, seen: Reply, action: Str, body: Str = "") -> Reply {
  @ann.post("/queue/{seen.int_at("id")}/{action}", body)
}

fn poll(agent: TestClient, seen: Reply) -> Reply {
  agent.get("/agent/sightings/{seen.int_at("id")}")
}

fn expect_blocked(told: Reply, block_id: Int) {
  expect told.text_at("status") == "denied" and told.int_at("block_id") == block_id
  for hidden in ["rule_id", "ruling_id", "malware", "ann"] { expect not told.body.contains(hidden) }
}

test "a block on a serial ends its admissions everywhere, and denies it as any class" {
  with_team(team => {
    team.allow("storage")
    on_a = plug_in(team.a, "front")
    on_b = plug_in(team.b, "front")
    other = plug_in(team.a, "back", serial: "S2")
    id = team.block(block_json("S1"), revoked: 2)

    for (agent, seen) in [(team.a, on_a), (team.b, on_b)] {
      expect_blocked(poll(agent, seen), id)
      expect poll(agent, seen).text_at("reported_at") == seen.text_at("reported_at")
    }

    expect poll(team.a, other).text_at("status") == "admitted" and team.decision_count(other) == 1
    for class in ["storage", "keyboard"] { expect_blocked(plug_in(team.a, "side", class), id) }
    expect plug_in(team.a, "side", serial: "s1").text_at("status") == "admitted"

    decision_ids = ids_in(team.audrey.get("/decisions?block_id={id}"))
    expect decision_ids.size == 4
    for decision_id in decision_ids {
      why = team.audrey.get("/decisions/{decision_id}")
      expect why.int_at("decision.block_id") == id and why.int_at("block.id") == id
      expect why.text_at("block.made_by") == "ann" and why.text_at("block.reason") == "malware"
    }

    everywhere = team.audrey.get("/sightings?vendor=7&model=9&serial=S1")
    expect everywhere.int_at("items.size") == 4
    for i in 0..4 { expect everywhere.text_at("items.{i}.status") == "denied" }

    admitted = team.audrey.get("/sightings?status=admitted")
    expect admitted.int_at("items.size") == 2
    expect admitted.text_at("items.0.device.serial") == "S2"
    expect admitted.text_at("items.1.device.serial") == "s1"
  })
}

test "a block on a model outranks rulings and clears the queue, until it's lifted" {
  with_team(team => {
    approved = team.rule_on(plug_in(team.a, "front"), "approve")
    denied = team.rule_on(plug_in(team.b, "back", serial: "S3"), "deny")
    waiting = plug_in(team.a, "back", serial: "S2")
    bare = plug_in(team.b, "front", serial: "")
    other_model = send_report(team.a, "side", device_json(model: 8))
    id = team.block(block_json(none), revoked: 1)

    for (agent, seen, count) in [
      (team.a, approved, 3),
      (team.b, denied, 3),
      (team.a, waiting, 2),
      (team.b, bare, 2),
    ] {
      expect_blocked(poll(agent, seen), id)
      expect team.decision_count(seen) == count
    }

    expect ids_in(team.ann.get("/queue")) == [other_model.int_at("id")]
    for action in ["approve", "deny"] {
      expect_conflict(team.rule_on(waiting, action), "not_waiting")
    }

    lifted = lift_block(team.root, id, "firmware patched")
    for (agent, seen, status) in [(team.a, approved, "admitted"), (team.b, denied, "denied")] {
      told = poll(agent, seen)
      expect told.text_at("status") == status and not told.body.contains("block_id")
      expect told.int_at("ruling_id") == seen.int_at("ruling_id")
      expect told.text_at("reported_at") == seen.text_at("reported_at")
    }

    expect ids_in(team.ann.get("/queue")) == [3, 4, 5]
    expect team.decision_count(other_model) == 1
    expect ids_in(team.audrey.get("/blocks")).is_empty()

    shown = team.audrey.get("/blocks/{id}")
    expect lifted.status() == 200 and lifted.body == shown.body
    expect shown.text_at("made_by") == "ann" and shown.text_at("reason") == "malware"
    expect shown.text_at("lifted_by") == "root"
      and shown.text_at("lift_reason") == "firmware patched"
    expect shown.text_at("lifted_at") != shown.text_at("made_at")
  })
}

test "a block on the empty serial covers only the units that have none" {
  with_team(team => {
    team.allow("keyboard")
    bare = send_report(team.a, "front", device_json("keyboard", 1, 2, ""))
    numbered = send_report(team.a, "front", device_json("keyboard", 1, 2, "K1"))
    first = team.block(block_json("", vendor: 1, model: 2), revoked: 1)
    expect_blocked(poll(team.a, bare), first)
    expect poll(team.a, numbered).text_at("status") == "admitted"

    second = team.block(block_json(none, vendor: 1, model: 2), revoked: 1)
    listed = team.audrey.get("/blocks")
    expect ids_in(listed) == [first, second]
    expect listed.text_at("items.0.serial") == ""
      and not listed.json_at("items.1").contains("serial")
    for serial in [some(""), none] {
      expect_conflict(team.ann.post("/blocks", block_json(serial, 1, 2)), "already_blocked")
    }

    next = team.audrey.get("/blocks?limit=1").text_at("next")
    expect ids_in(team.audrey.get("/blocks?after={next}")) == [second]
  })
}

const bad_reasons: [Str] = [`""`, `" "`, `" \t\n"`, `"a\u0000"`, "null", "1"]

test "a block takes an operator and its lifting an admin, and each a well-formed body" {
  with_team(team => {
    _ = plug_in(team.a, "front")
    before = saved_rows()
    good = `{"vendor":7,"model":9,"serial":"S9","reason":"malware"}`
    expect team.audrey.post("/blocks", good).status() == 403
    expect team.a.post("/blocks", good).status() == 401
    for (part, bad) in [
      (`,"reason":"malware"`, ""),
      (`"vendor":7,`, ""),
      (`"S9"`, "null"),
      ("7", "-1"),
      (":9", ":4294967296"),
      ("serial", "seriall"),
      ("S9", `S\u0000`),
      ("S9", "x".repeat(256)),
      ("malware", "x".repeat(501)),
    ] {
      expect team.ann.post("/blocks", good.replace(part, bad)).status() == 400
    }

    for bad in bad_reasons {
      expect team.ann.post("/blocks", good.replace(`"malware"`, bad)).status() == 400
    }

    expect saved_rows() == before

    id = team.block(good, revoked: 0)
    expect_blocked(plug_in(team.a, "front", serial: "S9"), id)
    blocked = saved_rows()
    expect_conflict(team.ann.post("/blocks", good), "already_blocked")

    expect lift_block(team.ann, id).status() == 403 and lift_block(team.a, id).status() == 401
    for bad in ["", "\{\}", `{"reason":"patched","serial":"S9"}`] {
      expect team.root.post("/blocks/{id}/lift", bad).status() == 400
    }

    for bad in bad_reasons {
      expect team.root.post("/blocks/{id}/lift", "\{\"reason\":{bad}\}").status() == 400
    }

    expect lift_block(team.root, id, "x".repeat(501)).status() == 400
    expect saved_rows() == blocked

    team.lift(id)
    lifted = saved_rows()
    expect_conflict(lift_block(team.root, id, "again"), "already_lifted")
    expect lift_block(team.root, 99).status() == 404
    expect saved_rows() == lifted
    expect team.block(good, revoked: 0) != id
  })
}

test "a block is shown as it was made, to people and never to agents" {
  with_team(team => {
    (serial, reason) = ("é".repeat(255), " {"é".repeat(498)} ")
    made = team.ann.post("/blocks", block_json(serial, 4_294_967_295, 0, reason))
    fields = json.object()
      .put("id", 1)
      .put("vendor", 4_294_967_295)
      .put("model", 0)
      .put("serial", serial)
      .put("reason", reason)
      .put("made_by", "ann")
      .put("made_at", made.text_at("made_at"))
      .finish()
    expect made.body == fields.replace("\}", `,"revoked":0}`)
    expect team.audrey.get("/blocks/1").body == fields
    expect team.audrey.get("/blocks").json_at("items.0") == fields
    expect team.audrey.get("/blocks/2").status() == 404
    for path in ["/blocks", "/blocks/1"] { expect team.a.get(path).status() == 401 }
  })
}

test "overlapping blocks take over from each other, and lifting goes by today's rules" {
  with_team(team => {
    team.allow("storage")
    s1 = plug_in(team.a, "front")
    s2 = plug_in(team.a, "front", serial: "S2")
    x = team.block(block_json("S1"), revoked: 1)
    y = team.block(block_json(none), revoked: 1)
    expect team.decision_count(s1) == 2
    expect_blocked(plug_in(team.a, "front"), x)

    team.lift(x)
    expect_blocked(poll(team.a, s1), y)
    expect team.decision_count(s1) == 4 and team.decision_count(s2) == 2

    expect team.root.delete("/allowlists/untrusted/storage").status() == 204
    team.lift(y)
    for seen in [s1, s2] { expect poll(team.a, seen).text_at("status") == "waiting" }
  })
}

test "a withdrawal during a block makes a request stale, and the block alone doesn't" {
  with_team(team => {
    s1 = team.rule_on(plug_in(team.a, "front"), "approve")
    s2 = plug_in(team.a, "back", serial: "S2")
    id = team.block(block_json(none), revoked: 1)
    k = poll(team.a, s1).int_at("decision_id")

    withdrawn = team.ann.post("/rulings/{s1.int_at("ruling_id")}/withdraw", "")
    expect withdrawn.status() == 200 and withdrawn.int_at("decision_id") > k
    expect_blocked(withdrawn, id)

    team.lift(id)
    l = poll(team.a, s1)
    expect l.text_at("status") == "waiting"
    expect_conflict(team.rule_on(s1, "approve", naming(k)), "stale")
    expect team.rule_on(s1, "approve", naming(each(l, withdrawn).int_at("decision_id"))).status()
      == 200
    expect team.rule_on(s2, "approve", naming(s2.int_at("decision_id"))).status() == 200
  })
}

test "a block and its lifting reach a workstation that has no allowance left" {
  set_time_limit(2m)
  with_team(team => {
    team.allow("storage")
    admitted = plug_in(team.a, "front")
    use_up_allowance(team.a, device_json(model: 8))
    id = team.block(block_json("S1"), revoked: 1)
    expect_blocked(poll(team.a, admitted), id)

    team.lift(id)
    told = poll(team.a, admitted)
    expect told.text_at("status") == "admitted"
      and told.int_at("rule_id") == admitted.int_at("rule_id")
    expect plug_in(team.a, "front").status() == 429
  })
}

// ## Blocks that take long
// A statement takes none of a test's time, so a slow database stands in for a huge model.

// Each round trip to the database takes `delay`, once the caller has been signed in.
fn post_slowly(client: TestClient, path: Str, body: Str, delay: Duration) -> Reply {
  (_, reply) = tasks.all(
    () => {
      wait(500ms)
      set_peer("sql", :slow(delay))
    },
    () => client.with_timeout(1h).with_slow_body(1s).post(path, body),
  )
  set_peer("sql", :ok)
  reply
}

test "a block that takes the database over a minute is saved" {
  with_team(team => {
    team.allow("storage")
    seen = plug_in(team.a, "front")
    began = Clock.now()
    reply = post_slowly(team.ann, "/blocks", block_json(none), 8s)
    expect reply.status() == 201 and Clock.now() - began > 1m
    expect_blocked(poll(team.a, seen), reply.int_at("id"))
  })
}

// Saves what this many reports would, far more quickly. Every third device is a camera, which
// waits, and the rest are admitted drives. Every fifth has model 8, and every seventh serial S2.
fn Team.add_sightings(self, count: Int) {
  @allow("storage")
  with db.Pool = db.new_pool(), db.Db = test_db.of_scene() {
    db.transaction(tx => {
      tx.execute("""
        insert into sighting (workstation_id, port, class, vendor, model, serial)
        select 1, 'p' || n, case n % 3 when 0 then 'camera' else 'storage' end, 7,
          case n % 5 when 0 then 8 else 9 end, case n % 7 when 0 then 'S2' else 'S1' end
        from generate_series(1, {count}) n
        """)
      tx.execute("""
        insert into decision (sighting_id, status, rule_id, trust)
        select sighting.id, case when rule.id is null then 'waiting' else 'admitted' end::status,
          rule.id, 'untrusted'
        from sighting left join rule on rule.class = sighting.class
        """)
      tx.execute("""
        update sighting set (decision_id, status) =
          (select id, status from decision where sighting_id = sighting.id)
        """)
    })
  }
}

data Tally is sql.Row { status: Text, decisions: Int }

// Has each sighting's, in the order first seen.
fn tallies() -> List<Tally> {
  with db.Pool = db.new_pool(), db.Db = test_db.of_scene() {
    db.all<Tally>("""
      select status, (select count(*) from decision where sighting_id = sighting.id) as decisions
      from sighting order by id
      """)
  }
}

// What `add_sightings` should come to after a block on model 9, and perhaps its lifting.
fn expected_tallies(count: Int, is_whole_model: Bool, is_lifted: Bool) -> List<Tally> {
  List.filled_by(count, i => {
    n = i + 1
    usual: Text = if n % 3 == 0 { "waiting" } else { "admitted" }
    is_covered = n % 5 != 0 and (is_whole_model or n % 7 != 0)
    if not is_covered { return Tally { status: usual, decisions: 1 } }
    if is_lifted {
      Tally { status: usual, decisions: 3 }
    } else {
      Tally { status: "denied", decisions: 2 }
    }
  })
}

type SightingCount = Int where 0 <= it <= 1000
type RoundTripSeconds = Int where 0 <= it <= 8

test "a block and its lifting reach all that they should, however many and however slowly" (
  count: SightingCount,
  seconds: RoundTripSeconds,
  is_whole_model: Bool,
) {
  set_time_limit(5m)
  delay = Duration.from_seconds(seconds)
  with_team(team => {
    team.add_sightings(count)
    were_admitted = tallies().count(one => one.status == "admitted")

    body = block_json(if is_whole_model { none } else { "S1" })
    block = post_slowly(team.ann, "/blocks", body, delay)
    blocked = tallies()
    expect block.status() == 201
    expect blocked == expected_tallies(count, is_whole_model, is_lifted: false)
    expect block.int_at("revoked") == were_admitted - blocked.count(one => one.status == "admitted")

    expect post_slowly(team.root, "/blocks/1/lift", `{"reason":"patched"}`, delay).status() == 200
    expect tallies() == expected_tallies(count, is_whole_model, is_lifted: true)
  })
}

test "a long block or lift is saved whole or not at all, whenever the server is killed" {
  set_time_limit(5m)
  (count, is_lift) = (700, each(true, false))
  path = if is_lift { "/blocks/1/lift" } else { "/blocks" }
  body: Text = if is_lift { `{"reason":"patched"}` } else { block_json(none) }
  with_team(team => {
    team.add_sightings(count)
    if is_lift { _ = team.ann.post("/blocks", block_json(none)) }
    before = saved_rows()

    // Each try gets one more round trip to the database, until one leaves anything behind.
    var lifetime = 1500ms
    while saved_rows() == before {
      expect lifetime < 3m
      _ = tasks.all(
        () => post_slowly(team.root, path, body, 1s),
        () => {
          wait(lifetime)
          kill()
        },
      )

      wait(2s)  // A commit may still be on its way.
      start([])
      lifetime += 1s
    }

    expect tallies() == expected_tallies(count, is_whole_model: true, is_lifted: is_lift)
    expect ids_in(team.audrey.get("/blocks")).is_empty() == is_lift
  })
}

data Write { by: TestClient, method: Text, path: Text, body: Text }

fn Write.new(by: TestClient, method: Str, path: Str, body: Str = "") -> Write {
  Write { by, method, path, body }
}

// Keeps a block on model 9 half made until `meanwhile` has ended. Each of `others` is sent once the
// block has begun. Returns their statuses.
fn Team.during_block(self, others: [Write], meanwhile: fn()) -> List<Int> {
  var held = test_db.of_scene()
  held.idle_transaction_timeout = none
  with db.Pool = db.new_pool(), db.Db = held {
    (_, block, statuses) = tasks.all(
      () => db.transaction_no_retry(tx => {
        tx.execute("lock table block in exclusive mode")
        wait(5s)
        meanwhile()
      }),
      () => @ann.with_slow_body(1s).post("/blocks", block_json(none)),
      () => {
        wait(2s)
        tasks.map(others, write => write.by.call(write.method, write.path, write.body).status())
      },
    )
    expect block.status() == 201
    statuses
  }
}

// Every kind of request that a block holds up. If it's sent many times, one gets the first status,
// and the rest get the second.
fn Team.held_up_writes(self) -> List<(Write, Int, Int)> {
  report = "\{\"port\":\"front\",\"device\":{device_json()}\}"
  [
    (Write(@b, "POST", "/agent/reports", report), 200, 200),
    (Write(@root, "POST", "/queue/1/approve"), 409, 409),
    (Write(@root, "POST", "/queue/1/deny"), 409, 409),
    (Write(@root, "POST", "/rulings/1/withdraw"), 200, 409),
    (Write(@root, "PUT", "/allowlists/trusted/hub"), 204, 204),
    (Write(@root, "DELETE", "/allowlists/trusted/hub"), 404, 404),
    (Write(@root, "PUT", "/workstations/1/ports/side", `{"trust":"limited"}`), 204, 204),
    (Write(@root, "POST", "/blocks", block_json("S1")), 201, 409),
    (Write(@root, "POST", "/blocks/1/lift", `{"reason":"patched"}`), 200, 409),
  ]
}

test "polls, searches and logins don't wait for a block, however many writes do" {
  set_time_limit(5m)
  (kind, connections) = (each(0..9), each(4, 16))
  with_team(team => {
    start(["SQL_POOL={connections}"])
    seen = team.rule_on(plug_in(team.a, "front"), "approve")
    (write, first, rest) = team.held_up_writes()[kind]

    wait(2m)  // The next poll has to record its key's use.
    statuses = team.during_block(List.filled(20, write), () => {
      began = Clock.now()
      expect poll(team.a, seen).body == seen.body
      expect team.decision_count(seen) == 2
      expect signed_in("audrey").get("/queue").status() == 200
      expect Clock.now() - began < 1s
    })

    expect statuses.sorted() == [first] + List.filled(19, rest)
  })
}

test "an admin who's demoted or disabled while their write waits for its turn changes nothing" {
  set_time_limit(5m)
  (kind, is_demoted) = (each(1..9), each(true, false))
  with_team(team => {
    start(["SQL_POOL=4"])  // The block then has the only turn.
    (_, ada) = add_person(team.root, "ada", "admin")
    account = "/accounts/{ada.get("/accounts").text_at("0.id")}"
    _ = team.rule_on(plug_in(team.a, "front"), "approve")
    statuses = team.during_block([team.held_up_writes()[kind].0], () => {
      removal = if is_demoted {
        ada.put("{account}/role", `{"role":"auditor"}`)
      } else {
        ada.post("{account}/disable", "")
      }

      expect removal.status() == 204
    })

    expect statuses == [if is_demoted { 403 } else { 401 }]
  })
}

test "a report that a block holds up for too long gets 503, and can be sent again" {
  with_team(team => {
    _ = team.during_block([], () => {
      statuses = tasks.map_index(20, _ => plug_in(team.a, "front", report_id: "r1").status())
      expect statuses == List.filled(20, 503)
    })

    told = plug_in(team.a, "front", report_id: "r1")
    expect_blocked(told, 1)
    expect team.decision_count(told) == 1
  })
}

// ## Races and faults

test "no report or approval that races with a block leaves its device admitted" {
  set_time_limit(5m)
  has_sightings = each(true, false)
  with_team(team => {
    team.allow("storage")
    if has_sightings {
      for class in ["camera", "storage"] { _ = plug_in(team.a, "front", class) }
    }

    statuses = simulate(only: [], () => {
      tasks.map_index(4, i => match i {
        0 => {
          status = team.ann.post("/blocks", block_json("S1")).status()
          expect ids_in(team.audrey.get("/sightings?status=admitted")).is_empty()
          status
        }
        1 => plug_in(team.a, "front").status()
        2 => plug_in(team.b, "front").status()
        else => if has_sightings { team.root.post("/queue/1/approve", "").status() } else { 200 }
      })
    })

    expect statuses == [201, 200, 200, 200] or statuses == [201, 200, 200, 409]
    listed = team.audrey.get("/sightings")
    expect ids_in(listed).size == if has_sightings { 3 } else { 2 }
    for i in 0..ids_in(listed).size { expect listed.int_at("items.{i}.block_id") == 1 }
  })
}

test "a lift that races with a removal, a withdrawal and a report admits only what's in force" {
  set_time_limit(5m)
  with_team(team => {
    team.allow("storage")
    approved = team.rule_on(plug_in(team.a, "front", "camera"), "approve")
    _ = plug_in(team.a, "front")
    id = team.block(block_json(none), revoked: 2)
    statuses = simulate(only: [], () => {
      tasks.map_index(4, i => match i {
        0 => lift_block(team.root, id).status()
        1 => team.root.delete("/allowlists/untrusted/storage").status()
        2 => team.ann.post("/rulings/{approved.int_at("ruling_id")}/withdraw", "").status()
        else => plug_in(team.b, "front").status()
      })
    })

    // The database would refuse an admission by a rule that had gone, and the lift would get 500.
    expect statuses == [200, 204, 200, 200]
    expect poll(team.a, approved).text_at("status") == "waiting"
    expect ids_in(team.audrey.get("/sightings?status=denied")).is_empty()
  })
}

test "of two blocks or two lifts that come at once, just one is saved" {
  set_time_limit(5m)
  is_lift = each(true, false)
  with_team(team => {
    seen = plug_in(team.a, "front")
    if is_lift { _ = team.block(block_json(none), revoked: 0) }
    statuses = simulate(only: [], () => {
      tasks.map_index(2, _ => {
        if is_lift {
          lift_block(team.root, 1).status()
        } else {
          team.ann.post("/blocks", block_json(none)).status()
        }
      })
    })

    expect statuses.sorted() == if is_lift { [200, 409] } else { [201, 409] }
    expect team.decision_count(seen) == if is_lift { 3 } else { 2 }
  })
}

test "whatever fails, a block or its lifting is saved whole with its decisions, or not at all" {
  set_time_limit(5m)
  is_lift = each(true, false)
  with_team(team => {
    team.allow("storage")
    for agent in [team.a, team.b] { _ = plug_in(agent, "front") }
    if is_lift { _ = team.block(block_json(none), revoked: 2) }
    before = saved_rows()
    reply = simulate(() => {
      if is_lift { lift_block(team.root, 1) } else { team.ann.post("/blocks", block_json(none)) }
    })

    is_in_force = not ids_in(team.audrey.get("/blocks")).is_empty()
    is_saved = is_in_force != is_lift
    if reply.end is :status(200 | 201) { expect is_saved }
    if not is_saved { expect saved_rows() == before }

    status = if is_in_force { "denied" } else { "admitted" }
    expect ids_in(team.audrey.get("/sightings?status={status}")) == [1, 2]
  })
}
