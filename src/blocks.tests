import json
import sql
import tasks
import server/db
import server/scenarios { Reply, TestClient, kill, set_peer, start, wait }
import server/test_db
import ./lab {
  Lab, about, add_person, block_json, device_json, expect_conflict, ids_in, lift_block, naming,
  plug_in, polled, saved_rows, send_report, signed_in, use_up_allowance, with_unrated_lab,
}

with scenarios

// Has Olga make a block, expects it to end this many admissions, and returns its id.
fn Lab.block(self, body: Str, revoked: Int) -> Int {
  reply = @olga.post("/blocks", body)
  expect reply.status() == 201 and reply.int_at("revoked") == revoked
  reply.int_at("id")
}

fn Lab.lift(self, id: Int) { expect lift_block(@root, id).status() == 200 }

// `seen` is any reply that showed the sighting.
fn Lab.rule_on(self, seen: Reply, action: Str, body: Str = "") -> Reply {
  @olga.post("/queue/{seen.int_at("id")}/{action}", body)
}

fn expect_blocked(told: Reply, block_id: Int) {
  expect told.text_at("status") == "denied" and told.int_at("block_id") == block_id
  for hidden in ["rule_id", "ruling_id", "malware", "olga"] {
    expect not told.body.contains(hidden)
  }
}

test "a block on a serial ends its admissions everywhere, and denies it as any class" {
  with_unrated_lab(bench => {
    audrey = bench.add_auditor()
    other_agent = bench.add_other_agent()
    bench.allow("untrusted", "storage")
    here = plug_in(bench.agent, "front")
    there = plug_in(other_agent, "front")
    other = plug_in(bench.agent, "back", serial: "S2")
    id = bench.block(block_json("S1"), revoked: 2)

    for (agent, seen) in [(bench.agent, here), (other_agent, there)] {
      expect_blocked(polled(agent, seen.int_at("id")), id)
      expect polled(agent, seen.int_at("id")).text_at("reported_at") == seen.text_at("reported_at")
    }

    expect polled(bench.agent, other.int_at("id")).text_at("status") == "admitted"
      and bench.decision_count(about(other)) == 1
    for class in ["storage", "keyboard"] { expect_blocked(plug_in(bench.agent, "side", class), id) }
    expect plug_in(bench.agent, "side", serial: "s1").text_at("status") == "admitted"

    decision_ids = ids_in(audrey.get("/decisions?block_id={id}"))
    expect decision_ids.size == 4
    for decision_id in decision_ids {
      why = audrey.get("/decisions/{decision_id}")
      expect why.int_at("decision.block_id") == id and why.int_at("block.id") == id
      expect why.text_at("block.made_by") == "olga" and why.text_at("block.reason") == "malware"
    }

    everywhere = audrey.get("/sightings?vendor=7&model=9&serial=S1")
    expect everywhere.int_at("items.size") == 4
    for i in 0..4 { expect everywhere.text_at("items.{i}.status") == "denied" }

    admitted = audrey.get("/sightings?status=admitted")
    expect admitted.int_at("items.size") == 2
    expect admitted.text_at("items.0.device.serial") == "S2"
    expect admitted.text_at("items.1.device.serial") == "s1"
  })
}

test "a block on a model outranks rulings and clears the queue, until it's lifted" {
  with_unrated_lab(bench => {
    audrey = bench.add_auditor()
    other_agent = bench.add_other_agent()
    approved = bench.rule_on(plug_in(bench.agent, "front"), "approve")
    denied = bench.rule_on(plug_in(other_agent, "back", serial: "S3"), "deny")
    waiting = plug_in(bench.agent, "back", serial: "S2")
    bare = plug_in(other_agent, "front", serial: "")
    other_model = send_report(bench.agent, "side", device_json(model: 8))
    id = bench.block(block_json(none), revoked: 1)

    for (agent, seen, count) in [
      (bench.agent, approved, 3),
      (other_agent, denied, 3),
      (bench.agent, waiting, 2),
      (other_agent, bare, 2),
    ] {
      expect_blocked(polled(agent, seen.int_at("id")), id)
      expect bench.decision_count(about(seen)) == count
    }

    expect ids_in(bench.olga.get("/queue")) == [other_model.int_at("id")]
    for action in ["approve", "deny"] {
      expect_conflict(bench.rule_on(waiting, action), "not_waiting")
    }

    lifted = lift_block(bench.root, id, "firmware patched")
    for (agent, seen, status) in [
      (bench.agent, approved, "admitted"),
      (other_agent, denied, "denied"),
    ] {
      told = polled(agent, seen.int_at("id"))
      expect told.text_at("status") == status and not told.body.contains("block_id")
      expect told.int_at("ruling_id") == seen.int_at("ruling_id")
      expect told.text_at("reported_at") == seen.text_at("reported_at")
    }

    expect ids_in(bench.olga.get("/queue")) == [3, 4, 5]
    expect bench.decision_count(about(other_model)) == 1
    expect ids_in(audrey.get("/blocks")).is_empty()

    shown = audrey.get("/blocks/{id}")
    expect lifted.status() == 200 and lifted.body == shown.body
    expect shown.text_at("made_by") == "olga" and shown.text_at("reason") == "malware"
    expect shown.text_at("lifted_by") == "root"
      and shown.text_at("lift_reason") == "firmware patched"
    expect shown.text_at("lifted_at") != shown.text_at("made_at")
  })
}

test "a block on the empty serial covers only the units that have none" {
  with_unrated_lab(bench => {
    audrey = bench.add_auditor()
    bench.allow("untrusted", "keyboard")
    bare = send_report(bench.agent, "front", device_json("keyboard", 1, 2, ""))
    numbered = send_report(bench.agent, "front", device_json("keyboard", 1, 2, "K1"))
    first = bench.block(block_json("", vendor: 1, model: 2), revoked: 1)
    expect_blocked(polled(bench.agent, bare.int_at("id")), first)
    expect polled(bench.agent, numbered.int_at("id")).text_at("status") == "admitted"

    second = bench.block(block_json(none, vendor: 1, model: 2), revoked: 1)
    listed = audrey.get("/blocks")
    expect ids_in(listed) == [first, second]
    expect listed.text_at("items.0.serial") == ""
      and not listed.json_at("items.1").contains("serial")
    for serial in [some(""), none] {
      expect_conflict(bench.olga.post("/blocks", block_json(serial, 1, 2)), "already_blocked")
    }

    next = audrey.get("/blocks?limit=1").text_at("next")
    expect ids_in(audrey.get("/blocks?after={next}")) == [second]
  })
}

const bad_reasons: [Str] = [`""`, `" "`, `" \t\n"`, `"a\u0000"`, "null", "1"]

test "a block takes an operator and its lifting an admin, and each a well-formed body" {
  with_unrated_lab(bench => {
    audrey = bench.add_auditor()
    _ = plug_in(bench.agent, "front")
    before = saved_rows()
    good = `{"vendor":7,"model":9,"serial":"S9","reason":"malware"}`
    expect audrey.post("/blocks", good).status() == 403
    expect bench.agent.post("/blocks", good).status() == 401
    for (part, bad) in [
      (`,"reason":"malware"`, ""),
      (`"vendor":7,`, ""),
      (`"S9"`, "null"),
      ("7", "-1"),
      (":9", ":4294967296"),
      ("serial", "seriall"),
      ("S9", `S\u0000`),
      ("S9", "x".repeat(256)),
      ("malware", "x".repeat(501)),
    ] {
      expect bench.olga.post("/blocks", good.replace(part, bad)).status() == 400
    }

    for bad in bad_reasons {
      expect bench.olga.post("/blocks", good.replace(`"malware"`, bad)).status() == 400
    }

    expect saved_rows() == before

    id = bench.block(good, revoked: 0)
    expect_blocked(plug_in(bench.agent, "front", serial: "S9"), id)
    blocked = saved_rows()
    expect_conflict(bench.olga.post("/blocks", good), "already_blocked")

    expect lift_block(bench.olga, id).status() == 403
      and lift_block(bench.agent, id).status() == 401
    for bad in ["", "\{\}", `{"reason":"patched","serial":"S9"}`] {
      expect bench.root.post("/blocks/{id}/lift", bad).status() == 400
    }

    for bad in bad_reasons {
      expect bench.root.post("/blocks/{id}/lift", "\{\"reason\":{bad}\}").status() == 400
    }

    expect lift_block(bench.root, id, "x".repeat(501)).status() == 400
    expect saved_rows() == blocked

    bench.lift(id)
    lifted = saved_rows()
    expect_conflict(lift_block(bench.root, id, "again"), "already_lifted")
    expect lift_block(bench.root, 99).status() == 404
    expect saved_rows() == lifted
    expect bench.block(good, revoked: 0) != id
  })
}

test "a block is shown as it was made, to people and never to agents" {
  with_unrated_lab(bench => {
    audrey = bench.add_auditor()
    (serial, reason) = ("é".repeat(255), " {"é".repeat(498)} ")
    made = bench.olga.post("/blocks", block_json(serial, 4_294_967_295, 0, reason))
    fields = json.object()
      .put("id", 1)
      .put("vendor", 4_294_967_295)
      .put("model", 0)
      .put("serial", serial)
      .put("reason", reason)
      .put("made_by", "olga")
      .put("made_at", made.text_at("made_at"))
      .finish()
    expect made.body == fields.replace("\}", `,"revoked":0}`)
    expect audrey.get("/blocks/1").body == fields
    expect audrey.get("/blocks").json_at("items.0") == fields
    expect audrey.get("/blocks/2").status() == 404
    for path in ["/blocks", "/blocks/1"] { expect bench.agent.get(path).status() == 401 }
  })
}

test "a block outlasts its maker's account" {
  with_unrated_lab(bench => {
    bench.allow("untrusted", "storage")
    _ = plug_in(bench.agent, "front")
    id = bench.block(block_json(none), revoked: 1)
    olga_id = bench.root.get("/accounts").text_at("1.id")
    expect bench.root.post("/accounts/{olga_id}/disable", "").status() == 204
    expect bench.olga.get("/blocks").status() == 401

    drives = ["S1", "S2"].map(serial => plug_in(bench.agent, "front", serial: serial))
    for told in drives { expect_blocked(told, id) }
    listed = bench.root.get("/blocks")
    expect ids_in(listed) == [id] and listed.text_at("items.0.made_by") == "olga"

    bench.lift(id)
    for seen in drives {
      expect polled(bench.agent, seen.int_at("id")).text_at("status") == "admitted"
    }
  })
}

test "overlapping blocks take over from each other, and lifting goes by today's rules" {
  with_unrated_lab(bench => {
    bench.allow("untrusted", "storage")
    s1 = plug_in(bench.agent, "front")
    s2 = plug_in(bench.agent, "front", serial: "S2")
    x = bench.block(block_json("S1"), revoked: 1)
    y = bench.block(block_json(none), revoked: 1)
    expect bench.decision_count(about(s1)) == 2
    expect_blocked(plug_in(bench.agent, "front"), x)

    bench.lift(x)
    expect_blocked(polled(bench.agent, s1.int_at("id")), y)
    expect bench.decision_count(about(s1)) == 4 and bench.decision_count(about(s2)) == 2

    expect bench.root.delete("/allowlists/untrusted/storage").status() == 204
    bench.lift(y)
    for seen in [s1, s2] {
      expect polled(bench.agent, seen.int_at("id")).text_at("status") == "waiting"
    }
  })
}

test "a withdrawal during a block makes a request stale, and the block alone doesn't" {
  with_unrated_lab(bench => {
    s1 = bench.rule_on(plug_in(bench.agent, "front"), "approve")
    s2 = plug_in(bench.agent, "back", serial: "S2")
    id = bench.block(block_json(none), revoked: 1)
    k = polled(bench.agent, s1.int_at("id")).int_at("decision_id")

    withdrawn = bench.olga.post("/rulings/{s1.int_at("ruling_id")}/withdraw", "")
    expect withdrawn.status() == 200 and withdrawn.int_at("decision_id") > k
    expect_blocked(withdrawn, id)

    bench.lift(id)
    l = polled(bench.agent, s1.int_at("id"))
    expect l.text_at("status") == "waiting"
    expect_conflict(bench.rule_on(s1, "approve", naming(k)), "stale")
    expect bench.rule_on(s1, "approve", naming(each(l, withdrawn).int_at("decision_id"))).status()
      == 200
    expect bench.rule_on(s2, "approve", naming(s2.int_at("decision_id"))).status() == 200
  })
}

test "a block and its lifting reach a workstation that has no allowance left" {
  set_time_limit(2m)
  with_unrated_lab(bench => {
    bench.allow("untrusted", "storage")
    admitted = plug_in(bench.agent, "front")
    use_up_allowance(bench.agent, device_json(model: 8))
    id = bench.block(block_json("S1"), revoked: 1)
    expect_blocked(polled(bench.agent, admitted.int_at("id")), id)

    bench.lift(id)
    told = polled(bench.agent, admitted.int_at("id"))
    expect told.text_at("status") == "admitted"
      and told.int_at("rule_id") == admitted.int_at("rule_id")
    expect plug_in(bench.agent, "front").status() == 429
  })
}

// ## Blocks that take long
// A statement takes none of a test's time, so a slow database stands in for a huge model.

// Each round trip to the database takes `delay`, once the caller has been signed in.
fn post_slowly(client: TestClient, path: Str, body: Str, delay: Duration) -> Reply {
  (_, reply) = tasks.all(
    () => {
      wait(500ms)
      set_peer("sql", :slow(delay))
    },
    () => client.with_timeout(1h).with_slow_body(1s).post(path, body),
  )
  set_peer("sql", :ok)
  reply
}

test "a block that takes the database over a minute is saved" {
  with_unrated_lab(bench => {
    bench.allow("untrusted", "storage")
    seen = plug_in(bench.agent, "front")
    began = Clock.now()
    reply = post_slowly(bench.olga, "/blocks", block_json(none), 8s)
    expect reply.status() == 201 and Clock.now() - began > 1m
    expect_blocked(polled(bench.agent, seen.int_at("id")), reply.int_at("id"))
  })
}

// Saves what this many reports would, far more quickly. Every third device is a camera, which
// waits, and the rest are admitted drives. Every fifth has model 8, and every seventh serial S2.
fn Lab.add_sightings(self, count: Int) {
  @allow("untrusted", "storage")
  with db.Pool = db.new_pool(), db.Db = test_db.of_scene() {
    db.transaction(tx => {
      tx.execute("""
        insert into sighting (workstation_id, port, class, vendor, model, serial)
        select 1, 'p' || n, case n % 3 when 0 then 'camera' else 'storage' end, 7,
          case n % 5 when 0 then 8 else 9 end, case n % 7 when 0 then 'S2' else 'S1' end
        from generate_series(1, {count}) n
        """)
      tx.execute("""
        insert into decision (sighting_id, status, rule_id, trust)
        select sighting.id, case when rule.id is null then 'waiting' else 'admitted' end::status,
          rule.id, 'untrusted'
        from sighting left join rule on rule.class = sighting.class
        """)
      tx.execute("""
        update sighting set (decision_id, status) =
          (select id, status from decision where sighting_id = sighting.id)
        """)
    })
  }
}

data Tally is sql.Row { status: Text, decisions: Int }

// Has each sighting's, in the order first seen.
fn tallies() -> List<Tally> {
  with db.Pool = db.new_pool(), db.Db = test_db.of_scene() {
    db.all<Tally>("""
      select status, (select count(*) from decision where sighting_id = sighting.id) as decisions
      from sighting order by id
      """)
  }
}

// What `add_sightings` should come to after a block on model 9, and perhaps its lifting.
fn expected_tallies(count: Int, is_whole_model: Bool, is_lifted: Bool) -> List<Tally> {
  List.filled_by(count, i => {
    n = i + 1
    usual: Text = if n % 3 == 0 { "waiting" } else { "admitted" }
    is_covered = n % 5 != 0 and (is_whole_model or n % 7 != 0)
    if not is_covered { return Tally { status: usual, decisions: 1 } }
    if is_lifted {
      Tally { status: usual, decisions: 3 }
    } else {
      Tally { status: "denied", decisions: 2 }
    }
  })
}

type SightingCount = Int where 0 <= it <= 1000
type RoundTripSeconds = Int where 0 <= it <= 8

test "a block and its lifting reach all that they should, however many and however slowly" (
  count: SightingCount,
  seconds: RoundTripSeconds,
  is_whole_model: Bool,
) {
  set_time_limit(5m)
  delay = Duration.from_seconds(seconds)
  with_unrated_lab(bench => {
    bench.add_sightings(count)
    were_admitted = tallies().count(one => one.status == "admitted")

    body = block_json(if is_whole_model { none } else { "S1" })
    block = post_slowly(bench.olga, "/blocks", body, delay)
    blocked = tallies()
    expect block.status() == 201
    expect blocked == expected_tallies(count, is_whole_model, is_lifted: false)
    expect block.int_at("revoked") == were_admitted - blocked.count(one => one.status == "admitted")

    expect post_slowly(bench.root, "/blocks/1/lift", `{"reason":"patched"}`, delay).status() == 200
    expect tallies() == expected_tallies(count, is_whole_model, is_lifted: true)
  })
}

test "a long block or lift is saved whole or not at all, whenever the server is killed" {
  set_time_limit(5m)
  (count, is_lift) = (700, each(true, false))
  path = if is_lift { "/blocks/1/lift" } else { "/blocks" }
  body: Text = if is_lift { `{"reason":"patched"}` } else { block_json(none) }
  with_unrated_lab(bench => {
    audrey = bench.add_auditor()
    bench.add_sightings(count)
    if is_lift { _ = bench.olga.post("/blocks", block_json(none)) }
    before = saved_rows()

    // Each try gets one more round trip to the database, until one leaves anything behind.
    var lifetime = 1500ms
    while saved_rows() == before {
      expect lifetime < 3m
      _ = tasks.all(
        () => post_slowly(bench.root, path, body, 1s),
        () => {
          wait(lifetime)
          kill()
        },
      )

      wait(2s)  // A commit may still be on its way.
      start([])
      lifetime += 1s
    }

    expect tallies() == expected_tallies(count, is_whole_model: true, is_lifted: is_lift)
    expect ids_in(audrey.get("/blocks")).is_empty() == is_lift
  })
}

const a_report = "\{\"port\":\"front\",\"device\":{device_json()}\}"
const a_block = block_json("S1")

// Every kind of request that a block holds up. If one is sent many times, one copy gets the status
// `first`, and the others get `rest`.
table HeldUpWrite | method: Str | path: Str                    | body: Str              | first: Int | rest: Int {
  report          | "POST"      | "/agent/reports"             | a_report               | 200        | 200
  approve         | "POST"      | "/queue/1/approve"           | ""                     | 409        | 409
  deny            | "POST"      | "/queue/1/deny"              | ""                     | 409        | 409
  withdraw        | "POST"      | "/rulings/1/withdraw"        | ""                     | 200        | 409
  add_class       | "PUT"       | "/allowlists/trusted/hub"    | ""                     | 204        | 204
  remove_class    | "DELETE"    | "/allowlists/trusted/hub"    | ""                     | 404        | 404
  rate_port       | "PUT"       | "/workstations/1/ports/side" | `{"trust":"limited"}`  | 204        | 204
  block           | "POST"      | "/blocks"                    | a_block                | 201        | 409
  lift            | "POST"      | "/blocks/1/lift"             | `{"reason":"patched"}` | 200        | 409
}

// Only an agent can report, and an admin can do all the rest.
fn HeldUpWrite.is_by_admin(self) -> Bool { self != :report }

// Returns the reply's status.
fn Lab.send(self, write: HeldUpWrite) -> Int {
  client = if write.is_by_admin() { @root } else { @agent }
  client.call(write.method, write.path, write.body).status()
}

// Keeps a block on model 9 half made until `meanwhile` has ended. Each of `others` is sent once the
// block has begun. Returns their statuses.
fn Lab.during_block(self, others: [HeldUpWrite], meanwhile: fn()) -> List<Int> {
  var held = test_db.of_scene()
  held.idle_transaction_timeout = none
  with db.Pool = db.new_pool(), db.Db = held {
    (_, block, statuses) = tasks.all(
      () => db.transaction_no_retry(tx => {
        tx.execute("lock table block in exclusive mode")
        wait(5s)
        meanwhile()
      }),
      () => @olga.with_slow_body(1s).post("/blocks", block_json(none)),
      () => {
        wait(2s)
        tasks.map(others, write => @send(write))
      },
    )
    expect block.status() == 201
    statuses
  }
}

test "polls, searches and logins don't wait for a block, however many writes do" {
  set_time_limit(5m)
  (write, connections) = (each(HeldUpWrite.all), each(4, 16))
  with_unrated_lab(bench => {
    _ = bench.add_auditor()
    start(["SQL_POOL={connections}"])
    seen = bench.rule_on(plug_in(bench.agent, "front"), "approve")

    wait(2m)  // The next poll has to record its key's use.
    statuses = bench.during_block(List.filled(20, write), () => {
      began = Clock.now()
      expect polled(bench.agent, seen.int_at("id")).body == seen.body
      expect bench.decision_count(about(seen)) == 2
      expect signed_in("audrey").get("/queue").status() == 200
      expect Clock.now() - began < 1s
    })

    expect statuses.sorted() == [write.first] + List.filled(19, write.rest)
  })
}

test "an admin who's demoted or disabled while their write waits for its turn changes nothing" {
  set_time_limit(5m)
  write = each(HeldUpWrite.all.filter(kind => kind.is_by_admin()))
  is_demoted = each(true, false)
  with_unrated_lab(bench => {
    start(["SQL_POOL=4"])  // The block then has the only turn.
    (_, ada) = add_person(bench.root, "ada", "admin")
    account = "/accounts/{ada.get("/accounts").text_at("0.id")}"
    _ = bench.rule_on(plug_in(bench.agent, "front"), "approve")
    statuses = bench.during_block([write], () => {
      removal = if is_demoted {
        ada.put("{account}/role", `{"role":"auditor"}`)
      } else {
        ada.post("{account}/disable", "")
      }

      expect removal.status() == 204
    })

    expect statuses == [if is_demoted { 403 } else { 401 }]
  })
}

test "a report that a block holds up for too long gets 503, and can be sent again" {
  with_unrated_lab(bench => {
    _ = bench.during_block([], () => {
      statuses = tasks.map_index(20, _ => plug_in(bench.agent, "front", report_id: "r1").status())
      expect statuses == List.filled(20, 503)
    })

    told = plug_in(bench.agent, "front", report_id: "r1")
    expect_blocked(told, 1)
    expect bench.decision_count(about(told)) == 1
  })
}

// ## Races and faults

test "no report or approval that races with a block leaves its device admitted" {
  set_time_limit(5m)
  has_sightings = each(true, false)
  with_unrated_lab(bench => {
    other_agent = bench.add_other_agent()
    bench.allow("untrusted", "storage")
    if has_sightings {
      for class in ["camera", "storage"] { _ = plug_in(bench.agent, "front", class) }
    }

    statuses = simulate(only: [], () => {
      tasks.map_index(4, i => match i {
        0 => {
          status = bench.olga.post("/blocks", block_json("S1")).status()
          expect ids_in(bench.olga.get("/sightings?status=admitted")).is_empty()
          status
        }
        1 => plug_in(bench.agent, "front").status()
        2 => plug_in(other_agent, "front").status()
        else => if has_sightings { bench.root.post("/queue/1/approve", "").status() } else { 200 }
      })
    })

    expect statuses == [201, 200, 200, 200] or statuses == [201, 200, 200, 409]
    listed = bench.olga.get("/sightings")
    expect ids_in(listed).size == if has_sightings { 3 } else { 2 }
    for i in 0..ids_in(listed).size { expect listed.int_at("items.{i}.block_id") == 1 }
  })
}

test "a lift that races with a removal, a withdrawal and a report admits only what's in force" {
  set_time_limit(5m)
  with_unrated_lab(bench => {
    other_agent = bench.add_other_agent()
    bench.allow("untrusted", "storage")
    approved = bench.rule_on(plug_in(bench.agent, "front", "camera"), "approve")
    _ = plug_in(bench.agent, "front")
    id = bench.block(block_json(none), revoked: 2)
    statuses = simulate(only: [], () => {
      tasks.map_index(4, i => match i {
        0 => lift_block(bench.root, id).status()
        1 => bench.root.delete("/allowlists/untrusted/storage").status()
        2 => bench.olga.post("/rulings/{approved.int_at("ruling_id")}/withdraw", "").status()
        else => plug_in(other_agent, "front").status()
      })
    })

    // The database would refuse an admission by a rule that had gone, and the lift would get 500.
    expect statuses == [200, 204, 200, 200]
    expect polled(bench.agent, approved.int_at("id")).text_at("status") == "waiting"
    expect ids_in(bench.olga.get("/sightings?status=denied")).is_empty()
  })
}

test "of two blocks or two lifts that come at once, just one is saved" {
  set_time_limit(5m)
  is_lift = each(true, false)
  with_unrated_lab(bench => {
    seen = plug_in(bench.agent, "front")
    if is_lift { _ = bench.block(block_json(none), revoked: 0) }
    statuses = simulate(only: [], () => {
      tasks.map_index(2, _ => {
        if is_lift {
          lift_block(bench.root, 1).status()
        } else {
          bench.olga.post("/blocks", block_json(none)).status()
        }
      })
    })

    expect statuses.sorted() == if is_lift { [200, 409] } else { [201, 409] }
    expect bench.decision_count(about(seen)) == if is_lift { 3 } else { 2 }
  })
}

test "whatever fails, a block or its lifting is saved whole with its decisions, or not at all" {
  set_time_limit(5m)
  is_lift = each(true, false)
  with_unrated_lab(bench => {
    other_agent = bench.add_other_agent()
    bench.allow("untrusted", "storage")
    for agent in [bench.agent, other_agent] { _ = plug_in(agent, "front") }
    if is_lift { _ = bench.block(block_json(none), revoked: 2) }
    before = saved_rows()
    reply = simulate(() => {
      if is_lift { lift_block(bench.root, 1) } else { bench.olga.post("/blocks", block_json(none)) }
    })

    is_in_force = not ids_in(bench.olga.get("/blocks")).is_empty()
    is_saved = is_in_force != is_lift
    if reply.end is :status(200 | 201) { expect is_saved }
    if not is_saved { expect saved_rows() == before }

    status = if is_in_force { "denied" } else { "admitted" }
    expect ids_in(bench.olga.get("/sightings?status={status}")) == [1, 2]
  })
}
